// Decides which patches are cleared, and what holds each of the others.
part proofs/clearance

import json { Json }
import ./dossier { Dossier, Entry }
import ./facts { Answer, Answered, Party, Period, Permission }
import ./ordering { Node }
import ./ownership { Basis, Permitting, Stake }
import ./questions { Question, is_asked }

// A patch lists only this many of each kind of hold. The rest appear as those are dealt with.
const max_listed = 100

pub type Flaw = confidential | unknown_origin
pub data Rewrite is Json { flaw: Flaw, file: Text, line: Int }

// `line` is the first place where the party has a say.
pub data Owed is Json { party: Party, basis: Basis, line: Int }

// What holds a patch back, apart from its dependencies.
pub data Holds {
  open_questions: Set<Text> = Set(),
  rewrites: List<Rewrite> = [],
  permissions: Map<Text, Owed> = Map(),  // by the party's key
}

pub fn Holds.is_empty(self) -> Bool {
  @open_questions.is_empty() and @rewrites.is_empty() and @permissions.is_empty()
}

// Whether this party's permission would leave nothing.
pub spec fn Holds.wait_only_for(self, key: Text) -> Bool {
  @open_questions.is_empty()
    and @rewrites.is_empty()
    and @permissions.size <= 1
    and every _, owed in @permissions { owed.party.key == key }
}

// For each question, the dates of the earliest patch that raises it, which is when its text must
// have been written by.
pub type FirstDates = Map<Text, Period>

// Of two patches, the earlier is the one that was finished first, or else begun first.
spec fn is_no_later(one: Period, other: Period) -> Bool {
  one.to < other.to or (one.to == other.to and one.from <= other.from)
}

spec fn are_dated_by(dates: FirstDates, questions: [Question], written: Period) -> Bool {
  every question in questions {
    dates.get(question.id) is some(first) and is_no_later(first, written)
  }
}

spec fn are_first_dates(dates: FirstDates, entries: [Entry]) -> Bool {
  (every entry in entries { are_dated_by(dates, entry.questions, entry.written) })
    and every id, first in dates {
      any entry in entries { is_asked(entry.questions, id) and entry.written == first }
    }
}

pub fn first_dates(entries: [Entry]) -> FirstDates {
  claim are_first_dates(result, entries)

  var dates = FirstDates()
  for at, entry in entries {
    invariant every done in entries[..at] { are_dated_by(dates, done.questions, done.written) }

    written = entry.written
    for n, question in entry.questions {
      invariant every done in entries[..at] { are_dated_by(dates, done.questions, done.written) }
      invariant are_dated_by(dates, entry.questions[..n], written)

      edit first = dates.get_or_insert(question.id, written)
      first = first.or_earlier(written)
    }
  }

  dates
}

// The dates to check against contracts. Putting a client's text in a later patch doesn't free it,
// whichever patch its question was answered in.
fn periods(entry: Entry, answered: Answered, first: Period?) -> List<Period> {
  claim result.size >= 4
  claim result[0] == entry.written and result[1] == answered.written
  claim result[2] == (first else entry.written)
  claim result[3] == (answered.regrouped_under else entry.written)
  claim result[4..] == answered.past_dates_before(first else entry.written)

  current: List<Period> = [
    entry.written,
    answered.written,
    first else entry.written,
    answered.regrouped_under else entry.written,
  ]
  current + answered.past_dates_before(first else entry.written)
}

// Whether the party with this key has a say in the work if it was written then, and hasn't let it
// go in this patch.
spec fn withholds(
  key: Text,
  known: Dossier,
  answer: Answer,
  written: Period,
  entry: Entry,
) -> Bool {
  since = ownership.dates_from(answer, written)
  ownership.has_say(key, answer, [written], known.consultants)
    and not ownership.permits(key, since, entry.version, entry.written, known.permissions)
}

// Whether the question has an answer, which leaves nothing to rewrite and nobody to ask.
spec fn is_settled(known: Dossier, firsts: FirstDates, entry: Entry, question: Question) -> Bool {
  known.answers.get(question.id) is some(answered)
    and dossier.suits(question.kind, answered.answer)
    and answered.answer is not :unknown | :confidential
    and every key: Text { not is_owed(key, known, firsts, entry, question) }
}

spec fn is_open(known: Dossier, question: Question) -> Bool {
  not (known.answers.get(question.id) is some(answered)
    and dossier.suits(question.kind, answered.answer))
}

spec fn is_flawed(known: Dossier, question: Question) -> Bool {
  not is_open(known, question)
    and known.answers.get(question.id)?.answer is some(:unknown | :confidential)
}

// Whether the answer gives the party with this key a say that their permissions don't cover.
spec fn is_owed(
  key: Text,
  known: Dossier,
  firsts: FirstDates,
  entry: Entry,
  question: Question,
) -> Bool {
  not is_open(known, question)
    and known.answers.get(question.id) is some(answered)
    and any dates in periods(entry, answered, firsts.get(question.id)) {
      withholds(key, known, answered.answer, dates, entry)
    }
}

// Whether these are just what holds the patch in these of its questions, as far as there's room.
spec fn Holds.are_of(
  self,
  asked: [Question],
  known: Dossier,
  firsts: FirstDates,
  entry: Entry,
) -> Bool {
  (every id: Text {
    @open_questions.has(id)
      == any question in asked { question.id == id and is_open(known, question) }
  })
    and @rewrites.is_empty() == (every question in asked { not is_flawed(known, question) })
    and (every key, owed in @permissions {
      owed.party.key == key
        and any question in asked { is_owed(key, known, firsts, entry, question) }
    })
    and every question in asked {
      every key: Text {
        if is_owed(key, known, firsts, entry, question) {
          @permissions.has(key) or @permissions.size >= max_listed
        }
      }
    }
}

fn Holds.add_rewrite(edit self, flaw: Flaw, question: Question) {
  if @rewrites.size < max_listed {
    @rewrites.push(Rewrite { flaw, file: question.file, line: question.line })
  }
}

fn Holds.add_unpermitted(edit self, stakes: [Stake], permitting: Permitting, line: Int) {
  claim @is_empty()
    == ((old self).is_empty()
      and every stake in stakes { permitting.covers(stake.party.key, stake.since) })
  claim identical(self, Holds { ..old self, permissions: @permissions })
  claim @permissions.size >= (old @permissions).size
  claim every key, _ in old @permissions { @permissions.has(key) }
  claim every key, owed in @permissions {
    (old @permissions).get(key) == owed
      or (owed.party.key == key and permitting.misses(stakes, key))
  }

  claim every stake in stakes {
    permitting.covers(stake.party.key, stake.since)
      or @permissions.has(stake.party.key)
      or @permissions.size >= max_listed
  }

  for stake in stakes {
    key = stake.party.key
    if @permissions.size < max_listed
        and not permitting.covers(key, stake.since)
        and not @permissions.has(key) {
      @permissions[key] = Owed { party: stake.party, basis: stake.basis, line }
    }
  }
}

fn holds_on(known: Dossier, firsts: FirstDates, entry: Entry) -> Holds {
  claim result.is_empty()
    == every question in entry.questions { is_settled(known, firsts, entry, question) }
  claim result.are_of(entry.questions, known, firsts, entry)

  permitting = ownership.permitting(entry.version, entry.written, known.permissions)
  var holds = Holds {}
  for at, question in entry.questions {
    invariant holds.is_empty()
      == every earlier in entry.questions[..at] { is_settled(known, firsts, entry, earlier) }
    invariant holds.are_of(entry.questions[..at], known, firsts, entry)

    match known.answers.get(question.id) {
      some(answered) if dossier.suits(question.kind, answered.answer) => {
        if answered.answer is :confidential { holds.add_rewrite(:confidential, question) }
        if answered.answer is :unknown { holds.add_rewrite(:unknown_origin, question) }
        stakes = ownership.stakes(
          answered.answer,
          periods(entry, answered, firsts.get(question.id)),
          known.consultants,
        )
        prove every key: Text {
          permitting.misses(stakes, key) == is_owed(key, known, firsts, entry, question)
        }

        holds.add_unpermitted(stakes, permitting, question.line)
      }
      else => { holds.open_questions.add(question.id) }
    }
  }

  holds
}

// `holds` has an item for each of the dossier's entries, and `cleared` is in the order to apply.
pub data Decision { holds: List<Holds>, cleared: List<Text> }

// Whether a patch is cleared just if nothing holds it and all that it depends on were cleared
// first.
pub spec fn Decision.follows_holds(self, entries: [Entry]) -> Bool {
  @holds.size == entries.size
    and (every n, name in @cleared {
      any at, entry in entries {
        entry.name == name
          and @holds[at].is_empty()
          and every needed in entry.depends_on { @cleared[..n].has(needed) }
      }
    })
    and every at, entry in entries {
      if @holds[at].is_empty() and every needed in entry.depends_on { @cleared.has(needed) } {
        @cleared.has(entry.name)
      }
    }
}

spec fn can_follow(known: Dossier, firsts: FirstDates, entry: Entry, done: [Text]) -> Bool {
  (every needed in entry.depends_on { done.has(needed) })
    and every question in entry.questions { is_settled(known, firsts, entry, question) }
}

// The harms to rule out, put without the rules above: a line with a term goes out that nobody
// called harmless, or work goes out whose authors or sources nobody gave.
spec fn is_vouched_for(question: Question, answers: Map<Text, Answered>) -> Bool {
  answers.get(question.id) is some(answered) and match question.kind {
    :term => answered.answer is :harmless
    :origin | :change => answered.answer is :own_time(_) | :for_client(_)
    :copying => answered.answer is :original | :copied(_)
  }
}

// Whether everyone who has a say in the work, if it was written then, has let it go in this patch.
spec fn is_permitted(known: Dossier, answer: Answer, written: Period, entry: Entry) -> Bool {
  every key: Text { not withholds(key, known, answer, written, entry) }
}

spec fn is_earliest(entry: Entry, id: Text, entries: [Entry]) -> Bool {
  is_asked(entry.questions, id) and every other in entries {
    if is_asked(other.questions, id) { is_no_later(entry.written, other.written) }
  }
}

// Whether the dates are before those of each patch that has the text, or had it when it was
// regrouped.
spec fn came_first(dates: Period, id: Text, answered: Answered, entries: [Entry]) -> Bool {
  (if answered.regrouped_under is some(kept) { not is_no_later(kept, dates) })
    and every other in entries {
      if is_asked(other.questions, id) { not is_no_later(other.written, dates) }
    }
}

// Another harm, put without `periods` or `first_dates`: a client's text goes out because it was
// submitted again under other dates, or the patch that first had it is gone.
spec fn is_let_go(known: Dossier, entry: Entry, question: Question) -> Bool {
  known.answers.get(question.id) is some(answered)
    and is_permitted(known, answered.answer, entry.written, entry)
    and is_permitted(known, answered.answer, answered.written, entry)
    and (if answered.regrouped_under is some(kept) {
      is_permitted(known, answered.answer, kept, entry)
    })
    and (every other in known.entries {
      if is_earliest(other, question.id, known.entries) {
        is_permitted(known, answered.answer, other.written, entry)
      }
    })
    and every _, dates in answered.past_dates {
      if came_first(dates, question.id, answered, known.entries) {
        is_permitted(known, answered.answer, dates, entry)
      }
    }
}

pub spec fn does_no_harm(known: Dossier, entry: Entry) -> Bool {
  opaque
  every question in entry.questions {
    is_vouched_for(question, known.answers) and is_let_go(known, entry, question)
  }
}

// Without this, a `suits` that refused good answers would meet the claims below.
pub proof fn good_answers_suit(question: Question, answers: Map<Text, Answered>) {
  require is_vouched_for(question, answers)

  claim answers.get(question.id) is some(answered) and dossier.suits(question.kind, answered.answer)
}

pub fn decide(known: Dossier) -> Decision {
  claim result.holds.size == known.entries.size
  claim every at, entry in known.entries {
    result.holds[at].are_of(entry.questions, known, first_dates(known.entries), entry)
  }

  claim result.follows_holds(known.entries)
  claim every at, name in result.cleared { not result.cleared[..at].has(name) }

  // A cleared patch has every question settled, and comes after all that it depends on.
  claim every at, name in result.cleared {
    any entry in known.entries {
      entry.name == name
        and can_follow(known, first_dates(known.entries), entry, result.cleared[..at])
    }
  }

  claim every at, name in result.cleared {
    any entry in known.entries {
      entry.name == name
        and does_no_harm(known, entry)
        and every needed in entry.depends_on { result.cleared[..at].has(needed) }
    }
  }

  // Every patch that could be cleared is.
  claim every entry in known.entries {
    if can_follow(known, first_dates(known.entries), entry, result.cleared) {
      result.cleared.has(entry.name)
    }
  }

  firsts = first_dates(known.entries)
  holds = known.entries.map(entry => holds_on(known, firsts, entry))
  prove every at, entry in known.entries {
    if holds[at].is_empty() { does_no_harm(known, entry) }
  } by {
    settled_does_no_harm(known, firsts, entry)
  }

  nodes = List.filled_by(holds.size, at => {
    entry = known.entries[at]
    Node { name: entry.name, depends_on: entry.depends_on, is_ready: holds[at].is_empty() }
  })

  Decision { holds, cleared: ordering.release_order(nodes) }
}

// Whether all that's new in `after` is a permission for everything.
pub spec fn grants(granted: Permission, known: Dossier, after: Dossier) -> Bool {
  granted.covers is :everything and adds(granted, known, after)
}

// Whether all that's new in `after` is this permission.
spec fn adds(granted: Permission, known: Dossier, after: Dossier) -> Bool {
  identical(after, Dossier { ..known, permissions: after.permissions })
    and every permission: Permission {
      after.permissions.has(permission)
        == (known.permissions.has(permission) or permission == granted)
    }
}
