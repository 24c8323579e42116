// Carries answers over to passages that a revision made only by moving lines, as when it splits a
// passage, joins two or reorders one. A passage that moves whole needs none of this, since its
// questions keep their ids. The renames of a patch that does nothing else count as a passage here.
part proofs/regrouping

import ./copies { Copying }
import ./facts { Answered }
import ./footprints
import ./lineage { Move }
import ./questions { Kind, Question, is_asked }

spec fn times_asked(questions: [Question], id: Text) -> Int { questions.count(it => it.id == id) }

// Returns the questions of this kind that are left of `these`, once each of `those` has canceled
// one copy.
pub fn only_in(these: [Question], those: [Question], kind: Kind) -> List<Question> {
  claim every question in result { question.kind == kind and these.has(question) }
  claim every id: Text {
    times_asked(result, id)
      == max(times_asked(these.filter(it => it.kind == kind), id) - times_asked(those, id), 0)
  }

  var copies = Map<Str, Size>(), left = List<Question>()
  for at, question in those {
    invariant every id: Text { (copies.get(id) else 0) == times_asked(those[..at], id) }

    copies.get_or_insert(question.id, 0) += 1
  }

  for at, question in these {
    invariant every id: Text {
      times_asked(left, id) - (copies.get(id) else 0)
          == times_asked(these[..at].filter(it => it.kind == kind), id) - times_asked(those, id)
        and (times_asked(left, id) == 0 or (copies.get(id) else 0) == 0)
    }

    if question.kind != kind { continue }
    edit count = copies.get_or_insert(question.id, 0)
    if count > 0 { count -= 1 } else { left.push(question) }
  }

  left
}

type LineCounts = Map<Str, Size>

spec fn lines_in(passage: Question) -> [List<u8>] { passage.text.parts('\n') }

spec fn copies_of(line: [u8], passages: [Question]) -> Int {
  passages.sum(passage => lines_in(passage).count_of(line))
}

fn count_lines(passages: [Question]) -> LineCounts {
  claim counts_lines(result, passages)

  var counts = LineCounts()
  for at, passage in passages {
    invariant counts_lines(counts, passages[..at])

    lines = passage.text.split('\n').list()
    for n, line in lines {
      invariant every other: Text {
        (counts.get(other) else 0)
          == copies_of(other, passages[..at]) + lines_in(passage)[..n].count_of(other)
      }

      counts.get_or_insert(line, 0) += 1
    }
  }

  counts
}

// Whether the pool has each of the passage's lines, at least as often as the passage does.
spec fn fits_in(passage: Question, pool: [Question]) -> Bool {
  every line: Text { lines_in(passage).count_of(line) <= copies_of(line, pool) }
}

fn is_made_of(passage: Question, available: LineCounts) -> Bool {
  claim result == every line: Text {
    lines_in(passage).count_of(line) <= (available.get(line) else 0)
  }

  needed = count_lines([passage])

  needed.all((line, count) => count <= (available.get(line) else 0))
}

// Whether both are given, and say the same.
pub spec fn are_alike(one: Answered?, other: Answered?) -> Bool {
  one is some(a) and other is some(b) and a.gist() == b.gist()
}

fn agree(first_id: Str, second_id: Str, answers: Map<Text, Answered>) -> Bool {
  claim result == are_alike(answers.get(first_id), answers.get(second_id))

  first = answers.get(first_id) else return false
  second = answers.get(second_id) else return false
  first.gist() == second.gist()
}

// What some passages' answers say of each of their lines. A line is in doubt unless all the
// passages that hold it agree, and otherwise the first of them speaks for the rest.
type Testimony { first_ids: Map<Str, Str>, in_doubt: Set<Str> }

spec fn holds(passage: Question, line: [u8]) -> Bool { lines_in(passage).has(line) }

// Whether each source that holds the line has an answer like this one.
spec fn all_say(
  sources: [Question],
  line: [u8],
  answered: Answered?,
  answers: Map<Text, Answered>,
) -> Bool {
  every source in sources {
    if holds(source, line) { are_alike(answered, answers.get(source.id)) }
  }
}

fn Testimony.new(sources: [Question], answers: Map<Text, Answered>) -> Testimony {
  claim result.is_of(sources, answers)

  var testimony = Testimony { first_ids: Map(), in_doubt: Set() }
  for at, source in sources {
    invariant testimony.is_of(sources[..at], answers)

    testimony.hear(source, answers)
  }

  testimony
}

fn Testimony.hear(edit self, source: Question, answers: Map<Text, Answered>) {
  from source
  claim every line: Text {
    @first_ids.get(line)
      == if holds(source, line) {
        some((old @first_ids).get(line) else source.id)
      } else {
        (old @first_ids).get(line)
      }
  }

  claim every line: Text {
    @in_doubt.has(line)
      == ((old @in_doubt).has(line)
        or (holds(source, line)
          and not are_alike(
            answers.get((old @first_ids).get(line) else source.id),
            answers.get(source.id),
          )))
  }

  lines = source.text.split('\n').list()
  for n, line in lines {
    invariant every other: Text {
      @first_ids.get(other)
        == if lines_in(source)[..n].has(other) {
          some((old @first_ids).get(other) else source.id)
        } else {
          (old @first_ids).get(other)
        }
    }

    invariant every other: Text {
      @in_doubt.has(other)
        == ((old @in_doubt).has(other)
          or (lines_in(source)[..n].has(other)
            and not are_alike(
              answers.get((old @first_ids).get(other) else source.id),
              answers.get(source.id),
            )))
    }

    if not agree(@first_ids.get_or_insert(line, source.id), source.id, answers) {
      @in_doubt.add(line)
    }
  }
}

// Whether all that's said of the passage's lines agrees with the answer to the question `id`.
fn Testimony.supports(self, passage: Question, id: Str, answers: Map<Text, Answered>) -> Bool {
  claim result == @backs(passage, answers.get(id), answers)

  passage.text.split('\n').list().all(line => {
    first_id = @first_ids.get(line) else return true
    not @in_doubt.has(line) and agree(id, first_id, answers)
  })
}

// Whether each source that shares a line with the passage has an answer like this one.
spec fn is_backed(
  passage: Question,
  answered: Answered?,
  sources: [Question],
  answers: Map<Text, Answered>,
) -> Bool {
  every line: Text {
    if holds(passage, line) { all_say(sources, line, answered, answers) }
  }
}

// For each line, the ids of the statements that the answers of its sources rest on.
type Credits = Map<Str, Set<Text>>

spec fn is_credited(credits: Credits, line: Text, id: Text) -> Bool {
  credits.get(line) is some(ids) and ids.has(id)
}

// Whether a source that holds the line has an answer that rests on the statement with this id.
spec fn rests_on(line: Text, id: Text, sources: [Question], answers: Map<Text, Answered>) -> Bool {
  any source in sources {
    holds(source, line) and answers.get(source.id) is some(answered) and answered.statements.has(id)
  }
}

// Whether the answer names just the statements that any of the passage's lines rests on.
spec fn names_statements(
  passage: Question,
  answered: Answered,
  sources: [Question],
  answers: Map<Text, Answered>,
) -> Bool {
  opaque
  every id: Text {
    answered.statements.has(id) == any line: Text {
      holds(passage, line) and rests_on(line, id, sources, answers)
    }
  }
}

fn credit_lines(sources: [Question], answers: Map<Text, Answered>) -> Credits {
  claim every line: Text {
    every id: Text {
      is_credited(result, line, id) == rests_on(line, id, sources, answers)
    }
  }

  var credits = Credits()
  for at, source in sources {
    invariant every line: Text {
      every id: Text {
        is_credited(credits, line, id) == rests_on(line, id, sources[..at], answers)
      }
    }

    if answers.get(source.id) is some(answered) and not answered.statements.is_empty() {
      add_credits(edit credits, source, answered.statements)
    }
  }

  credits
}

fn add_credits(edit credits: Credits, source: Question, ids: [Text]) {
  from source
  claim every line: Text {
    every id: Text {
      is_credited(credits, line, id)
        == (is_credited(old credits, line, id) or (holds(source, line) and ids.has(id)))
    }
  }

  for n, line in source.text.split('\n').list() {
    invariant every other: Text {
      every id: Text {
        is_credited(credits, other, id)
          == (is_credited(old credits, other, id)
            or (lines_in(source)[..n].has(other) and ids.has(id)))
      }
    }

    credits.get_or_insert(line, Set()).extend(ids)
  }
}

fn statements_behind(passage: Question, credits: Credits) -> List<Text> {
  claim every id: Text {
    result.has(id) == any line: Text { holds(passage, line) and is_credited(credits, line, id) }
  }

  var ids = Set<Text>()
  for n, line in passage.text.split('\n').list() {
    invariant every id: Text {
      ids.has(id) == any done: Text {
        lines_in(passage)[..n].has(done) and is_credited(credits, done, id)
      }
    }

    ids.add_all(credits.get(line) else continue)
  }

  ids.into_list()
}

// `carried` has the answers to save, by question id, and `reopened` the ids of those to withdraw.
pub data Changes { carried: List<(Text, Answered)> = [], reopened: List<Text> = [] }

pub fn Changes.copied_ids(self) -> Set<Text> { Set.of(@carried.map(((id, _)) => id)) }

// The passages that went away, but whose lines are all still there.
spec fn sources_in(gone: [Question], came: [Question]) -> [Question] {
  gone.filter(passage => fits_in(passage, came))
}

fn find_sources(gone: [Question], came: [Question]) -> List<Question> {
  claim identical(result, sources_in(gone, came))

  // A passage that lost a line has changed, so it passes nothing on.
  arrived = count_lines(came)
  gone.filter(passage => is_made_of(passage, arrived))
}

spec fn formed_in(gone: [Question], came: [Question]) -> [Question] {
  came.filter(passage => fits_in(passage, sources_in(gone, came)))
}

// How a revision moves lines, as one kind of question sees it. `before` and `after` are all that
// the two versions raise, and the other lists have only questions of that kind.
pub type Regrouping {
  pub readonly kind: Kind,
  pub readonly before: [Question],
  pub readonly after: [Question],
  gone: List<Question>,
  came: List<Question>,
  pub readonly sources: List<Question>,  // those that went, but whose lines are all still there
  pub readonly formed: List<Question>,   // those that came, and have only the sources' lines
}
  claim every passage in @gone { passage.kind == @kind and @before.has(passage) }
  claim every passage in @came { passage.kind == @kind and @after.has(passage) }
  claim identical(@sources, sources_in(@gone, @came))
  claim identical(@formed, formed_in(@gone, @came))

pub fn Regrouping.new(before: [Question], after: [Question], kind: Kind) -> Regrouping {
  require kind is not :term

  claim result.kind == kind and identical(result.before, before) and identical(result.after, after)
  claim identical(result.gone, only_in(before, after, kind))
  claim identical(result.came, only_in(after, before, kind))

  (gone, came) = (only_in(before, after, kind), only_in(after, before, kind))
  sources = find_sources(gone, came)
  available = count_lines(sources)
  formed = came.filter(passage => is_made_of(passage, available))
  Regrouping { kind, before, after, gone, came, sources, formed }
}

// Whether the formed passages have more copies of the line than their sources had.
spec fn is_outnumbered(line: Text, gone: [Question], came: [Question]) -> Bool {
  copies_of(line, formed_in(gone, came)) > copies_of(line, sources_in(gone, came))
}

spec fn is_multiplied(line: Text, gone: [Question], came: [Question]) -> Bool {
  is_outnumbered(line, gone, came) or copies_of(line, came) > copies_of(line, gone)
}

// Returns the lines of which a formed passage might have a further copy.
fn Regrouping.further_lines(self) -> Set<Text> {
  claim every line: Text {
    if is_outnumbered(line, @gone, @came) { result.has(line) }
  }

  claim every line: Text {
    if result.has(line) { is_multiplied(line, @gone, @came) }
  }

  (available, needed) = (count_lines(@sources), count_lines(@formed))
  (left, arrived) = (count_lines(@gone), count_lines(@came))

  // If a source also gave lines to new text, its copy of a repeated line may have gone with them.
  accounted = count_lines(find_sources(@sources, @formed))
  var further = Set<Text>()
  for line, count in needed {
    is_repeated = (arrived.get(line) else 0) > (left.get(line) else 0)
    if count > (available.get(line) else 0)
        or (is_repeated and count > (accounted.get(line) else 0)) {
      further.add(line)
    }
  }

  further
}

// Returns the ids of the passages that might have a further copy of a line, which is new text.
fn Regrouping.with_further_lines(self) -> Set<Text> {
  claim every id: Text {
    if result.has(id) {
      has_multiplied_line(id, @gone, @came)
    } else {
      has_no_further_line(id, @gone, @came)
    }
  }

  further = @further_lines()
  Set.of(@came.filter(passage => has_any(passage, further)).map(passage => passage.id))
}

fn has_any(passage: Question, lines: Set<Text>) -> Bool {
  claim result == any line: Text { holds(passage, line) and lines.has(line) }

  passage.text.split('\n').list().any(line => lines.has(line))
}

spec fn has_multiplied_line(id: Text, gone: [Question], came: [Question]) -> Bool {
  opaque
  any passage in came {
    passage.id == id and any line: Text { holds(passage, line) and is_multiplied(line, gone, came) }
  }
}

// Whether the passage with this id has no line that the revision formed more copies of than it
// moved.
spec fn has_no_further_line(id: Text, gone: [Question], came: [Question]) -> Bool {
  opaque
  every passage in came {
    every line: Text {
      if passage.id == id and holds(passage, line) { not is_outnumbered(line, gone, came) }
    }
  }
}

// Whether the passage is only moved lines, which all had an answer like this one.
spec fn inherits(
  passage: Question,
  answered: Answered?,
  sources: [Question],
  answers: Map<Text, Answered>,
) -> Bool {
  fits_in(passage, sources) and is_backed(passage, answered, sources, answers)
}

// Whether the passage is only moved lines, and has an answer that one of theirs differs from.
spec fn is_contradicted(
  passage: Question,
  sources: [Question],
  answers: Map<Text, Answered>,
) -> Bool {
  answers.has(passage.id)
    and fits_in(passage, sources)
    and not is_backed(
      passage,
      answers.get(passage.id),
      sources.filter(source => answers.has(source.id)),
      answers,
    )
}

spec fn is_carried_if_due(
  passage: Question,
  carried: [(Text, Answered)],
  sources: [Question],
  answers: Map<Text, Answered>,
) -> Bool {
  answers.has(passage.id)
    or (any (id, _) in carried { id == passage.id })
    or every answered: Answered { not inherits(passage, answered, sources, answers) }
}

// The questions in `barred` get no copy.
fn regroup(
  sources: [Question],
  formed: [Question],
  answers: Map<Text, Answered>,
  barred: Set<Text>,
) -> Changes {
  proved require every passage in formed { fits_in(passage, sources) }

  claim every (id, answered) in result.carried {
    not answers.has(id) and not barred.has(id) and any passage in formed {
      passage.id == id and inherits(passage, answered, sources, answers)
    }
  }

  claim every (id, answered) in result.carried {
    any passage in formed {
      passage.id == id and names_statements(passage, answered, sources, answers)
    }
  }

  claim every passage in formed {
    barred.has(passage.id) or is_carried_if_due(passage, result.carried, sources, answers)
  }

  claim every id in result.reopened {
    any passage in formed {
      passage.id == id and is_contradicted(passage, sources, answers)
    }
  }

  claim every passage in formed {
    if is_contradicted(passage, sources, answers) { result.reopened.has(passage.id) }
  }

  // A source with no answer has none to pass on, but it doesn't contradict one either.
  answered_sources = sources.filter(source => answers.has(source.id))
  (of_all, of_answered) = (Testimony(sources, answers), Testimony(answered_sources, answers))
  credits = credit_lines(sources, answers)

  var found = Changes {}
  for at, passage in formed {
    invariant every (id, answered) in found.carried {
      not answers.has(id)
        and not barred.has(id)
        and any done in formed { done.id == id and inherits(done, answered, sources, answers) }
    }

    invariant every (id, answered) in found.carried {
      any done in formed {
        done.id == id and names_statements(done, answered, sources, answers)
      }
    }

    invariant every done in formed[..at] {
      barred.has(done.id) or is_carried_if_due(done, found.carried, sources, answers)
    }

    invariant every id in found.reopened {
      any done in formed { done.id == id and is_contradicted(done, sources, answers) }
    }

    invariant every done in formed[..at] {
      if is_contradicted(done, sources, answers) { found.reopened.has(done.id) }
    }

    if answers.has(passage.id) {
      proof testimony_is_enough(
        of_answered,
        answered_sources,
        passage,
        answers.get(passage.id),
        answers,
      )

      // Its lines may have been answered differently since. Either answer could be the one that
      // names a client, so neither replaces the other.
      if not of_answered.supports(passage, passage.id, answers) { found.reopened.push(passage.id) }
    } else if not barred.has(passage.id) {
      first_line = passage.text.split('\n').list()[0]
      source_id = of_all.first_ids[first_line]
      proof testimony_is_enough(of_all, sources, passage, answers.get(source_id), answers)
      prove holds(passage, first_line)
      prove every answered: Answered {
        if is_backed(passage, answered, sources, answers) {
          are_alike(answered, answers.get(source_id))
            and is_backed(passage, answers.get(source_id), sources, answers)
        }
      }

      if of_all.supports(passage, source_id, answers) {
        // The source may have other lines. `history.spread_saved_dates` dates the passage's own.
        statements = statements_behind(passage, credits)
        carried = Answered { ..answers[source_id], past_dates: Map(), statements }
        prove names_statements(passage, carried, sources, answers)
        found.carried.push((passage.id, carried))
      }
    }
  }

  found
}

// Whether the id is that of a new passage, each of whose lines had an answer like this one.
pub spec fn only_moved(
  id: Text,
  answered: Answered,
  before: [Question],
  after: [Question],
  kind: Kind,
  answers: Map<Text, Answered>,
) -> Bool {
  opaque
  any passage in after {
    passage.id == id and passage.kind == kind and every line: Text {
      if holds(passage, line) {
        any source in before {
          source.kind == passage.kind
            and holds(source, line)
            and are_alike(answered, answers.get(source.id))
        }
      }
    }
  }
}

// Whether moved lines keep an answer that they agree on, and never get one that they contradict.
spec fn Regrouping.is_followed_by(
  self,
  found: Changes,
  answers: Map<Text, Answered>,
  disputed: Set<Text>,
) -> Bool {
  opaque
  every passage in @came {
    (disputed.has(passage.id)
        or has_multiplied_line(passage.id, @gone, @came)
        or is_carried_if_due(passage, found.carried, @sources, answers))
      and if is_contradicted(passage, @sources, answers) {
        is_asked(@before, passage.id) or found.reopened.has(passage.id)
      }
  }
}

// Returns what the regrouping does to the saved answers.
pub fn Regrouping.changes(
  self,
  answers: Map<Text, Answered>,
  disputed: Set<Text> = Set(),
) -> Changes {
  claim @is_followed_by(result, answers, disputed)

  // A copy names each statement that it was made from, so it's withdrawn with any of them.
  claim every (id, answered) in result.carried {
    any passage in @after {
      passage.id == id and names_statements(passage, answered, @sources, answers)
    }
  }

  // The harms: an answer is overwritten, a dispute is closed, a new or changed line gets an answer
  // that nobody gave for it, or a question that's in both versions is asked again.
  claim every (id, answered) in result.carried {
    not answers.has(id)
      and not disputed.has(id)
      and only_moved(id, answered, @before, @after, @kind, answers)
  }

  claim every (id, _) in result.carried { has_no_further_line(id, @gone, @came) }

  claim every id in result.reopened { is_asked(@after, id) and not is_asked(@before, id) }

  prove every passage in @formed { passage.kind == @kind and @after.has(passage) }
  prove every passage in @came {
    if fits_in(passage, @sources) { @formed.has(passage) }
  }

  barred = @with_further_lines().union(disputed)
  Changes { carried, reopened } = regroup(@sources, @formed, answers, barred)
  prove every passage in @came {
    if is_contradicted(passage, @sources, answers) { reopened.has(passage.id) }
  }

  prove every (id, answered) in carried {
    only_moved(id, answered, @before, @after, @kind, answers)
  } by {
    if @formed.first_where(it => it.id == id and inherits(it, answered, @sources, answers))
        is some(passage) {
      inherited_only_moved(passage, answered, @sources, @before, @after, answers)
    }
  }

  // Another copy of a passage that was there all along is no reason to ask about it again.
  asked_before = Set.of(@before.map(question => question.id))
  prove every id: Text { asked_before.has(id) == is_asked(@before, id) }
  Changes { carried, reopened: reopened.filter(id => not asked_before.has(id)) }
}

// Returns the ids of the open questions that a revision forms from lines whose answers disagree, or
// are already in dispute.
pub fn Regrouping.contested(self, answers: Map<Text, Answered>, disputed: Set<Text>) -> List<Text> {
  testimony = Testimony(@sources.filter(source => answers.has(source.id)), answers)
  in_dispute = count_lines(@sources.filter(it => disputed.has(it.id) and not answers.has(it.id)))
  found = @formed.filter(passage => {
    if answers.has(passage.id) { return false }
    lines = passage.text.split('\n').list()
    if lines.any(line => in_dispute.has(line)) { return true }
    answered_line = lines.first_where(line => testimony.first_ids.has(line)) else return false
    not testimony.supports(passage, testimony.first_ids[answered_line], answers)
  })

  found.map(passage => passage.id)
}

// Returns where the lines of this patch went, if they formed any passage.
pub fn Regrouping.move(self, patch: Str) -> Move? {
  if @formed.is_empty() { return none }
  Move { patch, sources: footprints.of_each(@sources), formed: footprints.of_each(@formed) }
}

// Returns where these changes copy answers, if they copy any.
pub fn Regrouping.copying(self, changes: Changes) -> Copying? {
  copied = changes.copied_ids()
  if copied.is_empty() { return none }
  targets = @formed.filter(passage => copied.has(passage.id))
  Copying { sources: footprints.of_each(@sources), targets: footprints.of_each(targets) }
}
