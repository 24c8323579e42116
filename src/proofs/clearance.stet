// Proves that a settled patch does no harm, and what a permission does to a patch's holds.
part of clearance

import time

proof fn settled_is_let_go(known: Dossier, firsts: FirstDates, entry: Entry, question: Question) {
  require are_first_dates(firsts, known.entries), firsts.has(question.id)
  require is_settled(known, firsts, entry, question)

  claim is_let_go(known, entry, question)

  answered = known.answers[question.id]
  first = firsts[question.id]
  checked = periods(entry, answered, firsts.get(question.id))
  prove every dates in checked { is_permitted(known, answered.answer, dates, entry) }
  prove every dates in answered.past_dates_before(first) {
    is_permitted(known, answered.answer, dates, entry)
  }

  prove every other in known.entries {
    if is_earliest(other, question.id, known.entries) { other.written == first }
  }

  prove every _, dates in answered.past_dates {
    if came_first(dates, question.id, answered, known.entries) {
      answered.past_dates_before(first).has(dates)
    }
  }
}

proof fn settled_does_no_harm(known: Dossier, firsts: FirstDates, entry: Entry) {
  require are_first_dates(firsts, known.entries),
    are_dated_by(firsts, entry.questions, entry.written)
  require every question in entry.questions { is_settled(known, firsts, entry, question) }

  claim does_no_harm(known, entry)

  prove every question in entry.questions { is_let_go(known, entry, question) } by {
    settled_is_let_go(known, firsts, entry, question)
  }
}

proof fn holds_are_lifted(
  known: Dossier,
  granted: Permission,
  after: Dossier,
  firsts: FirstDates,
  entry: Entry,
  holds: Holds,
  left: Holds,
) {
  require grants(granted, known, after)
  require holds.are_of(entry.questions, known, firsts, entry),
    left.are_of(entry.questions, after, firsts, entry)

  claim left.is_empty() == holds.wait_only_for(granted.party.key)

  prove every key: Text {
    every since: time.Date? {
      ownership.permits(key, since, entry.version, entry.written, after.permissions)
        == (ownership.permits(key, since, entry.version, entry.written, known.permissions)
          or key == granted.party.key)
    }
  }

  prove every question in entry.questions {
    every key: Text {
      is_owed(key, after, firsts, entry, question)
        == (is_owed(key, known, firsts, entry, question) and key != granted.party.key)
    }
  }

  prove every id: Text { left.open_questions.has(id) == holds.open_questions.has(id) }
  prove left.open_questions.is_empty() == holds.open_questions.is_empty()
  prove left.rewrites.is_empty() == holds.rewrites.is_empty()
  prove if left.permissions.is_empty() {
    every key, _ in holds.permissions { key == granted.party.key }
  }
}

pub proof fn permission_lifts_its_holds(known: Dossier, granted: Permission, after: Dossier) {
  require grants(granted, known, after)

  claim every at in 0..known.entries.size {
    decide(after).holds[at].is_empty() == decide(known).holds[at].wait_only_for(granted.party.key)
  } by {
    holds_are_lifted(
      known,
      granted,
      after,
      first_dates(known.entries),
      known.entries[at],
      decide(known).holds[at],
      decide(after).holds[at],
    )
  }
}

proof fn period_leaves_owed(
  known: Dossier,
  granted: Permission,
  covered: Period,
  after: Dossier,
  firsts: FirstDates,
  entry: Entry,
  key: Text,
) {
  require granted.covers == :written(covered), adds(granted, known, after)
  require key != granted.party.key or not covered.contains(entry.written)

  claim every question in entry.questions {
    is_owed(key, after, firsts, entry, question) == is_owed(key, known, firsts, entry, question)
  }

  prove every since: time.Date? {
    ownership.permits(key, since, entry.version, entry.written, after.permissions)
      == ownership.permits(key, since, entry.version, entry.written, known.permissions)
  }
}

// The harms in a permission for a period, put without the rule: it frees a patch that runs outside
// it, or one that someone else has a say in.
pub proof fn period_frees_no_more(
  known: Dossier,
  granted: Permission,
  covered: Period,
  after: Dossier,
  at: Size,
) {
  require granted.covers == :written(covered), adds(granted, known, after)
  require at < known.entries.size, decide(after).holds[at].is_empty()

  spec entry = known.entries[at]
  claim every key, _ in decide(known).holds[at].permissions {
    key == granted.party.key
      and covered.from <= entry.written.from
      and entry.written.to <= covered.to
  } by {
    if key != granted.party.key or not covered.contains(entry.written) {
      period_leaves_owed(known, granted, covered, after, first_dates(known.entries), entry, key)
    }

    prove decide(after).holds[at].are_of(entry.questions, after, first_dates(known.entries), entry)
  }
}

// Whatever the dates, copied material goes out only under one of the other two forms. `decide`
// claims `does_no_harm` of each patch that it clears.
pub proof fn period_frees_no_copy(known: Dossier, entry: Entry) {
  require does_no_harm(known, entry)

  claim every question in entry.questions {
    if known.answers.get(question.id)?.answer is some(:copied(source)) {
      any permission in known.permissions {
        permission.party.key == source.owner.key and permission.covers is not :written(_)
      }
    }
  } by {
    answer = known.answers[question.id].answer
    if answer is :copied(source) {
      prove not withholds(source.owner.key, known, answer, entry.written, entry)
    }
  }
}
