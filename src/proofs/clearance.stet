// Proves that a settled patch does no harm, and what a permission does to a patch's holds.
part of clearance

import time

proof fn settled_is_let_go(known: Dossier, firsts: FirstDates, entry: Entry, question: Question) {
  require are_first_dates(firsts, known.entries), firsts.has(question.id)
  require is_settled(known, firsts, entry, question)

  claim is_let_go(known, entry, question)

  answered = known.answers[question.id]
  first = firsts[question.id]
  checked = periods(entry, answered, firsts.get(question.id))
  prove every dates in checked { is_permitted(known, answered.answer, dates, entry) }
  prove every dates in answered.former_dates(first) {
    is_permitted(known, answered.answer, dates, entry)
  }

  prove every other in known.entries {
    if is_earliest(other, question.id, known.entries) { other.written == first }
  }

  prove every _, dates in answered.line_dates {
    if came_first(dates, question.id, answered, known.entries) {
      answered.former_dates(first).has(dates)
    }
  }
}

proof fn settled_does_no_harm(known: Dossier, firsts: FirstDates, entry: Entry) {
  require are_first_dates(firsts, known.entries),
    are_dated_by(firsts, entry.questions, entry.written)
  require every question in entry.questions { is_settled(known, firsts, entry, question) }

  claim does_no_harm(known, entry)

  prove every question in entry.questions { is_let_go(known, entry, question) } by {
    settled_is_let_go(known, firsts, entry, question)
  }
}

proof fn holds_are_lifted(
  known: Dossier,
  granted: Permission,
  after: Dossier,
  firsts: FirstDates,
  entry: Entry,
  holds: Holds,
  left: Holds,
) {
  require grants(granted, known, after)
  require holds.are_of(entry.questions, known, firsts, entry),
    left.are_of(entry.questions, after, firsts, entry)

  claim left.is_empty() == holds.wait_only_for(granted.party.key)

  prove every key: Text {
    every since: time.Date? {
      ownership.permits(key, since, entry.version, entry.written, after.permissions)
        == (ownership.permits(key, since, entry.version, entry.written, known.permissions)
          or key == granted.party.key)
    }
  }

  prove every question in entry.questions {
    every key: Text {
      is_owed(key, after, firsts, entry, question)
        == (is_owed(key, known, firsts, entry, question) and key != granted.party.key)
    }
  }

  prove left.open_questions.is_empty() == holds.open_questions.is_empty()
  prove left.rewrites.is_empty() == holds.rewrites.is_empty()
  prove if left.permissions.is_empty() {
    every key, _ in holds.permissions { key == granted.party.key }
  }
}

pub proof fn permission_lifts_its_holds(known: Dossier, granted: Permission, after: Dossier) {
  require grants(granted, known, after)

  claim every at in 0..known.entries.size {
    decide(after).holds[at].is_empty() == decide(known).holds[at].wait_only_for(granted.party.key)
  } by {
    holds_are_lifted(
      known,
      granted,
      after,
      first_dates(known.entries),
      known.entries[at],
      decide(known).holds[at],
      decide(after).holds[at],
    )
  }
}
