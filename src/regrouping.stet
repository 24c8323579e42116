// Carries answers over to passages that a revision made only by moving lines, as when it splits a
// passage, joins two or reorders one. A passage that moves whole needs none of this, since its
// questions keep their ids.
import ./facts { Answered }
import ./questions { Kind, Question }

// Returns the questions of this kind that are left of `these`, once each of `those` has canceled
// one copy.
fn only_in(these: [Question], those: [Question], kind: Kind) -> List<Question> {
  var copies = Map<Str, Int>(), left = List<Question>()
  for question in those { copies.increment(question.id) }
  for question in these {
    edit count = copies.get_or_insert(question.id, 0)
    if count > 0 { count -= 1 } else if question.kind == kind { left.push(question) }
  }

  left
}

fn count_lines(passages: [Question]) -> Map<Str, Int> {
  var counts = Map<Str, Int>()
  for passage in passages {
    for line in passage.text.split('\n') { counts.increment(line) }
  }

  counts
}

fn is_made_of(passage: Question, available: Map<Str, Int>) -> Bool {
  count_lines([passage]).all((line, count) => count <= (available.get(line) else 0))
}

// Whether both questions have the same answer, for the same dates.
fn agree(first_id: Str, second_id: Str, answers: Map<Text, Answered>) -> Bool {
  first = answers.get(first_id) else return false
  second = answers.get(second_id) else return false
  first.answer == second.answer and first.written == second.written
}

// What some passages' answers say of each of their lines. A line is in doubt unless all the
// passages that hold it agree, and otherwise the first of them speaks for the rest.
type Testimony { first_ids: Map<Str, Str>, in_doubt: Set<Str> }

fn Testimony.new(sources: [Question], answers: Map<Text, Answered>) -> Testimony {
  var first_ids = Map<Str, Str>(), in_doubt = Set<Str>()
  for source in sources {
    for line in source.text.split('\n') {
      if not agree(first_ids.get_or_insert(line, source.id), source.id, answers) {
        in_doubt.add(line)
      }
    }
  }

  Testimony { first_ids, in_doubt }
}

// Whether all that's said of the passage's lines agrees with the answer to the question `id`.
fn Testimony.supports(self, passage: Question, id: Str, answers: Map<Text, Answered>) -> Bool {
  passage.text.split('\n').all(line => {
    first_id = @first_ids.get(line) else return true
    not @in_doubt.has(line) and agree(id, first_id, answers)
  })
}

// `carried` has the answers to save, by question id, and `reopened` the ids of those to withdraw.
pub data Changes { carried: List<(Text, Answered)> = [], reopened: List<Text> = [] }

fn regroup(gone: [Question], came: [Question], answers: Map<Text, Answered>) -> Changes {
  // A passage that lost a line has changed, so it passes nothing on.
  arrived = count_lines(came)
  sources = gone.filter(passage => is_made_of(passage, arrived))
  available = count_lines(sources)

  // A source with no answer has none to pass on, but it doesn't contradict one either.
  answered_sources = sources.filter(source => answers.has(source.id))
  (of_all, of_answered) = (Testimony(sources, answers), Testimony(answered_sources, answers))

  var found = Changes {}
  for passage in came {
    if not is_made_of(passage, available) { continue }
    if answers.has(passage.id) {
      // Its lines may have been answered differently since. Either answer could be the one that
      // names a client, so neither replaces the other.
      if not of_answered.supports(passage, passage.id, answers) { found.reopened.push(passage.id) }
    } else {
      source_id = of_all.first_ids[passage.text.cut('\n').0]
      if of_all.supports(passage, source_id, answers) {
        found.carried.push((passage.id, answers[source_id]))
      }
    }
  }

  found
}

// Returns what a revision does to the saved answers.
pub fn changes(before: [Question], after: [Question], answers: Map<Text, Answered>) -> Changes {
  origin = regroup(only_in(before, after, :origin), only_in(after, before, :origin), answers)
  copying = regroup(only_in(before, after, :copying), only_in(after, before, :copying), answers)

  // Another copy of a passage that was there all along is no reason to ask about it again.
  asked_before = Set.of(before.map(question => question.id[..]))
  Changes {
    carried: origin.carried + copying.carried,
    reopened: (origin.reopened + copying.reopened).filter(id => not asked_before.has(id)),
  }
}
