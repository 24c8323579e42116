// Carries answers over to passages that a revision made only by moving lines, as when it splits a
// passage, joins two or reorders one. A passage that moves whole needs none of this, since its
// questions keep their ids.
import ./facts { Answered }
import ./questions { Kind, Question }

// Returns the questions of this kind that are left of `these`, once each of `those` has canceled
// one copy.
fn only_in(these: [Question], those: [Question], kind: Kind) -> List<Question> {
  var copies = Map<Str, Int>(), left = List<Question>()
  for question in those { copies.increment(question.id) }
  for question in these {
    edit count = copies.get_or_insert(question.id, 0)
    if count > 0 { count -= 1 } else if question.kind == kind { left.push(question) }
  }

  left
}

fn count_lines(passages: [Question]) -> Map<Str, Int> {
  var counts = Map<Str, Int>()
  for passage in passages {
    for line in passage.text.split('\n') { counts.increment(line) }
  }

  counts
}

fn is_made_of(passage: Question, available: Map<Str, Int>) -> Bool {
  count_lines([passage]).all((line, count) => count <= (available.get(line) else 0))
}

// Whether both questions have the same answer, for the same dates.
fn agree(first_id: Str, second_id: Str, answers: Map<Text, Answered>) -> Bool {
  first = answers.get(first_id) else return false
  second = answers.get(second_id) else return false
  first.answer == second.answer and first.written == second.written
}

fn carry(
  gone: [Question],
  came: [Question],
  answers: Map<Text, Answered>,
) -> List<(Text, Answered)> {
  // A passage that lost a line has changed, so it passes nothing on.
  arrived = count_lines(came)
  sources = gone.filter(passage => is_made_of(passage, arrived))

  // A line is in doubt unless all the sources that hold it agree.
  var source_ids = Map<Str, Str>(), in_doubt = Set<Str>()
  for source in sources {
    for line in source.text.split('\n') {
      if not agree(source_ids.get_or_insert(line, source.id), source.id, answers) {
        in_doubt.add(line)
      }
    }
  }

  available = count_lines(sources)
  var carried = List<(Text, Answered)>()
  for passage in came {
    if answers.has(passage.id) or not is_made_of(passage, available) { continue }
    lines = passage.text.split('\n').list()
    source_id = source_ids[lines[0]]
    if lines.all(line => not in_doubt.has(line) and agree(source_id, source_ids[line], answers)) {
      carried.push((passage.id, answers[source_id]))
    }
  }

  carried
}

// Returns the answers to save, by question id. It never replaces one.
pub fn carried_answers(
  before: [Question],
  after: [Question],
  answers: Map<Text, Answered>,
) -> List<(Text, Answered)> {
  [Kind.origin, Kind.copying].flat_map(kind => {
    carry(only_in(before, after, kind), only_in(after, before, kind), answers)
  })
}
