// Identical passages share an answer, and moved lines take theirs along. So if a statement sets a
// line apart in one place and answers for the same text in another, a revision could bring the
// first under the second's answer. This withdraws that answer instead.
import ./access { Viewer }
import ./facts { Answered, Gist, Statement }
import ./footprints { Footprint }
import ./questions { Kind, Question }
import ./regrouping { only_in }
import ./state { Rows, State }

// A passage, with its answer's choice and parties if it has one, and those of its lines that were
// set apart by a statement whose general answer that is.
data Placed { text: Footprint, gist: Gist?, set_apart: List<u64> }

// Returns the ids of the passages that came whose answer now covers more copies of a line that was
// set apart, while a copy with no such answer went.
fn crossed_into(gone: [Placed], came: [Placed]) -> List<Text> {
  var gained = Map<(u64, Gist?), Int>(), went = Map<u64, Set<Gist?>>()
  for passage in came {
    for line in passage.text.lines { gained.get_or_insert((line, passage.gist), 0) += 1 }
  }

  for passage in gone {
    for line in passage.text.lines {
      gained.get_or_insert((line, passage.gist), 0) -= 1
      went.get_or_insert(line, Set()).add(passage.gist)
    }
  }

  crossed = came.filter(passage => passage.set_apart.any(line => {
    gained[(line, passage.gist)] > 0
      and went.get(line) is some(gists)
      and gists.any(gist => gist != passage.gist)
  }))

  crossed.map(passage => passage.text.id)
}

// A statement's general answers, and the lines that it set apart from them.
data Reservation { general: List<Gist>, lines: Set<u64> }

type SetApart = Map<Text, Reservation>  // by the statement's id

fn reservation(statement: Statement) -> Reservation {
  general = [statement.wording.origin, statement.wording.copying].filter_map(said => said.gist())
  Reservation { general, lines: statement.set_apart }
}

fn place(text: Footprint, answers: Rows<Answered>, viewer: Viewer, apart: SetApart) -> Placed {
  answered = viewer.get(answers, text.id) else return Placed { text, gist: none, set_apart: [] }
  gist = answered.answer.gist()
  reserved = answered.statements.filter_map(id => apart.get(id)).filter(it => it.general.has(gist))
  Placed {
    text,
    gist,
    set_apart: text.lines.filter(line => reserved.any(it => it.lines.has(line))),
  }
}

fn crossings(
  before: [Question],
  after: [Question],
  answers: Rows<Answered>,
  viewer: Viewer,
  apart: SetApart,
) -> List<Text> {
  [Kind.origin, Kind.copying].flat_map(kind => {
    (gone, came) = (only_in(before, after, kind), only_in(after, before, kind))
    crossed_into(
      gone.map(passage => place(Footprint(passage), answers, viewer, apart)),
      came.map(passage => place(Footprint(passage), answers, viewer, apart)),
    )
  })
}

// Returns the ids of the answers to withdraw. The revision has just answered the questions in
// `copied`, and the patch that's stored still raises `before`.
pub fn overreaching(
  state: State,
  viewer: Viewer,
  before: [Question],
  after: [Question],
  copied: Set<Text>,
) -> List<Text> {
  var apart = SetApart()
  for id in viewer.names_where(state.statements, it => not it.set_apart.is_empty()) {
    apart[id] = reservation(viewer.get(state.statements, id) else panic("its id was just found"))
  }

  if apart.is_empty() { return [] }
  var ids = crossings(before, after, state.answers, viewer, apart)

  // Over the whole patch, two files that trade groupings look like passages that only moved.
  files_before = before.group_by(question => question.file)
  for file, in_file in after.group_by(question => question.file) {
    ids.append(
      crossings(files_before.get(file) else continue, in_file, state.answers, viewer, apart)
    )
  }

  // Nor may a copy answer a question that a patch has open, since that may be the one set apart.
  at_risk = footprints.of_each(after.filter(question => copied.has(question.id)))
    .filter(text => not place(text, state.answers, viewer, apart).set_apart.is_empty())
  if at_risk.is_empty() { return ids }
  raised = Set.of(viewer.entries(state, []).flat_map(entry => entry.questions.map(it => it.id)))
  ids + at_risk.map(text => text.id).filter(id => raised.has(id))
}
