// Saves with an answer the dates under which patches have had its lines, so that a client's text
// isn't freed when the earliest patch goes or changes. They're no part of what the answer says, so
// they never make two answers disagree, and never raise a question. An open question's dates wait
// for its answer.
import server/private_rows { Private }
import ./access { Viewer }
import ./carries
import ./clearance
import ./dossier
import ./facts { Answered, LineDates, Patch, Period, WaitingDates }
import ./footprints { Footprint }
import ./lineage { Dated, Move }
import ./questions { Question }
import ./regrouping { Regrouping }
import ./state { Rows, State }

// Whether the same questions have answers, and each is as it was apart from lines that are dated
// earlier.
spec fn only_backdates(now: Rows<Answered>, earlier: Rows<Answered>, viewer: Viewer) -> Bool {
  every id: Text {
    match (viewer.stored(earlier, id), viewer.stored(now, id)) {
      (none, none) => true
      (some(was), some(saved)) => identical(saved, Answered { ..was, line_dates: saved.line_dates })
        and every line: u64 { not was.dates_of(line).is_before(saved.dates_of(line)) }
      else => false
    }
  }
}

spec fn has_dates(answered: Answered?, lines: [u64], dates: LineDates) -> Bool {
  every line in lines {
    if answered is some(saved) and dates.get(line) is some(had) {
      not had.is_before(saved.dates_of(line))
    }
  }
}

fn backdate(edit answers: Rows<Answered>, viewer: Viewer, text: Footprint, dates: LineDates) {
  claim only_backdates(answers, old answers, viewer)
  claim viewer.owns_changes(answers, old answers)
  claim has_dates(viewer.stored(answers, text.id), text.lines, dates)

  answered = viewer.get(answers, text.id) else return
  dated = answered.backdated(text.lines, dates)
  if dated.line_dates != answered.line_dates {
    answers.put(viewer.key(text.id), Private(viewer.matter(), dated))
  }
}

fn backdate_all(
  edit answers: Rows<Answered>,
  viewer: Viewer,
  asked: [Footprint],
  dates: LineDates,
) {
  claim only_backdates(answers, old answers, viewer)
  claim viewer.owns_changes(answers, old answers)
  claim every text in asked {
    has_dates(viewer.stored(answers, text.id), text.lines, dates)
  }

  for at, text in asked {
    invariant every done in asked[..at] {
      has_dates(viewer.stored(answers, done.id), done.lines, dates)
    }

    backdate(edit answers, viewer, text, dates)
  }
}

// Returns the footprints of the questions whose answers are checked on dates.
fn dated_texts(asked: [Question]) -> List<Footprint> {
  footprints.of_each(asked.filter(question => question.kind is :origin | :change))
}

fn dated_alike(lines: [u64], dates: Period) -> LineDates { Map.of(lines, line => (line, dates)) }

// Saves the dates of a patch that's being withdrawn or revised.
pub fn remember(edit answers: Rows<Answered>, viewer: Viewer, asked: [Question], written: Period) {
  claim only_backdates(answers, old answers, viewer)
  claim viewer.owns_changes(answers, old answers)

  texts = dated_texts(asked)
  lines = texts.flat_map(text => text.lines)
  backdate_all(edit answers, viewer, texts, dated_alike(lines, written))
}

fn add_waiting(edit waiting: Rows<WaitingDates>, viewer: Viewer, id: Text, dates: LineDates) {
  claim viewer.owns_changes(waiting, old waiting)

  var kept = viewer.get(waiting, id)?.dates else Map(), is_changed = false
  for line, had in dates {
    if lineage.lower(edit kept, line, had) { is_changed = true }
  }

  if is_changed {
    waiting.put(viewer.key(id), Private(viewer.matter(), WaitingDates { dates: kept }))
  }
}

// Saves dates for an open passage that's being regrouped.
fn date_open(edit waiting: Rows<WaitingDates>, viewer: Viewer, passage: Question, dates: Period) {
  claim viewer.owns_changes(waiting, old waiting)

  add_waiting(edit waiting, viewer, passage.id, dated_alike(Footprint(passage).lines, dates))
}

// Whether the same questions have answers, and each is as it was apart from gaining `earliest` or a
// sooner one.
spec fn only_adds_dates(now: Rows<Answered>, earlier: Rows<Answered>, viewer: Viewer) -> Bool {
  every id: Text {
    match (viewer.stored(earlier, id), viewer.stored(now, id)) {
      (none, none) => true
      (some(was), some(saved)) => identical(saved, Answered { ..was, earliest: saved.earliest })
        and if was.earliest is some(first) { saved.earliest is some(kept) and kept.to <= first.to }
      else => false
    }
  }
}

// A passage that two patches have is checked on the earlier one's dates. Once it's regrouped they
// no longer share it, so its answer has to keep those dates, or wait with them if it's open.
pub fn keep_dates(
  edit state: State,
  viewer: Viewer,
  name: Str,
  written: Period,
  moves: Regrouping,
) {
  claim viewer.owns_changes(state.answers, (old state).answers)
  claim viewer.owns_changes(state.waiting, (old state).waiting)
  claim only_adds_dates(state.answers, (old state).answers, viewer)

  passages = moves.sources
  if passages.is_empty() { return }
  elsewhere = clearance.first_dates(viewer.entries(state, []).filter(entry => entry.name != name))
  if not moves.formed.is_empty() {
    for passage in passages.filter(it => not state.answers.has(viewer.key(it.id))) {
      first = written.or_earlier(elsewhere.get(passage.id) else written)
      date_open(edit state.waiting, viewer, passage, first)
    }
  }

  for passage in passages {
    invariant only_adds_dates(state.answers, (old state).answers, viewer)

    shared_since = elsewhere.get(passage.id) else continue
    answered = viewer.get(state.answers, passage.id) else continue
    first = shared_since.or_earlier(written)
    if first == answered.written { continue }
    dated = Answered { ..answered, earliest: first.or_earlier(answered.earliest else first) }
    state.answers.put(viewer.key(passage.id), Private(viewer.matter(), dated))
  }
}

// Returns the earliest dates that are stored for each of its lines.
fn saved_dates(
  answers: Rows<Answered>,
  waiting: Rows<WaitingDates>,
  viewer: Viewer,
  text: Footprint,
) -> LineDates {
  answered = viewer.get(answers, text.id) else return viewer.get(waiting, text.id)?.dates else Map()
  first = answered.earliest else answered.written
  Map.of(text.lines, line => (line, answered.dates_of(line).or_earlier(first)))
}

// Keeps the dates of the answers with these ids, which a revision is about to withdraw.
pub fn outlast(
  answers: Rows<Answered>,
  edit waiting: Rows<WaitingDates>,
  viewer: Viewer,
  asked: [Question],
  ids: [Text],
) {
  claim viewer.owns_changes(waiting, old waiting)

  withdrawn = Set.of(ids)
  for text in dated_texts(asked.filter(question => withdrawn.has(question.id))) {
    dates = saved_dates(answers, waiting, viewer, text)
    add_waiting(edit waiting, viewer, text.id, dates)
  }
}

// Gives each of these questions that has just been answered the dates that were waiting for it.
pub fn hand_over(
  edit answers: Rows<Answered>,
  edit waiting: Rows<WaitingDates>,
  viewer: Viewer,
  ids: [Text],
) {
  claim only_backdates(answers, old answers, viewer)
  claim viewer.owns_changes(answers, old answers) and viewer.owns_changes(waiting, old waiting)

  for id in ids {
    dates = viewer.get(waiting, id)?.dates else continue
    if not answers.has(viewer.key(id)) { continue }
    backdate(edit answers, viewer, Footprint { id, lines: dates.keys() }, dates)
    waiting.remove(viewer.key(id))
  }
}

fn save(
  edit answers: Rows<Answered>,
  edit waiting: Rows<WaitingDates>,
  viewer: Viewer,
  dated: Dated,
) {
  claim only_backdates(answers, old answers, viewer)
  claim viewer.owns_changes(answers, old answers) and viewer.owns_changes(waiting, old waiting)

  for id, dates in dated {
    if answers.has(viewer.key(id)) {
      backdate(edit answers, viewer, Footprint { id, lines: dates.keys() }, dates)
    } else {
      add_waiting(edit waiting, viewer, id, dates)
    }
  }
}

// Passes the saved dates of the lines that a revision regroups to the passages that they form, and
// to any that were regrouped from those. The questions in `copied` have just been answered.
pub fn follow_moves(edit state: State, viewer: Viewer, moved: Move, copied: Set<Text>) {
  claim only_backdates(state.answers, (old state).answers, viewer)
  claim viewer.owns_changes(state.answers, (old state).answers)
  claim viewer.owns_changes(state.waiting, (old state).waiting)

  var dated = Map.of(
    moved.sources,
    source => (source.id, saved_dates(state.answers, state.waiting, viewer, source)),
  )
  lineage.spread(edit dated, [moved])
  for source in moved.sources { _ = dated.swap_remove(source.id) }
  lineage.spread(edit dated, carries.moves(state.carries, viewer))
  hand_over(edit state.answers, edit state.waiting, viewer, copied.keys())
  save(edit state.answers, edit state.waiting, viewer, dated)
}

// Passes a submitted patch's dates to the other passages that regrouping has put its lines in.
pub fn share_dates(edit state: State, viewer: Viewer, name: Str, patch: Patch) {
  claim only_backdates(state.answers, (old state).answers, viewer)
  claim viewer.owns_changes(state.answers, (old state).answers)
  claim viewer.owns_changes(state.waiting, (old state).waiting)

  moves = carries.moves(state.carries, viewer)
  if moves.is_empty() { return }
  own = dated_texts(questions.raised_by(dossier.lines_of(patch), []))
  var dated = Map.of(own, text => (text.id, dated_alike(text.lines, patch.written)))
  lineage.spread_back(edit dated, moves, name)
  lineage.spread(edit dated, moves)

  // Its own passages are checked on its dates for as long as it has them.
  for text in own { _ = dated.swap_remove(text.id) }
  save(edit state.answers, edit state.waiting, viewer, dated)
}
