// Saves the dates under which patches have had a passage, so that a client's text isn't freed when
// the earliest patch goes or changes. Beside an answer's own `written`, there are three places:
//
// - `Answered.regrouped_under` is one period for the whole passage. It's part of what the answer
//   says, so copies keep it, and answers that differ in it disagree. `save_regrouped_under` sets it
//   when a revision regroups a passage that another patch has.
// - `Answered.past_dates` has a period for each line, and never makes answers disagree.
//   `save_past_dates` adds a patch's dates when it's revised or withdrawn. They're passed along
//   moved lines by `spread_saved_dates` on a revision, as a patch's own are by `spread_patch_dates`
//   on any submission.
// - `State.waiting_dates` has the `past_dates` of a question that's open. All of those functions
//   but `save_past_dates` write there if they find no answer. `leave_dates_waiting` puts an
//   answer's dates there before a revision withdraws it, and `take_waiting_dates` moves them to the
//   next answer.
//
// Answering again drops the first two. What the API shows as `earliest` isn't stored:
// `interview.earliest_shown` picks it from them.
import server/private_rows { Private }
import ./access { Viewer }
import ./carries
import ./clearance
import ./dossier
import ./facts { Answered, LineDates, Patch, Period, WaitingDates }
import ./footprints { Footprint }
import ./lineage { Dated, Move }
import ./questions { Question }
import ./regrouping { Regrouping }
import ./state { Rows, State }

// Whether the same questions have answers, and each is as it was apart from lines that are dated
// earlier.
spec fn only_backdates(now: Rows<Answered>, earlier: Rows<Answered>, viewer: Viewer) -> Bool {
  every id: Text {
    match (viewer.stored(earlier, id), viewer.stored(now, id)) {
      (none, none) => true
      (some(was), some(saved)) => identical(saved, Answered { ..was, past_dates: saved.past_dates })
        and every line: u64 { not was.dates_of(line).is_before(saved.dates_of(line)) }
      else => false
    }
  }
}

spec fn has_dates(answered: Answered?, lines: [u64], dates: LineDates) -> Bool {
  every line in lines {
    if answered is some(saved) and dates.get(line) is some(had) {
      not had.is_before(saved.dates_of(line))
    }
  }
}

fn backdate(edit answers: Rows<Answered>, viewer: Viewer, text: Footprint, dates: LineDates) {
  claim only_backdates(answers, old answers, viewer)
  claim viewer.owns_changes(answers, old answers)
  claim has_dates(viewer.stored(answers, text.id), text.lines, dates)

  answered = viewer.get(answers, text.id) else return
  dated = answered.backdated(text.lines, dates)
  if dated.past_dates != answered.past_dates {
    answers.put(viewer.key(text.id), Private(viewer.matter(), dated))
  }
}

fn backdate_all(
  edit answers: Rows<Answered>,
  viewer: Viewer,
  asked: [Footprint],
  dates: LineDates,
) {
  claim only_backdates(answers, old answers, viewer)
  claim viewer.owns_changes(answers, old answers)
  claim every text in asked {
    has_dates(viewer.stored(answers, text.id), text.lines, dates)
  }

  for at, text in asked {
    invariant every done in asked[..at] {
      has_dates(viewer.stored(answers, done.id), done.lines, dates)
    }

    backdate(edit answers, viewer, text, dates)
  }
}

// Returns the footprints of the questions whose answers are checked on dates.
fn dated_texts(asked: [Question]) -> List<Footprint> {
  footprints.of_each(asked.filter(question => question.kind is :origin | :change))
}

fn dated_alike(lines: [u64], dates: Period) -> LineDates { Map.of(lines, line => (line, dates)) }

// Saves the dates of a patch that's being withdrawn or revised.
pub fn save_past_dates(
  edit answers: Rows<Answered>,
  viewer: Viewer,
  asked: [Question],
  written: Period,
) {
  claim only_backdates(answers, old answers, viewer)
  claim viewer.owns_changes(answers, old answers)

  texts = dated_texts(asked)
  lines = texts.flat_map(text => text.lines)
  backdate_all(edit answers, viewer, texts, dated_alike(lines, written))
}

fn add_waiting(edit waiting: Rows<WaitingDates>, viewer: Viewer, id: Text, dates: LineDates) {
  claim viewer.owns_changes(waiting, old waiting)

  var kept = viewer.get(waiting, id)?.dates else Map(), is_changed = false
  for line, had in dates {
    if lineage.lower(edit kept, line, had) { is_changed = true }
  }

  if is_changed {
    waiting.put(viewer.key(id), Private(viewer.matter(), WaitingDates { dates: kept }))
  }
}

// Whether the same questions have answers, and each is as it was apart from gaining
// `regrouped_under` or a sooner one.
spec fn only_dates_regrouping(
  now: Rows<Answered>,
  earlier: Rows<Answered>,
  viewer: Viewer,
) -> Bool {
  every id: Text {
    match (viewer.stored(earlier, id), viewer.stored(now, id)) {
      (none, none) => true
      (some(was), some(saved)) => identical(saved, Answered {
        ..was,
        regrouped_under: saved.regrouped_under,
      })
        and if was.regrouped_under is some(first) {
          saved.regrouped_under is some(kept) and kept.to <= first.to
        }
      else => false
    }
  }
}

// A passage that two patches have is checked on the earlier one's dates. Once it's regrouped they
// no longer share it, so its answer has to keep those dates, or wait with them if it's open.
// `written` is the dates of the patch `name` before its revision.
pub fn save_regrouped_under(
  edit state: State,
  viewer: Viewer,
  name: Str,
  written: Period,
  moves: Regrouping,
) {
  claim viewer.owns_changes(state.answers, (old state).answers)
  claim viewer.owns_changes(state.waiting_dates, (old state).waiting_dates)
  claim only_dates_regrouping(state.answers, (old state).answers, viewer)

  passages = moves.sources
  if passages.is_empty() { return }
  elsewhere = clearance.first_dates(viewer.entries(state, []).filter(entry => entry.name != name))
  if not moves.formed.is_empty() {
    for passage in passages.filter(it => not state.answers.has(viewer.key(it.id))) {
      first = written.or_earlier(elsewhere.get(passage.id) else written)
      dates = dated_alike(Footprint(passage).lines, first)
      add_waiting(edit state.waiting_dates, viewer, passage.id, dates)
    }
  }

  for passage in passages {
    invariant only_dates_regrouping(state.answers, (old state).answers, viewer)

    shared_since = elsewhere.get(passage.id) else continue
    answered = viewer.get(state.answers, passage.id) else continue
    first = shared_since.or_earlier(written)
    if first == answered.written { continue }
    dated = Answered {
      ..answered,
      regrouped_under: first.or_earlier(answered.regrouped_under else first),
    }

    state.answers.put(viewer.key(passage.id), Private(viewer.matter(), dated))
  }
}

// Returns the earliest dates that are stored for each of its lines.
fn saved_dates(
  answers: Rows<Answered>,
  waiting: Rows<WaitingDates>,
  viewer: Viewer,
  text: Footprint,
) -> LineDates {
  answered = viewer.get(answers, text.id) else return viewer.get(waiting, text.id)?.dates else Map()
  first = answered.regrouped_under else answered.written
  Map.of(text.lines, line => (line, answered.dates_of(line).or_earlier(first)))
}

// Keeps the dates of the answers with these ids, which a revision is about to withdraw.
pub fn leave_dates_waiting(
  answers: Rows<Answered>,
  edit waiting: Rows<WaitingDates>,
  viewer: Viewer,
  asked: [Question],
  ids: [Text],
) {
  claim viewer.owns_changes(waiting, old waiting)

  withdrawn = Set.of(ids)
  for text in dated_texts(asked.filter(question => withdrawn.has(question.id))) {
    dates = saved_dates(answers, waiting, viewer, text)
    add_waiting(edit waiting, viewer, text.id, dates)
  }
}

// Gives each of these questions that has just been answered the dates that were waiting for it.
pub fn take_waiting_dates(
  edit answers: Rows<Answered>,
  edit waiting: Rows<WaitingDates>,
  viewer: Viewer,
  ids: [Text],
) {
  claim only_backdates(answers, old answers, viewer)
  claim viewer.owns_changes(answers, old answers) and viewer.owns_changes(waiting, old waiting)

  for id in ids {
    dates = viewer.get(waiting, id)?.dates else continue
    if not answers.has(viewer.key(id)) { continue }
    backdate(edit answers, viewer, Footprint { id, lines: dates.keys() }, dates)
    waiting.remove(viewer.key(id))
  }
}

fn backdate_or_leave_waiting(
  edit answers: Rows<Answered>,
  edit waiting: Rows<WaitingDates>,
  viewer: Viewer,
  dated: Dated,
) {
  claim only_backdates(answers, old answers, viewer)
  claim viewer.owns_changes(answers, old answers) and viewer.owns_changes(waiting, old waiting)

  for id, dates in dated {
    if answers.has(viewer.key(id)) {
      backdate(edit answers, viewer, Footprint { id, lines: dates.keys() }, dates)
    } else {
      add_waiting(edit waiting, viewer, id, dates)
    }
  }
}

// Passes the saved dates of the lines that a revision regroups to the passages that they form, and
// to any that were regrouped from those. The questions in `copied` have just been answered.
pub fn spread_saved_dates(edit state: State, viewer: Viewer, moved: Move, copied: Set<Text>) {
  claim only_backdates(state.answers, (old state).answers, viewer)
  claim viewer.owns_changes(state.answers, (old state).answers)
  claim viewer.owns_changes(state.waiting_dates, (old state).waiting_dates)

  var dated = Map.of(
    moved.sources,
    source => (source.id, saved_dates(state.answers, state.waiting_dates, viewer, source)),
  )
  lineage.spread(edit dated, [moved])
  for source in moved.sources { _ = dated.swap_remove(source.id) }
  lineage.spread(edit dated, carries.moves(state.carries, viewer))
  take_waiting_dates(edit state.answers, edit state.waiting_dates, viewer, copied.keys())
  backdate_or_leave_waiting(edit state.answers, edit state.waiting_dates, viewer, dated)
}

// Passes a submitted patch's dates to the other passages that regrouping has put its lines in.
pub fn spread_patch_dates(edit state: State, viewer: Viewer, name: Str, patch: Patch) {
  claim only_backdates(state.answers, (old state).answers, viewer)
  claim viewer.owns_changes(state.answers, (old state).answers)
  claim viewer.owns_changes(state.waiting_dates, (old state).waiting_dates)

  moves = carries.moves(state.carries, viewer)
  if moves.is_empty() { return }
  own = dated_texts(questions.raised_by(dossier.lines_of(patch), []))
  var dated = Map.of(own, text => (text.id, dated_alike(text.lines, patch.written)))
  lineage.spread_back(edit dated, moves, name)
  lineage.spread(edit dated, moves)

  // Its own passages are checked on its dates for as long as it has them.
  for text in own { _ = dated.swap_remove(text.id) }
  backdate_or_leave_waiting(edit state.answers, edit state.waiting_dates, viewer, dated)
}
