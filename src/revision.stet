// What revising a patch does to the saved answers, their dates and the disputes. `apply` has the
// steps, and says why they're in that order.
import server/private_rows { Private }
import server/saved_state { Tx }
import ./access { Viewer }
import ./carries { Carry }
import ./dossier
import ./facts { Answered, Dispute, Patch }
import ./history
import ./old_ids
import ./questions { Kind, Question, is_asked }
import ./regrouping { Changes, Regrouping }
import ./set_apart
import ./state { Rows, State }
import ./terms { Pattern }

// What the two versions of a patch ask, apart from their questions about terms.
data Revision {
  before: List<Question>,
  after: List<Question>,
  about_authors: Kind,   // the kind of question whose answers follow moved lines, beside `copying`
  reworded: List<Text>,  // the ids that now stand for other mail headers
}

fn Revision.new(previous: Patch, patch: Patch, patterns: [Pattern]) -> Revision {
  claim identical(result.before, questions.raised_by(dossier.lines_of(previous), []))
  claim identical(result.after, questions.raised_by(dossier.lines_of(patch), []))

  (old_lines, new_lines) = (dossier.lines_of(previous), dossier.lines_of(patch))
  Revision {
    before: questions.raised_by(old_lines, []),
    after: questions.raised_by(new_lines, []),
    about_authors: old_ids.kind_to_carry(old_lines, new_lines),
    reworded: old_ids.reworded(old_lines, new_lines, patterns),
  }
}

// The caller stores `patch` afterward, since step 4 has to see what was asked before it.
pub fn apply(
  edit state: State,
  edit tx: Tx,
  viewer: Viewer,
  name: Str,
  previous: Patch,
  patch: Patch,
) {
  Revision { before, after, about_authors, reworded } =
    Revision(previous, patch, viewer.patterns(state))
  authors = Regrouping(before, after, about_authors)
  material = Regrouping(before, after, :copying)

  // 1. Ask again about reworded mail headers. No other step looks at an answer about a term.
  withdraw_answers(edit state.answers, viewer, reworded)

  // 2. Save the old version's dates. This comes before any copying, since a copy takes its source's
  // dates, and answers agree only if those do.
  history.save_past_dates(edit state.answers, viewer, before, previous.written)
  history.save_regrouped_under(edit state, viewer, name, previous.written, authors)

  // 3. Copy answers to the passages that moved lines form, and reopen those that they contradict.
  (of_authors, of_material) = keep_answers(edit state, viewer, authors, material)
  copied = of_authors.copied_ids().union(of_material.copied_ids())

  // 4. Take a statement's general answer off the lines that it set apart. This comes after the
  // copying, since a copy may be what put it there.
  overreaching = set_apart.overreaching(state, viewer, before, after, copied)
  reopen(edit state, viewer, after, overreaching)

  // 5. Pass the dates from step 2 along the moved lines. Only now is it settled which questions
  // have an answer to keep them, and for which they have to wait.
  moved = authors.move(name)
  if moved is some(move) { history.spread_saved_dates(edit state, viewer, move, copied) }

  // 6. Record the regrouping. This comes last, since step 5 takes all that are stored to be earlier
  // ones.
  made = [
    moved.map(move => Carry.of_move(move, copied)),
    material.copying(of_material).map(it => Carry.of_copying(it)),
  ]
  carries.save(edit state.carries, edit tx, viewer, made.filter_map(carry => carry))
}

spec fn is_new(id: Text, moves: Regrouping) -> Bool {
  is_asked(moves.after, id) and not is_asked(moves.before, id)
}

// Returns what it did to the answers about authors, and to those about copied material.
fn keep_answers(
  edit state: State,
  viewer: Viewer,
  authors: Regrouping,
  material: Regrouping,
) -> (Changes, Changes) {
  proved require identical(authors.before, material.before),
    identical(authors.after, material.after)

  claim viewer.owns_changes(state.answers, (old state).answers)
  claim viewer.owns_changes(state.disputes, (old state).disputes)
  claim viewer.owns_changes(state.waiting_dates, (old state).waiting_dates)

  // An answer that's withdrawn leaves a dispute, and no revision ends one or answers its question.
  claim every id: Text {
    if viewer.stored((old state).answers, id) is not none
        and viewer.stored(state.answers, id) is none {
      viewer.stored(state.disputes, id) is not none
    }
  }

  claim every id: Text {
    if viewer.stored((old state).disputes, id) is not none {
      viewer.stored(state.disputes, id) is not none
        and (viewer.stored(state.answers, id) is none
          or viewer.stored((old state).answers, id) is not none)
    }
  }

  // A saved answer is never replaced, and is withdrawn only if its question is new to the patch.
  claim every id: Text {
    if viewer.stored((old state).answers, id) is some(saved) {
      identical(viewer.stored(state.answers, id), some(saved))
        or (viewer.stored(state.answers, id) is none and is_new(id, authors))
    }
  }

  var answers = Map<Text, Answered>()
  viewer.gather_answers(state, authors.before + authors.after, edit answers)
  disputed = Set.of(viewer.names_where(state.disputes, _ => true))
  of_authors = authors.changes(answers, disputed)
  of_material = material.changes(answers, disputed)
  contested = authors.contested(answers, disputed) + material.contested(answers, disputed)
  reopen(edit state, viewer, authors.after, of_authors.reopened + of_material.reopened)
  save_disputes(edit state.disputes, viewer, contested)
  save_copies(edit state.answers, viewer, of_authors.carried)
  save_copies(edit state.answers, viewer, of_material.carried)
  (of_authors, of_material)
}

// Withdraws the answers to these of the questions in `asked`. Their dates wait for the next
// answers, and a dispute keeps a copy from giving those.
fn reopen(edit state: State, viewer: Viewer, asked: [Question], ids: [Text]) {
  claim viewer.owns_changes(state.answers, (old state).answers)
  claim viewer.owns_changes(state.disputes, (old state).disputes)
  claim viewer.owns_changes(state.waiting_dates, (old state).waiting_dates)
  claim shows_changes(state.answers, (old state).answers, viewer, ids, [])
  claim adds_disputes(state.disputes, (old state).disputes, viewer, ids)

  history.leave_dates_waiting(state.answers, edit state.waiting_dates, viewer, asked, ids)
  save_disputes(edit state.disputes, viewer, ids)
  withdraw_answers(edit state.answers, viewer, ids)
}

// Whether the saved answers are the earlier ones, with just these changes.
spec fn shows_changes(
  now: Rows<Answered>,
  earlier: Rows<Answered>,
  viewer: Viewer,
  reopened: [Text],
  carried: [(Text, Answered)],
) -> Bool {
  every id: Text {
    if any pair in carried { pair.0 == id } {
      any pair in carried {
        pair.0 == id and identical(viewer.stored(now, id), some(pair.1))
      }
    } else {
      identical(
        viewer.stored(now, id),
        if reopened.has(id) { none } else { viewer.stored(earlier, id) },
      )
    }
  }
}

spec fn spares_other_matters(now: Rows<Answered>, earlier: Rows<Answered>, viewer: Viewer) -> Bool {
  every key: (Text, Text) {
    if key.0 != viewer.matter() { identical(now.row(key), earlier.row(key)) }
  }
}

fn withdraw_answers(edit answers: Rows<Answered>, viewer: Viewer, ids: [Text]) {
  claim shows_changes(answers, old answers, viewer, ids, [])
  claim viewer.owns_changes(answers, old answers)
  claim spares_other_matters(answers, old answers, viewer)

  for id in ids { answers.remove(viewer.key(id)) }
}

fn save_copies(edit answers: Rows<Answered>, viewer: Viewer, carried: [(Text, Answered)]) {
  claim shows_changes(answers, old answers, viewer, [], carried)
  claim viewer.owns_changes(answers, old answers)
  claim spares_other_matters(answers, old answers, viewer)

  for (id, answered) in carried {
    answers.put(viewer.key(id), Private(viewer.matter(), answered))
    prove identical(viewer.stored(answers, id), some(answered))
  }
}

spec fn adds_disputes(
  now: Rows<Dispute>,
  earlier: Rows<Dispute>,
  viewer: Viewer,
  ids: [Text],
) -> Bool {
  every id: Text {
    (viewer.stored(now, id) is not none) == (ids.has(id) or viewer.stored(earlier, id) is not none)
  }
}

fn save_disputes(edit disputes: Rows<Dispute>, viewer: Viewer, ids: [Text]) {
  claim viewer.owns_changes(disputes, old disputes)
  claim adds_disputes(disputes, old disputes, viewer, ids)

  for id in ids {
    disputes.put(viewer.key(id), Private(viewer.matter(), Dispute {}))
  }
}
