// The routes by which an engineer answers for a whole patch at once, and the team sees who did and
// strikes it out.
import error
import format
import json { Json }
import server/http { Request, Response, SignedIn }
import server/private_rows { Private }
import server/verbs { Verbs }
import ./access { Viewer }
import ./coverage { Tally }
import ./dossier
import ./facts { Answered, Period, Statement, Withdrawal, Wording }
import ./history
import ./state { database, Rows }

pub fn add_routes(edit router: http.Router<Text>) {
  router.with(http.Options { max_body: 2 << 20, cpu: 10s }, group => {
    group.write("POST /matters/:matter/patches/:name/statements", make)
    group.stream("GET /matters/:matter/statements", list)
    group.write("DELETE /matters/:matter/statements/:id", withdraw)
  })
}

data Made is Json { id: Text, answered: Int, open_questions: Int }
data Disagreement is Json { error: Text, message: Text, questions: List<Text> }

fn make(
  caller: SignedIn<Text>,
  request: Request,
  matter: Str,
  name: Str,
  wording: Wording,
) -> Response {
  // This takes too long to do while other writers wait. Terms only bear on the count of open
  // questions, so all else is the same for as long as the version is.
  (version, idle_exception, tallies, set_apart) = database.read(request, state => {
    viewer = access.viewer_for(state, caller, matter)
    entry = viewer.dossier(state, name).entries[0]
    patch = error.found(viewer.get(state.patches, name))
    lines = dossier.lines_of(patch)
    (
      patch.version,
      coverage.idle_exception(wording, lines),
      coverage.tally(wording, lines, entry.questions),
      coverage.set_apart(wording, lines),
    )
  })

  database.write(request, caller, (state, tx) => {
    viewer = access.writer_for(state, tx, matter, :submit)
    patch = error.found(viewer.get(state.patches, name))
    if wording.version != version or patch.version != version {
      fail error.conflict("that isn't the patch's version now", code: "stale_question")
    }

    error.check(
      coverage.is_suitable(wording),
      "an answer isn't one of its question's choices",
      code: "wrong_choice",
    )
    if idle_exception is some(index) {
      fail error.bad_request(
        "except[{index}]: that covers no added or removed line",
        code: "covers_nothing",
      )
    }

    questions = disagreements(state.answers, viewer, tallies, wording.keep)
    if not questions.is_empty() {
      message = "these questions have other answers, so correct those or list them in keep"
      return http.json(409, json.encode(Disagreement { error: "disagrees", message, questions }))
    }

    id = tx.new_id()
    statement = Statement {
      wording,
      patch: name,
      written: patch.written,
      by: tx.user_id,
      at: tx.now,
      set_apart,
    }

    answered = give_answers(edit state.answers, viewer, id, statement, tallies)
    history.take_waiting_dates(edit state.answers, edit state.waiting_dates, viewer, tallies.keys())
    state.statements.insert(viewer.key(id), Private(matter, statement))
    open_questions = tallies.count((question, _) => not state.answers.has(viewer.key(question)))
    http.json_of(201, Made { id, answered, open_questions })
  })
}

// Returns the ids of the answers that the statement disagrees with, and doesn't keep.
fn disagreements(
  answers: Rows<Answered>,
  viewer: Viewer,
  tallies: Map<Text, Tally>,
  keep: [Text],
) -> List<Text> {
  claim every question: Text {
    result.has(question)
      == (not keep.has(question)
        and viewer.stored(answers, question) is some(saved)
        and tallies.get(question) is some(tally)
        and tally.disagrees_with(saved.answer))
  }

  kept = Set.of(keep)
  tallies.keys().filter(question => {
    not kept.has(question)
      and viewer.get(answers, question) is some(saved)
      and tallies[question].disagrees_with(saved.answer)
  })
}

// Whether the answer is the one that the question's lines agree on, under the statement's id and
// dates.
spec fn is_given_by(answered: Answered?, id: Text, statement: Statement, tally: Tally?) -> Bool {
  match (answered, tally?.agreed()) {
    (none, none) => true
    (some(saved), some(agreed)) =>
      saved.answer == agreed and saved.statements == [id] and saved.written == statement.written
    else => false
  }
}

// Answers each open question whose lines agree, and returns how many there were.
fn give_answers(
  edit answers: Rows<Answered>,
  viewer: Viewer,
  id: Text,
  statement: Statement,
  tallies: Map<Text, Tally>,
) -> Int {
  claim viewer.owns_changes(answers, old answers)

  // An answer that's already there is never changed.
  claim every question: Text {
    match viewer.stored(old answers, question) {
      some(saved) => identical(viewer.stored(answers, question), some(saved))
      none => (old answers).row(viewer.key(question)) is not none
        or is_given_by(viewer.stored(answers, question), id, statement, tallies.get(question))
    }
  }

  Statement { wording, written, by, at, .. } = statement
  var count = 0
  for question, tally in tallies {
    invariant every other: Text {
      if _rest.has(other) or (old answers).row(viewer.key(other)) is not none {
        identical(answers.row(viewer.key(other)), (old answers).row(viewer.key(other)))
      } else {
        is_given_by(viewer.stored(answers, other), id, statement, tallies.get(other))
      }
    }

    if answers.has(viewer.key(question)) { continue }
    answer = tally.agreed() else continue
    answered = Answered { answer, note: wording.note, written, by, at, statements: [id] }
    answers.insert(viewer.key(question), Private(viewer.matter(), answered))
    count += 1
  }

  count
}

data Wanted is http.Query { patch: Text? = none }

data StatementView is Json {
  id: Text,
  patch: Text,
  wording: format.Flat<Wording>,
  written: Period,
  by: Text,
  at: Moment,
  withdrawn: Withdrawal?,
}

fn view(id: Str, statement: Statement, withdrawn: Withdrawal?) -> StatementView {
  Statement { wording, patch, written, by, at, .. } = statement
  StatementView { id, patch, wording: format.Flat(wording), written, by, at, withdrawn }
}

// A matter's statements may not fit in a request's memory, so they're sent one at a time.
fn list(
  caller: SignedIn<Text>,
  edit out: http.Stream,
  request: Request,
  matter: Str,
  wanted: Wanted,
) {
  ids = database.read(request, state => {
    access.viewer_for(state, caller, matter)
      .names_where(state.statements, it => wanted.patch is none or wanted.patch == it.patch)
  })

  out.send_with(http.json(200, ""), to => {
    to.add(`{"statements":[`)
    for at, id in ids {
      if at > 0 { to.add(",") }
      to.add(database.read(request, state => {
        viewer = access.viewer_for(state, caller, matter)
        statement = viewer.get(state.statements, id) else panic("a statement is never removed")
        json.encode(view(id, statement, viewer.get(state.withdrawals, id)))
      }))
    }

    to.add("]}")
  })
}

fn withdraw(caller: SignedIn<Text>, request: Request, matter: Str, id: Str) -> Response {
  database.write(request, caller, (state, tx) => {
    viewer = access.writer_for(state, tx, matter, :withdraw_answer)
    if not state.statements.has(viewer.key(id)) { fail error.not_found() }
    if not state.withdrawals.has(viewer.key(id)) {
      withdrawal = Withdrawal { by: tx.user_id, at: tx.now }
      state.withdrawals.insert(viewer.key(id), Private(matter, withdrawal))
      withdraw_answers(edit state.answers, viewer, id)
    }

    http.empty(204)
  })
}

// This looks at all of the matter's answers, since one outlives the patch that raised its question.
fn withdraw_answers(edit answers: Rows<Answered>, viewer: Viewer, id: Text) {
  claim viewer.owns_changes(answers, old answers)
  claim every question: Text {
    identical(
      viewer.stored(answers, question),
      if viewer.stored(old answers, question) is some(was) and not was.statements.has(id) {
        some(was)
      } else {
        none
      },
    )
  }

  given = viewer.names_where(answers, answered => answered.statements.has(id))
  for at, question in given {
    invariant every other: Text {
      identical(
        viewer.stored(answers, other),
        if given[..at].has(other) { none } else { viewer.stored(old answers, other) },
      )
    }

    answers.remove(viewer.key(question))
  }
}
