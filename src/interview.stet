// The routes that ask questions and take answers.
must only panic explicitly

import error
import json { Json }
import server/http { Request, Response, SignedIn }
import server/private_rows { Private }
import server/verbs { Verbs }
import ./access { Viewer }
import ./carries
import ./clearance { FirstDates }
import ./copies
import ./dossier { Dossier, Entry }
import ./facts { Answer, Answered, Choice, Note, Period }
import ./history
import ./questions { Kind, Question }
import ./state { database, State }
import ./terms

pub fn add_routes(edit router: http.Router<Text>) {
  router.write("DELETE /matters/:matter/answers/:id", withdraw)
  router.with(http.Options { max_body: 2 << 20, cpu: 10s }, group => {
    group.read("GET /matters/:matter/questions", ask)
    group.write("POST /matters/:matter/patches/:name/answers", answer)
  })
}

type Offset = Int where it >= 0
type PageSize = Int where 1 <= it <= 1_000

data Wanted is http.Query {
  patch: Text? = none,
  answered: Bool = false,  // Lists the answered questions in place of the open ones.
  from: Offset = 0,
  limit: PageSize = 20,
}

data AnswerView is Json {
  answer: Answer,
  note: Text,
  written: Period,
  earliest: Period?,
  by: Text,
  at: Moment,
  statement: Text?,
}

data QuestionView is Json {
  id: Text,
  kind: Kind,
  prompt: Text,
  choices: List<Choice>,
  patch: Text,
  written: Period,
  file: Text,
  line: Int,
  text: Text,
  terms: List<Text>,
  given: AnswerView?,
}

data QuestionPage is Json { total: Int, questions: List<QuestionView> }

// `first` is the dates of the earliest patch that has the text now.
fn earliest_shown(answered: Answered, first: Period) -> Period? {
  var earliest = answered.regrouped_under
  for dates in answered.past_dates_before(first) {
    earliest = dates.or_earlier(earliest else dates)
  }

  earliest
}

fn view_answer(answered: Answered, first: Period) -> AnswerView {
  earliest = earliest_shown(answered, first)
  Answered { answer, note, written, by, at, .. } = answered
  AnswerView { answer, note, written, earliest, by, at, statement: answered.statements.first() }
}

fn view(known: Dossier, firsts: FirstDates, entry: Entry, question: Question) -> QuestionView {
  proved require firsts.has(question.id)

  Question { id, kind, text, file, line } = question
  QuestionView {
    id,
    kind,
    prompt: "{kind.prompt}",
    choices: dossier.choices(kind),
    patch: entry.name,
    written: entry.written,
    file,
    line,
    text,
    terms: if kind is :term { terms.found_in(text, known.patterns) } else { [] },
    given: known.answers.get(id).map(answered => view_answer(answered, firsts[id])),
  }
}

// Lists each question once, starting with the patches that others depend on.
fn ask(caller: SignedIn<Text>, request: Request, matter: Str, wanted: Wanted) -> QuestionPage {
  database.read(request, state => {
    viewer = access.viewer_for(state, caller, matter)
    known = viewer.dossier(state, wanted.patch)
    entries = if wanted.patch is none {
      known.in_order()
    } else {
      known.entries.map<read Entry>(it => it)
    }

    // The other patches are read only if they could change what an answer shows. They needn't be
    // searched for terms, which is slow, since an answer about a term keeps no dates.
    needs_all =
      wanted.patch is not none and known.answers.any((_, it) => not it.past_dates.is_empty())
    firsts = if needs_all {
      clearance.first_dates(viewer.entries(state, []) + known.entries)
    } else {
      clearance.first_dates(known.entries)
    }

    prove every entry in known.entries {
      every question in entry.questions { firsts.has(question.id) }
    }

    var seen = Set<Text>(), page = List<QuestionView>()
    for entry in entries {
      prove any it in known.entries { identical(it, entry) }
      for question in entry.questions {
        if known.answers.has(question.id) != wanted.answered or not seen.add(question.id) {
          continue
        }

        if seen.size > wanted.from and page.size < wanted.limit {
          page.push(view(known, firsts, entry, question))
        }
      }
    }

    QuestionPage { total: seen.size, questions: page }
  })
}

data Given { question: Text, answer: Answer, note: Note = "" }
type Batch = List<Given> where it.size <= 1_000, "must have at most 1,000 answers"
data Answers is Json { answers: Batch }
data Progress is Json { open_questions: Int }

// Saves all of the answers, or none. Each replaces any earlier answer to its question.
fn answer(
  caller: SignedIn<Text>,
  request: Request,
  matter: Str,
  name: Str,
  batch: Answers,
) -> Response {
  // Searching a large patch for terms takes too long to do while other writers wait. A term that's
  // listed meanwhile does no harm, since it gives its lines new questions.
  (version, kinds) = database.read(request, state => {
    entry = access.viewer_for(state, caller, matter).dossier(state, name).entries[0]
    (entry.version, Map.of(entry.questions, question => (question.id, question.kind)))
  })

  database.write(request, caller, (state, tx) => {
    viewer = access.writer_for(state, tx, matter, :submit)
    patch = error.found(viewer.get(state.patches, name))
    if patch.version != version {
      fail error.conflict("the patch has just been revised", code: "stale_question")
    }

    var corrected = Set<Text>()
    for index, given in batch.answers {
      kind = kinds.get(given.question) else fail error.conflict(
        "answers[{index}]: the patch doesn't raise that question now",
        code: "stale_question",
      )
      if not dossier.suits(kind, given.answer) {
        fail error.bad_request(
          "answers[{index}]: that isn't one of the question's choices",
          code: "wrong_choice",
        )
      }

      answered = Answered {
        answer: given.answer,
        note: given.note,
        written: patch.written,
        by: tx.user_id,
        at: tx.now,
      }

      if viewer.get(state.answers, given.question) is some(saved)
          and saved.gist() != answered.gist() {
        corrected.add(given.question)
      }

      state.answers.put(viewer.key(given.question), Private(matter, answered))
      state.disputes.remove(viewer.key(given.question))
    }

    just_given = Set.of(batch.answers.map(given => given.question))
    history.take_waiting_dates(
      edit state.answers,
      edit state.waiting_dates,
      viewer,
      just_given.keys(),
    )
    withdraw_copies(edit state, viewer, corrected, just_given)

    open_questions = kinds.count((id, _) => not state.answers.has(viewer.key(id)))
    http.json_of(200, Progress { open_questions })
  })
}

fn withdraw(caller: SignedIn<Text>, request: Request, matter: Str, id: Str) -> Response {
  database.write(request, caller, (state, tx) => {
    viewer = access.writer_for(state, tx, matter, :withdraw_answer)
    viewer.remove(edit state.answers, id)
    withdraw_copies(edit state, viewer, Set<Text>.of([id]))
    http.empty(204)
  })
}

// A copy of an answer that has changed would otherwise go on clearing the same lines.
fn withdraw_copies(
  edit state: State,
  viewer: Viewer,
  changed: Set<Text>,
  spared: Set<Text> = Set(),
) {
  if changed.is_empty() { return }
  for id in copies.reached_from(changed, carries.copyings(state.carries, viewer)) {
    if not spared.has(id) { state.answers.remove(viewer.key(id)) }
  }
}
