// Asking questions, taking answers and listing both.
import json
import tasks
import server/scenarios { Reply, kill, start }
import ../facts { Period }
import ../patch_text
import ../questions
import ../samples { diff, removal }
import ../terms { Pattern }
import ./client {
  ShownDates, Team, april, august_1, bo_for_acme, by_ann, by_bo, for_acme, march_1, matter_with_ann,
  matter_with_ann_and_bo, on, open_matter, with_server,
}
import ./drawn { Letters, Month, Name, scattered }

// As written by diff -c.
const context_diff = """
  *** a/g.c
  --- b/g.c
  ***************
  *** 1 ****
  ! one();
  --- 1 ----
  ! theirs();
  """

const retry_and_falcon = """
  --- a/f.c
  +++ b/f.c
  @@ -1,0 +1,3 @@
  +retry();
  +
  +falcon();
  """

// A matter with the term Falcon, and the patch `p`, of August.
fn matter_with_falcon(text: Str = retry_and_falcon) -> Team {
  team = matter_with_ann_and_bo()
  expect team.list_term("Falcon").status() == 201
  expect team.submit("p", text, [], august_1()).status() == 201
  team
}

fn Team.submit_and_withdraw_early(self, text: Str = diff(["retry();"], "f.c")) {
  expect @submit("early", text, [], march_1()).status() == 201
  @withdraw("early")
}

// Returns the kind of each question in a page of answers, and what it shows as `earliest`.
fn shown_dates(page: Reply) -> List<(Text, Period?)> {
  expect page.status() == 200
  List.filled_by(page.int_at("total"), at => {
    given = json.decode<ShownDates>(page.json_at("questions.{at}.given"))
    (page.text_at("questions.{at}.kind"), given.earliest)
  })
}

// What `shown_dates` returns for `retry_and_falcon`, if only the origin of `retry();` may be dated.
fn five_answers(earliest: Period?) -> List<(Text, Period?)> {
  [("origin", earliest), ("copying", none), ("origin", none), ("copying", none), ("term", none)]
}

const answers_to_p = "patch=p&answered=true"

test "the interview starts with dependencies, and asks about identical passages once"
    with scenarios {
  with_server(() => {
    team = open_matter("cora")
    _ = team.list_term("Falcon")
    _ = team.submit("z-base", diff(["shared"]))
    _ = team.submit("fix", diff(["shared", "falcon()"]), ["z-base"])
    page = team.questions()
    expect page.int_at("total") == 5
    expect page.text_at("questions.0.patch") == "z-base" and page.int_at("questions.0.line") == 4
    expect page.text_at("questions.4.terms.0") == "Falcon"
    expect team.questions("from=3&limit=1").json_at("questions")
      == "[{page.json_at("questions.3")}]"
    expect team.questions("patch=nothing").status() == 404

    team.answer_all("z-base")
    expect team.questions("patch=fix").int_at("total") == 3
    expect team.questions("patch=fix&answered=true").json_at("questions.0.given.answer") == by_ann
  })
}

test "an answer has to suit a question that's asked now, and counsel can withdraw it"
    with scenarios {
  with_server(() => {
    team = open_matter("cora")
    _ = team.submit("fix", diff(["a"]))
    id = team.questions().text_at("questions.0.id")
    expect team.answer("fix", id, `{"type":"harmless"}`).text_at("error") == "wrong_choice"
    expect team.answer("fix", id, `{"type":"own_time","authors":[]}`).status() == 400
    expect team.answer("fix", id, by_ann).int_at("open_questions") == 1
    expect team.counsel.delete("{team.path}/answers/{id}").status() == 204
    expect team.questions().int_at("total") == 2

    _ = team.submit("fix", diff(["b"]))
    expect team.answer("fix", id, by_ann).text_at("error") == "stale_question"
  })
}

test "each kind of question lists its choices, and takes just those" with scenarios {
  with_server(() => {
    team = matter_with_falcon(removal(["old();"]) + diff(["falcon();"]))
    page = team.questions()
    expect team.open_kinds() == ["origin", "copying", "change", "term"]
    of_authors = `["own_time","for_client","unknown"]`
    offered = [
      of_authors,
      `["original","copied","unknown"]`,
      of_authors,
      `["harmless","confidential"]`,
    ]
    answers = [
      ("own_time", by_bo),
      ("for_client", bo_for_acme),
      ("original", `{"type":"original"}`),
      ("copied", `{"type":"copied","owner":"Zed"}`),
      ("unknown", `{"type":"unknown"}`),
      ("harmless", `{"type":"harmless"}`),
      ("confidential", `{"type":"confidential"}`),
    ]
    for at, choices in offered {
      expect page.json_at("questions.{at}.choices") == choices
      for (choice, answer) in answers {
        status = team.answer("p", page.text_at("questions.{at}.id"), answer).status()
        expect status == if choices.contains(choice) { 200 } else { 400 }
      }
    }
  })
}

test "a request with one wrong choice saves none of its answers" with scenarios {
  with_server(() => {
    team = matter_with_ann_and_bo()
    team.put("p", "a")
    ids = team.listed().map(it => it.id)
    refusal = team.answer_together("p", [(ids[0], by_bo), (ids[1], `{"type":"harmless"}`)])
    expect refusal.status() == 400 and refusal.text_at("error") == "wrong_choice"
    expect team.left_open("p") == ["origin 4", "copying 4"]
  })
}

test "a change that's pasted in as another kind of diff is asked about" with scenarios {
  with_server(() => {
    team = matter_with_ann()
    _ = team.submit("fix", diff(["a"]), [], april())
    team.answer_all("fix")
    expect team.submit("fix", diff(["a"]) + context_diff, [], april()).status() == 200
    expect team.releasable().is_empty()
    expect team.questions().text_at("questions.0.text").contains("theirs();")

    team.answer_all("fix", origin: for_acme)
    expect team.releasable().is_empty()
    _ = team.permit("Acme")
    expect team.releasable() == ["fix"]
  })
}

test "an answer that races a revision and a new term never clears the new text" with scenarios {
  with_server(() => {
    team = matter_with_ann()
    _ = team.submit("fix", diff(["falcon"]), [], april())
    page = team.questions()
    _ = team.answer("fix", page.text_at("questions.0.id"), by_ann)
    is_revised = each(true, false)
    _ = simulate(only: [], () => tasks.map_index(2, i => {
      if i == 0 {
        return team.answer("fix", page.text_at("questions.1.id"), `{"type":"original"}`)
      }

      if is_revised {
        team.submit("fix", diff(["new"]), [], april())
      } else {
        team.list_term("falcon")
      }
    }))

    expect team.releasable().is_empty()
    expect team.questions().int_at("total") == if is_revised { 2 } else { 1 }
  })
}

test "whatever fails, an acknowledged answer is kept and no patch is cleared without it"
    with scenarios {
  with_server(() => {
    team = matter_with_ann()
    _ = team.submit("fix", diff(["a"]), [], april())
    page = team.questions()
    answers = [by_ann, `{"type":"original"}`]
    replies = simulate(() => {
      tasks.map_index(2, i => team.answer("fix", page.text_at("questions.{i}.id"), answers[i]))
    })

    open = team.questions()
    for i, reply in replies {
      if reply.end is :status(200) { expect not open.contains(page.text_at("questions.{i}.id")) }
    }

    expect team.releasable().is_empty() == (open.int_at("total") > 0)
  })
}

test "a patch's answers are listed after an earlier patch is withdrawn" with scenarios {
  restarts = each(false, true)
  with_server(() => {
    team = matter_with_falcon()
    team.answer_all("p")
    team.submit_and_withdraw_early()
    if restarts {
      kill()
      start([])
    }

    for reader in [team.counsel, team.engineer] {
      page = reader.get("{team.path}/questions?{answers_to_p}")
      expect shown_dates(page) == five_answers(march_1())
      expect page.text_at("questions.0.text") == "retry();"
    }

    expect team.held_for_acme() == ["p"]
  })
}

test "a patch's answers are listed after an earlier patch is revised" with scenarios {
  with_server(() => {
    team = matter_with_falcon()
    team.answer_all("p")
    _ = team.submit("early", diff(["retry();"], "f.c"), [], march_1())
    expect team.submit("early", diff(["retry();\n\nx();"], "f.c"), [], march_1()).status() == 200
    expect shown_dates(team.questions(answers_to_p)) == five_answers(none)
  })
}

test "a patch's answers are listed after it's redated and revised" with scenarios {
  with_server(() => {
    team = matter_with_falcon()
    team.answer_all("p")
    for text in [retry_and_falcon, diff(["retry();\n\nfalcon();\n\nx();"], "f.c")] {
      expect team.submit("p", text, [], on("2026-07-20")).status() == 200
    }

    expect shown_dates(team.questions(answers_to_p)) == five_answers(none)
    expect team.questions("patch=p").int_at("total") == 2
  })
}

test "paging through a patch's answers gives each once" with scenarios {
  with_server(() => {
    team = matter_with_falcon()
    team.answer_all("p")
    team.submit_and_withdraw_early()
    whole = team.questions("answered=true")
    for from in 0..5 {
      page = team.questions("{answers_to_p}&limit=1&from={from}")
      expect page.status() == 200 and page.int_at("total") == 5
      expect page.json_at("questions") == "[{whole.json_at("questions.{from}")}]"
    }
  })
}

test "a patch's list shows a statement's answers beside one about a term" with scenarios {
  with_server(() => {
    team = matter_with_falcon()
    id = team.state("p").text_at("id")
    team.answer_all("p", term: `{"type":"confidential"}`)
    team.submit_and_withdraw_early()
    expect team.stated_by("p") == [id, id, id, id, ""]
    expect team.questions(answers_to_p).text_at("questions.4.given.answer.type") == "confidential"
  })
}

test "a patch's list shows the earliest dates of a change that removes a term" with scenarios {
  with_server(() => {
    text = "--- a/f.c\n+++ b/f.c\n@@ -1 +1 @@\n-falcon();\n+retry();\n"
    team = matter_with_falcon(text)
    team.answer_all("p")
    team.submit_and_withdraw_early(text)
    expect shown_dates(team.questions(answers_to_p))
      == [("origin", march_1()), ("copying", none), ("change", march_1()), ("term", none)]
  })
}

// A patch's passage, whether it has a term in each of the other places, and how it's laid out.
data Draft { letters: Letters, adds_term: Bool, removes_term: Bool, escapes_term: Bool, seed: u8 }

fn Draft.text(self) -> Text {
  var passages = scattered(@letters, @seed)
  if @adds_term { passages.push("falcon();") }
  subject = if @escapes_term { "Subject: =?UTF-8?q?=46alcon?=\n\n" } else { "" }
  removed: Text = if @removes_term { removal(["old_falcon();"]) } else { "" }
  "{subject}{diff(passages)}{removed}"
}

type Act =
  | submit(Name, Draft, Month)
  | redate(Name, Month)
  | share(from: Name, to: Name, month: Month)
  | withdraw(Name)
  | answer(Name)
  | state(Name)
  | withdraw_answer(u8)
  | withdraw_statement
  | toggle_term

type Acts = List<Act> where it.size <= 6

// What has been entered in a matter, as far as that decides which questions are raised.
data Entered { texts: Map<Name, Text> = Map(), term: Text? = none, statements: List<Text> = [] }

fn Entered.submit(edit self, team: Team, name: Name, text: Text, month: Month) {
  status = team.submit(name.name, text, [], month.written()).status()
  expect status == if @texts.has(name) { 200 } else { 201 }
  @texts[name] = text
}

fn Entered.act(edit self, team: Team, act: Act) {
  match act {
    :submit(name, draft, month) => @submit(team, name, draft.text(), month)
    :redate(name, month) => @submit(team, name, @texts.get(name) else return, month)
    :share(from, to, month) => @submit(team, to, @texts.get(from) else return, month)
    :withdraw(name) => if @texts.swap_remove(name) is not none { team.withdraw(name.name) }
    :answer(name) => if @texts.has(name) { team.answer_all(name.name) }
    :state(name) => if @texts.has(name) { @statements.push(team.state(name.name).text_at("id")) }
    :withdraw_answer(n) => {
      ids = team.answers_shown("answered=true").keys()
      if ids.is_empty() { return }
      expect team.counsel.delete("{team.path}/answers/{ids[n % ids.size]}").status() == 204
    }
    :withdraw_statement => if @statements.pop() is some(id) { team.strike_out(id) }
    :toggle_term => match @term.take() {
      some(id) => expect team.counsel.delete("{team.path}/terms/{id}").status() == 204
      none => @term = team.list_term("Falcon").text_at("id")
    }
  }
}

// Returns the ids of the questions that the text raises, in order and once each.
fn Entered.raised_by(self, text: Str) -> List<Text> {
  patterns: List<Pattern> = if @term is none { [] } else { [Pattern("Falcon")] }
  Set.of(questions.raised_by(patch_text.parse(text), patterns).map(it => it.id)).keys()
}

// Returns the answer that's shown for each question in a list, by the question's id.
fn Team.answers_shown(self, query: Str) -> Map<Text, Text?> {
  Map.of(@listed(query), it => (it.id, it.given.map(given => json.encode(given))))
}

test "after any history, a patch lists just its questions, with the answers that the matter shows" (
  draft: Draft,
  months: [Month; 2],
  acts: Acts,
) with scenarios {
  set_time_limit(2m)
  with_server(() => {
    team = matter_with_ann()
    var entered = Entered {}
    opening: List<Act> = [
      :toggle_term,
      :submit(:fix, draft, months[0]),
      :answer(:fix),
      :share(from: :fix, to: :base, month: months[1]),
    ]
    for act in opening { entered.act(team, act) }
    for act in acts + [Act.withdraw(:base)] {
      entered.act(team, act)
      wholes = [false, true].map(is_answered => team.answers_shown("answered={is_answered}"))
      for name, text in entered.texts {
        raised = entered.raised_by(text)
        expect raised.all(id => wholes[0].has(id) != wholes[1].has(id))
        for is_answered in [false, true] {
          whole = wholes[Int(is_answered)]
          own = team.answers_shown("patch={name.name}&answered={is_answered}")
          expect own.keys() == raised.filter(id => whole.has(id))
          expect own.all((id, given) => given == whole[id] and (given is not none) == is_answered)
        }
      }
    }
  })
}
