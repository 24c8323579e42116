// These tests run the real server on a simulated network, disk and clock.
import json
import random
import tasks
import server/access_test { Customer }
import server/request_search
import server/scenarios { Reply, TestClient, anonymous, as_user, day, kill, start, wait }
import server/two_worlds
import ./facts { Period, Scope }
import ./patch_text
import ./questions
import ./samples { diff, mailed, march, net_and_vendor, period, removal, rename }
import ./terms { Pattern }

fn with_server(scenario: fn()) { scenarios.run(main, scenario) }

fn sign_up(name: Str) -> TestClient {
  as_user(name).with_login(anonymous().post("/join", "name={name}&password={name}+password", :form))
}

fn log_in(name: Str) -> TestClient {
  as_user(name)
    .with_login(anonymous().post("/login", "name={name}&password={name}+password", :form))
}

// A matter's two people, and its path.
data Team { counsel: TestClient, engineer: TestClient, path: Text }

fn open_matter(name: Str) -> Team {
  (counsel, engineer) = (sign_up(name), sign_up("{name}-engineer"))
  project = json.object().put("project", "{name}'s project").finish()
  path = "/matters/{counsel.post("/matters", project).text_at("id")}"
  team = Team { counsel, engineer, path }
  expect engineer.post("{path}/team", team.invite("engineer")).status() == 201
  team
}

// Returns the body that joins the team.
fn Team.invite(self, role: Str) -> Text {
  @counsel.post("{@path}/invitations", json.object().put("role", role).finish()).body
}

// Returns the path of the nth person to have joined.
fn Team.seat(self, n: Int) -> Text { "{@path}/team/{@counsel.get(@path).text_at("team.{n}.id")}" }

test "whoever opens a matter is its counsel" with scenarios {
  with_server(() => {
    cora = sign_up("cora")
    expect cora.post("/matters", `{"project":"curl"}`).text_at("role") == "counsel"
    expect cora.post("/matters", `{"project":" "}`).status() == 400
    expect anonymous().post("/matters", `{"project":"curl"}`).status() == 401
  })
}

test "counsel chooses the team, and whoever is dismissed can't get back in" with scenarios {
  with_server(() => {
    team = open_matter("cora")
    Team { counsel, engineer, path } = team
    expect engineer.get("/matters").text_at("matters.0.role") == "engineer"
    expect engineer.get(path).text_at("team.0.name") == "cora"
    expect engineer.post("{path}/invitations", `{"role":"counsel"}`).status() == 403
    expect counsel.delete(team.seat(0)).status() == 409

    spare = team.invite("engineer")
    expect counsel.delete(team.seat(1)).status() == 204
    expect engineer.get(path).status() == 404
    expect engineer.post("{path}/team", spare).status() == 404
    expect engineer.get("/matters").int_at("matters.size") == 0
  })
}

test "an invitation works for one person, within a week" with scenarios {
  with_server(() => {
    team = open_matter("cora")
    people = [sign_up("flo"), sign_up("gus")]
    (first, second) = (team.invite("engineer"), team.invite("engineer"))
    statuses = simulate(only: [], () => {
      tasks.map_index(2, i => people[i].post("{team.path}/team", first).status())
    })

    expect statuses.sorted() == [201, 404]

    wait(7 * day)
    expect sign_up("hal").post("{team.path}/team", second).status() == 404
  })
}

fn Team.submit(
  self,
  name: Str,
  text: Str,
  depends_on: [Text] = [],
  written: Period = march(),
) -> Reply {
  body = json.object().put("text", text).put("written", written).put("depends_on", depends_on)
  @engineer.put("{@path}/patches/{name}", body.finish())
}

test "an engineer submits, revises and withdraws a patch" with scenarios {
  with_server(() => {
    team = open_matter("cora")
    path = "{team.path}/patches/fix"
    expect team.submit("fix", diff(["a"])).status() == 201
    expect team.submit("fix", diff(["b"])).status() == 200
    expect team.counsel.get(path).text_at("text") == diff(["b"])
    expect team.counsel.get("{team.path}/patches").text_at("patches.0.written.to") == "2026-03-31"

    expect team.counsel.delete(path).status() == 403
    expect team.engineer.delete(path).status() == 204
    expect team.engineer.get(path).status() == 404
  })
}

test "a patch with a bad name, text or dates is refused" with scenarios {
  with_server(() => {
    team = open_matter("cora")
    expect team.submit("a%20b", diff(["a"])).status() == 400
    expect team.submit("fix", diff(["a"]) + "+b").text_at("message").starts_with("line 5 of")
    expect team.submit("fix", diff(["\n".repeat(9_997)])).text_at("error") == "bad_patch"

    backward = json.object().put("from", "2026-03-02").put("to", "2026-03-01")
    body = json.object()
      .put("text", diff(["a"]))
      .object("written", backward)
      .put("depends_on", List<Text>())
    expect team.engineer.put("{team.path}/patches/fix", body.finish()).text_at("field") == "written"
  })
}

test "dependencies have to exist, and can't form a cycle even in a race" with scenarios {
  with_server(() => {
    team = open_matter("cora")
    expect team.submit("a", diff(["a"]), ["b"]).text_at("error") == "unknown_dependency"
    expect team.submit("a", diff(["a"]), ["a"]).text_at("error") == "dependency_cycle"
    names: List<Text> = ["a", "b"]
    for name in names { expect team.submit(name, diff([name])).status() == 201 }

    statuses = simulate(only: [], () => {
      tasks.map_index(2, i => team.submit(names[i], diff(["x"]), [names[1 - i]]).status())
    })

    expect statuses.sorted() == [200, 409]

    needed = if statuses[0] == 200 { "b" } else { "a" }
    expect team.engineer.delete("{team.path}/patches/{needed}").text_at("error") == "depended_on"
  })
}

const acme_in_march = `{"contracts":[{"client":"Acme","from":"2026-03-01","to":"2026-03-31"}]}`

fn Team.list_term(self, term: Str) -> Reply {
  @counsel.post("{@path}/terms", json.object().put("term", term).finish())
}

fn Team.permit(self, party: Str, covers: Scope = :everything) -> Reply {
  @counsel.post(
    "{@path}/permissions",
    json.object().put("party", party).put("covers", covers).finish(),
  )
}

test "counsel lists each consultant's contracts, however the name is typed" with scenarios {
  with_server(() => {
    Team { counsel, engineer, path } = open_matter("cora")
    expect engineer.put("{path}/consultants/Ann", acme_in_march).status() == 403
    expect counsel.put("{path}/consultants/ann%20%20lee", `{"contracts":[]}`).status() == 200
    expect counsel.put("{path}/consultants/Ann%20Lee", acme_in_march).status() == 200
    expect engineer.get("{path}/consultants").body
      == `{"consultants":[{"name":"Ann Lee","contracts":[{"client":"Acme","from":"2026-03-01","to":"2026-03-31"}]}]}`

    backward = acme_in_march.replace("03-31", "02-28")
    expect counsel.put("{path}/consultants/Bo", backward).text_at("field") == "contracts[0]"
    expect counsel.delete("{path}/consultants/ANN%20LEE").status() == 204
    expect counsel.delete("{path}/consultants/ANN%20LEE").status() == 404
  })
}

test "counsel records and revokes permissions" with scenarios {
  with_server(() => {
    team = open_matter("cora")
    path = "{team.path}/permissions"
    version = team.submit("fix", diff(["a"])).text_at("version")
    id = team.permit("Acme", :versions([version])).text_at("id")
    expect team.engineer.get(path).text_at("permissions.0.covers.versions.0") == version
    expect team.permit("Acme", :versions(["stale"])).text_at("error") == "unknown_version"
    expect team.counsel.post(path, `{"party":"Acme"}`).status() == 400
    expect team.engineer.post(path, `{"party":"Acme","covers":"everything"}`).status() == 403

    expect team.counsel.delete("{path}/{id}").status() == 204
    expect team.counsel.get(path).int_at("permissions.size") == 0
  })
}

test "counsel lists and removes terms" with scenarios {
  with_server(() => {
    team = open_matter("cora")
    id = team.list_term("Falcon").text_at("id")
    expect team.list_term("Falcon").status() == 409
    expect team.list_term(" ").status() == 400 and team.list_term("a\nb").status() == 400
    expect team.engineer.get("{team.path}/terms").text_at("terms.0.term") == "Falcon"
    expect team.engineer.delete("{team.path}/terms/{id}").status() == 403
    expect team.counsel.delete("{team.path}/terms/{id}").status() == 204
  })
}

const by_ann = `{"type":"own_time","authors":["Ann"]}`

fn Team.questions(self, query: Str = "") -> Reply { @engineer.get("{@path}/questions?{query}") }

fn Team.answer(self, patch: Str, question: Str, answer: Str) -> Reply {
  body = "\{\"answers\":[\{\"question\":\"{question}\",\"answer\":{answer}}]}"
  @engineer.post("{@path}/patches/{patch}/answers", body)
}

// Answers each of the patch's open questions, by its kind.
fn Team.answer_all(self, patch: Str, origin: Str = by_ann, term: Str = `{"type":"harmless"}`) {
  page = @questions("patch={patch}")
  for index in 0..page.int_at("questions.size") {
    answer = match page.text_at("questions.{index}.kind") {
      "copying" => `{"type":"original"}`
      "term" => term
      else => origin
    }

    expect @answer(patch, page.text_at("questions.{index}.id"), answer).status() == 200
  }
}

test "the interview starts with dependencies, and asks about identical passages once"
    with scenarios {
  with_server(() => {
    team = open_matter("cora")
    _ = team.list_term("Falcon")
    _ = team.submit("z-base", diff(["shared"]))
    _ = team.submit("fix", diff(["shared", "falcon()"]), ["z-base"])
    page = team.questions()
    expect page.int_at("total") == 5
    expect page.text_at("questions.0.patch") == "z-base" and page.int_at("questions.0.line") == 4
    expect page.text_at("questions.4.terms.0") == "Falcon"
    expect team.questions("from=3&limit=1").json_at("questions")
      == "[{page.json_at("questions.3")}]"
    expect team.questions("patch=nothing").status() == 404

    team.answer_all("z-base")
    expect team.questions("patch=fix").int_at("total") == 3
    expect team.questions("patch=fix&answered=true").json_at("questions.0.given.answer") == by_ann
  })
}

test "an answer has to suit a question that's asked now, and counsel can withdraw it"
    with scenarios {
  with_server(() => {
    team = open_matter("cora")
    _ = team.submit("fix", diff(["a"]))
    id = team.questions().text_at("questions.0.id")
    expect team.answer("fix", id, `{"type":"harmless"}`).text_at("error") == "wrong_choice"
    expect team.answer("fix", id, `{"type":"own_time","authors":[]}`).status() == 400
    expect team.answer("fix", id, by_ann).int_at("open_questions") == 1
    expect team.counsel.delete("{team.path}/answers/{id}").status() == 204
    expect team.questions().int_at("total") == 2

    _ = team.submit("fix", diff(["b"]))
    expect team.answer("fix", id, by_ann).text_at("error") == "stale_question"
  })
}

test "a revision reopens changed text, and keeps answers about moved text" with scenarios {
  with_server(() => {
    team = open_matter("cora")
    _ = team.list_term("Falcon")
    _ = team.submit("fix", diff(["moves\nfalcon()", "changes"]))
    team.answer_all("fix")
    _ = team.submit("fix", diff(["changed", "moves\nfalcon()"], "other.c"))
    page = team.questions()
    expect page.int_at("total") == 2
    expect page.text_at("questions.0.text") == "changed"
      and page.text_at("questions.1.text") == "changed"
  })
}

test "a revision that only splits a passage asks nothing new" with scenarios {
  with_server(() => {
    team = open_matter("cora")
    _ = team.submit("fix", diff(["a\nb\nc"]))
    team.answer_all("fix")
    _ = team.submit("fix", diff(["c", "a\nb"]))
    expect team.questions().int_at("total") == 0
  })
}

// As written by diff -c.
const context_diff = """
  *** a/g.c
  --- b/g.c
  ***************
  *** 1 ****
  ! one();
  --- 1 ----
  ! theirs();
  """

test "a change that's pasted in as another kind of diff is asked about" with scenarios {
  with_server(() => {
    team = matter_with_ann()
    _ = team.submit("fix", diff(["a"]), [], april())
    team.answer_all("fix")
    expect team.submit("fix", diff(["a"]) + context_diff, [], april()).status() == 200
    expect team.releasable().is_empty()
    expect team.questions().text_at("questions.0.text").contains("theirs();")

    team.answer_all("fix", origin: for_acme)
    expect team.releasable().is_empty()
    _ = team.permit("Acme")
    expect team.releasable() == ["fix"]
  })
}

fn Team.report(self) -> Reply { @engineer.get("{@path}/report") }

fn Team.releasable(self) -> List<Text> {
  reply = @report()
  List.filled_by(reply.int_at("releasable.size"), at => reply.text_at("releasable.{at}.name"))
}

// A matter in which Ann was under contract to Acme in March.
fn matter_with_ann() -> Team {
  team = open_matter("cora")
  expect team.counsel.put("{team.path}/consultants/Ann", acme_in_march).status() == 200
  team
}

fn april() -> Period { period("2026-04-01", "2026-04-30") }

test "a client's patch holds what depends on it, for as long as there's no permission"
    with scenarios {
  with_server(() => {
    team = matter_with_ann()
    _ = team.submit("z-base", diff(["base"]))
    _ = team.submit("fix", diff(["fix"]), ["z-base"], april())
    expect team.report().int_at("held.0.open_questions") == 2
    for name in ["z-base", "fix"] { team.answer_all(name) }
    expect team.releasable().is_empty()
    expect team.report().json_at("held.0.waits_for") == `["z-base"]`
    expect team.report().json_at("held.1.needs_permission")
      == `[{"party":"Acme","basis":"contract","line":4}]`

    expect team.report().json_at("advice.0")
      == `{"remedy":{"permission":"Acme"},"unblocks":["z-base","fix"],"unblocks_once_answered":[]}`

    id = team.permit("ACME").text_at("id")
    expect team.releasable() == ["z-base", "fix"]
    _ = team.counsel.delete("{team.path}/permissions/{id}")
    expect team.releasable().is_empty()
  })
}

test "a term that's listed late takes back a patch's clearance" with scenarios {
  with_server(() => {
    team = matter_with_ann()
    _ = team.submit("fix", diff(["call(PROJECT_FALCON)"]), [], april())
    team.answer_all("fix")
    expect team.releasable() == ["fix"]
    _ = team.list_term("Project Falcon")
    expect team.releasable().is_empty()

    team.answer_all("fix", term: `{"type":"confidential"}`)
    expect team.report().json_at("held.0.needs_rewrite")
      == `[{"flaw":"confidential","file":"main.c","line":4}]`
    _ = team.submit("fix", diff(["call(target)"]), [], april())
    team.answer_all("fix")
    expect team.releasable() == ["fix"]
  })
}

// A matter with one term, in which Ann has no contracts.
fn matter_with_term(term: Str) -> Team {
  team = open_matter("cora")
  expect team.counsel.put("{team.path}/consultants/Ann", `{"contracts":[]}`).status() == 200
  expect team.list_term(term).status() == 201
  team
}

// Submits a patch that adds one line, and answers that it's Ann's own and original.
fn Team.add_own_line(self, name: Str, line: Str, depends_on: [Text] = []) {
  expect @submit(name, diff([line]), depends_on).status() == 201
  page = @questions("patch={name}")
  for index, answer in [by_ann, `{"type":"original"}`] {
    expect @answer(name, page.text_at("questions.{index}.id"), answer).status() == 200
  }
}

test "a line is held until it's answered, however a term's words are joined" with scenarios {
  (term, line) = each(
    ("Blue Sky Labs", "#define BLUESKY_LABS_URL 1"),
    ("Blue Sky Labs", "// for BlueSky Labs"),
    ("Blue Sky Labs", "blue-skylabs"),
    ("Blue Sky Labs", "blue  sky__labs"),
    ("AcmeCorp", "ACME_CORP_KEY = 1;"),
    ("AcmeCorp", "// Acme Corp"),
    ("AcmeCorp", "acme-corp"),
    ("AcmeCorp", "myacmecorp2"),
    ("Acme", "ACME"),
    ("Yıldız", "YILDIZ_API_KEY"),
    ("İpek", "ipek_client()"),
    ("north_star BillingEngine", "NorthStar_billing-engine"),
    ("north_star BillingEngine", "north star billingengine"),
  )
  with_server(() => {
    team = matter_with_term(term)
    team.add_own_line("a", line)
    page = team.questions()
    expect page.int_at("total") == 1
    expect page.json_at("questions.0.terms") == json.encode([term])
    expect team.releasable().is_empty() and team.report().int_at("held.0.open_questions") == 1

    _ = team.answer("a", page.text_at("questions.0.id"), `{"type":"harmless"}`)
    expect team.releasable() == ["a"]
  })
}

test "a line isn't held for words that are missing, out of order or broken" with scenarios {
  (term, line) = each(
    ("Blue Sky Labs", "blue sky"),
    ("Blue Sky Labs", "labs_blue_sky"),
    ("Blue Sky Labs", "blue skies labs"),
    ("AcmeCorp", "acme_core"),
    ("AcmeCorp", "mac_me_corp"),
    ("Acme", "mac menu"),
    ("Acme", "a_c_m_e"),
    ("north_star BillingEngine", "NorthStar_engine"),
  )
  with_server(() => {
    team = matter_with_term(term)
    team.add_own_line("a", line)
    expect team.questions().int_at("total") == 0
    expect team.releasable() == ["a"]
  })
}

// As written by git format-patch, for a file named Müller.c and a subject with accents.
const escaped_by_git = """
  From: Ann <ann@example.com>
  Subject: [PATCH] =?UTF-8?q?Retry=20when=20the=20caf=C3=A9=E2=80=99s=20link?=
   =?UTF-8?q?=20to=20Project=20Falcon=20drops?=
  MIME-Version: 1.0
  Content-Type: text/plain; charset=UTF-8
  Content-Transfer-Encoding: 8bit

  diff --git "a/M\\303\\274ller.c" "b/M\\303\\274ller.c"
  new file mode 100644
  index 0000000..a4c8098
  --- /dev/null
  +++ "b/M\\303\\274ller.c"
  @@ -0,0 +1 @@
  +x();
  """

test "a term is found in a file name or a subject that git has escaped" with scenarios {
  (term, line) = each(("Müller", 8), ("Project Falcon", 2))
  with_server(() => {
    team = matter_with_term(term)
    expect team.submit("a", escaped_by_git).status() == 201
    page = team.questions()
    expect page.int_at("total") > 2
    expect page.json_at("questions.2.terms") == json.encode([term])
    expect page.int_at("questions.2.line") == line
      and page.text_at("questions.2.text").contains(term)
  })
}

test "a confidential line holds what depends on it, until it's rewritten" with scenarios {
  with_server(() => {
    team = matter_with_term("Blue Sky Labs")
    team.add_own_line("a", "BLUESKY_LABS")
    team.add_own_line("b", "x();", ["a"])
    team.answer_all("a", term: `{"type":"confidential"}`)
    expect team.releasable().is_empty()
    expect team.report().json_at("advice.0")
      == `{"remedy":{"rewrite":"a"},"unblocks":["a","b"],"unblocks_once_answered":[]}`
  })
}

test "saved answers keep their lines, and a saved line with no answer is held" with scenarios {
  with_server(() => {
    team = matter_with_term("Blue Sky Labs")
    team.add_own_line("a", "Blue_Sky-Labs")
    team.add_own_line("b", "BLUESKY_LABS")

    // Answers are saved by id, so this has to stay the id that earlier builds gave a's line.
    expect team.answer("a", "7dbf0013a567404828f735ace782226f", `{"type":"harmless"}`).status()
      == 200
    kill()
    start([])

    expect team.releasable() == ["a"]
    page = team.questions()
    expect page.int_at("total") == 1
    expect page.text_at("questions.0.kind") == "term"
      and page.text_at("questions.0.text") == "BLUESKY_LABS"
  })
}

test "neither later dates nor an old permission clears a client's text" with scenarios {
  with_server(() => {
    team = matter_with_ann()
    version = team.submit("fix", diff(["a"])).text_at("version")
    team.answer_all("fix")
    _ = team.submit("fix", diff(["a"]), [], april())
    expect team.releasable().is_empty()

    _ = team.permit("Acme", :versions([version]))
    expect team.releasable() == ["fix"]
    _ = team.submit("fix", diff(["a", "more"]))
    team.answer_all("fix")
    expect team.releasable().is_empty()
  })
}

const for_acme = `{"type":"for_client","authors":["Ann"],"client":"Acme"}`

test "joining passages again doesn't bring back an answer that was corrected since" with scenarios {
  with_server(() => {
    team = matter_with_ann()
    _ = team.submit("fix", diff(["a\nb"]), [], april())
    team.answer_all("fix")
    _ = team.submit("fix", diff(["a", "b"]), [], april())
    id = team.questions("answered=true").text_at("questions.0.id")
    expect team.answer("fix", id, for_acme).status() == 200
    expect team.releasable().is_empty()

    expect team.submit("fix", diff(["a\nb"]), [], april()).status() == 200
    expect team.releasable().is_empty()
    page = team.questions()
    expect page.int_at("total") == 1 and page.text_at("questions.0.kind") == "origin"
  })
}

// Answers a passage as Ann's own and splits it. Returns the id of the first half's origin question.
fn Team.answer_and_split(self) -> Text {
  _ = @submit("fix", diff(["a\nb"]), [], april())
  @answer_all("fix")
  _ = @submit("fix", diff(["a", "b"]), [], april())
  @questions("patch=fix&answered=true").text_at("questions.0.id")
}

test "nor does withdrawing the patch, and submitting its old text" with scenarios {
  with_server(() => {
    team = matter_with_ann()
    expect team.answer("fix", team.answer_and_split(), for_acme).status() == 200
    expect team.engineer.delete("{team.path}/patches/fix").status() == 204
    expect team.submit("fix", diff(["a\nb"]), [], april()).status() == 201
    expect team.releasable().is_empty() and team.questions().int_at("total") == 1
  })
}

test "nor does reordering a passage bring back its old answer about copying" with scenarios {
  with_server(() => {
    team = matter_with_ann()
    _ = team.submit("fix", diff(["a\nb"]), [], april())
    team.answer_all("fix")
    _ = team.submit("fix", diff(["b\na"]), [], april())
    id = team.questions("answered=true").text_at("questions.1.id")
    expect team.answer("fix", id, `{"type":"copied","owner":"Initech"}`).status() == 200

    _ = team.submit("fix", diff(["a\nb"]), [], april())
    expect team.questions().int_at("total") == 0
    expect team.report().text_at("held.0.needs_permission.0.party") == "Initech"
  })
}

test "joining passages again doesn't bring back an answer that counsel withdrew" with scenarios {
  with_server(() => {
    team = matter_with_ann()
    expect team.counsel.delete("{team.path}/answers/{team.answer_and_split()}").status() == 204
    expect team.submit("fix", diff(["a\nb"]), [], april()).status() == 200
    expect team.releasable().is_empty() and team.questions().int_at("total") == 1
  })
}

test "a correction reaches a patch that had the same passage, and has split it" with scenarios {
  with_server(() => {
    team = matter_with_ann()
    _ = team.submit("backport", diff(["a\nb"]), [], april())
    id = team.questions().text_at("questions.0.id")
    _ = team.answer_and_split()
    expect team.answer("backport", id, for_acme).status() == 200
    expect team.releasable().is_empty() and team.questions().int_at("total") == 2
  })
}

test "a correction spares the other half of a split, even if they have a line in common"
    with scenarios {
  with_server(() => {
    team = matter_with_ann()
    _ = team.submit("fix", diff(["a\nend\nb\nend"]), [], april())
    team.answer_all("fix")
    _ = team.submit("fix", diff(["a\nend", "b\nend"]), [], april())
    id = team.questions("answered=true").text_at("questions.0.id")
    expect team.answer("fix", id, for_acme).int_at("open_questions") == 0
  })
}

test "giving the same answer again is no correction, and a later one still reaches the copies"
    with scenarios {
  with_server(() => {
    team = matter_with_ann()
    id = team.answer_and_split()
    _ = team.submit("backport", diff(["a\nb"]), [], april())
    _ = team.answer("fix", id, by_ann.replace("Ann", "ANN"))
    expect team.releasable() == ["backport", "fix"]

    kill()
    start([])
    _ = team.answer("fix", id, for_acme)
    expect team.releasable().is_empty()
  })
}

test "a correction that races a split never leaves the halves cleared" with scenarios {
  with_server(() => {
    team = matter_with_ann()
    for name in ["backport", "fix"] { _ = team.submit(name, diff(["a\nb"]), [], april()) }
    id = team.questions().text_at("questions.0.id")
    team.answer_all("fix")
    statuses = simulate(only: [], () => tasks.map_index(2, i => {
      if i == 0 { return team.answer("backport", id, for_acme).status() }
      team.submit("fix", diff(["a", "b"]), [], april()).status()
    }))

    expect statuses == [200, 200] and team.releasable().is_empty()
  })
}

test "reordering a passage reopens an older answer about copying that was given separately"
    with scenarios {
  with_server(() => {
    team = matter_with_ann()
    _ = team.submit("other", diff(["a\nb"]), [], april())
    team.answer_all("other")
    _ = team.submit("fix", diff(["b\na"]), [], april())
    id = team.questions().text_at("questions.1.id")
    expect team.answer("fix", id, `{"type":"copied","owner":"Initech"}`).status() == 200

    _ = team.submit("fix", diff(["a\nb"]), [], april())
    page = team.questions()
    expect page.int_at("total") == 1 and page.text_at("questions.0.kind") == "copying"
  })
}

test "joining passages doesn't free a client's identical text in another patch" with scenarios {
  with_server(() => {
    team = matter_with_ann()
    _ = team.submit("theirs", diff(["a\nb"]), [], april())
    team.answer_all("theirs", origin: for_acme)
    _ = team.submit("ours", diff(["a", "b"]), [], april())
    team.answer_all("ours")
    expect team.submit("ours", diff(["a\nb"]), [], april()).status() == 200
    expect team.releasable().is_empty()
  })
}

fn Team.open_kinds(self) -> List<Text> {
  page = @questions()
  List.filled_by(page.int_at("total"), at => page.text_at("questions.{at}.kind"))
}

// Returns the kinds of question that are open once two passages, answered one at a time, are
// joined.
fn asked_after_joining(first: Str, second: Str, second_written: Period) -> List<Text> {
  team = matter_with_ann()
  _ = team.submit("fix", diff(["a"]))
  team.answer_all("fix", origin: first)
  _ = team.submit("fix", diff(["a", "b"]), [], second_written)
  team.answer_all("fix", origin: second)
  _ = team.submit("fix", diff(["a\nb"]), [], second_written)
  team.open_kinds()
}

test "joining passages asks nothing if their authors were only typed differently" with scenarios {
  authors = each(`["ann  LEE","Bo"]`, `["Bo","Ann Lee"]`)
  with_server(() => {
    first = `{"type":"own_time","authors":["Ann Lee","Bo"]}`
    second = first.replace(`["Ann Lee","Bo"]`, authors)
    expect asked_after_joining(first, second, march()).is_empty()
  })
}

test "joining passages from different dates doesn't ask again about copying" with scenarios {
  with_server(() => {
    expect asked_after_joining(by_ann, by_ann, april()) == ["origin"]
  })
}

test "identical text belongs to whoever owned it first" with scenarios {
  with_server(() => {
    team = matter_with_ann()
    _ = team.submit("later", diff(["shared"]), [], april())
    team.answer_all("later")
    _ = team.submit("under-contract", diff(["shared"]))
    expect team.releasable().is_empty()

    _ = team.submit("first", diff(["shared"]), [], period("2026-01-01", "2026-01-31"))
    expect team.releasable() == ["first", "later"]
  })
}

test "splitting a passage doesn't free it from the dates of an earlier patch" with scenarios {
  (name, written) = each(("later", april()), ("under-contract", march()))
  with_server(() => {
    team = matter_with_ann()
    _ = team.submit("later", diff(["a\nb"]), [], april())
    team.answer_all("later")
    _ = team.submit("under-contract", diff(["a\nb"]))
    expect team.submit(name, diff(["a", "b"]), [], written).status() == 200
    expect team.releasable().is_empty() and team.questions().int_at("total") == 0
  })
}

test "the dates that a split keeps are shown, and answering again drops them" with scenarios {
  with_server(() => {
    team = matter_with_ann()
    _ = team.submit("fix", diff(["a\nb"]), [], april())
    team.answer_all("fix")
    _ = team.submit("misdated", diff(["a\nb"]))
    _ = team.submit("fix", diff(["b\na"]), [], april())
    _ = team.engineer.delete("{team.path}/patches/misdated")
    page = team.questions("answered=true")
    expect page.text_at("questions.0.given.earliest.to") == "2026-03-31"
    expect team.releasable().is_empty()

    _ = team.answer("fix", page.text_at("questions.0.id"), by_ann)
    expect team.releasable() == ["fix"]
  })
}

// A matter in which Ann was under contract to Acme for the first half of 2026, and Bo never was.
fn matter_with_ann_and_bo() -> Team {
  team = open_matter("cora")
  half_year = `{"contracts":[{"client":"Acme","from":"2026-01-01","to":"2026-06-30"}]}`
  expect team.counsel.put("{team.path}/consultants/Ann", half_year).status() == 200
  expect team.counsel.put("{team.path}/consultants/Bo", `{"contracts":[]}`).status() == 200
  team
}

fn on(date: Str) -> Period { period(date, date) }

fn march_1() -> Period { on("2026-03-01") }

fn august_1() -> Period { on("2026-08-01") }

fn Team.withdraw(self, name: Str) {
  expect @engineer.delete("{@path}/patches/{name}").status() == 204
}

// Returns the patches that need Acme's permission, and have no open question.
fn Team.held_for_acme(self) -> List<Text> {
  reply = @report()
  List
    .filled_by(reply.int_at("held.size"), at => "held.{at}")
    .filter(held => reply.int_at("{held}.open_questions") == 0)
    .filter(held => reply.json_at("{held}.needs_permission").contains(`"party":"Acme"`))
    .map(held => reply.text_at("{held}.name"))
}

data ShownDates is json.Json { earliest: Period? = none }

// Returns what the answer to the patch's nth question shows as `earliest`.
fn Team.earliest(self, patch: Str, n: Int = 0) -> Period? {
  given = @questions("patch={patch}&answered=true").json_at("questions.{n}.given")
  json.decode<ShownDates>(given).earliest
}

// Answers the patch's first question again, as Ann's.
fn Team.answer_again(self, patch: Str) {
  id = @questions("patch={patch}&answered=true").text_at("questions.0.id")
  expect @answer(patch, id, by_ann).status() == 200
}

// A passage is answered in `later`, of August, and then turns up in `early`, of March.
fn matter_with_shared_passage() -> Team {
  team = matter_with_ann_and_bo()
  _ = team.submit("later", diff(["retry();"]), [], august_1())
  team.answer_all("later")
  _ = team.submit("early", diff(["retry();"], "other.c"), [], march_1())
  expect team.held_for_acme() == ["early", "later"] and team.earliest("later") is none
  team
}

test "a withdrawn patch's dates hold its passage, until that's answered again" with scenarios {
  with_server(() => {
    team = matter_with_shared_passage()
    team.withdraw("early")
    kill()
    start([])
    expect team.held_for_acme() == ["later"]
    expect team.earliest("later") == march_1()

    team.answer_again("later")
    expect team.releasable() == ["later"] and team.earliest("later") is none
  })
}

test "rewriting the earliest patch clears only that patch, as advised" with scenarios {
  with_server(() => {
    team = matter_with_shared_passage()
    expect team.report().body.contains(`{"remedy":{"rewrite":"early"},"unblocks":["early"],`)
    _ = team.submit("early", diff(["again();"], "other.c"), [], on("2026-09-01"))
    team.answer_all("early")
    expect team.releasable() == ["early"] and team.held_for_acme() == ["later"]
  })
}

test "extending the earliest patch's dates clears nothing" with scenarios {
  with_server(() => {
    team = matter_with_shared_passage()
    _ = team.submit("early", diff(["retry();"], "other.c"), [], period("2026-03-01", "2026-09-05"))
    expect team.held_for_acme() == ["early", "later"]
  })
}

test "a passage keeps its earliest dates while no patch has it" with scenarios {
  names = each(["early", "later"], ["later", "early"])
  with_server(() => {
    team = matter_with_shared_passage()
    for name in names { team.withdraw(name) }
    _ = team.submit("later", diff(["retry();"]), [], august_1())
    expect team.held_for_acme() == ["later"]
  })
}

test "a withdrawn patch's dates give way to those of a patch that's earlier still" with scenarios {
  with_server(() => {
    team = matter_with_shared_passage()
    team.withdraw("early")
    _ = team.submit("first", diff(["retry();"]), [], on("2025-12-01"))
    expect team.releasable() == ["first", "later"] and team.earliest("later") is none
  })
}

test "the dates that a split keeps aren't displaced by those of a withdrawn patch" with scenarios {
  with_server(() => {
    team = matter_with_ann_and_bo()
    _ = team.submit("later", diff(["a\nb"]), [], august_1())
    team.answer_all("later")
    _ = team.submit("early", diff(["a\nb"]), [], march_1())
    _ = team.submit("later", diff(["a", "b"]), [], august_1())
    _ = team.submit("first", diff(["a", "b"]), [], on("2025-12-01"))
    for name in ["early", "first"] { team.withdraw(name) }
    expect team.held_for_acme() == ["later"]
  })
}

test "a withdrawal that races a split with later dates clears nothing" with scenarios {
  (split, withdrawn) = each(("early", "later"), ("later", "early"))
  with_server(() => {
    team = matter_with_ann_and_bo()
    _ = team.submit("later", diff(["a\nb"]), [], august_1())
    team.answer_all("later")
    _ = team.submit("early", diff(["a\nb"]), [], march_1())
    statuses = simulate(only: [], () => tasks.map_index(2, i => {
      if i == 0 {
        return team.engineer.delete("{team.path}/patches/{withdrawn}").status()
      }

      team.submit(split, diff(["a", "b"]), [], on("2026-09-01")).status()
    }))

    expect statuses == [204, 200] and team.held_for_acme() == [split]
  })
}

const by_bo = `{"type":"own_time","authors":["Bo"]}`

test "a patch's removals are asked about though its passage was answered, and so is a rewrite"
    with scenarios {
  with_server(() => {
    team = matter_with_ann_and_bo()
    _ = team.submit("a", diff(["return 0;"]), [], august_1())
    team.answer_all("a", by_bo)
    removed = removal(["lock();", "flush();", "unlock();"])
    _ = team.submit("b", removed + diff(["return 0;"]), [], march_1())
    expect team.open_kinds() == ["change"] and team.releasable() == ["a"]
    expect team.questions().text_at("questions.0.text") == "lock();\nflush();\nunlock();"
    team.answer_all("b")
    expect team.held_for_acme() == ["b"] and team.releasable() == ["a"]

    _ = team.submit("b", removed + diff(["return ok;"]), [], august_1())
    expect team.open_kinds() == ["origin", "copying", "change"]
    team.answer_all("b", by_bo)
    expect team.releasable() == ["a", "b"]
  })
}

test "a change is asked about again for a new removal or rename, and not for moved lines"
    with scenarios {
  with_server(() => {
    team = matter_with_ann_and_bo()
    _ = team.submit(
      "fix",
      "--- a/f\n+++ b/f\n@@ -1 +1,2 @@\n-old();\n+x();\n+y();\n",
      [],
      august_1(),
    )
    team.answer_all("fix")
    var text = "--- a/f\n+++ b/f\n@@ -1,2 +1,4 @@\n start();\n-old();\n+x();\n+\n+y();\n"
    expect team.submit("fix", text, [], august_1()).status() == 200
    expect team.releasable() == ["fix"]

    for more in [removal(["check_auth();"]), rename("old.c", "new.c")] {
      text.add(more)
      _ = team.submit("fix", text, [], august_1())
      expect team.open_kinds() == ["change"] and team.releasable().is_empty()
      team.answer_all("fix")
      expect team.releasable() == ["fix"]
    }
  })
}

test "rewording a patch of renames keeps its answer and its earliest dates" with scenarios {
  is_withdrawn = each(true, false)
  with_server(() => {
    team = matter_with_ann_and_bo()
    text = rename("a.c", "x.c") + rename("b.c", "y.c")
    _ = team.submit("later", text, [], august_1())
    team.answer_all("later")
    _ = team.submit("early", text, [], march_1())
    if is_withdrawn { team.withdraw("early") }
    expect team.submit("later", "Subject: Tidy up\n\n{text}", [], august_1()).status() == 200
    expect team.held_for_acme().has("later") and team.earliest("later") == march_1()

    _ = team.submit("later", rename("a.c", "y.c") + rename("b.c", "x.c"), [], august_1())
    expect team.open_kinds() == ["change"]
  })
}

test "going back to its old wording doesn't bring back an answer that was corrected"
    with scenarios {
  with_server(() => {
    team = matter_with_ann_and_bo()
    text = rename("old.c", "new.c")
    _ = team.submit("fix", text)
    team.answer_all("fix", by_bo)
    _ = team.submit("fix", "Subject: Tidy up\n\n{text}")
    team.answer_again("fix")
    _ = team.submit("fix", text)
    expect team.held_for_acme() == ["fix"]
  })
}

test "saved answers still clear a patch, unless it both removes and adds" with scenarios {
  with_server(() => {
    team = matter_with_ann_and_bo()

    // Answers are saved by id, and these are the ids that earlier builds gave.
    saved: List<(Text, Text, List<Text>)> = [
      (
        "adds",
        diff(["a();"]),
        ["42b52be4cfcaced2af763c602fd9b831", "6e241ddf86104232585ad925c7fe85c9"],
      ),
      ("removes", removal(["c();", "b();"]), ["4d2bfaabb5c8b51c5885913b53933379"]),
      ("renames", rename("old.c", "new.c"), ["50b4bea4c9a474926d821cdf4cb1cac4"]),
      (
        "both",
        removal(["d();"]) + diff(["e();"]),
        ["a50415933730ee493478dad48ab7ccda", "b3e92a5295dea71d9ecb3e876d86cc54"],
      ),
    ]
    for (name, text, ids) in saved {
      _ = team.submit(name, text, [], august_1())
      for n, id in ids {
        expect team.answer(name, id, [by_ann, `{"type":"original"}`][n]).status() == 200
      }
    }

    kill()
    start([])
    expect team.releasable() == ["adds", "removes", "renames"]
    expect team.open_kinds() == ["change"]
  })
}

test "an answer that races a revision and a new term never clears the new text" with scenarios {
  with_server(() => {
    team = matter_with_ann()
    _ = team.submit("fix", diff(["falcon"]), [], april())
    page = team.questions()
    _ = team.answer("fix", page.text_at("questions.0.id"), by_ann)
    is_revised = each(true, false)
    _ = simulate(only: [], () => tasks.map_index(2, i => {
      if i == 0 {
        return team.answer("fix", page.text_at("questions.1.id"), `{"type":"original"}`)
      }

      if is_revised {
        team.submit("fix", diff(["new"]), [], april())
      } else {
        team.list_term("falcon")
      }
    }))

    expect team.releasable().is_empty()
    expect team.questions().int_at("total") == if is_revised { 2 } else { 1 }
  })
}

test "whatever fails, an acknowledged answer is kept and no patch is cleared without it"
    with scenarios {
  with_server(() => {
    team = matter_with_ann()
    _ = team.submit("fix", diff(["a"]), [], april())
    page = team.questions()
    answers = [by_ann, `{"type":"original"}`]
    replies = simulate(() => {
      tasks.map_index(2, i => team.answer("fix", page.text_at("questions.{i}.id"), answers[i]))
    })

    open = team.questions()
    for i, reply in replies {
      if reply.end is :status(200) { expect not open.contains(page.text_at("questions.{i}.id")) }
    }

    expect team.releasable().is_empty() == (open.int_at("total") > 0)
  })
}

// A matter with the patch `p`, which raises seven questions.
fn matter_with_p(written: Period = august_1()) -> Team {
  team = matter_with_ann_and_bo()
  expect team.submit("p", net_and_vendor, [], written).status() == 201
  team
}

const original = `{"type":"original"}`

fn Team.version(self, patch: Str) -> Text {
  @counsel.get("{@path}/patches/{patch}").text_at("version")
}

// Returns a statement that the patch is original, with any `more` members.
fn wording(version: Str, more: Str = "", origin: Str = by_ann) -> Text {
  rest = if more.is_empty() { "" } else { ",{more}" }
  "\{\"version\":\"{version}\",\"origin\":{origin},\"copying\":{original}{rest}}"
}

fn Team.send_statement(self, patch: Str, body: Str) -> Reply {
  @engineer.post("{@path}/patches/{patch}/statements", body)
}

// Makes a statement on the patch's current version.
fn Team.state(self, patch: Str, more: Str = "", origin: Str = by_ann) -> Reply {
  @send_statement(patch, wording(@version(patch), more, origin))
}

// Returns how many questions a statement answered, and how many it left.
fn counts(reply: Reply) -> (Int, Int) {
  expect reply.status() == 201
  (reply.int_at("answered"), reply.int_at("open_questions"))
}

fn Team.statements(self, query: Str = "") -> Reply { @counsel.get("{@path}/statements?{query}") }

fn Team.strike_out(self, statement: Str) {
  expect @counsel.delete("{@path}/statements/{statement}").status() == 204
}

// Returns the patch's open questions, each as its kind and its line.
fn Team.left_open(self, patch: Str) -> List<Text> {
  page = @questions("patch={patch}")
  List.filled_by(page.int_at("total"), at => {
    "{page.text_at("questions.{at}.kind")} {page.int_at("questions.{at}.line")}"
  })
}

data ShownStatement is json.Json { statement: Text? = none }

// Returns the statement that each of the patch's answers shows, or "" if it shows none.
fn Team.stated_by(self, patch: Str) -> List<Text> {
  page = @questions("patch={patch}&answered=true")
  List.filled_by(page.int_at("total"), at => {
    json.decode<ShownStatement>(page.json_at("questions.{at}.given")).statement else ""
  })
}

test "one statement answers a whole patch, and outlasts a kill" with scenarios {
  with_server(() => {
    team = matter_with_p()
    reply = team.state("p")
    expect counts(reply) == (7, 0) and team.releasable() == ["p"]

    kill()
    start([])
    id = reply.text_at("id")
    expect team.statements().text_at("statements.0.id") == id
    expect team.stated_by("p") == List.filled(7, id)
  })
}

test "a statement's answers are checked against contracts" with scenarios {
  with_server(() => {
    team = matter_with_p(march_1())
    expect counts(team.state("p")) == (7, 0) and team.held_for_acme() == ["p"]
  })
}

test "a statement leaves a line with a term to be answered" with scenarios {
  with_server(() => {
    team = matter_with_p()
    _ = team.list_term("inflate")
    expect counts(team.state("p")) == (7, 1)
    expect team.left_open("p") == ["term 12"] and team.releasable().is_empty()
    team.answer_all("p")
    expect team.releasable() == ["p"]
  })
}

const vendor_is_zeds = `"except":[{"file":"vendor/","copying":{"type":"copied","owner":"Zed"}}]`
const ask_about_vendor = `"except":[{"file":"vendor/","copying":"ask"}]`

test "an exception gives a folder another answer" with scenarios {
  with_server(() => {
    team = matter_with_p()
    expect counts(team.state("p", vendor_is_zeds)) == (7, 0)
    expect team.report().json_at("held.0.needs_permission")
      == `[{"party":"Zed","basis":"copied","line":12}]`

    _ = team.submit("twice", diff(["x();"], "net.c") + diff(["x();"], "vendor/z.c"), [], august_1())
    expect counts(team.state("twice", vendor_is_zeds)) == (1, 1)
    expect team.left_open("twice") == ["copying 4"]
  })
}

test "or leaves it to be asked about" with scenarios {
  with_server(() => {
    team = matter_with_p()
    expect counts(team.state("p", ask_about_vendor)) == (6, 1)
    expect team.left_open("p") == ["copying 12"]
  })
}

test "an exception for part of a passage leaves it open, and the change too" with scenarios {
  with_server(() => {
    team = matter_with_p()
    for_bolt = for_acme.replace("Acme", "Bolt")
    except = `"except":[{"lines":{"from":6,"to":8},"origin":` + for_bolt + "}]"
    expect counts(team.state("p", except)) == (5, 2)
    expect team.left_open("p") == ["origin 5", "change 1"]
    expect team.report().json_at("held.0.needs_permission")
      == `[{"party":"Bolt","basis":"for_client","line":8}]`
  })
}

test "a statement that disagrees with an answer is refused, unless it keeps that answer"
    with scenarios {
  with_server(() => {
    team = matter_with_p()
    _ = team.submit("other", diff(["c();"]), [], august_1())
    ids = json.encode([team.questions("patch=other").text_at("questions.0.id")])
    team.answer_all("other", by_bo)
    refusal = team.state("p")
    expect refusal.status() == 409 and refusal.text_at("error") == "disagrees"
    expect refusal.json_at("questions") == ids
    expect team.statements().int_at("statements.size") == 0 and team.left_open("p").size == 5

    reply = team.state("p", "\"keep\":{ids}")
    expect counts(reply) == (5, 0)
    expect team.questions("patch=other&answered=true").json_at("questions.0.given.answer") == by_bo

    team.strike_out(reply.text_at("id"))
    expect team.left_open("p").size == 5 and team.releasable() == ["other"]
  })
}

test "a second statement doesn't drop the dates of a withdrawn patch" with scenarios {
  with_server(() => {
    team = matter_with_ann_and_bo()
    _ = team.submit("later", diff(["retry();"]), [], august_1())
    expect counts(team.state("later")) == (2, 0)
    _ = team.submit("early", diff(["retry();"]), [], march_1())
    expect counts(team.state("early")) == (0, 0)
    team.withdraw("early")
    expect counts(team.state("later")) == (0, 0) and team.held_for_acme() == ["later"]
  })
}

test "a statement that's refused saves nothing" with scenarios {
  with_server(() => {
    team = matter_with_p()
    outsider = sign_up("olga")
    expect Team { ..team, engineer: team.counsel }.state("p").status() == 403
    expect Team { ..team, engineer: outsider }.state("p").status() == 404
    expect outsider.get("{team.path}/statements").status() == 404
    expect team.send_statement("nothing", wording(team.version("p"))).status() == 404
    expect team.send_statement("p", wording("stale")).text_at("error") == "stale_question"
    expect team.state("p", ask_about_vendor.replace("vendor", "vendr")).status() == 400
    expect team.state("p", `"except":[{"lines":{"from":1,"to":3},"origin":"ask"}]`).status() == 400
    expect team.state("p", origin: `{"type":"harmless"}`).status() == 400
    expect team.statements().int_at("statements.size") == 0 and team.left_open("p").size == 7
  })
}

test "statements are listed as they were sent, whatever becomes of their patches" with scenarios {
  with_server(() => {
    team = matter_with_p()
    sent = wording(team.version("p"), vendor_is_zeds + `,"keep":["x"],"note":"Mine"`, `"ask"`)
    id = team.send_statement("p", sent).text_at("id")
    _ = team.submit("p", diff(["new"]))
    _ = team.submit("other", diff(["other"]))
    later = [team.state("other").text_at("id"), team.state("p").text_at("id")]
    team.withdraw("p")

    listed = team.engineer.get("{team.path}/statements")
    expect List.filled_by(3, at => listed.text_at("statements.{at}.id")) == [id, later[0], later[1]]
    expect listed.json_at("statements.0").contains(sent[1..sent.size - 1])
    expect listed.text_at("statements.0.patch") == "p"
    expect listed.json_at("statements.0.written") == json.encode(august_1())
    expect listed.text_at("statements.0.by") == team.counsel.get(team.path).text_at("team.1.id")
    expect team.statements("patch=p").json_at("statements")
      == "[{listed.json_at("statements.0")},{listed.json_at("statements.2")}]"
  })
}

test "withdrawing a statement spares answers that were given singly or by another" with scenarios {
  with_server(() => {
    team = matter_with_p()
    (first, old_version) = (team.state("p").text_at("id"), team.version("p"))
    revised = net_and_vendor
      .replace("+1,4", "+1,6")
      .replace("+a();", "+a();\n+")
      .replace("+c();", "+c();\n+d();")
    expect team.submit("p", revised, [], august_1()).status() == 200
    expect team.left_open("p") == ["origin 9", "copying 9", "change 1"]
    stale = team.send_statement("p", wording(old_version))
    expect stale.status() == 409 and stale.text_at("error") == "stale_question"

    reply = team.state("p")
    second = reply.text_at("id")
    expect counts(reply) == (3, 0)
    team.answer_again("p")
    expect team.stated_by("p") == ["", first, first, first, second, second, first, first, second]

    team.strike_out(first)
    expect team.left_open("p") == ["copying 5", "origin 7", "copying 7", "origin 14", "copying 14"]
    listed = team.statements()
    expect listed.int_at("statements.size") == 2
    expect listed.text_at("statements.0.withdrawn.by")
      == team.counsel.get(team.path).text_at("team.0.id")
    expect not listed.json_at("statements.1").contains("withdrawn")
  })
}

test "either role withdraws a statement, and doing it again changes nothing" with scenarios {
  with_server(() => {
    team = matter_with_p()
    id = team.state("p").text_at("id")
    path = "{team.path}/statements/{id}"
    expect sign_up("olga").delete(path).status() == 404 and team.releasable() == ["p"]
    expect team.engineer.delete("{team.path}/statements/nothing").status() == 404
    expect team.engineer.delete(path).status() == 204 and team.left_open("p").size == 7

    expect counts(team.state("p")) == (7, 0)
    listed = team.statements().body
    wait(1h)
    team.strike_out(id)
    expect team.statements().body == listed and team.releasable() == ["p"]
  })
}

test "a withdrawn statement's answers don't come back with their text" with scenarios {
  with_server(() => {
    team = matter_with_p()
    id = team.state("p").text_at("id")
    team.withdraw("p")
    team.strike_out(id)
    _ = team.submit("again", net_and_vendor, [], august_1())
    expect team.left_open("again").size == 7
  })
}

test "a joined passage is withdrawn with a statement that answered any part of it" with scenarios {
  (joined, is_other_stated) = (each("a\nb", "b\na"), each(true, false))
  with_server(() => {
    team = matter_with_ann_and_bo()
    _ = team.submit("fix", diff(["a"]), [], august_1())
    if is_other_stated { _ = team.state("fix") } else { team.answer_all("fix") }
    _ = team.submit("fix", diff(["a", "b"]), [], august_1())
    id = team.state("fix").text_at("id")
    _ = team.submit("fix", diff([joined]), [], august_1())
    expect team.releasable() == ["fix"]
    if not is_other_stated { expect team.stated_by("fix") == [id, id] }

    team.strike_out(id)
    _ = team.submit("half", diff(["a"]), [], august_1())
    expect team.left_open("fix") == ["origin 4", "copying 4"] and team.releasable() == ["half"]
  })
}

test "a patch of renames is withdrawn with its statement, however it's been reworded"
    with scenarios {
  with_server(() => {
    team = matter_with_ann_and_bo()
    _ = team.submit("fix", rename("old.c", "new.c"), [], august_1())
    id = team.state("fix").text_at("id")
    _ = team.submit("fix", "Subject: Tidy up\n\n" + rename("old.c", "new.c"), [], august_1())
    expect team.stated_by("fix") == [id]
    team.strike_out(id)
    expect team.open_kinds() == ["change"]
  })
}

fn net_then_vendor(net: [Text], vendor: [Text]) -> Text {
  diff(net, "net.c") + diff(vendor, "vendor/z.c")
}

test "a revision doesn't bring a line that was set apart under the general answer" with scenarios {
  drafts: List<(List<Text>, List<Text>, List<Text>, List<Text>)> = [
    (["x\ny"], ["y"], ["x", "y"], ["y"]),
    (["y"], ["y\nz"], ["y"], ["y", "z"]),
    (["y"], ["y\nz"], ["y"], ["y"]),
    (["x\ny"], ["y\nz"], ["x", "y"], ["y"]),
    (["y", "y"], ["y\ny"], ["y\ny"], ["y", "y"]),
  ]
  (net, vendor, revised_net, revised_vendor) = drafts[each(0..5)]
  except = each(ask_about_vendor, vendor_is_zeds)
  with_server(() => {
    team = matter_with_ann_and_bo()
    _ = team.submit("p", net_then_vendor(net, vendor), [], august_1())
    expect team.state("p", except).status() == 201
    _ = team.submit("p", net_then_vendor(revised_net, revised_vendor), [], august_1())
    expect team.releasable().is_empty()

    // If the exception answered for just this passage, that answer stands.
    page = team.questions()
    is_open = any at in 0..page.int_at("total") {
      page.text_at("questions.{at}.kind") == "copying"
        and page.text_at("questions.{at}.text") == "y"
    }

    expect is_open == (vendor != ["y"] or except == ask_about_vendor)
  })
}

test "nor does splitting the same text in another patch" with scenarios {
  with_server(() => {
    team = matter_with_ann_and_bo()
    _ = team.submit("p", net_then_vendor(["x\ny"], ["y"]), [], august_1())
    _ = team.submit("backport", diff(["x\ny"]), [], august_1())
    expect counts(team.state("p", ask_about_vendor)) == (3, 1)
    _ = team.submit("backport", diff(["x", "y"]), [], august_1())
    expect team.left_open("p") == ["copying 9"]
  })
}

test "a set-apart line that leaves, and comes back in an answered passage, shares its answer"
    with scenarios {
  with_server(() => {
    team = matter_with_ann_and_bo()
    _ = team.submit("p", net_then_vendor(["x\ny"], ["y"]), [], august_1())
    expect counts(team.state("p", ask_about_vendor)) == (3, 1)
    _ = team.submit("p", diff(["x\ny"], "net.c"), [], august_1())
    expect team.submit("p", net_then_vendor(["x\ny"], ["x\ny"]), [], august_1()).status() == 200
    expect team.left_open("p").is_empty() and team.releasable() == ["p"]
  })
}

test "a line in common with an exception doesn't disturb a split" with scenarios {
  vendor = each("z\nend", "Z\nend")
  with_server(() => {
    team = matter_with_ann_and_bo()
    _ = team.submit("p", net_then_vendor(["a\nb\nend"], ["z\nend"]), [], august_1())
    expect counts(team.state("p", vendor_is_zeds)) == (4, 0)
    _ = team.submit("p", net_then_vendor(["a", "b\nend"], [vendor]), [], august_1())
    expect team.left_open("p").size == if vendor == "z\nend" { 0 } else { 2 }
  })
}

test "a withdrawal that races a split leaves neither half answered" with scenarios {
  with_server(() => {
    team = matter_with_ann_and_bo()
    _ = team.submit("fix", diff(["a\nb"]), [], august_1())
    id = team.state("fix").text_at("id")
    statuses = simulate(only: [], () => tasks.map_index(2, i => {
      if i == 0 {
        return team.counsel.delete("{team.path}/statements/{id}").status()
      }

      team.submit("fix", diff(["a", "b"]), [], august_1()).status()
    }))

    expect statuses == [204, 200] and team.left_open("fix").size == 4
  })
}

test "whatever fails, a statement and its withdrawal are each saved whole or not at all"
    with scenarios {
  with_server(() => {
    team = matter_with_p()
    _ = team.submit("other", diff(["other"]), [], august_1())
    (id, body) = (team.state("other").text_at("id"), wording(team.version("p")))
    replies = simulate(() => tasks.map_index(2, i => {
      if i == 0 { return team.send_statement("p", body) }
      team.counsel.delete("{team.path}/statements/{id}")
    }))

    is_made = team.statements("patch=p").int_at("statements.size") > 0
    is_withdrawn = team.statements("patch=other").contains("withdrawn")
    if replies[0].end is :status(201) { expect is_made }
    if replies[1].end is :status(204) { expect is_withdrawn }
    expect team.left_open("p").size == if is_made { 0 } else { 7 }
    expect team.left_open("other").size == if is_withdrawn { 2 } else { 0 }
  })
}

test "of two statements that race and disagree, one is refused" with scenarios {
  with_server(() => {
    team = matter_with_p()
    bodies = [by_ann, by_bo].map(origin => wording(team.version("p"), "", origin))
    replies = simulate(only: [], () => tasks.map_index(2, i => team.send_statement("p", bodies[i])))
    expect replies.map(reply => reply.status()).sorted() == [201, 409]
    expect team.stated_by("p") == List.filled(7, team.statements().text_at("statements.0.id"))
  })
}

test "a statement that races a revision never answers for the new text" with scenarios {
  with_server(() => {
    team = matter_with_p()
    body = wording(team.version("p"))
    _ = simulate(only: [], () => tasks.map_index(2, i => {
      if i == 0 { team.send_statement("p", body) } else { team.submit("p", diff(["new"])) }
    }))

    expect team.left_open("p") == ["origin 4", "copying 4"]
  })
}

const retry_and_falcon = """
  --- a/f.c
  +++ b/f.c
  @@ -1,0 +1,3 @@
  +retry();
  +
  +falcon();
  """

// A matter with the term Falcon, and the patch `p`, of August.
fn matter_with_falcon(text: Str = retry_and_falcon) -> Team {
  team = matter_with_ann_and_bo()
  expect team.list_term("Falcon").status() == 201
  expect team.submit("p", text, [], august_1()).status() == 201
  team
}

fn Team.submit_and_withdraw_early(self, text: Str = diff(["retry();"], "f.c")) {
  expect @submit("early", text, [], march_1()).status() == 201
  @withdraw("early")
}

// Returns the kind of each question in a page of answers, and what it shows as `earliest`.
fn shown_dates(page: Reply) -> List<(Text, Period?)> {
  expect page.status() == 200
  List.filled_by(page.int_at("total"), at => {
    given = json.decode<ShownDates>(page.json_at("questions.{at}.given"))
    (page.text_at("questions.{at}.kind"), given.earliest)
  })
}

// What `shown_dates` returns for `retry_and_falcon`, if only the origin of `retry();` may be dated.
fn five_answers(earliest: Period?) -> List<(Text, Period?)> {
  [("origin", earliest), ("copying", none), ("origin", none), ("copying", none), ("term", none)]
}

const answers_to_p = "patch=p&answered=true"

test "a patch's answers are listed after an earlier patch is withdrawn" with scenarios {
  restarts = each(false, true)
  with_server(() => {
    team = matter_with_falcon()
    team.answer_all("p")
    team.submit_and_withdraw_early()
    if restarts {
      kill()
      start([])
    }

    for reader in [team.counsel, team.engineer] {
      page = reader.get("{team.path}/questions?{answers_to_p}")
      expect shown_dates(page) == five_answers(march_1())
      expect page.text_at("questions.0.text") == "retry();"
    }

    expect team.held_for_acme() == ["p"]
  })
}

test "and after it's revised" with scenarios {
  with_server(() => {
    team = matter_with_falcon()
    team.answer_all("p")
    _ = team.submit("early", diff(["retry();"], "f.c"), [], march_1())
    expect team.submit("early", diff(["retry();\n\nx();"], "f.c"), [], march_1()).status() == 200
    expect shown_dates(team.questions(answers_to_p)) == five_answers(none)
  })
}

test "and after the patch itself is redated and revised" with scenarios {
  with_server(() => {
    team = matter_with_falcon()
    team.answer_all("p")
    for text in [retry_and_falcon, diff(["retry();\n\nfalcon();\n\nx();"], "f.c")] {
      expect team.submit("p", text, [], on("2026-07-20")).status() == 200
    }

    expect shown_dates(team.questions(answers_to_p)) == five_answers(none)
    expect team.questions("patch=p").int_at("total") == 2
  })
}

test "paging through a patch's answers gives each once" with scenarios {
  with_server(() => {
    team = matter_with_falcon()
    team.answer_all("p")
    team.submit_and_withdraw_early()
    whole = team.questions("answered=true")
    for from in 0..5 {
      page = team.questions("{answers_to_p}&limit=1&from={from}")
      expect page.status() == 200 and page.int_at("total") == 5
      expect page.json_at("questions") == "[{whole.json_at("questions.{from}")}]"
    }
  })
}

test "a patch's list shows a statement's answers beside one about a term" with scenarios {
  with_server(() => {
    team = matter_with_falcon()
    id = team.state("p").text_at("id")
    team.answer_all("p", term: `{"type":"confidential"}`)
    team.submit_and_withdraw_early()
    expect team.stated_by("p") == [id, id, id, id, ""]
    expect team.questions(answers_to_p).text_at("questions.4.given.answer.type") == "confidential"
  })
}

test "a patch's list shows the earliest dates of a change that removes a term" with scenarios {
  with_server(() => {
    text = "--- a/f.c\n+++ b/f.c\n@@ -1 +1 @@\n-falcon();\n+retry();\n"
    team = matter_with_falcon(text)
    team.answer_all("p")
    team.submit_and_withdraw_early(text)
    expect shown_dates(team.questions(answers_to_p))
      == [("origin", march_1()), ("copying", none), ("change", march_1()), ("term", none)]
  })
}

fn in_2026(from: Str, to: Str) -> Period { period("2026-{from}", "2026-{to}") }

fn may_1() -> Period { on("2026-05-01") }

const april_and_may = `{"written":{"from":"2026-04-01","to":"2026-05-31"}}`

fn letter(covers: Str = april_and_may) -> Text { "\{\"party\":\"Acme\",\"covers\":{covers}}" }

// Records Acme's permission for April and May, and returns its path.
fn Team.record_letter(self) -> Text {
  reply = @counsel.post("{@path}/permissions", letter())
  expect reply.status() == 201
  "{@path}/permissions/{reply.text_at("id")}"
}

fn matter_with_letter() -> Team {
  team = matter_with_ann_and_bo()
  _ = team.record_letter()
  team
}

// Submits a patch whose one line is its name, and answers both of its questions.
fn Team.add_work(
  self,
  name: Str,
  written: Period = may_1(),
  origin: Str = by_ann,
  copying: Str = original,
  depends_on: [Text] = [],
) {
  expect @submit(name, diff([name]), depends_on, written).status() == 201
  page = @questions("patch={name}")
  for index, answer in [origin, copying] {
    expect @answer(name, page.text_at("questions.{index}.id"), answer).status() == 200
  }
}

// Returns each permission that the report asks for, as in "fix: Acme, contract".
fn Team.owed(self) -> List<Text> {
  reply = @report()
  var owed = List<Text>()
  for at in 0..reply.int_at("held.size") {
    name = reply.text_at("held.{at}.name")
    for n in 0..reply.int_at("held.{at}.needs_permission.size") {
      need = "held.{at}.needs_permission.{n}"
      owed.push("{name}: {reply.text_at("{need}.party")}, {reply.text_at("{need}.basis")}")
    }
  }

  owed
}

test "a permission for a period clears a patch that fills it, until it's revoked" with scenarios {
  with_server(() => {
    team = matter_with_ann_and_bo()
    team.add_work("p", in_2026("04-01", "05-31"))
    expect team.held_for_acme() == ["p"]
    recorded = team.record_letter()
    expect team.releasable() == ["p"]

    kill()
    start([])
    expect team.releasable() == ["p"]
    listed = team.engineer.get("{team.path}/permissions")
    expect listed.json_at("permissions.0.covers") == april_and_may

    expect team.engineer.delete(recorded).status() == 403
    expect team.counsel.delete(recorded).status() == 204
    expect team.held_for_acme() == ["p"]
  })
}

test "a period serves later patches, but none that runs a day outside it" with scenarios {
  with_server(() => {
    team = matter_with_letter()
    team.add_work("a", in_2026("03-31", "04-02"))
    team.add_work("b", in_2026("05-31", "06-01"))
    team.add_work("c")
    expect team.releasable() == ["c"]
    expect team.report().json_at("advice.0")
      == `{"remedy":{"permission":"Acme"},"unblocks":["a","b"],"unblocks_once_answered":[]}`
  })
}

test "two periods aren't joined, even if they touch or overlap" with scenarios {
  from = each("06-01", "05-31")
  with_server(() => {
    team = matter_with_letter()
    expect team.permit("Acme", :written(in_2026(from, "06-30"))).status() == 201
    team.add_work("a", in_2026("05-30", "06-02"))
    team.add_work("b", on("2026-06-02"))
    expect team.held_for_acme() == ["a"] and team.releasable() == ["b"]
  })
}

test "a period serves a revision" with scenarios {
  with_server(() => {
    team = matter_with_letter()
    team.add_work("p")
    expect team.submit("p", diff(["p\n\nmore"]), [], may_1()).status() == 200
    expect team.report().int_at("held.0.open_questions") == 2 and team.owed().is_empty()
    team.answer_all("p")
    expect team.releasable() == ["p"]
  })
}

test "a period covers work for its party, but not for another or copied from it" with scenarios {
  with_server(() => {
    team = matter_with_letter()
    team.add_work("a", origin: for_acme.replace("Ann", "Bo"))
    team.add_work("b", origin: for_acme.replace("Acme", "Bolt"))
    team.add_work("c", copying: `{"type":"copied","owner":"Acme"}`)
    expect team.releasable() == ["a"]
    expect team.owed() == ["b: Bolt, for_client", "c: Acme, copied"]

    _ = team.permit("Acme", :versions([team.version("c")]))
    expect team.releasable() == ["a", "c"]
  })
}

test "a patch within a period waits for a dependency that's outside it" with scenarios {
  with_server(() => {
    team = matter_with_letter()
    team.add_work("base", march_1())
    team.add_work("fix", depends_on: ["base"])
    expect team.releasable().is_empty() and team.owed() == ["base: Acme, contract"]
    expect team.report().json_at("held.1.waits_for") == `["base"]`
  })
}

test "an unlisted author can permit a period" with scenarios {
  with_server(() => {
    team = matter_with_letter()
    team.add_work("p", origin: by_ann.replace("Ann", "Cy"))
    expect team.owed() == ["p: Cy, unlisted_author"]
    _ = team.permit("Cy", :written(in_2026("04-01", "05-31")))
    expect team.releasable() == ["p"]
  })
}

test "a period needs two real dates in order, and only counsel records it" with scenarios {
  with_server(() => {
    Team { counsel, engineer, path } = matter_with_ann_and_bo()
    for covers in [
      `{"written":{"from":"2026-04-01"}}`,
      `{"written":{"from":"2026-04-01","to":null}}`,
      `{"written":{"to":"2026-05-31"}}`,
      `{"written":{"from":"2026-05-31","to":"2026-04-01"}}`,
      `{"written":{"from":"2026-02-30","to":"2026-05-31"}}`,
      `"written"`,
    ] {
      expect counsel.post("{path}/permissions", letter(covers)).status() == 400
    }

    expect engineer.post("{path}/permissions", letter()).status() == 403
    expect counsel.get("{path}/permissions").int_at("permissions.size") == 0
  })
}

test "redating older work into a period doesn't clear it, until it's answered again"
    with scenarios {
  origin = each("{by_ann}", for_acme.replace("Ann", "Bo"), by_ann.replace("Ann", "Acme"))
  written = each(march_1(), in_2026("03-31", "05-15"))
  with_server(() => {
    team = matter_with_letter()
    team.add_work("p", written, origin)
    expect team.submit("p", diff(["p"]), [], may_1()).status() == 200
    expect team.held_for_acme() == ["p"]

    _ = team.answer("p", team.questions("answered=true").text_at("questions.0.id"), origin)
    expect team.releasable() == ["p"]
  })
}

test "a period doesn't clear text that an older patch had, whatever becomes of that"
    with scenarios {
  revised = each<(Text, Period)?>(none, ("other", march_1()), ("a\nb", may_1()))
  with_server(() => {
    team = matter_with_letter()
    _ = team.submit("p", diff(["a\nb"]), [], may_1())
    team.answer_all("p")
    _ = team.submit("early", diff(["a\nb"]), [], march_1())
    expect team.held_for_acme() == ["early", "p"]

    match revised {
      some((text, written)) =>
        expect team.submit("early", diff([text]), [], written).status() == 200
      none => team.withdraw("early")
    }

    expect team.releasable().is_empty() and team.held_for_acme().has("p")
    expect team.submit("p", diff(["b", "a"]), [], may_1()).status() == 200
    expect team.releasable().is_empty() and team.held_for_acme().has("p")
  })
}

test "older text needs one period that spans both its dates and its patch's" with scenarios {
  with_server(() => {
    team = matter_with_letter()
    team.add_work("p", march_1())
    _ = team.submit("p", diff(["p"]), [], may_1())
    _ = team.permit("Acme", :written(march()))
    expect team.held_for_acme() == ["p"]
    _ = team.permit("Acme", :written(in_2026("03-01", "05-01")))
    expect team.releasable() == ["p"]
  })
}

test "a period clears text whose other dates are within it, later or before the contract"
    with scenarios {
  written = each(on("2026-04-01"), in_2026("04-15", "06-15"), on("2026-06-15"), on("2025-12-31"))
  with_server(() => {
    team = matter_with_letter()
    team.add_work("p", written)
    _ = team.submit("p", diff(["p"]), [], may_1())
    expect team.releasable() == ["p"]
  })
}

// Returns the text of each open question of this kind.
fn Team.open_texts(self, kind: Str) -> List<Text> {
  page = @questions("limit=100")
  List
    .filled_by(page.int_at("total"), at => "questions.{at}")
    .filter(question => page.text_at("{question}.kind") == kind)
    .map(question => page.text_at("{question}.text"))
}

test "a term is asked about in a subject that git has folded or encoded" with scenarios {
  (term, written, restored) = each(
    (
      "Project Falcon",
      "Retry the connection when the gateway that we use for Project\n Falcon times out",
      "Retry the connection when the gateway that we use for Project Falcon times out",
    ),
    (
      "Project Falcon",
      "=?utf-8?q?Fix=20for=20M=C3=BCller=20and=20Project=20Falco?=\n =?utf-8?q?n?=",
      "Fix for Müller and Project Falcon",
    ),
    (
      "猎鹰项目",
      """
        =?utf-8?q?=E4=BF=AE=E5=A4=8D=E8=BF=9E=E6=8E=A5=E7=8C=8E?=
         =?utf-8?q?=E9=B9=B0=E9=A1=B9=E7=9B=AE=E7=BD=91=E5=85=B3=E6=97=B6=E7=9A=84?=
         =?utf-8?q?=E8=B6=85=E6=97=B6?=
        """,
      "修复连接猎鹰项目网关时的超时",
    ),
    ("Müller", "=?ISO-8859-1?q?M=FCller=20fix?=", "Müller fix"),
  )
  with_server(() => {
    team = matter_with_term(term)
    expect team.submit("p", mailed("Subject: [PATCH] {written}")).status() == 201
    expect counts(team.state("p")) == (2, 1) and team.releasable().is_empty()
    expect team.open_texts("term") == ["Subject: [PATCH] {restored}"]
    expect team.questions().json_at("questions.0.terms") == json.encode([term])
    team.answer_all("p")
    expect team.releasable() == ["p"]
  })
}

test "a term is asked about in a file name that has an equals sign" with scenarios {
  folder = each("data/", "data/client=")
  with_server(() => {
    team = matter_with_term("Café Noir")
    _ = team.submit("p", mailed("Subject: Add", folder + `Caf\303\251 Noir/a.csv`))
    asked = team.open_texts("term")
    expect asked.size == 4 and asked.all(text => text.contains("{folder}Café Noir/a.csv"))
  })
}

test "a subject is shown whole, and asked about again when any of it changes" with scenarios {
  with_server(() => {
    team = matter_with_term("Falcon")
    opening = "Subject: [PATCH] =?UTF-8?q?Falcon:=20fix=20caf=C3=A9=20menu.=20The=20Falco?=\n"
    for ending in ["team asked", "password is hunter2"] {
      _ = team.submit("p", mailed("{opening} =?UTF-8?q?n=20{ending.replace(" ", "=20")}?="))
      expect team.open_texts("term")
        == ["Subject: [PATCH] Falcon: fix café menu. The Falcon {ending}"]
      expect team.releasable().is_empty()
      team.answer_all("p")
      expect team.releasable() == ["p"]
    }
  })
}

test "even if just an accented letter changes, in ISO-8859-1" with scenarios {
  with_server(() => {
    team = matter_with_term("Blue Sky")
    for (code, letter) in [("E9", "é"), ("E8", "è")] {
      _ = team.submit("p", mailed("Subject: =?ISO-8859-1?q?Blue=20Sky=20caf={code}?="))
      expect team.open_texts("term") == ["Subject: Blue Sky caf{letter}"]
      team.answer_all("p")
    }

    _ = team.submit("p", mailed("Subject: =?ISO-8859-1?q?Blue=20Sky=20caf=E8?=\n\nMore"))
    expect team.releasable() == ["p"]
  })
}

test "a mail header in another character set is refused" with scenarios {
  with_server(() => {
    reply = matter_with_term("Сокол").submit("p", mailed("Subject: =?KOI8-R?q?=F3=CF=CB=CF=CC?="))
    expect reply.status() == 400 and reply.text_at("message").starts_with("line 3 of the patch")
  })
}

// Answers are saved by id, and these are the ids that earlier builds gave.
test "saved answers about a header or a message still clear a patch" with scenarios {
  (headers, term, id) = each(
    ("Subject: Falcon fix", "Falcon", "9551777020337c3c7283d07455bababd"),
    ("Subject: =?UTF-8?q?Falcon=20caf=C3=A9?=", "Falcon", "d7668bd07ad4f69ad41d65645d92f5b2"),
    (
      "Subject: =?UTF-8?q?Caf=C3=A9=20Fal?=\n =?UTF-8?q?con?=",
      "Falcon",
      "ddc321994cc69637077f8fcf8f79d876",
    ),
    ("From: =?UTF-8?q?M=C3=BCller?= <m@example.com>", "Müller", "1457d86219427d143940086678003dd8"),
    ("Subject: =?utf-8?q?M=C3=BCller?=", "Müller", "1e6b11f4cb4f2423c98dd40f39c57a96"),
    (
      "Subject: =?ISO-8859-1?q?Blue=20Sky=20caf=E9?=",
      "Blue Sky",
      "9ce0b6420f257ed4089df68db57e0c0a",
    ),
    ("Subject: Fix\n\nNote: Falcon\n  and more", "Falcon", "9ddd7cdec04678ffd5155b754e15e949"),
    ("Subject: Fix\n\nFor M=C3=BCller", "Müller", "9efa389b30cd14ef61b8a5472ffe35c4"),
    ("Subject: Fix\n\nSee \"x=Cat/M\\303\\274ller\"", "Müller", "adcd23a40d58829a3acdfa4a2db41b90"),
  )
  with_server(() => {
    team = matter_with_term(term)
    _ = team.submit("p", mailed(headers))
    expect counts(team.state("p")) == (2, 1)
    expect team.answer("p", id, `{"type":"harmless"}`).status() == 200
    expect team.releasable() == ["p"]
  })
}

const bo_for_acme = `{"type":"for_client","authors":["Bo"],"client":"Acme"}`

// Submits or revises a patch. "a b|c" stands for the lines a and b, a blank line, and c.
fn Team.put(self, name: Str, layout: Str, written: Period = august_1()) {
  text = diff([layout.replace(" ", "\n").replace("|", "\n\n")])
  expect @submit(name, text, [], written).status() is 200 | 201
}

// `q` is Acme's, and `p` has the same lines apart, as Bo's own.
fn matter_with_clients_passage() -> Team {
  team = matter_with_ann_and_bo()
  team.put("q", "a b")
  team.answer_all("q", bo_for_acme)
  team.put("p", "a|b")
  team.answer_all("p", by_bo)
  team
}

test "a question that a disagreement reopened stays open when the join is made again"
    with scenarios {
  with_server(() => {
    team = matter_with_clients_passage()
    for layout in ["a b", "a|b"] { team.put("p", layout) }
    expect team.releasable() == ["p"] and team.left_open("q") == ["origin 4"]

    kill()
    start([])
    team.put("p", "a b")
    expect team.releasable().is_empty()
    for name in ["p", "q"] { expect team.left_open(name) == ["origin 4"] }
    team.answer_all("p", bo_for_acme)
    expect team.held_for_acme() == ["p", "q"]
  })
}

test "and when a disagreement's join is made in another patch, even at the same time"
    with scenarios {
  with_server(() => {
    team = matter_with_clients_passage()
    team.put("back", "a|b")
    _ = simulate(only: [], () => tasks.map_index(2, i => team.put(["p", "back"][i], "a b")))
    for name in ["back", "p", "q"] { expect team.left_open(name) == ["origin 4"] }
  })
}

test "a statement settles a disagreement until it's withdrawn, and an answer for good"
    with scenarios {
  is_stated = each(true, false)
  with_server(() => {
    team = matter_with_clients_passage()
    for layout in ["a b", "a|b"] { team.put("p", layout) }
    id = team.questions().text_at("questions.0.id")
    if is_stated { _ = team.state("q", origin: by_bo) } else { team.answer_all("q", by_bo) }
    expect team.releasable() == ["p", "q"]

    expect team.counsel.delete("{team.path}/answers/{id}").status() == 204
    team.put("p", "a b")
    expect team.releasable().is_empty() == is_stated
  })
}

test "a disagreement with a statement's exception stays open too" with scenarios {
  with_server(() => {
    team = matter_with_ann_and_bo()
    _ = team.submit("p", net_then_vendor(["y"], ["y\nz"]), [], august_1())
    _ = team.state("p", vendor_is_zeds)
    _ = team.submit("p", net_then_vendor(["y"], ["y", "z"]), [], august_1())
    team.withdraw("p")
    team.put("backport", "x y")
    team.answer_all("backport")
    team.put("backport", "x|y")
    expect team.left_open("backport") == ["copying 6"]
  })
}

test "March's dates hold a passage that was split before they were given" with scenarios {
  is_corrected = each(true, false)
  with_server(() => {
    team = matter_with_ann_and_bo()
    if is_corrected { team.put("p", "a b") }
    team.put("q", "a b")
    team.answer_all("q")
    team.put("q", "a|b")
    team.put("p", "a b", march_1())
    expect team.held_for_acme() == ["p", "q"] and team.earliest("q") == march_1()
  })
}

test "March's dates hold a joined passage when it's first answered" with scenarios {
  (is_withdrawn, is_stated) = (each(true, false), each(true, false))
  with_server(() => {
    team = matter_with_ann_and_bo()
    team.put("old", "a b", march_1())
    team.put("p", "a b|c")
    for name in ["old", "p"] { team.answer_all(name) }
    if is_withdrawn { team.withdraw("old") }
    team.put("p", "a b c")
    expect team.left_open("p") == ["origin 4"]

    kill()
    start([])
    if is_stated { _ = team.state("p") } else { team.answer_all("p") }
    expect team.held_for_acme().has("p") and team.earliest("p") == march_1()
    if is_withdrawn {
      team.answer_again("p")
      expect team.releasable() == ["p"]
    }
  })
}

test "March's dates hold the passage that a patch had before it was split and redated"
    with scenarios {
  with_server(() => {
    team = matter_with_ann_and_bo()
    for name in ["p", "q"] { team.put(name, "a b") }
    team.answer_all("q")
    team.put("q", "a|b")

    // A patch that never had the whole passage doesn't date it.
    team.put("half", "a", march_1())
    expect team.releasable() == ["p"]
    team.put("q", "a|b", march_1())
    expect team.held_for_acme() == ["half", "p", "q"]
  })
}

test "March's dates outlast an answer that a join withdraws" with scenarios {
  with_server(() => {
    team = matter_with_ann_and_bo()
    team.put("q", "a b", march_1())
    team.answer_all("q")
    for (name, layout) in [("q", "a b"), ("p", "a|b")] { team.put(name, layout) }
    team.answer_all("p")
    team.put("p", "a b")
    team.answer_all("p")
    expect team.held_for_acme() == ["p", "q"]
  })
}

test "March's dates wait for a passage that's answered by a copy" with scenarios {
  with_server(() => {
    team = matter_with_ann_and_bo()
    team.put("old", "a|b", march_1())
    for layout in ["a|b", "a b"] { team.put("p", layout) }
    team.put("q", "b a")
    team.answer_all("q")
    team.put("q", "a b")
    expect team.held_for_acme() == ["p", "q"]
  })
}

test "March's dates don't reach another function's halves by its closing brace" with scenarios {
  comes_first = each(true, false)
  with_server(() => {
    team = matter_with_ann_and_bo()
    if comes_first { team.put("old", "f1 f2 }", march_1()) }
    for layout in ["f1 f2 }|g1 g2 }", "f1|f2 }|g1|g2 }"] {
      team.put("p", layout)
      team.answer_all("p")
    }

    team.put("old", "f1 f2 }", march_1())
    team.put("f", "f2 }")
    team.put("g", "g2 }")
    expect team.held_for_acme() == ["f", "old", "p"] and team.releasable() == ["g"]
  })
}

test "March's dates hold a passage whose split they race" with scenarios {
  with_server(() => {
    team = matter_with_ann_and_bo()
    for name in ["p", "q"] { team.put(name, "a b") }
    team.answer_all("q")
    _ = simulate(only: [], () => tasks.map_index(2, i => {
      if i == 0 { team.put("p", "a b", march_1()) } else { team.put("q", "a|b") }
    }))

    expect team.held_for_acme() == ["p", "q"]
  })
}

test "a further copy of a line is asked about, in each passage that might have it" with scenarios {
  with_server(() => {
    team = matter_with_ann_and_bo()
    team.put("p", "lock send|recv unlock")
    team.answer_all("p", by_bo)
    team.put("p", "lock send unlock|lock recv unlock")
    expect team.left_open("p") == ["origin 4", "copying 4", "origin 8", "copying 8"]
  })
}

test "a further copy of a line doesn't free a join from its dates" with scenarios {
  with_server(() => {
    team = matter_with_ann_and_bo()
    team.put("p", "a|b", march_1())
    team.answer_all("p")
    team.put("p", "a b|b a")
    team.answer_all("p")
    expect team.held_for_acme() == ["p"]
  })
}

test "a further copy of a line in a new passage doesn't disturb a split" with scenarios {
  with_server(() => {
    team = matter_with_ann_and_bo()
    team.put("p", "f1 f2 }")
    team.answer_all("p", by_bo)
    team.put("p", "f1|f2 }|h1 }")
    expect team.left_open("p") == ["origin 9", "copying 9"]
  })
}

test "a rename, and the removal of lines that spell it out, each have their own question"
    with scenarios {
  (first, second) = each(("rename", "drop"), ("drop", "rename"))
  with_server(() => {
    team = matter_with_ann_and_bo()
    renaming = rename("old.c", "new.c")
    texts = Map<Text, Text>.of_pairs([("rename", renaming), ("drop", removal(renaming.lines()))])
    _ = team.submit(first, texts[first], [], august_1())
    team.answer_all(first, by_bo)
    _ = team.submit(second, texts[second], [], august_1())
    expect team.releasable() == [first] and team.left_open(second) == ["change 1"]
  })
}

// A plain model of a matter with two patches, where `fix` depends on `base`. Each passage is one
// line, Ann wrote all of them, and she was under contract to Acme in March.
type Name = base | fix
type Passage = one | two | falcon
type Month = february | march | april
type Origin = own_time | for_acme | unknown
data Version { passage: Passage, other: Passage, month: Month }

type Step =
  | revise(Name, Version)
  | answer(Name, Origin)
  | list_term
  | permit_acme
  | revoke_acme
  | permit_months(Month, Month)
  | crash

type Steps = List<Step> where it.size <= 8

data Model {
  patches: Map<Name, Version> = Map(),
  origins: Map<Passage, (Origin, Month)> = Map(),
  earliest: Map<Passage, Month> = Map(),  // of the patches that have had it since it was answered
  is_term_listed: Bool = false,
  is_term_answered: Bool = false,
  permission: Text? = none,
  periods: List<List<Month>> = [],  // the months of each one that Acme has permitted
}

fn Month.written(self) -> Period {
  date = "2026-0{Int(self) + 2}-15"
  period(date, date)
}

fn Month.or_earlier(self, other: Month) -> Month {
  if Int(other) < Int(self) { other } else { self }
}

fn Version.passages(self) -> List<Passage> { Set.of([@passage, @other]).keys() }

fn Model.open_questions(self, version: Version) -> Int {
  asks_term = version.passages().has(:falcon) and @is_term_listed and not @is_term_answered
  2 * version.passages().count(passage => not @origins.has(passage)) + Int(asks_term)
}

fn Model.is_held(self, version: Version, is_permitted: Bool) -> Bool {
  @open_questions(version) > 0 or version.passages().any(passage => {
    (origin, answered_in) = @origins[passage]
    holders = @patches.values().filter(it => it.passages().has(passage))
    first = holders.min_by(it => Int(it.month))?.month else version.month
    checked = [version.month, answered_in, first, @earliest[passage]]
    acmes = checked.filter(month => origin is :for_acme or month is :march)
    fits = @periods.any(months => {
      months.has(version.month)
        and acmes.all(month => months.has(month) or Int(month) > Int(version.month))
    })

    origin is :unknown or not (acmes.is_empty() or is_permitted or fits)
  })
}

fn Model.releasable(self, is_permitted: Bool) -> List<Text> {
  if @is_held(@patches[:base], is_permitted) { return [] }
  if @is_held(@patches[:fix], is_permitted) { ["base"] } else { ["base", "fix"] }
}

fn Model.take_step(edit self, team: Team, step: Step) {
  match step {
    :revise(name, version) => {
      text = diff(version.passages().map(passage => passage.name))
      depends_on: List<Text> = if name is :fix { ["base"] } else { [] }
      status = team.submit(name.name, text, depends_on, version.month.written()).status()
      expect status == if @patches.has(name) { 200 } else { 201 }
      @patches[name] = version
    }
    :answer(name, origin) => {
      given = [by_ann, for_acme, `{"type":"unknown"}`][Int(origin)]
      team.answer_all(name.name, given)
      version = @patches[name]
      for passage in version.passages() {
        _ = @origins.get_or_insert(passage, (origin, version.month))
        if passage is :falcon and @is_term_listed { @is_term_answered = true }
      }
    }
    :list_term => {
      expect team.list_term("Falcon").status() == if @is_term_listed { 409 } else { 201 }
      @is_term_listed = true
    }
    :permit_acme => if @permission is none { @permission = team.permit("acme").text_at("id") }
    :revoke_acme => if @permission.take() is some(id) {
      expect team.counsel.delete("{team.path}/permissions/{id}").status() == 204
    }
    :permit_months(one, other) => {
      months =
        Month.all.filter(it => min(Int(one), Int(other)) <= Int(it) <= max(Int(one), Int(other)))
      covered = Period { from: months[0].written().from, to: months[months.size - 1].written().to }
      expect team.permit("acme", :written(covered)).status() == 201
      @periods.push(months)
    }
    :crash => {
      kill()
      start([])
    }
  }

  for version in @patches.values() {
    for passage in version.passages().filter(it => @origins.has(it)) {
      @earliest[passage] = version.month.or_earlier(@earliest.get(passage) else version.month)
    }
  }
}

test "the questions, the report and its advice agree with a plain model" (
  base: Version,
  fix: Version,
  origin: Origin,
  steps: Steps,
) with scenarios {
  set_time_limit(2m)
  with_server(() => {
    team = matter_with_ann()
    var model = Model {}
    model.take_step(team, :revise(:base, base))
    model.take_step(team, :revise(:fix, fix))
    opening: List<Step> = [:answer(:base, :own_time), :answer(:fix, origin)]
    for step in opening + steps {
      model.take_step(team, step)
      releasable = model.releasable(model.permission is not none)
      expect team.releasable() == releasable
      for name, version in model.patches {
        expect team.questions("patch={name.name}").int_at("total") == model.open_questions(version)
      }

      gained = model.releasable(true).filter(name => not releasable.has(name))
      advice = `{"remedy":{"permission":"Acme"},"unblocks":` + json.encode(gained)
      if not gained.is_empty() { expect team.report().json_at("advice.0").starts_with(advice) }
    }
  })
}

// Returns the same four lines, in any order and divided into passages in any way.
fn grouping(seed: u8) -> List<Text> {
  var lines: List<Text> = ["a", "b", "c", "d"], rng = random.new(u64(seed))
  rng.shuffle(edit lines)
  var text = copy lines[0]
  for line in lines[1..] { text.add(["\n", "\n\n"][rng.below(2)] + line) }
  text.split_text("\n\n").map(passage => "{passage}")
}

// `resubmit` withdraws the patch, and submits one of the groupings that either patch has had.
type Shuffle = regroup(Name, u8) | resubmit(Name, u8)
type Shuffles = List<Shuffle> where it.size <= 6
data Correction { patch: Name, question: u8, is_withdrawal: Bool }

test "however lines have moved, changing their answer reopens just the other passages that have them" (
  first: u8,
  shuffles: Shuffles,
  correction: Correction,
) with scenarios {
  set_time_limit(2m)
  with_server(() => {
    team = matter_with_ann()
    var groupings: List<List<Text>> = [grouping(first)]
    for name in Name.all { _ = team.submit(name.name, diff(groupings[0]), [], april()) }
    team.answer_all("base")
    for shuffle in shuffles {
      match shuffle {
        :regroup(name, seed) => {
          groupings.push(grouping(seed))
          _ = team.submit(name.name, diff(grouping(seed)), [], april())
        }
        :resubmit(name, n) => {
          _ = team.engineer.delete("{team.path}/patches/{name.name}")
          _ = team.submit(name.name, diff(groupings[n % groupings.size]), [], april())
        }
      }

      expect team.releasable() == ["base", "fix"]
    }

    answered = team.questions("patch={correction.patch.name}&answered=true")
    chosen = "questions.{correction.question % answered.int_at("total")}"
    (id, kind, text) = (
      answered.text_at("{chosen}.id"),
      answered.text_at("{chosen}.kind"),
      answered.text_at("{chosen}.text"),
    )
    if correction.is_withdrawal {
      expect team.counsel.delete("{team.path}/answers/{id}").status() == 204
    } else {
      answer = if kind == "origin" { for_acme } else { `{"type":"copied","owner":"Acme"}` }
      expect team.answer(correction.patch.name, id, answer).status() == 200
    }

    for n, passages in groupings {
      _ = team.submit("again{n}", diff(passages), [], april())
      page = team.questions("patch=again{n}")
      asked = List.filled_by(page.int_at("total"), at => {
        (page.text_at("questions.{at}.kind"), page.text_at("questions.{at}.text"))
      })

      in_doubt = passages.filter(passage => {
        passage.split('\n').any(line => text.contains(line))
          and (passage != text or correction.is_withdrawal)
      })

      expect asked == in_doubt.map(passage => (kind, passage))
    }

    expect team.releasable().is_empty()
  })
}

type Regroupings = List<(Name, u8)> where it.size <= 4

test "only moving lines changes neither what's asked nor what's releasable" (
  first: u8,
  months: [Month; 2],
  answered_in: Name,
  regroupings: Regroupings,
) with scenarios {
  set_time_limit(2m)
  with_server(() => {
    team = matter_with_ann()
    dates = months.map(month => month.written())
    for name in Name.all {
      _ = team.submit(name.name, diff(grouping(first)), [], dates[Int(name)])
    }

    team.answer_all(answered_in.name)
    releasable = team.releasable()
    for (name, seed) in regroupings {
      expect team.submit(name.name, diff(grouping(seed)), [], dates[Int(name)]).status() == 200
      expect team.releasable() == releasable and team.questions().int_at("total") == 0
    }
  })
}

type Owner = bo | acme | zed

// Gives each of the patch's open passages an owner in turn.
fn Team.answer_for(self, patch: Str, owners: [Owner]) {
  page = @questions("patch={patch}")
  for at in 0..page.int_at("total") {
    answer = match (page.text_at("questions.{at}.kind") == "origin", owners[at / 2]) {
      (true, :acme) => bo_for_acme
      (true, _) => by_bo
      (false, :zed) => `{"type":"copied","owner":"Zed"}`
      (false, _) => original
    }

    expect @answer(patch, page.text_at("questions.{at}.id"), answer).status() == 200
  }
}

// There are few layouts, so that a history comes back to them.
fn any_layout(edit rng: random.Rng) -> Text {
  ["a b c", "c b a", "a|b c", "a b|c", "a|b|c"][rng.below(5)]
}

// All is answered at first, so only a disagreement can open a question.
test "however lines go on moving, what a disagreement opened stays open, and a client's patch held" (
  seed: u64,
) with scenarios {
  set_time_limit(2m)
  with_server(() => {
    team = matter_with_ann_and_bo()
    var rng = random.new(seed)
    for name in ["untouched", "base", "fix"] {
      team.put(name, any_layout(edit rng))
      team.answer_for(name, List.filled_by(3, _ => Owner.all[max(rng.below(5) - 2, 0)]))
    }

    was_held = not team.releasable().has("untouched")
    var opened = Set<Text>()
    for _ in 0..12 {
      team.put(Name.all[rng.below(2)].name, any_layout(edit rng))
      opened.extend(team.listed("answered=false").keys())
      expect not team.listed("answered=true").any((id, _) => opened.has(id))
      if was_held { expect not team.releasable().has("untouched") }
    }
  })
}

// Each of the four lines is first answered by itself: singly, or by a statement of its own.
test "however lines have moved, a statement's withdrawal reopens all that was made from its answers" (
  is_stated: [Bool; 4],
  regroupings: Regroupings,
  chosen: u8,
) with scenarios {
  set_time_limit(2m)
  with_server(() => {
    team = matter_with_ann()
    lines: List<Text> = ["a", "b", "c", "d"]
    var behind = Map<Text, Set<Text>>(), ids = List<Text>()  // the statements behind each passage
    for at, line in lines {
      _ = team.submit("one", diff([line]), [], april())
      if is_stated[at] or at == 3 {
        ids.push(team.state("one").text_at("id"))
        behind[line] = Set.of(ids.last_items(1))
      } else {
        team.answer_all("one")
        behind[line] = Set()
      }
    }

    var patches = [copy lines, copy lines]
    for name in Name.all { _ = team.submit(name.name, diff(lines), [], april()) }
    for (name, seed) in regroupings {
      for passage in grouping(seed).filter(it => not behind.has(it)) {
        sources =
          patches[Int(name)].filter(it => it.split('\n').any(line => passage.contains(line)))
        behind[passage] = Set.of(sources.flat_map(it => behind[it].keys()))
      }

      patches[Int(name)] = grouping(seed)
      _ = team.submit(name.name, diff(grouping(seed)), [], april())
      expect team.releasable() == ["base", "fix", "one"]
    }

    id = ids[chosen % ids.size]
    team.strike_out(id)
    _ = team.submit("all", diff(behind.keys()), [], april())
    page = team.questions("patch=all&limit=100")
    expect List.filled_by(page.int_at("total"), at => page.text_at("questions.{at}.text"))
      == behind.keys().filter(it => behind[it].has(id)).flat_map(it => List.filled(2, it))
    expect team.releasable().all(name => name == "one")
  })
}

// Returns the lines in any order, and divided into passages in any way.
fn scattered(letters: [Letter], seed: u8) -> List<Text> {
  var lines = letters.map(letter => "{letter.name}"), rng = random.new(u64(seed))
  rng.shuffle(edit lines)
  lines.chunks(1 + rng.below(3)).map(chunk => chunk.join("\n"))
}

type Letters = List<Letter> where 1 <= it.size <= 3
type Layouts = List<(u8, u8)> where it.size <= 3

test "however each file's lines are regrouped, none in an excepted file is called original" (
  files: [Letters; 2],
  first: (u8, u8),
  layouts: Layouts,
  is_asked: Bool,
) with scenarios {
  set_time_limit(2m)
  with_server(() => {
    team = matter_with_ann()
    for turn, (net_seed, vendor_seed) in [first] + layouts {
      vendor = scattered(files[1], vendor_seed)
      _ = team.submit("p", net_then_vendor(scattered(files[0], net_seed), vendor), [], april())
      if turn == 0 {
        _ = team.state("p", if is_asked { ask_about_vendor } else { vendor_is_zeds })
      }

      page = team.questions("answered=true")
      for at in 0..page.int_at("total") {
        if vendor.has(page.text_at("questions.{at}.text")) {
          expect page.json_at("questions.{at}.given.answer") != original
        }
      }
    }
  })
}

type Event = submit(Name, Month) | rewrite(Name, Month) | withdraw(Name) | answer_again(Name)
type Events = List<Event> where it.size <= 8

// A plain model of one answered text: the patches that have it, and all the dates that it has had.
data Timeline { holders: Map<Name, Month>, answered_in: Month, since_answered: List<Month> }

fn first_of(months: [Month]) -> Month { months.min_by(it => Int(it)) else panic("it has dates") }

fn Timeline.follow(edit self, team: Team, text: Str, event: Event) {
  match event {
    :submit(name, month) => {
      _ = team.submit(name.name, text, [], month.written())
      @holders[name] = month
      @since_answered.push(month)
    }
    :rewrite(name, month) => {
      _ = team.submit(name.name, diff(["other"]), [], month.written())
      _ = @holders.swap_remove(name)
    }
    :withdraw(name) => if @holders.swap_remove(name) is not none { team.withdraw(name.name) }
    :answer_again(name) => if @holders.get(name) is some(month) {
      team.answer_again(name.name)
      @answered_in = month
      @since_answered = @holders.values()
    }
  }
}

test "whatever becomes of its patches, text is checked on the earliest dates since its answer" (
  is_removal: Bool,
  months: [Month; 2],
  events: Events,
) with scenarios {
  set_time_limit(2m)
  with_server(() => {
    team = matter_with_ann()
    text: Text = if is_removal { "--- a/x\n+++ b/x\n@@ -1 +0,0 @@\n-a\n" } else { diff(["a\nb"]) }
    var model = Timeline { holders: Map(), answered_in: months[0], since_answered: [] }
    model.follow(team, text, :submit(:fix, months[0]))
    team.answer_all("fix")
    opening: List<Event> = [:submit(:base, months[1])]
    for event in opening + events {
      model.follow(team, text, event)
      for name, month in model.holders {
        (first, earliest) = (first_of(model.holders.values()), first_of(model.since_answered))
        is_acmes = [month, model.answered_in, first, earliest].has(:march)
        expect team.held_for_acme().has(name.name) == is_acmes
        expect team.releasable().has(name.name) != is_acmes

        is_shown = earliest != first and earliest != model.answered_in
        expect team.earliest(name.name) == if is_shown { some(earliest.written()) } else { none }
      }
    }
  })
}

// Another patch has one of the passages for a while, and then the lines are regrouped.
data Round { passage: u8, month: Month, seed: u8 }
type Rounds = List<Round> where it.size <= 4

test "each line takes a withdrawn patch's dates wherever it moves, and nothing is asked" (
  first: u8,
  rounds: Rounds,
) with scenarios {
  set_time_limit(2m)
  with_server(() => {
    team = matter_with_ann()
    var passages = grouping(first), earliest = Map<Text, Month>()
    _ = team.submit("fix", diff(passages), [], april())
    team.answer_all("fix")
    for round in rounds {
      shared = passages[round.passage % passages.size]
      _ = team.submit("other", diff([shared]), [], round.month.written())
      team.withdraw("other")
      for line in shared.split('\n') {
        earliest[line] = round.month.or_earlier(earliest.get(line) else round.month)
      }

      passages = grouping(round.seed)
      expect team.submit("fix", diff(passages), [], april()).status() == 200
      expect team.questions().int_at("total") == 0
      expect team.releasable().is_empty() == earliest.values().has(:march)
    }
  })
}

type Turn = date_in_march | regroup | answer | answer_alike

// `base` and `fix` start with the same lines, and the turns come in any order. Had nothing been
// regrouped, March's dates on either would hold both.
test "however lines are regrouped, and whenever their dates and answers come, they're held" (
  seed: u64,
) with scenarios {
  set_time_limit(2m)
  with_server(() => {
    team = matter_with_ann_and_bo()
    var rng = random.new(seed)
    first = any_layout(edit rng)
    var layouts = [copy first, copy first], dates = [august_1(), august_1()]
    for name in Name.all { team.put(name.name, first) }

    var turns = Turn.all + List.filled(3, Turn.regroup)
    rng.shuffle(edit turns)
    for turn in turns {
      at = rng.below(2)
      match turn {
        :date_in_march => dates[at] = march_1()
        :regroup => layouts[at] = any_layout(edit rng)
        :answer => team.answer_all(Name.all[at].name)
        :answer_alike => {
          team.put("other", any_layout(edit rng))
          team.answer_all("other")
          team.withdraw("other")
        }
      }

      team.put(Name.all[at].name, layouts[at], dates[at])
    }

    for name in Name.all { team.answer_all(name.name) }
    expect team.held_for_acme() == ["base", "fix"]

    // Each line is held by itself too, wherever it has got to.
    at = if dates[0] == august_1() { 0 } else { 1 }
    for passage in layouts[at].split('|') {
      team.put("part", passage)
      expect team.held_for_acme().has("part")
      team.withdraw("part")
    }
  })
}

type Letter = a | b | c
type Effect = remove(Letter) | remove_blank | rename(Letter, Letter) | add(Letter)
type Effects = List<Effect> where 1 <= it.size <= 4
type Alteration = keep | gain(Effect) | lose | replace(Effect)

fn altered(effects: [Effect], alteration: Alteration) -> List<Effect> {
  var result = copy effects
  match alteration {
    :keep => {}
    :gain(effect) => result.push(effect)
    :lose => if result.size > 1 { _ = result.pop() }
    :replace(effect) => result[0] = effect
  }

  result
}

fn Effect.text(self, file: Str = "main.c") -> Text {
  hunk = match self {
    :rename(from, to) => return rename("{from.name}.c", "{to.name}.h")
    :remove(line) => removal([line.name], file)
    :remove_blank => removal([""], file)
    :add(line) => diff([line.name], file)
  }

  "diff --git a/{file} b/{file}\n{hunk}"
}

// Returns a patch with these effects in any order, and with any message, file and blank lines.
fn laid_out(effects: [Effect], seed: u8) -> Text {
  var parts = effects.map(effect => effect.text("{seed}.c")), rng = random.new(u64(seed))
  if rng.below(2) == 0 { parts.push("diff --git a/main.c b/main.c\n" + diff([" "])) }
  rng.shuffle(edit parts)
  "Subject: {seed}\n\n" + parts.join("")
}

test "removals and renames are asked about, and again just if the patch's effects are altered" (
  effects: Effects,
  alteration: Alteration,
  seeds: [u8; 2],
) with scenarios {
  set_time_limit(2m)
  with_server(() => {
    team = matter_with_ann()
    _ = team.submit("fix", laid_out(effects, seeds[0]), [], april())
    expect team.open_kinds().count(it => it == "change")
      == Int(effects.any(it => it is not :add(_)))
    team.answer_all("fix")

    revised = altered(effects, alteration)
    differs = revised.map(it => it.text()).sorted() != effects.map(it => it.text()).sorted()
    is_due = differs and revised.any(it => it is not :add(_))
    expect team.submit("fix", laid_out(revised, seeds[1]), [], april()).status() == 200
    expect team.open_kinds().count(it => it == "change") == Int(is_due)
    expect team.releasable().is_empty() != team.open_kinds().is_empty()
  })
}

// A patch's passage, whether it has a term in each of the other places, and how it's laid out.
data Draft { letters: Letters, adds_term: Bool, removes_term: Bool, escapes_term: Bool, seed: u8 }

fn Draft.text(self) -> Text {
  var passages = scattered(@letters, @seed)
  if @adds_term { passages.push("falcon();") }
  subject = if @escapes_term { "Subject: =?UTF-8?q?=46alcon?=\n\n" } else { "" }
  removed: Text = if @removes_term { removal(["old_falcon();"]) } else { "" }
  "{subject}{diff(passages)}{removed}"
}

type Act =
  | submit(Name, Draft, Month)
  | redate(Name, Month)
  | share(from: Name, to: Name, month: Month)
  | withdraw(Name)
  | answer(Name)
  | state(Name)
  | withdraw_answer(u8)
  | withdraw_statement
  | toggle_term

type Acts = List<Act> where it.size <= 6

// What has been entered in a matter, as far as that decides which questions are raised.
data Entered { texts: Map<Name, Text> = Map(), term: Text? = none, statements: List<Text> = [] }

fn Entered.submit(edit self, team: Team, name: Name, text: Text, month: Month) {
  status = team.submit(name.name, text, [], month.written()).status()
  expect status == if @texts.has(name) { 200 } else { 201 }
  @texts[name] = text
}

fn Entered.act(edit self, team: Team, act: Act) {
  match act {
    :submit(name, draft, month) => @submit(team, name, draft.text(), month)
    :redate(name, month) => @submit(team, name, @texts.get(name) else return, month)
    :share(from, to, month) => @submit(team, to, @texts.get(from) else return, month)
    :withdraw(name) => if @texts.swap_remove(name) is not none { team.withdraw(name.name) }
    :answer(name) => if @texts.has(name) { team.answer_all(name.name) }
    :state(name) => if @texts.has(name) { @statements.push(team.state(name.name).text_at("id")) }
    :withdraw_answer(n) => {
      ids = team.listed("answered=true").keys()
      if ids.is_empty() { return }
      expect team.counsel.delete("{team.path}/answers/{ids[n % ids.size]}").status() == 204
    }
    :withdraw_statement => if @statements.pop() is some(id) { team.strike_out(id) }
    :toggle_term => match @term.take() {
      some(id) => expect team.counsel.delete("{team.path}/terms/{id}").status() == 204
      none => @term = team.list_term("Falcon").text_at("id")
    }
  }
}

// Returns the ids of the questions that the text raises, in order and once each.
fn Entered.raised_by(self, text: Str) -> List<Text> {
  patterns: List<Pattern> = if @term is none { [] } else { [Pattern("Falcon")] }
  Set.of(questions.raised_by(patch_text.parse(text), patterns).map(it => it.id)).keys()
}

data ShownQuestion is json.Json { id: Text, given: json.RawJson? = none }

// Returns the answer that's shown for each question in a list, by the question's id.
fn Team.listed(self, query: Str) -> Map<Text, Text?> {
  page = @questions("{query}&limit=100")
  expect page.status() == 200
  shown = json.decode<List<ShownQuestion>>(page.json_at("questions"))
  by_id = Map.of(shown, it => (it.id, it.given.map(given => json.encode(given))))
  expect by_id.size == shown.size and page.int_at("total") == shown.size
  by_id
}

test "after any history, a patch lists just its questions, with the answers that the matter shows" (
  draft: Draft,
  months: [Month; 2],
  acts: Acts,
) with scenarios {
  set_time_limit(2m)
  with_server(() => {
    team = matter_with_ann()
    var entered = Entered {}
    opening: List<Act> = [
      :toggle_term,
      :submit(:fix, draft, months[0]),
      :answer(:fix),
      :share(from: :fix, to: :base, month: months[1]),
    ]
    for act in opening { entered.act(team, act) }
    for act in acts + [Act.withdraw(:base)] {
      entered.act(team, act)
      wholes = [false, true].map(is_answered => team.listed("answered={is_answered}"))
      for name, text in entered.texts {
        raised = entered.raised_by(text)
        expect raised.all(id => wholes[0].has(id) != wholes[1].has(id))
        for is_answered in [false, true] {
          whole = wholes[Int(is_answered)]
          own = team.listed("patch={name.name}&answered={is_answered}")
          expect own.keys() == raised.filter(id => whole.has(id))
          expect own.all((id, given) => given == whole[id] and (given is not none) == is_answered)
        }
      }
    }
  })
}

// The access test can't replay an answer as another customer, so this does.
test "an outsider can't answer, and answers don't cross from one matter to another" with scenarios {
  with_server(() => {
    (ours, theirs) = (open_matter("cora"), open_matter("dana"))
    _ = ours.submit("fix", diff(["a"]))
    _ = theirs.submit("fix", diff(["a"]))
    id = ours.questions().text_at("questions.0.id")
    expect Team { ..ours, engineer: theirs.engineer }.answer("fix", id, by_ann).status() == 404
    expect Team { ..ours, engineer: ours.counsel }.answer("fix", id, by_ann).status() == 403

    theirs.answer_all("fix")
    expect ours.questions().int_at("total") == 2
  })
}

// Nor can it replay joining a team.
test "an invitation is only for its own matter, and whoever is dismissed can't answer"
    with scenarios {
  with_server(() => {
    (ours, theirs) = (open_matter("cora"), open_matter("dana"))
    expect theirs.engineer.post("{ours.path}/team", theirs.invite("counsel")).status() == 404

    _ = ours.submit("fix", diff(["a"]))
    id = ours.questions().text_at("questions.0.id")
    expect ours.counsel.delete(ours.seat(1)).status() == 204
    expect ours.answer("fix", id, by_ann).status() == 404
  })
}

// The outsiders have a matter of their own with the same names and text, so nothing that's shared
// between matters, such as an answer or a refused duplicate, goes unnoticed.
test "nothing that an outsider is sent depends on what a matter holds" with scenarios {
  set_time_limit(5m)
  two_worlds.run(with_server, worlds => {
    (ours, theirs) = (open_matter("cora"), open_matter("dana"))
    version = theirs.submit("fix", diff(["falcon"])).text_at("version")
    id = theirs.questions().text_at("questions.0.id")
    permission = ours.permit("Acme").text_at("id")
    outsiders = [theirs.counsel, theirs.engineer, anonymous()]
    _ = worlds.secretly(owner: ours.engineer, outsiders: outsiders, () => {
      _ = ours.counsel.put("{ours.path}/consultants/Ann", acme_in_march)
      _ = ours.list_term("Falcon")
      _ = ours.counsel.delete("{ours.path}/permissions/{permission}")
      _ = ours.submit("base", diff(["base"]))
      _ = ours.submit("fix", diff(["falcon"]), ["base"])
      _ = ours.state("fix", origin: by_bo)
      ours.answer("fix", id, for_acme)
    })

    _ = theirs.list_term("Falcon")
    _ = theirs.submit("next", diff(["next"]), ["base"])
    _ = Team { ..ours, engineer: theirs.engineer }.answer("fix", id, by_ann)
    _ = Team { ..ours, engineer: theirs.engineer }.send_statement("fix", wording(version))
    _ = theirs.state("fix")
    _ = theirs.answer("fix", id, by_ann)
    _ = theirs.counsel.put("{theirs.path}/consultants/Bo", acme_in_march)
    for path in [ours.path, theirs.path] {
      for name in ["Ann", "Bo"] { _ = theirs.counsel.delete("{path}/consultants/{name}") }
      _ = theirs.counsel.delete("{path}/permissions/{permission}")
    }
  })
}

// Creates one customer for the tests below, which find each route by themselves.
fn set_up_customer(name: Str) -> Customer {
  team = open_matter(name)
  Team { counsel, engineer, path } = team
  (spare, leaver) = (log_in(name), sign_up("{name}-leaver"))
  _ = leaver.post("{path}/team", team.invite("counsel"))

  // The access test copies this dismissal. Without it, it would try one on the leaver.
  _ = sign_up("{name}-temp").post("{path}/team", team.invite("engineer"))
  _ = counsel.delete(team.seat(3))

  _ = counsel.put("{path}/consultants/{name}", acme_in_march)
  _ = team.list_term("{name} base")
  version = team.submit("{name}-base", diff(["{name} base"])).text_at("version")
  _ = team.permit("{name}'s client", :versions([version]))
  _ = team.permit("{name}'s client", :written(march()))
  _ = team.submit("{name}-tests", diff(["{name} tests"]))
  _ = team.submit("{name}-fix", diff(["{name} base fix"]), ["{name}-base", "{name}-tests"])
  team.answer_all("{name}-base")
  page = team.questions("patch={name}-fix")
  (origin, copying, term) =
    (page.text_at("questions.0.id"), page.text_at("questions.1.id"), page.text_at("questions.2.id"))
  _ = team.answer("{name}-fix", origin, `{"type":"unknown"}`)
  _ = counsel.delete("{path}/answers/{origin}")
  _ = team.answer("{name}-fix", origin, `{"type":"for_client","authors":["Ann"],"client":"Acme"}`)
  _ = team.answer("{name}-fix", copying, `{"type":"copied","owner":"Initech"}`)
  _ = team.answer("{name}-fix", term, `{"type":"confidential"}`)
  more = `"except":[{"file":"main.c","copying":"ask"},{"lines":{"from":4,"to":4},"origin":"ask"}]`
  _ = team.state("{name}-fix", "{more},\"keep\":[\"{origin}\"],\"note\":\"{name}'s note\"")
  _ = team.state("{name}-tests")
  Customer {
    people: [counsel, engineer],
    refused: [
      (
        engineer,
        "POST PUT DELETE /matters/:matter/* except /matters/:matter/patches/* /matters/:matter/answers/* /matters/:matter/statements/* /matters/:matter/team",
      ),
      (counsel, "POST PUT DELETE /matters/:matter/patches/*"),
    ],
    leavers: [
      (spare, spare.new_request("POST", "/logout", "")),
      (leaver, counsel.new_request("DELETE", team.seat(2), "")),
    ],
  }
}

test "each route keeps customers apart" with scenarios {
  set_time_limit(5m)

  // An invitation works for whoever has its code.
  access_test.run(with_server, set_up_customer, [
    :shared_input("POST /matters/:matter/team", "code"),
  ])
}

test "no sequence of requests breaks a rule" (seed: request_search.Seed) with scenarios {
  set_time_limit(5m)
  request_search.run(with_server, seed, set_up_customer)
}
