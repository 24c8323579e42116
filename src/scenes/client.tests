// What the scenes in this folder share. They run the real server on a simulated network, disk and
// clock, and call it through these.
import json
import server/scenarios { Reply, TestClient, anonymous, as_user }
import ../facts { Period, Scope }
import ../main
import ../samples { diff, march, net_and_vendor, period }

// ---- The server, and a matter's team ----

pub fn with_server(scenario: fn()) { scenarios.run(main.main, scenario) }

pub fn sign_up(name: Str) -> TestClient {
  as_user(name).with_login(anonymous().post("/join", "name={name}&password={name}+password", :form))
}

pub fn log_in(name: Str) -> TestClient {
  as_user(name)
    .with_login(anonymous().post("/login", "name={name}&password={name}+password", :form))
}

// A matter's two people, and its path.
pub data Team { counsel: TestClient, engineer: TestClient, path: Text }

pub fn open_matter(name: Str) -> Team {
  (counsel, engineer) = (sign_up(name), sign_up("{name}-engineer"))
  project = json.object().put("project", "{name}'s project").finish()
  path = "/matters/{counsel.post("/matters", project).text_at("id")}"
  team = Team { counsel, engineer, path }
  expect engineer.post("{path}/team", team.invite("engineer")).status() == 201
  team
}

// Returns the body that joins the team.
pub fn Team.invite(self, role: Str) -> Text {
  @counsel.post("{@path}/invitations", json.object().put("role", role).finish()).body
}

// Returns the path of the nth person to have joined.
pub fn Team.seat(self, n: Int) -> Text {
  "{@path}/team/{@counsel.get(@path).text_at("team.{n}.id")}"
}

// ---- Dates ----

pub fn on(date: Str) -> Period { period(date, date) }

pub fn march_1() -> Period { on("2026-03-01") }

pub fn april() -> Period { period("2026-04-01", "2026-04-30") }

pub fn may_1() -> Period { on("2026-05-01") }

pub fn august_1() -> Period { on("2026-08-01") }

// ---- Counsel's records ----

pub const acme_in_march = `{"contracts":[{"client":"Acme","from":"2026-03-01","to":"2026-03-31"}]}`

pub fn Team.list_term(self, term: Str) -> Reply {
  @counsel.post("{@path}/terms", json.object().put("term", term).finish())
}

pub fn Team.permit(self, party: Str, covers: Scope = :everything) -> Reply {
  @counsel.post(
    "{@path}/permissions",
    json.object().put("party", party).put("covers", covers).finish(),
  )
}

// ---- Patches ----

pub fn Team.submit(
  self,
  name: Str,
  text: Str,
  depends_on: [Text] = [],
  written: Period = march(),
) -> Reply {
  body = json.object().put("text", text).put("written", written).put("depends_on", depends_on)
  @engineer.put("{@path}/patches/{name}", body.finish())
}

// Submits or revises a patch. "a b|c" stands for the lines a and b, a blank line, and c.
pub fn Team.put(self, name: Str, layout: Str, written: Period = august_1()) {
  text = diff([layout.replace(" ", "\n").replace("|", "\n\n")])
  expect @submit(name, text, [], written).status() is 200 | 201
}

pub fn Team.version(self, patch: Str) -> Text {
  @counsel.get("{@path}/patches/{patch}").text_at("version")
}

pub fn Team.withdraw(self, name: Str) {
  expect @engineer.delete("{@path}/patches/{name}").status() == 204
}

pub fn net_then_vendor(net: [Text], vendor: [Text]) -> Text {
  diff(net, "net.c") + diff(vendor, "vendor/z.c")
}

// ---- Questions ----

pub fn Team.questions(self, query: Str = "") -> Reply { @engineer.get("{@path}/questions?{query}") }

pub data ShownQuestion is json.Json {
  id: Text,
  kind: Text,
  line: Int,
  text: Text,
  given: json.RawJson? = none,
}

// Returns a whole list of questions, which by default is the matter's open ones.
pub fn Team.listed(self, query: Str = "answered=false") -> List<ShownQuestion> {
  page = @questions("{query}&limit=100")
  expect page.status() == 200
  shown = json.decode<List<ShownQuestion>>(page.json_at("questions")) catch e { panic("{e}") }
  expect Set.of(shown.map(it => it.id)).size == shown.size and page.int_at("total") == shown.size
  shown
}

pub fn Team.open_kinds(self) -> List<Text> { @listed().map(it => it.kind) }

// Returns the patch's open questions, each as its kind and its line.
pub fn Team.left_open(self, patch: Str) -> List<Text> {
  @listed("patch={patch}").map(it => "{it.kind} {it.line}")
}

// Returns the ids of the patch's answered questions about origin.
pub fn Team.origins(self, patch: Str) -> List<Text> {
  @listed("patch={patch}&answered=true").filter(it => it.kind == "origin").map(it => it.id)
}

pub data ShownDates is json.Json { earliest: Period? = none }

// Returns what the answer to the patch's nth question shows as `earliest`.
pub fn Team.earliest(self, patch: Str, n: Int = 0) -> Period? {
  given = @questions("patch={patch}&answered=true").json_at("questions.{n}.given")
  json.decode<ShownDates>(given).earliest
}

pub data ShownStatement is json.Json { statement: Text? = none }

// Returns the statement that each of the patch's answers shows, or "" if it shows none.
pub fn Team.stated_by(self, patch: Str) -> List<Text> {
  page = @questions("patch={patch}&answered=true")
  List.filled_by(page.int_at("total"), at => {
    json.decode<ShownStatement>(page.json_at("questions.{at}.given")).statement else ""
  })
}

// ---- Answers ----

pub const by_ann = `{"type":"own_time","authors":["Ann"]}`

pub const by_bo = `{"type":"own_time","authors":["Bo"]}`

pub const for_acme = `{"type":"for_client","authors":["Ann"],"client":"Acme"}`

pub const bo_for_acme = `{"type":"for_client","authors":["Bo"],"client":"Acme"}`

pub const original = `{"type":"original"}`

// Sends one request with these pairs of a question's id and its answer.
pub fn Team.answer_together(self, patch: Str, answers: [(Text, Text)]) -> Reply {
  given = answers.map(((question, answer)) => "\{\"question\":\"{question}\",\"answer\":{answer}}")
  @engineer.post("{@path}/patches/{patch}/answers", "\{\"answers\":[{given.join(",")}]}")
}

pub fn Team.answer(self, patch: Str, question: Str, answer: Str) -> Reply {
  @answer_together(patch, [(question, answer)])
}

// Answers each of the patch's open questions, by its place in their list and its kind.
pub fn Team.answer_each(self, patch: Str, choose: fn(Int, Str) -> Text) {
  for at, question in @listed("patch={patch}") {
    expect @answer(patch, question.id, choose(at, question.kind)).status() == 200
  }
}

pub fn Team.answer_all(self, patch: Str, origin: Str = by_ann, term: Str = `{"type":"harmless"}`) {
  @answer_each(patch, (_, kind) => match kind {
    "copying" => original
    "term" => term
    else => origin
  })
}

// Answers the patch's first question again, as Ann's.
pub fn Team.answer_again(self, patch: Str) {
  id = @questions("patch={patch}&answered=true").text_at("questions.0.id")
  expect @answer(patch, id, by_ann).status() == 200
}

// Submits a patch of one line, which by default is its name, and answers its origin and copying.
pub fn Team.add_work(
  self,
  name: Str,
  written: Period = may_1(),
  origin: Str = by_ann,
  copying: Str = original,
  depends_on: [Text] = [],
  line: Str? = none,
) {
  expect @submit(name, diff([line else name]), depends_on, written).status() == 201
  page = @questions("patch={name}")
  for index, answer in [origin, copying] {
    expect @answer(name, page.text_at("questions.{index}.id"), answer).status() == 200
  }
}

// ---- Statements ----

pub const vendor_is_zeds = `"except":[{"file":"vendor/","copying":{"type":"copied","owner":"Zed"}}]`
pub const ask_about_vendor = `"except":[{"file":"vendor/","copying":"ask"}]`

// Returns a statement that the patch is original, with any `more` members.
pub fn wording(version: Str, more: Str = "", origin: Str = by_ann) -> Text {
  rest = if more.is_empty() { "" } else { ",{more}" }
  "\{\"version\":\"{version}\",\"origin\":{origin},\"copying\":{original}{rest}}"
}

pub fn Team.send_statement(self, patch: Str, body: Str) -> Reply {
  @engineer.post("{@path}/patches/{patch}/statements", body)
}

// Makes a statement on the patch's current version.
pub fn Team.state(self, patch: Str, more: Str = "", origin: Str = by_ann) -> Reply {
  @send_statement(patch, wording(@version(patch), more, origin))
}

// Returns how many questions a statement answered, and how many it left.
pub fn counts(reply: Reply) -> (Int, Int) {
  expect reply.status() == 201
  (reply.int_at("answered"), reply.int_at("open_questions"))
}

pub fn Team.statements(self, query: Str = "") -> Reply {
  @counsel.get("{@path}/statements?{query}")
}

pub fn Team.strike_out(self, statement: Str) {
  expect @counsel.delete("{@path}/statements/{statement}").status() == 204
}

// ---- The report ----

pub fn Team.report(self) -> Reply { @engineer.get("{@path}/report") }

pub fn Team.releasable(self) -> List<Text> {
  reply = @report()
  List.filled_by(reply.int_at("releasable.size"), at => reply.text_at("releasable.{at}.name"))
}

// Returns the patches that need Acme's permission, and have no open question.
pub fn Team.held_for_acme(self) -> List<Text> {
  reply = @report()
  List
    .filled_by(reply.int_at("held.size"), at => "held.{at}")
    .filter(held => reply.int_at("{held}.open_questions") == 0)
    .filter(held => reply.json_at("{held}.needs_permission").contains(`"party":"Acme"`))
    .map(held => reply.text_at("{held}.name"))
}

// Returns each permission that the report asks for, as in "fix: Acme, contract".
pub fn Team.owed(self) -> List<Text> {
  reply = @report()
  var owed = List<Text>()
  for at in 0..reply.int_at("held.size") {
    name = reply.text_at("held.{at}.name")
    for n in 0..reply.int_at("held.{at}.needs_permission.size") {
      need = "held.{at}.needs_permission.{n}"
      owed.push("{name}: {reply.text_at("{need}.party")}, {reply.text_at("{need}.basis")}")
    }
  }

  owed
}

// ---- Matters to start from ----

// A matter in which Ann was under contract to Acme in March.
pub fn matter_with_ann() -> Team {
  team = open_matter("cora")
  expect team.counsel.put("{team.path}/consultants/Ann", acme_in_march).status() == 200
  team
}

// A matter in which Ann was under contract to Acme for the first half of 2026, and Bo never was.
pub fn matter_with_ann_and_bo() -> Team {
  team = open_matter("cora")
  half_year = `{"contracts":[{"client":"Acme","from":"2026-01-01","to":"2026-06-30"}]}`
  expect team.counsel.put("{team.path}/consultants/Ann", half_year).status() == 200
  expect team.counsel.put("{team.path}/consultants/Bo", `{"contracts":[]}`).status() == 200
  team
}

// A matter with one term, in which Ann has no contracts.
pub fn matter_with_term(term: Str) -> Team {
  team = open_matter("cora")
  expect team.counsel.put("{team.path}/consultants/Ann", `{"contracts":[]}`).status() == 200
  expect team.list_term(term).status() == 201
  team
}

// A matter with the patch `p`, which raises seven questions.
pub fn matter_with_p(written: Period = august_1()) -> Team {
  team = matter_with_ann_and_bo()
  expect team.submit("p", net_and_vendor, [], written).status() == 201
  team
}
