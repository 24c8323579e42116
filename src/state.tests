// These tests break each rule in `State.rules` on purpose. The routes never do, so nothing else
// would notice if a rule were weakened or removed.
import ./facts { Wording }
import ./samples { march, party }

// Returns whether the rules let `user_id` make this edit, starting from a State with one matter,
// "m", in which Cora is counsel, Ed is an engineer and one invitation is open.
fn is_allowed(user_id: Str, make_edit: fn(edit State)) -> Bool {
  var before = State {}
  team = Map<Text, Role>.of_pairs([("cora", :counsel), ("ed", :engineer)])
  before.matters.insert("m", Matter { project: "curl", opened_by: "cora", team })
  invite(edit before, "code")
  add_answer(edit before, "old")
  add_statement(edit before, "old")
  add_withdrawal(edit before, "old", "ed")
  var after = copy before, tx = saved_state.fake_tx(user_id, Moment.epoch())
  make_edit(edit after)
  saved_state.run_rules(before, after, edit tx)
  tx.broken_rule is none
}

fn invite(edit state: State, code_hash: Str) {
  now = Moment.epoch()
  state.invite("m", code_hash, Invitation { role: :engineer, expires: now + 1h }, now)
}

fn add_answer(edit state: State, question: Str) {
  answered = Answered {
    answer: :original,
    note: "",
    written: march(),
    by: "ed",
    at: Moment.epoch(),
  }

  state.answers.put(("m", question), Private("m", answered))
}

fn seat(edit state: State, member: Str, role: Role) {
  _ = state.matters.update("m", matter => { matter.team[member] = role })
}

test "someone can join only by using up an invitation, in its role" {
  tx = saved_state.fake_tx("flo", Moment.epoch())
  expect is_allowed("flo", state => { _ = state.join("m", "code", tx) })
  expect not is_allowed("flo", state => seat(edit state, "flo", :engineer))
  expect not is_allowed("flo", state => {
    _ = state.join("m", "code", tx)
    seat(edit state, "flo", :counsel)
  })
}

test "only counsel changes a matter" {
  user = each("cora", "ed", "stranger")
  expect is_allowed(user, state => state.matters.remove("m")) == (user == "cora")
}

test "a matter keeps one counsel" {
  expect not is_allowed("cora", state => state.dismiss("m", "cora"))
  expect not is_allowed("cora", state => seat(edit state, "cora", :engineer))
  expect is_allowed("cora", state => {
    seat(edit state, "ed", :counsel)
    state.dismiss("m", "cora")
  })
}

test "a team has at most 200 people" {
  size = each(200, 201)
  allowed = is_allowed("cora", state => for i in 3..size { invite(edit state, "{i}") })
  expect allowed == (size == 200)
}

test "a member has opened at most 100 matters" {
  count = each(100, 101)
  team = Map<Text, Role>.of_pairs([("cora", :counsel)])
  matter = Matter { project: "git", opened_by: "cora", team }
  allowed = is_allowed("cora", state => for i in 1..count { state.matters.insert("{i}", matter) })
  expect allowed == (count == 100)
}

fn add_patch(edit state: State, owner: Str) {
  patch = Patch { text: "", version: "", line_count: 0, written: march(), depends_on: [] }
  state.patches.put(("m", "fix"), Private(owner, patch))
}

test "only a matter's engineers change its patches" {
  user = each("cora", "ed", "stranger")
  expect is_allowed(user, state => add_patch(edit state, "m")) == (user == "ed")
  expect not is_allowed(user, state => add_patch(edit state, "another matter"))
}

test "only a matter's engineers change what's remembered of its revisions" {
  user = each("cora", "ed", "stranger")
  carry = Private("m", Carry { sources: [], targets: [] })
  expect is_allowed(user, state => state.carries.put(("m", "id"), carry)) == (user == "ed")
  dispute = Private("m", Dispute {})
  expect is_allowed(user, state => state.disputes.put(("m", "id"), dispute)) == (user == "ed")
  dates = Private("m", WaitingDates { dates: Map() })
  expect is_allowed(user, state => state.waiting_dates.put(("m", "id"), dates)) == (user == "ed")
}

type Record = consultant | permission | term

fn add_record(edit state: State, record: Record, name: Str) {
  match record {
    :consultant => {
      state.consultants.put(("m", name), Private("m", Consultant {
        name: party("Ann"),
        contracts: [],
      }))
    }
    :permission => {
      permission = Permission {
        party: party("Acme"),
        covers: :everything,
        note: "",
        by: "",
        at: Moment.epoch(),
      }

      state.permissions.put(("m", name), Private("m", permission))
    }
    :term => state.terms.put(("m", name), Private("m", ListedTerm { term: "falcon" }))
  }
}

test "only a matter's counsel changes its contracts, permissions and terms" {
  (user, record) = (each("cora", "ed", "stranger"), each(Record.all))
  expect is_allowed(user, state => add_record(edit state, record, "x")) == (user == "cora")
}

test "a matter has at most 500 of each record" {
  (count, record) = (each(500, 501), each(Record.all))
  allowed = is_allowed("cora", state => for i in 0..count { add_record(edit state, record, "{i}") })
  expect allowed == (count == 500)
}

test "only a matter's engineers answer, and only its team withdraws an answer" {
  user = each("cora", "ed", "stranger")
  expect is_allowed(user, state => add_answer(edit state, "new")) == (user == "ed")
  expect is_allowed(user, state => state.answers.remove(("m", "old"))) == (user != "stranger")
}

fn add_statement(edit state: State, id: Str, patch: Str = "fix") {
  wording = Wording { version: "", origin: :nothing(:ask), copying: :nothing(:ask) }
  statement = Statement { wording, patch, written: march(), by: "ed", at: Moment.epoch() }
  state.statements.put(("m", id), Private("m", statement))
}

test "only a matter's engineers make a statement, and nobody alters one" {
  user = each("cora", "ed", "stranger")
  expect is_allowed(user, state => add_statement(edit state, "new")) == (user == "ed")
  expect not is_allowed(user, state => add_statement(edit state, "old", "another patch"))
  expect not is_allowed(user, state => state.statements.remove(("m", "old")))
}

test "a matter has at most 2,000 statements" {
  count = each(2_000, 2_001)
  allowed = is_allowed("ed", state => for i in 1..count { add_statement(edit state, "{i}") })
  expect allowed == (count == 2_000)
}

fn add_withdrawal(edit state: State, id: Str, by: Str, owner: Str = "m") {
  state.withdrawals.put(("m", id), Private(owner, Withdrawal { by, at: Moment.epoch() }))
}

test "only a matter's team withdraws a statement, and nobody undoes that" {
  user = each("cora", "ed", "stranger")
  expect is_allowed(user, state => add_withdrawal(edit state, "new", user)) == (user != "stranger")
  expect not is_allowed(user, state => add_withdrawal(edit state, "new", user, "another matter"))
  expect not is_allowed(user, state => add_withdrawal(edit state, "old", "someone else"))
  expect not is_allowed(user, state => state.withdrawals.remove(("m", "old")))
}
