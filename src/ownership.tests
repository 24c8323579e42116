import ./facts { ClientWork, OwnWork, Source }
import ./samples { date, march, party, period }

fn ann_and_bo() -> Map<Text, Consultant> {
  contracts: List<Contract> = [
    Contract { client: party("Globex"), from: date("2026-06-01") },
    Contract { client: party("Acme"), from: date("2026-03-01"), to: date("2026-03-31") },
  ]
  Map<Text, Consultant>.of_pairs([
    ("ann", Consultant { name: party("Ann"), contracts }),
    ("bo", Consultant { name: party("Bo"), contracts: [] }),
  ])
}

fn owners(answer: Answer, written: Period) -> List<(Text, Basis)> {
  stakes(answer, [written], ann_and_bo()).map(stake => (stake.party.name, stake.basis))
}

fn by(names: [Str]) -> Answer {
  :own_time(OwnWork { authors: names.map(name => party(name)) })
}

test "one day in common with a contract is enough" {
  written = each(
    period("2026-02-01", "2026-03-01"),
    period("2026-03-31", "2026-04-30"),
    period("2026-01-01", "2026-05-01"),
  )
  expect owners(by(["ANN"]), written) == [("Acme", :contract)]
}

test "work beside a contract is free" {
  written = each(period("2026-02-01", "2026-02-28"), period("2026-04-01", "2026-05-31"))
  expect owners(by(["Ann"]), written).is_empty()
}

test "a contract with no end runs forever" {
  expect owners(by(["Ann"]), period("9999-12-31", "9999-12-31")) == [("Globex", :contract)]
}

test "each author's own contracts count, and an unlisted author has a say" {
  expect owners(by(["Bo"]), march()).is_empty()
  expect owners(by(["Bo", "Ann", "Anne"]), march())
    == [("Acme", :contract), ("Anne", :unlisted_author)]
}

test "a named client or source has a say, beside any contract" {
  work = ClientWork { authors: [party("Ann")], client: party("Initech") }
  expect owners(:for_client(work), march()) == [("Initech", :for_client), ("Acme", :contract)]
  expect owners(:copied(Source { owner: party("Initech") }), march()) == [("Initech", :copied)]
}

test "a stake dates from the first of the periods that give its party a say" {
  periods = [period("2026-06-10", "2026-06-11"), period("2026-01-05", "2026-01-06"), march()]
  work = ClientWork { authors: [party("Ann"), party("Cy")], client: party("Initech") }
  expect stakes(:for_client(work), periods, ann_and_bo()).map(it => (it.party.name, it.since)) == [
    ("Initech", some(date("2026-01-05"))),
    ("Globex", some(date("2026-06-10"))),
    ("Acme", some(date("2026-03-01"))),
    ("Cy", some(date("2026-01-05"))),
  ]
  expect stakes(:copied(Source { owner: party("Acme") }), periods, ann_and_bo())[0].since is none
}

test "a permission for some versions covers no other" {
  some_versions = Permission {
    party: party("Acme"),
    covers: :versions(["v1"]),
    note: "",
    by: "",
    at: Moment.epoch(),
  }

  permissions = [
    some_versions,
    Permission { ..some_versions, party: party("Globex"), covers: :everything },
  ]
  expect permitting("v1", march(), permissions).outright.keys() == ["acme", "globex"]
  expect permitting("v2", march(), permissions).outright.keys() == ["globex"]
}
