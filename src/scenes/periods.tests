// Permissions for a period.
import server/scenarios { kill, start }
import ../facts { Period }
import ../samples { diff, march, period }
import ./client { Team, by_ann, for_acme, march_1, matter_with_ann_and_bo, may_1, on, with_server }

fn in_2026(from: Str, to: Str) -> Period { period("2026-{from}", "2026-{to}") }

const april_and_may = `{"written":{"from":"2026-04-01","to":"2026-05-31"}}`

fn letter(covers: Str = april_and_may) -> Text { "\{\"party\":\"Acme\",\"covers\":{covers}}" }

// Records Acme's permission for April and May, and returns its path.
fn Team.record_letter(self) -> Text {
  reply = @counsel.post("{@path}/permissions", letter())
  expect reply.status() == 201
  "{@path}/permissions/{reply.text_at("id")}"
}

fn matter_with_letter() -> Team {
  team = matter_with_ann_and_bo()
  _ = team.record_letter()
  team
}

test "a permission for a period clears a patch that fills it, until it's revoked" with scenarios {
  with_server(() => {
    team = matter_with_ann_and_bo()
    team.add_work("p", in_2026("04-01", "05-31"))
    expect team.held_for_acme() == ["p"]
    recorded = team.record_letter()
    expect team.releasable() == ["p"]

    kill()
    start([])
    expect team.releasable() == ["p"]
    listed = team.engineer.get("{team.path}/permissions")
    expect listed.json_at("permissions.0.covers") == april_and_may

    expect team.engineer.delete(recorded).status() == 403
    expect team.counsel.delete(recorded).status() == 204
    expect team.held_for_acme() == ["p"]
  })
}

test "a period serves later patches, but none that runs a day outside it" with scenarios {
  with_server(() => {
    team = matter_with_letter()
    team.add_work("a", in_2026("03-31", "04-02"))
    team.add_work("b", in_2026("05-31", "06-01"))
    team.add_work("c")
    expect team.releasable() == ["c"]
    expect team.report().json_at("advice.0")
      == `{"remedy":{"permission":"Acme"},"unblocks":["a","b"],"unblocks_once_answered":[]}`
  })
}

test "two periods aren't joined, even if they touch or overlap" with scenarios {
  from = each("06-01", "05-31")
  with_server(() => {
    team = matter_with_letter()
    expect team.permit("Acme", :written(in_2026(from, "06-30"))).status() == 201
    team.add_work("a", in_2026("05-30", "06-02"))
    team.add_work("b", on("2026-06-02"))
    expect team.held_for_acme() == ["a"] and team.releasable() == ["b"]
  })
}

test "a permission for a period covers a revision that's within it" with scenarios {
  with_server(() => {
    team = matter_with_letter()
    team.add_work("p")
    expect team.submit("p", diff(["p\n\nmore"]), [], may_1()).status() == 200
    expect team.report().int_at("held.0.open_questions") == 2 and team.owed().is_empty()
    team.answer_all("p")
    expect team.releasable() == ["p"]
  })
}

test "a period covers work for its party, but not for another or copied from it" with scenarios {
  with_server(() => {
    team = matter_with_letter()
    team.add_work("a", origin: for_acme.replace("Ann", "Bo"))
    team.add_work("b", origin: for_acme.replace("Acme", "Bolt"))
    team.add_work("c", copying: `{"type":"copied","owner":"Acme"}`)
    expect team.releasable() == ["a"]
    expect team.owed() == ["b: Bolt, for_client", "c: Acme, copied"]

    _ = team.permit("Acme", :versions([team.version("c")]))
    expect team.releasable() == ["a", "c"]
  })
}

test "a patch within a period waits for a dependency that's outside it" with scenarios {
  with_server(() => {
    team = matter_with_letter()
    team.add_work("base", march_1())
    team.add_work("fix", depends_on: ["base"])
    expect team.releasable().is_empty() and team.owed() == ["base: Acme, contract"]
    expect team.report().json_at("held.1.waits_for") == `["base"]`
  })
}

test "an unlisted author can permit a period" with scenarios {
  with_server(() => {
    team = matter_with_letter()
    team.add_work("p", origin: by_ann.replace("Ann", "Cy"))
    expect team.owed() == ["p: Cy, unlisted_author"]
    _ = team.permit("Cy", :written(in_2026("04-01", "05-31")))
    expect team.releasable() == ["p"]
  })
}

test "a period needs two real dates in order, and only counsel records it" with scenarios {
  with_server(() => {
    Team { counsel, engineer, path } = matter_with_ann_and_bo()
    for covers in [
      `{"written":{"from":"2026-04-01"}}`,
      `{"written":{"from":"2026-04-01","to":null}}`,
      `{"written":{"to":"2026-05-31"}}`,
      `{"written":{"from":"2026-05-31","to":"2026-04-01"}}`,
      `{"written":{"from":"2026-02-30","to":"2026-05-31"}}`,
      `"written"`,
    ] {
      expect counsel.post("{path}/permissions", letter(covers)).status() == 400
    }

    expect engineer.post("{path}/permissions", letter()).status() == 403
    expect counsel.get("{path}/permissions").int_at("permissions.size") == 0
  })
}

test "redating older work into a period doesn't clear it, until it's answered again"
    with scenarios {
  origin = each("{by_ann}", for_acme.replace("Ann", "Bo"), by_ann.replace("Ann", "Acme"))
  written = each(march_1(), in_2026("03-31", "05-15"))
  with_server(() => {
    team = matter_with_letter()
    team.add_work("p", written, origin)
    expect team.submit("p", diff(["p"]), [], may_1()).status() == 200
    expect team.held_for_acme() == ["p"]

    _ = team.answer("p", team.questions("answered=true").text_at("questions.0.id"), origin)
    expect team.releasable() == ["p"]
  })
}

test "a period doesn't clear text that an older patch had, whatever becomes of that"
    with scenarios {
  revised = each<(Text, Period)?>(none, ("other", march_1()), ("a\nb", may_1()))
  with_server(() => {
    team = matter_with_letter()
    _ = team.submit("p", diff(["a\nb"]), [], may_1())
    team.answer_all("p")
    _ = team.submit("early", diff(["a\nb"]), [], march_1())
    expect team.held_for_acme() == ["early", "p"]

    match revised {
      some((text, written)) =>
        expect team.submit("early", diff([text]), [], written).status() == 200
      none => team.withdraw("early")
    }

    expect team.releasable().is_empty() and team.held_for_acme().has("p")
    expect team.submit("p", diff(["b", "a"]), [], may_1()).status() == 200
    expect team.releasable().is_empty() and team.held_for_acme().has("p")
  })
}

test "older text needs one period that spans both its dates and its patch's" with scenarios {
  with_server(() => {
    team = matter_with_letter()
    team.add_work("p", march_1())
    _ = team.submit("p", diff(["p"]), [], may_1())
    _ = team.permit("Acme", :written(march()))
    expect team.held_for_acme() == ["p"]
    _ = team.permit("Acme", :written(in_2026("03-01", "05-01")))
    expect team.releasable() == ["p"]
  })
}

test "a period clears text whose other dates are within it, later or before the contract"
    with scenarios {
  written = each(on("2026-04-01"), in_2026("04-15", "06-15"), on("2026-06-15"), on("2025-12-31"))
  with_server(() => {
    team = matter_with_letter()
    team.add_work("p", written)
    _ = team.submit("p", diff(["p"]), [], may_1())
    expect team.releasable() == ["p"]
  })
}
