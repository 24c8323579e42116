// Who may use each route. These tests run the real server on a simulated network, disk and clock,
// as do those in scenes/, which has a file for each other subject.
import server/access_test { Customer }
import server/request_search
import server/scenarios { anonymous }
import server/two_worlds
import ./samples { diff, march }
import ./scenes/client {
  Team, acme_in_march, by_ann, by_bo, for_acme, log_in, open_matter, sign_up, with_server, wording,
}

// The access test can't replay an answer as another customer, so this does.
test "an outsider can't answer, and answers don't cross from one matter to another" with scenarios {
  with_server(() => {
    (ours, theirs) = (open_matter("cora"), open_matter("dana"))
    _ = ours.submit("fix", diff(["a"]))
    _ = theirs.submit("fix", diff(["a"]))
    id = ours.questions().text_at("questions.0.id")
    expect Team { ..ours, engineer: theirs.engineer }.answer("fix", id, by_ann).status() == 404
    expect Team { ..ours, engineer: ours.counsel }.answer("fix", id, by_ann).status() == 403

    theirs.answer_all("fix")
    expect ours.questions().int_at("total") == 2
  })
}

// Nor can it replay joining a team.
test "an invitation is only for its own matter, and whoever is dismissed can't answer"
    with scenarios {
  with_server(() => {
    (ours, theirs) = (open_matter("cora"), open_matter("dana"))
    expect theirs.engineer.post("{ours.path}/team", theirs.invite("counsel")).status() == 404

    _ = ours.submit("fix", diff(["a"]))
    id = ours.questions().text_at("questions.0.id")
    expect ours.counsel.delete(ours.seat(1)).status() == 204
    expect ours.answer("fix", id, by_ann).status() == 404
  })
}

// The outsiders have a matter of their own with the same names and text, so nothing that's shared
// between matters, such as an answer or a refused duplicate, goes unnoticed.
test "nothing that an outsider is sent depends on what a matter holds" with scenarios {
  set_time_limit(5m)
  two_worlds.run(with_server, worlds => {
    (ours, theirs) = (open_matter("cora"), open_matter("dana"))
    version = theirs.submit("fix", diff(["falcon"])).text_at("version")
    id = theirs.questions().text_at("questions.0.id")
    permission = ours.permit("Acme").text_at("id")
    outsiders = [theirs.counsel, theirs.engineer, anonymous()]
    _ = worlds.secretly(owner: ours.engineer, outsiders: outsiders, () => {
      _ = ours.counsel.put("{ours.path}/consultants/Ann", acme_in_march)
      _ = ours.list_term("Falcon")
      _ = ours.counsel.delete("{ours.path}/permissions/{permission}")
      _ = ours.submit("base", diff(["base"]))
      _ = ours.submit("fix", diff(["falcon"]), ["base"])
      _ = ours.state("fix", origin: by_bo)
      ours.answer("fix", id, for_acme)
    })

    _ = theirs.list_term("Falcon")
    _ = theirs.submit("next", diff(["next"]), ["base"])
    _ = Team { ..ours, engineer: theirs.engineer }.answer("fix", id, by_ann)
    _ = Team { ..ours, engineer: theirs.engineer }.send_statement("fix", wording(version))
    _ = theirs.state("fix")
    _ = theirs.answer("fix", id, by_ann)
    _ = theirs.counsel.put("{theirs.path}/consultants/Bo", acme_in_march)
    for path in [ours.path, theirs.path] {
      for name in ["Ann", "Bo"] { _ = theirs.counsel.delete("{path}/consultants/{name}") }
      _ = theirs.counsel.delete("{path}/permissions/{permission}")
    }
  })
}

// Creates one customer for the tests below, which find each route by themselves.
fn set_up_customer(name: Str) -> Customer {
  team = open_matter(name)
  Team { counsel, engineer, path } = team
  (spare, leaver) = (log_in(name), sign_up("{name}-leaver"))
  _ = leaver.post("{path}/team", team.invite("counsel"))

  // The access test copies this dismissal. Without it, it would try one on the leaver.
  _ = sign_up("{name}-temp").post("{path}/team", team.invite("engineer"))
  _ = counsel.delete(team.seat(3))

  _ = counsel.put("{path}/consultants/{name}", acme_in_march)
  _ = team.list_term("{name} base")
  version = team.submit("{name}-base", diff(["{name} base"])).text_at("version")
  _ = team.permit("{name}'s client", :versions([version]))
  _ = team.permit("{name}'s client", :written(march()))
  _ = team.submit("{name}-tests", diff(["{name} tests"]))
  _ = team.submit("{name}-fix", diff(["{name} base fix"]), ["{name}-base", "{name}-tests"])
  team.answer_all("{name}-base")
  page = team.questions("patch={name}-fix")
  (origin, copying, term) =
    (page.text_at("questions.0.id"), page.text_at("questions.1.id"), page.text_at("questions.2.id"))
  _ = team.answer("{name}-fix", origin, `{"type":"unknown"}`)
  _ = counsel.delete("{path}/answers/{origin}")
  _ = team.answer("{name}-fix", origin, `{"type":"for_client","authors":["Ann"],"client":"Acme"}`)
  _ = team.answer("{name}-fix", copying, `{"type":"copied","owner":"Initech"}`)
  _ = team.answer("{name}-fix", term, `{"type":"confidential"}`)
  more = `"except":[{"file":"main.c","copying":"ask"},{"lines":{"from":4,"to":4},"origin":"ask"}]`
  _ = team.state("{name}-fix", "{more},\"keep\":[\"{origin}\"],\"note\":\"{name}'s note\"")
  _ = team.state("{name}-tests")
  Customer {
    people: [counsel, engineer],
    refused: [
      (
        engineer,
        "POST PUT DELETE /matters/:matter/* except /matters/:matter/patches/* /matters/:matter/answers/* /matters/:matter/statements/* /matters/:matter/team",
      ),
      (counsel, "POST PUT DELETE /matters/:matter/patches/*"),
    ],
    leavers: [
      (spare, spare.new_request("POST", "/logout", "")),
      (leaver, counsel.new_request("DELETE", team.seat(2), "")),
    ],
  }
}

test "each route keeps customers apart" with scenarios {
  set_time_limit(5m)

  // An invitation works for whoever has its code.
  access_test.run(with_server, set_up_customer, [
    :shared_input("POST /matters/:matter/team", "code"),
  ])
}

test "no sequence of requests breaks a rule" (seed: request_search.Seed) with scenarios {
  set_time_limit(5m)
  request_search.run(with_server, seed, set_up_customer)
}
