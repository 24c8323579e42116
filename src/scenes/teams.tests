// Matters, invitations and dismissals.
import tasks
import server/scenarios { anonymous, day, wait }
import ./client { Team, open_matter, sign_up, with_server }

test "whoever opens a matter is its counsel" with scenarios {
  with_server(() => {
    cora = sign_up("cora")
    expect cora.post("/matters", `{"project":"curl"}`).text_at("role") == "counsel"
    expect cora.post("/matters", `{"project":" "}`).status() == 400
    expect anonymous().post("/matters", `{"project":"curl"}`).status() == 401
  })
}

test "counsel chooses the team, and whoever is dismissed can't get back in" with scenarios {
  with_server(() => {
    team = open_matter("cora")
    Team { counsel, engineer, path } = team
    expect engineer.get("/matters").text_at("matters.0.role") == "engineer"
    expect engineer.get(path).text_at("team.0.name") == "cora"
    expect engineer.post("{path}/invitations", `{"role":"counsel"}`).status() == 403
    expect counsel.delete(team.seat(0)).status() == 409

    spare = team.invite("engineer")
    expect counsel.delete(team.seat(1)).status() == 204
    expect engineer.get(path).status() == 404
    expect engineer.post("{path}/team", spare).status() == 404
    expect engineer.get("/matters").int_at("matters.size") == 0
  })
}

test "an invitation works for one person, within a week" with scenarios {
  with_server(() => {
    team = open_matter("cora")
    people = [sign_up("flo"), sign_up("gus")]
    (first, second) = (team.invite("engineer"), team.invite("engineer"))
    statuses = simulate(only: [], () => {
      tasks.map_index(2, i => people[i].post("{team.path}/team", first).status())
    })

    expect statuses.sorted() == [201, 404]

    wait(7 * day)
    expect sign_up("hal").post("{team.path}/team", second).status() == 404
  })
}

test "someone on the team can't use an invitation, and doesn't use it up" with scenarios {
  with_server(() => {
    team = open_matter("cora")
    code = team.invite("counsel")
    refusal = team.engineer.post("{team.path}/team", code)
    expect refusal.status() == 409 and refusal.text_at("error") == "on_team"
    expect Team { ..team, counsel: team.engineer }.list_term("Falcon").status() == 403

    flo = sign_up("flo")
    joined = flo.post("{team.path}/team", code)
    expect joined.status() == 201 and joined.text_at("role") == "counsel"
    expect Team { ..team, counsel: flo }.list_term("Falcon").status() == 201
  })
}
