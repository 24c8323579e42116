// What counsel enters: contracts, permissions and terms.
import server/scenarios
import ../samples { diff }
import ./client { Team, acme_in_march, open_matter, with_server }

test "counsel lists each consultant's contracts, however the name is typed" with scenarios {
  with_server(() => {
    Team { counsel, engineer, path } = open_matter("cora")
    expect engineer.put("{path}/consultants/Ann", acme_in_march).status() == 403
    expect counsel.put("{path}/consultants/ann%20%20lee", `{"contracts":[]}`).status() == 200
    expect counsel.put("{path}/consultants/Ann%20Lee", acme_in_march).status() == 200
    expect engineer.get("{path}/consultants").body
      == `{"consultants":[{"name":"Ann Lee","contracts":[{"client":"Acme","from":"2026-03-01","to":"2026-03-31"}]}]}`

    backward = acme_in_march.replace("03-31", "02-28")
    expect counsel.put("{path}/consultants/Bo", backward).text_at("field") == "contracts[0]"
    expect counsel.delete("{path}/consultants/ANN%20LEE").status() == 204
    expect counsel.delete("{path}/consultants/ANN%20LEE").status() == 404
  })
}

test "counsel records and revokes permissions" with scenarios {
  with_server(() => {
    team = open_matter("cora")
    path = "{team.path}/permissions"
    version = team.submit("fix", diff(["a"])).text_at("version")
    id = team.permit("Acme", :versions([version])).text_at("id")
    expect team.engineer.get(path).text_at("permissions.0.covers.versions.0") == version
    expect team.permit("Acme", :versions(["stale"])).text_at("error") == "unknown_version"
    expect team.counsel.post(path, `{"party":"Acme"}`).status() == 400
    expect team.engineer.post(path, `{"party":"Acme","covers":"everything"}`).status() == 403

    expect team.counsel.delete("{path}/{id}").status() == 204
    expect team.counsel.get(path).int_at("permissions.size") == 0
  })
}

test "counsel lists and removes terms" with scenarios {
  with_server(() => {
    team = open_matter("cora")
    id = team.list_term("Falcon").text_at("id")
    expect team.list_term("Falcon").status() == 409
    expect team.list_term(" ").status() == 400 and team.list_term("a\nb").status() == 400
    expect team.engineer.get("{team.path}/terms").text_at("terms.0.term") == "Falcon"
    expect team.engineer.delete("{team.path}/terms/{id}").status() == 403
    expect team.counsel.delete("{team.path}/terms/{id}").status() == 204
  })
}
