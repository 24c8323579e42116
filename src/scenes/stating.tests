// Making, listing and withdrawing statements.
import json
import tasks
import server/scenarios { kill, start, wait }
import ../samples { diff, net_and_vendor, rename }
import ./client {
  Team, april, ask_about_vendor, august_1, by_ann, by_bo, counts, march_1, matter_with_ann,
  matter_with_ann_and_bo, matter_with_p, sign_up, vendor_is_zeds, with_server, wording,
}
import ./drawn { Name, Regroupings, grouping }

test "one statement answers a whole patch, and outlasts a kill" with scenarios {
  with_server(() => {
    team = matter_with_p()
    reply = team.state("p")
    expect counts(reply) == (7, 0) and team.releasable() == ["p"]

    kill()
    start([])
    id = reply.text_at("id")
    expect team.statements().text_at("statements.0.id") == id
    expect team.stated_by("p") == List.filled(7, id)
  })
}

test "the copies of a statement's answers show its note and its id" with scenarios {
  with_server(() => {
    team = matter_with_ann_and_bo()
    team.put("p", "a b")
    id = team.state("p", `"note":"Timesheet 12"`, by_bo).text_at("id")
    team.put("p", "a|b")
    expect team.stated_by("p") == List.filled(4, id)
    page = team.questions("patch=p&answered=true")
    for at in 0..4 {
      expect page.text_at("questions.{at}.given.note") == "Timesheet 12"
    }
  })
}

test "a statement's answers are checked against contracts" with scenarios {
  with_server(() => {
    team = matter_with_p(march_1())
    expect counts(team.state("p")) == (7, 0) and team.held_for_acme() == ["p"]
  })
}

test "a statement leaves a line with a term to be answered" with scenarios {
  with_server(() => {
    team = matter_with_p()
    _ = team.list_term("inflate")
    expect counts(team.state("p")) == (7, 1)
    expect team.left_open("p") == ["term 12"] and team.releasable().is_empty()
    team.answer_all("p")
    expect team.releasable() == ["p"]
  })
}

test "a statement that disagrees with an answer is refused, unless it keeps that answer"
    with scenarios {
  with_server(() => {
    team = matter_with_p()
    _ = team.submit("other", diff(["c();"]), [], august_1())
    ids = json.encode([team.questions("patch=other").text_at("questions.0.id")])
    team.answer_all("other", by_bo)
    refusal = team.state("p")
    expect refusal.status() == 409 and refusal.text_at("error") == "disagrees"
    expect refusal.json_at("questions") == ids
    expect team.statements().int_at("statements.size") == 0 and team.left_open("p").size == 5

    reply = team.state("p", "\"keep\":{ids}")
    expect counts(reply) == (5, 0)
    expect team.questions("patch=other&answered=true").json_at("questions.0.given.answer") == by_bo

    team.strike_out(reply.text_at("id"))
    expect team.left_open("p").size == 5 and team.releasable() == ["other"]
  })
}

test "a statement that's refused saves nothing" with scenarios {
  with_server(() => {
    team = matter_with_p()
    outsider = sign_up("olga")
    expect Team { ..team, engineer: team.counsel }.state("p").status() == 403
    expect Team { ..team, engineer: outsider }.state("p").status() == 404
    expect outsider.get("{team.path}/statements").status() == 404
    expect team.send_statement("nothing", wording(team.version("p"))).status() == 404
    expect team.send_statement("p", wording("stale")).text_at("error") == "stale_question"
    expect team.state("p", ask_about_vendor.replace("vendor", "vendr")).status() == 400
    expect team.state("p", `"except":[{"lines":{"from":1,"to":3},"origin":"ask"}]`).status() == 400
    expect team.state("p", origin: `{"type":"harmless"}`).status() == 400
    expect team.statements().int_at("statements.size") == 0 and team.left_open("p").size == 7
  })
}

test "statements are listed as they were sent, whatever becomes of their patches" with scenarios {
  with_server(() => {
    team = matter_with_p()
    sent = wording(team.version("p"), vendor_is_zeds + `,"keep":["x"],"note":"Mine"`, `"ask"`)
    id = team.send_statement("p", sent).text_at("id")
    _ = team.submit("p", diff(["new"]))
    _ = team.submit("other", diff(["other"]))
    later = [team.state("other").text_at("id"), team.state("p").text_at("id")]
    team.withdraw("p")

    listed = team.engineer.get("{team.path}/statements")
    expect List.filled_by(3, at => listed.text_at("statements.{at}.id")) == [id, later[0], later[1]]
    expect listed.json_at("statements.0").contains(sent[1..sent.size - 1])
    expect listed.text_at("statements.0.patch") == "p"
    expect listed.json_at("statements.0.written") == json.encode(august_1())
    expect listed.text_at("statements.0.by") == team.counsel.get(team.path).text_at("team.1.id")
    expect team.statements("patch=p").json_at("statements")
      == "[{listed.json_at("statements.0")},{listed.json_at("statements.2")}]"
  })
}

test "of two statements that race and disagree, one is refused" with scenarios {
  with_server(() => {
    team = matter_with_p()
    bodies = [by_ann, by_bo].map(origin => wording(team.version("p"), "", origin))
    replies = simulate(only: [], () => tasks.map_index(2, i => team.send_statement("p", bodies[i])))
    expect replies.map(reply => reply.status()).sorted() == [201, 409]
    expect team.stated_by("p") == List.filled(7, team.statements().text_at("statements.0.id"))
  })
}

test "a statement that races a revision never answers for the new text" with scenarios {
  with_server(() => {
    team = matter_with_p()
    body = wording(team.version("p"))
    _ = simulate(only: [], () => tasks.map_index(2, i => {
      if i == 0 { team.send_statement("p", body) } else { team.submit("p", diff(["new"])) }
    }))

    expect team.left_open("p") == ["origin 4", "copying 4"]
  })
}

test "withdrawing a statement spares answers that were given singly or by another" with scenarios {
  with_server(() => {
    team = matter_with_p()
    (first, old_version) = (team.state("p").text_at("id"), team.version("p"))
    revised = net_and_vendor
      .replace("+1,4", "+1,6")
      .replace("+a();", "+a();\n+")
      .replace("+c();", "+c();\n+d();")
    expect team.submit("p", revised, [], august_1()).status() == 200
    expect team.left_open("p") == ["origin 9", "copying 9", "change 1"]
    stale = team.send_statement("p", wording(old_version))
    expect stale.status() == 409 and stale.text_at("error") == "stale_question"

    reply = team.state("p")
    second = reply.text_at("id")
    expect counts(reply) == (3, 0)
    team.answer_again("p")
    expect team.stated_by("p") == ["", first, first, first, second, second, first, first, second]

    team.strike_out(first)
    expect team.left_open("p") == ["copying 5", "origin 7", "copying 7", "origin 14", "copying 14"]
    listed = team.statements()
    expect listed.int_at("statements.size") == 2
    expect listed.text_at("statements.0.withdrawn.by")
      == team.counsel.get(team.path).text_at("team.0.id")
    expect not listed.json_at("statements.1").contains("withdrawn")
  })
}

test "either role withdraws a statement, and doing it again changes nothing" with scenarios {
  with_server(() => {
    team = matter_with_p()
    id = team.state("p").text_at("id")
    path = "{team.path}/statements/{id}"
    expect sign_up("olga").delete(path).status() == 404 and team.releasable() == ["p"]
    expect team.engineer.delete("{team.path}/statements/nothing").status() == 404
    expect team.engineer.delete(path).status() == 204 and team.left_open("p").size == 7

    expect counts(team.state("p")) == (7, 0)
    listed = team.statements().body
    wait(1h)
    team.strike_out(id)
    expect team.statements().body == listed and team.releasable() == ["p"]
  })
}

test "a withdrawn statement's answers don't come back with their text" with scenarios {
  with_server(() => {
    team = matter_with_p()
    id = team.state("p").text_at("id")
    team.withdraw("p")
    team.strike_out(id)
    _ = team.submit("again", net_and_vendor, [], august_1())
    expect team.left_open("again").size == 7
  })
}

test "a joined passage is withdrawn with a statement that answered any part of it" with scenarios {
  (joined, is_other_stated) = (each("a\nb", "b\na"), each(true, false))
  with_server(() => {
    team = matter_with_ann_and_bo()
    _ = team.submit("fix", diff(["a"]), [], august_1())
    if is_other_stated { _ = team.state("fix") } else { team.answer_all("fix") }
    _ = team.submit("fix", diff(["a", "b"]), [], august_1())
    id = team.state("fix").text_at("id")
    _ = team.submit("fix", diff([joined]), [], august_1())
    expect team.releasable() == ["fix"]
    if not is_other_stated { expect team.stated_by("fix") == [id, id] }

    team.strike_out(id)
    _ = team.submit("half", diff(["a"]), [], august_1())
    expect team.left_open("fix") == ["origin 4", "copying 4"] and team.releasable() == ["half"]
  })
}

test "a patch of renames is withdrawn with its statement, however it's been reworded"
    with scenarios {
  with_server(() => {
    team = matter_with_ann_and_bo()
    _ = team.submit("fix", rename("old.c", "new.c"), [], august_1())
    id = team.state("fix").text_at("id")
    _ = team.submit("fix", "Subject: Tidy up\n\n" + rename("old.c", "new.c"), [], august_1())
    expect team.stated_by("fix") == [id]
    team.strike_out(id)
    expect team.open_kinds() == ["change"]
  })
}

test "a statement's withdrawal that races a split leaves neither half answered" with scenarios {
  with_server(() => {
    team = matter_with_ann_and_bo()
    _ = team.submit("fix", diff(["a\nb"]), [], august_1())
    id = team.state("fix").text_at("id")
    statuses = simulate(only: [], () => tasks.map_index(2, i => {
      if i == 0 {
        return team.counsel.delete("{team.path}/statements/{id}").status()
      }

      team.submit("fix", diff(["a", "b"]), [], august_1()).status()
    }))

    expect statuses == [204, 200] and team.left_open("fix").size == 4
  })
}

test "whatever fails, a statement and its withdrawal are each saved whole or not at all"
    with scenarios {
  with_server(() => {
    team = matter_with_p()
    _ = team.submit("other", diff(["other"]), [], august_1())
    (id, body) = (team.state("other").text_at("id"), wording(team.version("p")))
    replies = simulate(() => tasks.map_index(2, i => {
      if i == 0 { return team.send_statement("p", body) }
      team.counsel.delete("{team.path}/statements/{id}")
    }))

    is_made = team.statements("patch=p").int_at("statements.size") > 0
    is_withdrawn = team.statements("patch=other").contains("withdrawn")
    if replies[0].end is :status(201) { expect is_made }
    if replies[1].end is :status(204) { expect is_withdrawn }
    expect team.left_open("p").size == if is_made { 0 } else { 7 }
    expect team.left_open("other").size == if is_withdrawn { 2 } else { 0 }
  })
}

// Each of the four lines is first answered by itself: singly, or by a statement of its own.
test "however lines have moved, a statement's withdrawal reopens all that was made from its answers" (
  is_stated: [Bool; 4],
  regroupings: Regroupings,
  chosen: u8,
) with scenarios {
  set_time_limit(2m)
  with_server(() => {
    team = matter_with_ann()
    lines: List<Text> = ["a", "b", "c", "d"]
    var behind = Map<Text, Set<Text>>(), ids = List<Text>()  // the statements behind each passage
    for at, line in lines {
      _ = team.submit("one", diff([line]), [], april())
      if is_stated[at] or at == 3 {
        ids.push(team.state("one").text_at("id"))
        behind[line] = Set.of(ids.last_items(1))
      } else {
        team.answer_all("one")
        behind[line] = Set()
      }
    }

    var patches = [copy lines, copy lines]
    for name in Name.all { _ = team.submit(name.name, diff(lines), [], april()) }
    for (name, seed) in regroupings {
      for passage in grouping(seed).filter(it => not behind.has(it)) {
        sources =
          patches[Int(name)].filter(it => it.split('\n').any(line => passage.contains(line)))
        behind[passage] = Set.of(sources.flat_map(it => behind[it].keys()))
      }

      patches[Int(name)] = grouping(seed)
      _ = team.submit(name.name, diff(grouping(seed)), [], april())
      expect team.releasable() == ["base", "fix", "one"]
    }

    id = ids[chosen % ids.size]
    team.strike_out(id)
    _ = team.submit("all", diff(behind.keys()), [], april())
    expect team.listed("patch=all").map(it => it.text)
      == behind.keys().filter(it => behind[it].has(id)).flat_map(it => List.filled(2, it))
    expect team.releasable().all(name => name == "one")
  })
}
