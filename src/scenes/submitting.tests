// Submitting and withdrawing patches, and their dependencies.
import json
import tasks
import server/scenarios
import ../samples { diff }
import ./client { april, matter_with_ann, open_matter, with_server }

test "an engineer submits, revises and withdraws a patch" with scenarios {
  with_server(() => {
    team = open_matter("cora")
    path = "{team.path}/patches/fix"
    expect team.submit("fix", diff(["a"])).status() == 201
    expect team.submit("fix", diff(["b"])).status() == 200
    expect team.counsel.get(path).text_at("text") == diff(["b"])
    expect team.counsel.get("{team.path}/patches").text_at("patches.0.written.to") == "2026-03-31"

    expect team.counsel.delete(path).status() == 403
    expect team.engineer.delete(path).status() == 204
    expect team.engineer.get(path).status() == 404
  })
}

test "a patch with a bad name, text or dates is refused" with scenarios {
  with_server(() => {
    team = open_matter("cora")
    expect team.submit("a%20b", diff(["a"])).status() == 400
    expect team.submit("fix", diff(["a"]) + "+b").text_at("message").starts_with("line 5 of")
    expect team.submit("fix", diff(["\n".repeat(9_997)])).text_at("error") == "bad_patch"

    backward = json.object().put("from", "2026-03-02").put("to", "2026-03-01")
    body = json.object()
      .put("text", diff(["a"]))
      .object("written", backward)
      .put("depends_on", List<Text>())
    expect team.engineer.put("{team.path}/patches/fix", body.finish()).text_at("field") == "written"
  })
}

test "dependencies have to exist, and can't form a cycle even in a race" with scenarios {
  with_server(() => {
    team = open_matter("cora")
    expect team.submit("a", diff(["a"]), ["b"]).text_at("error") == "unknown_dependency"
    expect team.submit("a", diff(["a"]), ["a"]).text_at("error") == "dependency_cycle"
    names: List<Text> = ["a", "b"]
    for name in names { expect team.submit(name, diff([name])).status() == 201 }

    statuses = simulate(only: [], () => {
      tasks.map_index(2, i => team.submit(names[i], diff(["x"]), [names[1 - i]]).status())
    })

    expect statuses.sorted() == [200, 409]

    needed = if statuses[0] == 200 { "b" } else { "a" }
    expect team.engineer.delete("{team.path}/patches/{needed}").text_at("error") == "depended_on"
  })
}

test "a client's patch holds what depends on it, for as long as there's no permission"
    with scenarios {
  with_server(() => {
    team = matter_with_ann()
    _ = team.submit("z-base", diff(["base"]))
    _ = team.submit("fix", diff(["fix"]), ["z-base"], april())
    expect team.report().int_at("held.0.open_questions") == 2
    for name in ["z-base", "fix"] { team.answer_all(name) }
    expect team.releasable().is_empty()
    expect team.report().json_at("held.0.waits_for") == `["z-base"]`
    expect team.report().json_at("held.1.needs_permission")
      == `[{"party":"Acme","basis":"contract","line":4}]`

    expect team.report().json_at("advice.0")
      == `{"remedy":{"permission":"Acme"},"unblocks":["z-base","fix"],"unblocks_once_answered":[]}`

    id = team.permit("ACME").text_at("id")
    expect team.releasable() == ["z-base", "fix"]
    _ = team.counsel.delete("{team.path}/permissions/{id}")
    expect team.releasable().is_empty()
  })
}
