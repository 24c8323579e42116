// Questions that a revision opens because answers disagree.
import random
import tasks
import server/scenarios { kill, start }
import ../samples { diff }
import ./client {
  Team, april, august_1, bo_for_acme, by_bo, for_acme, matter_with_ann, matter_with_ann_and_bo,
  net_then_vendor, original, vendor_is_zeds, with_server,
}
import ./drawn { Name, any_layout }

// `q` is Acme's, and `p` has the same lines apart, as Bo's own.
fn matter_with_clients_passage() -> Team {
  team = matter_with_ann_and_bo()
  team.put("q", "a b")
  team.answer_all("q", bo_for_acme)
  team.put("p", "a|b")
  team.answer_all("p", by_bo)
  team
}

test "reordering a passage reopens an older answer about copying that was given separately"
    with scenarios {
  with_server(() => {
    team = matter_with_ann()
    _ = team.submit("other", diff(["a\nb"]), [], april())
    team.answer_all("other")
    _ = team.submit("fix", diff(["b\na"]), [], april())
    id = team.questions().text_at("questions.1.id")
    expect team.answer("fix", id, `{"type":"copied","owner":"Initech"}`).status() == 200

    _ = team.submit("fix", diff(["a\nb"]), [], april())
    page = team.questions()
    expect page.int_at("total") == 1 and page.text_at("questions.0.kind") == "copying"
  })
}

test "joining passages doesn't free a client's identical text in another patch" with scenarios {
  with_server(() => {
    team = matter_with_ann()
    _ = team.submit("theirs", diff(["a\nb"]), [], april())
    team.answer_all("theirs", origin: for_acme)
    _ = team.submit("ours", diff(["a", "b"]), [], april())
    team.answer_all("ours")
    expect team.submit("ours", diff(["a\nb"]), [], april()).status() == 200
    expect team.releasable().is_empty()
  })
}

test "a question that a disagreement reopened stays open when the join is made again"
    with scenarios {
  with_server(() => {
    team = matter_with_clients_passage()
    for layout in ["a b", "a|b"] { team.put("p", layout) }
    expect team.releasable() == ["p"] and team.left_open("q") == ["origin 4"]

    kill()
    start([])
    team.put("p", "a b")
    expect team.releasable().is_empty()
    for name in ["p", "q"] { expect team.left_open(name) == ["origin 4"] }
    team.answer_all("p", bo_for_acme)
    expect team.held_for_acme() == ["p", "q"]
  })
}

test "a question that a disagreement reopened stays open when two patches make the join at once"
    with scenarios {
  with_server(() => {
    team = matter_with_clients_passage()
    team.put("back", "a|b")
    _ = simulate(only: [], () => tasks.map_index(2, i => team.put(["p", "back"][i], "a b")))
    for name in ["back", "p", "q"] { expect team.left_open(name) == ["origin 4"] }
  })
}

test "a join of answers that disagreed stays open, even once they're corrected to agree"
    with scenarios {
  with_server(() => {
    team = matter_with_ann_and_bo()
    team.put("p", "a|b")
    expect team.answer("p", team.listed()[2].id, bo_for_acme).status() == 200
    team.answer_all("p", by_bo)
    for layout in ["a b", "a|b"] { team.put("p", layout) }
    expect team.held_for_acme() == ["p"]
    expect team.answer("p", team.origins("p")[1], by_bo).status() == 200
    expect team.releasable() == ["p"]

    team.put("p", "a b")
    expect team.left_open("p") == ["origin 4"]
  })
}

test "a statement settles a disagreement until it's withdrawn, and an answer for good"
    with scenarios {
  is_stated = each(true, false)
  with_server(() => {
    team = matter_with_clients_passage()
    for layout in ["a b", "a|b"] { team.put("p", layout) }
    id = team.questions().text_at("questions.0.id")
    if is_stated { _ = team.state("q", origin: by_bo) } else { team.answer_all("q", by_bo) }
    expect team.releasable() == ["p", "q"]

    expect team.counsel.delete("{team.path}/answers/{id}").status() == 204
    team.put("p", "a b")
    expect team.releasable().is_empty() == is_stated
  })
}

test "a question that a statement's exception reopened isn't closed by a copy" with scenarios {
  with_server(() => {
    team = matter_with_ann_and_bo()
    _ = team.submit("p", net_then_vendor(["y"], ["y\nz"]), [], august_1())
    _ = team.state("p", vendor_is_zeds)
    _ = team.submit("p", net_then_vendor(["y"], ["y", "z"]), [], august_1())
    team.withdraw("p")
    team.put("backport", "x y")
    team.answer_all("backport")
    team.put("backport", "x|y")
    expect team.left_open("backport") == ["copying 6"]
  })
}

type Owner = bo | acme | zed

fn Owner.answer(self, kind: Str) -> Text {
  match (kind == "origin", self) {
    (true, :acme) => bo_for_acme
    (true, _) => by_bo
    (false, :zed) => `{"type":"copied","owner":"Zed"}`
    (false, _) => original
  }
}

// All is answered at first, so only a disagreement can open a question.
test "however lines go on moving, what a disagreement opened stays open, and a client's patch held" (
  seed: u64,
) with scenarios {
  set_time_limit(2m)
  with_server(() => {
    team = matter_with_ann_and_bo()
    var rng = random.new(seed)
    for name in ["untouched", "base", "fix"] {
      team.put(name, any_layout(edit rng))
      owners = List.filled_by(3, _ => Owner.all[max(rng.below(5) - 2, 0)])  // one for each passage
      team.answer_each(name, (at, kind) => owners[at / 2].answer(kind))
    }

    was_held = not team.releasable().has("untouched")
    var opened = Set<Text>()
    for _ in 0..12 {
      team.put(Name.all[rng.below(2)].name, any_layout(edit rng))
      opened.extend(team.listed().map(it => it.id))
      expect not team.listed("answered=true").any(it => opened.has(it.id))
      if was_held { expect not team.releasable().has("untouched") }
    }
  })
}
