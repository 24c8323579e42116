// What correcting or withdrawing an answer does to its copies.
import tasks
import server/scenarios { kill, start }
import ../samples { diff }
import ./client {
  Team, april, bo_for_acme, by_ann, by_bo, for_acme, matter_with_ann, matter_with_ann_and_bo,
  with_server,
}
import ./drawn { Name, grouping }

// Answers a passage as Ann's own and splits it. Returns the id of the first half's origin question.
fn Team.answer_and_split(self) -> Text {
  _ = @submit("fix", diff(["a\nb"]), [], april())
  @answer_all("fix")
  _ = @submit("fix", diff(["a", "b"]), [], april())
  @questions("patch=fix&answered=true").text_at("questions.0.id")
}

test "joining passages again doesn't bring back an answer that was corrected since" with scenarios {
  with_server(() => {
    team = matter_with_ann()
    _ = team.submit("fix", diff(["a\nb"]), [], april())
    team.answer_all("fix")
    _ = team.submit("fix", diff(["a", "b"]), [], april())
    id = team.questions("answered=true").text_at("questions.0.id")
    expect team.answer("fix", id, for_acme).status() == 200
    expect team.releasable().is_empty()

    expect team.submit("fix", diff(["a\nb"]), [], april()).status() == 200
    expect team.releasable().is_empty()
    page = team.questions()
    expect page.int_at("total") == 1 and page.text_at("questions.0.kind") == "origin"
  })
}

test "submitting a withdrawn patch's old text doesn't bring back an answer that was corrected"
    with scenarios {
  with_server(() => {
    team = matter_with_ann()
    expect team.answer("fix", team.answer_and_split(), for_acme).status() == 200
    expect team.engineer.delete("{team.path}/patches/fix").status() == 204
    expect team.submit("fix", diff(["a\nb"]), [], april()).status() == 201
    expect team.releasable().is_empty() and team.questions().int_at("total") == 1
  })
}

test "reordering a passage doesn't bring back its old answer about copying" with scenarios {
  with_server(() => {
    team = matter_with_ann()
    _ = team.submit("fix", diff(["a\nb"]), [], april())
    team.answer_all("fix")
    _ = team.submit("fix", diff(["b\na"]), [], april())
    id = team.questions("answered=true").text_at("questions.1.id")
    expect team.answer("fix", id, `{"type":"copied","owner":"Initech"}`).status() == 200

    _ = team.submit("fix", diff(["a\nb"]), [], april())
    expect team.questions().int_at("total") == 0
    expect team.report().text_at("held.0.needs_permission.0.party") == "Initech"
  })
}

test "joining passages again doesn't bring back an answer that counsel withdrew" with scenarios {
  with_server(() => {
    team = matter_with_ann()
    expect team.counsel.delete("{team.path}/answers/{team.answer_and_split()}").status() == 204
    expect team.submit("fix", diff(["a\nb"]), [], april()).status() == 200
    expect team.releasable().is_empty() and team.questions().int_at("total") == 1
  })
}

test "a correction reaches a patch that had the same passage, and has split it" with scenarios {
  with_server(() => {
    team = matter_with_ann()
    _ = team.submit("backport", diff(["a\nb"]), [], april())
    id = team.questions().text_at("questions.0.id")
    _ = team.answer_and_split()
    expect team.answer("backport", id, for_acme).status() == 200
    expect team.releasable().is_empty() and team.questions().int_at("total") == 2
  })
}

test "a correction spares the other half of a split, even if they have a line in common"
    with scenarios {
  with_server(() => {
    team = matter_with_ann()
    _ = team.submit("fix", diff(["a\nend\nb\nend"]), [], april())
    team.answer_all("fix")
    _ = team.submit("fix", diff(["a\nend", "b\nend"]), [], april())
    id = team.questions("answered=true").text_at("questions.0.id")
    expect team.answer("fix", id, for_acme).int_at("open_questions") == 0
  })
}

test "a correction withdraws a copy, unless the same request corrects that too" with scenarios {
  corrects_both = each(true, false)
  with_server(() => {
    team = matter_with_ann_and_bo()
    team.put("p", "a b")
    team.answer_all("p", by_bo)
    team.put("p", "b a")
    team.put("q", "a b|b a")
    expect team.releasable() == ["p", "q"]

    ids = team.origins("q")
    var answers: List<(Text, Text)> = [(ids[0], bo_for_acme)]
    if corrects_both { answers.push((ids[1], bo_for_acme)) }
    expect team.answer_together("q", answers).status() == 200
    if corrects_both {
      expect team.held_for_acme() == ["p", "q"] and team.listed().is_empty()
    } else {
      expect team.left_open("p") == ["origin 4"] and team.left_open("q") == ["origin 7"]
    }
  })
}

test "giving the same answer again is no correction, and a later one still reaches the copies"
    with scenarios {
  with_server(() => {
    team = matter_with_ann()
    id = team.answer_and_split()
    _ = team.submit("backport", diff(["a\nb"]), [], april())
    _ = team.answer("fix", id, by_ann.replace("Ann", "ANN"))
    expect team.releasable() == ["backport", "fix"]

    kill()
    start([])
    _ = team.answer("fix", id, for_acme)
    expect team.releasable().is_empty()
  })
}

test "a correction that races a split never leaves the halves cleared" with scenarios {
  with_server(() => {
    team = matter_with_ann()
    for name in ["backport", "fix"] { _ = team.submit(name, diff(["a\nb"]), [], april()) }
    id = team.questions().text_at("questions.0.id")
    team.answer_all("fix")
    statuses = simulate(only: [], () => tasks.map_index(2, i => {
      if i == 0 { return team.answer("backport", id, for_acme).status() }
      team.submit("fix", diff(["a", "b"]), [], april()).status()
    }))

    expect statuses == [200, 200] and team.releasable().is_empty()
  })
}

// `resubmit` withdraws the patch, and submits one of the groupings that either patch has had.
type Shuffle = regroup(Name, u8) | resubmit(Name, u8)
type Shuffles = List<Shuffle> where it.size <= 6
data Correction { patch: Name, question: u8, is_withdrawal: Bool }

test "however lines have moved, changing their answer reopens just the other passages that have them" (
  first: u8,
  shuffles: Shuffles,
  correction: Correction,
) with scenarios {
  set_time_limit(2m)
  with_server(() => {
    team = matter_with_ann()
    var groupings: List<List<Text>> = [grouping(first)]
    for name in Name.all { _ = team.submit(name.name, diff(groupings[0]), [], april()) }
    team.answer_all("base")
    for shuffle in shuffles {
      match shuffle {
        :regroup(name, seed) => {
          groupings.push(grouping(seed))
          _ = team.submit(name.name, diff(grouping(seed)), [], april())
        }
        :resubmit(name, n) => {
          _ = team.engineer.delete("{team.path}/patches/{name.name}")
          _ = team.submit(name.name, diff(groupings[n % groupings.size]), [], april())
        }
      }

      expect team.releasable() == ["base", "fix"]
    }

    answered = team.questions("patch={correction.patch.name}&answered=true")
    chosen = "questions.{correction.question % answered.int_at("total")}"
    (id, kind, text) = (
      answered.text_at("{chosen}.id"),
      answered.text_at("{chosen}.kind"),
      answered.text_at("{chosen}.text"),
    )
    if correction.is_withdrawal {
      expect team.counsel.delete("{team.path}/answers/{id}").status() == 204
    } else {
      answer = if kind == "origin" { for_acme } else { `{"type":"copied","owner":"Acme"}` }
      expect team.answer(correction.patch.name, id, answer).status() == 200
    }

    for n, passages in groupings {
      _ = team.submit("again{n}", diff(passages), [], april())
      asked = team.listed("patch=again{n}").map(it => (it.kind, it.text))
      in_doubt = passages.filter(passage => {
        passage.split('\n').any(line => text.contains(line))
          and (passage != text or correction.is_withdrawal)
      })

      expect asked == in_doubt.map(passage => (kind, passage))
    }

    expect team.releasable().is_empty()
  })
}
