// What a revision asks again, and which answers follow the lines that it moves.
import server/scenarios
import ../facts { Period }
import ../samples { diff, march }
import ./client {
  april, august_1, by_ann, by_bo, matter_with_ann, matter_with_ann_and_bo, open_matter, with_server,
}
import ./drawn { Month, Name, Regroupings, grouping }

// Returns the kinds of question that are open once two passages, answered one at a time, are
// joined.
fn asked_after_joining(first: Str, second: Str, second_written: Period) -> List<Text> {
  team = matter_with_ann()
  _ = team.submit("fix", diff(["a"]))
  team.answer_all("fix", origin: first)
  _ = team.submit("fix", diff(["a", "b"]), [], second_written)
  team.answer_all("fix", origin: second)
  _ = team.submit("fix", diff(["a\nb"]), [], second_written)
  team.open_kinds()
}

test "a revision reopens changed text, and keeps answers about moved text" with scenarios {
  with_server(() => {
    team = open_matter("cora")
    _ = team.list_term("Falcon")
    _ = team.submit("fix", diff(["moves\nfalcon()", "changes"]))
    team.answer_all("fix")
    _ = team.submit("fix", diff(["changed", "moves\nfalcon()"], "other.c"))
    page = team.questions()
    expect page.int_at("total") == 2
    expect page.text_at("questions.0.text") == "changed"
      and page.text_at("questions.1.text") == "changed"
  })
}

test "new line endings keep a passage's answers, and a new indent reopens it" with scenarios {
  with_server(() => {
    team = matter_with_ann_and_bo()
    team.put("p", "a b")
    team.answer_all("p", by_bo)
    expect team.submit("p", diff(["a\nb"]).replace("\n", "\r\n"), [], august_1()).status() == 200
    expect team.releasable() == ["p"]
    expect team.submit("p", diff(["a\n b"]), [], august_1()).status() == 200
    expect team.left_open("p") == ["origin 4", "copying 4"]
  })
}

test "a revision that only splits a passage asks nothing new" with scenarios {
  with_server(() => {
    team = open_matter("cora")
    _ = team.submit("fix", diff(["a\nb\nc"]))
    team.answer_all("fix")
    _ = team.submit("fix", diff(["c", "a\nb"]))
    expect team.questions().int_at("total") == 0
  })
}

test "joining passages asks nothing if their authors were only typed differently" with scenarios {
  authors = each(`["ann  LEE","Bo"]`, `["Bo","Ann Lee"]`)
  with_server(() => {
    first = `{"type":"own_time","authors":["Ann Lee","Bo"]}`
    second = first.replace(`["Ann Lee","Bo"]`, authors)
    expect asked_after_joining(first, second, march()).is_empty()
  })
}

test "joining passages from different dates doesn't ask again about copying" with scenarios {
  with_server(() => {
    expect asked_after_joining(by_ann, by_ann, april()) == ["origin"]
  })
}

test "a further copy of a line is asked about, in each passage that might have it" with scenarios {
  with_server(() => {
    team = matter_with_ann_and_bo()
    team.put("p", "lock send|recv unlock")
    team.answer_all("p", by_bo)
    team.put("p", "lock send unlock|lock recv unlock")
    expect team.left_open("p") == ["origin 4", "copying 4", "origin 8", "copying 8"]
  })
}

test "a further copy of a line in a new passage doesn't disturb a split" with scenarios {
  with_server(() => {
    team = matter_with_ann_and_bo()
    team.put("p", "f1 f2 }")
    team.answer_all("p", by_bo)
    team.put("p", "f1|f2 }|h1 }")
    expect team.left_open("p") == ["origin 9", "copying 9"]
  })
}

test "only moving lines changes neither what's asked nor what's releasable" (
  first: u8,
  months: [Month; 2],
  answered_in: Name,
  regroupings: Regroupings,
) with scenarios {
  set_time_limit(2m)
  with_server(() => {
    team = matter_with_ann()
    dates = months.map(month => month.written())
    for name in Name.all {
      _ = team.submit(name.name, diff(grouping(first)), [], dates[Int(name)])
    }

    team.answer_all(answered_in.name)
    releasable = team.releasable()
    for (name, seed) in regroupings {
      expect team.submit(name.name, diff(grouping(seed)), [], dates[Int(name)]).status() == 200
      expect team.releasable() == releasable and team.questions().int_at("total") == 0
    }
  })
}
