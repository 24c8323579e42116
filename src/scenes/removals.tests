// The `change` question, about a patch's removals and renames.
import random
import server/scenarios { start }
import ../samples { diff, removal, rename }
import ./client {
  april, august_1, by_bo, march_1, matter_with_ann, matter_with_ann_and_bo, with_server,
}
import ./drawn { Letter }

test "a patch's removals are asked about though its passage was answered, and so is a rewrite"
    with scenarios {
  with_server(() => {
    team = matter_with_ann_and_bo()
    _ = team.submit("a", diff(["return 0;"]), [], august_1())
    team.answer_all("a", by_bo)
    removed = removal(["lock();", "flush();", "unlock();"])
    _ = team.submit("b", removed + diff(["return 0;"]), [], march_1())
    expect team.open_kinds() == ["change"] and team.releasable() == ["a"]
    expect team.questions().text_at("questions.0.text") == "lock();\nflush();\nunlock();"
    team.answer_all("b")
    expect team.held_for_acme() == ["b"] and team.releasable() == ["a"]

    _ = team.submit("b", removed + diff(["return ok;"]), [], august_1())
    expect team.open_kinds() == ["origin", "copying", "change"]
    team.answer_all("b", by_bo)
    expect team.releasable() == ["a", "b"]
  })
}

test "a change is asked about again for a new removal or rename, and not for moved lines"
    with scenarios {
  with_server(() => {
    team = matter_with_ann_and_bo()
    _ = team.submit(
      "fix",
      "--- a/f\n+++ b/f\n@@ -1 +1,2 @@\n-old();\n+x();\n+y();\n",
      [],
      august_1(),
    )
    team.answer_all("fix")
    var text = "--- a/f\n+++ b/f\n@@ -1,2 +1,4 @@\n start();\n-old();\n+x();\n+\n+y();\n"
    expect team.submit("fix", text, [], august_1()).status() == 200
    expect team.releasable() == ["fix"]

    for more in [removal(["check_auth();"]), rename("old.c", "new.c")] {
      text.add(more)
      _ = team.submit("fix", text, [], august_1())
      expect team.open_kinds() == ["change"] and team.releasable().is_empty()
      team.answer_all("fix")
      expect team.releasable() == ["fix"]
    }
  })
}

test "rewording a patch of renames keeps its answer and its earliest dates" with scenarios {
  is_withdrawn = each(true, false)
  with_server(() => {
    team = matter_with_ann_and_bo()
    text = rename("a.c", "x.c") + rename("b.c", "y.c")
    _ = team.submit("later", text, [], august_1())
    team.answer_all("later")
    _ = team.submit("early", text, [], march_1())
    if is_withdrawn { team.withdraw("early") }
    expect team.submit("later", "Subject: Tidy up\n\n{text}", [], august_1()).status() == 200
    expect team.held_for_acme().has("later") and team.earliest("later") == march_1()

    _ = team.submit("later", rename("a.c", "y.c") + rename("b.c", "x.c"), [], august_1())
    expect team.open_kinds() == ["change"]
  })
}

test "going back to a rename's old wording doesn't bring back an answer that was corrected"
    with scenarios {
  with_server(() => {
    team = matter_with_ann_and_bo()
    text = rename("old.c", "new.c")
    _ = team.submit("fix", text)
    team.answer_all("fix", by_bo)
    _ = team.submit("fix", "Subject: Tidy up\n\n{text}")
    team.answer_again("fix")
    _ = team.submit("fix", text)
    expect team.held_for_acme() == ["fix"]
  })
}

test "a rename, and the removal of lines that spell it out, each have their own question"
    with scenarios {
  (first, second) = each(("rename", "drop"), ("drop", "rename"))
  with_server(() => {
    team = matter_with_ann_and_bo()
    renaming = rename("old.c", "new.c")
    texts = Map<Text, Text>.of_pairs([("rename", renaming), ("drop", removal(renaming.lines()))])
    _ = team.submit(first, texts[first], [], august_1())
    team.answer_all(first, by_bo)
    _ = team.submit(second, texts[second], [], august_1())
    expect team.releasable() == [first] and team.left_open(second) == ["change 1"]
  })
}

type Effect = remove(Letter) | remove_blank | rename(Letter, Letter) | add(Letter)
type Effects = List<Effect> where 1 <= it.size <= 4
type Alteration = keep | gain(Effect) | lose | replace(Effect)

fn altered(effects: [Effect], alteration: Alteration) -> List<Effect> {
  var result = copy effects
  match alteration {
    :keep => {}
    :gain(effect) => result.push(effect)
    :lose => if result.size > 1 { _ = result.pop() }
    :replace(effect) => result[0] = effect
  }

  result
}

fn Effect.text(self, file: Str = "main.c") -> Text {
  hunk = match self {
    :rename(from, to) => return rename("{from.name}.c", "{to.name}.h")
    :remove(line) => removal([line.name], file)
    :remove_blank => removal([""], file)
    :add(line) => diff([line.name], file)
  }

  "diff --git a/{file} b/{file}\n{hunk}"
}

// Returns a patch with these effects in any order, and with any message, file and blank lines.
fn laid_out(effects: [Effect], seed: u8) -> Text {
  var parts = effects.map(effect => effect.text("{seed}.c")), rng = random.new(u64(seed))
  if rng.below(2) == 0 { parts.push("diff --git a/main.c b/main.c\n" + diff([" "])) }
  rng.shuffle(edit parts)
  "Subject: {seed}\n\n" + parts.join("")
}

test "removals and renames are asked about, and again just if the patch's effects are altered" (
  effects: Effects,
  alteration: Alteration,
  seeds: [u8; 2],
) with scenarios {
  set_time_limit(2m)
  with_server(() => {
    team = matter_with_ann()
    _ = team.submit("fix", laid_out(effects, seeds[0]), [], april())
    expect team.open_kinds().count(it => it == "change")
      == Int(effects.any(it => it is not :add(_)))
    team.answer_all("fix")

    revised = altered(effects, alteration)
    differs = revised.map(it => it.text()).sorted() != effects.map(it => it.text()).sorted()
    is_due = differs and revised.any(it => it is not :add(_))
    expect team.submit("fix", laid_out(revised, seeds[1]), [], april()).status() == 200
    expect team.open_kinds().count(it => it == "change") == Int(is_due)
    expect team.releasable().is_empty() != team.open_kinds().is_empty()
  })
}
