import ./samples { diff }

fn asked(text: Str, listed: [Str] = []) -> List<(Kind, Text)> {
  raised_by(patch_text.parse(text), listed.map(term => Pattern(term))).map(it => (it.kind, it.text))
}

fn ids(text: Str, listed: [Str] = []) -> Set<Text> {
  Set.of(raised_by(patch_text.parse(text), listed.map(term => Pattern(term))).map(it => it.id))
}

test "each passage is asked about, and each line with a term" {
  expect asked(diff(["a\nfalcon()", "b"]), ["Falcon"]) == [
    (:origin, "a\nfalcon()"),
    (:copying, "a\nfalcon()"),
    (:origin, "b"),
    (:copying, "b"),
    (:term, "falcon()"),
  ]
}

test "a term is asked about wherever the patch would publish it" {
  text = "Subject: falcon\n--- a/x\n+++ b/falcon.c\n@@ -1,2 +1 @@ falcon(\n falcon 1\n-falcon 2\n"
  expect asked(text, ["falcon"]).filter(it => it.0 is :term).map(it => it.1)
    == ["Subject: falcon", "+++ b/falcon.c", "falcon(", "falcon 1", "falcon 2"]
}

test "a patch that adds no text is asked about as a whole" {
  expect asked("--- a/x\n+++ b/x\n@@ -1,2 +0,0 @@\n-a\n-b\n") == [(:change, "a\nb")]
  expect asked("diff --git a/x b/y") == [(:change, "diff --git a/x b/y")]
}

test "text that moves keeps its questions" {
  before = ids(diff(["a\nfalcon", "b"]), ["falcon"])
  expect ids(diff(["b", "a\nfalcon"], "other.c"), ["falcon"]) == before
  expect ids(diff(["b\n\na\nfalcon\n\nb"]), ["falcon"]) == before
}

test "text that changes gets new questions, and the rest keeps its own" {
  before = ids(diff(["a\nfalcon", "b"]), ["falcon"])
  expect ids(diff(["A\nfalcon", "b"]), ["falcon"]).difference(before).size == 2
  expect ids(diff(["a\n falcon", "b"]), ["falcon"]).difference(before).size == 3
}

test "a new term reopens just the lines that have it" {
  text = diff(["acme falcon\nfalcon"])
  expect ids(text, ["falcon", "acme"]).difference(ids(text, ["falcon"])).size == 1
  expect ids(text, ["falcon", "acme"]) == ids(text, ["acme", "falcon", "unused"])
}
