import random
import ./samples { Encoding, c_escaped, diff, encoded, mailed, removal, rename }

fn asked(text: Str, listed: [Str] = []) -> List<(Kind, Text)> {
  raised_by(patch_text.parse(text), listed.map(term => Pattern(term))).map(it => (it.kind, it.text))
}

fn ids(text: Str, listed: [Str] = []) -> Set<Text> {
  Set.of(raised_by(patch_text.parse(text), listed.map(term => Pattern(term))).map(it => it.id))
}

test "each passage is asked about, and each line with a term" {
  expect asked(diff(["a\nfalcon()", "b"]), ["Falcon"]) == [
    (:origin, "a\nfalcon()"),
    (:copying, "a\nfalcon()"),
    (:origin, "b"),
    (:copying, "b"),
    (:term, "falcon()"),
  ]
}

test "a term is asked about wherever the patch would publish it" {
  text = "Subject: falcon\n--- a/x\n+++ b/falcon.c\n@@ -1,2 +1 @@ falcon(\n falcon 1\n-falcon 2\n"
  expect asked(text, ["falcon"]).filter(it => it.0 is :term).map(it => it.1)
    == ["Subject: falcon", "+++ b/falcon.c", "falcon(", "falcon 1", "falcon 2"]
}

test "escapes add no question about a term that's in plain sight" {
  expect asked(diff(["a"], `falcon/M\303\274ller.c`), ["falcon"]).count(it => it.0 is :term) == 2
}

test "a term that's only in a header's encoding is asked about as it's written" {
  header = "Subject: =?UTF-8?q?caf=C3=A9?="
  expect asked(mailed(header), ["utf"]).filter(it => it.0 is :term) == [(:term, header)]
}

// Some of these look like escapes, or need one.
table Word | text: Str {
  fix      | "fix"
  falcon   | "Falcon"
  cafe     | "café"
  noir     | "Noir"
  setting  | "client=Ca"
  space    | "=20"
  query    | "a_b?"
  quoted   | `"Hi"`
  path     | `C:\101`
}

type Words = List<Word> where 1 <= it.size <= 6

// Folds a header's value anywhere that git might: at a space, or if it's encoded, at any letter.
fn folded(value: Str, encoding: Encoding, seed: u8) -> Text {
  var rng = random.new(u64(seed))
  if encoding is :plain {
    return value.split(' ').map(word => [" ", "\n "][rng.below(2)] + word).join("")
  }

  " " + encoded(value, encoding, 1 + rng.below(40))
}

// Returns the questions about terms in a series of two mails, one of which has this header.
fn asked_in_series(header: Str, is_second: Bool, term: Str) -> List<Question> {
  var mails = [mailed(header), mailed("Subject: Other")]
  if is_second { mails.reverse() }
  raised_by(patch_text.parse(mails.join("")), [Pattern(term)]).filter(it => it.kind is :term)
}

test "however a header is folded and encoded, one question shows it whole, until it changes" (
  before: Words,
  after: Words,
  added: Word,
  encoding: Encoding,
  seed: u8,
  is_subject: Bool,
  is_second: Bool,
) {
  name = if is_subject { "Subject:" } else { "Cc:" }
  var ids = Set<Text>()
  for ending in [copy after[..], after + [added]] {
    value = (before + [Word.falcon, Word.cafe] + ending).map(word => word.text).join(" ")
    found = asked_in_series(name + folded(value, encoding, seed), is_second, "Falcon Café")
    expect found.map(it => it.text) == ["{name} {value}"]
    expect ids.add(found[0].id)
  }
}

test "whatever else is in a file's name, a term in it is asked about wherever the name is" (
  folder: Words,
  term: Words,
  has_tabs: Bool,
) {
  words = ([Word.cafe] + term).map(word => word.text)
  name = folder.map(word => word.text).join("") + words.join(if has_tabs { "\t" } else { " " })
  found = asked(mailed("Subject: Add", c_escaped(name)), [words.join(" ")])
  expect found.count(it => it.0 is :term and it.1.contains(name)) == 4
}

test "a patch that adds no text is asked about as a whole" {
  expect asked("--- a/x\n+++ b/x\n@@ -1,2 +0,0 @@\n-a\n-b\n") == [(:change, "a\nb")]
  expect asked("diff --git a/x b/y") == [(:change, "rename from x\nrename to y")]
  mode = "diff --git a/x b/x\nold mode 100644\nnew mode 100755"
  expect asked(mode) == [(:change, mode)]
}

test "a patch with passages is asked about its removals and renames, in one question" {
  expect asked(removal(["b"]) + diff(["c"]) + removal(["a"]) + rename("x", "y"))
    == [(:origin, "c"), (:copying, "c"), (:change, "b\na\nrename from x\nrename to y")]
}

test "changes that only look alike don't share a question" {
  texts = [
    removal(["a"]),
    removal(["a"]) + "1a\nb\n.\n",
    removal(["a", "b"]),
    removal(["a"]) + diff(["b"]),
    removal(["b"]) + diff(["a"]),
    removal(["a"]) + diff(["b", "b"]),
    removal(["effects", "", "+b", "-a"]),
    removal(["a", "rename from x", "rename to y"]),
    removal(["a"]) + rename("x", "y"),
    removal(["a"]) + rename("x", "y") + rename("v", "w"),
    removal(["a"]) + rename("x", "w") + rename("v", "y"),
  ]
  expect Set.of(texts.map(text => change_id(patch_text.parse(text)))).size == texts.size
}

table Part    | text: Str {
  message     | "Subject: Tidy up\n\n"
  renamed     | "diff --git a/x b/y\nsimilarity index 100%\nrename from x\nrename to y\n"
  bare_rename | "diff --git a/v b/w\n"
  mode        | "diff --git a/m b/m\nold mode 100644\nnew mode 100755\n"
  blank       | "--- a/f\n+++ b/f\n@@ -1 +1,2 @@ main()\n x\n+\n"
  in_a_patch  | "--- a/p\n+++ b/p\n@@ -1 +1,2 @@\n @@ -1 +1 @@\n+\n"
  binary_note | "--- a/p\n+++ b/p\n@@ -1 +1,2 @@\n GIT binary patch\n+\n"
  removes     | "--- a/f\n+++ b/f\n@@ -1 +0,0 @@\n-x\n"
  replaces    | "--- a/f\n+++ b/f\n@@ -1 +1 @@\n-x\n+y\n"
}

type Parts = List<Part> where 1 <= it.size <= 3

// All that a patch removes, renames and adds.
fn effects_of(lines: [Line]) -> List<List<Text>> {
  added = lines.filter(line => line.is_added_text()).map(line => "{line.text}")
  [removed_lines(lines).sorted(), renames.found_in(lines).sorted(), added.sorted()]
}

test "patches share a change question only if they do the same, even if one spells out another" (
  drafts: [Parts; 2],
) {
  var texts = List<Text>()
  for parts in drafts {
    text = parts.map(part => part.text).join("")
      + if parts.all(it => it is :message) { rename("a", "b") } else { "" }
    lines = patch_text.parse(text)
    texts.append([text, removal(text.lines()), removal(lines.map(line => line.text))])
  }

  var effects = Map<Text, List<List<Text>>>()
  for text in texts {
    lines = patch_text.parse(text)
    expect effects.get_or_insert(change_id(lines), effects_of(lines)) == effects_of(lines)
  }
}

// The formats that GNU patch applies. It also skips any indent of spaces, tabs and X's.
type Format = unified | context | normal | ed
type Edit = append | replace | replace_several

table Indent | text: Str {
  space      | " "
  tab        | "\t"
  x          | "X"
}

// The lines of a diff that puts `added` at or after line `at`.
fn written_as(format: Format, action: Edit, at: u16, added: Str) -> List<Text> {
  range = if action is :replace_several { "{at},{Int(at) + 1}" } else { "{at}" }
  command = range + if action is :append { "a" } else { "c" }
  match format {
    :unified => ["--- a/g", "+++ b/g", "@@ -{at},0 +{at} @@", "+{added}"]
    :context => [
      "*** a/g",
      "--- b/g",
      "*".repeat(15),
      "*** {range} ****",
      "--- {at} ----",
      (if action is :append { "+ " } else { "! " }) + added,
    ]
    :normal => ["Index: g", "{command}{at}", "> {added}"]
    :ed => ["Index: g", command, added, "."]
  }
}

test "both questions are asked about added code, in any format and wherever it is" (
  format: Format,
  action: Edit,
  at: u16,
  indent: List<Indent>,
  before: Bool,
  after: Bool,
) {
  margin = indent.map(it => it.text).join("")
  pasted = written_as(format, action, at, "theirs();").map(line => "{margin}{line}\n").join("")
  ours = diff(["ours();"])
  text = (if before { ours } else { "" }) + pasted + (if after { ours } else { "" })
  lines = patch_text.parse(text) catch _ { return }  // A patch that's refused does no harm.
  kinds = raised_by(lines, []).filter(it => it.text.contains("theirs();")).map(it => it.kind)
  expect kinds == [:origin, :copying]
}

test "an ordinary commit message isn't taken for code" {
  message = "Subject: 3d fixes\n\n*** Note ***\n2026\n\n1,2\n4a, 4c\n---\n f | 1 +\n\n"
  expect ids(message + diff(["a"]) + "-- \n2.39.5\n") == ids(diff(["a"]))
}

test "text that moves keeps its questions" {
  before = ids(diff(["a\nfalcon", "b"]), ["falcon"])
  expect ids(diff(["b", "a\nfalcon"], "other.c"), ["falcon"]) == before
  expect ids(diff(["b\n\na\nfalcon\n\nb"]), ["falcon"]) == before
}

test "text that changes gets new questions, and the rest keeps its own" {
  before = ids(diff(["a\nfalcon", "b"]), ["falcon"])
  expect ids(diff(["A\nfalcon", "b"]), ["falcon"]).difference(before).size == 2
  expect ids(diff(["a\n falcon", "b"]), ["falcon"]).difference(before).size == 3
}

test "a new term reopens just the lines that have it" {
  text = diff(["acme falcon\nfalcon"])
  expect ids(text, ["falcon", "acme"]).difference(ids(text, ["falcon"])).size == 1
  expect ids(text, ["falcon", "acme"]) == ids(text, ["acme", "falcon", "unused"])
}

// Answers are saved by id, so a build that changed one would ask again about text that's the same.
test "each kind of question has the id that earlier builds gave it" {
  expect ids(diff(["a\nacme falcon"]), ["falcon", "Acme"]).keys() == [
    "333b22dd7ce0407df62d8c55a5da30cb",
    "5cb67221f464881b3931abca98193906",
    "50b8739ed761b986b920979fcc9000f8",
  ]
  expect ids("--- a/x\n+++ b/x\n@@ -1,2 +0,0 @@\n-b\n-a\n").keys()
    == ["7edc55f06ce7ed4a9818bb929335cdf5"]
  expect ids("diff --git a/x b/y").keys() == ["16a018fd989b3cf1a8ca027b4c47bc28"]
  expect ids(removal(["a"]) + diff(["b"]) + rename("x", "y"))
    .has("68df533490b6cbbea640ea8b18b87f1a")
}

test "deleting a patch file, adding a blank line and changing a mode keep their earlier ids" {
  deleted = "diff --git a/x b/x\n--- a/x\n+++ b/x\n@@ -1 +1 @@\n-a\n+b"
  expect ids(removal(deleted.lines())).keys() == ["33f421562f1f1683813aeaca3d156088"]
  expect ids(Part.blank.text).keys() == ["d3e706e3c87f09a1ebc749d11e141750"]
  expect ids(Part.mode.text).keys() == ["24144659095477bd2e762598ea84b1b2"]
}
