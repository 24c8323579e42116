const mailed = """
  From: Ann <ann@example.com>
  Subject: [PATCH] Retry on timeout

  + a bullet in the message
  ---
  diff --git a/net.c b/net.c
  --- a/net.c
  +++ b/net.c
  @@ -1,3 +1,6 @@ int send()
   start();
  -once();
  +retry();
  +check();
  +
  +log();

  diff --git a/old.c b/old.c
  --- a/old.c
  +++ /dev/null
  @@ -1 +0,0 @@
  -gone();
  \\ No newline at end of file
  """

fn texts_of(text: Str, kind: LineKind) -> List<Text> {
  parse(text).filter(line => line.kind == kind).map(line => "{line.text}")
}

test "a mailed patch is read, with either line ending" {
  text = mailed.replace("\n", each("\n", "\r\n"))
  expect texts_of(text, :added) == ["retry();", "check();", "", "log();"]
  expect texts_of(text, :removed) == ["once();", "gone();"]
  expect texts_of(text, :context) == ["start();", ""]
  expect parse(text)[8].text == "int send()"
  expect parse(text)[20].file == "old.c"
}

test "a blank line ends a passage" {
  expect passages(parse(mailed)) == [
    Passage { text: "retry();\ncheck();", file: "net.c", line: 12 },
    Passage { text: "log();", file: "net.c", line: 15 },
  ]
}

const top = "--- a/f\n+++ b/f\n"

test "a hunk's line that looks like a file's name is still a change" {
  text = "{top}@@ -1 +1,2 @@\n--- old\n+++ new\n+@@ -1 +1 @@\n"
  expect texts_of(text, :added) == ["++ new", "@@ -1 +1 @@"]
  expect texts_of(text, :removed) == ["-- old"]
}

expect parse("diff --git a/x b/y\nrename from x\nrename to y\n").size == 3

test "what can't be read exactly is refused" {
  expect parse("") fails Malformed { fault: :no_changes, .. }
  expect parse("+just a line") fails Malformed { fault: :no_changes, .. }
  expect parse("{top}@@ -0,0 +1 @@\n+a\n+b") fails Malformed { fault: :wrong_count, line: 5 }
  expect parse("{top}@@ -0,0 +1,2 @@\n+a") fails Malformed { fault: :wrong_count, line: 4 }
  expect parse("{top}@@ -1,2 +1 @@\n+a\n+b") fails Malformed { fault: :wrong_count, line: 5 }
  expect parse("{top}+a\n@@ -0,0 +1 @@\n+b") fails Malformed { fault: :wrong_count, line: 3 }
  expect parse("{top}@@ -0,0 +1,99999999999 @@") fails Malformed { fault: :bad_hunk, line: 3 }
  expect parse("{top}@@@ -1 -1 +1 @@@\n++a") fails Malformed { fault: :bad_hunk, line: 3 }
  expect parse("@@ -0,0 +1 @@\n+a") fails Malformed { fault: :bad_hunk, line: 1 }
  expect parse("diff --git a/x b/x\nGIT binary patch") fails Malformed { fault: :binary, line: 2 }
}

type Mark = plus | minus | space

test "any hunk reads back as it was written" (rows: List<(Mark, Text)>) {
  var body = "", expected = List<(LineKind, Text)>()
  for (mark, words) in rows {
    text = words.replace("\n", " ").replace("\r", " ")
    (prefix, kind) = match mark {
      :plus => ("+", LineKind.added)
      :minus => ("-", LineKind.removed)
      :space => (" ", LineKind.context)
    }

    body.add("{prefix}{text}\n")
    expected.push((kind, text))
  }

  (old_size, new_size) = (rows.count(row => row.0 != :plus), rows.count(row => row.0 != :minus))
  patch = "{top}@@ -1,{old_size} +1,{new_size} @@\n{body}"
  expect parse(patch)[3..].map(line => (line.kind, "{line.text}")) == expected
}

test "any text is refused, or has every line kept" (text: Text) {
  patch = "{top}@@ -1 +1 @@\n{text}"
  lines = parse(patch) catch _ { return }
  expect lines.size == patch.lines().size
}

test "a hunk's header gives its counts, and 1 for one that's left out" (
  old_lines: u32?,
  new_lines: u32?,
  start: u32,
  heading: Text,
) {
  ranges = [old_lines, new_lines].map(size => size.map(n => "{start},{n}") else "{start}")
  header = "@@ -{ranges[0]} +{ranges[1]} @@ {heading}"
  counts = Remaining { old_lines: old_lines else 1, new_lines: new_lines else 1 }
  expect read_hunk_header(header) == (counts, heading[..])
}

test "the lines of every hunk are read, each with its file" (files: List<List<List<Mark>>>) {
  var patch = "diff --git a/x b/y\n", expected = List<(Text, Text)>()
  for number, hunks in files {
    patch.add("--- a/f{number}\n+++ b/f{number}\n")
    for marks in hunks {
      patch.add("@@ -1,{marks.count(it => it != :plus)} +1,{marks.count(it => it != :minus)} @@\n")

      // Together, a removed and an added line look like the start of another file.
      for mark in marks {
        patch.add(match mark {
          :plus => "+++ b/z\n"
          :minus => "--- a/z\n"
          :space => "\n"
        })

        if mark is :plus { expected.push(("f{number}", "++ b/z")) }
      }
    }
  }

  added = parse(patch).filter(line => line.kind is :added)
  expect added.map(line => ("{line.file}", "{line.text}")) == expected
}
