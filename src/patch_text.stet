// Reads a patch in the unified format, as written by git or by diff -u.
//
// The reader is strict, since a line that it misread would be published without a question.

// `outside` is any line that's outside a hunk's body, such as a file name or the commit message.
pub type LineKind = added | removed | context | outside

// `text` leaves out the mark that starts a hunk's line, and the ranges in a hunk's header. `number`
// counts the patch's own lines, from 1.
pub data Line { kind: LineKind, text: Str, file: Str, number: Int }

pub table Fault | problem: Literal {
  no_changes    | "there is no unified diff"
  binary        | "a binary change can't be reviewed"
  bad_hunk      | "this isn't the header of a hunk in a file"
  wrong_count   | "the lines don't match the counts in the hunk's header"
}

pub data Malformed { fault: Fault, line: Int }

// How many more lines a hunk has of the old file, and of the new one.
data Remaining { old_lines: u32 = 0, new_lines: u32 = 0 }

fn Remaining.is_done(self) -> Bool { @old_lines == 0 and @new_lines == 0 }

// Counts off one line of the hunk's body. Returns none if the hunk has no room for it.
fn Remaining.count_off(edit self, raw: Str) -> (LineKind, Str)? {
  if raw.strip_prefix("+") is some(text) and @new_lines > 0 {
    @new_lines -= 1
    return (:added, text)
  }

  if raw.strip_prefix("-") is some(text) and @old_lines > 0 {
    @old_lines -= 1
    return (:removed, text)
  }

  // Mail programs strip the space from an empty line of context.
  if (raw.starts_with(" ") or raw.is_empty()) and @old_lines > 0 and @new_lines > 0 {
    @old_lines -= 1
    @new_lines -= 1
    return (:context, raw.trim_prefix(" "))
  }

  if raw.starts_with("\\") { (:outside, raw) } else { none }  // "\ No newline at end of file"
}

// Reads "12,3" as 3, and "12" as 1.
fn range_size(range: Str) -> u32? {
  claim if result is not none {
    every byte in range.bytes { byte is '0'..='9' | ',' }
  }

  (start, size) = range.cut(',')
  _ = try start.to_u64()
  u32.of(try (size else "1").to_u64())
}

spec fn is_heading_of(raw: Str, heading: Str) -> Bool {
  raw.starts_with("@@ -") and raw.ends_with(heading) and every at in 0..raw.size - heading.size {
    raw[at] is '0'..='9' | '@' | '-' | '+' | ',' | ' '
  }
}

// Reads "@@ -1,3 +1,4 @@ heading" as its counts and its heading.
fn read_hunk_header(raw: Str) -> (Remaining, Str)? {
  claim never panics
  claim if result is some((_, heading)) { is_heading_of(raw, heading) }

  (ranges, heading) = (try raw.strip_prefix("@@ -")).cut_text(" @@")
  (old_range, new_range) = ranges.cut_text(" +")
  counts = Remaining {
    old_lines: try range_size(old_range),
    new_lines: try range_size(try new_range),
  }

  (counts, (try heading).trim_prefix(" "))
}

// Reads the lines "--- a/x" and "+++ b/x" as x.
fn read_file_name(previous: Str, raw: Str) -> Str? {
  old_name = (try previous.strip_prefix("--- ")).cut('\t').0
  new_name = (try raw.strip_prefix("+++ ")).cut('\t').0
  if new_name == "/dev/null" { old_name.trim_prefix("a/") } else { new_name.trim_prefix("b/") }
}

pub fn is_binary(raw: Str) -> Bool {
  raw == "GIT binary patch" or (raw.starts_with("Binary files ") and raw.ends_with(" differ"))
}

// Whether the line has all of the raw line's text, and is of the kind that its mark says.
pub spec fn Line.is_read_from(self, raw: Str) -> Bool {
  match @kind {
    :added => raw == "+" + @text
    :removed => raw == "-" + @text
    :context => raw == " " + @text or (raw.is_empty() and @text.is_empty())
    :outside => raw == @text or is_heading_of(raw, @text)
  }
}

// The counts in a hunk's header, and zeros for any other line.
spec fn promised(raw: Str) -> Remaining {
  if read_hunk_header(raw) is some((counts, _)) { counts } else { Remaining {} }
}

// How many more lines of the old file, and of the new one, the hunks' headers count than were read.
spec fn old_lines_owed(raws: [Str], lines: [Line]) -> Int {
  raws.sum(raw => Int(promised(raw).old_lines))
    - lines.count(line => line.kind is :removed | :context)
}

spec fn new_lines_owed(raws: [Str], lines: [Line]) -> Int {
  raws.sum(raw => Int(promised(raw).new_lines))
    - lines.count(line => line.kind is :added | :context)
}

spec fn ends_outside_hunk(raws: [Str], lines: [Line]) -> Bool {
  old_lines_owed(raws, lines) == 0 and new_lines_owed(raws, lines) == 0
}

// Returns one Line for each line of the text.
pub fn parse(text: Str) -> List<Line> {
  spec raws = text.lines()
  claim if succeeds {
    result.size == raws.size
      and every at, line in result { line.number == at + 1 and line.is_read_from(raws[at]) }
  }

  // Each hunk has just the lines that its header counts, so none is taken to be outside it.
  claim if succeeds { ends_outside_hunk(raws, result) }
  claim if succeeds {
    every at, line in result {
      if line.kind is :outside and not raws[at].starts_with("\\") {
        ends_outside_hunk(raws[..at], result[..at])
      }
    }
  }

  // The harm is an added line that passes for something else. After the first hunk begins, the only
  // other line with a plus is the one that names a file.
  claim if succeeds {
    every at, line in result {
      if raws[at].starts_with("+") and (any earlier in 0..at { raws[earlier].starts_with("@@") }) {
        line.kind is :added or raws[at].starts_with("+++ ")
      }
    }
  }

  var lines = List<Line>(), remaining = Remaining {}, has_changes = false
  var file: Str = "", previous_outside: Str = ""
  for index, raw in text.lines() {
    invariant lines.size == index
    invariant every at, line in lines { line.number == at + 1 and line.is_read_from(raws[at]) }
    invariant remaining.old_lines == old_lines_owed(raws[..index], lines)
    invariant remaining.new_lines == new_lines_owed(raws[..index], lines)
    invariant every at, line in lines {
      if line.kind is :outside and not raws[at].starts_with("\\") {
        ends_outside_hunk(raws[..at], lines[..at])
      }
    }

    invariant has_changes or every earlier in 0..index { not raws[earlier].starts_with("@@") }
    invariant has_changes or remaining.is_done()
    invariant every at, line in lines {
      if raws[at].starts_with("+") and (any earlier in 0..at { raws[earlier].starts_with("@@") }) {
        line.kind is :added or raws[at].starts_with("+++ ")
      }
    }

    number = index + 1
    if not remaining.is_done() {
      (kind, body) = remaining.count_off(raw)
        else fail Malformed { fault: :wrong_count, line: number }
      lines.push(Line { kind, text: body, file, number })
      continue
    }

    var shown = raw
    if is_binary(raw) {
      fail Malformed { fault: :binary, line: number }
    } else if raw.starts_with("@@") {
      (counts, heading) = read_hunk_header(raw)
        else fail Malformed { fault: :bad_hunk, line: number }
      if file.is_empty() { fail Malformed { fault: :bad_hunk, line: number } }
      remaining = copy counts
      shown = heading
      has_changes = true
    } else if raw.starts_with("diff --git ") {
      file = ""
      has_changes = true  // A rename or a change of mode has no hunk.
    } else if read_file_name(previous_outside, raw) is some(name) {
      file = name
    } else if raw.starts_with("+") and (has_changes or not file.is_empty()) {
      fail Malformed { fault: :wrong_count, line: number }
    }

    lines.push(Line { kind: :outside, text: shown, file: "", number })
    previous_outside = raw
  }

  if not remaining.is_done() { fail Malformed { fault: :wrong_count, line: lines.size } }
  if not has_changes { fail Malformed { fault: :no_changes, line: 1 } }
  lines
}

pub fn Line.is_added_text(self) -> Bool { @kind is :added and not @text.is_blank() }

// A run of added lines with no blank line in it. `line` is the number of its first.
pub data Passage { text: Text, file: Str, line: Int }

pub spec fn adds_text(lines: [Line], at: Int) -> Bool {
  0 <= at < lines.size and lines[at].kind is :added and not lines[at].text.is_blank()
}

// The text of the passage that has this line, from its start to the end of the line.
pub spec fn passage_through(lines: [Line], at: Int) -> [u8] {
  decreases at

  if not adds_text(lines, at) { return [] }
  if not adds_text(lines, at - 1) { return lines[at].text }
  passage_through(lines, at - 1) + "\n" + lines[at].text
}

// The whole text of the passage that has this line.
pub spec fn passage_around(lines: [Line], at: Int) -> [u8] {
  decreases lines.size - at

  if adds_text(lines, at + 1) { passage_around(lines, at + 1) } else { passage_through(lines, at) }
}

pub fn passages(lines: [Line]) -> List<Passage> {
  claim every at in 0..lines.size {
    if adds_text(lines, at) {
      any passage in result { passage.text == passage_around(lines, at) }
    }
  }

  claim every passage in result {
    any at in 0..lines.size {
      adds_text(lines, at) and passage.text == passage_around(lines, at)
    }
  }

  var found = List<Passage>(), is_open = false
  for index, line in lines {
    invariant is_open == adds_text(lines, index - 1)
    invariant if is_open {
      found.size > 0 and found[found.size - 1].text == passage_through(lines, index - 1)
    }

    spec closed = found.size - Int(is_open)

    invariant every at in 0..index {
      if adds_text(lines, at) {
        (is_open and passage_around(lines, at) == passage_around(lines, index - 1))
          or any n in 0..closed { found[n].text == passage_around(lines, at) }
      }
    }

    invariant every n in 0..closed {
      any at in 0..index {
        adds_text(lines, at) and found[n].text == passage_around(lines, at)
      }
    }

    if line.is_added_text() {
      if is_open {
        found[found.size - 1].text.add("\n{line.text}")
      } else {
        found.push(Passage { text: line.text, file: line.file, line: line.number })
      }
    }

    is_open = line.is_added_text()
  }

  found
}

// What GNU patch skips at the start of a line, and what mail quotes a line with.
const indent = ascii_set(" \tX>")
const range_bytes = ascii_set("0123456789,")

// Whether this line starts a hunk that `parse` doesn't read: an indented one, or one of a context
// diff ("*** 1,2 ****"), a normal diff ("1,2c3") or an ed script ("1a").
fn starts_foreign_hunk(line: Str) -> Bool {
  text = line.trim_chars(indent)
  if text.starts_with("@@ -") { return true }
  if text.strip_prefix("*** ") is some(range) { return range.get(0) is some('0'..='9') }
  text.get(0) is some('0'..='9') and text.trim_chars(range_bytes) is "a" | "c" | "d"
}

// Returns the text outside the hunks, from where it starts to look like another kind of diff. Git
// ignores such a change, but patch applies it. Where it ends isn't worked out, to be safe.
pub fn foreign_change(lines: [Line]) -> Passage? {
  outside = lines.filter(line => line.kind is :outside)
  start = try outside.find_where(line => starts_foreign_hunk(line.text))
  text = outside[start..].map(line => line.text).join("\n")
  Passage { text, file: "", line: outside[start].number }
}
