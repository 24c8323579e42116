// Finds the files that a patch renames. Only a `diff --git` can rename one, and git does so
// whenever the old and new names differ, with or without its `rename` lines.
import ./patch_text { Line }

const file_start = "diff --git "

// Returns the rest of the first line that starts this way.
fn value_of(details: [Line], start: Str) -> Str? {
  from details

  (try details.first_where(line => line.text.starts_with(start))).text.strip_prefix(start)
}

// Reads "a/x" as x, without any quotes around it or time after it.
fn unprefixed(name: Str) -> Str {
  path = name.cut('\t').0.trim_chars("\"")
  if path == "/dev/null" { path } else { path.cut('/').1 else path }
}

// Returns the names in a file's `---` and `+++` lines, or else the two halves of `both`.
fn old_and_new_names(both: Str, details: [Line]) -> (Text, Text) {
  if value_of(details, "--- ") is some(from) and value_of(details, "+++ ") is some(to) {
    return (unprefixed(from), unprefixed(to))
  }

  words = both.split(' ').list()
  half = words.size / 2
  (unprefixed(words[..half].join(" ")), unprefixed(words[half..].join(" ")))
}

// `both` is the rest of a file's `diff --git` line, and `details` are the lines between it and a
// hunk.
fn read_rename(both: Str, details: [Line]) -> Text? {
  from = value_of(details, "rename from ") else value_of(details, "rename old ")
  to = value_of(details, "rename to ") else value_of(details, "rename new ")
  (old_name, new_name) = old_and_new_names(both, details)
  if from is none and to is none {
    if old_name == new_name or old_name == "/dev/null" or new_name == "/dev/null" { return none }
    if ["copy from ", "copy to "].all(start => value_of(details, start) is not none) { return none }
  }

  "rename from {from else old_name}\nrename to {to else new_name}"
}

// Returns each rename as the two lines that git writes for one.
pub fn found_in(lines: [Line]) -> List<Text> {
  var found = List<Text>()
  for at, line in lines {
    if line.kind is not :outside { continue }
    both = line.text.strip_prefix(file_start) else continue
    rest = lines[at + 1..]
    end = rest.find_where(next => next.kind is not :outside or next.text.starts_with(file_start))
    if read_rename(both, rest[..end else rest.size]) is some(rename) { found.push(rename) }
  }

  found
}
