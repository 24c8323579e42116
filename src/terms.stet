// Finds confidential terms in a line, as they're listed or as code would spell them.
import unicode

// For "Project Falcon", `spellings` has "project falcon" and "projectfalcon".
pub data Pattern { term: Text, spellings: List<Text> }

// Folds case and compatible forms, drops invisible characters, and turns each run of spaces, dashes
// and underscores into one space. The result has no space at either end.
fn simplify(text: Str) -> Text {
  var simple = "", is_gap = false
  for c in unicode.fold_full(unicode.nfkc(text)).chars {
    if c.is_space() or c is '-' | '_' {
      is_gap = not simple.is_empty()
    } else if not unicode.is_default_ignorable(c) {
      if is_gap { simple.push(' ') }
      simple.push_char(c)
      is_gap = false
    }
  }

  simple
}

pub fn Pattern.new(term: Str) -> Pattern {
  claim result.term == term

  spaced = simplify(term)
  var spellings: List<Text> = [spaced, spaced.replace(" ", "")]
  spellings.dedup()
  spellings.retain(spelling => not spelling.is_empty())  // An empty one would match every line.
  Pattern { term, spellings }
}

// Returns the terms that are in the line, even inside a longer word.
pub fn found_in(line: Str, patterns: [Pattern]) -> List<Text> {
  claim every pattern in patterns {
    if line.contains(pattern.term) { result.has(pattern.term) }
  }

  if patterns.is_empty() { return [] }
  simple = simplify(line)
  var found = List<Text>()
  for pattern in patterns {
    if line.contains(pattern.term) or pattern.spellings.any(spelling => simple.contains(spelling)) {
      found.push(pattern.term)
    }
  }

  found
}
