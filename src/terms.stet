// Finds confidential terms in a line, as they're listed or as code would spell them.
import unicode

// Text with its gaps taken out. A gap is a run of spaces, dashes and underscores, and `follows_gap`
// says for each byte of `letters` whether there was one just before it.
type Words { letters: Text, follows_gap: List<Bool> } where follows_gap.size == letters.size

// Also folds case and compatible forms, and drops invisible characters.
fn Words.new(text: Str) -> Words {
  var letters = "", follows_gap = List<Bool>(), is_gap = false
  for c in unicode.fold_full(unicode.nfkc(text)).chars {
    if c.is_space() or c == '_' or unicode.category(c) is :dash_punctuation {
      is_gap = true
    } else if not unicode.is_default_ignorable(c) {
      letters.push_char(c)
      follows_gap.push(is_gap)
      follows_gap.grow_to(letters.size, false)
      is_gap = false
    }
  }

  Words { letters, follows_gap }
}

// With the term's letters laid over these from `at`, returns where a gap last breaks one of its
// words, as an offset in the term.
fn Words.last_break(self, term: Words, at: Int) -> Int? {
  for offset in reverse 1..term.letters.size {
    if @follows_gap[at + offset] and not term.follows_gap[offset] { return offset }
  }

  none
}

// Whether the term's letters are here, with no gap except between its words.
fn Words.spell(self, term: Words) -> Bool {
  if term.letters.is_empty() { return false }  // It would match every line.
  var from = 0
  loop {
    at = from + (@letters.bytes[from..].find_bytes(term.letters) else return false)
    gap = @last_break(term, at) else return true

    // No match can start until the broken word has moved past the gap.
    word_start = term.follows_gap[..gap].find_last_where(it => it) else 0
    from = at + gap - word_start
  }
}

// Turns "AcmeCorp" into "Acme Corp". An accent or an invisible character goes with its letter.
fn divide_at_capitals(term: Str) -> Text {
  var divided = "", follows_lower = false
  for c in term.chars {
    if follows_lower and unicode.is_upper(c) { divided.push(' ') }
    divided.push_char(c)
    if unicode.category(c) is not :nonspacing_mark and not unicode.is_default_ignorable(c) {
      follows_lower = unicode.is_lower(c)
    }
  }

  divided
}

pub type Pattern { pub readonly term: Text, words: Words }

pub fn Pattern.new(term: Str) -> Pattern {
  claim result.term == term

  Pattern { term, words: Words(divide_at_capitals(term)) }
}

// Returns the terms that are in the line, even inside a longer word.
pub fn found_in(line: Str, patterns: [Pattern]) -> List<Text> {
  claim every pattern in patterns {
    if line.contains(pattern.term) { result.has(pattern.term) }
  }

  if patterns.is_empty() { return [] }
  words = Words(line)
  var found = List<Text>()
  for pattern in patterns {
    if line.contains(pattern.term) or words.spell(pattern.words) { found.push(pattern.term) }
  }

  found
}
