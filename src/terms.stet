// Finds confidential terms in a line, as they're listed or as code would spell them.
import unicode

// Text with its gaps taken out. A gap is a run of spaces, dashes and underscores, and `follows_gap`
// says for each byte of `letters` whether there was one just before it.
type Words { letters: Text, follows_gap: List<Bool> } where follows_gap.size == letters.size

// Turkish pairs I with ı and İ with i, so all four are one letter here. Folding can leave an accent
// apart from its letter, so they're composed again.
fn fold(text: Str) -> Text {
  unicode.nfc(unicode.fold_full(unicode.nfkc(text)).replace("ı", "i").replace("i\u{307}", "i"))
}

// Also folds case and compatible forms, and drops invisible characters.
fn Words.new(text: Str) -> Words {
  var letters = "", follows_gap = List<Bool>(), is_gap = false
  for c in fold(text).chars {
    if c.is_space() or c == '_' or unicode.category(c) is :dash_punctuation {
      is_gap = true
    } else if not unicode.is_default_ignorable(c) {
      letters.push_char(c)
      follows_gap.push(is_gap)
      follows_gap.grow_to(letters.size, false)
      is_gap = false
    }
  }

  Words { letters, follows_gap }
}

// Whether the term's letters start at `at`, with no gap except between its words.
spec fn Words.spell_at(self, term: Words, at: Int) -> Bool {
  appears_at(@letters.bytes, term.letters.bytes, at) and every offset in 1..term.letters.size {
    if @follows_gap[at + offset] { term.follows_gap[offset] }
  }
}

// With the term's letters laid over these from `at`, returns where a gap last breaks one of its
// words, as an offset in the term.
fn Words.last_break(self, term: Words, at: Int) -> Int? {
  for offset in reverse 1..term.letters.size {
    if @follows_gap[at + offset] and not term.follows_gap[offset] { return offset }
  }

  none
}

fn Words.spell(self, term: Words) -> Bool {
  claim result
    == (not term.letters.is_empty() and any at in 0..@letters.size { @spell_at(term, at) })

  if term.letters.is_empty() { return false }  // It would match every line.
  var from = 0
  loop {
    at = from + (@letters.bytes[from..].find_bytes(term.letters) else return false)
    gap = @last_break(term, at) else return true

    // No match can start until the broken word has moved past the gap.
    word_start = term.follows_gap[..gap].find_last_where(it => it) else 0
    from = at + gap - word_start
  }
}

// Turns "AcmeCorp" into "Acme Corp". An accent or an invisible character goes with its letter.
fn divide_at_capitals(term: Str) -> Text {
  var divided = "", follows_lower = false
  for c in term.chars {
    if follows_lower and unicode.is_upper(c) { divided.push(' ') }
    divided.push_char(c)
    if unicode.category(c) is not :nonspacing_mark and not unicode.is_default_ignorable(c) {
      follows_lower = unicode.is_lower(c)
    }
  }

  divided
}

pub type Pattern { pub readonly term: Text, words: Words }

pub fn Pattern.new(term: Str) -> Pattern {
  claim result.term == term

  Pattern { term, words: Words(divide_at_capitals(term)) }
}

// Whether the line has the term as it's listed, or with its words joined in any other way.
pub spec fn Pattern.is_in(self, line: Str) -> Bool {
  words = Words(line)
  line.contains(@term)
    or (not @words.letters.is_empty()
      and any at in 0..words.letters.size { words.spell_at(@words, at) })
}

// Returns the terms that are in the line, even inside a longer word.
pub fn found_in(line: Str, patterns: [Pattern]) -> List<Text> {
  claim every pattern in patterns {
    if pattern.is_in(line) { result.has(pattern.term) }
  }

  claim every term in result {
    any pattern in patterns { pattern.term == term and pattern.is_in(line) }
  }

  if patterns.is_empty() { return [] }
  words = Words(line)
  var found = List<Text>()
  for pattern in patterns {
    if line.contains(pattern.term) or words.spell(pattern.words) { found.push(pattern.term) }
  }

  found
}
