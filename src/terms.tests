fn matches(line: Str, term: Str) -> Bool { found_in(line, [Pattern(term)]) == [term] }

test "a term is found however code spells it" {
  line = each(
    "// for Project Falcon",
    "PROJECT_FALCON_URL = 1",
    "new ProjectFalconClient()",
    "project-falcon.example.com",
    "project \t falcon",
    "Project\u{a0}Fal\u{200b}con",
    "ｐｒｏｊｅｃｔ ｆａｌｃｏｎ",
  )
  expect matches(line, "Project Falcon")
}

expect matches("STRASSE", "straße") and matches("Cafe\u{301}", "café")
expect matches("cafe\u{301}", "cafe")
expect matches("falcon", " Falcon ")

test "every letter is found in either case" {
  var missed = List<Char>()
  for code in u32(0)..0x2_0000 {
    letter = Char.of(code) else continue
    if not unicode.is_letter(letter) { continue }
    name = "{letter}x"
    for other in [
      unicode.upper(name),
      unicode.lower(name),
      "{unicode.upper_char(letter)}x",
      "{unicode.lower_char(letter)}x",
    ] {
      if other != name and not (matches(other, name) and matches(name, other)) {
        missed.push_unique(letter)
      }
    }
  }

  expect missed == []
}

test "a term is divided where a capital follows a lowercase letter" {
  expect matches("CAFÉ_ÉTÉ", each("CaféÉté", "Cafe\u{301}Été", "Café\u{200b}Été", "ＣａｆéÉｔé"))
  expect not matches("http_server", "HTTPServer") and not matches("s3_go", "S3Go")
}

test "a typographic dash is a dash, in the term or in the line" {
  dashed = "Smith{each("\u{2010}", "\u{2011}", "–", "—")}Jones"
  expect matches(dashed, "Smith Jones") and matches("SMITH_JONES", dashed)
}

// A broken spelling doesn't hide a whole one that overlaps it.
expect matches("b_o_bo_bo", "Bo Bo")

// Separate words aren't run together.
expect not matches("is a pointer", "SAP")
expect not matches("project", "Project Falcon")

// A term of punctuation matches only as it's written.
expect matches("a --- b", "---") and not matches("a b", "---")

// A slow model for ASCII, which follows the words of the rule.
fn model_words(term: Str) -> List<Text> {
  var words: List<Text> = [""]
  for at, byte in term.bytes {
    is_gap = byte is ' ' | '-' | '_'
    if is_gap or (at > 0 and term[at - 1] is 'a'..='z' and byte is 'A'..='Z') { words.push("") }
    if not is_gap { words[words.size - 1].push(byte.lower_ascii()) }
  }

  words.filter(word => not word.is_empty())
}

fn model_starts_with(text: [u8], words: [Text]) -> Bool {
  first = words.first() else return true
  rest = text.strip_prefix(first) else return false
  model_starts_with(rest[rest.skip(0, ascii_set(" -_"))..], words[1..])
}

fn model_matches(line: Str, term: Str) -> Bool {
  (lower, words) = (line.lower_ascii(), model_words(term))
  if words.is_empty() { return line.contains(term) }
  List.filled_by(lower.size, at => model_starts_with(lower.bytes[at..], words)).has(true)
}

// Returns every text of 1 to `max_size` of these letters.
fn all_texts(letters: Str, max_size: Int) -> List<Text> {
  if max_size == 0 { return [] }
  rests: List<Text> = [""] + all_texts(letters, max_size - 1)
  letters.char_list().flat_map(first => rests.map(rest => "{first}{rest}"))
}

test "every short line has just the terms that the model finds" {
  terms = all_texts("abA ", 4)
  patterns = terms.map(term => Pattern(term))
  for line in all_texts("aB_", 6) {
    expect (line, found_in(line, patterns)) == (line, terms.filter(it => model_matches(line, it)))
  }
}
