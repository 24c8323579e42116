// Undoes git's folding and escaping of mail headers and file names, which would hide a term in
// them.
import codec
import ./patch_text { Line }

// Folded or escaped text outside the hunks, on the lines `from` to `to`. It's a mail header if
// `is_mail`, and otherwise a line such as one that names a file. `raw` is the lines as the patch
// has them, and `text` is what git restores. `loose` undoes all that looks like an escape, even
// where git wouldn't.
pub data Escaped {
  from: Int,
  to: Int,
  is_mail: Bool,
  continuations: List<Text>,  // its lines after the first
  raw: Text,
  text: Text,
  loose: Text,
}

pub fn Escaped.is_mail_with(self, line: Line) -> Bool { @is_mail and @from <= line.number <= @to }

// Reads a file name's "\303" or a mail header's "=C3", as the byte and the size of its escape.
fn read_escape(bytes: [u8]) -> (u8, Int)? {
  (size, radix) = match bytes {
    ['\\', ..] => (4, 8)
    ['=', ..] => (3, 16)
    else => return none
  }

  (try u8.of(try (try bytes.slice(1, size)).parse_digits(radix)), size)
}

// Returns the bytes that the text stands for, if `read` reads its escapes.
fn unescape(text: Str, read: fn([u8]) -> (u8, Int)?) -> List<u8> {
  var bytes = List<u8>(), at = 0
  while at < text.size {
    (byte, size) = read(text.bytes[at..]) else (text[at], 1)
    bytes.push(byte)
    at += size
  }

  bytes
}

// Reads the bytes as UTF-8, and any that aren't as ISO-8859-1.
fn as_text(bytes: [u8]) -> Text {
  var text = "", at = 0
  while at < bytes.size {
    (c, size) = bytes.decode_char(at) else (Char(bytes[at]), 1)
    text.push_char(c)
    at += size
  }

  text
}

fn read_c_escape(bytes: [u8]) -> (u8, Int)? {
  ['\\', letter, ..] = bytes else return none
  if letter is '"' | '\\' { return (letter, 2) }

  // These stand for the control characters from 7 to 13.
  if "abtnvfr".find(letter) is some(n) { (u8(7 + n), 2) } else { read_escape(bytes) }
}

// Git escapes a name only between quotes.
fn unquote(raw: Str) -> Text {
  if raw.has('"') { as_text(unescape(raw, bytes => read_c_escape(bytes))) } else { raw }
}

type Charset = utf8 | latin1 | other

fn charset_named(name: Str) -> Charset {
  match name.lower_ascii().replace("-", "").replace("_", "") {
    "utf8" | "usascii" => :utf8
    "iso88591" | "latin1" => :latin1
    else => :other
  }
}

// A part of a mail header, which may end in the middle of a character.
data Piece { charset: Charset, bytes: List<u8> }

// Reads an encoded word from after its "=?", as in "UTF-8?q?caf=C3=A9?=", and returns what follows.
fn read_word(text: Str) -> (Piece, Str)? {
  (charset, rest) = text.cut('?')
  (encoding, tail) = (try rest).cut('?')
  (content, after) = (try tail).cut_text("?=")
  bytes = match encoding {
    "q" | "Q" =>
      unescape(content.replace("_", " "), it => if it[0] == '=' { read_escape(it) } else { none })
    "b" | "B" => try codec.from_base64_wrapped(content)
    else => return none
  }

  (Piece { charset: charset_named(charset), bytes }, try after)
}

// Unfolds a mail header, and divides it at its encoded words. Git applies no mail with a bad one.
fn pieces(written: [Text]) -> List<Piece> {
  unfolded = written.map(line => line.trim()).join(" ")
  header: Text = if is_field(unfolded, "from") { unquote(unfolded) } else { unfolded }
  var found = List<Piece>(), rest = header[..]
  loop {
    (plain, opened) = rest.cut_text("=?")
    (word, after) = read_word(opened else break) else break

    // The space between two encoded words is only there to divide them.
    if not plain.is_blank() {
      found.push(Piece { charset: :utf8, bytes: copy plain.bytes })
    }

    found.push(word)
    rest = after
  }

  found + [Piece { charset: :utf8, bytes: copy rest.bytes }]
}

// Only a patch that an earlier build stored can have another character set.
fn decode(written: [Text]) -> Text {
  as_text(pieces(written).flat_map(piece => match piece.charset {
    :utf8 => piece.bytes
    :latin1 | :other => Text.from_latin1(piece.bytes).into_bytes()
  }))
}

const word_start = "=?UTF-8?q?"
const word_end = "?="

// Answers are saved under ids that are made from this, so it can't change.
fn unescape_loosely(raw: Str) -> Text {
  joined = raw.replace("{word_end} {word_start}", "").replace(word_start, "").trim_suffix(word_end)
  unescape(joined, bytes => read_escape(bytes)).utf8_lossy()
}

pub fn continues_loosely(line: Str) -> Bool { line.starts_with(" {word_start}") }

// Reads "Subject: Fix" as "Subject".
fn field_name(line: Str) -> Str? {
  (name, value) = line.cut(':')
  if value is not none and name.bytes.all(byte => byte is '!'..='~') { name } else { none }
}

fn is_field(line: Str, name: Str) -> Bool {
  field_name(line) is some(it) and it.equals_no_case_ascii(name)
}

data Folded { line: Int, written: List<Text>, is_mail: Bool }

// Groups the lines outside the hunks, with each mail header's together. Those are at the start of
// each mail in a series, and git also takes an author and a subject from its body.
fn folded(lines: [Line]) -> List<Folded> {
  var found = List<Folded>(), is_in_head = true
  for at, line in lines {
    if line.kind is not :outside { continue }
    text = line.text
    if not found.is_empty() {
      edit last = found[found.size - 1]
      if continues_loosely(text) or (last.is_mail and text.get(0) is some(' ' | '\t')) {
        last.written.push(text)
        continue
      }
    }

    heads_hunk = lines.get(at + 1) is some(next) and next.kind is not :outside
    is_mail = not heads_hunk
      and field_name(text) is not none
      and (is_in_head or is_field(text, "from") or is_field(text, "subject"))
    found.push(Folded { line: line.number, written: [text], is_mail })
    is_in_head = is_mail or (text.starts_with("From ") and text.has(':'))
  }

  found
}

// Returns each text that reads differently once it's restored.
pub fn restored(lines: [Line]) -> List<Escaped> {
  folded(lines).filter_map(it => {
    Folded { line, written, is_mail } = it
    raw = written.join("")
    (text, loose) = (if is_mail { decode(written) } else { unquote(raw) }, unescape_loosely(raw))
    if text == written[0] and loose == written[0] { return none }
    Escaped {
      from: line,
      to: line + written.size - 1,
      is_mail,
      continuations: written[1..],
      raw,
      text,
      loose,
    }
  })
}

// Returns the line of the first mail header in a character set that can't be searched for terms.
pub fn unreadable_mail_header(lines: [Line]) -> Int? {
  groups = folded(lines)
  groups.first_where(
    it => it.is_mail and pieces(it.written).any(piece => piece.charset is :other)
  )?.line
}
