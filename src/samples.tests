// Values that several test files use.
import codec
import time { Date }
import ./facts { Party, Period }

// A patch with one hunk for each passage.
pub fn diff(passages: [Str], file: Str = "main.c") -> Text {
  var text = "--- a/{file}\n+++ b/{file}\n"
  for index, passage in passages {
    lines = passage.split('\n').list()
    text.add("@@ -{index * 10},0 +{index * 10 + 1},{lines.size} @@\n")
    for line in lines { text.add("+{line}\n") }
  }

  text
}

// A patch that removes these lines.
pub fn removal(lines: [Str], file: Str = "main.c") -> Text {
  "--- a/{file}\n+++ b/{file}\n@@ -1,{lines.size} +0,0 @@\n" + lines.map(it => "-{it}\n").join("")
}

pub fn rename(from: Str, to: Str) -> Text {
  "diff --git a/{from} b/{to}\nsimilarity index 100%\nrename from {from}\nrename to {to}\n"
}

// What git format-patch writes for a commit that adds a file of one line. `quoted` is the file's
// name as git escapes it, if it has to.
pub fn mailed(headers: Str, quoted: Str? = none) -> Text {
  [name, old_name, new_name] = ["", "a/", "b/"].map(side => if quoted is some(it) {
    "\"{side}{it}\""
  } else {
    "{side}f.c"
  }) else panic("there are three")

  """
    From ce2d04cc1525fa1fb19f50ba7d8278970a5ed714 Mon Sep 17 00:00:00 2001
    Date: Sat, 1 Aug 2026 09:00:00 +0000
    {headers}

    ---
     {name} | 1 +
     1 file changed, 1 insertion(+)
     create mode 100644 {name}

    diff --git {old_name} {new_name}
    new file mode 100644
    index 0000000..a4c8098
    --- /dev/null
    +++ {new_name}
    @@ -0,0 +1 @@
    +x();
    --{" "}
    2.39.5

    """
}

// Escapes a file's name as git does, without the quotes around it.
pub fn c_escaped(name: Str) -> Text {
  escaped = name.bytes.map(byte => match byte {
    '\t' => "\\t"
    '"' | '\\' => "\\{Char(byte)}"
    128..=255 => "\\{Int(byte).to_radix(8, 3)}"
    else => "{Char(byte)}"
  })

  escaped.join("")
}

// `strict_utf8` escapes all but letters, and those that start with `lower` name their character set
// in lower case.
pub type Encoding = plain | utf8 | strict_utf8 | lower_utf8 | latin1 | lower_latin1 | base64

fn Encoding.leaves(self, byte: u8) -> Bool {
  if self is :strict_utf8 { return byte.is_letter() }
  byte > ' ' and byte < 127 and byte is not '=' | '?' | '_'
}

fn encoded_word(piece: Str, encoding: Encoding) -> Text {
  if encoding is :base64 { return "=?UTF-8?B?{codec.base64(piece)}?=" }
  is_latin1 = encoding is :latin1 | :lower_latin1
  codes = if is_latin1 { piece.char_list().map(c => Int(c)) } else { piece.bytes.map(b => Int(b)) }
  escaped = codes.map(code => match u8.of(code) {
    some(byte) if encoding.leaves(byte) => "{Char(byte)}"
    else => "={code.hex(2).upper_ascii()}"
  })

  charset = if is_latin1 { "ISO-8859-1" } else { "UTF-8" }
  is_lower = encoding is :lower_utf8 | :lower_latin1
  "=?{if is_lower { charset.lower_ascii() } else { "{charset}" }}?q?{escaped.join("")}?="
}

// Encodes a mail header's value. Like git, it folds without regard to words, here after every
// `width` characters.
pub fn encoded(value: Str, encoding: Encoding, width: Int) -> Text {
  pieces = value.char_list().chunks(width).map(it => it.map(c => "{c}").join(""))
  pieces.map(piece => encoded_word(piece, encoding)).join("\n ")
}

pub fn date(text: Str) -> Date { Date.parse(text) else panic("a test has a bad date") }

pub fn period(from: Str, to: Str) -> Period { Period { from: date(from), to: date(to) } }

pub fn march() -> Period { period("2026-03-01", "2026-03-31") }

pub fn party(name: Str) -> Party { Party.read(name) else panic("a test has a bad name") }

// A patch that raises seven questions. Its passages are at lines 5 and 6, 8 and 12.
pub const net_and_vendor = """
  --- a/net.c
  +++ b/net.c
  @@ -1,1 +1,4 @@
  -once();
  +a();
  +b();
  +
  +c();
  --- a/vendor/z.c
  +++ b/vendor/z.c
  @@ -1,0 +1,1 @@
  +inflate();
  """
