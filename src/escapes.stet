// Undoes git's escaping of file names and mail headers, which would hide a term in them.
import ./patch_text { Line }

// `raw` is the header as the patch has it, with any lines that it was folded onto.
pub data Unescaped { text: Text, raw: Text, line: Int }

// A mail header that isn't all ASCII is written between these, on each of its lines.
const word_start = "=?UTF-8?q?"
const word_end = "?="

// Reads a file name's "\303" or a mail header's "=C3", as the byte and the size of its escape.
fn read_escape(bytes: [u8]) -> (u8, Int)? {
  (size, radix) = match bytes {
    ['\\', ..] => (4, 8)
    ['=', ..] => (3, 16)
    else => return none
  }

  (try u8.of(try (try bytes.slice(1, size)).parse_digits(radix)), size)
}

fn unescape(raw: Str) -> Text {
  joined = raw.replace("{word_end} {word_start}", "").replace(word_start, "").trim_suffix(word_end)
  var bytes = List<u8>(), at = 0
  while at < joined.size {
    (byte, size) = read_escape(joined.bytes[at..]) else (joined[at], 1)
    bytes.push(byte)
    at += size
  }

  bytes.utf8_lossy()
}

// Returns the headers that read differently once they're unescaped.
pub fn unescaped_headers(lines: [Line]) -> List<Unescaped> {
  var unfolded = List<(Text, Int)>()
  for line in lines {
    if line.kind is not :header { continue }
    if line.text.starts_with(" {word_start}") and not unfolded.is_empty() {
      unfolded[unfolded.size - 1].0.add(line.text)
    } else {
      unfolded.push((line.text, line.number))
    }
  }

  unfolded
    .map(((raw, line)) => Unescaped { text: unescape(raw), raw, line })
    .filter(header => header.text != header.raw)
}
