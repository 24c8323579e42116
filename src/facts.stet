// What people tell the service. Everything else is worked out from these on each request, so
// nothing can go stale.
import json { Json }
import time { Date }

// Both days are included.
pub data Period { from: Date, to: Date } where from <= to, "can't end before it starts"
pub Period is Json

const name_bytes = ascii_set_where(c => c is 'a'..='z' | 'A'..='Z' | '0'..='9' | '.' | '_' | '-')

pub type PatchName = Text
  where 1 <= it.size <= 100
      and it.bytes.all(byte => name_bytes.has(byte))
      and not it.starts_with("."),
    "must be 1 to 100 letters, digits, dots, dashes or underscores, and not start with a dot"

// The text is one that `patch_text.parse` accepts. `version` is its hash.
pub data Patch {
  text: Text,
  version: Text,
  line_count: Int,
  written: Period,
  depends_on: List<Text>,
}
