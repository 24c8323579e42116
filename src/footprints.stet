// What's stored of a passage, so that its lines can be followed after its patch has changed.
import sha256
import ./questions { Kind, Question }

// A question about a passage. Its lines are hashed, since this outlasts the patch.
pub data Footprint { id: Text, lines: List<u64> }

pub fn line_hash(kind: Kind, line: Str) -> u64 {
  sha256.sha256("{kind.name}\n{line}").be64(0) else panic("a hash has 32 bytes")
}

pub fn Footprint.new(passage: Question) -> Footprint {
  lines = passage.text.split('\n').map(line => line_hash(passage.kind, line))
  Footprint { id: passage.id, lines }
}

// Identical passages get one between them.
pub fn of_each(passages: [Question]) -> List<Footprint> {
  Map.of(passages, passage => (passage.id, Footprint(passage))).values()
}
