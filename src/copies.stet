// Remembers which answers are copies of one another, so that correcting one doesn't leave the rest
// to clear the same lines.
import sha256
import ./questions { Kind, Question }

// A question about a passage. Its lines are hashed, since this outlasts the patch.
pub data Footprint { id: Text, lines: List<u64> }

// One revision's regrouping, from the passages that lines left to those that they formed. It copied
// answers to `targets`, and none to `others`. Earlier builds recorded neither those nor the patch.
pub data Carry {
  sources: List<Footprint>,
  targets: List<Footprint>,
  others: List<Footprint> = [],
  patch: Text? = none,
}

pub fn line_hash(kind: Kind, line: Str) -> u64 {
  sha256.sha256("{kind.name}\n{line}").be64(0) else panic("a hash has 32 bytes")
}

pub fn footprint(passage: Question) -> Footprint {
  lines = passage.text.split('\n').map(line => line_hash(passage.kind, line))
  Footprint { id: passage.id, lines }
}

pub fn footprints(passages: [Question]) -> List<Footprint> {
  Map.of(passages, passage => (passage.id, footprint(passage))).values()
}

pub fn Carry.new(sources: [Question], targets: [Question]) -> Carry {
  Carry { sources: footprints(sources), targets: footprints(targets) }
}

pub fn Carry.formed(self) -> List<Footprint> { @targets + @others }

fn line_count(passages: [Footprint]) -> Int { passages.sum(passage => passage.lines.size) }

// Returns how many of its lines record the copying of answers, and how many only where text went.
pub fn Carry.line_counts(self) -> (Int, Int) {
  (sources, others) = (line_count(@sources), line_count(@others))
  if @targets.is_empty() { (0, sources + others) } else { (sources + line_count(@targets), others) }
}

// A way across a carry, to the passages on its other side.
data Crossing { carry: Size, is_forward: Bool }

// Returns the ids of the answers that were copied to or from the changed ones, at any remove, and
// are about one of their lines.
pub fn reached_from(changed: Set<Text>, carries: [Carry]) -> Set<Text> {
  var lines = Set<u64>(), crossings = Map<Str, List<Crossing>>()
  for at, carry in carries {
    if carry.targets.is_empty() { continue }
    for (side, is_forward) in [(carry.sources[..], true), (carry.targets[..], false)] {
      for passage in side {
        if changed.has(passage.id) { lines.extend(passage.lines) }
        crossings.get_or_insert(passage.id, []).push(Crossing { carry: at, is_forward })
      }
    }
  }

  var reached = Set<Text>(), crossed = Set<Crossing>()
  var pending = changed.keys().flat_map(id => crossings.get(id) else [])
  while pending.pop() is some(crossing) {
    if not crossed.add(crossing) { continue }
    carry = carries[crossing.carry]
    for passage in if crossing.is_forward { carry.targets[..] } else { carry.sources[..] } {
      if not passage.lines.any(line => lines.has(line)) { continue }
      reached.add(passage.id)

      // Turning back would reach the other half of a split, whose lines only look the same.
      edit untried = crossings[passage.id]
      pending.extend(untried.filter(next => next.carry != crossing.carry))
      untried.retain(next => next.carry == crossing.carry)
    }
  }

  reached
}
