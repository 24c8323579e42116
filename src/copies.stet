// Finds the answers that are copies of one another, so that correcting one doesn't leave the rest
// to clear the same lines.
import ./footprints { Footprint }

// One revision's copying of answers, from the passages that it regrouped to some that it formed.
pub data Copying { sources: List<Footprint>, targets: List<Footprint> }

// A way across a copying, to the passages on its other side.
data Crossing { copying: Size, is_forward: Bool }

// Returns the ids of the answers that were copied to or from the changed ones, at any remove, and
// are about one of their lines.
pub fn reached_from(changed: Set<Text>, copyings: [Copying]) -> Set<Text> {
  var lines = Set<u64>(), crossings = Map<Str, List<Crossing>>()
  for at, copying in copyings {
    for (side, is_forward) in [(copying.sources[..], true), (copying.targets[..], false)] {
      for passage in side {
        if changed.has(passage.id) { lines.extend(passage.lines) }
        crossings.get_or_insert(passage.id, []).push(Crossing { copying: at, is_forward })
      }
    }
  }

  var reached = Set<Text>(), crossed = Set<Crossing>()
  var pending = changed.keys().flat_map(id => crossings.get(id) else [])
  while pending.pop() is some(crossing) {
    if not crossed.add(crossing) { continue }
    copying = copyings[crossing.copying]
    for passage in if crossing.is_forward { copying.targets[..] } else { copying.sources[..] } {
      if not passage.lines.any(line => lines.has(line)) { continue }
      reached.add(passage.id)

      // Turning back would reach the other half of a split, whose lines only look the same.
      edit untried = crossings[passage.id]
      pending.extend(untried.filter(next => next.copying != crossing.copying))
      untried.retain(next => next.copying == crossing.copying)
    }
  }

  reached
}
