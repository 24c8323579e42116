// Follows lines through the revisions that regrouped them, to find the passages that their dates
// hold.
import graph { UnionFind }
import ./facts { LineDates, Period }
import ./footprints { Footprint }

// Where one revision of a patch moved lines: from the passages that it regrouped to those that it
// formed. Earlier builds didn't record the patch.
pub data Move { patch: Text?, sources: List<Footprint>, formed: List<Footprint> }

pub type Dated = Map<Text, LineDates>  // by question id

// Returns whether the line had no dates as early as these.
pub fn lower(edit dates: LineDates, line: u64, had: Period) -> Bool {
  if dates.get(line) is some(known) and not had.is_before(known) { return false }
  dates[line] = had
  true
}

// Some passages, and those that their lines may have gone to.
data Flow { sources: List<Footprint> = [], targets: List<Footprint> = [] }

// Returns a number for each of the sources and then the targets. Two have the same if they're
// linked by lines that only one source has.
fn link(sources: [Footprint], targets: [Footprint]) -> List<Size> {
  var only_source = Map<u64, Size?>(), groups = UnionFind.new()
  for at, source in sources {
    for line in source.lines {
      edit holder = only_source.get_or_insert(line, at)
      if holder != at { holder = none }
    }
  }

  for at, target in targets {
    for line in target.lines {
      if only_source.get(line) is some(some(source)) { _ = groups.union(source, sources.size + at) }
    }
  }

  groups.labels(sources.size + targets.size)
}

// Linked passages that have just the same lines before and after are a flow of their own, so that a
// line such as `}` doesn't take their dates to others. The rest are one flow.
fn flows_in(move: Move) -> List<Flow> {
  passages = move.sources + move.formed
  groups = link(move.sources, move.formed)
  var gained = Map<(Size, u64), Int>()
  for at, passage in passages {
    step = if at < move.sources.size { -1 } else { 1 }
    for line in passage.lines { gained.get_or_insert((groups[at], line), 0) += step }
  }

  uneven = Set.of(gained.filter_map((key, count) => if count == 0 { none } else { key.0 }))
  var flows = Map<Size?, Flow>()
  for at, passage in passages {
    edit flow = flows.get_or_insert(if uneven.has(groups[at]) { none } else { groups[at] }, Flow {})
    if at < move.sources.size { flow.sources.push(passage) } else { flow.targets.push(passage) }
  }

  flows.values()
}

// Gives each line in `to` the earliest dates that it has in `from`, and returns whether any is
// news.
fn pass(edit dated: Dated, from: [Footprint], to: [Footprint]) -> Bool {
  var dates = LineDates(), is_changed = false
  for passage in from {
    for line, had in dated.get(passage.id) else continue { _ = lower(edit dates, line, had) }
  }

  for passage in to {
    for line in passage.lines {
      had = dates.get(line) else continue
      if lower(edit dated.get_or_insert(passage.id, Map()), line, had) { is_changed = true }
    }
  }

  is_changed
}

// Passes the dates on to the passages that were regrouped from these, at any remove.
pub fn spread(edit dated: Dated, moves: [Move]) {
  var is_changed = true
  while is_changed {
    is_changed = false
    for move in moves {
      if not move.sources.any(source => dated.has(source.id)) { continue }
      for flow in flows_in(move) {
        if pass(edit dated, flow.sources, flow.targets) { is_changed = true }
      }
    }
  }
}

// Passes them back to the passages that this patch's own revisions regrouped, since it had those
// too.
pub fn spread_back(edit dated: Dated, moves: [Move], patch: Str) {
  var is_changed = true
  while is_changed {
    is_changed = false
    for move in reverse moves {
      if (move.patch else patch) != patch or not move.formed.any(it => dated.has(it.id)) {
        continue
      }

      for flow in flows_in(move) {
        if pass(edit dated, flow.targets, flow.sources) { is_changed = true }
      }
    }
  }
}
