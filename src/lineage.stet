// Follows lines through the revisions that regrouped them, to find the passages that their dates
// hold.
import graph { UnionFind }
import ./copies { Carry, Footprint }
import ./facts { LineDates, Period }

pub type Dated = Map<Text, LineDates>  // by question id

// Returns whether the line had no dates as early as these.
pub fn lower(edit dates: LineDates, line: u64, had: Period) -> Bool {
  if dates.get(line) is some(known) and not had.is_before(known) { return false }
  dates[line] = had
  true
}

// Some passages, and those that their lines may have gone to.
data Move { sources: List<Footprint> = [], targets: List<Footprint> = [] }

// Returns a number for each of the sources and then the targets. Two have the same if they're
// linked by lines that only one source has.
fn link(sources: [Footprint], targets: [Footprint]) -> List<Size> {
  var only_source = Map<u64, Size?>(), groups = UnionFind.new()
  for at, source in sources {
    for line in source.lines {
      edit holder = only_source.get_or_insert(line, at)
      if holder != at { holder = none }
    }
  }

  for at, target in targets {
    for line in target.lines {
      if only_source.get(line) is some(some(source)) { _ = groups.union(source, sources.size + at) }
    }
  }

  groups.labels(sources.size + targets.size)
}

// Linked passages that have just the same lines before and after are a move of their own, so that a
// line such as `}` doesn't take their dates to others. The rest are one move.
fn moves_in(carry: Carry) -> List<Move> {
  passages = carry.sources + carry.formed()
  groups = link(carry.sources, passages[carry.sources.size..])
  var gained = Map<(Size, u64), Int>()
  for at, passage in passages {
    step = if at < carry.sources.size { -1 } else { 1 }
    for line in passage.lines { gained.get_or_insert((groups[at], line), 0) += step }
  }

  uneven = Set.of(gained.filter_map((key, count) => if count == 0 { none } else { key.0 }))
  var moves = Map<Size?, Move>()
  for at, passage in passages {
    edit move = moves.get_or_insert(if uneven.has(groups[at]) { none } else { groups[at] }, Move {})
    if at < carry.sources.size { move.sources.push(passage) } else { move.targets.push(passage) }
  }

  moves.values()
}

// Gives each line in `to` the earliest dates that it has in `from`, and returns whether any is
// news.
fn pass(edit dated: Dated, from: [Footprint], to: [Footprint]) -> Bool {
  var dates = LineDates(), is_changed = false
  for passage in from {
    for line, had in dated.get(passage.id) else continue { _ = lower(edit dates, line, had) }
  }

  for passage in to {
    for line in passage.lines {
      had = dates.get(line) else continue
      if lower(edit dated.get_or_insert(passage.id, Map()), line, had) { is_changed = true }
    }
  }

  is_changed
}

// Passes the dates on to the passages that were regrouped from these, at any remove.
pub fn spread(edit dated: Dated, carries: [Carry]) {
  var is_changed = true
  while is_changed {
    is_changed = false
    for carry in carries {
      if not carry.sources.any(source => dated.has(source.id)) { continue }
      for move in moves_in(carry) {
        if pass(edit dated, move.sources, move.targets) { is_changed = true }
      }
    }
  }
}

// Passes them back to the passages that this patch's own revisions regrouped, since it had those
// too.
pub fn spread_back(edit dated: Dated, carries: [Carry], patch: Str) {
  var is_changed = true
  while is_changed {
    is_changed = false
    for carry in reverse carries {
      if (carry.patch else patch) != patch or not carry.formed().any(it => dated.has(it.id)) {
        continue
      }

      for move in moves_in(carry) {
        if pass(edit dated, move.targets, move.sources) { is_changed = true }
      }
    }
  }
}
