// Stores two things about each regrouping: the `Move` of its lines, which dates follow, and its
// `Copying` of answers, which corrections follow.
import error
import server/private_rows { Private }
import server/saved_state { Tx }
import ./access { Viewer }
import ./copies { Copying }
import ./footprints { Footprint }
import ./lineage { Move }
import ./state { Rows }

// Correcting an answer reads every carry. A line that's regrouped counts four times: where it was
// and where it went, for each of its two questions. As many again may move with no answer to copy.
const max_carried_lines = 500_000

// Both are saved as one row, since they have the same sources. The lines moved to `targets` and
// `others`, and answers were copied only to `targets`. Earlier builds saved neither `others` nor
// the patch.
pub data Carry {
  sources: List<Footprint>,
  targets: List<Footprint>,
  others: List<Footprint> = [],
  patch: Text? = none,
}

// `copied` has the ids of the formed passages that were given an answer.
pub fn Carry.of_move(move: Move, copied: Set<Text>) -> Carry {
  Carry {
    sources: move.sources,
    targets: move.formed.filter(passage => copied.has(passage.id)),
    others: move.formed.filter(passage => not copied.has(passage.id)),
    patch: move.patch,
  }
}

// An answer about copied material has no dates, so only its copies need a record.
pub fn Carry.of_copying(take copying: Copying) -> Carry {
  Carry { sources: copying.sources, targets: copying.targets }
}

fn Carry.has_copying(self) -> Bool { not @targets.is_empty() }

pub fn moves(saved: Rows<Carry>, viewer: Viewer) -> List<Move> {
  viewer.all(saved).map((_, carry) => {
    Move { patch: carry.patch, sources: carry.sources, formed: carry.targets + carry.others }
  })
}

pub fn copyings(saved: Rows<Carry>, viewer: Viewer) -> List<Copying> {
  viewer.all(saved).filter_map((_, carry) => {
    if not carry.has_copying() { return none }
    Copying { sources: carry.sources, targets: carry.targets }
  })
}

fn line_count(passages: [Footprint]) -> Int { passages.sum(passage => passage.lines.size) }

fn Carry.copied_lines(self) -> Int {
  if @has_copying() { line_count(@sources) + line_count(@targets) } else { 0 }
}

fn Carry.only_moved_lines(self) -> Int {
  line_count(@sources) + line_count(@targets) + line_count(@others) - @copied_lines()
}

// Fails with 409 if the matter would be over either quota.
pub fn save(edit saved: Rows<Carry>, edit tx: Tx, viewer: Viewer, made: [Carry]) {
  if made.is_empty() { return }
  var all = viewer.all(saved).values()
  for carry in made {
    // Going back and forth between two layouts copies nothing, and needn't use up the quota.
    if not carry.has_copying() and all.has(carry) { continue }
    saved.insert(viewer.key(tx.new_id()), Private(viewer.matter(), carry))
    all.push(carry)
  }

  if max(all.sum(it => it.copied_lines()), all.sum(it => it.only_moved_lines()))
      > max_carried_lines {
    fail error.conflict("this matter has regrouped as many lines as it can", code: "over_quota")
  }
}
