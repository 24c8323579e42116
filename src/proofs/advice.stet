// Proves that taking a remedy clears just the patches that the advice names.
part of advice

// Whether a patch is free just if nothing holds it and all that it depends on are free.
spec fn obeys_holds(is_free: fn(Text) -> Bool, entries: [Entry], holds: [Holds]) -> Bool {
  holds.size == entries.size and every at, entry in entries {
    is_free(entry.name)
      == (holds[at].is_empty() and every needed in entry.depends_on { is_free(needed) })
  }
}

proof fn cleared_are_free(
  entries: [Entry],
  decision: Decision,
  is_free: fn(Text) -> Bool,
  count: Int,
) {
  require decision.follows_holds(entries), obeys_holds(is_free, entries, decision.holds)
  require 0 <= count <= decision.cleared.size

  decreases count
  claim every name in decision.cleared[..count] { is_free(name) }

  if count > 0 { cleared_are_free(entries, decision, is_free, count - 1) }
}

proof fn free_are_cleared(
  entries: [Entry],
  order: [Text],
  decision: Decision,
  is_free: fn(Text) -> Bool,
  count: Int,
) {
  require decision.follows_holds(entries), obeys_holds(is_free, entries, decision.holds)
  require dossier.is_order_of(order, entries), 0 <= count <= order.size

  decreases count
  claim every name in order[..count] {
    if is_free(name) { decision.cleared.has(name) }
  }

  if count > 0 {
    free_are_cleared(entries, order, decision, is_free, count - 1)
  }
}

// Only one set of patches follows from what holds each, since they can be settled in order.
proof fn cleared_is_unique(
  entries: [Entry],
  order: [Text],
  decision: Decision,
  is_free: fn(Text) -> Bool,
) {
  require decision.follows_holds(entries), obeys_holds(is_free, entries, decision.holds)
  require dossier.is_order_of(order, entries)
  require every name: Text {
    if is_free(name) { order.has(name) }
  }

  claim every name: Text { is_free(name) == decision.cleared.has(name) }

  cleared_are_free(entries, decision, is_free, decision.cleared.size)
  free_are_cleared(entries, order, decision, is_free, order.size)
}

proof fn outlooks_foretell(
  outlooks: Outlooks,
  order: [Text],
  entries: [Entry],
  decision: Decision,
  remedy: Remedy,
  redone: Decision,
) {
  require dossier.is_order_of(order, entries)
  require are_outlooks_of(outlooks, order, entries, decision.holds),
    takes(remedy, entries, decision, redone)

  claim every name: Text { is_clear(name, outlooks) == decision.cleared.has(name) }
  claim every name: Text { frees(remedy, name, outlooks) == redone.cleared.has(name) }

  cleared_is_unique(entries, order, decision, name => is_clear(name, outlooks))
  cleared_is_unique(entries, order, redone, name => frees(remedy, name, outlooks))
}

// The advice for a permission is just what the next report shows once counsel has recorded it.
pub proof fn permission_does_as_advised(known: Dossier, granted: Permission, after: Dossier) {
  require known.entries.all_distinct(entry => entry.name), clearance.grants(granted, known, after)

  spec decision = clearance.decide(known)
  spec redone = clearance.decide(after)
  claim every name: Text {
    promises(advise(known, decision), :permission(granted.party), name)
      == (redone.cleared.has(name) and not decision.cleared.has(name))
  }

  clearance.permission_lifts_its_holds(known, granted, after)
  prove takes(:permission(granted.party), known.entries, decision, redone)
}
