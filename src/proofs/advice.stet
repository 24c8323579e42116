// Proves that taking a remedy clears just the patches that the advice names.
part of advice

spec fn Outlook.is_clear(self) -> Bool { not @needs_answers and @remedies is none }

spec fn Outlook.is_freed_by(self, remedy: Remedy) -> Bool {
  not @needs_answers and match @remedies {
    none => true
    some(remedies) => any listed in remedies { listed.key() == remedy.key() }
  }
}

spec fn Outlook.has_no_repeats(self) -> Bool {
  if @remedies is some(remedies) { remedies.all_distinct(remedy => remedy.key()) }
}

spec fn Outlook.names(self, key: (Int, Text)) -> Bool {
  not @needs_answers
    and @remedies is some(remedies)
    and any listed in remedies { listed.key() == key }
}

spec fn frees(remedy: Remedy, name: Text, outlooks: Outlooks) -> Bool {
  outlooks.get(name) is some(outlook) and outlook.is_freed_by(remedy)
}

spec fn is_clear(name: Text, outlooks: Outlooks) -> Bool {
  outlooks.get(name) is some(outlook) and outlook.is_clear()
}

// Whether this follows from what holds the patch, and from the outlooks of those in `needs`.
spec fn Outlook.is_of(self, name: Text, holds: Holds, needs: [Text], outlooks: Outlooks) -> Bool {
  opaque
  @has_no_repeats()
    and (every needed in needs { outlooks.has(needed) })
    and @is_clear() == (holds.is_empty() and every needed in needs { is_clear(needed, outlooks) })
    and every remedy: Remedy {
      @is_freed_by(remedy)
        == (is_enough(remedy, name, holds)
          and every needed in needs { frees(remedy, needed, outlooks) })
    }
}

spec fn are_outlooks_of(
  outlooks: Outlooks,
  order: [Text],
  entries: [Entry],
  holds: [Holds],
) -> Bool {
  holds.size == entries.size
    and (every name: Text { outlooks.has(name) == order.has(name) })
    and (every _, outlook in outlooks { outlook.has_no_repeats() })
    and every at, entry in entries {
      if outlooks.get(entry.name) is some(outlook) {
        outlook.is_of(entry.name, holds[at], entry.depends_on, outlooks)
      }
    }
}

spec fn lists(found: AdviceByKey, key: (Int, Text), name: Text) -> Bool {
  found.get(key) is some(advice) and advice.unblocks.has(name)
}

spec fn is_tidy(found: AdviceByKey) -> Bool {
  every key, advice in found {
    advice.remedy.key() == key and advice.unblocks.all_distinct(name => name)
  }
}

proof fn outlook_lasts(
  outlook: Outlook,
  name: Text,
  holds: Holds,
  needs: [Text],
  before: Outlooks,
  after: Outlooks,
) {
  require outlook.is_of(name, holds, needs, before)
  require every other, found in before { identical(after.get(other), some(found)) }

  claim outlook.is_of(name, holds, needs, after)
}

// Whether a patch is free just if nothing holds it and all that it depends on are free.
spec fn obeys_holds(is_free: fn(Text) -> Bool, entries: [Entry], holds: [Holds]) -> Bool {
  holds.size == entries.size and every at, entry in entries {
    is_free(entry.name)
      == (holds[at].is_empty() and every needed in entry.depends_on { is_free(needed) })
  }
}

proof fn cleared_are_free(
  entries: [Entry],
  decision: Decision,
  is_free: fn(Text) -> Bool,
  count: Int,
) {
  require decision.follows_holds(entries), obeys_holds(is_free, entries, decision.holds)
  require 0 <= count <= decision.cleared.size

  decreases count
  claim every name in decision.cleared[..count] { is_free(name) }

  if count > 0 { cleared_are_free(entries, decision, is_free, count - 1) }
}

proof fn free_are_cleared(
  entries: [Entry],
  order: [Text],
  decision: Decision,
  is_free: fn(Text) -> Bool,
  count: Int,
) {
  require decision.follows_holds(entries), obeys_holds(is_free, entries, decision.holds)
  require dossier.is_order_of(order, entries), 0 <= count <= order.size

  decreases count
  claim every name in order[..count] {
    if is_free(name) { decision.cleared.has(name) }
  }

  if count > 0 {
    free_are_cleared(entries, order, decision, is_free, count - 1)
  }
}

// Only one set of patches follows from what holds each, since they can be settled in order.
proof fn cleared_is_unique(
  entries: [Entry],
  order: [Text],
  decision: Decision,
  is_free: fn(Text) -> Bool,
) {
  require decision.follows_holds(entries), obeys_holds(is_free, entries, decision.holds)
  require dossier.is_order_of(order, entries)
  require every name: Text {
    if is_free(name) { order.has(name) }
  }

  claim every name: Text { is_free(name) == decision.cleared.has(name) }

  cleared_are_free(entries, decision, is_free, decision.cleared.size)
  free_are_cleared(entries, order, decision, is_free, order.size)
}

proof fn outlooks_foretell(
  outlooks: Outlooks,
  order: [Text],
  entries: [Entry],
  decision: Decision,
  remedy: Remedy,
  redone: Decision,
) {
  require dossier.is_order_of(order, entries)
  require are_outlooks_of(outlooks, order, entries, decision.holds),
    takes(remedy, entries, decision, redone)

  claim every name: Text { is_clear(name, outlooks) == decision.cleared.has(name) }
  claim every name: Text { frees(remedy, name, outlooks) == redone.cleared.has(name) }

  cleared_is_unique(entries, order, decision, name => is_clear(name, outlooks))
  cleared_is_unique(entries, order, redone, name => frees(remedy, name, outlooks))
}

// The advice for a permission is just what the next report shows once counsel has recorded it.
pub proof fn permission_does_as_advised(known: Dossier, granted: Permission, after: Dossier) {
  require known.entries.all_distinct(entry => entry.name), clearance.grants(granted, known, after)

  spec decision = clearance.decide(known)
  spec redone = clearance.decide(after)
  claim every name: Text {
    promises(advise(known, decision), :permission(granted.party), name)
      == (redone.cleared.has(name) and not decision.cleared.has(name))
  }

  clearance.permission_lifts_its_holds(known, granted, after)
  prove takes(:permission(granted.party), known.entries, decision, redone)
}
