// Finds the permissions and rewrites that would unblock the most patches.
part proofs/advice

import json { Json }
import ./clearance { Decision, Holds }
import ./dossier { Dossier, Entry }
import ./facts { Party, Permission }

// A permission covers all of the party's work. A rewrite replaces a patch with a version that
// nothing holds.
pub type Remedy = permission(Party) | rewrite(Text)

fn Remedy.key(self) -> (Int, Text) {
  match self {
    :permission(party) => (0, party.key)  // It comes first in a tie, as it's the less work.
    :rewrite(name) => (1, name)
  }
}

// The remedy alone would clear the patches in `unblocks`. The others also wait for answers, which
// may bring more to light.
pub data Advice is Json {
  remedy: Remedy,
  unblocks: List<Text> = [],
  unblocks_once_answered: List<Text> = [],
}

// What would free a patch. `remedies` is none if it needs no remedy, and otherwise has each one
// that would be enough by itself.
data Outlook { remedies: List<Remedy>?, needs_answers: Bool }

// Whether the remedy would leave nothing in this patch itself to hold it.
pub spec fn is_enough(remedy: Remedy, name: Text, holds: Holds) -> Bool {
  holds.open_questions.is_empty() and match remedy {
    :rewrite(rewritten) => rewritten == name or holds.is_empty()
    :permission(party) => holds.wait_only_for(party.key)
  }
}

fn own_outlook(name: Str, holds: Holds) -> Outlook {
  claim result.is_clear() == holds.is_empty() and result.has_no_repeats()
  claim every remedy: Remedy { result.is_freed_by(remedy) == is_enough(remedy, name, holds) }

  remedies: List<Remedy>? = match (holds.permissions.values()[..], holds.rewrites.is_empty()) {
    ([], true) => none
    ([owed], true) => [:permission(owed.party), :rewrite(name)]
    else => [:rewrite(name)]
  }

  Outlook { remedies, needs_answers: not holds.open_questions.is_empty() }
}

// A remedy frees a patch only if it also frees each dependency that needs one.
fn Outlook.depend_on(edit self, dependency: Outlook) {
  claim @is_clear() == ((old self).is_clear() and dependency.is_clear())
  claim every remedy: Remedy {
    @is_freed_by(remedy) == ((old self).is_freed_by(remedy) and dependency.is_freed_by(remedy))
  }

  claim if (old self).has_no_repeats() and dependency.has_no_repeats() { @has_no_repeats() }

  @needs_answers = @needs_answers or dependency.needs_answers
  theirs = dependency.remedies else return
  @remedies =
    (@remedies else theirs).filter(ours => theirs.any(remedy => remedy.key() == ours.key()))
}

type Outlooks = Map<Text, Outlook>  // by the patch's name

fn outlook_of(entry: Entry, holds: Holds, outlooks: Outlooks) -> Outlook {
  proved require every _, other in outlooks { other.has_no_repeats() }

  claim result.is_of(entry.name, holds, entry.depends_on, outlooks) and result.has_no_repeats()

  var outlook = own_outlook(entry.name, holds)
  for at, needed in entry.depends_on {
    invariant outlook.is_of(entry.name, holds, entry.depends_on[..at], outlooks)

    outlook.depend_on(outlooks[needed])
  }

  outlook
}

fn find_outlooks(known: Dossier, order: [Text], decision: Decision) -> Outlooks {
  require decision.holds.size == known.entries.size
  proved require known.entries.all_distinct(entry => entry.name),
    dossier.is_order_of(order, known.entries)

  claim are_outlooks_of(result, order, known.entries, decision.holds)

  positions = Map.of_pairs(List.filled_by(known.entries.size, at => (known.entries[at].name, at)))
  var outlooks = Outlooks()
  for done, name in order {
    invariant are_outlooks_of(outlooks, order[..done], known.entries, decision.holds)

    at = positions[name]
    prove 0 <= at < known.entries.size and known.entries[at].name == name
    prove not outlooks.has(name)
    spec before = outlooks
    outlook = outlook_of(known.entries[at], decision.holds[at], outlooks)
    outlooks[name] = outlook
    prove every n, entry in known.entries {
      if outlooks.get(entry.name) is some(found) {
        found.is_of(entry.name, decision.holds[n], entry.depends_on, outlooks)
      }
    } by {
      if outlooks.get(entry.name) is some(found) {
        outlook_lasts(found, entry.name, decision.holds[n], entry.depends_on, before, outlooks)
      }
    }
  }

  outlooks
}

// Whether the advice says that the remedy would unblock the patch by itself.
pub spec fn promises(advice: [Advice], remedy: Remedy, name: Text) -> Bool {
  any item in advice {
    item.remedy.key() == remedy.key() and item.unblocks.has(name)
  }
}

type AdviceByKey = Map<(Int, Text), Advice>

// Adds the patch to the advice for each of its remedies.
fn credit(edit found: AdviceByKey, name: Text, outlook: Outlook) {
  proved require outlook.has_no_repeats(),
    is_tidy(found),
    every _, advice in found { not advice.unblocks.has(name) }

  claim is_tidy(found)
  claim every key: (Int, Text) {
    every other: Text {
      lists(found, key, other)
        == (lists(old found, key, other) or (other == name and outlook.names(key)))
    }
  }

  remedies = outlook.remedies else return
  for at, remedy in remedies {
    invariant is_tidy(found)
    invariant every key: (Int, Text) {
      every other: Text {
        lists(found, key, other)
          == (lists(old found, key, other)
            or (other == name
              and not outlook.needs_answers
              and any listed in remedies[..at] { listed.key() == key }))
      }
    }

    prove not lists(found, remedy.key(), name)
    edit advice = found.get_or_insert(remedy.key(), Advice { remedy })
    if outlook.needs_answers {
      advice.unblocks_once_answered.push(name)
    } else {
      advice.unblocks.push(name)
    }
  }
}

fn by_remedy(outlooks: Outlooks) -> AdviceByKey {
  proved require every _, outlook in outlooks { outlook.has_no_repeats() }

  claim is_tidy(result)
  claim every key: (Int, Text) {
    every name: Text {
      lists(result, key, name) == (outlooks.get(name) is some(outlook) and outlook.names(key))
    }
  }

  var found = AdviceByKey()
  for name, outlook in outlooks {
    invariant every key: (Int, Text) {
      every done: Text {
        lists(found, key, done)
          == (not _rest.has(done) and outlooks.get(done) is some(seen) and seen.names(key))
      }
    }

    credit(edit found, name, outlook)
  }

  found
}

// Whether `redone` is the decision that's made once the remedy has lifted its holds, and no others.
pub spec fn takes(remedy: Remedy, entries: [Entry], decision: Decision, redone: Decision) -> Bool {
  decision.follows_holds(entries) and redone.follows_holds(entries) and every at, entry in entries {
    redone.holds[at].is_empty() == is_enough(remedy, entry.name, decision.holds[at])
  }
}

// Returns each remedy that would unblock a patch, with the best first.
pub fn advise(known: Dossier, decision: Decision) -> List<Advice> {
  require decision.holds.size == known.entries.size
  proved require known.entries.all_distinct(entry => entry.name)

  claim every advice in result { advice.unblocks.size <= result[0].unblocks.size }
  claim every advice in result { advice.unblocks.all_distinct(name => name) }
  claim result.all_distinct(advice => advice.remedy.key())

  // Taking a remedy clears just the patches that it's promised to, so one that's left out clears
  // none.
  claim every remedy: Remedy {
    every redone: Decision {
      if takes(remedy, known.entries, decision, redone) {
        every name: Text {
          promises(result, remedy, name)
            == (redone.cleared.has(name) and not decision.cleared.has(name))
        }
      }
    }
  }

  order = known.order()
  outlooks = find_outlooks(known, order, decision)
  prove every remedy: Remedy {
    every redone: Decision {
      if takes(remedy, known.entries, decision, redone) {
        every name: Text {
          is_clear(name, outlooks) == decision.cleared.has(name)
            and frees(remedy, name, outlooks) == redone.cleared.has(name)
        }
      }
    }
  } by {
    outlooks_foretell(outlooks, order, known.entries, decision, remedy, redone)
  }

  found = by_remedy(outlooks)
  ranked = found.values().sorted_by(advice => {
    (-advice.unblocks.size, -advice.unblocks_once_answered.size, advice.remedy.key())
  })

  prove every remedy: Remedy {
    every name: Text {
      promises(ranked, remedy, name) == lists(found, remedy.key(), name)
    }
  }

  ranked
}
