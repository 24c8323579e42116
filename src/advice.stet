// Finds the permissions and rewrites that would unblock the most patches.
import json { Json }
import ./clearance { Decision, Holds }
import ./dossier { Dossier }
import ./facts { Party }

// A permission covers all of the party's work. A rewrite replaces a patch with a version that
// nothing holds.
pub type Remedy = permission(Party) | rewrite(Text)

fn Remedy.key(self) -> (Int, Text) {
  match self {
    :permission(party) => (0, party.key)  // It comes first in a tie, as it's the less work.
    :rewrite(name) => (1, name)
  }
}

// The remedy alone would clear the patches in `unblocks`. The others also wait for answers, which
// may bring more to light.
pub data Advice is Json {
  remedy: Remedy,
  unblocks: List<Text> = [],
  unblocks_once_answered: List<Text> = [],
}

// What would free a patch. `remedies` is none if it needs no remedy, and otherwise has each one
// that would be enough by itself.
data Outlook { remedies: List<Remedy>?, needs_answers: Bool }

fn own_outlook(name: Str, holds: Holds) -> Outlook {
  remedies: List<Remedy>? = match (holds.permissions.values()[..], holds.rewrites.is_empty()) {
    ([], true) => none
    ([owed], true) => [:permission(owed.party), :rewrite(name)]
    else => [:rewrite(name)]
  }

  Outlook { remedies, needs_answers: not holds.open_questions.is_empty() }
}

// A remedy frees a patch only if it also frees each dependency that needs one.
fn Outlook.depend_on(edit self, dependency: Outlook) {
  @needs_answers = @needs_answers or dependency.needs_answers
  theirs = dependency.remedies else return
  @remedies =
    (@remedies else theirs).filter(ours => theirs.any(remedy => remedy.key() == ours.key()))
}

// Returns each remedy that would unblock a patch, with the best first.
pub fn advise(known: Dossier, decision: Decision) -> List<Advice> {
  require decision.holds.size == known.entries.size

  claim every advice in result { advice.unblocks.size <= result[0].unblocks.size }

  positions = Map.of_pairs(List.filled_by(known.entries.size, at => (known.entries[at].name, at)))
  var outlooks = Map<Text, Outlook>(), found = Map<(Int, Text), Advice>()
  for entry in known.in_order() {
    var outlook = own_outlook(entry.name, decision.holds[positions[entry.name]])
    for needed in entry.depends_on { outlook.depend_on(outlooks[needed]) }

    for remedy in outlook.remedies else [] {
      edit advice = found.get_or_insert(remedy.key(), Advice { remedy })
      edit names = if outlook.needs_answers {
        advice.unblocks_once_answered
      } else {
        advice.unblocks
      }

      names.push(entry.name)
    }

    outlooks[entry.name] = outlook
  }

  found.values().sorted_by(advice => {
    (-advice.unblocks.size, -advice.unblocks_once_answered.size, advice.remedy.key())
  })
}
