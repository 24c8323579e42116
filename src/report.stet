// The route that says what can be released, and what would unblock the rest.
import json { Json }
import server/http { Request, SignedIn }
import server/verbs { Verbs }
import ./access
import ./advice { Advice }
import ./clearance { Owed, Rewrite }
import ./dossier { Dossier }
import ./state { database }

pub fn add_routes(edit router: http.Router<Text>) {
  router.with(http.Options { cpu: 10s }, group => group.read("GET /matters/:matter/report", show))
}

// The version says which text was cleared, in case the patch is revised afterward.
data Releasable { name: Text, version: Text }

data Held {
  name: Text,
  version: Text,
  open_questions: Int,
  needs_permission: List<Owed>,
  needs_rewrite: List<Rewrite>,
  waits_for: List<Text>,
}

data Report is Json { releasable: List<Releasable>, held: List<Held>, advice: List<Advice> }

fn report_on(known: Dossier) -> Report {
  decision = clearance.decide(known)
  cleared = Set.of(decision.cleared)
  var held = List<Held>()
  for at, entry in known.entries {
    if cleared.has(entry.name) { continue }
    holds = decision.holds[at]
    held.push(Held {
      name: entry.name,
      version: entry.version,
      open_questions: holds.open_questions.size,
      needs_permission: holds.permissions.values(),
      needs_rewrite: holds.rewrites,
      waits_for: entry.depends_on.filter(needed => not cleared.has(needed)),
    })
  }

  releasable = decision.cleared.map(name => Releasable { name, version: known.entry(name).version })
  Report { releasable, held, advice: advice.advise(known, decision) }
}

fn show(caller: SignedIn<Text>, request: Request, matter: Str) -> Report {
  database.read(
    request,
    state => report_on(access.viewer_for(state, caller, matter).dossier(state)),
  )
}
