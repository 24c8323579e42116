// The route that says what can be released, and what would unblock the rest.
part proofs/report

import json { Json }
import server/http { Request, SignedIn }
import server/verbs { Verbs }
import ./access { Viewer }
import ./advice { Advice }
import ./clearance { Decision, Holds, Owed, Rewrite }
import ./dossier { Dossier, Entry }
import ./escapes
import ./facts { Patch }
import ./patch_text { Line }
import ./questions { Question }
import ./state { database, State }
import ./terms { Pattern }

pub fn add_routes(edit router: http.Router<Text>) {
  router.with(http.Options { cpu: 10s }, group => group.read("GET /matters/:matter/report", show))
}

// The version says which text was cleared, in case the patch is revised afterward.
data Releasable { name: Text, version: Text }

data Held {
  name: Text,
  version: Text,
  open_questions: Int,
  needs_permission: List<Owed>,
  needs_rewrite: List<Rewrite>,
  waits_for: List<Text>,
}

data Report is Json { releasable: List<Releasable>, held: List<Held>, advice: List<Advice> }

spec fn Held.describes(self, entry: Entry, holds: Holds, cleared: [Text]) -> Bool {
  @name == entry.name
    and @version == entry.version
    and @open_questions == holds.open_questions.size
    and @needs_permission == holds.permissions.values()
    and @needs_rewrite == holds.rewrites
    and every name: Text {
      @waits_for.has(name) == (entry.depends_on.has(name) and not cleared.has(name))
    }
}

spec fn lists_held(held: [Held], entries: [Entry], decision: Decision) -> Bool {
  held.size == entries.count(entry => not decision.cleared.has(entry.name))
    and every at, entry in entries {
      decision.cleared.has(entry.name)
        or (decision.holds.get(at) is some(holds)
          and any item in held { item.describes(entry, holds, decision.cleared) })
    }
}

fn list_held(known: Dossier, decision: Decision) -> List<Held> {
  require decision.holds.size == known.entries.size

  claim lists_held(result, known.entries, decision)

  cleared = Set.of(decision.cleared)
  var held = List<Held>()
  for at, entry in known.entries {
    invariant lists_held(held, known.entries[..at], decision)

    if cleared.has(entry.name) { continue }
    holds = decision.holds[at]
    held.push(Held {
      name: entry.name,
      version: entry.version,
      open_questions: holds.open_questions.size,
      needs_permission: holds.permissions.values(),
      needs_rewrite: holds.rewrites,
      waits_for: entry.depends_on.filter(needed => not cleared.has(needed)),
    })
  }

  held
}

spec fn may_go_out(known: Dossier, entry: Entry, item: Releasable, earlier: [Releasable]) -> Bool {
  entry.name == item.name
    and entry.version == item.version
    and clearance.does_no_harm(known, entry)
    and every needed in entry.depends_on {
      any other in earlier { other.name == needed }
    }
}

fn report_on(known: Dossier) -> Report {
  proved require known.entries.all_distinct(entry => entry.name)

  spec decided = clearance.decide(known)
  claim result.releasable.map(item => item.name) == decided.cleared
  claim every at, item in result.releasable {
    any entry in known.entries { may_go_out(known, entry, item, result.releasable[..at]) }
  }

  claim lists_held(result.held, known.entries, decided)
  claim identical(result.advice, advice.advise(known, decided))

  decision = clearance.decide(known)
  var releasable = List<Releasable>()
  for at, name in decision.cleared {
    invariant releasable.size == at and every n, item in releasable {
      item.name == decision.cleared[n]
        and any entry in known.entries { entry.name == item.name and entry.version == item.version }
    }

    releasable.push(Releasable { name, version: known.entry(name).version })
  }

  Report { releasable, held: list_held(known, decision), advice: advice.advise(known, decision) }
}

// Whether each line of the patch that has one of the matter's terms was called harmless, unless
// it's part of a mail header that has its terms.
spec fn has_terms_answered(
  viewer: Viewer,
  state: State,
  lines: [Line],
  patterns: [Pattern],
) -> Bool {
  every line in lines {
    every id: Text {
      if viewer.stored(state.terms, id) is some(row) and Pattern(row.term).is_in(line.text) {
        viewer.stored(
          state.answers,
          questions.term_question_id(line.text, terms.found_in(line.text, patterns)),
        )?.answer == :harmless or questions.is_shown_whole(line, escapes.restored(lines), patterns)
      }
    }
  }
}

// The same for each mail header and file name, as git restores it.
spec fn has_escaped_answered(
  viewer: Viewer,
  state: State,
  lines: [Line],
  patterns: [Pattern],
) -> Bool {
  every escaped in escapes.restored(lines) {
    if questions.needs_question(escaped, questions.search(escaped, patterns)) {
      viewer.stored(
        state.answers,
        questions.escaped_question_id(escaped, questions.search(escaped, patterns)),
      )?.answer == :harmless
    }
  }
}

// Whether someone has given the authors and the sources of each line that the patch adds.
spec fn has_passages_answered(viewer: Viewer, state: State, lines: [Line]) -> Bool {
  every at in 0..lines.size {
    every text: Text {
      if patch_text.adds_text(lines, at) and text == patch_text.passage_around(lines, at) {
        viewer.stored(state.answers, questions.question_id(:origin, text))?.answer
            is some(:own_time(_) | :for_client(_))
          and viewer.stored(state.answers, questions.question_id(:copying, text))?.answer
            is some(:original | :copied(_))
      }
    }
  }
}

// Whether someone has said who made the patch's removals and renames.
spec fn has_change_answered(viewer: Viewer, state: State, lines: [Line]) -> Bool {
  if questions.removes_or_renames(lines) {
    viewer.stored(state.answers, questions.change_id(lines))?.answer
      is some(:own_time(_) | :for_client(_))
  }
}

// This runs from the stored rows to the report, so that no rule is lost between two claims.
pub proof fn releasable_is_answered_for(
  viewer: Viewer,
  state: State,
  known: Dossier,
  at: Size,
  patch: Patch,
) {
  spec releasable = report_on(known).releasable

  require viewer.has_gathered(state, known)
  require at < releasable.size,
    identical(viewer.stored(state.patches, releasable[at].name), some(patch))

  claim releasable[at].version == patch.version
  claim every needed in patch.depends_on {
    any item in releasable[..at] { item.name == needed }
  }

  claim has_terms_answered(viewer, state, dossier.lines_of(patch), known.patterns)
  claim has_escaped_answered(viewer, state, dossier.lines_of(patch), known.patterns)
  claim has_passages_answered(viewer, state, dossier.lines_of(patch))
  claim has_change_answered(viewer, state, dossier.lines_of(patch))

  if known.entries.first_where(it => may_go_out(known, it, releasable[at], releasable[..at]))
      is some(entry) {
    prove identical(entry, dossier.examine(entry.name, patch, known.patterns))
    terms_are_answered(viewer, state, dossier.lines_of(patch), known.patterns, entry.questions)
  }
}

fn show(caller: SignedIn<Text>, request: Request, matter: Str) -> Report {
  database.read(
    request,
    state => report_on(access.viewer_for(state, caller, matter).dossier(state)),
  )
}
