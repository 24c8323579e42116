// These check the advice by taking it, and seeing what's cleared.
import ./dossier { Entry }
import ./facts { Answer, Answered, ClientWork, Consultant, OwnWork, Permission }
import ./questions { Question }
import ./samples { march, party }

type Trouble = acme | globex | unknown | unanswered

// Each patch depends on those of the earlier ones that its bits choose.
data Sketch { troubles: List<Trouble>, dependency_bits: u8 }

fn answer_for(trouble: Trouble) -> Answer? {
  match trouble {
    :acme | :globex =>
      :for_client(ClientWork { authors: [party("ann")], client: party(trouble.name) })
    :unknown => :unknown
    :unanswered => none
  }
}

fn answered(answer: Answer) -> Answered {
  Answered { answer, note: "", written: march(), by: "", at: Moment.epoch() }
}

// The names run backward, so that their order is no help.
fn build(sketches: [Sketch]) -> Dossier {
  var known = Dossier { entries: [] }
  known.consultants["ann"] = Consultant { name: party("ann"), contracts: [] }
  for at, sketch in sketches.first_items(8) {
    var depends_on = List<Text>()
    for earlier in 0..at {
      if ((sketch.dependency_bits >> earlier) & 1) == 1 { depends_on.push("p{9 - earlier}") }
    }

    questions = sketch.troubles.map(trouble => Question {
      id: trouble.name,
      kind: :origin,
      text: "",
      file: "",
      line: 1,
    })

    known.entries.insert(0, Entry {
      name: "p{9 - at}",
      version: "",
      written: march(),
      depends_on,
      questions,
    })
  }

  for trouble in Trouble.all {
    if answer_for(trouble) is some(answer) { known.answers[trouble.name] = answered(answer) }
  }

  known
}

fn cleared(known: Dossier) -> Set<Text> { Set.of(clearance.decide(known).cleared) }

fn gained_by(known: Dossier, remedy: Remedy) -> Set<Text> {
  var after = copy known
  match remedy {
    :permission(party) => after.permissions.push(Permission {
      party,
      covers: :everything,
      note: "",
      by: "",
      at: Moment.epoch(),
    })
    :rewrite(name) => for edit entry in after.entries {
      if entry.name == name {
        entry.questions.retain(question => question.id == "unanswered")
      }
    }
  }

  cleared(after).difference(cleared(known))
}

fn check_advice(known: Dossier) {
  advice = advise(known, clearance.decide(known))
  var all_answered = copy known
  all_answered.answers["unanswered"] = answered(:own_time(OwnWork { authors: [party("ann")] }))

  var remedies: List<Remedy> = [:permission(party("acme")), :permission(party("globex"))]
  for entry in known.entries { remedies.push(:rewrite(entry.name)) }
  for remedy in remedies {
    said = advice.first_where(it => it.remedy == remedy) else Advice { remedy }
    expect Set.of(said.unblocks) == gained_by(known, remedy)
    expect Set.of(said.unblocks + said.unblocks_once_answered) == gained_by(all_answered, remedy)
    expect said.unblocks.size <= (advice.first()?.unblocks.size else 0)
  }
}

test "each remedy clears just what the advice says, and none beats the first" (
  sketches: List<Sketch>,
) {
  check_advice(build(sketches))
}

test "for any three patches, each remedy clears what the advice says, and none beats the first" {
  choices: List<List<Trouble>> = [
    [],
    [:acme],
    [:globex],
    [:acme, :globex],
    [:acme, :unknown],
    [:unanswered],
    [:acme, :unanswered],
  ]
  for first in choices {
    for second in choices {
      for third in choices {
        for bits in u8(0)..8 {
          check_advice(build([
            Sketch { troubles: first, dependency_bits: 0 },
            Sketch { troubles: second, dependency_bits: bits & 1 },
            Sketch { troubles: third, dependency_bits: bits >> 1 },
          ]))
        }
      }
    }
  }
}

test "a permission comes before a rewrite that unblocks as much" {
  known = build([Sketch { troubles: [:acme], dependency_bits: 0 }])
  expect advise(known, clearance.decide(known)).map(it => it.remedy)
    == [:permission(party("acme")), :rewrite("p9")]
}
