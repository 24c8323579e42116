// Ties the counts and the testimony that the code keeps to the passages that they're made from.
part of regrouping

spec fn counts_lines(counts: LineCounts, passages: [Question]) -> Bool {
  every line: Text { (counts.get(line) else 0) == copies_of(line, passages) }
}

spec fn Testimony.is_of(self, sources: [Question], answers: Map<Text, Answered>) -> Bool {
  every line: Text {
    match @first_ids.get(line) {
      none => not @in_doubt.has(line) and not any source in sources { holds(source, line) }
      some(id) => (any source in sources { holds(source, line) and source.id == id })
        and @in_doubt.has(line) != all_say(sources, line, answers.get(id), answers)
    }
  }
}

spec fn Testimony.backs(
  self,
  passage: Question,
  answered: Answered?,
  answers: Map<Text, Answered>,
) -> Bool {
  every line: Text {
    if holds(passage, line) and @first_ids.get(line) is some(id) {
      not @in_doubt.has(line) and are_alike(answered, answers.get(id))
    }
  }
}

proof fn testimony_is_enough(
  testimony: Testimony,
  sources: [Question],
  passage: Question,
  answered: Answered?,
  answers: Map<Text, Answered>,
) {
  require testimony.is_of(sources, answers)

  claim testimony.backs(passage, answered, answers)
    == is_backed(passage, answered, sources, answers)
}

proof fn inherited_only_moved(
  passage: Question,
  answered: Answered,
  sources: [Question],
  before: [Question],
  after: [Question],
  answers: Map<Text, Answered>,
) {
  require after.has(passage)
  require every source in sources { source.kind == passage.kind and before.has(source) }
  require inherits(passage, answered, sources, answers)

  claim only_moved(passage.id, answered, before, after, passage.kind, answers)

  prove every line: Text {
    if holds(passage, line) {
      copies_of(line, sources) > 0 and any source in sources { holds(source, line) }
    }
  }
}
