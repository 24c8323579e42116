// Ties the questions about terms that a patch raises to the answers that are stored.
part of report

proof fn terms_are_answered(
  viewer: Viewer,
  state: State,
  lines: [Line],
  patterns: [Pattern],
  asked: [Question],
) {
  require questions.asks_about_terms(asked, lines, patterns)
  require every id: Text {
    if viewer.stored(state.terms, id) is some(row) { patterns.has(Pattern(row.term)) }
  }

  require every question in asked {
    if question.kind is :term {
      viewer.stored(state.answers, question.id)?.answer == :harmless
    }
  }

  claim has_terms_answered(viewer, state, lines, patterns)
  claim has_escaped_answered(viewer, state, lines, patterns)
}
