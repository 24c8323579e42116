// What follows for a question's answer, once its tally accounts for each of its lines.
part of coverage

// An answer is given only if it's all that the question's lines take, and one that's already there
// is reported if any line takes another.
pub proof fn tally_is_safe(question: Question, tallied: Tally, wording: Wording, lines: [Line]) {
  require tallied.accounts_for(question, wording, lines)

  claim every said: Said {
    if takes(question, said, wording, lines) and tallied.agreed() is some(given) {
      said is :answer(answer) and answer.gist() == given.gist()
    }
  }

  claim every answer: Answer {
    every saved: Answer {
      if takes(question, :answer(answer), wording, lines) and answer.gist() != saved.gist() {
        tallied.disagrees_with(saved)
      }
    }
  }

  // The harms, put without `takes`: a term is answered for, or a line gets another answer than an
  // exception for it gives.
  claim if question.kind is :term { tallied.agreed() is none }
  claim every exception in wording.except {
    every at, line in lines {
      if (question.kind is :change or (is_in(at, question) and covers(exception, line)))
          and said_by(exception, question.kind) is some(said)
          and tallied.agreed() is some(given) {
        said.gist() == given.gist()
      }
    }
  }

  prove if question.kind is :term
      or (lines.get(question.line - 1)?.kind != :added and question.kind is not :change) {
    takes(question, :nothing(:ask), wording, lines)
  }
}
