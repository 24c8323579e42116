// The questions that a patch raises.
//
// A question's id is a hash of what it asks, and not of where the text is. So an answer serves
// every identical passage, follows text that moves, and doesn't follow text that changes.
import codec
import json { Json }
import sha256
import ./escapes
import ./patch_text { Line, Passage }
import ./renames
import ./terms { Pattern }

// `origin` and `copying` are asked of each passage, and `change` of a patch that removes a line,
// renames a file or has no passage.
pub table Kind | prompt: Literal {
  origin       | "Who wrote this passage, and was it for a client?"
  copying      | "Was any of this passage copied or adapted from someone else's material?"
  term         | "This line has a confidential term. Would publishing it reveal anything confidential?"
  change       | "Who made this change, and was it for a client?"
}

pub Kind is Json

// `line` is where the text starts in the patch.
pub data Question { id: Text, kind: Kind, text: Text, file: Text, line: Int }

pub spec fn is_asked(questions: [Question], id: Text) -> Bool {
  any question in questions { question.id == id }
}

// `subject` is all that an answer depends on.
pub fn question_id(kind: Kind, subject: Str) -> Text {
  codec.hex(sha256.sha256("{kind.name}\n{subject}")[..16])
}

// Thousands of questions may each hold a copy, so a very long name keeps only its end.
pub fn shown_name(file: Str) -> Str { file.last_bytes(200) }

// Whether one of the questions shows this text, under an id that's made from its kind and that
// text.
pub spec fn asks(questions: [Question], kind: Kind, text: [u8]) -> Bool {
  any question in questions {
    question.kind == kind
      and question.text == text
      and question.id == question_id(kind, question.text)
  }
}

// Whether each added line that isn't blank has both questions asked of its whole passage.
pub spec fn asks_about_passages(questions: [Question], lines: [Line]) -> Bool {
  every at in 0..lines.size {
    if patch_text.adds_text(lines, at) {
      asks(questions, :origin, patch_text.passage_around(lines, at))
        and asks(questions, :copying, patch_text.passage_around(lines, at))
    }
  }
}

fn about_passage(passage: Passage) -> List<Question> {
  claim asks(result, :origin, passage.text) and asks(result, :copying, passage.text)

  Passage { text, file, line } = passage
  [Kind.origin, Kind.copying].map(kind => {
    Question { id: question_id(kind, text), kind, text, file: shown_name(file), line }
  })
}

fn about_passages(lines: [Line]) -> List<Question> {
  claim asks_about_passages(result, lines)

  var questions = List<Question>()
  passages = patch_text.passages(lines)
  for at, passage in passages {
    invariant every done in passages[..at] {
      asks(questions, :origin, done.text) and asks(questions, :copying, done.text)
    }

    questions.append(about_passage(passage))
  }

  questions
}

fn removed_lines(lines: [Line]) -> List<Text> {
  lines.filter(line => line.kind is :removed).map(line => line.text)
}

// The id covers all that the patch removes, renames and adds, in any order. Earlier builds saved
// answers under the first two forms, so those can't change.
pub fn change_id(lines: [Line]) -> Text {
  removed = removed_lines(lines)
  var added = lines.filter(line => line.is_added_text()).map(line => "+{line.text}")
  if removed.is_empty() and added.is_empty() {
    return question_id(:change, lines.map(line => line.text).sorted().join("\n"))
  }

  if patch_text.foreign_change(lines) is some(passage) {
    added.append(passage.text.split('\n').map(line => "+{line}"))
  }

  others = added + renames.found_in(lines)
  if others.is_empty() { return question_id(:change, removed.sorted().join("\n")) }

  // Its first two lines are out of order, so this subject can't equal one of those above.
  effects = removed.map(line => "-{line}") + others
  question_id(:change, "effects\n\n{effects.sorted().join("\n")}")
}

pub spec fn removes_or_renames(lines: [Line]) -> Bool {
  (any line in lines { line.kind is :removed }) or not renames.found_in(lines).is_empty()
}

pub spec fn asks_about_change(questions: [Question], lines: [Line]) -> Bool {
  if removes_or_renames(lines) {
    any question in questions { question.kind is :change and question.id == change_id(lines) }
  }
}

// Deleting and renaming are someone's work too, and so is any other patch that has no passage.
fn about_change(lines: [Line], has_passages: Bool) -> Question? {
  claim (result is none) == (has_passages and not removes_or_renames(lines))
  claim if result is some(question) { question.kind is :change and question.id == change_id(lines) }

  var shown = removed_lines(lines) + renames.found_in(lines)
  if shown.is_empty() {
    if has_passages { return none }
    shown = lines.map(line => line.text)
  }

  Question { id: change_id(lines), kind: :change, text: shown.join("\n"), file: "", line: 1 }
}

// Returns the patch's renames in a fixed order, or none unless they're all that it does.
fn only_renames(lines: [Line]) -> List<Text>? {
  if lines.any(line => line.kind is :removed or line.is_added_text()) { return none }
  found = renames.found_in(lines)
  if found.is_empty() or patch_text.foreign_change(lines) is not none { return none }
  found.sorted()
}

// Returns the kind of question about authors whose answers a revision may have to carry over.
// That's `change` for a patch that only renames, and still renames the same, since its id covers
// its headers.
pub fn kind_to_carry(before: [Line], after: [Line]) -> Kind {
  renamed = only_renames(before) else return :origin
  if only_renames(after) == renamed { :change } else { :origin }
}

// The id covers the terms too, so a line is asked about again if it has a newly listed one.
pub fn term_question_id(line: Str, found: [Text]) -> Text {
  question_id(:term, "{found.sorted().join("\n")}\n\n{line}")
}

fn about_terms(lines: [Line], patterns: [Pattern]) -> List<Question> {
  claim asks_about_terms(result, lines, patterns)

  var questions = List<Question>()
  for at, line in lines {
    invariant asks_about_terms(questions, lines[..at], patterns)

    found = terms.found_in(line.text, patterns)
    if not found.is_empty() {
      id = term_question_id(line.text, found)
      questions.push(Question {
        id,
        kind: :term,
        text: line.text,
        file: shown_name(line.file),
        line: line.number,
      })
    }
  }

  questions
}

// A header is asked about a second time only for a term that its escapes hide.
fn about_escaped_terms(lines: [Line], patterns: [Pattern]) -> List<Question> {
  hiding = escapes.unescaped_headers(lines).filter(header => {
    in_sight = Set.of(terms.found_in(header.raw, patterns))
    terms.found_in(header.text, patterns).any(term => not in_sight.has(term))
  })

  about_terms(
    hiding.map(it => Line { kind: :header, text: it.text, file: "", number: it.line }),
    patterns,
  )
}

pub spec fn asks_about_terms(questions: [Question], lines: [Line], patterns: [Pattern]) -> Bool {
  every line in lines {
    every pattern in patterns {
      if pattern.is_in(line.text) {
        any question in questions {
          question.kind is :term
            and question.text == line.text
            and question.id == term_question_id(line.text, terms.found_in(line.text, patterns))
        }
      }
    }
  }
}

// Text that's in the patch twice raises the same question twice.
pub fn raised_by(lines: [Line], patterns: [Pattern]) -> List<Question> {
  claim asks_about_passages(result, lines)
  claim asks_about_terms(result, lines, patterns)
  claim any question in result { question.kind is :origin | :change }
  claim asks_about_change(result, lines)

  var questions = about_passages(lines)
  has_passages = questions.any(question => question.kind is :origin)
  if about_change(lines, has_passages) is some(question) { questions.push(question) }
  if patch_text.foreign_change(lines) is some(passage) { questions.append(about_passage(passage)) }
  questions + about_terms(lines, patterns) + about_escaped_terms(lines, patterns)
}
