// The questions that a patch raises.
//
// A question's id is a hash of what it asks, and not of where the text is. So an answer serves
// every identical passage, follows text that moves, and doesn't follow text that changes. Some
// questions keep an id that earlier builds gave them, and old_ids.stet has those.
import codec
import json { Json }
import sha256
import ./escapes { Escaped }
import ./old_ids
import ./patch_text { Line, Passage }
import ./renames
import ./terms { Pattern }

// `origin` and `copying` are asked of each passage, and `change` of a patch that removes a line,
// renames a file or has no passage.
pub table Kind | prompt: Literal {
  origin       | "Who wrote this passage, and was it for a client?"
  copying      | "Was any of this passage copied or adapted from someone else's material?"
  term         | "This line has a confidential term. Would publishing it reveal anything confidential?"
  change       | "Who made this change, and was it for a client?"
}

pub Kind is Json

// `line` is where the text starts in the patch.
pub data Question { id: Text, kind: Kind, text: Text, file: Text, line: Int }

pub spec fn is_asked(questions: [Question], id: Text) -> Bool {
  any question in questions { question.id == id }
}

// `subject` is all that an answer depends on.
pub fn question_id(kind: Kind, subject: Str) -> Text {
  codec.hex(sha256.sha256("{kind.name}\n{subject}")[..16])
}

// Thousands of questions may each hold a copy, so a very long name keeps only its end.
pub fn shown_name(file: Str) -> Str { file.last_bytes(200) }

// Whether one of the questions shows this text, under an id that's made from its kind and that
// text.
pub spec fn asks(questions: [Question], kind: Kind, text: [u8]) -> Bool {
  any question in questions {
    question.kind == kind
      and question.text == text
      and question.id == question_id(kind, question.text)
  }
}

// Whether each added line that isn't blank has both questions asked of its whole passage.
pub spec fn asks_about_passages(questions: [Question], lines: [Line]) -> Bool {
  every at in 0..lines.size {
    if patch_text.adds_text(lines, at) {
      asks(questions, :origin, patch_text.passage_around(lines, at))
        and asks(questions, :copying, patch_text.passage_around(lines, at))
    }
  }
}

fn about_passage(passage: Passage) -> List<Question> {
  claim asks(result, :origin, passage.text) and asks(result, :copying, passage.text)

  Passage { text, file, line } = passage
  [Kind.origin, Kind.copying].map(kind => {
    Question { id: question_id(kind, text), kind, text, file: shown_name(file), line }
  })
}

fn about_passages(lines: [Line]) -> List<Question> {
  claim asks_about_passages(result, lines)

  var questions = List<Question>()
  passages = patch_text.passages(lines)
  for at, passage in passages {
    invariant every done in passages[..at] {
      asks(questions, :origin, done.text) and asks(questions, :copying, done.text)
    }

    questions.append(about_passage(passage))
  }

  questions
}

fn removed_lines(lines: [Line]) -> List<Text> {
  lines.filter(line => line.kind is :removed).map(line => line.text)
}

// The id covers all that the patch removes, renames and adds, in any order.
pub fn change_id(lines: [Line]) -> Text {
  if old_ids.of_change_without_text(lines) is some(id) { return id }
  var added = lines.filter(line => line.is_added_text()).map(line => "+{line.text}")
  if patch_text.foreign_change(lines) is some(passage) {
    added.append(passage.text.split('\n').map(line => "+{line}"))
  }

  (removed, others) = (removed_lines(lines), added + renames.found_in(lines))
  if others.is_empty() and old_ids.of_removal(removed) is some(id) { return id }
  effects = removed.map(line => "-{line}") + others
  question_id(:change, "effects\n\n{effects.sorted().join("\n")}")
}

pub spec fn removes_or_renames(lines: [Line]) -> Bool {
  (any line in lines { line.kind is :removed }) or not renames.found_in(lines).is_empty()
}

pub spec fn asks_about_change(questions: [Question], lines: [Line]) -> Bool {
  if removes_or_renames(lines) {
    any question in questions { question.kind is :change and question.id == change_id(lines) }
  }
}

// Deleting and renaming are someone's work too, and so is any other patch that has no passage.
fn about_change(lines: [Line], has_passages: Bool) -> Question? {
  claim (result is none) == (has_passages and not removes_or_renames(lines))
  claim if result is some(question) { question.kind is :change and question.id == change_id(lines) }

  var shown = removed_lines(lines) + renames.found_in(lines)
  if shown.is_empty() {
    if has_passages { return none }
    shown = lines.map(line => line.text)
  }

  Question { id: change_id(lines), kind: :change, text: shown.join("\n"), file: "", line: 1 }
}

// The id covers the terms too, so a line is asked about again if it has a newly listed one.
pub fn term_question_id(line: Str, found: [Text]) -> Text {
  question_id(:term, "{found.sorted().join("\n")}\n\n{line}")
}

spec fn asks_about_line(questions: [Question], line: Line, patterns: [Pattern]) -> Bool {
  any question in questions {
    question.kind is :term
      and question.text == line.text
      and question.id == term_question_id(line.text, terms.found_in(line.text, patterns))
  }
}

// The terms that escaped text has as it's restored, as it's written, and as it's read loosely.
pub data Findings { restored: List<Text>, in_sight: List<Text>, loose: List<Text> }

pub fn search(escaped: Escaped, patterns: [Pattern]) -> Findings {
  claim result.restored == terms.found_in(escaped.text, patterns)
  claim result.in_sight == terms.found_in(escaped.raw, patterns)

  Escaped { raw, text, loose, .. } = escaped
  restored = terms.found_in(text, patterns)
  Findings {
    restored,
    in_sight: if raw == text { restored } else { terms.found_in(raw, patterns) },
    loose: if loose == text { restored } else { terms.found_in(loose, patterns) },
  }
}

pub fn includes(found: [Text], others: [Text]) -> Bool {
  claim result == every term in others { found.has(term) }

  known = Set.of(found)
  others.all(term => known.has(term))
}

pub fn escaped_question_id(escaped: Escaped, found: Findings) -> Text {
  old_ids.of_escaped(escaped, found) else term_question_id(escaped.text, found.restored)
}

// A file name is only asked about as it's written, unless its escapes hide a term.
pub spec fn needs_question(escaped: Escaped, found: Findings) -> Bool {
  any term in found.restored { escaped.is_mail or not found.in_sight.has(term) }
}

spec fn asks_about_escaped(questions: [Question], escaped: Escaped, found: Findings) -> Bool {
  if needs_question(escaped, found) {
    any question in questions {
      question.kind is :term
        and question.text == escaped.text
        and question.id == escaped_question_id(escaped, found)
    }
  }
}

fn about_escaped(escaped: Escaped, found: Findings) -> List<Question> {
  claim asks_about_escaped(result, escaped, found)

  var questions = List<Question>()
  if not found.restored.is_empty()
      and (escaped.is_mail or not includes(found.in_sight, found.restored)) {
    id = escaped_question_id(escaped, found)
    questions.push(Question { id, kind: :term, text: escaped.text, file: "", line: escaped.from })
  }

  if not includes(found.in_sight + found.restored, found.loose) {
    id = term_question_id(escaped.loose, found.loose)
    questions.push(Question { id, kind: :term, text: escaped.loose, file: "", line: escaped.from })
  }

  questions
}

spec fn asks_about_each_escaped(
  questions: [Question],
  all_escaped: [Escaped],
  patterns: [Pattern],
) -> Bool {
  every escaped in all_escaped {
    asks_about_escaped(questions, escaped, search(escaped, patterns))
  }
}

fn about_each_escaped(all_escaped: [Escaped], findings: [Findings]) -> List<Question> {
  require findings.size == all_escaped.size

  claim every at, escaped in all_escaped { asks_about_escaped(result, escaped, findings[at]) }

  var questions = List<Question>()
  for at, escaped in all_escaped { questions.append(about_escaped(escaped, findings[at])) }

  questions
}

// Whether the line is part of a mail header that has all of its terms once it's restored.
pub spec fn is_shown_whole(line: Line, all_escaped: [Escaped], patterns: [Pattern]) -> Bool {
  any escaped in all_escaped {
    escaped.is_mail_with(line)
      and includes(search(escaped, patterns).restored, terms.found_in(line.text, patterns))
  }
}

spec fn asks_about_lines(
  questions: [Question],
  lines: [Line],
  all_escaped: [Escaped],
  patterns: [Pattern],
) -> Bool {
  every line in lines {
    every pattern in patterns {
      if pattern.is_in(line.text) {
        asks_about_line(questions, line, patterns) or is_shown_whole(line, all_escaped, patterns)
      }
    }
  }
}

fn about_lines(
  lines: [Line],
  all_escaped: [Escaped],
  findings: [Findings],
  patterns: [Pattern],
) -> List<Question> {
  proved require findings.size == all_escaped.size,
    every at, escaped in all_escaped { findings[at] == search(escaped, patterns) }

  claim asks_about_lines(result, lines, all_escaped, patterns)

  var questions = List<Question>()
  for at, line in lines {
    invariant asks_about_lines(questions, lines[..at], all_escaped, patterns)

    found = terms.found_in(line.text, patterns)
    if found.is_empty() { continue }
    if all_escaped.find_where(escaped => escaped.is_mail_with(line)) is some(n)
        and includes(findings[n].restored, found) {
      continue
    }

    questions.push(Question {
      id: term_question_id(line.text, found),
      kind: :term,
      text: line.text,
      file: shown_name(line.file),
      line: line.number,
    })
  }

  questions
}

pub spec fn asks_about_terms(questions: [Question], lines: [Line], patterns: [Pattern]) -> Bool {
  asks_about_lines(questions, lines, escapes.restored(lines), patterns)
    and asks_about_each_escaped(questions, escapes.restored(lines), patterns)
}

fn about_terms(lines: [Line], patterns: [Pattern]) -> List<Question> {
  claim asks_about_terms(result, lines, patterns)

  all_escaped = escapes.restored(lines)
  findings = all_escaped.map(escaped => search(escaped, patterns))
  about_lines(lines, all_escaped, findings, patterns) + about_each_escaped(all_escaped, findings)
}

pub fn about_mail_headers(lines: [Line], patterns: [Pattern]) -> List<Question> {
  all_escaped = escapes.restored(lines).filter(escaped => escaped.is_mail)
  all_escaped.flat_map(escaped => about_escaped(escaped, search(escaped, patterns)))
}

// Text that's in the patch twice raises the same question twice.
pub fn raised_by(lines: [Line], patterns: [Pattern]) -> List<Question> {
  claim asks_about_passages(result, lines)
  claim asks_about_terms(result, lines, patterns)
  claim any question in result { question.kind is :origin | :change }
  claim asks_about_change(result, lines)

  var questions = about_passages(lines)
  has_passages = questions.any(question => question.kind is :origin)
  if about_change(lines, has_passages) is some(question) { questions.push(question) }
  if patch_text.foreign_change(lines) is some(passage) { questions.append(about_passage(passage)) }
  questions + about_terms(lines, patterns)
}
