// Works out what a statement says to each of a patch's questions, from what their lines take.
part proofs/coverage

import ./dossier
import ./facts { Answer, Exception, Gist, Said, Wording }
import ./footprints
import ./patch_text { Line }
import ./questions { Kind, Question }

// Git quotes a name that has an unusual character, and it then keeps its a/ or b/.
fn unquoted(file: Str) -> Str {
  quoted = file.strip_prefix("\"") else return file
  quoted.strip_prefix("b/") else quoted.trim_prefix("a/")
}

// A folder is looked for in the whole name, since questions only show the end of a long one.
fn names(given: Str, file: Str) -> Bool {
  if given.ends_with("/") { return unquoted(file).starts_with(unquoted(given)) }
  given == file or given == questions.shown_name(file)
}

fn covers(exception: Exception, line: Line) -> Bool {
  (exception.lines is some(range) and range.from <= line.number <= range.to)
    or (exception.file is some(given) and names(given, line.file))
}

// Returns the position of the first exception that covers no added or removed line.
pub fn idle_exception(wording: Wording, lines: [Line]) -> Int? {
  wording.except.find_where(exception => {
    not lines.any(line => line.kind is :added | :removed and covers(exception, line))
  })
}

fn suits(kind: Kind, said: Said?) -> Bool {
  if said is some(:answer(answer)) { dossier.suits(kind, answer) } else { true }
}

// Whether each answer in it is one of its question's choices.
pub fn is_suitable(wording: Wording) -> Bool {
  suits(:origin, wording.origin)
    and suits(:copying, wording.copying)
    and wording.except.all(it => suits(:origin, it.origin) and suits(:copying, it.copying))
}

// An answer with its gist, which may be compared for every line of the patch.
type Word { answer: Answer, gist: Gist }
  claim @gist == @answer.gist()

fn word_for(said: Said) -> Word? {
  claim result?.gist == said.gist()

  :answer(answer) = said else return none
  Word { answer, gist: answer.gist() }
}

// All that a question's lines take. It's divided if two of those answers disagree.
pub type Tally { first: Word? = none, is_divided: Bool = false, has_ask: Bool = false }

// Whether the tally accounts for a line that takes this, where none stands for "ask".
spec fn Tally.has_heard(self, gist: Gist?) -> Bool {
  if gist is none {
    @has_ask
  } else {
    @first is some(first) and (@is_divided or gist == first.gist)
  }
}

spec fn Tally.follows(self, earlier: Tally) -> Bool {
  (@has_ask or not earlier.has_ask)
    and (@is_divided or not earlier.is_divided)
    and (earlier.first is none or @first == earlier.first)
}

fn Tally.add(edit self, word: Word?) {
  claim @follows(old self) and @has_heard(word?.gist)

  match (word, @first) {
    (none, _) => @has_ask = true
    (some(_), none) => @first = word
    (some(next), some(first)) => if next.gist != first.gist { @is_divided = true }
  }
}

// Returns the answer that all of the lines take, if there is one.
pub fn Tally.agreed(self) -> Answer? {
  if @is_divided or @has_ask { none } else { @first?.answer }
}

// Whether any of the lines takes another choice, or other parties.
pub fn Tally.disagrees_with(self, saved: Answer) -> Bool {
  @is_divided or (@first is some(first) and first.gist != saved.gist())
}

spec fn said_by(exception: Exception, kind: Kind) -> Said? {
  if kind is :copying { exception.copying } else { exception.origin }
}

spec fn said_in_general(wording: Wording, kind: Kind) -> Said {
  if kind is :copying { wording.copying } else { wording.origin }
}

// What a statement says about origin, or about copying, with the exceptions that speak of that.
type Topic { own: Word?, exceptions: List<(Exception, Word?)> }

spec fn Topic.is_of(self, wording: Wording, kind: Kind) -> Bool {
  @own?.gist == said_in_general(wording, kind).gist()
    and (every exception in wording.except {
      if said_by(exception, kind) is some(said) {
        any pair in @exceptions { pair.0 == exception and pair.1?.gist == said.gist() }
      }
    })
    and every pair in @exceptions {
      wording.except.has(pair.0) and said_by(pair.0, kind) is not none
    }
}

fn Topic.new(wording: Wording, kind: Kind) -> Topic {
  claim result.is_of(wording, kind)

  Topic {
    own: word_for(if kind is :copying { wording.copying } else { wording.origin }),
    exceptions: wording.except.filter_map(it => {
      (it, word_for(try if kind is :copying { it.copying } else { it.origin }))
    }),
  }
}

spec fn Topic.is_tallied(self, line: Line, tally: Tally) -> Bool {
  (every pair in @exceptions {
    if covers(pair.0, line) { tally.has_heard(pair.1?.gist) }
  }) and (tally.has_heard(@own?.gist) or any pair in @exceptions { covers(pair.0, line) })
}

fn Topic.tally_line(self, line: Line, edit tally: Tally) {
  claim tally.follows(old tally) and @is_tallied(line, tally)

  var is_excepted = false
  for (exception, word) in @exceptions {
    if covers(exception, line) {
      tally.add(word)
      is_excepted = true
    }
  }

  if not is_excepted { tally.add(@own) }
}

fn lines_in(passage: Question, lines: [Line]) -> [Line] {
  from lines

  lines[passage.line - 1..passage.line + passage.text.count("\n")]
}

// Whether the line is one of those from where the passage starts, for as many as its text has.
spec fn is_in(at: Int, passage: Question) -> Bool {
  passage.line <= at + 1 <= passage.line + passage.text.count("\n")
}

// Whether the statement says this for some line of the question.
pub spec fn takes(question: Question, said: Said, wording: Wording, lines: [Line]) -> Bool {
  kind = question.kind
  match kind {
    :term => said is :nothing(_)
    :change => said == wording.origin or any it in wording.except { it.origin == said }
    :origin | :copying => if lines.get(question.line - 1)?.kind != :added {
      said is :nothing(_)
    } else {
      any at, line in lines {
        is_in(at, question)
          and if any it in wording.except { covers(it, line) and said_by(it, kind) is not none } {
            any it in wording.except { covers(it, line) and said_by(it, kind) == said }
          } else {
            said == said_in_general(wording, kind)
          }
      }
    }
  }
}

spec fn Tally.accounts_for(self, question: Question, wording: Wording, lines: [Line]) -> Bool {
  every said: Said {
    if takes(question, said, wording, lines) { @has_heard(said.gist()) }
  }
}

fn Topic.tally_question(self, question: Question, lines: [Line], edit tally: Tally) {
  claim tally.follows(old tally)
  claim every wording: Wording {
    if @is_of(wording, question.kind) { tally.accounts_for(question, wording, lines) }
  }

  if question.kind is :change {
    tally.add(@own)
    for (_, word) in @exceptions { tally.add(word) }
  } else if question.kind is :term or lines[question.line - 1].kind is not :added {
    tally.add(none)  // Text in another diff format is outside the hunks.
  } else {
    for line in lines_in(question, lines) { @tally_line(line, edit tally) }
  }
}

// Returns a tally for the id of each question in `asked`, which are those that the lines raise.
pub fn tally(wording: Wording, lines: [Line], asked: [Question]) -> Map<Text, Tally> {
  claim every id, _ in result { questions.is_asked(asked, id) }
  claim every question in asked {
    result.get(question.id) is some(found) and found.accounts_for(question, wording, lines)
  }

  (origin, copying) = (Topic(wording, :origin), Topic(wording, :copying))
  var tallies = Map<Text, Tally>()
  for at, question in asked {
    invariant every done in asked[..at] {
      tallies.get(done.id) is some(found) and found.accounts_for(done, wording, lines)
    }

    topic = if question.kind is :copying { copying } else { origin }
    edit so_far = tallies.get_or_insert(question.id, Tally {})
    topic.tally_question(question, lines, edit so_far)
  }

  tallies
}

fn Topic.sets_apart(self, line: Line) -> Bool {
  @exceptions.any(((exception, word)) => covers(exception, line) and word?.gist != @own?.gist)
}

// Returns the hashes of the lines that are set apart in one place and not in another.
pub fn set_apart(wording: Wording, lines: [Line]) -> Set<u64> {
  var apart = Set<u64>(), general = Set<u64>()
  for kind in [Kind.origin, Kind.copying] {
    topic = Topic(wording, kind)
    if topic.own is none or topic.exceptions.is_empty() { continue }
    for line in lines {
      if not line.is_added_text() { continue }
      edit hashes = if topic.sets_apart(line) { apart } else { general }
      hashes.add(footprints.line_hash(kind, line.text))
    }
  }

  apart.intersection(general)
}
