// All that's known about a matter at one moment, as plain values for the rules to work on.
import ./facts { Answer, Answered, Choice, Consultant, Patch, Period, Permission }
import ./ordering { Node }
import ./patch_text { Line }
import ./questions { Kind, Question }
import ./terms { Pattern }

// A patch, with the questions that it raises under the terms that are listed now.
pub data Entry {
  name: Text,
  version: Text,
  written: Period,
  depends_on: List<Text>,
  questions: List<Question>,
}

pub data Dossier {
  entries: List<Entry>,
  patterns: List<Pattern> = [],
  answers: Map<Text, Answered> = Map(),        // by question id
  consultants: Map<Text, Consultant> = Map(),  // by the key of their name
  permissions: List<Permission> = [],
}

pub fn lines_of(patch: Patch) -> List<Line> {
  patch_text.parse(patch.text) catch _ { panic("a patch is parsed before it's stored") }
}

pub fn examine(name: Str, patch: Patch, patterns: [Pattern]) -> Entry {
  claim result.name == name and result.version == patch.version
  claim result.written == patch.written and result.depends_on == patch.depends_on
  claim questions.asks_about_passages(result.questions, lines_of(patch))
  claim questions.asks_about_terms(result.questions, lines_of(patch), patterns)
  claim questions.asks_about_change(result.questions, lines_of(patch))
  claim any question in result.questions { question.kind is :origin | :change }

  Entry {
    name,
    version: patch.version,
    written: patch.written,
    depends_on: patch.depends_on,
    questions: questions.raised_by(lines_of(patch), patterns),
  }
}

// Each kind of question's choices, both for showing them and for checking an answer.
table offers(kind: Kind, choice: Choice) -> Bool {
  :origin or :change | :own_time or :for_client or :unknown => true
  :copying           | :original or :copied or :unknown     => true
  :term              | :harmless or :confidential           => true
  _                  | _                                    => false
}

pub fn choices(kind: Kind) -> List<Choice> { Choice.all.filter(choice => offers(kind, choice)) }

pub fn suits(kind: Kind, answer: Answer) -> Bool { offers(kind, answer.choice()) }

pub fn Dossier.entry(self, name: Str) -> read Entry {
  claim result.name == name and any entry in @entries { identical(entry, result) }

  @entries.first_where(entry => entry.name == name) else panic("the name came from an entry")
}

// Whether each name comes once, after all that its entry depends on, and no entry that could follow
// is left out.
pub spec fn is_order_of(order: [Text], entries: [Entry]) -> Bool {
  (every at, name in order {
    not order[..at].has(name) and any entry in entries {
      entry.name == name and every needed in entry.depends_on { order[..at].has(needed) }
    }
  })
    and every entry in entries {
      if every needed in entry.depends_on { order.has(needed) } { order.has(entry.name) }
    }
}

// Returns the entries' names, with each after those that it depends on.
pub fn Dossier.order(self) -> List<Text> {
  claim is_order_of(result, @entries)

  nodes =
    @entries.map(entry => Node { name: entry.name, depends_on: entry.depends_on, is_ready: true })
  ordering.release_order(nodes)
}

pub fn Dossier.in_order(self) -> List<read Entry> { @order().map(name => @entry(name)) }
