// What people tell the service, and the dates and disputes that it saves beside their answers.
// Questions and reports aren't stored, but are worked out on each request.
import json { Json }
import time { Date }
import unicode
import server/store

// Both days are included.
pub data Period { from: Date, to: Date } where from <= to, "can't end before it starts"
pub Period is Json

// Of two periods, the earlier is the one that ended first, or else began first.
pub fn Period.is_before(self, other: Period) -> Bool { (@to, @from) < (other.to, other.from) }

pub fn Period.contains(self, other: Period) -> Bool { @from <= other.from and other.to <= @to }

pub fn Period.or_earlier(self, other: Period) -> Period {
  if other.is_before(self) { other } else { self }
}

const name_bytes = ascii_set_where(c => c is 'a'..='z' | 'A'..='Z' | '0'..='9' | '.' | '_' | '-')

pub type PatchName = Text
  where 1 <= it.size <= 100
      and it.bytes.all(byte => name_bytes.has(byte))
      and not it.starts_with("."),
    "must be 1 to 100 letters, digits, dots, dashes or underscores, and not start with a dot"

// The text is one that `patch_text.parse` accepts. `version` is its hash.
pub data Patch {
  text: Text,
  version: Text,
  line_count: Int,
  written: Period,
  depends_on: List<Text>,
}

fn is_short_line(text: Str) -> Bool {
  text.size <= 100 and not unicode.trim(text).is_empty() and text.bytes.all(byte => byte >= ' ')
}

// A person or an organization. Two are the same if their keys are.
pub type Party { pub readonly name: Text, pub readonly key: Text }

pub Party is Shown {
  fn text(self) -> Text { @name }
}

pub Party is FromText {
  misfit = "must be a name of 1 to 100 bytes"

  fn read(text: Str) -> Party? {
    if not is_short_line(text) { return none }
    name = unicode.words(text).join(" ")
    Party { name, key: unicode.name_key(name) }
  }
}

// Both days are included. A contract with no `to` is still running.
pub data Contract { client: Party, from: Date, to: Date? = none }
  where from <= (to else from), "can't end before it starts"

pub Contract is Json

pub type Contracts = List<Contract> where it.size <= 100, "must have at most 100 contracts"

// Someone whose contracts counsel has listed, even if there are none.
pub data Consultant { name: Party, contracts: Contracts }

pub type Note = Text where it.size <= 1_000, "must be at most 1,000 bytes"
pub type Versions = List<Text> where 1 <= it.size <= 500, "must have 1 to 500 versions"

// A permission for some patches names their versions, so it can't cover text that's added later.
// One for a period is for any patch that's written wholly within it.
pub type Scope = everything | versions(Versions) | written(Period)
pub Scope is Json

// `by` is the id of the member who recorded it.
pub data Permission { party: Party, covers: Scope, note: Note, by: Text, at: Moment }

pub type Term = Text where is_short_line(it), "must be one line of 1 to 100 bytes"
pub data ListedTerm { term: Term }

pub type Authors = List<Party> where 1 <= it.size <= 10, "must name 1 to 10 authors"

pub data OwnWork { authors: Authors }
pub data ClientWork { authors: Authors, client: Party }
pub data Source { owner: Party }

pub type Answer =
  | own_time(OwnWork)
  | for_client(ClientWork)
  | original
  | copied(Source)
  | unknown
  | harmless
  | confidential

pub Answer is Json { tag = :member("type") }

// An answer's `type`, without the parties that it names.
pub type Choice = own_time | for_client | original | copied | unknown | harmless | confidential
pub Choice is Json

pub fn Answer.choice(self) -> Choice {
  match self {
    :own_time(_) => :own_time
    :for_client(_) => :for_client
    :original => :original
    :copied(_) => :copied
    :unknown => :unknown
    :harmless => :harmless
    :confidential => :confidential
  }
}

// What a statement says to one kind of question. In JSON it's an answer, or "ask" to say nothing.
pub type Said = answer(Answer) | nothing(Ask)
pub type Ask = ask
pub Said is Json { tag = :untagged }

// These count the lines of a patch's text, and both are included.
pub data LineRange { from: Int, to: Int }
  where 1 <= from <= to, "must start at line 1 or later, and can't end before it starts"

pub data Exception {
  file: Text? = none,
  lines: LineRange? = none,
  origin: Said? = none,
  copying: Said? = none,
}
  where (file is none) != (lines is none) and (origin is not none or copying is not none),
    "must have either a file or lines, and an origin, a copying or both"

pub Exception is Json

pub type Exceptions = List<Exception> where it.size <= 100, "must have at most 100 exceptions"

// A statement, as it's sent. `keep` has the ids of answers that may disagree with it.
pub data Wording {
  version: Text,
  origin: Said,
  copying: Said,
  except: Exceptions = [],
  keep: List<Text> = [],
  note: Note = "",
}

pub Wording is Json

// `written` is the dates that the patch had when the statement was made. `set_apart` has the hashes
// of the lines that its exceptions set apart in one place, and that it answers for in another.
pub data Statement {
  wording: Wording,
  patch: Text,
  written: Period,
  by: Text,
  at: Moment,
  set_apart: Set<u64> = Set(),
}

// Who withdrew a statement, and when.
pub data Withdrawal { by: Text, at: Moment }
pub Withdrawal is Json

// Marks a question that was left open because answers disagree, so that no copy of one closes it.
pub data Dispute {}

pub type LineDates = Map<u64, Period>  // by the line's hash

// The earliest dates of an open question's lines, for its next answer to keep.
pub data WaitingDates { dates: LineDates }

// `written` is the dates of the patch in which the question was answered. They stay with the
// answer, so resubmitting the same text under later dates doesn't take it out of a contract.
// `regrouped_under` is the dates of the earliest patch that had these lines when they were
// regrouped. `past_dates` has the earliest that are saved for each line, if they're before
// `written`. history.stet says when those two are written. `statements` has the id of the statement
// that gave the answer, or of each that gave one that regrouping made it from.
pub data Answered {
  answer: Answer,
  note: Note,
  written: Period,
  by: Text,
  at: Moment,
  regrouped_under: Period? = none,
  past_dates: LineDates = Map(),
  statements: List<Text> = [],
}

pub Answered is store.Row {
  regrouped_under as "earliest"
  past_dates as "line_dates"
}

pub fn Answered.dates_of(self, line: u64) -> Period { @past_dates.get(line) else @written }

// Returns the answer with any earlier dates that these of its lines are given.
pub fn Answered.backdated(self, lines: [u64], dates: LineDates) -> Answered {
  claim identical(result, Answered { ..self, past_dates: result.past_dates })
  claim every line: u64 {
    result.dates_of(line)
      == if lines.has(line) and dates.get(line) is some(had) {
        @dates_of(line).or_earlier(had)
      } else {
        @dates_of(line)
      }
  }

  var dated = copy self
  for line in lines {
    if dates.get(line) is some(had) and had.is_before(dated.dates_of(line)) {
      dated.past_dates[line] = had
    }
  }

  dated
}

// Returns the lines' dates that are still their earliest. `first` is the dates of the earliest
// patch that has the text now.
pub fn Answered.past_dates_before(self, first: Period) -> List<Period> {
  claim every dates: Period {
    result.has(dates)
      == (dates.is_before(first)
        and dates.is_before(@regrouped_under else first)
        and any _, had in @past_dates { had == dates })
  }

  known = first.or_earlier(@regrouped_under else first)
  @past_dates.values().filter(dates => dates.is_before(known))
}

// What an answer says, however its names were typed or ordered. Parties are given by their keys,
// and dates only count for work that has authors.
pub type Gist =
  | work(authors: List<Text>, client: Text?, dates: (Period, Period?)?)
  | original
  | copied(owner: Text)
  | unknown
  | harmless
  | confidential

fn keys_of(authors: [Party]) -> List<Text> {
  claim every key: Text {
    result.has(key) == any author in authors { author.key == key }
  }

  Set.of(authors.map(author => author.key)).keys().sorted()
}

pub fn Answered.gist(self) -> Gist { @answer.gist((@written, @regrouped_under)) }

pub fn Said.gist(self) -> Gist? {
  if self is :answer(answer) { answer.gist() } else { none }
}

// Without dates, it's just the choice and the parties.
pub fn Answer.gist(self, dates: (Period, Period?)? = none) -> Gist {
  match self {
    :own_time(work) => :work(authors: keys_of(work.authors), client: none, dates)
    :for_client(work) => :work(authors: keys_of(work.authors), client: work.client.key, dates)
    :original => :original
    :copied(source) => :copied(source.owner.key)
    :unknown => :unknown
    :harmless => :harmless
    :confidential => :confidential
  }
}
