// Who may do what. Handlers reach a matter only through a Viewer, and don't test the caller
// themselves.
import error
import server/http
import server/private_rows { Reader }
import server/saved_state { Tx }
import server/store
import ./dossier { Dossier, Entry }
import ./facts { Answered }
import ./questions { Question }
import ./state { Role, Rows, State }
import ./terms { Pattern }

pub type Action = see | manage_matter | submit | withdraw_answer

table may(role: Role, action: Action) -> Bool {
  _         | :see or :withdraw_answer => true
  :counsel  | :manage_matter           => true
  :engineer | :submit                  => true
  _         | _                        => false
}

// Someone who is on a matter's team, and so may read all of its rows.
pub check Viewer { reader: Reader }

// An outsider gets 404, as if the matter didn't exist.
fn admit(state: State, matter: Str, member: Str, action: Action) -> Viewer {
  claim succeeds == (state.role(matter, member) is some(role) and may(role, action))
  claim if succeeds { result.reader.owner == matter }

  role = error.found(state.role(matter, member))
  if not may(role, action) {
    fail error.forbidden("your role can't do that", code: "wrong_role")
  }

  Viewer { reader: private_rows.read_as(matter) }
}

pub fn viewer_for(state: State, caller: http.SignedIn<Text>, matter: Str) -> Viewer {
  claim if succeeds { state.role(result.matter(), caller.id) is not none }

  admit(state, matter, caller.id, :see)
}

// The same inside a change, for the member whom the change is made for.
pub fn writer_for(state: State, tx: Tx, matter: Str, action: Action) -> Viewer {
  claim if succeeds { state.role(result.matter(), tx.user_id) is not none }

  admit(state, matter, tx.user_id, action)
}

pub fn Viewer.matter(self) -> Str { @reader.owner }

pub fn Viewer.key(self, name: Str) -> (Text, Text) { (@matter(), name) }

pub fn Viewer.get<T: Copy + Owned + store.Row>(self, rows: Rows<T>, name: Str) -> T? {
  (try rows.get(@key(name))).read(@reader)
}

// Returns the matter's rows, in the order of their names.
pub fn Viewer.all<T: Copy + Owned + store.Row>(self, rows: Rows<T>) -> Map<Text, T> {
  var found = Map<Text, T>()
  for row in rows.all().under(@matter()) {
    found[row.key().1] = row.value().read(@reader) else panic("a row belongs to its key's matter")
  }

  found
}

// Fails with 404 if there's no such row.
pub fn Viewer.remove<T: Copy + Owned + store.Row>(self, edit rows: Rows<T>, name: Str) {
  if not rows.has(@key(name)) { fail error.not_found() }
  rows.remove(@key(name))
}

// Adds the saved answer to each of the questions that has one.
pub fn Viewer.gather_answers(
  self,
  state: State,
  asked: [Question],
  edit answers: Map<Text, Answered>,
) {
  for question in asked {
    if @get(state.answers, question.id) is some(answered) { answers[question.id] = answered }
  }
}

// Gathers the matter's facts, with its patches in the order of their names. With `only`, it has
// just that patch, which is much quicker.
pub fn Viewer.dossier(self, state: State, only: Str? = none) -> Dossier {
  patterns = @all(state.terms).map((_, row) => Pattern(row.term))
  entries: List<Entry> = match only {
    some(name) => [dossier.examine(name, error.found(@get(state.patches, name)), patterns)]
    none => @all(state.patches).map((name, patch) => dossier.examine(name, patch, patterns))
  }

  var answers = Map<Text, Answered>()
  for entry in entries { @gather_answers(state, entry.questions, edit answers) }

  Dossier {
    entries,
    patterns,
    answers,
    consultants: @all(state.consultants),
    permissions: @all(state.permissions).values(),
  }
}
