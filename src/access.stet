// Who may do what. Handlers reach a matter only through a Viewer, and don't test the caller
// themselves.
import error
import server/http
import server/private_rows { Reader }
import server/saved_state { Tx }
import server/store
import ./dossier { Dossier, Entry }
import ./facts { Answered, Permission }
import ./questions { Question }
import ./state { Role, Rows, State }
import ./terms { Pattern }

pub type Action = see | manage_matter | submit | withdraw_answer

table may(role: Role, action: Action) -> Bool {
  _         | :see or :withdraw_answer => true
  :counsel  | :manage_matter           => true
  :engineer | :submit                  => true
  _         | _                        => false
}

// Someone who is on a matter's team, and so may read all of its rows.
pub check Viewer { reader: Reader }

// An outsider gets 404, as if the matter didn't exist.
fn admit(state: State, matter: Str, member: Str, action: Action) -> Viewer {
  claim succeeds == (state.role(matter, member) is some(role) and may(role, action))
  claim if succeeds { result.reader.owner == matter }

  role = error.found(state.role(matter, member))
  if not may(role, action) {
    fail error.forbidden("your role can't do that", code: "wrong_role")
  }

  Viewer { reader: private_rows.read_as(matter) }
}

pub fn viewer_for(state: State, caller: http.SignedIn<Text>, matter: Str) -> Viewer {
  claim if succeeds { state.role(result.matter(), caller.id) is not none }

  admit(state, matter, caller.id, :see)
}

// The same inside a change, for the member whom the change is made for.
pub fn writer_for(state: State, tx: Tx, matter: Str, action: Action) -> Viewer {
  claim if succeeds { state.role(result.matter(), tx.user_id) is not none }
  claim succeeds == (state.role(matter, tx.user_id) is some(role) and may(role, action))
  claim if succeeds { result.matter() == matter }

  admit(state, matter, tx.user_id, action)
}

pub fn Viewer.matter(self) -> Str { @reader.owner }

pub fn Viewer.key(self, name: Str) -> (Text, Text) { (@matter(), name) }

// What the matter has stored under this name, for claims.
pub spec fn Viewer.stored<T: Copy + Owned + store.Row>(self, rows: Rows<T>, name: Text) -> T? {
  (try rows.row((@reader.owner, name))).read(@reader)
}

// Whether each row that was saved or removed is the matter's own, which `State.rules` needs.
pub spec fn Viewer.owns_changes<T: Copy + Owned + store.Row>(
  self,
  now: Rows<T>,
  earlier: Rows<T>,
) -> Bool {
  every key: (Text, Text) {
    identical(now.row(key), earlier.row(key))
      or (key.0 == @matter() and (now.row(key) is none or now.row(key)?.owner == @matter()))
  }
}

pub fn Viewer.get<T: Copy + Owned + store.Row>(self, rows: Rows<T>, name: Str) -> T? {
  claim identical(result, @stored(rows, name))

  (try rows.get(@key(name))).read(@reader)
}

// Returns the matter's rows, in the order of their names.
pub fn Viewer.all<T: Copy + Owned + store.Row>(self, rows: Rows<T>) -> Map<Text, T> {
  claim every name: Text { identical(result.get(name), @stored(rows, name)) }

  var found = Map<Text, T>()
  for row in rows.all().under(@matter()) {
    invariant every name: Text {
      identical(
        found.get(name),
        if _rest.rows_left().has((@reader.owner, name)) { none } else { @stored(rows, name) },
      )
    }

    found[row.key().1] = row.value().read(@reader) else panic("a row belongs to its key's matter")
  }

  found
}

// Returns the names of the matter's rows that pass the test, without copying the rest.
pub fn Viewer.names_where<T: Copy + Owned + store.Row>(
  self,
  rows: Rows<T>,
  passes: fn(T) -> Bool,
) -> List<Text> {
  claim every name: Text {
    result.has(name) == (@stored(rows, name) is some(row) and passes(row))
  }

  var names = List<Text>()
  for row in rows.all().under(@matter()) {
    invariant every name: Text {
      names.has(name)
        == (not _rest.rows_left().has((@reader.owner, name))
          and @stored(rows, name) is some(done)
          and passes(done))
    }

    if passes(row.value().read(@reader) else panic("a row belongs to its key's matter")) {
      names.push(row.key().1)
    }
  }

  names
}

// Fails with 404 if there's no such row.
pub fn Viewer.remove<T: Copy + Owned + store.Row>(self, edit rows: Rows<T>, name: Str) {
  if not rows.has(@key(name)) { fail error.not_found() }
  rows.remove(@key(name))
}

// Adds the saved answer to each of the questions that has one.
pub fn Viewer.gather_answers(
  self,
  state: State,
  asked: [Question],
  edit answers: Map<Text, Answered>,
) {
  claim every id: Text {
    identical(
      answers.get(id),
      if questions.is_asked(asked, id) {
        @stored(state.answers, id) else (old answers).get(id)
      } else {
        (old answers).get(id)
      },
    )
  }

  for question in asked {
    if @get(state.answers, question.id) is some(answered) { answers[question.id] = answered }
  }
}

spec fn Viewer.has_each_term(self, state: State, patterns: [Pattern]) -> Bool {
  (every id: Text {
    if @stored(state.terms, id) is some(row) { patterns.has(Pattern(row.term)) }
  })
    and every pattern in patterns {
      any id: Text {
        @stored(state.terms, id) is some(row) and pattern == Pattern(row.term)
      }
    }
}

pub fn Viewer.patterns(self, state: State) -> List<Pattern> {
  claim @has_each_term(state, result)

  @all(state.terms).map((_, row) => Pattern(row.term))
}

spec fn Viewer.has_each_patch(self, state: State, entries: [Entry], patterns: [Pattern]) -> Bool {
  entries.all_distinct(entry => entry.name)
    and (every name: Text {
      if @stored(state.patches, name) is not none {
        any entry in entries { entry.name == name }
      }
    })
    and every entry in entries {
      @stored(state.patches, entry.name) is some(patch)
        and dossier.examine(entry.name, patch, patterns) returns _
        and identical(entry, dossier.examine(entry.name, patch, patterns))
    }
}

pub fn Viewer.entries(self, state: State, patterns: [Pattern]) -> List<Entry> {
  claim @has_each_patch(state, result, patterns)

  var entries = List<Entry>()
  for name, patch in @all(state.patches) { entries.push(dossier.examine(name, patch, patterns)) }
  entries
}

spec fn Viewer.has_each_answer(
  self,
  state: State,
  entries: [Entry],
  answers: Map<Text, Answered>,
) -> Bool {
  every entry in entries {
    every question in entry.questions {
      identical(answers.get(question.id), @stored(state.answers, question.id))
    }
  }
}

fn Viewer.answers(self, state: State, entries: [Entry]) -> Map<Text, Answered> {
  claim @has_each_answer(state, entries, result)

  var answers = Map<Text, Answered>()
  for at, entry in entries {
    invariant @has_each_answer(state, entries[..at], answers)
    invariant every id, answered in answers {
      identical(some(answered), @stored(state.answers, id))
    }

    @gather_answers(state, entry.questions, edit answers)
  }

  answers
}

spec fn Viewer.has_each_permission(self, state: State, permissions: [Permission]) -> Bool {
  (every id: Text {
    if @stored(state.permissions, id) is some(row) { permissions.has(row) }
  })
    and every permission in permissions {
      any id: Text { @stored(state.permissions, id) == permission }
    }
}

fn Viewer.permissions(self, state: State) -> List<Permission> {
  claim @has_each_permission(state, result)

  @all(state.permissions).values()
}

// Whether the dossier has all that the matter has stored, and nothing else.
pub spec fn Viewer.has_gathered(self, state: State, known: Dossier) -> Bool {
  @has_each_term(state, known.patterns)
    and @has_each_patch(state, known.entries, known.patterns)
    and @has_each_answer(state, known.entries, known.answers)
    and @has_each_permission(state, known.permissions)
    and every key: Text {
      identical(known.consultants.get(key), @stored(state.consultants, key))
    }
}

// Gathers the matter's facts, with its patches in the order of their names. With `only`, it has
// just that patch, which is much quicker.
pub fn Viewer.dossier(self, state: State, only: Str? = none) -> Dossier {
  claim if only is none { succeeds and @has_gathered(state, result) }
  claim if succeeds and only is not none { result.entries.size == 1 }

  patterns = @patterns(state)
  entries: List<Entry> = match only {
    some(name) => [dossier.examine(name, error.found(@get(state.patches, name)), patterns)]
    none => @entries(state, patterns)
  }

  answers = @answers(state, entries)
  Dossier {
    entries,
    patterns,
    answers,
    consultants: @all(state.consultants),
    permissions: @permissions(state),
  }
}
