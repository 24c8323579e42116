// The stored data, and the rules that it follows. Rows are kept in memory, and each change is
// synced to a log on disk before its response is sent.
import unicode
import server/saved_state { Tx }
import server/store

pub type Title = Text where 1 <= it.size <= 200 and not unicode.trim(it).is_empty()

pub type Role = counsel | engineer

// One team's effort to give patches to one public project. The team is keyed by member id.
pub data Matter { project: Title, team: Map<Text, Role> }

pub data MatterIndexes { member: store.Index<Text> }

pub MatterIndexes is store.Indexes<Text, Matter> {
  fn add_keys(edit self, _id: Text, matter: Matter) {
    for member, _ in matter.team { @member.add(member) }
  }
}

pub type State { matters: store.Table<Text, Matter, store.InMemory, MatterIndexes> = store.Table() }
pub State is store.Tables

pub const database = saved_state.Database<State>.new()

// Returns none unless the member is on the matter's team.
pub fn State.role(self, matter_id: Str, member: Str) -> Role? {
  matter = try @matters.get(matter_id)
  matter.team.get(member)
}

// Adds a matter whose counsel is the member who opens it, and returns its id.
pub fn State.open_matter(edit self, edit tx: Tx, project: Title) -> Text {
  id = tx.new_id()
  @matters.insert(id, Matter { project, team: Map.of_pairs([(tx.user_id, Role.counsel)]) })
  id
}

pub State is saved_state.Stored {
  keeps_members = true

  // This runs after every change, whichever route made it. If a rule is broken, nothing is saved.
  fn rules(before: State, after: State, edit tx: Tx) {
    // A new table won't compile until it's listed here.
    State { matters } = after

    by_counsel =
      matters.all_old_rows(before.matters, matter => { matter.team.get(tx.user_id) == :counsel })
    tx.guard_rule("only counsel changes a matter", by_counsel)
  }
}
