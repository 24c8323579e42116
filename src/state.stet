// The stored data, and the rules that it follows. Rows are kept in memory, and each change is
// synced to a log on disk before its response is sent.
import unicode
import server/private_rows { Private }
import server/saved_state { Tx }
import server/store
import ./carries { Carry }
import ./facts {
  Answered, Consultant, Dispute, ListedTerm, Patch, Permission, Statement, WaitingDates, Withdrawal,
}

pub type Title = Text where 1 <= it.size <= 200 and not unicode.trim(it).is_empty()

pub type Role = counsel | engineer

pub data Invitation { role: Role, expires: Moment }

// One team's effort to give patches to one public project.
pub data Matter {
  project: Title,
  opened_by: Text,
  team: Map<Text, Role>,                       // by member id
  invitations: Map<Text, Invitation> = Map(),  // by the hash of their code
}

pub data MatterIndexes { member: store.Index<Text>, opened_by: store.Index<Text> }

pub MatterIndexes is store.Indexes<Text, Matter> {
  fn add_keys(edit self, _id: Text, matter: Matter) {
    @opened_by.add(matter.opened_by)
    for member, _ in matter.team { @member.add(member) }
  }
}

// Rows that belong to a matter, keyed by its id and their own name. Only access.stet can look
// inside them.
pub type Rows<T: Copy + Owned + store.Row> = store.Table<(Text, Text), Private<T>>

pub type State {
  matters: store.Table<Text, Matter, store.InMemory, MatterIndexes> = store.Table(),
  pub patches: Rows<Patch> = store.Table(),
  pub consultants: Rows<Consultant> = store.Table(),  // by the key of their name
  pub permissions: Rows<Permission> = store.Table(),
  pub terms: Rows<ListedTerm> = store.Table(),

  // By question id. An answer outlives its patch, since the text may turn up in another.
  pub answers: Rows<Answered> = store.Table(),
  pub carries: Rows<Carry> = store.Table(),
  pub disputes: Rows<Dispute> = store.Table(),            // by question id
  pub waiting_dates: Rows<WaitingDates> = store.Table(),  // by question id
  pub statements: Rows<Statement> = store.Table(),        // by id, so the oldest is first
  pub withdrawals: Rows<Withdrawal> = store.Table(),      // by the statement's id
}

pub State is store.Tables { waiting_dates as "waiting" }

pub const database = saved_state.Database<State>.new()

// Returns none unless the member is on the matter's team.
pub fn State.role(self, matter_id: Str, member: Str) -> Role? {
  matter = try @matters.get(matter_id)
  matter.team.get(member)
}

// Returns none unless the member is on the matter's team.
pub fn State.matter_for(self, matter_id: Str, member: Str) -> Matter? {
  matter = try @matters.get(matter_id)
  if matter.team.has(member) { matter } else { none }
}

// Returns a page of the member's matters, each as its id, its project and their role in it.
pub fn State.matters_of(self, member: Str, cursor: Str) -> store.Page<(Text, Text, Role)> {
  @matters
    .all_with_key(it => it.member, member).page<(Text, Text, Role)>(cursor, 100, (id, matter) => {
      (id, matter.project, try matter.team.get(member))
    })
}

// Adds a matter whose counsel is the member who opens it, and returns its id.
pub fn State.open_matter(edit self, edit tx: Tx, project: Title) -> Text {
  id = tx.new_id()
  team = Map.of_pairs([(tx.user_id, Role.counsel)])
  @matters.insert(id, Matter { project, opened_by: tx.user_id, team })
  id
}

pub fn State.invite(
  edit self,
  matter_id: Str,
  code_hash: Str,
  invitation: Invitation,
  now: Moment,
) {
  _ = @matters.update(matter_id, matter => {
    matter.invitations.retain((_, open) => now < open.expires)
    matter.invitations[code_hash] = invitation
  })
}

// Uses up an invitation, and returns the role that it gave. Returns none if it isn't open.
pub fn State.join(edit self, matter_id: Str, code_hash: Str, tx: Tx) -> Role? {
  claim identical(self, State { ..old self, matters: @matters })
  claim @matters.differs_only_at(old @matters, matter_id)
  claim if result is not none {
    (old @matters).row(matter_id) is some(was)
      and @matters.row(matter_id) is some(now)
      and is_joining(was, now, tx.user_id)
  }

  var matter = try @matters.get(matter_id)
  invitation = try matter.invitations.swap_remove(code_hash)
  if tx.now >= invitation.expires { return none }
  matter.team[tx.user_id] = invitation.role
  @matters.put(matter_id, matter)
  invitation.role
}

// This also ends every open invitation, since the member may have kept a code to get back in with.
pub fn State.dismiss(edit self, matter_id: Str, member: Str) {
  _ = @matters.update(matter_id, matter => {
    matter.team.retain((id, _) => id != member)
    matter.invitations.clear()
  })
}

fn uses_invitation(before: Matter, after: Matter, code_hash: Str, member: Str) -> Bool {
  var joined = copy before
  invitation = joined.invitations.swap_remove(code_hash) else return false
  joined.team[member] = invitation.role
  joined == after
}

// Whether all that changed is that the member used up an invitation to join.
fn is_joining(before: Matter, after: Matter, member: Str) -> Bool {
  before.invitations.any((code_hash, _) => uses_invitation(before, after, code_hash, member))
}

// Whether each row that changed is in a matter where the member has this role, and stays private
// to that matter.
fn is_changed_by<T: Copy + Owned + Equal + store.Row>(
  role: Role,
  rows: Rows<T>,
  rows_before: Rows<T>,
  before: State,
  member: Str,
) -> Bool {
  rows.all_changes(rows_before, ((matter_id, _), _, row) => {
    before.role(matter_id, member) == role and (row is none or row?.owner == matter_id)
  })
}

// Whether each matter that gained a row has at most `quota` of them.
fn fits<T: Copy + Owned + Equal + store.Row>(
  rows: Rows<T>,
  rows_before: Rows<T>,
  quota: Int,
) -> Bool {
  rows.all_changes(rows_before, ((matter_id, _), old_row, _) => {
    old_row is not none or rows.count_under(matter_id) <= quota
  })
}

pub State is saved_state.Stored {
  keeps_members = true

  // This runs after every change, whichever route made it. If a rule is broken, nothing is saved.
  fn rules(before: State, after: State, edit tx: Tx) {
    // A new table won't compile until it's listed here.
    State {
      matters,
      patches,
      consultants,
      permissions,
      terms,
      answers,
      carries,
      disputes,
      waiting_dates,
      statements,
      withdrawals,
    } = after

    by_counsel = matters.all_changes(before.matters, (_, was, now) => {
      old_matter = was else return true
      old_matter.team.get(tx.user_id) == :counsel
        or (now is some(new_matter) and is_joining(old_matter, new_matter, tx.user_id))
    })

    kept_by_counsel =
      tx.keeps_rule("only counsel changes a matter, apart from those who join it", by_counsel)
    proved require kept_by_counsel

    has_counsel = matters.all_new_values(
      before.matters,
      matter => matter.team,
      team => { team.any((_, role) => role is :counsel) },
    )
    tx.guard_rule("a matter has counsel", has_counsel, message: "A matter has to keep one counsel.")

    teams_fit = matters.all_new_values(
      before.matters,
      matter => matter.team.size + matter.invitations.size,
      n => n <= 200,
    )
    tx.guard_rule(
      "team quota",
      teams_fit,
      message: "A team has at most 200 people, with those invited.",
    )

    by_engineer = is_changed_by(:engineer, patches, before.patches, before, tx.user_id)
      and is_changed_by(:engineer, carries, before.carries, before, tx.user_id)
      and is_changed_by(:engineer, disputes, before.disputes, before, tx.user_id)
      and is_changed_by(:engineer, waiting_dates, before.waiting_dates, before, tx.user_id)
    kept_by_engineer = tx.keeps_rule("only a matter's engineers change its patches", by_engineer)
    proved require kept_by_engineer

    records_by_counsel = is_changed_by(
      :counsel, consultants, before.consultants, before, tx.user_id,
    )
      and is_changed_by(:counsel, permissions, before.permissions, before, tx.user_id)
      and is_changed_by(:counsel, terms, before.terms, before, tx.user_id)
    kept_records_by_counsel = tx.keeps_rule(
      "only a matter's counsel changes its contracts, permissions and terms",
      records_by_counsel,
    )
    proved require kept_records_by_counsel

    records_fit = fits(consultants, before.consultants, 500)
      and fits(permissions, before.permissions, 500)
      and fits(terms, before.terms, 500)
    tx.guard_rule(
      "record quota",
      records_fit,
      message: "A matter has at most 500 each of consultants, permissions and terms.",
    )

    answered_by_engineer = answers.all_changes(before.answers, ((matter_id, _), _, row) => {
      match (before.role(matter_id, tx.user_id), row) {
        (none, _) => false
        (some(_), none) => true
        (some(role), some(saved)) => role is :engineer and saved.owner == matter_id
      }
    })

    kept_answered_by_engineer = tx.keeps_rule(
      "only a matter's engineers answer, and only its team withdraws an answer",
      answered_by_engineer,
    )
    proved require kept_answered_by_engineer

    answers_fit = fits(answers, before.answers, 200_000)
    tx.guard_rule("answer quota", answers_fit, message: "A matter has at most 200,000 answers.")

    stated_by_engineer = is_changed_by(:engineer, statements, before.statements, before, tx.user_id)
      and statements.all_old_rows(before.statements, _ => false)
    kept_stated_by_engineer = tx.keeps_rule(
      "only a matter's engineers make a statement, and nobody alters one",
      stated_by_engineer,
    )
    proved require kept_stated_by_engineer

    withdrawn_by_team = withdrawals.all_changes(before.withdrawals, ((matter_id, _), was, row) => {
      before.role(matter_id, tx.user_id) is not none and was is none and row?.owner == matter_id
    })

    kept_withdrawn_by_team = tx.keeps_rule(
      "only a matter's team withdraws a statement, and nobody undoes that",
      withdrawn_by_team,
    )
    proved require kept_withdrawn_by_team

    tx.guard_rule(
      "statement quota",
      fits(statements, before.statements, 2_000),
      message: "A matter has at most 2,000 statements.",
    )

    matters_fit = matters.count_by(it => it.opened_by, tx.user_id) <= 100
    tx.guard_rule("matter quota", matters_fit, message: "You can have opened at most 100 matters.")
  }
}
