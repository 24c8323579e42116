// The routes by which counsel records contracts, permissions and confidential terms.
import error
import json { Json }
import server/http { Created, Reply, Request, Response, SignedIn, WithSlashes }
import server/private_rows { Private }
import server/verbs { Verbs }
import ./access
import ./facts { Consultant, Contracts, Note, Party, Permission, Scope, Term }
import ./state { database }

pub fn add_routes(edit router: http.Router<Text>) {
  router.read("GET /matters/:matter/consultants", list_consultants)
  router.write("PUT /matters/:matter/consultants/:name*", set_consultant)
  router.write("DELETE /matters/:matter/consultants/:name*", remove_consultant)

  router.read("GET /matters/:matter/permissions", list_permissions)
  router.write("POST /matters/:matter/permissions", add_permission)
  router.write("DELETE /matters/:matter/permissions/:id", revoke_permission)

  router.read("GET /matters/:matter/terms", list_terms)
  router.write("POST /matters/:matter/terms", add_term)
  router.write("DELETE /matters/:matter/terms/:id", remove_term)
}

data Engagements is Json { contracts: Contracts }
data ConsultantView is Json { name: Party, contracts: Contracts }
data ConsultantList is Json { consultants: List<ConsultantView> }

fn list_consultants(caller: SignedIn<Text>, request: Request, matter: Str) -> ConsultantList {
  database.read(request, state => {
    rows = access.viewer_for(state, caller, matter).all(state.consultants)
    ConsultantList {
      consultants: rows.map((_, row) => ConsultantView {
        name: row.name,
        contracts: row.contracts,
      }),
    }
  })
}

// Replaces all of one consultant's contracts.
fn set_consultant(
  caller: SignedIn<Text>,
  request: Request,
  matter: Str,
  name: WithSlashes,
  given: Engagements,
) -> Response {
  party = error.check_field("name", Party.read(name.text), "must be a name of 1 to 100 bytes")
  database.write(request, caller, (state, tx) => {
    viewer = access.writer_for(state, tx, matter, :manage_matter)
    consultant = Consultant { name: party, contracts: given.contracts }
    state.consultants.put(viewer.key(party.key), Private(matter, consultant))
    http.json_of(200, ConsultantView { name: party, contracts: given.contracts })
  })
}

fn remove_consultant(
  caller: SignedIn<Text>,
  request: Request,
  matter: Str,
  name: WithSlashes,
) -> Response {
  party = error.found(Party.read(name.text))
  database.write(request, caller, (state, tx) => {
    access.writer_for(state, tx, matter, :manage_matter).remove(edit state.consultants, party.key)
    http.empty(204)
  })
}

data Grant is Json { party: Party, covers: Scope, note: Note = "" }

data PermissionView is Json {
  id: Text,
  party: Party,
  covers: Scope,
  note: Text,
  by: Text,
  at: Moment,
}

data PermissionList is Json { permissions: List<PermissionView> }

fn permission_view(id: Str, permission: Permission) -> PermissionView {
  Permission { party, covers, note, by, at } = permission
  PermissionView { id, party, covers, note, by, at }
}

fn list_permissions(caller: SignedIn<Text>, request: Request, matter: Str) -> PermissionList {
  database.read(request, state => {
    rows = access.viewer_for(state, caller, matter).all(state.permissions)
    PermissionList { permissions: rows.map((id, row) => permission_view(id, row)) }
  })
}

fn add_permission(caller: SignedIn<Text>, request: Request, matter: Str, grant: Grant) -> Response {
  database.write(request, caller, (state, tx) => {
    viewer = access.writer_for(state, tx, matter, :manage_matter)
    if grant.covers is :versions(versions) {
      current = Set.of(viewer.all(state.patches).map((_, patch) => patch.version))
      if not versions.all(version => current.has(version)) {
        fail error.conflict("no patch has that version now", code: "unknown_version")
      }
    }

    id = tx.new_id()
    Grant { party, covers, note } = grant
    permission = Permission { party, covers, note, by: tx.user_id, at: tx.now }
    state.permissions.insert(viewer.key(id), Private(matter, permission))
    Created(permission_view(id, permission)).respond()
  })
}

fn revoke_permission(caller: SignedIn<Text>, request: Request, matter: Str, id: Str) -> Response {
  database.write(request, caller, (state, tx) => {
    access.writer_for(state, tx, matter, :manage_matter).remove(edit state.permissions, id)
    http.empty(204)
  })
}

data NewTerm is Json { term: Term }
data TermView is Json { id: Text, term: Text }
data TermList is Json { terms: List<TermView> }

fn list_terms(caller: SignedIn<Text>, request: Request, matter: Str) -> TermList {
  database.read(request, state => {
    rows = access.viewer_for(state, caller, matter).all(state.terms)
    TermList { terms: rows.map((id, row) => TermView { id, term: row.term }) }
  })
}

// A term has an id so that it never has to appear in a URL, which proxies log.
fn add_term(caller: SignedIn<Text>, request: Request, matter: Str, new: NewTerm) -> Response {
  database.write(request, caller, (state, tx) => {
    viewer = access.writer_for(state, tx, matter, :manage_matter)
    if viewer.all(state.terms).any((_, row) => row.term == new.term) {
      fail error.conflict("that term is listed already", code: "listed")
    }

    id = tx.new_id()
    state.terms.insert(viewer.key(id), Private(matter, facts.ListedTerm { term: new.term }))
    Created(TermView { id, term: new.term }).respond()
  })
}

fn remove_term(caller: SignedIn<Text>, request: Request, matter: Str, id: Str) -> Response {
  database.write(request, caller, (state, tx) => {
    access.writer_for(state, tx, matter, :manage_matter).remove(edit state.terms, id)
    http.empty(204)
  })
}
