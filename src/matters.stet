// The routes for matters and their teams.
import codec
import error
import json { Json }
import sha256
import server/http { Created, Reply, Request, Response, SignedIn }
import server/verbs { Verbs }
import ./access
import ./state { database, Invitation, Role, Title }

pub fn add_routes(edit router: http.Router<Text>) {
  router.write("POST /matters", open)
  router.read("GET /matters", list)
  router.read("GET /matters/:matter", show)
  router.write("POST /matters/:matter/invitations", invite)
  router.write("POST /matters/:matter/team", join)
  router.write("DELETE /matters/:matter/team/:member", dismiss)
}

data NewMatter is Json { project: Title }
data MatterSummary is Json { id: Text, project: Text, role: Role }

fn open(caller: SignedIn<Text>, request: Request, new: NewMatter) -> Response {
  database.write(request, caller, (state, tx) => {
    id = state.open_matter(edit tx, new.project)
    Created(MatterSummary { id, project: new.project, role: :counsel }).respond()
  })
}

data Cursor is http.Query { from: Text = "" }
data MatterPage is Json { matters: List<MatterSummary>, next: Text? }

fn list(caller: SignedIn<Text>, request: Request, cursor: Cursor) -> MatterPage {
  database.read(request, state => {
    page = state.matters_of(caller.id, cursor.from)
    matters = page.items.map(((id, project, role)) => MatterSummary { id, project, role })
    MatterPage { matters, next: page.next }
  })
}

data Teammate is Json { id: Text, name: Text, role: Role }
data MatterView is Json { id: Text, project: Text, team: List<Teammate> }

fn show(caller: SignedIn<Text>, matter: Str) -> MatterView {
  found = error.found(database.state().matter_for(matter, caller.id))
  members = database.members()
  team = found.team.map((id, role) => {
    member = members.get(id) else panic("accounts are never removed")
    Teammate { id, name: member.name, role }
  })

  MatterView { id: matter, project: found.project, team }
}

const invitation_lifetime = 7 * 24h

data Seat is Json { role: Role }
data Code is Json { code: Text }

fn Code.hash(self) -> Text { codec.hex(sha256.sha256(@code)) }

// People join by a code, and not by name, so that a typo can't show a matter to a stranger.
fn invite(caller: SignedIn<Text>, request: Request, matter: Str, seat: Seat) -> Response {
  database.write(request, caller, (state, tx) => {
    viewer = access.writer_for(state, tx, matter, :manage_matter)
    code = Code { code: codec.hex(Random.bytes(32)) }
    invitation = Invitation { role: seat.role, expires: tx.now + invitation_lifetime }
    state.invite(viewer.matter(), code.hash(), invitation, tx.now)
    tx.mark_response_secret()
    Created(code).respond()
  })
}

fn join(caller: SignedIn<Text>, request: Request, matter: Str, code: Code) -> Response {
  database.write(request, caller, (state, tx) => {
    if state.role(matter, tx.user_id) is not none {
      fail error.conflict("you're on the team already", code: "on_team")
    }

    role = error.found(state.join(matter, code.hash(), tx))
    Created(Seat { role }).respond()
  })
}

fn dismiss(caller: SignedIn<Text>, request: Request, matter: Str, member: Str) -> Response {
  database.write(request, caller, (state, tx) => {
    viewer = access.writer_for(state, tx, matter, :manage_matter)
    _ = error.found(state.role(matter, member))
    state.dismiss(viewer.matter(), member)
    tx.withhold_stored_responses(member)
    http.empty(204)
  })
}
