// The routes for matters and their teams.
import json { Json }
import server/http { Created, Reply, Request, Response, SignedIn }
import server/verbs { Verbs }
import ./state { database, Role, Title }

pub fn add_routes(edit router: http.Router<Text>) { router.write("POST /matters", open) }

data NewMatter is Json { project: Title }
data MatterSummary is Json { id: Text, project: Text, role: Role }

fn open(caller: SignedIn<Text>, request: Request, new: NewMatter) -> Response {
  database.write(request, caller, (state, tx) => {
    id = state.open_matter(edit tx, new.project)
    Created(MatterSummary { id, project: new.project, role: :counsel }).respond()
  })
}
