// The routes by which engineers submit, revise and withdraw patches.
import codec
import error
import json { Json }
import sha256
import server/http { Request, Response, SignedIn }
import server/private_rows { Private }
import server/verbs { Verbs }
import ./access
import ./dossier
import ./escapes
import ./facts { Patch, PatchName, Period }
import ./history
import ./ordering { Node }
import ./patch_text
import ./questions
import ./revision
import ./state { database }

const max_patch_bytes = 512 << 10
const max_patch_lines = 10_000

// A report reads every patch, so these bound its time.
const max_matter_patches = 500
const max_matter_bytes = 4 << 20
const max_matter_lines = 50_000

pub fn add_routes(edit router: http.Router<Text>) {
  router.read("GET /matters/:matter/patches", list)
  router.read("GET /matters/:matter/patches/:name", show)
  router.with(http.Options { cpu: 10s }, group => {
    group.write("DELETE /matters/:matter/patches/:name", withdraw)
  })

  // JSON may take six bytes to escape one.
  router.with(http.Options { max_body: 7 * max_patch_bytes, cpu: 10s }, group => {
    group.write("PUT /matters/:matter/patches/:name", submit)
  })
}

data PatchView is Json {
  name: Text,
  version: Text,
  written: Period,
  depends_on: List<Text>,
  text: Text? = none,
}

fn summary(name: Str, patch: Patch) -> PatchView {
  PatchView { name, version: patch.version, written: patch.written, depends_on: patch.depends_on }
}

data PatchList is Json { patches: List<PatchView> }

fn list(caller: SignedIn<Text>, request: Request, matter: Str) -> PatchList {
  database.read(request, state => {
    viewer = access.viewer_for(state, caller, matter)
    PatchList { patches: viewer.all(state.patches).map((name, patch) => summary(name, patch)) }
  })
}

fn show(caller: SignedIn<Text>, request: Request, matter: Str, name: Str) -> PatchView {
  database.read(request, state => {
    patch = error.found(access.viewer_for(state, caller, matter).get(state.patches, name))
    PatchView { ..summary(name, patch), text: patch.text }
  })
}

type PatchText = Text where it.size <= max_patch_bytes, "must be at most 512 KiB"
type Dependencies = List<Text> where it.size <= 100, "must name at most 100 patches"

// `depends_on` has no default, so that a revision can't drop its dependencies by leaving it out.
data Submission is Json { text: PatchText, written: Period, depends_on: Dependencies }

fn Submission.to_patch(self) -> Patch {
  lines = patch_text.parse(@text) catch e {
    fail error.bad_request("line {e.line} of the patch: {e.fault.problem}", code: "bad_patch")
  }

  error.check(
    lines.size <= max_patch_lines,
    "a patch has at most {max_patch_lines} lines",
    code: "bad_patch",
  )
  if escapes.unreadable_mail_header(lines) is some(line) {
    fail error.bad_request(
      "line {line} of the patch: a mail header has to be in UTF-8 or ISO-8859-1",
      code: "bad_patch",
    )
  }

  Patch {
    text: @text,
    version: codec.hex(sha256.sha256(@text)),
    line_count: lines.size,
    written: @written,
    depends_on: Set.of(@depends_on).into_list(),
  }
}

// Adds a patch, or revises the one with that name.
fn submit(
  caller: SignedIn<Text>,
  request: Request,
  matter: Str,
  name: Str,
  submission: Submission,
) -> Response {
  _ = error.check_field(
    "name",
    PatchName.of(name),
    "must be letters, digits, dots, dashes or underscores",
  )
  patch = submission.to_patch()
  database.write(request, caller, (state, tx) => {
    viewer = access.writer_for(state, tx, matter, :submit)
    var patches = viewer.all(state.patches)
    previous = patches.swap_remove(name)
    patches[name] = patch
    check_dependencies(patches, patch)
    check_quota(patches)

    if previous is some(revised) {
      revision.apply(edit state, edit tx, viewer, name, revised, patch)
    }

    history.spread_patch_dates(edit state, viewer, name, patch)
    state.patches.put(viewer.key(name), Private(matter, patch))
    http.json_of(if previous is none { 201 } else { 200 }, summary(name, patch))
  })
}

fn check_dependencies(patches: Map<Text, Patch>, submitted: Patch) {
  if not submitted.depends_on.all(needed => patches.has(needed)) {
    fail error.conflict("it depends on a patch that isn't here", code: "unknown_dependency")
  }

  nodes = patches.map((name, patch) => Node { name, depends_on: patch.depends_on, is_ready: true })
  if ordering.release_order(nodes).size < nodes.size {
    fail error.conflict("it would depend on itself", code: "dependency_cycle")
  }
}

fn check_quota(patches: Map<Text, Patch>) {
  if patches.size > max_matter_patches
      or patches.map((_, patch) => patch.text.size).sum() > max_matter_bytes
      or patches.map((_, patch) => patch.line_count).sum() > max_matter_lines {
    fail error.conflict(
      "a matter holds 500 patches, of 4 MiB and 50,000 lines in all",
      code: "over_quota",
    )
  }
}

fn withdraw(caller: SignedIn<Text>, request: Request, matter: Str, name: Str) -> Response {
  database.write(request, caller, (state, tx) => {
    viewer = access.writer_for(state, tx, matter, :submit)
    patches = viewer.all(state.patches)
    withdrawn = error.found(patches.get(name))
    if patches.any((_, patch) => patch.depends_on.has(name)) {
      fail error.conflict("another patch depends on it", code: "depended_on")
    }

    asked = questions.raised_by(dossier.lines_of(withdrawn), [])
    history.save_past_dates(edit state.answers, viewer, asked, withdrawn.written)
    state.patches.remove(viewer.key(name))
    http.empty(204)
  })
}
