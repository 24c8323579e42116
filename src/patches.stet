// The routes by which engineers submit, revise and withdraw patches.
import codec
import error
import json { Json }
import sha256
import server/http { Request, Response, SignedIn }
import server/private_rows { Private }
import server/saved_state { Tx }
import server/verbs { Verbs }
import ./access { Viewer }
import ./clearance
import ./copies { Carry }
import ./escapes
import ./facts { Answered, Dispute, Patch, PatchName, Period }
import ./history
import ./ordering { Node }
import ./patch_text
import ./set_apart
import ./state { database, Rows, State }
import ./questions { Kind, is_asked }
import ./dossier
import ./regrouping { Changes, Regrouping }

const max_patch_bytes = 512 << 10
const max_patch_lines = 10_000

// A report reads every patch, so these bound its time.
const max_matter_patches = 500
const max_matter_bytes = 4 << 20
const max_matter_lines = 50_000

// Correcting an answer reads every carry. A line that's regrouped counts four times: where it was
// and where it went, for each of its two questions. As many again may move with no answer to copy.
const max_carried_lines = 500_000

pub fn add_routes(edit router: http.Router<Text>) {
  router.read("GET /matters/:matter/patches", list)
  router.read("GET /matters/:matter/patches/:name", show)
  router.with(http.Options { cpu: 10s }, group => {
    group.write("DELETE /matters/:matter/patches/:name", withdraw)
  })

  // JSON may take six bytes to escape one.
  router.with(http.Options { max_body: 7 * max_patch_bytes, cpu: 10s }, group => {
    group.write("PUT /matters/:matter/patches/:name", submit)
  })
}

data PatchView is Json {
  name: Text,
  version: Text,
  written: Period,
  depends_on: List<Text>,
  text: Text? = none,
}

fn summary(name: Str, patch: Patch) -> PatchView {
  PatchView { name, version: patch.version, written: patch.written, depends_on: patch.depends_on }
}

data PatchList is Json { patches: List<PatchView> }

fn list(caller: SignedIn<Text>, request: Request, matter: Str) -> PatchList {
  database.read(request, state => {
    viewer = access.viewer_for(state, caller, matter)
    PatchList { patches: viewer.all(state.patches).map((name, patch) => summary(name, patch)) }
  })
}

fn show(caller: SignedIn<Text>, request: Request, matter: Str, name: Str) -> PatchView {
  database.read(request, state => {
    patch = error.found(access.viewer_for(state, caller, matter).get(state.patches, name))
    PatchView { ..summary(name, patch), text: patch.text }
  })
}

type PatchText = Text where it.size <= max_patch_bytes, "must be at most 512 KiB"
type Dependencies = List<Text> where it.size <= 100, "must name at most 100 patches"

// `depends_on` has no default, so that a revision can't drop its dependencies by leaving it out.
data Submission is Json { text: PatchText, written: Period, depends_on: Dependencies }

fn Submission.to_patch(self) -> Patch {
  lines = patch_text.parse(@text) catch e {
    fail error.bad_request("line {e.line} of the patch: {e.fault.problem}", code: "bad_patch")
  }

  error.check(
    lines.size <= max_patch_lines,
    "a patch has at most {max_patch_lines} lines",
    code: "bad_patch",
  )
  if escapes.unreadable_header(lines) is some(line) {
    fail error.bad_request(
      "line {line} of the patch: a mail header has to be in UTF-8 or ISO-8859-1",
      code: "bad_patch",
    )
  }

  Patch {
    text: @text,
    version: codec.hex(sha256.sha256(@text)),
    line_count: lines.size,
    written: @written,
    depends_on: Set.of(@depends_on).into_list(),
  }
}

// Adds a patch, or revises the one with that name.
fn submit(
  caller: SignedIn<Text>,
  request: Request,
  matter: Str,
  name: Str,
  submission: Submission,
) -> Response {
  _ = error.check_field(
    "name",
    PatchName.of(name),
    "must be letters, digits, dots, dashes or underscores",
  )
  patch = submission.to_patch()
  database.write(request, caller, (state, tx) => {
    viewer = access.writer_for(state, tx, matter, :submit)
    var patches = viewer.all(state.patches)
    previous = patches.swap_remove(name)
    patches[name] = patch
    check_dependencies(patches, patch)
    check_quota(patches)

    if previous is some(revised) { revise(edit state, edit tx, viewer, name, revised, patch) }
    history.share_dates(edit state, viewer, name, patch)
    state.patches.put(viewer.key(name), Private(matter, patch))
    http.json_of(if previous is none { 201 } else { 200 }, summary(name, patch))
  })
}

// Brings the answers and their dates up to date. The patch that's stored is still `previous`.
fn revise(
  edit state: State,
  edit tx: Tx,
  viewer: Viewer,
  name: Str,
  previous: Patch,
  patch: Patch,
) {
  (old_lines, new_lines) = (dossier.lines_of(previous), dossier.lines_of(patch))
  reworded = questions.reworded(old_lines, new_lines, viewer.patterns(state))
  save_changes(edit state.answers, viewer, Changes { reopened: reworded })

  kind = questions.kind_to_carry(old_lines, new_lines)
  (before, after) = (questions.raised_by(old_lines, []), questions.raised_by(new_lines, []))
  (authors, copying) = (Regrouping(before, after, kind), Regrouping(before, after, :copying))
  history.remember(edit state.answers, viewer, before, previous.written)
  keep_dates(edit state, viewer, name, previous.written, authors)
  (of_authors, of_copying) = keep_answers(edit state, viewer, authors, copying)
  moved = authors.moved(name, of_authors)
  carries = [moved, of_copying].filter_map(carry => carry)

  reopened = set_apart.overreaching(state, viewer, before, after, carries)
  history.outlast(state.answers, edit state.waiting, viewer, after, reopened)
  save_disputes(edit state.disputes, viewer, reopened)
  save_changes(edit state.answers, viewer, Changes { reopened })

  if moved is some(carry) { history.follow_moves(edit state, viewer, carry) }
  save_carries(edit state.carries, edit tx, viewer, carries)
}

// Whether the same questions have answers, and each is as it was apart from gaining `earliest` or a
// sooner one.
spec fn only_adds_dates(now: Rows<Answered>, earlier: Rows<Answered>, viewer: Viewer) -> Bool {
  every id: Text {
    match (viewer.stored(earlier, id), viewer.stored(now, id)) {
      (none, none) => true
      (some(was), some(saved)) => identical(saved, Answered { ..was, earliest: saved.earliest })
        and if was.earliest is some(first) { saved.earliest is some(kept) and kept.to <= first.to }
      else => false
    }
  }
}

// A passage that two patches have is checked on the earlier one's dates. Once it's regrouped they
// no longer share it, so its answer has to keep those dates, or wait with them if it's open.
fn keep_dates(edit state: State, viewer: Viewer, name: Str, written: Period, moves: Regrouping) {
  claim viewer.owns_changes(state.answers, (old state).answers)
  claim viewer.owns_changes(state.waiting, (old state).waiting)
  claim only_adds_dates(state.answers, (old state).answers, viewer)

  passages = moves.sources
  if passages.is_empty() { return }
  elsewhere = clearance.first_dates(viewer.entries(state, []).filter(entry => entry.name != name))
  if not moves.formed.is_empty() {
    for passage in passages.filter(it => not state.answers.has(viewer.key(it.id))) {
      first = written.or_earlier(elsewhere.get(passage.id) else written)
      history.date_open(edit state.waiting, viewer, passage, first)
    }
  }

  for passage in passages {
    invariant only_adds_dates(state.answers, (old state).answers, viewer)

    shared_since = elsewhere.get(passage.id) else continue
    answered = viewer.get(state.answers, passage.id) else continue
    first = shared_since.or_earlier(written)
    if first == answered.written { continue }
    dated = Answered { ..answered, earliest: first.or_earlier(answered.earliest else first) }
    state.answers.put(viewer.key(passage.id), Private(viewer.matter(), dated))
  }
}

// Whether the saved answers are the earlier ones, with just these changes.
spec fn shows_changes(
  now: Rows<Answered>,
  earlier: Rows<Answered>,
  viewer: Viewer,
  reopened: [Text],
  carried: [(Text, Answered)],
) -> Bool {
  every id: Text {
    if any pair in carried { pair.0 == id } {
      any pair in carried {
        pair.0 == id and identical(viewer.stored(now, id), some(pair.1))
      }
    } else {
      identical(
        viewer.stored(now, id),
        if reopened.has(id) { none } else { viewer.stored(earlier, id) },
      )
    }
  }
}

fn save_changes(edit answers: Rows<Answered>, viewer: Viewer, changes: Changes) {
  claim shows_changes(answers, old answers, viewer, changes.reopened, changes.carried)
  claim viewer.owns_changes(answers, old answers)
  claim every key: (Text, Text) {
    if key.0 != viewer.matter() { identical(answers.row(key), (old answers).row(key)) }
  }

  for at, id in changes.reopened {
    invariant shows_changes(answers, old answers, viewer, changes.reopened[..at], [])

    answers.remove(viewer.key(id))
  }

  for (id, answered) in changes.carried {
    answers.put(viewer.key(id), Private(viewer.matter(), answered))
    prove identical(viewer.stored(answers, id), some(answered))
  }
}

fn save_disputes(edit disputes: Rows<Dispute>, viewer: Viewer, ids: [Text]) {
  claim viewer.owns_changes(disputes, old disputes)
  claim every id: Text {
    (viewer.stored(disputes, id) is not none)
      == (ids.has(id) or viewer.stored(old disputes, id) is not none)
  }

  for id in ids {
    disputes.put(viewer.key(id), Private(viewer.matter(), Dispute {}))
  }
}

// Returns what was copied of the answers about authors, and of those about copying.
fn keep_answers(
  edit state: State,
  viewer: Viewer,
  authors: Regrouping,
  copying: Regrouping,
) -> (Carry?, Carry?) {
  proved require identical(authors.before, copying.before), identical(authors.after, copying.after)

  claim viewer.owns_changes(state.answers, (old state).answers)
  claim viewer.owns_changes(state.disputes, (old state).disputes)
  claim viewer.owns_changes(state.waiting, (old state).waiting)

  // An answer that's withdrawn leaves a dispute, and no revision ends one or answers its question.
  claim every id: Text {
    if viewer.stored((old state).answers, id) is not none
        and viewer.stored(state.answers, id) is none {
      viewer.stored(state.disputes, id) is not none
    }
  }

  claim every id: Text {
    if viewer.stored((old state).disputes, id) is not none {
      viewer.stored(state.disputes, id) is not none
        and (viewer.stored(state.answers, id) is none
          or viewer.stored((old state).answers, id) is not none)
    }
  }

  // A saved answer is never replaced, and is withdrawn only if its question is new to the patch.
  claim every id: Text {
    if viewer.stored((old state).answers, id) is some(saved) {
      identical(viewer.stored(state.answers, id), some(saved))
        or (viewer.stored(state.answers, id) is none and is_new(id, authors))
    }
  }

  var answers = Map<Text, Answered>()
  viewer.gather_answers(state, authors.before + authors.after, edit answers)
  disputed = Set.of(viewer.names_where(state.disputes, _ => true))
  of_authors = authors.changes(answers, disputed)
  of_copying = copying.changes(answers, disputed)
  contested = authors.contested(answers, disputed) + copying.contested(answers, disputed)
  history.outlast(state.answers, edit state.waiting, viewer, authors.after, of_authors.reopened)
  save_disputes(edit state.disputes, viewer, of_authors.reopened + of_copying.reopened + contested)
  save_changes(edit state.answers, viewer, of_authors)
  save_changes(edit state.answers, viewer, of_copying)
  (of_authors.carry, of_copying.carry)
}

fn save_carries(edit saved: Rows<Carry>, edit tx: Tx, viewer: Viewer, carries: [Carry]) {
  if carries.is_empty() { return }
  var all = viewer.all(saved).values()
  for carry in carries {
    // Going back and forth between two layouts copies nothing, and needn't use up the quota.
    if carry.targets.is_empty() and all.has(carry) { continue }
    saved.insert(viewer.key(tx.new_id()), Private(viewer.matter(), carry))
    all.push(carry)
  }

  counts = all.map(carry => carry.line_counts())
  if max(counts.sum(it => it.0), counts.sum(it => it.1)) > max_carried_lines {
    fail error.conflict("this matter has regrouped as many lines as it can", code: "over_quota")
  }
}

spec fn is_new(id: Text, moves: Regrouping) -> Bool {
  is_asked(moves.after, id) and not is_asked(moves.before, id)
}

fn check_dependencies(patches: Map<Text, Patch>, submitted: Patch) {
  if not submitted.depends_on.all(needed => patches.has(needed)) {
    fail error.conflict("it depends on a patch that isn't here", code: "unknown_dependency")
  }

  nodes = patches.map((name, patch) => Node { name, depends_on: patch.depends_on, is_ready: true })
  if ordering.release_order(nodes).size < nodes.size {
    fail error.conflict("it would depend on itself", code: "dependency_cycle")
  }
}

fn check_quota(patches: Map<Text, Patch>) {
  if patches.size > max_matter_patches
      or patches.map((_, patch) => patch.text.size).sum() > max_matter_bytes
      or patches.map((_, patch) => patch.line_count).sum() > max_matter_lines {
    fail error.conflict(
      "a matter holds 500 patches, of 4 MiB and 50,000 lines in all",
      code: "over_quota",
    )
  }
}

fn withdraw(caller: SignedIn<Text>, request: Request, matter: Str, name: Str) -> Response {
  database.write(request, caller, (state, tx) => {
    viewer = access.writer_for(state, tx, matter, :submit)
    patches = viewer.all(state.patches)
    withdrawn = error.found(patches.get(name))
    if patches.any((_, patch) => patch.depends_on.has(name)) {
      fail error.conflict("another patch depends on it", code: "depended_on")
    }

    asked = questions.raised_by(dossier.lines_of(withdrawn), [])
    history.remember(edit state.answers, viewer, asked, withdrawn.written)
    state.patches.remove(viewer.key(name))
    http.empty(204)
  })
}
