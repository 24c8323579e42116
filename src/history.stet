// Saves with an answer the dates under which patches have had its lines, so that a client's text
// isn't freed when the earliest patch goes or changes. They're no part of what the answer says, so
// they never make two answers disagree, and never raise a question.
import server/private_rows { Private }
import ./access { Viewer }
import ./copies { Footprint }
import ./dossier
import ./facts { Answered, LineDates, Patch }
import ./questions { Kind }
import ./regrouping
import ./state { Rows }

// Whether the same questions have answers, and each is as it was apart from lines that are dated
// earlier.
spec fn only_backdates(now: Rows<Answered>, earlier: Rows<Answered>, viewer: Viewer) -> Bool {
  every id: Text {
    match (viewer.stored(earlier, id), viewer.stored(now, id)) {
      (none, none) => true
      (some(was), some(saved)) => identical(saved, Answered { ..was, line_dates: saved.line_dates })
        and every line: u64 { not was.dates_of(line).is_before(saved.dates_of(line)) }
      else => false
    }
  }
}

spec fn has_dates(answered: Answered?, lines: [u64], dates: LineDates) -> Bool {
  every line in lines {
    if answered is some(saved) and dates.get(line) is some(had) {
      not had.is_before(saved.dates_of(line))
    }
  }
}

fn backdate(edit answers: Rows<Answered>, viewer: Viewer, text: Footprint, dates: LineDates) {
  claim only_backdates(answers, old answers, viewer)
  claim viewer.owns_changes(answers, old answers)
  claim has_dates(viewer.stored(answers, text.id), text.lines, dates)

  answered = viewer.get(answers, text.id) else return
  dated = answered.backdated(text.lines, dates)
  if dated.line_dates != answered.line_dates {
    answers.put(viewer.key(text.id), Private(viewer.matter(), dated))
  }
}

fn backdate_all(
  edit answers: Rows<Answered>,
  viewer: Viewer,
  asked: [Footprint],
  dates: LineDates,
) {
  claim only_backdates(answers, old answers, viewer)
  claim viewer.owns_changes(answers, old answers)
  claim every text in asked {
    has_dates(viewer.stored(answers, text.id), text.lines, dates)
  }

  for at, text in asked {
    invariant every done in asked[..at] {
      has_dates(viewer.stored(answers, done.id), done.lines, dates)
    }

    backdate(edit answers, viewer, text, dates)
  }
}

// Saves the dates of a patch that's being withdrawn or revised.
pub fn remember(edit answers: Rows<Answered>, viewer: Viewer, patch: Patch) {
  claim only_backdates(answers, old answers, viewer)
  claim viewer.owns_changes(answers, old answers)

  asked = questions.raised_by(dossier.lines_of(patch), [])
    .filter(question => question.kind is :origin | :change)
    .map(question => copies.footprint(question))
  lines = asked.flat_map(text => text.lines)
  backdate_all(edit answers, viewer, asked, Map.of(lines, line => (line, patch.written)))
}

// Passes the saved dates of the lines that a revision regroups to the passages that they form.
pub fn follow_moves(
  edit answers: Rows<Answered>,
  viewer: Viewer,
  previous: Patch,
  patch: Patch,
  kind: Kind,
) {
  claim only_backdates(answers, old answers, viewer)
  claim viewer.owns_changes(answers, old answers)

  before = questions.raised_by(dossier.lines_of(previous), [])
  after = questions.raised_by(dossier.lines_of(patch), [])
  var dates = LineDates()
  for source in regrouping.regrouped(before, after, kind) {
    answered = viewer.get(answers, source.id) else continue
    for line, had in answered.line_dates { dates[line] = had.or_earlier(dates.get(line) else had) }
  }

  if dates.is_empty() { return }
  formed = regrouping.formed(before, after, kind).map(question => copies.footprint(question))
  backdate_all(edit answers, viewer, formed, dates)
}
