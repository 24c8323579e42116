// Answers are saved by question id, so some questions keep the ids that earlier builds gave them.
// This has those ids, and what a revision has to do because they cover too much or too little.
//
// Earlier builds hashed a `change` as a sorted list of lines, both for a patch that only removes
// those and for one that's only those. Each list still serves whichever it looks like. All other
// subjects start with two lines that are out of order, so they can't equal one.
import ./escapes { Escaped }
import ./patch_text { Line }
import ./questions { Findings, Kind, includes, question_id, term_question_id }
import ./renames
import ./terms { Pattern }

fn changes_text(lines: [Line]) -> Bool {
  lines.any(line => line.kind is :removed or line.is_added_text())
}

fn any_starts(texts: [Text], start: Str) -> Bool { texts.any(text => text.starts_with(start)) }

// Whether these look more like all the lines of a patch that adds and removes no text than like
// lines that one removes. Reading a patch drops its hunks' ranges, which a deleted patch file still
// has.
fn look_like_whole_patch(texts: [Text]) -> Bool {
  (any_starts(texts, "diff --git ") or (any_starts(texts, "--- ") and any_starts(texts, "+++ ")))
    and not any_starts(texts, "@@ -")
    and not texts.any(text => patch_text.is_binary(text))
}

// Returns the id of the `change` of a patch that adds and removes no text. It covers all its lines.
pub fn of_change_without_text(lines: [Line]) -> Text? {
  if changes_text(lines) { return none }
  all = lines.map(line => "{line.text}").sorted()
  heading = if look_like_whole_patch(all) { "" } else { "headers\n\n" }
  question_id(:change, heading + all.join("\n"))
}

// Returns any old id of the `change` of a patch that does nothing but remove these lines.
pub fn of_removal(removed: [Text]) -> Text? {
  if look_like_whole_patch(removed) { return none }
  question_id(:change, removed.sorted().join("\n"))
}

// Returns the patch's renames in a fixed order, or none unless they're all that it does.
fn only_renames(lines: [Line]) -> List<Text>? {
  if changes_text(lines) { return none }
  found = renames.found_in(lines)
  if found.is_empty() or patch_text.foreign_change(lines) is not none { return none }
  found.sorted()
}

// Returns the kind of question about authors whose answers a revision may have to carry over.
// That's `change` for a patch that only renames, and still renames the same, since its id covers
// its commit message too.
pub fn kind_to_carry(before: [Line], after: [Line]) -> Kind {
  renamed = only_renames(before) else return :origin
  if only_renames(after) == renamed { :change } else { :origin }
}

// Earlier builds unfolded only the lines that start with a word in UTF-8.
fn was_read_whole(escaped: Escaped) -> Bool {
  escaped.continuations.all(line => escapes.continues_loosely(line))
}

// Returns the id that earlier builds gave, if they asked about the whole text and all of its terms.
pub fn of_escaped(escaped: Escaped, found: Findings) -> Text? {
  Findings { restored, in_sight, loose } = found
  if was_read_whole(escaped) and includes(loose, restored) and not includes(in_sight, loose) {
    term_question_id(escaped.loose, loose)
  } else if escaped.from == escaped.to and includes(in_sight, restored) {
    term_question_id(escaped.raw, in_sight)
  } else {
    none
  }
}

// Returns the ids that stay the same though a revision changes their mail headers. One that's kept
// from earlier builds doesn't tell ISO-8859-1's accented letters apart.
pub fn reworded(before: [Line], after: [Line], patterns: [Pattern]) -> List<Text> {
  earlier = questions.about_mail_headers(before, patterns)
  (ids, texts) = (Set.of(earlier.map(it => it.id)), Set.of(earlier.map(it => it.text)))
  questions.about_mail_headers(after, patterns)
    .filter(it => ids.has(it.id) and not texts.has(it.text))
    .map(it => it.id)
}
