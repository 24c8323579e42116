import unicode
import ./facts { Answer, Patch }
import ./samples { c_escaped, diff, encoded, march, party, period }
import ./terms { Pattern }

// Few, so that words repeat and overlap. Each is lowercase.
table Word | text: Str {
  a        | "aa"
  ab       | "ab"
  aba      | "aba"
  sky      | "sky"
  ete      | "été"
  mir      | "мир"
}

table Gap    | text: Str {
  space      | " "
  tab        | "\t"
  no_break   | "\u{a0}"
  dash       | "-"
  underscore | "_"
}

type Case = lower | upper | capital

fn Word.in_case(self, case: Case) -> Text {
  match case {
    :lower => @text
    :upper => unicode.upper(@text)
    :capital => {
      first = unicode.first_graphemes(@text, 1)
      unicode.upper(first) + @text.trim_prefix(first)
    }
  }
}

// One of a term's words, with what comes before it in the term and in the line.
data Part { word: Word, divider: List<Gap>, join: List<Gap>, case: Case }
type Parts = List<Part> where 1 <= it.size <= 6

fn gap_text(gaps: [Gap]) -> Text { gaps.map(gap => gap.text).join("") }

// Each word has a capital, so it's divided from the last even if there's no gap.
fn as_listed(parts: [Part]) -> Text {
  parts.map(part => gap_text(part.divider) + part.word.in_case(:capital)).join("")
}

fn as_spelled(parts: [Part]) -> Text {
  parts.map(part => gap_text(part.join) + part.word.in_case(part.case)).join("")
}

type Place =
  | added
  | removed
  | context
  | heading
  | file_name
  | message
  | escaped_file_name
  | quoted_file_name
  | encoded_subject

fn patch_with(line: Str, place: Place) -> Patch {
  text = match place {
    :added => diff([line])
    :removed => "--- a/x\n+++ b/x\n@@ -1 +0,0 @@\n-{line}\n"
    :context => "--- a/x\n+++ b/x\n@@ -1 +1,2 @@\n {line}\n+x\n"
    :heading => "--- a/x\n+++ b/x\n@@ -0,0 +1 @@ {line}\n+x\n"
    :file_name => diff(["x"], "src/{line}")
    :message => "Subject: {line}\n{diff(["x"])}"
    :escaped_file_name => diff(["x"], "src/" + c_escaped(line).replace(`\t`, "\t"))
    :quoted_file_name => diff(["x"], "\"src/{c_escaped(line)}\"")
    :encoded_subject => "Subject: [PATCH] {encoded(line, :strict_utf8, 7)}\n{diff(["x"])}"
  }

  Patch { text, version: "1", line_count: text.lines().size, written: march(), depends_on: [] }
}

// Whether the patch is cleared as Ann's own work, with this answer to any question about the term.
fn is_cleared(patch: Patch, term: Str, about_term: Answer?) -> Bool {
  var known = Dossier { entries: [dossier.examine("fix", patch, [Pattern(term)])] }
  ann = party("Ann")
  known.consultants[ann.key] = facts.Consultant { name: ann, contracts: [] }
  for question in known.entries[0].questions {
    answer: Answer = match question.kind {
      :origin | :change => :own_time(facts.OwnWork { authors: [ann] })
      :copying => :original
      :term => about_term else continue
    }

    known.answers[question.id] = Answered {
      answer,
      note: "",
      written: march(),
      by: "ann",
      at: Moment.from_ms(0),
    }
  }

  decide(known).cleared.has("fix")
}

test "a patch that spells a term in any way is cleared only once that's called harmless" (
  parts: Parts,
  before: List<Part>,
  after: List<Part>,
  place: Place,
) {
  patch = patch_with(as_spelled(before + parts + after), place)
  expect not is_cleared(patch, as_listed(parts), none)
  expect not is_cleared(patch, as_listed(parts), :confidential)
  expect is_cleared(patch, as_listed(parts), :harmless)
}

test "the earliest patch is the one that was finished first, or else begun first" {
  (earlier, later) = each(
    (period("2026-03-01", "2026-03-02"), period("2026-01-01", "2026-03-03")),
    (period("2026-01-01", "2026-03-02"), period("2026-03-01", "2026-03-02")),
  )
  entry = dossier.examine("fix", patch_with("x", :added), [])
  entries = [Entry { ..entry, written: earlier }, Entry { ..entry, written: later }]
  for listed in [entries[..], entries.reversed()[..]] {
    expect first_dates(listed).values() == [earlier, earlier]
  }
}
