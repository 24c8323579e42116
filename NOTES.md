# Notes

## Open questions about the spec
None.

## Rules that must always hold
A *limit* is one of the [known limits](README.md#known-limits), where the program falls short of the rule.

1. A patch is never cleared while it depends on an uncleared one, and it's listed after all that it
   depends on.
2. No patch is cleared until every line with a listed confidential term has been answered as
   harmless, however late the term was listed, and in whichever of README.md's ways its words are joined.
   The same goes for every mail header and file name, as git would restore it. See limits 8 and 9.
3. Work that someone else may own is never cleared without their permission, and nor is work whose
   origin nobody has given. See limits 1 to 7, and 10.
4. When I revise a patch, I'm asked again about text that changed. I'm not asked again about a line whose
   text and terms haven't changed, even if it moved or the build is new. See limits 11 to 13.
5. The advice is true: the permission or rewrite that's listed first unblocks the most, and doing it
   clears the patches that it names. See limit 16.
6. Only counsel changes contracts, permissions and terms, and nobody outside a matter sees or changes
   any of it.
7. Text that was first written under a client's contract isn't cleared just because the patch that first
   had it is withdrawn, rewritten or given later dates. Nor does splitting or joining it free it from its
   earlier dates, whichever came first. See limit 5.
8. No patch is cleared until someone has said who made its removals and renames. See limit 7.
9. A statement never changes an answer that's already there, and never calls a line with a confidential
   term harmless. Once it's withdrawn, nothing is cleared on its word.
10. No patch is cleared on a statement's general answer for a line that its exceptions set apart. See limit 6.
11. The team can always list a patch's questions, open or answered, whatever has been revised or withdrawn.
    The list has just the questions that the patch raises, and shows each answer as the whole matter's list does.
12. A permission for a period does nothing for a patch whose dates run outside it, even by a day, so two
    periods are never joined. It never clears copied material, and never stands in for another party's.
13. A question that was reopened because answers disagree is closed only by a new answer or statement.

## Other rules
### Patches and their questions
- A patch is refused if it's binary, if a hunk is shorter than its counts or has added lines beyond
  them, or if a dependency is missing or circular. One that another depends on can't be withdrawn. See limit 15.
- Passages are identical only if their bytes are, apart from line endings. Reindenting one reopens it.
- One answer serves every identical passage in a matter, so changing it changes them all. It's kept
  when its patch is withdrawn, and applies again if the text comes back.
- If text outside the hunks looks like a context diff, a normal diff, an ed script or an indented hunk,
  then all such text from there to the patch's end is asked about as one more passage.
- A file counts as renamed if its `diff --git` has `rename` lines, or has two different names and isn't a
  copy, since git renames it then too. Other diffs never rename, whatever names they give.
- For a `change`, removing a blank line counts, and text in another diff format counts as added.
- Counsel sees each answer and who gave it (but see limit 17), and needn't approve it. Dates and answers are
  taken on trust, so submitting a patch from before a contract can clear its text.
- Names of people and clients ignore case and spacing. Any other difference makes another party. See limit 10.

### Terms
- Terms are asked about in the whole text of a patch, including removed lines, context, file names and
  the commit message. Outside the hunks, they're also looked for with all that looks like `=C3` or `\303` undone.
- Mail headers are those at the start of each mail in a patch, and any later `From:` or `Subject:` outside
  the hunks, with the headers that follow it. A byte in one, or in a file name, that isn't UTF-8 is read as ISO-8859-1.
- A mail header's line is also asked about as it's written if it has a term that the restored header doesn't.
- Finding a term ignores invisible characters, and forms such as full-width letters. It takes the
  Turkish `ı` and `İ` for `i`.
- Any of Unicode's spaces and dashes is one in a term or a line, so `Smith–Jones` has two words.
- A term that has no words, such as `---`, is found only as it's written.
- A line is asked about again when the set of listed terms in it changes, unless it has been answered for
  that set before.

### Regrouping
- Regrouped passages keep their answers only if no line was lost. A passage that gains, loses or changes a
  line is reopened as a whole, unless its new text has been answered before. A line that moves out of a
  passage that lost another counts as a further copy.
- If moved lines form a passage that's new to the patch but was answered before, that answer stands
  unless one of the lines has an answer that disagrees. Then it's withdrawn, since either could name a client.
  Here rule 3 comes before rule 4.
- Rule 13 covers an answer that's withdrawn in that way or for a line that was set apart, a new passage whose
  lines' answers disagree, and any open passage that's regrouped from those. It lasts while no patch has the
  passage, and comes before rule 4. A statement settles such a question only while its answer stands.
- Two answers agree if they make the same choice and name the same parties, in any order. If they name
  authors, they also have to be for the same dates, including any that regrouping kept. Dates that a
  withdrawn or revised patch left behind make no difference.
- Correcting or withdrawing an answer also withdraws those that regrouping copied to or from it, in any
  patch, if they share a line with it. Answers that were given separately are independent, even about the
  same line. See limits 2 and 12.

### Dates
- If a passage is regrouped while another patch has it, its answer also keeps the dates of the earliest
  patch that has it then, until it's given again. An answer with several kept dates shows the earliest.
- A joined passage is checked on the earliest dates of each of its lines. Answering again drops them from
  that answer, and not from its copies.
- A submitted patch's dates also go to the passages that its own revisions regrouped, and on from those.
  They don't go back to a passage that only another patch has had whole.
- An open passage that's regrouped passes on its patch's dates, and those of the earliest patch that has it.
  An answer that a revision withdraws leaves its dates for the next one.
- If several regrouped passages have a line, such as `}`, its dates go to each new passage that has it. But
  they stay among passages that plainly only traded lines with one another, as when two functions are each split.
- A permission for a period covers a patch within it even if its text was answered under dates that run
  past the period, since the patch shows that the text was written by then.

### Statements
- An exception's `file` also matches a file's whole name if questions show only its end. A folder is
  matched against whole names, without the quote and the `b/` that git may add. Its `lines` start at 1, and
  may run past the patch's end.
- A statement says nothing of text in another diff format, so it never disagrees with an answer about it.
  Ids in `keep` that it doesn't disagree with are ignored.
- A statement's answers have its note. Withdrawn statements count toward the 2,000.
- An answer that regrouping made from several statements' shows one of them, and is withdrawn with any.
  So is whatever is made from that answer later.
- If a statement sets a line apart in one place and answers for the same text in another, a revision
  withdraws its general answer from a passage that the first may have moved into, even one that the patch
  had before. Nor is that answer copied to a passage with the line that a patch has open. Here rules 3
  and 10 come before rule 4.

### The report, the team and quotas
- Among remedies that unblock as much, a permission comes before a rewrite.
- A held patch lists at most 100 permissions and 100 rewrites at a time.
- Releasable patches are in the order of their names, as far as dependencies allow.
- Dismissing someone ends all of the matter's open invitations. To change a role, dismiss and invite again.
- A matter always keeps one counsel. Matters and accounts can't be deleted.
- Further quotas: 100 matters opened by one person, 200 people on a team, 100 contracts for a
  consultant, 10 authors for a passage, 1,000 answers in a request and 200,000 in a matter.
  Revisions may regroup about 125,000 lines in a matter's life, and at least as many again
  that have no answer to copy.
