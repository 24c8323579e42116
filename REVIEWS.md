# Reviews

## 2027-01-08, of dfd4431
I ran the built server. I tried patches that git wrote (renames, deletions, links, odd names, CRLF, a patch inside
a patch), spellings of terms, series of revisions, statements, the edges of a period, misspelled JSON, an outsider,
the wrong role, repeats, races and a kill. I also filled matters with 25,000 passages and with 49,000 lines of real
code, and no request that I timed took over a second. I saw no panic, no leak and no fault in permissions for a period.

Below, Ann has a contract with Acme from 2026-01-01 to 06-30, and Bo is listed with none. Unless a case says
otherwise, a patch is dated 2026-08-01 and answered as Bo's own time and original. `[a b] [c]` is a patch that adds
the lines `a` and `b`, a blank line, and `c`.

### Bugs, worst first
**1. Revising one patch can clear a client's work in another, with no permission and no new answer.**
- Input: `q` is `[a(); b();]`, answered as Bo's work for Acme, so it's held for Acme. `p` is `[a();] [b();]`.
  Revise `p` to `[a(); b();]`. Acme's answer is withdrawn and both patches have an open question, as NOTES.md says.
  Undo that revision, and then make it again.
- Right: `q` stays held until someone answers again or Acme permits it (rule 3). The question was reopened
  because the two answers disagree, and nobody has settled that.
- Seen: both are releasable. `q`, which nobody touched, shows `own_time` as its answer, and Acme appears nowhere.
- It needs no undoing if a second patch, such as a backport, is joined in the same way. It also loses a `copied`
  answer. And it breaks rule 8 when all the answers are Ann's own time, and `q` is held by the dates of a
  withdrawn patch from March.

**2. A revision can add lines that nobody is asked about.**
- Input: `p` is `[lock(); send();] [recv(); unlock();]`, and is releasable. Revise it to
  `[lock(); send(); unlock();] [lock(); recv(); unlock();]`, so that four added lines become six.
- Right: four open questions. SPEC.md reopens changed text, and NOTES.md reopens a passage that gains a line.
- Seen: no open question, and `p` is releasable. So it is after a revision that splits the first passage and adds
  a new file with `[send(); lock();]`. In each case that I saw, the new lines repeat text that's elsewhere in the patch.

**3. Deleting a file can be cleared though nobody has said who did it.**
- Input: one commit that adds a line and deletes an empty `pkg/__init__.py`, from `git format-patch`. Or add that
  deletion to a releasable patch, by a revision.
- Right: a `change` question, since no patch is cleared until someone has said who made its removals (rule 9).
  README.md's "removes a line" is narrower than that rule.
- Seen: only the added line is asked about, and the patch is releasable. The same goes for deleting a file of
  51 lines, in a patch from `git format-patch -D`.

**4. Text that only moved is asked about again, if it shares a line such as `}` with another passage.**
- Input: `p` adds two functions that each end in the line `}`. Ann wrote `f` and Bo wrote `g`, and it's releasable.
  In one revision, put a blank line in the middle of each.
- Right: nothing is asked (SPEC.md and rule 4). Nothing is asked if the blank lines come in two revisions.
- Seen: the origin of the second half of each function is open, and `p` is held. It's the same if Bo wrote both,
  but answered them under different dates. `f`'s half is also reopened if `f` is split while `g` gains a line.

**5. A correction or a withdrawal deletes answers that have nothing to do with it.** The patches are held, so
nothing is wrongly cleared, but the answers have to be given again.
- Input: Bo wrote both `f` and `g` in `p`, and `other` has just `g`. Split both functions in one revision of `p`.
  Correct the second half of `f` to `copied` from Acme.
- Right: `other` stays releasable, since no answer about `g` was copied to or from one about `f` (NOTES.md).
- Seen: `other` has an open question. Likewise, if two statements answered `f` and `g`, withdrawing the first
  reopens the second half of `g`.
- Input: `p` and `q` are both `[a(); b();]`. Split `p`, and correct `a();` to `copied` from Acme and `b();` to
  `copied` from Bolt. Answer `q`, which that reopened, as `copied` from Acme, and then correct it to Bolt.
- Right: `p` keeps its two answers, since "answers that were given separately are independent" (NOTES.md).
- Seen: both are gone, and the report no longer names Acme.

### Named gaps that could hurt, for the owner to decide
README.md or NOTES.md allows each of these. I tried all but the last.
1. **Git's own wrapping hides a term.** With `Project Falcon` listed, commit with the one-line subject "Retry the
   connection when the gateway that we use for Project Falcon times out". `git format-patch` folds it after
   `Project`, nothing is asked, and `git am` publishes the term whole. The engineer wrapped nothing, and the term is
   found if the subject also has an accent. I'd mend this one first.
2. Other spellings go out unasked: `project.falcon`, `Project%20Falcon`, `M\u00fcller` for `Müller`, a comment that
   wraps the term, and a file name with a tab between its words, which git writes as `\t`.
3. Removing a term clears a line that's answered as `confidential`, if it was once `harmless` under the terms that remain.
4. A client's passage with one more line is new text. `[x y]` is held as Ann's March work for Acme, while a statement
   clears `[x y z]` in August as her own, with no hint of the overlap.
5. March's dates can stop holding Ann's text in an August patch, with no warning:
   - The March patch is withdrawn before the question is first answered.
   - The same answer is sent again after redating, or a statement is withdrawn and made again.
   - The March patch is redated to before the contract. Or it's given 2025 by a slip, put right, and later withdrawn.
   - The older patch runs from 03-01 to 08-31, so it ends later and isn't the earliest.
6. A line that a statement set apart as Acme's, in `vendor/x.c`, is cleared on the general answer if it leaves and
   comes back as a passage that `net.c` has too. One revision also does it, by dropping `net.c` and leaving just that
   line in `vendor/y.c`. That is a little beyond the limit that rule 11 gives.
7. The advice for a rewrite can be wrong. `a` (2025-12), `b` (March) and `c` (August) share a passage of Ann's, and `c`
   depends on `a`. Rewriting `a` is said to unblock `a` and `c`, but once `a` drops the passage, `c` is held for Acme.
8. Code that's quoted in a commit message is published without a question about who wrote it.
9. March's text in a May patch stays held under two letters that cover March and April to May (NOTES.md's open
   question). The report doesn't give the dates that hold it.
10. Anyone who can reach the server may sign up, and one account's quotas exceed its memory.

## 2027-01-08, of 2ca447f
A second review of the same code, so all that's above still stands. I ran the built server, and looked where the first
review didn't: git's other encodings, commit messages that look like diffs, facts that change after a regrouping, odd
names and dates, and dismissal. The cases use the same people and notation.

These showed no fault: loading data that two earlier builds wrote (but see gap 5), a log that's cut short or damaged, a
second server on the same data, repeats under one idempotency key, and paging through 101 matters. Nor did 17,000 random
revisions, answers, statements and withdrawals, which I checked for errors, for lists that differ from each other or
from the report, and for answers from withdrawn statements. With 500 terms and 49,900 lines of Russian, Korean or
Japanese, a report took under a second. The slowest request that I timed, withdrawing 59,900 copies of an answer, took 1.1 s.

### Bugs, worst first
**1. A listed term goes out unasked, in three kinds of header that git escapes.** The right answer in each is a `term`
question that shows the term's line, by rule 2 and since NOTES.md says that git's escapes are undone.
- Input: list `Project Falcon`. Set `git config i18n.logOutputEncoding utf-8`, in lower case, and submit
  `git format-patch` of a commit with the subject "Fix for Müller and Project Falcon".
- Seen: no `term` question, and the patch is releasable. `git am` restores the subject whole. With `UTF-8` in capitals
  it's asked about. The same happens to `猎鹰项目` in "修复连接猎鹰项目网关时的超时", and to `Müller` in "Müller fix" under
  `--encoding=ISO-8859-1`.
- Input, with git's default settings: list `Falcon`, and use the subject "Falcon: fix café menu. The Falcon team asked".
  Answer `harmless`. Revise the subject to "Falcon: fix café menu. The Falcon password is hunter2".
- Seen: it's still releasable, with no new question. Even on a first submission, the only `term` question shows just
  the subject's first encoded line, which ends at `The=20Falco?=`.
- Input: list `Café Noir`, and add the file `data/client=Café Noir/a.csv`.
- Seen: no `term` question, and it's releasable. `data/Café Noir/a.csv` raises four. `client=Daïmler.txt` hides `Daïmler` too.

**2. Ann's March text is cleared without Acme's permission, once its lines are regrouped.** All answers here are Ann's
own time.
- Input: `p` and `q` are both `[a b]`, and are answered. Split `q` to `[a] [b]`, which copies the answer. Then correct
  `p`'s dates to 03-01.
- Right: both are held for Acme (rule 3), as they are if the dates are corrected before the split. `q` has the same
  lines, and rests on the same answer.
- Seen: `p` is held, and `q` is releasable. It's the same if a March patch with `[a b]` is first submitted after the split.
- Input: `old` is `[a b]`, dated 03-01, and is answered. `p` is `[a b] [c]`. Answer `[c]`, and withdraw `old`. `p` is held
  for Acme. Join it to `[a b c]`, and answer the origin question that this opens.
- Right: it's still held. "A joined passage is checked on those of each of its lines" (NOTES.md, and rule 8), and this
  is that question's first answer.
- Seen: `p` is releasable, and the question gave no hint of March. It's also releasable if `old` is never withdrawn.

**3. A copy of an answer goes on clearing a patch after the answer is withdrawn and the lines are called a client's.**
- Input: `p` and `q` are both `[a b]`, and are answered. Reorder `q` to `[b a]`, which copies the answer. `r` is
  `[a] [b]`, answered as Bo's work for Acme. Join `r` to `[a b]`, which withdraws `p`'s answer, as NOTES.md says.
  Answer `p` again, as work for Acme.
- Right: `q` is reopened, since correcting or withdrawing an answer withdraws its copies (NOTES.md, and rule 3).
  It is reopened if `p` is corrected without `r`.
- Seen: `p` and `r` are held for Acme, and `q` is releasable as Bo's own time.

**4. Work from after a contract is held for the client, because it shares the line `}` with work from within it.**
- Input: `p` is `[f1 f2 }] [g1 g2 }]`, answered as Ann's own time. Submit `[f1 f2 }]` as a March patch, and withdraw it.
  Revise `p` to `[f1] [f2 }] [g1] [g2 }]`, and then to `[g1] [g2 }]`.
- Right: `p` is releasable, since `g` was never in a March patch. It is releasable if only `g` is split.
- Seen: `p` is held for Acme, and `[g2 }]` shows 03-01 as its `earliest`.

**5. Counsel can't see who gave an answer, once that engineer is dismissed.**
- Input: an engineer makes a statement, and counsel dismisses them. Counsel lists the statements, the answers and the team.
- Right: "Counsel sees each answer and who gave it" (NOTES.md). The answers still stand.
- Seen: `by` is an id such as `m0664845e…`. Only the team's list puts names to ids, and the engineer is no longer in it.

**6. A good patch is refused because of its commit message.**
- Input: `git format-patch` of a commit whose message quotes a Coccinelle rule, with its `@@` lines, or has a line
  that starts with Ruby's `@@count`.
- Right: it's accepted. `git am` applies it, and none of NOTES.md's reasons for a refusal fits.
- Seen: 400, "this isn't the header of a hunk in a file". A message with the line "Binary files a and b differ" is
  refused as binary. A `+ bullet` is accepted in a series' first message, but in its second it's refused as a wrong count.

**7. A patch is cleared on the answer to another patch's different change.**
- Input: `rename` is `git format-patch` of a commit that only renames a file. `drop` deletes
  `debian/patches/r.patch`, which is a copy of that text. Answer `drop`, and then submit `rename`.
- Right: `rename` has an open `change` question (rule 9). Patches share that answer only if they remove, rename and add
  the same (README.md).
- Seen: `rename` is releasable at once, and shows `drop`'s answer.

**8. A patch that only changes a mode, or only adds a blank line, is asked about again though its change is the same.**
- Input: `git format-patch` of a `chmod +x`, answered. Run `git commit --amend --no-edit`, and submit it again. Or, in a
  patch that adds one blank line, change a line of context.
- Right: it stays releasable, as a patch that only renames does, since what it removes, renames and adds is the same
  (README.md, and rule 7).
- Seen: its `change` question is open.

### Named gaps that could hurt, for the owner to decide
README.md or NOTES.md allows each of these, or doesn't rule it out. I tried them all.
1. **One engineer's answer replaces another's with no warning.** Two patches share a passage, and both engineers see it
   as open. The first answers that it's Acme's, and the second that it's own time. Both patches are releasable, and no
   list shows the first answer. I'd mend this one first.
2. Lines that are answered as Acme's are cleared by joining them, if the patch already has the joined text. `net.c` has
   `[a b]` as own time, and `vendor/x.c` has `[a] [b]` for Acme. Join the latter, even while dropping `net.c`, and nothing is asked.
3. A copied file raises no question under `git format-patch -C -C`. A commit that copies 50 lines from `vendor/acme.c`
   to `src/n.c`, and adds a line elsewhere, is asked only about that line.
4. `Weiß` and `Weiss` are one name. Listing `Weiss` with no contracts replaces Weiß's with no warning, and clears her work.
5. A copy that the build of 29649cf made isn't withdrawn when today's build corrects its source, and goes on clearing
   its patch. Those that 93aa02f made are withdrawn.
6. A correction can miss a copy that shares a line with it. One patch has `[a b c]` in two files, and a revision makes
   them `[a b] [c]` and `[a] [b c]`. Give each file a patch, and correct the first to Acme's. The second stays releasable.
7. A backport with earlier dates makes a join reopen a question. Bo answered `[a b] [c]` all at once, and a patch
   dated 07-15 has `[a b]`. Joining the two asks about origin again, though no contract is involved.
