# Reviews

## 2027-01-08, of dfd4431
I ran the built server. I tried patches that git wrote (renames, deletions, links, odd names, CRLF, a patch inside
a patch), spellings of terms, series of revisions, statements, the edges of a period, misspelled JSON, an outsider,
the wrong role, repeats, races and a kill. I also filled matters with 25,000 passages and with 49,000 lines of real
code, and no request that I timed took over a second. I saw no panic, no leak and no fault in permissions for a period.

Below, Ann has a contract with Acme from 2026-01-01 to 06-30, and Bo is listed with none. Unless a case says
otherwise, a patch is dated 2026-08-01 and answered as Bo's own time and original. `[a b] [c]` is a patch that adds
the lines `a` and `b`, a blank line, and `c`.

### Bugs, worst first
**1. Revising one patch can clear a client's work in another, with no permission and no new answer.**
- Input: `q` is `[a(); b();]`, answered as Bo's work for Acme, so it's held for Acme. `p` is `[a();] [b();]`.
  Revise `p` to `[a(); b();]`. Acme's answer is withdrawn and both patches have an open question, as NOTES.md says.
  Undo that revision, and then make it again.
- Right: `q` stays held until someone answers again or Acme permits it (rule 3). The question was reopened
  because the two answers disagree, and nobody has settled that.
- Seen: both are releasable. `q`, which nobody touched, shows `own_time` as its answer, and Acme appears nowhere.
- It needs no undoing if a second patch, such as a backport, is joined in the same way. It also loses a `copied`
  answer. And it breaks rule 8 when all the answers are Ann's own time, and `q` is held by the dates of a
  withdrawn patch from March.

**2. A revision can add lines that nobody is asked about.**
- Input: `p` is `[lock(); send();] [recv(); unlock();]`, and is releasable. Revise it to
  `[lock(); send(); unlock();] [lock(); recv(); unlock();]`, so that four added lines become six.
- Right: four open questions. SPEC.md reopens changed text, and NOTES.md reopens a passage that gains a line.
- Seen: no open question, and `p` is releasable. So it is after a revision that splits the first passage and adds
  a new file with `[send(); lock();]`. In each case that I saw, the new lines repeat text that's elsewhere in the patch.

**3. Deleting a file can be cleared though nobody has said who did it.**
- Input: one commit that adds a line and deletes an empty `pkg/__init__.py`, from `git format-patch`. Or add that
  deletion to a releasable patch, by a revision.
- Right: a `change` question, since no patch is cleared until someone has said who made its removals (rule 9).
  README.md's "removes a line" is narrower than that rule.
- Seen: only the added line is asked about, and the patch is releasable. The same goes for deleting a file of
  51 lines, in a patch from `git format-patch -D`.

**4. Text that only moved is asked about again, if it shares a line such as `}` with another passage.**
- Input: `p` adds two functions that each end in the line `}`. Ann wrote `f` and Bo wrote `g`, and it's releasable.
  In one revision, put a blank line in the middle of each.
- Right: nothing is asked (SPEC.md and rule 4). Nothing is asked if the blank lines come in two revisions.
- Seen: the origin of the second half of each function is open, and `p` is held. It's the same if Bo wrote both,
  but answered them under different dates. `f`'s half is also reopened if `f` is split while `g` gains a line.

**5. A correction or a withdrawal deletes answers that have nothing to do with it.** The patches are held, so
nothing is wrongly cleared, but the answers have to be given again.
- Input: Bo wrote both `f` and `g` in `p`, and `other` has just `g`. Split both functions in one revision of `p`.
  Correct the second half of `f` to `copied` from Acme.
- Right: `other` stays releasable, since no answer about `g` was copied to or from one about `f` (NOTES.md).
- Seen: `other` has an open question. Likewise, if two statements answered `f` and `g`, withdrawing the first
  reopens the second half of `g`.
- Input: `p` and `q` are both `[a(); b();]`. Split `p`, and correct `a();` to `copied` from Acme and `b();` to
  `copied` from Bolt. Answer `q`, which that reopened, as `copied` from Acme, and then correct it to Bolt.
- Right: `p` keeps its two answers, since "answers that were given separately are independent" (NOTES.md).
- Seen: both are gone, and the report no longer names Acme.

### Named gaps that could hurt, for the owner to decide
README.md or NOTES.md allows each of these. I tried all but the last.
1. **Git's own wrapping hides a term.** With `Project Falcon` listed, commit with the one-line subject "Retry the
   connection when the gateway that we use for Project Falcon times out". `git format-patch` folds it after
   `Project`, nothing is asked, and `git am` publishes the term whole. The engineer wrapped nothing, and the term is
   found if the subject also has an accent. I'd mend this one first.
2. Other spellings go out unasked: `project.falcon`, `Project%20Falcon`, `M\u00fcller` for `Müller`, a comment that
   wraps the term, and a file name with a tab between its words, which git writes as `\t`.
3. Removing a term clears a line that's answered as `confidential`, if it was once `harmless` under the terms that remain.
4. A client's passage with one more line is new text. `[x y]` is held as Ann's March work for Acme, while a statement
   clears `[x y z]` in August as her own, with no hint of the overlap.
5. March's dates can stop holding Ann's text in an August patch, with no warning:
   - The March patch is withdrawn before the question is first answered.
   - The same answer is sent again after redating, or a statement is withdrawn and made again.
   - The March patch is redated to before the contract. Or it's given 2025 by a slip, put right, and later withdrawn.
   - The older patch runs from 03-01 to 08-31, so it ends later and isn't the earliest.
6. A line that a statement set apart as Acme's, in `vendor/x.c`, is cleared on the general answer if it leaves and
   comes back as a passage that `net.c` has too. One revision also does it, by dropping `net.c` and leaving just that
   line in `vendor/y.c`. That is a little beyond the limit that rule 11 gives.
7. The advice for a rewrite can be wrong. `a` (2025-12), `b` (March) and `c` (August) share a passage of Ann's, and `c`
   depends on `a`. Rewriting `a` is said to unblock `a` and `c`, but once `a` drops the passage, `c` is held for Acme.
8. Code that's quoted in a commit message is published without a question about who wrote it.
9. March's text in a May patch stays held under two letters that cover March and April to May (NOTES.md's open
   question). The report doesn't give the dates that hold it.
10. Anyone who can reach the server may sign up, and one account's quotas exceed its memory.
