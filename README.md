# Clearing Patches for Release

Consultants often want to give their fixes back to a public project, but some of their work belongs to clients.
This HTTP service asks them who wrote and owns each code change, and works out which changes can be offered.

A *matter* is one team's effort for one project. Its counsel enters contracts, permissions and
confidential terms, and its engineers submit patches and answer questions. The report lists the
releasable patches in order, what holds the rest, and which permission or rewrite would unblock the most.

## Running it
Build the server, and leave it running:

    stet build
    tmp/main

It listens on 127.0.0.1:8080, unless you set `HOST` or `PORT`. It keeps its data unencrypted in data/, or in the
folder that `DATA` names. **It's meant for a firm's private network,** since anyone who can reach it may sign up.
Read the [known limits](#known-limits) before you rely on a report.

Then run this in another shell, to take one patch from submission to release. It needs curl and Python,
and a server on which `cora` and `ann` haven't signed up yet.

```sh
call() { curl -s -X "$2" "127.0.0.1:${PORT:-8080}$3" -H "Authorization: Bearer $1" ${4:+--json "$4"}; echo; }
get() { python3 -c "import json, sys; print(json.load(sys.stdin)$1)"; }
join() { curl -s "127.0.0.1:${PORT:-8080}/join" --json "{\"name\": \"$1\", \"password\": \"a long password\"}" | get '["token"]'; }
cora=$(join cora); ann=$(join ann)

# Counsel opens a matter, invites an engineer, and enters a contract and a term.
m=/matters/$(call $cora POST /matters '{"project": "curl"}' | get '["id"]')
call $ann POST $m/team "$(call $cora POST $m/invitations '{"role": "engineer"}')"
call $cora PUT $m/consultants/Ann '{"contracts": [{"client": "Acme", "from": "2026-01-01", "to": "2026-06-30"}]}'
call $cora POST $m/terms '{"term": "Project Falcon"}'

# The engineer submits a patch, and answers for all of it but the copying of line 5.
version=$(call $ann PUT $m/patches/retry '{"text": "--- a/net.c\n+++ b/net.c\n@@ -1 +1 @@\n-once();\n+retry();\n",
  "written": {"from": "2026-03-02", "to": "2026-03-04"}, "depends_on": []}' | get '["version"]')
call $ann POST $m/patches/retry/statements '{"version": "'$version'",
  "origin": {"type": "own_time", "authors": ["Ann"]}, "copying": {"type": "original"},
  "except": [{"lines": {"from": 5, "to": 5}, "copying": "ask"}]}'

# That leaves one of its three questions.
question=$(call $ann GET $m/questions | get '["questions"][0]["id"]')
call $ann POST $m/patches/retry/answers '{"answers": [{"question": "'$question'", "answer": {"type": "original"}}]}'

call $ann GET $m/report    # It's held, and the advice is to get Acme's permission.
call $cora POST $m/permissions '{"party": "Acme", "covers": "everything", "note": "Letter of 5 January"}'
call $ann GET $m/report    # It's releasable.
```

## Everyday use
### Routes
`POST /join` and `POST /login` take `{name, password}` and return a bearer token, which `POST /logout`
ends. `POST /matters` takes `{project}` and makes you counsel, and `GET /matters` lists yours, with a
`next` to pass as `?from=`. The other routes are under `/matters/:matter`, and the whole team may read them.

| Route | Who writes | Body |
|-|-|-|
| `GET` (the matter itself) | | |
| `POST /invitations` | counsel | `{role}`, `counsel` or `engineer`. Returns a `{code}` that works once, within a week |
| `POST /team` | the invited | `{code}` |
| `DELETE /team/:member` | counsel | |
| `GET /consultants`, `PUT` `DELETE /consultants/:name` | counsel | `{contracts: [{client, from, to?}]}`, which may be empty |
| `GET` `POST /permissions`, `DELETE /permissions/:id` | counsel | `{party, covers, note?}`. `covers` is `"everything"`, `{versions: […]}` or `{written: {from, to}}` |
| `GET` `POST /terms`, `DELETE /terms/:id` | counsel | `{term}` |
| `GET /patches`, `GET` `PUT` `DELETE /patches/:name` | engineer | `{text, written: {from, to}, depends_on}`. A second `PUT` revises it |
| `GET /questions?patch=&answered=&from=&limit=` | | Lists the open questions, or with `answered=true` the others |
| `POST /patches/:name/answers` | engineer | `{answers: [{question, answer, note?}]}`. It replaces earlier answers |
| `DELETE /answers/:question` | either | |
| `POST /patches/:name/statements` | engineer | `{version, origin, copying, except?, keep?, note?}`. Returns `{id, answered, open_questions}` |
| `GET /statements?patch=`, `DELETE /statements/:id` | either | Lists them oldest first, with any that are `withdrawn` |
| `GET /report` | | |

### Patches and their questions
A patch's `text` is a unified diff, and `written` has to span the writing of all of it. Its `version`
is a hash of the text, so a permission for a version doesn't cover a revision. A *passage* is a run of
added lines with no blank one. A `line` in a reply counts the lines of the patch's text.

| Question | Asked of | `answer.type` | What it then needs |
|-|-|-|-|
| `origin`, `change` | each passage, and the patch's change as a whole | `own_time`, with `authors` | Permission from each client whose contract with an author touches the dates, even by a day, and from any author whom counsel hasn't listed |
| | | `for_client`, with `authors` and `client` | The same, and that client's permission |
| | | `unknown` | A rewrite |
| `copying` | each passage | `original` | Nothing |
| | | `copied`, with `owner` | The owner's permission. Counsel can record an open license as one |
| | | `unknown` | A rewrite |
| `term` | each line or mail header with a listed term | `harmless` | Nothing |
| | | `confidential` | A rewrite |

A patch raises one `change` question if it removes a line, renames a file or has no passage. That question shows the
removed lines and the renames. It's asked again when a revision alters what the patch removes, renames or
adds, blank added lines aside, and not when lines only move. Patches share its answer only if they agree in all three,
apart from the cases under [Data from earlier builds](#data-from-earlier-builds).

### The report
The report has `releasable`, `held` and `advice`, best first. A remedy is a party's permission for
everything, or the rewrite of one patch so that nothing holds it. It would clear the patches in
`unblocks` by itself, and those in `unblocks_once_answered` if their open questions turn up nothing more.

### Statements
A *statement* answers for one version of a patch at once. Its `origin` and `copying` are each an answer, or
`"ask"`, which says nothing. `except` has up to 100 of `{file}` or `{lines: {from, to}}`, each with an
`origin`, a `copying` or both. A `file` is spelled as questions show it, and one that ends in `/` covers all
that's beneath. An exception that covers no added or removed line is refused with 400.
- For each kind of question, a line takes what the exceptions that cover it give, or if none gives any, the
  statement's own. The `change` takes the statement's `origin` and every exception's.
- An open question is answered if all that its lines take agrees, wherever its passage is in the patch, and
  none is `"ask"`. Questions about terms, and about text in another diff format, always stay open.
- It never replaces an answer. If it gives a line of an answered question another choice or other parties,
  it's refused with 409 `disagrees`, whose `questions` has those ids. Correct them, or send them in `keep`.
- It acts once. Its answers and their copies show its id as `statement`, until they're given again singly.
  Its exceptions aren't applied to later submissions (see limit 6).
- Withdrawing it withdraws those answers in every patch, with any that regrouping made from them, even in
  part. It stays listed, as it does when its patch is revised or withdrawn.

### Permissions for a period
A permission for a *period* releases one phase of an engagement:

    {"party": "Acme", "covers": {"written": {"from": "2026-04-01", "to": "2026-05-31"}}}

- It covers each patch whose `written` lies wholly within those dates, both included, even one that's
  submitted or revised later. Two periods aren't joined, so a patch has to fit within one.
- It serves whether the party has a say by a contract, as the client or as an unlisted author. Material
  that's `copied` from the party needs one of the other two forms.
- **Later dates don't bring older work under it.** It doesn't cover a passage or a `change` that's also
  [checked](#dates) on dates that begin before the period, if the party has a say on those dates. A client
  in an answer, or an unlisted author, has a say on all of them.
- A missing or impossible date, or a `from` that's after its `to`, is refused with 400.

### Sizes
A patch may have 512 KiB, 10,000 lines and 100 dependencies. A matter may have 500 patches, of 4 MiB
and 50,000 lines in all, 500 each of consultants, permissions and terms, and 2,000 statements. A report
on a matter that's at those limits takes about 3 seconds.

## The rules in detail
NOTES.md has the rules that must always hold, and the finer points. From here on, `[a b] [c]` stands for two
passages: the lines `a` and `b`, and then the line `c`.

### Regrouping
A revision *regroups* passages when it splits, joins or reorders them, and their answers are then copied to the
new passages. A further copy of a line is new text. If the new passages have more copies of a line than the old ones
had, **each that has the line is asked about,** unless that whole passage has been answered before. There's one case in
which the new copy can be told: the old passages are regrouped whole, and the further copies are all in passages that
have other new lines. So `[f1 f2 }]` becoming `[f1] [f2 }] [h1 }]` asks only about `[h1 }]`.

If regrouped lines have answers that disagree, with one another or with an older answer about the passage that they
form, its question is opened, and **only a new answer or statement closes it.**

### Dates
A passage is checked against contracts on its patch's dates, those that it was answered under, those of
the earliest patch that has it, and the earliest under which any patch has had it since its origin was
last answered. The *earliest* dates are those that end first, or else begin first. They go on counting
if that patch is withdrawn, rewritten or given later dates, and once no patch has the passage under them, its
answer shows them as `earliest`, unless they're its `written`. **Answering again drops them.** So to put
a mistaken submission right, withdraw or revise it, and then answer again. The same goes for a `change`.
Withdrawing a statement drops its answers' dates too, so a new statement is like answering again.

Those dates follow lines that are split, joined or reordered, **whichever came first.** A passage that was regrouped
from another takes the earlier dates that the other gets later. If its question is open, they wait for its first
answer, statement or copy. It keeps only each line's earliest dates, and answering again drops them even while the
patch that they came from is there. A passage that has a new line takes none.

### How terms are spelled
A term's words are divided at spaces, dashes and underscores, and where a capital directly follows a
lowercase letter. A line has the term if it has those words in order, in any case, even inside longer
words. Each join may be nothing, or any run of spaces, dashes and underscores. So `Blue Sky Labs` is in
`BLUESKY_LABS_URL`, and `AcmeCorp` is in `ACME_CORP_KEY`. **Counsel has to list other spellings too,**
since these aren't found:
- Other joins, such as dots and slashes. To catch `acme.corp` or `acme/corp`, list it.
- A term that a person wrapped over two lines, in code or in a message's body. To catch that, list a part
  of it, such as `Acme`.
- Other punctuation or accents. `O'Brien` isn't in `O’Brien`, and nor is `Müller` in `Mueller`.
- A gap inside a word. `Acme` isn't in `mac menu`, and nor is `ACMECORP` in `acme_corp`, so list a
  name with its words divided.

File names and mail headers are searched as git restores them: unquoted, unfolded and decoded. A mail header
raises one question, which shows it whole, and is asked again when any of it changes. **It has to be in UTF-8
or ISO-8859-1,** in capitals or not, and a patch with one that's encoded in another character set is refused with
400.

## Known limits
**These can release too much.**
1. One engineer's answer replaces another's with no warning, even if the first named a client. No list shows the first.
2. A copied answer can go on clearing a patch after its lines are called a client's. It stays when a join
   withdraws the answer that it came from. A correction misses it if one revision regrouped the same passage in
   two ways, such as `[a b] [c]` and `[a] [b c]`, or if the build that made it didn't yet record its copies.
3. Lines that are answered as a client's are cleared by joining them, if their patch already has the joined
   passage under another answer.
4. A client's passage with one more line is new text. It can be answered as someone's own, with no hint of the overlap.
5. An older patch's dates can stop holding its text in a later patch, with no warning. That happens if:
   - The older patch is withdrawn before the question is first answered.
   - It's withdrawn or redated, and the same answer is sent again, or a statement is withdrawn and made again.
   - It's redated to before the contract, or is given such dates by a slip, put right and later withdrawn.
   - It ends after the later patch does, and so isn't the earliest.
6. A line that a statement set apart gets the general answer if it leaves its patch and comes back as a passage
   that has that answer. One revision can do it too, by dropping that passage and leaving just the line in another file.
7. Nobody is asked who wrote code that's quoted in a commit message, unless it looks like a diff. If a patch has
   a passage, nobody is asked about a file that it copies (`git format-patch -C -C`), or deletes without
   showing a line (an empty file, or `git format-patch -D`).
8. A term isn't found in other spellings, such as `project.falcon`, `Project%20Falcon` or `M\u00fcller`, or if a
   comment wraps it over two lines.
9. Removing a term clears a line that's answered as `confidential`, if it was once `harmless` under the terms that remain.
10. `Weiß` and `Weiss` are one name, so listing one replaces the other's contracts with no warning.

**These ask, hold or refuse too much.**

11. Text that only moved is asked about again if it shares a line, such as `}`, with a passage that's answered
    differently or gains a line in the same revision. So is a join, if a patch with earlier dates has one of its
    passages, even when no contract is involved.
12. A correction or a withdrawal can withdraw unrelated answers: those about passages that were regrouped in the
    same revision and share a line such as `}`, and those that began as copies but have since been given separately.
13. A patch that only changes a mode or adds a blank line is asked about again when any of its other text changes,
    as after `git commit --amend`.
14. Text that's older than a permission's period needs one period that spans both its dates and its patch's, or one
    of the other two forms. A second letter for the older dates doesn't help, and the report doesn't give those dates.
15. A good patch is refused if its commit message has a line that starts with `@@`, or reads like
    `Binary files a and b differ`. So is a series with a line that starts with `+` in a message after the first.

**These are the rest.**

16. The advice for a rewrite can be wrong. A rewrite that drops a passage or has new dates can make another patch
    the earliest that has it, and so change what holds the rest.
17. Once an engineer is dismissed, no list puts a name to the id that their answers and statements show as `by`.
18. Anyone who can reach the server may sign up, and one account's quotas can exceed its memory.

## Data from earlier builds
Data that an earlier build stored still opens, and its questions keep their ids. It isn't repaired:
- Earlier builds didn't record that a disagreement opened a question, so a copy can still close one that they opened.
- They recorded a regrouping only if it copied an answer, and the first builds recorded none (see limit 2).
  A patch that they stored passes its dates on when it's next submitted.
- If one stored a single answer for both a rename and the removal of lines that spell it out, the rename keeps it.
  Withdraw it if it was given for the removal.
- If one stored a mail header in a character set that's now refused, it's read as ISO-8859-1, so only its ASCII
  can be trusted.

Keeping those ids also affects new patches:
- Two patches that add and remove no text share a `change` answer if they have just the same lines in another order.
- Two patches that only rename share an answer only if their other text, such as the commit message, is the
  same too. A revision with the same renames keeps its answer.
- Two one-line mail headers in ISO-8859-1 that differ only in accented letters may share an answer. A revision
  from one to the other withdraws it.

## What's proved, and what's only tested
A rule that's proved holds for every input, and one that's only tested has been tried on examples and generated
cases. `stet prove` checks the proofs, and `stet test --scripts` runs the tests.

The proofs take the store's word for its rows, and say nothing of a request that panics. A question's
id is a hash, and we assume that no two questions share one.

**The proofs about regrouping cover one revision at a time, and take lines with the same text, such as `}`, for
the same line.** So these rules are not proved in full, and the known limits have a case that breaks each:
- A client's work is never cleared without permission. That's proved of the answers that are stored now. But
  when a join withdraws an answer, its copies stay, even if the lines are then answered as a client's (limit 2).
- Text that only moved keeps its answer. It may lose it by sharing a line with a passage that's answered
  differently (limit 11).

| Job | Proved | Only tested |
|-|-|-|
| Reading a diff | If a patch is accepted, each of its lines is read whole, apart from its mark or a hunk's ranges. Each hunk has just the lines that its header counts, and no `+` line in it passes for another kind | Reading those counts and the files' names, and that a good patch is accepted |
| Passages | Each added line that isn't blank raises both questions about its whole passage. Every patch raises a question about who wrote it. One that removes a line, or in which a rename is found, isn't releasable until its `change` is answered with authors. Deleting an empty file removes no line, so this doesn't cover it | Finding renames, what the `change` question shows, when it's asked again and which patches share it, noticing a change in another diff format, and that ids stay the same from one build to the next |
| Terms | A line has a term if it contains it exactly as it's listed, or has the term's letters with no gap except between its words. No patch is releasable until each such line is answered as harmless, by itself or as part of a mail header that shows all of its terms. The same goes for each mail header and file name that has a term once it's restored | Folding case, dividing a term into its words, and telling letters from gaps. Finding and restoring those headers and names, and that a mail header is asked about again when it changes |
| Loading | Clearing works from all of the matter's patches, terms, consultants, permissions and answers, just as they're stored | That the routes store what they're sent, and refuse a missing or circular dependency |
| Clearing | A patch is cleared if, and only if, three things hold. All that it depends on is cleared before it. None of its questions is open, `unknown` or `confidential`. And it has each permission that its answers need, on its own dates, those of the earliest patch that has each passage, and the `written` and earliest dates that are stored with each answer | Treating two spellings of a name as one party, and that the right dates are stored |
| Permissions for a period | One counts if, and only if, the patch lies within it, the material isn't copied, and the party has no say on checked dates that begin before it. Recording one never lifts a hold on a patch that runs outside it, or a hold for another party. Copied material is cleared only under one of the other two forms | Recording, listing and revoking one, and the refusals |
| The report | It lists just the cleared patches as releasable, in order and with their stored versions. Every other patch is held, with its number of open questions, the parties that it needs (up to 100), whether it needs a rewrite, and the patches that it waits for | The line and the reason that are given for each hold, and that the route sends this report |
| Revising | Regrouping keeps the answer to a question that's in both versions. It overwrites no answer, though one may gain `earliest` dates | That the route regroups on every revision, for both of a passage's questions and for a patch that only renames. Which `earliest` dates an answer gains. The step after regrouping, which withdraws a statement's general answer from a line that it set apart (see NOTES.md) |
| Moved lines | A new passage gets a copied answer only if each of its lines had that answer. It gets none if the new passages that are made only of regrouped lines have more copies of one of its lines than the regrouped ones had. It does get one if its lines only moved, none of them gained a copy, all the regrouped passages that had them agree, and its question isn't disputed. If it has an older answer that one of those contradicts, that's withdrawn. Answers that agree give the same parties a say | That correcting or withdrawing an answer withdraws its copies. Which passages are asked about when a further copy of a line is in one that has other new lines |
| Disputes | When regrouping withdraws an answer, it records the question as disputed. It never ends a dispute, or answers a disputed question | That a join of answers that disagree records one too, as does withdrawing a statement's general answer. That only an answer ends one |
| Statements | A statement changes no answer that's already there. It answers a question only if it says the same for all of that question's lines. It never answers one about a term, or against an exception that covers one of the lines. Each answer that it disagrees with is found, unless it's in `keep` | Which lines an exception covers and a question has, and when two answers agree. That it answers all that it can, and reports no false disagreement. The refusals, the list, and that the route joins these steps |
| Withdrawing a statement | Each answer that a statement gives records that statement. A copy records just the statements behind the regrouped passages that share a line with it. Withdrawing a statement removes just the answers that record it | That the routes do so, and what's shown as `statement` |
| Earliest dates | Saving a line's dates never makes them later, and changes nothing else in any answer | That each withdrawal and revision saves its patch's dates, that they follow moved lines whichever came first, that they wait for an open question's answer, what's shown as `earliest`, and that answering again drops them |
| Listing questions | A list can't fail for lack of the dates that it shows with an answer | That a patch's list works after revisions and withdrawals, has just the questions that it raises, and shows each answer as the whole matter's list does. The order and the paging |
| Advice | Recording a permission for everything clears just the patches in its `unblocks`. So does a rewrite, if it leaves the patch's dependencies and open questions, and what holds other patches, as they were. No such remedy clears more than the first | `unblocks_once_answered`, and the order of ties |
| Access | A matter's patches, answers and counsel's records can be read only for someone on its team. Whatever the route, only counsel changes contracts, permissions, terms and the team, apart from those who join by invitation. Only engineers change patches, give answers and make statements. Nobody alters a statement, or undoes its withdrawal | Signing in, who sees a matter's name and team, and that no reply to an outsider depends on what a matter holds |

That a matter keeps one counsel and stays within its quotas is checked on every write, and isn't proved.

It's also only tested that acknowledged answers survive crashes, and that requests which race do no harm.
The scripts in slow/, which aren't in the gate, fill a matter with statements, and with regroupings of open passages.
