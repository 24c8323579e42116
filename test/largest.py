#!/usr/bin/env python3
"""Fills one matter to its quotas on the built server, and checks the report before and after a kill."""
import sys

sys.dont_write_bytecode = True
from harness import call, largest_wording, long_names, open_small_matter, running_server, state, submit
from harness import submit_most_questions


def open_matter():
    """Returns the path of a matter with as many terms, consultants and contracts as it can have."""
    path = open_small_matter()
    contracts = [{"client": f"client {n}", "from": f"{1927 + n}-01-01", "to": f"{1927 + n}-12-31"} for n in range(100)]
    for n in range(500):
        call("cora", "POST", path + "/terms", {"term": f"secret {n} project"})
        call("cora", "PUT", f"{path}/consultants/author{n}", {"contracts": contracts})
    return path


def passages(name, count, width):
    """Returns one-line passages that each have a term, and so raise three questions."""
    spellings = ["secret_{}_project", "SECRET{}_PROJECT", "se_cret_{0}_project Secret-{0}Project"]
    calls = [f"{spellings[n % 3].format(n % 500)}({name}, {n})" for n in range(count)]
    return [line for text in calls for line in (text.ljust(width, "x"), "")]


def list_all(path, query):
    """Returns every page of a list of questions."""
    asked, total = [], 1
    while len(asked) < total:
        page = call("ed", "GET", f"{path}/questions?{query}&limit=1000&from={len(asked)}")
        asked, total = asked + page["questions"], page["total"]
    return asked


def answer_all(path, name):
    answers = {
        "origin": {"type": "own_time", "authors": [f"author{n}" for n in range(10)]},
        "copying": {"type": "original"},
        "term": {"type": "harmless"},
    }
    asked = list_all(path, f"patch={name}")
    total = len(asked)
    assert 3 * sum(it["kind"] == "term" for it in asked) == total
    given = [{"question": it["id"], "answer": answers[it["kind"]], "note": "n" * 1000} for it in asked]
    for at in range(0, total, 1000):
        progress = call("ed", "POST", f"{path}/patches/{name}/answers", {"answers": given[at:at + 1000]})
    assert progress["open_questions"] == 0


def check_kept_dates(path, name, total):
    """Reads all of a patch's answers, each of whose origins has kept dates that end in 2025."""
    listed = list_all(path, f"patch={name}&answered=true")
    assert len({it["id"] for it in listed}) == total
    for it in listed:
        assert it["given"].get("earliest", {}).get("to") == ("2025-12-31" if it["kind"] == "origin" else None)


def check_largest_patch(path):
    lines = passages("big", 4998, 100) + [""]
    submit(path, "big", lines + [""], status=[400])
    submit(path, "big", lines)
    answer_all(path, "big")

    # Every passage takes the dates of an earlier patch that's withdrawn.
    submit(path, "early", lines, to="2025-12-31")
    call("ed", "DELETE", path + "/patches/early")
    check_kept_dates(path, "big", 3 * 4998)

    # Joining the passages in pairs only moves text.
    submit(path, "big", [lines[n + k] for n in range(0, 9996, 4) for k in (0, 2, 1)])
    assert call("ed", "GET", path + "/questions")["total"] == 0
    given = call("ed", "GET", path + "/questions?patch=big&answered=true")["questions"][0]["given"]
    assert given["earliest"]["to"] == "2025-12-31"
    call("ed", "DELETE", path + "/patches/big")


def check_largest_changes(path):
    """Rewords and redates the patches that have the most removals and the most renames."""
    removals = "--- a/f\n+++ b/f\n@@ -1,9994 +0,0 @@\n" + "".join(f"-{n:050}\n" for n in range(9994))
    renames = [f"diff --git a/{n:015}.c b/{n:015}.h\n" for n in range(9999)]
    own = {"type": "own_time", "authors": [f"author{n}" for n in range(10)]}

    def put(text, day):
        body = {"text": text, "written": {"from": day, "to": day}, "depends_on": []}
        call("ed", "PUT", path + "/patches/big", body)

    for text in (removals + renames[0], "".join(renames)):
        put(text, "2026-08-01")
        [change] = call("ed", "GET", path + "/questions")["questions"]
        call("ed", "POST", path + "/patches/big/answers", {"answers": [{"question": change["id"], "answer": own}]})
        put(text, "2025-08-01")
        put("Subject: Tidy up\n" + text, "2026-08-01")
        [held] = call("ed", "GET", path + "/report")["held"]
        assert [it["party"] for it in held["needs_permission"]] == ["client 98", "client 99"]
        call("ed", "DELETE", path + "/patches/big")


def check_largest_statement():
    path = open_small_matter()
    call("cora", "PUT", path + "/consultants/Ann", {"contracts": []})
    version = submit_most_questions(path)
    made = state(path, "big", version, ["Ann"])
    assert (made["answered"], made["open_questions"]) == (9996, 0)
    assert [it["name"] for it in call("ed", "GET", path + "/report")["releasable"]] == ["big"]

    ids = state(path, "big", version, ["Bo"], status=[409], copying={"type": "unknown"})["questions"]
    assert len(ids) == 9996
    assert state(path, "big", version, ["Bo"], copying={"type": "unknown"}, keep=ids)["answered"] == 0

    call("cora", "DELETE", f"{path}/statements/{made['id']}")
    assert call("ed", "GET", path + "/questions")["total"] == 9996
    assert state(path, "big", version, long_names, **largest_wording)["answered"] == 9996
    assert call("cora", "GET", path + "/statements")["statements"][1]["keep"] == ids


def check_largest_headers(path):
    """Revises patches that are nearly all one subject, or all subjects, with a term across each fold."""
    def put(headers):
        text = headers + "\n--- a/f\n+++ b/f\n@@ -0,0 +1 @@\n+x\n"
        body = {"text": text, "written": {"from": "2026-08-01", "to": "2026-08-01"}, "depends_on": []}
        call("ed", "PUT", path + "/patches/big", body)
        return call("ed", "GET", path + "/questions")["total"] - 2

    for turn in "ab":
        folds = [f" =?utf-8?q?{n % 500}=20project=20caf=C3=A9{turn}=20secret=20?=\n" for n in range(9990)]
        assert put("Subject:" + "".join(folds)) == 1
        assert put("".join(f"Subject: {turn}{n:060} secret\n {n % 500} project\n" for n in range(4995))) == 4995
    call("ed", "DELETE", path + "/patches/big")


def fill(path):
    """Returns 500 patches' names and versions. Each depends on the hundred before it."""
    names = [f"p{999 - n}" for n in range(500)]
    versions = []
    for n, name in enumerate(names):
        versions.append(submit(path, name, passages(name, 48, 165) + [""], names[max(n - 100, 0):n])["version"])
        answer_all(path, name)
    submit(path, "extra", ["x"], status=[409])

    # Joining two passages and splitting them again looks for them in every other patch.
    lines = passages(names[-1], 48, 165) + [""]
    for revised in (lines[:1] + lines[2:], lines):
        submit(path, names[-1], revised, names[-101:-1])
    return names, versions


def check_most_periods(path, names):
    """Replaces a full matter's permissions with five periods from each client, of which the last is long enough."""
    def permit(client, day, **options):
        covers = {"written": {"from": "1900-01-01", "to": f"2026-12-{day}"}}
        call("cora", "POST", path + "/permissions", {"party": f"client {client}", "covers": covers}, **options)

    for permission in call("cora", "GET", path + "/permissions")["permissions"]:
        call("cora", "DELETE", f"{path}/permissions/{permission['id']}")
    for day in range(27, 32):
        for client in range(100):
            permit(client, day)
    permit(100, 31, status=[409])
    assert len(call("ed", "GET", path + "/permissions")["permissions"]) == 500
    assert [it["name"] for it in call("ed", "GET", path + "/report")["releasable"]] == names


with running_server() as server:
    check_largest_statement()
    matter = open_matter()
    check_largest_patch(matter)
    check_largest_changes(matter)
    check_largest_headers(matter)
    names, versions = fill(matter)
    assert len(call("ed", "GET", matter + "/report")["held"][0]["needs_permission"]) == 100

    # Every client but one gives permission.
    for n in range(499):
        call("cora", "POST", matter + "/permissions", {"party": f"client {n + 1}", "covers": {"versions": versions}})
    best = call("ed", "GET", matter + "/report")["advice"][0]
    assert best["remedy"] == {"permission": "client 0"} and best["unblocks"] == names
    call("cora", "POST", matter + "/permissions", {"party": "client 0", "covers": "everything"})
    for listing in ("patches", "consultants", "permissions", "terms", "questions?answered=true&limit=1000"):
        call("ed", "GET", f"{matter}/{listing}")

    server.kill()
    server.start()
    assert [it["name"] for it in call("ed", "GET", matter + "/report")["releasable"]] == names

    # Listing a patch that has kept dates reads all of the others.
    for to in ("2025-12-31", "2026-12-31"):
        submit(matter, names[0], passages(names[0], 48, 165) + [""], to=to)
    check_kept_dates(matter, names[0], 3 * 48)
    check_most_periods(matter, names)
