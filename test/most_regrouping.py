#!/usr/bin/env python3
"""Regroups the largest patches on the built server, as often as the quota allows."""
import random
import sys

sys.dont_write_bytecode = True
from harness import call, open_small_matter, running_server, state, submit


def check_most_regrouping():
    """Regroups the largest patches until the quota stops it, and corrects an answer that all of one's came from."""
    path = open_small_matter()
    own = {"type": "own_time", "authors": ["Ann"]}

    def answer(question, given):
        call("ed", "POST", path + "/patches/big/answers", {"answers": [{"question": question["id"], "answer": given}]})

    for turn in range(25):
        lines = [f"{turn}.{n}" for n in range(4998)]
        submit(path, "big", lines)
        origin, copying = call("ed", "GET", path + "/questions")["questions"]
        answer(origin, own)
        answer(copying, {"type": "original"})
        submit(path, "big", lines[::-1] if turn < 10 else [it for line in lines for it in (line, "")])
        assert call("ed", "GET", path + "/questions")["total"] == 0
    submit(path, "big", lines[::-1], status=[409])

    submit(path, "halves", [it for line in lines for it in (line, "")])
    submit(path, "big", lines)
    answer(origin, {"type": "unknown"})
    assert call("ed", "GET", path + "/questions")["total"] == 4998


def check_most_copies():
    """Withdraws a statement whose answers were copied as often as the quota of regrouping allows."""
    path = open_small_matter()
    lines = [f"{n}" for n in range(4998)]
    made = state(path, "big", submit(path, "big", lines)["version"], ["Ann"])
    for turn in range(25):
        random.Random(turn).shuffle(lines)
        submit(path, "big", [it for n in range(0, 4998, 2) for it in (lines[n], lines[n + 1], "")])
    assert call("ed", "GET", path + "/questions")["total"] == 0

    # Earlier dates for the first passage reach the last of its copies.
    submit(path, "early", [f"{n}" for n in range(4998)], to="2025-12-31")
    given = call("ed", "GET", path + "/questions?patch=big&answered=true")["questions"][0]["given"]
    assert given["earliest"]["to"] == "2025-12-31"
    call("ed", "DELETE", path + "/patches/early")

    call("cora", "DELETE", f"{path}/statements/{made['id']}")
    assert call("ed", "GET", path + "/questions")["total"] == 4998


def check_most_set_apart():
    """Splits the largest passage, each of whose lines is set apart in another."""
    path = open_small_matter()
    lines = [f"{n}" for n in range(3332)]
    version = submit(path, "big", lines + [""] + lines[::-1])["version"]
    ask = {"lines": {"from": 3337, "to": 10_000}, "origin": "ask", "copying": "ask"}
    assert state(path, "big", version, ["Ann"], **{"except": [ask]})["answered"] == 2
    submit(path, "big", [it for line in lines for it in (line, "")] + lines[::-1])
    assert call("ed", "GET", path + "/questions")["total"] == 2
    submit(path, "big", [it for line in lines for it in (line, "")] + lines[:1666] + [""] + lines[1666:])
    assert call("ed", "GET", path + "/questions")["total"] == 4


with running_server():
    check_most_regrouping()
    check_most_copies()
    check_most_set_apart()
