#!/usr/bin/env python3
"""Fills a matter's quota of regroupings that copy no answer.

Run it in an empty folder, with the built server's path in PROGRAM and a free port in PORT.
"""
import pathlib
import random
import sys

sys.dont_write_bytecode = True
sys.path.insert(0, str(pathlib.Path(__file__).resolve().parent.parent / "test"))
from harness import call, open_small_matter, running_server, state, submit


def check_most_open_regrouping():
    """Regroups the largest patch until the quota stops it, with no answer to copy, and dates it all."""
    path = open_small_matter()
    lines = [f"{n}" for n in range(4998)]
    submit(path, "big", lines)
    for turn in range(51):
        random.Random(turn).shuffle(lines)
        pairs = [it for n in range(0, 4998, 2) for it in (lines[n], lines[n + 1], "")]
        if turn < 50:
            version = submit(path, "big", pairs)["version"]
    submit(path, "big", pairs, status=[409])

    submit(path, "early", [f"{n}" for n in range(4998)], to="2025-12-31")
    call("ed", "DELETE", path + "/patches/early")
    state(path, "big", version, ["Ann"])
    first = call("ed", "GET", path + "/questions?answered=true")["questions"][0]
    assert first["given"]["earliest"]["to"] == "2025-12-31"
    call("cora", "DELETE", f"{path}/answers/{first['id']}")


with running_server():
    check_most_open_regrouping()
