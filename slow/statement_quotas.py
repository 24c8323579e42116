#!/usr/bin/env python3
"""Fills a matter to its quotas of answers and of statements, with the largest of each. It writes over 1 GB.

Run it in an empty folder, with the built server's path in PROGRAM and a free port in PORT.
"""
import pathlib
import sys

sys.dont_write_bytecode = True
sys.path.insert(0, str(pathlib.Path(__file__).resolve().parent.parent / "test"))
from harness import call, largest_wording, long_names, open_small_matter, running_server, state
from harness import submit, submit_most_questions

with running_server():
    path = open_small_matter()
    for turn in range(20):
        made = state(path, "big", submit_most_questions(path, turn), long_names, **largest_wording)
        assert made["answered"] == 9996
    version = submit_most_questions(path, 20)
    assert "200,000 answers" in state(path, "big", version, long_names, status=[409])["message"]
    call("cora", "DELETE", f"{path}/statements/{made['id']}")
    assert state(path, "big", version, long_names)["answered"] == 9996

    version = submit(path, "small", ["x"])["version"]
    for _ in range(2000 - 21):
        made = state(path, "small", version, long_names, **largest_wording)
    assert "2,000 statements" in state(path, "small", version, long_names, status=[409])["message"]
    call("cora", "DELETE", f"{path}/statements/{made['id']}")
    assert len(call("cora", "GET", path + "/statements?patch=big")["statements"]) == 21
    assert len(call("cora", "GET", path + "/statements")["statements"]) == 2000
