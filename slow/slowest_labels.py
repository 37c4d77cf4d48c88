#!/usr/bin/env python3
"""Enters as many runs as there may be, with the labels that take longest to compare. It takes
minutes, so it isn't in the gate. Run it as longest_names.py says.
"""
import sys
from pathlib import Path

sys.path.insert(0, str(Path(__file__).resolve().parents[1] / "test"))
from studio import MAX_PIECES, MAX_RUNS, call, ok, running_server


def name(number, piece):
    """Each note is three characters, and 12 bytes, once it's normalized."""
    return f"n{number} {piece}".ljust(100, "\N{MUSICAL SYMBOL EIGHTH NOTE}")


def run(number):
    names = [name(number, piece) for piece in range(MAX_PIECES)]
    contents = [{"piece": each, "kind": "card", "design": each, "count": 1} for each in names]
    return {"name": names[0], "card_backs": names[0], "contents": contents}


with running_server():
    for number in range(1, MAX_RUNS):
        ok("POST", "/runs", run(number))

    earlier = name(MAX_RUNS - 1, MAX_PIECES - 1)
    mistyped = run(MAX_RUNS)
    mistyped["contents"][-1]["piece"] = earlier.upper()
    status, refusal = call("POST", "/runs", mistyped)
    assert status == 409 and refusal["code"] == "looks_alike", (status, refusal)
    assert earlier in refusal["error"] and earlier.upper() in refusal["error"], refusal

    ok("POST", "/runs", run(MAX_RUNS))
    assert call("POST", "/runs", mistyped)[1]["code"] == "too_many_runs"
