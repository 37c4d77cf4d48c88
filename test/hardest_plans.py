#!/usr/bin/env python3
"""Runs the built server on the plans with the most to compare: a request for 1,000 kinds of piece,
and any three copies of 99 runs."""
import random

from studio import MAX_PIECES, MAX_RUNS, add_run, ask, quickly, running_server

NAMES = [f"piece {number:04}" for number in range(MAX_PIECES)]


def pieces(counts):
    return [{"piece": name, "count": count} for name, count in zip(NAMES, counts)]


def add_printing(name, counts, sealed):
    return add_run(name, [{**piece, "kind": "card"} for piece in pieces(counts)], sealed)


def to_open(request):
    _, plan = quickly("GET", f"/requests/{request}/plan")
    return {opening["run_id"]: opening["copies"] for opening in plan["open"]}


with running_server():
    # Any three copies make up 30 of each piece, and no two do. The fullest leave the least lacking.
    rng = random.Random(1)
    theirs = add_printing("sold out", [100] * MAX_PIECES, sealed=0)
    others = [
        add_printing(f"other {number}", [rng.randint(10, 13) for _ in NAMES], sealed=50)
        for number in range(MAX_RUNS - 4)
    ]
    fullest = [add_printing(f"full {number}", [14] * MAX_PIECES, sealed=1) for number in range(3)]

    request = ask(theirs, pieces([30] * MAX_PIECES))
    assert to_open(request) == {others[0]: 3}

    # Only its last piece rules out each choice of three.
    larger = ask(theirs, pieces([30] * (MAX_PIECES - 1) + [43]))
    assert sum(to_open(larger).values()) == 4
    assert to_open(request) == dict.fromkeys(fullest, 1)
    assert quickly("POST", f"/requests/{request}/open", {"run_id": others[-1]})[0] == 201
