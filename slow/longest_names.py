#!/usr/bin/env python3
"""Runs the built server on the most text that it accepts: every run's pieces are its own, and each
label is as long as it may be. It takes over a minute, so it isn't in the gate. After `stet build`:

    DATA=$(mktemp -d) PROGRAM=tmp/main URL=http://127.0.0.1:8080 \\
      kit/bin/with-database slow/longest_names.py
"""
import sys
from pathlib import Path

sys.path.insert(0, str(Path(__file__).resolve().parents[1] / "test"))
from studio import MAX_PIECES, MAX_RUNS, add_run, ask, day, longest_label, ok, order
from studio import running_server


def add_run_with_stock_and_request(number):
    """Its returned box has one of each card's two, and a player waits for both. The other is on
    order, but will come too late."""
    label = longest_label(number)
    names = [longest_label(number * MAX_PIECES + piece) for piece in range(MAX_PIECES)]
    contents = [{"piece": name, "kind": "card", "design": label, "count": 2} for name in names]
    run = add_run(label, contents, sealed=1, backs=label)
    one_each, two_each = ([{"piece": name, "count": count} for name in names] for count in (1, 2))
    ok("POST", "/returns", {"run_id": run, "unusable": one_each})
    return run, ask(run, two_each), order(run, day(30), one_each), one_each


with running_server():
    for number in range(MAX_RUNS):
        run, request, ordered, one_each = add_run_with_stock_and_request(number)

    assert [entry["action"] for entry in ok("GET", "/queue")["items"]] == ["open"] * MAX_RUNS
    assert ok("GET", f"/requests/{request}/plan")["open"] == [{"run_id": run, "copies": 1}]
    ok("POST", f"/requests/{request}/open", {"run_id": run})
    assert len(ok("POST", f"/requests/{request}/fill")["picks"]) == 2 * MAX_PIECES

    ok("POST", "/spares", {"run_id": run, "order_id": ordered, "pieces": one_each})
    assert ok("GET", "/rebuildable")["items"] == [{"run_id": run, "games": 1}]
    assert len(ok("POST", "/rebuilds", {"run_id": run})["picks"]) == MAX_PIECES

    ok("POST", "/orders/1/cancel")
    assert len(ok("GET", "/runs/1/extras?copies=1")["items"]) == MAX_PIECES
