#!/usr/bin/env python3
"""Serves a player while Postgres has no statistics, as after a restore, and then while they're
older than the player's run. A query that's planned for one row may then be run for each of the
run's pieces, and its request runs out of time."""
import os
import subprocess

from studio import add_run, ask, day, ok, order, running_server

TABLES = """box content delivered lot need ordered print_run rebuild request reused sent spare_order
    written_off""".split()
NAMES = [f"piece {number}" for number in range(300)]
ONE_EACH, TWO_EACH = ([{"piece": name, "count": count} for name in NAMES] for count in (1, 2))


def sql(statement):
    subprocess.run(["psql", "-Xqc", statement, os.environ["DATABASE_URL"]], check=True)


def add_printing(name):
    contents = [{**piece, "kind": "card"} for piece in TWO_EACH]
    run = add_run(name, contents, sealed=1, backs=name)
    ok("POST", "/returns", {"run_id": run, "unusable": ONE_EACH})
    return run, ask(run, TWO_EACH)


def serve_and_rebuild(run, request):
    assert len(ok("GET", f"/runs/{run}/extras?copies=1")["items"]) == len(NAMES)
    assert ok("GET", f"/requests/{request}/plan")["open"] == [{"run_id": run, "copies": 1}]
    ok("POST", f"/requests/{request}/open", {"run_id": run})
    ok("POST", f"/requests/{request}/fill")
    ok("POST", "/spares", {"run_id": run, "pieces": TWO_EACH})
    ok("POST", "/write-offs", {"run_id": run, "pieces": ONE_EACH})
    assert {"run_id": run, "games": 1} in ok("GET", "/rebuildable")["items"]
    ok("POST", "/rebuilds", {"run_id": run})
    wait_for_order(run)


def wait_for_order(run):
    due = day(5)
    ordered, request = order(run, due, TWO_EACH), ask(run, TWO_EACH)
    ok("POST", "/spares", {"run_id": run, "order_id": ordered, "pieces": ONE_EACH})
    assert ok("GET", f"/requests/{request}/plan")["expected"] == due
    assert ok("GET", "/queue")["items"][-1]["expected"] == due
    assert ok("GET", f"/runs/{run}/extras?copies=1")["items"] == []
    ok("POST", "/spares", {"run_id": run, "order_id": ordered, "pieces": ONE_EACH})
    assert ok("GET", f"/orders/{ordered}")["order"]["status"] == "received"


with running_server():
    sql(";".join(f"alter table {table} set (autovacuum_enabled = false)" for table in TABLES))
    for number in range(11):
        older, _ = add_printing(f"older {number}")
        order(older, day(5), TWO_EACH)
        for _ in range(40):
            ok("POST", "/returns", {"run_id": older, "unusable": ONE_EACH[:1]})

    serve_and_rebuild(*add_printing("with no statistics"))
    sql(f"analyze {', '.join(TABLES)}")
    serve_and_rebuild(*add_printing("newer than the statistics"))
