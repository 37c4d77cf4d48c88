#!/usr/bin/env python3
"""Runs the built server with 2,000 waiting requests and 100 open orders. Set PIECES, up to 1,000,
for the number of kinds that each request asks for."""
import os

from studio import MAX_PIECES, add_run, ask, day, ok, order, quickly, running_server

REQUESTS, ORDERS, PER_ORDER = 2_000, 100, 15
PIECES = int(os.environ.get("PIECES", 5))
NAMES = [f"piece {number:04}" for number in range(MAX_PIECES)]


def whole_queue():
    entries, after = [], ""
    while True:
        status, page = quickly("GET", f"/queue{after}")
        assert status == 200, page
        entries += page["items"]
        if not page.get("next"):
            return entries
        after = f"?after={page['next']}"


with running_server():
    contents = [{"piece": name, "kind": "card", "count": 1} for name in NAMES]
    runs = [add_run(f"printing {number}", contents, sealed=5) for number in range(4)]

    # One order is due each day, and they're entered from the last to the first.
    dues = [day(2 + number) for number in range(ORDERS)]
    for number, due in enumerate(reversed(dues)):
        order(runs[number % 4], due, [{"piece": name, "count": PER_ORDER} for name in NAMES])

    # The newer half of the requests have the earlier deadline.
    pieces = [{"piece": name, "count": 1} for name in NAMES[:PIECES]]
    later, sooner = (
        [ask(runs[number % 4], pieces, send_by=send_by) for number in range(REQUESTS // 2)]
        for send_by in (day(300), day(200))
    )

    promised = [("on_order", due) for due in dues for _ in range(PER_ORDER)]
    outlooks = promised + [("open", None)] * (REQUESTS - len(promised))
    queue = whole_queue()
    assert [entry["id"] for entry in queue] == sooner + later
    assert [(entry["action"], entry.get("expected")) for entry in queue] == outlooks

    last_promised, first_left = queue[len(promised) - 1], queue[len(promised)]
    for entry in queue[0], last_promised, first_left, queue[-1]:
        _, plan = quickly("GET", f"/requests/{entry['id']}/plan")
        assert (plan["action"], plan.get("expected")) == (entry["action"], entry.get("expected"))

    copy = {"run_id": runs[0]}
    assert quickly("POST", f"/requests/{last_promised['id']}/open", copy)[1]["code"] == "on_order"
    assert quickly("POST", f"/requests/{first_left['id']}/open", copy)[0] == 201
    assert len(ok("GET", "/orders?status=open")["items"]) == ORDERS
