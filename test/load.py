#!/usr/bin/env python3
"""Runs the built server: many people at once, and then the largest game that it accepts."""
import os
from concurrent.futures import ThreadPoolExecutor

from studio import MAX_PER_COPY, MAX_PIECES, MAX_RUNS
from studio import add_run, ask, call, day, longest_label, ok, order
from studio import running_server, try_to_ask

RETURNS = int(os.environ.get("RETURNS", 50))


def packers_at_once():
    """Forty players each lack one of a box's ten coins, so exactly four copies are opened."""
    run = add_run("small", [{"piece": "coin", "kind": "component", "count": 10}], sealed=20)
    waiting = [ask(run, [{"piece": "coin", "count": 1}]) for _ in range(40)]

    def serve(request):
        for _ in range(10):
            status, reply = call("POST", f"/requests/{request}/open", {"run_id": run})
            assert status == 201 or reply.get("code") == "not_needed", (status, reply)
            status, reply = call("POST", f"/requests/{request}/fill")
            if status == 200:
                return
            assert reply.get("code") == "short", (status, reply)
        raise AssertionError(f"request {request} was never filled")

    with ThreadPoolExecutor(8) as packers:
        list(packers.map(serve, waiting))
    assert ok("GET", f"/runs/{run}")["run"]["sealed"] == 16
    assert ok("GET", "/boxes")["items"] == []


def managers_at_once():
    """Each types the backs differently, so one run is saved. It's deleted for the next round."""
    contents = [{"piece": "elf", "kind": "card", "count": 1}]

    def enter(backs):
        return call("POST", "/runs", {"name": backs, "card_backs": backs, "contents": contents})

    for _ in range(10):
        with ThreadPoolExecutor(4) as managers:
            replies = list(managers.map(enter, ["red", "Red", "RED", "red\u200b"]))
        assert [reply.get("code") for _, reply in replies].count("looks_alike") == 3, replies
        [saved] = ok("GET", "/runs")["items"]
        ok("DELETE", f"/runs/{saved['id']}")


def largest_game():
    """Only the last of the other runs has the player's last four cards, and just one of each."""
    names = [f"{number:04} ".ljust(100, "é") for number in range(MAX_PIECES)]

    def contents(count_of_last_four, design_of_last_four):
        cards = [{"piece": name, "kind": "card", "count": MAX_PER_COPY} for name in names]
        for card in cards[-4:]:
            card.update(count=count_of_last_four, design=design_of_last_four)
        return cards

    theirs = add_run("sold out", contents(4, "foil"), sealed=0)
    for number in range(MAX_RUNS - 3):
        add_run(f"plain {number}", contents(4, "plain"), sealed=1_000_000)
    scarce = add_run("scarce", contents(1, "foil"), sealed=9)
    extra_run = {"name": "one more", "card_backs": "blue", "contents": contents(1, "foil")}
    assert call("POST", "/runs", extra_run)[1]["code"] == "too_many_runs"
    assert call("POST", "/runs", {**extra_run, "card_backs": "Blue"})[1]["code"] == "too_many_runs"
    assert len(ok("GET", f"/runs/{theirs}")["contents"]) == MAX_PIECES

    whole_game = [{"piece": card["piece"], "count": card["count"]} for card in contents(4, "foil")]
    request = ask(theirs, whole_game)
    assert ok("GET", f"/requests/{request}/plan")["open"] == [{"run_id": scarce, "copies": 4}]
    due = day(5)
    ordered = order(theirs, due, whole_game)
    assert ok("GET", f"/requests/{request}/plan")["expected"] == due
    assert ok("GET", "/queue")["items"][0]["pieces"] == whole_game
    ok("POST", f"/orders/{ordered}/reschedule", {"due": day(30)})
    assert ok("GET", "/queue")["items"][0]["action"] == "open"

    # This refusal takes two plans, since the run is tried as the preferred one too.
    _, refusal = call("POST", f"/requests/{request}/open", {"run_id": scarce - 1})
    assert refusal["code"] == "wrong_run", refusal
    for _ in range(4):
        ok("POST", f"/requests/{request}/open", {"run_id": scarce})

    # The fill takes the last of this card from each box, so the database has to check them all.
    all_but_one = [{"piece": names[0], "count": MAX_PER_COPY - 1}]
    for _ in range(RETURNS):
        ok("POST", "/returns", {"run_id": theirs, "unusable": all_but_one})
    ok("POST", "/spares", {"run_id": theirs, "order_id": ordered, "pieces": whole_game})
    assert ok("GET", f"/orders/{ordered}")["order"]["status"] == "received"
    ok("POST", "/write-offs", {"run_id": theirs, "pieces": whole_game})
    picks = ok("POST", f"/requests/{request}/fill")["picks"]
    assert sum(pick["count"] for pick in picks) == sum(piece["count"] for piece in whole_game)
    assert len({pick["box_id"] for pick in picks}) == RETURNS + 1

    assert {"run_id": theirs, "games": 3} in ok("GET", "/rebuildable")["items"]
    assert len(ok("POST", "/rebuilds", {"run_id": theirs})["picks"]) >= 1
    assert ok("GET", f"/runs/{theirs}/extras?copies=1000000")["items"][0]["piece"] == names[0]
    assert ok("GET", "/boxes")["items"]

    # The plain runs tie, and "scarce" holds too few. Once a foil copy is sold, support has to ask.
    for run in range(theirs + 1, scarce + 1):
        ok("POST", f"/runs/{run}/copies", {"event": "sold", "count": 1})
    assert try_to_ask(whole_game)[1]["run_id"] == scarce - 1
    ok("POST", f"/runs/{theirs}/copies", {"event": "sold", "count": 1})
    assert try_to_ask(whole_game)[1]["code"] == "run_needed"


def longest_bodies():
    """The run is deleted again, to leave room for the largest game's."""
    labels = [longest_label(number) for number in range(MAX_PIECES)]
    pieces = [{"piece": label, "count": MAX_PER_COPY} for label in labels]
    contents = [{**piece, "kind": "component", "design": labels[0]} for piece in pieces]
    run = add_run(labels[0], contents, sealed=0, backs=labels[0])
    ok("POST", "/spares", {"run_id": run, "pieces": pieces})
    ok("POST", "/write-offs", {"run_id": run, "pieces": pieces})
    ok("DELETE", f"/runs/{run}")


with running_server():
    longest_bodies()
    managers_at_once()
    packers_at_once()
    largest_game()
