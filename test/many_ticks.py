#!/usr/bin/env python3
"""Grants several requests at once in a large factory, on the built server's real threads."""
import random
import time
from concurrent.futures import ThreadPoolExecutor

from factory import REVIEWERS
from factory import add_washer, ask_for_washers, check_kept_figures, grant_what_fits
from factory import make_requests, narrow_washer, record_drawings
from serving import invited, seconds_for, server, signed_in, wait_for

TICKS = 50


def grant_together(reviewer, numbers):
    shown = reviewer.call("selections/preview", ticked=numbers)["proposals"]
    seen = [(row["exception"]["number"], row["fingerprint"]) for row in shown]
    outcomes = reviewer.call("selections/grant", seen=seen, note="W" * 1000)
    assert [outcome["number"] for outcome in outcomes] == numbers
    return [outcome["number"] for outcome in outcomes if not outcome.get("refusal")]


def grant_in_tens(reviewer, numbers):
    return sum((grant_together(reviewer, numbers[at:at + 10]) for at in range(0, len(numbers), 10)), [])


def race(worker, reviewers, sizes, gaps):
    """Reviewers who grant ten at a time race with those who grant one."""
    requests = make_requests(worker, sizes)
    ways = [grant_in_tens, grant_what_fits] * (REVIEWERS // 2)
    shares = [list(requests)[n:200:REVIEWERS] for n in range(REVIEWERS)]
    with ThreadPoolExecutor(REVIEWERS) as pool:
        results = list(pool.map(lambda way, reviewer, share: way(reviewer, share), ways, reviewers, shares))
    assert all(results), results
    granted = sorted(sum(results, []))
    assert [row["exception"]["number"] for row in worker.call("listings/board")["open"]] == granted
    check_kept_figures(worker, granted, requests, sizes, gaps)


def grant_the_most(engineer, worker, reviewer, sizes):
    """A washer is in 200 gaps and has 200 earlier drawings, so 50 requests' figures would overfill a call."""
    washer = add_washer(engineer, sizes)
    narrow_washer(engineer, washer)
    ticked = ask_for_washers(worker, washer, TICKS, quantity=1_000_000)

    one = seconds_for(reviewer, "exceptions/one", number=ticked[0])
    start = time.monotonic()
    assert grant_together(reviewer, ticked) == ticked
    together = time.monotonic() - start
    print(f"Confirming and granting {TICKS} took {together:.3f} s, and reading one {one:.3f} s.")
    assert together < 10 * TICKS * one
    for effect in reviewer.call("exceptions/one", number=ticked[-1])["effects_when_decided"]:
        assert [other for other in effect["others"] if other >= ticked[0]] == ticked[:-1]


def run():
    admin = wait_for(lambda: signed_in("admin"))
    engineer, worker = invited(admin, "eva", "engineer"), invited(admin, "pat", "production")
    reviewers = [invited(admin, f"reviewer{n}", "reviewer") for n in range(REVIEWERS)]
    sizes, gaps = record_drawings(engineer)
    race(worker, reviewers, sizes, gaps)
    grant_the_most(engineer, worker, reviewers[0], sizes)


random.seed(1)
with server():
    run()
