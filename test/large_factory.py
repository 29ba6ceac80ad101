#!/usr/bin/env python3
"""Fills the built server with a large factory, and has its people race on real threads.

The sums are checked against Python's integers, in micrometers.
"""
import random
from concurrent.futures import ThreadPoolExecutor

from factory import GAPS, NARROWED, REQUESTS, REVIEWERS
from factory import add_washer, ask_for_washers, change_part, check_kept_figures, grant, grant_what_fits
from factory import make_requests, narrow, narrow_washer, record_drawings, worst_case
from serving import Refused, invited, seconds_for, server, signed_in, wait_for

CHANGES, PIECES = 20_000, 5_000


def rename_often(engineer, number, times):
    part = dict(number=number, name="Name 0", feature="Length", smallest=1, largest=2)
    part_id = engineer.call("parts/add", part=part)
    for n in range(1, times):
        part = change_part(engineer, part_id, part, name=f"Name {n}")
    return part_id


def make_long_history(engineer):
    """Changes that are made at once each get a revision, in the order that they were made."""
    workers = 10
    times = CHANGES // workers
    with ThreadPoolExecutor(workers) as pool:
        ids = list(pool.map(lambda n: rename_often(engineer, f"R-{n}", times), range(workers)))
    assert engineer.call("changes/search", query={})["page"]["total"] == CHANGES
    for part_id in ids:
        own = engineer.call("changes/search", of=part_id, query=dict(page_size=1000))["page"]
        names = [row["differences"][0]["after"][0] for row in own["rows"]]
        assert own["total"] == times and names == [f"Name {times - n}" for n in range(1, 1001)]


def take_until_refused(worker, number, fate):
    taken = 0
    while True:
        try:
            worker.call("counts/record", number=number, fate=fate, count=1, note="W" * 1000)
            taken += 1
        except Refused as refusal:
            assert str(refusal).endswith("has 0 pieces left."), refusal
            return taken


def use_up_a_batch(engineer, worker, reviewer):
    """Ten threads take pieces one at a time, and between them get just those that were granted."""
    part_id = engineer.call("parts/add", part=dict(number="N", name="Nut", feature="Height", smallest=1, largest=2))
    request = dict(part_id=part_id, measured=3, batch="N-1", quantity=1_000_000, reason="Worn die")
    number = worker.call("requests/add", request=request)
    grant(reviewer, number, pieces=PIECES)
    with ThreadPoolExecutor(10) as pool:
        taken = list(pool.map(lambda fate: take_until_refused(worker, number, fate), ["used", "scrapped"] * 5))
    stock = worker.call("exceptions/one", number=number)["stock"]
    assert (stock["used"], stock["scrapped"]) == (sum(taken[::2]), sum(taken[1::2])) and sum(taken) == PIECES
    assert worker.call("counts/entries", number=number, query={})["total"] == PIECES
    return number


def time_queries(engineer, worker, reader, reviewer, washer, number, used_up):
    """A screen's work may grow with the gaps and with the register, but not with one times the other."""
    gap_id = reader.call("parts/one", id=washer)["gaps"][0]["id"]
    links = reader.call("gaps/one", id=gap_id)["gap"]["chain"]
    reading_all = seconds_for(reader, "gaps/list") + seconds_for(reader, "listings/search", query=dict(search="w"))
    seconds = {
        export: seconds_for(client, export, **arguments)
        for client, export, arguments in [
            (reader, "listings/board", {}),
            (reader, "exceptions/one", dict(number=number)),
            (reader, "counts/entries", dict(number=used_up, query=dict(page=100))),
            (reader, "counts/marks", {}),
            (reader, "parts/list", {}),
            (reader, "parts/one", dict(id=washer)),
            (reader, "gaps/one", dict(id=gap_id)),
            (engineer, "gaps/preview", dict(chain=links)),
            (worker, "requests/preview", dict(part_id=washer, measured=3)),
            (reviewer, "selections/preview", dict(ticked=[number])),
            (reader, "changes/search", dict(query=dict(page=1000))),
        ]
    }
    print(f"Reading every gap and request took {reading_all:.3f} s.", seconds)
    assert not [export for export in seconds if seconds[export] > 25 * reading_all]

    searching = seconds_for(reader, "changes/search", query=dict(search="washer"))
    print(f"Searching the whole history took {searching:.3f} s.")
    assert searching < 50 * reading_all


def run():
    admin = wait_for(lambda: signed_in("admin"))
    engineer, worker = invited(admin, "eva", "engineer"), invited(admin, "pat", "production")
    make_long_history(engineer)
    reviewers = [invited(admin, f"reviewer{n}", "reviewer") for n in range(REVIEWERS)]
    used_up = use_up_a_batch(engineer, worker, reviewers[0])
    sizes, gaps = record_drawings(engineer)
    requests = make_requests(worker, sizes)
    shares = [list(requests)[n:300:REVIEWERS] for n in range(REVIEWERS)]
    in_gaps = sorted({part for chain, _, _ in gaps.values() for _, part in chain})
    with ThreadPoolExecutor(REVIEWERS + 1) as pool:
        narrowing = pool.submit(narrow, engineer, in_gaps[:NARROWED])
        granted = sum(pool.map(grant_what_fits, reviewers, shares), [])
        narrowing.result()
    assert len(admin.call("listings/board")["earlier"]) == NARROWED
    assert 20 < len(granted) < 300, len(granted)
    check_kept_figures(admin, granted, requests, sizes, gaps)

    for number in granted:
        part, size = requests[number]
        sizes[part].append(size)
    listed = admin.call("gaps/list")
    assert len(listed) == GAPS
    for gap in listed:
        chain, least, most = gaps[gap["id"]]
        low, high = worst_case(chain, sizes)
        assert least <= low and high <= most, gap
        assert gap["worst"] == dict(low=low / 1000, high=high / 1000), gap

    washer = add_washer(engineer, sizes)
    newest = ask_for_washers(worker, washer, REQUESTS, quantity=1)[-1]
    time_queries(engineer, worker, admin, reviewers[0], washer, newest, used_up)

    # A decision sends back the figures of all the washer's gaps, and each counts every earlier drawing.
    narrow_washer(engineer, washer)
    grant(reviewers[0], newest)


random.seed(1)
with server():
    run()
