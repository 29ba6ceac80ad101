#!/usr/bin/env python3
"""Fills the built server with a large factory, and has its people race on real threads.

The sums are checked against Python's integers, in micrometers.
"""
import itertools
import random
import re
import time
from concurrent.futures import ThreadPoolExecutor

from serving import Refused, invited, server, signed_in, wait_for

PARTS, GAPS, REQUESTS, REVIEWERS = 400, 200, 1000, 4
CHANGES, NARROWED, PIECES = 20_000, 200, 5_000


def worst_case(chain, sizes):
    low = sum(min(sizes[part]) if sign == "adds" else -max(sizes[part]) for sign, part in chain)
    high = sum(max(sizes[part]) if sign == "adds" else -min(sizes[part]) for sign, part in chain)
    return low, high


def change_part(engineer, part_id, part, **values):
    return engineer.call("parts/update", id=part_id, change=dict(was=part, now=dict(part, **values)))


def rename_often(engineer, number, times):
    part = dict(number=number, name="Name 0", feature="Length", smallest=1, largest=2)
    part_id = engineer.call("parts/add", part=part)
    for n in range(1, times):
        part = change_part(engineer, part_id, part, name=f"Name {n}")
    return part_id


def make_long_history(engineer):
    """Changes that are made at once each get a revision, in the order that they were made."""
    workers = 10
    times = CHANGES // workers
    with ThreadPoolExecutor(workers) as pool:
        ids = list(pool.map(lambda n: rename_often(engineer, f"R-{n}", times), range(workers)))
    assert engineer.call("changes/search", query={})["page"]["total"] == CHANGES
    for part_id in ids:
        own = engineer.call("changes/search", of=part_id, query=dict(page_size=1000))["page"]
        names = [row["differences"][0]["after"][0] for row in own["rows"]]
        assert own["total"] == times and names == [f"Name {times - n}" for n in range(1, 1001)]


def record_drawings(engineer):
    """The parts are near the largest size, and every tenth chain is the longest that's allowed."""
    sizes, gaps = {}, {}
    for n in range(PARTS):
        low = random.randint(9_990_000, 9_999_000)
        part = dict(number=f"P-{n}", name="Part", feature="Length", smallest=low / 1000, largest=(low + 200) / 1000)
        sizes[engineer.call("parts/add", part=part)] = [low, low + 200]

    for n in range(GAPS):
        parts = random.choices(list(sizes), k=8 if n % 10 else 50)
        chain = [(["adds", "subtracts"][i % 2], part) for i, part in enumerate(parts)]
        low, high = worst_case(chain, sizes)
        least, most = low - 600, high + 600
        links = [dict(id=i, sign=sign, part_id=part) for i, (sign, part) in enumerate(chain)]
        gap = dict(name=f"Gap {n}", purpose="", limits=dict(least=least / 1000, most=most / 1000), chain=links)
        gaps[engineer.call("gaps/add", gap=gap)] = (chain, least, most)
    return sizes, gaps


def make_requests(worker, sizes):
    requests = {}
    for n in range(REQUESTS):
        part, miss = random.choice(list(sizes)), random.randint(1, 400)
        size = random.choice([sizes[part][0] - miss, sizes[part][1] + miss])
        request = dict(part_id=part, measured=size / 1000, batch=f"L-{n}", quantity=1, reason="Worn die")
        requests[worker.call("requests/add", request=request)] = (part, size)
    return requests


def grant_what_fits(reviewer, numbers):
    granted = []
    for number in numbers:
        case = reviewer.call("exceptions/one", number=number)["case"]
        try:
            reviewer.call("reviews/grant", seen=case, note="")
            granted.append(number)
        except Refused as refusal:
            assert re.search("its limit|figures have changed", str(refusal)), refusal
    return granted


def narrow(engineer, part_ids):
    """The older pieces still count, so this changes no worst case, whenever it comes."""
    for part_id in part_ids:
        part = engineer.call("parts/one", id=part_id)["part"]
        change_part(engineer, part_id, part, smallest=part["largest"])


def check_kept_figures(reader, granted, requests, drawn, gaps):
    """Each grant kept true figures, and of any two in one gap, just the later counted the other."""
    counted = {gap_id: {} for gap_id in gaps}
    for number in granted:
        effects = reader.call("exceptions/one", number=number)["effects_when_decided"]
        part, _ = requests[number]
        affected = [gap_id for gap_id, (chain, _, _) in gaps.items() if part in [link for _, link in chain]]
        assert sorted(effect["gap_id"] for effect in effects) == sorted(affected), number
        for effect in effects:
            chain, _, _ = gaps[effect["gap_id"]]
            sizes = {link: list(drawn[link]) for _, link in chain}
            for other in effect["others"] + [number]:
                other_part, size = requests[other]
                sizes[other_part].append(size)
            low, high = worst_case(chain, sizes)
            assert effect["with_it"] == dict(low=low / 1000, high=high / 1000), effect
            counted[effect["gap_id"]][number] = effect["others"]

    for others in counted.values():
        for one, other in itertools.combinations(others, 2):
            assert (one in others[other]) != (other in others[one]), (one, other)


def seconds_for(client, export, **arguments):
    """The best of three tries, since other tests share the machine."""
    times = []
    for _ in range(3):
        start = time.monotonic()
        client.call(export, **arguments)
        times.append(time.monotonic() - start)
    return min(times)


def take_until_refused(worker, number, fate):
    taken = 0
    while True:
        try:
            worker.call("counts/record", number=number, fate=fate, count=1, note="W" * 1000)
            taken += 1
        except Refused as refusal:
            assert str(refusal).endswith("has 0 pieces left."), refusal
            return taken


def use_up_a_batch(engineer, worker, reviewer):
    """Ten threads take pieces one at a time, and between them get just those that were granted."""
    part_id = engineer.call("parts/add", part=dict(number="N", name="Nut", feature="Height", smallest=1, largest=2))
    request = dict(part_id=part_id, measured=3, batch="N-1", quantity=1_000_000, reason="Worn die")
    number = worker.call("requests/add", request=request)
    reviewer.call("reviews/grant", seen=reviewer.call("exceptions/one", number=number)["case"], note="", pieces=PIECES)
    with ThreadPoolExecutor(10) as pool:
        taken = list(pool.map(lambda fate: take_until_refused(worker, number, fate), ["used", "scrapped"] * 5))
    stock = worker.call("exceptions/one", number=number)["stock"]
    assert (stock["used"], stock["scrapped"]) == (sum(taken[::2]), sum(taken[1::2])) and sum(taken) == PIECES
    assert worker.call("counts/entries", number=number, query={})["total"] == PIECES
    return number


def check_backlog(engineer, worker, reader, reviewer, sizes, used_up):
    """A washer is in 200 more gaps, and has a long queue of requests, each at its own size."""
    washer = engineer.call("parts/add", part=dict(number="W", name="Washer", feature="Height", smallest=1, largest=2))
    for n in range(GAPS):
        parts = [washer] + random.choices(list(sizes), k=8)
        links = [dict(id=i, sign=["adds", "subtracts"][i % 2], part_id=part) for i, part in enumerate(parts)]
        gap = dict(name=f"Washer {n}", purpose="", limits=dict(least=-100), chain=links)
        gap_id = engineer.call("gaps/add", gap=gap)
    for n in range(REQUESTS):
        request = dict(part_id=washer, measured=(2001 + n) / 1000, batch="W-1", quantity=1, reason="Worn die")
        number = worker.call("requests/add", request=request)

    # A screen's work may grow with the gaps and with the register, but not with one times the other.
    reading_all = seconds_for(reader, "gaps/list") + seconds_for(reader, "listings/search", query=dict(search="w"))
    seconds = {
        export: seconds_for(client, export, **arguments)
        for client, export, arguments in [
            (reader, "listings/board", {}),
            (reader, "exceptions/one", dict(number=number)),
            (reader, "counts/entries", dict(number=used_up, query=dict(page=100))),
            (reader, "counts/marks", {}),
            (reader, "parts/list", {}),
            (reader, "parts/one", dict(id=washer)),
            (reader, "gaps/one", dict(id=gap_id)),
            (engineer, "gaps/preview", dict(chain=links)),
            (worker, "requests/preview", dict(part_id=washer, measured=3)),
            (reviewer, "selections/preview", dict(ticked=[number])),
            (reader, "changes/search", dict(query=dict(page=1000))),
        ]
    }
    print(f"Reading every gap and request took {reading_all:.3f} s.", seconds)
    assert not [export for export in seconds if seconds[export] > 25 * reading_all]

    searching = seconds_for(reader, "changes/search", query=dict(search="washer"))
    print(f"Searching the whole history took {searching:.3f} s.")
    assert searching < 50 * reading_all

    # A decision sends back the figures of all those gaps, and each counts every earlier drawing.
    part = engineer.call("parts/one", id=washer)["part"]
    for n in range(NARROWED):
        part = change_part(engineer, washer, part, smallest=(1001 + n) / 1000)
    reviewer.call("reviews/grant", seen=reviewer.call("exceptions/one", number=number)["case"], note="")


def run():
    admin = wait_for(lambda: signed_in("admin"))
    engineer, worker = invited(admin, "eva", "engineer"), invited(admin, "pat", "production")
    make_long_history(engineer)
    reviewers = [invited(admin, f"reviewer{n}", "reviewer") for n in range(REVIEWERS)]
    used_up = use_up_a_batch(engineer, worker, reviewers[0])
    sizes, gaps = record_drawings(engineer)
    requests = make_requests(worker, sizes)
    shares = [list(requests)[n:300:REVIEWERS] for n in range(REVIEWERS)]
    in_gaps = sorted({part for chain, _, _ in gaps.values() for _, part in chain})
    with ThreadPoolExecutor(REVIEWERS + 1) as pool:
        narrowing = pool.submit(narrow, engineer, in_gaps[:NARROWED])
        granted = sum(pool.map(grant_what_fits, reviewers, shares), [])
        narrowing.result()
    assert len(admin.call("listings/board")["earlier"]) == NARROWED
    assert 20 < len(granted) < 300, len(granted)
    check_kept_figures(admin, granted, requests, sizes, gaps)

    for number in granted:
        part, size = requests[number]
        sizes[part].append(size)
    listed = admin.call("gaps/list")
    assert len(listed) == GAPS
    for gap in listed:
        chain, least, most = gaps[gap["id"]]
        low, high = worst_case(chain, sizes)
        assert least <= low and high <= most, gap
        assert gap["worst"] == dict(low=low / 1000, high=high / 1000), gap

    check_backlog(engineer, worker, admin, reviewers[0], sizes, used_up)


if __name__ == "__main__":
    random.seed(1)
    with server():
        run()
