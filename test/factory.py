"""What the scripts share for filling a factory and checking it. Sizes are in micrometers, except in calls."""
import itertools
import random
import re

from serving import Refused

PARTS, GAPS, REQUESTS, REVIEWERS, NARROWED = 400, 200, 1000, 4, 200


def worst_case(chain, sizes):
    low = sum(min(sizes[part]) if sign == "adds" else -max(sizes[part]) for sign, part in chain)
    high = sum(max(sizes[part]) if sign == "adds" else -min(sizes[part]) for sign, part in chain)
    return low, high


def change_part(engineer, part_id, part, **values):
    return engineer.call("parts/update", id=part_id, change=dict(was=part, now=dict(part, **values)))


def narrow(engineer, part_ids):
    """Leaves each part just its largest size. The older pieces still count, so no worst case changes."""
    for part_id in part_ids:
        part = engineer.call("parts/one", id=part_id)["part"]
        change_part(engineer, part_id, part, smallest=part["largest"])


def record_drawings(engineer):
    """The parts are near the largest size, and every tenth chain is the longest that's allowed."""
    sizes, gaps = {}, {}
    for n in range(PARTS):
        low = random.randint(9_990_000, 9_999_000)
        part = dict(number=f"P-{n}", name="Part", feature="Length", smallest=low / 1000, largest=(low + 200) / 1000)
        sizes[engineer.call("parts/add", part=part)] = [low, low + 200]

    for n in range(GAPS):
        parts = random.choices(list(sizes), k=8 if n % 10 else 50)
        chain = [(["adds", "subtracts"][i % 2], part) for i, part in enumerate(parts)]
        low, high = worst_case(chain, sizes)
        least, most = low - 600, high + 600
        links = [dict(id=i, sign=sign, part_id=part) for i, (sign, part) in enumerate(chain)]
        gap = dict(name=f"Gap {n}", purpose="", limits=dict(least=least / 1000, most=most / 1000), chain=links)
        gaps[engineer.call("gaps/add", gap=gap)] = (chain, least, most)
    return sizes, gaps


def make_requests(worker, sizes):
    requests = {}
    for n in range(REQUESTS):
        part, miss = random.choice(list(sizes)), random.randint(1, 400)
        size = random.choice([sizes[part][0] - miss, sizes[part][1] + miss])
        request = dict(part_id=part, measured=size / 1000, batch=f"L-{n}", quantity=1, reason="Worn die")
        requests[worker.call("requests/add", request=request)] = (part, size)
    return requests


def add_washer(engineer, sizes):
    """The washer is in 200 new gaps, which have room for all of its requests."""
    washer = engineer.call("parts/add", part=dict(number="W", name="Washer", feature="Height", smallest=1, largest=2))
    for n in range(GAPS):
        parts = [washer] + random.choices(list(sizes), k=8)
        links = [dict(id=i, sign=["adds", "subtracts"][i % 2], part_id=part) for i, part in enumerate(parts)]
        engineer.call("gaps/add", gap=dict(name=f"Washer {n}", purpose="", limits=dict(least=-100), chain=links))
    return washer


def narrow_washer(engineer, washer):
    """Gives it 200 earlier drawings."""
    part = engineer.call("parts/one", id=washer)["part"]
    for n in range(NARROWED):
        part = change_part(engineer, washer, part, smallest=(1001 + n) / 1000)


def ask_for_washers(worker, washer, count, quantity):
    """Each request is at its own size."""
    request = dict(part_id=washer, batch="W-1", quantity=quantity, reason="Worn die")
    return [worker.call("requests/add", request=dict(request, measured=(2001 + n) / 1000)) for n in range(count)]


def grant(reviewer, number, **terms):
    reviewer.call("reviews/grant", seen=reviewer.call("exceptions/one", number=number)["case"], note="", **terms)


def grant_what_fits(reviewer, numbers):
    granted = []
    for number in numbers:
        try:
            grant(reviewer, number)
            granted.append(number)
        except Refused as refusal:
            assert re.search("its limit|figures have changed", str(refusal)), refusal
    return granted


def check_kept_figures(reader, granted, requests, drawn, gaps):
    """Each grant kept true figures, and of any two in one gap, just the later counted the other."""
    counted = {gap_id: {} for gap_id in gaps}
    for number in granted:
        effects = reader.call("exceptions/one", number=number)["effects_when_decided"]
        part, _ = requests[number]
        affected = [gap_id for gap_id, (chain, _, _) in gaps.items() if part in [link for _, link in chain]]
        assert sorted(effect["gap_id"] for effect in effects) == sorted(affected), number
        for effect in effects:
            chain, _, _ = gaps[effect["gap_id"]]
            sizes = {link: list(drawn[link]) for _, link in chain}
            for other in effect["others"] + [number]:
                other_part, size = requests[other]
                sizes[other_part].append(size)
            low, high = worst_case(chain, sizes)
            assert effect["with_it"] == dict(low=low / 1000, high=high / 1000), effect
            counted[effect["gap_id"]][number] = effect["others"]

    for others in counted.values():
        for one, other in itertools.combinations(others, 2):
            assert (one in others[other]) != (other in others[one]), (one, other)
