#!/usr/bin/env python3
"""Starts the built server on data that was saved before pieces were counted.

That release loaded the sample and took three requests for driver arms. EX-1 is open for 5,000,000
pieces, EX-2 is closed, and EX-3 is waiting for 2,000,000. It then deleted the gap "Shaft to
bushing", and added a cap that's in no gap.
"""
import os
import tarfile

from factory import grant, narrow
from serving import Refused, server, signed_in, wait_for


def stock(client, number):
    return client.call("exceptions/one", number=number).get("stock")


def left(client, number):
    counts = stock(client, number)
    return counts["granted"] - counts["used"] - counts["scrapped"]


def check_counts(pat, rae):
    assert left(pat, 1) == 5_000_000 and stock(pat, 1).get("use_by") is None
    pat.call("counts/record", number=1, fate="used", count=1, note="")
    assert left(pat, 1) == 4_999_999
    assert stock(pat, 2) is None
    assert not [event for event in pat.call("exceptions/one", number=2)["history"] if event.get("particulars")]

    grant(rae, 3)
    rae.call("reviews/move_use_by", number=1, use_by="2999-01-01T00:00:00Z", reason="They may rust.")
    rae.call("reviews/close", number=1, seen=4_999_999, note="Returned.")


def check_limit(pat):
    request = dict(pat.call("exceptions/one", number=1)["request"], batch="LOT-9")
    try:
        pat.call("requests/add", request=dict(request, quantity=1_000_001))
        raise AssertionError("1,000,001 pieces were taken")
    except Refused as refusal:
        assert str(refusal) == "Ask for at most 1,000,000 pieces."
    assert pat.call("requests/add", request=dict(request, quantity=1_000_000)) == 4


def check_earlier_drawings(eva):
    """The bushing was once in a gap, the adapter still is, and the cap never was."""
    ids = {row["name"]: row["id"] for row in eva.call("parts/list")}
    narrow(eva, [ids[name] for name in ["Pivot bushing", "Cap", "Blade adapter"]])
    assert [row["part"] for row in eva.call("listings/board")["earlier"]] == ["Pivot bushing", "Blade adapter"]


with tarfile.open(os.path.join(os.path.dirname(__file__), "saved_before_counts.tar.gz")) as saved:
    saved.extractall()
os.chmod("data", 0o700)

with server():
    pat = wait_for(lambda: signed_in("pat"))
    check_counts(pat, signed_in("rae"))
    check_limit(pat)
    check_earlier_drawings(signed_in("eva"))

with server():
    pat = wait_for(lambda: signed_in("pat"))
    assert (left(pat, 1), stock(pat, 2), left(pat, 3)) == (4_999_999, None, 2_000_000)
