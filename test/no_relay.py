#!/usr/bin/env python3
"""A site that other machines can reach doesn't print its invitations, as README.md says."""
from serving import Forbidden, server, signed_in, wait_for

with server(HOSTS="nas.lan", STET_BEHIND_PROXY="none"):
    admin = wait_for(lambda: signed_in("admin"))
    try:
        admin.call("people/invite", name="Eva", email="eva@example.com", role="engineer")
        raise AssertionError("Eva was invited")
    except Forbidden as refusal:
        assert str(refusal) == "This site can't send email yet."
    assert [person["name"] for person in admin.call("people/list")] == ["Admin"]

with open("server.log") as log:
    assert "/reset#" not in log.read()
