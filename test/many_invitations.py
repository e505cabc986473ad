#!/usr/bin/env python3
"""Disables an admin who has sent 5,000 admin invitations, which mustn't be a way to stay."""
import os
import pathlib
import re
import time

from built_server import Client, running

os.environ.update(SMTP="log", MAIL_FROM="app@example.com")
OTHER = {"email": "d@example.com", "password": "another-long-password"}


def mailed_code():
    for _ in range(300):
        if link := re.search(r"/reset#([\w.-]+)", pathlib.Path("server.log").read_text()):
            return link[1]
        time.sleep(0.1)
    raise SystemExit("No invitation was mailed.")


with running() as admin:
    admin.call("people/invite", name="D", email=OTHER["email"], role="admin")
    other = Client()
    other.call("reset/set_password", code=mailed_code(), password=OTHER["password"])
    other.call("account/sign_in", **OTHER)
    other_id = admin.call("people/list")[1]["id"]

    addresses = [f"{number:060}@example.com" for number in range(5000)]
    for address in addresses:
        other.call("people/invite", name="D" * 100, email=address, role="admin")

    assert admin.timed("people/set_disabled", id=other_id, is_disabled=True) == addresses
    assert len(admin.call("people/list")) == 2
