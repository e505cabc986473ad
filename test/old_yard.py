#!/usr/bin/env python3
"""Opens data that was saved before there was a limit, a cut mark or an agreed note.

That program wrote old_yard.tar.gz. It has 14 offcuts, and #n has the note "$n". The admin has
reserved #1 to #13 for one list of 14 tiles, and has collected #1."""
import pathlib
import tarfile

from built_server import running, stage_of


def reservation(client, number):
    return client.call("reservations/one", number=number)


def notes(client, number):
    details = reservation(client, number)
    return details["note"], details.get("note_now")


def act_on(client, export, number):
    client.call(export, seen=reservation(client, number)["ticket"])


def set_note(client, number, note):
    was = next(item["details"] for item in client.call("stock/list") if item["number"] == number)
    client.call("stock/correct", number=number, details={"was": was, "now": {**was, "note": note}})


def reserve_last(client):
    """Returns the reply's status, and whether it's about the limit."""
    list_id = client.call("lists/mine")[0]["id"]
    offer = client.call("matches/offer", list_id=list_id, number=14)["status"]["fits"]
    seen = {"seen": offer["layout"], "seen_note": offer["note"]}
    reply, body = client.post("reserving/reserve", list_id=list_id, number=14, **seen)
    return reply.status, b"You can hold 10 offcuts at a time." in body


with tarfile.open(pathlib.Path(__file__).with_name("old_yard.tar.gz")) as saved:
    saved.extractall()

with running() as admin:
    held = {details["ticket"]["number"]: stage_of(details) for details in admin.call("reservations/mine")}
    assert held == {1: "collected", **{number: "reserved" for number in range(2, 14)}}
    assert notes(admin, 1) == ("", None)
    assert all(notes(admin, number) == (f"${number}", None) for number in range(2, 14))
    assert [item.get("stage") for item in admin.call("stock/list")] == ["reserved"] * 12 + [None]

    plan = admin.call("plans/for_list", list_id=admin.call("lists/mine")[0]["id"], left_out=[])
    assert plan["offcuts"] == [] and [line["reason"] for line in plan["missing"]] == ["over_limit"]

    set_note(admin, 2, "$20")
    set_note(admin, 2, "$200")
    act_on(admin, "counter/mark_cut", 5)
    set_note(admin, 5, "$50")

    # They hold 12, then 11, then 10, and can reserve only at 9.
    for export, number in [
        ("counter/mark_collected", 3),
        ("releasing/release", 4),
        ("counter/release_and_remove", 6),
    ]:
        assert reserve_last(admin) == (400, True)
        act_on(admin, export, number)
    assert reserve_last(admin) == (200, False)

with running() as admin:
    assert notes(admin, 2) == ("$2", "$200") and notes(admin, 3) == ("$3", None)
    assert notes(admin, 5) == ("$5", "$50") and stage_of(reservation(admin, 5)) == "cut"

    # "Release all" leaves just the two that are collected and the one that's cut.
    list_id = admin.call("lists/mine")[0]["id"]
    admin.call("releasing_all/release", seen=admin.call("holdings/for_list", list_id=list_id)["holdings"])
    assert sorted(details["ticket"]["number"] for details in admin.call("reservations/mine")) == [1, 3, 5]
