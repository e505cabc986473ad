#!/usr/bin/env python3
"""Releases all of a list that has an offcut for each of its 200 pieces, of which 190 are collected."""
from built_server import running

TILE = {"stock": {"material": "mdf", "thickness": 18}, "length": 100, "width": 100}


def reserve_ten(client, list_id):
    """Gives their numbers."""
    numbers = [client.call("stock/post", details={"sheet": TILE}) for _ in range(10)]
    plan = client.call("plans/for_list", list_id=list_id, left_out=[])
    client.call("reserving_all/reserve", list_id=list_id, seen=plan["offcuts"])
    return numbers


with running() as admin:
    list_id = admin.call("lists/add", name="Floor")
    for _ in range(200):
        admin.call("pieces/add", list_id=list_id, details={"name": "Tile", **TILE})
    for _ in range(19):
        for number in reserve_ten(admin, list_id):
            ticket = admin.call("reservations/one", number=number)["ticket"]
            admin.call("counter/mark_collected", seen=ticket)
    reserve_ten(admin, list_id)

    seen = admin.timed("holdings/for_list", list_id=list_id)["holdings"]
    assert len(seen["offcuts"]) == 200
    admin.timed("releasing_all/release", seen=seen)
    assert sum(line["needed"] for line in admin.call("lists/one", id=list_id)["lines"]) == 10
    assert admin.call("board/browse", page=1)["postings"]["total"] == 10
    admin.timed("lists/delete", seen=admin.call("lists/one", id=list_id))
