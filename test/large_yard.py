#!/usr/bin/env python3
"""Runs the built server with 1,000 offcuts of one stock, and a customer who has all the lists and
pieces that they may. Each screen's query has to be answered, and this prints how long it took."""
from built_server import running

BIRCH = {"material": "birch_plywood", "thickness": 18}


def add_list(client, line_count):
    """Long, thin pieces are the most work, since each tries every strip and then starts its own."""
    list_id = client.call("lists/add", name="Slats")
    for line in range(line_count):
        slat = {"name": "Slat", "stock": BIRCH, "length": 1600 + line, "width": 10}
        client.call("pieces/add", list_id=list_id, details={**slat, "quantity": 200 // line_count})
    return list_id


def check(client):
    for i in range(1000):
        sheet = {"stock": BIRCH, "length": 3000, "width": 1600 + i, "grain": "along_length"}
        client.call("stock/post", details={"sheet": sheet})
    for _ in range(29):
        add_list(client, line_count=4)
    list_id = add_list(client, line_count=200)

    ranking = client.timed("matches/ranked", list_id=list_id, page=1)
    best = ranking["items"][0]
    assert ranking["total"] == 1000 and best["coverage"]["percent"] == 100
    assert len(client.timed("hints/on_board", page=1)) == 24
    assert set(client.timed("hints/on_lists").values()) == {1000}
    assert len(client.timed("stock/list")) == 1000

    offer = {"number": best["number"], "seen": best["layout"], "seen_note": best["note"]}
    client.timed("reservations/reserve", list_id=list_id, **offer)
    assert client.timed("board/browse", page=1)["postings"]["total"] == 999
    assert all(line["needed"] == 0 for line in client.timed("lists/mine")[0]["lines"])


with running() as admin:
    check(admin)
