#!/usr/bin/env python3
"""Runs the built server with 1,000 offcuts of one stock, and a customer who has all the lists and
pieces that they may. Each screen's query has to be answered, and this prints how long it took."""
from concurrent.futures import ThreadPoolExecutor

from built_server import Client, running

BIRCH = {"material": "birch_plywood", "thickness": 18}


def add_list(client, line_count):
    """Long, thin pieces are the most work, since each tries every strip and then starts its own."""
    list_id = client.call("lists/add", name="Slats")
    for line in range(line_count):
        slat = {"name": "Slat", "stock": BIRCH, "length": 1600 + line, "width": 10}
        client.call("pieces/add", list_id=list_id, details={**slat, "quantity": 200 // line_count})
    return list_id


def check(client):
    for i in range(1000):
        sheet = {"stock": BIRCH, "length": 3000, "width": 1600 + i, "grain": "along_length"}
        client.call("stock/post", details={"sheet": sheet})
    for _ in range(29):
        add_list(client, line_count=4)
    list_id = add_list(client, line_count=200)

    ranking = client.timed("matches/ranked", list_id=list_id, page=1)
    best = ranking["items"][0]
    assert ranking["total"] == 1000 and best["coverage"]["percent"] == 100
    assert len(client.timed("hints/on_board", page=1)) == 24
    assert set(client.timed("hints/on_lists").values()) == {1000}
    assert len(client.timed("stock/list")) == 1000

    offer = {"number": best["number"], "seen": best["layout"], "seen_note": best["note"]}
    client.timed("reserving/reserve", list_id=list_id, **offer)
    assert client.timed("board/browse", page=1)["postings"]["total"] == 999
    assert all(line["needed"] == 0 for line in client.timed("lists/mine")[0]["lines"])


def check_rush(client):
    """The customer holds one offcut, and reserves another for each of their other lists at once."""
    presses = []
    for number, own in enumerate(client.call("lists/mine")[1:], start=900):
        fits = client.call("matches/offer", list_id=own["id"], number=number)["status"]["fits"]
        presses.append({"list_id": own["id"], "number": number, "seen": fits["layout"], "seen_note": ""})

    def press(arguments):
        tab = Client()
        tab.headers = client.headers
        reply, body = tab.post("reserving/reserve", **arguments)
        assert reply.status == 200 or b"You can hold 10 offcuts" in body, body
        return reply.status == 200

    with ThreadPoolExecutor(len(presses)) as pool:
        assert sum(pool.map(press, presses)) == 9


def check_counter(client):
    orders = client.timed("counter/waiting")
    assert len(orders) == 10 and len(client.timed("counter/addresses")) == 1
    largest = max(orders, key=lambda order: order["pieces"])
    ticket = client.timed("reservations/one", number=largest["number"])["ticket"]
    client.timed("counter/mark_cut", seen=ticket)
    client.timed("counter/release_and_remove", seen=ticket, reason="W" * 200)


with running() as admin:
    check(admin)
    check_rush(admin)
    check_counter(admin)
