#!/usr/bin/env python3
"""Plans a list of 200 pieces against 1,000 offcuts on the built server, with one core to serve on.
Other people's calls have to be answered meanwhile."""
import os
import time
from concurrent.futures import ThreadPoolExecutor

from built_server import Client, running

BIRCH = {"material": "birch_plywood", "thickness": 18}
MDF = {"material": "mdf", "thickness": 18}


def fill_the_yard(client):
    """Ten large panels fill the plan, so the slats are laid out on 990 offcuts in each round. They
    are the most work, since each tries every strip and then starts its own."""
    for i in range(990):
        sheet = {"stock": BIRCH, "length": 3000, "width": 1600 + i, "grain": "along_length"}
        client.call("stock/post", details={"sheet": sheet})
    for _ in range(10):
        client.call("stock/post", details={"sheet": {"stock": MDF, "length": 3000, "width": 3000}})

    list_id = client.call("lists/add", name="Shed")
    panel = {"name": "Panel", "stock": MDF, "length": 3000, "width": 3000, "quantity": 10}
    client.call("pieces/add", list_id=list_id, details=panel)
    for line in range(190):
        slat = {"name": "Slat", "stock": BIRCH, "length": 1600 + line, "width": 10}
        client.call("pieces/add", list_id=list_id, details=slat)
    return list_id


def another_tab(client):
    tab = Client()
    tab.headers = client.headers
    return tab


def plan_while_others_work(client, list_id):
    """Gives the plan. A call that it held up would take about as long as the plan does."""
    with ThreadPoolExecutor(4) as pool:
        start, slowest, rounds = time.monotonic(), 0, 0
        plans = [
            pool.submit(another_tab(client).call, "plans/for_list", list_id=list_id, left_out=[])
            for _ in range(4)
        ]
        while not all(plan.done() for plan in plans):
            began = time.monotonic()
            client.call("board/browse", page=1)
            client.call("lists/rename", id=list_id, name={"was": "Shed", "now": "Shed"})
            slowest, rounds = max(slowest, time.monotonic() - began), rounds + 1
            time.sleep(0.01)
        took = time.monotonic() - start

    print(f"4 plans at once: {took:.2f} s. The slowest of {rounds} reads and writes: {slowest:.3f} s")
    assert slowest < max(0.5, took / 8)
    return plans[0].result()


os.environ["STET_CORES"] = "1"
with running() as admin:
    list_id = fill_the_yard(admin)
    admin.timed("matches/ranked", list_id=list_id, page=1)
    alone = admin.timed("plans/for_list", list_id=list_id, left_out=[])
    assert plan_while_others_work(admin, list_id) == alone
    assert [offcut["number"] for offcut in alone["offcuts"]] == list(range(991, 1001))
    assert [line["reason"] for line in alone["missing"]] == ["over_limit"] * 190

    # Without one of the panels, there's room for an offcut that holds every slat.
    largest = admin.timed("plans/for_list", list_id=list_id, left_out=[1000])
    assert largest["coverage"]["pieces"] == 199 and len(largest["offcuts"]) == 10
    admin.timed("reserving_all/reserve", list_id=list_id, seen=largest["offcuts"])
    assert len(admin.call("reservations/mine")) == 10
    admin.timed("releasing_all/release", seen=admin.timed("holdings/for_list", list_id=list_id)["holdings"])
    assert admin.call("reservations/mine") == []
