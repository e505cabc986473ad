#!/usr/bin/env python3
"""Runs the built server with 1,000 offcuts of one stock, and a customer who has all the lists and
pieces that they may. Each screen's query has to be answered, and this prints how long it took."""
import http.client
import json
import os
import subprocess
import time

PORT = int(os.environ["PORT"])
LOGIN = {"email": "admin@example.com", "password": "a-long-test-password"}
BIRCH = {"material": "birch_plywood", "thickness": 18}


class Client:
    def __init__(self):
        self.connection = http.client.HTTPConnection("127.0.0.1", PORT, timeout=60)
        self.headers = {"content-type": "application/json", "origin": f"http://127.0.0.1:{PORT}"}

    def call(self, export, **arguments):
        self.connection.request("POST", f"/_calls/{export}", json.dumps(arguments), self.headers)
        reply = self.connection.getresponse()
        body = reply.read()
        assert reply.status == 200, (export, reply.status, body)
        if cookie := reply.getheader("set-cookie"):
            self.headers["cookie"] = cookie.split(";")[0]
        return json.loads(body) if body else None

    def timed(self, export, **arguments):
        start = time.monotonic()
        result = self.call(export, **arguments)
        print(f"{export}: {(time.monotonic() - start) * 1000:.0f} ms")
        return result


def sign_in():
    for _ in range(300):
        try:
            client = Client()
            client.call("account/sign_in", **LOGIN)
            return client
        except ConnectionError:
            time.sleep(0.1)
    raise SystemExit("The server didn't start.")


def add_list(client, line_count):
    """Long, thin pieces are the most work, since each tries every strip and then starts its own."""
    list_id = client.call("lists/add", name="Slats")
    for line in range(line_count):
        slat = {"name": "Slat", "stock": BIRCH, "length": 1600 + line, "width": 10}
        client.call("pieces/add", list_id=list_id, details={**slat, "quantity": 200 // line_count})
    return list_id


def check(client):
    for i in range(1000):
        sheet = {"stock": BIRCH, "length": 3000, "width": 1600 + i, "grain": "along_length"}
        client.call("stock/post", details={"sheet": sheet})
    for _ in range(29):
        add_list(client, line_count=4)
    list_id = add_list(client, line_count=200)

    ranking = client.timed("matches/ranked", list_id=list_id, page=1)
    best = ranking["items"][0]
    assert ranking["total"] == 1000 and best["coverage"]["percent"] == 100
    assert len(client.timed("hints/on_board", page=1)) == 24
    assert set(client.timed("hints/on_lists").values()) == {1000}
    assert len(client.timed("stock/list")) == 1000

    offer = {"number": best["number"], "seen": best["layout"], "seen_note": best["note"]}
    client.timed("reservations/reserve", list_id=list_id, **offer)
    assert client.timed("board/browse", page=1)["postings"]["total"] == 999
    assert all(line["needed"] == 0 for line in client.timed("lists/mine")[0]["lines"])


settings = {"ADMIN_EMAIL": LOGIN["email"], "ADMIN_PASSWORD": LOGIN["password"], "DATA": "data"}
with open("server.log", "w") as log:
    server = subprocess.Popen([os.environ["PROGRAM"]], env={**os.environ, **settings}, stderr=log)
    try:
        check(sign_in())
    finally:
        server.terminate()
        server.wait()
