"""Runs the built server for the scripts beside this, and calls it as its admin."""
import contextlib
import http.client
import json
import os
import subprocess
import time

PORT = int(os.environ["PORT"])
LOGIN = {"email": "admin@example.com", "password": "a-long-test-password"}


class Client:
    def __init__(self):
        self.connection = http.client.HTTPConnection("127.0.0.1", PORT, timeout=60)
        self.headers = {"content-type": "application/json", "origin": f"http://127.0.0.1:{PORT}"}

    def post(self, export, **arguments):
        self.connection.request("POST", f"/_calls/{export}", json.dumps(arguments), self.headers)
        reply = self.connection.getresponse()
        return reply, reply.read()

    def call(self, export, **arguments):
        reply, body = self.post(export, **arguments)
        assert reply.status == 200, (export, reply.status, body)
        if cookie := reply.getheader("set-cookie"):
            self.headers["cookie"] = cookie.split(";")[0]
        return json.loads(body) if body else None

    def timed(self, export, **arguments):
        start = time.monotonic()
        result = self.call(export, **arguments)
        print(f"{export}: {(time.monotonic() - start) * 1000:.0f} ms")
        return result


def stage_of(record):
    """Gives the name of its stage. One that has a time is sent as an object with that one key."""
    stage = record["stage"]
    return stage if isinstance(stage, str) else next(iter(stage))


def sign_in():
    for _ in range(300):
        try:
            client = Client()
            client.call("account/sign_in", **LOGIN)
            return client
        except ConnectionError:
            time.sleep(0.1)
    raise SystemExit("The server didn't start.")


@contextlib.contextmanager
def running():
    """Serves the folder data, and gives a client that's signed in."""
    settings = {"ADMIN_EMAIL": LOGIN["email"], "ADMIN_PASSWORD": LOGIN["password"], "DATA": "data"}
    with open("server.log", "a") as log:
        server = subprocess.Popen([os.environ["PROGRAM"]], env={**os.environ, **settings}, stderr=log)
        try:
            yield sign_in()
        finally:
            server.terminate()
            server.wait()
