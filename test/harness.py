# What the scripts share: starting the built server, and calling it. Each script starts in an empty
# folder, with the program's path in PROGRAM and a free port in PORT.
import http.client
import json
import os
import shutil
import socket
import subprocess
import threading
import time
from contextlib import contextmanager
from fractions import Fraction
from pathlib import Path

PORT = int(os.environ["PORT"])
MAX_IDLE_SECONDS = 5


class Server:
    """A running server, whose data is in data/, and whose first manager is called meg."""

    def __init__(self):
        self.threads = threading.local()
        settings = {"DATA": "data", "MANAGER_NAME": "meg", "MANAGER_PASSWORD": "meg password"}
        with open("server.log", "a") as log:
            self.process = subprocess.Popen([os.environ["PROGRAM"]], env={**os.environ, **settings}, stderr=log)
        while self.process.poll() is None:
            try:
                socket.create_connection(("127.0.0.1", PORT)).close()
                return
            except ConnectionRefusedError:
                time.sleep(0.05)
        raise AssertionError("the server didn't start")

    def __enter__(self):
        return self

    def __exit__(self, failure, *_):
        """Unless the server was killed, or a check has failed, it has to stop cleanly."""
        try:
            if not failure and self.process.returncode is None:
                self.process.terminate()
                assert self.process.wait(30) == 0
        finally:
            self.kill()

    def kill(self):
        self.process.kill()
        self.process.wait()

    def connection(self):
        """Returns this thread's connection. It's replaced once it's idle, as the server may have closed it."""
        mine, now = self.threads, time.monotonic()
        if not hasattr(mine, "connection") or now - mine.used_at > MAX_IDLE_SECONDS:
            mine.connection = http.client.HTTPConnection("127.0.0.1", PORT, timeout=60)
        mine.used_at = now
        return mine.connection

    def log_in(self, name):
        account = Client(self).call("POST", "/login", {"name": name, "password": f"{name} password"})
        return Client(self, account["id"], account["token"])


@contextmanager
def server_on(archive):
    """Runs a server on a fresh copy of the data in this archive, which an older build saved."""
    shutil.rmtree("data", ignore_errors=True)
    shutil.unpack_archive(Path(__file__).with_name(archive), "data")
    with Server() as server:
        yield server


class Client:
    """Calls a server as one account."""

    def __init__(self, server, id=None, token=None):
        self.server, self.id, self.token = server, id, token

    def call(self, method, path, body=None, statuses=(200, 201)):
        """Returns the JSON reply, which has to have one of these statuses."""
        headers = {"Content-Type": "application/json"}
        if self.token:
            headers["Authorization"] = f"Bearer {self.token}"
        connection = self.server.connection()
        connection.request(method, path, None if body is None else json.dumps(body), headers)
        response = connection.getresponse()
        text = response.read()
        assert response.status in statuses, (method, path, response.status, text)
        return json.loads(text, parse_float=Fraction)

    def timed(self, method, path, body=None, statuses=(200, 201)):
        """Like `call`, and prints how long it took."""
        began = time.monotonic()
        reply = self.call(method, path, body, statuses)
        print(f"{method} {path}: {time.monotonic() - began:.2f} s")
        return reply

    def listed(self, path, query=""):
        """Returns the items on all of a list's pages."""
        items, cursor = [], ""
        while cursor is not None:
            page = self.call("GET", f"{path}?limit=200&from={cursor}&{query}")
            items += page["items"]
            cursor = page["next"]
        return items

    def add_account(self, name, role):
        self.call("POST", "/accounts", {"name": name, "password": f"{name} password", "role": role})
        return self.server.log_in(name)

    def run_pay(self):
        return self.timed("POST", "/pay-runs", {"version": self.timed("GET", "/pay-runs/next")["version"]})


def changes_of(payment):
    return [(it["figure"], it["was"], it["now"]) for it in payment["changes"]]
