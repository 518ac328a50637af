"""Starts copies of the built server and calls them, for the scripts here and in slow/."""
import collections
import contextlib
import http.client
import json
import os
import subprocess
import threading
import time

ADMIN = "the-admin-token-for-this-script"
DATABASE_URL = os.environ["DATABASE_URL"]

Account = collections.namedtuple("Account", "id token")


def headers_for(token):
    return {"authorization": f"Bearer {token}", "content-type": "application/json"}


class Server:
    """One copy of the server. Each thread keeps its own connection to it."""

    def __init__(self, port):
        self.port = port
        self.thread = threading.local()

    def connect(self):
        return http.client.HTTPConnection("127.0.0.1", self.port, timeout=60)

    def wait_until_ready(self):
        for _ in range(600):
            with contextlib.suppress(OSError), contextlib.closing(self.connect()) as connection:
                connection.request("GET", "/healthz")
                if connection.getresponse().status == 200:
                    return
            time.sleep(0.1)
        raise SystemExit("the server didn't start")

    def send(self, token, path, body=None):
        """Sends a POST if there's a body, and otherwise a GET. Returns the status and the reply."""
        if not hasattr(self.thread, "connection"):
            self.thread.connection = self.connect()
        method, text = ("GET", None) if body is None else ("POST", json.dumps(body))
        self.thread.connection.request(method, path, text, headers_for(token))
        reply = self.thread.connection.getresponse()
        return reply.status, json.load(reply)

    def call(self, token, path, body=None, within=60):
        """Like `send`, for a request that has to succeed in that many seconds. Returns the reply."""
        started = time.monotonic()
        status, reply = self.send(token, path, body)
        seconds = time.monotonic() - started
        assert status in (200, 201), f"{path} got {status} in {seconds:.1f} s: {reply}"
        assert seconds < within, f"{path} took {seconds:.1f} s"
        return reply

    def add_account(self, role):
        account_id = self.call(ADMIN, "/accounts", {"name": role, "role": role})["id"]
        return Account(account_id, self.call(ADMIN, f"/accounts/{account_id}/token", {})["token"])


@contextlib.contextmanager
def start_copies(count, database_url=DATABASE_URL):
    """Starts that many copies together on one database, and stops them afterward."""
    servers = [Server(int(os.environ["PORT"]) + i) for i in range(count)]
    settings = os.environ | {"ADMIN_TOKEN": ADMIN, "DATABASE_URL": database_url}
    processes = [subprocess.Popen([os.environ["PROGRAM"]], env=settings | {"PORT": str(each.port)}) for each in servers]
    try:
        for server in servers:
            server.wait_until_ready()
        yield servers
    finally:
        for process in processes:
            process.terminate()
            process.wait()
