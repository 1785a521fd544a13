"""Runs the built server and calls it, for the scripts in test/."""
import json
import os
import subprocess
import tempfile
import time
import urllib.request
import uuid
from contextlib import contextmanager

URL = os.environ["URL"]
EMAIL, PASSWORD = "admin@example.com", "a-password"


class Server:
    """The server's process. `admin` is a client for the city archaeologist."""

    def __init__(self, data):
        self.data = data
        self.admin = urllib.request.build_opener(urllib.request.HTTPCookieProcessor())

    def start(self):
        settings = {"DATA": self.data, "ADMIN_EMAIL": EMAIL, "ADMIN_PASSWORD": PASSWORD}
        self.process = subprocess.Popen(
            [os.environ["PROGRAM"]], env={**os.environ, **settings}, stderr=subprocess.DEVNULL
        )
        for _ in range(300):
            try:
                urllib.request.urlopen(URL + "/healthz")
                return
            except OSError:
                time.sleep(0.1)
        self.kill()
        raise SystemExit("the server didn't start")

    def kill(self):
        self.process.kill()
        self.process.wait()


@contextmanager
def new_server():
    """Starts a server with no data and signs in. Its process and data are gone afterward."""
    with tempfile.TemporaryDirectory() as data:
        server = Server(data)
        server.start()
        try:
            call(server.admin, "account/sign_in", email=EMAIL, password=PASSWORD)
            yield server
        finally:
            server.kill()


def call(client, name, **arguments):
    headers = {"Content-Type": "application/json", "Idempotency-Key": str(uuid.uuid4())}
    request = urllib.request.Request(f"{URL}/_calls/{name}", json.dumps(arguments).encode(), headers)
    return json.load(client.open(request))


def publish(admin, code):
    version = call(admin, "records/workbench", code=code)["version"]
    review = {"begun_at": version["revision"], "shown": version}
    call(admin, "editions/publish", code=code, seen=review, note="So far.")
