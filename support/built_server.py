"""Starts the built server and calls it, for the scripts in test/."""
import json
import os
import subprocess
import time
import urllib.request
import uuid

URL = os.environ["URL"]


def start(data):
    settings = {"DATA": data, "ADMIN_EMAIL": "admin@example.com", "ADMIN_PASSWORD": "a-password"}
    server = subprocess.Popen(
        [os.environ["PROGRAM"]], env={**os.environ, **settings}, stderr=subprocess.DEVNULL
    )
    for _ in range(300):
        try:
            urllib.request.urlopen(URL + "/healthz")
            return server
        except OSError:
            time.sleep(0.1)
    server.kill()
    raise SystemExit("the server didn't start")


def call(client, name, **arguments):
    headers = {"Content-Type": "application/json", "Idempotency-Key": str(uuid.uuid4())}
    request = urllib.request.Request(f"{URL}/_calls/{name}", json.dumps(arguments).encode(), headers)
    return json.load(client.open(request))


def publish(admin, code):
    version = call(admin, "records/workbench", code=code)["version"]
    review = {"begun_at": version["revision"], "shown": version}
    call(admin, "editions/publish", code=code, seen=review, note="So far.")
