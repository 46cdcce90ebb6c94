"""Starts the built server for the scripts beside this file, and calls its exports as the page would."""
import contextlib
import http.client
import json
import os
import socket
import subprocess
import tempfile
import threading
import time
import uuid
from pathlib import Path

PORT = int(os.environ["PORT"])
ORGANIZER = {"email": "office@example.com", "password": "a-long-password"}

# Whoever signed in last makes every call, and each thread has its own connection.
cookie = ""
local = threading.local()


def call(export, status=200, **arguments):
    global cookie
    if not hasattr(local, "connection"):
        local.connection = http.client.HTTPConnection("127.0.0.1", PORT, timeout=60)
    headers = {"Content-Type": "application/json", "Cookie": cookie, "Idempotency-Key": str(uuid.uuid4())}
    local.connection.request("POST", f"/_calls/{export}", json.dumps(arguments), headers)
    reply = local.connection.getresponse()
    body = reply.read()
    assert reply.status == status, (export, reply.status, body)
    cookie = reply.getheader("Set-Cookie", cookie).split(";")[0]
    return json.loads(body)


def sign_in_as_organizer():
    call("account/sign_in", **ORGANIZER)


def eventually(what, attempt):
    """Returns the first true result of `attempt`."""
    deadline = time.monotonic() + 120
    while time.monotonic() < deadline:
        if result := attempt():
            return result
        time.sleep(0.1)
    raise SystemExit(f"Gave up waiting for {what}.")


def is_listening():
    with contextlib.suppress(ConnectionError), socket.create_connection(("127.0.0.1", PORT)):
        return True
    return False


@contextlib.contextmanager
def running():
    """Runs the server, with its organizer signed in. Gives the path of its log, which has its mail."""
    settings = {"ADMIN_EMAIL": ORGANIZER["email"], "ADMIN_PASSWORD": ORGANIZER["password"], "SMTP": "log"}
    with tempfile.NamedTemporaryFile() as log:
        server = subprocess.Popen([os.environ["PROGRAM"]], env=os.environ | settings, stderr=log)
        try:
            eventually("the server", is_listening)
            sign_in_as_organizer()
            yield Path(log.name)
        finally:
            server.terminate()
            server.wait()
