"""What the scripts share: running the built server, and calling it."""
import json
import os
import subprocess
import time
import urllib.request
from contextlib import contextmanager

from .relay import Relay

ADMIN_TOKEN = "an admin's token for this script"


def call(token, method, path, body=None, key=None, is_timed=True):
    data = None if body is None else json.dumps(body, separators=(",", ":")).encode()
    headers = {"authorization": f"Bearer {token}", "content-type": "application/json"}
    if key is not None:
        headers["idempotency-key"] = key
    request = urllib.request.Request(os.environ["URL"] + path, data, headers, method=method)
    began = time.monotonic()
    with urllib.request.urlopen(request, timeout=900) as response:
        if is_timed:
            print(f"{time.monotonic() - began:5.1f} s  {method} {path[:60]}")
        return None if response.status == 204 else json.load(response)


def hire(name, role):
    return call(ADMIN_TOKEN, "POST", "/accounts", {"name": name, "role": role})["token"]


def wait_until_ready():
    for _ in range(300):
        try:
            return urllib.request.urlopen(os.environ["URL"] + "/healthz").close()
        except OSError:
            time.sleep(0.1)
    raise TimeoutError("the server didn't start")


@contextmanager
def running_server(**settings):
    settings = {**os.environ, "ADMIN_TOKEN": ADMIN_TOKEN, **settings}
    server = subprocess.Popen([os.environ["PROGRAM"]], env=settings)
    try:
        wait_until_ready()
        yield server
    finally:
        server.terminate()
        server.wait()


def server_on_slow_link():
    """Its link to the database is the slowest that README.md promises to work with."""
    return running_server(DATABASE_URL=Relay(os.environ["DATABASE_URL"], megabits=20).url)
