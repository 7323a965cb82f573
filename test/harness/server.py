"""Starts the built server, and calls it."""
import contextlib
import http.client
import json
import os
import secrets
import subprocess
import time
from concurrent.futures import ThreadPoolExecutor

ADMIN_TOKEN = secrets.token_hex(16)


def send(method, path, body=None, token=ADMIN_TOKEN, idempotency_key=None):
    """Returns the reply's status and its JSON, which is None if it has no body."""
    headers = {"authorization": f"Bearer {token}", "content-type": "application/json"}
    if idempotency_key:
        headers["idempotency-key"] = idempotency_key

    connection = http.client.HTTPConnection("127.0.0.1", int(os.environ["PORT"]), timeout=60)
    with contextlib.closing(connection):
        connection.request(method, path, body and json.dumps(body, ensure_ascii=False).encode(), headers)
        reply = connection.getresponse()
        return reply.status, json.loads(reply.read() or "null")


def call(method, path, body=None, status=200, token=ADMIN_TOKEN):
    """Returns the JSON of a reply that has to have this status."""
    got, reply = send(method, path, body, token)
    assert got == status, (method, path, got, str(reply)[:300])
    return reply


def wait_until_up():
    for _ in range(300):
        try:
            return call("GET", "/seasons")
        except ConnectionError:
            time.sleep(0.1)
    raise TimeoutError("the server didn't start")


def with_server(*runs):
    """Starts the server, calls these functions side by side, and stops it."""
    server = subprocess.Popen([os.environ["PROGRAM"]], env={**os.environ, "ADMIN_TOKEN": ADMIN_TOKEN})
    try:
        wait_until_up()
        with ThreadPoolExecutor(len(runs)) as pool:
            for running in [pool.submit(run) for run in runs]:
                running.result()
    finally:
        server.terminate()
        server.wait()


def add_watcher():
    """Returns the new birdwatcher's token."""
    account = call("POST", "/accounts", {"name": "A watcher", "role": "watcher"}, 201)["id"]
    return call("POST", f"/accounts/{account}/token", status=201)["token"]


def open_season(species):
    """Opens a season that covers 2020, and returns its path."""
    body = {"species": species, "starts_on": "2020-01-01", "ends_on": "2020-12-31"}
    return "/seasons/%d" % call("POST", "/seasons", body, 201)["id"]
