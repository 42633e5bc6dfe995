"""Steps that the scripts share, for the built program and its database."""
import json
import os
import subprocess
import sys
import time
import urllib.error
import urllib.request
from contextlib import contextmanager
from decimal import Decimal

TOKEN = "a-token-for-these-scripts-alone"
PSQL = ["psql", os.environ["DATABASE_URL"], "-qAt", "-v", "ON_ERROR_STOP=1"]


def send(method, path, body=None, token=TOKEN):
    """Returns the reply's status and its JSON."""
    request = urllib.request.Request(
        os.environ["URL"] + path,
        method=method,
        data=None if body is None else json.dumps(body).encode(),
        headers={"authorization": f"Bearer {token}", "content-type": "application/json"},
    )
    try:
        reply = urllib.request.urlopen(request, timeout=300)
    except urllib.error.HTTPError as refusal:
        reply = refusal
    with reply:
        return reply.status, json.loads(reply.read() or "null", parse_float=Decimal)


def call(method, path, body=None, token=TOKEN):
    """Like `send`, for a request that has to succeed."""
    status, reply = send(method, path, body, token)
    if status >= 300:
        sys.exit(f"{method} {path}: {status} {reply}")
    return reply


def timed(what, work):
    began = time.monotonic()
    result = work()
    print(f"{what}: {time.monotonic() - began:.1f} s", flush=True)
    return result


def wait_until_up():
    for _ in range(300):
        try:
            return urllib.request.urlopen(os.environ["URL"] + "/healthz", timeout=5).close()
        except OSError:
            time.sleep(0.2)
    sys.exit("the server didn't start")


def sql(statements):
    """Returns what they print."""
    return subprocess.check_output([*PSQL, "-c", statements], text=True).strip()


def add_account(role, host_id=None):
    """Returns its id and its token."""
    account_id = call("POST", "/accounts", {"name": role, "role": role, "host_id": host_id})["id"]
    return account_id, call("POST", f"/accounts/{account_id}/token")["token"]


@contextmanager
def server():
    process = subprocess.Popen([os.environ["PROGRAM"]], env={**os.environ, "ADMIN_TOKEN": TOKEN})
    try:
        wait_until_up()
        yield
    finally:
        process.terminate()
        process.wait()
