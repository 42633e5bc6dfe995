"""Steps that the scripts share, for the built program and its database."""
import csv
import io
import json
import os
import subprocess
import sys
import threading
import time
import urllib.error
import urllib.request
from concurrent.futures import ThreadPoolExecutor
from contextlib import contextmanager
from datetime import date, timedelta
from decimal import Decimal

TOKEN = "a-token-for-these-scripts-alone"
PSQL = ["psql", os.environ["DATABASE_URL"], "-qAt", "-v", "ON_ERROR_STOP=1"]
TERMS = {
    "block_minutes": 600, "per_block": 250, "yearly_cap": 500,
    "deadline_days": 90, "deadline_from": "shift",
}


def send(method, path, body=None, token=TOKEN):
    """Returns the reply's status, and its JSON or the rows of its CSV."""
    request = urllib.request.Request(
        os.environ["URL"] + path,
        method=method,
        data=None if body is None else json.dumps(body).encode(),
        headers={"authorization": f"Bearer {token}", "content-type": "application/json"},
    )
    try:
        reply = urllib.request.urlopen(request, timeout=300)
    except urllib.error.HTTPError as refusal:
        reply = refusal
    with reply:
        if reply.headers.get_content_type() == "text/csv":
            return reply.status, list(csv.DictReader(io.StringIO(reply.read().decode())))
        return reply.status, json.loads(reply.read() or "null", parse_float=Decimal)


def call(method, path, body=None, token=TOKEN):
    """Like `send`, for a request that has to succeed."""
    status, reply = send(method, path, body, token)
    if status >= 300:
        sys.exit(f"{method} {path}: {status} {reply}")
    return reply


def timed(what, work):
    began = time.monotonic()
    result = work()
    print(f"{what}: {time.monotonic() - began:.1f} s", flush=True)
    return result


def wait_until_up():
    for _ in range(300):
        try:
            return urllib.request.urlopen(os.environ["URL"] + "/healthz", timeout=5).close()
        except OSError:
            time.sleep(0.2)
    sys.exit("the server didn't start")


def sql(statements):
    """Returns what they print."""
    return subprocess.check_output([*PSQL, "-c", statements], text=True).strip()


def add_account(role, host_id=None):
    """Returns its id and its token."""
    account_id = call("POST", "/accounts", {"name": role, "role": role, "host_id": host_id})["id"]
    return account_id, call("POST", f"/accounts/{account_id}/token")["token"]


@contextmanager
def others_at_work():
    """Meanwhile someone with no job logs shifts, and host 1 approves them. None of that may fail."""
    (_, volunteer), (_, host) = add_account("volunteer"), add_account("host", 1)
    done = threading.Event()

    def work():
        day = date(2020, 1, 1)
        while not done.wait(0.1):
            day -= timedelta(1)
            shift = {"host_id": 1, "day": str(day), "start": "09:00", "minutes": 60}
            shift_id = call("POST", "/shifts", shift, volunteer)["id"]
            call("POST", f"/shifts/{shift_id}/approve", token=host)

    with ThreadPoolExecutor(1) as other:
        worked = other.submit(work)
        try:
            yield
        finally:
            done.set()
        worked.result()


@contextmanager
def server():
    process = subprocess.Popen([os.environ["PROGRAM"]], env={**os.environ, "ADMIN_TOKEN": TOKEN})
    try:
        wait_until_up()
        yield
    finally:
        process.terminate()
        process.wait()
