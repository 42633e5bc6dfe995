#!/usr/bin/env python3
"""Sends many writes at once that all want the same part of one volunteer's time.

A scene's statements never run at the same instant, so only the built program can show a deadlock.
"""
import subprocess
import time
from concurrent.futures import ThreadPoolExecutor

from service import PSQL, add_account, call, send, server, sql

RIVALS = 8
SHIFT = {"host_id": 1, "day": "2020-01-01", "start": "09:00", "minutes": 60}
JOB = {"employer_id": 1, "first_day": "2020-01-01"}


def wait_until_all_are_held():
    for _ in range(200):
        held = sql("""
            select count(*) from pg_stat_activity
            where datname = current_database() and wait_event_type = 'Lock'""")
        if int(held) == RIVALS:
            return
        time.sleep(0.1)
    raise AssertionError("the requests didn't all reach the database")


def race(obstacle, requests):
    """Holds the requests behind a row that's never committed, so that they all go on together."""
    with ThreadPoolExecutor(RIVALS) as clients:
        with subprocess.Popen(PSQL, stdin=subprocess.PIPE, stdout=subprocess.PIPE, text=True) as psql:
            print(f"begin; {obstacle} returning id;", file=psql.stdin, flush=True)
            assert psql.stdout.readline()
            replies = clients.map(lambda request: send(*request), requests)
            wait_until_all_are_held()
        refusals = [(status, reply.get("code")) for status, reply in replies if status >= 300]

    assert refusals == [(409, "overlap")] * (RIVALS - 1), (requests[0][:2], refusals)


def shift_of(volunteer_id):
    return f"""
        insert into shift (volunteer_id, host_id, day, start, minutes)
        values ({volunteer_id}, 1, '2020-01-01', '09:00', 60)"""


def job_of(volunteer_id):
    return f"""
        insert into employment (volunteer_id, employer_id, first_day)
        values ({volunteer_id}, 1, '2020-01-01')"""


def log_one_shift():
    volunteer_id, token = add_account("volunteer")
    race(shift_of(volunteer_id), [("POST", "/shifts", SHIFT, token)] * RIVALS)


def approve_rejected_shifts():
    (volunteer_id, token), (_, host) = add_account("volunteer"), add_account("host", 1)
    approvals = []
    for _ in range(RIVALS):
        path = f"/shifts/{call('POST', '/shifts', SHIFT, token)['id']}"
        call("POST", f"{path}/reject", token=host)
        approvals.append(("POST", f"{path}/approve", None, host))
    race(shift_of(volunteer_id), approvals)


def move_shifts_together():
    (volunteer_id, token), (_, host) = add_account("volunteer"), add_account("host", 1)
    moves = []
    for year in range(2000, 2000 + RIVALS):
        shift_id = call("POST", "/shifts", {**SHIFT, "day": f"{year}-01-01"}, token)["id"]
        moves.append(("POST", f"/shifts/{shift_id}/correct", {"day": SHIFT["day"]}, host))
    race(shift_of(volunteer_id), moves)


def add_one_job():
    volunteer_id, token = add_account("volunteer")
    path = f"/volunteers/{volunteer_id}/employments"
    race(job_of(volunteer_id), [("POST", path, JOB, token)] * RIVALS)


def move_jobs_together():
    volunteer_id, token = add_account("volunteer")
    moves = []
    for year in range(2000, 2000 + RIVALS):
        past = {**JOB, "first_day": f"{year}-01-01", "last_day": f"{year}-12-31"}
        job_id = call("POST", f"/volunteers/{volunteer_id}/employments", past, token)["id"]
        moves.append(("PUT", f"/employments/{job_id}", JOB, token))
    race(job_of(volunteer_id), moves)


def deadlocks():
    return int(sql("select deadlocks from pg_stat_database where datname = current_database()"))


before = deadlocks()
with server():
    call("POST", "/hosts", {"name": "Pantry"})
    call("POST", "/employers", {"name": "Acme"})

    # A new constraint of this kind needs a race here for each route that writes its table.
    guarded = sql("select conname from pg_constraint where contype = 'x' order by conname")
    assert guarded.split() == ["one_employer_at_a_time", "one_shift_at_a_time"], guarded

    log_one_shift()
    approve_rejected_shifts()
    move_shifts_together()
    add_one_job()
    move_jobs_together()

# Postgres has counted them all once the server's connections have closed.
found = deadlocks() - before
assert found == 0, f"{found} deadlocks"
