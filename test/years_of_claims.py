#!/usr/bin/env python3
"""Enters and deletes next year's terms at an employer that has three years of paid claims.

The first argument is how many volunteers it has. Nobody may be held for more than 2 s. So that
this holds at any size, it also counts the rows that such changes read.
"""
import itertools
import sys
import time
from concurrent.futures import ThreadPoolExecutor
from datetime import date, timedelta

from service import TERMS, add_account, call, send, server, sql, timed

VOLUNTEERS = int(sys.argv[1]) if len(sys.argv) > 1 else 200
YEAR = time.gmtime().tm_year
BEGAN = sql("select now()")
ROOMY_TERMS = {**TERMS, "yearly_cap": 2500}


def seed():
    """Each volunteer has 50 shifts a year. All but the last ten are in paid claims of ten."""
    call("POST", "/employers", {"name": "Acme"})
    call("PUT", "/employers/1/terms/2020", ROOMY_TERMS)
    tables = ["account", "employment", "shift", "claim", "claim_line", "payment", "payment_line"]
    sql(f"""
        {"".join(f"alter table {table} disable trigger user;" for table in tables)}
        insert into host (name, name_key) values ('Food Bank', 'food bank');
        insert into account (name, role) select n, 'volunteer' from generate_series(1, {VOLUNTEERS}) n;
        insert into employment (volunteer_id, employer_id, first_day)
          select id, 1, '2020-01-01' from account where role = 'volunteer';
        insert into shift (volunteer_id, host_id, day, start, minutes, status)
          select 1 + v, 1, make_date({YEAR} - 3 + n / 50, 1, 1) + 7 * (n % 50), '08:00', 120, 'approved'
          from generate_series(0, 149) n, generate_series(1, {VOLUNTEERS}) v order by n, v;
        insert into claim
            (volunteer_id, employer_id, made_on, file_by, last_year, minutes, amount, status, paid)
          select volunteer_id, 1, day + 70, day + 90, extract(year from day), 1200, 500, 'paid', 500
          from shift
          where (id - 1) / {VOLUNTEERS} % 10 = 0 and id <= 140 * {VOLUNTEERS} order by id;
        insert into claim_line (claim_id, shift_id, day, minutes, amount)
          select (id - 1) / {VOLUNTEERS} / 10 * {VOLUNTEERS} + volunteer_id - 1, id, day, 120, 50
          from shift where id <= 140 * {VOLUNTEERS} order by 1, 2;
        insert into payment (employer_id, reference, reference_key, received_on, amount, is_matched)
          select 1, made_on, made_on, made_on, sum(paid), true from claim group by made_on;
        insert into payment_line (payment_id, claim_id, paid)
          select payment.id, claim.id, claim.paid from claim join payment on received_on = made_on;
        insert into allocation select payment_id, claim_id, 1, paid from payment_line;
        insert into credit select id, 1, amount, 0 from payment;
        set constraints all immediate;
        {"".join(f"alter table {table} enable trigger user;" for table in tables)}
        analyze {", ".join(tables)}""")


def promptly(status, *request):
    began = time.monotonic()
    got, reply = send(*request)
    wait = time.monotonic() - began
    assert got == status and wait <= 2, f"{request[:2]}: {got} after {wait:.1f} s"
    return reply


def change_next_years_terms():
    path = f"/employers/1/terms/{YEAR + 1}"
    time.sleep(0.5)
    assert timed("enter them", lambda: send("PUT", path, ROOMY_TERMS))[0] == 204
    time.sleep(1)
    assert timed("delete them", lambda: send("DELETE", path))[0] == 204


def run():
    """Meanwhile, one of its volunteers logs a shift each second, and that's approved."""
    volunteer, (_, host) = call("POST", "/accounts/2/token")["token"], add_account("host", 1)

    def work(day):
        shift = {"host_id": 1, "day": str(day), "start": "08:00", "minutes": 120}
        shift_id = promptly(201, "POST", "/shifts", shift, volunteer)["id"]
        promptly(200, "POST", f"/shifts/{shift_id}/approve", None, host)

    with ThreadPoolExecutor(64) as clients:
        change, shifts = clients.submit(change_next_years_terms), []
        while not change.done():
            shifts.append(clients.submit(work, date(2020, 1, 1) + timedelta(len(shifts))))
            time.sleep(1)
    for each in [change, *shifts]:
        each.result()


def rows_read():
    """Counts those of the tables that grow with the years, once the server has stopped."""
    others = f"""
        select count(*) from pg_stat_activity
        where datname = current_database() and backend_type = 'client backend'
          and pid <> pg_backend_pid() and backend_start > '{BEGAN}'"""
    for _ in range(100):
        if sql(others) == "0":
            break
        time.sleep(0.1)
    return int(sql("""
        select sum(pg_stat_get_tuples_returned(oid)) from pg_class
        where relnamespace = current_schema()::regnamespace and relname ~ '^(claim|shift)'"""))


def change_later_terms_in_every_way():
    """There are enough changes for Postgres to settle on one plan for each statement."""
    changes = [{}, {"yearly_cap": 0}, {"yearly_cap": 5000}, {"deadline_days": 0}, {"per_block": 1}]
    for year in [YEAR, YEAR + 1, 9999]:
        path = f"/employers/1/terms/{year}"
        for first, second in itertools.permutations(changes, 2):
            promptly(204, "PUT", path, {**ROOMY_TERMS, **first})
            promptly(204, "PUT", path, {**ROOMY_TERMS, **second})
            promptly(204, "DELETE", path)


with server():
    timed("seed", seed)
    run()
    call("PUT", "/employers/1/terms/2020", {**ROOMY_TERMS, "deadline_days": 3660})
    assert len(call("POST", "/claims/gather")["items"]) == VOLUNTEERS

before = rows_read()
with server():
    timed("change later terms", change_later_terms_in_every_way)
read = rows_read() - before
assert read < 140 * VOLUNTEERS, f"{read} rows were read, and {140 * VOLUNTEERS} shifts are claimed"
