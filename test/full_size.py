#!/usr/bin/env python3
"""Takes many volunteers through the built program, from gathering to payouts.

The first argument is how many. With 10,000, the remittance is the largest that's allowed.
"""
import sys
import time
from concurrent.futures import ThreadPoolExecutor
from datetime import date, timedelta
from decimal import Decimal

from service import add_account, call, others_at_work, send, server, sql, timed

VOLUNTEERS = int(sys.argv[1]) if len(sys.argv) > 1 else 500


def every_page(path):
    page = call("GET", path)
    items = page["items"]
    while page.get("next"):
        page = call("GET", f"{path}{'&' if '?' in path else '?'}after={page['next']}")
        items += page["items"]
    return items


def gather():
    return call("POST", "/claims/gather")["items"]


def seed():
    """Gives each volunteer 11 approved shifts of 100 minutes, spread over 20 hosts."""
    sql(f"""
        insert into host (name, name_key) select n, n from generate_series(1, 20) n;
        insert into account (name, role) select n, 'volunteer' from generate_series(1, {VOLUNTEERS}) n;
        insert into employment (volunteer_id, employer_id, employee_number, first_day)
          select id, 1, 'E' || id, '2000-01-01' from account where role = 'volunteer';
        insert into shift (volunteer_id, host_id, day, start, minutes, status)
          select id, 1 + (id + n) % 20, current_date - 1 - n, '09:00', 100, 'approved'
          from account, generate_series(1, 11) n where role = 'volunteer';
        analyze account, employment, shift""")


def check_sheet(submission, shifts):
    rows = timed("its sheet", lambda: call("GET", f"/submissions/{submission['id']}/sheet"))
    assert len(rows) == shifts
    assert sum(Decimal(row["amount"]) for row in rows) == submission["amount"]
    order = [(int(row["claim_id"]), row["day"]) for row in rows]
    assert order == sorted(order)


def move_oldest_shift(claim, days=-1):
    """Has its host move the claim's oldest shift from the day that was filed. Returns the status."""
    shift = call("GET", f"/claims/{claim['id']}")["shifts"][0]
    _, host = add_account("host", shift["host_id"])
    body = {"day": str(date.fromisoformat(shift["day"]) + timedelta(days))}
    path = f"/shifts/{shift['shift_id']}/correct"
    return timed("move a claim's shift", lambda: send("POST", path, body, host))[0]


def send_and_delete(claims):
    """Sends the claims twice at once, by ids and without, and deletes the one that's saved."""
    ids = [claim["id"] for claim in claims]
    bodies = [
        {"employer_id": 1, "reference": "A"},
        {"employer_id": 1, "reference": "B", "claim_ids": ids},
    ]
    with ThreadPoolExecutor(2) as coordinators:
        both = coordinators.map(lambda body: send("POST", "/submissions", body), bodies)
        replies = dict(timed("send twice at once", lambda: list(both)))
    assert sorted(replies) == [201, 409], replies

    submission = replies[201]
    assert (submission["claim_count"], submission["amount"]) == (VOLUNTEERS, 250 * VOLUNTEERS)
    check_sheet(submission, 6 * VOLUNTEERS)
    assert timed("list it", lambda: every_page("/submissions?is_open=true")) == [submission]
    assert len(timed("list its claims", lambda: every_page("/claims?stage=sent"))) == VOLUNTEERS

    again = {**bodies[1], "reference": "C"}
    status, refusal = timed("name them again", lambda: send("POST", "/submissions", again))
    assert status == 409 and refusal["error"].endswith(f"{VOLUNTEERS} aren't ready."), refusal
    with others_at_work():
        timed("delete it", lambda: call("DELETE", f"/submissions/{submission['id']}"))


def run():
    call("POST", "/employers", {"name": "Acme"})
    terms = {
        "block_minutes": 600, "per_block": 250, "yearly_cap": 500,
        "deadline_days": 90, "deadline_from": "shift",
    }
    call("PUT", "/employers/1/terms/2000", terms)
    timed("seed", seed)

    with ThreadPoolExecutor(2) as coordinators:
        both = coordinators.map(lambda _: gather(), range(2))
        claims = timed("gather twice at once", lambda: sum(both, []))
    assert len({claim["volunteer_id"] for claim in claims}) == len(claims) == VOLUNTEERS
    send_and_delete(claims)
    assert move_oldest_shift(claims[-1]) == 409

    short = timed("just short", lambda: every_page("/prospects/just-short"))
    assert [each["next_grant"]["minutes_short"] for each in short] == [100] * VOLUNTEERS
    assert timed("gather nothing", gather) == []
    balances = timed("balances", lambda: every_page("/balances"))
    assert sum(each["awaited"] for each in balances) == 250 * VOLUNTEERS

    received = 250 * VOLUNTEERS - 77
    today = max(claim["made_on"] for claim in claims)
    call("POST", "/payments", {
        "employer_id": 1, "reference": "lump", "received_on": today, "amount": received,
    })
    lines = [{"employee_number": f"E{claim['volunteer_id']}", "paid": 250} for claim in claims]
    advice = {"fee": 77, "lines": lines}
    timed("match", lambda: call("POST", "/payments/1/match", advice))
    assert len(call("GET", "/payments/1/match")["lines"]) == VOLUNTEERS
    timed("undo", lambda: call("DELETE", "/payments/1/match"))

    refusal = {"employee_number": lines[0]["employee_number"], "refusal": "Form unsigned"}
    refusing = {"fee": 77, "unrelated": 250, "lines": [refusal] + lines[1:]}
    with others_at_work():
        timed("match with a refusal", lambda: call("POST", "/payments/1/match", refusing))
        assert move_oldest_shift(claims[0]) == 200
        assert send("DELETE", "/payments/1/match")[1]["code"] == "claimed"
        assert move_oldest_shift(claims[0], days=0) == 200
        timed("undo that", lambda: call("DELETE", "/payments/1/match"))
    assert call("GET", f"/claims/{claims[0]['id']}")["file_by"] == claims[0]["file_by"]

    ids = [claim["id"] for claim in claims]
    named = {"employer_id": 1, "reference": "A", "sent_on": today, "claim_ids": ids}
    with others_at_work():
        submission = timed("send by ids", lambda: call("POST", "/submissions", named))
    sent = f"/submissions/{submission['id']}"

    # Each line refuses the host of its claim's oldest shift.
    partly = {"fee": 77, "unrelated": 50 * VOLUNTEERS, "lines": [
        {**line, "paid": 200, "refusal": "Not eligible",
         "refused_hosts": [1 + (claim["volunteer_id"] + 11) % 20]}
        for line, claim in zip(lines, claims)
    ]}
    timed("match with refused hosts", lambda: call("POST", "/payments/1/match", partly))
    assert sum(each["granted"] for each in every_page("/balances")) == 200 * VOLUNTEERS
    refusals = {"unrelated": received, "lines": [{"claim_id": each, "refusal": "No"} for each in ids]}
    for what, replacement, due in [("refusals", refusals, 0), ("payments", advice, received)]:
        with others_at_work():
            timed(f"replace them with {what}", lambda: call("PUT", "/payments/1/match", replacement))
        assert sum(each["due"] for each in every_page("/balances")) == due
    timed("undo those", lambda: call("DELETE", "/payments/1/match"))

    with others_at_work():
        shorter = {**terms, "deadline_days": 0}
        timed("shorten the deadline", lambda: call("PUT", "/employers/1/terms/2000", shorter))
    assert all(each["file_by"] < each["made_on"] for each in every_page("/claims"))

    timed("match again", lambda: call("POST", "/payments/1/match", advice))
    assert every_page("/claims?status=unpaid") == every_page("/submissions?is_open=true") == []
    assert timed("refuse to delete it", lambda: send("DELETE", sent))[1]["code"] == "answered"

    balances = every_page("/balances")
    assert sum(each["due"] for each in balances) == received
    for each in balances:
        payout = {"host_id": each["host_id"], "reference": "check", "amount": float(each["due"])}
        call("POST", "/payouts", payout)
    assert all(each["due"] == 0 for each in every_page("/balances"))

    raised = {**terms, "yearly_cap": 750}
    timed("raise the cap", lambda: call("PUT", "/employers/1/terms/2000", raised))

    call("DELETE", "/payments/1/match")
    call("DELETE", sent)
    call("PUT", "/employers/1/terms/2000", shorter)
    with others_at_work():
        missed = timed("withdraw the missed", lambda: call("POST", "/claims/withdraw-missed"))
    assert [each["id"] for each in missed["items"]] == sorted(ids)


def run_one_busy_volunteer():
    """Puts as many shifts in one claim as the other run had volunteers, under yearly terms."""
    call("POST", "/employers", {"name": "Bolt"})
    for age in range(12):
        call("PUT", f"/employers/2/terms/{time.gmtime().tm_year - age}", {
            "block_minutes": 1, "per_block": 100_000, "yearly_cap": 1_000_000_000 - age,
            "deadline_days": 3660, "deadline_from": "year_end",
        })
    busy = call("POST", "/accounts", {"name": "busy", "role": "volunteer"})["id"]
    call("POST", f"/volunteers/{busy}/employments", {"employer_id": 2, "first_day": "2000-01-01"})
    sql(f"""
        insert into shift (volunteer_id, host_id, day, start, minutes, status)
          select {busy}, 1 + n % 20, current_date - 1 - n / 3, make_time(n % 3, 0, 0), 1, 'approved'
          from generate_series(1, {VOLUNTEERS}) n""")
    [claim] = timed("gather one large claim", gather)
    assert claim["amount"] == 100_000 * VOLUNTEERS
    assert len(call("GET", f"/claims/{claim['id']}")["shifts"]) == VOLUNTEERS
    assert move_oldest_shift(claim) == 409
    body = {"employer_id": 2, "reference": "A"}
    submission = timed("send it", lambda: call("POST", "/submissions", body))
    check_sheet(submission, VOLUNTEERS)
    call("DELETE", f"/submissions/{submission['id']}")
    timed("remove a year's terms", lambda: call("DELETE", f"/employers/2/terms/{time.gmtime().tm_year}"))
    timed("withdraw it", lambda: call("POST", f"/claims/{claim['id']}/withdraw"))


with server():
    run()
    run_one_busy_volunteer()
