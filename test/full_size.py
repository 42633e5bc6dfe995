#!/usr/bin/env python3
"""Takes many volunteers through the built program, from gathering to payouts.

The first argument is how many. With 10,000, the remittance is the largest that's allowed. Any
others name the stages to run, which work alone or in any order.
"""
import sys
import time
from concurrent.futures import ThreadPoolExecutor
from datetime import date, timedelta
from decimal import Decimal

from service import TERMS, add_account, call, others_at_work, send, server, sql, timed

VOLUNTEERS = int(sys.argv[1]) if len(sys.argv) > 1 else 500
FEE = 77
RECEIVED = 250 * VOLUNTEERS - FEE


def every_page(path):
    page = call("GET", path)
    items = page["items"]
    while page.get("next"):
        page = call("GET", f"{path}{'&' if '?' in path else '?'}after={page['next']}")
        items += page["items"]
    return items


def total(field):
    return sum(each[field] for each in every_page("/balances"))


def timed_among_others(what, work):
    with others_at_work():
        return timed(f"{what}, while others write", work)


def gather(query=""):
    return call("POST", f"/claims/gather{query}")["items"]


def set_terms(**changes):
    call("PUT", "/employers/1/terms/2000", {**TERMS, **changes})


def seed():
    """Gives each volunteer 11 approved shifts of 100 minutes, spread over 20 hosts."""
    sql(f"""
        insert into host (name, name_key) select n, n from generate_series(1, 20) n;
        insert into account (name, role) select n, 'volunteer' from generate_series(1, {VOLUNTEERS}) n;
        insert into employment (volunteer_id, employer_id, employee_number, first_day)
          select id, 1, 'E' || id, '2000-01-01' from account where role = 'volunteer';
        insert into shift (volunteer_id, host_id, day, start, minutes, status)
          select id, 1 + (id + n) % 20, current_date - 1 - n, '09:00', 100, 'approved'
          from account, generate_series(1, 11) n where role = 'volunteer';
        analyze account, employment, shift""")


def set_up():
    call("POST", "/employers", {"name": "Acme"})
    set_terms()
    timed("seed", seed)

    with ThreadPoolExecutor(2) as coordinators:
        both = coordinators.map(lambda _: gather(), range(2))
        claims = timed("gather twice at once", lambda: sum(both, []))
    assert len({claim["volunteer_id"] for claim in claims}) == len(claims) == VOLUNTEERS


def start_over():
    """Undoes what a stage left. Returns each volunteer's claim, which asks 250 and is to_send."""
    for payment in every_page("/payments"):
        if payment["is_matched"]:
            call("DELETE", f"/payments/{payment['id']}/match")
    for path in ["/payments", "/payouts", "/submissions"]:
        for each in every_page(path):
            call("DELETE", f"{path}/{each['id']}")
    set_terms()

    claims = every_page("/claims?stage=to_send") or gather()
    assert [claim["amount"] for claim in claims] == [250] * VOLUNTEERS
    return claims


def receive(claims):
    """Records a payment for all of the claims, less the fee. Returns the path of its match."""
    today = max(claim["made_on"] for claim in claims)
    body = {"employer_id": 1, "reference": "lump", "received_on": today, "amount": RECEIVED}
    return f"/payments/{call('POST', '/payments', body)['id']}/match"


def paying(claims):
    lines = [{"employee_number": f"E{claim['volunteer_id']}", "paid": 250} for claim in claims]
    return {"fee": FEE, "lines": lines}


def naming(claims):
    today = max(claim["made_on"] for claim in claims)
    ids = [claim["id"] for claim in claims]
    return {"employer_id": 1, "reference": "named", "sent_on": today, "claim_ids": ids}


def check_sheet(submission, shifts):
    rows = timed("its sheet", lambda: call("GET", f"/submissions/{submission['id']}/sheet"))
    assert len(rows) == shifts
    assert sum(Decimal(row["amount"]) for row in rows) == submission["amount"]
    order = [(int(row["claim_id"]), row["day"]) for row in rows]
    assert order == sorted(order)


def move_oldest_shift(claim, days=-1):
    """Has its host move the claim's oldest shift from the day that was filed. Returns the status."""
    shift = call("GET", f"/claims/{claim['id']}")["shifts"][0]
    _, host = add_account("host", shift["host_id"])
    body = {"day": str(date.fromisoformat(shift["day"]) + timedelta(days))}
    path = f"/shifts/{shift['shift_id']}/correct"
    return timed("move a claim's shift", lambda: send("POST", path, body, host))[0]


def send_and_delete(claims):
    """Sends the claims twice at once, by ids and without, and deletes the one that's saved."""
    bodies = [{"employer_id": 1, "reference": "all"}, naming(claims)]
    with ThreadPoolExecutor(2) as coordinators:
        both = coordinators.map(lambda body: send("POST", "/submissions", body), bodies)
        replies = dict(timed("send twice at once", lambda: list(both)))
    assert sorted(replies) == [201, 409], replies

    submission = replies[201]
    assert (submission["claim_count"], submission["amount"]) == (VOLUNTEERS, 250 * VOLUNTEERS)
    check_sheet(submission, 6 * VOLUNTEERS)
    assert timed("list it", lambda: every_page("/submissions?is_open=true")) == [submission]
    assert len(timed("list its claims", lambda: every_page("/claims?stage=sent"))) == VOLUNTEERS

    again = {**naming(claims), "reference": "again"}
    status, refusal = timed("name them again", lambda: send("POST", "/submissions", again))
    assert status == 409 and refusal["error"].endswith(f"{VOLUNTEERS} aren't ready."), refusal
    timed_among_others("delete it", lambda: call("DELETE", f"/submissions/{submission['id']}"))


def look_ahead(claims):
    assert move_oldest_shift(claims[-1]) == 409
    short = timed("just short", lambda: every_page("/prospects/just-short"))
    assert [each["next_grant"]["minutes_short"] for each in short] == [100] * VOLUNTEERS
    assert timed("gather nothing", gather) == []
    assert timed("balances", lambda: total("awaited")) == 250 * VOLUNTEERS


def match_and_undo(claims):
    match = receive(claims)
    timed("match", lambda: call("POST", match, paying(claims)))
    assert len(call("GET", match)["lines"]) == VOLUNTEERS
    timed("undo", lambda: call("DELETE", match))


def refuse_one_and_undo(claims):
    match, refused = receive(claims), claims[0]
    advice = {**paying(claims[1:]), "unrelated": 250}
    advice["lines"].insert(0, {"employee_number": f"E{refused['volunteer_id']}", "refusal": "No"})
    with others_at_work():
        timed("match with a refusal, while others write", lambda: call("POST", match, advice))
        assert move_oldest_shift(refused) == 200
        assert send("DELETE", match)[1]["code"] == "claimed"
        assert move_oldest_shift(refused, days=0) == 200
        timed("undo that, while others write", lambda: call("DELETE", match))
    assert call("GET", f"/claims/{refused['id']}")["file_by"] == refused["file_by"]


def replace_matches(claims):
    match = receive(claims)
    timed_among_others("send by ids", lambda: call("POST", "/submissions", naming(claims)))

    # Each line refuses the host of its claim's oldest shift.
    partly = {"fee": FEE, "unrelated": 50 * VOLUNTEERS, "lines": [
        {**line, "paid": 200, "refusal": "Not eligible",
         "refused_hosts": [1 + (claim["volunteer_id"] + 11) % 20]}
        for line, claim in zip(paying(claims)["lines"], claims)
    ]}
    timed("match with refused hosts", lambda: call("POST", match, partly))
    assert total("granted") == 200 * VOLUNTEERS

    lines = [{"claim_id": claim["id"], "refusal": "No"} for claim in claims]
    refusing = {"unrelated": RECEIVED, "lines": lines}
    for what, advice, due in [("refusals", refusing, 0), ("payments", paying(claims), RECEIVED)]:
        timed_among_others(f"replace them with {what}", lambda: call("PUT", match, advice))
        assert total("due") == due
    timed("undo those", lambda: call("DELETE", match))


def pay_late_and_pay_out(claims):
    sent = f"/submissions/{call('POST', '/submissions', naming(claims))['id']}"
    timed_among_others("shorten the deadline", lambda: set_terms(deadline_days=0))
    unpaid = every_page("/claims?status=unpaid")
    assert [each["file_by"] < each["made_on"] for each in unpaid] == [True] * VOLUNTEERS

    match = receive(claims)
    timed("match the sent claims", lambda: call("POST", match, paying(claims)))
    assert every_page("/claims?status=unpaid") == every_page("/submissions?is_open=true") == []
    assert timed("refuse to delete it", lambda: send("DELETE", sent))[1]["code"] == "answered"

    assert total("due") == RECEIVED
    for each in every_page("/balances"):
        payout = {"host_id": each["host_id"], "reference": "check", "amount": float(each["due"])}
        call("POST", "/payouts", payout)
    assert all(each["due"] == 0 for each in every_page("/balances"))
    timed("raise the cap", lambda: set_terms(yearly_cap=750))


def withdraw_missed(claims):
    set_terms(deadline_days=0)
    missed = timed_among_others("withdraw the missed", lambda: call("POST", "/claims/withdraw-missed"))
    assert [each["id"] for each in missed["items"]] == sorted(claim["id"] for claim in claims)
    assert gather() == []


STAGES = {stage.__name__: stage for stage in [
    send_and_delete, look_ahead, match_and_undo, refuse_one_and_undo, replace_matches,
    pay_late_and_pay_out, withdraw_missed,
]}


def run_one_busy_volunteer():
    """Puts as many shifts in one claim as Acme has volunteers, under another employer's yearly terms."""
    call("POST", "/employers", {"name": "Bolt"})
    for age in range(12):
        call("PUT", f"/employers/2/terms/{time.gmtime().tm_year - age}", {
            "block_minutes": 1, "per_block": 100_000, "yearly_cap": 1_000_000_000 - age,
            "deadline_days": 3660, "deadline_from": "year_end",
        })
    busy = call("POST", "/accounts", {"name": "busy", "role": "volunteer"})["id"]
    call("POST", f"/volunteers/{busy}/employments", {"employer_id": 2, "first_day": "2000-01-01"})
    sql(f"""
        insert into shift (volunteer_id, host_id, day, start, minutes, status)
          select {busy}, 1 + n % 20, current_date - 1 - n / 3, make_time(n % 3, 0, 0), 1, 'approved'
          from generate_series(1, {VOLUNTEERS}) n""")
    [claim] = timed("gather one large claim", lambda: gather("?employer_id=2"))
    assert claim["amount"] == 100_000 * VOLUNTEERS
    assert len(call("GET", f"/claims/{claim['id']}")["shifts"]) == VOLUNTEERS
    assert move_oldest_shift(claim) == 409
    body = {"employer_id": 2, "reference": "A"}
    submission = timed("send it", lambda: call("POST", "/submissions", body))
    check_sheet(submission, VOLUNTEERS)
    call("DELETE", f"/submissions/{submission['id']}")
    timed("remove a year's terms", lambda: call("DELETE", f"/employers/2/terms/{time.gmtime().tm_year}"))
    timed("withdraw it", lambda: call("POST", f"/claims/{claim['id']}/withdraw"))


with server():
    set_up()
    for name in sys.argv[2:] or STAGES:
        STAGES[name](start_over())
    run_one_busy_volunteer()
