#!/usr/bin/env python3
"""Makes each write that grows with the data slow, and has it finish while others use the service.

The first argument is how many seconds each try takes. A scene's statements take no time.
"""
import sys

from service import add_account, call, others_at_work, server, sql, timed

SECONDS = float(sys.argv[1]) if len(sys.argv) > 1 else 2.2
TERMS = {
    "block_minutes": 600, "per_block": 250, "yearly_cap": 500,
    "deadline_days": 90, "deadline_from": "shift",
}


def seed():
    call("POST", "/hosts", {"name": "Pantry"})
    call("POST", "/employers", {"name": "Acme"})
    call("PUT", "/employers/1/terms/2000", TERMS)
    call("POST", "/payments", {
        "employer_id": 1, "reference": "lump", "received_on": "2020-01-01", "amount": 0,
    })
    volunteer_id, _ = add_account("volunteer")
    sql(f"""
        insert into employment (volunteer_id, employer_id, first_day)
          values ({volunteer_id}, 1, '2000-01-01');
        insert into shift (volunteer_id, host_id, day, start, minutes, status)
          values ({volunteer_id}, 1, current_date - 1, '09:00', 600, 'approved')""")


def slow_down():
    """Any transaction that writes claims or terms then lasts that long."""
    sql(f"""
        create function linger() returns trigger language plpgsql as $$
          begin perform pg_sleep_until(now() + interval '{SECONDS} s'); return null; end $$;
        create trigger linger after insert or update on claim execute function linger();
        create trigger linger after insert or delete on terms execute function linger()""")


if __name__ == "__main__":
    with server():
        seed()
        slow_down()
        with others_at_work():
            [claim] = timed("gather", lambda: call("POST", "/claims/gather")["items"])
            advice = {"lines": [{"claim_id": claim["id"], "refusal": "Form unsigned"}]}
            timed("match", lambda: call("POST", "/payments/1/match", advice))
            timed("undo", lambda: call("DELETE", "/payments/1/match"))
            timed("enter terms", lambda: call("PUT", "/employers/1/terms/2020", TERMS))
            timed("remove terms", lambda: call("DELETE", "/employers/1/terms/2020"))
