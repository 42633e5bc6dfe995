"""Sets up the long_ scripts, in which each write of a claim or of terms is made slow.

A script's first argument is how many seconds each try takes.
"""
import sys

from service import TERMS, add_account, call, sql

SECONDS = float(sys.argv[1]) if len(sys.argv) > 1 else 2.2


def seed():
    """Adds a volunteer with one block to claim, and a payment of 0 from their employer."""
    call("POST", "/hosts", {"name": "Pantry"})
    call("POST", "/employers", {"name": "Acme"})
    call("PUT", "/employers/1/terms/2000", TERMS)
    call("POST", "/payments", {
        "employer_id": 1, "reference": "lump", "received_on": "2020-01-01", "amount": 0,
    })
    volunteer_id, _ = add_account("volunteer")
    sql(f"""
        insert into employment (volunteer_id, employer_id, first_day)
          values ({volunteer_id}, 1, '2000-01-01');
        insert into shift (volunteer_id, host_id, day, start, minutes, status)
          values ({volunteer_id}, 1, current_date - 1, '09:00', 600, 'approved')""")


def slow_down():
    """Any transaction that writes claims or terms then lasts that long."""
    sql(f"""
        create function linger() returns trigger language plpgsql as $$
          begin perform pg_sleep_until(now() + interval '{SECONDS} s'); return null; end $$;
        create trigger linger after insert or update on claim execute function linger();
        create trigger linger after insert or delete on terms execute function linger()""")
