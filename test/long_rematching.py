#!/usr/bin/env python3
"""Does what long_writes.py does, for replacing a match."""
from lingering import seed, slow_down
from service import call, others_at_work, server, timed

with server():
    seed()
    [claim] = call("POST", "/claims/gather")["items"]
    advice = {"lines": [{"claim_id": claim["id"], "refusal": "Form unsigned"}]}
    call("POST", "/payments/1/match", advice)
    slow_down()
    with others_at_work():
        timed("replace", lambda: call("PUT", "/payments/1/match", advice))
