#!/usr/bin/env python3
"""Makes each write that grows with the data slow, and has it finish while others use the service.

The first argument is how many seconds each try takes. A scene's statements take no time.
"""
from lingering import seed, slow_down
from service import TERMS, call, others_at_work, server, timed

with server():
    seed()
    slow_down()
    with others_at_work():
        [claim] = timed("gather", lambda: call("POST", "/claims/gather")["items"])
        advice = {"lines": [{"claim_id": claim["id"], "refusal": "Form unsigned"}]}
        timed("match", lambda: call("POST", "/payments/1/match", advice))
        timed("undo", lambda: call("DELETE", "/payments/1/match"))
        timed("enter terms", lambda: call("PUT", "/employers/1/terms/2020", TERMS))
        timed("remove terms", lambda: call("DELETE", "/employers/1/terms/2020"))
