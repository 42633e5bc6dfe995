#!/usr/bin/env python3
"""Does what long_writes.py does, for the writes that send claims and withdraw the missed ones."""
from lingering import seed, slow_down
from service import TERMS, call, others_at_work, server, timed

with server():
    seed()
    [claim] = call("POST", "/claims/gather")["items"]
    slow_down()
    with others_at_work():
        body = {"employer_id": 1, "reference": "A"}
        sent = timed("send", lambda: call("POST", "/submissions", body))
        timed("delete", lambda: call("DELETE", f"/submissions/{sent['id']}"))

    call("PUT", "/employers/1/terms/2000", {**TERMS, "deadline_days": 0})
    with others_at_work():
        missed = timed("withdraw the missed", lambda: call("POST", "/claims/withdraw-missed"))
    assert [each["id"] for each in missed["items"]] == [claim["id"]]
