#!/usr/bin/env python3
"""Carries approvals over in a review of 200,000 flags, on the built server."""
import contextlib
import datetime

from built_server import POLICY, call, import_in_parts, on_new_server, start_review


def check_carrying_over(approved=1_000):
    """The first flags are approved, 200 to an employee, and then everyone changes job."""
    import_in_parts(1_000, 1_000, lambda name: name)
    first = start_review()
    through = str(datetime.date.today() + datetime.timedelta(days=100))
    keep = {"verdict": "keep", "reason": "Needed.", "through": through}
    with contextlib.redirect_stdout(None):
        for number in range(1, approved + 1):
            call("flags/decide", review=first, number=number, **keep)
    call("reviews/close", review=first)
    import_in_parts(1_000, 1_000, str.upper)

    assert call("reviews/forecast", policy=POLICY)["carried"] == approved
    second = start_review()
    call("approvals/end", review=first, number=1, reason="No longer.")
    assert len(call("approvals/list")) == approved
    flags = call("flags/list", review=second)
    assert sum(it["status"] == "carried" for it in flags) == approved - 1
    assert len(call("queue/mine")["waiting"]) == 200_000 - approved + 1
    assert sum(it["carried"] for it in call("reviewers/list", review=second)) == approved - 1

    import_in_parts(1_000, 1_000, lambda name: name.replace("Rep", "Lead"))
    assert len(call("approvals/list")) == 1
    assert call("reviews/one", review=second)["carried"] == approved - 1


on_new_server(check_carrying_over)
