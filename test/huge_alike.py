#!/usr/bin/env python3
"""Saves one answer for 101 flags in a review of 200,000, and lists them in the next."""
import datetime

from built_server import call, import_in_parts, on_new_server, start_review


def answer_all(review, number, **answer):
    """Returns how many other flags were listed."""
    ticked = [it["number"] for it in call("flags/one", review=review, number=number)["alike"]]
    call("flags/decide", review=review, number=number, reason="ж" * 1_000, ticked=ticked, **answer)
    return len(ticked)


def check_one_answer(spell):
    import_in_parts(1_000, 50, spell, team_size=200)
    review = start_review()
    through = str(datetime.date.today() + datetime.timedelta(days=100))
    assert answer_all(review, 1, verdict="keep", through=through) == 100
    assert answer_all(review, 2, verdict="withdraw") == 100
    assert answer_all(review, 200_000, verdict="withdraw") == 100

    totals = call("reviews/one", review=review)
    assert (totals["flagged"], totals["kept"], totals["withdrawn"]) == (200_000, 101, 202)
    assert len(call("approvals/list")) == 101 and len(call("removals/list")) == 202

    call("reviews/close", review=review)
    import_in_parts(1_000, 50, spell, team_size=200)
    lines = call("flags/one", review=start_review(), number=2)["alike"]
    assert [it["email"] for it in lines] == [f"p{it}@example.com" for it in range(1, 101)]
    assert [it["earlier"]["verdict"] for it in lines] == ["withdraw"] * 100


on_new_server(check_one_answer, lambda name: name.ljust(100, "ж"))
