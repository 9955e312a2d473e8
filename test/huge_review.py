#!/usr/bin/env python3
"""Tries reviews on both sides of the limit of 200,000 flags, on the built server."""
import json
import urllib.error

from built_server import POLICY, call, check_import, import_in_parts, on_new_server, start_review


def check_refused(count):
    problem = call("reviews/forecast", policy=POLICY).get("problem", "")
    assert f"{count:,}" in problem and "200,000" in problem, "The forecast gave no warning."
    try:
        start_review()
    except urllib.error.HTTPError as refusal:
        assert json.load(refusal)["message"] == problem
    assert call("reviews/list") == []


def check_starts_at_the_limit():
    forecast = call("reviews/forecast", policy=POLICY)
    assert "problem" not in forecast and len(forecast["scopes"]) == 200_000
    review = start_review()
    assert call("reviews/one", review=review)["flagged"] == 200_000
    assert len(call("flags/list", review=review)) == 200_000
    assert len(call("queue/mine")["waiting"]) == 200_000
    assert sum(it["flagged"] for it in call("reviewers/list", review=review)) == 200_000


def check_one_employee_too_many():
    names = [f"p{number}" for number in range(1_001)]
    check_import([(name, "Sales", "Rep", [f"{name}-{it}" for it in range(200)]) for name in names])
    check_refused(200_200)
    call("employees/set_left", id=call("employees/list")[0]["id"], has_left=True)
    check_starts_at_the_limit()


def check_far_too_many():
    import_in_parts(5_000, 1_000, lambda name: name)
    check_refused(1_000_000)


def check_long_names():
    import_in_parts(1_000, 50, lambda name: name.ljust(100, "ж"))
    check_starts_at_the_limit()


for check in [check_one_employee_too_many, check_far_too_many, check_long_names]:
    on_new_server(check)
