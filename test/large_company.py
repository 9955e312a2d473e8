#!/usr/bin/env python3
"""Reviews a company of 10,000 on the built server, and imports the largest files."""
import collections
import fractions
import random

from built_server import (
    HEADINGS, MAX_FILE_BYTES, call, check_import, on_new_server, row_of, start_review,
)


def make_company():
    """The groups vary widely in size, so that some widen to the department and the company."""
    dice = random.Random(1)
    for number in range(10_000):
        department, title = int(dice.expovariate(0.2)), int(dice.expovariate(0.3))
        systems = {f"System {department + usual}" for usual in range(14)}
        if dice.random() < 0.5:
            systems.add(f"System {dice.randrange(150)}")
        yield f"p{number}", f"Department {department}", f"Title {title}", systems


def expected_flags(company):
    groups = collections.defaultdict(list)
    for name, department, title, systems in company:
        for group in [(department, title), (department,), ()]:
            groups[group].append(systems)
    held = {
        group: collections.Counter(system for systems in members for system in systems)
        for group, members in groups.items()
    }
    for name, department, title, systems in company:
        group = next(it for it in [(department, title), (department,), ()] if len(groups[it]) > 5)
        for system in systems:
            peers, holders = len(groups[group]) - 1, held[group][system] - 1
            if 5 * holders <= peers:
                yield name, system, peers, holders


def check_review():
    company = list(make_company())
    check_import(company)
    review = start_review()
    flags = call("flags/list", review=review)
    found = [(flag["name"], flag["system"], flag["peers"], flag["holders"]) for flag in flags]
    assert sorted(found) == sorted(expected_flags(company))
    assert {flag["scope"] for flag in flags} == {"job", "department", "company"}
    shares = [fractions.Fraction(flag["holders"], flag["peers"]) for flag in flags]
    ranks = [(share, -flag["peers"], int(flag["name"][1:])) for share, flag in zip(shares, flags)]
    assert ranks == sorted(ranks)

    call("flags/decide", review=review, number=1, verdict="withdraw", reason="Not needed.")
    assert len(call("queue/mine")["waiting"]) == len(flags) - 1


def check_renaming():
    for prefix in ["APP", "SYS"]:
        systems = [f"{prefix}{number}" for number in range(40)]
        check_import([(f"p{number}", "Sales", "Rep", systems) for number in range(10_000)])


def fullest_company(title, systems):
    count = (MAX_FILE_BYTES - len(HEADINGS)) // len(row_of("p00000", "D", title, systems).encode())
    return [(f"p{number:05}", "D", title, systems) for number in range(count)]


def check_fullest_files(system_count, letters):
    """One file adds everyone, and the next changes all their titles and systems."""
    for letter in letters:
        check_import(fullest_company(letter, [f"{letter}{it}" for it in range(system_count)]))


on_new_server(check_review)
on_new_server(check_renaming)
for system_count, letters in [(0, "ab"), (10, "ab"), (200, "ab"), (200, "ÉЖ")]:
    on_new_server(check_fullest_files, system_count, letters)
