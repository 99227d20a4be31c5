#!/usr/bin/env python3
"""Runs the built server on projects whose links all stay undecided through years of daily checks.

That's the longest search for the day that decides a link. The argument says how many copies of each
project its manager has.
"""
import sys
from concurrent.futures import ThreadPoolExecutor
from datetime import date, timedelta

from served import (COUNTED, FAN_IN, PARTS, SITES, Entry, add_entries, add_project, call, copy_project, key,
                    largest_chain, serve, with_sites)

PROJECTS = int(sys.argv[1]) if len(sys.argv) > 1 else 5
CHECKS = COUNTED - 2 * PARTS
CALLERS = 16
FIRST_CHECK = date(1991, 1, 1)


# Each of these lists a check for each day, as the assumption's number and whether it holds. Only
# the last check decides the links.
def one_unchecked():
    return [(1 + day % (FAN_IN - 1), True) for day in range(CHECKS - 1)] + [(0, True)]


def one_recovered():
    return [(0, True)] + [(1 + day % (FAN_IN - 1), False) for day in range(CHECKS - 3)] + [(0, False)]


def recovering_in_turn():
    """Each breaks only once the next has recovered, and so started the wait again."""
    turns = CHECKS // 2 - FAN_IN
    checks = [(0, True)]
    for turn in range(turns):
        checks += [((turn + 1) % FAN_IN, True), (turn % FAN_IN, False)]
    return checks + [(turns % FAN_IN, False)]


def shared_chain():
    """Every link requires as much work as it can, and they all assume the same things."""
    chain = largest_chain()
    for n, link in enumerate(chain["links"]):
        link["requires"] = [key("w", (n + m) % PARTS) for m in range(FAN_IN)]
        link["assumes"] = [key("a", m) for m in range(FAN_IN)]
    return chain


def groundwork(broken_before, checks):
    """The work was delivered in 1990, some assumptions had broken before that, and the checks came later."""
    entries = [Entry(key("w", n), "1990-02-01", 1) for n in range(PARTS)]
    entries += [Entry(key("a", n), "1990-01-01", holds=False) for n in range(broken_before)]
    entries += [Entry(key("a", n), FIRST_CHECK + timedelta(day), holds=holds) for day, (n, holds) in enumerate(checks)]
    return entries


def check_project_wide(entries, last_check, verdict):
    """Every outcome was short in 1990, and hasn't been measured since."""
    project = add_project(shared_chain())
    add_entries(project, entries + [Entry(key("o", n), "1990-06-01", 0) for n in range(PARTS)])
    copy_project(project, PROJECTS, own_kinds=False)

    manager = project.manager.token
    for query, expected in [("", verdict), (f"?as_of={last_check - timedelta(1)}", "unknown")]:
        links = call(manager, "GET", f"{project.path}/diagnosis{query}")["links"]
        assert [link["verdict"] for link in links] == [expected] * PARTS

    kinds = call(manager, "GET", "/link-failures")["kinds"]
    assert [kind["failed"] for kind in kinds] == [PROJECTS if verdict == "failed" else 0] * PARTS


def check_sites(entries, verdict):
    """Every link leads to one outcome, so that one entry for each site starts every search again."""
    chain = with_sites(shared_chain(), ["outcomes"])
    chain["outcomes"] = chain["outcomes"][:1]
    for link in chain["links"]:
        link["leads_to"] = key("o", 0)
    project = add_project(chain)
    surveys = [Entry(key("o", 0), date(1990, 6, 1) + timedelta(n), 0, site=key("s", n)) for n in range(SITES)]
    add_entries(project, entries + surveys)
    copy_project(project, PROJECTS, own_kinds=True)

    # These are the slowest diagnoses, so a crowd of them is the likeliest to run out of CPU time.
    manager = project.manager.token
    with ThreadPoolExecutor(CALLERS) as threads:
        for found in threads.map(lambda _: call(manager, "GET", f"{project.path}/diagnosis"), range(CALLERS)):
            assert [len(link["verdicts"][verdict]) for link in found["site_links"]] == [SITES] * PARTS

    kinds = call(manager, "GET", "/link-failures")["kinds"]
    column = "failed" if verdict == "failed" else "undecided"
    assert sum(kind["sites"][column] for kind in kinds) == PROJECTS * PARTS * SITES


def run():
    for verdict, broken_before, checks in [
        ("failed", 0, one_unchecked()),
        ("assumption_broken", 1, one_recovered()),
        ("assumption_broken", FAN_IN, recovering_in_turn()),
    ]:
        entries = groundwork(broken_before, checks)
        check_project_wide(entries, FIRST_CHECK + timedelta(len(checks) - 1), verdict)
        check_sites(entries, verdict)


serve(run)
