#!/usr/bin/env python3
"""Runs the built server on projects whose links all stay undecided through years of daily checks.

That's the longest search for the day that decides a link. The argument says how many copies of each
project its manager has.
"""
import sys
from concurrent.futures import ThreadPoolExecutor
from datetime import date, timedelta

from served import FAN_IN, PARTS, SITES, add_person, call, copy_project, key, largest_chain, serve, sql, with_sites

PROJECTS = int(sys.argv[1]) if len(sys.argv) > 1 else 5
CHECKS = 10_000 - 2 * PARTS
CALLERS = 16
FIRST_CHECK = date(1991, 1, 1)


# Each of these lists a check for each day, as the assumption's number and whether it holds. Only
# the last check decides the links.
def one_unchecked():
    return [(1 + day % (FAN_IN - 1), True) for day in range(CHECKS - 1)] + [(0, True)]


def one_recovered():
    return [(0, True)] + [(1 + day % (FAN_IN - 1), False) for day in range(CHECKS - 3)] + [(0, False)]


def recovering_in_turn():
    """Each breaks only once the next has recovered, and so started the wait again."""
    turns = CHECKS // 2 - FAN_IN
    checks = [(0, True)]
    for turn in range(turns):
        checks += [((turn + 1) % FAN_IN, True), (turn % FAN_IN, False)]
    return checks + [(turns % FAN_IN, False)]


def shared_chain():
    """Every link requires as much work as it can, and they all assume the same things."""
    chain = largest_chain()
    for n, link in enumerate(chain["links"]):
        link["requires"] = [key("w", (n + m) % PARTS) for m in range(FAN_IN)]
        link["assumes"] = [key("a", m) for m in range(FAN_IN)]
    return chain


def add_projects(manager_id, manager, broken_before, checks):
    """The work was delivered in 1990, and the outcomes were short later that year."""
    entries = [(key("w", n), "1990-02-01", 1, "null") for n in range(PARTS)]
    entries += [(key("o", n), "1990-06-01", 0, "null") for n in range(PARTS)]
    entries += [(key("a", n), "1990-01-01", "null", False) for n in range(broken_before)]
    entries += [(key("a", n), FIRST_CHECK + timedelta(day), "null", holds) for day, (n, holds) in enumerate(checks)]
    rows = ",".join("('{}', date '{}', {}, {})".format(*entry) for entry in entries)
    for _ in range(PROJECTS):
        project = call(manager, "POST", "/projects", {"name": "Checked daily"}, 201)["id"]
        call(manager, "PUT", f"/projects/{project}/chain", {"chain": shared_chain()})
        sql(f"""
            insert into evidence (project_id, author_id, source, subject, observed_on, value, holds)
            select '{project}', {manager_id}, 'Survey', * from (values {rows}) entry""")
    sql("analyze evidence")
    return f"/projects/{project}"


def check_sites(source, verdict):
    """Every link leads to one outcome, so that one entry for each site starts every search again."""
    chain = with_sites(shared_chain(), ["outcomes"])
    chain["outcomes"] = chain["outcomes"][:1]
    for link in chain["links"]:
        link["leads_to"] = key("o", 0)
    manager_id, manager = add_person("bo")
    project = call(manager, "POST", "/projects", {"name": "Many villages"}, 201)["id"]
    call(manager, "PUT", f"/projects/{project}/chain", {"chain": chain})
    sql(f"""
        insert into evidence (project_id, author_id, source, subject, site, observed_on, value, holds)
        select '{project}', {manager_id}, 'Survey', * from (
          select subject, site, observed_on, value, holds from evidence
          where project_id = '{source}' and subject not like '%o%'
          union all
          select '{key("o", 0)}', lpad('s' || n, 64, 'x'), date '1990-06-01' + n, 0, null
          from generate_series(0, {SITES - 1}) n) entry""")
    copy_project(project, manager_id, PROJECTS)

    # These are the slowest diagnoses, so a crowd of them is the likeliest to run out of CPU time.
    with ThreadPoolExecutor(CALLERS) as threads:
        for found in threads.map(lambda _: call(manager, "GET", f"/projects/{project}/diagnosis"), range(CALLERS)):
            assert [len(link["verdicts"][verdict]) for link in found["site_links"]] == [SITES] * PARTS

    kinds = call(manager, "GET", "/link-failures")["kinds"]
    column = "failed" if verdict == "failed" else "undecided"
    assert sum(kind["sites"][column] for kind in kinds) == PROJECTS * PARTS * SITES


def run():
    for verdict, broken_before, checks in [
        ("failed", 0, one_unchecked()),
        ("assumption_broken", 1, one_recovered()),
        ("assumption_broken", FAN_IN, recovering_in_turn()),
    ]:
        manager_id, manager = add_person("ann")
        project = add_projects(manager_id, manager, broken_before, checks)
        day_before_last = FIRST_CHECK + timedelta(len(checks) - 2)
        for query, expected in [("", verdict), (f"?as_of={day_before_last}", "unknown")]:
            links = call(manager, "GET", f"{project}/diagnosis{query}")["links"]
            assert [link["verdict"] for link in links] == [expected] * PARTS

        kinds = call(manager, "GET", "/link-failures")["kinds"]
        assert [kind["failed"] for kind in kinds] == [PROJECTS if verdict == "failed" else 0] * PARTS
        check_sites(project.removeprefix("/projects/"), verdict)


serve(run)
