#!/usr/bin/env python3
"""Runs the built server on the largest chain and the most evidence that its limits allow.

The argument says how many such projects one manager has. It needs PROGRAM, PORT, an empty database
in DATABASE_URL, and psql, which copies rows that would be slow to post.
"""
import sys
from datetime import date, timedelta

from served import (COUNTED, PARTS, Entry, add_entries, add_project, add_withdrawn, call, check_largest_merge,
                    copy_project, key, largest_chain, serve, sql)

PROJECTS = int(sys.argv[1]) if len(sys.argv) > 1 else 5


def all_but_one_entry():
    """Only the first piece of work is delivered, every assumption holds, and every outcome is short."""
    entries = []
    for turn in range((COUNTED - 1) // 3):
        n, day = turn % PARTS, date(2021, 1, 1) + timedelta(turn // PARTS)
        entries += [Entry(key("w", n), day, int(n == 0)), Entry(key("o", n), day, 0)]
        entries.append(Entry(key("a", n), day, holds=True))
    return entries


def run():
    chain = largest_chain()
    project = add_project(chain)
    path, manager, evaluator = project.path, project.manager.token, project.evaluator.token
    add_withdrawn(project)
    add_entries(project, all_but_one_entry())
    entry = {"subject": key("w", 0), "observed_on": "2022-01-01", "value": 1, "source": "s" * 1000}
    call(evaluator, "POST", f"{path}/evidence", entry, 201)
    assert call(evaluator, "POST", f"{path}/evidence", entry, 409)["code"] == "over_quota"
    assert len(call(manager, "GET", f"{path}/evidence")["items"]) == 100
    copy_project(project, PROJECTS, own_kinds=True)
    call(manager, "PUT", f"{path}/chain", {"replaces": 1, "chain": chain})

    last = call(manager, "GET", f"{path}/diagnosis")["disappointments"][-1]
    assert last["failed_links"] == [key("l", 0)]
    assert last["undelivered_work"] == [key("w", n) for n in range(1, PARTS)]

    kinds = call(manager, "GET", "/link-failures")["kinds"]
    assert (kinds[0]["kind"], kinds[0]["failed"], kinds[1]["failed"]) == (key("k", 0), PROJECTS, 0)
    assert len(kinds) == 1 + PROJECTS * (PARTS - 1)
    check_largest_merge(manager, kinds)

    sql(f"""
        insert into chain_revision (project_id, revision, author_id, chain)
        select project_id, 1000, author_id, chain from chain_revision
        where project_id = '{project.id}' and revision = 2""")
    refusal = call(manager, "PUT", f"{path}/chain", {"replaces": 1000, "chain": chain}, 409)
    assert refusal["code"] == "over_quota"

    for _ in range(PROJECTS, 500):
        call(manager, "POST", "/projects", {"name": "Empty"}, 201)
    call(manager, "POST", "/projects", {"name": "One too many"}, 409)
    call(manager, "DELETE", path, status=204)
    call(manager, "POST", "/projects", {"name": "Room for one"}, 201)


serve(run)
