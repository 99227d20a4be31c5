#!/usr/bin/env python3
"""Runs the built server on the largest chain and the most evidence that its limits allow.

The argument says how many such projects one manager has. It needs PROGRAM, PORT, an empty database
in DATABASE_URL, and psql, which copies rows that would be slow to post.
"""
import sys

from served import (PARTS, add_person, add_withdrawn, call, check_largest_merge, copy_project, key, largest_chain,
                    serve, sql)

PROJECTS = int(sys.argv[1]) if len(sys.argv) > 1 else 5
ENTRIES = 10_000


def fill_evidence(project, evaluator_id):
    """Only the first piece of work is delivered, every assumption holds, and every outcome is short."""
    sql(f"""
        insert into evidence (project_id, subject, observed_on, value, holds, source, author_id)
        select '{project}', lpad(letter || n % {PARTS}, 64, 'x'), date '2021-01-01' + n / {PARTS},
          case when letter = 'a' then null when letter = 'w' and n % {PARTS} = 0 then 1 else 0 end,
          case when letter = 'a' then true end, 'Survey', {evaluator_id}
        from generate_series(0, {(ENTRIES - 1) // 3 - 1}) n, unnest(array['w', 'o', 'a']) letter""")


def run():
    (manager_id, manager), (evaluator_id, evaluator) = add_person("ann"), add_person("eve")
    project = call(manager, "POST", "/projects", {"name": "Largest"}, 201)["id"]
    path = f"/projects/{project}"
    call(manager, "PUT", f"{path}/members/{evaluator_id}", {"role": "evaluator"}, 204)
    chain = largest_chain()
    call(manager, "PUT", f"{path}/chain", {"chain": chain})
    assert call(manager, "GET", f"{path}/chain")["chain"] == chain

    add_withdrawn(project, evaluator_id)
    fill_evidence(project, evaluator_id)
    entry = {"subject": key("w", 0), "observed_on": "2022-01-01", "value": 1, "source": "s" * 1000}
    call(evaluator, "POST", f"{path}/evidence", entry, 201)
    assert call(evaluator, "POST", f"{path}/evidence", entry, 409)["code"] == "over_quota"
    assert len(call(manager, "GET", f"{path}/evidence")["items"]) == 100
    copy_project(project, manager_id, PROJECTS)
    call(manager, "PUT", f"{path}/chain", {"replaces": 1, "chain": chain})

    last = call(manager, "GET", f"{path}/diagnosis")["disappointments"][-1]
    assert last["failed_links"] == [key("l", 0)]
    assert last["undelivered_work"] == [key("w", n) for n in range(1, PARTS)]

    kinds = call(manager, "GET", "/link-failures")["kinds"]
    assert (kinds[0]["kind"], kinds[0]["failed"], kinds[1]["failed"]) == (key("k", 0), PROJECTS, 0)
    assert len(kinds) == 1 + PROJECTS * (PARTS - 1)
    check_largest_merge(manager, kinds)

    sql(f"""
        insert into chain_revision (project_id, revision, author_id, chain)
        select project_id, 1000, author_id, chain from chain_revision
        where project_id = '{project}' and revision = 2""")
    refusal = call(manager, "PUT", f"{path}/chain", {"replaces": 1000, "chain": chain}, 409)
    assert refusal["code"] == "over_quota"

    sql(f"""
        with added as (insert into project (name) select n from generate_series({PROJECTS + 1}, 500) n returning id)
        insert into membership select id, {manager_id}, 'manager' from added""")
    call(manager, "POST", "/projects", {"name": "One too many"}, 409)
    call(manager, "DELETE", path, status=204)
    call(manager, "POST", "/projects", {"name": "Room for one"}, 201)


serve(run)
