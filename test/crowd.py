#!/usr/bin/env python3
"""Asks the built server for many large reports at once, since only that has real limits on CPU time."""
from concurrent.futures import ThreadPoolExecutor

from served import PARTS, add_person, call, largest_chain, serve, sql

# One tally of these takes longer than a request's usual 250 ms. There are as many managers as the
# server has connections to its database.
PROJECTS, MANAGERS = 100, 16


def add_portfolio(managers):
    """Gives the managers the same projects, each with the largest chain. Returns the first's path."""
    _, token = managers[0]
    project = call(token, "POST", "/projects", {"name": "1"}, 201)["id"]
    call(token, "PUT", f"/projects/{project}/chain", {"chain": largest_chain()})
    sql(f"""
        insert into project (name) select n from generate_series(2, {PROJECTS}) n;
        insert into membership select id, account, 'manager'
        from project, unnest(array{[account for account, _ in managers]}) account on conflict do nothing;
        insert into chain_revision (project_id, revision, author_id, chain)
        select id, 1, author_id, chain from project, chain_revision where id <> '{project}'""")
    return f"/projects/{project}"


def at_once(managers, path):
    with ThreadPoolExecutor(len(managers)) as threads:
        return list(threads.map(lambda manager: call(manager[1], "GET", path), managers))


def run():
    managers = [add_person(f"manager {n}") for n in range(MANAGERS)]
    add_portfolio(managers)
    for tally in at_once(managers, "/link-failures"):
        assert [kind["undecided"] for kind in tally["kinds"]] == [PROJECTS] * PARTS


serve(run)
