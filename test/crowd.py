#!/usr/bin/env python3
"""Asks the built server for many large reports at once, since only that has real limits on CPU time."""
import http.client
import os
import select
from concurrent.futures import ThreadPoolExecutor

from served import ADMIN, PARTS, add_person, call, largest_chain, serve, sql

# One tally of these takes longer than a request's usual 250 ms. There are as many managers as the
# server has connections to its database.
PROJECTS, MANAGERS = 100, 16


def add_portfolio(managers):
    """Gives the managers the same projects, each with the largest chain. Returns the first's path."""
    _, token = managers[0]
    project = call(token, "POST", "/projects", {"name": "1"}, 201)["id"]
    call(token, "PUT", f"/projects/{project}/chain", {"chain": largest_chain()})
    sql(f"""
        insert into project (name) select n from generate_series(2, {PROJECTS}) n;
        insert into membership select id, account, 'manager'
        from project, unnest(array{[account for account, _ in managers]}) account on conflict do nothing;
        insert into chain_revision (project_id, revision, author_id, chain)
        select id, 1, author_id, chain from project, chain_revision where id <> '{project}'""")
    return f"/projects/{project}"


def at_once(managers, path):
    with ThreadPoolExecutor(len(managers)) as threads:
        return list(threads.map(lambda manager: call(manager[1], "GET", path), managers))


def send_unread(token, path):
    connection = http.client.HTTPConnection("127.0.0.1", int(os.environ["PORT"]))
    connection.request("GET", path, headers={"authorization": f"Bearer {token}"})
    return connection


def check_flood_holds_up_nobody(flooder, bystander):
    """Someone else can tally and write while nearly all of one account's requests are still waiting."""
    flood = [send_unread(flooder, "/link-failures") for _ in range(4 * MANAGERS)]
    sockets = [connection.sock for connection in flood]
    select.select(sockets, [], [], 120)  # By the first reply, the server has taken them all.
    call(bystander, "GET", "/link-failures")
    call(bystander, "POST", "/projects", {"name": "Meanwhile"}, 201)
    answered = len(select.select(sockets, [], [], 0)[0])
    for connection in flood:
        connection.close()
    assert answered < 8, f"The bystander waited behind {answered} requests of one account."


def run():
    managers = [add_person(f"manager {n}") for n in range(MANAGERS)]
    project = add_portfolio(managers)
    tally = call(managers[0][1], "GET", "/link-failures")
    assert [kind["undecided"] for kind in tally["kinds"]] == [PROJECTS] * PARTS

    # Every read gives each of a crowd the answer that it gives to one caller. Fixing the day keeps
    # that true over midnight.
    parts = ["members", "chain", "evidence", "diagnosis?as_of=2025-01-01"]
    for path in ["/projects", "/link-failures?as_of=2025-01-01"] + [f"{project}/{part}" for part in parts]:
        alone = call(managers[0][1], "GET", path)
        replies = at_once(managers, path)
        assert all(reply == alone for reply in replies), path

    accounts = call(ADMIN, "GET", "/accounts")
    assert at_once([(1, ADMIN)] * MANAGERS, "/accounts") == [accounts] * MANAGERS

    check_flood_holds_up_nobody(managers[0][1], managers[1][1])


serve(run)
