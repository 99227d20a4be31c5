#!/usr/bin/env python3
"""Asks the built server for many large reports at once, since only that has real limits on CPU time."""
import http.client
import os
import select
from concurrent.futures import ThreadPoolExecutor

from served import ADMIN, PARTS, add_member, add_person, add_project, call, copy_project, largest_chain, serve

# One tally of these takes longer than a request's usual 250 ms. There are as many managers as the
# server has connections to its database.
PROJECTS, MANAGERS = 100, 16


def add_portfolio():
    """Gives the managers the same projects, each with the largest chain. Returns one, and their tokens."""
    project = add_project(largest_chain())
    others = [add_person(f"manager {n}") for n in range(1, MANAGERS)]
    for other in others:
        add_member(project, other, "manager")
    copy_project(project, PROJECTS, own_kinds=False)
    return project, [manager.token for manager in [project.manager] + others]


def at_once(tokens, path):
    with ThreadPoolExecutor(len(tokens)) as threads:
        return list(threads.map(lambda token: call(token, "GET", path), tokens))


def send_unread(token, path):
    connection = http.client.HTTPConnection("127.0.0.1", int(os.environ["PORT"]))
    connection.request("GET", path, headers={"authorization": f"Bearer {token}"})
    return connection


def check_flood_holds_up_nobody(flooder, bystander):
    """Someone else can tally and write while nearly all of one account's requests are still waiting."""
    flood = [send_unread(flooder, "/link-failures") for _ in range(4 * MANAGERS)]
    sockets = [connection.sock for connection in flood]
    select.select(sockets, [], [], 120)  # By the first reply, the server has taken them all.
    call(bystander, "GET", "/link-failures")
    call(bystander, "POST", "/projects", {"name": "Meanwhile"}, 201)
    answered = len(select.select(sockets, [], [], 0)[0])
    for connection in flood:
        connection.close()
    assert answered < 8, f"The bystander waited behind {answered} requests of one account."


def run():
    project, managers = add_portfolio()
    tally = call(managers[0], "GET", "/link-failures")
    assert [kind["undecided"] for kind in tally["kinds"]] == [PROJECTS] * PARTS

    # Every read gives each of a crowd the answer that it gives to one caller. Fixing the day keeps
    # that true over midnight.
    parts = ["members", "chain", "evidence", "diagnosis?as_of=2025-01-01"]
    for path in ["/projects", "/link-failures?as_of=2025-01-01"] + [f"{project.path}/{part}" for part in parts]:
        alone = call(managers[0], "GET", path)
        replies = at_once(managers, path)
        assert all(reply == alone for reply in replies), path

    accounts = call(ADMIN, "GET", "/accounts")
    assert at_once([ADMIN] * MANAGERS, "/accounts") == [accounts] * MANAGERS

    check_flood_holds_up_nobody(managers[0], managers[1])


serve(run)
