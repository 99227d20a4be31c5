#!/usr/bin/env python3
"""Runs the built server on the largest projects, each with the most sites that it can have.

The argument says how many copies of each project its manager has.
"""
import sys

from served import (COUNTED, FAN_IN, PARTS, SITES, Entry, add_entries, add_project, add_withdrawn, call,
                    check_largest_merge, copy_project, key, largest_chain, serve, with_sites)

PROJECTS = int(sys.argv[1]) if len(sys.argv) > 1 else 5
OWN = 80  # Each site has this many dates and targets of its own, which is what a body has room for.
ROOM = COUNTED - 1  # One more entry is posted through the server.


def delivered(count, site=None):
    """The work is measured a year before anything else."""
    return [Entry(key("w", n), "2021-01-01", 1, site=site) for n in range(count)]


def holding(count, site=None):
    return [Entry(key("a", n), "2022-01-01", holds=True, site=site) for n in range(count)]


def surveyed(count, site):
    """The first site meets every target, and the others meet none."""
    return [Entry(key("o", n), "2022-01-01", 2 if site == key("s", 0) else 0, site=site) for n in range(count)]


# Each of these gives a chain, its evidence, and how many of its links fail at every site but the first.
def all_by_site():
    """Each site's share of the room has the first link's assumptions, and is otherwise half work and half outcomes."""
    chain = with_sites(largest_chain(), ["work", "outcomes", "assumptions"])
    results = ROOM // SITES - FAN_IN
    work = results // 2
    entries = []
    for site in chain["sites"]:
        site["due_on"] = {key("w", n): "2020-06-01" for n in range(OWN)}
        site["targets"] = {key("o", n): {"at_least": 2} for n in range(OWN)}
        entries += delivered(work, site["key"]) + surveyed(results - work, site["key"]) + holding(FAN_IN, site["key"])
    return chain, entries, 1


def all_under_way():
    """The work and the assumptions are the whole project's, so nearly every link is decided at every site."""
    chain = with_sites(largest_chain(), ["outcomes"])
    for n, link in enumerate(chain["links"]):
        link["requires"] = [key("w", (n + m) % PARTS) for m in range(FAN_IN)]
    entries = delivered(PARTS) + holding(PARTS)
    outcomes = (ROOM - len(entries)) // SITES  # The sites share the rest of the room.
    for site in chain["sites"]:
        entries += surveyed(outcomes, site["key"])
    return chain, entries, outcomes


def run():
    last, failing = key("s", SITES - 1), SITES - 1
    for chain, entries, failures in [all_by_site(), all_under_way()]:
        project = add_project(chain)
        path, manager, evaluator = project.path, project.manager.token, project.evaluator.token
        add_withdrawn(project)
        add_entries(project, entries)
        entry = {"subject": key("o", 0), "site": last, "observed_on": "2023-01-01", "value": 0, "source": "s" * 1000}
        call(evaluator, "POST", f"{path}/evidence", entry, 201)
        assert [item["site"] for item in call(manager, "GET", f"{path}/evidence?site={last}")["items"]] == [last] * 100
        copy_project(project, PROJECTS, own_kinds=True)
        call(manager, "PUT", f"{path}/chain", {"replaces": 1, "chain": chain})

        links = call(manager, "GET", f"{path}/diagnosis")["site_links"]
        assert sum(len(link["verdicts"].get("failed", [])) for link in links) == failures * failing
        links = call(manager, "GET", f"{path}/diagnosis?site={last}")["links"]
        assert sum(link["verdict"] == "failed" for link in links) == failures

        kinds = call(manager, "GET", "/link-failures")["kinds"]
        assert (kinds[0]["failed"], kinds[0]["sites"]["failed"]) == (PROJECTS, PROJECTS * failing)
        assert sum(kind["sites"]["failed"] for kind in kinds) == PROJECTS * failing * failures
        assert len(kinds) == 1 + PROJECTS * (PARTS - 1)
        check_largest_merge(manager, kinds)


serve(run)
