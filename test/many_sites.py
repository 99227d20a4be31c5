#!/usr/bin/env python3
"""Runs the built server on the largest projects, each with the most sites that it can have.

The argument says how many copies of each project its manager has.
"""
import sys

from served import (FAN_IN, PARTS, SITES, add_person, add_withdrawn, call, check_largest_merge, copy_project, key,
                    largest_chain, serve, sql, with_sites)

PROJECTS = int(sys.argv[1]) if len(sys.argv) > 1 else 5
OWN = 80  # Each site has this many dates and targets of its own, which is what a body has room for.


# Each of these gives a chain, its evidence, and how many of its links fail at every site but the first.
def all_by_site():
    chain = with_sites(largest_chain(), ["work", "outcomes", "assumptions"])
    seen = [("w", n, 1, "null") for n in range(89)] + [("o", n, 0, "null") for n in range(90)]
    seen += [("a", n, "null", True) for n in range(FAN_IN)]
    for site in chain["sites"]:
        site["due_on"] = {key("w", n): "2020-06-01" for n in range(OWN)}
        site["targets"] = {key("o", n): {"at_least": 2} for n in range(OWN)}
    return chain, [(site, *entry) for site in range(SITES) for entry in seen], 1


def all_under_way():
    """The work and the assumptions are the whole project's, so nearly every link is decided at every site."""
    chain = with_sites(largest_chain(), ["outcomes"])
    for n, link in enumerate(chain["links"]):
        link["requires"] = [key("w", (n + m) % PARTS) for m in range(FAN_IN)]
    entries = [(None, "w", n, 1, "null") for n in range(PARTS)] + [(None, "a", n, "null", True) for n in range(PARTS)]
    return chain, entries + [(site, "o", n, 0, "null") for site in range(SITES) for n in range(191)], 191


def add_evidence(project, author_id, entries):
    """The work is measured a year before anything else. The first site meets every target."""
    rows = []
    for site, letter, n, value, holds in entries:
        if site == 0 and letter == "o":
            value = 2
        place = "null" if site is None else f"'{key('s', site)}'"
        rows.append(f"({place}, '{key(letter, n)}', date '{2021 + (letter != 'w')}-01-01', {value}, {holds})")
    sql(f"""
        insert into evidence (project_id, author_id, source, site, subject, observed_on, value, holds)
        select '{project}', {author_id}, 'Survey', * from (values {",".join(rows)}) entry""")


def run():
    last, failing = key("s", SITES - 1), SITES - 1
    for chain, entries, failures in [all_by_site(), all_under_way()]:
        (manager_id, manager), (evaluator_id, evaluator) = add_person("ann"), add_person("eve")
        project = call(manager, "POST", "/projects", {"name": "Many villages"}, 201)["id"]
        path = f"/projects/{project}"
        call(manager, "PUT", f"{path}/members/{evaluator_id}", {"role": "evaluator"}, 204)
        call(manager, "PUT", f"{path}/chain", {"chain": chain})
        assert call(manager, "GET", f"{path}/chain")["chain"] == chain

        add_withdrawn(project, evaluator_id)
        add_evidence(project, evaluator_id, entries)
        entry = {"subject": key("o", 0), "site": last, "observed_on": "2023-01-01", "value": 0, "source": "s" * 1000}
        call(evaluator, "POST", f"{path}/evidence", entry, 201)
        assert [item["site"] for item in call(manager, "GET", f"{path}/evidence?site={last}")["items"]] == [last] * 100
        copy_project(project, manager_id, PROJECTS)
        call(manager, "PUT", f"{path}/chain", {"replaces": 1, "chain": chain})

        links = call(manager, "GET", f"{path}/diagnosis")["site_links"]
        assert sum(len(link["verdicts"].get("failed", [])) for link in links) == failures * failing
        links = call(manager, "GET", f"{path}/diagnosis?site={last}")["links"]
        assert sum(link["verdict"] == "failed" for link in links) == failures

        kinds = call(manager, "GET", "/link-failures")["kinds"]
        assert (kinds[0]["failed"], kinds[0]["sites"]["failed"]) == (PROJECTS, PROJECTS * failing)
        assert sum(kind["sites"]["failed"] for kind in kinds) == PROJECTS * failing * failures
        assert len(kinds) == 1 + PROJECTS * (PARTS - 1)
        check_largest_merge(manager, kinds)


serve(run)
