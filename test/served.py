"""What the scripts share: starting the built server, calling it, and filling it with the largest projects."""
import json
import os
import shutil
import subprocess
import sys
import time
import urllib.error
import urllib.request
from collections import namedtuple

ADMIN = "the-admin-token-of-this-script"
PARTS, FAN_IN, SITES, PAIRS = 200, 20, 50, 50
COUNTED, WITHDRAWN = 10_000, 10_000  # Together, these are the most entries that a project can have.

Person = namedtuple("Person", "id token")
Project = namedtuple("Project", "id path manager evaluator")
Entry = namedtuple("Entry", "subject observed_on value holds site", defaults=[None, None, None])


def call(token, method, path, body=None, status=200):
    request = urllib.request.Request(
        f"http://127.0.0.1:{os.environ['PORT']}{path}",
        data=None if body is None else json.dumps(body, ensure_ascii=False).encode(),
        headers={"authorization": f"Bearer {token}", "content-type": "application/json"},
        method=method,
    )
    began = time.monotonic()
    try:
        reply = urllib.request.urlopen(request, timeout=200)
    except urllib.error.HTTPError as refusal:
        reply = refusal
    text = reply.read()
    print(f"{method} {path[:160]}: {reply.status}, {len(text)} bytes, {time.monotonic() - began:.2f} s")
    assert reply.status == status, text[:500]
    return json.loads(text) if text else None


def sql(statement):
    command = ["psql", "-1qv", "ON_ERROR_STOP=1", os.environ["DATABASE_URL"], "-f", "-"]
    subprocess.run(command, input=statement, text=True, check=True)


def add_person(name):
    account = call(ADMIN, "POST", "/accounts", {"name": name, "role": "member"}, 201)["id"]
    return Person(account, call(ADMIN, "POST", f"/accounts/{account}/token", status=201)["token"])


def key(letter, number):
    """The longest key that's allowed, such as xxx…xw7 for the work numbered 7."""
    return f"{letter}{number}".rjust(64, "x")


def largest_chain():
    """Each outcome depends on the ones just before it, so the last one's walk reaches them all."""
    title = "道" * 300
    result = {"title": title, "unit": "u" * 60, "target": {"at_least": 1}, "by_site": False}
    links = []
    for n in range(PARTS):
        earlier = [key("o", m) for m in range(max(0, n - FAN_IN + 1), n)]
        links.append({
            "key": key("l", n),
            "kind": key("k", n),
            "requires": [key("w", n)] + earlier,
            "leads_to": key("o", n),
            "delay_days": 1,
            "assumes": [key("a", (n + m) % PARTS) for m in range(FAN_IN)],
        })
    return {
        "work": [{**result, "key": key("w", n), "due_on": "2020-01-01"} for n in range(PARTS)],
        "outcomes": [{**result, "key": key("o", n)} for n in range(PARTS)],
        "assumptions": [{"key": key("a", n), "title": title, "by_site": False} for n in range(PARTS)],
        "links": links,
        "sites": [],
    }


def with_sites(chain, lists):
    """Gives the chain the most sites that it can have, and makes all that's in those lists by site."""
    sites = [{"key": key("s", n), "title": "道" * 300, "targets": {}, "due_on": {}} for n in range(SITES)]
    return {**chain, "sites": sites, **{name: [{**part, "by_site": True} for part in chain[name]] for name in lists}}


def check_largest_merge(manager, kinds):
    """Merges the most kinds, with the longest keys, into the first of `kinds`, which is the tally with no merge.

    Only the original project uses those kinds, and it has already failed in that row wherever it can.
    """
    row, merged = key("k", 0), [key("k", n) for n in range(1, PAIRS + 1)]
    pairs = "%2C".join(f"{kind}%3A{row}" for kind in merged)
    first, *others = call(manager, "GET", f"/link-failures?merge={pairs}")["kinds"]
    assert first == {**kinds[0], "includes": sorted([row] + merged)}
    assert others == [other for other in kinds[1:] if other["kind"] not in merged]


def add_member(project, person, role):
    call(project.manager.token, "PUT", f"{project.path}/members/{person.id}", {"role": role}, 204)


def add_project(chain):
    """Adds a project with this chain, and with a manager and an evaluator of its own."""
    manager, evaluator = add_person("ann"), add_person("eve")
    created = call(manager.token, "POST", "/projects", {"name": "Original"}, 201)["id"]
    project = Project(created, f"/projects/{created}", manager, evaluator)
    add_member(project, evaluator, "evaluator")
    call(manager.token, "PUT", f"{project.path}/chain", {"chain": chain})
    assert call(manager.token, "GET", f"{project.path}/chain")["chain"] == chain
    return project


def add_entries(project, entries, withdrawn=False):
    """Writes straight to the database, since posting this many would be slow."""
    author = project.evaluator.id
    withdrawal = (author, "now") if withdrawn else (None, None)
    rows = [(project.id, author, "Survey", *withdrawal, *entry) for entry in entries]
    values = ",".join("(" + ",".join("null" if cell is None else f"'{cell}'" for cell in row) + ")" for row in rows)
    sql(f"""
        insert into evidence (project_id, author_id, source, withdrawn_by, withdrawn_at, {", ".join(Entry._fields)})
        values {values}""")


def add_withdrawn(project):
    """Adds the most withdrawn entries that leave room for all of the others. Each would be a success."""
    add_entries(project, [Entry(key("o", n % PARTS), "2024-01-01", 9) for n in range(WITHDRAWN)], withdrawn=True)


def copy_project(project, total, own_kinds):
    """Copies a project that has one revision, with its evidence, until its managers have `total` of them.

    With `own_kinds`, the copies share only their first kind of link, which makes the longest tally.
    """
    # Only a kind has a k after its padding, and (?!0) leaves out the first. A copy writes its number
    # over the end of that padding, so kind 7 of copy 12 ends in x12k7.
    renamed = "regexp_replace(chain::text, 'xxxk(?!0)', lpad(name, 3, 'x') || 'k', 'g')::jsonb"
    sql(f"""
        create temporary table twin as select gen_random_uuid() id, n::text as name from generate_series(2, {total}) n;
        insert into project select * from twin;
        insert into membership select id, account_id, role
        from twin, membership where project_id = '{project.id}' and role = 'manager';
        insert into chain_revision (project_id, revision, author_id, chain)
        select id, 1, author_id, {renamed if own_kinds else "chain"}
        from twin, chain_revision where project_id = '{project.id}';
        insert into evidence (project_id, subject, site, observed_on, value, holds, source, author_id,
          withdrawn_by, withdrawn_at)
        select twin.id, subject, site, observed_on, value, holds, source, author_id, withdrawn_by, withdrawn_at
        from twin, evidence where project_id = '{project.id}' order by twin.id;
        analyze project, membership, chain_revision, evidence""")


def wait_until_ready():
    for _ in range(300):
        try:
            return urllib.request.urlopen(f"http://127.0.0.1:{os.environ['PORT']}/healthz")
        except OSError:
            time.sleep(0.1)
    sys.exit("The server didn't start.")


def serve(script):
    assert shutil.which("psql"), "This needs psql, which comes with Postgres."
    server = subprocess.Popen([os.environ["PROGRAM"]], env={**os.environ, "ADMIN_TOKEN": ADMIN})
    try:
        wait_until_ready()
        script()
    finally:
        server.terminate()
        server.wait()
