# Where the Project Stalled

A rural road is supposed to cut travel time, bring in traders and eventually raise incomes. When
incomes don't rise, this HTTP service helps to find where the project stalled. The team records the
chain of results that it expects, and evaluators add evidence from the field. The service then walks
back from each disappointing outcome, and separates work that was never delivered from steps that
failed although everything before them succeeded.

It also reports unexplained successes, and shows managers which kinds of link keep failing across
their projects. A project that serves several sites can have each judged on its own evidence.

## Running it

You need Stet and Postgres 14 or later. These commands build the server, start it on a development
database, and wait until it answers at http://127.0.0.1:8080. Its log goes to server.log, and
`kill %1` stops it.

```sh
stet build
export ADMIN_TOKEN=$(openssl rand -hex 16)
kit/bin/with-database tmp/main > server.log 2>&1 &
curl -fs -o /dev/null --retry 60 --retry-delay 1 --retry-all-errors 127.0.0.1:8080/healthz
```

To use your own database, set `DATABASE_URL` and run `tmp/main`. `HOST` and `PORT` say where it
listens, and `HOSTS` lists the names that it answers to.

## An example

The admin adds two people. Ann creates a project and records its chain, and Eve evaluates it. Paste
this into the same shell. It needs Python 3, and curl 7.82 or later.

```sh
api() { curl -sS -X "$2" "127.0.0.1:8080$3" -H "Authorization: Bearer $1" --json "${4-}"; }
field() { python3 -c "import json, sys; print(json.load(sys.stdin)['$1'])"; }
show() { python3 -c "import json, sys
for item in json.load(sys.stdin)['$1']: print(json.dumps({k: item[k] for k in '$2'.split()}))"; }

ann_id=$(api "$ADMIN_TOKEN" POST /accounts '{"name": "Ann", "role": "member"}' | field id)
eve_id=$(api "$ADMIN_TOKEN" POST /accounts '{"name": "Eve", "role": "member"}' | field id)
ann=$(api "$ADMIN_TOKEN" POST "/accounts/$ann_id/token" | field token)
eve=$(api "$ADMIN_TOKEN" POST "/accounts/$eve_id/token" | field token)

project=/projects/$(api "$ann" POST /projects '{"name": "Valley road"}' | field id)
api "$ann" PUT "$project/members/$eve_id" '{"role": "evaluator"}'
api "$ann" PUT "$project/chain" '{"chain": {
  "work": [{"key": "road", "title": "Road paved", "unit": "km", "target": {"at_least": 40},
            "due_on": "2025-01-01"}],
  "outcomes": [
    {"key": "travel", "title": "Travel time falls", "unit": "minutes", "target": {"at_most": 45}},
    {"key": "traders", "title": "Traders come", "unit": "a week", "target": {"at_least": 12}},
    {"key": "income", "title": "Incomes rise", "unit": "USD", "target": {"at_least": 900}}],
  "assumptions": [{"key": "peace", "title": "The district stays safe"}],
  "links": [
    {"key": "faster", "kind": "road-to-access", "requires": ["road"], "leads_to": "travel",
     "delay_days": 30},
    {"key": "trade", "kind": "access-to-trade", "requires": ["travel"], "leads_to": "traders",
     "delay_days": 90, "assumes": ["peace"]},
    {"key": "earn", "kind": "trade-to-income", "requires": ["traders"], "leads_to": "income",
     "delay_days": 120}]}}' > /dev/null

for seen in '"subject": "road", "observed_on": "2025-01-01", "value": 41.5' \
            '"subject": "travel", "observed_on": "2025-03-01", "value": 40' \
            '"subject": "peace", "observed_on": "2026-01-01", "holds": true' \
            '"subject": "income", "observed_on": "2026-01-01", "value": 600' \
            '"subject": "traders", "observed_on": "2026-01-01", "value": 3'; do
  api "$eve" POST "$project/evidence" "{$seen, \"source\": \"Field visit\"}" > /dev/null
done

api "$ann" GET "$project/diagnosis" | show disappointments "outcome undelivered_work failed_links"
api "$ann" GET "$project/diagnosis" | show links "key verdict"
api "$ann" GET /link-failures | show kinds "kind projects failed worked undecided"
```

`show` picks a few fields from one list in a reply, so this is all that the example prints:

```
{"outcome": "traders", "undelivered_work": [], "failed_links": ["trade"]}
{"outcome": "income", "undelivered_work": [], "failed_links": ["trade"]}
{"key": "faster", "verdict": "worked"}
{"key": "trade", "verdict": "failed"}
{"key": "earn", "verdict": "blocked"}
{"kind": "access-to-trade", "projects": 1, "failed": 1, "worked": 0, "undecided": 0}
{"kind": "road-to-access", "projects": 1, "failed": 0, "worked": 1, "undecided": 0}
{"kind": "trade-to-income", "projects": 1, "failed": 0, "worked": 0, "undecided": 1}
```

The road was built and travel got faster, but the traders didn't come. So the diagnosis traces both
disappointments to `trade`, and doesn't blame `earn`, which never had its chance. The tally counts
the project once for that failure, though two outcomes depended on it.

## What you can rely on

A link is blamed only when all that it requires was achieved and its waiting period has passed.
Missing evidence stays unknown, and a project counts once in a tally. Those three rules are proved of
the code that judges a project, for any chain and any evidence. The code around it, which loads the
data, checks who's asking and writes the reply, is only tested. A request can still fail or run out
of time.

The numbers below are those of the rules in NOTES.md.

### Proved

- **Blame is fair (1, 3).** A link has failed only if its required results stayed achieved through
  the wait, its assumptions were seen to hold, and its outcome was short afterward. It's never listed
  as failed if it requires work that's listed as undelivered.
- **Missing evidence decides nothing (2).** A result with no measurement is unknown, and no link that
  requires it or leads to it has failed or worked. Nothing observed after `as_of` counts.
- **Credit is earned (14).** A link hasn't worked if its outcome has stood achieved since more than
  the link's delay before one of its required results was first seen met.
- **A verdict stands (8).** A link that failed, worked or had a broken assumption stays so, whatever
  is observed on later days, until its outcome is measured again.
- **Each missed outcome is traced back (16),** and gets just the reasons that "How a chain is judged"
  describes, with none from behind a result that isn't due.
- **A success is called unexplained (4)** just when every link to it requires a result that the
  evidence rules out.
- **Each site is judged in the same way (10, 11),** by its own evidence, targets and dates. No site
  changes the verdict on a project-wide link.
- **The tally counts a project once in a row (5, 12),** however many of its links or sites failed.
  A merge never changes which links count in the row of a kind that it doesn't name.
- **A chain is only saved (7)** if its checks passed and it replaces the latest revision that the
  server found.
- **No stored token signs in as the admin (9).**

The database also checks each write. It keeps revisions and evidence unchanged until their project
is deleted, apart from an entry's withdrawal (7). It refuses an evaluator's second entry in a project
under the same key (15), the loss of a project's last manager, and an account's 501st project.

### Only tested

- **The exact day that an outcome is due** says when a short one is missed, so much of the above
  depends on it. It's compared with a plain model on thousands of random projects, which also show
  that every disappointment gets some reason (16), and that one site changes nothing at another (10).
- **The reports as they're sent** are compared with that model on 28 random projects. That covers
  leaving out withdrawn entries, sorting entries by site, a success's `without`, the overview, the
  reading of `merge`, and giving the tally each link and each site once.
- **Access (6, 9)** is tested by trying each route as an outsider and in each role that it should
  refuse. Other tests cover signing in, and which projects are in a manager's tally.
- **Writes (7, 15)** are tested for bad input, revisions that would lose evidence, late retries and
  the quotas, also with several callers at once. So is the rule that a merge changes nothing else (13).
- **The largest projects** go through the built server in the scripts in test/. Those in slow/ tally
  500 of them, which has taken 6 to 25 seconds, or 28 seconds to two minutes with 50 sites in each.
  Links that stay undecided through years of daily checks can double the latter.

## Known limits

- **Stop every older server before you upgrade.** One that's left running goes on serving. If it's
  from before there were sites, it pools their evidence, and drops them from any chain that it saves.
  If it's from before entries kept their keys, its entries can only be retried for a day.
- **A project's last manager can't leave,** even if they were made its manager without being asked.
  They have to appoint another, or delete the project with its evidence.
- **A manager can withdraw the evidence against their own project,** by appointing another manager
  and then becoming an evaluator. The entry shows who withdrew it, but no route shows who changed a
  role.
- **Give accounts only to trusted colleagues.** Any account can add another to a project without
  asking, which can change their tally. It can also store a great deal, and nothing limits its rate
  of requests.

## Routes

Each takes a bearer token. A project's members are each a `manager`, on the `team` or an
`evaluator`, and anyone else gets 404. `…` stands for `/projects/:project`.

| Route | Who | What it does |
|-|-|-|
| `POST /accounts` | Staff | Adds an account, whose `role` is `member` or `staff` |
| `GET /accounts` | Staff | Lists every account's `id`, `name` and `role`, in order of id |
| `POST /accounts/:id/token` | Staff | Issues its token, and ends the last one. The admin's account gets 403, since only `ADMIN_TOKEN` signs in as that |
| `POST /projects`, `GET /projects` | Anyone | Creates a project to manage, or lists one's own |
| `DELETE …` | Manager | Deletes the project, with its chain and evidence |
| `GET …/members`, `POST …/leave` | Member | Lists the members, or leaves |
| `PUT` or `DELETE …/members/:account` | Manager | Gives someone a role, or removes them |
| `PUT …/chain` | Manager, team | Saves a revision. After the first, `replaces` has to be the current one's number |
| `GET …/chain?revision=` | Member | Shows the current revision, or an earlier one |
| `POST …/evidence` | Evaluator | Adds a result's `value`, or whether an assumption `holds`, with a `site` just if the subject is by site |
| `POST …/evidence/:id/withdraw` | Evaluator | Stops an entry from counting, and keeps it on record |
| `GET …/evidence?subject=&site=` | Member | Lists the entries |
| `GET …/diagnosis?as_of=&site=` | Member | Reports the disappointments, the unexplained successes, and how each part stands |
| `GET /link-failures?as_of=&merge=` | Anyone | Tallies each kind of link over the projects that they manage |
| `GET /healthz` | No token | Says that the server is up |

A list takes `limit`, and `after` with the last page's `next`. An error is `{"error": …}`, often with
a `code` and a `field`. Each `GET` but `/healthz` gives 400 for a query name that it doesn't take, even
with an empty value, with that name as `field`. A 401, 403 or 404 for lack of access comes first.

A write to a project can be retried safely with an `idempotency-key` header. A retry has the same
sender, path and key, and the same body byte for byte. Its reply has the header `x-already-done`.
- **An entry of evidence can be retried however late.** The retry gets 201 with the first entry as it
  is by then, and adds nothing. With only the body different, it gets 409 `key_reused`.
- **Any other write can be retried for a day,** and after that it's done again. The same goes for an
  entry that was saved by a build from before entries kept their keys. A retry of a withdrawal shows
  the entry as it is by then.
- **A key is taken for a day after a write.** Its sender gets 409 `key_reused` for any other write
  under it, even in another project, unless that's a retry of an entry.

## How a chain is judged

*Work* is what the project delivers itself, by a date. An *outcome* should follow through a *link*,
within that link's delay, once all that the link requires is achieved. Several links to one outcome
are separate routes to it. The latest day's evidence says how a result or an assumption stands,
however old that is. For a link, an assumption is unchecked until it's checked on or after the day
that the link's required results were all achieved. An unchecked one neither holds nor is broken.

| A result is | If |
|-|-|
| `achieved` | It meets its target |
| `missed` | It was short on or after the day that it was due. A missed outcome is a disappointment |
| `not_due` | It's short, with time left |
| `unknown` | It has no measurement, that day's disagree, or it was short and hasn't been measured since it fell due |

| A link is | If |
|-|-|
| `failed` | All that it requires is achieved, its assumptions hold, and its outcome was short after the wait. Only this is blame |
| `assumption_broken` | It would have failed, but one of its assumptions is broken |
| `blocked` | Its outcome isn't achieved, and a result that it requires was missed |
| `waiting` | Its outcome isn't achieved and it isn't blocked, and a required result or its own wait has time left |
| `worked` | All that it requires is achieved, and so is its outcome, by a measurement from then or later. Each required result was first seen met no more than the link's delay after the outcome's `achieved_since` |
| `bypassed` | Its outcome came about without a required result, by rule 4 in NOTES.md. If every link to an outcome is bypassed, that's an unexplained success |
| `unknown` | The evidence doesn't say |

So a target that's been met ever since an early baseline can't show that a link worked, even if the
measurements have got better since. The link stays `unknown`, unless it's `bypassed`.

Once the evidence observed up to some day makes a link `failed`, `assumption_broken` or `worked`,
that verdict stands until its outcome is measured again, in the tally too. It keeps that day's
broken assumptions, and that day's `wait_ends_on`, which counts toward its outcome's due day.
Results and assumptions still show how they stand now.

The walk goes back from each disappointment through missed and unknown results. It stops at achieved
ones, and at links that are `failed` or `assumption_broken`. It also stops at a result whose `due_on`
is later than `as_of`, by the site's own days at a site. It reaches that result, but not the links to
it or anything behind them, unless another way leads there. Of all that it reaches, it lists:

| List | What's in it |
|-|-|
| `undelivered_work`, `lapsed_work` | Missed work that was never seen to meet its target, or that once was |
| `failed_links`, `waiting_links` | The links that are `failed`, or `waiting` |
| `broken_assumptions` | The broken assumptions of each link that's `assumption_broken` |
| `evidence_needed` | Each `unknown` result. For an `unknown` link whose wait is over, also its outcome unless that was short after the wait, and its unchecked or disputed assumptions |

### Sites

A chain may have up to 50 `sites`, and any work, outcome or assumption may have `"by_site": true`.
A link is by site if its outcome is. Everything else is project-wide. A site may have its own
`targets` for by-site results, and its own `due_on` for by-site work.

    "sites": [{"key": "ford", "title": "Ford"},
              {"key": "lake", "title": "Lake", "targets": {"travel": {"at_most": 70}},
               "due_on": {"road": "2025-06-01"}}]

| A chain gets 400 with | If |
|-|-|
| `repeated_key` | A site shares its key with another site or part |
| `no_sites` | Something is by site, and there are no sites |
| `not_by_site` | A site's target isn't for a by-site result, or its date isn't for by-site work |
| `needs_site` | A project-wide link requires or assumes something by site |
| `too_late` | An outcome would be due after the year 9999, at any site |

With `?site=`, the diagnosis covers the whole chain as though that site were a project of its own,
with its targets and dates, its entries and the project-wide entries. A site that isn't in the
current chain gets 404. Without `site`, it covers the project-wide parts, and adds an overview:

| List | What's in it, in the chain's order |
|-|-|
| `sites` | Each site's `key` and `title`, its `missed` by-site results and its `unexplained` by-site outcomes |
| `site_links` | Each by-site link's `key`, `kind` and `verdicts`, such as `{"worked": ["ford"], "failed": ["lake"]}` |

### The tally

The tally has a row for each kind of link, and matches kinds by their exact key. A project counts
once in a row, by all of its links there, project-wide and at every site. It's `failed` if any of
those failed, or else `worked` if any worked, or else `undecided`. The row's `sites` counts each site
once in the same way, by just the by-site links.

Teams may have several names for one kind of link. `merge` takes up to 50 `from:to` pairs, and counts
each `from` as its `to`, which can be a new name.

    GET /link-failures?merge=market-access:access-to-trade,more-traders:access-to-trade

A `from` then has no row, and a project or a site counts once in the row of its `to`. With or without
a merge, a row's `includes` lists the kinds that it covers and that a counted project uses, in the
order of their keys. Rows go by most failures and then by name, and `failed_in` is in the order of
`projects`. A merge lasts for that request alone, and an empty one is the same as none.

A merge gets 400, with the field `merge`, if a pair isn't two keys with one colon between them, there
are more than 50 pairs, a `from` is given twice, or a kind is both a `from` and a `to`. That's so
whether or not any project uses those kinds.

NOTES.md has the finer rules and the limits.
