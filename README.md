# Where the Project Stalled

A rural road is supposed to cut travel time, bring in traders and eventually raise incomes. When
incomes don't rise, this HTTP service helps to find where the project stalled. The team records the
chain of results that it expects, and evaluators add evidence from the field. The service then walks
back from each disappointing outcome, and separates work that was never delivered from steps that
failed although everything before them succeeded.

It also reports unexplained successes, and shows managers which kinds of link keep failing across
their projects. A project that serves several sites can have each judged on its own evidence.

## Running it

You need Stet and Postgres 14 or later. These commands build the server, start it on a development
database, and wait until it answers at http://127.0.0.1:8080. Its log goes to server.log, and
`kill %1` stops it.

```sh
stet build
export ADMIN_TOKEN=$(openssl rand -hex 16)
kit/bin/with-database tmp/main > server.log 2>&1 &
curl -fs -o /dev/null --retry 60 --retry-delay 1 --retry-all-errors 127.0.0.1:8080/healthz
```

Staff should give accounts only to trusted colleagues. Any account can add another to a project
without asking, which can change their tally. It can also store a great deal, and nothing limits its
rate of requests.

To use your own database, set `DATABASE_URL` and run `tmp/main`. `HOST` and `PORT` say where it
listens, and `HOSTS` lists the names that it answers to.

## An example

The admin adds two people. Ann creates a project and records its chain, and Eve evaluates it. Paste
this into the same shell. It needs Python 3, and curl 7.82 or later.

```sh
api() { curl -sS -X "$2" "127.0.0.1:8080$3" -H "Authorization: Bearer $1" --json "${4-}"; }
field() { python3 -c "import json, sys; print(json.load(sys.stdin)['$1'])"; }
show() { python3 -c "import json, sys
for item in json.load(sys.stdin)['$1']: print(json.dumps({k: item[k] for k in '$2'.split()}))"; }

ann_id=$(api "$ADMIN_TOKEN" POST /accounts '{"name": "Ann", "role": "member"}' | field id)
eve_id=$(api "$ADMIN_TOKEN" POST /accounts '{"name": "Eve", "role": "member"}' | field id)
ann=$(api "$ADMIN_TOKEN" POST "/accounts/$ann_id/token" | field token)
eve=$(api "$ADMIN_TOKEN" POST "/accounts/$eve_id/token" | field token)

project=/projects/$(api "$ann" POST /projects '{"name": "Valley road"}' | field id)
api "$ann" PUT "$project/members/$eve_id" '{"role": "evaluator"}'
api "$ann" PUT "$project/chain" '{"chain": {
  "work": [{"key": "road", "title": "Road paved", "unit": "km", "target": {"at_least": 40},
            "due_on": "2025-01-01"}],
  "outcomes": [
    {"key": "travel", "title": "Travel time falls", "unit": "minutes", "target": {"at_most": 45}},
    {"key": "traders", "title": "Traders come", "unit": "a week", "target": {"at_least": 12}},
    {"key": "income", "title": "Incomes rise", "unit": "USD", "target": {"at_least": 900}}],
  "assumptions": [{"key": "peace", "title": "The district stays safe"}],
  "links": [
    {"key": "faster", "kind": "road-to-access", "requires": ["road"], "leads_to": "travel",
     "delay_days": 30},
    {"key": "trade", "kind": "access-to-trade", "requires": ["travel"], "leads_to": "traders",
     "delay_days": 90, "assumes": ["peace"]},
    {"key": "earn", "kind": "trade-to-income", "requires": ["traders"], "leads_to": "income",
     "delay_days": 120}]}}' > /dev/null

for seen in '"subject": "road", "observed_on": "2025-01-01", "value": 41.5' \
            '"subject": "travel", "observed_on": "2025-03-01", "value": 40' \
            '"subject": "peace", "observed_on": "2026-01-01", "holds": true' \
            '"subject": "income", "observed_on": "2026-01-01", "value": 600' \
            '"subject": "traders", "observed_on": "2026-01-01", "value": 3'; do
  api "$eve" POST "$project/evidence" "{$seen, \"source\": \"Field visit\"}" > /dev/null
done

api "$ann" GET "$project/diagnosis" | show disappointments "outcome undelivered_work failed_links"
api "$ann" GET "$project/diagnosis" | show links "key verdict"
api "$ann" GET /link-failures | show kinds "kind projects failed worked undecided"
```

`show` picks a few fields from one list in a reply, so this is all that the example prints:

```
{"outcome": "traders", "undelivered_work": [], "failed_links": ["trade"]}
{"outcome": "income", "undelivered_work": [], "failed_links": ["trade"]}
{"key": "faster", "verdict": "worked"}
{"key": "trade", "verdict": "failed"}
{"key": "earn", "verdict": "blocked"}
{"kind": "access-to-trade", "projects": 1, "failed": 1, "worked": 0, "undecided": 0}
{"kind": "road-to-access", "projects": 1, "failed": 0, "worked": 1, "undecided": 0}
{"kind": "trade-to-income", "projects": 1, "failed": 0, "worked": 0, "undecided": 1}
```

The road was built and travel got faster, but the traders didn't come. So the diagnosis traces both
disappointments to `trade`, and doesn't blame `earn`, which never had its chance. The tally counts
the project once for that failure, though two outcomes depended on it.

## Routes

Each takes a bearer token. A project's members are each a `manager`, on the `team` or an
`evaluator`, and anyone else gets 404. `…` stands for `/projects/:project`.

| Route | Who | What it does |
|-|-|-|
| `POST /accounts` | Staff | Adds an account, whose `role` is `member` or `staff` |
| `GET /accounts` | Staff | Lists every account's `id`, `name` and `role`, in order of id |
| `POST /accounts/:id/token` | Staff | Issues its token, and ends the last one. The admin's account gets 403, since only `ADMIN_TOKEN` signs in as that |
| `POST /projects`, `GET /projects` | Anyone | Creates a project to manage, or lists one's own |
| `DELETE …` | Manager | Deletes the project, with its chain and evidence |
| `GET …/members`, `POST …/leave` | Member | Lists the members, or leaves |
| `PUT` or `DELETE …/members/:account` | Manager | Gives someone a role, or removes them |
| `PUT …/chain` | Manager, team | Saves a revision. After the first, `replaces` has to be the current one's number |
| `GET …/chain?revision=` | Member | Shows the current revision, or an earlier one |
| `POST …/evidence` | Evaluator | Adds a result's `value`, or whether an assumption `holds`, with a `site` just if the subject is by site |
| `POST …/evidence/:id/withdraw` | Evaluator | Stops an entry from counting, and keeps it on record |
| `GET …/evidence?subject=&site=` | Member | Lists the entries |
| `GET …/diagnosis?as_of=&site=` | Member | Reports the disappointments, the unexplained successes, and how each part stands |
| `GET /link-failures?as_of=&merge=` | Anyone | Tallies each kind of link over the projects that they manage |
| `GET /healthz` | No token | Says that the server is up |

A list takes `limit`, and `after` with the last page's `next`. An error is `{"error": …}`, often with
a `code` and a `field`. Each `GET` but `/healthz` gives 400 for a query name that it doesn't take, even
with an empty value, with that name as `field`. A 401, 403 or 404 for lack of access comes first.

A write to a project can be retried safely with an `idempotency-key` header. A retry has the same
sender, path and key, and the same body byte for byte. Its reply has the header `x-already-done`.
- **An entry of evidence can be retried however late.** The retry gets 201 with the first entry as it
  is by then, and adds nothing. With only the body different, it gets 409 `key_reused`.
- **Any other write can be retried for a day,** and after that it's done again. The same goes for an
  entry that was saved by a build from before entries kept their keys. A retry of a withdrawal shows
  the entry as it is by then.
- **A key is taken for a day after a write.** Its sender gets 409 `key_reused` for any other write
  under it, even in another project, unless that's a retry of an entry.

## How a chain is judged

*Work* is what the project delivers itself, by a date. An *outcome* should follow through a *link*,
within that link's delay, once all that the link requires is achieved. Several links to one outcome
are separate routes to it. The latest day's evidence says how a result or an assumption stands,
however old that is. For a link, an assumption is unchecked until it's checked on or after the day
that the link's required results were all achieved. An unchecked one neither holds nor is broken.

| A result is | If |
|-|-|
| `achieved` | It meets its target |
| `missed` | It was short on or after the day that it was due. A missed outcome is a disappointment |
| `not_due` | It's short, with time left |
| `unknown` | It has no measurement, that day's disagree, or it was short and hasn't been measured since it fell due |

| A link is | If |
|-|-|
| `failed` | All that it requires is achieved, its assumptions hold, and its outcome was short after the wait. Only this is blame |
| `assumption_broken` | It would have failed, but one of its assumptions is broken |
| `blocked` | Its outcome isn't achieved, and a result that it requires was missed |
| `waiting` | Its outcome isn't achieved, and a required result or its own wait has time left |
| `worked` | All that it requires is achieved, and so is its outcome, by a measurement from then or later. Each required result was first seen met no more than the link's delay after the outcome's `achieved_since` |
| `bypassed` | Its outcome came about without a required result, by rule 4 in NOTES.md. If every link to an outcome is bypassed, that's an unexplained success |
| `unknown` | The evidence doesn't say |

So a target that's been met ever since an early baseline can't show that a link worked, even if the
measurements have got better since. The link stays `unknown`, unless it's `bypassed`.

Once the evidence observed up to some day makes a link `failed`, `assumption_broken` or `worked`,
that verdict stands until its outcome is measured again, in the tally too. It keeps that day's
broken assumptions, and that day's `wait_ends_on`, which counts toward its outcome's due day.
Results and assumptions still show how they stand now.

The walk goes back from each disappointment through missed and unknown results. It stops at achieved
ones, and at links that are `failed` or `assumption_broken`. It also stops at a result whose `due_on`
is later than `as_of`, by the site's own days at a site. It reaches that result, but not the links to
it or anything behind them, unless another way leads there. Of all that it reaches, it lists:

| List | What's in it |
|-|-|
| `undelivered_work`, `lapsed_work` | Missed work that was never seen to meet its target, or that once was |
| `failed_links`, `waiting_links` | The links that are `failed`, or `waiting` |
| `broken_assumptions` | The broken assumptions of each link that's `assumption_broken` |
| `evidence_needed` | Each `unknown` result. For an `unknown` link whose wait is over, also its outcome unless that was short after the wait, and its unchecked or disputed assumptions |

### Sites

A chain may have up to 50 `sites`, and any work, outcome or assumption may have `"by_site": true`.
A link is by site if its outcome is. Everything else is project-wide. A site may have its own
`targets` for by-site results, and its own `due_on` for by-site work.

    "sites": [{"key": "ford", "title": "Ford"},
              {"key": "lake", "title": "Lake", "targets": {"travel": {"at_most": 70}},
               "due_on": {"road": "2025-06-01"}}]

| A chain gets 400 with | If |
|-|-|
| `repeated_key` | A site shares its key with another site or part |
| `no_sites` | Something is by site, and there are no sites |
| `not_by_site` | A site's target isn't for a by-site result, or its date isn't for by-site work |
| `needs_site` | A project-wide link requires or assumes something by site |
| `too_late` | An outcome would be due after the year 9999, at any site |

With `?site=`, the diagnosis covers the whole chain as though that site were a project of its own,
with its targets and dates, its entries and the project-wide entries. A site that isn't in the
current chain gets 404. Without `site`, it covers the project-wide parts, and adds an overview:

| List | What's in it, in the chain's order |
|-|-|
| `sites` | Each site's `key` and `title`, its `missed` by-site results and its `unexplained` by-site outcomes |
| `site_links` | Each by-site link's `key`, `kind` and `verdicts`, such as `{"worked": ["ford"], "failed": ["lake"]}` |

### The tally

The tally has a row for each kind of link, and matches kinds by their exact key. A project counts
once in a row, by all of its links there, project-wide and at every site. It's `failed` if any of
those failed, or else `worked` if any worked, or else `undecided`. The row's `sites` counts each site
once in the same way, by just the by-site links.

Teams may have several names for one kind of link. `merge` takes up to 50 `from:to` pairs, and counts
each `from` as its `to`, which can be a new name.

    GET /link-failures?merge=market-access:access-to-trade,more-traders:access-to-trade

A `from` then has no row, and a project or a site counts once in the row of its `to`. With or without
a merge, a row's `includes` lists the kinds that it covers and that a counted project uses, in the
order of their keys. Rows go by most failures and then by name, and `failed_in` is in the order of
`projects`. A merge lasts for that request alone, and an empty one is the same as none.

A merge gets 400, with the field `merge`, if a pair isn't two keys with one colon between them, there
are more than 50 pairs, a `from` is given twice, or a kind is both a `from` and a `to`. That's so
whether or not any project uses those kinds.

NOTES.md has the finer rules and the limits.

## What's proved, and what's tested

The numbers are those of the rules in NOTES.md.

### Proved

These hold for any chain and any evidence, once those are loaded. Loading them and writing the reply
are only tested, and a request can still fail or run out of time. The points from Evidence to
Successes hold at each site too (11).
- **Evidence.** A result is judged by all of its own measurements up to `as_of`, each set against
  its target, and an assumption by all of its own checks up to then. Nothing later counts.
- **Status (2).** Given its due day, a result is `achieved`, `missed` or `not_due` exactly as the
  table above says. One with no measurement is `unknown`. Work is due on its own date. An outcome is
  due no later than the end of any wait that leads to it, but its exact day is only tested.
- **A verdict stands (8).** A link that's `failed`, `assumption_broken` or `worked` keeps its
  verdict, its wait and its broken assumptions, whatever is observed on later days, until its outcome
  is measured again. It's judged by the evidence up to the first day that gave it such a verdict,
  counting from its outcome's last measurement. Any other link is judged by the evidence up to
  `as_of`. Waits, Blame and Credit, below, go by the evidence that the link is judged by.
- **Waits (1).** A wait ends exactly one delay after the last required result was achieved, or after
  a broken or disputed assumption was seen to hold again, if that's later.
- **Blame (1, 2).** A link is `failed` exactly when all of these are true:
  - Its required results are all achieved, and stayed so from the start of the wait.
  - Its outcome was last measured at or after the end of the wait, and was short.
  - Each assumption's last check found that it held, with the required results already achieved.

  It's `assumption_broken` exactly when the first two are true, and such a check found one broken.
- **Credit (2).** A link has only `worked` if its outcome was seen met on a day when its required
  results were all achieved, and none of those had been short since. It never has if its outcome has
  stood achieved since more than the link's delay before one of them was first seen met (14). A link
  is never `failed` or `worked` if its outcome or a required result has no measurement. It's
  `blocked` or `waiting` as the table says, unless it keeps an earlier verdict, and `blocked` if both
  fit.
- **The walk (3).** The disappointments are the missed outcomes. Each of their six lists has just
  what the table above says, once. So work that the walk reaches is always reported as undelivered if
  it was missed and never met. A link in `failed_links` was judged `failed`, was reached from that
  outcome, and requires none of the undelivered work. If it requires lapsed work, that was seen short
  after the day that decided the link. Nothing is listed that only bears on the outcome through a
  result that isn't due (16).
- **Successes (4).** An achieved outcome is listed as unexplained exactly when each link to it
  requires a result that's ruled out, as NOTES.md defines that. Such a result had never been seen
  met by the day of the success. It was seen short on or after that day, or no more than the link's
  delay before it.
- **Sites (10).** At a site, what's by site is judged by just that site's entries, and by the site's
  own targets and dates where it has them. What's project-wide has the same evidence and due day at
  every site as in the project's own diagnosis, and a project-wide link has the same verdict and
  wait. A chain is refused if a project-wide link requires or assumes something by site.
- **The tally (5).** Of the links that the tally is given, each kind has one row, most failures
  first. A project counts once in a row: as `failed` if any of its links there failed, project-wide
  or at a site, or else as `worked` if any worked, or else as `undecided`. The three add up to
  `projects`. Counting a site adds one to just one of the `sites` counts of each kind that it has,
  chosen in the same way. With a merge, all of that holds with each `from` read as its `to`.
- **Merges (12).** An accepted merge has at most 50 pairs, with no `from` twice and no kind on both
  sides. No pair is dropped or added. A `from` has no row. The row of a kind that isn't named counts
  all the links of that kind, and no others. A row's `includes` has just the kinds of the links that
  were counted in it, once each and in order.
- **Revisions (7).** A chain is only saved if its checks passed, and `replaces` is the number of the
  latest revision that the server found. It gets the next number. That the checks keep a revision
  from losing evidence is only tested.
- **The admin (9).** Looking up a stored token never gives the admin's account, whatever the
  database holds.

### Checked by the database on each write

A revision never changes, and an entry of evidence can only be withdrawn, once. Neither can be
deleted while its project exists (7). An entry keeps the key that it was sent under, and no two of
one evaluator's entries in a project keep the same one (15). A project keeps a manager, and an
account has at most 500 projects.

### Only tested

- **What feeds the proofs, and what uses their answers:** reading `as_of` and `site`, loading the
  chain and the evidence, leaving out what's withdrawn, sorting entries by site, choosing a manager's
  projects, giving the tally all of their links and each of their sites once, a success's `without`,
  the overview, and writing replies. The server's diagnoses and tally are compared with a plain model
  on 20 random projects without sites and 8 with them, at three dates each.
- **The rest of merging (12, 13):** reading each pair's `from` and `to`, that a sound `merge` is
  accepted and reaches the tally, the order of `failed_in` and of rows that tie, and that a row that
  isn't named is sent just as it is without the merge. Each of those random tallies is also compared
  with the model under three random merges. Other tests check that a merge changes nothing that's
  stored, and no later or simultaneous tally.
- **The exact day that an outcome is due,** which says when a short one is missed, and that every
  disappointment is given some reason (16). These, the statuses, the verdicts and the walk are checked
  against the model on 3,000 random projects. The due days, statuses and verdicts are also checked
  at each site of 1,000 more, and the walk at each site of 500 of those.
- **That one site changes nothing at another (10),** as a whole, which includes the days that its
  outcomes are due. In 1,000 random projects, one site gets new evidence, targets and dates, and all
  that's said of the other sites and of the project-wide parts has to stay the same.
- **Who may do what (6).** Every route is tried by an outsider and by each role that it should
  refuse. Another test compares what staff and another project's manager are sent with and without a
  hidden project and its evidence. It doesn't compare how long a reply takes.
- **Unknown query names.** Every `GET` route is tried with its own names, the others' and some odd ones.
- **Accounts (9):** that no token is issued for the admin's account, that `ADMIN_TOKEN` and the
  lookup are the only ways to sign in, and what `GET /accounts` shows, and to whom.
- **Changes (7):** that a bad chain, or one that doesn't fit the evidence, fails its checks, that
  an entry's `site` fits its subject, and that simultaneous changes and retries are safe, also at a
  project's limits of 10,000 entries that aren't withdrawn and 20,000 in all.
- **Late retries (15):** that an entry is saved with its key, and what a retry is told. Four random
  histories of entries, retries, withdrawals, other writes and long gaps are checked against a ledger.

test/largest.py runs the largest project through the built server, and slow/portfolio.sh tallies 500
of them, which has taken 6 to 25 seconds, depending on the machine. test/many_sites.py and
slow/sites.sh do the same with 50 sites in each, which has taken 28 to 100 seconds, and up to two
minutes on a busy machine. Each project has 10,000 withdrawn entries beside those that count. Each
script also tallies with the largest merge, which takes about as long.
test/long_checks.py runs projects whose links stay undecided through 9,600 daily checks. With 50
sites, those take about twice as long again to tally. test/crowd.py sends each read from 16 callers
at once, and checks that one account's many tallies hold up nobody else.
