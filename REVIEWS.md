# Reviews

Points 7, 8, 11, 13 and 15 have since been fixed. The owner chose to leave the others as built.

## 2027-01-09, at 4ad2a93
**No bug found.**

### What was tried
All of it went through the built server, on Postgres 15.
- A separate model, written for this review, on 900 random projects with sites, disputes and
  withdrawals. It agreed with 6,258 diagnoses and 1,800 tallies, three quarters of them merged.
- The edges of values, dates, text, paging and `merge`, misspelt and repeated fields, an empty chain,
  and a chain in which 50 sites each have their own target and date for everything.
- Strangers, removed members, and retries with the same or another body, project or caller.
- Two servers on one database, racing on revisions, entries, removing each other's managers, deleting
  during a tally, and the limits of 500 projects and 10,000 entries.
- Killing a server three times during 2,500 retried writes. None was lost or doubled.
- The slowest tally that I could build (point 6), and hanging up on it, which freed its turn.

### For the owner to decide
The notes allow each of these, but each could hurt a user. The first four use README.md's chain.
"The usual three" are `road` 41 on 2025-01-01, `travel` 40 on 2025-03-01 and `traders` 3 on
2025-09-01.

1. **A break from long before the project hides a failure.** With the usual three and `peace` holding
   on 2025-09-01, `trade` is `failed`. Add `peace` broken on 2015-01-01, and it's `unknown`, since
   the 2025 check counts as a recovery and moves the end of the wait from 2025-05-30 to 2025-11-30.
   Should a break from before a link began restart its wait?
2. **A first check decides a link, however late it comes.** With the usual three and just one check
   of `peace`, broken on 2026-12-01, `trade` is `assumption_broken`. So unrest 15 months after the
   survey is given as its cause. Should a check that late leave the link `unknown`?
3. **A baseline that already meets its target denies a link credit.** Take `road` 0 and `travel` 44
   on 2024-01-01, `road` 41 on 2025-01-01, and `travel` 20 on 2025-03-01. `faster` is `bypassed`, and
   `travel` is unexplained. The rows for both `worked` and `bypassed` in README.md's table fit this.
4. **A team can revise a failure away.** With `trade` failed, a team member lowers the target for
   `traders` to 3. `trade` has then `worked`, for an earlier `as_of` too. The diagnosis's only sign
   of that is its `revision`. Should it say that a target moved after it was measured?
5. **Dismissed staff can still delete a project.** Sam, on the staff, issues a manager's token and
   keeps it. Once Sam's own token is replaced, the kept one still deletes that manager's project,
   with all of its evidence. No route shows which tokens Sam issued.
6. **The slowest tallies can run out of time when they're asked for together.** Take 500 projects,
   each with 50 sites, 200 links of 20 required results and 20 assumptions, and 9,930 checks spread
   over 200 assumptions. Alone, that tally took 135 seconds. When four managers asked at once, on
   four cores, two were answered in 127 seconds and two got 504 after three minutes. A fifth, with
   one empty project, got 429. I don't count it as a bug, since no real portfolio is likely to be
   near that size.
7. **A full project can never record anything again.** At 10,000 entries, withdrawing one makes no
   room, so a mistake can't be replaced. Fifty sites with four monthly readings each get there in
   just over four years.
8. **A misspelt query is ignored.** `?asof=2025-01-01` gives today's diagnosis, and `?merges=a:b` a
   tally with no merge, each with 200. A misspelt field in a body gets 400.

## 2027-01-09, second review, at cbba4f1
**No bug found.** The code is the same as above, so this looked where that review didn't.

### What was tried
All of it went through the running server, on Postgres 15.
- 500 random lives of a project, mixing entries, withdrawals and 18,631 attempts to revise the chain.
  Each attempt was saved, or got 400 or 409, just as a separate checker said it should.
- 834 diagnoses of those projects and their sites. Each matched that of a new project with no sites,
  no earlier revisions and just the evidence that should count, all entered in a shuffled order.
- Upgrading databases that were written by 89efee8, the first version, and by 2bc4ad2, the last
  without sites. Nothing was lost, and a retry across the upgrade wasn't done twice. But see point 9.
- Cutting 312 database connections during 2,000 retried writes and 500 tallies. No write was lost or
  doubled, and each tally was either right or an error.
- A database with another date style, time zone, client encoding and default isolation, and a server
  in another time zone. Twelve managers sharing and deleting projects at once met no deadlock.
- 2 MiB chains from 23 callers at once, deleting a project with 1,000 of those revisions and 10,000
  entries (0.4 s), four tallies of 100,000 failing kinds at once (under 5 s), and writes beside 200
  callers' slow overviews. Every write was saved, and 16 of the 400 overviews got 504.
- Paging over tied, long and odd project names, and repeating a change of role, a leave or a delete.

### For the owner to decide
The numbers go on from above, and so do the chain and "the usual three". The worst is first.

9. **A server from before sites does harm if it's left running through the upgrade.** It can't start
   on the new database, but one that's already up goes on serving, and README.md doesn't say to stop
   it. Make the outcomes by site, and record the usual three with `travel` at `ford` and `traders` at
   `lake`, and `peace` holding on 2025-09-01.
   - 2bc4ad2 pools the sites, and calls `trade` `failed`. It should be `unknown` at both.
   - Reading the chain there and saving it back drops the sites. The current build then ignores
     their entries without warning, and refuses the chain that had them, with 409 `has_evidence`.

   I don't count it as a bug, since the older build does the damage.
10. **Surveying again can take a failure out of the tally.** With the usual three and `peace` holding
    on 2025-09-01, `trade` is `failed`. Add `travel` 46 and `traders` 3, both on 2026-06-01. `trade`
    is now `blocked`, and undecided in the tally, though both surveys found that the traders
    hadn't come. If `peace` is broken that day and `travel` isn't measured, it's
    `assumption_broken`. Should a failure stand while its outcome stays short?
11. **A link gets credit for what was already true.** Take `travel` 30 on 2023-01-01, `road` 41 on
    2025-01-01 and `travel` 44 on 2025-03-01. `faster` has `worked`, in the tally too, though travel
    met its target two years before the road was due, and has since got slower. Point 3 is the
    other side of this. What tells them apart is whether anyone recorded the unbuilt road.
12. **A manager can withdraw the evidence against their own project.** The manager makes account 1,
    the admin, a second manager, which needs no consent. They then make themself an `evaluator`, and
    withdraw the `traders` entry, so that `trade` goes from `failed` to `unknown`. The entry shows who
    withdrew it, but no route shows who changed a role.
13. **A retry is only safe for a day,** which README.md and NOTES.md don't say. With its stored key
    aged by 25 hours, a repeated `POST …/evidence` made a second entry. An evaluator may well be
    offline for that long, and withdrawing one copy of a mistake leaves the other counting.
14. **Someone who was added without being asked can't always leave.** Ann makes Bob a manager, and
    leaves. Bob's `POST …/leave` gets 409, though NOTES.md says that he can leave. He has to delete
    the project, with its evidence, or make someone else its manager.
15. **The walk also goes through results that aren't due.** README.md names only missed and unknown
    ones. Let `income` follow from `road` in 30 days, and also from `skills`, which follows from
    `school` in 3,000. With the road built, and the other three short in 2025, `income` lists `school`
    as undelivered work behind it, though `skills` is `not_due` until 2033.
