# Reviews

## 2027-01-09, at 4ad2a93
**No bug found.**

### What was tried
All of it went through the built server, on Postgres 15.
- A separate model, written for this review, on 900 random projects with sites, disputes and
  withdrawals. It agreed with 6,258 diagnoses and 1,800 tallies, three quarters of them merged.
- The edges of values, dates, text, paging and `merge`, misspelt and repeated fields, an empty chain,
  and a chain in which 50 sites each have their own target and date for everything.
- Strangers, removed members, and retries with the same or another body, project or caller.
- Two servers on one database, racing on revisions, entries, removing each other's managers, deleting
  during a tally, and the limits of 500 projects and 10,000 entries.
- Killing a server three times during 2,500 retried writes. None was lost or doubled.
- The slowest tally that I could build (point 6), and hanging up on it, which freed its turn.

### For the owner to decide
The notes allow each of these, but each could hurt a user. The first four use README.md's chain.
"The usual three" are `road` 41 on 2025-01-01, `travel` 40 on 2025-03-01 and `traders` 3 on
2025-09-01.

1. **A break from long before the project hides a failure.** With the usual three and `peace` holding
   on 2025-09-01, `trade` is `failed`. Add `peace` broken on 2015-01-01, and it's `unknown`, since
   the 2025 check counts as a recovery and moves the end of the wait from 2025-05-30 to 2025-11-30.
   Should a break from before a link began restart its wait?
2. **A first check decides a link, however late it comes.** With the usual three and just one check
   of `peace`, broken on 2026-12-01, `trade` is `assumption_broken`. So unrest 15 months after the
   survey is given as its cause. Should a check that late leave the link `unknown`?
3. **A baseline that already meets its target denies a link credit.** Take `road` 0 and `travel` 44
   on 2024-01-01, `road` 41 on 2025-01-01, and `travel` 20 on 2025-03-01. `faster` is `bypassed`, and
   `travel` is unexplained. The rows for both `worked` and `bypassed` in README.md's table fit this.
4. **A team can revise a failure away.** With `trade` failed, a team member lowers the target for
   `traders` to 3. `trade` has then `worked`, for an earlier `as_of` too. The diagnosis's only sign
   of that is its `revision`. Should it say that a target moved after it was measured?
5. **Dismissed staff can still delete a project.** Sam, on the staff, issues a manager's token and
   keeps it. Once Sam's own token is replaced, the kept one still deletes that manager's project,
   with all of its evidence. No route shows which tokens Sam issued.
6. **The slowest tallies can run out of time when they're asked for together.** Take 500 projects,
   each with 50 sites, 200 links of 20 required results and 20 assumptions, and 9,930 checks spread
   over 200 assumptions. Alone, that tally took 135 seconds. When four managers asked at once, on
   four cores, two were answered in 127 seconds and two got 504 after three minutes. A fifth, with
   one empty project, got 429. I don't count it as a bug, since no real portfolio is likely to be
   near that size.
7. **A full project can never record anything again.** At 10,000 entries, withdrawing one makes no
   room, so a mistake can't be replaced. Fifty sites with four monthly readings each get there in
   just over four years.
8. **A misspelt query is ignored.** `?asof=2025-01-01` gives today's diagnosis, and `?merges=a:b` a
   tally with no merge, each with 200. A misspelt field in a body gets 400.
