# Notes

## Open questions about the spec
None.

## Rules that must always hold
1. No link is blamed unless its required results were all achieved, each assumption was seen to hold
   then or later, and its outcome was still short after the wait.
2. Missing evidence stays unknown. It's never taken for a success or for a failure.
3. Blame looks only at a link's own required results, whatever happened further back. So work that
   wasn't delivered is reported as that, and never as a failure of a link that requires it.
4. A success is only called unexplained if each link that leads to it requires a result that the
   evidence rules out. A result is ruled out if it was seen short on or after the success's
   `achieved_since`, without having been met by then. So is one that's missed, has never been met,
   and was last seen short no more than that link's delay before `achieved_since`.
5. A project counts once in a kind of link's failure tally, however many outcomes depended on it,
   and however many of its sites failed. It counts once in a merged row too, however many of the
   row's kinds it uses.
6. Only a project's members see it, and only its evaluators add or withdraw its evidence.
7. A change to a chain never overwrites a revision that its author hadn't seen, and never loses
   evidence. So until their evidence is withdrawn, it can't drop a key or a site, change a key's unit
   or whether it's by site, or turn a result into an assumption or back. The refusal's `field` is
   that key or site.
8. A link that failed, worked or had a broken assumption keeps that verdict, whatever is observed on
   later days, until its outcome is measured again. This goes by the day observed, so withdrawing an
   entry, adding one for an earlier day or revising the chain can still change a verdict.
9. Only `ADMIN_TOKEN` signs in as the admin.
10. One site's evidence, targets and dates never change what's said of another site, or of a
    project-wide part.
11. Rules 1 to 4, 8, 14 and 16 hold at each site.
12. A merge never changes the row of a kind that it doesn't name.
13. A merge never changes what's stored, or what any other request is told.
14. No link gets credit for an outcome that has stood achieved since more than the link's delay before
    one of its required results was first seen met.
15. A retry never adds a second entry of evidence, however late it comes. It's answered even if the
    entry would no longer fit the chain, but only while its sender is one of the project's evaluators.
16. No disappointment is traced back past a result that isn't due, and each still has some reason.

## Other rules

### Judging
- A wait starts from the first measurement that shows the last of a link's required results achieved,
  so if that was taken late, blame comes late too. It starts over when a result that relapsed is
  achieved again, or when an assumption is seen to hold again after it was broken or disputed.
- An outcome is due when its quickest route should have produced it, by the work's dates and the
  delays. Late delivery doesn't put that back. A result that's achieved early brings forward only the
  outcomes whose links require it, and not the ones after those.
- If one day's measurements disagree, the result counts as having been met that day, until the wrong
  entry is withdrawn. That goes for rules 4 and 14, and makes work that's missed afterward lapsed.
- Days are in UTC, and neither evidence nor `as_of` can be later than today.
- `as_of` picks evidence by the day that it was observed. It uses the current chain, and leaves out
  whatever has been withdrawn since.

### Chains and evidence
- A revision can add sites, and change any target or date.
- A chain's own dates get `too_late` even if every site replaces them. For a site's dates too, the
  `field` is the outcome that would be late.
- Any of a project's evaluators can withdraw any entry, for good. Evidence stays when its author
  leaves.
- A new entry's id is one more than the highest in its project, withdrawn or not, so it says nothing
  of other projects.
- The evidence list's `site` needn't be in the current chain, so a dropped site's entries can still
  be found. An empty `?site=` is the same as none, there and in the diagnosis.
- A query with no name, such as `?=1`, gets 400 with no `field`.

### People
- A person has one role in a project. Staff get no role in a project, though they can issue any
  member's token.
- A member of staff is dismissed by replacing their token, since no route closes an account. Any
  token that they issued for someone else works until it's replaced too.
- A manager who adds an account learns its name, and takes up one of its 500 places. Someone who has
  left can be added again.

### Limits
- A chain has at most 200 each of work, outcomes, assumptions and links. A link requires 1 to 20
  results, assumes at most 20 things, and waits at most 36,500 days. Values have up to 4 decimals.
- A chain's body is at most 2 MiB, and a larger one gets 413. The largest chain fits with 50 sites,
  but if its keys are long, it can't also give every site its own target and date for everything.
- A project has at most 1,000 revisions. Over all its sites, it has at most 10,000 entries of evidence
  that aren't withdrawn, and 20,000 in all. Past any of those, a new one gets 409 `over_quota`. An
  account belongs to at most 500 projects.
- A server works on four tallies at once, and on one for each account. Others wait their turn, and
  get 429 `busy` after a minute. A tally has three minutes in all.
