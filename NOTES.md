# Notes

## Open questions about the spec
None.

## Rules that must always hold
1. No link is blamed unless its required results were all achieved, each assumption was seen to hold
   then or later, and its outcome was still short after the wait.
2. Missing evidence stays unknown. It's never taken for a success or for a failure.
3. Blame looks only at a link's own required results, whatever happened further back. So work that
   wasn't delivered is reported as that, and never as a failure of a link that requires it.
4. A success is only called unexplained if the evidence rules out every link that leads to it.
5. A project counts once in a kind of link's failure tally, however many outcomes depended on it,
   and however many of its sites failed. It counts once in a merged row too, however many of the
   row's kinds it uses.
6. Only a project's members see it, and only its evaluators add or withdraw its evidence.
7. A change to a chain never loses evidence, or overwrites a revision that its author hadn't seen.
8. A link that failed, worked or had a broken assumption keeps that verdict, whatever is observed on
   later days, until its outcome is measured again.
9. Only `ADMIN_TOKEN` signs in as the admin.
10. One site's evidence, targets and dates never change what's said of another site, or of a
    project-wide part.
11. Rules 1 to 4, 8, 14 and 16 hold at each site. So a by-site link is only blamed where its required
    results were all achieved and its wait had passed.
12. A merge never changes the row of a kind that it doesn't name.
13. A merge never changes what's stored, or what any other request is told.
14. No link gets credit for an outcome that has stood achieved since more than the link's delay before
    one of its required results was first seen met.
15. A retry never adds a second entry of evidence, however late it comes.
16. No disappointment is traced back past a result that isn't due, and each still has some reason.

## Other rules
- An unchecked assumption leaves a link unknown, and the diagnosis asks for it as evidence. If its
  latest check is from before the day that a link's required results were all achieved, it counts as
  unchecked for that link, whether it held or not.
- A wait starts from the first measurement that shows a result achieved. If that was taken late,
  blame comes late too.
- A disputed measurement counts as delivery, until the wrong entry is withdrawn. So work that's
  missed afterward is lapsed, and can't make a later success unexplained. It also counts as the
  result's first being seen met, for rule 14.
- An outcome is due when its quickest route should have produced it, by the work's dates and the
  delays. Late delivery doesn't put that back. A result that's achieved early brings forward only the
  outcomes whose links require it, and not the ones after those.
- A result that relapses has to be achieved again, and the waiting periods after it start over. So
  does a link's when one of its assumptions is seen to hold again after it broke. Neither changes a
  verdict that stands by rule 8.
- Rule 8 goes by the day observed. So withdrawing an entry, adding one for an earlier day or
  revising the chain can still change a verdict.
- Work that was delivered and later found short is reported as lapsed, and not as undelivered. Work
  that never reached its target is undelivered, even if most of it was done.
- A required result counts as absent from a success if it was seen short on or after the success's
  `achieved_since`, without having been met before. One that was missed and never met also counts,
  for a link, if it was last seen short no more than that link's delay before then.
- Apart from such an old miss, and a check from before a link's results were achieved, evidence
  doesn't expire. The latest stands until something newer replaces it.
- A link whose outcome was last measured before its required results were all achieved is unknown,
  even if only by a day. It has worked once the outcome is measured as met again, unless rule 14
  stands in the way.
- A project with several links of one kind counts as failed if any failed, or else as worked if any
  worked. Kinds are matched by their exact key, unless the request merges them. A merged row treats
  all of its kinds as one, for a project and for a site.
- A `merge` is checked whatever the projects use. So `a:b,b:c` gets 400 even if nobody uses `a`.
- A server works on four tallies at once, and on one for each account. Others wait their turn, and
  get 429 `busy` after a minute. A tally has three minutes in all.
- Days are in UTC. Evidence and `as_of` can't be later than today.
- `as_of` picks evidence by the day that it was observed. It still uses the current chain, and leaves
  out whatever has been withdrawn since.
- A revision can't drop a key or a site that has evidence, change such a key's unit or whether it's
  by site, or turn a result into an assumption or back, until that evidence is withdrawn. The
  refusal's `field` is that key or site. It can add sites, and change any target or date.
- A chain's own dates get `too_late` even if every site replaces them. For a site's dates too, the
  `field` is the outcome that would be late.
- The evidence list's `site` needn't be in the current chain, so a dropped site's entries can still
  be found. An empty `?site=` is the same as none, there and in the diagnosis.
- Any of a project's evaluators can withdraw any entry, for good. Evidence stays when its author
  leaves.
- A new entry's id is one more than the highest in its project, withdrawn or not, so it says nothing
  of other projects. A retry of a withdrawal also shows the entry as it is by then.
- A retry's body has to be the same byte for byte. It's answered even if the entry would no longer
  fit the chain, but only while its sender is one of the project's evaluators.
- For a day after a write, its sender's key gets 409 `key_reused` on any other write, even in another
  project, unless that's a retry of an entry.
- A person has one role in a project, and a manager's projects are those where they hold that role.
  Staff get no role in a project, though they can issue any member's token.
- A member of staff is dismissed by replacing their token, since no route closes an account. Any
  token that they issued for someone else works until it's replaced too.
- Nobody has to accept a place. A manager can add any account, and so learn its name, add to its
  tally or fill its 500 places. It can leave, but can be added again.
- A chain has at most 200 each of work, outcomes, assumptions and links. A link requires 1 to 20
  results, assumes at most 20 things, and waits at most 36,500 days. Values have up to 4 decimals.
- A chain's body is at most 2 MiB, and a larger one gets 413. The largest chain fits with 50 sites,
  but if its keys are long, it can't also give every site its own target and date for everything.
- A project has at most 1,000 revisions. Over all its sites, it has at most 10,000 entries of evidence
  that aren't withdrawn, and 20,000 in all. Past any of those, a new one gets 409 `over_quota`. An
  account belongs to at most 500 projects. Nothing else limits what it stores, or its rate of requests.
