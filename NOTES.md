# Notes

## Open questions about the spec
- **Is a link blamed while one of its outside assumptions is unchecked?** Here it isn't. It stays
  unknown, and the diagnosis names the assumption as evidence that's needed. If an assumption is
  found broken, that is reported as the cause, and the link isn't blamed or tallied as a failure.
- **When does a waiting period start?** Here, on the day that the last required result was first
  *measured* as achieved. If that was measured late, blame comes late too.
- **Does evidence go out of date?** Here it doesn't: the latest stands until something newer replaces
  it. So one check of an assumption, ten years ago, is enough to blame a link. And a road that was
  1 km short when it was due, and was never measured again, makes next year's faster travel an
  unexplained success. The alternative is to call both unknown without newer evidence.
- **Can something that went wrong afterward take the blame off a link?** Here it can. If a link
  failed in 2025, and in 2026 its assumption breaks or its work lapses, that's reported as the cause
  and the failure leaves the tally. The alternative is to judge the link as things stood on the day
  that its outcome was measured.
- **Can a link be blamed when something further back went wrong?** Here it can, if the results that
  it requires itself were achieved. So if travel got faster without the road, and still no traders
  came, the link to traders is blamed, and the faster travel is an unexplained success. That can
  happen before any work is due, if travel met its target in a baseline survey. So rule 3 only reaches
  as far as the next achieved result. The alternative, nearer to the spec's "everything before them
  succeeded", is to withhold blame while anything further back is known to be short.
- **Does a disputed measurement count as delivery?** Here it does, once the work is later missed. If
  one day's evaluators saw 40 km and 0 km, and a later one saw 0 km, the road is lapsed, and can't
  make a success unexplained, until the wrong entry is withdrawn. The alternative is undelivered.
- **Should someone have to accept a place in a project?** Here they don't. So any account can learn
  another's name, put made-up projects in their tally by making them a manager, or fill their 500
  places so that they can't create a project. They can leave each one, or delete it if they're its
  only manager, but can be added again. The alternative is an invitation.
- **How is a member of staff dismissed?** Here, only by replacing their token. No route lists or
  closes accounts, so any staff account that they added goes unnoticed. So does a token that they
  issued for the admin's account, which works beside `ADMIN_TOKEN`, even after that's changed.
- **How much may one account store?** Here, 500 projects of 1,000 revisions, each of up to about 1 MB.
  There's no limit on its rate of requests.
- **Which are a manager's projects?** Here, those in which they have the role of manager.

## Rules that must always hold
1. No link is blamed unless all of its required results were achieved, and its outcome was still
   short when measured after the waiting period.
2. Missing evidence stays unknown. It's never taken for a success or for a failure.
3. Work that wasn't delivered is reported as that, and never as a failure of the links after it.
4. A success is only called unexplained if the evidence rules out every link that leads to it.
5. A project counts once in a kind of link's failure tally, however many outcomes depended on it.
6. Only a project's members see it, and only its evaluators add or withdraw its evidence.
7. A change to a chain never loses evidence, or overwrites a revision that its author hadn't seen.

## Other rules
- An outcome is due when its quickest route should have produced it, by the work's dates and the
  delays. Late delivery doesn't put that back. A result that's achieved early brings forward only the
  outcomes whose links require it, and not the ones after those.
- A result that relapses has to be achieved again, and the waiting periods after it start over. So
  does a link's when one of its assumptions is seen to hold again after it broke.
- Work that was delivered and later found short is reported as lapsed, and not as undelivered. Work
  that never reached its target is undelivered, even if most of it was done.
- A required result counts as absent from a success if it has been missed and never met, or if it
  was seen short on or after the day of that success, without having been met before.
- A link whose outcome was last measured before its required results were all achieved is unknown,
  even if only by a day. It has worked once the outcome is measured as met again.
- A project with several links of one kind counts as failed if any failed, or else as worked if any
  worked. Kinds are matched by their exact key, so teams have to agree on those.
- A server works on four tallies at once, and on one for each account. Others wait their turn, and
  get 429 `busy` after a minute. A tally has three minutes in all.
- Days are in UTC. Evidence and `as_of` can't be later than today.
- `as_of` picks evidence by the day that it was observed. It still uses the current chain, and leaves
  out whatever has been withdrawn since.
- A revision can't drop a key that has evidence, change its unit, or turn a result into an assumption
  or back, until that evidence is withdrawn. It can change a target.
- Any of a project's evaluators can withdraw any entry, for good. Evidence stays when its author
  leaves.
- A new entry's id is one more than the highest in its project, so it says nothing of other
  projects. A retry of a write to evidence shows the entry as it is by then, which may be withdrawn.
- A person has one role in a project. A manager can add any account without asking it, and so learn
  its name, or that it already has 500 projects. Staff get no role in a project, though they can
  issue any member's token.
- A chain has at most 200 each of work, outcomes, assumptions and links. A link requires 1 to 20
  results, assumes at most 20 things, and waits at most 36,500 days. Values have up to 4 decimals.
- A project has at most 1,000 revisions and 10,000 entries of evidence, counting withdrawn ones. An
  account belongs to at most 500 projects.
