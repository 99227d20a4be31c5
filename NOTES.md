# Notes

## Open questions about the spec
- **Is a link blamed while one of its outside assumptions is unchecked?** Here it isn't. It stays
  unknown, and the diagnosis names the assumption as evidence that's needed. If an assumption is
  found broken, that is reported as the cause, and the link isn't blamed or tallied as a failure.
- **When does a waiting period start?** Here, on the day that the last required result was first
  *measured* as achieved. If that was measured late, blame comes late too.
- **Does evidence go out of date?** Here it doesn't: the latest stands until something newer replaces
  it. So a link is no longer blamed once a result that it requires is measured short again.
- **Which are a manager's projects?** Here, those in which they have the role of manager.

## Rules that must always hold
1. No link is blamed unless all of its required results were achieved, and its outcome was still
   short when measured after the waiting period.
2. Missing evidence stays unknown. It's never taken for a success or for a failure.
3. Work that wasn't delivered is reported as that, and never as a failure of the links after it.
4. A success is only called unexplained if the evidence rules out every link that leads to it.
5. A project counts once in a kind of link's failure tally, however many outcomes depended on it.
6. Only a project's members see it, and only its evaluators add or withdraw its evidence.
7. A change to a chain never loses evidence, or overwrites a revision that its author hadn't seen.
