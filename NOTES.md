# Notes

## Open questions
SPEC.md is a short brief, so these were decided without the owner. Each takes the cautious side.

- **May one large standby server carry two production systems?** Not here. A server is promised
  whole, since it has one role, one version and one backup. List a host's virtual machines instead.
- **Is a newer version good enough?** Not unless the production system lists it.
- **Can things that depend on each other start?** Not here. The standby site starts cold, so a
  circle of dependencies is a gap.
- **What about an address that neither inventory knows?** It's a gap, since it may be a production
  address that nobody wrote down, unless the standby inventory lists it as outside both sites.

## Rules that must always hold
1. A service is called ready only if everything it depends on is ready at the standby site.
2. Standby capacity is never promised twice.
3. A standby system that still points to a production address is always reported, along with every
   service it blocks.
4. A production system counts as recovered only on servers with its role, a version it accepts, a
   fresh enough backup and enough capacity, and on several only where that's permitted.
5. Nothing is said to be up sooner than what it waits for, plus its own start time.
6. A service that can't start is always traced to a gap that somebody can fix.
7. A less critical service never takes a server that a more critical one could start on.
