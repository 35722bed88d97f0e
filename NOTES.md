# Notes

## Open questions
SPEC.md is a short brief, so these were decided without the owner. Each takes the cautious side.

- **May one large standby server carry two production systems?** Not here. A server is promised
  whole, since it has one role, one version and one backup. List a host's virtual machines instead.
- **Is a newer version good enough?** Not unless the production system lists it.
- **Can things that depend on each other start?** Not here. The standby site starts cold, so a
  circle of dependencies is a gap.
- **What about an address that neither inventory knows?** It's a gap, since it may be a production
  address that nobody wrote down, unless the standby inventory lists it as outside both sites.

## Rules that must always hold
1. A service is called ready only if everything it depends on is ready at the standby site.
2. Standby capacity is never promised twice.
3. A standby system that still points to a production address is always reported, along with every
   service it blocks.
4. A production system counts as recovered only on servers with its role, a version it accepts, a
   fresh enough backup and enough capacity, and on several only where that's permitted.
5. Nothing is said to be up sooner than what it waits for, plus its own start time.
6. A service that can't start is always traced to a gap that somebody can fix.
7. When servers are short, they go to the most critical services that could start on them.

## Other rules
- Within a tier, the service that's earlier in the inventory is served first.
- A service that couldn't start anyway holds no server that another service could start on.
- A system is moved to another server to make room, unless that makes a service late or blocked.
- A system with no good counterpart is paired with the leftover servers of its role that are nearest
  in size, so that the report can say what they lack.
- A paired server waits for its own dependencies and for its production system's.
- A server that depends on a paired server waits for the production system that it stands in for.
- A server that depends on an unpaired one is blocked if production has that role and the unpaired
  one's version or backup suits none of its systems.
- A production address is production's, even if the standby inventory lists it as its own or as
  outside. So is a production system's name, unless a standby system has the same name or address.
- Ports and paths are ignored, and only a URL's host is printed. Names aren't looked up in DNS.
- A server that points to itself or to localhost depends on nothing by that. One that points to an
  address that several standby systems have depends on them all.
- An unpaired server that points to production blocks only the services that depend on it.
- Gaps are ranked by how many tier 1 services they block, then tier 2, and so on. A late service has
  no gap, and a gap that blocks nothing changes the exit code only if it's a production address.
- These are refused: a name used twice at a site (services and systems share names), a production
  dependency that isn't listed, a service with no dependencies, an inventory with no services, and a
  standby dependency that's neither a system's name nor one address, such as a connection string.
