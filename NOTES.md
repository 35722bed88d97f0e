# Notes

## Open questions
- Does "such unwired copies", which always get the fewest gaps, include those whose systems may be
  split? Sharing out groups has no quick exact method, so there the search is limited. It always finds
  a pairing that needs no group, but on a large copy it can miss one that does.

## Rules that must always hold
1. A service is called ready only if everything it depends on is ready at the standby site.
2. Standby capacity is never promised twice.
3. A standby system that still points to a production address is always reported, along with every
   service it blocks.
4. A production system counts as recovered only on servers with its role, a version it accepts, a
   fresh enough backup and enough capacity, and on several only where that's permitted.
5. Nothing is said to be up sooner than what it waits for, plus its own start time.
6. A service that can't start is always traced to a gap that somebody can fix. `--tier` hides that
   gap only if it leaves the service out too.
7. Unless the report says that a better pairing may exist, no service is called late or blocked when
   another pairing that keeps every reservation would do better for it and no worse for any service
   ahead of it. If no server is free, the report never says so.
8. No system goes without a counterpart while a free server of its role is unpaired, and no group
   has a free member that it doesn't need.
9. The same inventories always give the same report.
10. Unless the report says that a better pairing may exist, no exchange, as README.md defines it,
    would remove or shrink a circle, or save a gap. A system with a reserved counterpart takes no
    part in exchanges.
11. No exchange gives a service a worse status, and a circle that either inventory has by itself is
    always reported.
12. No standby domain or network hides a system, at either site, that's pointed to by its name.
13. A site whose wiring reaches less than is needed never exits with 0, and an exact copy of
    production never gets that warning. In an exact copy, each system's twin points to the twins of
    the systems that it depends on.
14. A standby system with `stands_in_for` never stands in for any other system, and a reserved one is
    always paired.
15. An orphan or a wrong wire is always reported, with every service that it blocks.
16. An exact copy of production has neither, whichever of its twins are reserved for their own
    systems.
17. A service that `--tier` chooses has the same status, time and gaps as in the full report, even if
    it depends on a service that's left out.
18. A `--tier` that leaves no service out gives exactly the full report.
19. A dependency that holds a production address, as its host or as a piece of a URL after the host,
    is reported or refused, and no password is printed.
20. With at most six systems a side, or on an unwired copy of up to 500, no other pairing that counts
    has the same statuses, no more production systems in circles, and fewer with a gap of their own.
    The open question above has the one exception.
21. No service gets a worse status just to save a gap, and a pairing that has none to save stays.

## Other rules
- A server is promised whole, to one system. List a host's virtual machines instead.
- A newer version is good enough only if the production system lists it.
- A free member of a group that falls short is needless when the others, reserved or free, meet as
  much of every resource without it. Versions and backups don't count toward that.
- A circle of dependencies is a gap, since the standby site starts cold.
- An address that neither inventory knows is a gap, unless the standby inventory lists it as
  outside both sites.
- A service that couldn't start anyway holds no server that another service could start on.
- Among equally good pairings, a system prefers servers that could start, then those that are wired
  as it is, and then the fastest. It's moved to make room, unless a service loses by that.
- A system with no good counterpart is paired with the leftover free servers of its role that are
  nearest in size, so that the report can say what they lack. They join its reserved ones only if
  those are too small. A server that a started service depends on may be left unpaired instead, if
  every system of its role still gets one.
- Shrinking a circle or saving a gap overrides those preferences. It may slow a service whose status
  stays the same, or move a gap, even having no counterpart, to a more critical system.
- Where several exchanges are possible, the first that's found is made. Those within one circle are
  tried first, and those that only save a gap last. If a small site can then save more gaps, it takes
  the pairing that saves most, and of those the one that moves the fewest servers.
- A paired server waits for its own dependencies and for its production system's.
- A server that depends on a paired server waits for the production system that it stands in for.
- A server that depends on an unpaired one is blocked if production has that role and the unpaired
  one's version or backup suits none of its systems.
- After its first line, an orphan's gap says what any unpaired server's would: its addresses, and
  then that its version or backup suits no system. An orphan counts toward nobody's `max_servers`.
- For a wrong wire, only the systems that `depends_on` lists directly count, and not those behind a
  service or another system. A server's wire to itself isn't counted.
- A production address is production's, even if the standby inventory lists it as its own or as
  outside. So is a production system's name, unless a standby system has that name or lists that
  very host. A domain, or a network of several hosts, never takes it.
- A production address is named after the system with the narrowest entry for it, or the first of
  several. A 6to4 or NAT64 address also matches the IPv4 address that's inside it.
- An entry points to a system's name if the whole entry is that name, or else if its host is, with or
  without a final dot.
- All spellings of an IP address are one name, wherever names are used. So a site can't have systems
  named both `fd00::7` and `fd00:0::7`.
- Ports and paths are ignored, and only a URL's host is printed. Names aren't looked up in DNS.
- A URL that could mean another host is refused. That's one with `;` or `,` in its login, an `@` after
  its host, a second URL, a setting for a host (`host=`, `failoverPartner=`), or any setting or list
  item that reads as an IP address or a name with a domain, even `ca.pem`.
- A dependency with a production address after a URL's host is refused even if that host is
  production's or localhost, or a system has the whole URL for its name.
- A range of IP addresses has to be written as a network. `10.1.4.1-9` and `10.1.x.x` are refused.
  So is any other name of four labels that begins with two numbers, or that begins with one and whose
  last label is a single letter. In `addresses` and `outside`, so is a URL with an IP address and
  just a number for its path, like `tcp://10.1.0.0/16`, even if it has a port or settings too.
- A server that points to itself or to localhost depends on nothing by that. One that points to an
  address that several standby systems have depends on them all, whether they list it as a host or
  by a network or a domain. One that points to a standby system's name depends on that system, as
  well as on any whose addresses match.
- An unpaired server that points to production blocks only the services that depend on it.
- Gaps are ranked by how many tier 1 services they block, then tier 2, and so on. A late service has
  no gap, and a gap that blocks nothing changes the exit code only if it's a production address.
- Under `--tier`, a production address or a warning about wiring still has its line in the first
  paragraph and still exits with 1, whichever services it affects. The line that says that a better
  pairing may exist stays too, even if every chosen service is ready.
- Under `--tier`, a circle's gap that includes an inventory's own circle lists only chosen services,
  so it has no `Blocks` line if all that it blocks are left out. A circle that comes only from the
  pairing goes like any other gap. Gaps keep their numbers, so some numbers may be skipped.
- These are refused: a name used twice at a site (services and systems share names), a production
  dependency that isn't listed, a service with no dependencies, an inventory with no services, and a
  standby dependency that's neither a system's name nor one address, such as a connection string.
