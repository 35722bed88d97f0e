# Notes

## Rules that must always hold
README.md defines the terms. Here and in the code, a *server* is a standby system.

1. A service is called ready only if everything it depends on is ready at the standby site. Nothing is
   said to be up sooner than what it waits for, plus its own start time.
2. Standby capacity is never promised twice.
3. A server that still points to a production address is always reported, along with every service it
   blocks. If the address is in a URL, after its host, the input is refused instead. No password is
   printed.
4. An orphan or a wrong wire is always reported, with every service that it blocks. A circle that
   either inventory has by itself is always reported too.
5. No standby domain or network hides a system, at either site, that's pointed to by its name.
6. A production system counts as recovered only on servers with its role, a version it accepts, a
   fresh enough backup and enough capacity, and on several only where that's permitted.
7. A service that can't start is always traced to a gap that somebody can fix.
8. A server with `stands_in_for` never stands in for any other system, and a reserved one is always
   paired. A system with a reserved counterpart takes no part in exchanges.
9. No system goes without a counterpart while a free server of its role is unpaired, and no group
   has a free member that it doesn't need.
10. Unless the report says that a better pairing may exist, no service is called late or blocked when
    another pairing that counts would do better for it and no worse for any service ahead of it, and
    no exchange would shrink a circle or save a gap. If no server is free, the report never says so.
11. With at most six systems a side, or on an unwired copy of up to 500, no other pairing that counts
    has the same statuses, no more production systems in circles, and fewer with a gap of their own.
    The one exception is an unwired copy on which that would take a group.
12. No service gets a worse status just to shrink a circle or save a gap.
13. A site whose wiring reaches less than is needed never exits with 0.
14. An exact copy of production, where each system's twin points to the twins of the systems that it
    depends on, never gets that warning. Nor has it an orphan or a wrong wire, whichever of its twins
    are reserved for their own systems.
15. A service that `--tier` chooses has the same status, time and gaps as in the full report, even if
    it depends on one that's left out. If none is left out, the report is exactly the full one.
16. The same inventories always give the same report.

## Other rules
These are the ones that neither SPEC.md nor README.md gives.

### Pairing
- A server is promised whole, to one system. List a host's virtual machines instead.
- A free member of a group that falls short is needless when the others, reserved or free, meet as
  much of every resource without it. Versions and backups don't count toward that.
- Among equally good pairings, a system prefers servers that could start, then those that are wired
  as it is, and then the fastest. It's moved to make room, unless a service loses by that.
- A system with no good counterpart is paired with the leftover free servers of its role that are
  nearest in size, so that the report can say what they lack. They join its reserved ones only if
  those are too small. A server that a started service depends on may be left unpaired instead, if
  every system of its role still gets one.
- Shrinking a circle or saving a gap overrides those preferences. It may slow a service whose status
  stays the same, or move a gap, even having no counterpart, to a more critical system.
- Where several exchanges are possible, the first that's found is made. Those within one circle are
  tried first, and those that only save a gap last. If a small site can then save more gaps, it takes
  the pairing that saves most, and of those the one that moves the fewest servers.

### Gaps
- An unpaired server that's faulty, even one that points to production, blocks only the services that
  depend on it.
- After its first line, an orphan's gap says what any unpaired server's would: its addresses, and
  then that its version or backup suits no system. An orphan counts toward nobody's `max_servers`.
- For a wrong wire, only the systems that `depends_on` lists directly count, and not those behind a
  service or another system. A server's wire to itself isn't counted.
- Gaps are ranked by how many tier 1 services they block, then tier 2, and so on.
- Under `--tier`, a production address or a warning about wiring keeps its line in the first
  paragraph, whichever services it affects.
- Under `--tier`, a circle that stays has no `Blocks` line if all that it blocks are left out. One that
  comes only from the pairing goes like any other gap.

### Names and addresses
- `outside` never hides a production system's name.
- A production address is named after the system with the narrowest entry for it, or the first of
  several.
- A wire to a 6to4 or NAT64 address also matches an entry for the IPv4 address that's inside it.
- An entry points to a system's name if the whole entry is that name, or else if its host is, with or
  without a final dot.
- All spellings of an IP address are one name, wherever names are used. So a site can't have systems
  named both `fd00::7` and `fd00:0::7`.
- Ports and paths are ignored, and only a URL's host is printed. Names aren't looked up in DNS.
- A server that points to itself depends on nothing by that. One that points to an address that
  several servers have depends on them all, whether they list it as a host or by a network or a
  domain. One that points to a server's name depends on that server, as well as on any whose addresses
  match.

### Input that's refused
- A URL could mean another host if it has `;` or `,` in its login, an `@` after its host, a second URL,
  a setting for a host (`host=`, `failoverPartner=`), or any setting or list item that reads as an IP
  address or a name with a domain, even `ca.pem`.
- A dependency with a production address after a URL's host is refused even if that host is
  production's or localhost, or a system has the whole URL for its name.
- A range of IP addresses has to be written as a network. `10.1.4.1-9` and `10.1.x.x` are refused.
  So is any other name of four labels that begins with two numbers, or that begins with one and whose
  last label is a single letter. In `addresses` and `outside`, so is a URL with an IP address and
  just a number for its path, like `tcp://10.1.0.0/16`, even if it has a port or settings too.
- These are refused too: a name used twice at a site (services and systems share names), a production
  dependency that isn't listed, a service with no dependencies, an inventory with no services, and a
  standby dependency that's neither a system's name nor one address, such as a connection string.
