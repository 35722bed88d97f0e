# Reviews

## 2027-01-08, at 4f528c1
Two bugs, both in code that's only tested.

### Bugs, worst first
**1. A production address inside a URL is dropped, and the site gets an all-clear.**

    {"addresses": ["10.1.0.0/16", "*.main.example"],
     "services": [{"name": "Records", "tier": 1, "depends_on": ["app"]}],
     "systems": [{"name": "app", "role": "app", "version": "1"}]}

    {"systems": [
      {"name": "dr-cache", "role": "cache", "version": "1", "start_time": "1m"},
      {"name": "dr-app", "role": "app", "version": "1", "start_time": "1m", "depends_on": [ENTRY]}]}

ENTRY is any one of these:

    "redis://dr-cache?host[10.1.4.7:6379]&redis_cluster=1"
    "zk://dr-cache:2181/solr,10.1.4.7:2181/solr"
    "http://dr-cache/?upstream=ehr.main.example/api"
    "sqlserver://dr-cache:1433?mirror=10.1.4.7%5CSQL1"
    "postgres://dr-cache/db?fallback=10.1.4.7%3A5432&password=a%ff"

- Right: exit with 2, or report `STILL POINTS TO PRODUCTION`. SPEC.md says that a production address
  is always reported. NOTES.md says that a URL that could mean another host is refused, and lets off
  only a name with no domain.
- Seen: "The standby site could cope.", Records ready, no warning, and exit code 0. Yet the second
  entry is refused without its last `/solr`, the third without `/api`, and the fifth without its
  password.

**2. One stale backup on a system that many services share turns seconds into minutes.**

Production has systems y0 to y(N-1), all of one role, and `hub`, of its own role, which has
`"max_backup_age": "1h"` and depends on the first K of them. Service i, of tier 1, depends on `hub` and
y(N-1-i). The standby site is an exact copy with nothing reserved, where each system starts in 1m and
has a 5m backup. Then change dr-hub's `backup_age` to 9h.

| N | K | Services | Fresh | Stale |
|-|-|-|-|-|
| 1,000 | 500 | 500 | 0.1 s | 15 s |
| 2,000 | 500 | 1,000 | 0.2 s | 63 s |
| 5,000, in five roles | 1,000 | 1,000 | 0.4 s | 70 s |
| 5,000 | 1,000 | 1,000 | 1.5 s | 349 s |

- Right: every service blocked by that one gap, in seconds. README.md gives about 2 s in all for 1,000
  systems of one role, and 13 s for 5,000 systems with 1,000 services, plus up to 2 s of search.
- Seen: every service blocked, after the times above. A release build took as long on the three sites
  of one role. Smaller roles suffer less: the first site, in ten roles, took 2 s.

### For the owner to decide
README.md or NOTES.md allows each of these, so they aren't counted as bugs. The first six gave "could
cope" and exit code 0.
1. **An app that's wired to a 400-day-old database.** dr-app points to the unpaired dr-old, and not to
   dr-ehr, though ehr-db needs a backup at most 1h old. It passes because production also has a
   test-db of that role, with no limit. No capacities were listed, so the totals say nothing.
2. **Two apps on one database's capacity.** Each needs its own 32-cpu database, and both point to the
   same 32-cpu one. A monitoring server that points to the other database makes the totals add up.
3. **A wire to the wrong replica, with everything reserved.** dr-app points to dr-bill. That's no
   wrong wire if app depends on ehr-db through a service, and not directly.
4. **Replicas that aren't reserved.** ehr-db is given dr-bill because dr-ehr is 9h old, and bill-db is
   given dr-ehr. Only PAIRS shows it.
5. **A production system's bare name in a URL's setting,** as in
   `jdbc:vertica://dr-db:5433/db?BackupServerNode=ehr-db`, isn't noticed.
6. **A clone that still has production's address** in its own `addresses` isn't reported, unless
   something points to that address.
7. **An exact copy of only 60 systems "could NOT cope".** It's 20 stacks of three, in one role, with
   different start times and targets that the twins just meet. 2 services were called late, and with
   166 stacks, 79. The report does say that a better pairing may exist, and reserving the twins cures it.
8. **`--tier 1` can say "could cope" and exit with 1,** for a production address that blocks only tier
   3. It also prints gaps that its ticket drops. That's the open question in NOTES.md.

Two small things: `CPUs` and `cpus` are different resources, which gives a false gap. And the counts
mix two styles, as in `Of 1,000 services: 0 ready, 0 late, 1000 blocked.`

### What else was tried, and held
- A separate model, written for this review, agreed on 76,000 random sites of up to six systems a side,
  with groups, reservations, orphans, wrong wires and circles. It tried every pairing, and checked
  statuses, times, blocked services, the order of gaps, exchanges, wiring, exit codes, `--tier` and
  `--explain`. It agreed on 5,000 sites of 7 to 30 systems too, without trying every pairing.
- 4,000 exact copies, partly reserved, had no wiring warning, orphan or wrong wire.
- About 90 spellings of addresses and URLs, odd times, odd `--tier` values, names with control
  characters or accents, the largest numbers, and one group of 20,000 servers.
- Files that were empty, cut short, doubled, swapped, linked or piped, a repeated field, and a report
  given as input.

## 2027-01-08, second review, at ecb7332
Three more bugs, all in code that's only tested. The first review checked that the statuses are the
best possible. This one asked whether the gaps are the ones to fix.

### Bugs, worst first
**1. One real gap brings a false shortage of capacity, which can be ranked as the worst gap.**

    {"addresses": ["10.1.0.0/16"],
     "services": [{"name": "Records", "tier": 1, "depends_on": ["lab-web", "ehr-web"]}],
     "systems": [
      {"name": "lab-web", "role": "web", "version": "1", "capacity": {"cpus": 2}},
      {"name": "ehr-web", "role": "web", "version": "1", "capacity": {"cpus": 8}}]}

    {"systems": [
      {"name": "dr-lab-web", "role": "web", "version": "1", "start_time": "1m",
       "capacity": {"cpus": 2}, "depends_on": ["10.1.4.7"]},
      {"name": "dr-ehr-web", "role": "web", "version": "1", "start_time": "1m",
       "capacity": {"cpus": 8}}]}

- Right: each system has its twin, and the address is the only gap. Without the address, the site
  could cope. NOTES.md says that a system is "moved to make room, unless a service loses by that", and
  none does. The owner has said why it matters: "We would buy equipment to close gaps that don't exist."
- Seen: the twins are crossed, and the address is only gap 2. Nothing says that a better pairing may
  exist. Gap 1 goes away if Records lists its two systems in the other order.

      1. ehr-web (production web)
         Not enough cpus: 2 on dr-lab-web, of the 8 needed.
         Already promised: dr-ehr-web to lab-web.
         Blocks tier 1: Records

Of 500 random copies of six web servers and two services, each with one production address, 63 were
given such a shortage, with no service better off for it.

It also happens with no address. Take an exact copy of these four, with Records (tier 1) on ehr-web and
Lab (tier 2, target 11m) on lab-web. Then cut dr-lab-app to 2 cpus.

| System | Role | cpus | Depends on | Its twin starts in |
|-|-|-|-|-|
| lab-app | app | 4 | | 1m |
| ehr-app | app | 16 | lab-app | 1m |
| lab-web | web | 2 | lab-app | 10m |
| ehr-web | web | 8 | ehr-app | 1m |

- Right: one gap, lab-app's, which blocks both services. That's the report if the web twins are
  reserved.
- Seen: that gap, and then the same false one for ehr-web as above.

**2. A production range that's written as `10.1.x.y` is accepted, and matches nothing in it.**

    {"addresses": ["10.1.x.y"],
     "services": [{"name": "R", "tier": 1, "depends_on": ["app"]}],
     "systems": [{"name": "app", "role": "app", "version": "1"}]}

    {"systems": [
      {"name": "dr-app", "role": "app", "version": "1", "start_time": "1m"},
      {"name": "dr-mon", "role": "mon", "version": "1", "start_time": "1m", "depends_on": ["10.1.4.7"]}]}

- Right: exit with 2, as for `10.1.x.x`. NOTES.md says that a range has to be written as a network.
  With `10.1.0.0/16`, the production address is reported and it exits with 1.
- Seen: exit code 0, and "Points to 10.1.4.7, which neither inventory knows." With
  `"outside": ["10.0.0.0/8"]`, there's no gap at all. `10.1.4.n`, `10.1.4.nnn` and `tcp://10.1.0.0/16`
  do the same.

**3. A large role can take minutes, even with one service and no wiring.** So it needs no shared,
blocked system, as the first review's slow site did.

Production has systems y0 to y(N-1), all of one role, and one service, which depends on y0. The standby
site is a copy with nothing reserved.
- *Stale:* the first half need 4 cpus, and their twins start in 10m. The rest need 16, and start in 5m.
  All need a backup at most 1h old. Every third twin's is 9h old, and the others' are 5m.
- *Volumes:* y*i* and its twin have `{"cpus": 4, "vol<i>_gb": 10}`, so each names a resource of its own.
  That's a less likely inventory.

| N | Stale | The same, all fresh | Volumes | The same, all `vol_gb` |
|-|-|-|-|-|
| 1,000 | 1.7 s | 0.9 s | 6 s | 0.1 s |
| 2,000 | 10 s | 4 s | 65 s | 0.4 s |
| 3,000 | 38 s | 8 s | 214 s | 0.9 s |
| 5,000 | 168 s | 36 s | not run | not run |

- Right: seconds. README.md gives 13 s for 5,000 systems, growing with the square of the size.
- Seen: "could cope", after times that grow with about the cube. A release build was no faster on the
  168 s and 65 s sites.

### For the owner to decide
README.md and NOTES.md allow these, or don't rule them out. The first three gave exit code 0.
1. **A wire to a stale server passes if its role is spelled differently, even with both twins
   reserved.** app needs a 32-cpu `database` with a 1h backup. dr-app points only to a 1-cpu spare of
   role `sql`, whose backup is 400 days old. There's no gap, and no warning about wiring.
2. **A production system's full name isn't recognized.** Production has `ehr-db`, with no address for
   it, and dr-app points to `ehr-db.corp.example`. A standby proxy's `*.corp.example` hides that.
3. **A production service's name isn't production's.** Pointing to the service `sso.corp.example` passes
   if `outside` has `*.corp.example`. Where nothing hides it, the gap is worded wrongly: "Points to
   sign-in, which neither inventory knows", though Sign-in is in SERVICES.
4. **One stale backup can read as three gaps, where groups are permitted.** a needs 8 cpus and may be
   split in two. b and c, of the same role, need 4 each and depend on a. One service needs both. In an
   exact copy with dr-a stale, a is given dr-b and dr-c. So b is stale, c has no counterpart, and
   there's a circle that neither site has. No service gains by it, and no single exchange undoes it.
5. **One unused standby system can turn "could cope" into "could NOT cope".** Four exact copies of 166
   stacks of three, as in src/copies.tests with `is_anchored: false`, could all cope. With one storage
   server added that nothing points to, none could. One had 48 services blocked and 39 late. The report
   does say that a better pairing may exist.

Two small things: a NAT64 or 6to4 address in production's `addresses` doesn't match a wire to the IPv4
address inside it, though NOTES.md can be read that way. And a system can be left on a 20m server while
an equal 1m one is unpaired, so a ready service's time is too long (3 of 100,000 small sites).

### What else was tried, and held
- 864 copies of 90 and 498 systems in the first ticket's shape, with groups, reservations, a spare or a
  stale database. Every status was right, in about 2 s at most.
- 4,320 copies of 6 to 498 systems, each with one change. None had worse statuses than pairing the
  twins, a padded group, or a system left out beside a free server, even when the search was cut short.
  Where it ran to its end, shuffling the systems found no better statuses.
- 100,000 small random sites had no panic. No system that a service lists was left short, or on a
  server that points to production, while sound, unwired spares would have done.
- 26 spellings of times, including months, about 45 of addresses, repeated and missing options, a folder
  as input, and a report written to a full disk.
