# Reviews

## 2027-01-08, at 4f528c1
Two bugs, both in code that's only tested.

### Bugs, worst first
**1. A production address inside a URL is dropped, and the site gets an all-clear.**

    {"addresses": ["10.1.0.0/16", "*.main.example"],
     "services": [{"name": "Records", "tier": 1, "depends_on": ["app"]}],
     "systems": [{"name": "app", "role": "app", "version": "1"}]}

    {"systems": [
      {"name": "dr-cache", "role": "cache", "version": "1", "start_time": "1m"},
      {"name": "dr-app", "role": "app", "version": "1", "start_time": "1m", "depends_on": [ENTRY]}]}

ENTRY is any one of these:

    "redis://dr-cache?host[10.1.4.7:6379]&redis_cluster=1"
    "zk://dr-cache:2181/solr,10.1.4.7:2181/solr"
    "http://dr-cache/?upstream=ehr.main.example/api"
    "sqlserver://dr-cache:1433?mirror=10.1.4.7%5CSQL1"
    "postgres://dr-cache/db?fallback=10.1.4.7%3A5432&password=a%ff"

- Right: exit with 2, or report `STILL POINTS TO PRODUCTION`. SPEC.md says that a production address
  is always reported. NOTES.md says that a URL that could mean another host is refused, and lets off
  only a name with no domain.
- Seen: "The standby site could cope.", Records ready, no warning, and exit code 0. Yet the second
  entry is refused without its last `/solr`, the third without `/api`, and the fifth without its
  password.

**2. One stale backup on a system that many services share turns seconds into minutes.**

Production has systems y0 to y(N-1), all of one role, and `hub`, of its own role, which has
`"max_backup_age": "1h"` and depends on the first K of them. Service i, of tier 1, depends on `hub` and
y(N-1-i). The standby site is an exact copy with nothing reserved, where each system starts in 1m and
has a 5m backup. Then change dr-hub's `backup_age` to 9h.

| N | K | Services | Fresh | Stale |
|-|-|-|-|-|
| 1,000 | 500 | 500 | 0.1 s | 15 s |
| 2,000 | 500 | 1,000 | 0.2 s | 63 s |
| 5,000, in five roles | 1,000 | 1,000 | 0.4 s | 70 s |
| 5,000 | 1,000 | 1,000 | 1.5 s | 349 s |

- Right: every service blocked by that one gap, in seconds. README.md gives about 2 s in all for 1,000
  systems of one role, and 13 s for 5,000 systems with 1,000 services, plus up to 2 s of search.
- Seen: every service blocked, after the times above. A release build took as long on the three sites
  of one role. Smaller roles suffer less: the first site, in ten roles, took 2 s.

### For the owner to decide
README.md or NOTES.md allows each of these, so they aren't counted as bugs. The first six gave "could
cope" and exit code 0.
1. **An app that's wired to a 400-day-old database.** dr-app points to the unpaired dr-old, and not to
   dr-ehr, though ehr-db needs a backup at most 1h old. It passes because production also has a
   test-db of that role, with no limit. No capacities were listed, so the totals say nothing.
2. **Two apps on one database's capacity.** Each needs its own 32-cpu database, and both point to the
   same 32-cpu one. A monitoring server that points to the other database makes the totals add up.
3. **A wire to the wrong replica, with everything reserved.** dr-app points to dr-bill. That's no
   wrong wire if app depends on ehr-db through a service, and not directly.
4. **Replicas that aren't reserved.** ehr-db is given dr-bill because dr-ehr is 9h old, and bill-db is
   given dr-ehr. Only PAIRS shows it.
5. **A production system's bare name in a URL's setting,** as in
   `jdbc:vertica://dr-db:5433/db?BackupServerNode=ehr-db`, isn't noticed.
6. **A clone that still has production's address** in its own `addresses` isn't reported, unless
   something points to that address.
7. **An exact copy of only 60 systems "could NOT cope".** It's 20 stacks of three, in one role, with
   different start times and targets that the twins just meet. 2 services were called late, and with
   166 stacks, 79. The report does say that a better pairing may exist, and reserving the twins cures it.
8. **`--tier 1` can say "could cope" and exit with 1,** for a production address that blocks only tier
   3. It also prints gaps that its ticket drops. That's the open question in NOTES.md.

Two small things: `CPUs` and `cpus` are different resources, which gives a false gap. And the counts
mix two styles, as in `Of 1,000 services: 0 ready, 0 late, 1000 blocked.`

### What else was tried, and held
- A separate model, written for this review, agreed on 76,000 random sites of up to six systems a side,
  with groups, reservations, orphans, wrong wires and circles. It tried every pairing, and checked
  statuses, times, blocked services, the order of gaps, exchanges, wiring, exit codes, `--tier` and
  `--explain`. It agreed on 5,000 sites of 7 to 30 systems too, without trying every pairing.
- 4,000 exact copies, partly reserved, had no wiring warning, orphan or wrong wire.
- About 90 spellings of addresses and URLs, odd times, odd `--tier` values, names with control
  characters or accents, the largest numbers, and one group of 20,000 servers.
- Files that were empty, cut short, doubled, swapped, linked or piped, a repeated field, and a report
  given as input.
