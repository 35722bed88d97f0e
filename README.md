# standby

A hospital network keeps a second computing site for disasters, but production keeps changing without
it. This command tells you whether that standby site could cope if production were lost.

You give it an inventory of each site. It pairs each production system with standby systems of the
same role, which are that system's *counterparts*. Then it reports which services could start, how
long they would take, and which gaps block the most critical ones. It only reads its two files, and
never contacts either site.

## Running it
From the top of this project, build the program and run it on the example:

    stet build
    tmp/main example/production.json example/standby.json

The report begins like this, and [example/report.txt](example/report.txt) has all of it:

    The standby site could NOT cope.
    Of 8 services: 3 ready, 1 late, 4 blocked.
    1 standby system still points to production.

    SERVICES
    Tier  Service          Status   Up after  Target  Gaps
    1     Sign-in          ready    10m       30m     -
    1     Patient records  ready    1h 30m    2h      -
    1     Lab results      blocked  -         2h      1
    1     Pharmacy         blocked  -         4h      1, 2
    2     Imaging          late     5h 10m    4h      -
    3     Patient portal   ready    1h 30m    1d      -
    3     Billing          blocked  -         -       1, 3
    4     Intranet         blocked  -         -       4

    GAPS, WORST FIRST
    1. dr-link (standby interface-engine)
       STILL POINTS TO PRODUCTION: 10.1.4.7 (ehr-db).
       Blocks tier 1: Lab results, Pharmacy
       Blocks tier 3: Billing

    2. rx-01 (production dispensing)
       No counterpart: the standby site has nothing in this role.
       Blocks tier 1: Pharmacy

A service is *ready* if it could start within its target, *late* if it would take longer, and
*blocked* if it couldn't start at all. Each thing starts as soon as all that it depends on is up,
and any number can start at once. A *gap* is something to fix, such as a missing counterpart, a
stale backup or a standby system that still points to production. After the gaps, the PAIRS table
shows which standby systems stand in for which production systems.

Two options help with a long report:

    tmp/main example/production.json example/standby.json --explain Pharmacy
    tmp/main example/production.json example/standby.json --tier 2

`--explain SERVICE` ends the report with the chain from that service to each of its gaps, or, if it
could start, with the chain that takes longest. `--tier N` reports on
[the critical tiers alone](#the-critical-tiers-alone).

The program exits with 0 if every service is ready, nothing points to production and the
[wiring](#wiring) reaches enough. Otherwise it exits with 1, as it does for the example. It exits
with 2 if the input can't be used, and with 3 if output was lost.

To check your own sites, write [their inventories](#the-inventories), and read the [limits](#limits)
before you rely on an all-clear.

## What's proved, and what's only tested
These rules are proved, for every run that gives a report:
- A service is called ready only if everything that it depends on could start, on counterparts that
  are good enough, and within its target.
- No standby system is promised twice.
- A standby system that points to a production address, other than a loopback one, is always
  reported, with every service that it blocks.
- Every blocked service is traced to a gap, and the exit code follows the rule above.

The proofs start once the JSON is read, and they judge the pairing that's shown. Reading the files,
finding the host in a URL and matching it with a network or a domain are only tested. So is most of
the report's text, and so is the choice of a best pairing, so a gap or a late service might go away
under another. [The full list](#the-proofs-and-tests-in-full) is at the end. To run the proofs and
the tests:

    stet prove --thorough
    stet test --thorough --scripts

## Limits
Below, a *wire* is an entry in a standby system's `depends_on`, and a *spare* is a standby system
that's left unpaired.

### Faults that can go unnoticed
- Nothing ensures that each standby system points to the right counterpart. Apart from
  [wrong wires](#wiring), that's judged only by totals of capacity, so read the PAIRS table too. Two
  apps that point to one database can pass, if something else points to the other database.
- A wire to a stale spare can pass, even to one of another role. So can a wire to the wrong replica,
  where the right one is behind a service.
- A replica that isn't [reserved](#replicas) can be given to another system of its role, and only
  PAIRS shows that.
- A production system's name with a domain added isn't taken as production's, and nor is a service's
  name. A wire to either is called unknown, and passes if `outside` or a standby domain covers it.
- A 6to4 or NAT64 entry in production's `addresses` doesn't match a wire to the IPv4 address inside
  it.
- A standby system that still has a production address in its own `addresses` isn't reported, though
  anything that points to that address is.
- One host is taken from each entry in `depends_on`. A second host in a URL can go unnoticed if
  production's `addresses` don't have it, as with a system's bare name, or if it's in the login, is
  escaped twice or is an IPv6 address with no brackets. So list each host by itself.

### Answers that can be worse than the truth
- A real name such as `10.1.example.com` is refused as a range.
- A ready service's time can be longer than another pairing would give.
- On a site of more than six systems on a side, [the search](#which-pairing-is-reported) can be cut
  short, and the report then says so. That depends on the site more than on its size. Most exact
  copies of 500 systems are settled in under a second, even if either site has a few unused systems.
  But a copy of just 60 whose stacks differ only in their start times can be too much. So can a copy
  with one wire or size changed, if only wires and sizes tell its stacks apart, and a few dozen
  systems that compete for groups of odd-sized servers. Reserving the twins helps.
- Where an unwired copy needs a group to save a gap or to keep a status, the search may miss it,
  most of all in a role of dozens. The report doesn't say so.
- On a wired site of more than six systems on a side, a gap can stay that only moving three or more
  systems would save. So one stale backup can read as three gaps.
- On any site, a [circle](#circles) that no single exchange removes may still come from the pairing,
  so look at the PAIRS table as well as the wiring.

### Large sites
The draft, the search and the exchanges that [choose the pairing](#which-pairing-is-reported) each
have a billion steps. The search's took up to 2 s, and the exchanges' up to 1 s. With the draft's,
1,000 systems of one role took about 2 s in all. Matching an unwired site afresh adds about a second.

A network of 5,000 systems with 1,000 services took 13 s, not counting the search, and that time
grows with the square of the size. These can take minutes:
- Thousands of systems of one role are slow if many can't be placed. With a third of the backups
  stale, 2,000 took 10 s, and 5,000 took 3 minutes.
- Thousands of systems of one role are slow if each names a resource of its own. 2,000 took a minute.
- Hundreds of services that share hundreds of sound systems are slow if each is blocked by a
  different one. 1,000 services that share 500 of 2,000 systems took 85 s, against a second when one
  hub blocked them all.
- When every service is ready, the exchanges run to their end. That took under a second on close
  copies of up to 5,000 systems, but it's slow if many hundreds that no service needs are in one
  stubborn [circle](#circles). With unrelated wiring at the two sites, 1,000 systems took 3 s, and
  3,000 took 19 s.

## The inventories
Both inventories are JSON files, like those in [example/](example). Fields in bold are required, and
an unknown field is refused. Times are written as `45s`, `1h 30m` or `7d`. Names, roles and hosts
ignore case. Since `Mbps` isn't `MBps`, two resources that differ only in case are refused, wherever
they are.

| Production | |
|-|-|
| `addresses` | The site's hosts, networks (`10.1.0.0/16`) and domains (`*.main.example`) |
| **`services`** | |
| - **`name`**, **`tier`** | Tier 1 is the most critical |
| - **`depends_on`** | Names of systems and other services |
| - `start_time` | Its own time once those are up, such as for checks |
| - `target` | It's late if it takes longer than this in all |
| **`systems`** | |
| - **`name`**, **`role`** | Systems of one role can use each other's free counterparts, so [reserve](#replicas) those that hold one system's data |
| - **`version`**, `also_accepts` | A counterpart needs this exact version, or one from the list |
| - `capacity` | Whole amounts of any resources, as in `{"cpus": 32, "memory_gb": 256}` |
| - `max_servers` | How many standby systems may add up to that capacity. The default is 1 |
| - `max_backup_age` | Without it, a counterpart needs no backup |
| - `addresses` | As for the site |
| - `depends_on` | Names of systems and services |

| Standby | |
|-|-|
| `outside` | Hosts, networks and domains at neither site, which are taken to be working |
| **`systems`** | |
| - **`name`**, **`role`**, **`version`** | |
| - **`start_time`** | How long it takes once its dependencies are up, including any restore |
| - `capacity` | A resource that isn't listed counts as 0 |
| - `backup_age` | Without it, it has no backup |
| - `addresses` | As in production, except that `10.2.0.5/24` is one host |
| - `depends_on` | What it's set up to use: names of systems, hosts, `host:port` or URLs |
| - `stands_in_for` | The name of the one production system that it's a [replica](#replicas) of |

In a standby system's `addresses`, an IPv4 or IPv6 entry with any bit set past its prefix means that
one host, as `ip addr` prints it. `10.2.0.0/24` is a network. In production's inventory and in
`outside`, both forms mean the network.

Each entry in a standby system's `depends_on` is one address. It's a gap if it's production's, even
if the standby inventory lists it too, or if neither inventory knows it.

A URL is refused if it could mean another host too, as with `?host=`, so list its hosts one by one.
That includes a URL with a production address after its host. That part has each `%XX` decoded once,
and is split at every character that a host name can't have, except within a bracketed IPv6 address.
The URL is refused if a piece matches an entry in production's `addresses`, the site's or a system's.

## Replicas
If a standby system is a replica of one particular system, say so:

    {"name": "dr-ehr", "role": "database", "version": "1", "backup_age": "9h", "start_time": "45m",
     "stands_in_for": "ehr-db"},
    {"name": "dr-bill", "role": "database", "version": "1", "backup_age": "5m", "start_time": "20m",
     "stands_in_for": "bill-db"}

Now ehr-db isn't given the billing replica when its own is stale:

    1. ehr-db (production database)
       dr-ehr has a backup that's 9h old, and needs one at most 1h old.
       Already promised: dr-bill to bill-db.
       Blocks tier 1: Patient records

    PAIRS
    Production  Role      Up after  Standby  Backup age  Reserved
    ehr-db      database  -         dr-ehr   9h          yes
    bill-db     database  20m       dr-bill  5m          yes

- A standby system is *reserved* if the system that it names exists and has the same role. It's
  always that system's counterpart, even if it falls short, isn't needed, or would save a more
  critical service. Reserving more than `max_servers` for a system is refused, with exit code 2.
  PAIRS lists a group's reserved members first, and has its last column only if any is reserved.
- One without the field is *free*. It can go to any system of its role, and may join reserved ones
  in a group, up to `max_servers`.
- One whose name no longer fits is an *orphan*. It's never paired, can't start, and always has a
  gap, which begins with one of the lines below. To other systems of its role it counts as promised
  to another, but isn't listed under "Already promised".

      Stands in for old-db, but production has no such system.
      Stands in for lis-01, whose role is lab.

## Wiring
The wires between standby systems are checked in two ways: one by one between reserved systems, and
otherwise by totals.

Say that S is reserved for A and points, by name or address, to T, which is reserved for B. That's a
*wrong wire* if both of these hold:
- B isn't A, and isn't in A's `depends_on`.
- A's `depends_on` lists a system C of B's role that has reserved standby systems, and S points to
  none of those.

S then can't start, and always has a gap, with a line for each such T that names the first such C:

    Points to dr-bill, which stands in for bill-db, but ehr-app depends on ehr-db.

An orphan or a wrong wire that blocks no service doesn't change the exit code.

**Every other wire between standby systems is judged only by totals.** That's any wire from or to a
free system, and one between reserved systems where there's no such C, as when the right database has
no reserved replica, or S points to it as well.

The totals cover all wires, and are taken for each role and resource. Each system is added once.
- *Reached* is the capacity of the role's standby systems that any other standby system points to,
  paired or not.
- *Needed* is the capacity of the role's production systems that count. One counts if a production
  system that could start lists it in `depends_on`, and has a counterpart that points to another
  standby system of that role. So wiring that's left unlisted adds no need.

If less is reached than is needed, it exits with 1, and the report's first paragraph ends with:

    The wiring to database reaches 1 cpus, of the 32 needed. Nothing points to dr-big.

That names the counterparts, of the role's systems that count, that no other standby system points
to, in the standby inventory's order. The lines are ordered by role and then by resource.

The warning changes nothing else in the report. A status takes the repointing as done, so the first
line can still say that the site could cope.

## Which pairing is reported
The report shows a best pairing. To compare two, take the services by tier, and within a tier in the
inventory's order. At the first whose status differs, ready beats late, and late beats blocked.

A pairing doesn't *count* if it breaks a reservation, leaves a system without a counterpart while a
free standby system of its role is unpaired, or pads a group with a free one that it doesn't need.
Among equally good pairings, the program looks for fewer [circles](#circles) and
[gaps](#gaps-that-come-from-the-pairing). It also prefers fast systems that are wired as production
is, but doesn't search for the fastest or the best-wired.

The search starts from a quick draft. With at most six systems on each side, it always runs to its
end. On a larger site its steps are [limited](#limits), and it may spend only a share of them on any
one service. It counts steps and not time, so the same inventories always give the same report. If
the limit leaves any doubt, or the exchanges below run out of steps, the report has the best pairing
that was found, and says under the counts:

    There were too many pairings to try, so a better pairing may exist.

That line never appears when every service is ready, or when no standby system is free. Under
`--tier` it appears just when it does in the full report, even if every chosen service is ready.

### Circles
A circle of dependencies is a gap, since the standby site starts cold. One that either inventory has
by itself is always reported. One can also come from the pairing, when neither site has it: a
depends on b in production, and b's counterpart depends on a's. So after the search, two production
systems of one role, at least one of them in a circle, *exchange* their whole sets of counterparts
if afterwards:
- fewer production systems are in circles,
- no service has a worse status,
- no more production systems have a gap of their own (no counterpart, or a version, backup or
  capacity that falls short), and
- no group is padded or larger than permitted.

A system with a reserved counterpart takes no part. That goes on until no such exchange is left. Any
other circle is reported.

### Gaps that come from the pairing
A poor pairing can show a shortage that the site doesn't have, even when no service is worse off for
it. Another pairing that counts *saves a gap* if it gives no service a worse status, puts no more
production systems in circles, and leaves fewer with a gap of their own. One that does is reported
instead, if it's found:
- With at most six systems on each side, every pairing is tried.
- On an *unwired* site, no production system depends on anything, and no standby system on another.
  There each role is matched afresh. With up to 500 systems a side, that finds the fewest gaps that a
  pairing with no groups can have.
- Everywhere, any one [exchange](#circles) that saves a gap is made, whether or not there's a circle.

## The critical tiers alone
`--tier N` *chooses* the services of tiers 1 to N, and *leaves out* the rest. Without it, all are
chosen. The verdict, the counts and SERVICES cover only the chosen ones:

    The standby site could NOT cope.
    Of 5 services: 2 ready, 1 late, 2 blocked.
    Left out by --tier 2: 3 services.
    1 standby system still points to production.

- A chosen service has the same status, time and gaps as in the full report. The pairing is the same
  too, and PAIRS and UNPAIRED STANDBY SYSTEMS stay whole.
- The gaps that block a chosen service keep their numbers, and lose their `Blocks` lines for later
  tiers. The other gaps go.
- **But some gaps are never hidden.** A production address, an [orphan](#replicas) or a
  [wrong wire](#wiring) stays, with every service that it blocks, in any tier. A [circle](#circles)
  that either inventory has by itself stays too, and lists only chosen services.
- A left-out service that's late or blocked is no reason to exit with 1. A production address still
  is, and so is wiring that reaches too little.
- `--explain` works for a chosen service, even through left-out ones. For a left-out service it exits
  with 2.

N has to be a whole number, 1 or more, that chooses some service, or it exits with 2. One that leaves
no service out gives exactly the full report.

## The proofs and tests in full
The proofs start from the two inventories once their JSON is read, and are about a run that gives a
report. They take one host from each entry in a standby system's `depends_on`. Finding that host, and
splitting the rest of a URL, is only tested.

**Proved, of the inventories** ([src/meaning.stet](src/meaning.stet) says what an entry means):
- Each service and system, at either site, depends on all that its `depends_on` means, and no more.
- A standby system points to production if a host in its `depends_on` matches a production address,
  whatever else the inventories say. Its own `addresses` aren't checked for that.
- It also points to production if it depends on a production system by name, unless a standby system
  has the same name, or has that very host in its `addresses`. A domain or a network isn't enough.
- If it depends on a standby system by name, that leads to that system, unless the name is also a
  production address.
- The exception to those three is localhost or a loopback address, which points to nothing.
- No URL in a standby system's `depends_on` has a piece after its host that's a production address.
- A standby system is reserved for a system just when its `stands_in_for` names that system and their
  roles are the same. Any other that has the field is an orphan.

**Proved, of the result.** A thing *needs* what it depends on. A production system also needs its
counterparts. A counterpart also needs what its production system depends on. And a standby system
that points to another system's counterpart needs that production system too.
- A service or system can start only if all that it needs can. It's up just when the last of those
  is, plus its own start time. Times stop growing at about 36,000 years.
- A production system can start only on counterparts of its role, no more than `max_servers`, with an
  accepted version, a fresh enough backup and enough capacity between them.
- No standby system is paired with two production systems, or counted twice for one.
- A standby system that points to production or to an unknown address can't start, and always has a
  gap that names each such address.
- An orphan, or a standby system with a wrong wire, can't start and always has a gap.
- A gap lists every service that needs it, through any chain, and no other.
- A service is blocked just when a gap lists it. Each faulty system that it needs has a gap of its
  own, even behind another gap.
- Every gap has one of these causes:
  - a production system's counterparts are missing or fall short
  - a standby system points to production or to an unknown address, has a wrong wire or is an orphan
  - an unpaired standby system's version or backup suits no production system of its role
  - some things wait for each other in a circle
- A service is ready just when it can start within its target.

**Proved, of the output:**
- Apart from `--help` and the errors, the exit code is 0 just when every chosen service is ready,
  nothing points to production, and the [wiring's totals](#wiring) are enough.
- The full report has a paragraph for each gap. Its heading names the system, unless it's a circle.
  Indented below are the name of every service that it blocks, and `STILL POINTS TO PRODUCTION` with
  each production address. Control characters are replaced.
- Under `--tier`, a production address, an orphan or a wrong wire still has all of that. Any other
  gap that blocks a chosen service has a paragraph that names each chosen one that it blocks.

**Checked on every run,** so that a slip would stop the program:
- The pairing promises no standby system twice, crosses no roles and keeps to `max_servers`.
- Each reserved standby system is paired with its own system, and no orphan is paired.
- The order of starting and the circles come from a library function that isn't proved. Everything
  has to follow what it needs, unless it's in a circle that's really there. The proofs that a blocked
  service has a gap, and that a circle is real, rest on this check.

**Only tested:**
- That good input gets a report.
- That ranges like `10.1.x.y` and resources that differ only in case are refused, and that no
  password is printed.
- Reading the JSON and the options, comparing names, whether an address is just one host, and whether
  a host is a loopback address or is in a network or a domain. The proofs take those answers as they
  come.
- The rest of the report: its first lines, its tables, the other sentences of a gap, that a gap's
  paragraph names no other service, whose a production address is, the members of a circle, the
  order of the gaps and `--explain`.
- The rest of `--tier`: that a chosen service's row is as in the full report, that an inventory's own
  circle stays, that the other gaps and lines go, and that leaving nothing out gives the full report.
  On small random sites, it's compared with a model that edits the full report.
- The lines that warn about wiring, which are compared with a plain model's on small random sites,
  and that an exact copy never gets one.
- The lines about orphans and wrong wires, and that an exact copy has neither, whichever of its twins
  are reserved. Those are tried on small random sites too.
- That reserving too many for a system is refused, and that the report never says that a better
  pairing may exist when no standby system is free.
- That the pairing is a best one, with no padded group and no system left out. On small random sites
  it's compared with trying every pairing. On 10 to 80 systems it's compared with a pairing that the
  site was built around, or with trying every pairing of the site's separate parts. The search's own
  times are compared with a plain model's on up to 60 systems. It's also tried on exact copies of up
  to 500 systems, with and without a stale database, groups or a few unused systems.
- That no pairing saves a gap. On small random sites, wired or not, that's compared with trying every
  pairing, and on unwired copies of up to 500 systems, with pairing the twins.
- That exchanges set no service back, that none is left, and that an inventory's own circle is always
  reported. Those are compared with a model that tries every exchange, on up to 40 systems. The
  exchanges' own circles and times are compared with the schedule's, on up to 34 and 60.
- That the same inventories give the same report.
