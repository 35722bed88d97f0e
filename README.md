# standby

Says whether a hospital network's standby site could cope if production were lost. It pairs each
production system with standby systems of the same role, and reports which services could start, how
long they would take, and which gaps block the most critical ones. It only reads its two files.

    stet build
    tmp/main example/production.json example/standby.json
    tmp/main example/production.json example/standby.json --explain Pharmacy

[example/report.txt](example/report.txt) is the whole report. Its worst gap is:

    1. dr-link (standby interface-engine)
       STILL POINTS TO PRODUCTION: 10.1.4.7 (ehr-db).
       Blocks tier 1: Lab results, Pharmacy
       Blocks tier 3: Billing

`--explain SERVICE` ends the report with the chain from that service to each of its gaps, or, if it
could start, with the chain that takes longest.

It exits with 0 if every service could start within its target and nothing points to production, and
otherwise with 1. It exits with 2 if the input can't be used, and with 3 if output was lost.

## The inventories
Both are JSON, as in [example/](example). Fields in bold are required, and an unknown field is
refused. Times are written as `45s`, `1h 30m` or `7d`. Names, roles and hosts ignore case.

| Production | |
|-|-|
| `addresses` | The site's hosts, networks (`10.1.0.0/16`) and domains (`*.main.example`) |
| **`services`** | |
| - **`name`**, **`tier`** | Tier 1 is the most critical |
| - **`depends_on`** | Names of systems and other services |
| - `start_time` | Its own time once those are up, such as for checks |
| - `target` | It's late if it takes longer than this in all |
| **`systems`** | |
| - **`name`**, **`role`** | Systems of one role can use each other's counterparts, so give different data different roles |
| - **`version`**, `also_accepts` | A counterpart needs this exact version, or one from the list |
| - `capacity` | Whole amounts of any resources, as in `{"cpus": 32, "memory_gb": 256}` |
| - `max_servers` | How many standby systems may add up to that capacity. The default is 1 |
| - `max_backup_age` | Without it, a counterpart needs no backup |
| - `addresses` | As for the site |
| - `depends_on` | Names of systems and services |

| Standby | |
|-|-|
| `outside` | Hosts, networks and domains at neither site, which are taken to be working |
| **`systems`** | |
| - **`name`**, **`role`**, **`version`** | |
| - **`start_time`** | How long it takes once its dependencies are up, including any restore |
| - `capacity` | A resource that isn't listed counts as 0 |
| - `backup_age` | Without it, it has no backup |
| - `addresses` | As in production |
| - `depends_on` | What it's set up to use: names of systems, hosts, `host:port` or URLs |

Each thing starts as soon as all that it depends on is up, and any number can start at once.

## Which pairing is reported
A best one. To compare two, take the services by tier, and within a tier in the inventory's order.
At the first whose status differs, ready beats late, and late beats blocked. A pairing doesn't count
if it leaves a system without a counterpart while a standby system of its role is unpaired, or pads
a group. Among equally good pairings it prefers fast systems that are wired as production is, but
doesn't search for the fastest or the best-wired.

With at most six systems on each side, the search always runs to its end. On a larger site it's
limited to a billion steps, which took up to 2 s, and it may spend only a share of those on any one
service. It counts steps and not time, so the same inventories always give the same report. If the
limit leaves any doubt, the report has the best pairing that was found, and says under the counts:

    There were too many pairings to try, so a better pairing may exist.

That line never appears when every service is ready. Where the limit is met depends on the site more
than on its size. The search settles an exact copy of 500 systems in under a second, but a few dozen
systems that compete for groups of odd-sized servers can be too many for it.

## Circles
A circle of dependencies that either inventory has by itself is always reported. One can also come
from the pairing, when neither site has it: a depends on b in production, and b's counterpart
depends on a's. So after the search, two production systems of one role, at least one of them in a
circle, exchange their whole sets of counterparts if afterwards:
- fewer production systems are in circles,
- no service has a worse status,
- no more production systems have a gap of their own (no counterpart, or a version, backup or
  capacity that falls short), and
- no group is padded or larger than permitted.

That goes on until no such exchange is left. Any other circle is reported, and may still come from
the pairing, so look at the PAIRS table as well as the wiring.

On a site of more than six systems on a side, the exchanges have a billion steps of their own, which
took up to 1 s. If those run out, the report says that a better pairing may exist. When every service
is ready it can't say so, and the exchanges run to their end. That took under a second on close
copies of up to 5,000 systems, but takes longer if many hundreds of systems that no service needs are
in one stubborn circle. With unrelated wiring at the two sites, 1,000 systems took 3 s, and 3,000
took 19 s.

## What's proved, and what isn't
These are proved for any pairing, starting from the dependencies as they were read:
- A service or system is ready only if all that it depends on is ready, and no sooner than those
  are, plus its own start time.
- A production system is ready only if its counterparts are, and they have an accepted version, a
  fresh enough backup and enough capacity between them.
- A standby system that was found to point to production is never ready, and always has a gap that
  names each such address.
- A gap lists every service that needs it, through any chain of dependencies and counterparts.
- No standby system is paired with two production systems, or counted twice for one.

A pairing that promised a standby system twice, crossed roles or went over `max_servers` would stop
the program. That's checked on every run.

The rest is only tested: reading the files, recognizing a production address, printing the report,
that times are no longer than they need be, that nothing is blocked without a gap, and that a gap
lists no extra service. So is the choice of pairing, which is compared with trying every pairing on
small random sites, with targets, groups and dependencies between standby systems, and is checked on
exact copies of up to 500 systems, with and without a stale database. Finding circles and making
exchanges are only tested too, against trying every exchange on small random sites.

A network of 5,000 systems with 1,000 services took 13 s, not counting the search, and that time
grows with the square of the size.
