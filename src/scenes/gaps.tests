// What a gap says.
import server/scenarios { CommandResult }
import ../main { good_server, run_with, with_tool }

test "a spare that points to production is reported, and exits with 1" with scenarios {
  spare = `{"name": "x", "role": "y", "version": "1", "start_time": "0s", "depends_on": ["db"]}`
  with_tool(() => {
    result = run_with("{good_server}, {spare}")
    expect result.exit_code == 1
    expect result.stdout.contains("\n1 standby system still points to production.\n")
    expect result.stdout.contains(
      "   STILL POINTS TO PRODUCTION: db (db).\n   Blocks no service.\n"
    )
  })
}

test "a group that falls short has a line for each thing that's wrong with it" with scenarios {
  production = `
    {"services": [
      {"name": "Imaging", "tier": 2, "depends_on": ["pacs"]}],
     "systems": [
      {"name": "pacs", "role": "archive", "version": "1", "capacity": {"cpus": 8},
       "also_accepts": ["2"], "max_backup_age": "1h", "max_servers": 2}]}
    `
  servers = `
    {"name": "dr-b", "role": "archive", "version": "1", "capacity": {"cpus": 3},
     "start_time": "1m"},
    {"name": "dr-a", "role": "archive", "version": "0", "capacity": {"cpus": 4},
     "start_time": "1m", "backup_age": "26h", "stands_in_for": "pacs"}
    `
  stdout = """
    The standby site could NOT cope.
    Of 1 service: 0 ready, 0 late, 1 blocked.

    SERVICES
    Tier  Service  Status   Up after  Target  Gaps
    2     Imaging  blocked  -         -       1

    GAPS, WORST FIRST
    1. pacs (production archive)
       dr-a has version 0, and needs 1 or 2.
       dr-a has a backup that's 1d 2h old, and needs one at most 1h old.
       dr-b has no backup, and needs one at most 1h old.
       Not enough cpus: 7 on dr-a + dr-b, of the 8 needed.
       Blocks tier 2: Imaging

    PAIRS
    Production  Role     Up after  Standby  Backup age  Reserved
    pacs        archive  -         dr-a     1d 2h       yes
                                   + dr-b   -           -

    """
  with_tool(() => {
    expect run_with(servers, production) == CommandResult { exit_code: 1, stdout }
  })
}

test "an outdated spare is a gap only if something points to it" with scenarios {
  production = `
    {"services": [
      {"name": "Lab results", "tier": 1, "depends_on": ["lab"]},
      {"name": "Reports", "tier": 3, "depends_on": ["db"]}],
     "systems": [
      {"name": "lab", "role": "lab", "version": "1"},
      {"name": "db", "role": "database", "version": "1"}]}
    `
  servers = `
    {"name": "dr-lab", "role": "lab", "version": "1", "depends_on": ["dr-old"],
     "start_time": "1m"},
    {"name": "dr-db", "role": "database", "version": "1", "start_time": "5m"},
    {"name": "dr-old", "role": "database", "version": "0", "start_time": "1m"},
    {"name": "dr-older", "role": "database", "version": "0", "start_time": "1m"}
    `
  stdout = """
    The standby site could NOT cope.
    Of 2 services: 1 ready, 0 late, 1 blocked.

    SERVICES
    Tier  Service      Status   Up after  Target  Gaps
    1     Lab results  blocked  -         -       1
    3     Reports      ready    5m        -       -

    GAPS, WORST FIRST
    1. dr-old (standby database)
       Its version or its backup suits no production system in its role.
       Blocks tier 1: Lab results

    PAIRS
    Production  Role      Up after  Standby  Backup age
    lab         lab       -         dr-lab   -
    db          database  5m        dr-db    -

    UNPAIRED STANDBY SYSTEMS
    Standby   Role
    dr-old    database
    dr-older  database

    """
  with_tool(() => {
    expect run_with(servers, production) == CommandResult { exit_code: 1, stdout }
  })
}

test "a gap names three servers that are already promised, and a circle can be one system"
    with scenarios {
  production = `
    {"services": [
      {"name": "Portal", "tier": 1, "depends_on": ["web-5"]},
      {"name": "Paging", "tier": 2, "depends_on": ["pager"]}],
     "systems": [
      {"name": "web-1", "role": "web", "version": "1"},
      {"name": "web-2", "role": "web", "version": "1"},
      {"name": "web-3", "role": "web", "version": "1"},
      {"name": "web-4", "role": "web", "version": "1"},
      {"name": "web-5", "role": "web", "version": "1"},
      {"name": "pager", "role": "paging", "version": "1", "depends_on": ["pager"]}]}
    `
  servers = `
    {"name": "dr-1", "role": "web", "version": "1", "start_time": "1m", "stands_in_for": "web-1"},
    {"name": "dr-2", "role": "web", "version": "1", "start_time": "1m", "stands_in_for": "web-2"},
    {"name": "dr-3", "role": "web", "version": "1", "start_time": "1m", "stands_in_for": "web-3"},
    {"name": "dr-4", "role": "web", "version": "1", "start_time": "1m", "stands_in_for": "web-4"}
    `
  stdout = """
    The standby site could NOT cope.
    Of 2 services: 0 ready, 0 late, 2 blocked.

    SERVICES
    Tier  Service  Status   Up after  Target  Gaps
    1     Portal   blocked  -         -       1
    2     Paging   blocked  -         -       2, 3

    GAPS, WORST FIRST
    1. web-5 (production web)
       No counterpart: every standby system in this role is promised to another.
       Already promised: dr-1 to web-1, dr-2 to web-2, dr-3 to web-3, and 1 more.
       Blocks tier 1: Portal

    2. pager (production paging)
       No counterpart: the standby site has nothing in this role.
       Blocks tier 2: Paging

    3. A circle of dependencies
       pager (production paging) waits for itself.
       Blocks tier 2: Paging

    PAIRS
    Production  Role    Up after  Standby  Backup age  Reserved
    web-1       web     1m        dr-1     -           yes
    web-2       web     1m        dr-2     -           yes
    web-3       web     1m        dr-3     -           yes
    web-4       web     1m        dr-4     -           yes
    web-5       web     -         -        -           -
    pager       paging  -         -        -           -

    """
  with_tool(() => {
    expect run_with(servers, production) == CommandResult { exit_code: 1, stdout }
  })
}
