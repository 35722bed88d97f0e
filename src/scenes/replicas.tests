// Reserved standby systems, and orphans.
import server/scenarios { CommandResult }
import ../main { good_server, run_with, with_tool }

test "a stale replica isn't swapped for another system's" with scenarios {
  production = `
    {"services": [
      {"name": "Patient records", "tier": 1, "depends_on": ["ehr-db"]},
      {"name": "Billing", "tier": 3, "depends_on": ["bill-db"]}],
     "systems": [
      {"name": "ehr-db", "role": "database", "version": "1", "max_backup_age": "1h"},
      {"name": "bill-db", "role": "database", "version": "1", "max_backup_age": "1d"}]}
    `
  servers = `
    {"name": "dr-ehr", "role": "database", "version": "1", "backup_age": "9h",
     "start_time": "45m", "stands_in_for": "EHR-DB"},
    {"name": "dr-bill", "role": "database", "version": "1", "backup_age": "5m",
     "start_time": "20m", "stands_in_for": "bill-db"}
    `
  stdout = """
    The standby site could NOT cope.
    Of 2 services: 1 ready, 0 late, 1 blocked.

    SERVICES
    Tier  Service          Status   Up after  Target  Gaps
    1     Patient records  blocked  -         -       1
    3     Billing          ready    20m       -       -

    GAPS, WORST FIRST
    1. ehr-db (production database)
       dr-ehr has a backup that's 9h old, and needs one at most 1h old.
       Already promised: dr-bill to bill-db.
       Blocks tier 1: Patient records

    PAIRS
    Production  Role      Up after  Standby  Backup age  Reserved
    ehr-db      database  -         dr-ehr   9h          yes
    bill-db     database  20m       dr-bill  5m          yes

    """
  with_tool(() => {
    expect run_with(servers, production) == CommandResult { exit_code: 1, stdout }
  })
}

test "free servers join reserved ones, and only a free one can be padding" with scenarios {
  production = `
    {"services": [
      {"name": "Patient records", "tier": 1, "depends_on": ["ehr-app"]},
      {"name": "Lab results", "tier": 2, "depends_on": ["lab-app"]},
      {"name": "Portal", "tier": 3, "depends_on": ["web"], "target": "10m"}],
     "systems": [
      {"name": "ehr-app", "role": "app", "version": "1", "max_servers": 2,
       "capacity": {"cpus": 48}},
      {"name": "lab-app", "role": "app", "version": "1", "capacity": {"cpus": 8}},
      {"name": "web", "role": "web", "version": "1", "max_servers": 3, "capacity": {"cpus": 4}}]}
    `
  servers = `
    {"name": "dr-vm-1", "role": "app", "version": "1", "capacity": {"cpus": 16},
     "start_time": "20m"},
    {"name": "dr-vm-2", "role": "app", "version": "1", "capacity": {"cpus": 8},
     "start_time": "5m"},
    {"name": "dr-app", "role": "app", "version": "1", "capacity": {"cpus": 32},
     "start_time": "10m", "stands_in_for": "ehr-app"},
    {"name": "dr-web-1", "role": "web", "version": "1", "capacity": {"cpus": 4},
     "start_time": "15m", "stands_in_for": "web"},
    {"name": "dr-web-2", "role": "web", "version": "1", "capacity": {"cpus": 8},
     "start_time": "5m", "stands_in_for": "web"},
    {"name": "dr-web-3", "role": "web", "version": "1", "capacity": {"cpus": 8},
     "start_time": "1m"}
    `
  stdout = """
    The standby site could NOT cope.
    Of 3 services: 2 ready, 1 late, 0 blocked.

    SERVICES
    Tier  Service          Status  Up after  Target  Gaps
    1     Patient records  ready   20m       -       -
    2     Lab results      ready   5m        -       -
    3     Portal           late    15m       10m     -

    PAIRS
    Production  Role  Up after  Standby     Backup age  Reserved
    ehr-app     app   20m       dr-app      -           yes
                                + dr-vm-1   -           -
    lab-app     app   5m        dr-vm-2     -           -
    web         web   15m       dr-web-1    -           yes
                                + dr-web-2  -           yes

    UNPAIRED STANDBY SYSTEMS
    Standby   Role
    dr-web-3  web

    """
  with_tool(() => {
    expect run_with(servers, production) == CommandResult { exit_code: 1, stdout }
  })
}

test "a system with a reserved counterpart keeps its circle" with scenarios {
  production = `
    {"services": [
      {"name": "Sign-in", "tier": 1, "depends_on": ["dc-2"]}],
     "systems": [
      {"name": "dc-1", "role": "directory", "version": "1"},
      {"name": "dc-2", "role": "directory", "version": "1", "depends_on": ["dc-1"]}]}
    `
  servers = `
    {"name": "dr-a", "role": "directory", "version": "1", "depends_on": ["dr-b"],
     "start_time": "5m", "stands_in_for": "dc-1"},
    {"name": "dr-b", "role": "directory", "version": "1", "start_time": "5m"}
    `
  stdout = """
    The standby site could NOT cope.
    Of 1 service: 0 ready, 0 late, 1 blocked.

    SERVICES
    Tier  Service  Status   Up after  Target  Gaps
    1     Sign-in  blocked  -         -       1

    GAPS, WORST FIRST
    1. A circle of dependencies
       These wait for each other: dc-1 (production directory), dc-2 (production directory), dr-a (standby directory), dr-b (standby directory).
       Blocks tier 1: Sign-in

    PAIRS
    Production  Role       Up after  Standby  Backup age  Reserved
    dc-1        directory  -         dr-a     -           yes
    dc-2        directory  -         dr-b     -           -

    """
  with_tool(() => {
    expect run_with(servers, production) == CommandResult { exit_code: 1, stdout }
  })
}

test "an orphan blocks what points to it, and isn't given to a system of its role" with scenarios {
  production = `
    {"services": [
      {"name": "Patient records", "tier": 1, "depends_on": ["ehr-app"]},
      {"name": "Billing", "tier": 3, "depends_on": ["bill-db"]},
      {"name": "Intranet", "tier": 4, "depends_on": ["web"]}],
     "systems": [
      {"name": "ehr-app", "role": "app", "version": "1"},
      {"name": "bill-db", "role": "database", "version": "1"},
      {"name": "web", "role": "web", "version": "1"}]}
    `
  servers = `
    {"name": "dr-old", "role": "database", "version": "1", "start_time": "5m",
     "stands_in_for": "Old-DB"},
    {"name": "dr-app", "role": "app", "version": "1", "depends_on": ["dr-old"],
     "start_time": "5m", "stands_in_for": "ehr-app"},
    {"name": "dr-web", "role": "web", "version": "1", "start_time": "5m"}
    `
  stdout = """
    The standby site could NOT cope.
    Of 3 services: 1 ready, 0 late, 2 blocked.

    SERVICES
    Tier  Service          Status   Up after  Target  Gaps
    1     Patient records  blocked  -         -       1
    3     Billing          blocked  -         -       2
    4     Intranet         ready    5m        -       -

    GAPS, WORST FIRST
    1. dr-old (standby database)
       Stands in for Old-DB, but production has no such system.
       Blocks tier 1: Patient records

    2. bill-db (production database)
       No counterpart: every standby system in this role is promised to another.
       Blocks tier 3: Billing

    PAIRS
    Production  Role      Up after  Standby  Backup age  Reserved
    ehr-app     app       -         dr-app   -           yes
    bill-db     database  -         -        -           -
    web         web       5m        dr-web   -           -

    UNPAIRED STANDBY SYSTEMS
    Standby  Role
    dr-old   database

    """
  with_tool(() => {
    expect run_with(servers, production) == CommandResult { exit_code: 1, stdout }
  })
}

test "an orphan that blocks no service is reported, and exits with 0" with scenarios {
  production = `
    {"services": [
      {"name": "Lab results", "tier": 1, "depends_on": ["lis-01"]}],
     "systems": [
      {"name": "lis-01", "role": "Lab", "version": "1"}]}
    `
  servers = `
    {"name": "dr-link", "role": "interface-engine", "version": "1", "start_time": "5m",
     "stands_in_for": "LIS-01"},
    {"name": "dr-lab", "role": "lab", "version": "1", "start_time": "5m"}
    `
  stdout = """
    The standby site could cope.
    Of 1 service: 1 ready, 0 late, 0 blocked.

    SERVICES
    Tier  Service      Status  Up after  Target  Gaps
    1     Lab results  ready   5m        -       -

    GAPS, WORST FIRST
    1. dr-link (standby interface-engine)
       Stands in for lis-01, whose role is lab.
       Blocks no service.

    PAIRS
    Production  Role  Up after  Standby  Backup age
    lis-01      lab   5m        dr-lab   -

    UNPAIRED STANDBY SYSTEMS
    Standby  Role
    dr-link  interface-engine

    """
  with_tool(() => {
    expect run_with(servers, production) == CommandResult { exit_code: 0, stdout }
  })
}

test "too many reserved for one system exits with 2, and names it" with scenarios {
  production = `
    {"services": [{"name": "Patient records", "tier": 1, "depends_on": ["ehr-db"]}],
     "systems": [{"name": "ehr-db", "role": "database", "version": "1"}]}
    `
  servers = `
    {"name": "dr-a", "role": "database", "version": "1", "start_time": "5m",
     "stands_in_for": "ehr-db"},
    {"name": "dr-b", "role": "database", "version": "1", "start_time": "5m",
     "stands_in_for": "ehr-db"}
    `
  stderr = "standby: s: 2 systems stand in for \"ehr-db\", whose max_servers is 1\n"
  with_tool(() => {
    expect run_with(servers, production) == CommandResult { exit_code: 2, stderr }
  })
}

test "stands_in_for can't be blank" with scenarios {
  servers = good_server.replace("}", `, "stands_in_for": "` + each("", "  ") + `"}`)
  stderr = "standby: s: line 1: systems[0].stands_in_for: can't be blank\n"
  with_tool(() => {
    expect run_with(servers) == CommandResult { exit_code: 2, stderr }
  })
}
