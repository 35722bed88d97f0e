// Wrong wires, and the wiring's totals.
import server/scenarios { CommandResult }
import ../main { run_with, with_tool }

test "two apps that are wired to each other's databases are blocked" with scenarios {
  production = `
    {"services": [
      {"name": "Patient records", "tier": 1, "depends_on": ["ehr-app"]},
      {"name": "Billing", "tier": 3, "depends_on": ["bill-app"]},
      {"name": "Reports", "tier": 3, "depends_on": ["bill-db"]}],
     "systems": [
      {"name": "ehr-db", "role": "database", "version": "1", "capacity": {"cpus": 8}},
      {"name": "bill-db", "role": "database", "version": "1", "capacity": {"cpus": 8}},
      {"name": "ehr-app", "role": "records-app", "version": "1", "depends_on": ["ehr-db"]},
      {"name": "bill-app", "role": "billing-app", "version": "1", "depends_on": ["bill-db"]}]}
    `
  servers = `
    {"name": "dr-ehr", "role": "database", "version": "1", "capacity": {"cpus": 8},
     "start_time": "45m", "stands_in_for": "ehr-db"},
    {"name": "dr-bill", "role": "database", "version": "1", "addresses": ["10.2.0.6"],
     "capacity": {"cpus": 8}, "start_time": "20m", "stands_in_for": "bill-db"},
    {"name": "dr-app-1", "role": "records-app", "version": "1",
     "depends_on": ["postgres://10.2.0.6:5432/records"], "start_time": "5m",
     "stands_in_for": "ehr-app"},
    {"name": "dr-app-2", "role": "billing-app", "version": "1", "depends_on": ["dr-ehr"],
     "start_time": "5m", "stands_in_for": "bill-app"}
    `
  stdout = """
    The standby site could NOT cope.
    Of 3 services: 1 ready, 0 late, 2 blocked.

    SERVICES
    Tier  Service          Status   Up after  Target  Gaps
    1     Patient records  blocked  -         -       1
    3     Billing          blocked  -         -       2
    3     Reports          ready    20m       -       -

    GAPS, WORST FIRST
    1. dr-app-1 (standby records-app)
       Points to dr-bill, which stands in for bill-db, but ehr-app depends on ehr-db.
       Blocks tier 1: Patient records

    2. dr-app-2 (standby billing-app)
       Points to dr-ehr, which stands in for ehr-db, but bill-app depends on bill-db.
       Blocks tier 3: Billing

    PAIRS
    Production  Role         Up after  Standby   Backup age  Reserved
    ehr-db      database     45m       dr-ehr    -           yes
    bill-db     database     20m       dr-bill   -           yes
    ehr-app     records-app  -         dr-app-1  -           yes
    bill-app    billing-app  -         dr-app-2  -           yes

    """
  with_tool(() => {
    expect run_with(servers, production) == CommandResult { exit_code: 1, stdout }
  })
}

test "no other wire is wrong" with scenarios {
  production = `
    {"services": [
      {"name": "Patient records", "tier": 1, "depends_on": ["ehr-app"]},
      {"name": "Pharmacy", "tier": 1, "depends_on": ["rx-app"]},
      {"name": "Lab results", "tier": 2, "depends_on": ["lab-app"]},
      {"name": "Intranet", "tier": 4, "depends_on": ["web"]}],
     "systems": [
      {"name": "ehr-db", "role": "database", "version": "1"},
      {"name": "bill-db", "role": "database", "version": "1"},
      {"name": "ehr-app", "role": "records-app", "version": "1", "depends_on": ["ehr-db"]},
      {"name": "rx-app", "role": "dispensing", "version": "1", "depends_on": ["ehr-db"]},
      {"name": "lab-app", "role": "lab", "version": "1", "depends_on": ["ehr-db"]},
      {"name": "web", "role": "web", "version": "1"}]}
    `
  servers = `
    {"name": "dr-ehr", "role": "database", "version": "1", "start_time": "20m",
     "stands_in_for": "ehr-db"},
    {"name": "dr-bill", "role": "database", "version": "1", "start_time": "45m",
     "stands_in_for": "bill-db"},
    {"name": "dr-app", "role": "records-app", "version": "1",
     "depends_on": ["dr-ehr", "dr-bill"], "start_time": "5m", "stands_in_for": "ehr-app"},
    {"name": "dr-rx", "role": "dispensing", "version": "1", "start_time": "5m",
     "stands_in_for": "rx-app"},
    {"name": "dr-lab", "role": "lab", "version": "1", "depends_on": ["dr-bill"],
     "start_time": "5m"},
    {"name": "dr-web", "role": "web", "version": "1", "depends_on": ["dr-bill"],
     "start_time": "5m", "stands_in_for": "web"}
    `
  stdout = """
    The standby site could cope.
    Of 4 services: 4 ready, 0 late, 0 blocked.

    SERVICES
    Tier  Service          Status  Up after  Target  Gaps
    1     Patient records  ready   50m       -       -
    1     Pharmacy         ready   25m       -       -
    2     Lab results      ready   50m       -       -
    4     Intranet         ready   50m       -       -

    PAIRS
    Production  Role         Up after  Standby  Backup age  Reserved
    ehr-db      database     20m       dr-ehr   -           yes
    bill-db     database     45m       dr-bill  -           yes
    ehr-app     records-app  50m       dr-app   -           yes
    rx-app      dispensing   25m       dr-rx    -           yes
    lab-app     lab          50m       dr-lab   -           -
    web         web          50m       dr-web   -           yes

    """
  with_tool(() => {
    expect run_with(servers, production) == CommandResult { exit_code: 0, stdout }
  })
}

test "an app that's wired to a small spare database gets a warning, and exits with 1"
    with scenarios {
  production = `
    {"services": [
      {"name": "Patient records", "tier": 1, "depends_on": ["ehr-app"]}],
     "systems": [
      {"name": "ehr-db", "role": "database", "version": "1", "capacity": {"cpus": 32}},
      {"name": "ehr-app", "role": "app", "version": "1", "depends_on": ["ehr-db"]}]}
    `
  servers = `
    {"name": "dr-big", "role": "database", "version": "1", "start_time": "10m",
     "capacity": {"cpus": 32}},
    {"name": "dr-spare", "role": "database", "version": "1", "start_time": "10m",
     "capacity": {"cpus": 1}},
    {"name": "dr-app", "role": "app", "version": "1", "start_time": "10m",
     "depends_on": ["dr-spare"]}
    `
  stdout = """
    The standby site could cope.
    Of 1 service: 1 ready, 0 late, 0 blocked.
    The wiring to database reaches 1 cpus, of the 32 needed. Nothing points to dr-big.

    SERVICES
    Tier  Service          Status  Up after  Target  Gaps
    1     Patient records  ready   20m       -       -

    PAIRS
    Production  Role      Up after  Standby  Backup age
    ehr-db      database  10m       dr-big   -
    ehr-app     app       20m       dr-app   -

    UNPAIRED STANDBY SYSTEMS
    Standby   Role
    dr-spare  database

    """
  with_tool(() => {
    expect run_with(servers, production) == CommandResult { exit_code: 1, stdout }
  })
}

test "two apps that are wired to one database get a warning for each resource" with scenarios {
  production = `
    {"services": [
      {"name": "Lab results", "tier": 1, "depends_on": ["lab-app"]},
      {"name": "Pharmacy", "tier": 1, "depends_on": ["rx-app"]}],
     "systems": [
      {"name": "lab-db", "role": "database", "version": "15",
       "capacity": {"memory_gb": 64, "cpus": 16}},
      {"name": "rx-db", "role": "database", "version": "16",
       "capacity": {"memory_gb": 32, "cpus": 8}},
      {"name": "lab-app", "role": "lab", "version": "1", "depends_on": ["lab-db"]},
      {"name": "rx-app", "role": "dispensing", "version": "1", "depends_on": ["rx-db"]}]}
    `
  servers = `
    {"name": "dr-db-1", "role": "database", "version": "15", "start_time": "10m",
     "capacity": {"memory_gb": 64, "cpus": 16}, "addresses": ["10.2.4.1"]},
    {"name": "dr-db-2", "role": "database", "version": "16", "start_time": "10m",
     "capacity": {"memory_gb": 32, "cpus": 8}},
    {"name": "dr-lab", "role": "lab", "version": "1", "start_time": "10m",
     "depends_on": ["dr-db-1"]},
    {"name": "dr-rx", "role": "dispensing", "version": "1", "start_time": "10m",
     "depends_on": ["10.2.4.1:5432"]}
    `
  stdout = """
    The standby site could cope.
    Of 2 services: 2 ready, 0 late, 0 blocked.
    The wiring to database reaches 16 cpus, of the 24 needed. Nothing points to dr-db-2.
    The wiring to database reaches 64 memory_gb, of the 96 needed. Nothing points to dr-db-2.

    SERVICES
    Tier  Service      Status  Up after  Target  Gaps
    1     Lab results  ready   20m       -       -
    1     Pharmacy     ready   20m       -       -

    PAIRS
    Production  Role        Up after  Standby  Backup age
    lab-db      database    10m       dr-db-1  -
    rx-db       database    10m       dr-db-2  -
    lab-app     lab         20m       dr-lab   -
    rx-app      dispensing  20m       dr-rx    -

    """
  with_tool(() => {
    expect run_with(servers, production) == CommandResult { exit_code: 1, stdout }
  })
}

test "wiring that's left unlisted adds no need, and a shared system is added once" with scenarios {
  production = `
    {"services": [
      {"name": "Lab results", "tier": 1, "depends_on": ["lab-app"]},
      {"name": "Pharmacy", "tier": 1, "depends_on": ["rx-app"]},
      {"name": "Billing", "tier": 3, "depends_on": ["bill-app"]}],
     "systems": [
      {"name": "lab-db", "role": "database", "version": "15", "capacity": {"cpus": 16}},
      {"name": "rx-db", "role": "database", "version": "16", "capacity": {"cpus": 8}},
      {"name": "bill-db", "role": "database", "version": "17", "capacity": {"cpus": 8}},
      {"name": "lab-app", "role": "lab", "version": "1", "depends_on": ["lab-db"]},
      {"name": "rx-app", "role": "dispensing", "version": "1", "depends_on": ["rx-db", "lab-db"]},
      {"name": "bill-app", "role": "billing", "version": "1", "depends_on": ["bill-db"]}]}
    `
  servers = `
    {"name": "dr-db-1", "role": "database", "version": "15", "start_time": "10m",
     "capacity": {"cpus": 16}},
    {"name": "dr-db-2", "role": "database", "version": "16", "start_time": "10m",
     "capacity": {"cpus": 8}},
    {"name": "dr-db-3", "role": "database", "version": "17", "start_time": "10m",
     "capacity": {"cpus": 8}},
    {"name": "dr-lab", "role": "lab", "version": "1", "start_time": "10m",
     "depends_on": ["dr-db-1"]},
    {"name": "dr-rx", "role": "dispensing", "version": "1", "start_time": "10m",
     "depends_on": ["dr-db-1", "dr-db-2"]},
    {"name": "dr-bill", "role": "billing", "version": "1", "start_time": "10m"}
    `
  stdout = """
    The standby site could cope.
    Of 3 services: 3 ready, 0 late, 0 blocked.

    SERVICES
    Tier  Service      Status  Up after  Target  Gaps
    1     Lab results  ready   20m       -       -
    1     Pharmacy     ready   20m       -       -
    3     Billing      ready   20m       -       -

    PAIRS
    Production  Role        Up after  Standby  Backup age
    lab-db      database    10m       dr-db-1  -
    rx-db       database    10m       dr-db-2  -
    bill-db     database    10m       dr-db-3  -
    lab-app     lab         20m       dr-lab   -
    rx-app      dispensing  20m       dr-rx    -
    bill-app    billing     20m       dr-bill  -

    """
  with_tool(() => {
    expect run_with(servers, production) == CommandResult { exit_code: 0, stdout }
  })
}
