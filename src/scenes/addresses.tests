// What a standby system's names and addresses lead to.
import server/scenarios { CommandResult }
import ../main { run_with, with_tool }

const database_named_as_host = `
  {"services": [
    {"name": "Patient records", "tier": 1, "depends_on": ["ehr-app"]}],
   "systems": [
    {"name": "db.corp.example", "role": "database", "version": "1"},
    {"name": "ehr-app", "role": "app", "version": "1", "depends_on": ["db.corp.example"]}]}
  `

test "a standby wildcard doesn't take a production system's name" with scenarios {
  servers = `
    {"name": "dr-db", "role": "database", "version": "1", "start_time": "10m"},
    {"name": "dr-proxy", "role": "proxy", "version": "1", "start_time": "25m",
     "addresses": ["*.corp.example"]},
    {"name": "dr-app", "role": "app", "version": "1", "start_time": "10m",
     "depends_on": ["db.corp.example:5432"]}
    `
  stdout = """
    The standby site could NOT cope.
    Of 1 service: 0 ready, 0 late, 1 blocked.
    1 standby system still points to production.

    SERVICES
    Tier  Service          Status   Up after  Target  Gaps
    1     Patient records  blocked  -         -       1

    GAPS, WORST FIRST
    1. dr-app (standby app)
       STILL POINTS TO PRODUCTION: db.corp.example (db.corp.example).
       Blocks tier 1: Patient records

    PAIRS
    Production       Role      Up after  Standby  Backup age
    db.corp.example  database  10m       dr-db    -
    ehr-app          app       -         dr-app   -

    UNPAIRED STANDBY SYSTEMS
    Standby   Role
    dr-proxy  proxy

    """
  with_tool(() => {
    expect run_with(servers, database_named_as_host) == CommandResult { exit_code: 1, stdout }
  })
}

test "a standby system that lists the very host takes a production system's name" with scenarios {
  servers = `
    {"name": "dr-db", "role": "database", "version": "1", "start_time": "10m",
     "addresses": ["db.corp.example"]},
    {"name": "dr-proxy", "role": "proxy", "version": "1", "start_time": "25m",
     "addresses": ["*.corp.example"]},
    {"name": "dr-app", "role": "app", "version": "1", "start_time": "10m",
     "depends_on": ["db.corp.example:5432"]}
    `
  stdout = """
    The standby site could cope.
    Of 1 service: 1 ready, 0 late, 0 blocked.

    SERVICES
    Tier  Service          Status  Up after  Target  Gaps
    1     Patient records  ready   35m       -       -

    PAIRS
    Production       Role      Up after  Standby  Backup age
    db.corp.example  database  10m       dr-db    -
    ehr-app          app       35m       dr-app   -

    UNPAIRED STANDBY SYSTEMS
    Standby   Role
    dr-proxy  proxy

    """
  with_tool(() => {
    expect run_with(servers, database_named_as_host) == CommandResult { exit_code: 0, stdout }
  })
}

test "a wildcard doesn't hide a standby system that's named" with scenarios {
  production = `
    {"addresses": ["10.1.0.0/16"],
     "services": [
      {"name": "Patient records", "tier": 1, "depends_on": ["ehr-app"]}],
     "systems": [
      {"name": "ehr-app", "role": "app", "version": "1"}]}
    `
  servers = `
    {"name": "files.dr.example", "role": "storage", "version": "1", "start_time": "10m",
     "depends_on": ["10.1.1.1"]},
    {"name": "dr-proxy", "role": "proxy", "version": "1", "start_time": "10m",
     "addresses": ["*.dr.example"]},
    {"name": "dr-app", "role": "app", "version": "1", "start_time": "10m",
     "depends_on": ["files.dr.example"]}
    `
  stdout = """
    The standby site could NOT cope.
    Of 1 service: 0 ready, 0 late, 1 blocked.
    1 standby system still points to production.

    SERVICES
    Tier  Service          Status   Up after  Target  Gaps
    1     Patient records  blocked  -         -       1

    GAPS, WORST FIRST
    1. files.dr.example (standby storage)
       STILL POINTS TO PRODUCTION: 10.1.1.1.
       Blocks tier 1: Patient records

    PAIRS
    Production  Role  Up after  Standby  Backup age
    ehr-app     app   -         dr-app   -

    UNPAIRED STANDBY SYSTEMS
    Standby           Role
    files.dr.example  storage
    dr-proxy          proxy

    """
  with_tool(() => {
    expect run_with(servers, production) == CommandResult { exit_code: 1, stdout }
  })
}

test "a standby network doesn't hide a production system that's named fd00:0::7" with scenarios {
  production = `
    {"services": [{"name": "Records", "tier": 1, "depends_on": ["app"]}],
     "systems": [
      {"name": "app", "role": "app", "version": "1"},
      {"name": "fd00:0::7", "role": "db", "version": "1"}]}
    `
  servers = `
    {"name": "dr-app", "role": "app", "version": "1", "start_time": "1m",
     "depends_on": ["[fd00:0::7]:5432"]},
    {"name": "dr-db", "role": "db", "version": "1", "start_time": "1m", "addresses": ["fd00::/64"]}
    `
  stdout = """
    The standby site could NOT cope.
    Of 1 service: 0 ready, 0 late, 1 blocked.
    1 standby system still points to production.

    SERVICES
    Tier  Service  Status   Up after  Target  Gaps
    1     Records  blocked  -         -       1

    GAPS, WORST FIRST
    1. dr-app (standby app)
       STILL POINTS TO PRODUCTION: fd00::7 (fd00:0::7).
       Blocks tier 1: Records

    PAIRS
    Production  Role  Up after  Standby  Backup age
    app         app   -         dr-app   -
    fd00:0::7   db    1m        dr-db    -

    """
  with_tool(() => {
    expect run_with(servers, production) == CommandResult { exit_code: 1, stdout }
  })
}

test "standby addresses that were pasted with their prefixes make no circle" with scenarios {
  production = `
    {"services": [
      {"name": "Portal", "tier": 1, "depends_on": ["web"]}],
     "systems": [
      {"name": "db", "role": "database", "version": "1"},
      {"name": "app", "role": "app", "version": "1", "depends_on": ["db"]},
      {"name": "web", "role": "web", "version": "1", "depends_on": ["app"]}]}
    `
  servers = `
    {"name": "dr-db", "role": "database", "version": "1", "start_time": "10m",
     "addresses": ["10.2.0.4/24", "fd00::4/64"]},
    {"name": "dr-app", "role": "app", "version": "1", "start_time": "10m",
     "addresses": ["10.2.0.5/24", "fd00::5/64"], "depends_on": ["10.2.0.4", "[fd00::4]:5432"]},
    {"name": "dr-web", "role": "web", "version": "1", "start_time": "10m",
     "addresses": ["10.2.0.6/24", "fd00::6/64"], "depends_on": ["10.2.0.5"]}
    `
  stdout = """
    The standby site could cope.
    Of 1 service: 1 ready, 0 late, 0 blocked.

    SERVICES
    Tier  Service  Status  Up after  Target  Gaps
    1     Portal   ready   30m       -       -

    PAIRS
    Production  Role      Up after  Standby  Backup age
    db          database  10m       dr-db    -
    app         app       20m       dr-app   -
    web         web       30m       dr-web   -

    """
  with_tool(() => {
    expect run_with(servers, production) == CommandResult { exit_code: 0, stdout }
  })
}

test "10.2.0.5/24 is one host on a standby system, and a network in production" with scenarios {
  production = `
    {"services": [
      {"name": "Patient records", "tier": 1, "depends_on": ["app"]},
      {"name": "Portal", "tier": 3, "depends_on": ["web"]}],
     "systems": [
      {"name": "app", "role": "app", "version": "1", "addresses": ["10.1.4.7/24"]},
      {"name": "web", "role": "web", "version": "1"}]}
    `
  servers = `
    {"name": "dr-app", "role": "app", "version": "1", "start_time": "10m",
     "addresses": ["10.2.0.5/24"], "depends_on": ["10.2.0.99"]},
    {"name": "dr-web", "role": "web", "version": "1", "start_time": "10m",
     "depends_on": ["10.1.4.9"]}
    `
  stdout = """
    The standby site could NOT cope.
    Of 2 services: 0 ready, 0 late, 2 blocked.
    1 standby system still points to production.

    SERVICES
    Tier  Service          Status   Up after  Target  Gaps
    1     Patient records  blocked  -         -       1
    3     Portal           blocked  -         -       2

    GAPS, WORST FIRST
    1. dr-app (standby app)
       Points to 10.2.0.99, which neither inventory knows.
       Blocks tier 1: Patient records

    2. dr-web (standby web)
       STILL POINTS TO PRODUCTION: 10.1.4.9 (app).
       Blocks tier 3: Portal

    PAIRS
    Production  Role  Up after  Standby  Backup age
    app         app   -         dr-app   -
    web         web   -         dr-web   -

    """
  with_tool(() => {
    expect run_with(servers, production) == CommandResult { exit_code: 1, stdout }
  })
}
