// These tests run the real main on a simulated machine.
import server/scenarios { CommandResult, run_command, start_command, write_file }

const example_production: Str = embed "../example/production.json"
const example_standby: Str = embed "../example/standby.json"
const example_report: Str = embed "../example/report.txt"

// The files p and s start as the example's inventories.
fn with_tool(scene: fn()) {
  files = [("p", example_production), ("s", example_standby)]
  scenarios.run(main, autostart: false, files: files.map(x => (x.0, x.1.bytes)), scene)
}

const one_service = `
  {"addresses": ["10.1.0.0/16"],
   "services": [{"name": "Records", "tier": 1, "target": "1h", "depends_on": ["db"]}],
   "systems": [{"name": "db", "role": "sql", "version": "1"}]}
  `
const good_server = `{"name": "dr", "role": "sql", "version": "1", "start_time": "1h"}`

fn run_with(servers: Str, production: Str = one_service, options: Str = "") -> CommandResult {
  write_file("p", production)
  write_file("s", `{"systems": [` + servers + "]}")
  run_command("p s {options}")
}

test "the example's report" with scenarios {
  with_tool(() => {
    expect run_command("p s") == CommandResult { exit_code: 1, stdout: example_report }
  })
}

test "a blocked service is explained by a chain to each of its gaps" with scenarios {
  explanation = """

    EXPLANATION
    Pharmacy is blocked through these dependencies:
    Gap 1: Pharmacy -> rx-01 -> hl7-01 -> dr-link
    Gap 2: Pharmacy -> rx-01

    """
  with_tool(() => {
    expect run_command("p s --explain pharmacy").stdout == example_report + explanation
  })
}

test "a service that could start is explained by its slowest chain" with scenarios {
  explanation = """

    EXPLANATION
    Imaging would be up after 5h 10m. Its slowest chain is:
    Start                              Takes  Up after
    dr-san (standby storage)           10m    10m
    dr-images (standby image-archive)  5h     5h 10m
    Imaging (service)                  0s     5h 10m

    """
  with_tool(() => {
    expect run_command("p s --explain Imaging").stdout == example_report + explanation
    expect run_command("p s --explain dc-01")
      == CommandResult { exit_code: 2, stderr: "standby: no service is named dc-01\n" }
  })
}

test "a site that could cope exits with 0" with scenarios {
  expected = """
    The standby site could cope.
    Of 1 service: 1 ready, 0 late, 0 blocked.

    SERVICES
    Tier  Service  Status  Up after  Target  Gaps
    1     Records  ready   1h        1h      -

    PAIRS
    Production  Role  Up after  Standby  Backup age
    db          sql   1h        dr       -

    """
  with_tool(() => {
    expect run_with(good_server) == CommandResult { stdout: expected }
  })
}

test "a late service, or an empty site, exits with 1" with scenarios {
  with_tool(() => {
    result = run_with(each(good_server.replace("1h", "61m"), ""))
    expect result.exit_code == 1 and result.stdout.starts_with("The standby site could NOT cope.")
  })
}

test "a spare that points to production is reported, and exits with 1" with scenarios {
  spare = `{"name": "x", "role": "y", "version": "1", "start_time": "0s", "depends_on": ["db"]}`
  with_tool(() => {
    result = run_with("{good_server}, {spare}")
    expect result.exit_code == 1
    expect result.stdout.contains("\n1 standby system still points to production.\n")
    expect result.stdout.contains(
      "   STILL POINTS TO PRODUCTION: db (db).\n   Blocks no service.\n"
    )
  })
}

test "a URL that hides a production address is refused, and isn't repeated" with scenarios {
  entry = each(
    "jdbc:sqlserver://10.1.4.7:1433;user=app@dr",
    "jdbc:sqlserver://10.1.4.7:1433;user=sa;password=P@ssw0rd",
    "postgres://app:[REDACTED]@10.1.4.7/records",
    "postgres://localhost/records?host=10.1.4.7",
    "ldap://dr/,ldap://10.1.4.7/",
  )
  with_tool(() => {
    expect run_with(good_server.replace("}", `, "depends_on": ["` + entry + `"]}`))
      == CommandResult {
        exit_code: 2,
        stderr: "standby: s: systems[0].depends_on[0]: must be a system's name or one address\n",
      }
  })
}

test "a range of addresses isn't taken for a host's name" with scenarios {
  production = one_service.replace(
    "10.1.0.0/16",
    each("10.1.4.1-10.1.4.9", "10.1.x.x", "10.1.x.y", "tcp://10.1.0.0/16"),
  )
  spare =
    `{"name": "x", "role": "y", "version": "1", "start_time": "0s", "depends_on": ["10.1.4.7"]}`
  with_tool(() => {
    expect run_with("{good_server}, {spare}", production) == CommandResult {
      exit_code: 2,
      stderr: "standby: p: line 1: addresses[0]: "
        + "must be an address, a network such as 10.1.0.0/16, or *.DOMAIN\n",
    }
  })
}

test "a name can't forge a line or reach the terminal" with scenarios {
  with_tool(() => {
    report = run_with("", one_service.replace("Records", `A\u001b[2J\nforged`)).stdout
    expect report.contains("forged") and not report.contains("\nforged") and not report.has(27)
  })
}

test "input that can't be used exits with 2, and names the file" with scenarios {
  with_tool(() => {
    expect run_command("p x")
      == CommandResult { exit_code: 2, stderr: "standby: x: no such file or folder\n" }
    expect run_command("p").exit_code == 2
    expect run_command("s p").stderr.starts_with("standby: s: outside: ")
    expect run_with(good_server.replace("1h", "1")) == CommandResult {
      exit_code: 2,
      stderr: "standby: s: line 1: systems[0].start_time: "
        + "must be a time in whole seconds, such as 45s, 1h 30m or 7d\n",
    }
  })
}

test "a reader that goes away ends the tool with 141" with scenarios {
  with_tool(() => {
    process = start_command("p s")
    process.close_output()
    expect process.wait_for_exit(1m) == 141
  })
}

const database_named_as_host = `
  {"services": [
    {"name": "Patient records", "tier": 1, "depends_on": ["ehr-app"]}],
   "systems": [
    {"name": "db.corp.example", "role": "database", "version": "1"},
    {"name": "ehr-app", "role": "app", "version": "1", "depends_on": ["db.corp.example"]}]}
  `

test "a standby wildcard doesn't take a production system's name" with scenarios {
  servers = `
    {"name": "dr-db", "role": "database", "version": "1", "start_time": "10m"},
    {"name": "dr-proxy", "role": "proxy", "version": "1", "start_time": "25m",
     "addresses": ["*.corp.example"]},
    {"name": "dr-app", "role": "app", "version": "1", "start_time": "10m",
     "depends_on": ["db.corp.example:5432"]}
    `
  stdout = """
    The standby site could NOT cope.
    Of 1 service: 0 ready, 0 late, 1 blocked.
    1 standby system still points to production.

    SERVICES
    Tier  Service          Status   Up after  Target  Gaps
    1     Patient records  blocked  -         -       1

    GAPS, WORST FIRST
    1. dr-app (standby app)
       STILL POINTS TO PRODUCTION: db.corp.example (db.corp.example).
       Blocks tier 1: Patient records

    PAIRS
    Production       Role      Up after  Standby  Backup age
    db.corp.example  database  10m       dr-db    -
    ehr-app          app       -         dr-app   -

    UNPAIRED STANDBY SYSTEMS
    Standby   Role
    dr-proxy  proxy

    """
  with_tool(() => {
    expect run_with(servers, database_named_as_host) == CommandResult { exit_code: 1, stdout }
  })
}

test "a standby system that lists the very host takes a production system's name" with scenarios {
  servers = `
    {"name": "dr-db", "role": "database", "version": "1", "start_time": "10m",
     "addresses": ["db.corp.example"]},
    {"name": "dr-proxy", "role": "proxy", "version": "1", "start_time": "25m",
     "addresses": ["*.corp.example"]},
    {"name": "dr-app", "role": "app", "version": "1", "start_time": "10m",
     "depends_on": ["db.corp.example:5432"]}
    `
  stdout = """
    The standby site could cope.
    Of 1 service: 1 ready, 0 late, 0 blocked.

    SERVICES
    Tier  Service          Status  Up after  Target  Gaps
    1     Patient records  ready   35m       -       -

    PAIRS
    Production       Role      Up after  Standby  Backup age
    db.corp.example  database  10m       dr-db    -
    ehr-app          app       35m       dr-app   -

    UNPAIRED STANDBY SYSTEMS
    Standby   Role
    dr-proxy  proxy

    """
  with_tool(() => {
    expect run_with(servers, database_named_as_host) == CommandResult { exit_code: 0, stdout }
  })
}

test "a wildcard doesn't hide a standby system that's named" with scenarios {
  production = `
    {"addresses": ["10.1.0.0/16"],
     "services": [
      {"name": "Patient records", "tier": 1, "depends_on": ["ehr-app"]}],
     "systems": [
      {"name": "ehr-app", "role": "app", "version": "1"}]}
    `
  servers = `
    {"name": "files.dr.example", "role": "storage", "version": "1", "start_time": "10m",
     "depends_on": ["10.1.1.1"]},
    {"name": "dr-proxy", "role": "proxy", "version": "1", "start_time": "10m",
     "addresses": ["*.dr.example"]},
    {"name": "dr-app", "role": "app", "version": "1", "start_time": "10m",
     "depends_on": ["files.dr.example"]}
    `
  stdout = """
    The standby site could NOT cope.
    Of 1 service: 0 ready, 0 late, 1 blocked.
    1 standby system still points to production.

    SERVICES
    Tier  Service          Status   Up after  Target  Gaps
    1     Patient records  blocked  -         -       1

    GAPS, WORST FIRST
    1. files.dr.example (standby storage)
       STILL POINTS TO PRODUCTION: 10.1.1.1.
       Blocks tier 1: Patient records

    PAIRS
    Production  Role  Up after  Standby  Backup age
    ehr-app     app   -         dr-app   -

    UNPAIRED STANDBY SYSTEMS
    Standby           Role
    files.dr.example  storage
    dr-proxy          proxy

    """
  with_tool(() => {
    expect run_with(servers, production) == CommandResult { exit_code: 1, stdout }
  })
}

test "standby addresses that were pasted with their prefixes make no circle" with scenarios {
  production = `
    {"services": [
      {"name": "Portal", "tier": 1, "depends_on": ["web"]}],
     "systems": [
      {"name": "db", "role": "database", "version": "1"},
      {"name": "app", "role": "app", "version": "1", "depends_on": ["db"]},
      {"name": "web", "role": "web", "version": "1", "depends_on": ["app"]}]}
    `
  servers = `
    {"name": "dr-db", "role": "database", "version": "1", "start_time": "10m",
     "addresses": ["10.2.0.4/24", "fd00::4/64"]},
    {"name": "dr-app", "role": "app", "version": "1", "start_time": "10m",
     "addresses": ["10.2.0.5/24", "fd00::5/64"], "depends_on": ["10.2.0.4", "[fd00::4]:5432"]},
    {"name": "dr-web", "role": "web", "version": "1", "start_time": "10m",
     "addresses": ["10.2.0.6/24", "fd00::6/64"], "depends_on": ["10.2.0.5"]}
    `
  stdout = """
    The standby site could cope.
    Of 1 service: 1 ready, 0 late, 0 blocked.

    SERVICES
    Tier  Service  Status  Up after  Target  Gaps
    1     Portal   ready   30m       -       -

    PAIRS
    Production  Role      Up after  Standby  Backup age
    db          database  10m       dr-db    -
    app         app       20m       dr-app   -
    web         web       30m       dr-web   -

    """
  with_tool(() => {
    expect run_with(servers, production) == CommandResult { exit_code: 0, stdout }
  })
}

test "10.2.0.5/24 is one host on a standby system, and a network in production" with scenarios {
  production = `
    {"services": [
      {"name": "Patient records", "tier": 1, "depends_on": ["app"]},
      {"name": "Portal", "tier": 3, "depends_on": ["web"]}],
     "systems": [
      {"name": "app", "role": "app", "version": "1", "addresses": ["10.1.4.7/24"]},
      {"name": "web", "role": "web", "version": "1"}]}
    `
  servers = `
    {"name": "dr-app", "role": "app", "version": "1", "start_time": "10m",
     "addresses": ["10.2.0.5/24"], "depends_on": ["10.2.0.99"]},
    {"name": "dr-web", "role": "web", "version": "1", "start_time": "10m",
     "depends_on": ["10.1.4.9"]}
    `
  stdout = """
    The standby site could NOT cope.
    Of 2 services: 0 ready, 0 late, 2 blocked.
    1 standby system still points to production.

    SERVICES
    Tier  Service          Status   Up after  Target  Gaps
    1     Patient records  blocked  -         -       1
    3     Portal           blocked  -         -       2

    GAPS, WORST FIRST
    1. dr-app (standby app)
       Points to 10.2.0.99, which neither inventory knows.
       Blocks tier 1: Patient records

    2. dr-web (standby web)
       STILL POINTS TO PRODUCTION: 10.1.4.9 (app).
       Blocks tier 3: Portal

    PAIRS
    Production  Role  Up after  Standby  Backup age
    app         app   -         dr-app   -
    web         web   -         dr-web   -

    """
  with_tool(() => {
    expect run_with(servers, production) == CommandResult { exit_code: 1, stdout }
  })
}

test "an app that's wired to a small spare database gets a warning, and exits with 1"
    with scenarios {
  production = `
    {"services": [
      {"name": "Patient records", "tier": 1, "depends_on": ["ehr-app"]}],
     "systems": [
      {"name": "ehr-db", "role": "database", "version": "1", "capacity": {"cpus": 32}},
      {"name": "ehr-app", "role": "app", "version": "1", "depends_on": ["ehr-db"]}]}
    `
  servers = `
    {"name": "dr-big", "role": "database", "version": "1", "start_time": "10m",
     "capacity": {"cpus": 32}},
    {"name": "dr-spare", "role": "database", "version": "1", "start_time": "10m",
     "capacity": {"cpus": 1}},
    {"name": "dr-app", "role": "app", "version": "1", "start_time": "10m",
     "depends_on": ["dr-spare"]}
    `
  stdout = """
    The standby site could cope.
    Of 1 service: 1 ready, 0 late, 0 blocked.
    The wiring to database reaches 1 cpus, of the 32 needed. Nothing points to dr-big.

    SERVICES
    Tier  Service          Status  Up after  Target  Gaps
    1     Patient records  ready   20m       -       -

    PAIRS
    Production  Role      Up after  Standby  Backup age
    ehr-db      database  10m       dr-big   -
    ehr-app     app       20m       dr-app   -

    UNPAIRED STANDBY SYSTEMS
    Standby   Role
    dr-spare  database

    """
  with_tool(() => {
    expect run_with(servers, production) == CommandResult { exit_code: 1, stdout }
  })
}

test "two apps that are wired to one database get a warning for each resource" with scenarios {
  production = `
    {"services": [
      {"name": "Lab results", "tier": 1, "depends_on": ["lab-app"]},
      {"name": "Pharmacy", "tier": 1, "depends_on": ["rx-app"]}],
     "systems": [
      {"name": "lab-db", "role": "database", "version": "15",
       "capacity": {"memory_gb": 64, "cpus": 16}},
      {"name": "rx-db", "role": "database", "version": "16",
       "capacity": {"memory_gb": 32, "cpus": 8}},
      {"name": "lab-app", "role": "lab", "version": "1", "depends_on": ["lab-db"]},
      {"name": "rx-app", "role": "dispensing", "version": "1", "depends_on": ["rx-db"]}]}
    `
  servers = `
    {"name": "dr-db-1", "role": "database", "version": "15", "start_time": "10m",
     "capacity": {"memory_gb": 64, "cpus": 16}, "addresses": ["10.2.4.1"]},
    {"name": "dr-db-2", "role": "database", "version": "16", "start_time": "10m",
     "capacity": {"memory_gb": 32, "cpus": 8}},
    {"name": "dr-lab", "role": "lab", "version": "1", "start_time": "10m",
     "depends_on": ["dr-db-1"]},
    {"name": "dr-rx", "role": "dispensing", "version": "1", "start_time": "10m",
     "depends_on": ["10.2.4.1:5432"]}
    `
  stdout = """
    The standby site could cope.
    Of 2 services: 2 ready, 0 late, 0 blocked.
    The wiring to database reaches 16 cpus, of the 24 needed. Nothing points to dr-db-2.
    The wiring to database reaches 64 memory_gb, of the 96 needed. Nothing points to dr-db-2.

    SERVICES
    Tier  Service      Status  Up after  Target  Gaps
    1     Lab results  ready   20m       -       -
    1     Pharmacy     ready   20m       -       -

    PAIRS
    Production  Role        Up after  Standby  Backup age
    lab-db      database    10m       dr-db-1  -
    rx-db       database    10m       dr-db-2  -
    lab-app     lab         20m       dr-lab   -
    rx-app      dispensing  20m       dr-rx    -

    """
  with_tool(() => {
    expect run_with(servers, production) == CommandResult { exit_code: 1, stdout }
  })
}

test "wiring that's left unlisted adds no need, and a shared system is added once" with scenarios {
  production = `
    {"services": [
      {"name": "Lab results", "tier": 1, "depends_on": ["lab-app"]},
      {"name": "Pharmacy", "tier": 1, "depends_on": ["rx-app"]},
      {"name": "Billing", "tier": 3, "depends_on": ["bill-app"]}],
     "systems": [
      {"name": "lab-db", "role": "database", "version": "15", "capacity": {"cpus": 16}},
      {"name": "rx-db", "role": "database", "version": "16", "capacity": {"cpus": 8}},
      {"name": "bill-db", "role": "database", "version": "17", "capacity": {"cpus": 8}},
      {"name": "lab-app", "role": "lab", "version": "1", "depends_on": ["lab-db"]},
      {"name": "rx-app", "role": "dispensing", "version": "1", "depends_on": ["rx-db", "lab-db"]},
      {"name": "bill-app", "role": "billing", "version": "1", "depends_on": ["bill-db"]}]}
    `
  servers = `
    {"name": "dr-db-1", "role": "database", "version": "15", "start_time": "10m",
     "capacity": {"cpus": 16}},
    {"name": "dr-db-2", "role": "database", "version": "16", "start_time": "10m",
     "capacity": {"cpus": 8}},
    {"name": "dr-db-3", "role": "database", "version": "17", "start_time": "10m",
     "capacity": {"cpus": 8}},
    {"name": "dr-lab", "role": "lab", "version": "1", "start_time": "10m",
     "depends_on": ["dr-db-1"]},
    {"name": "dr-rx", "role": "dispensing", "version": "1", "start_time": "10m",
     "depends_on": ["dr-db-1", "dr-db-2"]},
    {"name": "dr-bill", "role": "billing", "version": "1", "start_time": "10m"}
    `
  stdout = """
    The standby site could cope.
    Of 3 services: 3 ready, 0 late, 0 blocked.

    SERVICES
    Tier  Service      Status  Up after  Target  Gaps
    1     Lab results  ready   20m       -       -
    1     Pharmacy     ready   20m       -       -
    3     Billing      ready   20m       -       -

    PAIRS
    Production  Role        Up after  Standby  Backup age
    lab-db      database    10m       dr-db-1  -
    rx-db       database    10m       dr-db-2  -
    bill-db     database    10m       dr-db-3  -
    lab-app     lab         20m       dr-lab   -
    rx-app      dispensing  20m       dr-rx    -
    bill-app    billing     20m       dr-bill  -

    """
  with_tool(() => {
    expect run_with(servers, production) == CommandResult { exit_code: 0, stdout }
  })
}

test "too many reserved for one system exits with 2, and names it" with scenarios {
  production = `
    {"services": [{"name": "Patient records", "tier": 1, "depends_on": ["ehr-db"]}],
     "systems": [{"name": "ehr-db", "role": "database", "version": "1"}]}
    `
  servers = `
    {"name": "dr-a", "role": "database", "version": "1", "start_time": "5m",
     "stands_in_for": "ehr-db"},
    {"name": "dr-b", "role": "database", "version": "1", "start_time": "5m",
     "stands_in_for": "ehr-db"}
    `
  stderr = "standby: s: 2 systems stand in for \"ehr-db\", whose max_servers is 1\n"
  with_tool(() => {
    expect run_with(servers, production) == CommandResult { exit_code: 2, stderr }
  })
}

test "stands_in_for can't be blank" with scenarios {
  servers = good_server.replace("}", `, "stands_in_for": "` + each("", "  ") + `"}`)
  stderr = "standby: s: line 1: systems[0].stands_in_for: can't be blank\n"
  with_tool(() => {
    expect run_with(servers) == CommandResult { exit_code: 2, stderr }
  })
}

test "a stale replica isn't swapped for another system's" with scenarios {
  production = `
    {"services": [
      {"name": "Patient records", "tier": 1, "depends_on": ["ehr-db"]},
      {"name": "Billing", "tier": 3, "depends_on": ["bill-db"]}],
     "systems": [
      {"name": "ehr-db", "role": "database", "version": "1", "max_backup_age": "1h"},
      {"name": "bill-db", "role": "database", "version": "1", "max_backup_age": "1d"}]}
    `
  servers = `
    {"name": "dr-ehr", "role": "database", "version": "1", "backup_age": "9h",
     "start_time": "45m", "stands_in_for": "EHR-DB"},
    {"name": "dr-bill", "role": "database", "version": "1", "backup_age": "5m",
     "start_time": "20m", "stands_in_for": "bill-db"}
    `
  stdout = """
    The standby site could NOT cope.
    Of 2 services: 1 ready, 0 late, 1 blocked.

    SERVICES
    Tier  Service          Status   Up after  Target  Gaps
    1     Patient records  blocked  -         -       1
    3     Billing          ready    20m       -       -

    GAPS, WORST FIRST
    1. ehr-db (production database)
       dr-ehr has a backup that's 9h old, and needs one at most 1h old.
       Already promised: dr-bill to bill-db.
       Blocks tier 1: Patient records

    PAIRS
    Production  Role      Up after  Standby  Backup age  Reserved
    ehr-db      database  -         dr-ehr   9h          yes
    bill-db     database  20m       dr-bill  5m          yes

    """
  with_tool(() => {
    expect run_with(servers, production) == CommandResult { exit_code: 1, stdout }
  })
}

test "free servers join reserved ones, and only a free one can be padding" with scenarios {
  production = `
    {"services": [
      {"name": "Patient records", "tier": 1, "depends_on": ["ehr-app"]},
      {"name": "Lab results", "tier": 2, "depends_on": ["lab-app"]},
      {"name": "Portal", "tier": 3, "depends_on": ["web"], "target": "10m"}],
     "systems": [
      {"name": "ehr-app", "role": "app", "version": "1", "max_servers": 2,
       "capacity": {"cpus": 48}},
      {"name": "lab-app", "role": "app", "version": "1", "capacity": {"cpus": 8}},
      {"name": "web", "role": "web", "version": "1", "max_servers": 3, "capacity": {"cpus": 4}}]}
    `
  servers = `
    {"name": "dr-vm-1", "role": "app", "version": "1", "capacity": {"cpus": 16},
     "start_time": "20m"},
    {"name": "dr-vm-2", "role": "app", "version": "1", "capacity": {"cpus": 8},
     "start_time": "5m"},
    {"name": "dr-app", "role": "app", "version": "1", "capacity": {"cpus": 32},
     "start_time": "10m", "stands_in_for": "ehr-app"},
    {"name": "dr-web-1", "role": "web", "version": "1", "capacity": {"cpus": 4},
     "start_time": "15m", "stands_in_for": "web"},
    {"name": "dr-web-2", "role": "web", "version": "1", "capacity": {"cpus": 8},
     "start_time": "5m", "stands_in_for": "web"},
    {"name": "dr-web-3", "role": "web", "version": "1", "capacity": {"cpus": 8},
     "start_time": "1m"}
    `
  stdout = """
    The standby site could NOT cope.
    Of 3 services: 2 ready, 1 late, 0 blocked.

    SERVICES
    Tier  Service          Status  Up after  Target  Gaps
    1     Patient records  ready   20m       -       -
    2     Lab results      ready   5m        -       -
    3     Portal           late    15m       10m     -

    PAIRS
    Production  Role  Up after  Standby     Backup age  Reserved
    ehr-app     app   20m       dr-app      -           yes
                                + dr-vm-1   -           -
    lab-app     app   5m        dr-vm-2     -           -
    web         web   15m       dr-web-1    -           yes
                                + dr-web-2  -           yes

    UNPAIRED STANDBY SYSTEMS
    Standby   Role
    dr-web-3  web

    """
  with_tool(() => {
    expect run_with(servers, production) == CommandResult { exit_code: 1, stdout }
  })
}

test "a system with a reserved counterpart keeps its circle" with scenarios {
  production = `
    {"services": [
      {"name": "Sign-in", "tier": 1, "depends_on": ["dc-2"]}],
     "systems": [
      {"name": "dc-1", "role": "directory", "version": "1"},
      {"name": "dc-2", "role": "directory", "version": "1", "depends_on": ["dc-1"]}]}
    `
  servers = `
    {"name": "dr-a", "role": "directory", "version": "1", "depends_on": ["dr-b"],
     "start_time": "5m", "stands_in_for": "dc-1"},
    {"name": "dr-b", "role": "directory", "version": "1", "start_time": "5m"}
    `
  stdout = """
    The standby site could NOT cope.
    Of 1 service: 0 ready, 0 late, 1 blocked.

    SERVICES
    Tier  Service  Status   Up after  Target  Gaps
    1     Sign-in  blocked  -         -       1

    GAPS, WORST FIRST
    1. A circle of dependencies
       These wait for each other: dc-1 (production directory), dc-2 (production directory), dr-a (standby directory), dr-b (standby directory).
       Blocks tier 1: Sign-in

    PAIRS
    Production  Role       Up after  Standby  Backup age  Reserved
    dc-1        directory  -         dr-a     -           yes
    dc-2        directory  -         dr-b     -           -

    """
  with_tool(() => {
    expect run_with(servers, production) == CommandResult { exit_code: 1, stdout }
  })
}

test "an orphan blocks what points to it, and isn't given to a system of its role" with scenarios {
  production = `
    {"services": [
      {"name": "Patient records", "tier": 1, "depends_on": ["ehr-app"]},
      {"name": "Billing", "tier": 3, "depends_on": ["bill-db"]},
      {"name": "Intranet", "tier": 4, "depends_on": ["web"]}],
     "systems": [
      {"name": "ehr-app", "role": "app", "version": "1"},
      {"name": "bill-db", "role": "database", "version": "1"},
      {"name": "web", "role": "web", "version": "1"}]}
    `
  servers = `
    {"name": "dr-old", "role": "database", "version": "1", "start_time": "5m",
     "stands_in_for": "Old-DB"},
    {"name": "dr-app", "role": "app", "version": "1", "depends_on": ["dr-old"],
     "start_time": "5m", "stands_in_for": "ehr-app"},
    {"name": "dr-web", "role": "web", "version": "1", "start_time": "5m"}
    `
  stdout = """
    The standby site could NOT cope.
    Of 3 services: 1 ready, 0 late, 2 blocked.

    SERVICES
    Tier  Service          Status   Up after  Target  Gaps
    1     Patient records  blocked  -         -       1
    3     Billing          blocked  -         -       2
    4     Intranet         ready    5m        -       -

    GAPS, WORST FIRST
    1. dr-old (standby database)
       Stands in for Old-DB, but production has no such system.
       Blocks tier 1: Patient records

    2. bill-db (production database)
       No counterpart: every standby system in this role is promised to another.
       Blocks tier 3: Billing

    PAIRS
    Production  Role      Up after  Standby  Backup age  Reserved
    ehr-app     app       -         dr-app   -           yes
    bill-db     database  -         -        -           -
    web         web       5m        dr-web   -           -

    UNPAIRED STANDBY SYSTEMS
    Standby  Role
    dr-old   database

    """
  with_tool(() => {
    expect run_with(servers, production) == CommandResult { exit_code: 1, stdout }
  })
}

test "an orphan that blocks no service is reported, and exits with 0" with scenarios {
  production = `
    {"services": [
      {"name": "Lab results", "tier": 1, "depends_on": ["lis-01"]}],
     "systems": [
      {"name": "lis-01", "role": "Lab", "version": "1"}]}
    `
  servers = `
    {"name": "dr-link", "role": "interface-engine", "version": "1", "start_time": "5m",
     "stands_in_for": "LIS-01"},
    {"name": "dr-lab", "role": "lab", "version": "1", "start_time": "5m"}
    `
  stdout = """
    The standby site could cope.
    Of 1 service: 1 ready, 0 late, 0 blocked.

    SERVICES
    Tier  Service      Status  Up after  Target  Gaps
    1     Lab results  ready   5m        -       -

    GAPS, WORST FIRST
    1. dr-link (standby interface-engine)
       Stands in for lis-01, whose role is lab.
       Blocks no service.

    PAIRS
    Production  Role  Up after  Standby  Backup age
    lis-01      lab   5m        dr-lab   -

    UNPAIRED STANDBY SYSTEMS
    Standby  Role
    dr-link  interface-engine

    """
  with_tool(() => {
    expect run_with(servers, production) == CommandResult { exit_code: 0, stdout }
  })
}

test "two apps that are wired to each other's databases are blocked" with scenarios {
  production = `
    {"services": [
      {"name": "Patient records", "tier": 1, "depends_on": ["ehr-app"]},
      {"name": "Billing", "tier": 3, "depends_on": ["bill-app"]},
      {"name": "Reports", "tier": 3, "depends_on": ["bill-db"]}],
     "systems": [
      {"name": "ehr-db", "role": "database", "version": "1", "capacity": {"cpus": 8}},
      {"name": "bill-db", "role": "database", "version": "1", "capacity": {"cpus": 8}},
      {"name": "ehr-app", "role": "records-app", "version": "1", "depends_on": ["ehr-db"]},
      {"name": "bill-app", "role": "billing-app", "version": "1", "depends_on": ["bill-db"]}]}
    `
  servers = `
    {"name": "dr-ehr", "role": "database", "version": "1", "capacity": {"cpus": 8},
     "start_time": "45m", "stands_in_for": "ehr-db"},
    {"name": "dr-bill", "role": "database", "version": "1", "addresses": ["10.2.0.6"],
     "capacity": {"cpus": 8}, "start_time": "20m", "stands_in_for": "bill-db"},
    {"name": "dr-app-1", "role": "records-app", "version": "1",
     "depends_on": ["postgres://10.2.0.6:5432/records"], "start_time": "5m",
     "stands_in_for": "ehr-app"},
    {"name": "dr-app-2", "role": "billing-app", "version": "1", "depends_on": ["dr-ehr"],
     "start_time": "5m", "stands_in_for": "bill-app"}
    `
  stdout = """
    The standby site could NOT cope.
    Of 3 services: 1 ready, 0 late, 2 blocked.

    SERVICES
    Tier  Service          Status   Up after  Target  Gaps
    1     Patient records  blocked  -         -       1
    3     Billing          blocked  -         -       2
    3     Reports          ready    20m       -       -

    GAPS, WORST FIRST
    1. dr-app-1 (standby records-app)
       Points to dr-bill, which stands in for bill-db, but ehr-app depends on ehr-db.
       Blocks tier 1: Patient records

    2. dr-app-2 (standby billing-app)
       Points to dr-ehr, which stands in for ehr-db, but bill-app depends on bill-db.
       Blocks tier 3: Billing

    PAIRS
    Production  Role         Up after  Standby   Backup age  Reserved
    ehr-db      database     45m       dr-ehr    -           yes
    bill-db     database     20m       dr-bill   -           yes
    ehr-app     records-app  -         dr-app-1  -           yes
    bill-app    billing-app  -         dr-app-2  -           yes

    """
  with_tool(() => {
    expect run_with(servers, production) == CommandResult { exit_code: 1, stdout }
  })
}

test "no other wire is wrong" with scenarios {
  production = `
    {"services": [
      {"name": "Patient records", "tier": 1, "depends_on": ["ehr-app"]},
      {"name": "Pharmacy", "tier": 1, "depends_on": ["rx-app"]},
      {"name": "Lab results", "tier": 2, "depends_on": ["lab-app"]},
      {"name": "Intranet", "tier": 4, "depends_on": ["web"]}],
     "systems": [
      {"name": "ehr-db", "role": "database", "version": "1"},
      {"name": "bill-db", "role": "database", "version": "1"},
      {"name": "ehr-app", "role": "records-app", "version": "1", "depends_on": ["ehr-db"]},
      {"name": "rx-app", "role": "dispensing", "version": "1", "depends_on": ["ehr-db"]},
      {"name": "lab-app", "role": "lab", "version": "1", "depends_on": ["ehr-db"]},
      {"name": "web", "role": "web", "version": "1"}]}
    `
  servers = `
    {"name": "dr-ehr", "role": "database", "version": "1", "start_time": "20m",
     "stands_in_for": "ehr-db"},
    {"name": "dr-bill", "role": "database", "version": "1", "start_time": "45m",
     "stands_in_for": "bill-db"},
    {"name": "dr-app", "role": "records-app", "version": "1",
     "depends_on": ["dr-ehr", "dr-bill"], "start_time": "5m", "stands_in_for": "ehr-app"},
    {"name": "dr-rx", "role": "dispensing", "version": "1", "start_time": "5m",
     "stands_in_for": "rx-app"},
    {"name": "dr-lab", "role": "lab", "version": "1", "depends_on": ["dr-bill"],
     "start_time": "5m"},
    {"name": "dr-web", "role": "web", "version": "1", "depends_on": ["dr-bill"],
     "start_time": "5m", "stands_in_for": "web"}
    `
  stdout = """
    The standby site could cope.
    Of 4 services: 4 ready, 0 late, 0 blocked.

    SERVICES
    Tier  Service          Status  Up after  Target  Gaps
    1     Patient records  ready   50m       -       -
    1     Pharmacy         ready   25m       -       -
    2     Lab results      ready   50m       -       -
    4     Intranet         ready   50m       -       -

    PAIRS
    Production  Role         Up after  Standby  Backup age  Reserved
    ehr-db      database     20m       dr-ehr   -           yes
    bill-db     database     45m       dr-bill  -           yes
    ehr-app     records-app  50m       dr-app   -           yes
    rx-app      dispensing   25m       dr-rx    -           yes
    lab-app     lab          50m       dr-lab   -           -
    web         web          50m       dr-web   -           yes

    """
  with_tool(() => {
    expect run_with(servers, production) == CommandResult { exit_code: 0, stdout }
  })
}

// Tiers 1 and 2 are ready, tier 3 is blocked and tier 4 is late.
const four_tiers = `
  {"services": [
    {"name": "Staff intranet and news", "tier": 4, "depends_on": ["web"], "target": "10m"},
    {"name": "Patient records", "tier": 1, "depends_on": ["ehr-db"], "target": "1h"},
    {"name": "Billing", "tier": 3, "depends_on": ["bill-db"]},
    {"name": "Imaging", "tier": 2, "depends_on": ["pacs"], "target": "4h"}],
   "systems": [
    {"name": "ehr-db", "role": "records", "version": "1"},
    {"name": "pacs", "role": "images", "version": "1"},
    {"name": "bill-db", "role": "billing", "version": "1"},
    {"name": "web", "role": "web", "version": "1"},
    {"name": "fax", "role": "fax", "version": "1"}]}
  `
const four_tiers_servers = `
  {"name": "dr-ehr", "role": "records", "version": "1", "start_time": "45m"},
  {"name": "dr-pacs", "role": "images", "version": "1", "start_time": "4h"},
  {"name": "dr-web", "role": "web", "version": "1", "start_time": "20m"},
  {"name": "dr-san", "role": "storage", "version": "1", "start_time": "5m"}
  `

test "a --tier that leaves no service out gives the full report" with scenarios {
  stdout = """
    The standby site could NOT cope.
    Of 4 services: 2 ready, 1 late, 1 blocked.

    SERVICES
    Tier  Service                  Status   Up after  Target  Gaps
    1     Patient records          ready    45m       1h      -
    2     Imaging                  ready    4h        4h      -
    3     Billing                  blocked  -         -       1
    4     Staff intranet and news  late     20m       10m     -

    GAPS, WORST FIRST
    1. bill-db (production billing)
       No counterpart: the standby site has nothing in this role.
       Blocks tier 3: Billing

    2. fax (production fax)
       No counterpart: the standby site has nothing in this role.
       Blocks no service.

    PAIRS
    Production  Role     Up after  Standby  Backup age
    ehr-db      records  45m       dr-ehr   -
    pacs        images   4h        dr-pacs  -
    bill-db     billing  -         -        -
    web         web      20m       dr-web   -
    fax         fax      -         -        -

    UNPAIRED STANDBY SYSTEMS
    Standby  Role
    dr-san   storage

    """
  options = each("", "--tier 4", "--tier 9", "--tier 99999999999999999999")
  with_tool(() => {
    expect run_with(four_tiers_servers, four_tiers, options)
      == CommandResult { exit_code: 1, stdout }
  })
}

test "a left-out service that's late or blocked doesn't count" with scenarios {
  stdout = """
    The standby site could cope.
    Of 2 services: 2 ready, 0 late, 0 blocked.
    Left out by --tier 2: 2 services.

    SERVICES
    Tier  Service          Status  Up after  Target  Gaps
    1     Patient records  ready   45m       1h      -
    2     Imaging          ready   4h        4h      -

    PAIRS
    Production  Role     Up after  Standby  Backup age
    ehr-db      records  45m       dr-ehr   -
    pacs        images   4h        dr-pacs  -
    bill-db     billing  -         -        -
    web         web      20m       dr-web   -
    fax         fax      -         -        -

    UNPAIRED STANDBY SYSTEMS
    Standby  Role
    dr-san   storage

    """
  with_tool(() => {
    expect run_with(four_tiers_servers, four_tiers, "--tier 2") == CommandResult { stdout }
  })
}

test "--tier keeps the pairing, and has to choose a service" with scenarios {
  production = `
    {"services": [
      {"name": "Portal", "tier": 2, "depends_on": ["web-1"]},
      {"name": "Intranet", "tier": 4, "depends_on": ["web-2"]}],
     "systems": [
      {"name": "web-1", "role": "web", "version": "1"},
      {"name": "web-2", "role": "web", "version": "1"}]}
    `
  servers = `
    {"name": "dr-web", "role": "web", "version": "1", "start_time": "5m",
     "stands_in_for": "web-2"}
    `
  stdout = """
    The standby site could NOT cope.
    Of 1 service: 0 ready, 0 late, 1 blocked.
    Left out by --tier 3: 1 service.

    SERVICES
    Tier  Service  Status   Up after  Target  Gaps
    2     Portal   blocked  -         -       1

    GAPS, WORST FIRST
    1. web-1 (production web)
       No counterpart: every standby system in this role is promised to another.
       Already promised: dr-web to web-2.
       Blocks tier 2: Portal

    PAIRS
    Production  Role  Up after  Standby  Backup age  Reserved
    web-1       web   -         -        -           -
    web-2       web   5m        dr-web   -           yes

    """
  with_tool(() => {
    expect run_with(servers, production, "--tier 3") == CommandResult { exit_code: 1, stdout }
    expect run_with(servers, production, "--tier 1")
      == CommandResult { exit_code: 2, stderr: "standby: no service is chosen by --tier 1\n" }
  })
}

test "a left-out service isn't explained" with scenarios {
  with_tool(() => {
    expect run_with(
      four_tiers_servers,
      four_tiers,
      "--tier 2 --explain {each("Billing", "billing")}",
    ) == CommandResult { exit_code: 2, stderr: "standby: Billing is left out by --tier 2\n" }
  })
}

test "--tier takes only a whole number, 1 or more" with scenarios {
  value = each(" 0", " 00", " -1", " -99999999999999999999", " 1.5", " 1,2", " two", "=", "")
  with_tool(() => {
    result = run_with(four_tiers_servers, four_tiers, "--tier{value}")
    expect result.exit_code == 2 and result.stdout == "" and result.stderr.contains("--tier")
  })
}

test "--tier drops a gap's lines for later tiers" with scenarios {
  production = `
    {"services": [
      {"name": "Lab results", "tier": 1, "depends_on": ["hl7"]},
      {"name": "Pharmacy", "tier": 2, "depends_on": ["hl7", "rx"]},
      {"name": "Billing", "tier": 3, "depends_on": ["hl7", "bill-db"]},
      {"name": "Stock orders", "tier": 10, "depends_on": ["rx"]}],
     "systems": [
      {"name": "hl7", "role": "interface", "version": "2"},
      {"name": "rx", "role": "dispensing", "version": "1"},
      {"name": "bill-db", "role": "billing", "version": "1", "max_backup_age": "1d"}]}
    `
  servers = `
    {"name": "dr-link", "role": "interface", "version": "1", "start_time": "10m"},
    {"name": "dr-bill", "role": "billing", "version": "1", "start_time": "20m",
     "backup_age": "9d"}
    `
  stdout = """
    The standby site could NOT cope.
    Of 2 services: 0 ready, 0 late, 2 blocked.
    Left out by --tier 2: 2 services.

    SERVICES
    Tier  Service      Status   Up after  Target  Gaps
    1     Lab results  blocked  -         -       1
    2     Pharmacy     blocked  -         -       1, 2

    GAPS, WORST FIRST
    1. hl7 (production interface)
       dr-link has version 1, and needs 2.
       Blocks tier 1: Lab results
       Blocks tier 2: Pharmacy

    2. rx (production dispensing)
       No counterpart: the standby site has nothing in this role.
       Blocks tier 2: Pharmacy

    PAIRS
    Production  Role        Up after  Standby  Backup age
    hl7         interface   -         dr-link  -
    rx          dispensing  -         -        -
    bill-db     billing     -         dr-bill  9d

    """
  with_tool(() => {
    expect run_with(servers, production, "--tier 2") == CommandResult { exit_code: 1, stdout }
  })
}

test "a chosen service waits for left-out ones, and is explained through them" with scenarios {
  production = `
    {"services": [
      {"name": "Pharmacy", "tier": 1, "depends_on": ["rx", "Label printing"]},
      {"name": "Paging", "tier": 1, "depends_on": ["Staff list"], "start_time": "5m",
       "target": "30m"},
      {"name": "Label printing", "tier": 3, "depends_on": ["print"]},
      {"name": "Staff list", "tier": 2, "depends_on": ["hr"], "start_time": "10m"}],
     "systems": [
      {"name": "rx", "role": "dispensing", "version": "1"},
      {"name": "print", "role": "printing", "version": "1"},
      {"name": "hr", "role": "staff", "version": "1"}]}
    `
  servers = `
    {"name": "dr-rx", "role": "dispensing", "version": "1", "start_time": "10m"},
    {"name": "dr-hr", "role": "staff", "version": "1", "start_time": "20m"}
    `
  stdout = """
    The standby site could NOT cope.
    Of 2 services: 0 ready, 1 late, 1 blocked.
    Left out by --tier 1: 2 services.

    SERVICES
    Tier  Service   Status   Up after  Target  Gaps
    1     Pharmacy  blocked  -         -       1
    1     Paging    late     35m       30m     -

    GAPS, WORST FIRST
    1. print (production printing)
       No counterpart: the standby site has nothing in this role.
       Blocks tier 1: Pharmacy

    PAIRS
    Production  Role        Up after  Standby  Backup age
    rx          dispensing  10m       dr-rx    -
    print       printing    -         -        -
    hr          staff       20m       dr-hr    -

    EXPLANATION
    Pharmacy is blocked through these dependencies:
    Gap 1: Pharmacy -> Label printing -> print

    """
  with_tool(() => {
    expect run_with(servers, production, "--tier 1 --explain Pharmacy")
      == CommandResult { exit_code: 1, stdout }
  })
}

test "--tier hides no production address, orphan or wrong wire, nor what they block"
    with scenarios {
  production = `
    {"services": [
      {"name": "Records", "tier": 1, "depends_on": ["ehr-db"]},
      {"name": "Rota", "tier": 2, "depends_on": ["hr"]},
      {"name": "Billing", "tier": 3, "depends_on": ["bill-app"]},
      {"name": "Intranet", "tier": 4, "depends_on": ["web"]}],
     "systems": [
      {"name": "ehr-db", "role": "sql", "version": "1"},
      {"name": "bill-db", "role": "sql", "version": "1"},
      {"name": "bill-app", "role": "app", "version": "1", "depends_on": ["bill-db"]},
      {"name": "hr", "role": "staff", "version": "1"},
      {"name": "web", "role": "web", "version": "1"}]}
    `
  servers = `
    {"name": "dr-ehr", "role": "sql", "version": "1", "start_time": "5m", "stands_in_for": "ehr-db"},
    {"name": "dr-bill", "role": "sql", "version": "1", "start_time": "5m",
     "stands_in_for": "bill-db"},
    {"name": "dr-app", "role": "app", "version": "1", "start_time": "5m", "depends_on": ["dr-ehr"],
     "stands_in_for": "bill-app"},
    {"name": "dr-web", "role": "web", "version": "1", "start_time": "5m", "depends_on": ["hr"]},
    {"name": "dr-fax", "role": "fax", "version": "1", "start_time": "5m", "stands_in_for": "fax"}
    `
  expected = """
    The standby site could cope.
    Of 1 service: 1 ready, 0 late, 0 blocked.
    Left out by --tier 1: 3 services.
    1 standby system still points to production.

    SERVICES
    Tier  Service  Status  Up after  Target  Gaps
    1     Records  ready   5m        -       -

    GAPS, WORST FIRST
    2. dr-app (standby app)
       Points to dr-ehr, which stands in for ehr-db, but bill-app depends on bill-db.
       Blocks tier 3: Billing

    3. dr-web (standby web)
       STILL POINTS TO PRODUCTION: hr (hr).
       Blocks tier 4: Intranet

    4. dr-fax (standby fax)
       Stands in for fax, but production has no such system.
       Blocks no service.
    """
  with_tool(() => {
    result = run_with(servers, production, "--tier 1")
    expect result.exit_code == 1 and result.stdout.cut_text("\n\nPAIRS\n").0 == expected
  })
}

const one_app = `
  {"addresses": ["10.1.0.0/16", "*.main.example"],
   "services": [{"name": "Records", "tier": 1, "depends_on": ["app"]}],
   "systems": [{"name": "app", "role": "app", "version": "1"}]}
  `
const app_and_cache = `
  {"name": "dr-cache", "role": "cache", "version": "1", "start_time": "5m"},
  {"name": "dr-app", "role": "app", "version": "1", "start_time": "1m", "depends_on": [ENTRIES]}
  `

test "a URL with a production address after its host is refused" with scenarios {
  entry = each(
    "redis://dr-cache?host[10.1.4.7:6379]&redis_cluster=1",
    "zk://dr-cache:2181/solr,10.1.4.7:2181/solr",
    "http://dr-cache/?upstream=ehr.main.example/api",
    "sqlserver://dr-cache:1433?mirror=10.1.4.7%5CSQL1",
    "postgres://dr-cache/db?fallback=10.1.4.7%3A5432&password=a%ff",
  )
  with_tool(() => {
    expect run_with(app_and_cache.replace("ENTRIES", "\"{entry}\""), one_app) == CommandResult {
      exit_code: 2,
      stderr: "standby: s: systems[1].depends_on[0]: must be a system's name or one address\n",
    }
  })
}

test "a URL with only the likeness of a production address after its host passes" with scenarios {
  entries = `
    "http://dr-cache/index.html",
    "http://dr-cache/api/v10.1.4.7/domain.example?timeout=2.5&password=a%ff", "0.pool.ntp.org"
    `
  expected = """
    The standby site could cope.
    Of 1 service: 1 ready, 0 late, 0 blocked.

    SERVICES
    Tier  Service  Status  Up after  Target  Gaps
    1     Records  ready   6m        -       -

    PAIRS
    Production  Role  Up after  Standby  Backup age
    app         app   6m        dr-app   -

    UNPAIRED STANDBY SYSTEMS
    Standby   Role
    dr-cache  cache

    """
  with_tool(() => {
    servers = app_and_cache.replace("ENTRIES", entries)
    write_file("p", one_app)
    write_file("s", `{"outside": ["0.pool.ntp.org"], "systems": [` + servers + "]}")
    expect run_command("p s") == CommandResult { stdout: expected }
  })
}

test "CPUs against cpus is refused, and both are named" with scenarios {
  production = one_service.replace(`"version"`, `"capacity": {"CPUs": 4}, "version"`)
  with_tool(() => {
    expect run_with(good_server.replace("}", `, "capacity": {"cpus": 4}}`), production)
      == CommandResult {
        exit_code: 2,
        stderr: `standby: s: the resources "CPUs" of "db" and "cpus" of "dr" differ only in case`
          + "\n",
      }
  })
}

test "a standby network doesn't hide a production system that's named fd00:0::7" with scenarios {
  production = `
    {"services": [{"name": "Records", "tier": 1, "depends_on": ["app"]}],
     "systems": [
      {"name": "app", "role": "app", "version": "1"},
      {"name": "fd00:0::7", "role": "db", "version": "1"}]}
    `
  servers = `
    {"name": "dr-app", "role": "app", "version": "1", "start_time": "1m",
     "depends_on": ["[fd00:0::7]:5432"]},
    {"name": "dr-db", "role": "db", "version": "1", "start_time": "1m", "addresses": ["fd00::/64"]}
    `
  stdout = """
    The standby site could NOT cope.
    Of 1 service: 0 ready, 0 late, 1 blocked.
    1 standby system still points to production.

    SERVICES
    Tier  Service  Status   Up after  Target  Gaps
    1     Records  blocked  -         -       1

    GAPS, WORST FIRST
    1. dr-app (standby app)
       STILL POINTS TO PRODUCTION: fd00::7 (fd00:0::7).
       Blocks tier 1: Records

    PAIRS
    Production  Role  Up after  Standby  Backup age
    app         app   -         dr-app   -
    fd00:0::7   db    1m        dr-db    -

    """
  with_tool(() => {
    expect run_with(servers, production) == CommandResult { exit_code: 1, stdout }
  })
}

test "a small twin that points to production brings no shortage" with scenarios {
  production = `
    {"addresses": ["10.1.0.0/16"],
     "services": [
      {"name": "Records", "tier": 1, "depends_on": ["lab-web", "ehr-web"]}],
     "systems": [
      {"name": "lab-web", "role": "web", "version": "1", "capacity": {"cpus": 2}},
      {"name": "ehr-web", "role": "web", "version": "1", "capacity": {"cpus": 8}}]}
    `
  servers = `
    {"name": "dr-lab-web", "role": "web", "version": "1", "capacity": {"cpus": 2},
     "depends_on": ["10.1.4.7"], "start_time": "1m"},
    {"name": "dr-ehr-web", "role": "web", "version": "1", "capacity": {"cpus": 8},
     "start_time": "1m"}
    `
  stdout = """
    The standby site could NOT cope.
    Of 1 service: 0 ready, 0 late, 1 blocked.
    1 standby system still points to production.

    SERVICES
    Tier  Service  Status   Up after  Target  Gaps
    1     Records  blocked  -         -       1

    GAPS, WORST FIRST
    1. dr-lab-web (standby web)
       STILL POINTS TO PRODUCTION: 10.1.4.7.
       Blocks tier 1: Records

    PAIRS
    Production  Role  Up after  Standby     Backup age
    lab-web     web   -         dr-lab-web  -
    ehr-web     web   1m        dr-ehr-web  -

    """
  with_tool(() => {
    expect run_with(servers, production) == CommandResult { exit_code: 1, stdout }
  })
}

test "a production address among three twins brings no shortage" with scenarios {
  production = `
    {"addresses": ["10.1.0.0/16"],
     "services": [
      {"name": "Records", "tier": 1, "depends_on": ["lab-web", "rx-web", "ehr-web"]}],
     "systems": [
      {"name": "lab-web", "role": "web", "version": "1", "capacity": {"cpus": 2}},
      {"name": "rx-web", "role": "web", "version": "1", "capacity": {"cpus": 4}},
      {"name": "ehr-web", "role": "web", "version": "1", "capacity": {"cpus": 8}}]}
    `
  servers = `
    {"name": "dr-lab-web", "role": "web", "version": "1", "capacity": {"cpus": 2},
     "depends_on": ["10.1.4.7"], "start_time": "1m"},
    {"name": "dr-rx-web", "role": "web", "version": "1", "capacity": {"cpus": 4},
     "start_time": "1m"},
    {"name": "dr-ehr-web", "role": "web", "version": "1", "capacity": {"cpus": 8},
     "start_time": "1m"}
    `
  stdout = """
    The standby site could NOT cope.
    Of 1 service: 0 ready, 0 late, 1 blocked.
    1 standby system still points to production.

    SERVICES
    Tier  Service  Status   Up after  Target  Gaps
    1     Records  blocked  -         -       1

    GAPS, WORST FIRST
    1. dr-lab-web (standby web)
       STILL POINTS TO PRODUCTION: 10.1.4.7.
       Blocks tier 1: Records

    PAIRS
    Production  Role  Up after  Standby     Backup age
    lab-web     web   -         dr-lab-web  -
    rx-web      web   1m        dr-rx-web   -
    ehr-web     web   1m        dr-ehr-web  -

    """
  with_tool(() => {
    expect run_with(servers, production) == CommandResult { exit_code: 1, stdout }
  })
}

test "a twin that's too small brings no shortage in another role" with scenarios {
  production = `
    {"services": [
      {"name": "Records", "tier": 1, "depends_on": ["ehr-web"]},
      {"name": "Lab", "tier": 2, "depends_on": ["lab-web"], "target": "11m"}],
     "systems": [
      {"name": "lab-app", "role": "app", "version": "1", "capacity": {"cpus": 4}},
      {"name": "ehr-app", "role": "app", "version": "1", "capacity": {"cpus": 16},
       "depends_on": ["lab-app"]},
      {"name": "lab-web", "role": "web", "version": "1", "capacity": {"cpus": 2},
       "depends_on": ["lab-app"]},
      {"name": "ehr-web", "role": "web", "version": "1", "capacity": {"cpus": 8},
       "depends_on": ["ehr-app"]}]}
    `
  servers = `
    {"name": "dr-lab-app", "role": "app", "version": "1", "capacity": {"cpus": 2},
     "start_time": "1m"},
    {"name": "dr-ehr-app", "role": "app", "version": "1", "capacity": {"cpus": 16},
     "depends_on": ["dr-lab-app"], "start_time": "1m"},
    {"name": "dr-lab-web", "role": "web", "version": "1", "capacity": {"cpus": 2},
     "depends_on": ["dr-lab-app"], "start_time": "10m"},
    {"name": "dr-ehr-web", "role": "web", "version": "1", "capacity": {"cpus": 8},
     "depends_on": ["dr-ehr-app"], "start_time": "1m"}
    `
  stdout = """
    The standby site could NOT cope.
    Of 2 services: 0 ready, 0 late, 2 blocked.

    SERVICES
    Tier  Service  Status   Up after  Target  Gaps
    1     Records  blocked  -         -       1
    2     Lab      blocked  -         11m     1

    GAPS, WORST FIRST
    1. lab-app (production app)
       Not enough cpus: 2 on dr-lab-app, of the 4 needed.
       Already promised: dr-ehr-app to ehr-app.
       Blocks tier 1: Records
       Blocks tier 2: Lab

    PAIRS
    Production  Role  Up after  Standby     Backup age
    lab-app     app   -         dr-lab-app  -
    ehr-app     app   -         dr-ehr-app  -
    lab-web     web   -         dr-lab-web  -
    ehr-web     web   -         dr-ehr-web  -

    """
  with_tool(() => {
    expect run_with(servers, production) == CommandResult { exit_code: 1, stdout }
  })
}

test "a service that's up just at its target is ready, and its chain includes an unpaired server"
    with scenarios {
  production = `
    {"services": [
      {"name": "Patient records", "tier": 1, "depends_on": ["ehr-app"], "target": "1h 30m",
       "start_time": "15m"}],
     "systems": [
      {"name": "ehr-db", "role": "database", "version": "1", "also_accepts": ["2"]},
      {"name": "ehr-app", "role": "app", "version": "1", "depends_on": ["ehr-db"]}]}
    `
  standby = `
    {"outside": ["*.vendor.example"],
     "systems": [
      {"name": "dr-san", "role": "storage", "version": "1", "start_time": "10m"},
      {"name": "dr-db", "role": "database", "version": "2", "depends_on": ["dr-san"],
       "start_time": "45m"},
      {"name": "dr-app", "role": "app", "version": "1",
       "depends_on": ["localhost:6379", "https://api.vendor.example/v2"], "start_time": "20m"}]}
    `
  stdout = """
    The standby site could cope.
    Of 1 service: 1 ready, 0 late, 0 blocked.

    SERVICES
    Tier  Service          Status  Up after  Target  Gaps
    1     Patient records  ready   1h 30m    1h 30m  -

    PAIRS
    Production  Role      Up after  Standby  Backup age
    ehr-db      database  55m       dr-db    -
    ehr-app     app       1h 15m    dr-app   -

    UNPAIRED STANDBY SYSTEMS
    Standby  Role
    dr-san   storage

    EXPLANATION
    Patient records would be up after 1h 30m. Its slowest chain is:
    Start                      Takes  Up after
    dr-san (standby storage)   10m    10m
    dr-db (standby database)   45m    55m
    dr-app (standby app)       20m    1h 15m
    Patient records (service)  15m    1h 30m

    """
  with_tool(() => {
    write_file("p", production)
    write_file("s", standby)
    expect run_command(`p s --explain "patient records"`) == CommandResult { exit_code: 0, stdout }
  })
}

test "a group that falls short has a line for each thing that's wrong with it" with scenarios {
  production = `
    {"services": [
      {"name": "Imaging", "tier": 2, "depends_on": ["pacs"]}],
     "systems": [
      {"name": "pacs", "role": "archive", "version": "1", "capacity": {"cpus": 8},
       "also_accepts": ["2"], "max_backup_age": "1h", "max_servers": 2}]}
    `
  servers = `
    {"name": "dr-b", "role": "archive", "version": "1", "capacity": {"cpus": 3},
     "start_time": "1m"},
    {"name": "dr-a", "role": "archive", "version": "0", "capacity": {"cpus": 4},
     "start_time": "1m", "backup_age": "26h", "stands_in_for": "pacs"}
    `
  stdout = """
    The standby site could NOT cope.
    Of 1 service: 0 ready, 0 late, 1 blocked.

    SERVICES
    Tier  Service  Status   Up after  Target  Gaps
    2     Imaging  blocked  -         -       1

    GAPS, WORST FIRST
    1. pacs (production archive)
       dr-a has version 0, and needs 1 or 2.
       dr-a has a backup that's 1d 2h old, and needs one at most 1h old.
       dr-b has no backup, and needs one at most 1h old.
       Not enough cpus: 7 on dr-a + dr-b, of the 8 needed.
       Blocks tier 2: Imaging

    PAIRS
    Production  Role     Up after  Standby  Backup age  Reserved
    pacs        archive  -         dr-a     1d 2h       yes
                                   + dr-b   -           -

    """
  with_tool(() => {
    expect run_with(servers, production) == CommandResult { exit_code: 1, stdout }
  })
}

test "an outdated spare is a gap only if something points to it" with scenarios {
  production = `
    {"services": [
      {"name": "Lab results", "tier": 1, "depends_on": ["lab"]},
      {"name": "Reports", "tier": 3, "depends_on": ["db"]}],
     "systems": [
      {"name": "lab", "role": "lab", "version": "1"},
      {"name": "db", "role": "database", "version": "1"}]}
    `
  servers = `
    {"name": "dr-lab", "role": "lab", "version": "1", "depends_on": ["dr-old"],
     "start_time": "1m"},
    {"name": "dr-db", "role": "database", "version": "1", "start_time": "5m"},
    {"name": "dr-old", "role": "database", "version": "0", "start_time": "1m"},
    {"name": "dr-older", "role": "database", "version": "0", "start_time": "1m"}
    `
  stdout = """
    The standby site could NOT cope.
    Of 2 services: 1 ready, 0 late, 1 blocked.

    SERVICES
    Tier  Service      Status   Up after  Target  Gaps
    1     Lab results  blocked  -         -       1
    3     Reports      ready    5m        -       -

    GAPS, WORST FIRST
    1. dr-old (standby database)
       Its version or its backup suits no production system in its role.
       Blocks tier 1: Lab results

    PAIRS
    Production  Role      Up after  Standby  Backup age
    lab         lab       -         dr-lab   -
    db          database  5m        dr-db    -

    UNPAIRED STANDBY SYSTEMS
    Standby   Role
    dr-old    database
    dr-older  database

    """
  with_tool(() => {
    expect run_with(servers, production) == CommandResult { exit_code: 1, stdout }
  })
}

test "a gap names three servers that are already promised, and a circle can be one system"
    with scenarios {
  production = `
    {"services": [
      {"name": "Portal", "tier": 1, "depends_on": ["web-5"]},
      {"name": "Paging", "tier": 2, "depends_on": ["pager"]}],
     "systems": [
      {"name": "web-1", "role": "web", "version": "1"},
      {"name": "web-2", "role": "web", "version": "1"},
      {"name": "web-3", "role": "web", "version": "1"},
      {"name": "web-4", "role": "web", "version": "1"},
      {"name": "web-5", "role": "web", "version": "1"},
      {"name": "pager", "role": "paging", "version": "1", "depends_on": ["pager"]}]}
    `
  servers = `
    {"name": "dr-1", "role": "web", "version": "1", "start_time": "1m", "stands_in_for": "web-1"},
    {"name": "dr-2", "role": "web", "version": "1", "start_time": "1m", "stands_in_for": "web-2"},
    {"name": "dr-3", "role": "web", "version": "1", "start_time": "1m", "stands_in_for": "web-3"},
    {"name": "dr-4", "role": "web", "version": "1", "start_time": "1m", "stands_in_for": "web-4"}
    `
  stdout = """
    The standby site could NOT cope.
    Of 2 services: 0 ready, 0 late, 2 blocked.

    SERVICES
    Tier  Service  Status   Up after  Target  Gaps
    1     Portal   blocked  -         -       1
    2     Paging   blocked  -         -       2, 3

    GAPS, WORST FIRST
    1. web-5 (production web)
       No counterpart: every standby system in this role is promised to another.
       Already promised: dr-1 to web-1, dr-2 to web-2, dr-3 to web-3, and 1 more.
       Blocks tier 1: Portal

    2. pager (production paging)
       No counterpart: the standby site has nothing in this role.
       Blocks tier 2: Paging

    3. A circle of dependencies
       pager (production paging) waits for itself.
       Blocks tier 2: Paging

    PAIRS
    Production  Role    Up after  Standby  Backup age  Reserved
    web-1       web     1m        dr-1     -           yes
    web-2       web     1m        dr-2     -           yes
    web-3       web     1m        dr-3     -           yes
    web-4       web     1m        dr-4     -           yes
    web-5       web     -         -        -           -
    pager       paging  -         -        -           -

    """
  with_tool(() => {
    expect run_with(servers, production) == CommandResult { exit_code: 1, stdout }
  })
}

test "a production address among eight twins brings no shortage" with scenarios {
  production = `
    {"addresses": ["10.1.0.0/16"],
     "services": [
      {"name": "Portal", "tier": 1,
       "depends_on": ["web-1", "web-2", "web-3", "web-4", "web-5", "web-6", "web-7", "web-8"]}],
     "systems": [
      {"name": "web-1", "role": "web", "version": "1", "capacity": {"cpus": 2}},
      {"name": "web-2", "role": "web", "version": "1", "capacity": {"cpus": 4}},
      {"name": "web-3", "role": "web", "version": "1", "capacity": {"cpus": 6}},
      {"name": "web-4", "role": "web", "version": "1", "capacity": {"cpus": 8}},
      {"name": "web-5", "role": "web", "version": "1", "capacity": {"cpus": 10}},
      {"name": "web-6", "role": "web", "version": "1", "capacity": {"cpus": 12}},
      {"name": "web-7", "role": "web", "version": "1", "capacity": {"cpus": 14}},
      {"name": "web-8", "role": "web", "version": "1", "capacity": {"cpus": 16}}]}
    `
  servers = `
    {"name": "dr-1", "role": "web", "version": "1", "capacity": {"cpus": 2},
     "depends_on": ["10.1.4.7"], "start_time": "1m"},
    {"name": "dr-2", "role": "web", "version": "1", "capacity": {"cpus": 4}, "start_time": "2m"},
    {"name": "dr-3", "role": "web", "version": "1", "capacity": {"cpus": 6}, "start_time": "3m"},
    {"name": "dr-4", "role": "web", "version": "1", "capacity": {"cpus": 8}, "start_time": "4m"},
    {"name": "dr-5", "role": "web", "version": "1", "capacity": {"cpus": 10}, "start_time": "5m"},
    {"name": "dr-6", "role": "web", "version": "1", "capacity": {"cpus": 12}, "start_time": "6m"},
    {"name": "dr-7", "role": "web", "version": "1", "capacity": {"cpus": 14}, "start_time": "7m"},
    {"name": "dr-8", "role": "web", "version": "1", "capacity": {"cpus": 16}, "start_time": "8m"}
    `
  stdout = """
    The standby site could NOT cope.
    Of 1 service: 0 ready, 0 late, 1 blocked.
    1 standby system still points to production.

    SERVICES
    Tier  Service  Status   Up after  Target  Gaps
    1     Portal   blocked  -         -       1

    GAPS, WORST FIRST
    1. dr-1 (standby web)
       STILL POINTS TO PRODUCTION: 10.1.4.7.
       Blocks tier 1: Portal

    PAIRS
    Production  Role  Up after  Standby  Backup age
    web-1       web   -         dr-1     -
    web-2       web   2m        dr-2     -
    web-3       web   3m        dr-3     -
    web-4       web   4m        dr-4     -
    web-5       web   5m        dr-5     -
    web-6       web   6m        dr-6     -
    web-7       web   7m        dr-7     -
    web-8       web   8m        dr-8     -

    """
  with_tool(() => {
    expect run_with(servers, production) == CommandResult { exit_code: 1, stdout }
  })
}

test "--tier keeps a 6to4 address that leads to production, and the gap's number" with scenarios {
  production = `
    {"services": [
      {"name": "Patient records", "tier": 1, "depends_on": ["ehr-db"]},
      {"name": "Rota", "tier": 2, "depends_on": ["hr"]},
      {"name": "Billing", "tier": 3, "depends_on": ["bill"]}],
     "systems": [
      {"name": "ehr-db", "role": "database", "version": "1", "addresses": ["10.1.4.7"]},
      {"name": "hr", "role": "staff", "version": "1"},
      {"name": "bill", "role": "billing", "version": "1"}]}
    `
  servers = `
    {"name": "dr-ehr", "role": "database", "version": "1", "start_time": "5m"},
    {"name": "dr-bill", "role": "billing", "version": "1",
     "depends_on": ["[2002:a01:407::1]:5432"], "start_time": "1m"}
    `
  stdout = """
    The standby site could cope.
    Of 1 service: 1 ready, 0 late, 0 blocked.
    Left out by --tier 1: 2 services.
    1 standby system still points to production.

    SERVICES
    Tier  Service          Status  Up after  Target  Gaps
    1     Patient records  ready   5m        -       -

    GAPS, WORST FIRST
    2. dr-bill (standby billing)
       STILL POINTS TO PRODUCTION: 2002:a01:407::1 (ehr-db).
       Blocks tier 3: Billing

    PAIRS
    Production  Role      Up after  Standby  Backup age
    ehr-db      database  5m        dr-ehr   -
    hr          staff     -         -        -
    bill        billing   -         dr-bill  -

    """
  with_tool(() => {
    expect run_with(servers, production, "--tier 1") == CommandResult { exit_code: 1, stdout }
  })
}

test "two spellings of an IP address can't name two systems" with scenarios {
  production = `
    {"services": [
      {"name": "Records", "tier": 1, "depends_on": ["fd00::7"]}],
     "systems": [
      {"name": "fd00::7", "role": "database", "version": "1"},
      {"name": "fd00:0::7", "role": "database", "version": "1"}]}
    `
  servers = `
    {"name": "dr-db", "role": "database", "version": "1", "start_time": "1m"}
    `
  stderr = "standby: p: the name \"fd00:0::7\" is used twice\n"
  with_tool(() => {
    expect run_with(servers, production) == CommandResult { exit_code: 2, stderr }
  })
}
