// The option --tier.
import server/scenarios { CommandResult }
import ../main { run_with, with_tool }

// Tiers 1 and 2 are ready, tier 3 is blocked and tier 4 is late.
const four_tiers = `
  {"services": [
    {"name": "Staff intranet and news", "tier": 4, "depends_on": ["web"], "target": "10m"},
    {"name": "Patient records", "tier": 1, "depends_on": ["ehr-db"], "target": "1h"},
    {"name": "Billing", "tier": 3, "depends_on": ["bill-db"]},
    {"name": "Imaging", "tier": 2, "depends_on": ["pacs"], "target": "4h"}],
   "systems": [
    {"name": "ehr-db", "role": "records", "version": "1"},
    {"name": "pacs", "role": "images", "version": "1"},
    {"name": "bill-db", "role": "billing", "version": "1"},
    {"name": "web", "role": "web", "version": "1"},
    {"name": "fax", "role": "fax", "version": "1"}]}
  `

const four_tiers_servers = `
  {"name": "dr-ehr", "role": "records", "version": "1", "start_time": "45m"},
  {"name": "dr-pacs", "role": "images", "version": "1", "start_time": "4h"},
  {"name": "dr-web", "role": "web", "version": "1", "start_time": "20m"},
  {"name": "dr-san", "role": "storage", "version": "1", "start_time": "5m"}
  `

test "a --tier that leaves no service out gives the full report" with scenarios {
  stdout = """
    The standby site could NOT cope.
    Of 4 services: 2 ready, 1 late, 1 blocked.

    SERVICES
    Tier  Service                  Status   Up after  Target  Gaps
    1     Patient records          ready    45m       1h      -
    2     Imaging                  ready    4h        4h      -
    3     Billing                  blocked  -         -       1
    4     Staff intranet and news  late     20m       10m     -

    GAPS, WORST FIRST
    1. bill-db (production billing)
       No counterpart: the standby site has nothing in this role.
       Blocks tier 3: Billing

    2. fax (production fax)
       No counterpart: the standby site has nothing in this role.
       Blocks no service.

    PAIRS
    Production  Role     Up after  Standby  Backup age
    ehr-db      records  45m       dr-ehr   -
    pacs        images   4h        dr-pacs  -
    bill-db     billing  -         -        -
    web         web      20m       dr-web   -
    fax         fax      -         -        -

    UNPAIRED STANDBY SYSTEMS
    Standby  Role
    dr-san   storage

    """
  options = each("", "--tier 4", "--tier 9", "--tier 99999999999999999999")
  with_tool(() => {
    expect run_with(four_tiers_servers, four_tiers, options)
      == CommandResult { exit_code: 1, stdout }
  })
}

test "a left-out service that's late or blocked doesn't count" with scenarios {
  stdout = """
    The standby site could cope.
    Of 2 services: 2 ready, 0 late, 0 blocked.
    Left out by --tier 2: 2 services.

    SERVICES
    Tier  Service          Status  Up after  Target  Gaps
    1     Patient records  ready   45m       1h      -
    2     Imaging          ready   4h        4h      -

    PAIRS
    Production  Role     Up after  Standby  Backup age
    ehr-db      records  45m       dr-ehr   -
    pacs        images   4h        dr-pacs  -
    bill-db     billing  -         -        -
    web         web      20m       dr-web   -
    fax         fax      -         -        -

    UNPAIRED STANDBY SYSTEMS
    Standby  Role
    dr-san   storage

    """
  with_tool(() => {
    expect run_with(four_tiers_servers, four_tiers, "--tier 2") == CommandResult { stdout }
  })
}

test "--tier keeps the pairing, and has to choose a service" with scenarios {
  production = `
    {"services": [
      {"name": "Portal", "tier": 2, "depends_on": ["web-1"]},
      {"name": "Intranet", "tier": 4, "depends_on": ["web-2"]}],
     "systems": [
      {"name": "web-1", "role": "web", "version": "1"},
      {"name": "web-2", "role": "web", "version": "1"}]}
    `
  servers = `
    {"name": "dr-web", "role": "web", "version": "1", "start_time": "5m",
     "stands_in_for": "web-2"}
    `
  stdout = """
    The standby site could NOT cope.
    Of 1 service: 0 ready, 0 late, 1 blocked.
    Left out by --tier 3: 1 service.

    SERVICES
    Tier  Service  Status   Up after  Target  Gaps
    2     Portal   blocked  -         -       1

    GAPS, WORST FIRST
    1. web-1 (production web)
       No counterpart: every standby system in this role is promised to another.
       Already promised: dr-web to web-2.
       Blocks tier 2: Portal

    PAIRS
    Production  Role  Up after  Standby  Backup age  Reserved
    web-1       web   -         -        -           -
    web-2       web   5m        dr-web   -           yes

    """
  with_tool(() => {
    expect run_with(servers, production, "--tier 3") == CommandResult { exit_code: 1, stdout }
    expect run_with(servers, production, "--tier 1")
      == CommandResult { exit_code: 2, stderr: "standby: no service is chosen by --tier 1\n" }
  })
}

test "--tier drops a gap's lines for later tiers" with scenarios {
  production = `
    {"services": [
      {"name": "Lab results", "tier": 1, "depends_on": ["hl7"]},
      {"name": "Pharmacy", "tier": 2, "depends_on": ["hl7", "rx"]},
      {"name": "Billing", "tier": 3, "depends_on": ["hl7", "bill-db"]},
      {"name": "Stock orders", "tier": 10, "depends_on": ["rx"]}],
     "systems": [
      {"name": "hl7", "role": "interface", "version": "2"},
      {"name": "rx", "role": "dispensing", "version": "1"},
      {"name": "bill-db", "role": "billing", "version": "1", "max_backup_age": "1d"}]}
    `
  servers = `
    {"name": "dr-link", "role": "interface", "version": "1", "start_time": "10m"},
    {"name": "dr-bill", "role": "billing", "version": "1", "start_time": "20m",
     "backup_age": "9d"}
    `
  stdout = """
    The standby site could NOT cope.
    Of 2 services: 0 ready, 0 late, 2 blocked.
    Left out by --tier 2: 2 services.

    SERVICES
    Tier  Service      Status   Up after  Target  Gaps
    1     Lab results  blocked  -         -       1
    2     Pharmacy     blocked  -         -       1, 2

    GAPS, WORST FIRST
    1. hl7 (production interface)
       dr-link has version 1, and needs 2.
       Blocks tier 1: Lab results
       Blocks tier 2: Pharmacy

    2. rx (production dispensing)
       No counterpart: the standby site has nothing in this role.
       Blocks tier 2: Pharmacy

    PAIRS
    Production  Role        Up after  Standby  Backup age
    hl7         interface   -         dr-link  -
    rx          dispensing  -         -        -
    bill-db     billing     -         dr-bill  9d

    """
  with_tool(() => {
    expect run_with(servers, production, "--tier 2") == CommandResult { exit_code: 1, stdout }
  })
}

test "--tier hides no production address, orphan or wrong wire, nor what they block"
    with scenarios {
  production = `
    {"services": [
      {"name": "Records", "tier": 1, "depends_on": ["ehr-db"]},
      {"name": "Rota", "tier": 2, "depends_on": ["hr"]},
      {"name": "Billing", "tier": 3, "depends_on": ["bill-app"]},
      {"name": "Intranet", "tier": 4, "depends_on": ["web"]}],
     "systems": [
      {"name": "ehr-db", "role": "sql", "version": "1"},
      {"name": "bill-db", "role": "sql", "version": "1"},
      {"name": "bill-app", "role": "app", "version": "1", "depends_on": ["bill-db"]},
      {"name": "hr", "role": "staff", "version": "1"},
      {"name": "web", "role": "web", "version": "1"}]}
    `
  servers = `
    {"name": "dr-ehr", "role": "sql", "version": "1", "start_time": "5m", "stands_in_for": "ehr-db"},
    {"name": "dr-bill", "role": "sql", "version": "1", "start_time": "5m",
     "stands_in_for": "bill-db"},
    {"name": "dr-app", "role": "app", "version": "1", "start_time": "5m", "depends_on": ["dr-ehr"],
     "stands_in_for": "bill-app"},
    {"name": "dr-web", "role": "web", "version": "1", "start_time": "5m", "depends_on": ["hr"]},
    {"name": "dr-fax", "role": "fax", "version": "1", "start_time": "5m", "stands_in_for": "fax"}
    `
  expected = """
    The standby site could cope.
    Of 1 service: 1 ready, 0 late, 0 blocked.
    Left out by --tier 1: 3 services.
    1 standby system still points to production.

    SERVICES
    Tier  Service  Status  Up after  Target  Gaps
    1     Records  ready   5m        -       -

    GAPS, WORST FIRST
    2. dr-app (standby app)
       Points to dr-ehr, which stands in for ehr-db, but bill-app depends on bill-db.
       Blocks tier 3: Billing

    3. dr-web (standby web)
       STILL POINTS TO PRODUCTION: hr (hr).
       Blocks tier 4: Intranet

    4. dr-fax (standby fax)
       Stands in for fax, but production has no such system.
       Blocks no service.
    """
  with_tool(() => {
    result = run_with(servers, production, "--tier 1")
    expect result.exit_code == 1 and result.stdout.cut_text("\n\nPAIRS\n").0 == expected
  })
}

test "--tier keeps a 6to4 address that leads to production, and the gap's number" with scenarios {
  production = `
    {"services": [
      {"name": "Patient records", "tier": 1, "depends_on": ["ehr-db"]},
      {"name": "Rota", "tier": 2, "depends_on": ["hr"]},
      {"name": "Billing", "tier": 3, "depends_on": ["bill"]}],
     "systems": [
      {"name": "ehr-db", "role": "database", "version": "1", "addresses": ["10.1.4.7"]},
      {"name": "hr", "role": "staff", "version": "1"},
      {"name": "bill", "role": "billing", "version": "1"}]}
    `
  servers = `
    {"name": "dr-ehr", "role": "database", "version": "1", "start_time": "5m"},
    {"name": "dr-bill", "role": "billing", "version": "1",
     "depends_on": ["[2002:a01:407::1]:5432"], "start_time": "1m"}
    `
  stdout = """
    The standby site could cope.
    Of 1 service: 1 ready, 0 late, 0 blocked.
    Left out by --tier 1: 2 services.
    1 standby system still points to production.

    SERVICES
    Tier  Service          Status  Up after  Target  Gaps
    1     Patient records  ready   5m        -       -

    GAPS, WORST FIRST
    2. dr-bill (standby billing)
       STILL POINTS TO PRODUCTION: 2002:a01:407::1 (ehr-db).
       Blocks tier 3: Billing

    PAIRS
    Production  Role      Up after  Standby  Backup age
    ehr-db      database  5m        dr-ehr   -
    hr          staff     -         -        -
    bill        billing   -         dr-bill  -

    """
  with_tool(() => {
    expect run_with(servers, production, "--tier 1") == CommandResult { exit_code: 1, stdout }
  })
}

test "a chosen service waits for left-out ones, and is explained through them" with scenarios {
  production = `
    {"services": [
      {"name": "Pharmacy", "tier": 1, "depends_on": ["rx", "Label printing"]},
      {"name": "Paging", "tier": 1, "depends_on": ["Staff list"], "start_time": "5m",
       "target": "30m"},
      {"name": "Label printing", "tier": 3, "depends_on": ["print"]},
      {"name": "Staff list", "tier": 2, "depends_on": ["hr"], "start_time": "10m"}],
     "systems": [
      {"name": "rx", "role": "dispensing", "version": "1"},
      {"name": "print", "role": "printing", "version": "1"},
      {"name": "hr", "role": "staff", "version": "1"}]}
    `
  servers = `
    {"name": "dr-rx", "role": "dispensing", "version": "1", "start_time": "10m"},
    {"name": "dr-hr", "role": "staff", "version": "1", "start_time": "20m"}
    `
  stdout = """
    The standby site could NOT cope.
    Of 2 services: 0 ready, 1 late, 1 blocked.
    Left out by --tier 1: 2 services.

    SERVICES
    Tier  Service   Status   Up after  Target  Gaps
    1     Pharmacy  blocked  -         -       1
    1     Paging    late     35m       30m     -

    GAPS, WORST FIRST
    1. print (production printing)
       No counterpart: the standby site has nothing in this role.
       Blocks tier 1: Pharmacy

    PAIRS
    Production  Role        Up after  Standby  Backup age
    rx          dispensing  10m       dr-rx    -
    print       printing    -         -        -
    hr          staff       20m       dr-hr    -

    EXPLANATION
    Pharmacy is blocked through these dependencies:
    Gap 1: Pharmacy -> Label printing -> print

    """
  with_tool(() => {
    expect run_with(servers, production, "--tier 1 --explain Pharmacy")
      == CommandResult { exit_code: 1, stdout }
  })
}

test "a left-out service isn't explained" with scenarios {
  with_tool(() => {
    expect run_with(
      four_tiers_servers,
      four_tiers,
      "--tier 2 --explain {each("Billing", "billing")}",
    ) == CommandResult { exit_code: 2, stderr: "standby: Billing is left out by --tier 2\n" }
  })
}

test "--tier takes only a whole number, 1 or more" with scenarios {
  value = each(" 0", " 00", " -1", " -99999999999999999999", " 1.5", " 1,2", " two", "=", "")
  with_tool(() => {
    result = run_with(four_tiers_servers, four_tiers, "--tier{value}")
    expect result.exit_code == 2 and result.stdout == "" and result.stderr.contains("--tier")
  })
}
