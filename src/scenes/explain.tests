// The option --explain.
import server/scenarios { CommandResult, run_command, write_file }
import ../main { example_report, with_tool }

test "a blocked service is explained by a chain to each of its gaps" with scenarios {
  explanation = """

    EXPLANATION
    Pharmacy is blocked through these dependencies:
    Gap 1: Pharmacy -> rx-01 -> hl7-01 -> dr-link
    Gap 2: Pharmacy -> rx-01

    """
  with_tool(() => {
    expect run_command("p s --explain pharmacy").stdout == example_report + explanation
  })
}

test "a service that could start is explained by its slowest chain" with scenarios {
  explanation = """

    EXPLANATION
    Imaging would be up after 5h 10m. Its slowest chain is:
    Start                              Takes  Up after
    dr-san (standby storage)           10m    10m
    dr-images (standby image-archive)  5h     5h 10m
    Imaging (service)                  0s     5h 10m

    """
  with_tool(() => {
    expect run_command("p s --explain Imaging").stdout == example_report + explanation
    expect run_command("p s --explain dc-01")
      == CommandResult { exit_code: 2, stderr: "standby: no service is named dc-01\n" }
  })
}

test "a service that's up just at its target is ready, and its chain includes an unpaired server"
    with scenarios {
  production = `
    {"services": [
      {"name": "Patient records", "tier": 1, "depends_on": ["ehr-app"], "target": "1h 30m",
       "start_time": "15m"}],
     "systems": [
      {"name": "ehr-db", "role": "database", "version": "1", "also_accepts": ["2"]},
      {"name": "ehr-app", "role": "app", "version": "1", "depends_on": ["ehr-db"]}]}
    `
  standby = `
    {"outside": ["*.vendor.example"],
     "systems": [
      {"name": "dr-san", "role": "storage", "version": "1", "start_time": "10m"},
      {"name": "dr-db", "role": "database", "version": "2", "depends_on": ["dr-san"],
       "start_time": "45m"},
      {"name": "dr-app", "role": "app", "version": "1",
       "depends_on": ["localhost:6379", "https://api.vendor.example/v2"], "start_time": "20m"}]}
    `
  stdout = """
    The standby site could cope.
    Of 1 service: 1 ready, 0 late, 0 blocked.

    SERVICES
    Tier  Service          Status  Up after  Target  Gaps
    1     Patient records  ready   1h 30m    1h 30m  -

    PAIRS
    Production  Role      Up after  Standby  Backup age
    ehr-db      database  55m       dr-db    -
    ehr-app     app       1h 15m    dr-app   -

    UNPAIRED STANDBY SYSTEMS
    Standby  Role
    dr-san   storage

    EXPLANATION
    Patient records would be up after 1h 30m. Its slowest chain is:
    Start                      Takes  Up after
    dr-san (standby storage)   10m    10m
    dr-db (standby database)   45m    55m
    dr-app (standby app)       20m    1h 15m
    Patient records (service)  15m    1h 30m

    """
  with_tool(() => {
    write_file("p", production)
    write_file("s", standby)
    expect run_command(`p s --explain "patient records"`) == CommandResult { exit_code: 0, stdout }
  })
}
