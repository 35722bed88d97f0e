// One real gap mustn't bring a false shortage.
import server/scenarios { CommandResult }
import ../main { run_with, with_tool }

test "a small twin that points to production brings no shortage" with scenarios {
  production = `
    {"addresses": ["10.1.0.0/16"],
     "services": [
      {"name": "Records", "tier": 1, "depends_on": ["lab-web", "ehr-web"]}],
     "systems": [
      {"name": "lab-web", "role": "web", "version": "1", "capacity": {"cpus": 2}},
      {"name": "ehr-web", "role": "web", "version": "1", "capacity": {"cpus": 8}}]}
    `
  servers = `
    {"name": "dr-lab-web", "role": "web", "version": "1", "capacity": {"cpus": 2},
     "depends_on": ["10.1.4.7"], "start_time": "1m"},
    {"name": "dr-ehr-web", "role": "web", "version": "1", "capacity": {"cpus": 8},
     "start_time": "1m"}
    `
  stdout = """
    The standby site could NOT cope.
    Of 1 service: 0 ready, 0 late, 1 blocked.
    1 standby system still points to production.

    SERVICES
    Tier  Service  Status   Up after  Target  Gaps
    1     Records  blocked  -         -       1

    GAPS, WORST FIRST
    1. dr-lab-web (standby web)
       STILL POINTS TO PRODUCTION: 10.1.4.7.
       Blocks tier 1: Records

    PAIRS
    Production  Role  Up after  Standby     Backup age
    lab-web     web   -         dr-lab-web  -
    ehr-web     web   1m        dr-ehr-web  -

    """
  with_tool(() => {
    expect run_with(servers, production) == CommandResult { exit_code: 1, stdout }
  })
}

test "a production address among three twins brings no shortage" with scenarios {
  production = `
    {"addresses": ["10.1.0.0/16"],
     "services": [
      {"name": "Records", "tier": 1, "depends_on": ["lab-web", "rx-web", "ehr-web"]}],
     "systems": [
      {"name": "lab-web", "role": "web", "version": "1", "capacity": {"cpus": 2}},
      {"name": "rx-web", "role": "web", "version": "1", "capacity": {"cpus": 4}},
      {"name": "ehr-web", "role": "web", "version": "1", "capacity": {"cpus": 8}}]}
    `
  servers = `
    {"name": "dr-lab-web", "role": "web", "version": "1", "capacity": {"cpus": 2},
     "depends_on": ["10.1.4.7"], "start_time": "1m"},
    {"name": "dr-rx-web", "role": "web", "version": "1", "capacity": {"cpus": 4},
     "start_time": "1m"},
    {"name": "dr-ehr-web", "role": "web", "version": "1", "capacity": {"cpus": 8},
     "start_time": "1m"}
    `
  stdout = """
    The standby site could NOT cope.
    Of 1 service: 0 ready, 0 late, 1 blocked.
    1 standby system still points to production.

    SERVICES
    Tier  Service  Status   Up after  Target  Gaps
    1     Records  blocked  -         -       1

    GAPS, WORST FIRST
    1. dr-lab-web (standby web)
       STILL POINTS TO PRODUCTION: 10.1.4.7.
       Blocks tier 1: Records

    PAIRS
    Production  Role  Up after  Standby     Backup age
    lab-web     web   -         dr-lab-web  -
    rx-web      web   1m        dr-rx-web   -
    ehr-web     web   1m        dr-ehr-web  -

    """
  with_tool(() => {
    expect run_with(servers, production) == CommandResult { exit_code: 1, stdout }
  })
}

test "a production address among eight twins brings no shortage" with scenarios {
  production = `
    {"addresses": ["10.1.0.0/16"],
     "services": [
      {"name": "Portal", "tier": 1,
       "depends_on": ["web-1", "web-2", "web-3", "web-4", "web-5", "web-6", "web-7", "web-8"]}],
     "systems": [
      {"name": "web-1", "role": "web", "version": "1", "capacity": {"cpus": 2}},
      {"name": "web-2", "role": "web", "version": "1", "capacity": {"cpus": 4}},
      {"name": "web-3", "role": "web", "version": "1", "capacity": {"cpus": 6}},
      {"name": "web-4", "role": "web", "version": "1", "capacity": {"cpus": 8}},
      {"name": "web-5", "role": "web", "version": "1", "capacity": {"cpus": 10}},
      {"name": "web-6", "role": "web", "version": "1", "capacity": {"cpus": 12}},
      {"name": "web-7", "role": "web", "version": "1", "capacity": {"cpus": 14}},
      {"name": "web-8", "role": "web", "version": "1", "capacity": {"cpus": 16}}]}
    `
  servers = `
    {"name": "dr-1", "role": "web", "version": "1", "capacity": {"cpus": 2},
     "depends_on": ["10.1.4.7"], "start_time": "1m"},
    {"name": "dr-2", "role": "web", "version": "1", "capacity": {"cpus": 4}, "start_time": "2m"},
    {"name": "dr-3", "role": "web", "version": "1", "capacity": {"cpus": 6}, "start_time": "3m"},
    {"name": "dr-4", "role": "web", "version": "1", "capacity": {"cpus": 8}, "start_time": "4m"},
    {"name": "dr-5", "role": "web", "version": "1", "capacity": {"cpus": 10}, "start_time": "5m"},
    {"name": "dr-6", "role": "web", "version": "1", "capacity": {"cpus": 12}, "start_time": "6m"},
    {"name": "dr-7", "role": "web", "version": "1", "capacity": {"cpus": 14}, "start_time": "7m"},
    {"name": "dr-8", "role": "web", "version": "1", "capacity": {"cpus": 16}, "start_time": "8m"}
    `
  stdout = """
    The standby site could NOT cope.
    Of 1 service: 0 ready, 0 late, 1 blocked.
    1 standby system still points to production.

    SERVICES
    Tier  Service  Status   Up after  Target  Gaps
    1     Portal   blocked  -         -       1

    GAPS, WORST FIRST
    1. dr-1 (standby web)
       STILL POINTS TO PRODUCTION: 10.1.4.7.
       Blocks tier 1: Portal

    PAIRS
    Production  Role  Up after  Standby  Backup age
    web-1       web   -         dr-1     -
    web-2       web   2m        dr-2     -
    web-3       web   3m        dr-3     -
    web-4       web   4m        dr-4     -
    web-5       web   5m        dr-5     -
    web-6       web   6m        dr-6     -
    web-7       web   7m        dr-7     -
    web-8       web   8m        dr-8     -

    """
  with_tool(() => {
    expect run_with(servers, production) == CommandResult { exit_code: 1, stdout }
  })
}

test "a twin that's too small brings no shortage in another role" with scenarios {
  production = `
    {"services": [
      {"name": "Records", "tier": 1, "depends_on": ["ehr-web"]},
      {"name": "Lab", "tier": 2, "depends_on": ["lab-web"], "target": "11m"}],
     "systems": [
      {"name": "lab-app", "role": "app", "version": "1", "capacity": {"cpus": 4}},
      {"name": "ehr-app", "role": "app", "version": "1", "capacity": {"cpus": 16},
       "depends_on": ["lab-app"]},
      {"name": "lab-web", "role": "web", "version": "1", "capacity": {"cpus": 2},
       "depends_on": ["lab-app"]},
      {"name": "ehr-web", "role": "web", "version": "1", "capacity": {"cpus": 8},
       "depends_on": ["ehr-app"]}]}
    `
  servers = `
    {"name": "dr-lab-app", "role": "app", "version": "1", "capacity": {"cpus": 2},
     "start_time": "1m"},
    {"name": "dr-ehr-app", "role": "app", "version": "1", "capacity": {"cpus": 16},
     "depends_on": ["dr-lab-app"], "start_time": "1m"},
    {"name": "dr-lab-web", "role": "web", "version": "1", "capacity": {"cpus": 2},
     "depends_on": ["dr-lab-app"], "start_time": "10m"},
    {"name": "dr-ehr-web", "role": "web", "version": "1", "capacity": {"cpus": 8},
     "depends_on": ["dr-ehr-app"], "start_time": "1m"}
    `
  stdout = """
    The standby site could NOT cope.
    Of 2 services: 0 ready, 0 late, 2 blocked.

    SERVICES
    Tier  Service  Status   Up after  Target  Gaps
    1     Records  blocked  -         -       1
    2     Lab      blocked  -         11m     1

    GAPS, WORST FIRST
    1. lab-app (production app)
       Not enough cpus: 2 on dr-lab-app, of the 4 needed.
       Already promised: dr-ehr-app to ehr-app.
       Blocks tier 1: Records
       Blocks tier 2: Lab

    PAIRS
    Production  Role  Up after  Standby     Backup age
    lab-app     app   -         dr-lab-app  -
    ehr-app     app   -         dr-ehr-app  -
    lab-web     web   -         dr-lab-web  -
    ehr-web     web   -         dr-ehr-web  -

    """
  with_tool(() => {
    expect run_with(servers, production) == CommandResult { exit_code: 1, stdout }
  })
}
