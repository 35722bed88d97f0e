const service = `{"name": "Records", "tier": 1, "depends_on": ["db"]}`

fn production_mistake(source: Str) -> Text {
  _ = read_production(source) catch mistake { return mistake.message }
  "none"
}

fn system_mistake(fields: Str) -> Text {
  system = `{"name": "db", "role": "sql", "version": "1", ` + fields + "}"
  production_mistake(`{"services": [` + service + "],\n" + `"systems": [` + system + "]}")
}

test "a standby inventory is read" {
  source = `
    {"outside": ["*.vendor.example"], "systems": [{
      "name": "dr-db", "role": " SQL ", "version": "15", "capacity": {"cpus": 8},
      "backup_age": "2d", "start_time": "1h 30m", "addresses": ["10.2.0.5"], "depends_on": ["san"]
    }]}
    `
  standby = read_standby(source)
  server = standby.systems[0]
  expect Role.read("sql") == server.role and server.capacity["cpus"] == 8
  expect server.backup_age?.length == 48h and server.start_time.length == 90m
}

test "a mistake is reported with its line and field" {
  expect system_mistake(`"max_servers": 2`) == "none"
  expect system_mistake(`"max_servers": 0`) == "line 2: systems[0].max_servers: must be at least 1"
  expect system_mistake(`"max_backup_age": "-1h"`)
    == "line 2: systems[0].max_backup_age: must be a time in whole seconds, such as 45s, 1h 30m or 7d"
  expect system_mistake(`"capacity": {"cpus": -1}`)
    == "line 2: systems[0].capacity.cpus: must be at least 0"
  expect system_mistake(`"capacity": {"cpus": 1, "cpus": 2}`)
    == "line 2: systems[0].capacity.cpus: appears twice"
  expect system_mistake(`"addresses": ["10.1"]`)
    == "line 2: systems[0].addresses[0]: must be an address, a network such as 10.1.0.0/16, or *.DOMAIN"
  expect production_mistake("\{\n\n") == "line 3: must be JSON, but ends too soon"
}

test "a misspelled requirement isn't skipped" {
  expect system_mistake(`"max_backup": "1h"`).starts_with("systems[0].max_backup: line 2: ")
}

test "an inventory that would be ready by saying nothing is refused" {
  expect production_mistake(`{"services": [], "systems": []}`) == "line 1: services: can't be empty"
  expect production_mistake(`{"systems": [], "services": [` + service.replace(`"db"`, "") + "]}")
    == "line 1: services[0].depends_on: can't be empty"
}
