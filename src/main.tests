// Runs the real main on a simulated machine, for the tests in scenes/, which has a file for each
// feature.
import server/scenarios { CommandResult, run_command, write_file }

const example_production: Str = embed "../example/production.json"
const example_standby: Str = embed "../example/standby.json"
pub const example_report: Str = embed "../example/report.txt"

// The files p and s start as the example's inventories.
pub fn with_tool(scene: fn()) {
  files = [("p", example_production), ("s", example_standby)]
  scenarios.run(main, autostart: false, files: files.map(x => (x.0, x.1.bytes)), scene)
}

pub const one_service = `
  {"addresses": ["10.1.0.0/16"],
   "services": [{"name": "Records", "tier": 1, "target": "1h", "depends_on": ["db"]}],
   "systems": [{"name": "db", "role": "sql", "version": "1"}]}
  `
pub const good_server = `{"name": "dr", "role": "sql", "version": "1", "start_time": "1h"}`

pub fn run_with(servers: Str, production: Str = one_service, options: Str = "") -> CommandResult {
  write_file("p", production)
  write_file("s", `{"systems": [` + servers + "]}")
  run_command("p s {options}")
}
