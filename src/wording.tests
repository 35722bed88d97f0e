import ./assessment { Assessment }
import ./inventory { Server }
import ./planner { Plan }
import ./samples { patterns, replica, server, service, sites_of, span, system }

// What's said about the worst gap, where each system has a service.
fn said(systems: [System], servers: [Server]) -> List<Text> {
  services = systems.map(each => service("For {each.name}", 1, [each.name]))
  sites = sites_of(services, systems, servers)
  pairing = Plan.new(sites).pairing
  gap = Assessment.new(sites, pairing).gaps[0]
  [heading(sites, gap)] + sentences(sites, pairing, gap)
}

test "a missing role is told apart from one that's used up" {
  systems = ["a", "b", "c", "d", "e"].map(name => system(name, "web"))
  expect said(systems, [])
    == ["a (production web)", "No counterpart: the standby site has nothing in this role."]
  expect said(systems, ["w", "x", "y", "z"].map(name => server(name, "web"))) == [
    "e (production web)",
    "No counterpart: every standby system in this role is promised to another.",
    "Already promised: w to a, x to b, y to c, and 1 more.",
  ]
}

test "all that a counterpart lacks is said at once" {
  db = System {
    ..system("db", "sql", cpus: 8),
    also_accepts: ["2"],
    max_backup_age: span(1h),
    max_servers: 2,
  }

  old = Server { ..server("x", "sql", cpus: 4), version: "0", backup_age: span(26h) }
  expect said([db], [old, server("y", "sql", cpus: 3)])[1..] == [
    "x has version 0, and needs 1 or 2.",
    "x has a backup that's 1d 2h old, and needs one at most 1h old.",
    "y has no backup, and needs one at most 1h old.",
    "Not enough cpus: 7 on x + y, of the 8 needed.",
  ]
}

test "every stray is named" {
  db = System { ..system("db", "sql"), addresses: patterns(["10.1.0.7"]) }
  expect said([db], [server("x", "sql", ["10.1.0.7:1433", "10.1.0.8", "nas"])]) == [
    "x (standby sql)",
    "STILL POINTS TO PRODUCTION: 10.1.0.7 (db).",
    "STILL POINTS TO PRODUCTION: 10.1.0.8.",
    "Points to nas, which neither inventory knows.",
  ]
}

test "a circle names its members" {
  expect said([system("db", "sql")], [server("x", "sql", ["y"]), server("y", "san", ["x"])]) == [
    "A circle of dependencies",
    "These wait for each other: db (production sql), x (standby sql), y (standby san).",
  ]
}

test "an orphan's gap begins with that, and goes on as any unpaired server's" {
  orphan = Server { ..replica("y", "sql", "For DB", ["nas"]), version: "0" }
  expect said([system("db", "sql")], [server("x", "sql", ["y"]), orphan]) == [
    "y (standby sql)",
    "Stands in for For DB, but production has no such system.",
    "Points to nas, which neither inventory knows.",
    "Its version or its backup suits no production system in its role.",
  ]
}
