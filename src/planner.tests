import ./assessment { Assessment }
import ./inventory { Server, Service, System }
import ./report
import ./samples { capacity, replica, server, service, sites_of, span, system }
import ./sites { SystemId }
import ./wording

// Each paired system, as "system=server+server".
fn paired(services: [Service], systems: [System], servers: [Server]) -> Text {
  sites = sites_of(services, systems, servers)
  pairing = Plan.new(sites).pairing
  var pairs = List<Text>()
  for id: SystemId, wanted in sites.systems {
    names = pairing.counterparts(id).map(each => sites.servers[each].name).sorted()
    if not names.is_empty() { pairs.push("{wanted.name}={names.join("+")}") }
  }

  pairs.join(" ")
}

test "the more critical service gets the only server, and the earlier one wins a tie" {
  systems = [system("a", "web"), system("b", "web")]
  servers = [server("x", "web")]
  expect paired([service("Records", 2, ["a"]), service("Mail", 1, ["b"])], systems, servers)
    == "b=x"
  expect paired([service("Records", 1, ["a"]), service("Mail", 1, ["b"])], systems, servers)
    == "a=x"
}

test "no server is held for a service that couldn't start anyway" {
  obstacle = each(system("c", "absent"), system("c", "sql", cpus: 9), system("c", "sql", ["c"]))
  services = [service("Records", 1, ["a", "c"]), service("Mail", 2, ["b"])]
  systems = [system("a", "web"), system("b", "web"), obstacle]
  expect paired(services, systems, [server("x", "web"), server("y", "sql")]).starts_with("b=x")
}

test "a server that points to production is the last resort" {
  services = [service("Records", 1, ["a"]), service("Mail", 2, ["b"])]
  servers = [server("x", "web", ["10.1.0.1"], start_time: 1m), server("y", "web")]
  expect paired(services, [system("a", "web"), system("b", "web")], servers) == "a=y b=x"
}

test "the server that would be up soonest is chosen, counting what it waits for" {
  servers = [
    server("cold", "web", start_time: 8h),
    server("warm", "web", ["clock"], start_time: 5m),
    server("waiting", "web", ["cold"], start_time: 1m),
    server("clock", "ntp"),
  ]
  expect paired([service("Records", 1, ["a"])], [system("a", "web"), system("b", "ntp")], servers)
    == "a=warm b=clock"
}

test "a critical system moves to a slower server for another, unless it would then be late" {
  systems = [system("a", "web"), system("b", "web", cpus: 8)]
  servers = [server("slow", "web", start_time: 1h), server("fast", "web", cpus: 8)]
  (target, expected) = each((1h, "a=slow b=fast"), (59m, "a=fast b=slow"))
  urgent = Service { ..service("Records", 1, ["a"]), target: span(target) }
  expect paired([urgent, service("Mail", 2, ["b"])], systems, servers) == expected
}

test "servers that are wired together are paired together" {
  services = [service("Records", 1, ["app-a"]), service("Mail", 2, ["app-b"])]
  systems = [
    system("app-a", "app", ["db-a"]),
    system("app-b", "app", ["db-b"]),
    system("db-a", "sql"),
    system("db-b", "sql", ["Mail"]),
  ]
  servers = [
    server("w", "app", ["z"], start_time: 1m),
    server("x", "app", ["y"]),
    server("y", "sql", start_time: 9m),
    server("z", "sql"),
  ]
  expect paired(services, systems, servers) == "app-a=x app-b=w db-a=y db-b=z"
}

test "a system gets the server that its dependents' counterparts are wired to" {
  services = [service("Records", 1, ["app"]), service("Mail", 2, ["db-b"])]
  systems = [
    system("app", "app", ["db-a"]),
    system("db-a", "sql"),
    system("db-b", "sql", ["lost"]),
    system("lost", "absent"),
  ]
  servers = [server("x", "app", ["z"]), server("y", "sql", start_time: 1m), server("z", "sql")]
  expect paired(services, systems, servers) == "app=x db-a=z db-b=y"
}

test "a system that can't be placed is paired with what comes nearest" {
  services = [service("Records", 1, ["a"])]
  old = Server { ..server("old", "sql", cpus: 8), version: "0" }
  small = [server("x", "sql", cpus: 2), server("y", "sql", cpus: 3), server("z", "sql")]
  whole = system("a", "sql", cpus: 8)
  expect paired(services, [whole], small + [old]) == "a=old"
  expect paired(services, [whole], small) == "a=y"
  expect paired(services, [System { ..whole, max_servers: 9 }], small) == "a=x+y"
}

test "a group that falls short keeps no member that the others make needless" {
  wanted = System { ..system("a", "sql"), capacity: capacity(4, 4), max_servers: 3 }
  servers = [("x", 3, 3), ("y", 4, 0), ("z", 0, 4)].map(((name, cpus, memory)) => {
    Server { ..server(name, "sql"), capacity: capacity(cpus, memory), version: "0" }
  })

  expect paired([service("Records", 1, ["a"])], [wanted], servers) == "a=y+z"
}

// Each service's status, most critical first.
fn outcome(services: [Service], systems: [System], servers: [Server]) -> Text {
  sites = sites_of(services, systems, servers)
  schedule = Schedule.new(sites, Plan.new(sites).pairing)
  sites.services_by_tier().map(id => schedule.status(sites, id).name).join(" ")
}

fn due(name: Str, tier: Int, depends_on: [Str], target: Duration) -> Service {
  Service { ..service(name, tier, depends_on), target: span(target) }
}

test "an exact copy is paired with its twins, even if one points to production" {
  (stray, expected) = each(("localhost", "ready ready ready"), ("10.1.4.7", "ready ready blocked"))
  services = [
    service("Results", 1, ["lab"]),
    service("Records", 1, ["ehr"]),
    service("Patients", 3, ["portal"]),
  ]
  systems = [
    system("lab", "app", cpus: 8),
    system("ehr", "app", cpus: 16),
    system("portal", "app", ["lab", "ehr"], cpus: 16),
  ]
  servers = [
    server("x", "app", cpus: 8, start_time: 20m),
    server("y", "app", cpus: 16, start_time: 10m),
    server("z", "app", ["x", "y", stray], cpus: 16, start_time: 15m),
  ]
  expect outcome(services, systems, servers) == expected
  expect paired(services, systems, servers) == "lab=x ehr=y portal=z"
}

test "a service with time to spare leaves the fast server to one without" {
  services = [due("Imaging", 1, ["a"], 4h), due("Paging", 1, ["b"], 15m)]
  systems = [system("a", "web"), system("b", "web")]
  servers = [server("slow", "web", start_time: 1h), server("fast", "web", start_time: 5m)]
  expect outcome(services, systems, servers) == "ready ready"
  expect paired(services, systems, servers) == "a=slow b=fast"
}

test "of two services that need the only fast server, the more critical gets it" {
  services = [
    due("Intranet", 3, ["c"], 15m),
    service("Archive", 1, ["a"]),
    due("Paging", 2, ["b"], 15m),
  ]
  systems = [system("a", "web", cpus: 8), system("b", "web", cpus: 4), system("c", "web", cpus: 4)]
  servers = [
    server("x", "web", cpus: 8, start_time: 5m),
    server("y", "web", cpus: 8, start_time: 1h),
    server("z", "web", cpus: 4, start_time: 2h),
  ]
  expect outcome(services, systems, servers) == "ready ready late"
  expect paired(services, systems, servers) == "a=y b=x c=z"
}

test "a system is split to be on time, even if that blocks a less critical service" {
  services = [due("Records", 1, ["ehr"], 30m), service("Billing", 2, ["bill"])]
  systems = [
    System { ..system("ehr", "app", cpus: 16), max_servers: 2 },
    System { ..system("bill", "app", cpus: 8), max_backup_age: span(24h) },
  ]
  servers = [
    server("big", "app", cpus: 16, start_time: 2h),
    Server { ..server("x", "app", cpus: 8, start_time: 10m), backup_age: span(1h) },
    server("y", "app", cpus: 8, start_time: 15m),
  ]
  expect outcome(services[..1], systems[..1], servers) == "ready"
  expect paired(services[..1], systems[..1], servers) == "ehr=x+y"
  expect outcome(services, systems, servers) == "ready blocked"
  expect paired(services, systems, servers) == "ehr=x+y bill=big"
}

test "a stale database blocks only the services that need it" {
  services = [due("Imaging", 1, ["pacs"], 8h), due("Pharmacy", 2, ["rx"], 1h)]
  systems = [
    System { ..system("images", "image-db"), max_backup_age: span(1h) },
    system("drugs", "drug-db"),
    system("pacs", "web", ["images"], cpus: 4),
    system("rx", "web", ["drugs"], cpus: 4),
  ]
  servers = [
    Server { ..server("w", "image-db", start_time: 5h), backup_age: span(72h) },
    server("x", "drug-db", start_time: 20m),
    server("y", "web", ["w"], cpus: 4, start_time: 5m),
    server("z", "web", ["x"], cpus: 4, start_time: 10m),
  ]
  expect outcome(services, systems, servers) == "blocked ready"
  expect paired(services, systems, servers) == "images=w drugs=x pacs=y rx=z"
}

test "a system isn't left unpaired to hide that its server is too small" {
  services = [service("Results", 1, ["app"])]
  systems = [system("app", "app"), system("db", "sql", cpus: 16)]
  servers = [server("x", "app", ["y"]), server("y", "sql", cpus: 8, start_time: 20m)]
  expect outcome(services, systems, servers) == "blocked"
  expect paired(services, systems, servers) == "app=x db=y"
}

// A site with `count` systems on each side, whose draft gives the fast server to the wrong one.
fn contested(count: Int, target: Duration) -> Sites {
  systems = List.filled_by(count, at => system("p{at}", "web"))
  servers = List.filled_by(count, at => server("s{at}", "web", start_time: (at + 1) * 1m))
  sites_of([service("Records", 1, ["p0"]), due("Paging", 1, ["p1"], target)], systems, servers)
}

test "a search that's cut short says so, unless all is ready or the site is small" {
  (count, target, is_best) = each((7, 1m, false), (7, 2m, true), (6, 1m, true), (6, 0s, true))
  sites = contested(count, target)
  plan = Plan.new(sites, max_steps: 0)
  lines = report.full(sites, plan, Assessment.new(sites, plan.pairing)).lines()
  expect plan.is_best == is_best
  expect lines[2].ends_with(", so a better pairing may exist.") == not is_best
  expect Plan.new(sites).is_best
}

test "a system that the search needn't move keeps the server that it prefers" {
  services = [service("Records", 1, ["a", "app"]), due("Paging", 1, ["b"], 5m)]
  systems = [
    system("a", "web"),
    system("b", "web"),
    system("app", "app", ["db"]),
    system("db", "sql"),
  ]
  servers = [
    server("slow", "web", start_time: 1h),
    server("fast", "web", start_time: 5m),
    server("x", "app", ["z"], start_time: 1h),
    server("y", "app"),
    server("z", "sql"),
  ]
  expect paired(services[..1], systems, servers) == "a=fast b=slow app=y db=z"
  expect paired(services, systems, servers) == "a=slow b=fast app=y db=z"
}

test "beside a server that's kept spare, a group that falls short leaves one for the next system" {
  services = [service("Records", 1, ["app"])]
  huge = ["a", "b"].map(name => System { ..system(name, "sql", cpus: 99), max_servers: 3 })
  servers = [
    server("w", "app", ["x"]),
    server("x", "sql", cpus: 3),
    server("y", "sql", cpus: 2),
    server("z", "sql", cpus: 1),
  ]
  expect outcome(services, huge + [system("app", "app")], servers) == "ready"
  expect paired(services, huge + [system("app", "app")], servers) == "a=y b=z app=w"
}

// Each gap's heading and the services that it blocks, worst first.
fn gaps(services: [Service], systems: [System], servers: [Server]) -> List<Text> {
  sites = sites_of(services, systems, servers)
  Assessment.new(sites, Plan.new(sites).pairing).gaps.map(gap => {
    "{wording.heading(sites, gap)}: {gap.blocked.map(id => sites.services[id].name).join(", ")}"
  })
}

fn lab_and_portal() -> List<Service> {
  [service("Results", 1, ["lab"]), service("Patients", 3, ["portal"])]
}

test "one small or old server is one gap, and no circle" {
  systems = [system("lab", "app", cpus: 16), system("portal", "app", ["lab"], cpus: 16)]
  small = server("x", "app", cpus: 8)
  old = Server { ..server("x", "app", cpus: 16), version: "0" }
  good = server("y", "app", ["x"], cpus: 16)
  servers = each([small, good], [good, old])
  expect gaps(lab_and_portal(), systems, servers) == ["lab (production app): Results, Patients"]
  expect paired(lab_and_portal(), systems, servers) == "lab=x portal=y"
}

test "one small server under a chain of three is one gap" {
  services = lab_and_portal() + [service("Sign-in", 1, ["dc"]), service("Billing", 3, ["bill"])]
  systems = [
    system("dc", "directory", cpus: 4),
    system("lab", "app", ["dc"], cpus: 16),
    system("portal", "app", ["lab"], cpus: 16),
    system("bill", "app", ["portal"], cpus: 16),
  ]
  servers = [
    server("z", "app", ["y"], cpus: 16),
    server("w", "directory", cpus: 4, start_time: 5m),
    server("x", "app", ["w"], cpus: 8),
    server("y", "app", ["x"], cpus: 16),
  ]
  expect gaps(services, systems, servers) == ["lab (production app): Results, Patients, Billing"]
  expect paired(services, systems, servers) == "dc=w lab=x portal=y bill=z"
}

test "a production address beside a small server blocks only what needs it" {
  systems = [system("lab", "app", cpus: 16), system("portal", "app", ["lab"], cpus: 16)]
  servers = [server("x", "app", cpus: 8), server("y", "app", ["x", "10.1.2.3"], cpus: 16)]
  expect gaps(lab_and_portal(), systems, servers)
    == ["lab (production app): Results, Patients", "y (standby app): Patients"]
}

test "a circle stays if removing it would leave one more system short" {
  systems = [system("lab", "app", cpus: 16), system("portal", "app", ["lab"], cpus: 8)]
  servers = [server("x", "app", ["y"], cpus: 16), server("y", "app", cpus: 8)]
  expect gaps(lab_and_portal(), systems, servers) == ["A circle of dependencies: Results, Patients"]
  expect paired(lab_and_portal(), systems, servers) == "lab=x portal=y"
}

test "a small server that nothing is wired to goes to the less critical system" {
  systems = [system("lab", "app", cpus: 16), system("portal", "app", ["lab"], cpus: 16)]
  servers = [server("x", "app", cpus: 8), server("y", "app", cpus: 16)]
  expect gaps(lab_and_portal(), systems, servers) == ["portal (production app): Patients"]
  expect paired(lab_and_portal(), systems, servers) == "lab=y portal=x"
}

test "a reserved server stays with its system, though it would save a more critical service" {
  systems = [system("a", "web"), system("b", "web")]
  expect paired([service("Records", 1, ["a"])], systems, [replica("x", "web", "b")]) == "b=x"
}

test "a free server joins an old reserved one only if that's too small too" {
  (cpus, expected) = each((8, "a=x"), (4, "a=x+y"))
  wanted = System { ..system("a", "sql", cpus: 8), max_servers: 2 }
  old = Server { ..replica("x", "sql", "a", cpus: cpus), version: "0" }
  expect paired([service("Records", 1, ["a"])], [wanted], [old, server("y", "sql", cpus: 8)])
    == expected
}

test "a system prefers the free server that's wired to its own dependency's replica" {
  systems = [system("app", "app", ["db-a"]), system("db-a", "sql"), system("db-b", "sql")]
  servers = [
    server("w", "app", ["z"], start_time: 1m),
    server("x", "app", ["y"]),
    replica("y", "sql", "db-a"),
    replica("z", "sql", "db-b"),
  ]
  expect paired([service("Records", 1, ["app"])], systems, servers) == "app=x db-a=y db-b=z"
}
