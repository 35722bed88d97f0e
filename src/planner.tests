import ./inventory { Server, Service, System }
import ./samples { capacity, server, service, sites_of, span, system }

// Each paired system, as "system=server+server".
fn paired(services: [Service], systems: [System], servers: [Server]) -> Text {
  sites = sites_of(services, systems, servers)
  pairing = Plan.new(sites).pairing
  var pairs = List<Text>()
  for id: SystemId, wanted in sites.systems {
    names = pairing.counterparts(id).map(each => sites.servers[each].name).sorted()
    if not names.is_empty() { pairs.push("{wanted.name}={names.join("+")}") }
  }

  pairs.join(" ")
}

test "the more critical service gets the only server, and the earlier one wins a tie" {
  systems = [system("a", "web"), system("b", "web")]
  servers = [server("x", "web")]
  expect paired([service("Records", 2, ["a"]), service("Mail", 1, ["b"])], systems, servers)
    == "b=x"
  expect paired([service("Records", 1, ["a"]), service("Mail", 1, ["b"])], systems, servers)
    == "a=x"
}

test "no server is held for a service that couldn't start anyway" {
  obstacle = each(system("c", "absent"), system("c", "sql", cpus: 9), system("c", "sql", ["c"]))
  services = [service("Records", 1, ["a", "c"]), service("Mail", 2, ["b"])]
  systems = [system("a", "web"), system("b", "web"), obstacle]
  expect paired(services, systems, [server("x", "web"), server("y", "sql")]).starts_with("b=x")
}

test "a server that points to production is the last resort" {
  services = [service("Records", 1, ["a"]), service("Mail", 2, ["b"])]
  servers = [server("x", "web", ["10.1.0.1"], start_time: 1m), server("y", "web")]
  expect paired(services, [system("a", "web"), system("b", "web")], servers) == "a=y b=x"
}

test "the server that would be up soonest is chosen, counting what it waits for" {
  servers = [
    server("cold", "web", start_time: 8h),
    server("warm", "web", ["clock"], start_time: 5m),
    server("waiting", "web", ["cold"], start_time: 1m),
    server("clock", "ntp"),
  ]
  expect paired([service("Records", 1, ["a"])], [system("a", "web"), system("b", "ntp")], servers)
    == "a=warm b=clock"
}

test "a critical system moves to a slower server for another, unless it would then be late" {
  systems = [system("a", "web"), system("b", "web", cpus: 8)]
  servers = [server("slow", "web", start_time: 1h), server("fast", "web", cpus: 8)]
  (target, expected) = each((1h, "a=slow b=fast"), (59m, "a=fast b=slow"))
  urgent = Service { ..service("Records", 1, ["a"]), target: span(target) }
  expect paired([urgent, service("Mail", 2, ["b"])], systems, servers) == expected
}

test "servers that are wired together are paired together" {
  services = [service("Records", 1, ["app-a"]), service("Mail", 2, ["app-b"])]
  systems = [
    system("app-a", "app", ["db-a"]),
    system("app-b", "app", ["db-b"]),
    system("db-a", "sql"),
    system("db-b", "sql", ["Mail"]),
  ]
  servers = [
    server("w", "app", ["z"], start_time: 1m),
    server("x", "app", ["y"]),
    server("y", "sql", start_time: 9m),
    server("z", "sql"),
  ]
  expect paired(services, systems, servers) == "app-a=x app-b=w db-a=y db-b=z"
}

test "a system gets the server that its dependents' counterparts are wired to" {
  services = [service("Records", 1, ["app"]), service("Mail", 2, ["db-b"])]
  systems = [
    system("app", "app", ["db-a"]),
    system("db-a", "sql"),
    system("db-b", "sql", ["lost"]),
    system("lost", "absent"),
  ]
  servers = [server("x", "app", ["z"]), server("y", "sql", start_time: 1m), server("z", "sql")]
  expect paired(services, systems, servers) == "app=x db-a=z db-b=y"
}

test "a system that can't be placed is paired with what comes nearest" {
  services = [service("Records", 1, ["a"])]
  old = Server { ..server("old", "sql", cpus: 8), version: "0" }
  small = [server("x", "sql", cpus: 2), server("y", "sql", cpus: 3), server("z", "sql")]
  whole = system("a", "sql", cpus: 8)
  expect paired(services, [whole], small + [old]) == "a=old"
  expect paired(services, [whole], small) == "a=y"
  expect paired(services, [System { ..whole, max_servers: 9 }], small) == "a=x+y"
}

test "a role whose search was cut short is named" {
  systems = ["a", "b"].map(name => System { ..system(name, "web", cpus: 8), max_servers: 2 })
  servers =
    [("w", 5), ("x", 5), ("y", 3), ("z", 3)].map(((name, cpus)) => server(name, "web", cpus: cpus))
  sites = sites_of([service("Records", 1, ["a", "b"])], systems, servers)
  expect Plan.new(sites, max_dead_ends: 0).unsettled.keys() == [systems[0].role]
  expect Plan.new(sites).unsettled.is_empty()
}

test "a group that falls short keeps no member that the others make needless" {
  wanted = System { ..system("a", "sql"), capacity: capacity(4, 4), max_servers: 3 }
  servers = [("x", 3, 3), ("y", 4, 0), ("z", 0, 4)].map(((name, cpus, memory)) => {
    Server { ..server(name, "sql"), capacity: capacity(cpus, memory), version: "0" }
  })

  expect paired([service("Records", 1, ["a"])], [wanted], servers) == "a=y+z"
}
