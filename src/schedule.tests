import ./inventory { Server, Service, System }
import ./samples { pairing_of, server, service, sites_of, span, system }

// The schedule for a service that needs "app", where the first servers stand in for the systems.
fn schedule_of(systems: [System], servers: [Server]) -> (Duration?, List<Text>) {
  records = Service { ..service("Records", 1, ["app"]), start_time: span(1m) }
  sites = sites_of([records], systems, servers)
  pairs = List.filled_by(min(systems.size, servers.size), at => (at, at))
  schedule = Schedule.new(sites, pairing_of(sites, pairs))
  circles =
    schedule.circles.map(parts => parts.map(part => "{sites.name(part)}").sorted().join(" "))
  (schedule.ready_after.get(:service(ServiceId.at(sites.services, 0))), circles)
}

fn time_of(systems: [System], servers: [Server]) -> Duration? { schedule_of(systems, servers).0 }

test "times add up along the slowest chain" {
  systems = [system("app", "app", ["db", "dns"]), system("db", "sql"), system("dns", "dns")]
  servers = [
    server("a", "app", start_time: 5m),
    server("b", "sql", ["san"], start_time: 30m),
    server("c", "dns", start_time: 35m),
    server("san", "storage", start_time: 20m),
  ]
  expect time_of(systems, servers) == 56m
}

test "a system waits for the slowest of its servers, which may wait for each other" {
  sites = sites_of(
    [service("Records", 1, ["app"])],
    [System { ..system("app", "app"), max_servers: 2 }],
    [server("a", "app", ["b"], start_time: 5m), server("b", "app", start_time: 7m)],
  )
  schedule = Schedule.new(sites, pairing_of(sites, [(0, 0), (1, 0)]))
  expect schedule.ready_after[:service(ServiceId.at(sites.services, 0))] == 12m
}

test "a missing system blocks what depends on it, however indirectly" {
  systems = [system("app", "app", ["db"]), system("db", "sql", ["dns"]), system("dns", "dns")]
  expect time_of(systems, [server("a", "app"), server("b", "sql")]) is none
}

test "a stray blocks, even on a server that only the standby site has" {
  stray = each("10.1.0.1", "10.9.0.1")
  servers = [server("a", "app", ["san"]), server("san", "storage", [stray])]
  expect time_of([system("app", "app")], servers) is none
}

test "a dependency that only the standby inventory lists still counts" {
  systems = [system("app", "app"), system("db", "sql", cpus: 8)]
  app = server("a", "app", ["b"])
  expect time_of(systems, [app, server("b", "sql", cpus: 8)]) == 21m
  expect time_of(systems, [app, server("b", "sql", cpus: 4)]) is none
}

test "a circle can't start, even if it takes no time" {
  systems = [system("app", "app", ["dns"]), system("dns", "dns", ["app"])]
  servers = [server("a", "app", start_time: 0s), server("b", "dns", start_time: 0s)]
  (time, circles) = schedule_of(systems, servers)
  expect time is none and circles == ["a app b dns"]
}

test "a circle can run through both inventories" {
  systems = [system("app", "app", ["dns"]), system("dns", "dns")]
  (time, circles) = schedule_of(systems, [server("a", "app"), server("b", "dns", ["a"])])
  expect time is none and circles == ["a app b dns"]
}

test "a system that depends on itself is a circle" {
  expect schedule_of([system("app", "app", ["app"])], []).1 == ["app"]
}

test "a service is late only after its target" {
  (target, status) = each((10m, Status.ready), (10m - 1s, Status.late))
  records = Service { ..service("Records", 1, ["app"]), target: span(target) }
  sites = sites_of([records], [system("app", "app")], [server("a", "app", start_time: 10m)])
  schedule = Schedule.new(sites, pairing_of(sites, [(0, 0)]))
  expect schedule.status(sites, ServiceId.at(sites.services, 0)) == status
}

test "the check refuses an order that's wrong, short or repeats, and a circle that's false or missing" {
  systems = [system("app", "app", ["dns"]), system("dns", "dns", ["app"])]
  right = Schedule.new(sites_of([service("Records", 1, ["app"])], systems, []), Pairing.new())
  expect right.check_order()
  wrong = each(
    Schedule { ..right, order: right.order.reversed() },
    Schedule { ..right, order: right.order[..2] },
    Schedule { ..right, order: right.order + right.order[2..] },
    Schedule { ..right, circles: [] },
    Schedule { ..right, circles: [right.circles[0], [right.order[2]]] },
  )
  expect not wrong.check_order()
}
