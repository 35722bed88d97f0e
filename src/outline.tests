import ./effort { Exhausted }
import ./inventory { Server, Service, System }
import ./samples { outline_of, server, service, sites_of, span, system }

test "a wait goes through services to the systems behind them, by the slowest way" {
  services = [
    Service { ..service("Login", 1, ["a"]), start_time: span(5s) },
    Service { ..service("Records", 1, ["a", "Login", "b"]), start_time: span(2s) },
  ]
  systems = [system("a", "web"), system("b", "web"), system("c", "web", ["Records"])]
  outline = outline_of(sites_of(services, systems, []))
  expected: List<Wait> = [Wait { system: 0, lag: 7 }, Wait { system: 1, lag: 2 }]
  expect outline.services.values()[1] == expected
  expect outline.systems[2].waits == expected
}

test "what a circle in production holds up has no waits" {
  services = [service("Login", 1, ["a"]), service("Records", 1, ["b"]), service("Mail", 1, ["c"])]
  systems = [system("a", "web", ["Login"]), system("b", "web", ["a"]), system("c", "web")]
  outline = outline_of(sites_of(services, systems, []))
  expect outline.services.map((_, waits) => waits is none) == [true, true, false]
  expect outline.systems.map(each => each.waits is none) == [true, true, false]
}

test "a lone server has to be large enough, and a group tries the largest first" {
  systems = [system("a", "web", cpus: 4), System { ..system("b", "web", cpus: 4), max_servers: 2 }]
  servers = [server("x", "web", cpus: 1), server("y", "web", cpus: 4), server("z", "web", cpus: 3)]
  outline = outline_of(sites_of([service("Records", 1, ["a"])], systems, servers))
  expect outline.systems[0].options == [1] and outline.systems[1].options == [1, 2, 0]
}

test "a server that needs a stray or an outdated one has no time" {
  servers = [
    Server { ..server("old", "web"), version: "0" },
    server("w", "web", ["old"]),
    server("x", "web", ["10.1.0.1"]),
    server("y", "web", ["z"], start_time: 2s),
    server("z", "ntp", start_time: 3s),
  ]
  sites = sites_of([service("Records", 1, ["a"])], [system("a", "web")], servers)
  expect outline_of(sites).servers.map(each => each.soonest) == [no_time, no_time, no_time, 5, 3]
  expect outline_of(sites, max_steps: 10) fails Exhausted {}
}
