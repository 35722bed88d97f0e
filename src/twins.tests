import ./effort { Effort }
import ./inventory { Server }
import ./samples { outline_of, server, service, sites_of, system }

fn kinds_with(servers: [Server]) -> Kinds? {
  systems = [system("a", "web"), system("b", "web", ["a"]), system("c", "web"), system("d", "web")]
  var effort = Effort.new(1_000_000)
  Kinds.of(outline_of(sites_of([service("Records", 1, ["a"])], systems, servers)), edit effort)
}

test "twins are told apart by what they depend on, and by what depends on them" {
  servers = [server("w", "web"), server("x", "web", ["y"]), server("y", "web"), server("z", "web")]
  expect kinds_with(servers) == Kinds { of_servers: [0, 1, 2, 0], of_systems: [2, 1, 0, 0] }
}

test "a site that's wired another way has no twins" {
  wired_to = each("z", "localhost")
  servers = ["w", "x", "y"].map(name => server(name, "web", [wired_to])) + [server("z", "web")]
  expect kinds_with(servers) is none
}
