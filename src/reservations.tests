import ./inventory { Server, System }
import ./model { holders_in }
import ./planner { Plan }
import ./samples { pairing_of, replica, server, service, sites_of, system }
import ./worlds

fn sites_with(servers: [Server]) -> Sites {
  sites_of(
    [service("Records", 1, ["db"])],
    [System { ..system("Db", "sql"), max_servers: 2 }],
    servers,
  )
}

fn reserved_names(servers: [Server]) -> List<Text> {
  sites = sites_with(servers)
  sites.reserved.counterparts(SystemId.at(sites.systems, 0)).map(id => "{sites.servers[id].name}")
}

test "a server is reserved by a system's name in any case, if it has that role" {
  servers = [
    replica("z", "SQL", " DB "),
    server("y", "sql"),
    replica("x", "web", "db"),
    replica("w", "sql", "db"),
  ]
  expect reserved_names(servers) == ["z", "w"]
}

test "a name that's unknown, a service's, a server's or of another role makes an orphan" {
  name = each("Old-DB", "Records", "x")
  sites = sites_with([replica("x", "sql", name), replica("y", "web", "db"), server("z", "sql")])
  expect sites.reserved.holders.is_empty()
  expect sites.orphans.values()
    == [Orphan.no_system(name), :other_role(SystemId.at(sites.systems, 0))]
}

test "no more servers can be reserved for a system than it permits" {
  expect reserved_names(["x", "y", "z"].map(name => replica(name, "sql", "db"))) fails Mistake {
    site: :standby,
    message: "3 systems stand in for \"Db\", whose max_servers is 2",
  }
}

test "the check refuses a pairing that leaves out a reserved server, moves one or has an orphan" {
  sites = sites_of(
    [service("Records", 1, ["a"])],
    [system("a", "sql"), system("b", "sql")],
    [replica("x", "sql", "a"), replica("y", "sql", "gone")],
  )
  expect check_kept(sites, pairing_of(sites, [(0, 0)]))
  expect not check_kept(sites, pairing_of(sites, []))
  expect not check_kept(sites, pairing_of(sites, [(0, 1)]))
  expect not check_kept(sites, pairing_of(sites, [(0, 0), (1, 1)]))
}

test "the pairing is the best of those that keep every reservation, and has no exchange left" {
  set_time_limit(120s)
  seed = each(0..2500)
  plain = each(worlds.basic(seed, is_tangled: true), worlds.crowded(seed), worlds.drifted(seed, 4))
  world = worlds.with_reservations(plain, seed)
  sites = world.sites()
  plan = Plan.new(sites)
  holders = holders_in(sites, plan.pairing)
  expect plan.is_best and world.allows(holders)
  expect world.statuses(holders) == world.best_statuses()
  expect world.exchanges(holders) == []
}

test "a search that's cut short keeps every reservation, and is sure if no server is free" {
  seed = each(0..600)
  world = worlds.with_reservations(worlds.drifted(seed, 8), seed)
  sites = world.sites()
  plan = Plan.new(sites, max_steps: each(0, 30_000, 200_000))
  expect world.allows(holders_in(sites, plan.pairing))
  expect plan.is_best or world.servers.any(each => each.stands_in_for is none)
}
