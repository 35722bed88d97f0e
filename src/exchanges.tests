import graph
import random
import ./inventory { System }
import ./model { holders_in }
import ./planner { Plan }
import ./samples { pairing_of, server, service, sites_of, span, system }
import ./worlds

// Neither side has a circle by itself, so many of the systems can start.
fn random_sites(edit rng: random.Rng, count: Int, group_size: Int) -> Sites {
  services = List.filled_by(3, at => {
    var entry = service("v{at}", 1, ["p{rng.below(count)}"])
    entry.target = span(rng.below(9) * 1m)
    entry
  })

  systems = List.filled_by(count, at => {
    var entry = System { ..system("p{at}", "web", cpus: group_size), max_servers: group_size }
    for _ in 0..min(at, rng.below(2)) { entry.depends_on.push("p{rng.below(at)}") }
    if rng.below(8) == 0 { entry.version = "2" }
    entry
  })

  var servers = List.filled_by(count * group_size + 1, at => {
    var entry = server("s{at}", "web", cpus: 1, start_time: rng.below(4) * 1m)
    for _ in 0..min(at, rng.below(2)) { entry.depends_on.push("s{rng.below(at)}") }
    if rng.below(12) == 0 { entry.depends_on.push("10.1.0.1") }
    if rng.below(12) == 0 { entry.version = "2" }
    entry
  })

  rng.shuffle(edit servers)
  sites_of(services, systems, servers)
}

test "the times are the schedule's after each exchange, whether it's made or refused" {
  set_time_limit(120s)
  seed = each(0..3102)
  count = if seed < 3000 { 7 } else { 10 + seed % 51 }
  var rng = random.new(u64(seed))
  group_size = 1 + rng.below(2)
  sites = random_sites(edit rng, count, group_size)
  pairing = pairing_of(sites, List.filled_by(count * group_size, at => (at, at % count)))
  unpaired = Schedule.new(sites, Pairing.new())
  start = Schedule.new(sites, pairing)
  var exchanger = Exchanger.new(sites, unpaired, pairing, start, 1_000_000_000)
  for one: SystemId, _ in sites.systems {
    for other: SystemId, _ in sites.systems {
      is_in_circle = exchanger.circles.around(one) is not none
      has_gap = falls_short(sites, exchanger.pairing.counterparts(one), sites.systems[one])
      if one == other or not (is_in_circle or has_gap) { continue }
      _ = exchanger.try_exchange(
        sites,
        one,
        other,
        if is_in_circle { :shrink_circle } else { :save_gap },
      )
      expected = Schedule.new(sites, exchanger.pairing).ready_after
      for part in exchanger.circles.parts { expect exchanger.times.get(part) == expected.get(part) }
    }
  }
}

test "no circle or gap is reported that one exchange would remove or shrink" {
  seed = each(0..1500)
  world = each(worlds.drifted(seed, 2 + seed % 7), worlds.crowded(seed))
  sites = world.sites()
  plan = Plan.new(sites)
  expect plan.is_best and world.allows(holders_in(sites, plan.pairing))
  expect world.exchanges(holders_in(sites, plan.pairing)) == []
}

test "an exchange is only left undone with a caution, on a large site with a service behind" {
  seed = each(0..600)
  world = worlds.drifted(seed, 5 + seed % 4)
  sites = world.sites()
  plan = Plan.new(sites, max_steps: each(0, 5000, 30_000, 200_000))
  holders = holders_in(sites, plan.pairing)
  expect world.allows(holders)
  if plan.is_best {
    expect world.exchanges(holders) == []
  } else {
    expect max(world.systems.size, world.servers.size) > 6
    expect world.statuses(holders).any(status => status > 0)
  }
}

test "from any pairing that counts, only the model's exchanges are made, and none is left" {
  seed = each(0..4000)
  world = worlds.drifted(seed, 3 + seed % 4)
  sites = world.sites()
  var pairing = pairing_of(sites, worlds.any_pairs(world, seed))
  before = holders_in(sites, pairing)
  if not world.allows(before) { return }

  unpaired = Schedule.new(sites, Pairing.new())
  has_finished = make_all(sites, unpaired, edit pairing, each(seed, 10_000_000))
  after = holders_in(sites, pairing)
  expect graph.reachable([before], holders => world.exchanges(holders)).has(after)
  expect not has_finished or world.exchanges(after) == []
}
