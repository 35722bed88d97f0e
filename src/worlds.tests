// Makes small random worlds, for the tests that compare the program with the model. A seed always
// gives the same world.
import random
import ./inventory { Server, System }
import ./model { World, position, production_address }
import ./samples { capacity, server, service, span, system }

fn some_of(edit rng: random.Rng, prefix: Str, count: Int, one_in: Int) -> List<inventory.Name> {
  var names = List<inventory.Name>()
  for at in 0..count {
    if rng.below(one_in) == 0 { names.push("{prefix}{at}") }
  }

  names
}

// Three services, four systems and six servers. A tangled world also has circles, targets and
// dependencies between standby servers.
pub fn basic(seed: Int, is_tangled: Bool) -> World {
  var rng = random.new(u64(seed)), world = World { services: [], systems: [], servers: [] }
  for at in 0..3 {
    var entry = service("v{at}", 1 + rng.below(3), ["p{rng.below(4)}"])
    entry.depends_on =
      entry.depends_on + some_of(edit rng, "p", 4, 8) + some_of(edit rng, "v", at, 5)
    entry.start_time = span(rng.below(2) * 1m)
    if is_tangled and rng.below(2) == 0 { entry.target = span(rng.below(9) * 1m) }
    world.services.push(entry)
  }

  for at in 0..4 {
    var entry = system("p{at}", "r{rng.below(2)}")
    entry.depends_on = some_of(edit rng, "p", at, 5)
    if is_tangled { entry.depends_on += some_of(edit rng, "v", 3, 30) }
    entry.capacity = capacity(rng.below(5), rng.below(2))
    entry.max_servers = 1 + rng.below(2)
    if rng.below(3) == 0 { entry.also_accepts = ["2"] }
    if rng.below(4) == 0 { entry.max_backup_age = span(1h) }
    world.systems.push(entry)
  }

  for at in 0..6 {
    var entry = server("s{at}", "r{rng.below(2)}", start_time: rng.below(5) * 1m)
    if is_tangled { entry.depends_on = some_of(edit rng, "s", 6, 12) }
    if rng.below(8) == 0 { entry.depends_on.push(production_address) }
    entry.capacity = capacity(1 + rng.below(4), rng.below(4))
    if rng.below(6) == 0 { entry.version = "2" }
    if rng.below(4) > 0 { entry.backup_age = span(rng.below(4) * 30m) }
    world.servers.push(entry)
  }

  world
}

// A tangled world whose systems compete for the same servers, often in groups.
pub fn crowded(seed: Int) -> World {
  var rng = random.new(u64(seed) + 1_000_000), world = basic(seed, is_tangled: true)
  for edit entry in world.services {
    if rng.below(2) == 0 { entry.target = span((2 + rng.below(6)) * 1m) }
  }

  for edit entry in world.systems {
    entry.max_servers = 1 + rng.below(3)
    if rng.below(3) == 0 {
      entry.capacity = capacity(3 + rng.below(3), 3 + rng.below(3))
    }
  }

  for edit entry in world.servers {
    if rng.below(3) == 0 { entry.capacity = capacity(rng.below(6), rng.below(6)) }
    if rng.below(4) == 0 { entry.depends_on.push("s{rng.below(6)}") }
  }

  world
}

// A world whose systems depend on others of their role, and whose servers copy that wiring, but
// have drifted. Many of its pairings have circles.
pub fn drifted(seed: Int, count: Int) -> World {
  var rng = random.new(u64(seed)), world = World { services: [], systems: [], servers: [] }
  for at in 0..1 + rng.below(3) {
    var entry = service("v{at}", 1 + rng.below(3), ["p{rng.below(count)}"])
    if rng.below(2) == 0 { entry.target = span(rng.below(9) * 1m) }
    world.services.push(entry)
  }

  for at in 0..count {
    var entry = system("p{at}", if rng.below(5) == 0 { "r1" } else { "r0" })
    entry.depends_on = some_of(edit rng, "p", at, 3)
    entry.capacity = capacity(2 + rng.below(2), rng.below(2))
    entry.max_servers = 1 + rng.below(2)
    world.systems.push(entry)
  }

  for at in 0..count - 1 + rng.below(3) {
    original = world.systems[if at < count { at } else { rng.below(count) }]
    var entry = server("s{at}", "{original.role}", start_time: rng.below(5) * 1m)
    entry.depends_on = original.depends_on.map(name => inventory.Name("s{position(name)}"))
    entry.depends_on += some_of(edit rng, "s", count - 1, 4 * count)
    entry.capacity = if rng.below(3) == 0 { capacity(1, rng.below(2)) } else { original.capacity }
    if rng.below(12) == 0 { entry.version = "2" }
    if rng.below(20) == 0 { entry.depends_on.push(production_address) }
    world.servers.push(entry)
  }

  for edit entry in world.systems {
    entry.depends_on += some_of(edit rng, "p", count, 12 * count) + some_of(edit rng, "v", 1, 20)
  }

  world
}

// A world whose servers are mostly good enough, and are wired to each other at random.
pub fn rewired(seed: Int) -> World {
  var rng = random.new(u64(seed) + 3_000_000), world = copied(drifted(seed, 3 + seed % 4))
  for at in world.servers.size..world.servers.size + rng.below(3) {
    world.servers.push(server("s{at}", "r{rng.below(2)}", cpus: 1 + rng.below(2), start_time: 0s))
  }

  count = world.servers.size
  for edit entry in world.servers {
    if rng.below(2) == 0 { entry.depends_on = some_of(edit rng, "s", count, count) }
    if rng.below(6) == 0 { entry.capacity = capacity(1 + rng.below(4), 1) }
  }

  world
}

// A copy of five systems that depend on nothing, with one faulty twin. Some may be split.
pub fn unwired(seed: Int) -> World {
  var rng = random.new(u64(seed))
  systems = List.filled_by(5, at => {
    System {
      ..system("p{at}", "r0", cpus: 2 + rng.below(8)),
      max_servers: 1 + rng.below(1 + seed % 3),
    }
  })

  services = List.filled_by(2, at => {
    var entry = service("v{at}", 1, ["p{rng.below(5)}", "p{rng.below(5)}"])
    if rng.below(2) == 0 { entry.target = span((3 + rng.below(3)) * 1m) }
    entry
  })

  var world = copied(World { services, systems, servers: [] })
  for at, edit twin in world.servers {
    twin.start_time = span(rng.below(5) * 1m)
    if rng.below(12) == 0 { twin.stands_in_for = systems[at].name }
  }

  edit faulty = world.servers[rng.below(5)]
  if rng.below(2) == 0 {
    faulty.capacity = capacity(1)
  } else {
    faulty.depends_on = [production_address]
  }

  world
}

// The same production site, with a twin of each system for its servers.
pub fn copied(original: World) -> World {
  servers = original.systems.map(wanted => {
    systems = wanted.depends_on.filter(name => name.starts_with("p"))
    Server {
      ..server("s{position(wanted.name)}", "{wanted.role}", start_time: 1m),
      capacity: wanted.capacity,
      backup_age: span(0s),
      depends_on: systems.map(name => inventory.Name("s{position(name)}")),
    }
  })

  World { ..original, servers }
}

// The same world, where from a few to all of the servers are reserved, each for a system with room.
// Now and then one is an orphan.
pub fn with_reservations(original: World, seed: Int) -> World {
  var rng = random.new(u64(seed) + 4_000_000), world = copy original
  one_in = 1 + rng.below(5)
  for (at, taker) in any_pairs(original, seed) {
    if rng.below(one_in) == 0 {
      world.servers[at].stands_in_for = original.systems[taker].name
    }
  }

  for edit entry in world.servers {
    if rng.below(15) > 0 { continue }
    misfits = original.systems.filter(each => each.role != entry.role).map(each => each.name)
    entry.stands_in_for = rng.choice(misfits + ["gone", "v0"])
  }

  world
}

// Gives each server to any system of its role that has room, however badly that turns out.
pub fn any_pairs(world: World, seed: Int) -> List<(Int, Int)> {
  var rng = random.new(u64(seed) + 2_000_000), pairs = List<(Int, Int)>()
  for at, standby in world.servers {
    takers = List.filled_by(world.systems.size, taker => taker).filter(taker => {
      world.systems[taker].role == standby.role
        and pairs.count(pair => pair.1 == taker) < world.systems[taker].max_servers
    })

    if rng.choice(takers) is some(taker) { pairs.push((at, taker)) }
  }

  pairs
}
