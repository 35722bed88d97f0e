// Checks the search and the exchanges on sites that have too many pairings to try them all.
import random
import ./assessment { Assessment }
import ./effort { Effort }
import ./exchanges
import ./inventory { Name, Role, Server, Service, System }
import ./model { Holders, World, group_of, holders_in, position, production_address }
import ./outline { no_time }
import ./pairing { Pairing }
import ./planner { Plan }
import ./samples { capacity, outline_of, pairing_of, server, service, span, system }
import ./schedule { Schedule }
import ./sketch { Demand, Holder, Sketch }
import ./worlds

// A world that's built around a pairing, which meets each target with no time to spare.
fn planted(seed: Int, count: Int) -> (World, Holders) {
  var rng = random.new(u64(seed)), world = World { services: [], systems: [], servers: [] }
  var holders: Holders = []
  role_count = 1 + rng.below(count / 3)
  for at in 0..count {
    role = "r{rng.below(role_count)}"
    size = if rng.below(4) == 0 { 2 + rng.below(2) } else { 1 }
    cpus = 1 + rng.below(3)
    var wanted = system("p{at}", role, cpus: size * cpus)
    wanted.max_servers = size + rng.below(2)
    for _ in 0..min(at, rng.below(3)) { wanted.depends_on.push("p{rng.below(at)}") }
    if rng.below(8) == 0 and rng.choice(world.services) is some(used) {
      wanted.depends_on.push(used.name)
    }

    world.systems.push(wanted)

    spare_count = if rng.below(5) == 0 { 1 } else { 0 }
    for member in 0..size + spare_count {
      world.servers.push(counterpart(edit rng, wanted, cpus, holders))
      holders.push(if member < size { some("p{at}") } else { none })
    }

    if at > 0 and rng.below(2) == 0 { continue }
    entry = service("v{world.services.size}", 1 + rng.below(3), ["p{at}", "p{rng.below(at + 1)}"])
    world.services.push(Service { ..entry, start_time: span(rng.below(3) * 1s) })
  }

  times = world.services.map(each => world.time(holders, each.name))
  for at, edit entry in world.services { entry.target = times[at].map(time => span(time)) }
  (world, holders)
}

// The next server. It's mostly wired as its system is, and now and then has something wrong.
fn counterpart(edit rng: random.Rng, wanted: System, cpus: Int, holders: Holders) -> Server {
  var entry = server("s{holders.size}", "{wanted.role}", start_time: rng.below(9) * 1s)
  entry.capacity = capacity(cpus)
  for name in wanted.depends_on {
    if rng.below(3) > 0 and rng.choice(group_of(holders, name)) is some(at) {
      entry.depends_on.push("s{at}")
    }
  }

  if rng.below(5) == 0 {
    entry.depends_on.push("s{max(holders.size - 1 - rng.below(4), 0)}")
  }

  if rng.below(80) == 0 { entry.depends_on.push(production_address) }
  if rng.below(80) == 0 { entry.version = "2" }
  entry
}

test "on 10 to 40 systems, a search that's sure does as well as a pairing that's known" {
  set_time_limit(120s)
  var improved = 0
  for seed in 0..155 {
    (world, known) = planted(seed, 10 + seed % 31)
    sites = world.sites()
    plan = Plan.new(sites, max_steps: 30_000_000)
    found = holders_in(sites, plan.pairing)
    expect world.allows(known) and world.allows(found)
    if not plan.is_best { continue }
    expect world.statuses(found) <= world.statuses(known)
    draft = holders_in(sites, Plan.new(sites, max_steps: 0).pairing)
    if world.statuses(draft) > world.statuses(found) { improved += 1 }
  }

  // A search that always gave up would pass the rest.
  expect improved >= 100
}

test "on 10 to 40 systems, reserving part of a known pairing leaves one that's as good" {
  set_time_limit(120s)
  var sure_count = 0
  for seed in 0..124 {
    (original, known) = planted(seed, 10 + seed % 31)
    var rng = random.new(u64(seed) + 3_000_000), world = original
    for at, edit entry in world.servers {
      if rng.below(3) == 0 { entry.stands_in_for = known[at].map(name => Name(name)) }
    }

    sites = world.sites()
    plan = Plan.new(sites, max_steps: 30_000_000)
    found = holders_in(sites, plan.pairing)
    expect world.allows(known) and world.allows(found)
    if not plan.is_best { continue }
    expect world.statuses(found) <= world.statuses(known)
    sure_count += 1
  }

  expect sure_count >= 100
}

// Adds a world beside this one, with names and roles of its own.
fn add_apart(edit world: World, other: World) {
  offsets: Map<Text, Int> =
    Map.of_pairs([("v", world.services.size), ("p", world.systems.size), ("s", world.servers.size)])
  suffix = world.systems.size
  for each in other.services {
    world.services.push(Service {
      ..each,
      name: moved(offsets, each.name),
      depends_on: each.depends_on.map(name => moved(offsets, name)),
    })
  }

  for each in other.systems {
    world.systems.push(System {
      ..each,
      name: moved(offsets, each.name),
      role: marked(each.role, suffix),
      depends_on: each.depends_on.map(name => moved(offsets, name)),
    })
  }

  for each in other.servers {
    world.servers.push(Server {
      ..each,
      name: moved(offsets, each.name),
      role: marked(each.role, suffix),
      depends_on: each.depends_on.map(name => moved(offsets, name)),
    })
  }
}

fn moved(offsets: Map<Text, Int>, name: Str) -> Name {
  offset = offsets.get(name[..1]) else return name
  "{name[..1]}{position(name) + offset}"
}

fn marked(role: Role, suffix: Int) -> Role { Role.read("{role}-{suffix}") else panic("not a role") }

// The parts share no role, so a best pairing of the whole is a best pairing of each.
test "on 12 to 80 systems in separate parts, the search agrees with trying every pairing of each" {
  set_time_limit(120s)
  seed = each(0..36)
  var whole = World { services: [], systems: [], servers: [] }, best = List<(Int, Int)>()
  for at in 0..3 + seed % 18 {
    small = worlds.crowded(5000 + 20 * seed + at)
    add_apart(edit whole, small)
    tiers = small.services.map(entry => entry.tier).sorted()
    statuses = small.best_statuses() else panic("some pairing counts")
    for rank, status in statuses { best.push((tiers[rank], status)) }
  }

  sites = whole.sites()
  plan = Plan.new(sites)
  expect plan.is_best and whole.allows(holders_in(sites, plan.pairing))
  expect whole.statuses(holders_in(sites, plan.pairing))
    == best.sorted_by(pair => pair.0).map(pair => pair.1)
}

test "a sketch never rules out a pairing that meets its demands, and ends with the model's times" {
  set_time_limit(120s)
  seed = each(0..204)
  (world, known) = planted(seed, 10 + seed % 51)
  outline = outline_of(world.sites(), max_steps: 100_000_000)
  times = world.systems.map(wanted => world.time(known, wanted.name)?.seconds() else no_time)
  var sketch = Sketch.new(outline), effort = Effort.new(Int.max_value())
  for at, deadline in times {
    if deadline != no_time { sketch.demand(Demand { system: at, deadline }) }
  }

  // A sketch leaves out the servers of a system that can't start.
  var rng = random.new(u64(seed)), order = List.filled_by(known.size, at => at)
  rng.shuffle(edit order)
  for at in order {
    holder: Holder = if known[at] is some(name) { :system(position(name)) } else { :spare }
    if holder is :system(id) and times[id] == no_time { continue }
    expect sketch.narrow(outline, edit effort)
    if sketch.holders[at] == :undecided {
      expect if holder is :system(id) {
        sketch.options[id].has(at)
      } else {
        sketch.can_spare(outline, at)
      }

      sketch.decide(outline, at, holder)
    }

    expect sketch.holders[at] == holder
  }

  expect sketch.close(outline, edit effort)
  expect sketch.times[known.size..] == times
}

// A planted world with a few wires that lead the wrong way, and so may close circles.
fn miswired(seed: Int, count: Int) -> (World, Holders) {
  (original, known) = planted(seed, count)
  var rng = random.new(u64(seed) + 1_000_000), world = original
  for edit entry in world.servers {
    if rng.below(10) == 0 { entry.depends_on.push("s{rng.below(known.size)}") }
  }

  if rng.below(3) == 0 {
    world.systems[rng.below(count)].depends_on.push("p{rng.below(count)}")
  }

  (world, known)
}

test "on 10 to 40 systems, no exchange is left, and each inventory's own circles are reported" {
  set_time_limit(120s)
  var sure_with_circles = 0
  for seed in 0..93 {
    (world, _) = miswired(seed, 10 + seed % 31)
    sites = world.sites()
    plan = Plan.new(sites, max_steps: 30_000_000)
    found = holders_in(sites, plan.pairing)
    expect world.allows(found)

    gaps = Assessment.new(sites, plan.pairing).gaps
    unpaired: Holders = found.map(_ => none)
    for part, _ in sites.dependencies {
      is_reported = gaps.any(gap => gap.faults is [:circle(members)] and members.has(part))
      expect is_reported == world.is_in_circle(found, sites.name(part))
      expect is_reported or not world.is_in_circle(unpaired, sites.name(part))
    }

    if not plan.is_best { continue }
    expect world.exchanges(found) == []
    if world.count_in_circles(found) > 0 { sure_with_circles += 1 }
  }

  expect sure_with_circles >= 15
}

// Has random systems of one role exchange their counterparts, wherever the pairing still counts.
fn scrambled(world: World, take holders: Holders, seed: Int) -> Holders {
  var rng = random.new(u64(seed) + 2_000_000)
  for one in world.systems {
    other = rng.choice(world.systems.filter(each => each.role == one.role)) else continue
    var after = copy holders
    for at in group_of(holders, one.name) { after[at] = "{other.name}" }
    for at in group_of(holders, other.name) { after[at] = "{one.name}" }
    if rng.below(2) == 0 and world.allows(after) { holders = after }
  }

  holders
}

test "on 10 to 40 systems, the exchanges from a scrambled pairing lose nothing, and leave none" {
  set_time_limit(120s)
  var changed = 0
  for seed in 0..155 {
    (world, known) = planted(seed, 10 + seed % 31)
    sites = world.sites()
    before = scrambled(world, known, seed)
    pairs = world.systems.flat_map(
      wanted => group_of(before, wanted.name).map(at => (at, position(wanted.name)))
    )
    var pairing = pairing_of(sites, pairs)
    unpaired = Schedule.new(sites, Pairing.new())
    expect exchanges.make_all(sites, unpaired, edit pairing, Int.max_value())

    after = holders_in(sites, pairing)
    expect world.loses_nothing(before, after) and world.exchanges(after) == []
    if after == before { continue }
    expect world.gains(before, after)
    changed += 1
  }

  expect changed >= 80
}
