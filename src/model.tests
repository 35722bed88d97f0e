// Compares the whole assessment with a slow, plain model, on small random sites. The model works
// from the names in the inventories, and calls none of the program's rules.
import graph
import random
import ./assessment { Assessment }
import ./exchanges
import ./inventory { Server, Service, System }
import ./pairing { Pairing }
import ./planner { Plan }
import ./report
import ./samples { capacity, pairing_of, server, service, sites_of, span, system }
import ./schedule { Schedule }
import ./sites { Sites }
import ./tiers { Tiers }

pub const production_address = "10.1.0.1"

pub data World { services: List<Service>, systems: List<System>, servers: List<Server> }

// The name of the system that each server is promised to.
pub type Holders = List<Text?>

pub fn World.sites(self) -> Sites { sites_of(@services, @systems, @servers) }

pub fn holders_in(sites: Sites, pairing: Pairing) -> Holders {
  sites.server_ids().map(server => pairing.holders.get(server).map(id => "p{Int(id)}"))
}

fn some_of(edit rng: random.Rng, prefix: Str, count: Int, one_in: Int) -> List<inventory.Name> {
  var names = List<inventory.Name>()
  for at in 0..count {
    if rng.below(one_in) == 0 { names.push("{prefix}{at}") }
  }

  names
}

// A tangled world also has circles, targets and dependencies between standby servers.
fn World.random(seed: Int, is_tangled: Bool) -> World {
  var rng = random.new(u64(seed)), world = World { services: [], systems: [], servers: [] }
  for at in 0..3 {
    var entry = service("v{at}", 1 + rng.below(3), ["p{rng.below(4)}"])
    entry.depends_on =
      entry.depends_on + some_of(edit rng, "p", 4, 8) + some_of(edit rng, "v", at, 5)
    entry.start_time = span(rng.below(2) * 1m)
    if is_tangled and rng.below(2) == 0 { entry.target = span(rng.below(9) * 1m) }
    world.services.push(entry)
  }

  for at in 0..4 {
    var entry = system("p{at}", "r{rng.below(2)}")
    entry.depends_on = some_of(edit rng, "p", at, 5)
    if is_tangled { entry.depends_on += some_of(edit rng, "v", 3, 30) }
    entry.capacity = capacity(rng.below(5), rng.below(2))
    entry.max_servers = 1 + rng.below(2)
    if rng.below(3) == 0 { entry.also_accepts = ["2"] }
    if rng.below(4) == 0 { entry.max_backup_age = span(1h) }
    world.systems.push(entry)
  }

  for at in 0..6 {
    var entry = server("s{at}", "r{rng.below(2)}", start_time: rng.below(5) * 1m)
    if is_tangled { entry.depends_on = some_of(edit rng, "s", 6, 12) }
    if rng.below(8) == 0 { entry.depends_on.push(production_address) }
    entry.capacity = capacity(1 + rng.below(4), rng.below(4))
    if rng.below(6) == 0 { entry.version = "2" }
    if rng.below(4) > 0 { entry.backup_age = span(rng.below(4) * 30m) }
    world.servers.push(entry)
  }

  world
}

pub fn position(name: Str) -> Int {
  name[1..].to_int() else panic("a name is a letter and a number")
}

pub fn group_of(holders: Holders, name: Str) -> List<Int> {
  List.filled_by(holders.size, at => at).filter(at => holders[at] == name)
}

fn is_current(standby: Server, wanted: System) -> Bool {
  if standby.version != "1" and wanted.also_accepts.is_empty() { return false }
  wanted.max_backup_age is none or (standby.backup_age is some(age) and age.length <= 1h)
}

// The same world, where from a few to all of the servers are reserved, each for a system with room.
// Now and then one is an orphan.
pub fn World.with_reservations(self, seed: Int) -> World {
  var rng = random.new(u64(seed) + 4_000_000), world = copy self
  one_in = 1 + rng.below(5)
  for (at, taker) in @any_pairs(seed) {
    if rng.below(one_in) == 0 { world.servers[at].stands_in_for = @systems[taker].name }
  }

  for edit entry in world.servers {
    if rng.below(15) > 0 { continue }
    misfits = @systems.filter(each => each.role != entry.role).map(each => each.name)
    entry.stands_in_for = rng.choice(misfits + ["gone", "v0"])
  }

  world
}

fn World.reserved_for(self, standby: Server) -> Text? {
  name = try standby.stands_in_for
  if @systems.any(each => each.name == name and each.role == standby.role) {
    "{name}"
  } else {
    none
  }
}

fn World.is_orphan(self, standby: Server) -> Bool {
  standby.stands_in_for is not none and @reserved_for(standby) is none
}

fn World.wrong_wires(self, standby: Server) -> List<Text> {
  own = @systems[position(@reserved_for(standby) else return [])]
  used = @servers.filter(each => each.name != standby.name and standby.depends_on.has(each.name))
  used.filter_map(target => {
    other = @systems[position(try @reserved_for(target))]
    if other.name == own.name or own.depends_on.has(other.name) { return none }
    missed = try own.depends_on.first_where(name => {
      @systems.any(each => each.name == name and each.role == other.role and @has_reserved(each))
        and not used.any(each => @reserved_for(each) == "{name}")
    })

    "Points to {target.name}, which stands in for {other.name}, "
      + "but {own.name} depends on {missed}."
  })
}

// Whether a server has a gap, even if nothing needs it.
fn World.is_always_reported(self, standby: Server) -> Bool {
  standby.depends_on.has(production_address)
    or @is_orphan(standby)
    or not @wrong_wires(standby).is_empty()
}

fn World.has_reserved(self, wanted: System) -> Bool {
  @servers.any(each => each.stands_in_for == wanted.name and each.role == wanted.role)
}

fn World.is_broken(self, holders: Holders, name: Str) -> Bool {
  if name.starts_with("v") { return false }
  if name.starts_with("s") {
    standby = @servers[position(name)]
    peers = @systems.filter(each => each.role == standby.role)
    is_old = not peers.is_empty() and not peers.any(peer => is_current(standby, peer))
    return @is_always_reported(standby) or (is_old and holders[position(name)] is none)
  }

  wanted = @systems[position(name)]
  group = group_of(holders, name).map(at => @servers[at])
  group.is_empty()
    or group.size > wanted.max_servers
    or group.any(each => each.role != wanted.role or not is_current(each, wanted))
    or wanted.capacity.any((key, need) => group.sum(each => each.capacity.get(key) else 0) < need)
}

fn World.waits_for(self, holders: Holders, name: Str) -> List<Text> {
  at = position(name)
  if name.starts_with("v") { return @services[at].depends_on.map(each => "{each}") }
  if name.starts_with("p") {
    return @systems[at].depends_on.map(each => "{each}") + group_of(holders, name).map(n => "s{n}")
  }

  var names = List<Text>()
  if holders[at] is some(holder) {
    names = @systems[position(holder)].depends_on.map(each => "{each}")
  }

  for other in @servers[at].depends_on {
    if other == name or other == production_address { continue }
    names.push(other)
    if holders[position(other)] is some(holder) and holders[at] != holder { names.push(holder) }
  }

  names
}

pub fn World.time(self, holders: Holders, name: Str) -> Duration? {
  var known = Map<Text, Duration?>()
  @time_with(holders, name, edit known)
}

// A name has no time while it's being worked out, so a circle that comes back to it has none.
fn World.time_with(
  self,
  holders: Holders,
  name: Str,
  edit known: Map<Text, Duration?>,
) -> Duration? {
  if known.has(name) { return known[name] }
  known[name] = none
  if @is_broken(holders, name) { return none }
  var time = 0s
  for other in @waits_for(holders, name) {
    time = max(time, try @time_with(holders, other, edit known))
  }

  if name.starts_with("v") { time += @services[position(name)].start_time.length }
  if name.starts_with("s") { time += @servers[position(name)].start_time.length }
  known[name] = time
  time
}

fn World.leads_to(self, holders: Holders, name: Str, goal: Str, path: [Text] = []) -> Bool {
  name == goal
    or (not path.has("{name}")
      and @waits_for(holders, name)
        .any(other => @leads_to(holders, other, goal, path + ["{name}"])))
}

test "times, gaps and the services that they block agree with the model" {
  seed = each(0..1500)
  plain = World.random(seed, is_tangled: true)
  world = each(plain, plain.with_reservations(seed))
  sites = world.sites()
  plan = Plan.new(sites)
  assessment = Assessment.new(sites, plan.pairing)
  holders = holders_in(sites, plan.pairing)
  for part, _ in sites.dependencies {
    name = sites.name(part)
    expect assessment.schedule.ready_after.get(part) == world.time(holders, name)
    is_listed = assessment.gaps.any(gap => gap.part == part and gap.faults is not [:circle(_)])
    is_needed = world.services.any(each => world.leads_to(holders, each.name, name))
    always_matters =
      part is not :server(_) or world.is_always_reported(world.servers[position(name)])
    expect is_listed == (world.is_broken(holders, name) and (is_needed or always_matters))
  }

  for id in sites.services_by_tier() {
    name = sites.services[id].name
    for gap in assessment.gaps {
      expect gap.blocked.has(id) == world.leads_to(holders, name, sites.name(gap.part))
    }

    is_blocked = world.time(holders, name) is none
    expect assessment.gaps.any(gap => gap.blocked.has(id)) == is_blocked
    expect report.explanation(sites, assessment, id).contains("\nGap ") == is_blocked
  }

  pointing = world.servers.count(each => each.depends_on.has(production_address))
  expect report.full(sites, plan, assessment).count("STILL POINTS TO PRODUCTION") == pointing
}

test "the verdict and each service's row in the report agree with the model" {
  seed = each(0..1500)
  plain = World.drifted(seed, 3)
  world = each(plain, plain.with_reservations(seed))
  sites = world.sites()
  plan = Plan.new(sites)
  assessment = Assessment.new(sites, plan.pairing)
  holders = holders_in(sites, plan.pairing)
  sections = report.full(sites, plan, assessment).split_text("\n\n").map(section => "{section}")

  statuses = world.statuses(holders)
  counts = [0, 1, 2].map(status => statuses.count(each => each == status))
  expect sections[0].starts_with("The standby site could cope.") == (counts[0] == statuses.size)
  expect sections[0].contains(": {counts[0]} ready, {counts[1]} late, {counts[2]} blocked.")

  rows = sections[1].lines()[2..].map(row => row.words().list().join(" "))
  expect rows.size == statuses.size
  for at, entry in world.services.sorted_by(each => each.tier) {
    var numbers = List<Text>()
    for index, gap in assessment.gaps {
      if world.leads_to(holders, entry.name, sites.name(gap.part)) { numbers.push("{index + 1}") }
    }

    status = ["ready", "late", "blocked"][statuses[at]]
    time = world.time(holders, entry.name).map(length => "{span(length)}") else "-"
    target = entry.target.map(limit => "{limit}") else "-"
    gaps = if numbers.is_empty() { "-" } else { numbers.join(", ") }
    expect rows[at] == "{entry.tier} {entry.name} {status} {time} {target} {gaps}"
  }
}

// Tries every way to give out the remaining servers, and returns which of `names` start under the
// one that's best for the first name, then for the second, and so on.
fn World.best(self, names: [Text], holders: Holders) -> List<Bool> {
  if holders.size == @servers.size { return names.map(name => @time(holders, name) is not none) }
  var best = @best(names, holders + [none])
  for wanted in @systems {
    if wanted.role != @servers[holders.size].role { continue }
    outcome = @best(names, holders + [some("{wanted.name}")])
    if outcome > best { best = outcome }
  }

  best
}

test "no pairing starts a more critical service than the planner's does" {
  world = World.random(each(0..400), is_tangled: false)
  sites = world.sites()
  ready_after = Assessment.new(sites, Plan.new(sites).pairing).schedule.ready_after
  names = world.services.sorted_by(each => each.tier).map(each => "{each.name}")
  started = ready_after.keys().map(part => "{sites.name(part)}")
  expect names.map(name => started.has(name)) == world.best(names, [])
}

// A tangled world whose systems compete for the same servers, often in groups.
pub fn World.crowded(seed: Int) -> World {
  var rng = random.new(u64(seed) + 1_000_000), world = World.random(seed, is_tangled: true)
  for edit entry in world.services {
    if rng.below(2) == 0 { entry.target = span((2 + rng.below(6)) * 1m) }
  }

  for edit entry in world.systems {
    entry.max_servers = 1 + rng.below(3)
    if rng.below(3) == 0 {
      entry.capacity = capacity(3 + rng.below(3), 3 + rng.below(3))
    }
  }

  for edit entry in world.servers {
    if rng.below(3) == 0 { entry.capacity = capacity(rng.below(6), rng.below(6)) }
    if rng.below(4) == 0 { entry.depends_on.push("s{rng.below(6)}") }
  }

  world
}

// How much of each of a system's needs these servers meet.
fn World.met(self, wanted: System, group: [Int]) -> List<Int> {
  wanted.capacity.map((key, need) => {
    min(need, group.sum(at => Int(@servers[at].capacity.get(key) else 0)))
  })
}

// Whether a pairing counts. It keeps every reservation, no system goes without while a free server
// of its role is unpaired, and no group has a free member that it doesn't need.
pub fn World.allows(self, holders: Holders) -> Bool {
  for at, standby in @servers {
    if standby.stands_in_for is not none and holders[at] != @reserved_for(standby) { return false }
  }

  for wanted in @systems {
    group = group_of(holders, wanted.name)
    if group.size > wanted.max_servers { return false }
    for at, standby in @servers {
      if standby.stands_in_for is not none { continue }
      if group.is_empty() and standby.role == wanted.role and holders[at] is none { return false }
      if group.size < 2 or not group.has(at) { continue }
      if @met(wanted, group.filter(each => each != at)) == @met(wanted, group) { return false }
    }
  }

  true
}

test "no group is padded, and no system goes without while its role has a spare" {
  world = World.crowded(each(0..3000))
  sites = world.sites()
  expect world.allows(holders_in(sites, Plan.new(sites).pairing))
}

// Each service's status, most critical first: 0 if it's ready, 1 if it's late and 2 if it's
// blocked.
pub fn World.statuses(self, holders: Holders) -> List<Int> {
  @services.sorted_by(each => each.tier).map(each => {
    time = @time(holders, each.name) else return 2
    if each.target is some(target) and time > target.length { 1 } else { 0 }
  })
}

pub fn World.best_statuses(self) -> List<Int>? {
  @pairings().map(holders => @statuses(holders)).min()
}

// Tries every way to give out the remaining servers, and returns those that count.
pub fn World.pairings(self, holders: Holders = []) -> List<Holders> {
  if holders.size == @servers.size {
    return if @allows(holders) { [holders] } else { [] }
  }

  next = @servers[holders.size]
  if next.stands_in_for is not none { return @pairings(holders + [@reserved_for(next)]) }

  takers = @systems.filter(wanted => {
    wanted.role == @servers[holders.size].role
      and group_of(holders, wanted.name).size < wanted.max_servers
  })

  choices: Holders = [none] + takers.map(wanted => some("{wanted.name}"))
  choices.flat_map(holder => @pairings(holders + [holder]))
}

test "on a small site no pairing is better than the one reported, and the report is sure of it" {
  seed = each(0..1000)
  world = each(World.random(seed, is_tangled: true), World.crowded(seed))
  sites = world.sites()
  plan = Plan.new(sites)
  expect world.allows(holders_in(sites, plan.pairing))
  expect world.statuses(holders_in(sites, plan.pairing)) == world.best_statuses()
  expect not report.full(sites, plan, Assessment.new(sites, plan.pairing)).contains("may exist")
}

test "a search that's cut short gives a pairing that counts, and is sure only of a best one" {
  var world = World.crowded(each(0..500))
  world.servers.push(server("s6", "other"))  // So the site isn't small.
  sites = world.sites()
  best = world.best_statuses()
  drafted = world.statuses(holders_in(sites, Plan.new(sites, max_steps: 0).pairing))
  for max_steps in [5000, 30_000, 60_000, 100_000, 200_000, 1_000_000] {
    plan = Plan.new(sites, max_steps)
    holders = holders_in(sites, plan.pairing)
    expect world.allows(holders) and world.statuses(holders) <= drafted
    expect not plan.is_best or world.statuses(holders) == best
    expect plan.is_best or world.statuses(holders).any(status => status > 0)
  }
}

// A world whose systems depend on others of their role, and whose servers copy that wiring, but
// have drifted. Many of its pairings have circles.
pub fn World.drifted(seed: Int, count: Int) -> World {
  var rng = random.new(u64(seed)), world = World { services: [], systems: [], servers: [] }
  for at in 0..1 + rng.below(3) {
    var entry = service("v{at}", 1 + rng.below(3), ["p{rng.below(count)}"])
    if rng.below(2) == 0 { entry.target = span(rng.below(9) * 1m) }
    world.services.push(entry)
  }

  for at in 0..count {
    var entry = system("p{at}", if rng.below(5) == 0 { "r1" } else { "r0" })
    entry.depends_on = some_of(edit rng, "p", at, 3)
    entry.capacity = capacity(2 + rng.below(2), rng.below(2))
    entry.max_servers = 1 + rng.below(2)
    world.systems.push(entry)
  }

  for at in 0..count - 1 + rng.below(3) {
    original = world.systems[if at < count { at } else { rng.below(count) }]
    var entry = server("s{at}", "{original.role}", start_time: rng.below(5) * 1m)
    entry.depends_on = original.depends_on.map(name => inventory.Name("s{position(name)}"))
    entry.depends_on += some_of(edit rng, "s", count - 1, 4 * count)
    entry.capacity = if rng.below(3) == 0 { capacity(1, rng.below(2)) } else { original.capacity }
    if rng.below(12) == 0 { entry.version = "2" }
    if rng.below(20) == 0 { entry.depends_on.push(production_address) }
    world.servers.push(entry)
  }

  for edit entry in world.systems {
    entry.depends_on += some_of(edit rng, "p", count, 12 * count) + some_of(edit rng, "v", 1, 20)
  }

  world
}

// All that `name` waits for, however indirectly. That includes itself only if it's in a circle.
fn World.all_behind(self, holders: Holders, name: Str) -> Set<Text> {
  graph.reachable(@waits_for(holders, name), other => @waits_for(holders, other))
}

pub fn World.is_in_circle(self, holders: Holders, name: Str) -> Bool {
  @all_behind(holders, name).has(name)
}

pub fn World.count_in_circles(self, holders: Holders) -> Int {
  @systems.count(each => @is_in_circle(holders, each.name))
}

pub fn World.count_with_gaps(self, holders: Holders) -> Int {
  @systems.count(each => @is_broken(holders, each.name))
}

// Whether `after` counts, sets no service back, and leaves no more systems with gaps of their own.
pub fn World.loses_nothing(self, before: Holders, after: Holders) -> Bool {
  (earlier, later) = (@statuses(before), @statuses(after))
  @allows(after)
    and every at in 0..earlier.size { later[at] <= earlier[at] }
    and @count_with_gaps(after) <= @count_with_gaps(before)
}

// Whether `after` has fewer systems in circles, or as many and fewer with gaps of their own.
pub fn World.gains(self, before: Holders, after: Holders) -> Bool {
  (@count_in_circles(after), @count_with_gaps(after))
    < (@count_in_circles(before), @count_with_gaps(before))
}

// The pairings that one exchange of two systems' counterparts should turn this one into.
pub fn World.exchanges(self, holders: Holders) -> List<Holders> {
  var found = List<Holders>()
  for one in @systems.filter(
    each => @is_in_circle(holders, each.name) or @is_broken(holders, each.name)
  ) {
    for other in @systems.filter(each => each.role == one.role) {
      if @has_reserved(one) or @has_reserved(other) { continue }
      var after = copy holders
      for at in group_of(holders, one.name) { after[at] = "{other.name}" }
      for at in group_of(holders, other.name) { after[at] = "{one.name}" }
      if @loses_nothing(holders, after) and @gains(holders, after) { found.push(after) }
    }
  }

  found
}

// The pairings with the same statuses, no more systems in circles, and fewer with their own gaps.
fn World.with_fewer_gaps(self, holders: Holders) -> List<Holders> {
  gaps = @count_with_gaps(holders)
  if gaps == 0 { return [] }
  @pairings().filter(other => {
    @count_with_gaps(other) < gaps
      and @statuses(other) == @statuses(holders)
      and @count_in_circles(other) <= @count_in_circles(holders)
  })
}

test "on a small site, no pairing that's otherwise as good has fewer gaps" {
  set_time_limit(120s)
  seed = each(0..800)
  plain = each(
    World.random(seed, is_tangled: true),
    World.crowded(seed),
    World.drifted(seed, 3 + seed % 3),
  )
  world = each(plain, plain.with_reservations(seed))
  sites = world.sites()
  expect world.with_fewer_gaps(holders_in(sites, Plan.new(sites).pairing)) == []
}

// A copy of five systems that depend on nothing, with one faulty twin. Some may be split.
fn World.unwired(seed: Int) -> World {
  var rng = random.new(u64(seed))
  systems = List.filled_by(5, at => {
    System {
      ..system("p{at}", "r0", cpus: 2 + rng.below(8)),
      max_servers: 1 + rng.below(1 + seed % 3),
    }
  })

  services = List.filled_by(2, at => {
    var entry = service("v{at}", 1, ["p{rng.below(5)}", "p{rng.below(5)}"])
    if rng.below(2) == 0 { entry.target = span((3 + rng.below(3)) * 1m) }
    entry
  })

  var world = World { services, systems, servers: [] }.copied()
  for at, edit twin in world.servers {
    twin.start_time = span(rng.below(5) * 1m)
    if rng.below(12) == 0 { twin.stands_in_for = systems[at].name }
  }

  edit faulty = world.servers[rng.below(5)]
  if rng.below(2) == 0 {
    faulty.capacity = capacity(1)
  } else {
    faulty.depends_on = [production_address]
  }

  world
}

test "on an unwired copy that isn't small, no pairing that's otherwise as good has fewer gaps" {
  set_time_limit(120s)
  var world = World.unwired(each(0..1000))
  world.servers.extend([server("s5", "other"), server("s6", "other")])  // So the site isn't small.
  sites = world.sites()
  holders = holders_in(sites, Plan.new(sites).pairing)
  expect world.allows(holders) and world.statuses(holders) == world.best_statuses()
  expect world.with_fewer_gaps(holders) == []
}

test "no circle or gap is reported that one exchange would remove or shrink" {
  seed = each(0..1500)
  world = each(World.drifted(seed, 2 + seed % 7), World.crowded(seed))
  sites = world.sites()
  plan = Plan.new(sites)
  expect plan.is_best and world.allows(holders_in(sites, plan.pairing))
  expect world.exchanges(holders_in(sites, plan.pairing)) == []
}

test "a circle that either inventory has by itself is always reported" {
  world = World.drifted(each(0..1500), 6)
  sites = world.sites()
  gaps = Assessment.new(sites, Plan.new(sites).pairing).gaps
  unpaired: Holders = world.servers.map(_ => none)
  for part, _ in sites.dependencies {
    if not world.is_in_circle(unpaired, sites.name(part)) { continue }
    expect gaps.any(gap => gap.faults is [:circle(members)] and members.has(part))
  }
}

test "an exchange is only left undone with a caution, on a large site with a service behind" {
  seed = each(0..600)
  world = World.drifted(seed, 5 + seed % 4)
  sites = world.sites()
  plan = Plan.new(sites, max_steps: each(0, 5000, 30_000, 200_000))
  holders = holders_in(sites, plan.pairing)
  expect world.allows(holders)
  if plan.is_best {
    expect world.exchanges(holders) == []
  } else {
    expect max(world.systems.size, world.servers.size) > 6
    expect world.statuses(holders).any(status => status > 0)
  }
}

// Gives each server to any system of its role that has room, however badly that turns out.
pub fn World.any_pairs(self, seed: Int) -> List<(Int, Int)> {
  var rng = random.new(u64(seed) + 2_000_000), pairs = List<(Int, Int)>()
  for at, standby in @servers {
    takers = List.filled_by(@systems.size, taker => taker).filter(taker => {
      @systems[taker].role == standby.role
        and pairs.count(pair => pair.1 == taker) < @systems[taker].max_servers
    })

    if rng.choice(takers) is some(taker) { pairs.push((at, taker)) }
  }

  pairs
}

test "from any pairing that counts, only the model's exchanges are made, and none is left" {
  seed = each(0..4000)
  world = World.drifted(seed, 3 + seed % 4)
  sites = world.sites()
  var pairing = pairing_of(sites, world.any_pairs(seed))
  before = holders_in(sites, pairing)
  if not world.allows(before) { return }

  unpaired = Schedule.new(sites, Pairing.new())
  has_finished = exchanges.make_all(sites, unpaired, edit pairing, each(seed, 10_000_000))
  after = holders_in(sites, pairing)
  expect graph.reachable([before], holders => world.exchanges(holders)).has(after)
  expect not has_finished or world.exchanges(after) == []
}

// A world whose servers are mostly good enough, and are wired to each other at random.
fn World.rewired(seed: Int) -> World {
  var rng = random.new(u64(seed) + 3_000_000), world = World.drifted(seed, 3 + seed % 4).copied()
  for at in world.servers.size..world.servers.size + rng.below(3) {
    world.servers.push(server("s{at}", "r{rng.below(2)}", cpus: 1 + rng.below(2), start_time: 0s))
  }

  count = world.servers.size
  for edit entry in world.servers {
    if rng.below(2) == 0 { entry.depends_on = some_of(edit rng, "s", count, count) }
    if rng.below(6) == 0 { entry.capacity = capacity(1 + rng.below(4), 1) }
  }

  world
}

// The same production site, with a twin of each system for its servers.
fn World.copied(self) -> World {
  servers = @systems.map(original => {
    systems = original.depends_on.filter(name => name.starts_with("p"))
    Server {
      ..server("s{position(original.name)}", "{original.role}", start_time: 1m),
      capacity: original.capacity,
      backup_age: span(0s),
      depends_on: systems.map(name => inventory.Name("s{position(name)}")),
    }
  })

  World { ..self, servers }
}

fn World.is_pointed_to(self, standby: Server) -> Bool {
  @servers.any(other => other.name != standby.name and other.depends_on.has(standby.name))
}

fn World.counts(self, holders: Holders, wanted: System) -> Bool {
  peers = @servers.filter(each => each.role == wanted.role).map(each => each.name)
  @systems
    .filter(
      client => client.depends_on.has(wanted.name) and @time(holders, client.name) is not none
    )
    .flat_map(client => group_of(holders, client.name))
    .any(at => @servers[at].depends_on.any(name => name != "s{at}" and peers.has(name)))
}

fn World.wiring_warnings(self, holders: Holders) -> List<Text> {
  var lines = List<Text>()
  for role in ["r0", "r1"] {
    counted = @systems.filter(each => "{each.role}" == role and @counts(holders, each))
    used = @servers.filter(each => "{each.role}" == role and @is_pointed_to(each))
    unused = @servers.filter(each => {
      holder = holders[position(each.name)] else return false
      counted.any(wanted => wanted.name == holder) and not @is_pointed_to(each)
    })

    for key in ["cpus", "memory"] {
      needed = counted.sum(each => Int(each.capacity.get(key) else 0))
      reached = used.sum(each => Int(each.capacity.get(key) else 0))
      if reached >= needed { continue }
      lines.push(
        "The wiring to {role} reaches {reached} {key}, of the {needed} needed. "
          + "Nothing points to {unused.map(each => each.name).join(", ")}."
      )
    }
  }

  lines
}

test "the warnings about wiring agree with the model, and a site that has one isn't all clear" {
  var only_trouble = 0
  for seed in 0..1500 {
    for world in [
      World.rewired(seed),
      World.rewired(seed).with_reservations(seed),
      World.drifted(seed, 5),
    ] {
      sites = world.sites()
      plan = Plan.new(sites)
      assessment = Assessment.new(sites, plan.pairing)
      holders = holders_in(sites, plan.pairing)
      warnings = world.wiring_warnings(holders)
      is_pointing = world.servers.any(each => each.depends_on.has(production_address))
      first_lines =
        report.full(sites, plan, assessment).cut_text("\n\n").0.lines().map(line => "{line}")
      expect first_lines[if is_pointing { 3 } else { 2 }..] == warnings

      is_otherwise_clear = not is_pointing and world.statuses(holders).all(status => status == 0)
      expect assessment.is_all_clear(sites) == (is_otherwise_clear and warnings.is_empty())
      if is_otherwise_clear and not warnings.is_empty() { only_trouble += 1 }
    }
  }

  expect only_trouble >= 50  // So the worlds do put the rule to the test.
}

test "an exact copy never gets a warning about its wiring, whatever the pairing" {
  seed = each(0..1000)
  world = each(World.drifted(seed, 2 + seed % 7), World.crowded(seed)).copied()
  sites = world.sites()
  for pairing in [Plan.new(sites).pairing, pairing_of(sites, world.any_pairs(seed))] {
    text = report.full(sites, Plan { pairing, is_best: true }, Assessment.new(sites, pairing))
    expect not text.contains("The wiring to")
  }
}

test "the pairing is the best of those that keep every reservation, and has no exchange left" {
  set_time_limit(120s)
  seed = each(0..2500)
  plain = each(World.random(seed, is_tangled: true), World.crowded(seed), World.drifted(seed, 4))
  world = plain.with_reservations(seed)
  sites = world.sites()
  plan = Plan.new(sites)
  holders = holders_in(sites, plan.pairing)
  expect plan.is_best and world.allows(holders)
  expect world.statuses(holders) == world.best_statuses()
  expect world.exchanges(holders) == []
}

test "a search that's cut short keeps every reservation, and is sure if no server is free" {
  seed = each(0..600)
  world = World.drifted(seed, 8).with_reservations(seed)
  sites = world.sites()
  plan = Plan.new(sites, max_steps: each(0, 30_000, 200_000))
  expect world.allows(holders_in(sites, plan.pairing))
  expect plan.is_best or world.servers.any(each => each.stands_in_for is none)
}

test "the lines about wrong wires and orphans agree with the model" {
  set_time_limit(120s)
  var wrong_count = 0
  for seed in 0..5000 {
    world = World.rewired(seed).with_reservations(seed)
    sites = world.sites()
    plan = Plan.new(sites)
    text = report.full(sites, plan, Assessment.new(sites, plan.pairing))
    expected = world.servers.flat_map(each => world.wrong_wires(each))
    found = text.lines().filter(line => line.contains("which stands in for"))
    expect found.map(line => "{line.trim()}").sorted() == expected.sorted()
    expect text.count("   Stands in for ") == world.servers.count(each => world.is_orphan(each))
    wrong_count += expected.size
  }

  expect wrong_count >= 500  // So the worlds do put the rule to the test.
}

test "an exact copy has no orphan or wrong wire, whichever of its twins are reserved" {
  seed = each(0..200)
  var world = each(World.drifted(seed, 4), World.crowded(seed)).copied()
  for at, edit twin in world.servers {
    if each(false, true) { twin.stands_in_for = world.systems[at].name }
  }

  sites = world.sites()
  assessment = Assessment.new(sites, Plan.new(sites).pairing)
  expect assessment.gaps.all(gap => gap.part is not :server(_) or gap.faults is [:circle(_)])
  expect assessment.deficits.is_empty()
}

// What's left of a gap's paragraph in the full report, when some services are past tier `last`.
fn World.narrowed_gap(self, paragraph: Str, last: Int) -> Text? {
  name = paragraph.words().list()[1]
  if @servers.any(each => each.name == name and @is_always_reported(each)) { return paragraph }

  unpaired: Holders = @servers.map(_ => none)
  labels = paragraph.lines()[1].trim().trim_prefix("These wait for each other: ")
  has_own_circle = paragraph.contains("A circle of dependencies")
    and labels.split_text(", ").any(label => @is_in_circle(unpaired, label.cut(' ').0))
  rest = paragraph.lines()
    .filter(line => {
      tier = line.strip_prefix("   Blocks tier ") else return true
      tier.cut(':').0.to_int() is some(number) and number <= last
    })
    .join("\n")

  if has_own_circle or rest.contains("Blocks tier") { rest } else { none }
}

// The report for tiers 1 to `last`, made by editing the full one. Its columns keep their widths.
fn World.narrowed(self, full: Str, last: Int) -> Text {
  left_out = @services.count(each => each.tier > last)
  if left_out == 0 { return full }
  (head, some(tail)) = full.cut_text("\n\nPAIRS\n") else panic("a report has PAIRS")
  (top, gaps) = head.cut_text("\n\nGAPS, WORST FIRST\n")
  (summary, some(services)) = top.cut_text("\n\n") else panic("a report has SERVICES")
  rows = services.lines()[..2 + @services.size - left_out]
  statuses = rows[2..].map(row => "{row.words().list()[2]}")
  counts = ["ready", "late", "blocked"].map(word => "{statuses.count(each => each == word)} {word}")
  verdict = if statuses.all(status => status == "ready") { "could" } else { "could NOT" }

  var text = "The standby site {verdict} cope.\n"
  text.add("Of {statuses.size.with_noun("service", "services")}: {counts.join(", ")}.\n")
  text.add("Left out by --tier {last}: {left_out.with_noun("service", "services")}.\n")
  for line in summary.lines()[2..] { text.add("{line}\n") }
  text.add("\n{rows.join("\n")}")
  if gaps is some(paragraphs) {
    kept = paragraphs.split_text("\n\n").filter_map(paragraph => @narrowed_gap(paragraph, last))
    if not kept.is_empty() { text.add("\n\nGAPS, WORST FIRST\n{kept.join("\n\n")}") }
  }

  "{text}\n\nPAIRS\n{tail}"
}

// Leaves one space between the columns of each table.
fn unaligned(text: Str) -> List<Text> { text.lines().map(line => line.words().list().join(" ")) }

test "under --tier, the report and the exit code are what the model makes of the full report" {
  set_time_limit(120s)
  seed = each(0..1000)
  world = each(
    World.random(seed, is_tangled: true),
    World.drifted(seed, 5).with_reservations(seed),
    World.rewired(seed).with_reservations(seed),
  )
  sites = world.sites()
  plan = Plan { ..Plan.new(sites), is_best: seed % 2 == 0 }
  assessment = Assessment.new(sites, plan.pairing)
  full = report.full(sites, plan, assessment)
  for last in 1..=3 {
    if world.services.all(each => each.tier > last) { continue }
    expected = world.narrowed(full, last)
    expect unaligned(report.full(sites, plan, assessment, Tiers { last })) == unaligned(expected)
    has_trouble =
      ["could NOT", "STILL POINTS", "The wiring to"].any(words => expected.contains(words))
    expect assessment.is_all_clear(sites, Tiers { last }) == not has_trouble
  }
}
