// Compares the whole assessment with a slow, plain model, on small random sites. The model works
// from the names in the inventories, and calls none of the program's rules.
import graph
import ./assessment { Assessment }
import ./exchanges
import ./inventory { Server, Service, System }
import ./pairing { Pairing }
import ./planner { Plan }
import ./report
import ./samples { pairing_of, server, service, sites_of, span, system }
import ./schedule { Schedule }
import ./sites { Sites }
import ./tiers { Tiers }
import ./worlds

pub const production_address = "10.1.0.1"

pub data World { services: List<Service>, systems: List<System>, servers: List<Server> }

// The name of the system that each server is promised to.
pub type Holders = List<Text?>

pub fn World.sites(self) -> Sites { sites_of(@services, @systems, @servers) }

pub fn holders_in(sites: Sites, pairing: Pairing) -> Holders {
  sites.server_ids().map(server => pairing.holders.get(server).map(id => "p{Int(id)}"))
}

pub fn position(name: Str) -> Int {
  name[1..].to_int() else panic("a name is a letter and a number")
}

pub fn group_of(holders: Holders, name: Str) -> List<Int> {
  List.filled_by(holders.size, at => at).filter(at => holders[at] == name)
}

fn is_current(standby: Server, wanted: System) -> Bool {
  if standby.version != "1" and wanted.also_accepts.is_empty() { return false }
  wanted.max_backup_age is none or (standby.backup_age is some(age) and age.length <= 1h)
}

fn World.reserved_for(self, standby: Server) -> Text? {
  name = try standby.stands_in_for
  if @systems.any(each => each.name == name and each.role == standby.role) {
    "{name}"
  } else {
    none
  }
}

fn World.is_orphan(self, standby: Server) -> Bool {
  standby.stands_in_for is not none and @reserved_for(standby) is none
}

fn World.wrong_wires(self, standby: Server) -> List<Text> {
  own = @systems[position(@reserved_for(standby) else return [])]
  used = @servers.filter(each => each.name != standby.name and standby.depends_on.has(each.name))
  used.filter_map(target => {
    other = @systems[position(try @reserved_for(target))]
    if other.name == own.name or own.depends_on.has(other.name) { return none }
    missed = try own.depends_on.first_where(name => {
      @systems.any(each => each.name == name and each.role == other.role and @has_reserved(each))
        and not used.any(each => @reserved_for(each) == "{name}")
    })

    "Points to {target.name}, which stands in for {other.name}, "
      + "but {own.name} depends on {missed}."
  })
}

// Whether a server has a gap, even if nothing needs it.
fn World.is_always_reported(self, standby: Server) -> Bool {
  standby.depends_on.has(production_address)
    or @is_orphan(standby)
    or not @wrong_wires(standby).is_empty()
}

fn World.has_reserved(self, wanted: System) -> Bool {
  @servers.any(each => each.stands_in_for == wanted.name and each.role == wanted.role)
}

fn World.is_broken(self, holders: Holders, name: Str) -> Bool {
  if name.starts_with("v") { return false }
  if name.starts_with("s") {
    standby = @servers[position(name)]
    peers = @systems.filter(each => each.role == standby.role)
    is_old = not peers.is_empty() and not peers.any(peer => is_current(standby, peer))
    return @is_always_reported(standby) or (is_old and holders[position(name)] is none)
  }

  wanted = @systems[position(name)]
  group = group_of(holders, name).map(at => @servers[at])
  group.is_empty()
    or group.size > wanted.max_servers
    or group.any(each => each.role != wanted.role or not is_current(each, wanted))
    or wanted.capacity.any((key, need) => group.sum(each => each.capacity.get(key) else 0) < need)
}

fn World.waits_for(self, holders: Holders, name: Str) -> List<Text> {
  at = position(name)
  if name.starts_with("v") { return @services[at].depends_on.map(each => "{each}") }
  if name.starts_with("p") {
    return @systems[at].depends_on.map(each => "{each}") + group_of(holders, name).map(n => "s{n}")
  }

  var names = List<Text>()
  if holders[at] is some(holder) {
    names = @systems[position(holder)].depends_on.map(each => "{each}")
  }

  for other in @servers[at].depends_on {
    if other == name or other == production_address { continue }
    names.push(other)
    if holders[position(other)] is some(holder) and holders[at] != holder { names.push(holder) }
  }

  names
}

pub fn World.time(self, holders: Holders, name: Str) -> Duration? {
  var known = Map<Text, Duration?>()
  @time_with(holders, name, edit known)
}

// A name has no time while it's being worked out, so a circle that comes back to it has none.
fn World.time_with(
  self,
  holders: Holders,
  name: Str,
  edit known: Map<Text, Duration?>,
) -> Duration? {
  if known.has(name) { return known[name] }
  known[name] = none
  if @is_broken(holders, name) { return none }
  var time = 0s
  for other in @waits_for(holders, name) {
    time = max(time, try @time_with(holders, other, edit known))
  }

  if name.starts_with("v") { time += @services[position(name)].start_time.length }
  if name.starts_with("s") { time += @servers[position(name)].start_time.length }
  known[name] = time
  time
}

fn World.leads_to(self, holders: Holders, name: Str, goal: Str, path: [Text] = []) -> Bool {
  name == goal
    or (not path.has("{name}")
      and @waits_for(holders, name)
        .any(other => @leads_to(holders, other, goal, path + ["{name}"])))
}

test "times, gaps and the services that they block agree with the model" {
  seed = each(0..1500)
  plain = worlds.basic(seed, is_tangled: true)
  world = each(plain, worlds.with_reservations(plain, seed))
  sites = world.sites()
  plan = Plan.new(sites)
  assessment = Assessment.new(sites, plan.pairing)
  holders = holders_in(sites, plan.pairing)
  for part, _ in sites.dependencies {
    name = sites.name(part)
    expect assessment.schedule.ready_after.get(part) == world.time(holders, name)
    is_listed = assessment.gaps.any(gap => gap.part == part and gap.faults is not [:circle(_)])
    is_needed = world.services.any(each => world.leads_to(holders, each.name, name))
    always_matters =
      part is not :server(_) or world.is_always_reported(world.servers[position(name)])
    expect is_listed == (world.is_broken(holders, name) and (is_needed or always_matters))
  }

  for id in sites.services_by_tier() {
    name = sites.services[id].name
    for gap in assessment.gaps {
      expect gap.blocked.has(id) == world.leads_to(holders, name, sites.name(gap.part))
    }

    is_blocked = world.time(holders, name) is none
    expect assessment.gaps.any(gap => gap.blocked.has(id)) == is_blocked
    expect report.explanation(sites, assessment, id).contains("\nGap ") == is_blocked
  }

  pointing = world.servers.count(each => each.depends_on.has(production_address))
  expect report.full(sites, plan, assessment).count("STILL POINTS TO PRODUCTION") == pointing
}

test "the verdict and each service's row in the report agree with the model" {
  seed = each(0..1500)
  plain = worlds.drifted(seed, 3)
  world = each(plain, worlds.with_reservations(plain, seed))
  sites = world.sites()
  plan = Plan.new(sites)
  assessment = Assessment.new(sites, plan.pairing)
  holders = holders_in(sites, plan.pairing)
  sections = report.full(sites, plan, assessment).split_text("\n\n").map(section => "{section}")

  statuses = world.statuses(holders)
  counts = [0, 1, 2].map(status => statuses.count(each => each == status))
  expect sections[0].starts_with("The standby site could cope.") == (counts[0] == statuses.size)
  expect sections[0].contains(": {counts[0]} ready, {counts[1]} late, {counts[2]} blocked.")

  rows = sections[1].lines()[2..].map(row => row.words().list().join(" "))
  expect rows.size == statuses.size
  for at, entry in world.services.sorted_by(each => each.tier) {
    var numbers = List<Text>()
    for index, gap in assessment.gaps {
      if world.leads_to(holders, entry.name, sites.name(gap.part)) { numbers.push("{index + 1}") }
    }

    status = ["ready", "late", "blocked"][statuses[at]]
    time = world.time(holders, entry.name).map(length => "{span(length)}") else "-"
    target = entry.target.map(limit => "{limit}") else "-"
    gaps = if numbers.is_empty() { "-" } else { numbers.join(", ") }
    expect rows[at] == "{entry.tier} {entry.name} {status} {time} {target} {gaps}"
  }
}

// Tries every way to give out the remaining servers, and returns which of `names` start under the
// one that's best for the first name, then for the second, and so on.
fn World.best(self, names: [Text], holders: Holders) -> List<Bool> {
  if holders.size == @servers.size { return names.map(name => @time(holders, name) is not none) }
  var best = @best(names, holders + [none])
  for wanted in @systems {
    if wanted.role != @servers[holders.size].role { continue }
    outcome = @best(names, holders + [some("{wanted.name}")])
    if outcome > best { best = outcome }
  }

  best
}

test "no pairing starts a more critical service than the planner's does" {
  world = worlds.basic(each(0..400), is_tangled: false)
  sites = world.sites()
  ready_after = Assessment.new(sites, Plan.new(sites).pairing).schedule.ready_after
  names = world.services.sorted_by(each => each.tier).map(each => "{each.name}")
  started = ready_after.keys().map(part => "{sites.name(part)}")
  expect names.map(name => started.has(name)) == world.best(names, [])
}

// How much of each of a system's needs these servers meet.
fn World.met(self, wanted: System, group: [Int]) -> List<Int> {
  wanted.capacity.map((key, need) => {
    min(need, group.sum(at => Int(@servers[at].capacity.get(key) else 0)))
  })
}

// Whether a pairing counts. It keeps every reservation, no system goes without while a free server
// of its role is unpaired, and no group has a free member that it doesn't need.
pub fn World.allows(self, holders: Holders) -> Bool {
  for at, standby in @servers {
    if standby.stands_in_for is not none and holders[at] != @reserved_for(standby) { return false }
  }

  for wanted in @systems {
    group = group_of(holders, wanted.name)
    if group.size > wanted.max_servers { return false }
    for at, standby in @servers {
      if standby.stands_in_for is not none { continue }
      if group.is_empty() and standby.role == wanted.role and holders[at] is none { return false }
      if group.size < 2 or not group.has(at) { continue }
      if @met(wanted, group.filter(each => each != at)) == @met(wanted, group) { return false }
    }
  }

  true
}

test "no group is padded, and no system goes without while its role has a spare" {
  world = worlds.crowded(each(0..3000))
  sites = world.sites()
  expect world.allows(holders_in(sites, Plan.new(sites).pairing))
}

// Each service's status, most critical first: 0 if it's ready, 1 if it's late and 2 if it's
// blocked.
pub fn World.statuses(self, holders: Holders) -> List<Int> {
  @services.sorted_by(each => each.tier).map(each => {
    time = @time(holders, each.name) else return 2
    if each.target is some(target) and time > target.length { 1 } else { 0 }
  })
}

pub fn World.best_statuses(self) -> List<Int>? {
  @pairings().map(holders => @statuses(holders)).min()
}

// Tries every way to give out the remaining servers, and returns those that count.
pub fn World.pairings(self, holders: Holders = []) -> List<Holders> {
  if holders.size == @servers.size {
    return if @allows(holders) { [holders] } else { [] }
  }

  next = @servers[holders.size]
  if next.stands_in_for is not none { return @pairings(holders + [@reserved_for(next)]) }

  takers = @systems.filter(wanted => {
    wanted.role == @servers[holders.size].role
      and group_of(holders, wanted.name).size < wanted.max_servers
  })

  choices: Holders = [none] + takers.map(wanted => some("{wanted.name}"))
  choices.flat_map(holder => @pairings(holders + [holder]))
}

test "on a small site no pairing is better than the one reported, and the report is sure of it" {
  seed = each(0..1000)
  world = each(worlds.basic(seed, is_tangled: true), worlds.crowded(seed))
  sites = world.sites()
  plan = Plan.new(sites)
  expect world.allows(holders_in(sites, plan.pairing))
  expect world.statuses(holders_in(sites, plan.pairing)) == world.best_statuses()
  expect not report.full(sites, plan, Assessment.new(sites, plan.pairing)).contains("may exist")
}

test "a search that's cut short gives a pairing that counts, and is sure only of a best one" {
  var world = worlds.crowded(each(0..500))
  world.servers.push(server("s6", "other"))  // So the site isn't small.
  sites = world.sites()
  best = world.best_statuses()
  drafted = world.statuses(holders_in(sites, Plan.new(sites, max_steps: 0).pairing))
  for max_steps in [5000, 30_000, 60_000, 100_000, 200_000, 1_000_000] {
    plan = Plan.new(sites, max_steps)
    holders = holders_in(sites, plan.pairing)
    expect world.allows(holders) and world.statuses(holders) <= drafted
    expect not plan.is_best or world.statuses(holders) == best
    expect plan.is_best or world.statuses(holders).any(status => status > 0)
  }
}

// All that `name` waits for, however indirectly. That includes itself only if it's in a circle.
fn World.all_behind(self, holders: Holders, name: Str) -> Set<Text> {
  graph.reachable(@waits_for(holders, name), other => @waits_for(holders, other))
}

pub fn World.is_in_circle(self, holders: Holders, name: Str) -> Bool {
  @all_behind(holders, name).has(name)
}

pub fn World.count_in_circles(self, holders: Holders) -> Int {
  @systems.count(each => @is_in_circle(holders, each.name))
}

pub fn World.count_with_gaps(self, holders: Holders) -> Int {
  @systems.count(each => @is_broken(holders, each.name))
}

// Whether `after` counts, sets no service back, and leaves no more systems with gaps of their own.
pub fn World.loses_nothing(self, before: Holders, after: Holders) -> Bool {
  (earlier, later) = (@statuses(before), @statuses(after))
  @allows(after)
    and every at in 0..earlier.size { later[at] <= earlier[at] }
    and @count_with_gaps(after) <= @count_with_gaps(before)
}

// Whether `after` has fewer systems in circles, or as many and fewer with gaps of their own.
pub fn World.gains(self, before: Holders, after: Holders) -> Bool {
  (@count_in_circles(after), @count_with_gaps(after))
    < (@count_in_circles(before), @count_with_gaps(before))
}

// The pairings that one exchange of two systems' counterparts should turn this one into.
pub fn World.exchanges(self, holders: Holders) -> List<Holders> {
  var found = List<Holders>()
  for one in @systems.filter(
    each => @is_in_circle(holders, each.name) or @is_broken(holders, each.name)
  ) {
    for other in @systems.filter(each => each.role == one.role) {
      if @has_reserved(one) or @has_reserved(other) { continue }
      var after = copy holders
      for at in group_of(holders, one.name) { after[at] = "{other.name}" }
      for at in group_of(holders, other.name) { after[at] = "{one.name}" }
      if @loses_nothing(holders, after) and @gains(holders, after) { found.push(after) }
    }
  }

  found
}

// The pairings with the same statuses, no more systems in circles, and fewer with their own gaps.
fn World.with_fewer_gaps(self, holders: Holders) -> List<Holders> {
  gaps = @count_with_gaps(holders)
  if gaps == 0 { return [] }
  @pairings().filter(other => {
    @count_with_gaps(other) < gaps
      and @statuses(other) == @statuses(holders)
      and @count_in_circles(other) <= @count_in_circles(holders)
  })
}

test "on a small site, no pairing that's otherwise as good has fewer gaps" {
  set_time_limit(120s)
  seed = each(0..800)
  plain = each(
    worlds.basic(seed, is_tangled: true),
    worlds.crowded(seed),
    worlds.drifted(seed, 3 + seed % 3),
  )
  world = each(plain, worlds.with_reservations(plain, seed))
  sites = world.sites()
  expect world.with_fewer_gaps(holders_in(sites, Plan.new(sites).pairing)) == []
}

test "on an unwired copy that isn't small, no pairing that's otherwise as good has fewer gaps" {
  set_time_limit(120s)
  var world = worlds.unwired(each(0..1000))
  world.servers.extend([server("s5", "other"), server("s6", "other")])  // So the site isn't small.
  sites = world.sites()
  holders = holders_in(sites, Plan.new(sites).pairing)
  expect world.allows(holders) and world.statuses(holders) == world.best_statuses()
  expect world.with_fewer_gaps(holders) == []
}

test "no circle or gap is reported that one exchange would remove or shrink" {
  seed = each(0..1500)
  world = each(worlds.drifted(seed, 2 + seed % 7), worlds.crowded(seed))
  sites = world.sites()
  plan = Plan.new(sites)
  expect plan.is_best and world.allows(holders_in(sites, plan.pairing))
  expect world.exchanges(holders_in(sites, plan.pairing)) == []
}

test "a circle that either inventory has by itself is always reported" {
  world = worlds.drifted(each(0..1500), 6)
  sites = world.sites()
  gaps = Assessment.new(sites, Plan.new(sites).pairing).gaps
  unpaired: Holders = world.servers.map(_ => none)
  for part, _ in sites.dependencies {
    if not world.is_in_circle(unpaired, sites.name(part)) { continue }
    expect gaps.any(gap => gap.faults is [:circle(members)] and members.has(part))
  }
}

test "an exchange is only left undone with a caution, on a large site with a service behind" {
  seed = each(0..600)
  world = worlds.drifted(seed, 5 + seed % 4)
  sites = world.sites()
  plan = Plan.new(sites, max_steps: each(0, 5000, 30_000, 200_000))
  holders = holders_in(sites, plan.pairing)
  expect world.allows(holders)
  if plan.is_best {
    expect world.exchanges(holders) == []
  } else {
    expect max(world.systems.size, world.servers.size) > 6
    expect world.statuses(holders).any(status => status > 0)
  }
}

test "from any pairing that counts, only the model's exchanges are made, and none is left" {
  seed = each(0..4000)
  world = worlds.drifted(seed, 3 + seed % 4)
  sites = world.sites()
  var pairing = pairing_of(sites, worlds.any_pairs(world, seed))
  before = holders_in(sites, pairing)
  if not world.allows(before) { return }

  unpaired = Schedule.new(sites, Pairing.new())
  has_finished = exchanges.make_all(sites, unpaired, edit pairing, each(seed, 10_000_000))
  after = holders_in(sites, pairing)
  expect graph.reachable([before], holders => world.exchanges(holders)).has(after)
  expect not has_finished or world.exchanges(after) == []
}

fn World.is_pointed_to(self, standby: Server) -> Bool {
  @servers.any(other => other.name != standby.name and other.depends_on.has(standby.name))
}

fn World.counts(self, holders: Holders, wanted: System) -> Bool {
  peers = @servers.filter(each => each.role == wanted.role).map(each => each.name)
  @systems
    .filter(
      client => client.depends_on.has(wanted.name) and @time(holders, client.name) is not none
    )
    .flat_map(client => group_of(holders, client.name))
    .any(at => @servers[at].depends_on.any(name => name != "s{at}" and peers.has(name)))
}

fn World.wiring_warnings(self, holders: Holders) -> List<Text> {
  var lines = List<Text>()
  for role in ["r0", "r1"] {
    counted = @systems.filter(each => "{each.role}" == role and @counts(holders, each))
    used = @servers.filter(each => "{each.role}" == role and @is_pointed_to(each))
    unused = @servers.filter(each => {
      holder = holders[position(each.name)] else return false
      counted.any(wanted => wanted.name == holder) and not @is_pointed_to(each)
    })

    for key in ["cpus", "memory"] {
      needed = counted.sum(each => Int(each.capacity.get(key) else 0))
      reached = used.sum(each => Int(each.capacity.get(key) else 0))
      if reached >= needed { continue }
      lines.push(
        "The wiring to {role} reaches {reached} {key}, of the {needed} needed. "
          + "Nothing points to {unused.map(each => each.name).join(", ")}."
      )
    }
  }

  lines
}

test "the warnings about wiring agree with the model, and a site that has one isn't all clear" {
  var only_trouble = 0
  for seed in 0..1500 {
    for world in [
      worlds.rewired(seed),
      worlds.with_reservations(worlds.rewired(seed), seed),
      worlds.drifted(seed, 5),
    ] {
      sites = world.sites()
      plan = Plan.new(sites)
      assessment = Assessment.new(sites, plan.pairing)
      holders = holders_in(sites, plan.pairing)
      warnings = world.wiring_warnings(holders)
      is_pointing = world.servers.any(each => each.depends_on.has(production_address))
      first_lines =
        report.full(sites, plan, assessment).cut_text("\n\n").0.lines().map(line => "{line}")
      expect first_lines[if is_pointing { 3 } else { 2 }..] == warnings

      is_otherwise_clear = not is_pointing and world.statuses(holders).all(status => status == 0)
      expect assessment.is_all_clear(sites) == (is_otherwise_clear and warnings.is_empty())
      if is_otherwise_clear and not warnings.is_empty() { only_trouble += 1 }
    }
  }

  expect only_trouble >= 50  // So the worlds do put the rule to the test.
}

test "an exact copy never gets a warning about its wiring, whatever the pairing" {
  seed = each(0..1000)
  world = worlds.copied(each(worlds.drifted(seed, 2 + seed % 7), worlds.crowded(seed)))
  sites = world.sites()
  for pairing in [Plan.new(sites).pairing, pairing_of(sites, worlds.any_pairs(world, seed))] {
    text = report.full(sites, Plan { pairing, is_best: true }, Assessment.new(sites, pairing))
    expect not text.contains("The wiring to")
  }
}

test "the pairing is the best of those that keep every reservation, and has no exchange left" {
  set_time_limit(120s)
  seed = each(0..2500)
  plain = each(worlds.basic(seed, is_tangled: true), worlds.crowded(seed), worlds.drifted(seed, 4))
  world = worlds.with_reservations(plain, seed)
  sites = world.sites()
  plan = Plan.new(sites)
  holders = holders_in(sites, plan.pairing)
  expect plan.is_best and world.allows(holders)
  expect world.statuses(holders) == world.best_statuses()
  expect world.exchanges(holders) == []
}

test "a search that's cut short keeps every reservation, and is sure if no server is free" {
  seed = each(0..600)
  world = worlds.with_reservations(worlds.drifted(seed, 8), seed)
  sites = world.sites()
  plan = Plan.new(sites, max_steps: each(0, 30_000, 200_000))
  expect world.allows(holders_in(sites, plan.pairing))
  expect plan.is_best or world.servers.any(each => each.stands_in_for is none)
}

test "the lines about wrong wires and orphans agree with the model" {
  set_time_limit(120s)
  var wrong_count = 0
  for seed in 0..5000 {
    world = worlds.with_reservations(worlds.rewired(seed), seed)
    sites = world.sites()
    plan = Plan.new(sites)
    text = report.full(sites, plan, Assessment.new(sites, plan.pairing))
    expected = world.servers.flat_map(each => world.wrong_wires(each))
    found = text.lines().filter(line => line.contains("which stands in for"))
    expect found.map(line => "{line.trim()}").sorted() == expected.sorted()
    expect text.count("   Stands in for ") == world.servers.count(each => world.is_orphan(each))
    wrong_count += expected.size
  }

  expect wrong_count >= 500  // So the worlds do put the rule to the test.
}

test "an exact copy has no orphan or wrong wire, whichever of its twins are reserved" {
  seed = each(0..200)
  var world = worlds.copied(each(worlds.drifted(seed, 4), worlds.crowded(seed)))
  for at, edit twin in world.servers {
    if each(false, true) { twin.stands_in_for = world.systems[at].name }
  }

  sites = world.sites()
  assessment = Assessment.new(sites, Plan.new(sites).pairing)
  expect assessment.gaps.all(gap => gap.part is not :server(_) or gap.faults is [:circle(_)])
  expect assessment.deficits.is_empty()
}

// What's left of a gap's paragraph in the full report, when some services are past tier `last`.
fn World.narrowed_gap(self, paragraph: Str, last: Int) -> Text? {
  name = paragraph.words().list()[1]
  if @servers.any(each => each.name == name and @is_always_reported(each)) { return paragraph }

  unpaired: Holders = @servers.map(_ => none)
  labels = paragraph.lines()[1].trim().trim_prefix("These wait for each other: ")
  has_own_circle = paragraph.contains("A circle of dependencies")
    and labels.split_text(", ").any(label => @is_in_circle(unpaired, label.cut(' ').0))
  rest = paragraph.lines()
    .filter(line => {
      tier = line.strip_prefix("   Blocks tier ") else return true
      tier.cut(':').0.to_int() is some(number) and number <= last
    })
    .join("\n")

  if has_own_circle or rest.contains("Blocks tier") { rest } else { none }
}

// The report for tiers 1 to `last`, made by editing the full one. Its columns keep their widths.
fn World.narrowed(self, full: Str, last: Int) -> Text {
  left_out = @services.count(each => each.tier > last)
  if left_out == 0 { return full }
  (head, some(tail)) = full.cut_text("\n\nPAIRS\n") else panic("a report has PAIRS")
  (top, gaps) = head.cut_text("\n\nGAPS, WORST FIRST\n")
  (summary, some(services)) = top.cut_text("\n\n") else panic("a report has SERVICES")
  rows = services.lines()[..2 + @services.size - left_out]
  statuses = rows[2..].map(row => "{row.words().list()[2]}")
  counts = ["ready", "late", "blocked"].map(word => "{statuses.count(each => each == word)} {word}")
  verdict = if statuses.all(status => status == "ready") { "could" } else { "could NOT" }

  var text = "The standby site {verdict} cope.\n"
  text.add("Of {statuses.size.with_noun("service", "services")}: {counts.join(", ")}.\n")
  text.add("Left out by --tier {last}: {left_out.with_noun("service", "services")}.\n")
  for line in summary.lines()[2..] { text.add("{line}\n") }
  text.add("\n{rows.join("\n")}")
  if gaps is some(paragraphs) {
    kept = paragraphs.split_text("\n\n").filter_map(paragraph => @narrowed_gap(paragraph, last))
    if not kept.is_empty() { text.add("\n\nGAPS, WORST FIRST\n{kept.join("\n\n")}") }
  }

  "{text}\n\nPAIRS\n{tail}"
}

// Leaves one space between the columns of each table.
fn unaligned(text: Str) -> List<Text> { text.lines().map(line => line.words().list().join(" ")) }

test "under --tier, the report and the exit code are what the model makes of the full report" {
  set_time_limit(120s)
  seed = each(0..1000)
  world = each(
    worlds.basic(seed, is_tangled: true),
    worlds.with_reservations(worlds.drifted(seed, 5), seed),
    worlds.with_reservations(worlds.rewired(seed), seed),
  )
  sites = world.sites()
  plan = Plan { ..Plan.new(sites), is_best: seed % 2 == 0 }
  assessment = Assessment.new(sites, plan.pairing)
  full = report.full(sites, plan, assessment)
  for last in 1..=3 {
    if world.services.all(each => each.tier > last) { continue }
    expected = world.narrowed(full, last)
    expect unaligned(report.full(sites, plan, assessment, Tiers { last })) == unaligned(expected)
    has_trouble =
      ["could NOT", "STILL POINTS", "The wiring to"].any(words => expected.contains(words))
    expect assessment.is_all_clear(sites, Tiers { last }) == not has_trouble
  }
}
