// A slow, plain model of the whole assessment, which each feature's tests compare the program with.
// It works from the names in the inventories, and calls none of the program's rules. Keep it so,
// however alike the two look, or one slip could change both.
import graph
import ./inventory { Server, Service, System }
import ./pairing { Pairing }
import ./samples { sites_of }
import ./sites { Sites }

pub const production_address = "10.1.0.1"

// Services are named v0, v1 and so on, systems p0, p1, and servers s0, s1, each by its position.
pub data World { services: List<Service>, systems: List<System>, servers: List<Server> }

// The name of the system that each server is promised to.
pub type Holders = List<Text?>

pub fn World.sites(self) -> Sites { sites_of(@services, @systems, @servers) }

pub fn holders_in(sites: Sites, pairing: Pairing) -> Holders {
  sites.server_ids().map(server => pairing.holders.get(server).map(id => "p{Int(id)}"))
}

pub fn position(name: Str) -> Int {
  name[1..].to_int() else panic("a name is a letter and a number")
}

pub fn group_of(holders: Holders, name: Str) -> List<Int> {
  List.filled_by(holders.size, at => at).filter(at => holders[at] == name)
}

// ---- Reservations and wires ----

fn World.reserved_for(self, standby: Server) -> Text? {
  name = try standby.stands_in_for
  if @systems.any(each => each.name == name and each.role == standby.role) {
    "{name}"
  } else {
    none
  }
}

fn World.has_reserved(self, wanted: System) -> Bool {
  @servers.any(each => each.stands_in_for == wanted.name and each.role == wanted.role)
}

pub fn World.is_orphan(self, standby: Server) -> Bool {
  standby.stands_in_for is not none and @reserved_for(standby) is none
}

pub fn World.wrong_wires(self, standby: Server) -> List<Text> {
  own = @systems[position(@reserved_for(standby) else return [])]
  used = @servers.filter(each => each.name != standby.name and standby.depends_on.has(each.name))
  used.filter_map(target => {
    other = @systems[position(try @reserved_for(target))]
    if other.name == own.name or own.depends_on.has(other.name) { return none }
    missed = try own.depends_on.first_where(name => {
      @systems.any(each => each.name == name and each.role == other.role and @has_reserved(each))
        and not used.any(each => @reserved_for(each) == "{name}")
    })

    "Points to {target.name}, which stands in for {other.name}, "
      + "but {own.name} depends on {missed}."
  })
}

// ---- What can start, and when ----

fn is_current(standby: Server, wanted: System) -> Bool {
  if standby.version != "1" and wanted.also_accepts.is_empty() { return false }
  wanted.max_backup_age is none or (standby.backup_age is some(age) and age.length <= 1h)
}

// Whether a server has a gap, even if nothing needs it.
pub fn World.is_always_reported(self, standby: Server) -> Bool {
  standby.depends_on.has(production_address)
    or @is_orphan(standby)
    or not @wrong_wires(standby).is_empty()
}

pub fn World.is_broken(self, holders: Holders, name: Str) -> Bool {
  if name.starts_with("v") { return false }
  if name.starts_with("s") {
    standby = @servers[position(name)]
    peers = @systems.filter(each => each.role == standby.role)
    is_old = not peers.is_empty() and not peers.any(peer => is_current(standby, peer))
    return @is_always_reported(standby) or (is_old and holders[position(name)] is none)
  }

  wanted = @systems[position(name)]
  group = group_of(holders, name).map(at => @servers[at])
  group.is_empty()
    or group.size > wanted.max_servers
    or group.any(each => each.role != wanted.role or not is_current(each, wanted))
    or wanted.capacity.any((key, need) => group.sum(each => each.capacity.get(key) else 0) < need)
}

fn World.waits_for(self, holders: Holders, name: Str) -> List<Text> {
  at = position(name)
  if name.starts_with("v") { return @services[at].depends_on.map(each => "{each}") }
  if name.starts_with("p") {
    return @systems[at].depends_on.map(each => "{each}") + group_of(holders, name).map(n => "s{n}")
  }

  var names = List<Text>()
  if holders[at] is some(holder) {
    names = @systems[position(holder)].depends_on.map(each => "{each}")
  }

  for other in @servers[at].depends_on {
    if other == name or other == production_address { continue }
    names.push(other)
    if holders[position(other)] is some(holder) and holders[at] != holder { names.push(holder) }
  }

  names
}

pub fn World.time(self, holders: Holders, name: Str) -> Duration? {
  var known = Map<Text, Duration?>()
  @time_with(holders, name, edit known)
}

// A name has no time while it's being worked out, so a circle that comes back to it has none.
fn World.time_with(
  self,
  holders: Holders,
  name: Str,
  edit known: Map<Text, Duration?>,
) -> Duration? {
  if known.has(name) { return known[name] }
  known[name] = none
  if @is_broken(holders, name) { return none }
  var time = 0s
  for other in @waits_for(holders, name) {
    time = max(time, try @time_with(holders, other, edit known))
  }

  if name.starts_with("v") { time += @services[position(name)].start_time.length }
  if name.starts_with("s") { time += @servers[position(name)].start_time.length }
  known[name] = time
  time
}

// Each service's status, most critical first: 0 if it's ready, 1 if it's late and 2 if it's
// blocked.
pub fn World.statuses(self, holders: Holders) -> List<Int> {
  @services.sorted_by(each => each.tier).map(each => {
    time = @time(holders, each.name) else return 2
    if each.target is some(target) and time > target.length { 1 } else { 0 }
  })
}

pub fn World.leads_to(self, holders: Holders, name: Str, goal: Str, path: [Text] = []) -> Bool {
  name == goal
    or (not path.has("{name}")
      and @waits_for(holders, name)
        .any(other => @leads_to(holders, other, goal, path + ["{name}"])))
}

// All that `name` waits for, however indirectly. That includes itself only if it's in a circle.
fn World.all_behind(self, holders: Holders, name: Str) -> Set<Text> {
  graph.reachable(@waits_for(holders, name), other => @waits_for(holders, other))
}

pub fn World.is_in_circle(self, holders: Holders, name: Str) -> Bool {
  @all_behind(holders, name).has(name)
}

// ---- Which pairings count, and which are best ----

// How much of each of a system's needs these servers meet.
fn World.met(self, wanted: System, group: [Int]) -> List<Int> {
  wanted.capacity.map((key, need) => {
    min(need, group.sum(at => Int(@servers[at].capacity.get(key) else 0)))
  })
}

// Whether a pairing counts. It keeps every reservation, no system goes without while a free server
// of its role is unpaired, and no group has a free member that it doesn't need.
pub fn World.allows(self, holders: Holders) -> Bool {
  for at, standby in @servers {
    if standby.stands_in_for is not none and holders[at] != @reserved_for(standby) { return false }
  }

  for wanted in @systems {
    group = group_of(holders, wanted.name)
    if group.size > wanted.max_servers { return false }
    for at, standby in @servers {
      if standby.stands_in_for is not none { continue }
      if group.is_empty() and standby.role == wanted.role and holders[at] is none { return false }
      if group.size < 2 or not group.has(at) { continue }
      if @met(wanted, group.filter(each => each != at)) == @met(wanted, group) { return false }
    }
  }

  true
}

// Tries every way to give out the remaining servers, and returns those that count.
pub fn World.pairings(self, holders: Holders = []) -> List<Holders> {
  if holders.size == @servers.size {
    return if @allows(holders) { [holders] } else { [] }
  }

  next = @servers[holders.size]
  if next.stands_in_for is not none { return @pairings(holders + [@reserved_for(next)]) }

  takers = @systems.filter(wanted => {
    wanted.role == @servers[holders.size].role
      and group_of(holders, wanted.name).size < wanted.max_servers
  })

  choices: Holders = [none] + takers.map(wanted => some("{wanted.name}"))
  choices.flat_map(holder => @pairings(holders + [holder]))
}

pub fn World.best_statuses(self) -> List<Int>? {
  @pairings().map(holders => @statuses(holders)).min()
}

// Tries every way to give out the remaining servers, and returns which of `names` start under the
// one that's best for the first name, then for the second, and so on.
pub fn World.best(self, names: [Text], holders: Holders) -> List<Bool> {
  if holders.size == @servers.size { return names.map(name => @time(holders, name) is not none) }
  var best = @best(names, holders + [none])
  for wanted in @systems {
    if wanted.role != @servers[holders.size].role { continue }
    outcome = @best(names, holders + [some("{wanted.name}")])
    if outcome > best { best = outcome }
  }

  best
}

// ---- Circles, gaps and exchanges ----

pub fn World.count_in_circles(self, holders: Holders) -> Int {
  @systems.count(each => @is_in_circle(holders, each.name))
}

pub fn World.count_with_gaps(self, holders: Holders) -> Int {
  @systems.count(each => @is_broken(holders, each.name))
}

// Whether `after` counts, sets no service back, and leaves no more systems with gaps of their own.
pub fn World.loses_nothing(self, before: Holders, after: Holders) -> Bool {
  (earlier, later) = (@statuses(before), @statuses(after))
  @allows(after)
    and every at in 0..earlier.size { later[at] <= earlier[at] }
    and @count_with_gaps(after) <= @count_with_gaps(before)
}

// Whether `after` has fewer systems in circles, or as many and fewer with gaps of their own.
pub fn World.gains(self, before: Holders, after: Holders) -> Bool {
  (@count_in_circles(after), @count_with_gaps(after))
    < (@count_in_circles(before), @count_with_gaps(before))
}

// The pairings that one exchange of two systems' counterparts should turn this one into.
pub fn World.exchanges(self, holders: Holders) -> List<Holders> {
  var found = List<Holders>()
  for one in @systems.filter(
    each => @is_in_circle(holders, each.name) or @is_broken(holders, each.name)
  ) {
    for other in @systems.filter(each => each.role == one.role) {
      if @has_reserved(one) or @has_reserved(other) { continue }
      var after = copy holders
      for at in group_of(holders, one.name) { after[at] = "{other.name}" }
      for at in group_of(holders, other.name) { after[at] = "{one.name}" }
      if @loses_nothing(holders, after) and @gains(holders, after) { found.push(after) }
    }
  }

  found
}

// The pairings with the same statuses, no more systems in circles, and fewer with their own gaps.
pub fn World.with_fewer_gaps(self, holders: Holders) -> List<Holders> {
  gaps = @count_with_gaps(holders)
  if gaps == 0 { return [] }
  @pairings().filter(other => {
    @count_with_gaps(other) < gaps
      and @statuses(other) == @statuses(holders)
      and @count_in_circles(other) <= @count_in_circles(holders)
  })
}

// ---- The wiring's totals ----

fn World.is_pointed_to(self, standby: Server) -> Bool {
  @servers.any(other => other.name != standby.name and other.depends_on.has(standby.name))
}

fn World.counts(self, holders: Holders, wanted: System) -> Bool {
  peers = @servers.filter(each => each.role == wanted.role).map(each => each.name)
  @systems
    .filter(
      client => client.depends_on.has(wanted.name) and @time(holders, client.name) is not none
    )
    .flat_map(client => group_of(holders, client.name))
    .any(at => @servers[at].depends_on.any(name => name != "s{at}" and peers.has(name)))
}

pub fn World.wiring_warnings(self, holders: Holders) -> List<Text> {
  var lines = List<Text>()
  for role in ["r0", "r1"] {
    counted = @systems.filter(each => "{each.role}" == role and @counts(holders, each))
    used = @servers.filter(each => "{each.role}" == role and @is_pointed_to(each))
    unused = @servers.filter(each => {
      holder = holders[position(each.name)] else return false
      counted.any(wanted => wanted.name == holder) and not @is_pointed_to(each)
    })

    for key in ["cpus", "memory"] {
      needed = counted.sum(each => Int(each.capacity.get(key) else 0))
      reached = used.sum(each => Int(each.capacity.get(key) else 0))
      if reached >= needed { continue }
      lines.push(
        "The wiring to {role} reaches {reached} {key}, of the {needed} needed. "
          + "Nothing points to {unused.map(each => each.name).join(", ")}."
      )
    }
  }

  lines
}

// ---- The report under --tier ----

// What's left of a gap's paragraph in the full report, when some services are past tier `last`.
fn World.narrowed_gap(self, paragraph: Str, last: Int) -> Text? {
  name = paragraph.words().list()[1]
  if @servers.any(each => each.name == name and @is_always_reported(each)) { return paragraph }

  unpaired: Holders = @servers.map(_ => none)
  labels = paragraph.lines()[1].trim().trim_prefix("These wait for each other: ")
  has_own_circle = paragraph.contains("A circle of dependencies")
    and labels.split_text(", ").any(label => @is_in_circle(unpaired, label.cut(' ').0))
  rest = paragraph.lines()
    .filter(line => {
      tier = line.strip_prefix("   Blocks tier ") else return true
      tier.cut(':').0.to_int() is some(number) and number <= last
    })
    .join("\n")

  if has_own_circle or rest.contains("Blocks tier") { rest } else { none }
}

// The report for tiers 1 to `last`, made by editing the full one. Its columns keep their widths.
pub fn World.narrowed(self, full: Str, last: Int) -> Text {
  left_out = @services.count(each => each.tier > last)
  if left_out == 0 { return full }
  (head, some(tail)) = full.cut_text("\n\nPAIRS\n") else panic("a report has PAIRS")
  (top, gaps) = head.cut_text("\n\nGAPS, WORST FIRST\n")
  (summary, some(services)) = top.cut_text("\n\n") else panic("a report has SERVICES")
  rows = services.lines()[..2 + @services.size - left_out]
  statuses = rows[2..].map(row => "{row.words().list()[2]}")
  counts = ["ready", "late", "blocked"].map(word => "{statuses.count(each => each == word)} {word}")
  verdict = if statuses.all(status => status == "ready") { "could" } else { "could NOT" }

  var text = "The standby site {verdict} cope.\n"
  text.add("Of {statuses.size.with_noun("service", "services")}: {counts.join(", ")}.\n")
  text.add("Left out by --tier {last}: {left_out.with_noun("service", "services")}.\n")
  for line in summary.lines()[2..] { text.add("{line}\n") }
  text.add("\n{rows.join("\n")}")
  if gaps is some(paragraphs) {
    kept = paragraphs.split_text("\n\n").filter_map(paragraph => @narrowed_gap(paragraph, last))
    if not kept.is_empty() { text.add("\n\nGAPS, WORST FIRST\n{kept.join("\n\n")}") }
  }

  "{text}\n\nPAIRS\n{tail}"
}
