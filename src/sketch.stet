// A pairing that's partly decided, with what's asked of it and what follows from that.
//
// A sketch only makes groups that are good enough. Nothing that's up can rely on any other group,
// so those are left with just their reserved servers, for leftovers.stet to fill in afterwards.
import graph
import ./amounts { Amounts }
import ./effort { Effort }
import ./outline { Outline, Wait, no_time }

part narrowing

// A spare is a server that stays unpaired, so that others can depend on it freely. An orphan stays
// undecided, since it's no system's option and can't start.
pub type Holder = undecided | spare | system(Int)

// A system that has to have a group, and be up by the deadline unless that's `no_time`.
pub data Demand { system: Int, deadline: Int }

// `times` has the soonest that something could be up, and `deadlines` the latest that it may be.
// Both list the servers and then the systems.
pub type Sketch {
  pub readonly holders: List<Holder>,
  pub readonly groups: List<List<Int>>,
  // The servers that each system may still add. A complete group has none.
  pub readonly options: List<List<Int>>,
  is_demanded: List<Bool>,
  may_be_spare: List<Bool>,
  // How many free servers each role has left over, once each system has a group or one server.
  leftovers: List<Int>,
  pub readonly lacking: List<Amounts>,
  pub readonly times: List<Int>,
  pub readonly deadlines: List<Int>,
  // Every server and system, after those that it waits for, except within a circle.
  pub readonly order: List<u32> = [],
}

pub fn Sketch.new(outline: Outline) -> Sketch {
  var leftovers = List.filled(outline.role_count, 0)
  for server in outline.servers {
    if server.is_free { leftovers[server.role] += 1 }
  }

  var holders = outline.servers.map(_ => Holder.undecided)
  for at, system in outline.systems {
    if system.reserved.is_empty() { leftovers[system.role] -= 1 }
    for server in system.reserved { holders[server] = :system(at) }
  }

  Sketch {
    holders,
    groups: outline.systems.map(system => system.reserved),
    options: outline.systems.map(system => system.options),
    is_demanded: outline.systems.map(_ => false),
    may_be_spare: outline.servers.map(_ => true),
    leftovers,
    lacking: outline.systems.map(system => system.vacancy.needs),
    times: outline.servers.map(server => server.soonest)
      + outline.systems.map(system => if system.waits is none { no_time } else { 0 }),
    deadlines: List.filled(outline.servers.size + outline.systems.size, no_time),
  }
}

// A system's place in `times` and `deadlines`.
pub fn Sketch.node(self, system: Int) -> Int { @holders.size + system }

pub fn Sketch.cost_of_copy(self) -> Int { 30 * @times.size + @option_count() }

pub fn Sketch.demand(edit self, demand: Demand) {
  @is_demanded[demand.system] = true
  node = @node(demand.system)
  @deadlines[node] = min(@deadlines[node], demand.deadline)
}

pub fn Sketch.has_to_start(self, node: Int) -> Bool { @deadlines[node] < no_time }

pub fn Sketch.is_late(self, node: Int) -> Bool { @times[node] > @deadlines[node] }

pub fn Sketch.is_complete(self, system: Int) -> Bool {
  not @groups[system].is_empty() and @lacking[system].all(amount => amount == 0)
}

// Whether a system has to have a complete group, and hasn't yet.
pub fn Sketch.is_wanting(self, system: Int) -> Bool {
  (@is_demanded[system] or @has_to_start(@node(system))) and not @is_complete(system)
}

// No server may stay unpaired while a system of its role has none.
pub fn Sketch.can_spare(self, outline: Outline, server: Int) -> Bool {
  @may_be_spare[server] and @leftovers[outline.servers[server].role] > 0
}

pub fn Sketch.decide(edit self, outline: Outline, server: Int, holder: Holder) {
  require @holders[server] == :undecided and holder != :undecided

  @holders[server] = holder
  role = outline.servers[server].role
  :system(system) = holder else {
    @leftovers[role] -= 1
    return
  }

  if not @groups[system].is_empty() { @leftovers[role] -= 1 }
  @groups[system].push(server)
  @is_demanded[system] = true
  amounts.take_off(edit @lacking[system], outline.servers[server].size)
  if @is_complete(system) or @groups[system].size == outline.systems[system].max_servers {
    @options[system].clear()
  }
}

pub fn Sketch.forbid(edit self, server: Int, holder: Holder) {
  if holder is :system(system) {
    @options[system].retain(option => option != server)
  } else {
    @may_be_spare[server] = false
  }
}

// Forbids each pair of a system and a server that `is_allowed` refuses.
pub fn Sketch.restrict(edit self, is_allowed: fn(Int, Int) -> Bool) {
  for system, edit options in @options { options.retain(server => is_allowed(system, server)) }
}

// Passes the deadlines down to what's waited for, and the times up to what waits.
pub fn Sketch.retime(edit self, outline: Outline, edit effort: Effort) {
  var lags = List<Int>()
  waits = graph.Graph.filled_by(@times.size, (edit edges, node) => {
    @each_wait(outline, node, (needed, lag) => {
      edges.add(needed)
      lags.push(lag)
    })
  })

  effort.spend(30 * @times.size + 10 * lags.size + 2 * @option_count())
  order = waits.postorder(List.filled_by(@times.size, node => node))
  for node in reverse order {
    if not @has_to_start(node) { continue }
    for at, needed in waits.successors(node) {
      latest = @deadlines[node] - lags[waits.first_edge(node) + at]
      @deadlines[needed] = min(@deadlines[needed], latest)
    }
  }

  // What waits for something later in the order is in a circle.
  var is_timed = List.filled(@times.size, false)
  for node in order {
    var time = max(@times[node], @soonest_option(node))
    for at, needed in waits.successors(node) {
      lag = lags[waits.first_edge(node) + at]
      time = max(time, if is_timed[needed] { after(@times[needed], lag) } else { no_time })
    }

    @times[node] = time
    is_timed[node] = true
  }

  @order = order
}

fn after(time: Int, lag: Int) -> Int {
  if time == no_time { no_time } else { time + lag }
}

// When a system that's short could have one more server up.
fn Sketch.soonest_option(self, node: Int) -> Int {
  system = node - @holders.size
  if system < 0 or @is_complete(system) { return 0 }
  var soonest = no_time
  for server in @options[system] { soonest = min(soonest, @times[server]) }
  soonest
}

// All that a server or a system is sure to wait for, however the rest is decided. Once all is
// decided, these are the schedule's rules.
fn Sketch.each_wait(self, outline: Outline, node: Int, visit: fn(Int, Int)) {
  if node >= @holders.size {
    system = node - @holders.size
    for server in @groups[system] { visit(server, 0) }
    quickest = @options[system].min_by(server => outline.servers[server].takes)
    takes = quickest.map(server => outline.servers[server].takes) else 0
    for wait in waits_of(outline, system) { visit(@node(wait.system), wait.lag + takes) }
    return
  }

  server = outline.servers[node]
  if @holders[node] is :system(system) {
    for wait in waits_of(outline, system) { visit(@node(wait.system), wait.lag + server.takes) }
  }

  for other in server.depends_on {
    visit(other, server.takes)
    :system(system) = @holders[other] else continue
    may_join = @holders[node] == :undecided and @options[system].has(node)
    if @holders[node] != :system(system) and not may_join { visit(@node(system), server.takes) }
  }
}

pub fn waits_of(outline: Outline, system: Int) -> [Wait] { outline.systems[system].waits else [] }

// Whether what's decided already breaks a deadline or a rule, going by the last `retime`.
pub fn Sketch.is_hopeless(self, outline: Outline) -> Bool {
  if any node in 0..@times.size { @is_late(node) } { return true }
  for server, holder in @holders {
    if holder == :spare and @leftovers[outline.servers[server].role] < 0 { return true }
  }

  for system, group in @groups {
    if @is_wanting(system) and @options[system].is_empty() { return true }
    if group.size > 1 and needed_members(outline, system, group).size < group.size { return true }
  }

  false
}

pub fn needed_members(outline: Outline, system: Int, group: [Int]) -> List<Int> {
  sizes = group.map(server => outline.servers[server].size)
  wanted = outline.systems[system]
  amounts.needed_members(wanted.needs, sizes, wanted.reserved.size).map(at => group[at])
}

// Adds nothing more to any group, and tells whether every demand is met. The servers that have to
// start and that no system has become spares, if they can.
pub fn Sketch.close(edit self, outline: Outline, edit effort: Effort) -> Bool {
  for edit options in @options { options.clear() }
  @retime(outline, edit effort)
  var has_lost_one = false
  for server in 0..@holders.size {
    if not @is_unsettled(server) { continue }
    if @can_spare(outline, server) {
      @decide(outline, server, :spare)
    } else {
      @times[server] = no_time
      has_lost_one = true
    }
  }

  if has_lost_one { @retime(outline, edit effort) }
  not @is_hopeless(outline)
}

// Whether a server has to start, and it's still open who has it.
pub fn Sketch.is_unsettled(self, server: Int) -> Bool {
  @holders[server] == :undecided and @has_to_start(server)
}
