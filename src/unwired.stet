// Saves gaps on a site where no system or server depends on another. There a server's time doesn't
// depend on the pairing, so each role can be matched afresh, however many systems have to move.
import ./deadlines
import ./draft { Draft }
import ./effort { Effort, Exhausted }
import ./faults
import ./leftovers
import ./outline { Outline, good_groups, no_time }
import ./pairing { Pairing }
import ./pool { Pool, Request }
import ./schedule { Schedule }
import ./sites { Sites }
import ./sketch { Holder }

// The most steps that go on one search for a group.
const group_steps = 300_000

pub fn is_unwired(sites: Sites) -> Bool {
  sites.dependencies.all((part, needed) => part is :service(_) or needed.is_empty())
}

// Returns the pairing as it is, unless matching afresh saves a gap. If the steps run out, the gaps
// that are left are for the exchanges to save.
pub fn rematched(sites: Sites, draft: Draft, pairing: Pairing, max_steps: Int) -> Pairing {
  gaps = faults.count_short(sites, pairing)
  if gaps == 0 { return pairing }

  var effort = Effort.new(max_steps)
  outline = draft.outline(sites, edit effort) catch Exhausted(_) { return pairing }
  due = deadlines.of_systems(sites, Schedule.new(sites, pairing), kept: sites.reserved)
  groups = good_groups(sites, pairing)
  seekers = draft.by_urgency.map(id => {
    Seeker { system: Int(id), deadline: due[Int(id)], group_size: groups[Int(id)].size }
  })

  var holders = sites.servers.map(_ => Holder.undecided)
  for server, system in pairing.holders { holders[Int(server)] = :system(Int(system)) }
  match_roles(outline, seekers, edit holders, effort.left)
  found = leftovers.filled_in(sites, holders, draft.by_urgency)
  if faults.count_short(sites, found) < gaps { found } else { pairing }
}

// A system, when it has to be up, and how many servers it has now. That's 0 if they fall short.
type Seeker { system: Int, deadline: Int, group_size: Int }

fn Seeker.has_to_start(self) -> Bool { @deadline < no_time }

// Gives out the free servers again in each role where that saves a gap and keeps every deadline.
// The roles share the steps by their sizes.
fn match_roles(outline: Outline, seekers: [Seeker], edit holders: List<Holder>, max_steps: Int) {
  free_by_role = List
    .filled_by(holders.size, server => server)
    .filter(server => outline.servers[server].is_free)
    .group_by(server => outline.servers[server].role)

  // What has to start goes first, and then what can stay as it is.
  by_role = seekers
    .filter(seeker => not outline.systems[seeker.system].options.is_empty())
    .sorted_by(seeker => (not seeker.has_to_start(), seeker.group_size != 1))
    .group_by(seeker => outline.systems[seeker.system].role)
  for role, in_role in by_role {
    free = free_by_role[role]
    pool = Pool.new(free.map(server => outline.servers[server].size))
    var matcher = Matcher {
      bids: in_role.map(seeker => Bid.new(outline, seeker, free, holders)),
      goal: in_role.count(seeker => seeker.group_size > 0) + 1,
      effort: Effort.new(max_steps / seekers.size * in_role.size),
    }

    matcher.complete(Matching { pool }) catch Exhausted(_) {}
    best = matcher.best else continue
    for at, server in free { holders[server] = best.holder(at) }
  }
}

// A seeker's request for its role's free servers. It prefers those that it has now.
type Bid { seeker: Seeker, request: Request }

fn Bid.new(outline: Outline, seeker: Seeker, free: [Int], holders: [Holder]) -> Bid {
  wanted = outline.systems[seeker.system]
  options = wanted.options
    .filter(server => outline.servers[server].soonest <= seeker.deadline)
    .sorted_by(server => holders[server] != :system(seeker.system))
    .map(server => free.partition_point(each => each < server))
  Bid { seeker, request: wanted.vacancy.request(options) }
}

// The pool's requests are numbered as in `systems`. Between them they may have `places` servers.
type Matching { pool: Pool, systems: List<Int> = [], places: Int = 0, next_bid: Int = 0 }

fn Matching.holder(self, server: Int) -> Holder {
  :system(@systems[@pool.holders[server] else return :undecided])
}

// A matching has to meet `goal` bids to be the best so far.
type Matcher { bids: List<Bid>, goal: Int, best: Matching? = none, effort: Effort }

// Tries the next bid with one server, with none, and then with larger and larger groups. So its
// first matching is the largest that has no group, and only the search for groups can take long.
fn Matcher.complete(edit self, matching: Matching) {
  most_to_add = min(@bids.size - matching.next_bid, matching.pool.holders.size - matching.places)
  if matching.systems.size + most_to_add < @goal { return }
  if matching.next_bid == @bids.size {
    @goal = matching.systems.size + 1
    @best = matching
    return
  }

  if @meet_next(matching, 1) is some(met) {
    @complete(met)
    if @bids.all(bid => bid.request.max_servers == 1) { return }
  }

  if not @bids[matching.next_bid].seeker.has_to_start() {
    @complete(Matching { ..copy matching, next_bid: matching.next_bid + 1 })
  }

  for size in 2..=@bids[matching.next_bid].request.max_servers {
    left_for_others = matching.pool.holders.size - matching.places - size
    if left_for_others < max(@goal - matching.systems.size - 1, 0) { return }
    if @meet_next(matching, size) is some(met) { @complete(met) }
  }
}

fn Matcher.meet_next(edit self, take matching: Matching, max_servers: Int) -> Matching? {
  bid = @bids[matching.next_bid]
  var effort = Effort.new(group_steps)
  outcome = matching.pool.add(Request { ..bid.request, max_servers }, edit effort)
  overhead = 500 + (60 + 4 * bid.request.needs.size) * matching.pool.holders.size
  @effort.spend(overhead + effort.spent())
  if outcome != :placed { return none }

  matching.systems.push(bid.seeker.system)
  matching.places += max_servers
  matching.next_bid += 1
  matching
}
