// Shares out the standby servers of one role. Servers and requests are numbered from 0.
//
// A request that has been met stays met, but may be moved to make room for a later one. While every
// request is for one server, that's a bipartite matching, and is always solved. Sharing out groups
// is bin covering, which is NP-hard, so that search gives up after some number of steps.
import ./amounts { Amounts }
import ./effort { Effort }

// `options` has the servers that are acceptable apart from their size, best first.
pub data Request { needs: Amounts, max_servers: Int, options: List<Int> }

pub type Outcome = placed | no_room | gave_up

// The large parts are shared, so that it's cheap to keep a copy to go back to.
pub type Pool {
  sizes: Frozen<List<Amounts>>,
  requests: List<Frozen<Request>> = [],
  // The request that has each server.
  pub readonly holders: List<Int?>,
  // Servers of one kind have the same size and suit the same requests, so a search tries only one.
  kinds: List<Int>,
}

pub fn Pool.new(sizes: [Amounts]) -> Pool {
  Pool { sizes: Frozen.of(copy sizes), holders: sizes.map(_ => none), kinds: number_alike(sizes) }
}

// Unless the request is placed, the pool is left as it was. Once the effort is exhausted, the
// search gives up at its next dead end.
pub fn Pool.add(edit self, request: Request, edit effort: Effort) -> Outcome {
  slack = @slack_after(request)
  if @requests.size == @sizes.size or slack.any(amount => amount < 0) { return :no_room }
  options = @useful_options(request)
  if not @could_meet_alone(request, options) { return :no_room }

  var search = Search { holders: @holders, kinds: @kinds_with(options), effort }
  @requests.push(Frozen.of(Request { ..request, options }))
  is_placed = search.place_newest(self, slack)
  effort = search.effort
  if not is_placed {
    _ = @requests.pop()
    return if effort.is_exhausted() { :gave_up } else { :no_room }
  }

  @holders = search.holders
  @kinds = search.kinds
  :placed
}

// Adds a request without a search, by sharing the servers out as `other` does. That pool has to
// have met the same requests, and then this one.
pub fn Pool.add_as_in(edit self, request: Request, other: Pool) {
  require other.requests.size == @requests.size + 1

  options = @useful_options(request)
  @kinds = @kinds_with(options)
  @requests.push(Frozen.of(Request { ..request, options }))
  @holders = other.holders
}

fn Pool.kinds_with(self, options: [Int]) -> List<Int> {
  accepted = Set.of(options)
  number_alike(List.filled_by(@kinds.size, at => (@kinds[at], accepted.has(at))))
}

// Gives equal items the same number.
pub fn number_alike<T: Key + Copy + Owned>(items: [T]) -> List<Int> {
  var numbers = Map<T, Int>(), result = List<Int>()
  for item in items {
    next = numbers.size
    result.push(numbers.get_or_insert(item, next))
  }

  result
}

// How much of each resource can go to waste, if one more request is to be met.
fn Pool.slack_after(self, request: Request) -> List<i128> {
  List.filled_by(request.needs.size, resource => {
    promised = @requests.sum(other => i128(other.needs[resource]))
    @sizes.sum(size => i128(size[resource])) - promised - request.needs[resource]
  })
}

// For a group, free servers come first so that others stay put, and then the largest.
fn Pool.useful_options(self, request: Request) -> List<Int> {
  if request.max_servers == 1 {
    return request.options.filter(server => amounts.is_within(request.needs, @sizes[server]))
  }

  request.options.sorted_by(server => {
    (@holders[server] is not none, -amounts.share_met(request.needs, @sizes[server]))
  })
}

fn Pool.could_meet_alone(self, request: Request, options: [Int]) -> Bool {
  if request.max_servers == 1 { return not options.is_empty() }
  for resource, need in request.needs {
    offered = options.map(server => @sizes[server][resource]).sorted()
    largest = offered.last_items(min(request.max_servers, offered.size))
    if largest.sum(amount => i128(amount)) < need { return false }
  }

  not options.is_empty()
}

fn Pool.is_group(self, request: Int) -> Bool { @requests[request].max_servers > 1 }

type Search { holders: List<Int?>, kinds: List<Int>, effort: Effort }

// Tries with the earlier groups left as they are, and then with all of them made afresh.
fn Search.place_newest(edit self, pool: Pool, slack: [i128]) -> Bool {
  newest = pool.requests.size - 1
  if @place(pool, [newest], slack) { return true }

  groups = List.filled_by(newest, request => request).filter(request => pool.is_group(request))
  if groups.is_empty() or @effort.is_exhausted() { return false }
  for edit holder in @holders {
    if holder is some(request) and pool.is_group(request) { holder = none }
  }

  @place(pool, [newest] + groups, slack)
}

fn Search.place(edit self, pool: Pool, waiting: [Int], slack: [i128]) -> Bool {
  request = waiting.first() else return true
  if not pool.is_group(request) {
    return @seat(pool, request) and @place(pool, waiting[1..], slack)
  }

  @complete_group(pool, waiting, slack, Group {
    surplus: pool.requests[request].needs.map(need => -i128(need)),
  })
}

fn Search.is_in_group(self, pool: Pool, server: Int) -> Bool {
  @holders[server] is some(request) and pool.is_group(request)
}

// Finds one server for a request, by moving as few other one-server requests as it can.
fn Search.seat(edit self, pool: Pool, request: Int) -> Bool {
  // For each server that was reached, the one that its taker would leave, or none for `request`.
  var left_for: List<Int?> = List.filled(@holders.size, none)
  var is_reached = List.filled(@holders.size, false)
  var movers = Deque<(Int, Int?)>()
  movers.push_back((request, none))
  @effort.charge(100 + @holders.size)
  while movers.pop_front() is some((mover, leaving)) {
    @effort.charge(10 + pool.requests[mover].options.size)
    for server in pool.requests[mover].options {
      if is_reached[server] or @is_in_group(pool, server) { continue }
      is_reached[server] = true
      left_for[server] = leaving
      if @holders[server] is some(holder) {
        movers.push_back((holder, server))
        continue
      }

      var vacant = server
      while left_for[vacant] is some(previous) {
        @holders[vacant] = @holders[previous]
        vacant = previous
      }

      @holders[vacant] = request
      return true
    }
  }

  false
}

// A group that's being made. `surplus` is what it has less what it needs.
type Group { servers: List<Int> = [], surplus: List<i128>, next_option: Int = 0 }

// Adds to the group of the first waiting request until it's enough, and then places the rest.
fn Search.complete_group(
  edit self,
  pool: Pool,
  waiting: [Int],
  slack: [i128],
  group: Group,
) -> Bool {
  if any resource in 0..slack.size { group.surplus[resource] > slack[resource] } { return false }
  request = pool.requests[waiting[0]]
  if not group.servers.is_empty() and group.is_enough() {
    slack_left = List.filled_by(slack.size, resource => slack[resource] - group.surplus[resource])
    return not group.is_padded(pool) and @place(pool, waiting[1..], slack_left)
  }

  if group.servers.size == request.max_servers { return false }
  var tried_kinds = Set<Int>()
  @effort.charge(100)
  for at in group.next_option..request.options.size {
    server = request.options[at]
    @effort.charge(5)
    if @is_in_group(pool, server) or not group.can_use(pool.sizes[server]) { continue }
    if not tried_kinds.add(@kinds[server]) { continue }
    if @take_for_group(pool, server, waiting[0]) {
      if @complete_group(pool, waiting, slack, group.adding(pool, server, at + 1)) { return true }
      @holders[server] = none
    }

    @effort.charge(100)
    if @effort.is_exhausted() { return false }
  }

  false
}

// A one-server request that has the server has to be seated elsewhere.
fn Search.take_for_group(edit self, pool: Pool, server: Int, request: Int) -> Bool {
  displaced = replace(edit @holders[server], request) else return true
  if @seat(pool, displaced) { return true }
  @holders[server] = displaced
  false
}

fn Group.is_enough(self) -> Bool { @surplus.all(amount => amount >= 0) }

// A group that needs nothing still needs one server.
fn Group.can_use(self, size: Amounts) -> Bool {
  @is_enough() or any resource in 0..size.size { @surplus[resource] < 0 and size[resource] > 0 }
}

fn Group.is_padded(self, pool: Pool) -> Bool {
  @servers.size > 1 and @servers.any(server => {
    every resource in 0..@surplus.size { pool.sizes[server][resource] <= @surplus[resource] }
  })
}

fn Group.adding(self, pool: Pool, server: Int, next_option: Int) -> Group {
  size = pool.sizes[server]
  surplus = List.filled_by(size.size, resource => @surplus[resource] + size[resource])
  Group { servers: @servers + [server], surplus, next_option }
}
