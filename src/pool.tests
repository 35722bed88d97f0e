import random

fn pool_of(cpus: [Int]) -> Pool { Pool.new(cpus.map(amount => [amount])) }

fn Pool.add_within(edit self, request: Request, max_steps: Int) -> Outcome {
  var effort = Effort.new(max_steps)
  @add(request, edit effort)
}

fn Pool.ask(edit self, cpus: Int, max_servers: Int, options: [Int]) -> Outcome {
  @add_within(Request { needs: [cpus], max_servers, options }, 100_000)
}

fn Pool.shown(self) -> Text {
  @holders.map(holder => if holder is some(request) { "{request}" } else { "-" }).join("")
}

test "a request gets the first free option that's large enough" {
  var pool = pool_of([4, 8, 8])
  expect pool.ask(8, 1, [0, 2, 1]) == :placed and pool.shown() == "--0"
  expect pool.ask(8, 1, [0, 2, 1]) == :placed and pool.shown() == "-10"
  expect pool.ask(4, 1, [1, 2]) == :no_room and pool.shown() == "-10"
}

test "earlier requests move along to make room" {
  var pool = pool_of([8, 8, 8])
  expect pool.ask(8, 1, [0, 1]) == :placed and pool.ask(8, 1, [1, 2]) == :placed
  expect pool.ask(8, 1, [0]) == :placed and pool.shown() == "201"
}

test "small servers stand in for a large one only where that's permitted" {
  var pool = pool_of([4, 4, 4])
  expect pool.ask(12, each(1, 2), [0, 1, 2]) == :no_room
  expect pool.ask(12, 3, [0, 1, 2]) == :placed and pool.shown() == "000"
}

test "a group gives up the large server that a later request can't do without" {
  var pool = pool_of([16, 8, 8])
  expect pool.ask(16, 2, [0, 1, 2]) == :placed and pool.shown() == "0--"
  expect pool.ask(16, 1, [0, 1, 2]) == :placed and pool.shown() == "100"
}

test "a search that runs out of steps says so, and changes nothing" {
  var pool = pool_of([5, 5, 3, 3])
  request = Request { needs: [8], max_servers: 2, options: [0, 1, 2, 3] }
  expect pool.add_within(request, 0) == :placed and pool.shown() == "00--"
  expect pool.add_within(request, 0) == :gave_up and pool.shown() == "00--"
  expect pool.add_within(request, 100_000) == :placed
}

// Whether these holders give each request all that it asks for.
fn meets(sizes: [Amounts], requests: [Request], holders: [Int?]) -> Bool {
  for number, request in requests {
    group = List.filled_by(sizes.size, at => at).filter(at => holders[at] == number)
    if group.is_empty() or group.size > request.max_servers { return false }
    if not group.all(at => request.options.has(at)) { return false }
    for resource, need in request.needs {
      if group.sum(at => sizes[at][resource]) < need { return false }
    }
  }

  true
}

// Tries every way to give out the servers that `holders` doesn't cover yet.
fn can_meet(sizes: [Amounts], requests: [Request], holders: [Int?]) -> Bool {
  if holders.size == sizes.size { return meets(sizes, requests, holders) }
  can_meet(sizes, requests, holders + [none]) or any number in 0..requests.size {
    requests[number].options.has(holders.size)
      and can_meet(sizes, requests, holders + [some(number)])
  }
}

test "a request is placed exactly when some way of sharing meets them all" {
  var rng = random.new(each(0..600))
  sizes: List<Amounts> = List.filled_by(3 + rng.below(4), _ => [rng.below(4), 1 + rng.below(2)])
  var pool = Pool.new(sizes), placed = List<Request>()
  for _ in 0..5 {
    request = Request {
      needs: [rng.below(5), rng.below(3)],
      max_servers: 1 + rng.below(3),
      options: List.filled_by(sizes.size, at => at).filter(_ => rng.below(5) > 0),
    }

    is_possible = can_meet(sizes, placed + [request], [])
    expect pool.add_within(request, 10_000_000) == if is_possible { :placed } else { :no_room }
    if is_possible { placed.push(request) }
    expect meets(sizes, placed, pool.holders)
  }
}
