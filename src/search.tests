import ./effort { Effort, Exhausted }
import ./inventory { Server, System }
import ./samples { outline_of, server, service, sites_of, system }
import ./sketch { Demand }

// Who has each server, once the first systems are up by these deadlines.
fn solved(
  systems: [System],
  servers: [Server],
  deadlines: [Int],
  max_steps: Int = 1_000_000,
) -> List<Holder>? {
  outline = outline_of(sites_of([service("Records", 1, [systems[0].name])], systems, servers))
  var sketch = Sketch.new(outline), effort = Effort.new(max_steps)
  for at, deadline in deadlines { sketch.demand(Demand { system: at, deadline }) }
  by_urgency = List.filled_by(systems.size, at => at)
  hints = Hints { holders: sketch.holders, by_urgency, lead: :wiring }
  solution = try solve(outline, sketch, hints, edit effort)
  solution.holders
}

test "the fast server goes to the system that can't do without it" {
  systems = [system("a", "web"), system("b", "web")]
  servers = [server("x", "web", start_time: 5s), server("y", "web", start_time: 60s)]
  expect solved(systems, servers, [60, 59]) == [Holder.system(1), :system(0)]
  expect solved(systems, servers, [59, 59]) is none
  expect solved(systems, servers, [60, 59], max_steps: 10) fails Exhausted {}
}

test "a choice that ends in a circle is taken back" {
  systems = [system("a", "web"), system("b", "web", ["a"])]
  servers = [server("x", "web", ["y"]), server("y", "web")]
  expect solved(systems, servers, [9999, 9999]) == [Holder.system(1), :system(0)]
}

test "a server that's depended on stays spare only if its role can do without it" {
  systems = [system("a", "web"), system("b", "sql", ["lost"]), system("lost", "absent")]
  servers = [server("x", "web", ["y"]), server("y", "sql"), server("z", "sql")]
  expect solved(systems, servers, [9999]) == [Holder.system(0), :spare, :system(1)]
  expect solved(systems, servers[..2], [9999]) is none
}

test "groups are made so that all of them are enough" {
  systems = ["a", "b"].map(name => System { ..system(name, "web", cpus: 8), max_servers: 3 })
  servers =
    [("w", 5), ("x", 4), ("y", 4), ("z", 3)].map(((name, cpus)) => server(name, "web", cpus: cpus))
  expect solved(systems, servers, [600, 600])
    == [Holder.system(0), :system(1), :system(1), :system(0)]
}
