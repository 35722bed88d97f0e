import ./effort { Effort }
import ./inventory { Server, System }
import ./samples { outline_of, server, service, sites_of, system }

fn outlined(systems: [System], servers: [Server]) -> Outline {
  outline_of(sites_of([service("Records", 1, [systems[0].name])], systems, servers))
}

// A sketch in which the first system is due by `deadline`, and the first servers are decided.
fn sketched(outline: Outline, deadline: Int, holders: [Holder]) -> Sketch {
  var sketch = Sketch.new(outline), effort = Effort.new(1_000_000)
  sketch.demand(Demand { system: 0, deadline })
  for at, holder in holders { sketch.decide(outline, at, holder) }
  sketch.retime(outline, edit effort)
  sketch
}

test "times go up to what waits, and deadlines go down to what's waited for" {
  outline = outlined(
    [system("a", "web", ["b"]), system("b", "sql")],
    [server("x", "web", start_time: 5s), server("y", "sql", start_time: 20s)],
  )
  open = sketched(outline, 30, [])
  expect open.times == [5, 20, 25, 20] and open.deadlines == [no_time, no_time, 30, 25]
  decided = sketched(outline, 30, [:system(0), :system(1)])
  expect decided.times == [25, 20, 25, 20] and decided.deadlines == [30, 25, 30, 25]
  expect not decided.is_hopeless(outline) and sketched(outline, 24, []).is_hopeless(outline)
}

test "a server that depends on its dependent's counterpart is in a circle" {
  outline = outlined(
    [system("a", "web", ["b"]), system("b", "web")],
    [server("x", "web", ["y"]), server("y", "web")],
  )
  expect not sketched(outline, 9999, [:system(0), :system(1)]).is_hopeless(outline)
  expect sketched(outline, 9999, [:system(1), :system(0)]).times.all(time => time == no_time)
}

test "a member may depend on another, but a group can't be padded" {
  (cpus, is_padded) = each((3, false), (4, true))
  outline = outlined(
    [System { ..system("a", "web", cpus: 4), max_servers: 2 }],
    [server("x", "web", cpus: 1), server("y", "web", ["x"], cpus: cpus)],
  )
  expect not sketched(outline, 9999, [:system(0)]).is_hopeless(outline)
  expect sketched(outline, 9999, [:system(0), :system(0)]).is_hopeless(outline) == is_padded
}

test "a server can't be spare if that leaves a system of its role without one" {
  count = each(1, 2)
  systems = [system("a", "web"), system("b", "web")]
  outline = outlined(systems[..count], [server("x", "web"), server("y", "web")])
  expect sketched(outline, 9999, [:spare, :system(0)]).is_hopeless(outline) == (count == 2)
}
