import ./assessment { Assessment }
import ./inventory { System }
import ./planner { Plan }
import ./report
import ./samples { replica, server, service, sites_of, system }
import ./wording
import ./worlds

// The system "app" has these dependencies, and its replica has these wires.
fn sites_with(depends_on: [Str], wires: [Str]) -> Sites {
  sites_of(
    [service("Records", 1, ["app"]), service("Login", 1, ["a"])],
    [
      System { ..system("App", "sql", depends_on), max_servers: 2 },
      System { ..system("A", "sql"), max_servers: 2 },
      system("B", "sql"),
      system("C", "sql"),
      system("D", "sql"),
      system("web", "web"),
    ],
    [
      replica("dr-app", "sql", "app", wires),
      replica("peer", "sql", "app"),
      replica("a1", "sql", "a"),
      replica("a2", "sql", "a"),
      replica("b1", "sql", "b"),
      replica("c1", "sql", "c"),
      replica("web1", "web", "web"),
      server("free", "sql"),
    ],
  )
}

// All that's said about the gaps.
fn said(depends_on: [Str], wires: [Str]) -> List<Text> {
  sites = sites_with(depends_on, wires)
  pairing = Plan.new(sites).pairing
  Assessment.new(sites, pairing).gaps.flat_map(gap => wording.sentences(sites, pairing, gap))
}

test "each wrong wire has a line, in the standby inventory's order, after the addresses" {
  expect said(["c"], ["b1", "A2", "nas", "a1", "a1:5432"]) == [
    "Points to nas, which neither inventory knows.",
    "Points to a1, which stands in for A, but App depends on C.",
    "Points to a2, which stands in for A, but App depends on C.",
    "Points to b1, which stands in for B, but App depends on C.",
  ]
}

test "the line names the first dependency of that role whose replicas are all missed" {
  expect said(["web", "d", "c", "a"], ["b1"])
    == ["Points to b1, which stands in for B, but App depends on C."]
  expect said(["a", "c"], ["a2", "b1"])
    == ["Points to b1, which stands in for B, but App depends on C."]
}

test "a wire isn't wrong if it leads to a peer, a dependency, a free server or another role" {
  expect said(["a", "b"], [each("peer", "b1", "free", "web1")]) == []
}

test "a dependency that has no replica, or is behind a service, makes no wire wrong" {
  expect said([each("d", "Login")], ["b1"]) == []
}

test "a wrong wire is explained, and leaves the site all clear only if it blocks nothing" {
  sites = sites_with(["a"], ["b1"])
  assessment = Assessment.new(sites, Plan.new(sites).pairing)
  expect not assessment.is_all_clear(sites)
  expect report.explanation(sites, assessment, sites.services_by_tier()[0])
    .ends_with("Gap 1: Records -> App -> dr-app\n")

  unneeded = sites_of(sites.services[1..], sites.systems, sites.servers)
  harmless = Assessment.new(unneeded, Plan.new(unneeded).pairing)
  expect harmless.gaps.size == 1 and harmless.is_all_clear(unneeded)
}

test "the lines about wrong wires and orphans agree with the model" {
  set_time_limit(120s)
  var wrong_count = 0
  for seed in 0..5000 {
    world = worlds.with_reservations(worlds.rewired(seed), seed)
    sites = world.sites()
    plan = Plan.new(sites)
    text = report.full(sites, plan, Assessment.new(sites, plan.pairing))
    expected = world.servers.flat_map(each => world.wrong_wires(each))
    found = text.lines().filter(line => line.contains("which stands in for"))
    expect found.map(line => "{line.trim()}").sorted() == expected.sorted()
    expect text.count("   Stands in for ") == world.servers.count(each => world.is_orphan(each))
    wrong_count += expected.size
  }

  expect wrong_count >= 500  // So the worlds do put the rule to the test.
}

test "an exact copy has no orphan or wrong wire, whichever of its twins are reserved" {
  seed = each(0..200)
  var world = worlds.copied(each(worlds.drifted(seed, 4), worlds.crowded(seed)))
  for at, edit twin in world.servers {
    if each(false, true) { twin.stands_in_for = world.systems[at].name }
  }

  sites = world.sites()
  assessment = Assessment.new(sites, Plan.new(sites).pairing)
  expect assessment.gaps.all(gap => gap.part is not :server(_) or gap.faults is [:circle(_)])
  expect assessment.deficits.is_empty()
}
