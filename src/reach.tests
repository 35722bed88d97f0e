import ./assessment { Assessment }
import ./inventory { Capacity, Server, System }
import ./model { holders_in, production_address }
import ./planner { Plan }
import ./report
import ./samples { pairing_of, server, service, sites_of, system }
import ./worlds

// The report's first paragraph, from its third line on. The one service needs the first system.
fn warnings(systems: [System], servers: [Server], is_best: Bool = true) -> List<Text> {
  sites = sites_of([service("Records", 1, [systems[0].name])], systems, servers)
  plan = Plan { ..Plan.new(sites), is_best }
  text = report.full(sites, plan, Assessment.new(sites, plan.pairing))
  text.cut_text("\n\n").0.lines()[2..].map(line => "{line}")
}

// The app needs a system of each role and of this size, and is wired to empty spares.
fn wired_to_spares(roles: [Str], size: Capacity) -> List<Text> {
  var systems: List<System> = [system("app", "app")]
  var servers: List<Server> = [server("dr-app", "app")]
  for at, role in roles {
    systems.push(System { ..system("p{at}", role), capacity: size })
    servers.push(Server { ..server("s{at}", role), capacity: size })
    servers.push(server("spare{at}", role))
    systems[0].depends_on.push("p{at}")
    servers[0].depends_on.push("spare{at}")
  }

  warnings(systems, servers)
}

test "warnings are ordered by role as PAIRS spells it, and then by resource, by character code" {
  found = wired_to_spares(["é", "Z", "a b", "a"], Map.of_pairs([("cpus", 1), ("RAM", 1), ("x", 0)]))
  expect found.map(line => "{line.trim_prefix("The wiring to ").cut(',').0}")
    == ["a", "a b", "z", "é"].flat_map(role => ["{role} reaches 0 RAM", "{role} reaches 0 cpus"])
}

test "a total can be larger than any one amount, and a long line isn't wrapped" {
  expect wired_to_spares(["records-database"; 3], Map.of_pairs([("bytes", Int.max_value())])) == [
    "The wiring to records-database reaches 0 bytes, of the 27670116110564327421 needed. "
      + "Nothing points to s0, s1, s2.",
  ]
}

test "a warning can't forge a line, and leaves out invisible marks as PAIRS does" {
  expect wired_to_spares(["d\u{200e}b"], Map.of_pairs([("a\nb", 1)]))
    == ["The wiring to db reaches 0 a\u{fffd}b, of the 1 needed. Nothing points to s0."]
}

test "a warning comes after the other lines of the first paragraph" {
  systems = [system("app", "app", ["db"]), system("db", "sql", cpus: 8)]
  servers = [
    server("dr-app", "app", ["small"]),
    server("small", "sql", cpus: 1),
    server("large", "sql", ["large"], cpus: 8),
    server("old", "other", ["10.1.0.1"]),
  ]
  expect warnings(systems, servers, is_best: false) == [
    "1 standby system still points to production.",
    "There were too many pairings to try, so a better pairing may exist.",
    "The wiring to sql reaches 1 cpus, of the 8 needed. Nothing points to large.",
  ]
}

test "the warnings about wiring agree with the model, and a site that has one isn't all clear" {
  var only_trouble = 0
  for seed in 0..1500 {
    for world in [
      worlds.rewired(seed),
      worlds.with_reservations(worlds.rewired(seed), seed),
      worlds.drifted(seed, 5),
    ] {
      sites = world.sites()
      plan = Plan.new(sites)
      assessment = Assessment.new(sites, plan.pairing)
      holders = holders_in(sites, plan.pairing)
      warnings = world.wiring_warnings(holders)
      is_pointing = world.servers.any(each => each.depends_on.has(production_address))
      first_lines =
        report.full(sites, plan, assessment).cut_text("\n\n").0.lines().map(line => "{line}")
      expect first_lines[if is_pointing { 3 } else { 2 }..] == warnings

      is_otherwise_clear = not is_pointing and world.statuses(holders).all(status => status == 0)
      expect assessment.is_all_clear(sites) == (is_otherwise_clear and warnings.is_empty())
      if is_otherwise_clear and not warnings.is_empty() { only_trouble += 1 }
    }
  }

  expect only_trouble >= 50  // So the worlds do put the rule to the test.
}

test "an exact copy never gets a warning about its wiring, whatever the pairing" {
  seed = each(0..1000)
  world = worlds.copied(each(worlds.drifted(seed, 2 + seed % 7), worlds.crowded(seed)))
  sites = world.sites()
  for pairing in [Plan.new(sites).pairing, pairing_of(sites, worlds.any_pairs(world, seed))] {
    text = report.full(sites, Plan { pairing, is_best: true }, Assessment.new(sites, pairing))
    expect not text.contains("The wiring to")
  }
}
