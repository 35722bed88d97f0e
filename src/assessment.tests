import ./inventory { Server }
import ./model { Holders, holders_in, position, production_address }
import ./planner { Plan }
import ./report
import ./samples { pairing_of, server, service, sites_of, system }
import ./worlds

// Each gap in order, as "where it is: what it blocks".
fn gaps_of(sites: Sites, pairs: [(Int, Int)]) -> List<Text> {
  Assessment.new(sites, pairing_of(sites, pairs)).gaps.map(gap => {
    "{sites.name(gap.part)}: {gap.blocked.map(id => sites.services[id].name).join(" ")}"
  })
}

test "gaps are ranked by the tiers that they block, and then by how many services" {
  services = [
    service("Mail", 3, ["a", "b"]),
    service("Payroll", 2, ["a"]),
    service("Rota", 2, ["a"]),
    service("Records", 1, ["b", "c", "d"]),
    service("Labs", 1, ["d"]),
  ]
  systems = ["unused", "a", "b", "c", "d"].map(name => system(name, name))
  expect gaps_of(sites_of(services, systems, []), [])
    == ["d: Records Labs", "b: Records Mail", "c: Records", "a: Payroll Rota Mail", "unused: "]
}

test "a production address blocks every service behind it, even past another gap" {
  sites = sites_of(
    [
      service("Records", 1, ["app"]),
      service("Portal", 2, ["Records"]),
      service("Phones", 1, ["pbx"]),
    ],
    [system("app", "app", ["db"]), system("db", "sql"), system("pbx", "pbx")],
    [server("dr-db", "sql", ["san"]), server("dr-pbx", "pbx"), server("san", "san", ["10.1.0.1"])],
  )
  expect gaps_of(sites, [(0, 1), (1, 2)]) == ["app: Records Portal", "san: Records Portal"]
}

test "a production address is reported though nothing needs its server" {
  servers = [server("a", "app"), server("b", "app", ["10.1.0.1"])]
  sites = sites_of([service("Records", 1, ["app"])], [system("app", "app")], servers)
  expect gaps_of(sites, [(0, 0)]) == ["b: "]
}

test "an outdated spare is a gap only if it's needed" {
  services = [service("Records", 1, ["app"])]
  systems = [system("app", "app"), system("db", "sql")]
  databases = [server("new", "sql"), Server { ..server("old", "sql"), version: "0" }]
  pairs = [(2, 0), (0, 1)]
  expect gaps_of(sites_of(services, systems, databases + [server("a", "app")]), pairs).is_empty()
  expect gaps_of(sites_of(services, systems, databases + [server("a", "app", ["old"])]), pairs)
    == ["old: Records"]
}

test "a circle is one gap" {
  services = [service("A", 1, ["B"]), service("B", 2, ["A"]), service("C", 3, ["B"])]
  gaps = gaps_of(sites_of(services, [], []), [])
  expect gaps.size == 1 and gaps[0].ends_with(": A B C")
}

test "times, gaps and the services that they block agree with the model" {
  seed = each(0..1500)
  plain = worlds.basic(seed, is_tangled: true)
  world = each(plain, worlds.with_reservations(plain, seed))
  sites = world.sites()
  plan = Plan.new(sites)
  assessment = Assessment.new(sites, plan.pairing)
  holders = holders_in(sites, plan.pairing)
  for part, _ in sites.dependencies {
    name = sites.name(part)
    expect assessment.schedule.ready_after.get(part) == world.time(holders, name)
    is_listed = assessment.gaps.any(gap => gap.part == part and gap.faults is not [:circle(_)])
    is_needed = world.services.any(each => world.leads_to(holders, each.name, name))
    always_matters =
      part is not :server(_) or world.is_always_reported(world.servers[position(name)])
    expect is_listed == (world.is_broken(holders, name) and (is_needed or always_matters))
  }

  for id in sites.services_by_tier() {
    name = sites.services[id].name
    for gap in assessment.gaps {
      expect gap.blocked.has(id) == world.leads_to(holders, name, sites.name(gap.part))
    }

    is_blocked = world.time(holders, name) is none
    expect assessment.gaps.any(gap => gap.blocked.has(id)) == is_blocked
    expect report.explanation(sites, assessment, id).contains("\nGap ") == is_blocked
  }

  pointing = world.servers.count(each => each.depends_on.has(production_address))
  expect report.full(sites, plan, assessment).count("STILL POINTS TO PRODUCTION") == pointing
}

test "a circle that either inventory has by itself is always reported" {
  world = worlds.drifted(each(0..1500), 6)
  sites = world.sites()
  gaps = Assessment.new(sites, Plan.new(sites).pairing).gaps
  unpaired: Holders = world.servers.map(_ => none)
  for part, _ in sites.dependencies {
    if not world.is_in_circle(unpaired, sites.name(part)) { continue }
    expect gaps.any(gap => gap.faults is [:circle(members)] and members.has(part))
  }
}
