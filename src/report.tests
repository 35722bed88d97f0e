import ./model { holders_in }
import ./samples { server, service, sites_of, span, system }
import ./worlds

test "a long list of blocked services is wrapped, with each one once and under its own tier" {
  names = List.filled_by(each(1, 9, 40, 200), at => "v{at}{"x".repeat(at * 7 % 23)}")
  services = List.filled_by(names.size, at => service(names[at], 1 + at % 3, ["db"]))
  sites = sites_of(services, [system("db", "sql")], [server("dr-db", "sql", ["10.1.0.1"])])
  plan = Plan.new(sites)
  text = full(sites, plan, Assessment.new(sites, plan.pairing))
  rest = text.cut_text("STILL POINTS TO PRODUCTION: 10.1.0.1.\n").1 else panic("it isn't reported")
  list = rest.cut_text("\n\n").0
  expect list.lines().all(line => line.size <= 100)

  tiers = services.group_by(each => each.tier).map((tier, members) => {
    "Blocks tier {tier}: {members.map(member => member.name).join(", ")}"
  })

  expect list.words().list().join(" ") == tiers.join(" ")
}

// The paragraphs under GAPS, WORST FIRST when only tier 1 is chosen.
fn gaps_for_tier_1(sites: Sites) -> Text? {
  plan = Plan.new(sites)
  text = full(sites, plan, Assessment.new(sites, plan.pairing), Tiers { last: 1 })
  rest = try text.cut_text("GAPS, WORST FIRST\n").1
  rest.cut_text("\n\nPAIRS\n").0
}

test "a production address that blocks a chosen service still lists the left-out ones" {
  services = [service("Records", 1, ["db"]), service("Billing", 3, ["db"])]
  sites = sites_of(services, [system("db", "sql")], [server("dr-db", "sql", ["10.1.0.1"])])
  expect gaps_for_tier_1(sites) == """
    1. dr-db (standby sql)
       STILL POINTS TO PRODUCTION: 10.1.0.1.
       Blocks tier 1: Records
       Blocks tier 3: Billing
    """
}

test "a circle that blocks no chosen service is kept only if an inventory has it by itself" {
  services = [service("Records", 1, ["db"]), service("Billing", 3, ["a"])]
  systems = [system("db", "sql"), system("a", "x", ["b"])]
  own = sites_of(services, systems + [system("b", "y", ["a"])], [server("dr-db", "sql")])
  expect gaps_for_tier_1(own) == """
    3. A circle of dependencies
       These wait for each other: a (production x), b (production y).
    """

  crossed = [server("dr-db", "sql"), server("dr-a", "x"), server("dr-b", "y", ["dr-a"])]
  expect gaps_for_tier_1(sites_of(services, systems + [system("b", "y")], crossed)) is none
}

test "the verdict and each service's row in the report agree with the model" {
  seed = each(0..1500)
  plain = worlds.drifted(seed, 3)
  world = each(plain, worlds.with_reservations(plain, seed))
  sites = world.sites()
  plan = Plan.new(sites)
  assessment = Assessment.new(sites, plan.pairing)
  holders = holders_in(sites, plan.pairing)
  sections = full(sites, plan, assessment).split_text("\n\n").map(section => "{section}")

  statuses = world.statuses(holders)
  counts = [0, 1, 2].map(status => statuses.count(each => each == status))
  expect sections[0].starts_with("The standby site could cope.") == (counts[0] == statuses.size)
  expect sections[0].contains(": {counts[0]} ready, {counts[1]} late, {counts[2]} blocked.")

  rows = sections[1].lines()[2..].map(row => row.words().list().join(" "))
  expect rows.size == statuses.size
  for at, entry in world.services.sorted_by(each => each.tier) {
    var numbers = List<Text>()
    for index, gap in assessment.gaps {
      if world.leads_to(holders, entry.name, sites.name(gap.part)) { numbers.push("{index + 1}") }
    }

    status = ["ready", "late", "blocked"][statuses[at]]
    time = world.time(holders, entry.name).map(length => "{span(length)}") else "-"
    target = entry.target.map(limit => "{limit}") else "-"
    gaps = if numbers.is_empty() { "-" } else { numbers.join(", ") }
    expect rows[at] == "{entry.tier} {entry.name} {status} {time} {target} {gaps}"
  }
}
