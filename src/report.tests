import ./samples { server, service, sites_of, system }

test "a long list of blocked services is wrapped, with each one once and under its own tier" {
  names = List.filled_by(each(1, 9, 40, 200), at => "v{at}{"x".repeat(at * 7 % 23)}")
  services = List.filled_by(names.size, at => service(names[at], 1 + at % 3, ["db"]))
  sites = sites_of(services, [system("db", "sql")], [server("dr-db", "sql", ["10.1.0.1"])])
  plan = Plan.new(sites)
  text = full(sites, plan, Assessment.new(sites, plan.pairing))
  rest = text.cut_text("STILL POINTS TO PRODUCTION: 10.1.0.1.\n").1 else panic("it isn't reported")
  list = rest.cut_text("\n\n").0
  expect list.lines().all(line => line.size <= 100)

  tiers = services.group_by(each => each.tier).map((tier, members) => {
    "Blocks tier {tier}: {members.map(member => member.name).join(", ")}"
  })

  expect list.words().list().join(" ") == tiers.join(" ")
}
