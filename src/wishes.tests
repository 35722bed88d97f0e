import ./assessment { Assessment }
import ./model { holders_in }
import ./report
import ./samples { server }
import ./worlds

test "no pairing starts a more critical service than the planner's does" {
  world = worlds.basic(each(0..400), is_tangled: false)
  sites = world.sites()
  ready_after = Assessment.new(sites, Plan.new(sites).pairing).schedule.ready_after
  names = world.services.sorted_by(each => each.tier).map(each => "{each.name}")
  started = ready_after.keys().map(part => "{sites.name(part)}")
  expect names.map(name => started.has(name)) == world.best(names, [])
}

test "on a small site no pairing is better than the one reported, and the report is sure of it" {
  seed = each(0..1000)
  world = each(worlds.basic(seed, is_tangled: true), worlds.crowded(seed))
  sites = world.sites()
  plan = Plan.new(sites)
  expect world.allows(holders_in(sites, plan.pairing))
  expect world.statuses(holders_in(sites, plan.pairing)) == world.best_statuses()
  expect not report.full(sites, plan, Assessment.new(sites, plan.pairing)).contains("may exist")
}

test "a search that's cut short gives a pairing that counts, and is sure only of a best one" {
  var world = worlds.crowded(each(0..500))
  world.servers.push(server("s6", "other"))  // So the site isn't small.
  sites = world.sites()
  best = world.best_statuses()
  drafted = world.statuses(holders_in(sites, Plan.new(sites, max_steps: 0).pairing))
  for max_steps in [5000, 30_000, 60_000, 100_000, 200_000, 1_000_000] {
    plan = Plan.new(sites, max_steps)
    holders = holders_in(sites, plan.pairing)
    expect world.allows(holders) and world.statuses(holders) <= drafted
    expect not plan.is_best or world.statuses(holders) == best
    expect plan.is_best or world.statuses(holders).any(status => status > 0)
  }
}
