import ./model { holders_in }
import ./planner { Plan }
import ./samples { server }
import ./worlds

test "on an unwired copy that isn't small, no pairing that's otherwise as good has fewer gaps" {
  set_time_limit(120s)
  var world = worlds.unwired(each(0..1000))
  world.servers.extend([server("s5", "other"), server("s6", "other")])  // So the site isn't small.
  sites = world.sites()
  holders = holders_in(sites, Plan.new(sites).pairing)
  expect world.allows(holders) and world.statuses(holders) == world.best_statuses()
  expect world.with_fewer_gaps(holders) == []
}
