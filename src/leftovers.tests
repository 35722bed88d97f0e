import ./model { holders_in }
import ./planner { Plan }
import ./worlds

test "no group is padded, and no system goes without while its role has a spare" {
  world = worlds.crowded(each(0..3000))
  sites = world.sites()
  expect world.allows(holders_in(sites, Plan.new(sites).pairing))
}
