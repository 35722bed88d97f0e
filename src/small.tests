import ./model { holders_in }
import ./planner { Plan }
import ./samples { pairing_of }
import ./worlds

test "from any pairing that counts, it saves all the gaps that the model can, or changes nothing" {
  set_time_limit(120s)
  seed = each(0..1500)
  world = each(worlds.crowded(seed), worlds.drifted(seed, 3 + seed % 2))
  sites = world.sites()
  pairing = pairing_of(sites, worlds.any_pairs(world, seed))
  before = holders_in(sites, pairing)
  if not world.allows(before) { return }

  allowed = world.pairings().filter(other => {
    world.loses_nothing(before, other)
      and world.count_in_circles(other) <= world.count_in_circles(before)
  })

  fewest = allowed.map(other => world.count_with_gaps(other)).min()
  found = with_fewer_gaps(sites, pairing)
  expect (found is none) == (world.count_with_gaps(before) == fewest)
  after = holders_in(sites, found else pairing)
  expect allowed.has(after) and world.count_with_gaps(after) == fewest
}

test "on a small site, no pairing that's otherwise as good has fewer gaps" {
  set_time_limit(120s)
  seed = each(0..800)
  plain = each(
    worlds.basic(seed, is_tangled: true),
    worlds.crowded(seed),
    worlds.drifted(seed, 3 + seed % 3),
  )
  world = each(plain, worlds.with_reservations(plain, seed))
  sites = world.sites()
  expect world.with_fewer_gaps(holders_in(sites, Plan.new(sites).pairing)) == []
}
