import ./model { holders_in }
import ./samples { pairing_of }
import ./worlds

test "from any pairing that counts, it saves all the gaps that the model can, or changes nothing" {
  set_time_limit(120s)
  seed = each(0..1500)
  world = each(worlds.crowded(seed), worlds.drifted(seed, 3 + seed % 2))
  sites = world.sites()
  pairing = pairing_of(sites, worlds.any_pairs(world, seed))
  before = holders_in(sites, pairing)
  if not world.allows(before) { return }

  allowed = world.pairings().filter(other => {
    world.loses_nothing(before, other)
      and world.count_in_circles(other) <= world.count_in_circles(before)
  })

  fewest = allowed.map(other => world.count_with_gaps(other)).min()
  found = with_fewer_gaps(sites, pairing)
  expect (found is none) == (world.count_with_gaps(before) == fewest)
  after = holders_in(sites, found else pairing)
  expect allowed.has(after) and world.count_with_gaps(after) == fewest
}
