import ./samples { pairing_of }
import ./worlds

test "a pairing meets another's deadlines just when it sets no service back" {
  seed = each(0..2000)
  world = each(worlds.crowded(seed), worlds.drifted(seed, 3))
  sites = world.sites()
  choices = List.filled_by(4, at => worlds.any_pairs(world, seed + at))
  for earlier in choices {
    before = Schedule.new(sites, pairing_of(sites, earlier))
    for later in choices {
      after = Schedule.new(sites, pairing_of(sites, later))
      due = of_systems(sites, before, pairing_of(sites, earlier.filter(pair => later.has(pair))))
      expect sites.system_ids().all(id => is_up_by(after, :system(id), due[Int(id)]))
        == sites.services_by_tier()
          .all(id => Int(after.status(sites, id)) <= Int(before.status(sites, id)))
    }
  }
}
