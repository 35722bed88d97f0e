import random
import ./samples { pairing_of, server, service, sites_of, system }
import ./schedule { Schedule }
import ./sites { systems_among }

// Systems and two more servers of one role, with each side wired at random.
fn random_sites(edit rng: random.Rng, count: Int) -> Sites {
  systems = List.filled_by(count, at => {
    var entry = system("p{at}", "web", if rng.below(9) == 0 { ["Records"] } else { [] })
    for _ in 0..rng.below(2) { entry.depends_on.push("p{rng.below(count)}") }
    entry.max_servers = count + 2
    entry
  })

  servers = List.filled_by(count + 2, at => {
    var entry = server("s{at}", "web")
    for _ in 0..rng.below(3) { entry.depends_on.push("s{rng.below(count + 2)}") }
    entry
  })

  sites_of([service("Records", 1, ["p0"])], systems, servers)
}

// The schedule's circles, cut down to their systems.
fn scheduled_circles(sites: Sites, pairing: Pairing) -> List<List<SystemId>> {
  Schedule.new(sites, pairing).circles.map(members => systems_among(members))
}

test "the circles are the schedule's, through any run of exchanges" {
  set_time_limit(120s)
  seed = each(0..512)
  count = if seed < 500 { 6 } else { 12 + 2 * (seed - 500) }
  var rng = random.new(u64(seed)), effort = Effort.new(100_000_000)
  sites = random_sites(edit rng, count)
  ids = List.filled_by(count, at => SystemId.at(sites.systems, at))
  pairs = List.filled_by(count + 2, at => (at, rng.below(count + 2))).filter(pair => pair.1 < count)
  var pairing = pairing_of(sites, pairs), circles = Circles.new(sites, pairing)
  for one in ids {
    for other in ids.filter(id => id != one) {
      before = scheduled_circles(sites, pairing)
      circle = before.first_where(members => members.has(one))
      expect (circles.around(one) is none) == (circle is none)
      if circle is some(members) {
        expect (circles.around(one) == circles.around(other)) == members.has(other)
      }

      pairing.exchange(one, other)
      after = scheduled_circles(sites, pairing)
      min_freed = rng.below(2)
      tried = circles.try_exchange(one, other, min_freed, edit effort)
      expect (tried is not none)
        == (after.sum(each => each.size) + min_freed <= before.sum(each => each.size))
      if tried is some(region) { circles.exchange(region) } else { pairing.exchange(one, other) }
    }
  }
}
