import random
import ./samples { pairing_of, server, service, sites_of, system }
import ./schedule { Schedule }
import ./sites { systems_among }

// Six systems and eight servers of one role, with each side wired at random.
fn random_sites(edit rng: random.Rng) -> Sites {
  systems = List.filled_by(6, at => {
    var entry = system("p{at}", "web", if rng.below(9) == 0 { ["Records"] } else { [] })
    for _ in 0..rng.below(2) { entry.depends_on.push("p{rng.below(6)}") }
    entry.max_servers = 8
    entry
  })

  servers = List.filled_by(8, at => {
    var entry = server("s{at}", "web")
    for _ in 0..rng.below(3) { entry.depends_on.push("s{rng.below(8)}") }
    entry
  })

  sites_of([service("Records", 1, ["p0"])], systems, servers)
}

// The schedule's circles, cut down to their systems.
fn scheduled_circles(sites: Sites, pairing: Pairing) -> List<List<SystemId>> {
  Schedule.new(sites, pairing).circles.map(members => systems_among(members))
}

test "the circles are the schedule's, through any run of exchanges" {
  var rng = random.new(u64(each(0..500))), effort = Effort.new(1_000_000)
  sites = random_sites(edit rng)
  ids = List.filled_by(6, at => SystemId.at(sites.systems, at))
  pairs = List.filled_by(8, at => (at, rng.below(8))).filter(pair => pair.1 < 6)
  var pairing = pairing_of(sites, pairs), circles = Circles.new(sites, pairing)
  for one in ids {
    for other in ids.filter(id => id != one) {
      before = scheduled_circles(sites, pairing)
      circle = before.first_where(members => members.has(one))
      expect (circles.around(one) is none) == (circle is none)
      if circle is some(members) {
        expect (circles.around(one) == circles.around(other)) == members.has(other)
      }

      pairing.exchange(one, other)
      after = scheduled_circles(sites, pairing)
      tried = circles.try_exchange(one, other, edit effort)
      expect (tried is not none) == (after.sum(each => each.size) < before.sum(each => each.size))
      if tried is some(region) { circles.exchange(region) } else { pairing.exchange(one, other) }
    }
  }
}
