// Standby sites that are exact copies of production, under other names and in another order.
import random
import ./assessment { Assessment }
import ./inventory { Name, Server, Service, System }
import ./planner { Plan }
import ./report
import ./samples { capacity, pairing_of, server, service, sites_of, span, system }
import ./sites { Sites }

// Each application has a database with a role of its own, an app server and a web server. `uses`
// has the applications whose databases each one needs, directly or not.
type Network {
  services: List<Service> = [],
  systems: List<System> = [],
  servers: List<Server> = [],
  up_after: Map<Text, Duration> = Map(),
  uses: List<Set<Int>> = [],
}

// Unless it `is_anchored`, an app server doesn't name its database, and only the service does. Then
// no role of its own tells one application's servers from another's.
fn Network.random(seed: Int, applications: Int, is_anchored: Bool = true) -> Network {
  var rng = random.new(u64(seed)), network = Network {}
  for at in 0..applications {
    others = List.filled_by(min(at, rng.below(3)), _ => rng.below(at))
    network.add(edit rng, "db{at}", "data{at}", [])
    anchors: List<Text> = if is_anchored { ["db{at}"] } else { [] }
    network.add(edit rng, "app{at}", "app", others.map(other => "app{other}") + anchors)
    network.add(edit rng, "web{at}", "web", ["app{at}"])
    network.uses.push(Set.of(others.flat_map(other => network.uses[other].keys()) + [at]))
    target = span(max(network.up_after["web{at}"], network.up_after["db{at}"]) * 5 / 4)
    entry = service("{at}", 1 + rng.below(3), ["web{at}", "db{at}"])
    network.services.push(Service { ..entry, target })
  }

  rng.shuffle(edit network.systems)
  rng.shuffle(edit network.servers)
  network
}

// Adds a system and its twin.
fn Network.add(edit self, edit rng: random.Rng, name: Str, role: Str, depends_on: [Text]) {
  cpus = 2 << rng.below(4)
  start_time = (1 + rng.below(60)) * 1m
  wanted = system(name, role, depends_on.map(each => each[..]), cpus)
  wired_to = depends_on.map(each => "dr-{each}")
  twin = server("dr-{name}", role, wired_to.map(each => each[..]), cpus, start_time)
  @systems.push(System { ..wanted, max_backup_age: span(1h) })
  @servers.push(Server { ..twin, backup_age: span(1h) })
  @up_after[name] = (depends_on.map(each => @up_after[each]).max() else 0s) + start_time
}

fn Network.sites(self) -> Sites { sites_of(@services, @systems, @servers) }

fn could_cope(network: Network) -> Bool {
  sites = network.sites()
  plan = Plan.new(sites)
  text = report.full(sites, plan, Assessment.new(sites, plan.pairing))
  text.starts_with("The standby site could cope.")
    and not text.contains("may exist")
    and not text.contains("The wiring to")
}

test "an exact copy could cope" {
  expect could_cope(Network.random(each(0..40), applications: each(2, 5, 11, 30)))
}

test "an exact copy could cope, even if its databases don't tell its applications apart" {
  expect could_cope(Network.random(each(0..4), applications: each(11, 166), is_anchored: false))
}

test "a copy of 80 applications could cope, with an unused storage server beside it" {
  var network = Network.random(0, applications: 80, is_anchored: false)
  network.servers.push(server("san", "storage"))
  expect could_cope(network)
}

test "a copy could cope, whichever few unused systems either site gains" {
  set_time_limit(120s)
  seed = each(0..12)
  var rng = random.new(u64(seed))
  var network = Network.random(seed, applications: each(80, 165), is_anchored: false)
  for at in 0..1 + rng.below(5) {
    role = ["web", "app", "data0", "fax"][rng.below(4)]
    cpus = 1 << rng.below(6)
    if rng.below(2) == 0 {
      network.systems.insert(rng.below(80), system("unused{at}", role, cpus: cpus))
    } else {
      spare = server("unused{at}", role, cpus: cpus, start_time: rng.below(100) * 1m)
      network.servers.insert(rng.below(80), Server { ..spare, backup_age: span(1h) })
    }
  }

  expect could_cope(network)
}

test "an exact copy could cope, whichever of its twins are reserved" {
  seed = each(0..20)
  var rng = random.new(u64(seed)), network = Network.random(seed, applications: each(5, 30))
  for edit twin in network.servers {
    if rng.below(1 + seed % 5) == 0 { twin.stands_in_for = Name(twin.name.trim_prefix("dr-")) }
  }

  expect could_cope(network)
}

test "an exact copy has no gap, whichever of its systems may be split" {
  var rng = random.new(each(0..4)), systems = List<System>(), servers = List<Server>()
  for at in 0..each(10, 60) {
    size = capacity(1 + rng.below(32), 1 + rng.below(200))
    systems.push(System { ..system("p{at}", "app"), capacity: size, max_servers: 1 + rng.below(3) })
    servers.push(Server { ..server("s{at}", "app"), capacity: size })
  }

  rng.shuffle(edit servers)
  sites = sites_of([service("v", 1, ["p0"])], systems, servers)
  expect Assessment.new(sites, Plan.new(sites).pairing).gaps.size == 0
}

test "a stale database in a copy is the worst gap, and blocks just the services that need it" {
  seed = each(0..40)
  var network = Network.random(seed, applications: each(2, 5, 11, 30))
  stale = seed % network.services.size
  for edit twin in network.servers {
    if twin.name == "dr-db{stale}" { twin.backup_age = span(2h) }
  }

  sites = network.sites()
  assessment = Assessment.new(sites, Plan.new(sites).pairing)
  for id in sites.services_by_tier() {
    needs_it = network.uses[Int(id)].has(stale)
    expect assessment.schedule.status(sites, id) == if needs_it { :blocked } else { :ready }
  }

  expect sites.name(assessment.gaps[0].part) == "db{stale}"
}

// Web servers that depend on nothing. Each twin has its system's position, and the first is faulty.
fn unwired_copy(seed: Int, count: Int) -> Network {
  var rng = random.new(u64(seed)), network = Network {}
  for at in 0..count {
    network.add(edit rng, "web{at}", "web", [])
    size = capacity(2 + rng.below(count), seed % 2 * rng.below(4))
    network.systems[at].capacity = size
    network.servers[at].capacity = size
    network.systems[at].max_servers = 1 + rng.below(1 + seed % 3)
  }

  for at in 0..1 + rng.below(count / 2) {
    names = List.filled_by(1 + rng.below(5), _ => "web{rng.below(count)}")
    target = span((names.map(name => network.up_after[name]).max() else 0s) * 5 / 4)
    network.services.push(Service {
      ..service("{at}", 1 + rng.below(3), names.map(name => name[..])),
      target,
    })
  }

  network.services.push(service("all", 4, network.systems.map(each => each.name[..])))
  edit faulty = network.servers[0]
  if rng.below(3) == 0 { faulty.capacity["cpus"] = 1 } else { faulty.depends_on = ["10.1.4.7"] }
  network
}

test "an unwired copy has no more gaps than its twins would, if the statuses are the same" {
  set_time_limit(120s)
  (count, seeds) = each((6, 300), (9, 300), (40, 30), (500, 4))
  network = unwired_copy(each(0..seeds), count)
  sites = network.sites()
  plan = Plan.new(sites, max_steps: 3_000_000 + 1000 * count * count)
  found = Assessment.new(sites, plan.pairing)
  twins = Assessment.new(sites, pairing_of(sites, List.filled_by(count, at => (at, at))))
  statuses = [found, twins].map(
    each => sites.services_by_tier().map(id => Int(each.schedule.status(sites, id)))
  )
  expect statuses[0] <= statuses[1] or not plan.is_best
  expect statuses[0] != statuses[1] or found.gaps.size <= twins.gaps.size
}
