// Both sites, cut down to what a search for a pairing needs. Systems and servers are numbered as in
// Sites, and times are in seconds.
import ./amounts { Amounts }
import ./effort { Effort }
import ./faults
import ./groups { Vacancy, is_covered }
import ./inventory { Role }
import ./pairing { Pairing }
import ./schedule { Schedule, start_time }
import ./sites { Part, ServerId, ServiceId, Sites, SystemId }

// The time of what can't start, and the deadline of what doesn't have to.
pub const no_time = 1 << 62

// Something can be up no sooner than `lag` after `system` is.
pub data Wait { system: Int, lag: Int }

pub data SystemOutline {
  role: Int,
  needs: Amounts,
  max_servers: Int,
  // It's none if the system is in a circle in production, or depends on one.
  waits: List<Wait>?,
  reserved: List<Int>,
  vacancy: Vacancy,
  // The free servers that could be in its group, best first.
  options: List<Int>,
}

pub data ServerOutline {
  role: Int,
  is_free: Bool,
  size: Amounts,
  takes: Int,
  depends_on: List<Int>,
  // When it would be up with nothing paired. No pairing makes it of use any sooner.
  soonest: Int,
}

// A service only passes time on, so what depends on one waits directly for the systems behind it.
pub data Outline {
  systems: List<SystemOutline>,
  servers: List<ServerOutline>,
  role_count: Int,
  services: Map<ServiceId, List<Wait>?>,
}

// `suitable` gives the free servers that a system may have apart from their size, best first.
pub fn Outline.new(
  sites: Sites,
  unpaired: Schedule,
  edit effort: Effort,
  suitable: fn(SystemId) -> List<ServerId>,
) -> Outline {
  roles = Set.of(sites.systems_by_role.keys() + sites.servers_by_role.keys()).keys()
  numbers = Map.of_pairs(List.filled_by(roles.size, at => (roles[at], at)))
  resources = roles.map(role => amounts.resources_of(sites, role))
  for at, role in roles {
    effort.spend(cost_of_ranking(sites, role, resources[at].size))
  }

  var servers = List<ServerOutline>()
  for id: ServerId, server in sites.servers {
    role = numbers[server.role]
    servers.push(ServerOutline {
      role,
      is_free: server.stands_in_for is none,
      size: amounts.of(server.capacity, resources[role]),
      takes: server.start_time.length.seconds(),
      depends_on: sites.dependencies[:server(id)].filter_map(part => {
        if part is :server(other) { Int(other) } else { none }
      }),
      soonest: soonest_use(sites, unpaired, id),
    })
  }

  waits = waits_in_production(sites, unpaired.order, edit effort)
  var systems = List<SystemOutline>()
  for id: SystemId, system in sites.systems {
    role = numbers[system.role]
    vacancy = Vacancy.of(sites, id, resources[role])
    reserved = sites.reserved.counterparts(id)
    var options = List<Int>()
    if vacancy.places > 0 and reserved.all(server => faults.suits(sites.servers[server], system)) {
      options = suitable(id).map(server => Int(server))
    }

    if vacancy.places == 1 {
      options.retain(server => amounts.is_within(vacancy.needs, servers[server].size))
    } else {
      options.sort_by(server => -amounts.share_met(vacancy.needs, servers[server].size))
    }

    systems.push(SystemOutline {
      role,
      needs: amounts.of(system.capacity, resources[role]),
      max_servers: system.max_servers,
      waits: waits.get(:system(id)),
      reserved: reserved.map(server => Int(server)),
      vacancy,
      options,
    })
  }

  services = Map.of(sites.services_by_tier(), id => (id, waits.get(:service(id))))
  Outline { systems, servers, role_count: roles.size, services }
}

// Each system's group in an outline's numbers if it's good enough, and otherwise an empty one.
pub fn good_groups(sites: Sites, pairing: Pairing) -> List<List<Int>> {
  List.filled_by(sites.systems.size, at => {
    group = pairing.counterparts(SystemId.at(sites.systems, at))
    if not faults.of_counterparts(sites, group, sites.systems[at]).is_empty() { return [] }
    group.map(server => Int(server))
  })
}

// A server is of no use if it doesn't suit the system that it's reserved for.
fn soonest_use(sites: Sites, unpaired: Schedule, id: ServerId) -> Int {
  if sites.reserved.holders.get(id) is some(system) {
    if not faults.suits(sites.servers[id], sites.systems[system]) { return no_time }
  }

  unpaired.ready_after.get(:server(id)).map(time => time.seconds()) else no_time
}

// Each system that isn't covered looks at its role's free servers, and at what they depend on.
fn cost_of_ranking(sites: Sites, role: Role, resource_count: Int) -> Int {
  systems = sites.systems_by_role.get(role) else []
  servers = sites.free_by_role.get(role) else []
  seekers = systems.count(id => not is_covered(sites, id))
  seekers * servers.sum(id => 130 + resource_count + 25 * sites.dependencies[:server(id)].size)
}

// What each service and system waits for. One that a circle holds up has no entry.
fn waits_in_production(sites: Sites, order: [Part], edit effort: Effort) -> Map<Part, List<Wait>> {
  var waits = Map<Part, List<Wait>>()
  for part in order {
    dependencies = sites.dependencies[part]
    if part is :server(_) or not dependencies.all(needed => waits.has(needed)) { continue }
    var lags = Map<Int, Int>()
    for needed in dependencies {
      behind: List<Wait> = if needed is :system(id) {
        [Wait { system: Int(id), lag: 0 }]
      } else {
        waits[needed]
      }

      effort.spend(300 * behind.size)
      for wait in behind {
        lags[wait.system] = max(wait.lag, lags.get(wait.system) else 0)
      }
    }

    takes = start_time(sites, part).seconds()
    waits[part] = lags.map((system, lag) => Wait { system, lag: lag + takes })
  }

  waits
}
