// Both sites, cut down to what a search for a pairing needs. Systems and servers are numbered as in
// Sites, and times are in seconds.
import ./effort { Effort }
import ./inventory { Capacity, Role }
import ./pool { Amounts }
import ./schedule { Schedule, start_time }
import ./sites { Part, ServerId, ServiceId, Sites, SystemId }

// The time of what can't start, and the deadline of what doesn't have to.
pub const no_time = 1 << 62

// Something can be up no sooner than `lag` after `system` is.
pub data Wait { system: Int, lag: Int }

pub data SystemOutline {
  role: Int,
  needs: Amounts,
  max_servers: Int,
  // It's none if the system is in a circle in production, or depends on one.
  waits: List<Wait>?,
  // The servers that could be in its group, best first.
  options: List<Int>,
}

pub data ServerOutline {
  role: Int,
  size: Amounts,
  takes: Int,
  depends_on: List<Int>,
  // When it would be up with nothing paired. No pairing makes it of use any sooner.
  soonest: Int,
}

// A service only passes time on, so what depends on one waits directly for the systems behind it.
pub data Outline {
  systems: List<SystemOutline>,
  servers: List<ServerOutline>,
  role_count: Int,
  services: Map<ServiceId, List<Wait>?>,
}

// `suitable` gives the servers that a system may have apart from their size, best first.
pub fn Outline.new(
  sites: Sites,
  unpaired: Schedule,
  edit effort: Effort,
  suitable: fn(SystemId) -> List<ServerId>,
) -> Outline {
  roles = Set.of(sites.systems_by_role.keys() + sites.servers_by_role.keys()).keys()
  numbers = Map.of_pairs(List.filled_by(roles.size, at => (roles[at], at)))
  resources = roles.map(role => resources_of(sites, role))
  for at, role in roles {
    effort.spend(cost_of_ranking(sites, role, resources[at].size))
  }

  var servers = List<ServerOutline>()
  for id: ServerId, server in sites.servers {
    role = numbers[server.role]
    servers.push(ServerOutline {
      role,
      size: amounts(server.capacity, resources[role]),
      takes: server.start_time.length.seconds(),
      depends_on: sites.dependencies[:server(id)].filter_map(part => {
        if part is :server(other) { Int(other) } else { none }
      }),
      soonest: unpaired.ready_after.get(:server(id)).map(time => time.seconds()) else no_time,
    })
  }

  waits = waits_in_production(sites, unpaired.order, edit effort)
  var systems = List<SystemOutline>()
  for id: SystemId, system in sites.systems {
    role = numbers[system.role]
    needs = amounts(system.capacity, resources[role])
    var options = suitable(id).map(server => Int(server))
    if system.max_servers == 1 {
      options.retain(server => pool.is_within(needs, servers[server].size))
    } else {
      options.sort_by(server => -pool.share_met(needs, servers[server].size))
    }

    systems.push(SystemOutline {
      role,
      needs,
      max_servers: system.max_servers,
      waits: waits.get(:system(id)),
      options,
    })
  }

  services = Map.of(sites.services_by_tier(), id => (id, waits.get(:service(id))))
  Outline { systems, servers, role_count: roles.size, services }
}

// The resources that any of a role's systems needs.
pub fn resources_of(sites: Sites, role: Role) -> List<Text> {
  systems = sites.systems_by_role.get(role) else []
  Set.of(systems.flat_map(id => sites.systems[id].capacity.keys())).keys()
}

pub fn amounts(capacity: Capacity, resources: [Text]) -> Amounts {
  resources.map(resource => Int(capacity.get(resource) else 0))
}

// Each of a role's systems looks at all of its servers, and at what they depend on.
fn cost_of_ranking(sites: Sites, role: Role, resource_count: Int) -> Int {
  systems = sites.systems_by_role.get(role) else []
  servers = sites.servers_by_role.get(role) else []
  systems.size * servers.sum(id => 130 + resource_count + 25 * sites.dependencies[:server(id)].size)
}

// What each service and system waits for. One that a circle holds up has no entry.
fn waits_in_production(sites: Sites, order: [Part], edit effort: Effort) -> Map<Part, List<Wait>> {
  var waits = Map<Part, List<Wait>>()
  for part in order {
    dependencies = sites.dependencies[part]
    if part is :server(_) or not dependencies.all(needed => waits.has(needed)) { continue }
    var lags = Map<Int, Int>()
    for needed in dependencies {
      behind: List<Wait> = if needed is :system(id) {
        [Wait { system: Int(id), lag: 0 }]
      } else {
        waits[needed]
      }

      effort.spend(300 * behind.size)
      for wait in behind {
        lags[wait.system] = max(wait.lag, lags.get(wait.system) else 0)
      }
    }

    takes = start_time(sites, part).seconds()
    waits[part] = lags.map((system, lag) => Wait { system, lag: lag + takes })
  }

  waits
}
