// Both inventories together, with every dependency resolved to the thing that it names.
import ./address { Host }
import ./directory { Directory, Wiring }
import ./inventory { Inventories, Role, Server, Service, System }
import ./meaning { are_named, hides_production, is_wired, keeps_names, points_to_production }
import ./naming { lookup_key }
import ./pairing { Pairing }
import ./reservations { Orphan, Reservations, are_as_given }

pub type ServiceId = index of Sites.services
pub type SystemId = index of Sites.systems
pub type ServerId = index of Sites.servers

// Anything that has to start.
pub type Part = service(ServiceId) | system(SystemId) | server(ServerId)

pub fn systems_among(parts: [Part]) -> List<SystemId> {
  parts.filter_map(part => if part is :system(id) { id } else { none })
}

// Something that a standby server points to, and that the standby site doesn't have.
pub type Stray = production(target: Text, owner: SystemId?) | unknown(target: Text)

pub type Sites {
  pub readonly services: List<Service>,
  pub readonly systems: List<System>,
  pub readonly servers: List<Server>,
  // Every part has an entry, which lists the parts that its own inventory says it depends on.
  pub readonly dependencies: Map<Part, List<Part>> = Map(),
  // Only a server that has strays has an entry.
  pub readonly strays: Map<ServerId, List<Stray>> = Map(),
  // The servers that are reserved for each system, in the inventory's order.
  pub readonly reserved: Pairing = Pairing.new(),
  pub readonly orphans: Map<ServerId, Orphan> = Map(),
  pub readonly systems_by_role: Map<Role, List<SystemId>> = Map(),
  pub readonly servers_by_role: Map<Role, List<ServerId>> = Map(),
  // The same roles, with only the servers that have no `stands_in_for`.
  pub readonly free_by_role: Map<Role, List<ServerId>> = Map(),
}

pub spec fn Sites.has_parts_of(self, given: Inventories) -> Bool {
  identical(@services, given.production.services)
    and identical(@systems, given.production.systems)
    and identical(@servers, given.standby.systems)
}

pub spec fn are_by_role(systems: [System], by_role: Map<Role, List<SystemId>>) -> Bool {
  every role, ids in by_role {
    not ids.is_empty()
      and every id in ids { Int(id) < systems.size and systems[Int(id)].role == role }
  }
    and every id: SystemId {
      Int(id) >= systems.size or (by_role.get(systems[Int(id)].role) is some(ids) and ids.has(id))
    }
}

pub fn Sites.new(given: Inventories) -> Sites {
  claim if succeeds { result.has_parts_of(given) }

  // A service or a system depends on all that its inventory names, and on nothing else.
  claim every id: ServiceId {
    if succeeds and given.production.services.get(Int(id)) is some(service) {
      result.dependencies.get(:service(id)) is some(parts)
        and are_named(given, :production, parts, service.depends_on)
    }
  }

  claim every id: SystemId {
    if succeeds and given.production.systems.get(Int(id)) is some(system) {
      result.dependencies.get(:system(id)) is some(parts)
        and are_named(given, :production, parts, system.depends_on)
    }
  }

  // Every entry of a server's is followed, and all that it leads to is kept.
  claim every id: ServerId {
    if succeeds and Int(id) < given.standby.systems.size {
      result.dependencies.get(:server(id)) is some(parts)
        and is_wired(given, id, parts, result.strays.get(id) else [])
    }
  }

  // No production address is lost, whatever else either inventory says.
  claim every id: ServerId {
    every host: Host {
      if succeeds and points_to_production(given, id, host) {
        result.strays.get(id) is some(found)
          and any stray in found { stray is :production(target, _) and target == host.text() }
      }
    }
  }

  // A URL that has one after its host is refused.
  claim every id: ServerId {
    if succeeds and given.standby.systems.get(Int(id)) is some(server) {
      every entry in server.depends_on { not hides_production(given, entry) }
    }
  }

  // No standby domain or network hides a system that's pointed to by its name.
  claim every id: ServerId {
    if succeeds and Int(id) < given.standby.systems.size {
      result.dependencies.get(:server(id)) is some(parts)
        and keeps_names(given, id, parts, result.strays.get(id) else [])
    }
  }

  claim if succeeds { are_as_given(given, result.reserved, result.orphans) }

  // The index of roles, which the claims about outdated servers read, is right.
  claim if succeeds {
    are_by_role(given.production.systems, result.systems_by_role)
  }

  given.check_resources()
  sites = Sites {
    services: given.production.services,
    systems: given.production.systems,
    servers: given.standby.systems,
  }

  production = Directory.of_production(sites, given)
  standby = Directory.of_standby(sites, proof_only(given))
  var dependencies = Map<Part, List<Part>>(), strays = Map<ServerId, List<Stray>>()
  var systems_by_role = Map<Role, List<SystemId>>(), servers_by_role = Map<Role, List<ServerId>>()
  for id: ServiceId, service in sites.services {
    invariant every done: ServiceId {
      if Int(done) < Int(id) and given.production.services.get(Int(done)) is some(earlier) {
        dependencies.get(:service(done)) is some(parts)
          and are_named(given, :production, parts, earlier.depends_on)
      }
    }

    dependencies[:service(id)] = production.find_all(service.name, service.depends_on)
  }

  for id: SystemId, system in sites.systems {
    invariant every done: SystemId {
      if Int(done) < Int(id) and given.production.systems.get(Int(done)) is some(earlier) {
        dependencies.get(:system(done)) is some(parts)
          and are_named(given, :production, parts, earlier.depends_on)
      }
    }

    invariant are_by_role(given.production.systems[..Int(id)], systems_by_role)

    dependencies[:system(id)] = production.find_all(system.name, system.depends_on)
    systems_by_role.get_or_insert(system.role, []).push(id)
  }

  for id: ServerId, server in sites.servers {
    invariant every done, _ in strays { Int(done) < Int(id) }
    invariant every done: ServerId {
      if Int(done) < Int(id) {
        dependencies.get(:server(done)) is some(parts)
          and is_wired(given, done, parts, strays.get(done) else [])
          and keeps_names(given, done, parts, strays.get(done) else [])
      }
    }

    wiring = Wiring.of(given, production, standby, id)
    proof meaning.nothing_is_hidden(given, id, wiring.parts, wiring.strays)
    dependencies[:server(id)] = wiring.parts
    if not wiring.strays.is_empty() { strays[id] = wiring.strays }
    servers_by_role.get_or_insert(server.role, []).push(id)
  }

  Reservations { reserved, orphans } = Reservations.of(sites, proof_only(given), production)
  free_by_role = free_servers(sites)
  Sites {
    ..sites,
    dependencies,
    strays,
    reserved,
    orphans,
    systems_by_role,
    servers_by_role,
    free_by_role,
  }
}

fn free_servers(sites: Sites) -> Map<Role, List<ServerId>> {
  var by_role = Map<Role, List<ServerId>>()
  for id: ServerId, server in sites.servers {
    edit free = by_role.get_or_insert(server.role, [])
    if server.stands_in_for is none { free.push(id) }
  }

  by_role
}

pub spec fn Sites.has(self, part: Part) -> Bool { @dependencies.has(part) and @is_in_range(part) }

pub spec fn Sites.is_in_range(self, part: Part) -> Bool {
  match part {
    :service(id) => Int(id) < @services.size
    :system(id) => Int(id) < @systems.size
    :server(id) => Int(id) < @servers.size
  }
}

// Whether a part's own inventory says that it depends on another.
pub spec fn Sites.lists(self, part: Part, needed: Part) -> Bool {
  @dependencies.get(part) is some(listed) and listed.has(needed)
}

pub fn Sites.system_ids(self) -> List<SystemId> {
  claim result.size == @systems.size and every at, id in result { Int(id) == at }

  List.filled_by(@systems.size, at => SystemId.at(@systems, at))
}

pub fn Sites.server_ids(self) -> List<ServerId> {
  claim result.size == @servers.size and every at, id in result { Int(id) == at }

  List.filled_by(@servers.size, at => ServerId.at(@servers, at))
}

pub fn Sites.name(self, part: Part) -> Str {
  match part {
    :service(id) => @services[id].name
    :system(id) => @systems[id].name
    :server(id) => @servers[id].name
  }
}

pub fn Sites.strays_of(self, server: ServerId) -> [Stray] {
  claim if @strays.has(server) { result == @strays[server] } else { result.is_empty() }

  @strays.get(server) else []
}

pub fn Sites.find_service(self, name: Str) -> ServiceId? {
  key = lookup_key(name)
  ServiceId.at(@services, try @services.find_where(each => lookup_key(each.name) == key))
}

// The services, most critical first. Within a tier they keep the inventory's order.
pub fn Sites.services_by_tier(self) -> List<ServiceId> {
  claim every id: ServiceId { result.has(id) == (Int(id) < @services.size) }

  ids = List.filled_by(@services.size, at => ServiceId.at(@services, at))
  ids.sorted_by(id => @services[id].tier)
}
