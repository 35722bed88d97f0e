// Both inventories together, with every dependency resolved to the thing that it names.
import unicode
import ./address { Host, Pattern }
import ./inventory { Mistake, Production, Role, Server, Service, Standby, System }

pub type ServiceId = index of Sites.services
pub type SystemId = index of Sites.systems
pub type ServerId = index of Sites.servers

// Anything that has to start.
pub type Part = service(ServiceId) | system(SystemId) | server(ServerId)

pub fn systems_among(parts: [Part]) -> List<SystemId> {
  parts.filter_map(part => if part is :system(id) { id } else { none })
}

// Something that a standby server points to, and that the standby site doesn't have.
pub type Stray = production(target: Text, owner: SystemId?) | unknown(target: Text)

pub type Sites {
  pub readonly services: List<Service>,
  pub readonly systems: List<System>,
  pub readonly servers: List<Server>,
  // Every part has an entry, which lists the parts that its own inventory says it depends on.
  pub readonly dependencies: Map<Part, List<Part>> = Map(),
  // Only a server that has strays has an entry.
  pub readonly strays: Map<ServerId, List<Stray>> = Map(),
  pub readonly systems_by_role: Map<Role, List<SystemId>> = Map(),
  pub readonly servers_by_role: Map<Role, List<ServerId>> = Map(),
}

pub fn Sites.new(production: Production, standby: Standby) -> Sites {
  var sites = Sites {
    services: production.services,
    systems: production.systems,
    servers: standby.systems,
  }

  production_side = Directory.of_production(sites, production.addresses)
  standby_side = Directory.of_standby(sites)
  for id: ServiceId, service in sites.services {
    sites.dependencies[:service(id)] = production_side.find_all(service.name, service.depends_on)
  }

  for id: SystemId, system in sites.systems {
    sites.dependencies[:system(id)] = production_side.find_all(system.name, system.depends_on)
    sites.systems_by_role.get_or_insert(system.role, []).push(id)
  }

  for id: ServerId, server in sites.servers {
    var dependencies = List<Part>()
    for index, entry in server.depends_on {
      link = follow(entry, production_side, standby_side, standby.outside) else fail Mistake {
        site: :standby,
        // The entry itself is left out, since it may be a connection string with a password.
        message: "systems[{Int(id)}].depends_on[{index}]: must be a system's name or one address",
      }

      match link {
        :parts(parts) => for part in parts {
          if part != :server(id) { dependencies.push_unique(part) }
        }
        :stray(stray) => sites.strays.get_or_insert(id, []).push_unique(stray)
      }
    }

    sites.dependencies[:server(id)] = dependencies
    sites.servers_by_role.get_or_insert(server.role, []).push(id)
  }

  sites
}

pub spec fn Sites.has(self, part: Part) -> Bool {
  @dependencies.has(part) and match part {
    :service(id) => Int(id) < @services.size
    :system(id) => Int(id) < @systems.size
    :server(id) => Int(id) < @servers.size
  }
}

// Whether a part's own inventory says that it depends on another.
pub spec fn Sites.lists(self, part: Part, needed: Part) -> Bool {
  @dependencies.get(part) is some(listed) and listed.has(needed)
}

pub fn Sites.name(self, part: Part) -> Str {
  match part {
    :service(id) => @services[id].name
    :system(id) => @systems[id].name
    :server(id) => @servers[id].name
  }
}

pub fn Sites.strays_of(self, server: ServerId) -> [Stray] {
  claim if @strays.has(server) { result == @strays[server] }

  @strays.get(server) else []
}

pub fn Sites.find_service(self, name: Str) -> ServiceId? {
  key = unicode.name_key(name)
  ServiceId.at(@services, try @services.find_where(each => unicode.name_key(each.name) == key))
}

// The services, most critical first. Within a tier they keep the inventory's order.
pub fn Sites.services_by_tier(self) -> List<ServiceId> {
  claim every id: ServiceId { result.has(id) == (Int(id) < @services.size) }

  ids = List.filled_by(@services.size, at => ServiceId.at(@services, at))
  ids.sorted_by(id => @services[id].tier)
}

// The names and addresses of one site. An address that's the site's, but no system's, has no part.
type Directory {
  site: inventory.Site,
  names: Map<Text, Part> = Map(),
  hosts: Map<Host, List<Part>> = Map(),
  ranges: List<(Pattern, Part?)> = [],
}

fn Directory.of_production(sites: Sites, site_addresses: [Pattern]) -> Directory {
  var directory = Directory { site: :production }
  for id: ServiceId, service in sites.services { directory.add(:service(id), service.name, []) }
  for id: SystemId, system in sites.systems {
    directory.add(:system(id), system.name, system.addresses)
  }

  for pattern in site_addresses { directory.ranges.push((pattern, none)) }
  directory
}

fn Directory.of_standby(sites: Sites) -> Directory {
  var directory = Directory { site: :standby }
  for id: ServerId, server in sites.servers {
    directory.add(:server(id), server.name, server.addresses)
  }

  directory
}

fn Directory.add(edit self, part: Part, name: Str, addresses: [Pattern]) {
  if @find(name) is not none {
    fail Mistake { site: @site, message: "the name \"{name}\" is used twice" }
  }

  @names[unicode.name_key(name)] = part
  for pattern in addresses {
    if pattern is :host(host) {
      @hosts.get_or_insert(host, []).push(part)
    } else {
      @ranges.push((pattern, part))
    }
  }
}

fn Directory.find(self, name: Str) -> Part? { try @names.get(unicode.name_key(name)) }

fn Directory.find_all(self, dependent: Str, names: [inventory.Name]) -> List<Part> {
  var parts = Set<Part>()
  for name in names {
    part = @find(name) else fail Mistake {
      site: @site,
      message: "\"{dependent}\" depends on \"{name}\", which isn't a service or a system",
    }

    parts.add(part)
  }

  parts.keys()
}

// The parts that answer at an address, or none if the address isn't this site's at all.
fn Directory.owners(self, host: Host) -> List<Part>? {
  if @hosts.get(host) is some(parts) { return parts }
  ranges = @ranges.filter(((pattern, _)) => pattern.matches(host))
  if ranges.is_empty() { none } else { ranges.filter_map(((_, part)) => part) }
}

type Link = parts(List<Part>) | stray(Stray)

// Finds what an entry in a standby server's `depends_on` means, or returns none if it's unreadable.
// Production is asked before the standby site and `outside`, so that neither can hide its address.
fn follow(entry: Str, production: Directory, standby: Directory, outside: [Pattern]) -> Link? {
  text = unicode.trim(entry)
  host = Host.read(text) else return follow_name(text, production, standby)
  if host.is_loopback() { return :parts([]) }
  if production.owners(host) is some(owners) {
    owner: SystemId? = if owners.first() is some(:system(id)) { id } else { none }
    return :stray(:production("{host}", owner))
  }

  if standby.owners(host) is some(servers) { return :parts(servers) }
  if follow_name(text, production, standby) is some(link) { return link }
  if follow_name("{host}", production, standby) is some(link) { return link }
  if outside.any(pattern => pattern.matches(host)) { return :parts([]) }
  :stray(:unknown("{host}"))
}

fn follow_name(name: Str, production: Directory, standby: Directory) -> Link? {
  if standby.find(name) is some(server) { return :parts([server]) }
  :system(id) = try production.find(name) else return none
  :stray(:production(name, id))
}
