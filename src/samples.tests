// Short ways to write inventories in tests.
import ./address { Pattern, ServerAddress }
import ./effort { Effort }
import ./faults
import ./inventory { Capacity, Inventories, Production, Role, Server, Service, Standby, System }
import ./outline { Outline }
import ./pairing { Pairing }
import ./schedule { Schedule }
import ./sites { ServerId, Sites, SystemId }
import ./span { Span }

pub fn span(length: Duration) -> Span { Span { length } }

pub fn patterns(texts: [Str]) -> List<Pattern> {
  texts.map(text => Pattern.read(text) else panic("not a pattern"))
}

pub fn server_addresses(texts: [Str]) -> List<ServerAddress> {
  texts.map(text => ServerAddress.read(text) else panic("not an address"))
}

fn names(texts: [Str]) -> List<inventory.Name> { texts.map(text => inventory.Name(text)) }

fn role_named(text: Str) -> Role { Role.read(text) else panic("not a role") }

pub fn capacity(cpus: Int, memory: Int = 0) -> Capacity {
  var amounts: Capacity = Map()
  if cpus > 0 { amounts["cpus"] = cpus }
  if memory > 0 { amounts["memory"] = memory }
  amounts
}

pub fn service(name: Str, tier: Int, depends_on: [Str]) -> Service {
  Service { name, tier, depends_on: names(depends_on) }
}

pub fn system(name: Str, role: Str, depends_on: [Str] = [], cpus: Int = 0) -> System {
  System {
    name,
    role: role_named(role),
    version: "1",
    capacity: capacity(cpus),
    depends_on: names(depends_on),
  }
}

pub fn server(
  name: Str,
  role: Str,
  depends_on: [Str] = [],
  cpus: Int = 0,
  start_time: Duration = 10m,
) -> Server {
  Server {
    name,
    role: role_named(role),
    version: "1",
    capacity: capacity(cpus),
    start_time: span(start_time),
    depends_on: names(depends_on),
  }
}

pub fn replica(name: Str, role: Str, of: Str, depends_on: [Str] = [], cpus: Int = 0) -> Server {
  Server { ..server(name, role, depends_on, cpus), stands_in_for: inventory.Name(of) }
}

// Production has the network 10.1.0.0/16, and *.vendor.example is outside both sites.
pub fn sites_of(services: [Service], systems: [System], servers: [Server]) -> Sites {
  Sites.new(Inventories {
    production: Production { addresses: patterns(["10.1.0.0/16"]), services, systems },
    standby: Standby { outside: patterns(["*.vendor.example"]), systems: servers },
  })
}

// Pairs servers with systems by their positions, as (server, system).
pub fn pairing_of(sites: Sites, pairs: [(Int, Int)]) -> Pairing {
  var pairing = Pairing.new()
  for (server_at, system_at) in pairs {
    pairing.promise(ServerId.at(sites.servers, server_at), SystemId.at(sites.systems, system_at))
  }

  pairing
}

// Each system prefers the servers that suit it in the inventory's order.
pub fn outline_of(sites: Sites, max_steps: Int = 1_000_000) -> Outline {
  var effort = Effort.new(max_steps)
  Outline.new(sites, Schedule.new(sites, Pairing.new()), edit effort, id => {
    servers = sites.servers_by_role.get(sites.systems[id].role) else []
    servers.filter(each => faults.suits(sites.servers[each], sites.systems[id]))
  })
}
