// Looks up what the names and addresses in `depends_on` mean.
import unicode
import ./address { Host, Pattern }
import ./inventory { Inventories, Mistake, Site }
import ./meaning { are_named, is_named, key_of, site_of }
import ./sites { Part, ServerId, ServiceId, Sites, Stray, SystemId }

// The names and addresses of one site. An address that's the site's, but no system's, has no part.
pub type Directory {
  site: Site,
  names: Map<Text, Part> = Map(),
  hosts: Map<Host, List<Part>> = Map(),
  ranges: List<(Pattern, Part?)> = [],
}

// Whether it has just the names that a site's inventory does.
pub spec fn Directory.is_of(self, given: Inventories, site: Site) -> Bool {
  @site == site and every key: Text {
    every part: Part {
      (@names.get(key) == part) == (site_of(part) == site and key_of(given, part) == key)
    }
  }
}

pub fn Directory.of_production(sites: Sites, given: Inventories) -> Directory {
  proved require sites.has_parts_of(given)
  claim if succeeds { result.is_of(given, :production) }

  var directory = Directory { site: :production }
  for id: ServiceId, service in sites.services {
    invariant every key: Text {
      every part: Part {
        (directory.names.get(key) == part)
          == (key_of(given, part) == key and (part is :service(done) and Int(done) < Int(id)))
      }
    }

    directory.add(:service(id), service.name, [])
  }

  for id: SystemId, system in sites.systems {
    invariant every key: Text {
      every part: Part {
        (directory.names.get(key) == part)
          == (key_of(given, part) == key
            and (part is :service(_) or (part is :system(done) and Int(done) < Int(id))))
      }
    }

    directory.add(:system(id), system.name, system.addresses)
  }

  for pattern in given.production.addresses { directory.ranges.push((pattern, none)) }
  directory
}

pub fn Directory.of_standby(sites: Sites, given: ProofOnly<Inventories>) -> Directory {
  proved require sites.has_parts_of(given)
  claim if succeeds { result.is_of(given, :standby) }

  var directory = Directory { site: :standby }
  for id: ServerId, server in sites.servers {
    invariant every key: Text {
      every part: Part {
        (directory.names.get(key) == part)
          == (key_of(given, part) == key and (part is :server(done) and Int(done) < Int(id)))
      }
    }

    directory.add(:server(id), server.name, server.addresses)
  }

  directory
}

fn Directory.add(edit self, part: Part, name: Str, addresses: [Pattern]) {
  claim @site == old @site
  claim if succeeds {
    every key: Text {
      every other: Part {
        (@names.get(key) == other)
          == ((old @names).get(key) == other or (other == part and key == unicode.name_key(name)))
      }
    }
  }

  if @find(name) is not none {
    fail Mistake { site: @site, message: "the name \"{name}\" is used twice" }
  }

  @names[unicode.name_key(name)] = part
  for pattern in addresses {
    if pattern is :host(host) {
      @hosts.get_or_insert(host, []).push(part)
    } else {
      @ranges.push((pattern, part))
    }
  }
}

fn Directory.find(self, name: Str) -> Part? { try @names.get(unicode.name_key(name)) }

pub fn Directory.find_all(self, dependent: Str, names: [inventory.Name]) -> List<Part> {
  claim every given: Inventories {
    if succeeds and @is_of(given, @site) { are_named(given, @site, result, names) }
  }

  var parts = Set<Part>()
  for at, name in names {
    invariant every done in 0..at {
      @names.get(unicode.name_key(names[done])) is some(found) and parts.has(found)
    }

    invariant every found in parts {
      any done in 0..at { @names.get(unicode.name_key(names[done])) == found }
    }

    part = @find(name) else fail Mistake {
      site: @site,
      message: "\"{dependent}\" depends on \"{name}\", which isn't a service or a system",
    }

    parts.add(part)
  }

  parts.keys()
}

// The parts that answer at an address, or none if the address isn't this site's at all.
fn Directory.owners(self, host: Host) -> List<Part>? {
  if @hosts.get(host) is some(parts) { return parts }
  ranges = @ranges.filter(((pattern, _)) => pattern.matches(host))
  if ranges.is_empty() { none } else { ranges.filter_map(((_, part)) => part) }
}

// The other servers that a server depends on, and what it points to that the standby site lacks.
pub data Wiring { parts: List<Part> = [], strays: List<Stray> = [] }

pub fn Wiring.of(
  given: Inventories,
  production: Directory,
  standby: Directory,
  id: ServerId,
) -> Wiring {
  var wiring = Wiring {}
  for index, entry in given.standby.systems[Int(id)].depends_on {
    link = follow(given, production, standby, entry) else fail Mistake {
      site: :standby,
      // The entry itself is left out, since it may be a connection string with a password.
      message: "systems[{Int(id)}].depends_on[{index}]: must be a system's name or one address",
    }

    wiring.add(id, link)
  }

  wiring
}

fn Wiring.add(edit self, id: ServerId, link: Link) {
  match link {
    :parts(parts) => for part in parts {
      if part != :server(id) { @parts.push_unique(part) }
    }
    :stray(stray) => @strays.push_unique(stray)
  }
}

type Link = parts(List<Part>) | stray(Stray)

// Finds what an entry in a standby server's `depends_on` means, or returns none if it's unreadable.
// Production is asked before the standby site and `outside`, so that neither can hide its address.
fn follow(given: Inventories, production: Directory, standby: Directory, entry: Str) -> Link? {
  text = unicode.trim(entry)
  host = Host.read(text) else return follow_name(text, production, standby)
  if host.is_loopback() { return :parts([]) }
  if production.owners(host) is some(owners) {
    owner: SystemId? = if owners.first() is some(:system(id)) { id } else { none }
    return :stray(:production("{host}", owner))
  }

  if standby.owners(host) is some(servers) { return :parts(servers) }
  if follow_name(text, production, standby) is some(link) { return link }
  if follow_name("{host}", production, standby) is some(link) { return link }
  if given.standby.outside.any(pattern => pattern.matches(host)) { return :parts([]) }
  :stray(:unknown("{host}"))
}

fn follow_name(name: Str, production: Directory, standby: Directory) -> Link? {
  if standby.find(name) is some(server) { return :parts([server]) }
  :system(id) = try production.find(name) else return none
  :stray(:production(name, id))
}
