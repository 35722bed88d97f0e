// Looks up what the names and addresses in the inventories mean.
import unicode
import ./address { Host, Pattern, later_hosts }
import ./inventory { Inventories, Mistake, Site }
import ./meaning {
  answers_at, are_named, hides_production, is_address_of, is_known_name, is_named, is_reached_by,
  is_wired, keeps, key_of, leads_to, lists_address, lists_host, means, name_means, site_of,
}
import ./naming { lookup_key, printed_name }
import ./sites { Part, ServerId, ServiceId, Sites, Stray, SystemId }

// The names and addresses of one site. An address that's the site's, but no system's, has no part.
pub type Directory {
  site: Site,
  names: Map<Text, Part> = Map(),
  hosts: Map<Host, List<Part>> = Map(),
  ranges: List<(Pattern, Part?)> = [],
}
  claim every _, parts in @hosts { not parts.is_empty() }
  claim every range in @ranges { range.0 is not :host(_) or range.1 is none }

pub spec fn Directory.lists(self, owner: Part?, pattern: Pattern) -> Bool {
  if pattern is :host(host) and owner is some(part) {
    @hosts.get(host) is some(parts) and parts.has(part)
  } else {
    @ranges.has((pattern, owner))
  }
}

pub spec fn Directory.has_addresses_of(self, given: Inventories, site: Site) -> Bool {
  opaque
  every owner: Part? {
    every pattern: Pattern {
      @lists(owner, pattern) == lists_address(given, site, owner, pattern)
    }
  }
}

pub spec fn Directory.has_names_of(self, given: Inventories, site: Site) -> Bool {
  opaque
  @site == site and every key: Text {
    every part: Part {
      (@names.get(key) == part) == (site_of(part) == site and key_of(given, part) == key)
    }
  }
}

pub fn Directory.of_production(sites: Sites, given: Inventories) -> Directory {
  proved require sites.has_parts_of(given)
  claim if succeeds { result.has_names_of(given, :production) }
  claim if succeeds { result.has_addresses_of(given, :production) }

  var directory = Directory { site: :production }
  for id: ServiceId, service in sites.services {
    invariant every key: Text {
      every part: Part {
        (directory.names.get(key) == part)
          == (key_of(given, part) == key and (part is :service(done) and Int(done) < Int(id)))
      }
    }

    directory.add(:service(id), service.name, [])
  }

  for id: SystemId, system in sites.systems {
    invariant every key: Text {
      every part: Part {
        (directory.names.get(key) == part)
          == (key_of(given, part) == key
            and (part is :service(_) or (part is :system(done) and Int(done) < Int(id))))
      }
    }

    invariant every owner: Part? {
      every pattern: Pattern {
        directory.lists(owner, pattern)
          == (owner is some(:system(done))
            and Int(done) < Int(id)
            and lists_address(given, :production, owner, pattern))
      }
    }

    directory.add(:system(id), system.name, system.addresses)
  }

  for at, address in given.production.addresses {
    invariant every part: Part {
      every pattern: Pattern {
        directory.lists(part, pattern) == lists_address(given, :production, part, pattern)
      }
    }

    invariant every pattern: Pattern {
      directory.lists(none, pattern) == given.production.addresses[..at].has(pattern)
    }

    directory.ranges.push((address, none))
  }

  directory
}

pub fn Directory.of_standby(sites: Sites, given: ProofOnly<Inventories>) -> Directory {
  proved require sites.has_parts_of(given)
  claim if succeeds { result.has_names_of(given, :standby) }
  claim if succeeds { result.has_addresses_of(given, :standby) }

  var directory = Directory { site: :standby }
  for id: ServerId, server in sites.servers {
    invariant every key: Text {
      every part: Part {
        (directory.names.get(key) == part)
          == (key_of(given, part) == key and (part is :server(done) and Int(done) < Int(id)))
      }
    }

    invariant every owner: Part? {
      every pattern: Pattern {
        directory.lists(owner, pattern)
          == (owner is some(:server(done))
            and Int(done) < Int(id)
            and lists_address(given, :standby, owner, pattern))
      }
    }

    directory.add(:server(id), server.name, server.addresses.map(address => address.pattern))
  }

  directory
}

fn Directory.add(edit self, part: Part, name: Str, addresses: [Pattern]) {
  claim @site == old @site
  claim if succeeds {
    every key: Text {
      every other: Part {
        (@names.get(key) == other)
          == ((old @names).get(key) == other or (other == part and key == lookup_key(name)))
      }
    }
  }

  claim if succeeds {
    every owner: Part? {
      every pattern: Pattern {
        @lists(owner, pattern)
          == ((old self).lists(owner, pattern) or (owner == part and addresses.has(pattern)))
      }
    }
  }

  if @find(name) is not none {
    fail Mistake { site: @site, message: "the name \"{name}\" is used twice" }
  }

  @names[lookup_key(name)] = part
  for pattern in addresses {
    if pattern is :host(host) {
      @hosts.get_or_insert(host, []).push(part)
    } else {
      @ranges.push((pattern, part))
    }
  }
}

fn Directory.find(self, name: Str) -> Part? { try @names.get(lookup_key(name)) }

pub fn Directory.find_system(self, name: Str) -> SystemId? {
  claim every given: Inventories {
    if @has_names_of(given, :production) {
      every id: SystemId {
        (result == id) == is_named(given, :production, :system(id), name)
      }
    }
  }

  if @find(name) is some(:system(id)) { id } else { none }
}

pub fn Directory.find_all(self, dependent: Str, names: [inventory.Name]) -> List<Part> {
  claim every given: Inventories {
    if succeeds and @has_names_of(given, @site) { are_named(given, @site, result, names) }
  }

  var parts = Set<Part>()
  for at, name in names {
    invariant every done in 0..at {
      @names.get(lookup_key(names[done])) is some(found) and parts.has(found)
    }

    invariant every found in parts {
      any done in 0..at { @names.get(lookup_key(names[done])) == found }
    }

    part = @find(name) else fail Mistake {
      site: @site,
      message: "\"{dependent}\" depends on \"{name}\", which isn't a service or a system",
    }

    parts.add(part)
  }

  parts.keys()
}

// The parts that answer at an address, those with the narrowest entries for it first, or none if
// the address isn't this site's at all.
fn Directory.owners(self, host: Host) -> List<Part>? {
  claim every given: Inventories {
    if @has_addresses_of(given, @site) { (result is not none) == is_address_of(given, @site, host) }
  }

  claim every given: Inventories {
    if @has_addresses_of(given, @site) and result is some(parts) {
      every part: Part { parts.has(part) == answers_at(given, @site, part, host) }
    }
  }

  listed = @hosts.get(host) else []
  ranges = @ranges
    .filter(((pattern, _)) => pattern.matches(host))
    .sorted_by(((pattern, _)) => pattern.breadth())
  prove Pattern.host(host).covers(host)
  prove every owner: Part? {
    every pattern: Pattern {
      (@lists(owner, pattern) and pattern.covers(host))
        == (ranges.has((pattern, owner))
          or (pattern == :host(host) and owner is some(part) and listed.has(part)))
    }
  }

  prove every part in listed { @lists(part, :host(host)) }
  prove every range in ranges { @lists(range.1, range.0) and range.0.covers(host) }
  prove listed.is_empty() or @lists(listed[0], :host(host))
  prove ranges.is_empty() or (@lists(ranges[0].1, ranges[0].0) and ranges[0].0.covers(host))
  if listed.is_empty() and ranges.is_empty() { return none }
  in_range = ranges.filter_map(((_, part)) => part)
  prove every part: Part {
    every pattern: Pattern {
      if @lists(part, pattern) and pattern.covers(host) { listed.has(part) or in_range.has(part) }
    }
  }

  // Without these two, the second claim takes a long search.
  prove every part in listed + in_range {
    any pattern: Pattern { @lists(part, pattern) and pattern.covers(host) }
  }

  prove every given: Inventories {
    if @has_addresses_of(given, @site) {
      every part in listed + in_range { answers_at(given, @site, part, host) }
    }
  }

  listed + in_range
}

// The standby servers that answer at an entry's host, and the one that the entry names.
fn Directory.reached_by(self, entry: Str, host: Host) -> List<Part> {
  claim every given: Inventories {
    if @has_names_of(given, :standby) and @has_addresses_of(given, :standby) {
      every part: Part { result.has(part) == is_reached_by(given, entry, host, part) }
    }
  }

  var servers = @owners(host) else []
  named = @find(entry) else @find("{host}") else @find(host.with_final_dot())
  if named is some(server) { servers.push(server) }
  servers
}

fn Directory.has_host(self, host: Host) -> Bool {
  claim every given: Inventories {
    if @has_addresses_of(given, @site) { result == lists_host(given, @site, host) }
  }

  prove if @hosts.get(host) is some(parts) { @lists(parts[0], :host(host)) }
  @hosts.has(host) or @ranges.any(((pattern, _)) => pattern.is_one_host() and pattern.matches(host))
}

pub spec fn are_directories_of(
  given: Inventories,
  production: Directory,
  standby: Directory,
) -> Bool {
  production.has_names_of(given, :production)
    and production.has_addresses_of(given, :production)
    and standby.has_names_of(given, :standby)
    and standby.has_addresses_of(given, :standby)
}

// The other servers that a server depends on, and what it points to that the standby site lacks.
pub data Wiring { parts: List<Part> = [], strays: List<Stray> = [] }

pub fn Wiring.of(
  given: Inventories,
  production: Directory,
  standby: Directory,
  id: ServerId,
) -> Wiring {
  proved require are_directories_of(given, production, standby)
  claim if succeeds { is_wired(given, id, result.parts, result.strays) }

  entries = given.standby.systems[Int(id)].depends_on
  var wiring = Wiring {}
  for index, entry in entries {
    invariant every done in 0..index {
      any found: Link {
        means(given, entries[done], found) and keeps(id, wiring.parts, wiring.strays, found)
      }
    }

    invariant every part in wiring.parts {
      part != :server(id) and any each in entries { leads_to(given, each, part) }
    }

    invariant every stray in wiring.strays {
      any each in entries { means(given, each, :stray(stray)) }
    }

    link = follow(given, production, standby, entry) else fail Mistake {
      site: :standby,
      // The entry itself is left out, since it may be a connection string with a password.
      message: "systems[{Int(id)}].depends_on[{index}]: must be a system's name or one address",
    }

    wiring.add(id, link)
  }

  wiring
}

fn Wiring.add(edit self, id: ServerId, link: Link) {
  claim every part: Part {
    @parts.has(part)
      == ((old @parts).has(part)
        or (link is :parts(parts) and parts.has(part) and part != :server(id)))
  }

  claim every stray: Stray {
    @strays.has(stray) == ((old @strays).has(stray) or link == :stray(stray))
  }

  match link {
    :parts(parts) => for part in parts {
      if part != :server(id) { @parts.push_unique(part) }
    }
    :stray(stray) => @strays.push_unique(stray)
  }
}

pub type Link = parts(List<Part>) | stray(Stray)

// Finds what an entry in a standby server's `depends_on` means, or returns none if it's refused.
// Production is asked before the standby site and `outside`, so that neither can hide its address.
fn follow(given: Inventories, production: Directory, standby: Directory, entry: Str) -> Link? {
  proved require are_directories_of(given, production, standby)
  claim if result is some(link) {
    means(given, entry, link)
  } else {
    hides_production(given, entry)
      or (Host.read(unicode.trim(entry)) is none and not is_known_name(given, unicode.trim(entry)))
  }

  prove production.site == :production and standby.site == :standby
  text = unicode.trim(entry)
  if later_hosts(text).any(later => production.owners(later) is not none) { return none }
  host = Host.read(text) else return follow_name(given, text, production, standby)
  if host.is_loopback() { return :parts([]) }
  if production.owners(host) is some(owners) {
    owner: SystemId? = if owners.first() is some(:system(id)) { id } else { none }
    return :stray(:production("{host}", owner))
  }

  // A host has lost any final dot, which a system's name may still have.
  named = follow_name(given, text, production, standby)
    else follow_name(given, "{host}", production, standby)
    else follow_name(given, host.with_final_dot(), production, standby)
  if named is some(:stray(_)) and not standby.has_host(host) { return named }

  servers = standby.reached_by(text, host)
  prove servers.is_empty() or is_reached_by(given, text, host, servers[0])
  if not servers.is_empty() { return :parts(servers) }
  if given.standby.outside.any(pattern => pattern.matches(host)) { return :parts([]) }
  :stray(:unknown("{host}"))
}

fn follow_name(given: Inventories, name: Str, production: Directory, standby: Directory) -> Link? {
  proved require are_directories_of(given, production, standby)
  claim (result is not none) == is_known_name(given, name)
  claim if result is some(link) { name_means(given, name, link) }

  if standby.find(name) is some(server) { return :parts([server]) }
  id = try production.find_system(name)
  :stray(:production(printed_name(name, given.production.systems[Int(id)].name), id))
}
