// What the inventories' names and addresses mean, for claims. Nothing here is built. It looks
// through the inventories as they were read, and shares no table with the code.
import unicode
import ./address { Host, Pattern, later_hosts }
import ./directory { Link }
import ./inventory { Inventories, Name, Site }
import ./naming { lookup_key, printed_name }
import ./sites { Part, ServerId, Stray, SystemId }

pub spec fn site_of(part: Part) -> Site {
  if part is :server(_) { :standby } else { :production }
}

// A part's name, in the form that it's compared in.
pub spec fn key_of(given: Inventories, part: Part) -> Text? {
  match part {
    :service(id) => lookup_key((try given.production.services.get(Int(id))).name)
    :system(id) => lookup_key((try given.production.systems.get(Int(id))).name)
    :server(id) => lookup_key((try given.standby.systems.get(Int(id))).name)
  }
}

pub spec fn is_named(given: Inventories, site: Site, part: Part, name: Str) -> Bool {
  site_of(part) == site and key_of(given, part) == lookup_key(name)
}

// Whether each of these names means something at a site, and `parts` are just what they mean.
pub spec fn are_named(given: Inventories, site: Site, parts: [Part], names: [Name]) -> Bool {
  opaque
  every name in names {
    any part in parts { is_named(given, site, part, name) }
  }
    and every part: Part {
      parts.has(part) == any name in names { is_named(given, site, part, name) }
    }
}

// Whether a server says that it stands in for a system, and has that system's role.
pub spec fn is_reserved_for(given: Inventories, id: ServerId, system: SystemId) -> Bool {
  server = given.standby.systems.get(Int(id)) else return false
  name = server.stands_in_for else return false
  is_named(given, :production, :system(system), name)
    and given.production.systems.get(Int(system))?.role == server.role
}

pub spec fn is_orphan(given: Inventories, id: ServerId) -> Bool {
  server = given.standby.systems.get(Int(id)) else return false
  server.stands_in_for is not none
    and not any system: SystemId { is_reserved_for(given, id, system) }
}

// Whether a site's inventory gives an address to a part, or with no owner, to the site as a whole.
pub spec fn lists_address(given: Inventories, site: Site, owner: Part?, pattern: Pattern) -> Bool {
  part = owner else return site == :production and given.production.addresses.has(pattern)
  site_of(part) == site and match part {
    :service(_) => false
    :system(id) =>
      given.production.systems.get(Int(id)) is some(system) and system.addresses.has(pattern)
    :server(id) => given.standby.systems.get(Int(id)) is some(server)
      and any address in server.addresses { address.pattern == pattern }
  }
}

pub spec fn is_address_of(given: Inventories, site: Site, host: Host) -> Bool {
  opaque
  any owner: Part? {
    any pattern: Pattern {
      lists_address(given, site, owner, pattern) and pattern.covers(host)
    }
  }
}

pub spec fn points_to_production(given: Inventories, id: ServerId, host: Host) -> Bool {
  server = given.standby.systems.get(Int(id)) else return false
  is_address_of(given, :production, host)
    and not host.is_loopback()
    and any entry in server.depends_on { Host.read(unicode.trim(entry)) == host }
}

// Whether an entry is a URL that has a production address somewhere after its host.
pub spec fn hides_production(given: Inventories, entry: Str) -> Bool {
  opaque
  any host in later_hosts(unicode.trim(entry)) { is_address_of(given, :production, host) }
}

pub spec fn answers_at(given: Inventories, site: Site, part: Part, host: Host) -> Bool {
  opaque
  any pattern: Pattern {
    lists_address(given, site, part, pattern) and pattern.covers(host)
  }
}

// Whether a site lists this very host, and not just a domain or a wider network that holds it.
pub spec fn lists_host(given: Inventories, site: Site, host: Host) -> Bool {
  opaque
  any owner: Part? {
    any pattern: Pattern {
      lists_address(given, site, owner, pattern) and pattern.is_one_host() and pattern.covers(host)
    }
  }
}

// Whether a standby server could mean something by this name.
pub spec fn is_known_name(given: Inventories, name: Str) -> Bool {
  opaque
  any part: Part {
    part is not :service(_) and is_named(given, site_of(part), part, name)
  }
}

pub spec fn is_server_name(given: Inventories, name: Str) -> Bool {
  any server: Part { is_named(given, :standby, server, name) }
}

// The name that an entry points to: the whole entry if a system has that name, or else its host.
pub spec fn name_in(given: Inventories, entry: Str) -> Text {
  text = unicode.trim(entry)
  host = Host.read(text) else return text
  if is_known_name(given, text) { return text }
  if is_known_name(given, host.text()) { host.text() } else { host.with_final_dot() }
}

// Whether an entry has a standby server's name. Only a loopback or production address outranks it.
pub spec fn names_server(given: Inventories, entry: Str, server: Part) -> Bool {
  is_named(given, :standby, server, name_in(given, entry))
    and if Host.read(unicode.trim(entry)) is some(host) {
      not host.is_loopback() and not is_address_of(given, :production, host)
    }
}

// Whether an entry has a production system's name, which no standby server has taken over.
pub spec fn names_production(given: Inventories, entry: Str) -> Bool {
  name = name_in(given, entry)
  is_known_name(given, name)
    and not is_server_name(given, name)
    and if Host.read(unicode.trim(entry)) is some(host) {
      not host.is_loopback() and not lists_host(given, :standby, host)
    }
}

// Whether a server's dependencies and strays have each system that it names, at either site.
pub spec fn keeps_names(given: Inventories, id: ServerId, parts: [Part], strays: [Stray]) -> Bool {
  opaque
  server = given.standby.systems.get(Int(id)) else return false
  every entry in server.depends_on {
    every named: Part {
      if names_server(given, entry, named) { named == :server(id) or parts.has(named) }
    }
      and if names_production(given, entry) {
        any stray in strays { stray is :production(_, _) }
      }
  }
}

// A name that both sites use is the standby site's.
pub spec fn name_means(given: Inventories, name: Str, link: Link) -> Bool {
  opaque
  if is_server_name(given, name) {
    link is :parts([server])
      and every part: Part { (part == server) == is_named(given, :standby, part, name) }
  } else {
    link is :stray(:production(target, some(id)))
      and is_named(given, :production, :system(id), name)
      and given.production.systems.get(Int(id)) is some(system)
      and target == printed_name(name, system.name)
  }
}

// Whether a standby server answers at an entry's host, or has the entry's name, or else the host's.
pub spec fn is_reached_by(given: Inventories, text: Str, host: Host, part: Part) -> Bool {
  opaque
  name: Text = if is_server_name(given, text) {
    text
  } else if is_server_name(given, host.text()) {
    host.text()
  } else {
    host.with_final_dot()
  }

  answers_at(given, :standby, part, host) or is_named(given, :standby, part, name)
}

// Whether an entry in a standby server's `depends_on` means this link.
pub spec fn means(given: Inventories, entry: Str, link: Link) -> Bool {
  opaque
  if hides_production(given, entry) { return false }
  text = unicode.trim(entry)
  host = Host.read(text) else return name_means(given, text, link)
  if host.is_loopback() {
    link is :parts([])
  } else if is_address_of(given, :production, host) {
    link is :stray(:production(target, _)) and target == host.text()
  } else if names_production(given, entry) {
    name_means(given, name_in(given, entry), link)
  } else if any part: Part { is_reached_by(given, text, host, part) } {
    link is :parts(parts)
      and every part: Part { parts.has(part) == is_reached_by(given, text, host, part) }
  } else if any pattern in given.standby.outside { pattern.covers(host) } {
    link is :parts([])
  } else {
    link is :stray(:unknown(target)) and target == host.text()
  }
}

// Whether a server's dependencies and strays have all that a link leads to, other than itself.
pub spec fn keeps(id: ServerId, parts: [Part], strays: [Stray], link: Link) -> Bool {
  match link {
    :parts(found) => every part in found { part == :server(id) or parts.has(part) }
    :stray(stray) => strays.has(stray)
  }
}

// Whether a server's dependencies and strays are all that its entries mean, and nothing else.
pub spec fn is_wired(given: Inventories, id: ServerId, parts: [Part], strays: [Stray]) -> Bool {
  opaque
  server = given.standby.systems.get(Int(id)) else return false
  entries = server.depends_on
  every entry in entries {
    any link: Link { means(given, entry, link) and keeps(id, parts, strays, link) }
  }
    and every part in parts {
      part != :server(id) and any entry in entries { leads_to(given, entry, part) }
    }
    and every stray in strays {
      any entry in entries { means(given, entry, :stray(stray)) }
    }
}

pub spec fn leads_to(given: Inventories, entry: Str, part: Part) -> Bool {
  any link: Link {
    means(given, entry, link) and link is :parts(found) and found.has(part)
  }
}

pub proof fn nothing_is_hidden(given: Inventories, id: ServerId, parts: [Part], strays: [Stray]) {
  require is_wired(given, id, parts, strays)
  claim keeps_names(given, id, parts, strays)
  claim every entry in given.standby.systems[Int(id)].depends_on {
    not hides_production(given, entry)
  }

  claim every host: Host {
    if points_to_production(given, id, host) {
      any stray in strays { stray is :production(target, _) and target == host.text() }
    }
  }

  prove every entry in given.standby.systems[Int(id)].depends_on {
    every named: Part {
      if names_server(given, entry, named) and Host.read(unicode.trim(entry)) is some(host) {
        is_reached_by(given, unicode.trim(entry), host, named)
      }
    }
  }
}
