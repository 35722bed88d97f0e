// What the inventories' names and addresses mean, for claims. Nothing here is built. It looks
// through the inventories as they were read, and shares no table with the code.
import unicode
import ./inventory { Inventories, Name, Site }
import ./sites { Part }

pub spec fn site_of(part: Part) -> Site {
  if part is :server(_) { :standby } else { :production }
}

// A part's name, without its case or the spaces around it.
pub spec fn key_of(given: Inventories, part: Part) -> Text? {
  match part {
    :service(id) => unicode.name_key((try given.production.services.get(Int(id))).name)
    :system(id) => unicode.name_key((try given.production.systems.get(Int(id))).name)
    :server(id) => unicode.name_key((try given.standby.systems.get(Int(id))).name)
  }
}

pub spec fn is_named(given: Inventories, site: Site, part: Part, name: Str) -> Bool {
  site_of(part) == site and key_of(given, part) == unicode.name_key(name)
}

// Whether each of these names means something at a site, and `parts` are just what they mean.
pub spec fn are_named(given: Inventories, site: Site, parts: [Part], names: [Name]) -> Bool {
  opaque
  every name in names {
    any part in parts { is_named(given, site, part, name) }
  }
    and every part: Part {
      parts.has(part) == any name in names { is_named(given, site, part, name) }
    }
}
