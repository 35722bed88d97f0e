// The two inventories, as their files hold them. In the code, a "system" is at the production site
// and a "server" is at the standby site.
import json { Json }
import scan
import unicode
import ./address { Pattern, ServerAddress }
import ./span { Span }

pub type Name = Text where not unicode.trim(it).is_empty(), "can't be blank"
pub type Amount = Int where it >= 0
pub type Positive = Int where it >= 1

// Amounts of whichever resources matter to a role, such as cpus, storage_gb or sessions.
pub type Capacity = Map<Text, Amount>

// Case, and spaces at either end, don't make a role different.
pub type Role { key: Text }

pub Role is Equal

pub Role is Shown {
  fn text(self) -> Text { @key }
}

pub Role is FromText {
  misfit = "can't be blank"

  fn read(text: Str) -> Role? {
    key = unicode.name_key(text)
    if key.is_empty() { none } else { Role { key } }
  }
}

pub data Service is Json {
  name: Name,
  tier: Positive,  // 1 is the most critical.
  depends_on: Dependencies,
  start_time: Span = Span { length: 0s },
  target: Span? = none,
}

// A service that depended on nothing would be called ready at an empty site.
pub type Dependencies = List<Name> where not it.is_empty(), "can't be empty"

pub data System is Json {
  name: Name,
  role: Role,
  version: Name,
  also_accepts: List<Name> = [],
  capacity: Capacity = Map(),
  max_servers: Positive = 1,
  max_backup_age: Span? = none,
  addresses: List<Pattern> = [],
  depends_on: List<Name> = [],
}

pub data Server is Json {
  name: Name,
  role: Role,
  version: Name,
  capacity: Capacity = Map(),
  backup_age: Span? = none,
  start_time: Span,
  addresses: List<ServerAddress> = [],
  depends_on: List<Name> = [],
  stands_in_for: Name? = none,
}

pub type Services = List<Service> where not it.is_empty(), "can't be empty"

pub data Production is Json {
  addresses: List<Pattern> = [],
  services: Services,
  systems: List<System>,
}

pub data Standby is Json { outside: List<Pattern> = [], systems: List<Server> }

pub data Inventories { production: Production, standby: Standby }

pub type Site = production | standby

// A mistake in one site's inventory.
pub data Mistake { site: Site, message: Text }

// Two resources that differ only in case may be one, like CPUs and cpus, or not, like Mbps and
// MBps.
pub fn Inventories.check_resources(self) {
  listed = @production.systems.map(system => (Site.production, system.name, system.capacity))
    + @standby.systems.map(server => (Site.standby, server.name, server.capacity))
  var first_uses = Map<Text, (Text, Name)>()
  for (site, owner, capacity) in listed {
    for resource, _ in capacity {
      (first, first_owner) =
        first_uses.get_or_insert(unicode.fold_full(resource), (resource, owner))
      if first == resource { continue }
      fail Mistake {
        site,
        message: "the resources \"{first}\" of \"{first_owner}\" "
          + "and \"{resource}\" of \"{owner}\" differ only in case",
      }
    }
  }
}

pub fn read_production(source: [u8]) -> Production { decode<Production>(:production, source) }

pub fn read_standby(source: [u8]) -> Standby { decode<Standby>(:standby, source) }

// An unknown field is refused, since a misspelled requirement would otherwise count as met.
fn decode<T: Json + Owned>(site: Site, source: [u8]) -> T {
  json.decode_strict<T>(source) catch e {
    reason = "{e.reason}"
    var message = ""
    if e.offset is some(offset) and not reason.starts_with("line ") {
      message.add("line {scan.position(source.utf8_lossy(), offset).line}: ")
    }

    if not e.path.is_empty() { message.add("{e.path}: ") }
    fail Mistake { site, message: "{message}{reason}" }
  }
}
