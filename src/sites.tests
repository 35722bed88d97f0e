import addr
import json
import random
import ./inventory { Mistake }
import ./samples { patterns, replica, server, server_addresses, service, sites_of, system }

// What a standby server that has these entries is found to depend on.
fn followed(entries: [Str]) -> Text {
  sites = sites_of(
    [service("Records", 1, ["db"])],
    [
      System { ..system("db", "sql"), addresses: patterns(["192.0.2.7", "db.vendor.example"]) },
      System {
        ..system("dns", "dns"),
        addresses: patterns(["198.51.100.0/24", "*.ns.dr.example"]),
      },
      system("Main SAN", "storage"),
    ],
    [
      Server { ..server("dr-app", "app", entries), addresses: server_addresses(["10.2.0.1"]) },
      Server { ..server("dr-db", "sql"), addresses: server_addresses(["10.2.0.2", "10.2.0.9"]) },
      Server { ..server("dns", "dns"), addresses: server_addresses(["10.1.0.53", "10.2.0.9"]) },
      server("Spare SAN", "storage"),
      Server {
        ..server("vm", "host"),
        addresses: server_addresses(["10.4.0.2", "10.4.0.3:80", "vm.dr.example"]),
      },
      Server {
        ..server("rack", "host"),
        addresses: server_addresses(["10.4.0.0/24", "*.dr.example"]),
      },
    ],
  )
  first_wiring(sites)
}

// The first standby server's dependencies and strays.
fn first_wiring(sites: Sites) -> Text {
  id = ServerId.at(sites.servers, 0)
  var found = sites.dependencies[:server(id)].map(part => "{sites.name(part)}")
  for stray in sites.strays_of(id) {
    found.push(match stray {
      :production(target, some(owner)) => "production {target} of {sites.systems[owner].name}"
      :production(target, none) => "production {target}"
      :unknown(target) => "unknown {target}"
    })
  }

  found.join(", ")
}

test "a standby server is found by its name or its address" {
  expect followed(["DR-DB", "dr-db:1433", " 10.2.0.2 ", "spare san"]) == "dr-db, Spare SAN"
}

test "a shared address needs all that have it" { expect followed(["10.2.0.9"]) == "dr-db, dns" }

test "a server's network or domain counts, even if another server lists the host itself" {
  expect followed([each("10.4.0.77", "a.dr.example")]) == "rack"
  expect followed([each("10.4.0.2", "10.4.0.3", "vm.dr.example")]) == "vm, rack"
}

test "a name that both sites use means the standby one" { expect followed(["dns"]) == "dns" }

test "a server's own address, and what's outside both sites, need nothing" {
  expect followed(["dr-app", "10.2.0.1", "localhost:80", "https://api.vendor.example/v1"]) == ""
}

test "production is found by a system's address, the site's network or a system's name" {
  expect followed(["192.0.2.7:1433"]) == "production 192.0.2.7 of db"
  expect followed(["10.1.9.9", "https://10.1.9.9/"]) == "production 10.1.9.9"
  expect followed(["sql://user:secret@DB/records"]) == "production db of db"
  expect followed(["198.51.100.9"]) == "production 198.51.100.9 of dns"
  expect followed(["Main SAN"]) == "production Main SAN of Main SAN"
}

test "the standby inventory can't hide a production address" {
  expect followed(["10.1.0.53"]) == "production 10.1.0.53"
  expect followed(["a.ns.dr.example"]) == "production a.ns.dr.example of dns"
  expect followed(["db.vendor.example"]) == "production db.vendor.example of db"
}

// Names that a system can have, each with a domain or a network that holds it.
const covered_names: List<(Text, Text)> = [
  ("db.corp.example", "*.corp.example"),
  ("db.corp.example", "*.db.corp.example"),
  ("db.corp.example.", "*.corp.example"),
  ("db", "*.db"),
  ("10.3.0.6", "10.3.0.6/31"),
  ("10.3.0.6", "0.0.0.0/0"),
  ("10.3.0.6", "::ffff:10.3.0.0/120"),
  ("fd00::6", "fd00::6/127"),
  ("fd00::6", "fd00::/32"),
]

fn each_spelling(name: Str) -> Text {
  host = if name.has(':') { "[{name}]" } else { "{name}" }
  each("{name}", "{host.upper_ascii()}:5432", "https://app@{host}/records")
}

// What an entry leads to, where production has a system of this name and a proxy has `addresses`.
fn followed_past(entry: Str, name: Str, addresses: [Str], others: [Server] = []) -> Text {
  proxy = Server { ..server("proxy", "proxy"), addresses: server_addresses(addresses) }
  servers = [server("dr-app", "app", [entry]), proxy] + others
  first_wiring(sites_of([service("Records", 1, [name])], [system(name, "sql")], servers))
}

test "a production system's name is taken by that very host, and by no domain or network" {
  (name, wide) = covered_names[each(0..covered_names.size)]
  entry = each_spelling(name)
  expect followed_past(entry, name, [wide, "10.9.9.9", "other"]) == "production {name} of {name}"
  expect followed_past(entry, name, [wide, each_spelling(name)]) == "proxy"
}

test "a standby system's name leads to it, as well as to any whose addresses match" {
  (name, wide) = covered_names[each(0..covered_names.size)]
  in_production = each(name[..], "main")
  found = followed_past(each_spelling(name), in_production, [each(wide, name)], [server(name, "x")])
  expect found == "proxy, {name}"
}

test "a production address outranks a standby system's name and its very host" {
  name = "10.1.0.6"
  expect followed_past(each_spelling(name), "db", [name], [server(name, "sql")])
    == "production {name}"
}

// Where an inventory can list an address.
type Place = on_server | outside | on_system | on_production

// What a pointer leads to, once files are read whose only address is `listed`.
fn followed_in_files(pointer: addr.Addr, listed: Str, place: Place) -> Text {
  var production = `
    {"addresses": [<on_production>], "services": [{"name": "v", "tier": 1, "depends_on": ["db"]}],
     "systems": [{"name": "db", "role": "sql", "version": "1", "addresses": [<on_system>]}]}
    `
  var standby = `
    {"outside": [<outside>], "systems": [
      {"name": "app", "role": "x", "version": "1", "start_time": "0s", "depends_on": ["<pointer>"]},
      {"name": "dr", "role": "x", "version": "1", "start_time": "0s", "addresses": [<on_server>]}]}
    `
  for other in Place.all {
    entry = if other == place { json.quote(listed) } else { "" }
    production = production.replace("<{other.name}>", entry)
    standby = standby.replace("<{other.name}>", entry)
  }

  first_wiring(Sites.new(Inventories {
    production: inventory.read_production(production),
    standby: inventory.read_standby(standby.replace("<pointer>", "{pointer}")),
  }))
}

fn with_bit_flipped(ip: addr.Addr, bit: Int) -> addr.Addr {
  var bytes = ip.bytes()
  bytes[bit / 8] ^= u8(128 >> (bit % 8))
  addr.from_bytes(bytes) else panic("its size hasn't changed")
}

test "any bit past the prefix makes an entry one host, and only on a standby system" {
  var rng = random.new(each(0..1000))
  (start, shortest) = each(("10.2.77.5", 8), ("fd00:1:2:3:4:5:6:7", 8), ("::ffff:10.2.77.5", 104))
  ip = addr.parse(start) else panic("not an address")
  size = 8 * ip.bytes().size
  prefix = shortest + rng.below(size - shortest)
  first = (addr.Net.new(ip, prefix) else panic("not a prefix")).first
  own = with_bit_flipped(first, prefix + rng.below(size - prefix))
  neighbor = with_bit_flipped(own, prefix + rng.below(size - prefix)).unmapped()

  expect followed_in_files(own, "{own}/{prefix}", :on_server) == "dr"
  expect followed_in_files(neighbor, "{own}/{prefix}", :on_server) == "unknown {neighbor}"
  expect followed_in_files(neighbor, "{first}/{prefix}", :on_server) == "dr"
  for listed in ["{own}/{prefix}", "{first}/{prefix}"] {
    expect followed_in_files(neighbor, listed, :outside) == ""
    expect followed_in_files(neighbor, listed, :on_system) == "production {neighbor} of db"
    expect followed_in_files(neighbor, listed, :on_production) == "production {neighbor}"
  }
}

test "production's IPv6 address is found, even if it has an IPv4 address inside it" {
  address = each("2002:c633:6407::1", "64:ff9b::c633:6407")
  sites = sites_of(
    [service("Records", 1, ["db"])],
    [System { ..system("db", "sql"), addresses: patterns([address]) }],
    [server("dr-db", "sql", [address])],
  )
  expect sites.strays_of(ServerId.at(sites.servers, 0))
    == [Stray.production(address, SystemId.at(sites.systems, 0))]
}

// The production system that's named as having an address, if each lists one of these entries.
fn owner_among(entries: [Text], address: Str) -> Text {
  sites = sites_of(
    [service("Records", 1, [entries[0]])],
    entries.map(entry => System { ..system(entry, "any"), addresses: patterns([entry]) }),
    [server("dr-app", "app", [address])],
  )
  [:production(_, some(owner))] = sites.strays_of(ServerId.at(sites.servers, 0)) else return "none"
  sites.systems[owner].name
}

test "an IP address belongs to the system that lists it, and not to one that lists its network" {
  expect owner_among(["10.1.0.0/16", "10.1.4.7"], "10.1.4.7") == "10.1.4.7"
}

test "in any order, the system with the narrowest entry for an address is the one that's named" {
  // Each list has its narrowest entry first.
  nests: List<List<Text>> = [
    ["10.1.4.7:80", "10.1.4.0/28", "::ffff:10.1.4.0/120", "10.1.0.0/16", "10.0.0.0/8"],
    ["fd00::7", "fd00::/112", "fd00::/64", "fd00::/8"],
    ["db.a.main.example", "*.db.a.main.example", "*.a.main.example", "*.main.example", "*.example"],
  ]

  nest = nests[each(0..nests.size)]
  var rng = random.new(each(0..100))
  entries = nest.filter(_ => rng.below(3) > 0)
  narrowest = entries.first() else return
  var shuffled = copy entries
  rng.shuffle(edit shuffled)
  expect owner_among(shuffled, nest[0]) == narrowest
}

test "an address that nobody has is kept" { expect followed(["10.3.0.1"]) == "unknown 10.3.0.1" }

test "an entry that can't be read is refused, and isn't repeated" {
  expect followed(["dns", "Server=10.1.0.1;Password=secret"]) fails Mistake {
    site: :standby,
    message: "systems[0].depends_on[1]: must be a system's name or one address",
  }
}

test "production can only depend on what it lists" {
  expect sites_of([service("Records", 1, ["bd"])], [system("db", "sql")], []) fails Mistake {
    site: :production,
    message: `"Records" depends on "bd", which isn't a service or a system`,
  }
}

test "a name means one thing at a site" {
  expect sites_of([service("PACS", 1, ["pacs"])], [system("pacs", "images")], []) fails Mistake {
    site: :production,
    message: `the name "pacs" is used twice`,
  }

  expect sites_of(
    [service("A", 1, ["A"])],
    [],
    [server("b", "x"), server("B ", "y")],
  ) fails Mistake { site: :standby, .. }
}

// Each character may change its case, and may be escaped.
fn disguised(edit rng: random.Rng, text: Str) -> Text {
  var result = ""
  for byte in text.bytes {
    cased = if rng.below(4) == 0 { byte.upper_ascii() } else { byte }
    result.add(if rng.below(8) == 0 { "%{cased.hex(2)}" } else { "{Char(cased)}" })
  }

  result
}

const breaks: List<Text> = [
  "/", "?", "=", "&", ",", ";", ":", "+", "(", ")", "[", "]", "~", "%5C", "%20", "%00", "%ff",
]

// A URL that has `word` somewhere after its host, between characters that no host name has.
fn url_around(edit rng: random.Rng, word: Str) -> Text {
  fillers = ["", "a", "6379", "index", "pw%zz"]
  var pieces = List.filled_by(rng.below(4), _ => "{fillers[rng.below(fillers.size)]}")
  pieces.insert(rng.below(pieces.size + 1), disguised(edit rng, word))
  hosts = ["dr-db", "app:secret@dr-db:5432", "localhost", "api.vendor.example", "10.3.0.1"]
  var text = "{["", "jdbc:"][rng.below(2)]}x://{hosts[rng.below(hosts.size)]}"
  for at, piece in pieces {
    text.add(if at == 0 { ["/", "?", "#"][rng.below(3)] } else { breaks[rng.below(breaks.size)] })
    text.add(piece)
  }

  text
}

fn is_refused(entry: Str) -> Bool {
  listed = patterns(["192.0.2.7", "fd00::/64", "ehr_db-1", "*.main.example"])
  systems = [System { ..system("db", "sql"), addresses: listed }]
  servers = [server("dr-app", "app", [entry]), server("dr-db", "sql")]
  _ = sites_of([service("Records", 1, ["db"])], systems, servers) catch mistake {
    return mistake.message == "systems[0].depends_on[0]: must be a system's name or one address"
  }

  false
}

test "a production address is refused wherever it follows a URL's host, however it's written" {
  var rng = random.new(each(0..1000))
  listed = each(
    "10.1.4.7",
    "10.1.4.7.",
    "192.0.2.7",
    "[::ffff:a01:407]",
    "[fd00:0::7]",
    "[fd00::7%25lan]",
    "ehr_db-1",
    "main.example",
    "ehr.main.example.",
    "1.2.main.example",
  )
  expect is_refused(url_around(edit rng, listed))
}

test "a piece of a URL that isn't a production address as a whole passes" {
  piece = each(
    "10.2.4.7",
    "110.1.4.7",
    "10.1.4.7.zip",
    "%7610.1.4.7",
    "10%252E1.4.7",
    "[fd01::10.1.4.7]",
    "ehr_db-10",
    "main.example.org",
    "db",
  )
  expect not is_refused("http://dr-db/{each("", "?a=", "#")}{piece}/x")
}

// Two systems and two servers, of four roles. Each resource goes to the one at its position.
fn sites_with_resources(resources: [(Int, Str)]) -> Sites {
  var systems = [system("a", "web"), system("b", "sql")]
  var servers = [server("c", "dns"), server("d", "ntp")]
  for (at, resource) in resources {
    edit amounts = if at < 2 { systems[at].capacity } else { servers[at - 2].capacity }
    amounts[resource] = 0
  }

  sites_of([service("Records", 1, ["a"])], systems, servers)
}

test "resources that differ only in case are refused, wherever the two are" {
  (one, other) = each(("cpus", "CPUs"), ("Mbps", "MBps"), ("mémoire", "MÉMOIRE"))
  (first, second) = (each(0..4), each(0..4))
  _ = sites_with_resources([(first, one), (second, one), (second, "{other}2")])
  var message = ""
  _ = sites_with_resources([(first, one), (second, other)]) catch mistake {
    message = mistake.message
  }

  expect message.contains("\"{one}\"") and message.contains("\"{other}\"")
}

// Each list has the shortest spelling first.
const ip_spellings: List<List<Text>> = [
  ["fd00::7", "fd00:0::7", "FD00:0000:0:0:0:0:0:0007", "[fd00::0.0.0.7]"],
  ["10.3.0.6", "::ffff:10.3.0.6", "0::FFFF:a03:6", "[::ffff:a03:6]"],
]

test "a standby system finds a name that's an IP address by any spelling, at either site" {
  spellings = ip_spellings[each(0..2)]
  name = spellings[each(0..4)]
  entry = each_spelling(spellings[each(0..4)].trim_chars(ascii_set("[]")))
  wide = each(["fd00::/64", "10.3.0.0/16"], ["other", "10.9.9.9"])
  printed = if entry == name { name } else { spellings[0] }
  expect followed_past(entry, name, wide) == "production {printed} of {name}"
  expect followed_past(entry, each(name[..], "db"), wide, [server(name, "x")])
      .trim_prefix("proxy, ")
    == name
}

test "every other use of a name that's an IP address takes any spelling too" {
  spellings = ip_spellings[each(0..2)]
  (name, other) = (spellings[each(0..4)], spellings[each(0..4)])
  services = [service("Records", 1, [other])]
  sites = sites_of(services, [system(name, "sql")], [replica("dr", "sql", other)])
  expect sites.reserved.holders.size == 1
  expect sites_of([service(name, 1, [name])], [], []).find_service(other) is not none
  expect sites_of(services, [system(name, "sql"), system(other, "sql")], []) fails Mistake { .. }
}
