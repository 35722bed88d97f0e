fn host(text: Str) -> Host { Host.read(text) else panic("not a host") }

fn matches(pattern: Str, text: Str) -> Bool {
  (Pattern.read(pattern) else panic("not a pattern")).matches(host(text))
}

test "every spelling of a name is the same host" {
  spelling = each(
    "DB.Main.Example",
    "db.main.example.",
    "db.main.example:1433",
    "ldaps://DB.main.example:636/dc=main",
    "postgres://app:secret@db.main.example./records?ssl=true",
    "jdbc:postgresql://db.main.example:5432/records",
  )
  expect "{host(spelling)}" == "db.main.example"
}

test "every spelling of an IP address is the same host" {
  spelling = each(
    "10.1.2.3",
    "10.1.2.3:104",
    "https://10.1.2.3/",
    "::ffff:10.1.2.3",
    "[::ffff:a01:203]:443",
    "https://[::ffff:10.1.2.3]:8443/",
  )
  expect "{host(spelling)}" == "10.1.2.3"
  expect host("FD00:0:0::0001") == host("[fd00::1]:53")
}

test "text that could mean another host, or several, is refused" {
  text = each(
    "",
    "a..b",
    "old san",
    "10.1",
    "010.1.2.3",
    "hl7://010.1.2.3",
    "10.1.0.0/16",
    "db,10.1.2.3",
    "mongodb://dr-db,10.1.2.3/records",
    "jdbc:sqlserver://dr-db;failoverPartner=10.1.2.3",
    "Server=10.1.2.3;Database=records",
    "file:///etc/hosts",
  )
  expect Host.read(text) is none
}

test "a network holds just its own addresses" {
  expect matches("10.1.0.0/16", "10.1.0.0") and matches("10.1.0.0/16", "10.1.255.255:80")
  expect not matches("10.1.0.0/16", "10.2.0.0") and not matches("10.1.0.0/16", "db")
  expect matches("10.1.2.3/16", "10.1.9.9") and matches("fd00::/8", "fd12::1")
}

test "a standby server's address is refused if its prefix is no good" {
  expect ServerAddress.read(each("10.2.0.5/33", "10.2.0.5/", "fd00::5/129", "db/24")) is none
}

// The IPv6 networks that carry an IPv4 address, and some that don't.
const ipv6_starts: List<Text> = ["2002:", "64:ff9b::", "::ffff:", "::", "fd00::", "2001:db8::"]

test "an IP address is in its own entry and in each network around it" (high: u16, low: u16) {
  start = ipv6_starts[each(0..ipv6_starts.size)]
  text = "{start}{high.hex(1)}:{low.hex(1)}{if start == "2002:" { "::1" } else { "" }}"
  for pointer in [text, "[{text}]:443", "https://[{text}]/"] {
    for listed in [text, "[{text}]:80", "https://[{text}]/"] { expect matches(listed, pointer) }
    for bits in [96, 112, 128] { expect matches("{text}/{bits}", pointer) }
    if start == "::ffff:" { continue }  // That's an IPv4 address, in no wider IPv6 network.
    for bits in [0, 16, 48, 64] { expect matches("{text}/{bits}", pointer) }
  }
}

test "an IPv6 address that leads to an IPv4 one is in that one's entry too" {
  pointer = each("::ffff:10.1.4.7", "64:ff9b::10.1.4.7", "2002:a01:407::1")
  expect matches(each("10.1.4.7", "10.1.4.7:80", "10.1.0.0/16"), pointer)
  expect not matches(each("10.1.4.8", "10.1.4.8:80", "10.2.0.0/16"), pointer)
}

test "however a range of IP addresses is written, it's refused or it holds its members" {
  numbers = ["10", "1", "4", "7"]
  fixed = each(1..4)
  (start, free) = ("{numbers[..fixed].join(".")}.", 4 - fixed)
  first = start + List.filled(free, "0").join(".")
  last = start + List.filled(free, "255").join(".")
  joiner = each("-", "_", "to", "..", " - ", ",")
  range = each(
    "{first}{joiner}{last}",
    "{first}{joiner}255",
    start + List.filled(free, "0{joiner}255").join("."),
    start + List.filled(free, "{each("x", "X", "xxx", "*")}").join("."),
    "{start}x",
    "{first}{each("/", "_", "-")}{8 * fixed}",
  )
  expect Pattern.read(range) is none or matches(range, "10.1.4.7")
}

test "an IP address with words for its last numbers is refused, wherever it's written" {
  words = ["4", "x", "Y", "n", "nnn", "any", "0-255", "host_id"]
  (third, fourth) = (words[each(0..words.size)], words[each(1..words.size)])
  range = each("10.1.{third}.{fourth}", "10.{fourth}.{third}.{each("a", "n", "Z")}")
  for text in ["{range}", "{range}.", "{range}:80", "tcp://{range}/"] {
    expect Host.read(text) is none
    expect Pattern.read(text) is none and ServerAddress.read(text) is none
  }
}

test "a likely range is still a name in a domain or a setting, and a garbled IP address isn't" {
  expect Pattern.read("*.10.1.x.y") is not none and Pattern.read("*.10.1.x.x") is none
  expect Host.read("http://dr-db/?peer=10.1.x.y") is none
  expect Host.read("http://dr-db/?peer=10.1.x.x") == host("dr-db")
}

test "a network with a scheme in front is refused where networks are listed" {
  ip = each("10.1.0.0", "[fd00::]", "[::ffff:10.1.0.0]")
  start = "{each("tcp://", "jdbc:x://app@")}{ip}{each("", ":80")}"
  text = "{start}/{each(0..200)}{each("", "?a=1")}"
  expect Pattern.read(text) is none and ServerAddress.read(text) is none
  expect Host.read(text) == host("{ip}:1")
  expect matches("{start}/", text) and matches("{start}/v16", text) and matches("x://db/16", "db")
}

test "a name can still have numbers in it" {
  name = each(
    "3par-01",
    "10-1-4-7",
    "web.1",
    "1.pool.example",
    "10.1.4.7.nip.example",
    "x",
    "0.pool.ntp.org",
    "10.1.example",
    "db.1.4.n",
  )
  expect "{host(name)}" == name
}

test "a domain holds just its own names" {
  expect matches("*.Main.Example", "a.b.main.example") and matches("*.main.example", "main.example")
  expect not matches("*.main.example", "domain.example")
  expect not matches("*.main.example", "main.example.org")
}

expect matches("db:1433", "DB:5432") and not matches("db", "db2")
expect host("localhost:80").is_loopback() and host("::1").is_loopback()
expect not host("10.0.0.1").is_loopback()
