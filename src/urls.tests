import random

const hosts: List<Text> = ["10.1.4.7", "[fd00::7]", "ehr.main.example", "ehr-db"]

test "whatever a password holds, no part of a login is taken for the host" {
  var rng = random.new(each(0..3000))
  pieces = ["", "1", "pw", "dr.example", "@", "@", "/", "?", "#", ":", ";", ",", "=", "%40"]
  password = List.filled_by(rng.below(6), _ => "{pieces[rng.below(pieces.size)]}").join("")
  real = hosts[rng.below(hosts.size)]
  place = if rng.below(2) == 0 { "{real}:1433" } else { real }
  for text in [
    "postgres://app:{password}@{place}/records",
    "postgres://{place}/records?user=app&password={password}",
    "jdbc:sqlserver://{place};user=app;password={password}",
    "jdbc:db2://{place}/records:password={password};",
  ] {
    expect Host.read(text) is none or Host.read(text) == host("{real}:1")
  }
}

test "however a URL names a second host, it's refused" {
  first = each("dr-db", "localhost", "app:secret@10.2.4.7:5432")
  second = "{hosts[each(0..hosts.size)]}{each("", ":5432")}"
  rest = each(
    ",{second}/records",
    ",app:secret@{second}/records",
    "/records,postgres://{second}/records",
    "/;postgres://app:secret@{second}/",
    "/records?host={second}",
    "/records?ssl=true&hostaddr=dr-db,{second}",
    "?failoverPartner={second}&ssl=true",
    ";serverName={second}",
    "/records:clientRerouteAlternateServerName={second};",
    "/records?next={"postgres://{second}".percent_encode()}",
  )
  expect Host.read("postgres://{first}{rest}") is none
}

test "a full address is refused under any setting's name" {
  second = "{each("10.1.4.7", "[fd00::7]", "ehr.main.example")}{each("", ":5432")}"
  expect Host.read("postgres://dr-db/records{each("?x=", "?a=1&x=b,", ";", ",")}{second}") is none
}

test "an ordinary login, path or setting doesn't change a URL's host" {
  login = each("", "app@", "app:secret@", "app:P%40ss%2Fw0rd%3B@", "app:c2VjcmV0==@")
  rest = each(
    "",
    "/",
    "/backups/10.1.4.7/ehr.main.example/dump.sql",
    "/ou=people,dc=main,dc=example",
    "/records?ssl=true&sslrootcert=/etc/ca.pem#top",
    "/records?serverTimezone=UTC&trustServerCertificate=true&enabledTLSProtocols=TLSv1.2",
    "/records?oracle.net.timeout=1.5",
  )
  real = hosts[each(0..hosts.size)]
  expect Host.read("https://{login}{real}{each("", ":443")}{rest}") == host("{real}:1")
}

test "only the pieces show a host that's in a path, or that's escaped beside a bad escape" {
  text = "x://dr-db/{each("10.2.4.7/a", "?a=10.2.4.7%3A80&b=%ff", "?a=10.2.4.7%3A80&b=%zz")}"
  expect Host.read(text) == host("dr-db") and later_hosts(text).has(host("10.2.4.7"))
  expect Host.read("x://dr-db/?a=10.2.4.7%3A80") is none
}
