// Network addresses, reduced to one spelling each so that they can be compared.
import addr
import url

part urls

// A name is in lower case with no final dot, and an IPv4 address is never in its ::ffff: form.
pub type Host = ip(addr.Addr) | name(Text)

const name_characters = ascii_set_where(c => c is 'a'..='z' | '0'..='9' | '-' | '_')

// Reads a host, a host with a port, or a URL. Only the host is kept, so that a password in a URL
// can't reach the report.
pub fn Host.read(text: Str) -> Host? {
  host = try if text.contains("://") { url_host(text) } else { host_with_port(text) }
  if host is :name(name) and is_likely_a_range(name) { none } else { host }
}

fn host_with_port(text: Str) -> Host? {
  if addr.parse(text) is not none { return bare_host(text) }
  (host, _) = try addr.split_host_port(text)
  bare_host(host)
}

fn bare_host(text: Str) -> Host? {
  if bare_ip(text) is some(ip) { return :ip(ip) }
  :name(try host_name(text))
}

pub fn bare_ip(text: Str) -> addr.Addr? {
  addr.parse(text.trim_prefix("[").trim_suffix("]"))?.unmapped()
}

fn host_name(text: Str) -> Text? {
  name = text.trim_suffix(".").lower_ascii()
  labels = name.split('.').list()
  if labels.all(is_label) and not is_garbled_ip(labels) { name } else { none }
}

fn is_label(label: Str) -> Bool {
  not label.is_empty() and label.bytes.all(c => name_characters.has(c))
}

// A range of IP addresses that passed for a name would match none of its members. Two tests keep
// ranges out, and they're asked in different places.
//
// This one is for text that begins and ends as an IP address does, and is no name anywhere.
// Programs disagree on what 10.1 or 010.0.0.1 means, and 10.1.4.1-9 or 10.1.x.x means many hosts.
fn is_garbled_ip(labels: [Str]) -> Bool {
  last = labels[labels.size - 1]
  is_digits(labels[0]) and (last[0].is_digit() or last.bytes.all(c => c == 'x'))
}

// This one is a guess, for a well-formed name that has words where an IP address has its last
// numbers, like 10.1.4.nnn or 10.x.y.z. So it's asked only of an entry's own host. Such a name is
// still good as a domain, and in a URL's setting it still counts as another host.
fn is_likely_a_range(name: Str) -> Bool {
  [first, second, _, last] = name.split('.').list() else return false
  is_digits(first) and (is_digits(second) or (last.size == 1 and last[0].is_letter()))
}

fn is_digits(text: Str) -> Bool { not text.is_empty() and text.bytes.all(c => c.is_digit()) }

pub Host is Shown {
  fn text(self) -> Text {
    match self {
      :ip(ip) => "{ip}"
      :name(name) => name
    }
  }
}

pub fn Host.with_final_dot(self) -> Text { "{self}." }

// Whether this is a machine's address for itself.
pub fn Host.is_loopback(self) -> Bool {
  match self {
    :ip(ip) => ip.scope() is :loopback
    :name(name) => name == "localhost"
  }
}

// One host, a network such as 10.1.0.0/16, or all the names in a domain, as in *.main.example. An
// IP address is read as a network of one.
pub type Pattern = host(Host) | network(addr.Net) | domain(Text)

pub Pattern is Shown {
  fn text(self) -> Text {
    match self {
      :host(host) => "{host}"
      :network(network) => "{network}"
      :domain(domain) => "*.{domain}"
    }
  }
}

const not_a_pattern = "must be an address, a network such as 10.1.0.0/16, or *.DOMAIN"

pub Pattern is FromText {
  misfit = not_a_pattern

  fn read(text: Str) -> Pattern? {
    if text.strip_prefix("*.") is some(domain) { return :domain(try host_name(domain)) }
    if addr.parse_net_masked(text) is some(network) { return :network(network) }
    host = try Host.read(text)
    :ip(ip) = host else return :host(host)

    // tcp://10.1.0.0/16 is one host as a URL, but was likely meant as a network.
    if url_parts(text) is some(parts) and is_digits(parts.path.trim_prefix("/")) { return none }
    :network(try addr.Net.new(ip, bits_in(ip)))
  }
}

// An entry in a standby server's own addresses. There, one with a bit set past its prefix is just
// that host, since `ip addr` prints 10.2.0.5/24 for it.
pub data ServerAddress { pattern: Pattern }

pub ServerAddress is Shown {
  fn text(self) -> Text { @pattern.text() }
}

pub ServerAddress is FromText {
  misfit = not_a_pattern

  fn read(text: Str) -> ServerAddress? {
    has_host_bits = addr.parse_net_masked(text) is not none and addr.parse_net(text) is none
    ServerAddress { pattern: try Pattern.read(if has_host_bits { text.cut('/').0 } else { text }) }
  }
}

fn bits_in(ip: addr.Addr) -> Int {
  if ip is :v4(_) { 32 } else { 128 }
}

// Of two patterns that match one host, the one that holds fewer hosts has the lower number.
pub fn Pattern.breadth(self) -> Int {
  match self {
    :host(_) => Int.min_value()
    :network(network) => bits_in(network.first) - network.prefix_length
    :domain(domain) => -domain.size
  }
}

pub fn Pattern.is_one_host(self) -> Bool {
  match self {
    :host(_) => true
    :network(network) => network.prefix_length == bits_in(network.first)
    :domain(_) => false
  }
}

// What `matches` says, for claims.
pub spec fn Pattern.covers(self, host: Host) -> Bool {
  if self is :host(only) { host == only } else { @matches(host) }
}

pub fn Pattern.matches(self, host: Host) -> Bool {
  match self {
    :host(only) => host == only
    // A 6to4 or NAT64 address also leads to the IPv4 address that's inside it.
    :network(network) =>
      host is :ip(ip) and (network.contains(ip) or network.contains(ip.destination()))
    :domain(domain) => host is :name(name) and (name == domain or name.ends_with(".{domain}"))
  }
}
