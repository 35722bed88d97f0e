// Reads URLs. A second host can hide after a URL's own, so that text is read in two ways. Each
// catches what the other misses, and either one gets the URL refused.
//
// `has_host_setting` goes by form, so it also finds a host that neither inventory knows. It has no
// list to check a guess against, and mustn't refuse every path with a dot in it. So it looks only
// at whole settings and list items, as the URL's own program would.
//
// `later_hosts` goes by production's addresses, which its caller looks each piece up in. A piece
// that's only a word does no harm there, and a production address must never be missed. So it
// decodes all that it can, and cuts as finely as it can.
part of address

const setting_separators = ascii_set(",;&")

const outside_names = ascii_set_where(c => not name_characters.has(c) and c != '.')

// How the settings end that send a client to another host, as in `failoverPartner=db2`.
const host_settings: List<Text> = [
  "host", "hosts", "hostname", "addr", "address", "server", "servers", "servername", "partner",
]

fn url_parts(text: Str) -> url.Parts? {
  if text.contains("://") { url.parse(text.trim_prefix("jdbc:")) } else { none }
}

fn url_host(text: Str) -> Host? {
  parts = try url_parts(text)
  if has_unclear_login(parts) or has_host_setting(parts) { return none }
  bare_host(try parts.normalized_host())
}

fn after_host(parts: url.Parts) -> Text {
  "{parts.path}&{parts.query else ""}&{parts.fragment else ""}"
}

// Many connection strings are valid URLs by chance, and their own programs read them differently.
fn has_unclear_login(parts: url.Parts) -> Bool {
  // In `//db;user=app@corp`, the host is in what a URL calls the login.
  if parts.userinfo is some(login) and (login.has(';') or login.has(',')) { return true }

  // In `//app:P@ss/word@db`, it's in what a URL calls the path.
  after_host(parts).has('@')
}

// Text that has a bad escape is read as it's written, with none of it decoded.
fn has_host_setting(parts: url.Parts) -> Bool {
  rest = after_host(parts)
  decoded = rest.percent_decode() else rest
  decoded.lower_ascii().split_in(setting_separators).any(piece => names_a_host(piece))
}

// Whether a setting, or an item in a list, has a URL or a full address, or is meant for a host.
fn names_a_host(piece: Str) -> Bool {
  if piece.contains("://") or host_settings.any(key => piece.contains("{key}=")) { return true }
  host = host_with_port(piece.cut_last('=').1 else piece) else return false
  match host {
    :ip(_) => true
    :name(name) => name.cut_last('.').1 is some(last) and last[0].is_letter()
  }
}

// Each piece of a URL after its host, taken as a host. Most are only words, like `index.html`.
pub fn later_hosts(text: Str) -> List<Host> {
  parts = url_parts(text) else return []
  var hosts = List<Host>()
  for stretch in decode_each_escape(after_host(parts)).lower_ascii().split('[') {
    var rest = stretch
    bracketed = stretch.cut(']').0.cut('%').0  // A zone may follow, as in [fd00::7%eth0].
    if stretch.has(']') and addr.parse(bracketed) is some(ip) {
      hosts.push(:ip(ip.unmapped()))
      rest = stretch[bracketed.size..]
    }

    for piece in rest.split_in(outside_names) {
      name = piece.trim_suffix(".")
      hosts.push(if addr.parse(name) is some(ip) { :ip(ip) } else { :name(name) })
    }
  }

  hosts
}

// Decodes each %XX by itself, so that a bad one hides nothing. One that isn't ASCII becomes a
// space.
fn decode_each_escape(text: Str) -> Text {
  pieces = text.split('%').list()
  var result = "{pieces[0]}"
  for piece in pieces[1..] {
    if piece.slice(0, 2)?.parse_digits(16) is some(code) {
      result.push(if code < 128 { u8(code) } else { ' ' })
      result.add(piece[2..])
    } else {
      result.add("%{piece}")
    }
  }

  result
}
