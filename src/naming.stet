// How the names of services and systems are compared and printed.
import unicode
import ./address { bare_ip }

// Two names are the same if their keys are. Case and spaces at either end don't count, and nor does
// the spelling of a name that's an IP address.
pub fn lookup_key(name: Str) -> Text {
  key = unicode.name_key(name)
  if bare_ip(key) is some(ip) { "{ip}" } else { key }
}

// How to print a text that points to `name`. It stays as it's written, unless it's another spelling
// of an IP address, which is printed like any host.
pub fn printed_name(text: Str, name: Str) -> Text {
  is_spelled_alike = unicode.name_key(text) == unicode.name_key(name)
  if is_spelled_alike { text } else { lookup_key(text) }
}
