// Lengths of time, as the inventories and the report write them.
import time

pub data Span { length: Duration } where length >= 0s

pub Span is FromText {
  misfit = "must be a time in whole seconds, such as 45s, 1h 30m or 7d"

  fn read(text: Str) -> Span? {
    length = try time.parse_duration(text)
    if length < 0s or length % 1s != 0s { return none }
    Span { length }
  }
}

pub Span is Shown {
  fn text(self) -> Text { show(@length) }
}

const units: [(Duration, Str); 4] = [(24h, "d"), (1h, "h"), (1m, "m"), (1s, "s")]

// Nothing is rounded, so a time that misses its limit never prints the same as the limit.
pub fn show(length: Duration) -> Text {
  var words = List<Text>(), rest = length
  for (unit, suffix) in units {
    if rest >= unit { words.push("{rest / unit}{suffix}") }
    rest = rest % unit
  }

  if words.is_empty() { "0s" } else { words.join(" ") }
}

expect show(0s) == "0s" and show(90m) == "1h 30m" and show(49h + 5s) == "2d 1h 5s"
expect Span.read(each("", "90", "-5m", "1.5s", "soon")) is none

test "a time reads back as it's shown" (seconds: u32) {
  span = Span { length: Int(seconds) * 1s }
  expect Span.read("{span}") == span
}
