// Times on a script's own clock, which starts at 0 and moves only when the script waits.

pub type Millis = Int where it >= 0

table Unit | millis: Int {
  ms       | 1
  s        | 1000
  m        | 60_000
  h        | 3_600_000
}

// Reads a whole number and its unit, such as 250ms or 30s.
pub fn parse(text: Str) -> Millis? {
  digits = ascii_set("0123456789")
  unit_start = text.skip(0, digits)
  count = try text[..unit_start].to_int()
  unit = try Unit.from_name(text[unit_start..])
  Millis.of(try count.checked_mul(unit.millis))
}

expect parse("250ms") == 250 and parse("0s") == 0 and parse("2m") == 120_000
expect parse("1h") == 3_600_000
expect parse(each("", "5", "s", "-1s", "+1s", "1.5s", "1d", "9223372036854775807s")) is none

pub fn text(time: Millis) -> Text {
  if time % 1000 == 0 { "{time / 1000}s" } else { "{time / 1000}.{(time % 1000).zero_pad(3)}s" }
}

expect text(0) == "0s" and text(90_000) == "90s" and text(1050) == "1.050s"
