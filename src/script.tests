test "a value is the rest of its line" {
  expect parse(" put\tw  title  A  tale # of two ")
    == :command(:write("w", Write { key: "title", value: "A  tale # of two" }))
  expect parse("delete w title") == :command(:write("w", Write { key: "title", value: none }))
}

test "only ASCII spaces end a word or are trimmed" {
  expect parse("put w a\u{a0}b \u{2003}à\u{a0}")
    == :command(:write("w", Write { key: "a\u{a0}b", value: "\u{2003}à\u{a0}" }))
}

test "a scan has up to two bounds" {
  expect parse("scan r") == :command(:scan_all("r"))
  expect parse("scan r a") == :command(:scan("r", KeyRange { from: "a" }))
  expect parse("scan r a b") == :command(:scan("r", KeyRange { from: "a", to: "b" }))
}

test "a reader may name its keys, and the last range needs no end" {
  expect parse("open r standby") == :command(:open("r", :standby, none))
  expect parse("open r primary only x y only")
    == :command(:open("r", :primary, [KeyRange { from: "x", to: "y" }, KeyRange { from: "only" }]))
  expect parse("open r standby only a b é z") fails Mistake {
    message: "é isn't before z, so that range has no keys",
  }

  expect parse(
    each("open r standby only", "open r standby a b", "open r primary only a a", "begin w only a")
  ) fails Mistake { .. }
}

test "a release has just one range" {
  expect parse("release r a") == :command(:release("r", KeyRange { from: "a" }))
  expect parse("release r a b") == :command(:release("r", KeyRange { from: "a", to: "b" }))
  expect parse(each("release", "release r", "release r a b c", "release r a b c d")) fails Mistake {
    message: "expected release READER FROM [TO]",
  }

  expect parse(each("release r a a", "release r b a")) fails Mistake { .. }
}

test "an extend has just one range" {
  expect parse("extend r a") == :command(:extend("r", KeyRange { from: "a" }))
  expect parse("extend r a b") == :command(:extend("r", KeyRange { from: "a", to: "b" }))
  expect parse(each("extend", "extend r", "extend r a b c", "extend r a b c d")) fails Mistake {
    message: "expected extend READER FROM [TO]",
  }

  expect parse(each("extend r a a", "extend r b a")) fails Mistake { .. }
}

expect parse("kill standby") == :kill(:standby)
expect parse(each("", " \t", "# begin w", "  #note")) is none

test "a mistake says what was expected" {
  expect parse("put w a") fails Mistake { message: "expected put WRITER KEY VALUE" }
  expect parse("select r") fails Mistake { message: "there's no command called select" }
  expect parse([0xff]) fails Mistake { message: "the line isn't UTF-8" }
  expect parse(
    each("begin", "begin a b", "open r moon", "wait 5", "kill", "scan r a b c")
  ) fails Mistake { .. }
}

test "any value reads back, whatever spaces are in it" (value: Text) {
  if value.is_blank() { return }
  expect parse("put w k {value}") == :command(:write("w", Write { key: "k", value: value.trim() }))
}
