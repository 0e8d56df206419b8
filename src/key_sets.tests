fn range(from: Text, to: Text? = none) -> KeyRange { KeyRange { from, to } }

test "ranges that overlap or touch are joined, in whatever order they come" {
  set = KeySet.of([range("x", "y"), range("c", "e"), range("b", "c"), range("c", "d"), range("y")])
  expect set.ranges() == [range("b", "e"), range("x")]
  expect set.has("b") and set.has("dz") and not set.has("aa") and not set.has("e")
  expect set.has_all(range("b", "e")) and set.has_all(range("x")) and set.has_all(range("f", "a"))
  expect not set.has_all(each(range("b", "ee"), range("d"), range("d", "y"), range("e", "f")))
}

test "a removal splits, shortens or drops ranges" {
  var set = KeySet.of([KeyRange {}])
  set.remove(range("c", "e"))
  set.remove(range("g", "h"))
  expect set.ranges() == [range("", "c"), range("e", "g"), range("h")]
  set.remove(range("b", "k"))
  expect set.ranges() == [range("", "b"), range("k")]
  set.remove(range(""))
  expect set.ranges().is_empty()
}

test "the gaps in a range are the parts of it that the set lacks" {
  set = KeySet.of([range("b", "d"), range("f", "g"), range("x")])
  expect set.gaps_in(range("a")) == [range("a", "b"), range("d", "f"), range("g", "x")]
  expect set.gaps_in(range("c", "h")) == [range("d", "f"), range("g", "h")]
  expect set.gaps_in(range("d", "f")) == [range("d", "f")]
  expect set.gaps_in(each(range("b", "d"), range("y"), range("e", "a"))).is_empty()
}
