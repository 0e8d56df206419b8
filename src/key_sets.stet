// Ranges of keys, and the set of keys that a reader has.
import sorted { Entry, SortedMap }

// The keys from `from` up to, but not including, `to`.
pub data KeyRange { from: Text = "", to: Text? = none }

pub fn KeyRange.has(self, key: Str) -> Bool { key >= @from and not (@to is some(to) and key >= to) }

pub fn KeyRange.is_empty(self) -> Bool { @to is some(to) and @from >= to }

// Where each range ends, by where it starts.
type Ends = SortedMap<Text, Text?>

pub type KeySet { ends: Ends = SortedMap.new() }
  claim @ends.is_valid()
  claim every from: Text {
    if @ends.get(from) is some(some(to)) { from < to }
  }

  // No two ranges touch, so a run of keys with no gap lies in just one.
  claim every from: Text {
    every later: Text {
      if from < later and @ends.has(later) and @ends.get(from) is some(end) {
        end is some(to) and to < later
      }
    }
  }

pub spec fn KeySet.holds(self, key: Text) -> Bool {
  any from: Text {
    @ends.get(from) is some(end) and from <= key and not (end is some(to) and key >= to)
  }
}

// The ranges may overlap, touch, or come in any order.
pub fn KeySet.of(ranges: [KeyRange]) -> KeySet {
  claim every key: Text { result.holds(key) == ranges.any(range => range.has(key)) }

  var set = KeySet {}
  for range in ranges { set.add(range) }
  set
}

// Returns the range that holds this key, or that ends just before it.
fn KeySet.range_reaching(self, key: Text) -> read Entry<Text, Text?>? {
  claim if result is some(found) {
    @ends.get(found.key) == some(found.value)
      and found.key <= key
      and not (found.value is some(to) and to < key)
  }

  claim every from: Text {
    if from <= key and @ends.get(from) is some(end) and not (end is some(to) and to < key) {
      result is some(found) and found.key == from
    }
  }

  var earlier = @ends.iter().at_most(key).descending()
  nearest = try earlier.next()
  if nearest.value is some(to) and to < key { none } else { nearest }
}

pub fn KeySet.has(self, key: Text) -> Bool {
  claim result == @holds(key)

  @range_reaching(key) is some(found) and not (found.value is some(to) and to == key)
}

pub fn KeySet.has_all(self, range: KeyRange) -> Bool {
  claim result == every key: Text {
    if range.has(key) { @holds(key) }
  }

  if range.is_empty() { return true }
  found = @range_reaching(range.from) else return false
  end = found.value else return true
  range.to is some(to) and to <= end
}

// Returns ranges with just the keys of this one that it lacks.
pub fn KeySet.gaps_in(self, range: KeyRange) -> List<KeyRange> {
  claim every key: Text {
    result.any(gap => gap.has(key)) == (range.has(key) and not @holds(key))
  }

  var gaps = KeySet.of([range])
  if @range_reaching(range.from) is some(first) {
    gaps.remove(KeyRange { from: first.key, to: first.value })
  }

  for entry in @ends.iter().at_least(range.from) {
    invariant _rest.is_valid() and not _rest.is_reversed() and sorted.is_ascending(_rest.entries())
    invariant every left in _rest.entries() {
      left.key >= range.from and @ends.get(left.key) == some(left.value)
    }

    invariant every key: Text {
      if gaps.holds(key) { range.has(key) } else { not range.has(key) or @holds(key) }
    }

    invariant every key: Text {
      every from: Text {
        if gaps.holds(key) and @ends.get(from) is some(to) and KeyRange { from, to }.has(key) {
          any left in _rest.entries() { left.key == from }
        }
      }
    }

    if not range.has(entry.key) { break }
    gaps.remove(KeyRange { from: entry.key, to: entry.value })
  }

  gaps.ranges()
}

pub fn KeySet.add(edit self, range: KeyRange) {
  claim every key: Text { @holds(key) == ((old self).holds(key) or range.has(key)) }

  if range.is_empty() { return }
  var joined = copy range
  if @range_reaching(range.from) is some(first) { joined.from = first.key }
  if range.to is some(to) and @range_reaching(to) is some(last) { joined.to = last.value }
  remove_starts(edit @ends, joined)
  _ = @ends.put(joined.from, joined.to)
}

// Removes the ranges that start in this one.
fn remove_starts(edit ends: Ends, range: KeyRange) {
  proved require ends.is_valid()
  claim ends.is_valid() and every from: Text {
    ends.get(from) == if range.has(from) { none } else { (old ends).get(from) }
  }

  while first_key_in(ends, range) is some(from) {
    invariant ends.is_valid() and every other: Text {
      ends.get(other) == (old ends).get(other) or (range.has(other) and not ends.has(other))
    }

    _ = ends.remove(from)
  }
}

pub fn first_key_in<V>(map: SortedMap<Text, V>, range: KeyRange) -> Text? {
  claim if result is some(key) { range.has(key) }
  claim if result is none and map.is_valid() {
    every key: Text { not (range.has(key) and map.has(key)) }
  }

  var later = map.iter().at_least(range.from)
  first = try later.next()
  if range.has(first.key) { first.key } else { none }
}

// Returns ranges that have each of its keys once, in order.
pub fn KeySet.ranges(self) -> List<KeyRange> {
  claim every key: Text { @holds(key) == result.any(range => range.has(key)) }
  claim are_apart(result)

  @ends.iter().map((from, to) => KeyRange { from, to })
}

// Whether each range ends before the later ones start.
pub spec fn are_apart(ranges: [KeyRange]) -> Bool {
  every later in 0..ranges.size {
    every earlier in 0..later { ranges[earlier].to is some(to) and to <= ranges[later].from }
  }
}

pub fn KeySet.remove(edit self, range: KeyRange) {
  claim every key: Text {
    @holds(key) == ((old self).holds(key) and not range.has(key))
  }

  if range.is_empty() { return }
  var head: KeyRange? = none, tail: KeyRange? = none
  if @range_reaching(range.from) is some(first) and first.key < range.from {
    head = KeyRange { from: first.key, to: range.from }
  }

  if range.to is some(to) and @range_reaching(to) is some(last) and last.value != to {
    tail = KeyRange { from: to, to: last.value }
  }

  remove_starts(edit @ends, range)
  if head is some(kept) { _ = @ends.put(kept.from, kept.to) }
  if tail is some(kept) { _ = @ends.put(kept.from, kept.to) }

  prove every key: Text {
    if head is some(kept) and kept.has(key) { (old self).holds(key) and not range.has(key) }
  }

  prove every key: Text {
    if tail is some(kept) and kept.has(key) { (old self).holds(key) and not range.has(key) }
  }

  prove every from: Text {
    if @ends.get(from) is some(end) {
      head == KeyRange { from, to: end }
        or tail == KeyRange { from, to: end }
        or ((old @ends).get(from) == some(end)
          and not range.has(from)
          and (from > range.from or (end is some(to) and to <= range.from)))
    }
  }
}
