// The row versions that a store holds, the commits that add them, and reads through a snapshot.
part rows_cleanups, rows_conflicts, rows_requests

import sorted { SortedMap }
import ./cleanups { Cleanup, CleanupForm }
import ./key_sets { KeyRange }
import ./old_versions { OldSince, OldVersion }
import ./reader_search { ReaderSearch }
import ./requests { Request }
import ./snapshots { Lifespan, Snapshot, TransactionId, View }

pub data Version { value: Text, lifespan: Lifespan }

// A value of none deletes the row.
pub data Write { key: Text, value: Text? }

pub type Rows {
  // Each key's, oldest first. Queues would be quicker to clean for a busy key, but they take a
  // quarter more memory in ordinary large scripts.
  versions: SortedMap<Text, List<Version>> = SortedMap.new(),
}
  claim @versions.is_valid()

fn Version.is_old(self) -> Bool { @lifespan.deleted_by is not none }

pub fn Rows.new() -> Rows { Rows {} }

spec fn has_visible(versions: [Version], snapshot: Snapshot, value: Text) -> Bool {
  any version in versions { snapshot.sees(version.lifespan) and version.value == value }
}

spec fn have_same_visible(these: [Version], those: [Version], snapshot: Snapshot) -> Bool {
  every value: Text {
    has_visible(these, snapshot, value) == has_visible(those, snapshot, value)
  }
}

// Whether this is one of the snapshot's rows.
pub spec fn Rows.shows(self, snapshot: Snapshot, key: Text, value: Text) -> Bool {
  @versions.get(key) is some(versions) and has_visible(versions, snapshot, value)
}

// Whether the view has just the same rows in both.
pub spec fn Rows.looks_like(self, other: Rows, view: View) -> Bool {
  every key: Text {
    every value: Text {
      if view.has(key) {
        @shows(view.snapshot, key, value) == other.shows(view.snapshot, key, value)
      }
    }
  }
}

// A key's versions are in the order of their commits. So if the snapshot came after one was
// written, it came after each earlier one was both written and replaced. Ids don't give that order.
spec fn are_in_order(versions: [Version], snapshot: Snapshot) -> Bool {
  every later in 0..versions.size {
    every earlier in 0..later {
      if snapshot.has_ended(versions[later].lifespan.created_by) {
        snapshot.has_ended(versions[earlier].lifespan.created_by)
          and snapshot.has_seen_deletion(versions[earlier].lifespan)
      }
    }
  }
}

// Whether the snapshot is of one instant in these rows' history, which a search relies on.
pub spec fn Rows.is_in_order_for(self, snapshot: Snapshot) -> Bool {
  every key: Text {
    if @versions.get(key) is some(versions) { are_in_order(versions, snapshot) }
  }
}

// Whether only the last version can still stand, and the snapshot knows all that befell each one.
fn are_settled(versions: [Version], snapshot: Snapshot) -> Bool {
  every at, version in versions {
    snapshot.has_ended(version.lifespan.created_by)
      and if version.is_old() {
        snapshot.has_seen_deletion(version.lifespan)
      } else {
        at == versions.size - 1
      }
  }
}

// Whether the snapshot comes after every commit in these rows, as a store's newest one has to.
pub spec fn Rows.is_settled_at(self, snapshot: Snapshot) -> Bool {
  every key: Text {
    if @versions.get(key) is some(versions) { are_settled(versions, snapshot) }
  }
}

// Panics unless the rows are settled. No proof can say that of rows that were read from files.
pub fn Rows.check_settled_at(self, snapshot: Snapshot) {
  claim @is_settled_at(snapshot)

  if not @versions.iter().all((_, versions) => are_settled(versions, snapshot)) {
    panic("the stored rows don't fit the log's transactions")
  }
}

// So any later snapshot can be searched, and needs no check of its own.
pub proof fn Rows.stays_settled(self, earlier: Snapshot, later: Snapshot) {
  require @is_settled_at(earlier) and later.follows(earlier)
  claim @is_settled_at(later) and @is_in_order_for(later)
}

// The snapshot can only see the last version that had been written by its time. A busy key may have
// a great many.
fn visible_version(versions: [Version], snapshot: Snapshot) -> read Version? {
  claim if result is some(found) { snapshot.sees(found.lifespan) and versions.has(found) }
  claim if are_in_order(versions, snapshot) {
    every version in versions {
      if snapshot.sees(version.lifespan) { result == version }
    }
  }

  written = versions.partition_point(version => snapshot.has_ended(version.lifespan.created_by))
  version = try versions[..written].last()
  if snapshot.sees(version.lifespan) { version } else { none }
}

fn visible_value(versions: [Version], snapshot: Snapshot) -> Text? {
  claim if result is some(value) { has_visible(versions, snapshot, value) }
  claim if are_in_order(versions, snapshot) {
    every value: Text {
      if has_visible(versions, snapshot, value) { result == value }
    }
  }

  (try visible_version(versions, snapshot)).value
}

pub fn Rows.get(self, key: Text, snapshot: Snapshot) -> Text? {
  claim if result is some(value) { @shows(snapshot, key, value) }
  claim if @is_in_order_for(snapshot) { @is_exact_get(snapshot, key, result) }

  visible_value(try @versions.get(key), snapshot)
}

// Whether no key comes twice, or before a smaller one.
pub spec fn is_sorted_by_key(found: [(Text, Text)]) -> Bool {
  every later in 0..found.size {
    every earlier in 0..later { found[earlier].0 < found[later].0 }
  }
}

// Whether a query of this key has the one right answer, which is none only if it has no row.
pub spec fn Rows.is_exact_get(self, snapshot: Snapshot, key: Text, found: Text?) -> Bool {
  every value: Text { (found == value) == @shows(snapshot, key, value) }
}

// Whether these are the snapshot's rows in the range: all of them, no others, and each once.
pub spec fn Rows.is_exact_scan(
  self,
  snapshot: Snapshot,
  range: KeyRange,
  found: [(Text, Text)],
) -> Bool {
  is_sorted_by_key(found) and every key: Text {
    every value: Text {
      found.has((key, value)) == (range.has(key) and @shows(snapshot, key, value))
    }
  }
}

// Returns the keys and values that the snapshot sees, in the order of their keys.
pub fn Rows.scan(self, range: KeyRange, snapshot: Snapshot) -> List<(Text, Text)> {
  claim every row in result { range.has(row.0) and @shows(snapshot, row.0, row.1) }
  claim if @is_in_order_for(snapshot) { @is_exact_scan(snapshot, range, result) }

  var found = List<(Text, Text)>()
  for entry in @versions.iter().at_least(range.from) {
    invariant _rest.is_valid() and not _rest.is_reversed() and sorted.is_ascending(_rest.entries())
    invariant every left in _rest.entries() {
      left.key >= range.from and identical(@versions.get(left.key), some(left.value))
    }

    invariant every row in found { range.has(row.0) and @shows(snapshot, row.0, row.1) }
    invariant is_sorted_by_key(found)
    invariant every row in found {
      every left in _rest.entries() { row.0 < left.key }
    }

    invariant if @is_in_order_for(snapshot) {
      every key: Text {
        every value: Text {
          if range.has(key) and @shows(snapshot, key, value) {
            found.has((key, value)) or any left in _rest.entries() { left.key == key }
          }
        }
      }
    }

    if not range.has(entry.key) { break }
    if visible_value(entry.value, snapshot) is some(value) { found.push((entry.key, value)) }
  }

  found
}

// Whether these are the snapshot's rows for the view's keys: all of them, no others, and each once.
pub spec fn Rows.is_exact_listing(self, view: View, found: [(Text, Text)]) -> Bool {
  is_sorted_by_key(found) and every key: Text {
    every value: Text {
      found.has((key, value)) == (view.has(key) and @shows(view.snapshot, key, value))
    }
  }
}

pub fn Rows.scan_all(self, view: View) -> List<(Text, Text)> {
  proved require @is_in_order_for(view.snapshot)
  claim @is_exact_listing(view, result)

  keys = view.keys else return @scan(KeyRange {}, view.snapshot)
  var found = List<(Text, Text)>()
  ranges = keys.ranges()
  for at, range in ranges {
    invariant is_sorted_by_key(found)
    invariant every row in found {
      every later in at..ranges.size { row.0 < ranges[later].from }
    }

    invariant every key: Text {
      every value: Text {
        found.has((key, value))
          == ((any done in 0..at { ranges[done].has(key) }) and @shows(view.snapshot, key, value))
      }
    }

    found.append(@scan(range, view.snapshot))
  }

  found
}

// Returns whether the row that the snapshot sees, or its absence, is no longer the latest.
pub fn Rows.has_changed_since(self, key: Text, snapshot: Snapshot) -> Bool {
  versions = @versions.get(key) else return false
  if versions.last() is some(latest) and not latest.is_old() {
    return not snapshot.sees(latest.lifespan)
  }

  visible_value(versions, snapshot) is not none
}

spec fn latest_value(versions: [Version]) -> Text? {
  if versions.last() is some(last) and not last.is_old() { last.value } else { none }
}

// The key's value after all the commits so far. No snapshot comes into it.
pub spec fn Rows.latest(self, key: Text) -> Text? { latest_value(try @versions.get(key)) }

// Whether the latest rows are the earlier ones with all of these writes made, and no other change.
pub spec fn Rows.results_from(self, before: Rows, writes: [Write]) -> Bool {
  every key: Text {
    @latest(key) == match writes.last_where(write => write.key == key) {
      some(write) => write.value
      none => before.latest(key)
    }
  }
}

// A new snapshot has the latest rows and no others.
pub proof fn Rows.shows_latest(self, snapshot: Snapshot) {
  require @is_settled_at(snapshot)
  claim every key: Text {
    every value: Text { @shows(snapshot, key, value) == (@latest(key) == value) }
  }
}

// A commit keeps the versions in order for the snapshots before it, and settled for those after.
pub spec fn Rows.keeps_order_of(self, before: Rows, id: TransactionId, snapshot: Snapshot) -> Bool {
  if snapshot.has_ended(id) {
    if before.is_settled_at(snapshot) { @is_settled_at(snapshot) }
  } else {
    if before.is_in_order_for(snapshot) { @is_in_order_for(snapshot) }
  }
}

// Whether each version whose deletion the snapshot has seen was also in the earlier rows.
pub spec fn Rows.adds_nothing_before(self, before: Rows, snapshot: Snapshot) -> Bool {
  opaque
  every key: Text {
    every lifespan: Lifespan {
      if @has_version(key, lifespan) and snapshot.has_seen_deletion(lifespan) {
        before.has_version(key, lifespan)
      }
    }
  }
}

pub fn Rows.commit(edit self, id: TransactionId, writes: [Write]) {
  claim every snapshot: Snapshot {
    snapshot.has_ended(id) or @adds_nothing_before(old self, snapshot)
  }

  claim @results_from(old self, writes)
  claim every view: View {
    if not view.snapshot.has_ended(id) { @looks_like(old self, view) }
  }

  claim every snapshot: Snapshot { @keeps_order_of(old self, id, snapshot) }

  for write in writes { @write(id, write) }
}

fn Rows.write(edit self, id: TransactionId, write: Write) {
  claim every snapshot: Snapshot {
    snapshot.has_ended(id) or @adds_nothing_before(old self, snapshot)
  }

  claim every key: Text {
    @latest(key) == if key == write.key { write.value } else { (old self).latest(key) }
  }

  claim every view: View {
    if not view.snapshot.has_ended(id) { @looks_like(old self, view) }
  }

  claim every snapshot: Snapshot { @keeps_order_of(old self, id, snapshot) }

  if write.value is none and not @versions.has(write.key) { return }
  edit versions = @versions.get_or_insert(write.key, [])
  add_version(edit versions, id, write.value)
}

fn add_version(edit versions: List<Version>, id: TransactionId, value: Text?) {
  claim every version in versions {
    version.lifespan.deleted_by is none
      or version.lifespan.deleted_by == id
      or (old versions).has(version)
  }

  claim every snapshot: Snapshot {
    if not snapshot.has_ended(id) { have_same_visible(versions, old versions, snapshot) }
  }

  claim every snapshot: Snapshot {
    if snapshot.has_ended(id) {
      if are_settled(old versions, snapshot) { are_settled(versions, snapshot) }
    } else {
      if are_in_order(old versions, snapshot) { are_in_order(versions, snapshot) }
    }
  }

  if edit versions.last() is some(latest) and not latest.is_old() {
    latest.lifespan.deleted_by = id
  }

  if value is some(text) {
    versions.push(Version { value: text, lifespan: Lifespan { created_by: id } })
  }
}

pub spec fn Rows.has_version(self, key: Text, lifespan: Lifespan) -> Bool {
  @versions.get(key) is some(versions) and any version in versions { version.lifespan == lifespan }
}

// Whether both hold just the same versions of every key.
pub fn Rows.matches(self, other: Rows) -> Bool {
  claim if result { @has_versions_of(other) }

  var others = other.versions.iter()
  for entry in @versions.iter() {
    invariant _rest.is_valid()
      and others.is_valid()
      and not _rest.is_reversed()
      and not others.is_reversed()
    invariant if _rest.entries() == others.entries() {
      @versions.entries() == other.versions.entries()
    }

    twin = others.next() else return false
    if twin.key != entry.key or twin.value != entry.value { return false }
  }

  others.next() is none
}

pub spec fn Rows.has_versions_of(self, other: Rows) -> Bool {
  every key: Text { identical(@versions.get(key), other.versions.get(key)) }
}

// A key and its versions, as the files hold them.
pub data Row { key: Text, versions: List<Version> }

// Passes on all the rows about a megabyte at a time, so that saving them needs no second copy.
pub fn Rows.each_part<E>(self, handle: fn(List<Row>) fails E) {
  var part = List<Row>(), part_bytes = 0
  for (key, versions) in @versions.pairs() {
    part.push(Row { key, versions })
    for version in versions { part_bytes += key.size + version.value.size }
    if part_bytes >= 1 << 20 {
      handle(replace(edit part, []))
      part_bytes = 0
    }
  }

  if not part.is_empty() { handle(part) }
}

pub fn Rows.restore_part(edit self, take part: List<Row>) {
  for row in take part { _ = @versions.put(row.key, row.versions) }
}
