// The row versions that a store holds, and reads of them through a snapshot.
import sorted { SortedMap }
import ./snapshots { Lifespan, Snapshot, TransactionId }

pub data Version { value: Text, lifespan: Lifespan }

// A value of none deletes the row.
pub data Write { key: Text, value: Text? }

// The keys from `from` up to, but not including, `to`.
pub data KeyRange { from: Text = "", to: Text? = none }

pub fn KeyRange.has(self, key: Str) -> Bool { key >= @from and not (@to is some(to) and key >= to) }

// Each key's committed versions, oldest first.
pub type Rows { versions: SortedMap<Text, List<Version>> = SortedMap.new() }

pub fn Rows.new() -> Rows { Rows {} }

fn visible_value(versions: [Version], snapshot: Snapshot) -> Text? {
  version = try versions.last_where(version => snapshot.sees(version.lifespan))
  version.value
}

pub fn Rows.get(self, key: Text, snapshot: Snapshot) -> Text? {
  visible_value(try @versions.get(key), snapshot)
}

// Returns the keys and values that the snapshot sees, in the order of their keys.
pub fn Rows.scan(self, range: KeyRange, snapshot: Snapshot) -> List<(Text, Text)> {
  var found = List<(Text, Text)>()
  for (key, versions) in @versions.iter().at_least(range.from).pairs() {
    if not range.has(key) { break }
    if visible_value(versions, snapshot) is some(value) { found.push((key, value)) }
  }

  found
}

// Returns whether the row that the snapshot sees, or its absence, is no longer the latest.
pub fn Rows.has_changed_since(self, key: Text, snapshot: Snapshot) -> Bool {
  versions = @versions.get(key) else return false
  versions.any(version => snapshot.sees(version.lifespan) != (version.lifespan.deleted_by is none))
}

pub fn Rows.commit(edit self, id: TransactionId, writes: [Write]) {
  for write in writes { @write(id, write) }
}

fn Rows.write(edit self, id: TransactionId, write: Write) {
  if write.value is none and not @versions.has(write.key) { return }
  add_version(edit @versions.get_or_insert(write.key, []), id, write.value)
}

fn add_version(edit versions: List<Version>, id: TransactionId, value: Text?) {
  if edit versions.last() is some(latest) and latest.lifespan.deleted_by is none {
    latest.lifespan.deleted_by = id
  }

  if value is some(text) {
    versions.push(Version { value: text, lifespan: Lifespan { created_by: id } })
  }
}
