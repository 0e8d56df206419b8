// A cleanup may remove a version that a reader's snapshot sees, if the reader lacks its key. That
// leaves no trace in the rows, so a store notes it here, and never lets the reader take on that
// key.
import sorted { SortedMap }
import ./key_sets { KeyRange }
import ./log { Record }
import ./rows { Cleanup, Rows }
import ./snapshots { Lifespan, Snapshot, View }

// One list serves all of a store's readers.
pub type Losses {
  versions: List<(Text, Lifespan)> = [],
  size_after_pruning: Size = 0,

  // The first `indexed` of those. Only a search adds to this, since most scripts make none.
  by_key: SortedMap<Text, List<Lifespan>> = SortedMap.new(),
  indexed: Size = 0,
}
  claim @by_key.is_valid() and @indexed <= @versions.size
  claim every key: Text {
    every lifespan: Lifespan {
      (@by_key.get(key) is some(lifespans) and lifespans.has(lifespan))
        == @versions[..@indexed].has((key, lifespan))
    }
  }

// Whether the snapshot has lost its version of this key.
pub spec fn Losses.has(self, snapshot: Snapshot, key: Text) -> Bool {
  any lifespan: Lifespan { @versions.has((key, lifespan)) and snapshot.sees(lifespan) }
}

// Whether a view that lacks some keys still has all the losses that it had.
pub spec fn Losses.remembers(self, before: Losses, view: View) -> Bool {
  opaque
  every key: Text {
    if view.keys is not none and before.has(view.snapshot, key) { @has(view.snapshot, key) }
  }
}

// Whether it has each key whose row differs for this snapshot, whatever keys its reader has.
pub spec fn Losses.accounts_for(self, before: Rows, after: Rows, snapshot: Snapshot) -> Bool {
  opaque
  every key: Text {
    every value: Text {
      @has(snapshot, key) or after.shows(snapshot, key, value) == before.shows(snapshot, key, value)
    }
  }
}

// Whether it has each key whose row the cleanup takes from this snapshot.
pub spec fn Losses.covers(self, rows: Rows, cleanup: Cleanup, snapshot: Snapshot) -> Bool {
  opaque
  every key in cleanup.keys {
    if rows.loses_row(cleanup, key, snapshot) { @has(snapshot, key) }
  }
}

// Whether the view has lost the row of a key that it would gain with this range.
pub spec fn Losses.rules_out(self, view: View, range: KeyRange) -> Bool {
  any key: Text {
    range.has(key) and not view.has(key) and @has(view.snapshot, key)
  }
}

pub proof fn Losses.accounts_for_cleanup(
  self,
  before: Rows,
  after: Rows,
  cleanup: Cleanup,
  snapshot: Snapshot,
) {
  require after.is_left_by(before, cleanup) and @covers(before, cleanup, snapshot)
  claim @accounts_for(before, after, snapshot)
}

pub proof fn Losses.accounts_for_no_change(self, before: Rows, after: Rows, snapshot: Snapshot) {
  require after.looks_like(before, View { snapshot })
  claim @accounts_for(before, after, snapshot)
}

pub fn Losses.new() -> Losses { Losses {} }

// A reader that has every key never loses a version and stays open.
fn may_be_missed(lifespan: Lifespan, views: Map<Text, View>) -> Bool {
  views.any((_, view) => view.keys is not none and view.snapshot.sees(lifespan))
}

// Makes the record's change to a store's rows, and notes what that takes from its open views.
pub fn Losses.apply(edit self, record: Record, edit rows: Rows, views: Map<Text, View>) {
  claim every _, view in views { @remembers(old self, view) }
  claim every _, view in views {
    if match record {
      :cleanup(cleanup) => not (old rows).takes_from(cleanup, view)
      :commit(id, _) => not view.snapshot.has_ended(id)
      else => true
    } {
      @accounts_for(old rows, rows, view.snapshot)
    }
  }

  if record is :cleanup(cleanup) { @note(rows, cleanup, views) }
  record.apply_to(edit rows)

  prove every _, view in views {
    if record is :cleanup(cleanup) and not (old rows).takes_from(cleanup, view) {
      @accounts_for(old rows, rows, view.snapshot)
    }
  } by {
    if record is :cleanup(removal) {
      @accounts_for_cleanup(old rows, rows, removal, view.snapshot)
    }
  }

  prove every _, view in views {
    if record is :commit(id, _) and not view.snapshot.has_ended(id) {
      @accounts_for(old rows, rows, view.snapshot)
    }
  } by {
    @accounts_for_no_change(old rows, rows, view.snapshot)
  }
}

// Call this before the rows are cleaned, with all of the store's open views.
pub fn Losses.note(edit self, rows: Rows, cleanup: Cleanup, views: Map<Text, View>) {
  claim every _, view in views {
    every key: Text {
      if view.keys is not none {
        @has(view.snapshot, key)
          == ((old self).has(view.snapshot, key)
            or (cleanup.keys.has(key) and rows.loses_row(cleanup, key, view.snapshot)))
      }
    }
  }

  claim every _, view in views {
    @remembers(old self, view)
      and (rows.takes_from(cleanup, view) or @covers(rows, cleanup, view.snapshot))
  }

  if views.all((_, view) => view.keys is none) { return }
  missed = cleanup.lifespans.filter(lifespan => may_be_missed(lifespan, views))
  if missed.is_empty() { return }

  // Waiting for the list to double spreads the cost of this over its entries.
  if @versions.size > 2 * @size_after_pruning { @prune(views) }
  @versions.append(rows.removed_by(cleanup, among: missed))
}

// Forgets what only mattered to readers that have gone.
fn Losses.prune(edit self, views: Map<Text, View>) {
  claim every version: (Text, Lifespan) {
    @versions.has(version) == ((old @versions).has(version) and may_be_missed(version.1, views))
  }

  // A large commit's versions share a lifespan, which is checked against the readers just once.
  var lifespans = Set.of(@versions.map(version => version.1))
  lifespans.retain(lifespan => may_be_missed(lifespan, views))
  @versions.retain(version => lifespans.has(version.1))
  @size_after_pruning = @versions.size
  @by_key.clear()
  @indexed = 0
}

// Whether the snapshot has lost its version of any key in these ranges.
pub fn Losses.has_any_in(edit self, snapshot: Snapshot, ranges: [KeyRange]) -> Bool {
  claim identical(@versions, old @versions)
  claim result == any key: Text { ranges.any(range => range.has(key)) and @has(snapshot, key) }

  @update_index()
  ranges.any(range => @search(snapshot, range))
}

fn Losses.update_index(edit self) {
  claim identical(@versions, old @versions) and @indexed == @versions.size

  while @versions.get(@indexed) is some((key, lifespan)) {
    invariant @by_key.is_valid() and @indexed <= @versions.size
    invariant every other: Text {
      every filed: Lifespan {
        (@by_key.get(other) is some(lifespans) and lifespans.has(filed))
          == @versions[..@indexed].has((other, filed))
      }
    }

    @by_key.get_or_insert(key, []).push(lifespan)
    @indexed += 1
  }
}

fn Losses.search(self, snapshot: Snapshot, range: KeyRange) -> Bool {
  proved require @indexed == @versions.size
  claim result == any key: Text { range.has(key) and @has(snapshot, key) }

  for entry in @by_key.iter().at_least(range.from) {
    invariant _rest.is_valid() and not _rest.is_reversed() and sorted.is_ascending(_rest.entries())
    invariant every left in _rest.entries() {
      left.key >= range.from and identical(@by_key.get(left.key), some(left.value))
    }

    invariant every key: Text {
      if range.has(key) and @has(snapshot, key) {
        any left in _rest.entries() { left.key == key }
      }
    }

    if not range.has(entry.key) { break }
    if entry.value.any(lifespan => snapshot.sees(lifespan)) { return true }
  }

  false
}
