// A cleanup may remove a version that a reader's snapshot sees, if the reader lacks its key. That
// leaves no trace in the rows, so a store notes it here, and never lets the reader take on that
// key.
import sorted { SortedMap }
import ./cleanups { Cleanup }
import ./key_sets { KeyRange }
import ./log { Record }
import ./rows { Rows }
import ./snapshots { Lifespan, SessionId, View }

// Ids are given out in order, and a reader can't lose what had gone before it opened.
data Loss { lifespan: Lifespan, newest_session: SessionId }

fn Loss.is_of(self, view: View) -> Bool {
  view.id <= @newest_session and view.snapshot.sees(@lifespan)
}

// One list serves all of a store's readers.
pub type Losses {
  versions: List<(Text, Loss)> = [],
  size_after_pruning: Size = 0,

  // Those from `index_start` up to `index_end`. A search adds just the ones that it needs, since
  // most scripts make none, and an idle reader's may never be needed.
  by_key: SortedMap<Text, List<Loss>> = SortedMap.new(),
  index_start: Size = 0,
  index_end: Size = 0,
}
  claim are_in_order(@versions)
  claim @by_key.is_valid() and @index_start <= @index_end <= @versions.size
  claim every key: Text {
    every loss: Loss {
      is_filed(@by_key, key, loss) == @versions[@index_start..@index_end].has((key, loss))
    }
  }

// So all that a reader has lost is at the list's end, after what only older readers have.
spec fn are_in_order(versions: [(Text, Loss)]) -> Bool {
  every later in 0..versions.size {
    every earlier in 0..later {
      versions[earlier].1.newest_session <= versions[later].1.newest_session
    }
  }
}

spec fn is_filed(by_key: SortedMap<Text, List<Loss>>, key: Text, loss: Loss) -> Bool {
  by_key.get(key) is some(losses) and losses.has(loss)
}

// Whether the view has lost its snapshot's version of this key. That goes by its snapshot and its
// id, and not by the keys that it has now.
pub spec fn Losses.has(self, view: View, key: Text) -> Bool {
  any loss: Loss { @versions.has((key, loss)) and loss.is_of(view) }
}

// Whether a view that lacks some keys still has all the losses that it had.
pub spec fn Losses.remembers(self, before: Losses, view: View) -> Bool {
  opaque
  every key: Text {
    if view.keys is not none and before.has(view, key) { @has(view, key) }
  }
}

// Whether it has each key whose row differs for the view's snapshot, whatever keys the view has.
pub spec fn Losses.accounts_for(self, before: Rows, after: Rows, view: View) -> Bool {
  opaque
  every key: Text {
    every value: Text {
      @has(view, key)
        or after.shows(view.snapshot, key, value) == before.shows(view.snapshot, key, value)
    }
  }
}

// Whether it has each key whose row the cleanup takes from the view's snapshot.
pub spec fn Losses.covers(self, rows: Rows, cleanup: Cleanup, view: View) -> Bool {
  opaque
  every key in cleanup.keys {
    if rows.loses_row(cleanup, key, view.snapshot) { @has(view, key) }
  }
}

// Whether the view has lost the row of a key that it would gain with this range.
pub spec fn Losses.rules_out(self, view: View, range: KeyRange) -> Bool {
  any key: Text { range.has(key) and not view.has(key) and @has(view, key) }
}

pub proof fn Losses.accounts_for_cleanup(
  self,
  before: Rows,
  after: Rows,
  cleanup: Cleanup,
  view: View,
) {
  require after.is_left_by(before, cleanup) and @covers(before, cleanup, view)
  claim @accounts_for(before, after, view)
}

pub proof fn Losses.accounts_for_no_change(self, before: Rows, after: Rows, view: View) {
  require after.looks_like(before, View { ..view, keys: none })
  claim @accounts_for(before, after, view)
}

pub fn Losses.new() -> Losses { Losses {} }

// A reader that has every key never loses a version and stays open.
fn may_be_missed(lifespan: Lifespan, views: Map<Text, View>) -> Bool {
  views.any((_, view) => view.keys is not none and view.snapshot.sees(lifespan))
}

// Each running store changes its rows here and nowhere else, so that whatever a record takes from
// its open views is noted first.
pub fn change_rows(edit rows: Rows, record: Record, edit losses: Losses, views: Map<Text, View>) {
  claim every _, view in views { losses.remembers(old losses, view) }
  claim every _, view in views {
    if match record {
      :cleanup(cleanup) => not (old rows).takes_from(cleanup, view)
      :commit(id, _) => not view.snapshot.has_ended(id)
      else => true
    } {
      losses.accounts_for(old rows, rows, view)
    }
  }

  if record is :cleanup(cleanup) { losses.note(rows, cleanup, views) }
  record.apply_to(edit rows)

  prove every _, view in views {
    if record is :cleanup(cleanup) and not (old rows).takes_from(cleanup, view) {
      losses.accounts_for(old rows, rows, view)
    }
  } by {
    if record is :cleanup(removal) { losses.accounts_for_cleanup(old rows, rows, removal, view) }
  }

  prove every _, view in views {
    if record is :commit(id, _) and not view.snapshot.has_ended(id) {
      losses.accounts_for(old rows, rows, view)
    }
  } by {
    losses.accounts_for_no_change(old rows, rows, view)
  }
}

// Call this before the rows are cleaned, with all of the store's open views.
pub fn Losses.note(edit self, rows: Rows, cleanup: Cleanup, views: Map<Text, View>) {
  claim every _, view in views {
    every key: Text {
      if view.keys is not none {
        @has(view, key)
          == ((old self).has(view, key)
            or (cleanup.keys.has(key) and rows.loses_row(cleanup, key, view.snapshot)))
      }
    }
  }

  claim every _, view in views {
    @remembers(old self, view) and (rows.takes_from(cleanup, view) or @covers(rows, cleanup, view))
  }

  if views.all((_, view) => view.keys is none) { return }
  missed = cleanup.lifespans.filter(lifespan => may_be_missed(lifespan, views))
  if missed.is_empty() { return }

  // Waiting for the list to double spreads the cost of this over its entries.
  if @versions.size > 2 * @size_after_pruning { @prune(views) }
  @add(rows.removed_by(cleanup, among: missed), views)
}

fn Losses.add(edit self, take removed: List<(Text, Lifespan)>, views: Map<Text, View>) {
  claim every _, view in views {
    every key: Text {
      @has(view, key)
        == ((old self).has(view, key) or any lifespan: Lifespan {
          (old removed).has((key, lifespan)) and view.snapshot.sees(lifespan)
        })
    }
  }

  var newest_session: SessionId = @versions.last().map(last => last.1.newest_session) else 0
  for _, view in views { newest_session = max(newest_session, view.id) }
  @versions.append(removed.map(((key, lifespan)) => (key, Loss { lifespan, newest_session })))
}

// Forgets what only mattered to readers that have gone.
fn Losses.prune(edit self, views: Map<Text, View>) {
  claim every version: (Text, Loss) {
    @versions.has(version)
      == ((old @versions).has(version) and may_be_missed(version.1.lifespan, views))
  }

  // A large commit's versions share a lifespan, which is checked against the readers just once.
  var lifespans = Set.of(@versions.map(version => version.1.lifespan))
  lifespans.retain(lifespan => may_be_missed(lifespan, views))
  @versions.retain(version => lifespans.has(version.1.lifespan))
  @size_after_pruning = @versions.size
  @by_key.clear()
  (@index_start, @index_end) = (0, 0)
}

// Whether the reader has lost its version of any key in these ranges.
pub fn Losses.has_any_in(edit self, view: View, ranges: [KeyRange]) -> Bool {
  claim identical(@versions, old @versions)
  claim result == any key: Text { ranges.any(range => range.has(key)) and @has(view, key) }

  start = @versions.partition_point(version => version.1.newest_session < view.id)
  @index_from(start)

  // Others may have lost far more in a range than has been removed since this reader opened.
  recent = @versions[start..]
  ranges.any(range => {
    @search_index(view, range, most: recent.size)
      else recent.any(((key, loss)) => loss.is_of(view) and range.has(key))
  })
}

fn Losses.index_from(edit self, start: Size) {
  require start <= @versions.size
  claim identical(@versions, old @versions)
  claim @index_start <= start and @index_end == @versions.size

  if @index_start == @index_end { (@index_start, @index_end) = (start, start) }
  if start < @index_start { add_to_index(edit @by_key, @versions[start..@index_start]) }
  add_to_index(edit @by_key, @versions[@index_end..])
  (@index_start, @index_end) = (min(start, @index_start), @versions.size)
}

fn add_to_index(edit by_key: SortedMap<Text, List<Loss>>, versions: [(Text, Loss)]) {
  proved require by_key.is_valid()
  claim by_key.is_valid() and every key: Text {
    every loss: Loss {
      is_filed(by_key, key, loss) == (is_filed(old by_key, key, loss) or versions.has((key, loss)))
    }
  }

  for at, (key, loss) in versions {
    invariant by_key.is_valid() and every other: Text {
      every filed: Loss {
        is_filed(by_key, other, filed)
          == (is_filed(old by_key, other, filed) or versions[..at].has((other, filed)))
      }
    }

    by_key.get_or_insert(key, []).push(loss)
  }
}

// Whether the index has one of the reader's losses in the range. Returns none if that would mean
// looking at more than `most`.
fn Losses.search_index(self, view: View, range: KeyRange, most: Size) -> Bool? {
  claim if result is some(found) {
    found == any key: Text { range.has(key) and @has_filed(view, key) }
  }

  var left = most
  for entry in @by_key.iter().at_least(range.from) {
    invariant _rest.is_valid() and not _rest.is_reversed() and sorted.is_ascending(_rest.entries())
    invariant every later in _rest.entries() {
      later.key >= range.from and identical(@by_key.get(later.key), some(later.value))
    }

    invariant every key: Text {
      if range.has(key) and @has_filed(view, key) {
        any later in _rest.entries() { later.key == key }
      }
    }

    if not range.has(entry.key) { break }
    if entry.value.size > left { return none }
    if entry.value.any(loss => loss.is_of(view)) { return true }
    left -= entry.value.size
  }

  false
}

spec fn Losses.has_filed(self, view: View, key: Text) -> Bool {
  any loss: Loss { is_filed(@by_key, key, loss) and loss.is_of(view) }
}
