// The readers that replay is waiting for. It's asked at each release and extension, so it keeps
// track of where their conflicts are, and doesn't search the whole cleanup each time.
import sorted { SortedMap }
import ./cleanups { Cleanup }
import ./clock { Millis }
import ./key_sets { KeyRange }
import ./rows { Rows }
import ./snapshots { View }
import ./standby { Standby }

// Where a key stands among the waiting cleanup's `keys`.
type Place = Size

// How a reader came to be in the way.
type Arrival =
  // With keys that it already had. Its conflicts aren't listed, since one is enough to wait for. A
  // release starts a search for one, which goes on from where the last search stopped.
  | at_start(search_from: Place)

  // It had no conflict until then, so there's nothing to search for.
  | by_extending

// A reader that's in the way.
type Blocker {
  arrival: Arrival,
  gained: List<Place> = [],  // The conflicts that came with its extensions. Some may be released.
}

pub type Pause {
  pub readonly since: Millis,
  blockers: Map<Text, Blocker>,
  places_by_key: SortedMap<Text, Place> = SortedMap.new(),  // Empty until a reader extends.
}

pub fn Pause.new(since: Millis, readers: [Text]) -> Pause {
  claim result.since == since and result.is_empty() == readers.is_empty()
  claim every name: Text { result.waits_for(name) == readers.has(name) }

  var blockers = Map<Text, Blocker>()
  for name in readers { blockers[name] = Blocker { arrival: :at_start(0) } }
  Pause { since, blockers }
}

pub spec fn Pause.waits_for(self, name: Text) -> Bool { @blockers.has(name) }

pub fn Pause.is_empty(self) -> Bool { @blockers.is_empty() }

pub fn Pause.remove(edit self, name: Text) { _ = @blockers.swap_remove(name) }

// Call this once the reader has released some keys.
pub fn Pause.note_release(edit self, standby: Standby, name: Text) {
  proved require standby.readers.get(name) is some(view) and view.keys is not none
  claim @since == old @since
  claim every other: Text {
    if @waits_for(other) {
      (old self).waits_for(other) and if other == name { standby.is_in_the_way(name) }
    }
  }

  edit blocker = @blockers.get(name) else return
  is_in_the_way = standby.waiting_cleanup() is some(cleanup)
    and blocker.still_conflicts(standby.rows, cleanup, standby.readers[name])
  if not is_in_the_way { @remove(name) }
}

// Drops the conflicts that the reader has released, until it comes to one that stands.
fn Blocker.still_conflicts(edit self, rows: Rows, cleanup: Cleanup, view: View) -> Bool {
  proved require view.keys is not none and rows.is_in_order_for(view.snapshot)
  claim if result { rows.takes_from(cleanup, view) }

  while @gained.last() is some(place) {
    if rows.takes_row(cleanup, view, cleanup.keys[place]) { return true }
    @gained.pop()
  }

  :at_start(search_from) = @arrival else return false
  found = search_round(rows, cleanup, view, search_from) else return false
  @arrival = :at_start(found)
  true
}

// Looks for a key whose row the cleanup takes from the view, from `start` on and then before it.
fn search_round(rows: Rows, cleanup: Cleanup, view: View, start: Place) -> Place? {
  require start <= cleanup.keys.size
  proved require view.keys is not none and rows.is_in_order_for(view.snapshot)
  claim (result is not none) == rows.takes_from(cleanup, view)

  for place in start..cleanup.keys.size {
    if rows.takes_row(cleanup, view, cleanup.keys[place]) { return place }
  }

  cleanup.keys[..start].find_where(key => rows.takes_row(cleanup, view, key))
}

// Call this once the reader has gained the keys in this range.
pub fn Pause.note_extension(edit self, standby: Standby, name: Text, range: KeyRange) {
  claim @since == old @since and if @is_empty() { (old self).is_empty() }
  claim every other: Text {
    if (old self).waits_for(other) {
      @waits_for(other)
    } else {
      not @waits_for(other) or standby.is_in_the_way(other)
    }
  }

  if standby.is_up_to_date(name) { return }
  cleanup = standby.waiting_cleanup() else return
  if @places_by_key.is_empty() {
    for place, key in cleanup.keys { _ = @places_by_key.put(key, place) }
  }

  view = standby.readers[name]
  for entry in @places_by_key.iter().at_least(range.from) {
    if not range.has(entry.key) { break }
    if standby.rows.takes_row(cleanup, view, cleanup.keys[entry.value]) {
      @blockers.get_or_insert(name, Blocker { arrival: :by_extending }).gained.push(entry.value)
    }
  }
}
