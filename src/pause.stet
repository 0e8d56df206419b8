// The readers that replay is waiting for. It's asked at each release and extension, so it keeps
// track of where their conflicts are, and doesn't search the whole cleanup each time.
import sorted { SortedMap }
import ./clock { Millis }
import ./key_sets { KeyRange }
import ./standby { Standby }

// Where to look for a reader's conflicts, by index among the cleanup's keys.
type Leads {
  start: Size? = 0,         // Where its last search ended, or none if it only joined by extending.
  gained: List<Size> = [],  // Those that came with its extensions.
}

pub type Pause {
  pub readonly since: Millis,
  pub readonly readers: Set<Text>,
  leads: Map<Text, Leads> = Map(),
  indexes: SortedMap<Text, Size> = SortedMap.new(),  // Empty until a reader extends.
}

pub fn Pause.new(since: Millis, readers: [Text]) -> Pause {
  Pause { since, readers: Set.of(readers) }
}

pub fn Pause.remove(edit self, name: Text) {
  _ = @readers.swap_remove(name)
  _ = @leads.swap_remove(name)
}

// Call this once the reader has released some keys.
pub fn Pause.note_release(edit self, standby: Standby, name: Text) {
  proved require standby.readers.get(name) is some(view) and view.keys is not none
  claim @since == old @since
  claim every other in @readers {
    (old @readers).has(other) and if other == name { standby.is_in_the_way(name) }
  }

  if not @readers.has(name) { return }
  edit leads = @leads.get_or_insert(name, Leads {})
  while leads.gained.last() is some(at) {
    if standby.has_conflict_at(name, at) { return }
    leads.gained.pop()
  }

  if leads.start is some(start) { leads.start = standby.find_conflict(name, start) }
  if leads.start is none { @remove(name) }
}

// Call this once the reader has gained the keys in this range.
pub fn Pause.note_extension(edit self, standby: Standby, name: Text, range: KeyRange) {
  claim @since == old @since and every other in old @readers { @readers.has(other) }
  claim every other in @readers { (old @readers).has(other) or standby.is_in_the_way(other) }

  if standby.is_up_to_date(name) { return }
  if @indexes.is_empty() {
    for at, key in standby.waiting_keys() { _ = @indexes.put(key, at) }
  }

  for entry in @indexes.iter().at_least(range.from) {
    if not range.has(entry.key) { break }
    if standby.has_conflict_at(name, entry.value) {
      if not @readers.has(name) { @leads[name] = Leads { start: none } }
      @readers.add(name)
      @leads.get_or_insert(name, Leads {}).gained.push(entry.value)
    }
  }
}
