// A cleanup may remove a version that a reader's snapshot sees, if the reader lacks its key. That
// leaves no trace in the rows, so a store notes it here, and never lets the reader take on that
// key.
import sorted { SortedMap }
import ./key_sets { KeyRange }
import ./rows { Cleanup, Rows }
import ./snapshots { Lifespan, Snapshot, View }

// One list serves all of a store's readers.
pub type Losses {
  versions: List<(Text, Lifespan)> = [],
  size_after_pruning: Size = 0,

  // The first `indexed` of those. Only a search adds to this, since most scripts make none.
  by_key: SortedMap<Text, List<Lifespan>> = SortedMap.new(),
  indexed: Size = 0,
}

pub fn Losses.new() -> Losses { Losses {} }

// A reader that has every key never loses a version and stays open.
fn may_be_missed(lifespan: Lifespan, views: Map<Text, View>) -> Bool {
  views.any((_, view) => view.keys is not none and view.snapshot.sees(lifespan))
}

// Call this before the rows are cleaned, with all of the store's open views.
pub fn Losses.note(edit self, rows: Rows, cleanup: Cleanup, views: Map<Text, View>) {
  if views.all((_, view) => view.keys is none) { return }
  missed = cleanup.lifespans.filter(lifespan => may_be_missed(lifespan, views))
  if missed.is_empty() { return }

  // Waiting for the list to double spreads the cost of this over its entries.
  if @versions.size > 2 * @size_after_pruning { @prune(views) }
  @versions.append(rows.removed_by(cleanup, among: missed))
}

// Forgets what only mattered to readers that have gone.
fn Losses.prune(edit self, views: Map<Text, View>) {
  @versions.retain(version => may_be_missed(version.1, views))
  @size_after_pruning = @versions.size
  @by_key.clear()
  @indexed = 0
}

// Whether the snapshot has lost its version of any key in these ranges.
pub fn Losses.has_any_in(edit self, snapshot: Snapshot, ranges: [KeyRange]) -> Bool {
  @update_index()
  ranges.any(range => @search(snapshot, range))
}

fn Losses.update_index(edit self) {
  while @versions.get(@indexed) is some((key, lifespan)) {
    @by_key.get_or_insert(key, []).push(lifespan)
    @indexed += 1
  }
}

fn Losses.search(self, snapshot: Snapshot, range: KeyRange) -> Bool {
  for entry in @by_key.iter().at_least(range.from) {
    if not range.has(entry.key) { break }
    if entry.value.any(lifespan => snapshot.sees(lifespan)) { return true }
  }

  false
}
