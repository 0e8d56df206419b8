// Which transactions a reader may see. Both stores build snapshots from transaction starts and
// ends: the primary as they happen, and the standby as it finds them in the log.
import ./key_sets { KeyRange, KeySet }

pub type TransactionId = Int where it >= 0

// Ids are given out in order, so the transactions that had ended at one instant are those below
// `next_id` that weren't open. Only committed transactions leave row versions, so a snapshot
// needn't tell a commit from an abort.
pub data Snapshot { next_id: TransactionId = 0, open: Set<TransactionId> = Set() }

pub fn Snapshot.has_ended(self, id: TransactionId) -> Bool { id < @next_id and not @open.has(id) }

// Transactions end one after another, so a store's snapshots that agree on this see the same rows.
pub fn Snapshot.ended_count(self) -> Int { @next_id - @open.size }

// What that count will be once one more transaction has ended.
pub fn Snapshot.next_ended_count(self) -> Int { @ended_count() + 1 }

// Whether all that had ended in the earlier snapshot has ended in this one.
pub fn Snapshot.follows(self, earlier: Snapshot) -> Bool {
  @next_id >= earlier.next_id and @open.all(id => not earlier.has_ended(id))
}

// Whether the two are of the same instant, and so see the same versions of any rows.
pub spec fn Snapshot.is_same_as(self, other: Snapshot) -> Bool {
  @next_id == other.next_id and every id: TransactionId { @has_ended(id) == other.has_ended(id) }
}

pub fn Snapshot.start_transaction(edit self) -> TransactionId {
  claim @open.has(result) and result == old @next_id
  claim every id: TransactionId { @has_ended(id) == (old self).has_ended(id) }

  started = @next_id
  @open.add(started)
  @next_id += 1
  started
}

pub fn Snapshot.end_transaction(edit self, ended: TransactionId) {
  require ended < @next_id and @open.has(ended)
  claim every id: TransactionId { @has_ended(id) == (id == ended or (old self).has_ended(id)) }
  claim @ended_count() == (old self).next_ended_count()

  _ = @open.swap_remove(ended)
  @open.shrink_to_fit()  // Each snapshot that's taken copies this, spare room and all.
}

// The transaction that wrote a row version, and the one that replaced or deleted it.
pub data Lifespan { created_by: TransactionId, deleted_by: TransactionId? = none }

// Whether it was deleted by a lower id than the other, which may still stand.
pub fn Lifespan.ends_before(self, other: Lifespan) -> Bool {
  @deleted_by is some(id) and not (other.deleted_by is some(later) and later <= id)
}

pub fn Snapshot.sees(self, lifespan: Lifespan) -> Bool {
  @has_ended(lifespan.created_by) and not @has_seen_deletion(lifespan)
}

pub fn Snapshot.has_seen_deletion(self, lifespan: Lifespan) -> Bool {
  lifespan.deleted_by is some(id) and @has_ended(id)
}

// Tells a reader or a writer from every other in the run, even one that had the same name. A later
// one's has to be higher, since Losses goes by that.
pub type SessionId = Int where it >= 0

// What a session can read: its snapshot's rows, for the keys that it has.
pub data View {
  id: SessionId,
  snapshot: Snapshot,
  keys: Frozen<KeySet>? = none,  // With none, it has every key.
}

pub fn View.has(self, key: Text) -> Bool { not (@keys is some(keys) and not keys.has(key)) }

pub fn View.has_all(self, range: KeyRange) -> Bool {
  claim result == every key: Text {
    if range.has(key) { @has(key) }
  }

  not (@keys is some(keys) and not keys.has_all(range))
}

pub fn View.sees(self, key: Text, lifespan: Lifespan) -> Bool {
  @snapshot.sees(lifespan) and @has(key)
}

pub fn View.release(edit self, range: KeyRange) {
  claim @is_left_by(old self, range)

  var keys = @keys.take() else Frozen.of(KeySet.of([KeyRange {}]))
  keys.edit_value(set => set.remove(range))
  @keys = keys
}

// Whether it's the earlier view, less just the keys in the range.
pub spec fn View.is_left_by(self, earlier: View, range: KeyRange) -> Bool {
  identical(@snapshot, earlier.snapshot)
    and @id == earlier.id
    and @keys is not none
    and every key: Text { @has(key) == (earlier.has(key) and not range.has(key)) }
}

// Returns ranges with just the keys of this one that it lacks.
pub fn View.gaps_in(self, range: KeyRange) -> List<KeyRange> {
  claim every key: Text {
    result.any(gap => gap.has(key)) == (range.has(key) and not @has(key))
  }

  if @keys is some(keys) { keys.gaps_in(range) } else { [] }
}

pub fn View.extend(edit self, range: KeyRange) {
  claim @is_extension_of(old self, range)

  if edit @keys is some(keys) { keys.edit_value(set => set.add(range)) }
}

// Whether it's the earlier view, with just the keys in the range added.
pub spec fn View.is_extension_of(self, earlier: View, range: KeyRange) -> Bool {
  identical(@snapshot, earlier.snapshot)
    and @id == earlier.id
    and (@keys is none) == (earlier.keys is none)
    and every key: Text { @has(key) == (earlier.has(key) or range.has(key)) }
}

test "a snapshot sees what had ended, in whatever order it began" {
  var now = Snapshot {}
  slow = now.start_transaction()
  quick = now.start_transaction()
  now.end_transaction(quick)
  snapshot = copy now
  now.end_transaction(slow)
  later = now.start_transaction()
  now.end_transaction(later)

  expect snapshot.sees(Lifespan { created_by: quick })
  expect not snapshot.sees(Lifespan { created_by: slow })
  expect not snapshot.sees(Lifespan { created_by: later })
  expect snapshot.sees(Lifespan { created_by: quick, deleted_by: slow })
  expect not now.sees(Lifespan { created_by: quick, deleted_by: slow })
}

test "a view can take back keys that it has released" {
  var view = View { id: 1, snapshot: Snapshot {} }
  view.extend(KeyRange { from: "a" })
  expect view.gaps_in(KeyRange {}).is_empty()
  view.release(KeyRange { from: "b" })
  view.extend(KeyRange { from: "c", to: "d" })
  expect view.gaps_in(KeyRange {}) == [KeyRange { from: "b", to: "c" }, KeyRange { from: "d" }]
}
