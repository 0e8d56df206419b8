// A standby that's behind needs an old version until it has replayed the end of the transaction
// that deleted it. The primary looks at the version again at milestones on the way there.
import ./snapshots { Snapshot, TransactionId }

// A transaction's start or end that the standby has yet to replay.
pub type Milestone = start(TransactionId) | end(TransactionId)

// Returns one that comes no later than the deleter's end. A vacuum checks every milestone that's in
// use, so it picks round ids, which many versions share. If the standby has replayed the starts up
// to 4, the versions that 16 to 31 deleted all wait for the start of 16. Those of 23 then wait at
// most for the starts of 20, 22 and 23, and for its end.
pub fn Milestone.toward(deleter: TransactionId, replayed: Snapshot) -> Milestone {
  require not replayed.has_ended(deleter)
  claim not result.is_passed_by(replayed)
  claim every later: Snapshot {
    if later.has_ended(deleter) { result.is_passed_by(later) }
  }

  if deleter < replayed.next_id { return :end(deleter) }
  :start(roundest_between(replayed.next_id, deleter))
}

// Returns the id from `low` to `high` that ends in the most zeros, in binary.
fn roundest_between(low: TransactionId, high: TransactionId) -> TransactionId {
  require low <= high
  claim low <= result <= high

  // `id & (id - 1)` clears the lowest bit that's set: 10111 (23), 10110 (22), 10100 (20), 10000
  // (16).
  var id = high
  while id > 0 and (id & (id - 1)) >= low { id &= id - 1 }
  id
}

pub fn Milestone.is_passed_by(self, replayed: Snapshot) -> Bool {
  match self {
    :start(id) => id < replayed.next_id
    :end(id) => replayed.has_ended(id)
  }
}

test "versions share a round milestone, and then pass only a few more" {
  expect Milestone.toward(each(16..=31), Snapshot { next_id: 5 }) == :start(16)
  expect [17, 21, 23].map(next_id => Milestone.toward(23, Snapshot { next_id }))
    == [:start(20), :start(22), :start(23)]
  expect Milestone.toward(23, Snapshot { next_id: 24, open: Set.of([23]) }) == :end(23)
}
