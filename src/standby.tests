import ./panics { panic_of }
import ./rows { Write }
import ./snapshots { Lifespan }

fn Standby.replay(edit self, records: [Record]) {
  for record in records {
    @receive(record, 0)
    expect @replay_next(0, :unlimited) == :replayed([])
  }
}

fn put(id: Size, key: Text, value: Text?) -> Record { :commit(id, [Write { key, value }]) }

fn ready_standby() -> Standby {
  var standby = Standby.new(Rows.new(), 0)
  standby.replay([:open_transactions(Snapshot {})])
  standby
}

test "a reader doesn't see a transaction that was open, though a later one had committed" {
  var standby = ready_standby()
  standby.replay([:begin(0), :begin(1), put(1, "b", "1")])
  expect standby.open_reader("early", id: 1)
  standby.replay([put(0, "a", "0")])
  expect standby.open_reader("late", id: 2)
  expect standby.scan("early", KeyRange {}) == [("b", "1")]
  expect standby.scan("late", KeyRange {}) == [("a", "0"), ("b", "1")]
}

test "a standby that missed some starts refuses readers until the log lists them" {
  var standby = Standby.new(Rows.new(), 3)
  standby.replay([put(1, "b", "1"), :begin(2)])
  expect not standby.open_reader("r", id: 1)

  standby.replay([:open_transactions(Snapshot { next_id: 3, open: Set.of([0, 2]) })])
  expect standby.open_reader("r", id: 2)
  standby.replay([put(0, "a", "0"), :abort(2)])
  expect standby.scan("r", KeyRange {}) == [("b", "1")]
  expect standby.replayed == 8 and standby.replay_next(0, :unlimited) is :caught_up
}

test "only changes to the rows are saved" {
  var standby = ready_standby()
  standby.replay([:begin(0), :begin(1), :abort(0), put(1, "a", "1")])
  expect standby.take_unsaved_changes() == [put(1, "a", "1")]
  expect standby.take_unsaved_changes().is_empty()
}

// One reader is too old to see the first version of a row, one sees it, and one is too new. The
// cleanup that removes it arrives at 1000.
fn standby_with_a_conflict() -> Standby {
  var standby = ready_standby()
  expect standby.open_reader("older", id: 1)
  standby.replay([:begin(0), put(0, "a", "1")])
  expect standby.open_reader("report", id: 2)
  standby.replay([:begin(1), put(1, "a", "2")])
  expect standby.open_reader("newer", id: 3)
  lifespans = Set.of([Lifespan { created_by: 0, deleted_by: 1 }])
  standby.receive(:cleanup(Cleanup { keys: ["a"], lifespans }), 1000)
  standby
}

test "a cleanup waits until its deadline, and then cancels only the reader in its way" {
  var standby = standby_with_a_conflict()
  expect standby.replay_next(1499, :limited(500)) == :waiting(["report"])
  expect standby.get("report", "a") == "1"
  expect standby.replay_next(1500, :limited(500)) == :replayed(["report"])
  expect standby.get("older", "a") is none and standby.get("newer", "a") == "2"
}

test "a cleanup goes ahead once its reader has closed" {
  var standby = standby_with_a_conflict()
  standby.close_reader("report")
  expect standby.replay_next(1000, :limited(500)) == :replayed([])
}

test "an allowance that outlasts the clock never runs out" {
  var standby = standby_with_a_conflict()
  allowance: Allowance = each(:unlimited, :limited(Int.max_value()))
  expect standby.replay_next(Int.max_value(), allowance) == :waiting(["report"])
}

test "a reader finds a row whose versions were committed out of the order of their ids" {
  var standby = ready_standby()
  standby.replay([:begin(0), :begin(1), :begin(2), put(1, "a", "1")])
  expect standby.open_reader("first", id: 1)
  standby.replay([put(2, "a", none)])
  expect standby.open_reader("second", id: 2)
  standby.replay([put(0, "a", "0")])
  expect standby.open_reader("third", id: 3)
  expect standby.get("first", "a") == "1" and standby.get("second", "a") is none
  expect standby.get("third", "a") == "0"
}

test "a log that contradicts itself or the rows stops the standby" {
  (records, message): (List<Record>, Str) = each(
    ([:open_transactions(Snapshot {}), :begin(1)], "the log skips a transaction"),
    (
      [
        :open_transactions(Snapshot { next_id: 1 }),
        :open_transactions(Snapshot { next_id: 1, open: Set.of([0]) }),
      ],
      "the log reopens a transaction",
    ),
    (
      [put(0, "a", "1"), :open_transactions(Snapshot { next_id: 1, open: Set.of([0]) })],
      "the stored rows don't fit the log's transactions",
    ),
    ([:cleanup(Cleanup { keys: ["a"] })], "a cleanup names only keys that have versions"),
  )
  expect panic_of(() => {
    var standby = Standby.new(Rows.new(), 0)
    standby.replay(records)
  }) == message
}
