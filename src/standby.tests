import ./rows { Write }

fn Standby.replay(edit self, records: [Record]) {
  for record in records {
    @receive(record)
    expect @replay_next() is :replayed
  }
}

fn put(id: Size, key: Text, value: Text?) -> Record { :commit(id, [Write { key, value }]) }

fn ready_standby() -> Standby {
  var standby = Standby.new(Rows.new(), 0)
  standby.replay([:open_transactions(Snapshot {})])
  standby
}

test "a reader doesn't see a transaction that was open, though a later one had committed" {
  var standby = ready_standby()
  standby.replay([:begin(0), :begin(1), put(1, "b", "1")])
  expect standby.open_reader("early")
  standby.replay([put(0, "a", "0")])
  expect standby.open_reader("late")
  expect standby.scan("early", KeyRange {}) == [("b", "1")]
  expect standby.scan("late", KeyRange {}) == [("a", "0"), ("b", "1")]
}

test "a standby that missed some starts refuses readers until the log lists them" {
  var standby = Standby.new(Rows.new(), 3)
  standby.replay([put(1, "b", "1"), :begin(2)])
  expect not standby.open_reader("r")

  standby.replay([:open_transactions(Snapshot { next_id: 3, open: Set.of([0, 2]) })])
  expect standby.open_reader("r")
  standby.replay([put(0, "a", "0"), :abort(2)])
  expect standby.scan("r", KeyRange {}) == [("b", "1")]
  expect standby.replayed == 8 and standby.replay_next() is :caught_up
}

test "only changes to the rows are saved" {
  var standby = ready_standby()
  standby.replay([:begin(0), :begin(1), :abort(0), put(1, "a", "1")])
  expect standby.take_unsaved_changes() == [put(1, "a", "1")]
  expect standby.take_unsaved_changes().is_empty()
}
