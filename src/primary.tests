import ./panics { panic_of }

// Higher than the id of any session that's open.
fn Primary.next_session(self) -> SessionId {
  (@views.values().map(view => view.id).max() else 0) + 1
}

fn Primary.put(edit self, name: Text, key: Text, value: Text?) -> Bool {
  @write(name, Write { key, value })
}

// Commits one write in a transaction of its own.
fn Primary.set(edit self, key: Text, value: Text?) {
  @begin("setter", @next_session(), 0)
  expect @put("setter", key, value)
  @commit("setter", 0)
}

test "a writer sees its own writes, and others see them only in a later snapshot" {
  var primary = Primary.new()
  primary.set("b", "1")
  primary.set("c", "1")
  primary.begin("w", primary.next_session(), 0)
  expect primary.put("w", "a", "2") and primary.put("w", "b", none)
  primary.open_reader("early", primary.next_session())
  expect primary.scan("w", KeyRange {}) == [("a", "2"), ("c", "1")]
  expect primary.get("w", "b") is none

  primary.commit("w", 0)
  primary.open_reader("late", primary.next_session())
  expect primary.scan("early", KeyRange {}) == [("b", "1"), ("c", "1")]
  expect primary.scan("late", KeyRange {}) == [("a", "2"), ("c", "1")]
}

test "of two transactions that write one key, the first wins" {
  var primary = Primary.new()
  for name in ["first", "second", "third"] { primary.begin(name, primary.next_session(), 0) }
  expect primary.put("first", "a", "1")
  expect not primary.put("second", "a", "2")
  primary.commit("first", 0)
  expect not primary.put("third", "a", "3")
}

test "an abort frees its keys, and logs none of its writes" {
  var primary = Primary.new()
  primary.begin("first", primary.next_session(), 0)
  primary.begin("second", primary.next_session(), 0)
  expect primary.put("first", "a", "1")
  primary.abort("first", 0)
  expect primary.put("second", "a", "2")
  primary.commit("second", 0)
  expect primary.log.entries_from(0).map(entry => entry.record)
    == [:begin(0), :begin(1), :abort(0), :commit(1, [Write { key: "a", value: "2" }])]
}

test "a vacuum keeps just the old versions that a snapshot sees" {
  var primary = Primary.new()
  primary.set("a", "first")
  primary.open_reader("r", primary.next_session())
  primary.set("a", "2")
  primary.set("a", "3")
  (first, second) = (Space { versions: 1, bytes: 6 }, Space { versions: 1, bytes: 2 })
  expect primary.vacuum(0) == VacuumReport { removed: second, kept_for_primary: first }
  expect primary.get("r", "a") == "first"

  primary.close_reader("r")
  expect primary.vacuum(0) == VacuumReport { removed: first }
  logged = primary.log.end()
  expect primary.vacuum(0) == VacuumReport {} and primary.log.end() == logged
}

// What a restart finds once a primary has set "a" to this value, at this time.
fn files_after(value: Text, now: Millis) -> Recovered {
  var recovered = Recovered {}
  for record in [Record.begin(0), :commit(0, [Write { key: "a", value }])] {
    recovered.redo(Entry { logged_at: now, record })
  }

  recovered
}

// Returns why a primary that has set "a" to "1" won't restart from these files, if it won't.
fn refusal_of(take found: Recovered) -> Text? {
  var primary = Primary.new()
  primary.set("a", "1")
  primary.restart(found, 0) catch e { return e.operator_message() }
  none
}

test "a killed primary stops if its files don't hold what it saved" {
  damaged = "the primary's files are damaged: they don't hold the"
  saved = files_after("1", 0)
  expect refusal_of(saved) is none
  expect refusal_of(files_after("2", 0)) == "{damaged} rows that it saved"
  expect refusal_of(Recovered { ..saved, next_id: 0 }) == "{damaged} rows that it saved"
  expect refusal_of(files_after("1", 5)) == "{damaged} log that it saved"
  expect refusal_of(Recovered { ..saved, log_start: 1 }) == "{damaged} log that it saved"
}

test "a primary won't start from rows that a later transaction wrote" {
  expect panic_of(() => _ = Primary.new(Recovered { ..files_after("1", 0), next_id: 0 }))
    == "the stored rows don't fit the log's transactions"
}
