// The snapshot in which the first `count` transactions have ended.
fn after(count: TransactionId) -> Snapshot { Snapshot { next_id: count } }

fn sample() -> Rows {
  var rows = Rows.new()
  rows.commit(0, [Write { key: "b", value: "1" }, Write { key: "a", value: "1" }])
  rows.commit(1, [Write { key: "a", value: "2" }, Write { key: "b", value: none }])
  rows.commit(2, [Write { key: "b", value: "3" }, Write { key: "c", value: none }])
  rows
}

// No test here makes more than four commits.
fn Rows.all_old(self) -> List<OldVersion> { @old_versions(old_since: 4) }

fn Rows.full_cleanup(self) -> Cleanup { @plan_cleanup(@all_old(), :by_lifespan) }

test "each snapshot reads the versions of its own time" {
  rows = sample()
  expect rows.scan(KeyRange {}, after(0)).is_empty()
  expect rows.scan(KeyRange {}, after(1)) == [("a", "1"), ("b", "1")]
  expect rows.scan(KeyRange {}, after(2)) == [("a", "2")]
  expect rows.scan(KeyRange {}, after(3)) == [("a", "2"), ("b", "3")]
  expect rows.get("b", after(1)) == "1"
  expect rows.get("b", after(2)) is none
  expect rows.get("c", after(3)) is none
}

test "a range includes its start and not its end" {
  expect sample().scan(KeyRange { from: "a", to: "b" }, after(3)) == [("a", "2")]
  expect sample().scan(KeyRange { from: "b" }, after(3)) == [("b", "3")]
  expect sample().scan(KeyRange { from: "b", to: "a" }, after(3)).is_empty()
}

test "a row has changed if it was added, replaced or deleted after the snapshot" {
  rows = sample()
  expect rows.has_changed_since("a", after(0)) and rows.has_changed_since("a", after(1))
  expect rows.has_changed_since("b", after(2))
  expect not rows.has_changed_since("a", after(2)) and not rows.has_changed_since("c", after(0))
}

test "rows that are saved in parts come back with their old versions" {
  var rows = sample(), restored = Rows.new(), parts = 0
  rows.commit(3, [Write { key: "a", value: "x".repeat(1 << 20) }])
  rows.each_part(part => {
    parts += 1
    restored.restore_part(part)
  })

  expect parts == 2 and restored.versions.values() == rows.versions.values()
  expect restored.all_old().map(version => version.key) == ["a", "a", "b"]
}

test "rows match only if they have the same versions of the same keys" {
  var other = sample()
  expect other.matches(sample())
  match each(0..4) {
    0 => other.commit(3, [Write { key: "z", value: "1" }])
    1 => other.commit(3, [Write { key: "a", value: "2" }])
    2 => other.commit(3, [Write { key: "b", value: none }])
    else => other.clean(other.full_cleanup())
  }

  expect not other.matches(sample()) and not sample().matches(other)
}
