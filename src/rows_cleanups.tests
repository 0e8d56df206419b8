test "a cleanup conflicts only with the snapshots that see what it removes" {
  var rows = sample()
  cleanup = rows.full_cleanup()
  expect [0, 1, 2, 3].filter(count => cleanup.removes_any_seen_by(after(count))) == [1]

  rows.clean(cleanup)
  expect rows.scan(KeyRange {}, after(1)).is_empty()
  expect rows.scan(KeyRange {}, after(3)) == [("a", "2"), ("b", "3")]
  expect rows.all_old().is_empty()
}

test "a cleanup can spare a version that shares its key with one that goes, and its lifespan too" {
  var rows = Rows.new()
  for id in 0..3 {
    rows.commit(id, ["a", "b"].map(key => Write { key, value: "{id}" }))
  }

  unneeded = rows.all_old().filter(it => it.key == "a" or it.lifespan.created_by == 1)
  rows.clean(rows.plan_cleanup(unneeded, :by_version))
  expect rows.scan(KeyRange {}, after(1)) == [("b", "0")]
  expect rows.scan(KeyRange {}, after(2)).is_empty()
}

test "a deleted row leaves nothing behind once it's cleaned" {
  var rows = sample()
  rows.commit(3, [Write { key: "a", value: none }])
  rows.clean(rows.full_cleanup())
  expect rows.versions.keys() == ["b"]
}
