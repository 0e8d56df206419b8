import ./key_sets { KeySet }
import ./rows { Write }

// A reader with no keys, which opened once the first `count` transactions had ended.
fn after(count: Size) -> View {
  View {
    snapshot: snapshots.Snapshot { next_id: count },
    keys: Frozen.of(KeySet.of([])),
    id: count,
  }
}

fn readers(counts: [Size]) -> Map<Text, View> {
  Map.of(counts, count => ("r{count}", after(count)))
}

// Commits a write of the key, and cleans up the version that it replaces.
fn Losses.replace_row(edit self, edit rows: Rows, id: Size, key: Text, views: Map<Text, View>) {
  rows.commit(id, [Write { key, value: "{id}" }])
  cleanup = rows.plan_cleanup(rows.old_versions(old_since: id + 1), :by_lifespan)
  @note(rows, cleanup, views)
  rows.clean(cleanup)
}

test "a snapshot loses just the versions that it saw" {
  var losses = Losses.new(), rows = Rows.new()
  rows.commit(0, ["a", "b", "c"].map(key => Write { key, value: "0" }))
  losses.replace_row(edit rows, 1, "b", readers([0, 1]))
  expect losses.has_any_in(after(1), [KeyRange { to: "a" }, KeyRange { from: "b", to: "c" }])
  expect not losses.has_any_in(after(1), [KeyRange { to: "b" }, KeyRange { from: "c" }])
  expect not losses.has_any_in(after(each(0, 2)), [KeyRange {}])

  losses.replace_row(edit rows, 2, "c", readers([0, 1]))
  expect losses.has_any_in(after(1), [KeyRange { from: "c" }])
}

test "losses last as long as their readers, and don't pile up" {
  var losses = Losses.new(), rows = Rows.new()
  for id in 0..1000 {
    losses.replace_row(edit rows, id, "a", readers([1, id]))
    expect losses.has_any_in(after(1), [KeyRange {}]) == (id > 0)
    expect losses.versions.size < 5
  }
}

test "each reader finds just its own losses, in whatever order they ask" (
  steps: List<(u8, u8, u8)>,
) {
  var losses = Losses.new(), rows = Rows.new(), open = List<Size>(), written = List<Text>()
  for id, (write, asker, from) in steps {
    open.push(id)
    if write % 3 == 0 { _ = open.remove(write % open.size) }
    written.push("{write % 5}")
    losses.replace_row(edit rows, id, written[id], readers(open))
    if open.is_empty() { continue }

    reader = open[asker % open.size]
    range = KeyRange { from: "{from % 5}", to: "{from % 5 + 1 + from / 64}" }
    expect losses.has_any_in(after(reader), [range])
      == written[reader..].any(key => range.has(key) and written[..reader].has(key))
  }
}
