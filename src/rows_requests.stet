// Whether the standby's request keeps the versions that a snapshot sees.
part of rows

pub spec fn Rows.is_kept_by(self, request: Request, snapshot: Snapshot, key: Text) -> Bool {
  every lifespan: Lifespan {
    if @has_version(key, lifespan) and snapshot.sees(lifespan) { request.needs(key, lifespan) }
  }
}

// Whether the request keeps every version that the snapshot sees in the range.
pub fn Rows.are_kept_by(
  self,
  request: Request,
  snapshot: Snapshot,
  range: KeyRange,
  edit search: ReaderSearch,
) -> Bool {
  proved require @is_in_order_for(snapshot)
  claim result == every key: Text { not range.has(key) or @is_kept_by(request, snapshot, key) }

  for entry in @versions.iter().at_least(range.from) {
    invariant _rest.is_valid() and not _rest.is_reversed() and sorted.is_ascending(_rest.entries())
    invariant every left in _rest.entries() {
      left.key >= range.from and identical(@versions.get(left.key), some(left.value))
    }

    invariant every key: Text {
      if range.has(key) and not @is_kept_by(request, snapshot, key) {
        any left in _rest.entries() { left.key == key }
      }
    }

    if not range.has(entry.key) { break }
    if visible_version(entry.value, snapshot) is some(version)
        and request.replayed.has_seen_deletion(version.lifespan)
        and request.find_reader(entry.key, version.lifespan, edit search) is none {
      return false
    }
  }

  true
}
