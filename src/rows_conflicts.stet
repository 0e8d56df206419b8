// What a cleanup would take from a reader.
part of rows

spec fn loses_visible(
  versions: [Version],
  cleanup: Cleanup,
  key: Text,
  snapshot: Snapshot,
) -> Bool {
  any version in versions {
    snapshot.sees(version.lifespan) and cleanup.removes(key, version.lifespan)
  }
}

pub spec fn Rows.loses_row(self, cleanup: Cleanup, key: Text, snapshot: Snapshot) -> Bool {
  @versions.get(key) is some(versions) and loses_visible(versions, cleanup, key, snapshot)
}

// Whether the cleanup removes a version that the view's snapshot sees, of a key that it has.
pub spec fn Rows.takes_from(self, cleanup: Cleanup, view: View) -> Bool {
  (any lifespan in cleanup.lifespans { view.snapshot.sees(lifespan) })
    and if view.keys is not none {
      any key in cleanup.keys { view.has(key) and @loses_row(cleanup, key, view.snapshot) }
    }
}

// Whether the view's reader is in the cleanup's way.
pub fn Rows.has_conflict(self, cleanup: Cleanup, view: View) -> Bool {
  proved require @is_in_order_for(view.snapshot)
  claim result == @takes_from(cleanup, view)

  cleanup.removes_any_seen_by(view.snapshot)
    and (view.keys is none or cleanup.keys.any(key => @takes_row(cleanup, view, key)))
}

// Whether the view has this key, and the cleanup removes the version of it that the view sees.
pub fn Rows.takes_row(self, cleanup: Cleanup, view: View, key: Text) -> Bool {
  proved require @is_in_order_for(view.snapshot)
  claim result == (view.has(key) and @loses_row(cleanup, key, view.snapshot))

  view.has(key)
    and @versions.get(key) is some(versions)
    and visible_version(versions, view.snapshot) is some(version)
    and cleanup.removes(key, version.lifespan)
}

// Returns the versions that the cleanup would remove, if they have one of these lifespans.
pub fn Rows.removed_by(self, cleanup: Cleanup, among: Set<Lifespan>) -> List<(Text, Lifespan)> {
  claim every key: Text {
    every lifespan: Lifespan {
      result.has((key, lifespan))
        == (among.has(lifespan)
          and cleanup.keys.has(key)
          and @has_version(key, lifespan)
          and cleanup.removes(key, lifespan))
    }
  }

  var found = List<(Text, Lifespan)>()
  for key in cleanup.keys {
    versions = @versions.get(key) else panic("a cleanup names only keys that have versions")
    spec earlier = found
    for done, version in versions {
      invariant every other: Text {
        every lifespan: Lifespan {
          found.has((other, lifespan))
            == (earlier.has((other, lifespan))
              or (other == key
                and among.has(lifespan)
                and cleanup.removes(key, lifespan)
                and versions[..done].any(it => it.lifespan == lifespan)))
        }
      }

      if among.has(version.lifespan) and cleanup.removes(key, version.lifespan) {
        found.push((key, version.lifespan))
      }
    }
  }

  found
}
