// The log's record of which old versions a vacuum has removed.
import ./requests { Request }
import ./snapshots { Lifespan, Snapshot, View }

// Both stores' files hold these, and older folders have some from before there was an `only`. That
// fixes these fields and what they mean, which is why the two forms aren't cases of a variant.
pub data Cleanup {
  keys: List<Text> = [],                // Those of the versions that it removes.
  lifespans: Set<Lifespan> = Set(),     // Likewise.
  only: Set<(Text, Lifespan)>? = none,  // The versions themselves, in the form that lists them.
}

// How a cleanup says which versions go.
pub type CleanupForm =
  // Every version that has one of its keys and one of its lifespans. Whether a snapshot sees a
  // version depends only on its lifespan, so this will do while every reader has every key.
  | by_lifespan

  // Just those in `only`, since a reader may need some of a lifespan's versions and not others.
  | by_version

pub spec fn Cleanup.form(self) -> CleanupForm {
  if @only is none { :by_lifespan } else { :by_version }
}

// Whether it removes this version of one of its keys.
pub fn Cleanup.removes(self, key: Text, lifespan: Lifespan) -> Bool {
  @lifespans.has(lifespan) and not (@only is some(listed) and not listed.has((key, lifespan)))
}

// Whether the snapshot sees a version that it removes, of any key at all. That's a conflict only
// for a reader that has the key, which is for `Rows.has_conflict` to say.
pub fn Cleanup.removes_any_seen_by(self, snapshot: Snapshot) -> Bool {
  @lifespans.any(lifespan => snapshot.sees(lifespan))
}

// Whether all that it removes had been replaced or deleted by the snapshot's time. It then
// conflicts with neither that snapshot nor any later one.
pub spec fn Cleanup.comes_after(self, snapshot: Snapshot) -> Bool {
  every lifespan in @lifespans { snapshot.has_seen_deletion(lifespan) }
}

// Whether it takes nothing from the view, whatever rows it's replayed on.
pub spec fn Cleanup.spares(self, view: View) -> Bool {
  every lifespan in @lifespans {
    if view.snapshot.sees(lifespan) {
      view.keys is not none and every key: Text {
        if view.has(key) { not @removes(key, lifespan) }
      }
    }
  }
}

// Whether it removes nothing that's needed by a reader that the standby has reported, or that opens
// there later.
pub spec fn Cleanup.honors(self, request: Request?) -> Bool {
  if request is some(held) {
    every lifespan in @lifespans {
      (any key in @keys { not held.needs(key, lifespan) })
        and every key: Text { not (@removes(key, lifespan) and held.needs(key, lifespan)) }
    }
  }
}
