// The terms for how a request protects the standby's readers, and why replay preserves them.
part of standby

import ./requests { Request }

// Whether the cleanup takes nothing from any reader, nor from any keys that one could extend to.
pub spec fn Standby.is_clear_of(self, cleanup: Cleanup) -> Bool {
  opaque
  every _, view in @readers {
    not @rows.takes_from(cleanup, view) and @losses.covers(@rows, cleanup, view)
  }
}

// Whether the request keeps every version that's seen by a reader that has its key.
pub spec fn Standby.is_covered_by(self, request: Request) -> Bool {
  opaque
  every _, view in @readers {
    every key: Text {
      every lifespan: Lifespan {
        if view.sees(key, lifespan) and (view.keys is none or @rows.has_version(key, lifespan)) {
          request.needs(key, lifespan)
        }
      }
    }
  }
}

// Whether it also keeps those of the keys that the reader would gain with this range.
pub spec fn Standby.keeps_gains(self, request: Request, name: Text, range: KeyRange) -> Bool {
  @readers.get(name) is some(view) and every key: Text {
    if range.has(key) and not view.has(key) { @rows.is_kept_by(request, view.snapshot, key) }
  }
}

// Equal cleanups may still hold their sets in different orders.
pub proof fn Standby.is_clear_of_equals(self, one: Cleanup, other: Cleanup) {
  require one == other and @is_clear_of(one)
  claim @is_clear_of(other)
}

proof fn Standby.stays_safe_after_replay(self, before: Standby) {
  require if before.transactions is some(known) { @rows.adds_nothing_before(before.rows, known) }
  require every name, view in @readers {
    identical(before.readers.get(name), some(view)) and @losses.remembers(before.losses, view)
  }

  claim every cleanup: Cleanup {
    if before.is_clear_of(cleanup)
        and (if before.transactions is some(known) { cleanup.comes_after(known) }) {
      @is_clear_of(cleanup)
    }
  }

  claim every request: Request {
    if before.is_covered_by(request)
        and (if before.transactions is some(known) { known.follows(request.replayed) }) {
      @is_covered_by(request)
    }
  }

  if before.transactions is some(known) {
    prove every cleanup: Cleanup {
      every _, view in @readers {
        if before.is_clear_of(cleanup) and cleanup.comes_after(known) {
          not @rows.takes_from(cleanup, view) and @losses.covers(@rows, cleanup, view)
        }
      }
    } by {
      @stays_clear(before, known, cleanup, view)
    }
  }
}

proof fn Standby.stays_clear(self, before: Standby, known: Snapshot, cleanup: Cleanup, view: View) {
  require @rows.adds_nothing_before(before.rows, known) and cleanup.comes_after(known)
  require @losses.remembers(before.losses, view)
  require not before.rows.takes_from(cleanup, view)
    and before.losses.covers(before.rows, cleanup, view)
  claim not @rows.takes_from(cleanup, view) and @losses.covers(@rows, cleanup, view)
}
