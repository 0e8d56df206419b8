// The terms that Cluster's claims use, and what those claims add up to for a reader.
part of cluster

import ./requests { Request }

// A reader that opens on the standby gets just the rows that were the latest on the primary when
// its log was at the position that the standby has reached.
pub proof fn Cluster.new_snapshot_is_the_primarys(self) {
  claim if @standby.transactions is some(snapshot) {
    @primary.log.history.get(@standby.replayed) is some(had)
      and snapshot.is_same_as(had.transactions)
      and every key: Text {
        every value: Text {
          @standby.rows.shows(snapshot, key, value) == (had.rows.latest(key) == value)
        }
      }
  }
}

spec fn Cluster.views(self, store: Store) -> Map<Text, View> {
  if store is :primary { @primary.views } else { @standby.readers }
}

// Whether each reader that the standby has dropped is marked as canceled, and no other session is.
spec fn Cluster.tells_of_cancellations(self, before: Cluster) -> Bool {
  every name: Text {
    if before.standby.readers.has(name) and not @standby.readers.has(name) {
      @sessions.get(name) is some(session) and session.ending == :canceled
    } else {
      @standby.readers.has(name) == before.standby.readers.has(name)
        and @sessions.get(name) == before.sessions.get(name)
    }
  }
}

// Whether the request, if any, covers the readers that are open and all that will be.
spec fn covers_all_readers(request: Request?, standby: Standby, history: History) -> Bool {
  opaque
  if request is some(held) {
    history.get(standby.replayed) is some(had)
      and had.transactions.follows(held.replayed)
      and standby.is_covered_by(held)
  }
}

// If the primary logged a cleanup under a request to reach this stage, whether it spares the
// readers that are open and all that will be, whatever keys they extend to.
spec fn spares_all_readers(stage: Stage, standby: Standby, history: History) -> Bool {
  opaque
  if stage.request is not none and stage.cleanup is some(cleanup) {
    history.get(standby.replayed) is some(had)
      and cleanup.comes_after(had.transactions)
      and standby.is_clear_of(cleanup)
  }
}

// Whether the log is the earlier one and at most one more record, logged under this request.
spec fn adds_one_under(request: Request?, log: Log, earlier: Log) -> Bool {
  log.continues(earlier)
    and if log.end() > earlier.end() {
      log.end() == earlier.end() + 1
        and log.history.get(log.end()) is some(stage)
        and identical(stage.request, request)
    }
}

// After a vacuum, the cleanups that spared all readers still do. So does the new one, if it was
// logged under a request and the standby has given way to it.
proof fn vacuum_spares_readers(before: Cluster, log: Log, standby: Standby) {
  require adds_one_under(before.primary.request, log, before.primary.log)
  require standby.replayed == before.standby.replayed
  require every cleanup: Cleanup {
    if before.standby.is_clear_of(cleanup)
        and (if before.standby.transactions is some(known) { cleanup.comes_after(known) }) {
      standby.is_clear_of(cleanup)
    }
  }

  require if before.primary.request is some(request)
      and log.cleanup_at(before.primary.log.end()) is some(cleanup)
      and before.standby.is_covered_by(request)
      and cleanup.honors(request) {
    standby.is_clear_of(cleanup)
  }

  claim every position: Position {
    if standby.replayed < position <= log.end() and log.history.get(position) is some(stage) {
      spares_all_readers(stage, standby, log.history)
    }
  }

  spec end = before.primary.log.end()
  if before.primary.request is some(request) and log.cleanup_at(end) is some(cleanup) {
    prove cleanup.honors(request) and before.standby.is_covered_by(request)
    prove log.history.get(standby.replayed) is some(had) and cleanup.comes_after(had.transactions)
    prove log.history.get(end + 1) is some(stage) and stage.cleanup == cleanup
    if log.history.get(end + 1) is some(stage) and stage.cleanup is some(logged) {
      standby.is_clear_of_equals(cleanup, logged)
    }
  }

  prove every stage: Stage {
    if spares_all_readers(stage, before.standby, before.primary.log.history) {
      spares_all_readers(stage, standby, log.history)
    }
  }
}

// No reader is in the way of a cleanup that the primary logged while it held a request. So that
// cleanup neither pauses replay nor cancels anyone.
pub proof fn Cluster.request_spares_readers(self, name: Text) {
  require @standby.replayed < @primary.log.end()
  claim if @primary.log.history.get(@standby.replayed + 1) is some(stage)
      and stage.request is not none {
    not @standby.is_in_the_way(name)
  }

  if @primary.log.history.get(@standby.replayed + 1) is some(stage)
      and stage.request is not none
      and @standby.inbox.first() is some(next)
      and next.record is :cleanup(cleanup) {
    if stage.cleanup is some(logged) { @standby.is_clear_of_equals(logged, cleanup) }
  }
}

// Whether any pause names only readers that are in the way, and is for a cleanup that's waiting.
spec fn Cluster.is_pause_accurate(self) -> Bool {
  if @pause is some(pause) {
    @standby.inbox.first() is some(next)
      and next.at <= pause.since
      and every name: Text { not pause.waits_for(name) or @standby.is_in_the_way(name) }
  }
}

// Whether any pause also has a reader to wait for, and time left.
spec fn Cluster.is_pause_justified(self) -> Bool {
  @is_pause_accurate()
    and if @pause is some(pause) {
      not pause.is_empty() and not @standby.is_overdue(@now, @allowance)
    }
}

// Whether replay has gone as far as it may with what the standby has received.
spec fn Cluster.has_replayed_all_it_may(self) -> Bool {
  @is_pause_justified() and (@pause is not none or @standby.inbox.is_empty())
}

// Whether it has also received all that the link can bring. This holds between a script's lines.
pub spec fn Cluster.is_on_time(self) -> Bool {
  @has_replayed_all_it_may()
    and if @is_connected {
      @standby.replayed + @standby.inbox.size == @primary.log.end()
    }
}

// What that means to a user, whatever `pause` holds.
pub proof fn Cluster.lags_only_as_allowed(self) {
  require @is_on_time()

  // While the link is up, the standby is behind only for a reader that's in a cleanup's way.
  claim if @is_connected and @standby.replayed < @primary.log.end() {
    any name, _ in @standby.readers { @standby.is_in_the_way(name) }
  }

  // Neither that cleanup nor the pause has been waiting for as long as the allowance.
  claim if @allowance is :limited(delay) and @standby.inbox.first() is some(next) {
    @now - next.at < delay and @pause is some(pause) and @now - pause.since < delay
  }
}
