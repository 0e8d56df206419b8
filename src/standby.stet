// The read-only store. It replays the primary's log, and gives its readers snapshots that it
// rebuilds from the logged starts and ends of transactions.
part standby_rules

import ./cleanups { Cleanup }
import ./clock { Millis }
import ./key_sets { KeyRange, KeySet }
import ./log { Log, Position, Record, Stage }
import ./losses { Losses, change_rows }
import ./reader_search { ReaderSearch }
import ./requests { Request }
import ./rows { Rows }
import ./snapshots { Lifespan, SessionId, Snapshot, View }

// How long a record that has been received may wait for the readers in its way.
pub type Allowance = limited(Millis) | unlimited

// Returns none if the allowance never runs out.
fn Allowance.deadline(self, received_at: Millis) -> Millis? {
  :limited(delay) = self else return none
  Millis.of(try received_at.checked_add(delay))
}

pub data Received { record: Record, at: Millis }

pub type Standby {
  pub readonly rows: Rows,
  pub readonly replayed: Position,

  // The primary's transactions at `replayed`. It's none from a restart until the log next lists the
  // open ones: a transaction that began earlier has left no trace in the rows, and a snapshot that
  // took it for ended would see its commit arrive in the middle of a query.
  pub readonly transactions: Snapshot? = none,
  pub readonly readers: Map<Text, View> = Map(),
  pub readonly inbox: Deque<Received> = Deque(),
  losses: Losses = Losses.new(),
  unsaved_changes: List<Record> = [],
}
  // There are readers only while the open transactions are known, and none is ahead of them.
  claim every _, view in @readers {
    @transactions is some(known) and known.follows(view.snapshot)
  }

  // The rows hold no commit that's ahead of those, and can be searched through any reader's
  // snapshot.
  claim if @transactions is some(known) { @rows.is_settled_at(known) }
  claim every _, view in @readers { @rows.is_in_order_for(view.snapshot) }

  // Only replay changes the rows, or what's known of the transactions.
  claim every pub method except [replay_next] {
    identical(@rows, old @rows) and identical(@transactions, old @transactions)
  }

  // A reader keeps its snapshot for as long as it's open, and its keys until it changes them.
  claim every pub method except [release, extend] {
    every name, view in old @readers {
      if @readers.get(name) is some(kept) { identical(kept, view) }
    }
  }

  // Its rows for the keys that it lacks don't change either, unless that's noted as a loss for
  // good.
  claim every pub method {
    every name, view in old @readers {
      if @readers.has(name) {
        @losses.remembers(old @losses, view) and @losses.accounts_for(old @rows, @rows, view)
      }
    }
  }

  // No reader can get into the way of a cleanup that they're all clear of, even by extending.
  claim every pub method {
    every cleanup: Cleanup {
      if (old self).is_clear_of(cleanup)
          and (if old @transactions is some(known) { cleanup.comes_after(known) }) {
        @is_clear_of(cleanup)
      }
    }
  }

  // Only an extension can take a reader outside a request.
  claim every pub method except [extend] {
    every request: Request {
      if (old self).is_covered_by(request)
          and (if old @transactions is some(known) { known.follows(request.replayed) }) {
        @is_covered_by(request)
      }
    }
  }

// Whether it's as a restart leaves it, with nothing but rows.
pub spec fn Standby.is_just_started(self) -> Bool { @transactions is none and @inbox.is_empty() }

// Whether it has the primary's latest rows at that stage, and its transactions or none at all.
pub spec fn Standby.agrees_with(self, primary: Stage) -> Bool {
  @rows.is_settled_at(primary.transactions)
    and @rows.results_from(primary.rows, [])
    and if @transactions is some(known) { known.is_same_as(primary.transactions) }
}

// Starts from what the standby's files hold.
pub fn Standby.new(take rows: Rows, replayed: Position) -> Standby {
  claim result.is_just_started()

  Standby { rows, replayed }
}

// Brings the rows up to the end of the log as a run starts. The transactions of earlier runs are
// all gone, so it has no need to follow them. Returns none if the log was written for other rows.
pub fn Standby.caught_up_with(take self, log: Log) -> Standby? {
  proved require @is_just_started()
  claim if result is some(standby) { standby.is_just_started() and standby.replayed == log.end() }

  var rows = take @rows
  var changes = take @unsaved_changes
  for entry in take log.entries_from(@replayed) {
    if entry.record is :cleanup(cleanup) and not rows.has_keys_of(cleanup) { return none }
    entry.record.apply_to(edit rows)
    if entry.record.changes_rows() { changes.push(entry.record) }
  }

  Standby { rows, replayed: log.end(), unsaved_changes: changes }
}

pub fn Standby.received(self) -> Position { @replayed + @inbox.size }

pub fn Standby.receive(edit self, take record: Record, now: Millis) {
  @inbox.push_back(Received { record, at: now })
}

// Receives all that the log has gained.
pub fn Standby.receive_from(edit self, log: Log, now: Millis) {
  claim @replayed == old @replayed
    and @replayed + @inbox.size == log.end()
    and @inbox.size >= (old @inbox).size
    and identical(@readers, old @readers)
  claim every at, received in @inbox {
    if at < (old @inbox).size {
      identical(received, (old @inbox)[at])
    } else {
      received.at == now
        and if @replayed >= log.history_start { received.record.fits(log.history, @replayed + at) }
    }
  }

  for entry in log.entries_from(@received()) { @receive(entry.record, now) }
}

// Returns the records that have changed the rows since the last call.
pub fn Standby.take_unsaved_changes(edit self) -> List<Record> {
  replace(edit @unsaved_changes, [])
}

// Returns false if the standby can't give out a snapshot yet.
pub fn Standby.open_reader(
  edit self,
  name: Text,
  id: SessionId,
  keys: Frozen<KeySet>? = none,
) -> Bool {
  require not @readers.has(name)
  claim result == (@transactions is not none)
  claim identical(@readers.get(name), @transactions.map(snapshot => View { id, snapshot, keys }))

  snapshot = @transactions else return false
  @readers[name] = View { id, snapshot, keys }
  true
}

pub fn Standby.close_reader(edit self, name: Text) {
  require @readers.has(name)
  claim every other: Text {
    @readers.has(other) == (other != name and (old @readers).has(other))
  }

  _ = @readers.swap_remove(name)
}

pub fn Standby.release(edit self, name: Text, range: KeyRange) {
  require @readers.has(name)
  claim @readers[name].is_left_by((old @readers)[name], range)
  claim every other: Text {
    other == name or identical(@readers.get(other), (old @readers).get(other))
  }

  @readers[name].release(range)
}

// Returns false if a cleanup has taken any of the reader's rows in the range.
pub fn Standby.extend(edit self, name: Text, range: KeyRange) -> Bool {
  require @readers.has(name)
  claim result == not (old @losses).rules_out((old @readers)[name], range)
  claim if result { @readers[name].is_extension_of((old @readers)[name], range) }
  claim every other: Text {
    (result and other == name) or identical(@readers.get(other), (old @readers).get(other))
  }

  claim every request: Request {
    if (old self).is_covered_by(request) and (old self).keeps_gains(request, name, range) {
      @is_covered_by(request)
    }
  }

  claim every other: Text {
    if (old self).is_in_the_way(other) { @is_in_the_way(other) }
  }

  edit view = @readers[name]
  if @losses.has_any_in(view, view.gaps_in(range)) { return false }
  view.extend(range)
  true
}

// From now on no reader can extend into this cleanup's way, though it has yet to be replayed.
pub fn Standby.give_way_to(edit self, cleanup: Cleanup) {
  claim identical(@readers, old @readers)
  claim every request: Request {
    if (old self).is_covered_by(request) and cleanup.honors(request) { @is_clear_of(cleanup) }
  }

  @losses.note(@rows, cleanup, @readers)
}

// Whether the request keeps all the rows that the reader would gain with this range.
pub fn Standby.can_extend_under(
  self,
  request: Request,
  name: Text,
  range: KeyRange,
  edit search: ReaderSearch,
) -> Bool {
  require @readers.has(name)
  claim result == @keeps_gains(request, name, range)

  view = @readers[name]
  gaps = view.gaps_in(range)
  for at, gap in gaps {
    invariant every key: Text {
      if gaps[..at].any(done => done.has(key)) { @rows.is_kept_by(request, view.snapshot, key) }
    }

    if not @rows.are_kept_by(request, view.snapshot, gap, edit search) { return false }
  }

  true
}

pub fn Standby.get(self, name: Text, key: Text) -> Text? {
  require @readers.has(name)
  proved require if @readers.get(name) is some(view) { view.has(key) }
  claim @rows.is_exact_get(@readers[name].snapshot, key, result)

  @rows.get(key, @readers[name].snapshot)
}

pub fn Standby.scan(self, name: Text, range: KeyRange) -> List<(Text, Text)> {
  require @readers.has(name)
  proved require if @readers.get(name) is some(view) { view.has_all(range) }
  claim @rows.is_exact_scan(@readers[name].snapshot, range, result)

  @rows.scan(range, @readers[name].snapshot)
}

pub fn Standby.scan_all(self, name: Text) -> List<(Text, Text)> {
  require @readers.has(name)
  claim @rows.is_exact_listing(@readers[name], result)

  @rows.scan_all(@readers[name])
}

// A standby that refuses readers needs nothing. With none in its way, it replays all that has been
// logged before it can take one.
pub fn Standby.request(self) -> Request? {
  claim (result is none) == (@transactions is none)

  // It leaves out no reader that's open, or that opens from now on.
  claim if result is some(request) {
    identical(some(request.replayed), @transactions) and @is_covered_by(request)
  }

  Request { readers: @readers.values(), replayed: try @transactions }
}

// When the next record stops waiting. The allowance runs from its arrival, and not from the start
// of its pause, so one pause after another can't add up to more lag than it allows.
pub fn Standby.deadline(self, allowance: Allowance) -> Millis? {
  allowance.deadline((try @inbox.first()).at)
}

// Returns the names of the readers that conflict with the record, in order.
fn Standby.readers_in_the_way(self, record: Record) -> List<Text> {
  claim every name: Text {
    result.has(name)
      == (record is :cleanup(cleanup)
        and @readers.get(name) is some(view)
        and @rows.takes_from(cleanup, view))
  }

  :cleanup(cleanup) = record else return []
  @readers.keys().filter(name => @rows.has_conflict(cleanup, @readers[name])).sorted()
}

pub type Progress = caught_up | waiting(readers: List<Text>) | replayed(canceled: List<Text>)

pub spec fn Standby.is_in_the_way(self, name: Text) -> Bool {
  @inbox.first() is some(next)
    and next.record is :cleanup(cleanup)
    and @readers.get(name) is some(view)
    and @rows.takes_from(cleanup, view)
}

// Whatever a reader's snapshot sees, a cleanup of keys that it lacks neither waits for it nor
// cancels it.
pub proof fn Standby.ignores_keys_that_are_lacked(self, name: Text) {
  require @inbox.first() is some(next)
    and next.record is :cleanup(cleanup)
    and not cleanup.keys.is_empty()
    and @readers.get(name) is some(view)
    and every key in cleanup.keys { not view.has(key) }
  claim not @is_in_the_way(name)
}

// Whether no transaction has ended since the reader opened. It then sees no old version.
pub fn Standby.is_up_to_date(self, name: Text) -> Bool {
  require @readers.has(name)

  @transactions is some(known) and known.ended_count() == @readers[name].snapshot.ended_count()
}

// The next record to be replayed, if it's a cleanup.
pub fn Standby.waiting_cleanup(self) -> read Cleanup? {
  if @inbox.first() is some(next) and next.record is :cleanup(cleanup) { cleanup } else { none }
}

pub spec fn Standby.is_overdue(self, now: Int, allowance: Allowance) -> Bool {
  @inbox.first() is some(next) and allowance is :limited(delay) and now - next.at >= delay
}

// Replays the oldest record that has been received, unless it can still wait for readers.
pub fn Standby.replay_next(edit self, now: Millis, allowance: Allowance) -> Progress {
  // A reader either has just the rows that it had, or is gone and reported as canceled.
  claim every name, view in old @readers {
    if result is :replayed(canceled) and canceled.has(name) {
      not @readers.has(name)
    } else {
      identical(@readers.get(name), some(view)) and @rows.looks_like(old @rows, view)
    }
  }

  claim every name, _ in @readers { (old @readers).has(name) }

  // Only readers that conflict with the waiting cleanup are canceled, and only once its time is up.
  claim if result is :replayed(canceled) {
    every name in canceled {
      (old self).is_in_the_way(name) and (old self).is_overdue(now, allowance)
    }
  }

  // Replay waits only for such a reader, and only until then. Otherwise it moves on.
  claim if result is :waiting(readers) {
    readers.size > 0
      and not (old self).is_overdue(now, allowance)
      and every name: Text { readers.has(name) == (old self).is_in_the_way(name) }
  }

  claim if result is not :replayed(_) { identical(self, old self) }
  claim if result is :replayed(_) {
    @inbox.size == (old @inbox).size - 1
      and every at, received in @inbox { identical(received, (old @inbox)[at + 1]) }
  }

  claim (result is :caught_up) == (old @inbox).is_empty()
  claim @replayed == old @replayed + if result is :replayed(_) { 1 } else { 0 }

  // Nothing but a list of open transactions ends the refusals that follow a restart, and for good.
  claim if old @transactions is not none { @transactions is not none }
  claim if (old @inbox).first() is some(first) and first.record is :open_transactions(_) {
    @transactions is not none
  }

  claim if old @transactions is none and @transactions is not none {
    (old @inbox).first() is some(first) and first.record is :open_transactions(_)
  }

  // If it agreed with the primary before the record, it does after it.
  claim if result is :replayed(_) and (old @inbox).first() is some(first) {
    every before: Stage {
      every after: Stage {
        if (old self).agrees_with(before) and first.record.leads(before, after) {
          @agrees_with(after)
        }
      }
    }
  }

  next = @inbox.first() else return :caught_up
  in_the_way = @readers_in_the_way(next.record)
  is_overdue = @deadline(allowance) is some(deadline) and now >= deadline
  if not in_the_way.is_empty() and not is_overdue { return :waiting(in_the_way) }

  for at, name in in_the_way {
    invariant every other: Text {
      identical(
        @readers.get(other),
        if in_the_way[..at].has(other) { none } else { (old @readers).get(other) },
      )
    }

    _ = @readers.swap_remove(name)
  }

  Received { record, .. } = @inbox.remove(0)
  @apply(record)
  proof @stays_safe_after_replay(old self)
  :replayed(in_the_way)
}

fn Standby.apply(edit self, take record: Record) {
  proved require if record is :cleanup(cleanup) {
    every _, view in @readers { not @rows.takes_from(cleanup, view) }
  }

  claim identical(@readers, old @readers)
  claim every _, view in @readers { @rows.looks_like(old @rows, view) }
  claim every _, view in @readers {
    @losses.remembers(old @losses, view) and @losses.accounts_for(old @rows, @rows, view)
  }

  claim if old @transactions is some(known) { @rows.adds_nothing_before(old @rows, known) }
  claim every before: Stage {
    every after: Stage {
      if (old self).agrees_with(before) and (old record).leads(before, after) {
        @agrees_with(after)
      }
    }
  }

  if @transactions is none and record is :open_transactions(listed) {
    @rows.check_settled_at(listed)
  }

  follow_transactions(edit @transactions, record)
  change_rows(edit @rows, record, edit @losses, @readers)
  @replayed += 1
  if record.changes_rows() { @unsaved_changes.push(record) }
}

fn follow_transactions(edit transactions: Snapshot?, record: Record) {
  if record is :open_transactions(listed) {
    if transactions is some(known) and not listed.follows(known) {
      panic("the log reopens a transaction")
    }

    transactions = listed
    return
  }

  edit known = transactions else return
  match record {
    :begin(id) => if known.start_transaction() != id { panic("the log skips a transaction") }
    :commit(id, _) | :abort(id) => known.end_transaction(id)
    :cleanup(_) | :open_transactions(_) => {}
  }
}
