// The store that takes writes. It runs transactions under snapshot isolation, and logs them.
import error
import random { Rng }
import sorted { SortedMap }
import ./cleanups { Cleanup }
import ./clock { Millis }
import ./key_sets { KeyRange, KeySet }
import ./log { Entry, Log, Position, Record, Stage }
import ./losses { Losses, change_rows }
import ./milestones { Milestone }
import ./old_versions { Keeper, OldVersion, OldVersions, Reason, ViewGroup }
import ./reader_search { ReaderSearch }
import ./requests { Request }
import ./rows { Rows, Write }
import ./snapshots { Lifespan, SessionId, Snapshot, TransactionId, View }
import ./space { Space }

// An open transaction. Its writes stay here until it commits, so an abort has nothing to undo.
type Writer { id: TransactionId, writes: SortedMap<Text, Text?> = SortedMap.new() }
  claim @writes.is_valid()

fn Writer.list_writes(self) -> List<Write> {
  claim every write in result { @writes.get(write.key) == some(write.value) }
  claim every key: Text {
    if @writes.get(key) is not none {
      any write in result { write.key == key }
    }
  }

  var listed = List<Write>()
  for entry in @writes.iter() {
    invariant _rest.is_valid() and not _rest.is_reversed()
    invariant every left in _rest.entries() { identical(@writes.get(left.key), some(left.value)) }
    invariant every write in listed { @writes.get(write.key) == some(write.value) }
    invariant every key: Text {
      if @writes.get(key) is not none {
        (any write in listed { write.key == key })
          or any left in _rest.entries() { left.key == key }
      }
    }

    listed.push(Write { key: entry.key, value: entry.value })
  }

  listed
}

// Writers and readers go by their names in the script.
pub type Primary {
  pub readonly rows: Rows,
  pub readonly log: Log,
  pub readonly transactions: Snapshot,
  old_versions: OldVersions,
  rng: Rng = random.new(0),  // It picks keepers, which affects only how long a vacuum takes.
  losses: Losses = Losses.new(),
  pub readonly views: Map<Text, View> = Map(),  // Every writer and reader has one.
  writers: Map<Text, Writer> = Map(),
  locked_keys: Set<Text> = Set(),  // The keys that open transactions have written.

  // The last that was heard, which stands while the link is down.
  pub readonly request: Request? = none,
}
  // The log has a record of every change to the transactions or the rows.
  claim @log.history.get(@log.end()) is some(stage)
    and identical(stage.transactions, @transactions)
    and identical(stage.rows, @rows)

  claim every pub method except [forget_log_before] { @log.continues(old @log) }

  // Whatever it logs is logged under the request that it holds, so a cleanup has to honor that.
  claim every pub method {
    every position: Position {
      if (old @log).end() < position <= @log.end() {
        @log.history.get(position) is some(stage) and identical(stage.request, @request)
      }
    }
  }

  claim every pub method except [vacuum] {
    every position: Position {
      if (old @log).end() < position <= @log.end() {
        @log.history.get(position) is some(stage) and stage.cleanup is none
      }
    }
  }

  claim every pub method except [hear_request, restart] { identical(@request, old @request) }

  // Only a commit changes the latest rows, and nothing changes those of a snapshot that stays open.
  claim every pub method except [commit] { @rows.results_from(old @rows, []) }
  claim every pub method {
    every name, view in old @views {
      if @views.get(name) is some(kept) {
        identical(kept.snapshot, view.snapshot) and @rows.looks_like(old @rows, view)
      }
    }
  }

  // Nor do its rows for the keys that it lacks, unless that's noted as a loss for good.
  claim every pub method {
    every name, view in old @views {
      if @views.has(name) {
        @losses.remembers(old @losses, view) and @losses.accounts_for(old @rows, @rows, view)
      }
    }
  }

  // Only a release or an extension changes a session's keys.
  claim every pub method except [release, extend] {
    every name, view in old @views {
      if @views.get(name) is some(kept) { identical(kept, view) }
    }
  }

  // An open writer has every key, and its writes change only when it makes one.
  claim every name, _ in @writers { @views.get(name) is some(view) and view.keys is none }
  claim every pub method except [write] {
    every name, writer in @writers {
      if (old @writers).get(name) is some(before) {
        identical(writer, before)
      } else {
        writer.writes.is_empty()
      }
    }
  }

  // The rows hold no commit that's still to come, and can be searched through any open snapshot.
  claim @rows.is_settled_at(@transactions)
  claim every _, view in @views {
    @transactions.follows(view.snapshot) and @rows.is_in_order_for(view.snapshot)
  }

// What the primary's files hold. A transaction that never committed has left no rows, and so simply
// isn't open any more.
pub data Recovered {
  rows: Rows = Rows.new(),
  next_id: TransactionId = 0,
  log_start: Position = 0,
  entries: Deque<Entry> = Deque(),
}

// Repeats an entry that was logged after the checkpoint.
pub fn Recovered.redo(edit self, take entry: Entry) {
  if entry.record is :begin(id) { @next_id = id + 1 }
  entry.record.apply_to(edit @rows)
  @entries.push_back(entry)
}

pub fn Primary.new(take recovered: Recovered = Recovered {}) -> Primary {
  Recovered { rows, next_id, log_start, entries } = take recovered
  transactions = Snapshot { next_id }
  rows.check_settled_at(transactions)
  log = Log.new(log_start, entries, proof_only(Stage { transactions, rows }))
  Primary { old_versions: OldVersions.new(rows, transactions), rows, log, transactions }
}

// Starts again from the files, and logs that the transactions which were open are gone.
pub fn Primary.restart(edit self, take recovered: Recovered, now: Millis) {
  Recovered { rows, next_id, log_start, entries } = take recovered
  if next_id != @transactions.next_id or not rows.matches(@rows) {
    fail error.other("the primary's files are damaged: they don't hold the rows that it saved")
  }

  transactions = Snapshot { next_id }
  @log.reload(log_start, entries)
  @log.append(now, :open_transactions(transactions), proof_only(Stage { transactions, rows }))
  old_versions = OldVersions.new(rows, transactions)
  self = Primary { rows, log: @log, transactions, old_versions }
}

pub fn Primary.forget_log_before(edit self, position: Position) { @log.forget_before(position) }

pub fn Primary.open_reader(edit self, name: Text, id: SessionId, keys: Frozen<KeySet>? = none) {
  require not @views.has(name)
  claim @views.get(name) is some(view) and identical(view.keys, keys) and every key: Text {
    every value: Text {
      @rows.shows(view.snapshot, key, value) == (@rows.latest(key) == value)
    }
  }

  @views[name] = View { id, snapshot: @transactions, keys }
}

pub fn Primary.close_reader(edit self, name: Text) {
  require @views.has(name) and not @writers.has(name)

  _ = @views.swap_remove(name)
}

pub fn Primary.release(edit self, name: Text, range: KeyRange) {
  require @views.has(name) and not @writers.has(name)
  claim @views[name].is_left_by((old @views)[name], range)
  claim every other: Text {
    other == name or identical(@views.get(other), (old @views).get(other))
  }

  edit view = @views[name]
  view.release(range)
  @old_versions.release(:session(ViewGroup.of(view)), range)
}

// Returns false if a vacuum has taken any of the reader's rows in the range.
pub fn Primary.extend(edit self, name: Text, range: KeyRange) -> Bool {
  require @views.has(name) and not @writers.has(name)
  claim result == not (old @losses).rules_out((old @views)[name], range)
  claim if result { @views[name].is_extension_of((old @views)[name], range) }
  claim every other: Text {
    (result and other == name) or identical(@views.get(other), (old @views).get(other))
  }

  edit view = @views[name]
  gaps = view.gaps_in(range)
  if @losses.has_any_in(view, gaps) { return false }
  view.extend(range)
  for gap in gaps { @old_versions.extend(view.snapshot, gap) }
  true
}

pub fn Primary.begin(edit self, name: Text, session: SessionId, now: Millis) {
  @open_reader(name, session)
  id = @transactions.next_id
  @writers[name] = Writer { id }
  @apply(:begin(id), now)
}

// The first transaction to write a key wins. A later one gets false, and has to abort.
pub fn Primary.write(edit self, name: Text, take write: Write) -> Bool {
  // A write that's accepted is held for the commit, along with the writer's others.
  claim (old @writers).get(name) is some(before)
    and @writers.get(name) is some(after)
    and every key: Text {
      after.writes.get(key)
        == if result and key == old write.key {
          some(old write.value)
        } else {
          before.writes.get(key)
        }
    }

  claim every other: Text {
    other == name or identical(@writers.get(other), (old @writers).get(other))
  }

  edit writer = @writers.get(name) else panic("only an open transaction writes")
  if not writer.writes.has(write.key) {
    if @locked_keys.has(write.key) { return false }
    if @rows.has_changed_since(write.key, @views[name].snapshot) { return false }
    @locked_keys.add(write.key)
  }

  _ = writer.writes.put(write.key, write.value)
  true
}

pub fn Primary.commit(edit self, name: Text, now: Millis) {
  // Every one of the writer's writes is made, and nothing else is.
  claim (old @writers).get(name) is some(ended) and every key: Text {
    @rows.latest(key) == match ended.writes.get(key) {
      some(written) => written
      none => (old @rows).latest(key)
    }
  }

  writer = @end_writer(name)
  writes = writer.list_writes()

  // What it replaces is old from this commit on, and this is the next transaction to end.
  old_since = @transactions.next_ended_count()
  for write in writes {
    if take @rows.replaced_by(writer.id, write.key, old_since) is some(version) {
      @old_versions.add(version)
    }
  }

  @apply(:commit(writer.id, writes), now)
}

pub fn Primary.abort(edit self, name: Text, now: Millis) {
  writer = @end_writer(name)
  @apply(:abort(writer.id), now)
}

fn Primary.end_writer(edit self, name: Text) -> Writer {
  writer = @writers.swap_remove(name) else panic("only an open transaction ends")
  for entry in writer.writes.iter() { _ = @locked_keys.swap_remove(entry.key) }
  @close_reader(name)
  writer
}

pub fn Primary.hear_request(edit self, take request: Request?) { @request = request }

// Call this with each request, to say which keys the standby's readers have given up since the
// last.
pub fn Primary.hear_releases(edit self, releases: [(SessionId, KeyRange)]) {
  for (reader, range) in releases {
    @old_versions.release(:standby_reader(:alone(reader)), range)
  }
}

// What became of the old versions in one vacuum. `kept_for_standby` is the extra space: those that
// would have been removed if the standby hadn't asked.
pub data VacuumReport {
  removed: Space = Space {},
  kept_for_primary: Space = Space {},
  kept_for_standby: Space = Space {},
}

// Removes every old version that nobody needs, even from between two that have to stay.
pub fn Primary.vacuum(edit self, now: Millis) -> VacuumReport {
  claim every _, view in @views { @rows.looks_like(old @rows, view) }
  claim @log.end() <= (old @log).end() + 1

  var unneeded = List<OldVersion>()
  unkept = @old_versions.take_unkept(@open_keepers(), @request?.replayed)
  for (reason, versions) in take unkept.into_list() {
    invariant every version in unneeded { not @needs(version.key, version.lifespan) }

    unneeded.append(@assign_keepers(versions, reason))
  }

  var removed = Space {}
  for version in unneeded { removed.add(version.space()) }
  cleanup = @plan_vacuum(unneeded)
  if not cleanup.keys.is_empty() { @apply(:cleanup(cleanup), now) }

  VacuumReport {
    removed,
    kept_for_primary: @old_versions.space_kept_by(keeper => keeper is :session(_)),
    kept_for_standby: @old_versions.space_kept_by(keeper => keeper is not :session(_)),
  }
}

// Whether a session sees the version, or the standby has asked for it.
spec fn Primary.needs(self, key: Text, lifespan: Lifespan) -> Bool {
  @views.any((_, view) => view.sees(key, lifespan))
    or (@request is some(request) and request.needs(key, lifespan))
}

fn Primary.plan_vacuum(self, take unneeded: List<OldVersion>) -> Cleanup {
  proved require every version in unneeded { not @needs(version.key, version.lifespan) }
  claim every _, view in @views { result.spares(view) }

  claim @rows.has_all_named_by(result) and result.comes_after(@transactions)
  claim result.honors(@request)

  any_lacks_keys = @views.any((_, view) => view.keys is not none)
    or (@request is some(request) and request.readers.any(view => view.keys is not none))
  @rows.plan_cleanup(unneeded, if any_lacks_keys { :by_version } else { :by_lifespan })
}

// Lists each version under a keeper that needs it, and returns those that nothing needs.
// `old_versions` only says which to look at, so no mistake there can cost a reader its rows.
fn Primary.assign_keepers(
  edit self,
  take versions: List<OldVersion>,
  reason: Reason,
) -> List<OldVersion> {
  claim every version in result { not @needs(version.key, version.lifespan) }

  // If the next keeper were chosen by any rule, readers that closed in that order would each hand
  // on all of the versions. At random, a version moves only a few times, whatever the order.
  var sessions = ReaderSearch.new(), readers = ReaderSearch.new()
  if reason is not :unchecked {
    sessions.draw(@views.size, edit @rng)
    if @request is some(request) { readers.draw(request.readers.size, edit @rng) }
  }

  var unneeded = List<OldVersion>()
  for version in take versions {
    // The primary's own sessions come first, since what they keep isn't extra space. But if the
    // standby kept this one, they've been tried already.
    found = if reason is :freed_by_standby {
      @standby_keeper(version, edit readers) else @session_keeper(version, edit sessions)
    } else {
      @session_keeper(version, edit sessions) else @standby_keeper(version, edit readers)
    }

    if found is some(keeper) { @old_versions.keep(version, keeper) } else { unneeded.push(version) }
  }

  unneeded
}

fn Primary.session_keeper(self, version: OldVersion, edit search: ReaderSearch) -> Keeper? {
  claim (result is not none) == @views.any((_, view) => view.sees(version.key, version.lifespan))

  at = try search.find(@views.size, at => @views.value_at(at).sees(version.key, version.lifespan))
  :session(ViewGroup.of(@views.value_at(at)))
}

fn Primary.standby_keeper(self, version: OldVersion, edit search: ReaderSearch) -> Keeper? {
  claim (result is not none)
    == (@request is some(request) and request.needs(version.key, version.lifespan))

  request = try @request
  if version.lifespan.deleted_by is some(deleter) and not request.replayed.has_ended(deleter) {
    return :standby_replay(Milestone.toward(deleter, request.replayed))
  }

  :standby_reader(ViewGroup.of(try request.find_reader(version.key, version.lifespan, edit search)))
}

// The keepers that stand for the open sessions, and for the readers in the standby's request.
fn Primary.open_keepers(self) -> Set<Keeper> {
  var keepers = Set<Keeper>()
  for _, view in @views { keepers.add(:session(ViewGroup.of(view))) }
  if @request is some(request) {
    for reader in request.readers { keepers.add(:standby_reader(ViewGroup.of(reader))) }
  }

  keepers
}

// Logs which transactions are open, for a standby that has missed their starts.
pub fn Primary.announce(edit self, now: Millis) { @apply(:open_transactions(@transactions), now) }

// Makes the record's change, and logs it.
fn Primary.apply(edit self, take record: Record, now: Millis) {
  proved require match record {
    :begin(id) => id == @transactions.next_id
    :commit(_, _) | :abort(_) => true
    :cleanup(cleanup) => @rows.has_all_named_by(cleanup)
      and cleanup.comes_after(@transactions)
      and cleanup.honors(@request)
    :open_transactions(listed) => identical(listed, @transactions)
  }

  match record {
    :begin(_) => _ = @transactions.start_transaction()
    :commit(id, _) | :abort(id) => @transactions.end_transaction(id)
    :cleanup(_) | :open_transactions(_) => {}
  }

  change_rows(edit @rows, record, edit @losses, @views)
  spec cleanup = record.as_cleanup()
  @log.append(
    now,
    record,
    proof_only(Stage { transactions: @transactions, rows: @rows, request: @request, cleanup }),
  )
}

// Whether this is one of a session's rows. A writer sees its own writes on top of its snapshot.
spec fn Primary.shows(self, name: Text, key: Text, value: Text) -> Bool {
  if @writers.get(name) is some(writer) and writer.writes.get(key) is some(written) {
    written == value
  } else {
    @views.get(name) is some(view) and @rows.shows(view.snapshot, key, value)
  }
}

pub fn Primary.get(self, name: Text, key: Text) -> Text? {
  proved require if @views.get(name) is some(view) { view.has(key) }
  claim every value: Text { (result == value) == @shows(name, key, value) }

  if @writers.get(name) is some(writer) and writer.writes.get(key) is some(written) {
    return written
  }

  @rows.get(key, @views[name].snapshot)
}

pub fn Primary.scan(self, name: Text, range: KeyRange) -> List<(Text, Text)> {
  proved require if @views.get(name) is some(view) { view.has_all(range) }
  claim every key: Text {
    every value: Text {
      result.has((key, value)) == (range.has(key) and @shows(name, key, value))
    }
  }

  var found = @rows.scan(range, @views[name].snapshot)
  writer = @writers.get(name) else return found
  found.retain(((key, _)) => not writer.writes.has(key))
  for entry in writer.writes.iter().at_least(range.from) {
    invariant _rest.is_valid() and not _rest.is_reversed() and sorted.is_ascending(_rest.entries())
    invariant every left in _rest.entries() {
      left.key >= range.from and identical(writer.writes.get(left.key), some(left.value))
    }

    invariant every row in found { range.has(row.0) and @shows(name, row.0, row.1) }
    invariant every key: Text {
      every value: Text {
        if range.has(key) and @shows(name, key, value) {
          found.has((key, value)) or any left in _rest.entries() { left.key == key }
        }
      }
    }

    if not range.has(entry.key) { break }
    if entry.value is some(value) { found.push((entry.key, value)) }
  }

  found.sort()
  found
}

pub fn Primary.scan_all(self, name: Text) -> List<(Text, Text)> {
  require @views.has(name)
  claim every key: Text {
    every value: Text {
      result.has((key, value)) == (@views[name].has(key) and @shows(name, key, value))
    }
  }

  if @writers.has(name) { @scan(name, KeyRange {}) } else { @rows.scan_all(@views[name]) }
}
