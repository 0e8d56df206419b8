// The primary's log, which is all that the standby hears from it.
import error
import ./cleanups { Cleanup }
import ./clock { Millis }
import ./requests { Request }
import ./rows { Rows, Write }
import ./snapshots { Snapshot, TransactionId }

// A place in the log, as the number of entries that come before it.
pub type Position = Int where it >= 0

pub type Record =
  | begin(TransactionId)
  | commit(TransactionId, List<Write>)
  | abort(TransactionId)
  | cleanup(Cleanup)
  | open_transactions(Snapshot)  // All that are open at this point in the log.

pub fn Record.changes_rows(self) -> Bool {
  match self {
    :commit(_, _) | :cleanup(_) => true
    :begin(_) | :abort(_) | :open_transactions(_) => false
  }
}

pub fn Record.apply_to(self, edit rows: Rows) {
  match self {
    :commit(id, writes) => rows.commit(id, writes)
    :cleanup(cleanup) => rows.clean(cleanup)
    :begin(_) | :abort(_) | :open_transactions(_) => {}
  }
}

pub data Entry { logged_at: Millis, record: Record }

// What the primary had at one position in the log. Only proofs keep these.
pub data Stage {
  transactions: Snapshot,
  rows: Rows,
  // The one that it held as it logged the record before this position.
  request: Request? = none,
  cleanup: Cleanup? = none,  // That record, if it was one.
}

// Whether the record tells truly, and in full, what the primary did between these stages.
pub spec fn Record.leads(self, before: Stage, after: Stage) -> Bool {
  opaque

  claim if result { after.transactions.follows(before.transactions) }

  after.cleanup == @as_cleanup()
    and @leads_transactions(before, after)
    and after.rows.results_from(before.rows, @writes())
}

pub spec fn Record.as_cleanup(self) -> Cleanup? {
  if self is :cleanup(cleanup) { cleanup } else { none }
}

spec fn Record.writes(self) -> [Write] {
  if self is :commit(_, writes) { writes } else { [] }
}

spec fn Record.leads_transactions(self, before: Stage, after: Stage) -> Bool {
  (was, now) = (before.transactions, after.transactions)
  match self {
    :begin(id) => id == was.next_id
      and now.next_id == id + 1
      and every other: TransactionId { now.has_ended(other) == was.has_ended(other) }
    :commit(id, _) | :abort(id) => now.next_id == was.next_id and every other: TransactionId {
      now.has_ended(other) == (other == id or was.has_ended(other))
    }
    :cleanup(cleanup) =>
      now.is_same_as(was) and cleanup.comes_after(was) and cleanup.honors(after.request)
    :open_transactions(listed) => now.is_same_as(listed) and now.follows(was)
  }
}

// Equal records may still hold their sets in different orders.
proof fn equal_records_lead_alike(one: Record, other: Record) {
  require one == other
  claim every before: Stage {
    every after: Stage { one.leads(before, after) == other.leads(before, after) }
  }
}

pub type History = SpecMap<Position, Stage>

// Whether the record leads from the stage at this position to the next.
pub spec fn Record.fits(self, history: History, position: Int) -> Bool {
  0 <= position < Int.max_value()
    and history.get(position) is some(before)
    and history.get(position + 1) is some(after)
    and @leads(before, after)
}

// The entries from `start` on. The standby has saved the earlier ones.
pub type Log {
  pub readonly start: Position,
  entries: Deque<Entry>,
  pub readonly history: ProofOnly<History>,
  pub readonly history_start: ProofOnly<Position>,  // Where this run began.
}
  claim @start + @entries.size <= Int.max_value()
    and @history.has(@end())
    and @history_start <= @end()

  // Each record of this run tells what the primary did there.
  claim every at, entry in @entries {
    if @start + at >= @history_start { entry.record.fits(@history, @start + at) }
  }

  claim every pub method except [forget_before] { @continues(old self) }

// Whether it's the earlier log, perhaps with more at its end.
pub spec fn Log.continues(self, earlier: Log) -> Bool {
  @start == earlier.start
    and @end() >= earlier.end()
    and @history_start == earlier.history_start
    and every position: Position {
      if position <= earlier.end() {
        identical(@history.get(position), earlier.history.get(position))
      }
    }
}

// Takes the entries of earlier runs, and the stage that this one begins at.
pub fn Log.new(start: Position, take entries: Deque<Entry>, stage: ProofOnly<Stage>) -> Log {
  end: Position = start + entries.size
  Log {
    start,
    entries,
    history: proof_only(History().with_entry(end, stage)),
    history_start: proof_only(end),
  }
}

pub fn Log.end(self) -> Position { @start + @entries.size }

// `after` is what the primary has now that the record's change has been made.
pub fn Log.append(edit self, now: Millis, take record: Record, after: ProofOnly<Stage>) {
  require @end() < Int.max_value()
  proved require @history.get(@end()) is some(before) and record.leads(before, after)

  @history = proof_only(@history.with_entry(@end() + 1, after))
  @entries.push_back(Entry { logged_at: now, record })
}

// Takes the entries that a restart found in the files, which have to include all of these.
pub fn Log.reload(edit self, start: Position, take entries: Deque<Entry>) {
  claim if fails { identical(self, old self) }

  for _ in start..@start { entries.pop_front() }
  if start > @start or entries != @entries {
    fail error.other("the primary's files are damaged: they don't hold the log that it saved")
  }

  prove every at in 0..entries.size {
    every before: Stage {
      every after: Stage {
        entries[at].record.leads(before, after) == @entries[at].record.leads(before, after)
      }
    }
  } by {
    equal_records_lead_alike(entries[at].record, @entries[at].record)
  }

  @entries = entries
}

pub fn Log.forget_before(edit self, position: Position) {
  require @start <= position <= @end()

  for _ in @start..position { @entries.pop_front() }
  @start = position
}

pub fn Log.entry_at(self, position: Position) -> read Entry {
  require @start <= position < @end()
  claim if position >= @history_start { result.record.fits(@history, position) }

  @entries[position - @start]
}

// Returns none at the log's end, or if the record there is of another kind.
pub fn Log.cleanup_at(self, position: Position) -> read Cleanup? {
  require @start <= position <= @end()

  if position < @end() and @entry_at(position).record is :cleanup(cleanup) { cleanup } else { none }
}

pub fn Log.entries_from(self, position: Position) -> List<Entry> {
  require @start <= position <= @end()

  claim result.size == @end() - position
  claim if position >= @history_start {
    every at, entry in result { entry.record.fits(@history, position + at) }
  }

  List.filled_by(@end() - position, index => @entries[position - @start + index])
}
