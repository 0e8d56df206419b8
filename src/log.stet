// The primary's log, which is all that the standby hears from it.
import ./clock { Millis }
import ./rows { Cleanup, Rows, Write }
import ./snapshots { Snapshot, TransactionId }

// A place in the log, as the number of entries that come before it.
pub type Position = Int where it >= 0

pub type Record =
  | begin(TransactionId)
  | commit(TransactionId, List<Write>)
  | abort(TransactionId)
  | cleanup(Cleanup)
  | open_transactions(Snapshot)  // All that are open at this point in the log.

pub fn Record.changes_rows(self) -> Bool {
  match self {
    :commit(_, _) | :cleanup(_) => true
    :begin(_) | :abort(_) | :open_transactions(_) => false
  }
}

pub fn Record.apply_to(self, edit rows: Rows) {
  match self {
    :commit(id, writes) => rows.commit(id, writes)
    :cleanup(cleanup) => rows.clean(cleanup)
    :begin(_) | :abort(_) | :open_transactions(_) => {}
  }
}

pub data Entry { logged_at: Millis, record: Record }

// The entries from `start` on. The standby has saved the earlier ones.
pub type Log { pub readonly start: Position, entries: Deque<Entry> = Deque() }

pub fn Log.new(start: Position) -> Log { Log { start } }

pub fn Log.end(self) -> Position { @start + @entries.size }

pub fn Log.append(edit self, take entry: Entry) { @entries.push_back(entry) }

pub fn Log.forget_before(edit self, position: Position) {
  require @start <= position <= @end()

  for _ in @start..position { @entries.pop_front() }
  @start = position
}

pub fn Log.logged_at(self, position: Position) -> Millis {
  require @start <= position < @end()

  @entries[position - @start].logged_at
}

pub fn Log.entries_from(self, position: Position) -> List<Entry> {
  require @start <= position <= @end()

  List.filled_by(@end() - position, index => @entries[position - @start + index])
}
