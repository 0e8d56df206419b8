// The read-only store. It replays the primary's log, and gives its readers snapshots that it
// rebuilds from the logged starts and ends of transactions.
import ./log { Position, Record }
import ./rows { KeyRange, Rows }
import ./snapshots { Snapshot }

pub type Standby {
  pub readonly rows: Rows,
  pub readonly replayed: Position,

  // The primary's transactions at `replayed`. It's none from a restart until the log next lists the
  // open ones: a transaction that began earlier has left no trace in the rows, and a snapshot that
  // took it for ended would see its commit arrive in the middle of a query.
  pub readonly transactions: Snapshot? = none,
  readers: Map<Text, Snapshot> = Map(),
  inbox: Deque<Record> = Deque(),
  unsaved_changes: List<Record> = [],
}

// Starts from what the standby's files hold.
pub fn Standby.new(take rows: Rows, replayed: Position) -> Standby { Standby { rows, replayed } }

pub fn Standby.received(self) -> Position { @replayed + @inbox.size }

pub fn Standby.receive(edit self, take record: Record) { @inbox.push_back(record) }

// Returns the records that have changed the rows since the last call.
pub fn Standby.take_unsaved_changes(edit self) -> List<Record> {
  replace(edit @unsaved_changes, [])
}

// Returns false if the standby can't give out a snapshot yet.
pub fn Standby.open_reader(edit self, name: Text) -> Bool {
  require not @readers.has(name)

  snapshot = @transactions else return false
  @readers[name] = snapshot
  true
}

pub fn Standby.close_reader(edit self, name: Text) {
  require @readers.has(name)

  _ = @readers.swap_remove(name)
}

pub fn Standby.get(self, name: Text, key: Text) -> Text? { @rows.get(key, @readers[name]) }

pub fn Standby.scan(self, name: Text, range: KeyRange) -> List<(Text, Text)> {
  @rows.scan(range, @readers[name])
}

pub type Progress = caught_up | replayed

// Replays the oldest record that has been received.
pub fn Standby.replay_next(edit self) -> Progress {
  record = @inbox.pop_front() else return :caught_up
  follow_transactions(edit @transactions, record)
  record.apply_to(edit @rows)
  @replayed += 1
  if record.changes_rows() { @unsaved_changes.push(record) }
  :replayed
}

fn follow_transactions(edit transactions: Snapshot?, record: Record) {
  if record is :open_transactions(listed) {
    transactions = listed
    return
  }

  edit known = transactions else return
  match record {
    :begin(id) => if known.start_transaction() != id { panic("the log skips a transaction") }
    :commit(id, _) | :abort(id) => known.end_transaction(id)
    :cleanup(_) | :open_transactions(_) => {}
  }
}
