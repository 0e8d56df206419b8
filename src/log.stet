// The primary's log, which is all that the standby hears from it.
import ./clock { Millis }
import ./rows { Write }
import ./snapshots { TransactionId }

// A place in the log, as the number of entries that come before it.
pub type Position = Int where it >= 0

pub type Record = begin(TransactionId) | commit(TransactionId, List<Write>) | abort(TransactionId)

pub data Entry { logged_at: Millis, record: Record }

// The entries from `start` on.
pub type Log { pub readonly start: Position, entries: Deque<Entry> = Deque() }

pub fn Log.new(start: Position) -> Log { Log { start } }

pub fn Log.end(self) -> Position { @start + @entries.size }

pub fn Log.append(edit self, take entry: Entry) { @entries.push_back(entry) }

pub fn Log.entries_from(self, position: Position) -> List<Entry> {
  require @start <= position <= @end()

  List.filled_by(@end() - position, index => @entries[position - @start + index])
}
