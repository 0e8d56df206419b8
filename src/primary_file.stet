// The primary's files, which hold a checkpoint and then the log entries that have followed it.
import bytes { Bytes }
import error
import io
import server/wal
import ./log { Entry, Position }
import ./primary { Primary, Recovered }
import ./rows { Row }
import ./snapshots { TransactionId }

const file_name = "log"

// A log that has lost its end looks like one that a crash interrupted. So each save also notes, in
// a file of its own, the position that the log has reached.
const note_name = "saved_to"

// One record of the file, which survives a crash whole or not at all.
type Saved =
  | entries(List<Entry>)
  | checkpoint(next_id: TransactionId, log_start: Position)  // The next two cases belong to it.
  | rows(List<Row>)
  | kept_for_standby(Entry)

Saved is Bytes { is_saved = true }

pub type PrimaryFile { folder: Path, file: wal.BlockingLog, saved_to: Position }

fn restore(edit recovered: Recovered, record: [u8]) -> Bool {
  saved = bytes.try_decode<Saved>(record) else return false
  match take saved {
    :entries(entries) => for entry in take entries { recovered.redo(entry) }
    :checkpoint(next_id, log_start) => recovered = Recovered { next_id, log_start }
    :rows(part) => recovered.rows.restore_part(part)
    :kept_for_standby(entry) => recovered.entries.push_back(entry)  // The rows already include it.
  }

  true
}

// Returns the file, which stays locked until the program ends, and the primary that it holds.
pub fn open(folder: Path, checkpoint_bytes: Size) -> (PrimaryFile, Primary) {
  var recovered = Recovered {}
  var file = wal.open_blocking(folder, file_name, record => restore(edit recovered, record))

  // Until then, a power cut could take back entries that the standby had been given.
  if not file.repair() {
    fail error.other("the disk has no room to recover the primary's log")
  }

  file.set_checkpoint_size(checkpoint_bytes)
  primary = Primary.new(recovered)
  if primary.log.end() < read_note(folder) {
    fail damaged("its log has lost records that it saved")
  }

  (PrimaryFile { folder, file, saved_to: primary.log.end() }, primary)
}

// With no note, as in a new folder, there's nothing to hold the log to.
fn read_note(folder: Path) -> Position {
  note = io.read("{folder}/{note_name}") catch e {
    if e.reason is :missing { return 0 }
    fail error.other("{e}")
  }

  parse_note(note) else fail damaged("its note of the log's length can't be read")
}

fn parse_note(note: [u8]) -> Position? { Position.of(try note.trim().to_int()) }

fn write_note(folder: Path, saved_to: Position) {
  io.save("{folder}/{note_name}", "{saved_to}\n") catch e { fail error.other("{e}") }
}

fn damaged(how: LogLine) -> error.Error {
  remedy: LogLine = "Restore a backup, or remove primary/saved_to to go on with what's left"
  error.other("the primary's files are damaged: {how}. {remedy}")
}

// Returns what a restart would find.
pub fn PrimaryFile.reload(self) -> Recovered {
  var recovered = Recovered {}
  wal.read(@folder, file_name, record => restore(edit recovered, record))
  recovered
}

// Makes the primary's new entries durable.
pub fn PrimaryFile.save(edit self, primary: Primary) {
  claim if succeeds {
    @saved_to == primary.log.end()
      and (@saved_to == old @saved_to or wal.BlockingLog.append returned _)
  }

  // The note keeps up with the log, and no crash can leave it ahead.
  claim if succeeds {
    @saved_to == old @saved_to or write_note(_, primary.log.end()) returned _
  }

  claim before write_note(_, _) { wal.BlockingLog.append returned _ }

  if @saved_to == primary.log.end() { return }
  @file.append(bytes.encode(Saved.entries(primary.log.entries_from(@saved_to))))
  @saved_to = primary.log.end()
  write_note(@folder, @saved_to)
}

pub fn PrimaryFile.checkpoint_if_due(edit self, primary: Primary) {
  require @saved_to == primary.log.end()

  @file.checkpoint_if_due(put => {
    put(bytes.encode(Saved.checkpoint(primary.transactions.next_id, primary.log.start)))
    primary.rows.each_part(part => put(bytes.encode(Saved.rows(part))))
    for entry in primary.log.entries_from(primary.log.start) {
      put(bytes.encode(Saved.kept_for_standby(entry)))
    }
  })
}
