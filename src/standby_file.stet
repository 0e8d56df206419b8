// The standby's files, which hold its rows and how far it has replayed. Which transactions are open
// is only ever in memory.
import bytes { Bytes }
import server/wal
import ./log { Position, Record }
import ./rows { Row, Rows }
import ./standby { Standby }

const file_name = "rows"

// One record of the file, which survives a crash whole or not at all.
type Saved =
  | changes(List<Record>, up_to: Position)
  | copy_started  // The `rows` that follow replace all others.
  | rows(List<Row>)
  | copy_ended(Position)

Saved is Bytes { is_saved = true }

pub type StandbyFile { folder: Path, file: wal.BlockingLog, saved_to: Position }

type Contents { rows: Rows = Rows.new(), replayed: Position = 0 }

fn Contents.restore(edit self, record: [u8]) -> Bool {
  saved = bytes.try_decode<Saved>(record) else return false
  match take saved {
    :changes(changes, up_to) => {
      for change in changes { change.apply_to(edit @rows) }
      @replayed = up_to
    }
    :copy_started => self = Contents {}
    :rows(part) => @rows.restore_part(part)
    :copy_ended(position) => @replayed = position
  }

  true
}

fn Contents.into_standby(take self) -> Standby { Standby.new(@rows, @replayed) }

// Returns the file, which stays locked until the program ends, and the standby that it holds.
pub fn open(folder: Path, checkpoint_bytes: Size) -> (StandbyFile, Standby) {
  var contents = Contents {}
  var file = wal.open_blocking(folder, file_name, record => contents.restore(record))
  file.set_checkpoint_size(checkpoint_bytes)
  (StandbyFile { folder, file, saved_to: contents.replayed }, contents.into_standby())
}

// Returns the standby that a restart would find.
pub fn StandbyFile.reload(self) -> Standby {
  claim if succeeds { result.is_just_started() }

  var contents = Contents {}
  wal.read(@folder, file_name, record => contents.restore(record))
  contents.into_standby()
}

// Makes what the standby has replayed durable. `changes` are its changes since the last save.
pub fn StandbyFile.save(edit self, take changes: List<Record>, replayed: Position) {
  claim if succeeds {
    @saved_to == replayed and (@saved_to == old @saved_to or wal.BlockingLog.append returned _)
  }

  if @saved_to == replayed { return }
  @file.append(bytes.encode(Saved.changes(changes, replayed)))
  @saved_to = replayed
}

pub fn StandbyFile.checkpoint_if_due(edit self, standby: Standby) {
  require @saved_to == standby.replayed

  @file.checkpoint_if_due(put => write_copy(standby, put))
}

// A crash on the way leaves the standby at position 0, so that the next run starts the copy again.
pub fn StandbyFile.replace_contents(edit self, standby: Standby) {
  write_copy(standby, record => @file.append(record))
  @saved_to = standby.replayed
}

fn write_copy<E>(standby: Standby, put: fn([u8]) fails E) {
  put(bytes.encode(Saved.copy_started))
  standby.rows.each_part(part => put(bytes.encode(Saved.rows(part))))
  put(bytes.encode(Saved.copy_ended(standby.replayed)))
}
