// The primary's files, which are a write-ahead log of its entries.
import bytes { Bytes }
import server/wal
import ./log { Entry, Position }
import ./primary { Primary }

const file_name = "log"

// One record of the file, which survives a crash whole or not at all.
type Saved = entries(List<Entry>)

Saved is Bytes { is_saved = true }

pub type PrimaryFile { folder: Path, file: wal.BlockingLog, saved_to: Position }

fn restore(edit primary: Primary, record: [u8]) -> Bool {
  saved = bytes.try_decode<Saved>(record) else return false
  match take saved {
    :entries(entries) => for entry in take entries { primary.redo(entry) }
  }

  true
}

// Returns the file, which stays locked until the program ends, and the primary that it holds.
pub fn open(folder: Path) -> (PrimaryFile, Primary) {
  var primary = Primary.new()
  file = wal.open_blocking(folder, file_name, record => restore(edit primary, record))
  (PrimaryFile { folder, file, saved_to: primary.log.end() }, primary)
}

// Returns the primary that a restart would find.
pub fn PrimaryFile.reload(self) -> Primary {
  var primary = Primary.new()
  wal.read(@folder, file_name, record => restore(edit primary, record))
  primary
}

// Makes the primary's new entries durable.
pub fn PrimaryFile.save(edit self, primary: Primary) {
  if @saved_to == primary.log.end() { return }
  @file.append(bytes.encode(Saved.entries(primary.log.entries_from(@saved_to))))
  @saved_to = primary.log.end()
}
