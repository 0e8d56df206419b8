// With feedback on, the standby asks the primary to keep the old versions that its readers may see.
import ./reader_search { ReaderSearch }
import ./snapshots { Lifespan, Snapshot, View }

// It covers the readers that are open, for their keys, and any that opens later, whose snapshot
// will be `replayed` or a newer one.
pub data Request { readers: List<View>, replayed: Snapshot }

pub fn Request.needs(self, key: Text, lifespan: Lifespan) -> Bool {
  not @replayed.has_seen_deletion(lifespan) or @readers.any(reader => reader.sees(key, lifespan))
}

pub fn Request.find_reader(
  self,
  key: Text,
  lifespan: Lifespan,
  edit search: ReaderSearch,
) -> read View? {
  claim (result is not none) == @readers.any(reader => reader.sees(key, lifespan))

  @readers[try search.find(@readers.size, at => @readers[at].sees(key, lifespan))]
}
