// Looks among a store's readers for one that sees a version, for one version after another. Any
// such reader will do, so it's free to try the likeliest first.
import random { Rng }

// If they all miss, the version probably has few readers, and so can't move between many.
const most_draws = 16

// Readers go by their indexes. These only set the order, so they can't make an answer wrong.
pub type ReaderSearch {
  drawn: List<Size> = [],
  last: Size = 0,          // Versions often come in the order of their readers.
  found: List<Size> = [],  // Otherwise, a few readers usually see most. The latest comes last.
}

pub fn ReaderSearch.new() -> ReaderSearch { ReaderSearch {} }

// From now on it starts with some readers that are drawn at random.
pub fn ReaderSearch.draw(edit self, readers: Size, edit rng: Rng) {
  @drawn = List.filled_by(min(readers / 2, most_draws), _ => rng.below(readers))
}

pub fn ReaderSearch.find(edit self, readers: Size, sees: fn(Size) -> Bool) -> Size? {
  claim match result {
    some(reader) => reader < readers and sees(reader)
    none => every reader in 0..readers { not sees(reader) }
  }

  for reader in @drawn {
    if reader < readers and sees(reader) { return reader }
  }

  @last = try @find_likeliest(readers, sees)
  @last
}

fn ReaderSearch.find_likeliest(edit self, readers: Size, sees: fn(Size) -> Bool) -> Size? {
  for reader in @last..min(@last + 2, readers) {
    if sees(reader) { return reader }
  }

  if @found.find_last_where(reader => reader < readers and sees(reader)) is some(at) {
    reader = @found.remove(at)
    @found.push(reader)
    return reader
  }

  for reader in 0..readers {
    if sees(reader) {
      @found.push(reader)
      return reader
    }
  }

  none
}

test "a search finds a reader if there is one, whatever it found before" (
  rounds: List<List<Bool>>,
) {
  var search = ReaderSearch.new(), rng = random.new(1)
  for at, sees in rounds {
    if at % 3 == 2 { search.draw(sees.size, edit rng) }
    expect search.find(sees.size, reader => sees[reader]).map(reader => sees[reader])
      == sees.first_where(it => it).map(_ => true)
  }
}
