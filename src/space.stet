// A number of versions, and the size of their keys and values.
pub data Space { versions: Size = 0, bytes: Size = 0 }

pub fn Space.add(edit self, more: Space) {
  @versions += more.versions
  @bytes += more.bytes
}

pub fn Space.subtract(edit self, less: Space) {
  @versions -= less.versions
  @bytes -= less.bytes
}
