// How the standby's request reaches the primary.
//
// With the link up, the primary acts as if it always had the current request. Only a vacuum would
// read that one, so it's enough to send it before each vacuum, and as the link goes down. From then
// on the primary keeps to the one that it has.
part of cluster

// The standby's side of the exchange.
type Feedback {
  is_on: Bool = false,
  unsent_releases: List<(SessionId, KeyRange)> = [],  // Those since the last request was sent.
  search: ReaderSearch = ReaderSearch.new(),          // Of the readers in the primary's request.
}

fn Feedback.note_release(edit self, reader: SessionId, range: KeyRange) {
  @unsent_releases.push((reader, range))
}

fn Cluster.send_request(edit self) {
  claim if @is_connected {
    (@primary.request is not none) == (@feedback.is_on and @standby.transactions is not none)
  } else {
    identical(@primary.request, old @primary.request)
  }

  if not @is_connected { return }
  @primary.hear_releases(replace(edit @feedback.unsent_releases, []))
  @primary.hear_request(if @feedback.is_on { @standby.request() } else { none })
}

// Call this before a reader on the standby changes its keys. The last request shares those keys, so
// changing them would mean copying them all. With the link up, it won't be read again before
// `send_request` replaces it, so it can go. Feedback stays as it was.
fn Cluster.discard_stale_request(edit self) {
  claim identical(self, Cluster { ..old self, primary: @primary })
  claim if @is_connected { @primary.request is none }

  if @is_connected { @primary.hear_request(none) }
}
