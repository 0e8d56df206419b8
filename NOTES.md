# Notes

## Open questions about the spec
1. Rule 10 has limits, which README.md gives under "What it costs". The nearest is thousands of readers
   that each keep their own versions of many busy keys. Queues in place of lists would help there, but
   in a trial they took a quarter more memory for ordinary large scripts. Is that load worth it?

## Rules that must always hold
1. For the keys that I have, my query returns exactly the rows of my snapshot, or I'm told why I
   stopped, whatever was cleaned up elsewhere. A read that reaches outside them gives no rows.
2. I'm canceled only if the waiting cleanup removes a version that my snapshot sees, of a key that I
   have now, and only once the delay allowance has run out.
3. Replay pauses only for such a reader, and never for longer than the allowance.
4. After a kill, the standby refuses my query until it knows which transactions were open.
5. While the primary holds the standby's request to keep old versions, no cleanup that it logs
   pauses replay or cancels me.
6. A commit that was reported to me survives a kill or a power cut, and reaches the standby. No
   transaction is ever seen in part.
7. I never pause replay, get canceled or keep a version over a key that I lack, once the store
   concerned has heard so.
8. If I'm told `extended`, I have every key of that range. If not, my keys are as they were.
9. An `extend` takes no key from me, and changes no other session's keys.
10. Closing a reader, or leaving one idle, doesn't turn a run of seconds into minutes.

## Other rules
- A reader starts with the keys in any range of its `only`, with or without rows. Each `release` then
  takes its range out, and each `extend` that's answered `extended` puts its range in. Without `only`
  it starts with every key, and a writer always has them all. A name that's opened again starts afresh.
- A `get` of a key that the reader lacks, or a `scan` with a FROM whose range holds one, is answered
  `can't read outside its keys`. The reader stays open, and that isn't a cancellation. A scan whose
  FROM isn't before its TO finds 0 rows, and a bare scan covers just the reader's keys.
- A `release` prints nothing, and keeps the snapshot. It may name keys that the reader lacks, and
  does nothing to a reader that has stopped. If it leaves nobody in the way, replay resumes at once.
- An `extend` keeps the snapshot, and adds all of its range or none. One that's refused leaves the
  reader open, and isn't a cancellation. Keys that the reader already has never get it refused.
- An `extend` is refused if the reader's store has removed a version that its snapshot sees, of a key
  in the range (rule 1). Removing other versions of those keys doesn't matter.
- On the standby it's also refused if such a version is in a cleanup that has yet to be replayed, and
  that the primary logged while it held a request. So it is while the link is down, if the request
  that the primary holds doesn't keep such a version (both rule 5). That goes by whether the primary
  really holds one, so a kill that makes it forget the request ends those refusals.
- Any other cleanup that has yet to be replayed doesn't stop an `extend`. The reader is then in its
  way. If it's already waiting, the reader joins that pause, with no new line and no new deadline.
- It's a mistake for `only` to have no range, for a FROM in `only`, `release` or `extend` not to be
  before its TO, and for a `release` or an `extend` not to have just one range, or to name a writer
  or a name that isn't open.
- A conflict goes by the keys that a reader has. Its age doesn't matter, and nor does which of those
  keys it has read so far.
- A reader keeps old versions only of its own keys, on the primary and through feedback, and the next
  vacuum frees what only a released range kept. The standby's request still covers every key for
  readers that have yet to open.
- The allowance runs from when the standby received the cleanup, so pauses in a row add up to no more
  lag than one allowance. A reader that opens during a pause may be canceled a moment later, by a
  cleanup that was queued behind it.
- A killed standby's files hold only rows, so it waits for the next list of open transactions in the
  primary's log.
- Time is the script's own clock, so a script always prints the same.
- There's no limit on how many sessions are open at once.
- The primary's files are the authority, and don't say which standby is theirs. If another primary's
  files are put in, and their log is further on, the standby's rows can be replaced with only a note.
- Transactions have snapshot isolation. A write aborts its transaction at once if another open one
  has written that key, or if the row that it sees is no longer the latest.
- A session that was canceled, refused, aborted or lost in a kill answers each later query, write,
  commit or `extend` with that reason, whatever the key. Its name can be opened again without closing
  it.
- A reader lost in a kill isn't counted as a cancellation.
- A cleanup stops waiting at its deadline exactly. A new allowance also applies to one that's
  already waiting.
- Lag is the age of the oldest record that the standby hasn't replayed. It grows past the allowance
  while the link is down, when the standby still answers from what it has.
- Extra space is the bytes of the keys and values that the latest vacuum kept only for the standby.
  So a version stops counting at the next vacuum, once a reader on the primary has extended to it.
- Feedback can't save a reader from a cleanup that's already in the log. While the link is down, the
  primary keeps to the last request that it heard, with the keys that its readers had then. A kill
  makes it forget that, so a reader can then be canceled with feedback on.
- One `wait` logs the open transactions at most once, at the first multiple of 15s that it reaches.
  The primary also logs them whenever it starts.
- Only rows outlast a run. Each run starts at 0s, with the default settings, no open sessions and a
  standby that has caught up. Transactions that a script leaves open are lost.
- A mistake stops the script with no summary. The lines before it stay done.
- Lines that arrive together are saved together, and their output comes after that. So a crash or a
  failed save may leave commits that were never reported.
- A standby whose files are missing, or older than the log that the primary has kept, is copied
  afresh from the primary. One that's ahead of the primary, or has other rows once it has caught up,
  stops the run until its folder is removed.
- A primary whose log has lost records that it saved stops the run, until primary/saved_to is
  removed. Any standby that has those records is then ahead of it.
- A kill stops the run if the store's files no longer hold all that it saved in this run.
- Keys sort by their bytes.
