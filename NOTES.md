# Notes

## Open questions about the spec
- **When does a snapshot conflict with a cleanup?** Here, when it can see a version that the cleanup
  removes. A reader's age doesn't matter, and nor does which keys it has read so far, since it may
  read any key next.
- **What is the delay allowance measured from?** Here, from when the standby received the cleanup.
  So several pauses in a row can't add up to more lag than one allowance. But a reader that opens
  during a pause may be canceled a moment later, by a cleanup that was queued behind it.
- **How does a killed standby learn which transactions were open?** Here, its files hold only rows,
  so it waits for the next list of open transactions in the primary's log.
- **Is time real?** Here, it's the script's own clock, so that a script always prints the same.
- **Should the standby's request outlast a kill of the primary?** Here, it doesn't. So if the link is
  down at the time, a reader can be canceled with feedback on. The primary could save the request.
- **Should a standby know which primary is its own?** Here, the files don't say. So if another
  primary's files are put in, and their log is further on, the standby's rows are replaced with a
  note. An id in both stores' files would let it refuse.
- **How many sessions may be open at once?** Here, there's no limit, but memory grows with the square
  of the open writers (see README.md). Snapshots could be commit numbers in place of lists.

## Rules that must always hold
1. My query returns exactly the rows of my snapshot, or I'm told that it was canceled.
2. I'm canceled only if the waiting cleanup removes a version that my snapshot sees, and only once
   the delay allowance has run out.
3. Replay pauses only for such a reader, and never for longer than the allowance.
4. After a kill, the standby refuses my query until it knows which transactions were open.
5. While the primary holds the standby's request to keep old versions, no cleanup that it logs
   pauses replay or cancels me.
6. A commit that was reported to me survives a kill or a power cut, and reaches the standby. No
   transaction is ever seen in part.

## Other rules
- Transactions have snapshot isolation. A write aborts its transaction at once if another open one
  has written that key, or if the row that it sees is no longer the latest.
- A session that was canceled, refused, aborted or lost in a kill answers each later query, write
  or commit with that reason. Its name can be opened again without closing it.
- A reader lost in a kill isn't counted as a cancellation.
- A cleanup stops waiting at its deadline exactly. A new allowance also applies to one that's
  already waiting.
- Lag is the age of the oldest record that the standby hasn't replayed. It grows past the allowance
  while the link is down, when the standby still answers from what it has.
- Extra space is the bytes of the keys and values that the latest vacuum kept only for the standby.
- Feedback can't save a reader from a cleanup that's already in the log. While the link is down, the
  primary keeps to the last request that it heard, unless it's killed, which makes it forget.
- One `wait` logs the open transactions at most once, at the first multiple of 15s that it reaches.
  The primary also logs them whenever it starts.
- Only rows outlast a run. Each run starts at 0s, with the default settings, no open sessions and a
  standby that has caught up. Transactions that a script leaves open are lost.
- A mistake stops the script with no summary. The lines before it stay done.
- Lines that arrive together are saved together, and their output comes after that. So a crash or a
  failed save may leave commits that were never reported.
- A standby whose files are missing, or older than the log that the primary has kept, is copied
  afresh from the primary. One that's ahead of the primary, or has other rows once it has caught up,
  stops the run until its folder is removed.
- A primary whose log has lost records that it saved stops the run, until primary/saved_to is
  removed. Any standby that has those records is then ahead of it.
- A kill stops the run if the store's files no longer hold all that it saved in this run.
- Keys sort by their bytes. A line that begins with # is a comment.
