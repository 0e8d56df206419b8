# Notes

## Rules that must always hold
1. For the keys that I have, my query returns exactly the rows of my snapshot, or I'm told why I
   stopped, whatever was cleaned up elsewhere. A read that reaches outside them gives no rows.
2. I'm canceled only if the waiting cleanup removes a version that my snapshot sees, of a key that I
   have now, and only once the delay allowance has run out.
3. Replay pauses only for such a reader, and never for longer than the allowance.
4. After a kill, the standby refuses my query until it knows which transactions were open.
5. While the primary holds the standby's request to keep old versions, no cleanup that it logs
   pauses replay or cancels me.
6. A commit that was reported to me survives a kill or a power cut, and reaches the standby. No
   transaction is ever seen in part.
7. I never pause replay, get canceled or keep a version over a key that I lack, once the store
   concerned has heard so.
8. If I'm told `extended`, I have every key of that range. If not, my keys are as they were.
9. An `extend` takes no key from me, and changes no other session's keys.
10. Closing a reader, or leaving one idle, doesn't turn a run of seconds into minutes, within the limits
    that README.md gives under "What it costs".

## Other rules
### Sessions
- Transactions have snapshot isolation. A write aborts its transaction at once if another open one
  has written that key, or if the row that it sees is no longer the latest.
- A session that was canceled, refused, aborted or lost in a kill answers each later query, write,
  commit or `extend` with that reason, whatever the key, and ignores a `release`. Its name can be
  opened again without closing it, and a name that's opened again starts afresh.
- Only a reader that replay drops counts as a cancellation. One that's lost in a kill doesn't, and nor
  does a refused read or `extend`, which leaves its reader open.

### A reader's keys
- A reader has every key in its ranges, with or without a row, and a writer has all keys. A `get` of
  any other key, or a `scan` with a FROM whose range holds one, is answered `can't read outside its
  keys`. A scan whose FROM isn't before its TO finds 0 rows.
- A `release` prints nothing, and may name keys that the reader lacks. It counts at once: replay
  resumes if nobody is left in the way, and the next vacuum frees what only that range kept.
- An `extend` is refused only over a version that the reader's snapshot sees, of a key that it would
  gain, and only for the reasons that README.md gives. If it gains such a version in any other cleanup
  that has yet to be replayed, it's in that cleanup's way. Where that one is already waiting, it joins
  the pause, with no new line and no new deadline.
- It's a mistake for `only` to have no range, for a FROM in `only`, `release` or `extend` not to be
  before its TO, and for a `release` or an `extend` not to have just one range, or to name a writer
  or a name that isn't open.

### Pauses and feedback
- The allowance runs from when the standby received the cleanup, and ends at its deadline exactly. So
  pauses in a row add up to no more lag than one allowance, and a reader that opens during a pause may
  be canceled a moment later, by a cleanup that was queued behind it. A new allowance also applies to
  a cleanup that's already waiting.
- The standby's request covers its open readers for their own keys, and readers that have yet to open
  for every key. It can't save a reader from a cleanup that's already in the log.
- While the link is down, the primary keeps to the last request that it heard, with the keys that its
  readers had then, even after `feedback off`. A kill of the primary makes it forget that. An `extend`
  is then no longer refused for the link, and a reader can be canceled with feedback on.
- Lag grows past the allowance while the link is down, when the standby still answers from what it has.
- Once a reader on the primary has extended to a version, the next vacuum stops counting it as extra
  space.
- One `wait` logs the open transactions at most once, at the first multiple of 15s that it reaches.
  The primary also logs them whenever it starts.

### Runs and files
- Only rows outlast a run. Each run starts at 0s, with the default settings, no open sessions and a
  standby that has caught up. Transactions that a script leaves open are lost.
- A mistake stops the script with no summary. The lines before it stay done.
- Lines that arrive together are saved together, and their output comes after that. So a crash or a
  failed save may leave commits that were never reported.
- A standby whose files are missing, or older than the log that the primary has kept, is copied
  afresh from the primary. One that's ahead of the primary, or has other rows once it has caught up,
  stops the run until its folder is removed.
- A primary whose log has lost records that it saved stops the run, until primary/saved_to is
  removed. Any standby that has those records is then ahead of it.
