# Notes

## Open questions about the spec
- **When does a snapshot conflict with a cleanup?** Here, when it can see a version that the cleanup
  removes. A reader's age doesn't matter, and nor does which keys it has read so far, since it may
  read any key next.
- **What is the delay allowance measured from?** Here, from when the standby received the cleanup.
  So several pauses in a row can't add up to more lag than one allowance.
- **How does a killed standby learn which transactions were open?** Here, its files hold only rows,
  so it waits for the next list of open transactions in the primary's log.
- **Is time real?** Here, it's the script's own clock, so that a script always prints the same.

## Rules that must always hold
1. My query returns exactly the rows of my snapshot, or I'm told that it was canceled.
2. I'm canceled only if the waiting cleanup removes a version that my snapshot sees, and only once
   the delay allowance has run out.
3. Replay pauses only for such a reader, and never for longer than the allowance.
4. After a kill, the standby refuses my query until it knows which transactions were open.
5. While the primary holds the standby's request to keep old versions, no cleanup that it logs
   pauses replay or cancels me.
6. A commit that was reported to me survives a kill or a power cut, and reaches the standby. No
   transaction is ever seen in part.
