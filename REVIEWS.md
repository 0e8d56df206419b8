# Reviews

## 2027-01-07, at 2fb803f (after `extend`)
I found no wrong answer, lost commit or panic. I found five bugs of speed, all with many readers
open. Four take from one to eight minutes where seconds would do.

### What I tried
- A throwaway model of NOTES.md, on 1,500 folders of three 600-step runs each, with 12 keys, up to 12
  readers, both refusals of `extend`, pauses, kills, link cuts, tiny checkpoints and removed standby
  files. Every line agreed.
- Odd text: a byte-order mark, CR LF, tabs, NUL, bad UTF-8, keys called `#` and `only`, the clock at
  its limit, and output appended to the script.
- Files removed, cut short, moved or replaced during a run, a second run at once, a folder reached
  through a link or inside another, and a stranger's file called log.1. Each worked, or exited with 3.
- A commit of 300 MB, and 1.2 GB written with the link down. Both were saved, and opened again.
- Large scripts with thousands of readers, some also on the build from before `extend` (095cfe8).

### Bugs, worst first
Each script goes to `tmp/main` with a new folder. Times are from one machine, so compare the pairs.

**1. Readers of one busy key make vacuums take minutes.** Each reader opens after an update of the
key. They then close one at a time, with a vacuum after each.
```sh
awk 'BEGIN { print "feedback on"
  for (i = 0; i < 10000; i++) print "begin w\nput w k", i "\ncommit w\nopen r" i " standby"
  print "begin w\nput w k x\ncommit w\nvacuum"
  for (i = 0; i < 10000; i++) print "close r" i "\nvacuum" }'
```
It should take seconds. Each vacuum removes one version, and README.md says that "10,000 readers add
about 5 s to 10,000 vacuums". It took **505 s**, and 5 s without the `close` lines. With 2,000 in
place of 10,000 it took 5 s, and with 4,000 it took 38 s, so twice as many cost eight times as much.

**2. So do readers that come and go, with no busy key.** Each key is updated once. 4,000 readers are
open at a time, and the oldest closes as a new one opens.
```sh
awk 'BEGIN { print "feedback on\nbegin w"
  for (i = 0; i < 12000; i++) print "put w k" i, 0
  print "commit w"
  for (i = 0; i < 12000; i++) {
    print "open r" i " standby\nbegin w\nput w k" i, "1\ncommit w"
    if (i >= 4000) print "close r" (i - 4000)
    print "vacuum" } }'
```
It should take a few seconds, by the same sentence of README.md. It took **128 s**, and 3 s without
the `close` lines, though that leaves three times as many readers open.

**3. With the link down, an `extend` takes over 200 times as long as a scan.**
```sh
awk 'BEGIN { print "feedback on\nbegin w"
  for (i = 0; i < 100000; i++) print "put w k" i, 0
  print "commit w"
  for (i = 0; i < 1000; i++) print "open r" i " standby only a b"
  print "open all standby\nbegin w"
  for (i = 0; i < 100000; i++) print "put w k" i, 1
  print "commit w\ndisconnect"
  for (i = 0; i < 50; i++) print "extend r" i " k l" }'
```
It should take about a second. README.md says that an `extend` "takes at most about as long as a scan
of the keys that it adds", and with `scan all k l` in place of each `extend` the script takes 0.8 s.
It took **103 s**, and 0.4 s without the `disconnect`.

**4. With feedback on, open writers and readers slow a vacuum that has nothing to do.**
```sh
awk 'BEGIN { print "feedback on"
  for (i = 0; i < 1000; i++) print "begin x" i
  for (i = 0; i < 1000; i++) print "open r" i " standby"
  for (i = 0; i < 10000; i++) print "begin w\nput w k" i, "1\ncommit w\nvacuum" }'
```
It should take under a second, since there's never an old version to remove or keep. README.md warns
only of the memory that open writers take. It took **66 s**, and 0.2 s without `feedback on`.

**5. A script with no `extend` takes 1.7 times as long as before that ticket.** This one is minor.
```sh
awk 'BEGIN { for (i = 0; i < 200000; i++) print "begin w\nput w k" (i % 100000), i "\ncommit w"
  for (i = 0; i < 5000; i++) print "open r" i " standby only a b"
  print "vacuum" }'
```
The ticket says that such scripts "take about as long". It took 6.4 s in each of two runs, and 3.5 s
and 4.0 s at 095cfe8.

### For the owner to decide
README.md or NOTES.md names each of these. I tried them, and each could hurt a user.
- **`extended` can cost a reader everything.** A reader that was in nobody's way extended into a
  waiting cleanup at 29.999s, was told `extended`, and was canceled at 30s, losing its first keys too.
  Nothing warned it. Should that `extend` be refused, or say that the reader now has a deadline?
- **A reader that opens during a pause may get no allowance.** One that opened at 29.999s was canceled
  at 30s by the next cleanup in the queue, and no `replay paused` line had named it.
- **Feedback can lapse without a word.** After `feedback on`, `disconnect`, `kill primary`, an update,
  `vacuum` and `connect`, a reader that had been open throughout was canceled. Should the primary save
  the request?
- **Another primary's files replace the standby's rows.** With a longer, checkpointed log put in
  primary/, the run exited with 0, and the last copy of the old rows was gone. The note says only that
  "the log that it needs is gone". Should the two stores share an id?
