# Reviews
Bugs 1, 2, 3, 6 and 7 below have been fixed, and README.md gives the costs of 4, 5 and 8. The owner has
kept today's behavior in each of the questions.

## 2027-01-07, at 2fb803f (after `extend`)
I found no wrong answer, lost commit or panic. I found five bugs of speed, all with many readers
open. Four take from one to eight minutes where seconds would do.

### What I tried
- A throwaway model of NOTES.md, on 1,500 folders of three 600-step runs each, with 12 keys, up to 12
  readers, both refusals of `extend`, pauses, kills, link cuts, tiny checkpoints and removed standby
  files. Every line agreed.
- Odd text: a byte-order mark, CR LF, tabs, NUL, bad UTF-8, keys called `#` and `only`, the clock at
  its limit, and output appended to the script.
- Files removed, cut short, moved or replaced during a run, a second run at once, a folder reached
  through a link or inside another, and a stranger's file called log.1. Each worked, or exited with 3.
- A commit of 300 MB, and 1.2 GB written with the link down. Both were saved, and opened again.
- Large scripts with thousands of readers, some also on the build from before `extend` (095cfe8).

### Bugs, worst first
Each script goes to `tmp/main` with a new folder. Times are from one machine, so compare the pairs.

**1. Readers of one busy key make vacuums take minutes.** Each reader opens after an update of the
key. They then close one at a time, with a vacuum after each.
```sh
awk 'BEGIN { print "feedback on"
  for (i = 0; i < 10000; i++) print "begin w\nput w k", i "\ncommit w\nopen r" i " standby"
  print "begin w\nput w k x\ncommit w\nvacuum"
  for (i = 0; i < 10000; i++) print "close r" i "\nvacuum" }'
```
It should take seconds. Each vacuum removes one version, and README.md says that "10,000 readers add
about 5 s to 10,000 vacuums". It took **505 s**, and 5 s without the `close` lines. With 2,000 in
place of 10,000 it took 5 s, and with 4,000 it took 38 s, so twice as many cost eight times as much.

**2. So do readers that come and go, with no busy key.** Each key is updated once. 4,000 readers are
open at a time, and the oldest closes as a new one opens.
```sh
awk 'BEGIN { print "feedback on\nbegin w"
  for (i = 0; i < 12000; i++) print "put w k" i, 0
  print "commit w"
  for (i = 0; i < 12000; i++) {
    print "open r" i " standby\nbegin w\nput w k" i, "1\ncommit w"
    if (i >= 4000) print "close r" (i - 4000)
    print "vacuum" } }'
```
It should take a few seconds, by the same sentence of README.md. It took **128 s**, and 3 s without
the `close` lines, though that leaves three times as many readers open.

**3. With the link down, an `extend` takes over 200 times as long as a scan.**
```sh
awk 'BEGIN { print "feedback on\nbegin w"
  for (i = 0; i < 100000; i++) print "put w k" i, 0
  print "commit w"
  for (i = 0; i < 1000; i++) print "open r" i " standby only a b"
  print "open all standby\nbegin w"
  for (i = 0; i < 100000; i++) print "put w k" i, 1
  print "commit w\ndisconnect"
  for (i = 0; i < 50; i++) print "extend r" i " k l" }'
```
It should take about a second. README.md says that an `extend` "takes at most about as long as a scan
of the keys that it adds", and with `scan all k l` in place of each `extend` the script takes 0.8 s.
It took **103 s**, and 0.4 s without the `disconnect`.

**4. With feedback on, open writers and readers slow a vacuum that has nothing to do.**
```sh
awk 'BEGIN { print "feedback on"
  for (i = 0; i < 1000; i++) print "begin x" i
  for (i = 0; i < 1000; i++) print "open r" i " standby"
  for (i = 0; i < 10000; i++) print "begin w\nput w k" i, "1\ncommit w\nvacuum" }'
```
It should take under a second, since there's never an old version to remove or keep. README.md warns
only of the memory that open writers take. It took **66 s**, and 0.2 s without `feedback on`.

**5. A script with no `extend` takes 1.7 times as long as before that ticket.** This one is minor.
```sh
awk 'BEGIN { for (i = 0; i < 200000; i++) print "begin w\nput w k" (i % 100000), i "\ncommit w"
  for (i = 0; i < 5000; i++) print "open r" i " standby only a b"
  print "vacuum" }'
```
The ticket says that such scripts "take about as long". It took 6.4 s in each of two runs, and 3.5 s
and 4.0 s at 095cfe8.

### For the owner to decide
README.md or NOTES.md names each of these. I tried them, and each could hurt a user.
- **`extended` can cost a reader everything.** A reader that was in nobody's way extended into a
  waiting cleanup at 29.999s, was told `extended`, and was canceled at 30s, losing its first keys too.
  Nothing warned it. Should that `extend` be refused, or say that the reader now has a deadline?
- **A reader that opens during a pause may get no allowance.** One that opened at 29.999s was canceled
  at 30s by the next cleanup in the queue, and no `replay paused` line had named it.
- **Feedback can lapse without a word.** After `feedback on`, `disconnect`, `kill primary`, an update,
  `vacuum` and `connect`, a reader that had been open throughout was canceled. Should the primary save
  the request?
- **Another primary's files replace the standby's rows.** With a longer, checkpointed log put in
  primary/, the run exited with 0, and the last copy of the old rows was gone. The note says only that
  "the log that it needs is gone". Should the two stores share an id?

## 2027-01-07, at b455b09 (a second look at the same code)
I found no wrong answer, lost commit or panic. I found three more bugs of speed. Unlike those above,
each needs only one or two readers, though it takes a long script.

### What I tried
- A fresh throwaway model, on 1,000 folders of three 700-step runs each, with up to about 600 keys,
  many not ASCII, and readers with up to 30 ranges. Every line agreed. Half of the folders had their
  first two runs on the builds from before `only` (59a22f4) and `extend` (095cfe8), which agreed too.
- 3,402 runs with a real kill, an I/O error or a full disk put in at each open, read, write, sync and
  rename in turn. They began with a new folder, or a standby that was behind, missing or from an old
  backup. The next run always had every reported commit, on both stores, and no part of one.
- A commit of 2.3 GB, and 2.3 GB of versions of one key. Both were saved, and opened again.
- Closed or full standard streams, odd command lines, a second run after a `kill` and a checkpoint,
  and 200 short runs on one folder, whose files stayed small.
- Thousands of `kill` lines (8 to 15 ms each, with one row), and of `delay` lines in a large pause
  (2 ms each). Those are slow, but I didn't count them as bugs.

### Bugs, worst first
Each script goes to `tmp/main` with a new folder, and the numbers go on from those above.

**6. Turning feedback on during a pause makes vacuums take minutes.** One export holds up a queue of
cleanups, and releases its keys one by one while updates and vacuums go on.
```sh
awk 'BEGIN { n = 100000; print "begin w"
  for (i = 0; i < n; i++) print "put w k" i, 0
  print "commit w\nopen export standby"
  for (i = 0; i < n; i++) print "begin w\nput w k" i, "1\ncommit w\nvacuum"
  print "feedback on"
  for (i = 0; i < n; i++) print "release export k" i, "k" i "!\nbegin w\nput w k" i, "2\ncommit w\nvacuum" }'
```
It should take seconds, since there's one reader, and each update adds just one old version. It took
**179 s**, and 1.8 s without `feedback on`. Twice as many keys cost four times as much.

**7. One idle report slows every other reader's `extend` of a busy key.** The report lacks the keys of
a large vacuum. Brief readers then come one at a time, and each extends to one row.
```sh
awk 'BEGIN { n = 200000; print "begin w\nput w busy 0"
  for (i = 0; i < n; i++) print "put w k" i, 0
  print "commit w\nopen report standby only a b\nbegin w"
  for (i = 0; i < n; i++) print "put w k" i, 1
  print "commit w\nvacuum"
  for (i = 0; i < n; i++) {
    print "open r standby only a b\nextend r busy c\nget r busy\nrelease r busy c"
    print "begin w\nput w busy", i "\ncommit w\nvacuum\nclose r" } }'
```
It should take seconds. Each `extend` adds one row, with no old version that any open reader sees.
It took **144 s**, and 3.1 s without the `open report` line.

**8. With feedback on, a `release` or an `extend` after a link cut is slow if its reader has many
ranges.**
```sh
awk 'BEGIN { print "feedback on\nopen r standby"
  for (i = 0; i < 50000; i++) print "disconnect\nrelease r k" i, "k" i "!\nconnect" }'
```
It should take under a second. The stores are empty, and README.md says that "a release is quick,
however many ranges its reader has". It took **61 s**, and 0.1 s without `feedback on`. With
`only a b` on the reader and `extend` in place of `release`, it took 75 s.

### For the owner to decide
- **A lost primary leaves the standby's copy unreadable.** With primary/ removed, the run exits with
  3, since the standby is ahead. NOTES.md's way on is to remove the standby's folder, which is then the
  last copy of the rows. Should there be a way to read it, or to make it the primary?
- **"Try again after `connect`" can be false hope.** With feedback on and the link down, a vacuum
  removed a version that a reader lacked. Its `extend` was told that the link is down, and after
  `connect`, that a vacuum had removed the rows. README.md's table fits both answers. Which comes first?
- **A comment after a command is read as part of it.** `scan r # everything` printed `0 rows` for a
  reader with the rows k and z, and `put w k 5 # five` wrote `5 # five`. Only a whole line is a
  comment, by NOTES.md, but README.md's example uses one without saying so.
- **Deleting rows doesn't free the disk.** After 200 MB of rows were deleted and vacuumed, each store's
  files were still that size, in the next run too. Should a large vacuum bring on a checkpoint?
