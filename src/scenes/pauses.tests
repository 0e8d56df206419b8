// When replay waits for readers, for how long, and whom it cancels.
import server/scenarios
import /src/main { with_tool }
import ./dialogues { play, rows_removed, update }

test "a report that finishes within the allowance only delays replay" with scenarios {
  with_tool(() => play("""
    {update("0s", "a", "1")}
    open report standby
    {update("0s", "a", "2")}
    vacuum
    [0s] primary: vacuum removed 1 version (2 bytes)
    [0s] standby: replay paused for report, until 30s at most
    {update("0s", "a", "3")}
    wait 29999ms
    open meanwhile standby
    get report a
    [29.999s] report: a = 1
    close report
    [29.999s] standby: replay resumed after 29.999s
    get meanwhile a
    [29.999s] meanwhile: a = 2
    """))
}

test "pauses in a row share the allowance, and each cancels only its own readers" with scenarios {
  with_tool(() => play("""
    delay 10s
    open empty standby
    {update("0s", "a", "1")}
    open first standby
    {update("0s", "a", "2")}
    open second standby
    vacuum
    [0s] primary: vacuum removed 1 version (2 bytes)
    [0s] standby: replay paused for first, until 10s at most
    wait 3s
    {update("3s", "a", "3")}
    vacuum
    [3s] primary: vacuum removed 1 version (2 bytes)
    wait 1m
    [10s] first: canceled: replay had to remove rows of its snapshot
    [10s] standby: replay resumed after 10s
    [10s] standby: replay paused for second, until 13s at most
    [13s] second: canceled: replay had to remove rows of its snapshot
    [13s] standby: replay resumed after 3s
    scan first
    [63s] first: canceled: replay had to remove rows of its snapshot
    scan empty
    [63s] empty: 0 rows
    """))
}

test "a reader that opens during a pause doesn't prolong it, and isn't canceled" with scenarios {
  with_tool(() => play("""
    delay 10s
    {update("0s", "a", "1")}
    open report standby
    {update("0s", "a", "2")}
    vacuum
    [0s] primary: vacuum removed 1 version (2 bytes)
    [0s] standby: replay paused for report, until 10s at most
    open brief standby
    open lasting standby
    close brief
    wait 10s
    [10s] report: canceled: replay had to remove rows of its snapshot
    [10s] standby: replay resumed after 10s
    get lasting a
    [10s] lasting: a = 2
    """))
}

test "a new allowance applies to a pause that has begun" with scenarios {
  with_tool(() => play("""
    delay forever
    {update("0s", "a", "1")}
    open report standby
    {update("0s", "a", "2")}
    vacuum
    [0s] primary: vacuum removed 1 version (2 bytes)
    [0s] standby: replay paused for report, with no limit
    wait 1h
    delay 5s
    [3600s] report: canceled: replay had to remove rows of its snapshot
    [3600s] standby: replay resumed after 3600s
    """))
}

test "status gives the figures as they stand, and the summary gives their peaks" with scenarios {
  with_tool(() => play("""
    delay 10s
    {update("0s", "a", "1")}
    open first standby
    {update("0s", "a", "2")}
    open second standby
    vacuum
    [0s] primary: vacuum removed 1 version (2 bytes)
    [0s] standby: replay paused for first, until 10s at most
    feedback on
    {update("0s", "a", "3")}
    wait 4s
    vacuum
    [4s] primary: vacuum removed 0 versions (0 bytes), kept 1 version (2 bytes) for the standby
    status
    [4s] status: lag 4s (3 records), 0 cancellations, extra space 1 version (2 bytes)
    wait 8s
    [10s] first: canceled: replay had to remove rows of its snapshot
    [10s] standby: replay resumed after 10s
    close second
    vacuum
    [12s] primary: vacuum removed 1 version (2 bytes)
    status
    [12s] status: lag 0s (0 records), 1 cancellation, extra space 0 versions (0 bytes)
    [12s] summary: peak lag 10s, 1 cancellation, peak extra space 1 version (2 bytes)
    """))
}

test "a report on rows that nobody writes is in no cleanup's way" with scenarios {
  with_tool(() => play("""
    delay 10s
    begin w
    put w archive1 old
    put w order1 5
    commit w
    [0s] w: committed
    open report standby only archive b
    open dash standby only order p
    open all standby
    {update("0s", "order1", "6")}
    vacuum
    [0s] primary: vacuum removed 1 version (7 bytes)
    [0s] standby: replay paused for all, dash, until 10s at most
    wait 1m
    [10s] all: canceled: replay had to remove rows of its snapshot
    [10s] dash: canceled: replay had to remove rows of its snapshot
    [10s] standby: replay resumed after 10s
    scan report
    [60s] report: archive1 = old
    [60s] report: 1 row
    get dash archive1
    [60s] dash: canceled: replay had to remove rows of its snapshot
    get all archive1
    [60s] all: canceled: replay had to remove rows of its snapshot
    [60s] summary: peak lag 10s, 2 cancellations, peak extra space 0 versions (0 bytes)
    """))
}

test "a reader isn't in the way if it sees one removed version, and has the key of another"
    with scenarios {
  with_tool(() => play("""
    {update("0s", "a", "1")}
    open r standby only b
    {update("0s", "a", "2")}
    {update("0s", "b", "1")}
    {update("0s", "b", "2")}
    vacuum
    [0s] primary: vacuum removed 2 versions (4 bytes)
    get r b
    [0s] r: no row for b
    """))
}

test "replay resumes as soon as a release leaves nobody in the way" with scenarios {
  with_tool(() => play("""
    begin w
    put w a 1
    put w b 2
    put w c 3
    commit w
    [0s] w: committed
    open export standby
    open r standby only b c
    begin w
    put w a 4
    delete w b
    commit w
    [0s] w: committed
    vacuum
    [0s] primary: vacuum removed 2 versions (4 bytes)
    [0s] standby: replay paused for export, r, until 30s at most
    wait 5s
    release export a b
    close r
    wait 3s
    status
    [8s] status: lag 8s (1 record), 0 cancellations, extra space 0 versions (0 bytes)
    get export b
    [8s] export: b = 2
    release export b c
    [8s] standby: replay resumed after 8s
    wait 1m
    get export a
    [68s] export: can't read outside its keys
    scan export
    [68s] export: c = 3
    [68s] export: 1 row
    [68s] summary: peak lag 8s, 0 cancellations, peak extra space 0 versions (0 bytes)
    """))
}

test "new keys count for pauses and cancellations, and a stopped reader gives its reason"
    with scenarios {
  with_tool(() => play("""
    delay 10s
    begin w
    put w a 1
    put w c 2
    commit w
    [0s] w: committed
    open r standby only a b
    open s standby only a b
    extend r c d
    [0s] r: extended
    {update("0s", "c", "3")}
    vacuum
    [0s] primary: vacuum removed 1 version (2 bytes)
    [0s] standby: replay paused for r, until 10s at most
    wait 4s
    get r c
    [4s] r: c = 2
    wait 6s
    [10s] r: canceled: replay had to remove rows of its snapshot
    [10s] standby: replay resumed after 10s
    extend r e f
    [10s] r: canceled: replay had to remove rows of its snapshot
    get s a
    [10s] s: a = 1
    kill standby
    [10s] standby: killed, and restarted from its files
    [10s] s: lost when its store was killed
    extend s e f
    [10s] s: lost when its store was killed
    open t standby only a b
    [10s] t: refused: the standby doesn't know yet which transactions are open
    extend t e f
    [10s] t: refused: the standby doesn't know yet which transactions are open
    [10s] summary: peak lag 10s, 1 cancellation, peak extra space 0 versions (0 bytes)
    """))
}

test "a reader that extends into a waiting cleanup joins its pause" with scenarios {
  leaving = each("close first", "release first c")
  canceled = "canceled: replay had to remove rows of its snapshot"
  ending = each(
    "close r\n[7s] standby: replay resumed after 7s",
    "release r c\n[7s] standby: replay resumed after 7s\nextend r c\n[7s] r: {rows_removed}",
    "wait 1m\n[30s] r: {canceled}\n[30s] standby: replay resumed after 30s",
  )
  with_tool(() => play("""
    {update("0s", "c", "1")}
    open first standby
    open r standby only a b
    {update("0s", "c", "2")}
    vacuum
    [0s] primary: vacuum removed 1 version (2 bytes)
    [0s] standby: replay paused for first, until 30s at most
    wait 5s
    extend r c d
    [5s] r: extended
    {leaving}
    wait 2s
    get r c
    [7s] r: c = 1
    {ending}
    """))
}

test "a reader that opens during a pause gets only what's left of the next cleanup's allowance"
    with scenarios {
  with_tool(() => play("""
    delay 10s
    {update("0s", "a", "1")}
    open first standby
    {update("0s", "a", "2")}
    vacuum
    [0s] primary: vacuum removed 1 version (2 bytes)
    [0s] standby: replay paused for first, until 10s at most
    wait 3s
    {update("3s", "a", "3")}
    vacuum
    [3s] primary: vacuum removed 1 version (2 bytes)
    wait 6500ms
    open late standby
    open quiet standby only b
    get late a
    [9.500s] late: a = 2
    status
    [9.500s] status: lag 9.500s (4 records), 0 cancellations, extra space 0 versions (0 bytes)
    wait 1m
    [10s] first: canceled: replay had to remove rows of its snapshot
    [10s] standby: replay resumed after 10s
    [10s] standby: replay paused for late, until 13s at most
    [13s] late: canceled: replay had to remove rows of its snapshot
    [13s] standby: replay resumed after 3s
    scan quiet
    [69.500s] quiet: 0 rows
    [69.500s] summary: peak lag 10s, 2 cancellations, peak extra space 0 versions (0 bytes)
    """))
}

test "a pause goes on under an allowance that has time left, and none starts under 0s"
    with scenarios {
  with_tool(() => play("""
    delay forever
    {update("0s", "a", "1")}
    open r standby
    {update("0s", "a", "2")}
    vacuum
    [0s] primary: vacuum removed 1 version (2 bytes)
    [0s] standby: replay paused for r, with no limit
    wait 1h
    delay 2h
    status
    [3600s] status: lag 3600s (2 records), 0 cancellations, extra space 0 versions (0 bytes)
    delay 5s
    [3600s] r: canceled: replay had to remove rows of its snapshot
    [3600s] standby: replay resumed after 3600s
    delay 0s
    open r standby
    {update("3600s", "a", "3")}
    vacuum
    [3600s] primary: vacuum removed 1 version (2 bytes)
    [3600s] r: canceled: replay had to remove rows of its snapshot
    [3600s] summary: peak lag 3600s, 2 cancellations, peak extra space 0 versions (0 bytes)
    """))
}

test "a reader that has joined a pause holds it until it has released every conflict"
    with scenarios {
  with_tool(() => play("""
    feedback on
    begin w
    put w c 1
    put w e 1
    commit w
    [0s] w: committed
    open first standby only c d
    open r standby only a b
    feedback off
    begin w
    put w c 2
    put w e 2
    commit w
    [0s] w: committed
    vacuum
    [0s] primary: vacuum removed 2 versions (4 bytes)
    [0s] standby: replay paused for first, until 30s at most
    wait 5s
    extend r c f
    [5s] r: extended
    close first
    release r c d
    wait 2s
    scan r
    [7s] r: e = 1
    [7s] r: 1 row
    release r e f
    [7s] standby: replay resumed after 7s
    extend r c d
    [7s] r: {rows_removed}
    [7s] summary: peak lag 7s, 0 cancellations, peak extra space 0 versions (0 bytes)
    """))
}
