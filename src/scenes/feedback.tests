// Which old versions the standby's request keeps, and for how long.
import server/scenarios
import /src/main { with_tool }
import ./dialogues { play, update }

test "with feedback, the primary keeps a report's versions until it closes" with scenarios {
  with_tool(() => play("""
    feedback on
    delay 0s
    {update("0s", "a", "first")}
    open report standby
    {update("0s", "a", "2")}
    {update("0s", "a", "3")}
    vacuum
    [0s] primary: vacuum removed 1 version (2 bytes), kept 1 version (6 bytes) for the standby
    get report a
    [0s] report: a = first
    close report
    vacuum
    [0s] primary: vacuum removed 1 version (6 bytes)
    """))
}

test "space is counted in bytes, and not in characters" with scenarios {
  with_tool(() => play("""
    feedback on
    {update("0s", "é", "€")}
    {update("0s", "é", "😀😀")}
    open report standby
    {update("0s", "é", "ñ")}
    {update("0s", "é", "x")}
    vacuum
    [0s] primary: vacuum removed 2 versions (9 bytes), kept 1 version (10 bytes) for the standby
    get report é
    [0s] report: é = 😀😀
    [0s] summary: peak lag 0s, 0 cancellations, peak extra space 1 version (10 bytes)
    """))
}

test "readers of one busy key each free their own version as they close" with scenarios {
  with_tool(() => play("""
    feedback on
    {update("0s", "k", "0")}
    open r0 standby
    {update("0s", "k", "1")}
    open r1 standby
    {update("0s", "k", "2")}
    open r2 standby
    {update("0s", "k", "x")}
    vacuum
    [0s] primary: vacuum removed 0 versions (0 bytes), kept 3 versions (6 bytes) for the standby
    close r1
    vacuum
    [0s] primary: vacuum removed 1 version (2 bytes), kept 2 versions (4 bytes) for the standby
    get r0 k
    [0s] r0: k = 0
    get r2 k
    [0s] r2: k = 2
    close r0
    vacuum
    [0s] primary: vacuum removed 1 version (2 bytes), kept 1 version (2 bytes) for the standby
    close r2
    vacuum
    [0s] primary: vacuum removed 1 version (2 bytes)
    [0s] summary: peak lag 0s, 0 cancellations, peak extra space 3 versions (6 bytes)
    """))
}

test "a version is kept until the last of the readers that come and go has closed" with scenarios {
  with_tool(() => play("""
    feedback on
    begin w
    put w k0 0
    put w k1 0
    put w k2 0
    put w k3 0
    commit w
    [0s] w: committed
    open r0 standby
    {update("0s", "k0", "1")}
    vacuum
    [0s] primary: vacuum removed 0 versions (0 bytes), kept 1 version (3 bytes) for the standby
    open r1 standby
    {update("0s", "k1", "1")}
    vacuum
    [0s] primary: vacuum removed 0 versions (0 bytes), kept 2 versions (6 bytes) for the standby
    open r2 standby
    {update("0s", "k2", "1")}
    close r0
    vacuum
    [0s] primary: vacuum removed 1 version (3 bytes), kept 2 versions (6 bytes) for the standby
    open r3 standby
    {update("0s", "k3", "1")}
    close r1
    vacuum
    [0s] primary: vacuum removed 1 version (3 bytes), kept 2 versions (6 bytes) for the standby
    scan r2
    [0s] r2: k0 = 1
    [0s] r2: k1 = 1
    [0s] r2: k2 = 0
    [0s] r2: k3 = 0
    [0s] r2: 4 rows
    [0s] summary: peak lag 0s, 0 cancellations, peak extra space 2 versions (6 bytes)
    """))
}

test "feedback that's turned on during a pause keeps versions until replay has passed them"
    with scenarios {
  with_tool(() => play("""
    begin w
    put w k0 0
    put w k1 0
    put w k2 0
    commit w
    [0s] w: committed
    open export standby
    {update("0s", "k0", "1")}
    vacuum
    [0s] primary: vacuum removed 1 version (3 bytes)
    [0s] standby: replay paused for export, until 30s at most
    {update("0s", "k1", "1")}
    vacuum
    [0s] primary: vacuum removed 1 version (3 bytes)
    feedback on
    release export k0 k0!
    [0s] standby: replay resumed after 0s
    [0s] standby: replay paused for export, until 30s at most
    {update("0s", "k0", "2")}
    vacuum
    [0s] primary: vacuum removed 0 versions (0 bytes), kept 1 version (3 bytes) for the standby
    get export k1
    [0s] export: k1 = 0
    release export k1 k1!
    [0s] standby: replay resumed after 0s
    {update("0s", "k1", "2")}
    vacuum
    [0s] primary: vacuum removed 2 versions (6 bytes)
    scan export
    [0s] export: k2 = 0
    [0s] export: 1 row
    [0s] summary: peak lag 0s, 0 cancellations, peak extra space 1 version (3 bytes)
    """))
}

test "feedback also covers a reader that opens while the link is down" with scenarios {
  with_tool(() => play("""
    feedback on
    delay 0s
    {update("0s", "a", "1")}
    disconnect
    {update("0s", "a", "2")}
    vacuum
    [0s] primary: vacuum removed 0 versions (0 bytes), kept 1 version (2 bytes) for the standby
    open report standby
    connect
    get report a
    [0s] report: a = 1
    """))
}

test "while the link is down, the primary keeps to the keys that it last heard" with scenarios {
  with_tool(() => play("""
    feedback on
    begin w
    put w a 1
    put w b 22
    put w z 333
    commit w
    [0s] w: committed
    open r standby only a c
    begin w
    put w a 4
    put w b 5
    commit w
    [0s] w: committed
    disconnect
    release r a b
    begin w
    put w z 6
    commit w
    [0s] w: committed
    vacuum
    [0s] primary: vacuum removed 0 versions (0 bytes), kept 3 versions (9 bytes) for the standby
    open late standby only z
    connect
    vacuum
    [0s] primary: vacuum removed 1 version (2 bytes), kept 2 versions (7 bytes) for the standby
    scan r
    [0s] r: b = 22
    [0s] r: 1 row
    scan late
    [0s] late: z = 333
    [0s] late: 1 row
    [0s] summary: peak lag 0s, 0 cancellations, peak extra space 3 versions (9 bytes)
    """))
}

test "a primary that's killed while the link is down forgets the request" with scenarios {
  with_tool(() => play("""
    feedback on
    {update("0s", "a", "1")}
    open r standby
    disconnect
    {update("0s", "a", "2")}
    begin slow
    put slow b 1
    vacuum
    [0s] primary: vacuum removed 0 versions (0 bytes), kept 1 version (2 bytes) for the standby
    kill primary
    [0s] primary: killed, and restarted from its files
    [0s] slow: lost when its store was killed
    vacuum
    [0s] primary: vacuum removed 1 version (2 bytes)
    wait 1m
    status
    [60s] status: lag 60s (6 records), 0 cancellations, extra space 0 versions (0 bytes)
    connect
    [60s] standby: replay paused for r, until 90s at most
    get r a
    [60s] r: a = 1
    wait 30s
    [90s] r: canceled: replay had to remove rows of its snapshot
    [90s] standby: replay resumed after 30s
    [90s] summary: peak lag 90s, 1 cancellation, peak extra space 1 version (2 bytes)
    """))
}
