// How a reader's keys decide which old versions a vacuum keeps, and for which store.
import server/scenarios
import /src/main { with_tool }
import ./dialogues { play, update }

test "a reader keeps only its own keys' versions, and its name starts afresh" with scenarios {
  (store, whom) = each(("primary", "its own sessions"), ("standby", "the standby"))
  with_tool(() => play("""
    feedback on
    begin w
    put w a 1
    put w b 22
    put w c 333
    commit w
    [0s] w: committed
    open r {store} only a b
    open twin {store} only b c
    begin w
    put w a x
    put w b x
    put w c x
    commit w
    [0s] w: committed
    vacuum
    [0s] primary: vacuum removed 1 version (4 bytes), kept 2 versions (5 bytes) for {whom}
    close r
    open r {store} only a b
    vacuum
    [0s] primary: vacuum removed 1 version (2 bytes), kept 1 version (3 bytes) for {whom}
    scan twin
    [0s] twin: b = 22
    [0s] twin: 1 row
    """))
}

test "the next vacuum frees what only a released range kept" with scenarios {
  with_tool(() => play("""
    feedback on
    begin w
    put w a 1
    put w b 22
    put w c 333
    put w d 4444
    commit w
    [0s] w: committed
    open p primary only a c
    open s standby only b d
    begin w
    put w a x
    put w b x
    put w c x
    put w d x
    commit w
    [0s] w: committed
    vacuum
    [0s] primary: vacuum removed 1 version (5 bytes), kept 2 versions (5 bytes) for its own sessions, kept 1 version (4 bytes) for the standby
    release p b
    vacuum
    [0s] primary: vacuum removed 0 versions (0 bytes), kept 1 version (2 bytes) for its own sessions, kept 2 versions (7 bytes) for the standby
    release s c
    vacuum
    [0s] primary: vacuum removed 1 version (4 bytes), kept 1 version (2 bytes) for its own sessions, kept 1 version (3 bytes) for the standby
    scan p
    [0s] p: a = 1
    [0s] p: 1 row
    scan s
    [0s] s: b = 22
    [0s] s: 1 row
    [0s] summary: peak lag 0s, 0 cancellations, peak extra space 2 versions (7 bytes)
    """))
}

test "new keys keep their versions until they're released" with scenarios {
  with_tool(() => play("""
    feedback on
    begin w
    put w a 1
    put w c 22
    put w e 333
    put w g 4444
    commit w
    [0s] w: committed
    open r standby only a b
    open p primary only a b
    extend r c d
    [0s] r: extended
    extend p e f
    [0s] p: extended
    begin w
    put w c x
    put w e x
    put w g x
    commit w
    [0s] w: committed
    vacuum
    [0s] primary: vacuum removed 1 version (5 bytes), kept 1 version (4 bytes) for its own sessions, kept 1 version (3 bytes) for the standby
    wait 1h
    get r c
    [3600s] r: c = 22
    get p e
    [3600s] p: e = 333
    release r c d
    release p e f
    vacuum
    [3600s] primary: vacuum removed 2 versions (7 bytes)
    [3600s] summary: peak lag 0s, 0 cancellations, peak extra space 1 version (3 bytes)
    """))
}

test "a version stops being extra space once a reader on the primary extends to it" with scenarios {
  keeper = each("open s standby", "open s standby only c", "disconnect")
  with_tool(() => play("""
    feedback on
    {update("0s", "c", "1")}
    open p primary only a b
    {update("0s", "d", "22")}
    {keeper}
    {update("0s", "c", "2")}
    {update("0s", "d", "3")}
    vacuum
    [0s] primary: vacuum removed 0 versions (0 bytes), kept 2 versions (5 bytes) for the standby
    extend p c
    [0s] p: extended
    vacuum
    [0s] primary: vacuum removed 0 versions (0 bytes), kept 1 version (2 bytes) for its own sessions, kept 1 version (3 bytes) for the standby
    release p c
    vacuum
    [0s] primary: vacuum removed 0 versions (0 bytes), kept 2 versions (5 bytes) for the standby
    """))
}

test "an extend on the primary takes over a version that one of two standby readers has released"
    with scenarios {
  with_tool(() => play("""
    feedback on
    begin w
    put w k 1
    commit w
    [0s] w: committed
    open first standby
    release first a b
    open second standby
    open own primary only a b
    begin w
    put w k 2
    commit w
    [0s] w: committed
    vacuum
    [0s] primary: vacuum removed 0 versions (0 bytes), kept 1 version (2 bytes) for the standby
    release first k
    disconnect
    extend own k
    [0s] own: extended
    vacuum
    [0s] primary: vacuum removed 0 versions (0 bytes), kept 1 version (2 bytes) for its own sessions
    """))
}
