// When an extension is refused, and with which answer.
import server/scenarios
import /src/main { with_tool }
import ./dialogues { link_down, play, rows_removed, scan_of, update }

test "an extension is refused whole, and just if it would miss a row of the snapshot"
    with scenarios {
  store = each("primary", "standby")
  opening = each("open r {store} only a b", "open r {store}\nrelease r b")
  change = each("put w c 4", "delete w c")
  with_tool(() => play("""
    begin w
    put w a 1
    put w b 2
    put w c 3
    commit w
    [0s] w: committed
    {opening}
    {update("0s", "d", "1")}
    begin w
    {change}
    put w d 2
    commit w
    [0s] w: committed
    vacuum
    [0s] primary: vacuum removed 2 versions (4 bytes)
    extend r a e
    [0s] r: {rows_removed}
    scan r
    [0s] r: a = 1
    [0s] r: 1 row
    extend r b c
    [0s] r: extended
    extend r c!
    [0s] r: extended
    scan r
    [0s] r: a = 1
    [0s] r: b = 2
    [0s] r: 2 rows
    close r
    {opening}
    extend r a e
    [0s] r: extended
    [0s] summary: peak lag 0s, 0 cancellations, peak extra space 0 versions (0 bytes)
    """))
}

test "an idle report's losses are its own, and a brief reader's end with it" with scenarios {
  with_tool(() => play("""
    begin w
    put w busy 0
    put w k0 0
    commit w
    [0s] w: committed
    open report standby only a b
    {update("0s", "k0", "1")}
    vacuum
    [0s] primary: vacuum removed 1 version (3 bytes)
    open r standby only a b
    extend r busy c
    [0s] r: extended
    get r busy
    [0s] r: busy = 0
    release r busy c
    {update("0s", "busy", "1")}
    vacuum
    [0s] primary: vacuum removed 1 version (5 bytes)
    extend r busy c
    [0s] r: {rows_removed}
    close r
    open r standby only a b
    extend r busy c
    [0s] r: extended
    get r busy
    [0s] r: busy = 1
    extend report busy c
    [0s] report: {rows_removed}
    extend report k l
    [0s] report: {rows_removed}
    extend report c k
    [0s] report: extended
    [0s] summary: peak lag 0s, 0 cancellations, peak extra space 0 versions (0 bytes)
    """))
}

test "no reader extends into a queued cleanup that was logged under a request" with scenarios {
  (feedback, answer, ending) = each(
    ("on", rows_removed, "get r c\n[0s] r: can't read outside its keys"),
    ("off", "extended", "[0s] standby: replay paused for r, until 30s at most"),
  )
  with_tool(() => play("""
    {update("0s", "c", "1")}
    {update("0s", "x", "1")}
    open first standby only x
    open r standby only a b
    open p primary only c d
    {update("0s", "c", "2")}
    {update("0s", "x", "2")}
    vacuum
    [0s] primary: vacuum removed 1 version (2 bytes), kept 1 version (2 bytes) for its own sessions
    [0s] standby: replay paused for first, until 30s at most
    close p
    feedback {feedback}
    vacuum
    [0s] primary: vacuum removed 1 version (2 bytes)
    extend r c d
    [0s] r: {answer}
    close first
    [0s] standby: replay resumed after 0s
    {ending}
    """))
}

test "with the link down, a reader extends only to rows that the primary's request keeps"
    with scenarios {
  with_tool(() => play("""
    feedback on
    begin w
    put w c 1
    put w d 1
    put w e 1
    put w f 1
    commit w
    [0s] w: committed
    open r standby only f
    open other standby only d e
    begin w
    put w c 2
    put w d 2
    put w f 2
    commit w
    [0s] w: committed
    disconnect
    {update("0s", "e", "2")}
    release r f
    extend r c
    [0s] r: {link_down}
    extend r d
    [0s] r: extended
    vacuum
    [0s] primary: vacuum removed 1 version (2 bytes), kept 3 versions (6 bytes) for the standby
    connect
    {scan_of("r", ["d", "e", "f"])}
    extend r c
    [0s] r: {rows_removed}
    """))
}

test "with the link down, a reader extends to rows that the request keeps for another"
    with scenarios {
  with_tool(() => play("""
    feedback on
    begin w
    put w k0 0
    put w k1 0
    commit w
    [0s] w: committed
    open r0 standby only a b
    open r1 standby only a b
    open all standby
    begin w
    put w k0 1
    put w k1 1
    commit w
    [0s] w: committed
    disconnect
    extend r0 k l
    [0s] r0: extended
    close all
    vacuum
    [0s] primary: vacuum removed 0 versions (0 bytes), kept 2 versions (6 bytes) for the standby
    connect
    vacuum
    [0s] primary: vacuum removed 0 versions (0 bytes), kept 2 versions (6 bytes) for the standby
    scan r0
    [0s] r0: k0 = 0
    [0s] r0: k1 = 0
    [0s] r0: 2 rows
    close r0
    vacuum
    [0s] primary: vacuum removed 2 versions (6 bytes)
    extend r1 k l
    [0s] r1: {rows_removed}
    [0s] summary: peak lag 0s, 0 cancellations, peak extra space 2 versions (6 bytes)
    """))
}

test "an extension that the request held up goes through once that's gone" with scenarios {
  remedy = each("connect", "kill primary\n[0s] primary: killed, and restarted from its files")
  with_tool(() => play("""
    feedback on
    {update("0s", "c", "1")}
    open r standby only a b
    {update("0s", "c", "2")}
    disconnect
    feedback off
    extend r c
    [0s] r: {link_down}
    {remedy}
    extend r c
    [0s] r: extended
    get r c
    [0s] r: c = 1
    """))
}

test "when both refusals apply, the answer is the link's, and the other follows a connect"
    with scenarios {
  with_tool(() => play("""
    feedback on
    begin w
    put w k0 0
    put w k1 0
    commit w
    [0s] w: committed
    open r standby only a b
    open other standby only k0 k1
    begin w
    put w k0 1
    put w k1 1
    commit w
    [0s] w: committed
    disconnect
    extend r k l
    [0s] r: {link_down}
    extend r k0 k1
    [0s] r: extended
    vacuum
    [0s] primary: vacuum removed 1 version (3 bytes), kept 1 version (3 bytes) for the standby
    extend r k1 l
    [0s] r: {link_down}
    connect
    extend r k1 l
    [0s] r: {rows_removed}
    scan r
    [0s] r: k0 = 0
    [0s] r: 1 row
    [0s] summary: peak lag 0s, 0 cancellations, peak extra space 1 version (3 bytes)
    """))
}
