// Which keys a reader has, as it names, releases and extends them.
import server/scenarios
import /src/main { with_tool }
import ./dialogues { play, update }

test "a reader reads only its own keys, however its ranges were given" with scenarios {
  store = each("primary", "standby")
  with_tool(() => play("""
    begin w
    put w a 1
    put w b 2
    put w c 3
    put w d 4
    put w e 5
    put w x 6
    commit w
    [0s] w: committed
    open r {store} only x y c e b c c d y
    get r b
    [0s] r: b = 2
    get r bb
    [0s] r: no row for bb
    get r e
    [0s] r: can't read outside its keys
    get r aa
    [0s] r: can't read outside its keys
    scan r b e
    [0s] r: b = 2
    [0s] r: c = 3
    [0s] r: d = 4
    [0s] r: 3 rows
    scan r b ee
    [0s] r: can't read outside its keys
    scan r d
    [0s] r: can't read outside its keys
    scan r x
    [0s] r: x = 6
    [0s] r: 1 row
    scan r f a
    [0s] r: 0 rows
    scan r
    [0s] r: b = 2
    [0s] r: c = 3
    [0s] r: d = 4
    [0s] r: x = 6
    [0s] r: 4 rows
    [0s] summary: peak lag 0s, 0 cancellations, peak extra space 0 versions (0 bytes)
    """))
}

test "a reader that has stopped gives its reason whatever the key, and ignores a release"
    with scenarios {
  with_tool(() => play("""
    begin w
    put w a 1
    put w z 2
    commit w
    [0s] w: committed
    open r standby only a b
    kill standby
    [0s] standby: killed, and restarted from its files
    [0s] r: lost when its store was killed
    release r a
    get r z
    [0s] r: lost when its store was killed
    open r standby only a b
    [0s] r: refused: the standby doesn't know yet which transactions are open
    get r z
    [0s] r: refused: the standby doesn't know yet which transactions are open
    announce
    [0s] standby: knows which transactions are open, and accepts queries
    open r standby
    get r z
    [0s] r: z = 2
    release r !
    release r a b
    scan r
    [0s] r: 0 rows
    [0s] summary: peak lag 0s, 0 cancellations, peak extra space 0 versions (0 bytes)
    """))
}

test "a reader takes on more keys, and reads them in the snapshot that it had" with scenarios {
  store = each("primary", "standby")
  with_tool(() => play("""
    begin w
    put w archive1 cust1
    put w cust1 Ann
    put w cust2 Bo
    commit w
    [0s] w: committed
    open r {store} only archive b
    begin w
    put w cust1 Anna
    delete w cust2
    put w cust3 Cy
    commit w
    [0s] w: committed
    get r archive1
    [0s] r: archive1 = cust1
    get r cust1
    [0s] r: can't read outside its keys
    wait 2s
    extend r cust d
    [2s] r: extended
    get r cust1
    [2s] r: cust1 = Ann
    get r cust3
    [2s] r: no row for cust3
    scan r
    [2s] r: archive1 = cust1
    [2s] r: cust1 = Ann
    [2s] r: cust2 = Bo
    [2s] r: 3 rows
    get r d
    [2s] r: can't read outside its keys
    [2s] summary: peak lag 0s, 0 cancellations, peak extra space 0 versions (0 bytes)
    """))
}

test "a cleanup of other keys doesn't stop an extension" with scenarios {
  with_tool(() => play("""
    begin w
    put w archive1 cust1
    put w cust1 Ann
    put w order1 new
    commit w
    [0s] w: committed
    open r standby only archive b
    open p primary only archive b
    {update("0s", "order1", "paid")}
    vacuum
    [0s] primary: vacuum removed 1 version (9 bytes)
    wait 5m
    extend r cust d
    [300s] r: extended
    extend p cust d
    [300s] p: extended
    get r cust1
    [300s] r: cust1 = Ann
    get p cust1
    [300s] p: cust1 = Ann
    get r order1
    [300s] r: can't read outside its keys
    [300s] summary: peak lag 0s, 0 cancellations, peak extra space 0 versions (0 bytes)
    """))
}

test "an extension may touch, overlap or bring back a reader's keys, and is its alone"
    with scenarios {
  with_tool(() => play("""
    begin w
    put w a 1
    put w c 2
    put w e 3
    put w z 4
    commit w
    [0s] w: committed
    open r standby only a b
    open other standby only a b
    open all primary
    extend r c d
    [0s] r: extended
    scan r a d
    [0s] r: can't read outside its keys
    extend r b c
    [0s] r: extended
    scan r a d
    [0s] r: a = 1
    [0s] r: c = 2
    [0s] r: 2 rows
    extend r a c
    [0s] r: extended
    release r c d
    get r c
    [0s] r: can't read outside its keys
    extend r bb
    [0s] r: extended
    scan r
    [0s] r: a = 1
    [0s] r: c = 2
    [0s] r: e = 3
    [0s] r: z = 4
    [0s] r: 4 rows
    get other c
    [0s] other: can't read outside its keys
    extend all a b
    [0s] all: extended
    get all z
    [0s] all: z = 4
    [0s] summary: peak lag 0s, 0 cancellations, peak extra space 0 versions (0 bytes)
    """))
}
