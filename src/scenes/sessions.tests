// What writers and readers see.
import server/scenarios
import /src/main { with_tool }
import ./dialogues { play, scan_of }

test "a reader on the primary keeps its snapshot" with scenarios {
  with_tool(() => play("""
    begin w
    put w pears 4
    put w apples 10 kg
    open early primary
    wait 1500ms
    commit w
    [1.500s] w: committed
    get early pears
    [1.500s] early: no row for pears
    close early
    open late primary
    scan late
    [1.500s] late: apples = 10 kg
    [1.500s] late: pears = 4
    [1.500s] late: 2 rows
    """))
}

test "a writer that loses a conflict commits nothing" with scenarios {
  with_tool(() => play("""
    begin first
    begin second
    put second b 2
    put first a 1
    put second a 2
    [0s] second: aborted by a write conflict
    commit second
    [0s] second: aborted by a write conflict
    commit first
    [0s] first: committed
    begin second
    scan second
    [0s] second: a = 1
    [0s] second: 1 row
    """))
}

test "keys sort by their bytes, on both stores and in a writer's own scan" with scenarios {
  // A dictionary would put é before z and a before Z, and UTF-16 would put 😀 before ～.
  keys = ["Z", "a", "e\u{301}", "z", "é", "éa", "～", "😀"]
  puts = keys.reversed().map(key => "put w {key} 1").join("\n")
  with_tool(() => {
    play("begin w\n{puts}\n{scan_of("w", keys)}\ncommit w\n[0s] w: committed")
    play("""
      open p primary
      {scan_of("p", keys)}
      open s standby
      {scan_of("s", keys)}
      scan s éa 😀
      [0s] s: éa = 1
      [0s] s: ～ = 1
      [0s] s: 2 rows
      """)
  })
}

test "a writer that's aborted or that aborts leaves no rows, and holds no keys" with scenarios {
  with_tool(() => play("""
    begin a
    begin b
    begin c
    put a k 1
    put b j 2
    put b k 2
    [0s] b: aborted by a write conflict
    put c j 3
    scan c
    [0s] c: j = 3
    [0s] c: 1 row
    commit a
    [0s] a: committed
    put c k 3
    [0s] c: aborted by a write conflict
    commit b
    [0s] b: aborted by a write conflict
    abort c
    begin c
    delete c k
    put c m two  words
    scan c
    [0s] c: m = two  words
    [0s] c: 1 row
    abort c
    open r standby
    scan r
    [0s] r: k = 1
    [0s] r: 1 row
    [0s] summary: peak lag 0s, 0 cancellations, peak extra space 0 versions (0 bytes)
    """))
}
