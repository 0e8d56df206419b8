// What outlasts a cut link, a killed store and the end of a run.
import server/scenarios
import /src/main { with_tool }
import ./dialogues { play, update }

test "a standby that's cut off answers from what it has, and then catches up" with scenarios {
  with_tool(() => play("""
    begin w
    put w a 1
    commit w
    [0s] w: committed
    disconnect
    begin w
    put w a 2
    commit w
    [0s] w: committed
    open stale standby
    connect
    open fresh standby
    get stale a
    [0s] stale: a = 1
    get fresh a
    [0s] fresh: a = 2
    """))
}

test "a killed standby refuses queries until the log lists what's open" with scenarios {
  with_tool(() => play("""
    begin slow
    put slow a 1
    {update("0s", "b", "2")}
    open report standby
    kill standby
    [0s] standby: killed, and restarted from its files
    [0s] report: lost when its store was killed
    wait 14s
    open report standby
    [14s] report: refused: the standby doesn't know yet which transactions are open
    scan report
    [14s] report: refused: the standby doesn't know yet which transactions are open
    wait 1s
    [15s] standby: knows which transactions are open, and accepts queries
    open report standby
    commit slow
    [15s] slow: committed
    scan report
    [15s] report: b = 2
    [15s] report: 1 row
    """))
}

test "a script can have the list logged at once" with scenarios {
  with_tool(() => play("""
    kill standby
    [0s] standby: killed, and restarted from its files
    announce
    [0s] standby: knows which transactions are open, and accepts queries
    """))
}

test "a killed primary loses its open transactions, and the standby's readers go on"
    with scenarios {
  with_tool(() => play("""
    {update("0s", "a", "1")}
    begin open
    put open a 2
    open report standby
    kill primary
    [0s] primary: killed, and restarted from its files
    [0s] open: lost when its store was killed
    commit open
    [0s] open: lost when its store was killed
    {update("0s", "a", "3")}
    get report a
    [0s] report: a = 1
    """))
}

test "the next run has the commits, and none of what was left open" with scenarios {
  with_tool(() => {
    play("""
      begin open
      put open a 1
      begin w
      put w b 2
      commit w
      [0s] w: committed
      """)
    play("""
      begin w
      put w a 3
      scan w
      [0s] w: a = 3
      [0s] w: b = 2
      [0s] w: 2 rows
      """)
  })
}

test "a run begins by sending the standby what it missed in the last one" with scenarios {
  with_tool(() => {
    play("disconnect\nbegin w\nput w a 1\ncommit w\n[0s] w: committed")
    play("open r standby\nget r a\n[0s] r: a = 1")
  })
}

test "the list comes at a multiple of 15s, whenever the standby was killed" with scenarios {
  with_tool(() => play("""
    begin slow
    put slow a 1
    {update("0s", "b", "2")}
    wait 1s
    kill standby
    [1s] standby: killed, and restarted from its files
    wait 13999ms
    open r standby
    [14.999s] r: refused: the standby doesn't know yet which transactions are open
    wait 1ms
    [15s] standby: knows which transactions are open, and accepts queries
    open r standby
    commit slow
    [15s] slow: committed
    scan r
    [15s] r: b = 2
    [15s] r: 1 row
    open s standby
    get s a
    [15s] s: a = 1
    [15s] summary: peak lag 0s, 0 cancellations, peak extra space 0 versions (0 bytes)
    """))
}
