// What the files hold, even after a crash, a power cut or a failing disk.
import codec
import server/scenarios { run_command }
import /src/main { with_new_machine, with_tool }
import ./dialogues { play, update }

test "checkpoints keep the files as small as the data" with scenarios {
  with_tool(() => {
    script = "begin w\nput w a {"x".repeat(1000)}\ncommit w\nvacuum\n"
    for _ in 0..50 {
      expect run_command("db --checkpoint-bytes 1", input: script).exit_code == 0
    }

    for file in ["primary/log.0", "primary/log.1", "standby/rows.0", "standby/rows.1"] {
      // A log file ends in zeros, which are room for its next records.
      expect scenarios.read_file_bytes("db/{file}") is some(saved)
        and saved.count(b => b != 0) < 10_000
    }
  })
}

// Files from before a cleanup could go by key. Their script set a, b and c to 1, set a to
// 2 and vacuumed. With the link down, it then set a to 3, deleted b, vacuumed, and set c to 2.
const older_log = """
  0a323138343231333439362031200a0a3231373737373337303520313520c1abedab02fc01fedac155518297170b3c60
  0000c14ae20000c2b7e300a302949179a041314161413141624131416300c14ae20100c2b7e301a102949179a0413241
  6100c1ee288290bb87f16182b507d5f7000161416100c14ae20200c2b7e302a202949179a041334161e0416200c1ee28
  8290bb87f16282b507d5f7010282b507d5f70002624161416200c14ae20300c2b7e303a102949179a041324163000a0a
  353137313132323538203d3139310a
  """
const older_rows = """
  0a323138343231333439362031200a0a3230353331323838333320313520c263ec63c2b7e300a302949179a041314161
  4131416241314163c2b7e301a102949179a041324161c1ee288290bb87f16182b507d5f70001614161060a0a34323635
  333839373535203d39310a
  """

test "a folder with cleanups in the older form still opens, and they remove what they did"
    with scenarios {
  with_tool(() => {
    for (file, hex) in [("db/primary/log.0", older_log), ("db/standby/rows.0", older_rows)] {
      scenarios.write_file(file, codec.from_hex(hex.replace("\n", "")) else panic("it's hex"))
    }

    play("""
      open r standby
      scan r
      [0s] r: a = 3
      [0s] r: c = 2
      [0s] r: 2 rows
      vacuum
      [0s] primary: vacuum removed 1 version (2 bytes)
      """)
    play("vacuum\n[0s] primary: vacuum removed 0 versions (0 bytes)")
  })
}

// Leaves a row and its old version in the primary's checkpoint, and the standby with no files.
fn lose_standby() {
  script = "{update("0s", "a", "1")}\n{update("0s", "a", "2")}".replace("[0s]", "#")
  expect run_command("db --checkpoint-bytes 1", input: script).exit_code == 0
  for name in ["rows.0", "rows.1"] { scenarios.remove_file("db/standby/{name}") }
}

test "a standby that has lost its files is copied from the primary" with scenarios {
  with_tool(() => {
    lose_standby()
    expect run_command("db").stderr.contains("its rows are being copied from the primary")
    play("""
      vacuum
      [0s] primary: vacuum removed 1 version (2 bytes)
      open r standby
      get r a
      [0s] r: a = 2
      """)
  })
}

test "whatever fails, a copy to the standby is finished by the next run" with scenarios {
  set_time_limit(120s)
  with_tool(() => {
    lose_standby()
    _ = simulate(() => run_command("db"))
    expect run_command("db", input: "open r standby\nscan r").stdout
      .starts_with("[0s] r: a = 2\n[0s] r: 1 row\n")
  })
}

// Each transaction sets both rows to its number. The script also pauses replay, cancels a reader,
// leaves the standby behind, and saves at each kill, so a fault can meet any of those.
const numbered_commits = """
  begin w
  put w a 1
  put w b 1
  commit w
  open report standby
  begin w
  put w a 2
  put w b 2
  commit w
  vacuum
  kill primary
  wait 1m
  disconnect
  begin w
  put w a 3
  put w b 3
  commit w
  kill standby
  begin w
  put w a 4
  """

// Returns the number of the transaction whose rows both stores hold, or 0 if they have none.
fn agreed_number() -> Int {
  result = run_command("db", input: "open r primary\nscan r\nclose r\nopen r standby\nscan r")
  expect result.exit_code == 0
  for number in 0..=3 {
    rows = "[0s] r: a = {number}\n[0s] r: b = {number}\n[0s] r: 2 rows\n"
    expected = if number == 0 { "[0s] r: 0 rows\n" } else { rows }
    if result.stdout.starts_with("{expected}{expected}[0s] summary") { return number }
  }

  panic("the stores differ, or hold part of a transaction: {result.stdout}")
}

test "whatever fails, both stores keep each reported commit, and no part of one" with scenarios {
  set_time_limit(120s)
  command = each("db", "db --checkpoint-bytes 1")
  with_new_machine(() => {
    result = simulate(() => run_command(command, input: numbered_commits))
    if result.exit_code == 0 { expect result.stdout.count("committed") == 3 }

    number = agreed_number()
    expect number >= result.stdout.count("committed")
    scenarios.power_loss()
    expect agreed_number() == number
  })
}

test "two runs at once act as if one came after the other" with scenarios {
  set_time_limit(120s)
  with_tool(() => {
    scenarios.write_file("first", "begin w\nget w a\nput w a 1\ncommit w")
    scenarios.write_file("second", "begin w\nget w a\nput w a 2\ncommit w")
    scenarios.write_file("show", "open r standby\nscan r")
    scenarios.check_concurrent("db first", "db second", reads: ["db show"], busy: ["busy"])
  })
}
