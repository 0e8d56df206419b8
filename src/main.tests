// These tests run the real main on a simulated machine.
import codec
import random
import server/scenarios { CommandResult, becomes_true, run_command, start_command }
import ./model { Model }
import ./scenes/dialogues { link_down, play, rows_removed, update }

// The scene starts with empty stores in db. Making them logs a note, which no later run repeats.
pub fn with_tool(scene: fn()) {
  scenarios.run(main, autostart: false, () => {
    expect run_command("db").exit_code == 0
    scene()
  })
}

test "a mistake stops the script, and names its line" with scenarios {
  (lines, message) = each(
    ("\nfetch r", "there's no command called fetch"),
    ("\nscan r", "r isn't open"),
    ("begin w\nopen w primary", "w is already open"),
    ("begin w\nclose w", "w is a writer, so commit or abort it"),
    ("open r primary\nput r a 1", "r is a reader, and can't write"),
    ("wait 1ms\nwait 9223372036854775807ms", "the clock can't go that far"),
  )
  with_tool(() => {
    expect run_command("db", input: "{lines}\nbegin later\ncommit later")
      == CommandResult { exit_code: 1, stderr: "standby: line 2: {message}\n" }
  })
}

test "a script that can't be read is reported" with scenarios {
  with_tool(() => {
    expect run_command("db x")
      == CommandResult { exit_code: 2, stderr: "standby: \"x\": no such file or folder\n" }
  })
}

test "a wrong command line is reported" with scenarios {
  with_tool(() => {
    result = run_command(each("", "db a b", "db --checkpoint-bytes -1"))
    expect result.exit_code == 2 and result.stdout == "" and result.stderr != ""
  })
}

test "the next run has the commits, and none of what was left open" with scenarios {
  with_tool(() => {
    play("""
      begin open
      put open a 1
      begin w
      put w b 2
      commit w
      [0s] w: committed
      """)
    play("""
      begin w
      put w a 3
      scan w
      [0s] w: a = 3
      [0s] w: b = 2
      [0s] w: 2 rows
      """)
  })
}

test "the commits before a mistake are kept and reported" with scenarios {
  with_tool(() => {
    result = run_command("db", input: "begin w\nput w a 1\ncommit w\noops\n")
    expect result.exit_code == 1 and result.stdout == "[0s] w: committed\n"
    play("open r primary\nget r a\n[0s] r: a = 1")
  })
}

test "a typed line is answered at once, and a second run is kept out meanwhile" with scenarios {
  with_tool(() => {
    process = start_command("db")
    process.type_text("begin w\nput w a 1\ncommit w\nbeg")
    expect becomes_true(1s, () => process.stdout() == "[0s] w: committed\n")
    expect run_command("db") == CommandResult {
      exit_code: 3,
      stderr: "standby: another process is using the journal: busy\n",
    }

    process.signal(:kill)
    scenarios.power_loss()
    play("open r primary\nget r a\n[0s] r: a = 1")
  })
}

test "a standby that's cut off answers from what it has, and then catches up" with scenarios {
  with_tool(() => play("""
    begin w
    put w a 1
    commit w
    [0s] w: committed
    disconnect
    begin w
    put w a 2
    commit w
    [0s] w: committed
    open stale standby
    connect
    open fresh standby
    get stale a
    [0s] stale: a = 1
    get fresh a
    [0s] fresh: a = 2
    """))
}

test "a run begins by sending the standby what it missed in the last one" with scenarios {
  with_tool(() => {
    play("disconnect\nbegin w\nput w a 1\ncommit w\n[0s] w: committed")
    play("open r standby\nget r a\n[0s] r: a = 1")
  })
}

test "a standby that has outlived its primary's files is refused" with scenarios {
  with_tool(() => {
    play("begin w\nput w a 1\ncommit w\n[0s] w: committed")
    for name in ["log.0", "log.1", "saved_to"] { scenarios.remove_file("db/primary/{name}") }
    result = run_command("db", input: "open r standby\nscan r")
    expect result.exit_code == 3 and result.stdout == ""
    expect result.stderr.contains("the standby is ahead of the primary")
  })
}

test "a standby with another primary's rows is refused, until its files are removed"
    with scenarios {
  (our_script, their_key) = each(
    (update("0s", "a", "ours"), "a"),

    // Our log still holds a cleanup for it to catch up on, of a key that it has never had.
    (
      """
        {update("0s", "b", "1")}
        disconnect
        begin w
        put w a ours
        delete w b
        commit w
        [0s] w: committed
        vacuum
        [0s] primary: vacuum removed 1 version (2 bytes)
        """,
      "c",
    ),
  )
  with_tool(() => {
    play(our_script)
    expect run_command("other").exit_code == 0
    their_script = "begin w\nput w {their_key} theirs\ncommit w"
    expect run_command("other", input: their_script).exit_code == 0
    for name in ["rows.0", "rows.1"] {
      theirs = scenarios.read_file_bytes("other/standby/{name}") else panic("the file is there")
      scenarios.write_file("db/standby/{name}", theirs)
    }

    expect run_command("db", input: "open r standby\nget r a") == CommandResult {
      exit_code: 3,
      stderr: "standby: the standby's rows aren't the primary's, so their files don't belong together\n",
    }

    for name in ["rows.0", "rows.1"] { scenarios.remove_file("db/standby/{name}") }
    expect run_command("db", input: "open r standby\nget r a").stdout
      .starts_with("[0s] r: a = ours\n")
  })
}

test "a killed standby refuses queries until the log lists what's open" with scenarios {
  with_tool(() => play("""
    begin slow
    put slow a 1
    {update("0s", "b", "2")}
    open report standby
    kill standby
    [0s] standby: killed, and restarted from its files
    [0s] report: lost when its store was killed
    wait 14s
    open report standby
    [14s] report: refused: the standby doesn't know yet which transactions are open
    scan report
    [14s] report: refused: the standby doesn't know yet which transactions are open
    wait 1s
    [15s] standby: knows which transactions are open, and accepts queries
    open report standby
    commit slow
    [15s] slow: committed
    scan report
    [15s] report: b = 2
    [15s] report: 1 row
    """))
}

test "a killed primary loses its open transactions, and the standby's readers go on"
    with scenarios {
  with_tool(() => play("""
    {update("0s", "a", "1")}
    begin open
    put open a 2
    open report standby
    kill primary
    [0s] primary: killed, and restarted from its files
    [0s] open: lost when its store was killed
    commit open
    [0s] open: lost when its store was killed
    {update("0s", "a", "3")}
    get report a
    [0s] report: a = 1
    """))
}

test "a script can have the list logged at once" with scenarios {
  with_tool(() => play("""
    kill standby
    [0s] standby: killed, and restarted from its files
    announce
    [0s] standby: knows which transactions are open, and accepts queries
    """))
}

test "a mistake in a reader's keys stops the script" with scenarios {
  (lines, message) = each(
    ("\nopen r standby only a b d d\nget r a", "d isn't before d, so that range has no keys"),
    ("begin w\nrelease w a b\ncommit w", "w is a writer, and has every key"),
    ("\nrelease r a", "r isn't open"),
    ("\nopen r standby only", "expected open READER primary|standby [only FROM TO ... FROM [TO]]"),
  )
  with_tool(() => {
    expect run_command("db", input: "begin w\nput w a 1\ncommit w\n{lines}") == CommandResult {
      exit_code: 1,
      stdout: "[0s] w: committed\n",
      stderr: "standby: line 5: {message}\n",
    }
  })
}

test "a mistake in an extension stops the script" with scenarios {
  (lines, printed, message) = each(
    (
      "open r standby only a b\nextend r c\nextend r b b\nstatus",
      "r: extended",
      "3: b isn't before b, so that range has no keys",
    ),
    (
      "begin w\nput w a 1\nget w a\nextend w a b\ncommit w",
      "w: a = 1",
      "4: w is a writer, and has every key",
    ),
    ("open r primary\nextend r a\nclose r\nextend r a", "r: extended", "4: r isn't open"),
  )
  with_tool(() => {
    expect run_command("db", input: lines) == CommandResult {
      exit_code: 1,
      stdout: "[0s] {printed}\n",
      stderr: "standby: line {message}\n",
    }
  })
}

// Runs three random scripts on the same stores, and returns all that they printed.
fn check_against_model(seed: u32, command: Str) -> Text {
  var rng = random.new(seed), model = Model.new(), printed = ""
  with_tool(
    () => for _ in 0..3 {
      model.play(edit rng, 300)
      expect run_command(command, input: model.script) == CommandResult { stdout: model.printed }
      printed.add(model.printed)
      model = model.next_run()
    }
  )
  printed
}

test "random scripts print just what the model does" (seed: u32) with scenarios {
  set_time_limit(120s)
  _ = check_against_model(seed, each("db", "db --checkpoint-bytes 1"))
}

test "the random scripts reach every kind of event" with scenarios {
  printed = check_against_model(1, "db")
  for event in "paused resumed canceled refused accepts lost conflict own outside".words() {
    expect printed.contains(event)
  }

  expect ["for the standby", "extended", rows_removed, link_down].all(
    event => printed.contains(event)
  )
}

test "checkpoints keep the files as small as the data" with scenarios {
  with_tool(() => {
    script = "begin w\nput w a {"x".repeat(1000)}\ncommit w\nvacuum\n"
    for _ in 0..50 {
      expect run_command("db --checkpoint-bytes 1", input: script).exit_code == 0
    }

    for file in ["primary/log.0", "primary/log.1", "standby/rows.0", "standby/rows.1"] {
      // A log file ends in zeros, which are room for its next records.
      expect scenarios.read_file_bytes("db/{file}") is some(saved)
        and saved.count(b => b != 0) < 10_000
    }
  })
}

// Leaves a row and its old version in the primary's checkpoint, and the standby with no files.
fn lose_standby() {
  script = "{update("0s", "a", "1")}\n{update("0s", "a", "2")}".replace("[0s]", "#")
  expect run_command("db --checkpoint-bytes 1", input: script).exit_code == 0
  for name in ["rows.0", "rows.1"] { scenarios.remove_file("db/standby/{name}") }
}

test "a standby that has lost its files is copied from the primary" with scenarios {
  with_tool(() => {
    lose_standby()
    expect run_command("db").stderr.contains("its rows are being copied from the primary")
    play("""
      vacuum
      [0s] primary: vacuum removed 1 version (2 bytes)
      open r standby
      get r a
      [0s] r: a = 2
      """)
  })
}

// Files from before a cleanup could go by key. Their script set a, b and c to 1, set a to
// 2 and vacuumed. With the link down, it then set a to 3, deleted b, vacuumed, and set c to 2.
const older_log = """
  0a323138343231333439362031200a0a3231373737373337303520313520c1abedab02fc01fedac155518297170b3c60
  0000c14ae20000c2b7e300a302949179a041314161413141624131416300c14ae20100c2b7e301a102949179a0413241
  6100c1ee288290bb87f16182b507d5f7000161416100c14ae20200c2b7e302a202949179a041334161e0416200c1ee28
  8290bb87f16282b507d5f7010282b507d5f70002624161416200c14ae20300c2b7e303a102949179a041324163000a0a
  353137313132323538203d3139310a
  """
const older_rows = """
  0a323138343231333439362031200a0a3230353331323838333320313520c263ec63c2b7e300a302949179a041314161
  4131416241314163c2b7e301a102949179a041324161c1ee288290bb87f16182b507d5f70001614161060a0a34323635
  333839373535203d39310a
  """

test "a folder with cleanups in the older form still opens, and they remove what they did"
    with scenarios {
  with_tool(() => {
    for (file, hex) in [("db/primary/log.0", older_log), ("db/standby/rows.0", older_rows)] {
      scenarios.write_file(file, codec.from_hex(hex.replace("\n", "")) else panic("it's hex"))
    }

    play("""
      open r standby
      scan r
      [0s] r: a = 3
      [0s] r: c = 2
      [0s] r: 2 rows
      vacuum
      [0s] primary: vacuum removed 1 version (2 bytes)
      """)
    play("vacuum\n[0s] primary: vacuum removed 0 versions (0 bytes)")
  })
}

// Each transaction sets both rows to its number. The script also pauses replay, cancels a reader,
// leaves the standby behind, and saves at each kill, so a fault can meet any of those.
const numbered_commits = """
  begin w
  put w a 1
  put w b 1
  commit w
  open report standby
  begin w
  put w a 2
  put w b 2
  commit w
  vacuum
  kill primary
  wait 1m
  disconnect
  begin w
  put w a 3
  put w b 3
  commit w
  kill standby
  begin w
  put w a 4
  """

// Returns the number of the transaction whose rows both stores hold, or 0 if they have none.
fn agreed_number() -> Int {
  result = run_command("db", input: "open r primary\nscan r\nclose r\nopen r standby\nscan r")
  expect result.exit_code == 0
  for number in 0..=3 {
    rows = "[0s] r: a = {number}\n[0s] r: b = {number}\n[0s] r: 2 rows\n"
    expected = if number == 0 { "[0s] r: 0 rows\n" } else { rows }
    if result.stdout.starts_with("{expected}{expected}[0s] summary") { return number }
  }

  panic("the stores differ, or hold part of a transaction: {result.stdout}")
}

test "whatever fails, both stores keep each reported commit, and no part of one" with scenarios {
  set_time_limit(120s)
  command = each("db", "db --checkpoint-bytes 1")
  scenarios.run(main, autostart: false, () => {
    result = simulate(() => run_command(command, input: numbered_commits))
    if result.exit_code == 0 { expect result.stdout.count("committed") == 3 }

    number = agreed_number()
    expect number >= result.stdout.count("committed")
    scenarios.power_loss()
    expect agreed_number() == number
  })
}

test "whatever fails, a copy to the standby is finished by the next run" with scenarios {
  set_time_limit(120s)
  with_tool(() => {
    lose_standby()
    _ = simulate(() => run_command("db"))
    expect run_command("db", input: "open r standby\nscan r").stdout
      .starts_with("[0s] r: a = 2\n[0s] r: 1 row\n")
  })
}

test "two runs at once act as if one came after the other" with scenarios {
  set_time_limit(120s)
  with_tool(() => {
    scenarios.write_file("first", "begin w\nget w a\nput w a 1\ncommit w")
    scenarios.write_file("second", "begin w\nget w a\nput w a 2\ncommit w")
    scenarios.write_file("show", "open r standby\nscan r")
    scenarios.check_concurrent("db first", "db second", reads: ["db show"], busy: ["busy"])
  })
}

test "a damaged file is reported, and not read as other rows" with scenarios {
  file = each("db/primary/log.0", "db/standby/rows.0")
  with_tool(() => {
    play(update("0s", "a", "original"))
    play(update("0s", "b", "2"))
    var saved = scenarios.read_file_bytes(file) else panic("the file is there")
    saved[saved.find_bytes("original") else panic("the value is in it")] = 'O'
    scenarios.write_file(file, saved)
    result = run_command("db", input: "open r standby\nscan r")
    expect result.exit_code == 3 and result.stdout == "" and result.stderr.contains("damaged")
  })
}

// Such a file still reads as a valid one, so only the store can tell that it's wrong.
test "a kill reports a file that has lost its last record during the run" with scenarios {
  (store, file) = each(("primary", "db/primary/log.0"), ("standby", "db/standby/rows.0"))
  with_tool(() => {
    process = start_command("db")
    process.type_text("begin w\nput w a 1\nget w a\n")
    expect becomes_true(1s, () => process.stdout() == "[0s] w: a = 1\n")
    earlier = scenarios.read_file_bytes(file) else panic("the file is there")
    process.type_text("commit w\n")
    printed = "[0s] w: a = 1\n[0s] w: committed\n"
    expect becomes_true(1s, () => process.stdout() == printed)
    scenarios.write_file(file, earlier)

    process.type_text("kill {store}\nannounce\nopen r {store}\nget r a\n")
    expect process.wait_for_exit(1s) == 3 and process.stdout() == printed
    expect process.stderr().contains("the {store}'s files are damaged")
  })
}

test "a log that's cut short is reported, even if the standby never had what's missing"
    with scenarios {
  with_tool(() => {
    process = start_command("db")
    process.type_text("disconnect\nbegin w\nput w a 1\ncommit w\n")
    expect becomes_true(1s, () => process.stdout().count("committed") == 1)
    process.type_text("begin w\nput w a second\ncommit w\n")
    expect becomes_true(1s, () => process.stdout().count("committed") == 2)
    process.signal(:kill)

    saved = scenarios.read_file_bytes("db/primary/log.0") else panic("the file is there")
    cut = saved.find_bytes("second") else panic("the value is in it")
    scenarios.write_file("db/primary/log.0", saved[..cut])
    result = run_command("db", input: "open r primary\nget r a")
    expect result.stdout == "" and result.exit_code == 3
    expect result.stderr.contains("the primary's files are damaged: its log has lost records")

    // It stays refused until its owner accepts the loss.
    expect run_command("db").exit_code == 3
    scenarios.remove_file("db/primary/saved_to")
    play("open r primary\nget r a\n[0s] r: a = 1")
  })
}

type Damage = cut | zero_the_end | flip_a_bit | remove

fn Damage.do_to(self, file: Str, place: u16) {
  var saved = scenarios.read_file_bytes(file) else panic("the file is there")
  written = saved.find_last_where(byte => byte != 0) else panic("the file isn't empty")
  at = Int(place) % (written + 1)
  match self {
    :cut => saved.truncate(at)
    :zero_the_end => for edit byte in saved[at..] { byte = 0 }
    :flip_a_bit => saved[at] ^= 1
    :remove => return scenarios.remove_file(file)
  }

  scenarios.write_file(file, saved)
}

test "after any damage, a run has every reported commit or refuses to start" (
  damage: Damage,
  places: [u16; 2],
  has_checkpoints: Bool,
) with scenarios {
  set_time_limit(120s)
  hold_up = each("", "disconnect", "open r standby\nbegin w\ndelete w a\ncommit w\nvacuum")
  files = each(
    "primary/log.0",
    "primary/log.1",
    "primary/saved_to",
    "standby/rows.0",
    "primary/log.0 standby/rows.0",
  )
  with_tool(() => {
    play(update("0s", "a", "0"))
    process = start_command(if has_checkpoints { "db --checkpoint-bytes 1" } else { "db" })
    process.type_text("{hold_up}\n")
    for number in 1..=4 {
      process.type_text("begin w{number}\nput w{number} a {number}\ncommit w{number}\n")
      expect becomes_true(1s, () => process.stdout().contains("w{number}: committed"))
    }

    process.signal(:kill)
    for index, file in files.words() { damage.do_to("db/{file}", places[index]) }
    result = run_command("db", input: "open p primary\nget p a\nopen s standby\nget s a")
    if result.exit_code == 0 {
      expect result.stdout.starts_with("[0s] p: a = 4\n[0s] s: a = 4\n")
    } else {
      expect result.exit_code == 3 and result.stdout == ""
    }
  })
}
