// These tests and those in scenes/ run the real main on a simulated machine. Here are the ones for
// the command line, how a script is read, and its mistakes.
import server/scenarios { CommandResult, becomes_true, run_command, start_command }
import ./scenes/dialogues { play }

pub fn with_new_machine(scene: fn()) { scenarios.run(main, autostart: false, scene) }

// The scene starts with empty stores in db. Making them logs a note, which no later run repeats.
pub fn with_tool(scene: fn()) {
  with_new_machine(() => {
    expect run_command("db").exit_code == 0
    scene()
  })
}

test "a mistake stops the script, and names its line" with scenarios {
  (lines, message) = each(
    ("\nfetch r", "there's no command called fetch"),
    ("\nscan r", "r isn't open"),
    ("begin w\nopen w primary", "w is already open"),
    ("begin w\nclose w", "w is a writer, so commit or abort it"),
    ("open r primary\nput r a 1", "r is a reader, and can't write"),
    ("wait 1ms\nwait 9223372036854775807ms", "the clock can't go that far"),
  )
  with_tool(() => {
    expect run_command("db", input: "{lines}\nbegin later\ncommit later")
      == CommandResult { exit_code: 1, stderr: "standby: line 2: {message}\n" }
  })
}

test "a script that can't be read is reported" with scenarios {
  with_tool(() => {
    expect run_command("db x")
      == CommandResult { exit_code: 2, stderr: "standby: \"x\": no such file or folder\n" }
  })
}

test "a wrong command line is reported" with scenarios {
  with_tool(() => {
    result = run_command(each("", "db a b", "db --checkpoint-bytes -1"))
    expect result.exit_code == 2 and result.stdout == "" and result.stderr != ""
  })
}

test "the commits before a mistake are kept and reported" with scenarios {
  with_tool(() => {
    result = run_command("db", input: "begin w\nput w a 1\ncommit w\noops\n")
    expect result.exit_code == 1 and result.stdout == "[0s] w: committed\n"
    play("open r primary\nget r a\n[0s] r: a = 1")
  })
}

test "a typed line is answered at once, and a second run is kept out meanwhile" with scenarios {
  with_tool(() => {
    process = start_command("db")
    process.type_text("begin w\nput w a 1\ncommit w\nbeg")
    expect becomes_true(1s, () => process.stdout() == "[0s] w: committed\n")
    expect run_command("db") == CommandResult {
      exit_code: 3,
      stderr: "standby: another process is using the journal: busy\n",
    }

    process.signal(:kill)
    scenarios.power_loss()
    play("open r primary\nget r a\n[0s] r: a = 1")
  })
}

test "a mistake in a reader's keys stops the script" with scenarios {
  (lines, message) = each(
    ("\nopen r standby only a b d d\nget r a", "d isn't before d, so that range has no keys"),
    ("begin w\nrelease w a b\ncommit w", "w is a writer, and has every key"),
    ("\nrelease r a", "r isn't open"),
    ("\nopen r standby only", "expected open READER primary|standby [only FROM TO ... FROM [TO]]"),
  )
  with_tool(() => {
    expect run_command("db", input: "begin w\nput w a 1\ncommit w\n{lines}") == CommandResult {
      exit_code: 1,
      stdout: "[0s] w: committed\n",
      stderr: "standby: line 5: {message}\n",
    }
  })
}

test "a mistake in an extension stops the script" with scenarios {
  (lines, printed, message) = each(
    (
      "open r standby only a b\nextend r c\nextend r b b\nstatus",
      "r: extended",
      "3: b isn't before b, so that range has no keys",
    ),
    (
      "begin w\nput w a 1\nget w a\nextend w a b\ncommit w",
      "w: a = 1",
      "4: w is a writer, and has every key",
    ),
    ("open r primary\nextend r a\nclose r\nextend r a", "r: extended", "4: r isn't open"),
  )
  with_tool(() => {
    expect run_command("db", input: lines) == CommandResult {
      exit_code: 1,
      stdout: "[0s] {printed}\n",
      stderr: "standby: line {message}\n",
    }
  })
}
