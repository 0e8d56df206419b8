// These tests and those in scenes/ run the real main on a simulated machine. Here are the ones for
// the command line, how a script is read, and its mistakes.
import server/scenarios { CommandResult, becomes_true, run_command, start_command }
import ./scenes/dialogues { commands_in, play, printed_in, update }

pub fn with_new_machine(scene: fn()) { scenarios.run(main, autostart: false, scene) }

// The scene starts with empty stores in db. Making them logs a note, which no later run repeats.
pub fn with_tool(scene: fn()) {
  with_new_machine(() => {
    expect run_command("db").exit_code == 0
    scene()
  })
}

test "a script that can't be read is reported" with scenarios {
  with_tool(() => {
    expect run_command("db x")
      == CommandResult { exit_code: 2, stderr: "standby: \"x\": no such file or folder\n" }
  })
}

test "a wrong command line is reported" with scenarios {
  with_tool(() => {
    result = run_command(each("", "db a b", "db --checkpoint-bytes -1"))
    expect result.exit_code == 2 and result.stdout == "" and result.stderr != ""
  })
}

test "a typed line is answered at once, and a second run is kept out meanwhile" with scenarios {
  with_tool(() => {
    process = start_command("db")
    process.type_text("begin w\nput w a 1\ncommit w\nbeg")
    expect becomes_true(1s, () => process.stdout() == "[0s] w: committed\n")
    expect run_command("db") == CommandResult {
      exit_code: 3,
      stderr: "standby: another process is using the journal: busy\n",
    }

    process.signal(:kill)
    scenarios.power_loss()
    play("open r primary\nget r a\n[0s] r: a = 1")
  })
}

test "a mistake stops the script, and names its line" with scenarios {
  opening = each("", update("0s", "z", "1"))
  (earlier, mistake, message) = each(
    ("", "fetch r", "there's no command called fetch"),
    ("", "scan r", "r isn't open"),
    ("begin w", "open w primary", "w is already open"),
    ("begin w", "close w", "w is a writer, so commit or abort it"),
    ("open r primary", "put r a 1", "r is a reader, and can't write"),
    ("wait 1ms", "wait 9223372036854775807ms", "the clock can't go that far"),
    ("", "open r standby only a b d d", "d isn't before d, so that range has no keys"),
    (
      "",
      "open r standby only",
      "expected open READER primary|standby [only FROM TO ... FROM [TO]]",
    ),
    ("", "release r a", "r isn't open"),
    ("begin w", "release w a b", "w is a writer, and has every key"),
    (
      "open r standby only a b\nextend r c\n[0s] r: extended",
      "extend r b b",
      "b isn't before b, so that range has no keys",
    ),
    (
      "begin w\nput w a 1\nget w a\n[0s] w: a = 1",
      "extend w a b",
      "w is a writer, and has every key",
    ),
    ("open r primary\nextend r a\n[0s] r: extended\nclose r", "extend r a", "r isn't open"),
  )
  dialogue = "{opening}\n{earlier}\n{mistake}"
  lines = commands_in(dialogue)
  ending = each("", "\nbegin later\ncommit later")
  with_tool(() => {
    expect run_command("db", input: lines.join("\n") + ending) == CommandResult {
      exit_code: 1,
      stdout: printed_in(dialogue).map(line => "{line}\n").join(""),
      stderr: "standby: line {lines.size}: {message}\n",
    }
  })
}

test "the commits before a mistake are kept and reported" with scenarios {
  with_tool(() => {
    result = run_command("db", input: "begin w\nput w a 1\ncommit w\noops\n")
    expect result.exit_code == 1 and result.stdout == "[0s] w: committed\n"
    play("open r primary\nget r a\n[0s] r: a = 1")
  })
}

test "a script in a file stops at its mistake, and leaves the next run just its commits"
    with scenarios {
  with_tool(() => {
    scenarios.write_file(
      "day.txt",
      """
        # A script in a file, which stops at its mistake.
        delay 0s
        feedback on
        begin w
        put w a 1
        commit w
        disconnect
        wait 2m
        begin w
        put w a 22 # not a comment
        commit w
        begin left
        put left b 1
        fetch left b
        commit left
        """,
    )
    expect run_command("db day.txt --checkpoint-bytes 1") == CommandResult {
      exit_code: 1,
      stdout: "[0s] w: committed\n[120s] w: committed\n",
      stderr: "standby: line 14: there's no command called fetch\n",
    }

    play("""
      open r standby
      scan r # everything
      [0s] r: a = 22 # not a comment
      [0s] r: 1 row
      {update("0s", "a", "3")}
      vacuum
      [0s] primary: vacuum removed 2 versions (21 bytes)
      [0s] standby: replay paused for r, until 30s at most
      [0s] summary: peak lag 0s, 0 cancellations, peak extra space 0 versions (0 bytes)
      """)
  })
}
