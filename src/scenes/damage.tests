// Files that have been changed, lost or swapped are reported, and never read as other rows.
import server/scenarios { CommandResult, becomes_true, run_command, start_command }
import /src/main { with_tool }
import ./dialogues { play, update }

test "a standby that has outlived its primary's files is refused" with scenarios {
  with_tool(() => {
    play("begin w\nput w a 1\ncommit w\n[0s] w: committed")
    for name in ["log.0", "log.1", "saved_to"] { scenarios.remove_file("db/primary/{name}") }
    result = run_command("db", input: "open r standby\nscan r")
    expect result.exit_code == 3 and result.stdout == ""
    expect result.stderr.contains("the standby is ahead of the primary")
  })
}

test "a standby with another primary's rows is refused, until its files are removed"
    with scenarios {
  (our_script, their_key) = each(
    (update("0s", "a", "ours"), "a"),

    // Our log still holds a cleanup for it to catch up on, of a key that it has never had.
    (
      """
        {update("0s", "b", "1")}
        disconnect
        begin w
        put w a ours
        delete w b
        commit w
        [0s] w: committed
        vacuum
        [0s] primary: vacuum removed 1 version (2 bytes)
        """,
      "c",
    ),
  )
  with_tool(() => {
    play(our_script)
    expect run_command("other").exit_code == 0
    their_script = "begin w\nput w {their_key} theirs\ncommit w"
    expect run_command("other", input: their_script).exit_code == 0
    for name in ["rows.0", "rows.1"] {
      theirs = scenarios.read_file_bytes("other/standby/{name}") else panic("the file is there")
      scenarios.write_file("db/standby/{name}", theirs)
    }

    expect run_command("db", input: "open r standby\nget r a") == CommandResult {
      exit_code: 3,
      stderr: "standby: the standby's rows aren't the primary's, so their files don't belong together\n",
    }

    for name in ["rows.0", "rows.1"] { scenarios.remove_file("db/standby/{name}") }
    expect run_command("db", input: "open r standby\nget r a").stdout
      .starts_with("[0s] r: a = ours\n")
  })
}

test "a damaged file is reported, and not read as other rows" with scenarios {
  file = each("db/primary/log.0", "db/standby/rows.0")
  with_tool(() => {
    play(update("0s", "a", "original"))
    play(update("0s", "b", "2"))
    var saved = scenarios.read_file_bytes(file) else panic("the file is there")
    saved[saved.find_bytes("original") else panic("the value is in it")] = 'O'
    scenarios.write_file(file, saved)
    result = run_command("db", input: "open r standby\nscan r")
    expect result.exit_code == 3 and result.stdout == "" and result.stderr.contains("damaged")
  })
}

// Such a file still reads as a valid one, so only the store can tell that it's wrong.
test "a kill reports a file that has lost its last record during the run" with scenarios {
  (store, file) = each(("primary", "db/primary/log.0"), ("standby", "db/standby/rows.0"))
  with_tool(() => {
    process = start_command("db")
    process.type_text("begin w\nput w a 1\nget w a\n")
    expect becomes_true(1s, () => process.stdout() == "[0s] w: a = 1\n")
    earlier = scenarios.read_file_bytes(file) else panic("the file is there")
    process.type_text("commit w\n")
    printed = "[0s] w: a = 1\n[0s] w: committed\n"
    expect becomes_true(1s, () => process.stdout() == printed)
    scenarios.write_file(file, earlier)

    process.type_text("kill {store}\nannounce\nopen r {store}\nget r a\n")
    expect process.wait_for_exit(1s) == 3 and process.stdout() == printed
    expect process.stderr().contains("the {store}'s files are damaged")
  })
}

test "a log that's cut short is reported, even if the standby never had what's missing"
    with scenarios {
  with_tool(() => {
    process = start_command("db")
    process.type_text("disconnect\nbegin w\nput w a 1\ncommit w\n")
    expect becomes_true(1s, () => process.stdout().count("committed") == 1)
    process.type_text("begin w\nput w a second\ncommit w\n")
    expect becomes_true(1s, () => process.stdout().count("committed") == 2)
    process.signal(:kill)

    saved = scenarios.read_file_bytes("db/primary/log.0") else panic("the file is there")
    cut = saved.find_bytes("second") else panic("the value is in it")
    scenarios.write_file("db/primary/log.0", saved[..cut])
    result = run_command("db", input: "open r primary\nget r a")
    expect result.stdout == "" and result.exit_code == 3
    expect result.stderr.contains("the primary's files are damaged: its log has lost records")

    // It stays refused until its owner accepts the loss.
    expect run_command("db").exit_code == 3
    scenarios.remove_file("db/primary/saved_to")
    play("open r primary\nget r a\n[0s] r: a = 1")
  })
}

type Damage = cut | zero_the_end | flip_a_bit | remove

fn Damage.do_to(self, file: Str, place: u16) {
  var saved = scenarios.read_file_bytes(file) else panic("the file is there")
  written = saved.find_last_where(byte => byte != 0) else panic("the file isn't empty")
  at = Int(place) % (written + 1)
  match self {
    :cut => saved.truncate(at)
    :zero_the_end => for edit byte in saved[at..] { byte = 0 }
    :flip_a_bit => saved[at] ^= 1
    :remove => return scenarios.remove_file(file)
  }

  scenarios.write_file(file, saved)
}

test "after any damage, a run has every reported commit or refuses to start" (
  damage: Damage,
  places: [u16; 2],
  has_checkpoints: Bool,
) with scenarios {
  set_time_limit(120s)
  hold_up = each("", "disconnect", "open r standby\nbegin w\ndelete w a\ncommit w\nvacuum")
  files = each(
    "primary/log.0",
    "primary/log.1",
    "primary/saved_to",
    "standby/rows.0",
    "primary/log.0 standby/rows.0",
  )
  with_tool(() => {
    play(update("0s", "a", "0"))
    process = start_command(if has_checkpoints { "db --checkpoint-bytes 1" } else { "db" })
    process.type_text("{hold_up}\n")
    for number in 1..=4 {
      process.type_text("begin w{number}\nput w{number} a {number}\ncommit w{number}\n")
      expect becomes_true(1s, () => process.stdout().contains("w{number}: committed"))
    }

    process.signal(:kill)
    for index, file in files.words() { damage.do_to("db/{file}", places[index]) }
    result = run_command("db", input: "open p primary\nget p a\nopen s standby\nget s a")
    if result.exit_code == 0 {
      expect result.stdout.starts_with("[0s] p: a = 4\n[0s] s: a = 4\n")
    } else {
      expect result.exit_code == 3 and result.stdout == ""
    }
  })
}
