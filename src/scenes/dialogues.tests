// A dialogue is a script, with what each line should print written below it.
import server/scenarios { run_command }

pub const rows_removed = "can't extend: a vacuum has removed rows of its snapshot in that range"

pub const link_down =
  "can't extend: the link is down, and the primary wasn't asked to keep those rows"

// The lines that are printed begin with a time, and the others are the script.
pub fn printed_in(dialogue: Str) -> List<Str> {
  dialogue.lines().filter(line => line.starts_with("["))
}

pub fn commands_in(dialogue: Str) -> List<Str> {
  dialogue.lines().filter(line => not line.starts_with("["))
}

// Runs the dialogue's script, and expects it to print the rest. A dialogue may leave out the
// summary that ends every run.
pub fn play(dialogue: Str) {
  result = run_command("db", input: commands_in(dialogue).join("\n"))
  expect result.exit_code == 0 and result.stderr == ""

  var printed = result.stdout.lines()
  if not dialogue.contains("] summary: ") {
    expect printed.pop() is some(last) and last.contains("] summary: ")
  }

  expect printed == printed_in(dialogue)
}

// The lines of a dialogue that commit one write at the given time.
pub fn update(time: Str, key: Str, value: Str) -> Text {
  "begin w\nput w {key} {value}\ncommit w\n[{time}] w: committed"
}

// The lines of a dialogue in which a scan finds these keys, each with the value 1.
pub fn scan_of(name: Str, keys: [Str]) -> Text {
  rows = keys.map(key => "[0s] {name}: {key} = 1").join("\n")
  "scan {name}\n{rows}\n[0s] {name}: {keys.size} rows"
}
