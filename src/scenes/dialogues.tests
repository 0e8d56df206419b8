// A dialogue is a script, with what each line should print written below it.
import server/scenarios { run_command }

pub const rows_removed = "can't extend: a vacuum has removed rows of its snapshot in that range"

pub const link_down =
  "can't extend: the link is down, and the primary wasn't asked to keep those rows"

// Runs the lines of a dialogue that don't begin with a time, and expects it to print those that do.
// A dialogue may leave out the summary that ends every run.
pub fn play(dialogue: Str) {
  lines = dialogue.lines()
  commands = lines.filter(line => not line.starts_with("[")).join("\n")
  result = run_command("db", input: commands)
  expect result.exit_code == 0 and result.stderr == ""

  var printed = result.stdout.lines()
  if not dialogue.contains("] summary: ") {
    expect printed.pop() is some(last) and last.contains("] summary: ")
  }

  expect printed == lines.filter(line => line.starts_with("["))
}

// The lines of a dialogue that commit one write at the given time.
pub fn update(time: Str, key: Str, value: Str) -> Text {
  "begin w\nput w {key} {value}\ncommit w\n[{time}] w: committed"
}

// The lines of a dialogue in which a scan finds these keys, each with the value 1.
pub fn scan_of(name: Str, keys: [Str]) -> Text {
  rows = keys.map(key => "[0s] {name}: {key} = 1").join("\n")
  "scan {name}\n{rows}\n[0s] {name}: {keys.size} rows"
}
