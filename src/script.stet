// The language of scripts: one command on each line.
import ./clock { Millis }
import ./key_sets { KeyRange }
import ./rows { Write }
import ./standby { Allowance }

pub type Store = primary | standby

// Each Text is the name of a writer or a reader, apart from `key`.
pub type Command =
  | begin(Text)
  | write(Text, Write)
  | commit(Text)
  | abort(Text)
  | open(Text, Store, only: List<KeyRange>?)
  | get(Text, key: Text)
  | scan(Text, KeyRange)
  | scan_all(Text)
  | release(Text, KeyRange)
  | extend(Text, KeyRange)
  | close(Text)
  | vacuum
  | wait(Millis)
  | delay(Allowance)
  | feedback(is_on: Bool)
  | disconnect
  | connect
  | announce
  | status

// A kill is the one line that needs the files, since the store restarts from them.
pub type Line = command(Command) | kill(Store)

// A line that can't be run, whether for its spelling or for where it stands in the script.
pub data Mistake { message: Text }

table Verb   | usage: Str {
  begin      | "begin WRITER"
  put        | "put WRITER KEY VALUE"
  delete     | "delete WRITER KEY"
  commit     | "commit WRITER"
  abort      | "abort WRITER"
  open       | "open READER primary|standby [only FROM TO ... FROM [TO]]"
  get        | "get NAME KEY"
  scan       | "scan NAME [FROM [TO]]"
  release    | "release READER FROM [TO]"
  extend     | "extend READER FROM [TO]"
  close      | "close READER"
  vacuum     | "vacuum"
  wait       | "wait TIME, such as 500ms, 30s, 5m or 2h"
  delay      | "delay TIME|forever"
  feedback   | "feedback on|off"
  disconnect | "disconnect"
  connect    | "connect"
  announce   | "announce"
  status     | "status"
  kill       | "kill primary|standby"
}

// Returns none for a blank line or a comment.
pub fn parse(line: [u8]) -> Line? {
  text = line.utf8() else fail Mistake { message: "the line isn't UTF-8" }
  words = text.words().list()
  first = try words.first()
  if first.starts_with("#") { return none }

  verb = Verb.from_name(first) else fail Mistake { message: "there's no command called {first}" }
  parsed = match (verb, words[1..]) {
    (:kill, [name]) => Store.from_name(name).map(store => Line.kill(store))
    (_, operands) => parse_operands(verb, operands, text).map(command => Line.command(command))
  }

  if parsed is none { fail Mistake { message: "expected {verb.usage}" } }
  parsed
}

fn parse_operands(verb: Verb, operands: [Str], line: Str) -> Command? {
  match (verb, operands) {
    (:begin, [name]) => :begin(name)
    (:put, [name, key, _, ..]) => :write(name, Write { key, value: after_words(line, 3) })
    (:delete, [name, key]) => :write(name, Write { key, value: none })
    (:commit, [name]) => :commit(name)
    (:abort, [name]) => :abort(name)
    (:open, [name, store]) => :open(name, try Store.from_name(store), none)
    (:open, [name, store, "only", _, ..]) =>
      :open(name, try Store.from_name(store), parse_ranges(operands[3..]))
    (:get, [name, key]) => :get(name, key)
    (:scan, [name]) => :scan_all(name)
    (:scan, [name, from]) => :scan(name, KeyRange { from })
    (:scan, [name, from, to]) => :scan(name, KeyRange { from, to })
    (:release, [name, _]) | (:release, [name, _, _]) => :release(name, parse_range(operands[1..]))
    (:extend, [name, _]) | (:extend, [name, _, _]) => :extend(name, parse_range(operands[1..]))
    (:close, [name]) => :close(name)
    (:vacuum, []) => :vacuum
    (:wait, [time]) => :wait(try clock.parse(time))
    (:delay, ["forever"]) => :delay(:unlimited)
    (:delay, [time]) => :delay(:limited(try clock.parse(time)))
    (:feedback, ["on"]) => :feedback(true)
    (:feedback, ["off"]) => :feedback(false)
    (:disconnect, []) => :disconnect
    (:connect, []) => :connect
    (:announce, []) => :announce
    (:status, []) => :status
    else => none
  }
}

// Each two words are a range. A last word by itself starts one that has no end.
fn parse_ranges(bounds: [Str]) -> List<KeyRange> { bounds.chunks(2).map(pair => parse_range(pair)) }

fn parse_range(bounds: [Str]) -> KeyRange {
  [from, to] = bounds else return KeyRange { from: bounds[0] }
  if from >= to {
    fail Mistake { message: "{from} isn't before {to}, so that range has no keys" }
  }

  KeyRange { from, to }
}

// Returns the rest of the line, with the spaces inside it as they were.
fn after_words(line: Str, count: Size) -> Str {
  var rest = line.trim()
  for index, word in line.words() {
    if index == count { break }
    rest = rest[word.size..].trim_start()
  }

  rest
}
