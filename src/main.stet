// standby FOLDER [SCRIPT]
import cli
import error
import io
import system
import ./engine { Engine }
import ./primary { Primary }
import ./script { Mistake }
import ./standby_file { StandbyFile }

// Runs a script of writers and readers against the stores in FOLDER, which is made if it's missing.
// With no SCRIPT, it reads standard input.
data Options {
  folder: cli.File,
  script: cli.File?,
  checkpoint_bytes: Size = 4_194_304,  // rewrite a store's file once it has grown by this much
}

Options is cli.Cli { folder as "FOLDER", script as "SCRIPT" }

data BadLine { number: Int, message: Text }

// Nothing is printed but a transcript whose commits have just been saved.
claim before io.write_stdout(printed) {
  last Engine.save_and_take_transcript returned transcript and printed == transcript.bytes
}

claim never uses Stdout except [io.write_stdout, cli.read, cli.report]  // cli prints --help.

// Whoever asks, the primary lets go of no record that the standby's files don't hold yet.
claim before Primary.forget_log_before(_, position) {
  any StandbyFile.save(_, _, saved_to) returned _ { saved_to == position }
}

// How much output may wait for the next save.
const transcript_batch_bytes = 1 << 20

// The lines that have already arrived share one save. A script that's typed gets one for each line.
fn run(options: Options) {
  var input = io.reader_or_stdin(options.script?.path())
  var engine = Engine.open(options.folder.path(), options.checkpoint_bytes), line_number = 0
  while input.read_line() is some(line) {
    line_number += 1
    run_line(edit engine, line) catch Mistake(mistake) {
      save_and_print(edit engine)
      fail BadLine { number: line_number, message: mistake.message }
    }

    if not input.buffered().has('\n') or engine.cluster.transcript.size >= transcript_batch_bytes {
      save_and_print(edit engine)
    }
  }

  engine.summarize()
  save_and_print(edit engine)
}

fn run_line(edit engine: Engine, line: [u8]) {
  if script.parse(line) is some(parsed) { engine.run(parsed) }
}

fn save_and_print(edit engine: Engine) { io.write_stdout(engine.save_and_take_transcript()) }

fn report(exit_code: u8, message: Str) -> u8 {
  io.report(exit_code, "standby: {system.unquoted_line(message)}")
}

fn main() -> u8 {
  options = cli.read<Options>("standby") catch e { return cli.report(e) }
  run(options) catch failure {
    return match failure {
      BadLine(line) => report(1, "line {line.number}: {line.message}")
      io.Error(e) => report(2, "{e}")
      error.Error(e) => report(3, e.operator_message())
    }
  }

  0
}
