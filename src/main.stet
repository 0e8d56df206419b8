// standby [SCRIPT]
import cli
import io
import system
import ./cluster { Cluster }
import ./primary { Primary }
import ./script { Mistake }

// Runs a script of writers and readers. With no SCRIPT, it reads standard input.
data Options { script: cli.File? }

Options is cli.Cli { script as "SCRIPT" }

data BadLine { number: Int, message: Text }

fn run(options: Options) {
  var input = io.reader_or_stdin(options.script?.path())
  var cluster = Cluster.new(Primary.new()), line_number = 0
  while input.read_line() is some(line) {
    line_number += 1
    run_line(edit cluster, line) catch Mistake(mistake) {
      fail BadLine { number: line_number, message: mistake.message }
    }

    io.write_stdout(cluster.take_transcript())
  }
}

fn run_line(edit cluster: Cluster, line: [u8]) {
  if script.parse(line) is some(command) { cluster.run(command) }
}

fn report(exit_code: u8, message: Str) -> u8 {
  io.report(exit_code, "standby: {system.unquoted_line(message)}")
}

fn main() -> u8 {
  options = cli.read<Options>("standby") catch e { return cli.report(e) }
  run(options) catch failure {
    return match failure {
      BadLine(line) => report(1, "line {line.number}: {line.message}")
      io.Error(e) => report(2, "{e}")
    }
  }

  0
}
