// The program has to print just what the model does.
import random
import server/scenarios { CommandResult, run_command }
import /src/main { with_tool }
import /src/model { Model }
import ./dialogues { link_down, play, rows_removed }

// Runs three random scripts on the same stores, and returns all that they printed.
fn check_against_model(seed: u32, command: Str) -> Text {
  var rng = random.new(seed), model = Model.new(), printed = ""
  with_tool(
    () => for _ in 0..3 {
      model.play(edit rng, 300)
      expect run_command(command, input: model.script) == CommandResult { stdout: model.printed }
      printed.add(model.printed)
      model = model.next_run()
    }
  )
  printed
}

test "random scripts print just what the model does" (seed: u32) with scenarios {
  set_time_limit(120s)
  _ = check_against_model(seed, each("db", "db --checkpoint-bytes 1"))
}

test "the random scripts reach every kind of event" with scenarios {
  printed = check_against_model(1, "db")
  for event in "paused resumed canceled refused accepts lost conflict own outside".words() {
    expect printed.contains(event)
  }

  expect ["for the standby", "extended", rows_removed, link_down].all(
    event => printed.contains(event)
  )
}
