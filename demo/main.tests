import system { FakeEnv, FakeStdout }

// Runs the demo, which has to exit with 0, and returns what it says that each text comes to.
fn outcomes(typed: [Text]) -> List<Text> {
  var screen = FakeStdout.new()
  with Env = FakeEnv { arguments: typed }, Console = edit screen { expect main() == 0 }
  screen.out.utf8_lossy()
    .lines()
    .filter_map(line => { copy (try line.strip_prefix("That's ")).cut(' ').0 })
}

test "a number that's too large for a float is Infinity, and the next formula is read" {
  expect outcomes(["9".repeat(309), "x+1"]) == ["Infinity", "3"]
}
