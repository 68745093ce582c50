import random
import system { FakeEnv, FakeStdout }
import ../tests/drawing { random_formula }

// Runs the demo, which has to exit with 0, and returns what it says that each text comes to.
fn outcomes(typed: [Text]) -> List<Text> {
  var screen = FakeStdout.new()
  with Env = FakeEnv { arguments: typed }, Console = edit screen { expect main() == 0 }
  screen.out.utf8_lossy()
    .lines()
    .filter_map(line => { copy (try line.strip_prefix("That's ")).cut(' ').0 })
}

test "a number that's too large for a float is Infinity, and the next formula is read" {
  expect outcomes(["9".repeat(309), "x+1"]) == ["Infinity", "3"]
}

test "whatever is typed, the demo goes on to the next formula" (seed: Int) {
  var rng = random.new(seed)
  zeros = "0".repeat(rng.below(700))
  values: List<Text> = [
    "0",
    "x",
    "π",
    "½",
    "é",
    "",
    "1{zeros}",
    "9{zeros}.5",
    ".{zeros}1",
    "{zeros}1",
    "2E1{zeros}",
    "x¹{zeros.replace("0", "⁰")}",
  ]
  templates = [
    "_ _", "_+_", "_-_", "_*_", "_/_", "_^_", "-_", "(_)", "|_|", "sin _", "ln(_)", "cos^-1 _",
    "cos^(_)x", "_=_", "_<_≤_", "_≠_ or _>_", "_≥_ and _=_",
  ]
  typed = List.filled_by(10, _ => random_formula(edit rng, values, templates, 2))
  expect outcomes(typed + ["x+1"]).last() == "3"
}

test "a number is Infinity just if it's too large for a float" {
  zeros = each(0, 307, 308, 309, 1000)
  number = "1" + "0".repeat(zeros) + each("", ".0")
  expect (outcomes([number]) == ["Infinity"]) == (zeros > 308)
  expect outcomes(["{number}>0"]) == ["true"]
}
