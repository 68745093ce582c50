// Compares the pairing of bars with a search of all pairings.

import handmath { Conventions, Expr, Refusal }
import random
import ./helpers { school_names }

const names = school_names()

// A prefix starts a value and needs another after it. An infix needs one on each side.
type Role = bar | value | prefix | infix

table role(piece: Str) -> Role {
  "|"        => :bar
  "+" or "-" or "ln" or "ln²" or "ln^n" or "ln^+2" or "ln^-(n)" => :prefix
  "*" or "/" => :infix
  else       => :value
}

// Tries each bar both ways, closing first, and spells each pairing that works as `bars_of` does.
// With `keeps_sums`, no bar between a value and a plus sign opens.
fn search(
  pieces: [Text],
  keeps_sums: Bool,
  depth: Int = 0,
  is_after_value: Bool = false,
) -> List<Text> {
  first = pieces.first() else return if depth == 0 and is_after_value { [""] } else { [] }
  rest = pieces[1..]
  if role(first) == :infix and not is_after_value { return [] }
  if role(first) != :bar {
    return search(rest, keeps_sums, depth, role(first) == :value)
  }

  var found = List<Text>()
  if depth > 0 and is_after_value {
    found += search(rest, keeps_sums, depth - 1, true).map(tail => ">" + tail)
  }

  ends_term = is_after_value and rest.first_where(piece => piece != "|") is some("+")
  if not (keeps_sums and ends_term) {
    found += search(rest, keeps_sums, depth + 1, false).map(tail => "<" + tail)
  }

  found
}

// The formula's bars in order, with < for one that opens and > for one that closes.
fn bars_of(tree: Expr) -> Text {
  match tree {
    :number(_) | :variable(_) | :constant(_) => ""
    :negate(operand) => bars_of(operand)
    :absolute(operand) => "<{bars_of(operand)}>"
    :binary(_, left, right) => bars_of(left) + bars_of(right)
    :call(_, arguments) => arguments.map(bars_of).join("")
  }
}

fn check_pairing(pieces: [Text]) {
  formula = pieces.join(" ")
  preferred = search(pieces, keeps_sums: true)
  found = if preferred.is_empty() { search(pieces, keeps_sums: false) } else { preferred }
  if found.is_empty() {
    expect handmath.parse(formula, names) fails Refusal {
      problem: :unpaired_bar | :missing_value,
      ..,
    }

    return
  }

  for bars in handmath.Bars.all {
    reading = handmath.parse(formula, names, Conventions { bars })
    ranked = if bars == :nested { found.reversed() } else { found }
    warned = reading.warnings.filter(warning => warning.question == :bars)
    expect (formula, bars_of(reading.tree)) == (formula, ranked[0])
    expect (formula, warned.map(warning => bars_of(warning.other_tree)))
      == (formula, rivals(pieces, ranked))
  }
}

// One pairing for each group of adjacent bars at which another parts from the best. It's the best
// of those that differ the most there.
fn rivals(pieces: [Text], ranked: [Text]) -> List<Text> {
  var found = List<Text>(), start = 0
  for group in pieces.split_where(piece => piece != "|") {
    end = start + group.size
    furthest = ranked.last_where(pairing => pairing[..start] == ranked[0][..start])
      else panic("the best is one")
    rival = ranked.first_where(pairing => pairing[..end] == furthest[..end])
      else panic("the furthest is one")
    if rival != ranked[0] { found.push(rival) }
    start = end
  }

  found
}

test "groups of up to two bars pair as the search says, around any signs" {
  set_time_limit(120s)
  groups: List<List<Text>> = [["|"], ["|", "|"]]
  fillings: List<List<Text>> = [["x"], ["+", "x"], ["-", "x"], ["+"]]
  var formulas = groups
  for _ in 0..4 {
    formulas = formulas.flat_map(
      formula => fillings.flat_map(filling => groups.map(group => formula + filling + group))
    )
    for pieces in formulas { check_pairing(pieces) }
  }
}

test "long formulas of every kind of piece pair as the search says" (seed: Int) {
  set_time_limit(120s)
  var rng = random.new(seed)
  values: List<Text> = ["x", "pi", "(2)", "[x+y]", "x 2", "x 1E2", "max(x, y)", "x ²"]
  others: List<Text> = ["+", "+", "+", "-", "-", "*", "/", "ln", "ln²", "ln^n", "ln^+2", "ln^-(n)"]
  for _ in 0..100 {
    var pieces = List<Text>()
    for _ in 0..1 + rng.below(8) {
      if rng.below(2) == 0 { pieces.push(others[rng.below(others.size)]) }
      pieces.push(values[rng.below(values.size)])
    }

    for _ in 0..2 * rng.below(6) { pieces.insert(rng.below(pieces.size + 1), "|") }
    check_pairing(pieces)
  }
}
