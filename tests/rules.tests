// Tries the rules in NOTES.md on many formulas, knowing nothing of how the parser works.

import handmath { Expr, Function, Names, Question, Reading }
import random
import ./choices { Choice, convention_count, conventions, is_set }
import ./drawing { pick, random_formula }
import ./helpers { answer, school_names, without_grouping }

fn accepted(formula: Str, names: Names, choice: Choice) -> Reading? {
  handmath.parse(formula, names, conventions(choice)) catch e {
    expect formula.slice(e.span.start, e.span.end) is not none
    return none
  }
}

fn check_echo(echo: Str, tree: Expr, names: Names, choice: Choice) {
  expect accepted(echo, names, choice) == Reading { tree, echo, warnings: [] }
}

fn check_rules(formula: Str, names: Names, choice: Choice, rival_choice: Choice) {
  reading = accepted(formula, names, choice) else return
  check_echo(reading.echo, reading.tree, names, rival_choice)
  for warning in reading.warnings {
    expect (formula, warning.other_tree) != (formula, reading.tree)
    expect not formula[warning.span.start..warning.span.end].is_empty()
    check_echo(warning.other_echo, warning.other_tree, names, rival_choice)
  }

  expect reading.warnings.map(warning => warning.span.start).is_sorted()

  // A rival who reads it differently has to disagree on a question that was warned about.
  for changed in Question.all.map(question => 1 << Int(question)) + [choice ^ rival_choice] {
    rival = accepted(formula, names, choice ^ changed) else continue
    relevant = reading.warnings.filter(warning => is_set(changed, warning.question))
    if rival.tree != reading.tree { expect (formula, relevant.is_empty()) == (formula, false) }

    // If they disagree in just one place, that warning shows the rival's reading.
    if relevant is [only]
        and rival.warnings.count(warning => is_set(changed, warning.question)) == 1 {
      expect (formula, only.other_echo) == (formula, rival.echo)
    }
  }
}

fn random_tree(edit rng: random.Rng, levels: Int) -> Expr {
  match rng.below(if levels == 0 { 3 } else { 12 }) {
    0 => :number(pick(edit rng, ["1", "2", "0.50", "007"]))
    1 => :variable(pick(edit rng, ["a", "h", "x", "x1"]))
    2 => :constant(pick(edit rng, ["pi", "e", "°"]))
    3 => :negate(random_tree(edit rng, levels - 1))
    4 | 5 => :absolute(random_tree(edit rng, levels - 1))
    6 | 7 => :call(pick(edit rng, ["acos", "cosh", "√"]), [random_tree(edit rng, levels - 1)])
    8 => :call(
      pick(edit rng, ["max", "atan2"]),
      List.filled_by(2, _ => random_tree(edit rng, levels - 1)),
    )
    else => {
      operator = handmath.Operator.all[rng.below(handmath.Operator.all.size)]
      :binary(operator, random_tree(edit rng, levels - 1), random_tree(edit rng, levels - 1))
    }
  }
}

test "any tree's echo parses to that tree under every convention" (seed: Int) {
  set_time_limit(120s)
  var rng = random.new(seed)
  names = school_names()
  tree = random_tree(edit rng, 4)
  for choice in 0..convention_count { check_echo(tree.echo(), tree, names, choice) }
}

test "the rules hold for informal formulas" (seed: Int) {
  set_time_limit(120s)
  var rng = random.new(seed)
  names = school_names()
  values = ["2", "1", ".5", "½", "⅒", "x", "a", "h", "e", "pi", "2e-3", "1E2"]
  templates = [
    "__", "_ _", "___", "_+_", "_-_", "_*_", "_/_", "_^_", "-_", "_²", "(_)", "|_|", "|_|_|_|",
    "sin_", "cos _", "ln(_)", "sin^2 _", "cos^-1 _", "acosh_", "max(_,_)",
  ]
  for _ in 0..50 {
    formula = random_formula(edit rng, values, templates, 3)
    check_rules(formula, names, rng.below(convention_count), rng.below(convention_count))
  }
}

test "the rules hold whatever is declared, even names that look like parts of numbers" (seed: Int) {
  set_time_limit(120s)
  var rng = random.new(seed)
  spellings = [
    "e",
    "E",
    "e2",
    "x",
    "x2",
    "x2e",
    "ex",
    "xe",
    "θ",
    "θ₁",
    "xθ",
    "f'",
    "√",
    "√e",
    "x\u{304}",
    "speed_of_light",
  ]
  var kinds = List.filled(4, List<Text>())
  for name in spellings { kinds[rng.below(4)].push(name) }

  // The fourth kind isn't declared.
  names = Names(kinds[0], kinds[1], kinds[2].map(name => Function(name, inverse: kinds[2][0])))
  values = kinds[0] + kinds[1] + kinds[2] + ["2", "2", "2e-1", "¾"]
  templates = ["__", "__", "___", "_ _", "_-_", "_/_", "_^_", "_^-1_", "_²", "(_)", "|_|"]
  for _ in 0..50 {
    formula = random_formula(edit rng, values, templates, 2)
    check_rules(formula, names, rng.below(convention_count), rng.below(convention_count))
  }
}

test "the rules hold for any jumble of characters" (seed: Int) {
  var rng = random.new(seed)
  names = school_names()
  chars = (`xxx22eE1.½⅞⅟°√+-−*·/÷^()[]{}||,²⁻_'₁é≤😀 ` + "\u{a0}\u{304}\u{0}").char_list()
  for _ in 0..200 {
    formula = List.filled_by(rng.below(7), _ => "{chars[rng.below(chars.size)]}").join("")
    check_rules(formula, names, rng.below(convention_count), rng.below(convention_count))
  }
}

test "the rules hold for every string of up to five pieces" {
  set_time_limit(120s)
  names = school_names()
  pieces = ["2", "e", "acosh", "sin", " ", "-", "/", "^", "²", "|", "(", ")"]
  var formulas: List<Text> = [""]
  for _ in 0..5 {
    formulas = formulas.flat_map(formula => pieces.map(piece => formula + piece))
    for formula in formulas {
      check_rules(formula, names, 0, convention_count - 1)
      check_rules(formula, names, convention_count - 1, 0)
    }
  }
}

test "a sound formula is accepted, and nothing is dropped or moved" (seed: Int, choice: Choice) {
  var rng = random.new(seed)
  names = school_names()
  templates = ["_ _", "_+_", "_-_", "_*_", "_/_", "_^_", "-_", "(_)", "|_|", "sin_", "max(_,_)"]
  for _ in 0..20 {
    formula = random_formula(edit rng, ["2x", "y", "pi", "bc", "(3)"], templates, 5)
    reading = handmath.parse(formula, names, conventions(choice))

    // Where x2 is a square, the echo also gains a caret.
    two = if is_set(choice, :trailing_number) { "^2" } else { "2" }
    expect without_grouping(reading.echo).replace(two, "2")
      == without_grouping(formula).replace(two, "2")
  }
}

fn unsigned(tree: Expr) -> Expr {
  match tree {
    :number(_) | :variable(_) | :constant(_) => tree
    :negate(operand) => unsigned(operand)
    :absolute(operand) => :absolute(unsigned(operand))
    :binary(operator, left, right) => :binary(operator, unsigned(left), unsigned(right))
    :call(name, arguments) => :call(name, arguments.map(unsigned))
  }
}

// How the formula is grouped, and how each warning would group it, with the signs left out.
fn groupings(formula: Str, choice: Choice) -> List<Text> {
  reading = handmath.parse(formula, school_names(), conventions(choice))
  [unsigned(reading.tree).echo()]
    + reading.warnings.map(warning => "{warning.question}: {unsigned(warning.other_tree).echo()}")
}

test "signs after * or / change no grouping and no question" (seed: Int, choice: Choice) {
  var rng = random.new(seed)
  templates = ["_*±_", "_/±_", "_ _", "_+_", "_^_", "(_)", "sin _", "ln _", "sin²_", "max(_,_)"]
  for _ in 0..20 {
    formula = random_formula(edit rng, ["2x", "y", "pi", "(3)"], templates, 3)
    signed = formula.replace("±", pick(edit rng, ["-", "+", "--", " − + "]))
    expect (signed, groupings(signed, choice))
      == (signed, groupings(formula.replace("±", ""), choice))
  }
}

test "a sign before any argument is refused, unless it's a minus with no power to join" (
  seed: Int,
  choice: Choice,
) {
  var rng = random.new(seed)
  names = school_names()

  // Each argument has a mark before it, which is ~ if a minus may stand there and ! if it may not.
  templates = [
    "sin~_", "√~_", "cos^-1~ _", "cos⁻¹~ _", "cos**−1~ _", "cos^(-1)~ _", "cos^-[1]~ _",
    "cos^2! _", "cos²! _", "cos⁻²! _", "cos**n! _", "cos^+pi! _", "cos^1! _", "cos^-1.0! _",
    "cos^½! _", "cos^-⅓! _", "cos^(_)! _", "cos^-[_]! _", "cos^(1-1)! _", "max²!(_,_)",
    "_ _", "_+_", "_-_", "_/_", "_^_", "(_)", "(+_)", "(|-_|)",
  ]
  for _ in 0..10 {
    template = random_formula(edit rng, ["2x", "y", "pi", "(3)"], templates, 3)
    for at, mark in template.bytes {
      if mark is not '~' | '!' { continue }

      before = without_marks(template[..at]) + pick(edit rng, ["", " "])
      sign = pick(edit rng, ["+", "+", "-", "−", "–"])
      after = without_marks(template[at..])
      formula = before + sign + after
      if mark == '~' and sign != "+" {
        expect (formula, accepted(formula, names, choice) is none) == (formula, false)
      } else {
        expect answer(formula, names, conventions(choice))
          == ["{before}«{sign}»{after}: sign_starts_argument"]
      }
    }
  }
}

fn without_marks(template: Str) -> Text { template.split_in(ascii_set("~!")).join("") }

test "adjacent numbers are refused wherever they stand, under every convention" {
  set_time_limit(120s)
  names = school_names()
  before = each("", "-", "x", "1/", "1/x", "x^", "sin", "sin x/", "|", "1e", "1E-")
  numbers = each("2 3", "2\t.5", "2²3", "2½", "2 ⅓", "2²½", "2*½3", "2*½⅓")
  formula = before + numbers + if before == "|" { "|" } else { "" }
  for choice in 0..convention_count {
    expect handmath.parse(formula, names, conventions(choice)) fails handmath.Refusal {
      problem: :adjacent_numbers,
      ..,
    }
  }
}

test "names written together never spell a longer declared name" (seed: Int, choice: Choice) {
  var rng = random.new(seed)
  declared =
    Set.of(List.filled_by(6, _ => random_formula(edit rng, ["a", "θ"], ["_", "__"], 2))).keys()
  word = List.filled_by(1 + rng.below(5), _ => pick(edit rng, declared)).join("")
  reading = handmath.parse(word, Names(declared), conventions(choice))
  for echo in [reading.echo] + reading.warnings.map(warning => warning.other_echo) {
    factors = echo.split('*').map(without_grouping)
    expect factors.join("") == word and factors.all(factor => declared.has(factor))
    for start in 0..factors.size {
      for end in start + 2..=factors.size { expect not declared.has(factors[start..end].join("")) }
    }
  }
}

// The echo and every other reading, or nothing if the formula is refused.
fn all_readings(formula: Str, names: Names, choice: Choice) -> List<Text> {
  reading = accepted(formula, names, choice) else return []
  [reading.echo] + reading.warnings.map(warning => "{warning}")
}

test "a space that cuts no name changes no reading and no warning" (seed: Int, choice: Choice) {
  var rng = random.new(seed)
  letters: List<Text> = ["a", "b", "c", "θ"]
  longer = List.filled_by(6, _ => random_formula(edit rng, letters, ["__", "__", "___"], 1))
  declared = Set.of(letters + longer).keys()
  function_count = rng.below(3)
  names = Names(
    declared[..declared.size - function_count],
    functions: declared.last_items(function_count).map(name => Function(name)),
  )

  for _ in 0..20 {
    word = List.filled_by(1 + rng.below(8), _ => pick(edit rng, declared)).join("")
    var spaced = "", at = 0, names_end = 0
    for c in word.chars {
      spaced += if names_end <= at { " {c}" } else { "{c}" }
      for name in declared {
        if word[at..].starts_with(name) { names_end = max(names_end, at + name.size) }
      }

      at += c.utf8_size()
    }

    expect (spaced, all_readings(word, names, choice))
      == (spaced, all_readings(spaced, names, choice))
  }
}
