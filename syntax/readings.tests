import random
import ./names { Function }

// "pqr" ends in a value if it's split from the left and in a function if from the right, and "uvw"
// does the opposite. "ab1" may end in a number, and "abg" in a function of two arguments.
fn overlapping_names(e: Function?) -> Names {
  functions = ["pq", "qr", "u", "w", "f"].map(name => Function(name)) + [Function("g", :exactly(2))]
  variables = ["p", "r", "uv", "vw", "a", "ab", "b1", "bg", "x"]
  if e is some(function) {
    Names(variables, [], functions + [function])
  } else {
    Names(variables, ["e"], functions)
  }
}

// Every way to answer the questions about words, as the list of those that are overruled.
fn Input.all_changes(
  self,
  changed: List<Ambiguity> = [],
  settled: Size = 0,
) -> List<List<Ambiguity>> {
  var referee = Referee(@conventions, :all_of(changed))
  _ = scan(@formula, @names, edit referee) catch Refusal(_) {}
  next = referee.asked.get(settled) else return [changed]
  @all_changes(changed, settled + 1) + @all_changes(changed + [next], settled + 1)
}

fn Input.tree(self, overruled: Overruled) -> Expr? {
  @parse(overruled).tree catch Refusal(_) { return none }
}

fn check_other_readings(formula: Str, names: Names) {
  for overlapping_names in settling.Overlap.all {
    for e_notation in settling.ENotation.all {
      Input {
        formula,
        names,
        conventions: Conventions { overlapping_names, e_notation },
      }.check_search()
    }
  }
}

fn Input.check_search(self) {
  first = @parse(:nothing) catch Refusal(_) { return }
  sound = @all_changes().filter(changed => @tree(:all_of(changed)) is not none)
  for index, ambiguity in first.asked {
    if not ambiguity.is_about_word() {
      expect (@formula, @tree(:position(index)) is none) == (@formula, false)
      continue
    }

    var budget = Budget { max_parses: 1000 }
    found = @reread_word(ambiguity, edit budget)
    rivals = sound.filter(changed => changed.has(ambiguity))
    expect (@formula, found is none) == (@formula, rivals.is_empty())

    fewest = rivals.map(changed => changed.size).min() else continue
    expect rivals.any(changed => changed.size == fewest and @tree(:all_of(changed)) == found)
  }
}

test "a word's other reading is found if any answers give one, in every short formula" {
  set_time_limit(120s)
  names = overlapping_names(none)
  var formulas: List<Text> = [""]
  for _ in 0..5 {
    formulas = formulas.flat_map(
      formula => ["pqr", "uvw", "2e-3", "e3", "^", "^-", "|", "|x|"].map(piece => formula + piece)
    )
    for formula in formulas { check_other_readings(formula, names) }
  }
}

test "and in long formulas, even if e is a function" (seed: Int) {
  set_time_limit(120s)
  var rng = random.new(seed)
  words = [
    "pqr", "pqr", "uvw", "uvw", "pqruvw", "uvwpqr", "ab1", "ab1e3", "ab1E3", "abg", "2e-3",
    "2e+2e3", "2", "½", "x", "f", "(pqr)", "(x,x)",
  ]
  joints = ["", " ", "^", "^", "^-", "|", "|", "²|", "^(x)|", "-", "/", "+", "²-"]
  for names in [
    overlapping_names(none),
    overlapping_names(Function("e")),
    overlapping_names(Function("e", :exactly(2))),
  ] {
    for _ in 0..100 {
      var formula = "|".repeat(rng.below(2))
      for _ in 0..1 + rng.below(5) {
        formula += words[rng.below(words.size)] + joints[rng.below(joints.size)]
      }

      check_other_readings(formula + "x" + "|".repeat(formula.count("|") % 2), names)
    }
  }
}

test "and where names overlap on either side of an e, or take it in" {
  names = Names(["a", "ab", "b1", "e3m", "E3m", "mn", "n"], ["e"], [Function("f")])
  var formulas: List<Text> = [""]
  for _ in 0..4 {
    formulas = formulas.flat_map(
      formula => ["ab1", "2", "e3mn", "E3mn", "e2", "E2", "f^"].map(piece => formula + piece)
    )
    for formula in formulas { check_other_readings(formula, names) }
  }
}

test "and where a sign can't start the argument of a function that a word ends in" {
  names = Names(["a", "ab", "b1e", "p", "pq", "r"], [], [Function("e"), Function("qr")])
  var formulas: List<Text> = [""]
  for _ in 0..4 {
    formulas = formulas.flat_map(
      formula => ["ab1e", "2e", "+3", "-3", "^", "²", "|", "pqr"].map(piece => formula + piece)
    )
    for formula in formulas { check_other_readings(formula, names) }
  }
}
