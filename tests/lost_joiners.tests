// In x=2orx=3, the text can't say whether a joiner or a product was meant.

import handmath { Names }
import random
import ./choices { Choice, convention_count, conventions }
import ./drawing { pick }
import ./helpers { alphabet_names, stated, unmarked }

const alphabet = alphabet_names()

test "a joiner inside a word between two relations is refused under every convention" {
  set_time_limit(120s)
  text = each("x=90°«or» x=270°", "x=π«or» x=0", "x=2«or»x=3", "x>0«and»x>y", "0<t«and»<1")
  typed = unmarked(text)
  for choice in 0..convention_count {
    expect stated(typed, alphabet, conventions(choice)) == ["{text}: joiner_in_word"]
  }
}

test stated {
  "x=90° or x=270°", alphabet => ["((x = (90 * °)) or (x = (270 * °)))"]
  "x=1or x=2", alphabet       => ["((x = 1) or (x = 2))"]
  "0<floorx<3", alphabet      => ["(0 < floor(x) < 3)"]
  "0<2o*r<3", alphabet        => ["(0 < ((2 * o) * r) < 3)"]
  "y=xor", alphabet           => ["(y = ((x * o) * r))"]
}

test "a joiner that's declared as a name is that name" {
  expect stated("x=2orx=3", alphabet_names(["or"])) == ["(x = ((2 * or) * x) = 3)"]
}

test "a lost joiner is reported after an unknown name, and before a bad chain" {
  expect stated("0<floor x<3") == [`0<«floor» x<3: unknown_name("floor")`]
  expect stated("x>0andx<1") == ["x>0«and»x<1: joiner_in_word"]
}

test "a name that would cut a number in two doesn't hold a joiner's letters" {
  names = alphabet_names(["or2"])
  expect stated("x=1or2=y", names) == ["(x = (1 * or2) = y)"]
  expect stated("x=1or23=y", names) == ["x=1«or»23=y: joiner_in_word"]
}

// Marks the first joiner in a side that isn't part of one of the declared words.
fn with_loose_joiner_marked(side: Str, declared: [Text]) -> Text? {
  for start in 0..side.size {
    rest = side.slice(start, side.size) else continue
    joiner = ["and", "or"].first_where(word => rest.starts_with(word)) else continue
    var is_held = false
    for from in 0..=start {
      for to in start + joiner.size..=side.size {
        if side.slice(from, to) is some(part) and declared.has(part) { is_held = true }
      }
    }

    if not is_held { return "{side[..start]}«{joiner}»{rest[joiner.size..]}" }
  }

  none
}

test "a statement is refused just if a middle side spells a joiner that no name holds" (
  seed: Int,
  choice: Choice,
) {
  set_time_limit(120s)
  var rng = random.new(seed)
  words = ["or", "nor", "orb", "xo", "rx", "πor", "band", "an", "nd", "ando", "nordic"]
  declared = Set.of(List.filled_by(rng.below(5), _ => pick(edit rng, words))).keys()
  names = alphabet_names(declared)
  parts = words[..] + ["and", "o", "r", "π", "°", "x", " x", "*x", "+2x", "(x)x"]
  for _ in 0..20 {
    var text = pick(edit rng, ["", "x=1 and ", "(y<2) and "]), refused: Text? = none
    side_count = 2 + rng.below(3)
    for at in 0..side_count {
      if at > 0 { text += pick(edit rng, ["=", "<", " ≤ "]) }

      // The letters at each end keep a drawn joiner from being a whole word.
      side = "y" + List.filled_by(rng.below(4), _ => pick(edit rng, parts)).join("") + "y"
      if refused is none
          and 0 < at < side_count - 1
          and with_loose_joiner_marked(side, declared) is some(found) {
        refused = text + found
      }

      text += side
    }

    answered = stated(text, names, conventions(choice))[0]
    if refused is some(start) {
      expect answered == "{start}{text[start.size - "«»".size..]}: joiner_in_word"
    } else {
      expect (answered, answered.contains("«")) == (answered, false)
    }
  }
}

test "a name that's typed over a joiner's letters holds them, even if no split uses it" {
  expect stated("0<abory<1", Names(["ab", "bor", "ry", "o"])) == ["(0 < ((ab * o) * ry) < 1)"]
}
