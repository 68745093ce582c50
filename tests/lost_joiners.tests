// In x=2orx=3, the text can't say whether a joiner or a product was meant.

import handmath { Conventions, Names }
import ./choices { convention_count, conventions }
import ./helpers { alphabet_names, marked, stated }

const alphabet = alphabet_names()

const advice = `these letters could be a joiner, so put spaces around "and" or "or", `
  + "or type * for a product"

fn answer(text: Str, names: Names, chosen: Conventions) -> Text {
  handmath.parse_statement(text, names, chosen).echo catch refusal {
    "{marked(text, refusal.span)}: {refusal}"
  }
}

test "a joiner inside a word between two signs is refused under every convention" {
  set_time_limit(120s)
  text = each("x=90°«or» x=270°", "x=π«or» x=0", "x=2«or»x=3", "x>0«and»x>y", "0<t«and»<1")
  typed = text.replace("«", "").replace("»", "")
  for choice in 0..convention_count {
    expect answer(typed, alphabet, conventions(choice)) == "{text}: {advice}"
  }
}

fn readings(text: Str) -> List<Text> { stated(text, alphabet) }

test readings {
  "x=90° or x=270°" => ["((x = (90 * °)) or (x = (270 * °)))"]
  "x=1or x=2"       => ["((x = 1) or (x = 2))"]
  "0<floorx<3"      => ["(0 < floor(x) < 3)"]
  "0<2o*r<3"        => ["(0 < ((2 * o) * r) < 3)"]
  "y=xor"           => ["(y = ((x * o) * r))"]
}

test "a joiner that's declared as a name is that name" {
  expect stated("x=2orx=3", alphabet_names(["or"])) == ["(x = ((2 * or) * x) = 3)"]
}

test "a name that would cut a number in two doesn't hold a joiner's letters" {
  names = alphabet_names(["or2"])
  expect stated("x=1or2=y", names) == ["(x = (1 * or2) = y)"]
  expect answer("x=1or23=y", names, Conventions {}) == "x=1«or»23=y: {advice}"
}
