import handmath { Conventions }
import ./helpers { readings, refusal }

test readings {
  "|a|b|c|"         => ["((|a| * b) * |c|)", "|((a * |b|) * c)|"]
  "|a|-b|c|"        => ["(|a| - (b * |c|))", "|((a * |(-b)|) * c)|"]
  "|a|+b|c|"        => ["(|a| + (b * |c|))"]
  "||x|-1|+2|y|"    => ["(|(|x| - 1)| + (2 * |y|))", "|(|((x * |(-1)|) + 2)| * y)|"]
  "2|+3|"           => ["(2 * |3|)"]
  "|a||b|"          => ["(|a| * |b|)"]
  "||a|-|b||"       => ["|(|a| - |b|)|"]
  "|2|x|-1|"        => ["((|2| * x) * |(-1)|)", "|((2 * |x|) - 1)|"]
  "|a|b|^2c|"       => ["|((a * (|b| ^ 2)) * c)|", "|(a * (|b| ^ (2 * c)))|"]
  "|a(|b|)c|"       => ["|((a * |b|) * c)|"]
  "|ln|x|+1|"       => ["|(ln(|x|) + 1)|"]
  "max(|a|b, c|d|)" => ["max(|a| * b, c * |d|)"]
}

test refusal {
  "|a|+|b" => "|a|+«|»b: unpaired_bar"
  "a||b"   => "a«||»b: unpaired_bar"
  "|(a|)"  => "|(a«|»): unpaired_bar"
}

test "the other convention swaps the two readings" {
  expect readings("|a|b|c|", Conventions { bars: :nested }) == readings("|a|b|c|").reversed()
}

// Tries each bar both ways, closing first, and spells each pairing that works with parentheses.
fn pairings(rest: Str, depth: Int = 0, is_after_value: Bool = false) -> List<Text> {
  first = rest.get(0) else return if depth == 0 and is_after_value { [""] } else { [] }
  if first != '|' {
    return pairings(rest[1..], depth, first == 'x').map(tail => rest[..1] + tail)
  }

  opened = pairings(rest[1..], depth + 1, false).map(tail => "(|" + tail)
  if depth == 0 or not is_after_value { return opened }
  pairings(rest[1..], depth - 1, true).map(tail => "|)" + tail) + opened
}

test "every short formula's bars pair as a search of all pairings says" {
  set_time_limit(120s)
  names = handmath.Names(["x"])
  var formulas: List<Text> = [""]
  for _ in 0..10 {
    formulas = formulas.flat_map(formula => ["|", "x", "-"].map(next => formula + next))
    for formula in formulas {
      found = pairings(formula)
      if found.is_empty() {
        expect handmath.parse(formula, names) fails _
        continue
      }

      side_by_side = handmath.parse(formula, names)
      nested = handmath.parse(formula, names, Conventions { bars: :nested })
      expect side_by_side.tree == handmath.parse(found[0], names).tree
      expect nested.tree == handmath.parse(found[found.size - 1], names).tree
      expect side_by_side.warnings.is_empty() == (found.size == 1)
      expect nested.warnings.is_empty() == (found.size == 1)
    }
  }
}
