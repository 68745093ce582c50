test "a name may have digits, subscripts, primes and letters of any script" {
  name = each("x", "x1", "v_max", "x₀", "f'", "θ", "x\u{304}", "∞", "∛", "f′")
  expect Names([name]).meaning(name) is some(:variable)
}

test "a name that would read as something else is refused" {
  name = each("", "2x", "a b", "a-b", "x.y", "|", "x²", "_x")
  expect Names([name]) fails :unwritable(_)
}

test "a name has one meaning" {
  expect Names(["e"], ["e"]) fails :declared_twice("e")
  expect Names(["f"], functions: [Function("f")]) fails :declared_twice("f")
}

test "names can come from a list that's made at run time" {
  typed: List<Text> = "s si sinh é".words().map(word => "{word}")
  expect Names(typed).prefix_sizes("sinhé") == [1, 2, 4]
}

test "an inverse has to be a declared function" {
  expect Names(["g"], functions: [Function("f", inverse: "g")]) fails :unknown_inverse("g")
  expect Names(functions: [Function("f", inverse: "g"), Function("g")]) succeeds
}

test "a name of any size is found" {
  size = each(1, 8, 9, 16, 17, 64, 65, 300)
  long = "a".repeat(size) + "z"
  expect Names([long, "a"]).prefix_sizes(long + "a") == [1, size + 1]
}

test "an error names the name" {
  expect "{NameError.unwritable("2x")}" == `"2x" can't be typed as a name`
  expect "{NameError.declared_twice("e")}" == `"e" is declared twice`
  expect "{NameError.unknown_inverse("g")}" == `the inverse "g" isn't a declared function`
}
