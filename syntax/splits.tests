fn pieces(word: Str, names: [Str]) -> List<List<Int>> {
  List.filled_by(word.size, start => {
    names.filter(name => word[start..].starts_with(name)).map(name => start + name.size)
  })
}

test "a whole name beats its parts" {
  ends = pieces("xpi", ["x", "p", "i", "pi"])
  expect longest_first(ends) == [0, 1, 3]
  expect longest_last(ends) == [0, 1, 3]
}

test "a long name gives way if it would strand the rest" {
  expect longest_first(pieces("abc", ["a", "ab", "bc"])) == [0, 1, 3]
  expect longest_last(pieces("abc", ["c", "ab", "bc"])) == [0, 2, 3]
}

test "the direction settles names that overlap" {
  ends = pieces("acosh", ["a", "h", "cos", "acos", "cosh"])
  expect longest_first(ends) == [0, 4, 5]
  expect longest_last(ends) == [0, 1, 5]
}

test "a word with very many dead ends is refused without trying each" {
  ends = pieces("a".repeat(500) + "b", ["a", "aa"])
  expect longest_first(ends) is none and longest_last(ends) is none
}
