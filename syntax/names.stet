// The variables, constants and functions that a caller declares.

import unicode

pub type ArgumentCount = Int where it >= 1
pub type Arity = exactly(ArgumentCount) | at_least(ArgumentCount)

pub fn Arity.allows(self, count: Int) -> Bool {
  match self {
    :exactly(wanted) => count == wanted
    :at_least(fewest) => count >= fewest
  }
}

// `inverse` names the declared function that a power of -1 stands for, as in sin^-1 x.
pub data Function { name: Text, arity: Arity, inverse: Text? }

pub fn Function.new(name: Str, arity: Arity = :exactly(1), inverse: Str? = none) -> Function {
  Function { name, arity, inverse }
}

internal type Meaning = variable | constant | function(Function)

pub type NameError = unwritable(Text) | declared_twice(Text) | unknown_inverse(Text)

pub NameError is Shown {
  fn text(self) -> Text {
    match self {
      :unwritable(name) => "\"{name}\" can't be typed as a name"
      :declared_twice(name) => "\"{name}\" is declared twice"
      :unknown_inverse(name) => "the inverse \"{name}\" isn't a declared function"
    }
  }
}

pub type Names { meanings: Map<Text, Meaning>, internal readonly longest_size: Size }
  claim every name, _ in @meanings {
    name.size <= @longest_size and looks_like_name(name, 0, name.size)
  }
  claim every name, meaning in @meanings {
    if meaning is :function(function) { function.name == name }
  }

// The text from `start` to `end` is a declared name.
pub spec fn Names.has_at(self, text: Str, start: Int, end: Int) -> Bool {
  0 <= start < end <= text.size and text.slice(start, end) is some(name) and @meanings.has(name)
}

// The character that starts at this byte, if one does.
pub spec fn char_at(text: [u8], at: Int) -> Char? {
  if not (0 <= at < text.size and utf8_whole(text, at)) { return none }
  Char.of(try u32.of(utf8_point(text, at)))
}

pub spec fn looks_like_name(text: [u8], start: Int, end: Int) -> Bool {
  char_at(text, start) is some(first) and starts_name(first) and every at in start..end {
    if char_at(text, at) is some(c) { continues_name(c) }
  }
}

pub proof fn declared_looks_like_name(names: Names, text: Str, start: Int, end: Int) {
  require names.has_at(text, start, end)

  claim looks_like_name(text, start, end)

  prove looks_like_name(text[start..end], 0, end - start)
  prove every at in start..end { char_at(text, at) == char_at(text[start..end], at - start) }
}

proof fn char_is_listed(text: Str, at: Int) {
  claim if char_at(text, at) is some(c) { utf8_chars(text).has(Int(c)) }

  if char_at(text, at) is some(c) { utf8_chars_cut(text, at) }
}

pub fn Names.new(variables: [Str] = [], constants: [Str] = [], functions: [Function] = []) -> Names
    fails NameError {
  // Each name has the meaning that it was declared with, and there are no others.
  claim if succeeds {
    every name in variables { result.meanings.get(name) is some(:variable) }
  }

  claim if succeeds {
    every name in constants { result.meanings.get(name) is some(:constant) }
  }

  claim if succeeds {
    every function in functions { result.meanings.get(function.name) == :function(function) }
  }

  claim if succeeds {
    result.meanings.size == variables.size + constants.size + functions.size
  }

  var names = Names { meanings: Map(), longest_size: 0 }
  for name in variables { names.declare(name, :variable) }
  for name in constants { names.declare(name, :constant) }
  for function in functions { names.declare(function.name, :function(function)) }
  for function in functions {
    if function.inverse is some(inverse) and names.function(inverse) is none {
      fail NameError.unknown_inverse(inverse)
    }
  }

  names
}

fn Names.declare(edit self, name: Str, take meaning: Meaning) {
  proved require if meaning is :function(function) { function.name == name }

  if not is_writable(name) { fail NameError.unwritable(name) }
  if @meanings.has(name) { fail NameError.declared_twice(name) }

  @meanings[name] = meaning
  @longest_size = max(@longest_size, name.size)
}

internal fn Names.meaning(self, name: Str) -> read Meaning? { @meanings.get(name) }

internal fn Names.function(self, name: Str) -> Function? {
  if @meaning(name) is some(:function(function)) { function } else { none }
}

// The size of each declared name that the text starts with.
internal fn Names.prefix_sizes(self, text: Str) -> List<Int> {
  claim every size: Int { result.has(size) == @has_at(text, 0, size) }

  var sizes = List<Int>()
  for size in 1..=min(@longest_size, text.size) {
    if text.slice(0, size) is some(prefix) and @meanings.has(prefix) { sizes.push(size) }
  }

  sizes
}

fn is_writable(name: Str) -> Bool {
  claim if result { looks_like_name(name, 0, name.size) }

  chars = name.char_list()
  prove every at in 0..name.size {
    if char_at(name, at) is some(c) { chars.has(c) }
  } by {
    char_is_listed(name, at)
  }

  chars.first() is some(first) and starts_name(first) and chars.all(continues_name)
}

internal fn starts_name(c: Char) -> Bool { unicode.is_letter(c) or c is '√' | '∛' | '∞' | '°' }

internal fn continues_name(c: Char) -> Bool {
  starts_name(c)
    or c is '0'..='9' | '₀'..='₉' | '_' | '\'' | '′'
    or unicode.category(c) == :nonspacing_mark
}
