# handmath

handmath is a Stet package for programs that receive math typed as it's written on paper, such as graphing tools and quizzes. It reads formulas such as `2xy + sin 3x` and `|a|b|c|`, and statements such as `y=mx+b` and `x < -2 or x > 8`.

You declare the variables, constants and functions, and choose conventions for the places where readers disagree, as they do about `1/2x`. Such a place is called an *ambiguity*. You get back a tree, an *echo* that writes the tree out with all its parentheses, and warnings that show the other reading of each ambiguity. If a text can't be read, you get a *refusal* that says what's wrong and where.

## Reading a formula
Add this folder to your project with `stet add PATH local/handmath`, and call `parse`.

```stet
import local/handmath { Conventions, Function, Names }

fn main() {
  names = Names(variables: ["x", "y"], constants: ["pi"], functions: [Function("sin")])
  reading = handmath.parse("1/2x + sin y", names, Conventions { divisor: :first_factor })

  Console.print(reading.echo)
  for warning in reading.warnings { Console.print("{warning}") }
}
```
That program prints the echo and one warning.
```
(((1 / 2) * x) + sin(y))
readers differ on where the divisor ends, so this could be ((1 / (2 * x)) + sin(y))
```

- `Names` holds the names that you declare. A name starts with a letter or one of `√ ∛ ∞ °`, and may go on with more of those, digits, subscripts, underscores and primes. A bad or repeated name fails with a `NameError`.
- A `Function` takes one argument unless you say otherwise, as in `Function("max", :at_least(2))`. To allow `sin^-1 x`, declare `Function("sin", inverse: "arcsin")` and `Function("arcsin")`.
- `parse` returns a `Reading`, which has the `tree`, the `echo` and the `warnings`.
- The tree is an `Expr`, whose cases are `number`, `variable`, `constant`, `negate`, `absolute`, `binary` and `call`. A number keeps its digits as text.
- A `Warning` has the `question` that a convention settled, and the `span` where the two readings part. Its `other_tree` and `other_echo` are the whole formula, read the other way. A span is a range of the text's bytes, from `start` up to `end`.
- `parse` fails with a `Refusal`, which has a `problem` and its `span`. It prints as a message for whoever typed the text.

## Reading a statement
A statement is an equation or an inequality, or several of them joined together. Its *sides* are formulas, with *relations* such as `=` and `<` between them, and its *joiners* are the words `and` and `or`. `parse` refuses a relation and takes a joiner for letters, so call `parse_statement`, which has the same parameters.

```stet
import local/handmath { Names }

fn main() {
  names = Names(variables: ["x", "y"])
  for text in ["-1 ≤ x<4 or y=1/2x", "x == 2"] {
    reading = handmath.parse_statement(text, names) catch refusal {
      Console.print("bytes {refusal.span.start} to {refusal.span.end}: {refusal}")
      continue
    }

    Console.print(reading.echo)
    for warning in reading.warnings { Console.print("{warning}") }
  }
}
```
That program reads the first text with one warning, and refuses the second.
```
(((-1) <= x < 4) or (y = (1 / (2 * x))))
readers differ on where the divisor ends, so this could be (((-1) <= x < 4) or (y = ((1 / 2) * x)))
bytes 2 to 4: two signs can't be in a row, so type just one of =, <, >, <=, >= and !=
```

- `StatementReading` and `StatementWarning` are like `Reading` and `Warning`, but each tree and echo is of the whole statement. Spans count from the start of the whole text.
- The tree is a `Statement`. A chain such as `-1 ≤ x<4` is `chain(Expr, List<Link>)`, which holds its first side and all that follows. Two joined statements are `joined(Joiner, Statement, Statement)`. A text with no relation or joiner gets the reading or the problem that `parse` gives it, and its tree is `formula(Expr)`.
- A `Link` has a `relation`, and the `side` after it.
- A `Relation` is `equal` for `=`, `less` for `<`, `greater` for `>`, `at_most` for `<=` or `≤`, `at_least` for `>=` or `≥`, or `not_equal` for `!=` or `≠`.
- A `Joiner` is `both` for `and`, or `either` for `or`.

demo/main.stet is a longer example, which underlines warnings and refusals, and evaluates the tree. Build it with `stet build demo/main.stet -o tmp/demo`, and try `tmp/demo '6÷2(1+2)' 'x>0 and x<1 or y=2'`. It compares floats exactly, so it calls `0.1+0.2=0.3` false. If you mark answers, allow a tolerance.

## Conventions
Each field of `Conventions` settles one kind of ambiguity. A warning's `Question` has the same name as its field, so you can choose which warnings to show.

| Field | Formula | The default | The other choice |
|-|-|-|-|
| `divisor` | `1/2x` | `:whole_product`, 1/(2x) | `:first_factor`, (1/2)x |
| `exponent` | `e^2x` | `:first_factor`, (e^2)x | `:whole_product`, e^(2x) |
| `argument` | `sin 3x` | `:whole_product`, sin(3x) | `:first_factor`, sin(3)x |
| `argument_at_operator` | `sin x/2`, and so with `*` | `:stops`, sin(x)/2 | `:continues`, sin(x/2) |
| `argument_at_function` | `ln x sin y` | `:stops`, ln(x) sin(y) | `:continues`, ln(x sin(y)) |
| `call_power` | `ln(x)^2` | `:of_result`, (ln x)^2 | `:of_argument`, ln(x^2) |
| `bars` | `\|a\|b\|c\|` | `:side_by_side`, (\|a\|)b(\|c\|) | `:nested`, \|a(\|b\|)c\| |
| `overlapping_names` | `acosh x` | `:longest_first`, acos(hx) | `:longest_last`, a cosh(x) |
| `trailing_number` | `x2`, and so with `x½` | `:factor`, x·2 | `:exponent`, x^2 |
| `e_notation` | `2e-3`, if `e` is declared | `:declared_name`, 2·e − 3 | `:power_of_ten`, 2·10^-3 |
| `joiners` | `A and B or C`, in a statement | `:and_tighter`, (A and B) or C | `:or_tighter`, A and (B or C) |

## What a person may type
### Formulas
A formula may use `+ - * / ^ **`, `− × · ÷`, `() [] {}`, bars for absolute values, superscripts as in `x²`, and a power on a function's name as in `sin^2 x`. A function's argument may be *bare*, which means that it has no brackets, as in `sin x`. A variable before a bracket is a factor, and never a call.

The fraction characters `½ ⅓ ⅔ ¼ ¾ ⅕ ⅖ ⅗ ⅘ ⅙ ⅚ ⅐ ⅛ ⅜ ⅝ ⅞ ⅑ ⅒` may be used, but `⅟`, `↉` and `⁄` can't. Each is one value, with the tree and the echo of that fraction in brackets, so `½x` is `((1 / 2) * x)` under every convention. It counts as a number, so `x½` has the warning that `x2` has.

A name never cuts a number. So if you declare `log2`, its argument is typed `log2 8` or `log2(8)`. With `log` declared too, `log28` is the log of 28, with no warning.

These are refused under every convention, since the text doesn't say what was meant.
- Two numbers can't stand side by side, so `2 1/2`, `2½` and `½2` are refused as `:adjacent_numbers`. For a mixed number, type `(2+½)`.
- A bare argument can't start with a plus sign, or with a minus sign after a power on the function's name. So `sin + x`, `sin^2 + cos^2 x` and `sin^n-1 x` are refused as `:sign_starts_argument`. Type the missing argument, or brackets as in `sin^2(-x)` or `sin^(n-1) x`. A minus may follow an inverse, so `sin^-1 -0.5` is accepted, as `sin -x` is.
- If the power on a function's name is typed after `^` or `**` and has several digits, it can't touch a bare argument, since `cos^22x` may mean cos²2x. So that and `tan^-12x` are refused as `:power_touches_argument`. Put a space after the power, as in `cos^2 2x` or `cos^22 x`, or brackets around the argument.

### Statements
Each side is read just as it would be alone. Any kind of brackets may enclose a statement, but it's never a value, so `(x<1)+2` is refused.

`and` and `or` join statements from the left. Each has to be a whole word in lower case, so `x<1or x>2` has a joiner and `xor` doesn't. A joiner beats a product of declared letters, with no warning. But if you declare `and` or `or` itself, that one is a name, and only the other is a joiner.

These are refused under every convention too.
- Two relations can't be in a row, so `x == 2` and `x => 2` are refused as `:adjacent_signs`. Type `x = 2` or `x >= 2`.
- A chain can't point both ways or have `≠` twice, so `1 < x > 3` and `a ≠ b ≠ 0` are refused as `:bad_chain`. Type `1 < x and x > 3`, or `a ≠ b and b ≠ 0`.
- A joiner can't join a lone formula, so `x = 2 or 3` is refused as `:joined_formula`. Type `x = 2 or x = 3`.
- A side between two relations can't have `and` or `or` inside a longer word, since a joiner may have been meant. So `x=2orx=3`, `x=90°or x=270°` and `0<tand<1` are refused as `:joiner_in_word`. Put spaces around a joiner, type `*` for a product as in `0<2o*r<3`, or type `tan d` for a call. A declared name may hold those letters, as in `0<floorx<3`.
- A comma can't join statements, since it could mean `and` or `or`. So `x=2, y=3` is refused as `:misplaced_symbol`. Type the joiner that you mean.

### Texts that may be misread
These are accepted, but may not be read as they were meant.

| Typed | Read as | Type instead |
|-|-|-|
| `3!=6` | 3 ≠ 6, since there's no factorial | `3*2*1=6`, or a function that you declare |
| `sin (π/2)x` | sin(π/2)·x, since the first brackets end the argument | `sin((π/2)x)` |
| `tan-1(x)` | tan(−1·x), with a warning that shows tan(−1)·x | `tan^-1(x)`, for the inverse |
| `max(1,500)` | The larger of 1 and 500, since a comma only separates arguments | `1500` or `1.5`, for one number |

Likewise, `f(x) = x^2` needs `f` to be declared as a function. If `f` is a variable, the left side is `f * x`, with no warning.

## Limits, and what long texts cost
**Height.** A tree may be 200 levels tall, so that it's safe to recurse over, and a taller one is refused as `:too_deep`. Each term of a long sum adds a level, and a fraction character is two levels tall. In a statement, each side may be that tall, and so may the joiners and chains above the sides, where a chain is one level.

**Ambiguities.** Each ambiguity costs one more parse and one more tree, so a text may have only 100, unless you pass another `max_ambiguities`. A text of over 30,000 bytes may have fewer, since its ambiguities times its bytes may be at most 3,000,000. So 100,000 bytes may have 30. A `max_ambiguities` of over 100 raises the 3,000,000 in proportion. A text with too many is refused as `:too_ambiguous`, with the number that it may have.

**Further parses.** Sometimes one word can only be read the other way if other words change with it. In `acosh^acosh2`, the first word can only be `a cosh` if the second is too. To write such a warning, the parser tries combinations of words, and each one that it tries is a *further parse* of the formula. A text of any length may take `max_ambiguities` further parses in all. If it needs more, it's refused as `:too_ambiguous`.

In a statement, those last two limits are for all the sides together, and a warning about joiners counts as an ambiguity.

**Time and memory.** `2xy + sin 3x` takes about 3 µs, but 100 KB with all the warnings that it may have took up to 3 s. The slowest known text of 100 KB also uses up its further parses, and took 6 to 10 s. So limit the length of what strangers send. With the default `max_ambiguities`, a text of up to 100 KB takes at most 500 MB, and the most that was measured is 400 MB. Those figures are for a native build with names of a few letters. `test/costs.py` measures the long texts on your machine.

## What's proved and what's tested
What's proved holds for every input, and `stet prove` checks it. What's tested was tried on some inputs, by `stet test --scripts`.

The proofs say what an accepted reading can't get wrong. They don't say that a sound formula is accepted, or that it's grouped as you meant. Those are only tested. syntax/rules.stet and syntax/statement_rules.stet define the terms that the proofs use.

### Proved of formulas
These seven rules hold for the tree that `parse` returns, and for the other tree in each warning.
- **A declared name is never read as several shorter names or numbers,** unless it would end inside a number, as `log10` would in `log100`.
- **Two numbers side by side are never accepted,** unless they're a function's power and its argument, as in `sin^2 3x`. A fraction character counts as a number.
- **A fraction character is never pulled apart or rounded.** If the same fraction is also typed out, as in `½x + 1/2`, it's only proved that one of the two stays whole.
- **A bare argument never starts with a plus sign, or with a minus sign after a power other than an inverse's,** so `sin + x` and `sin^n-1 x` are never accepted. That's only tested after a power in brackets, as in `sin^(n)-x`.
- **A typed power of several digits on a function's name never touches a bare argument,** so `cos^22x` is never accepted.
- **No number, name, minus sign, division sign or bar is dropped, added or moved,** except that the `e` of `2e-3` may become `10`. Plus signs, products, powers, commas and brackets are only tested, and so are the digits and the sign of a superscript.
  - Less is proved of a formula that has a power on a function's name anywhere, as in `sin^2 x` or `cos^-1 x`. Its variables, constants, division signs, bars and numbers other than `1` each appear as often as they were typed. Their order is only tested, and so are all its functions, minus signs and `1`s.
- **No tree is over 200 levels tall.**

Two more rules are proved of how `parse` works.
- **Whenever the parser consults a convention, you get a warning.** The exception is a word's split or the `e` of `2e-3`, if changing that alone leaves no formula. Finding other words to change with it is only tested.
- **The step that pairs bars never refuses bars that can be paired.** That step is told which bars have a value before or after them, and which share a pair of brackets. Working that out, and which pairing is chosen, are only tested.

### Proved of statements
These hold for the tree that `parse_statement` returns, and for the other tree in each warning.
- **No side, relation or joiner is dropped, added or moved,** and a declared name is never taken for a joiner. Which other words are joiners is only tested.
- **Each side keeps the seven rules for formulas.**
- **No chain points both ways or has `≠` twice, and no lone formula is joined.**
- **No statement is over 200 levels tall above its sides.**

These hold for `parse_statement` as a whole.
- **Each side of the returned tree has the tree that `parse` returns for that side alone.**
- **Each warning that a side gets alone is given at its place in the whole text,** with the other sides unchanged. That's only tested if the warning needs other words to change too.
- **No side between two relations spells `and` or `or`,** unless a declared name is typed over all of those letters. The reading needn't use that name.
- **Whenever the parser consults `joiners`, you get a warning.**

### Proved of both
- **The parser always ends, and no index or sum in it can fail.** Nothing is proved about how much time or memory it takes. The stack's depth, overflow of counters, and eight assumptions that are written as `panic` calls are checked at run time.
- **The number of warnings times the text's bytes is at most 3,000,000,** or 30,000 times `max_ambiguities` if that's more. That a text within the limit is accepted is only tested.
- **Each echo is printed from the tree that comes with it.** That it's printed correctly is only tested.

### Only tested
These are tried on examples, and on generated formulas, statements, trees and names.
- A sound formula or statement is accepted, and is grouped as this page and your conventions say. That includes joiners, brackets and fraction characters.
- The parser consults a convention wherever this page says that one applies. If two conventions give different trees, there's a warning, and a statement has no extra ones.
- A warning points at the right place, and shows the right other reading. Each warning changes one grouping, so if two conventions differ in several, as in `1/2x + 1/3y` or `ln sin 2x`, none shows the other convention's whole reading.
- The echo parses to the same tree, with no warnings, under every convention. Generated formula trees are tried under all 2,048 combinations of conventions. So is one statement that raises every question, and each generated statement is tried under one combination.
- A refusal says where the trouble is, and deep nesting is refused before the stack runs out. That is tested in a native build. Under `stet test --wasm`, some deep nests run out of stack first.
- The densest known texts of up to 100 KB stay within 500 MB. A long part of a text costs about the same however deeply it's nested, and under either choice of `call_power`.
