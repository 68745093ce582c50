# handmath

A Stet package that parses formulas as people type them, such as `2xy + sin 3x` and `|a|b|c|`, and statements such as `y=mx+b` and `x < -2 or x > 8`. You list the names and choose the conventions. You get an expression tree, a fully parenthesized echo, and a warning that shows the other reading wherever a convention settled a grouping.

## Using it
Add this folder to your project with `stet add PATH local/handmath`.

```stet
import local/handmath { Conventions, Function, Names }

fn main() {
  names = Names(variables: ["x", "y"], constants: ["pi"], functions: [Function("sin")])
  reading = handmath.parse("1/2x + sin y", names, Conventions { divisor: :first_factor })

  Console.print(reading.echo)
  for warning in reading.warnings { Console.print("{warning}") }
}
```
```
(((1 / 2) * x) + sin(y))
readers differ on where the divisor ends, so this could be ((1 / (2 * x)) + sin(y))
```

demo/main.stet also underlines warnings, handles refusals and evaluates the tree, for formulas and statements. Build it with `stet build demo/main.stet -o tmp/demo`, and try `tmp/demo '6÷2(1+2)' 'x>0 and x<1 or y=2'`.

| Type | What it is |
|-|-|
| `Names` | The declared names. A name starts with a letter or one of `√ ∛ ∞ °`, and may go on with digits, subscripts, underscores and primes. A bad or repeated name fails with a `NameError`. |
| `Function` | `Function("ln")`, `Function("max", :at_least(2))`, or `Function("sin", inverse: "arcsin")`, which allows `sin^-1 x`. |
| `Reading` | What `parse` returns: `tree`, `echo` and `warnings`. |
| `Expr` | The tree: `number`, `variable`, `constant`, `negate`, `absolute`, `binary` or `call`. A number keeps its digits as text. |
| `Warning` | Its `question`, the `span` where the readings part, and the whole formula read the other way, as `other_tree` and `other_echo`. |
| `Refusal` | What `parse` and `parse_statement` fail with: a `problem` and its `span`. It prints as a message for whoever typed the formula. |

Formulas may use `+ - * / ^ **`, `− × · ÷`, `() [] {}`, bars, superscripts as in `x²`, the fraction characters `½ ⅓ ⅔ ¼ ¾ ⅕ ⅖ ⅗ ⅘ ⅙ ⅚ ⅐ ⅛ ⅜ ⅝ ⅞ ⅑ ⅒`, and powers of functions as in `sin^2 x`. A span counts bytes. Two numbers side by side, as in `2 1/2`, are refused.

A fraction character is one value, with the tree and the echo of that fraction in brackets. So `½x` is `((1 / 2) * x)` under every convention. It counts as a number, so `2½` and `½2` are refused, and `x½` has the warning that `x2` has. For a mixed number, type `(2+½)`. The characters `⅟`, `↉` and `⁄` can't be used.

A name never cuts a number. So if you declare `log2`, its argument is typed `log2 8` or `log2(8)`. With `log` declared too, `log28` is the log of 28, with no warning.

## Statements
`parse` refuses `y=2x`. To accept equations and inequalities too, call `parse_statement`, which takes the same arguments.

```stet
reading = handmath.parse_statement("-1 ≤ x<4 or y=2x", names)
Console.print(reading.echo)  // (((-1) <= x < 4) or (y = (2 * x)))
```

| Type | What it is |
|-|-|
| `StatementReading`, `StatementWarning` | Like `Reading` and `Warning`, but each tree and echo is of the whole statement. Spans count from the start of the whole text. |
| `Statement` | The tree: `formula(Expr)` for a lone formula, `chain(Expr, List<Link>)` for a first side and all that follows it, or `joined(Joiner, Statement, Statement)`. |
| `Link` | A `relation`, and the `side` after it. |
| `Relation` | `equal` for `=`, `less` for `<`, `greater` for `>`, `at_most` for `<=` or `≤`, `at_least` for `>=` or `≥`, and `not_equal` for `!=` or `≠`. |
| `Joiner` | `both` for `and`, and `either` for `or`. |

Each side is a formula, which is read just as it would be alone. Any kind of brackets may enclose a statement, but it's never a value, so `(x<1)+2` is refused.

`and` and `or` join statements from the left. Each has to be a whole word in lower case, so `x<1or x>2` has a joiner and `xor` doesn't. A joiner beats a product of declared letters, but if you declare `and` or `or` itself, it's that name.

| Refused | As | Type instead |
|-|-|-|
| `x == 2`, `x => 2` | `:adjacent_signs` | `x = 2`, `x >= 2` |
| `1 < x > 3`, `a ≠ b ≠ 0` | `:bad_chain` | `1 < x and x > 3`, `a ≠ b and b ≠ 0` |
| `x = 2 or 3` | `:joined_formula` | `x = 2 or x = 3` |

## Conventions
Each field of `Conventions` has a `Question` of the same name, so you can choose which warnings to show.

| Field | Formula | The default | The other choice |
|-|-|-|-|
| `divisor` | `1/2x` | `:whole_product`, 1/(2x) | `:first_factor`, (1/2)x |
| `exponent` | `e^2x` | `:first_factor`, (e^2)x | `:whole_product`, e^(2x) |
| `argument` | `sin 3x` | `:whole_product`, sin(3x) | `:first_factor`, sin(3)x |
| `argument_at_operator` | `sin x/2`, and so with `*` | `:stops`, sin(x)/2 | `:continues`, sin(x/2) |
| `argument_at_function` | `ln x sin y` | `:stops`, ln(x) sin(y) | `:continues`, ln(x sin(y)) |
| `call_power` | `ln(x)^2` | `:of_result`, (ln x)^2 | `:of_argument`, ln(x^2) |
| `bars` | `\|a\|b\|c\|` | `:side_by_side`, (\|a\|)b(\|c\|) | `:nested`, \|a(\|b\|)c\| |
| `overlapping_names` | `acosh x` | `:longest_first`, acos(hx) | `:longest_last`, a cosh(x) |
| `trailing_number` | `x2`, and so with `x½` | `:factor`, x·2 | `:exponent`, x^2 |
| `e_notation` | `2e-3`, if `e` is declared | `:declared_name`, 2·e − 3 | `:power_of_ten`, 2·10^-3 |
| `joiners` | `A and B or C`, in a statement | `:and_tighter`, (A and B) or C | `:or_tighter`, A and (B or C) |

## Limits
- An argument without brackets can't start with a plus sign, or with a minus sign after a power on the function's name. So `sin + x`, `sin^2 + cos^2 x` and `sin^n-1 x` are refused under every convention, as `:sign_starts_argument`. Type the missing argument, or brackets as in `sin^2(-x)` or `sin^(n-1) x`. A minus may follow an inverse, so `sin^-1 -0.5` is accepted, as `sin -x` is.
- A tree may be 200 levels tall, so that it's safe to recurse over. Each term of a long sum adds a level, and a fraction character is two levels tall. In a statement, each side may be that tall, and so may the joiners and chains above them, where a chain is one level.
- A formula may have 100 ambiguities, unless you pass `parse` another `max_ambiguities`. Each costs one more parse and one more tree. `2xy + sin 3x` takes about 3 µs, but 100 KB with 100 warnings takes a second and up to 500 MB, so limit the length of what strangers send.
- One word's other reading may need other words to change too, as in `acosh^acosh2`. Finding those may take up to `max_ambiguities` more parses in all, and past that the formula is refused.
- In a statement, both of those limits are for all the sides together, and a warning about joiners counts as an ambiguity.
- `x=2, y=3` is refused, since the comma could mean `and` or `or`. Type the one that you mean.
- `f(x) = x^2` needs `f` declared as a function. If `f` is a variable, the left side is `f * x`.

## What's proved and what's tested
These are proved of `parse`, for its tree and for the other tree in each warning. syntax/rules.stet defines the terms.
- **A declared name is never read as several shorter pieces,** unless it would end inside a number, as `log10` would in `log100`.
- **No formula with two numbers side by side is accepted,** unless they're a function's power and its argument, as in `sin^2 3x`. A fraction character counts as a number.
- **A fraction character is never pulled apart or rounded:** the tree divides just its numerator by just its denominator, at least as often as the character was typed. If the same fraction is also typed out, as in `½x + 1/2`, it's only tested that the character is the one that stays whole.
- **No reading has a plus sign straight after a function's name, or either sign straight after a power on it that has no brackets,** apart from a minus after the power `-1`. Powers in brackets, as in `sin^(n)-x`, are only tested. So are which superscript means `-1`, and that the refusal points at the sign.
- **Nothing is dropped, added or moved.** The tree has the numbers, names, minus signs, division signs and bars that were typed, in their order, except that an `e` or `E` after a number may become the `10` of a power of ten. If a formula has a power on a function's name, it's only proved that each appears as often as was typed, and that leaves out functions, minus signs and `1`, which `cos^-1` replaces. Plus signs, products, powers, brackets and the values of superscripts are only tested.
- **No tree is over 200 levels tall,** and each comes with its own echo.

Also proved:
- **Each question that a convention answers is recorded, and gets a warning with the tree that the other answer gives.** The exception is a question about a word's letters, when changing that answer alone leaves no formula. Finding other words to change with it is only tested, against trying every set of answers. It's also only tested that the parser asks wherever it should, and that the other answer gives another tree.
- **Bars that can be paired are never refused as unpaired,** given which of them have a value before or after, and which share a pair of brackets. Working that out, and the pairing itself, are only tested, against a search of all pairings.
- **`parse` always ends, and no index or sum in it can fail.** The stack's depth, overflow of counters, and four assumptions that are written as `panic` calls are checked at run time. A fifth `panic`, in the pairing of bars, is proved to be out of reach.

These are proved of `parse_statement`, for its tree and for the other tree in each warning. syntax/statement_rules.stet defines the terms.
- **No side, sign or joiner is dropped, added or moved,** and a declared name is never taken for a joiner. Which other words are joiners, and how joiners and brackets group the chains, are only tested.
- **Each side keeps the six rules that are proved of `parse`'s trees.**
- **No chain points both ways or has `≠` twice, and no lone formula is joined.**
- **No statement is over 200 levels tall above its sides,** and each comes with its own echo.

Also proved of it:
- **Each side of its tree is the tree that `parse` gives for that side's text alone.**
- **Each question that a side raises alone gets a warning at its place in the whole text, with the statement that the other answer gives.** The exception for a word's letters is the same as above. The place and the reading of a warning about joiners are only tested, and so is that there are no other warnings.
- **It always ends, and no index or sum in it can fail,** with the same checks at run time as `parse`, and three more `panic` calls.

Only tested, on examples and on generated formulas, trees and names:
- A sound formula or statement is accepted, and is grouped as this page says. Statements are compared with a model that's built from what `parse` makes of each side. Each convention for a product, an argument or a power is tried with every kind of value around it. A fraction character is grouped as a whole number in its place would be, apart from being no part of a word or a power of ten.
- The echo parses to the same tree, with no warnings, under all 2,048 combinations of conventions. Each generated statement is tried under one of them, and one that raises every question under all.
- If two conventions give different trees, there's a warning. Each warning changes one grouping, so if they differ in several, as in `1/2x + 1/3y` or `ln sin 2x`, none shows the other convention's whole reading.
- A refusal says where the trouble is, and deep nesting is refused before the stack runs out.
