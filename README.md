# handmath

A Stet package that parses formulas as people type them, such as `2xy + sin 3x` and `|a|b|c|`, and statements such as `y=mx+b` and `x < -2 or x > 8`. You list the names and choose the conventions. You get an expression tree, a fully parenthesized echo, and a warning that shows the other reading wherever a convention settled a grouping.

## Using it
Add this folder to your project with `stet add PATH local/handmath`.

```stet
import local/handmath { Conventions, Function, Names }

fn main() {
  names = Names(variables: ["x", "y"], constants: ["pi"], functions: [Function("sin")])
  reading = handmath.parse("1/2x + sin y", names, Conventions { divisor: :first_factor })

  Console.print(reading.echo)
  for warning in reading.warnings { Console.print("{warning}") }
}
```
```
(((1 / 2) * x) + sin(y))
readers differ on where the divisor ends, so this could be ((1 / (2 * x)) + sin(y))
```

demo/main.stet also underlines warnings, handles refusals and evaluates the tree, for formulas and statements. Build it with `stet build demo/main.stet -o tmp/demo`, and try `tmp/demo '6÷2(1+2)' 'x>0 and x<1 or y=2'`. It compares floats exactly, so it calls `0.1+0.2=0.3` false. If you mark answers, allow a tolerance.

| Type | What it is |
|-|-|
| `Names` | The declared names. A name starts with a letter or one of `√ ∛ ∞ °`, and may go on with digits, subscripts, underscores and primes. A bad or repeated name fails with a `NameError`. |
| `Function` | `Function("ln")`, `Function("max", :at_least(2))`, or `Function("sin", inverse: "arcsin")`, which allows `sin^-1 x`. |
| `Reading` | What `parse` returns: `tree`, `echo` and `warnings`. |
| `Expr` | The tree: `number`, `variable`, `constant`, `negate`, `absolute`, `binary` or `call`. A number keeps its digits as text. |
| `Warning` | Its `question`, the `span` where the readings part, and the whole formula read the other way, as `other_tree` and `other_echo`. |
| `Refusal` | What `parse` and `parse_statement` fail with: a `problem` and its `span`. It prints as a message for whoever typed the formula. |

Formulas may use `+ - * / ^ **`, `− × · ÷`, `() [] {}`, bars, superscripts as in `x²`, the fraction characters `½ ⅓ ⅔ ¼ ¾ ⅕ ⅖ ⅗ ⅘ ⅙ ⅚ ⅐ ⅛ ⅜ ⅝ ⅞ ⅑ ⅒`, and powers of functions as in `sin^2 x`. A span counts bytes. Two numbers side by side, as in `2 1/2`, are refused.

A fraction character is one value, with the tree and the echo of that fraction in brackets. So `½x` is `((1 / 2) * x)` under every convention. It counts as a number, so `2½` and `½2` are refused, and `x½` has the warning that `x2` has. For a mixed number, type `(2+½)`. The characters `⅟`, `↉` and `⁄` can't be used.

A name never cuts a number. So if you declare `log2`, its argument is typed `log2 8` or `log2(8)`. With `log` declared too, `log28` is the log of 28, with no warning.

## Statements
`parse` refuses `y=2x`. To accept equations and inequalities too, call `parse_statement`, which takes the same arguments.

```stet
reading = handmath.parse_statement("-1 ≤ x<4 or y=2x", names)
Console.print(reading.echo)  // (((-1) <= x < 4) or (y = (2 * x)))
```

| Type | What it is |
|-|-|
| `StatementReading`, `StatementWarning` | Like `Reading` and `Warning`, but each tree and echo is of the whole statement. Spans count from the start of the whole text. |
| `Statement` | The tree: `formula(Expr)` for a lone formula, `chain(Expr, List<Link>)` for a first side and all that follows it, or `joined(Joiner, Statement, Statement)`. |
| `Link` | A `relation`, and the `side` after it. |
| `Relation` | `equal` for `=`, `less` for `<`, `greater` for `>`, `at_most` for `<=` or `≤`, `at_least` for `>=` or `≥`, and `not_equal` for `!=` or `≠`. |
| `Joiner` | `both` for `and`, and `either` for `or`. |

Each side is a formula, which is read just as it would be alone. Any kind of brackets may enclose a statement, but it's never a value, so `(x<1)+2` is refused.

`and` and `or` join statements from the left. Each has to be a whole word in lower case, so `x<1or x>2` has a joiner and `xor` doesn't. A joiner beats a product of declared letters, but if you declare `and` or `or` itself, it's that name.

| Refused | As | Type instead |
|-|-|-|
| `x == 2`, `x => 2` | `:adjacent_signs` | `x = 2`, `x >= 2` |
| `1 < x > 3`, `a ≠ b ≠ 0` | `:bad_chain` | `1 < x and x > 3`, `a ≠ b and b ≠ 0` |
| `x=2orx=3`, `x=90°or x=270°` | `:joiner_in_word` | `x=2 or x=3`, `x=90° or x=270°` |
| `x = 2 or 3` | `:joined_formula` | `x = 2 or x = 3` |

## Conventions
Each field of `Conventions` has a `Question` of the same name, so you can choose which warnings to show.

| Field | Formula | The default | The other choice |
|-|-|-|-|
| `divisor` | `1/2x` | `:whole_product`, 1/(2x) | `:first_factor`, (1/2)x |
| `exponent` | `e^2x` | `:first_factor`, (e^2)x | `:whole_product`, e^(2x) |
| `argument` | `sin 3x` | `:whole_product`, sin(3x) | `:first_factor`, sin(3)x |
| `argument_at_operator` | `sin x/2`, and so with `*` | `:stops`, sin(x)/2 | `:continues`, sin(x/2) |
| `argument_at_function` | `ln x sin y` | `:stops`, ln(x) sin(y) | `:continues`, ln(x sin(y)) |
| `call_power` | `ln(x)^2` | `:of_result`, (ln x)^2 | `:of_argument`, ln(x^2) |
| `bars` | `\|a\|b\|c\|` | `:side_by_side`, (\|a\|)b(\|c\|) | `:nested`, \|a(\|b\|)c\| |
| `overlapping_names` | `acosh x` | `:longest_first`, acos(hx) | `:longest_last`, a cosh(x) |
| `trailing_number` | `x2`, and so with `x½` | `:factor`, x·2 | `:exponent`, x^2 |
| `e_notation` | `2e-3`, if `e` is declared | `:declared_name`, 2·e − 3 | `:power_of_ten`, 2·10^-3 |
| `joiners` | `A and B or C`, in a statement | `:and_tighter`, (A and B) or C | `:or_tighter`, A and (B or C) |

## Limits
- An argument without brackets can't start with a plus sign, or with a minus sign after a power on the function's name. So `sin + x`, `sin^2 + cos^2 x` and `sin^n-1 x` are refused under every convention, as `:sign_starts_argument`. Type the missing argument, or brackets as in `sin^2(-x)` or `sin^(n-1) x`. A minus may follow an inverse, so `sin^-1 -0.5` is accepted, as `sin -x` is.
- A typed power of several digits on a function's name can't touch an argument that has no brackets, since `cos^22x` may mean cos²2x. So that and `tan^-12x` are refused under every convention, as `:power_touches_argument`. Put a space after the power, as in `cos^2 2x` or `cos^22 x`, or brackets around the argument.
- A tree may be 200 levels tall, so that it's safe to recurse over. Each term of a long sum adds a level, and a fraction character is two levels tall. In a statement, each side may be that tall, and so may the joiners and chains above them, where a chain is one level.
- A formula may have 100 ambiguities, unless you pass `parse` another `max_ambiguities`. Each costs one more parse and one more tree.
- A text of over 30,000 bytes may have fewer: its ambiguities times its bytes may be at most 3,000,000, so 100,000 bytes may have 30. With more, it's refused as `:too_ambiguous`, with the number that it may have. A `max_ambiguities` of over 100 raises the 3,000,000 in proportion.
- One word's other reading may need other words to change too, as in `acosh^acosh2`. Finding those may take up to `max_ambiguities` more parses in all, and past that the formula is refused.
- In a statement, those limits are for all the sides together, and a warning about joiners counts as an ambiguity.
- Under the default limit, a formula or statement of up to 100 KB takes at most 500 MB, and the most that was measured is 400 MB. `2xy + sin 3x` takes about 3 µs, but 100 KB with all the warnings that it may have took up to 3 s. The slowest known text of 100 KB also uses up the further parses, and took 6 to 10 s. So limit the length of what strangers send. Those figures are for a native build with names of a few letters. `test/costs.py` measures the long texts on your machine.
- A side between two signs can't have `and` or `or` inside a longer word, since a joiner may have been meant. So `x=2orx=3` and `0<tand<1` are refused under every convention, as `:joiner_in_word`. Put spaces around a joiner, or type `*` for a product, as in `0<2o*r<3`, and write `tan d` for a call. A declared name may hold those letters, as in `0<floorx<3`.
- `x=2, y=3` is refused, since the comma could mean `and` or `or`. Type the one that you mean.
- `f(x) = x^2` needs `f` declared as a function. If `f` is a variable, the left side is `f * x`.

These are accepted, but may not be read as they were meant.

| Typed | Read as | Type instead |
|-|-|-|
| `3!=6` | 3 ≠ 6, since there's no factorial | `3*2*1=6`, or a function that you declare |
| `sin (π/2)x` | sin(π/2)·x, since the first brackets end the argument | `sin((π/2)x)` |
| `tan-1(x)` | tan(−1·x), with a warning that shows tan(−1)·x | `tan^-1(x)`, for the inverse |
| `max(1,500)` | The larger of 1 and 500, since a comma only separates arguments | `1500` or `1.5`, for one number |

## What's proved and what's tested
The proofs say what an accepted reading can't get wrong. They don't say that a sound formula is accepted, or that it's grouped as you meant. Those are only tested. syntax/rules.stet and syntax/statement_rules.stet define the terms.

### Proved of formulas
These seven rules hold for the tree that `parse` returns, and for the other tree in each warning.
- **A declared name is never read as several shorter pieces,** unless it would end inside a number, as `log10` would in `log100`.
- **Two numbers side by side are never accepted,** unless they're a function's power and its argument, as in `sin^2 3x`. A fraction character counts as a number.
- **A fraction character is never pulled apart or rounded.** If the same fraction is also typed out, as in `½x + 1/2`, it's only proved that one of the two stays whole.
- **A function's argument never starts with a sign that Limits rules out,** as in `sin + x` or `sin^n-1 x`. That's only tested after a power in brackets, as in `sin^(n)-x`.
- **A typed power of several digits on a function's name never touches an argument that has no brackets,** so `cos^22x` is never accepted.
- **No number, name, minus sign, division sign or bar is dropped, added or moved,** except that the `e` of `2e-3` may become `10`. Plus signs, products, powers, commas and brackets are only tested, and so are the digits and the sign of a superscript.
  - Less is proved of a formula that has a power on a function's name anywhere, as in `sin^2 x` or `cos^-1 x`. Its variables, constants, division signs, bars and numbers other than `1` each appear as often as they were typed. Their order is only tested, and so are all its functions, minus signs and `1`s.
- **No tree is over 200 levels tall.**

These hold for `parse` as a whole.
- **Whenever the parser consults a convention, you get a warning.** The exception is a word's split or the `e` of `2e-3`, if changing that alone leaves no formula. Finding other words to change with it is only tested.
- **Bars that can be paired are never refused as unpaired,** given which of them have a value before or after, and which share a pair of brackets. Working that out, and the pairing itself, are only tested.

### Proved of statements
These hold for the tree that `parse_statement` returns, and for the other tree in each warning.
- **No side, sign or joiner is dropped, added or moved,** and a declared name is never taken for a joiner. Which other words are joiners is only tested.
- **Each side keeps the seven rules for formulas.**
- **No chain points both ways or has `≠` twice, and no lone formula is joined.**
- **No statement is over 200 levels tall above its sides.**

These hold for `parse_statement` as a whole.
- **Each side of the returned tree is just what `parse` makes of that side alone.**
- **Each warning that a side gets alone is given at its place in the whole text,** with the other sides unchanged. That's only tested if the warning needs other words to change too.
- **No side between two signs spells `and` or `or`,** unless a declared name that's typed there holds all of those letters.
- **Whenever the parser consults `joiners`, you get a warning.**

### Proved of both
- **The parser always ends, and no index or sum in it can fail.** Nothing is proved about how much time or memory it takes. The stack's depth, overflow of counters, and eight assumptions that are written as `panic` calls are checked at run time.
- **The number of warnings times the text's bytes is at most 3,000,000,** or 30,000 times `max_ambiguities` if that's more. That a text within the limit is accepted is only tested.
- **Each echo is printed from the tree that comes with it.** That it's printed correctly is only tested.

### Only tested
These are tried on examples, and on generated formulas, statements, trees and names.
- A sound formula or statement is accepted, and is grouped as this page and your conventions say. That includes joiners, brackets and fraction characters.
- The parser consults a convention wherever this page says that one applies. If two conventions give different trees, there's a warning, and a statement has no extra ones.
- A warning points at the right place, and shows the right other reading. Each warning changes one grouping, so if two conventions differ in several, as in `1/2x + 1/3y` or `ln sin 2x`, none shows the other convention's whole reading.
- The echo parses to the same tree, with no warnings, under every convention. Generated formula trees are tried under all 2,048 combinations of conventions. So is one statement that raises every question, and each generated statement is tried under one combination.
- A refusal says where the trouble is, and deep nesting is refused before the stack runs out.
- The densest known texts of up to 100 KB stay within 500 MB. A long part of a text costs about the same however deeply it's nested, and under either choice of `call_power`.
