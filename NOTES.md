# Notes

## Rules that must always hold
These hold for formulas and for statements.
1. A name that I declared is never read as several shorter names. But a name never cuts a number in two.
2. Two numbers side by side are never multiplied silently.
3. A fraction character, such as `½`, is a number, and is never pulled apart or rounded in a reading or a warning.
4. If another convention would group my text differently, I get a warning that shows the text with that grouping changed.
5. The echo parses to the same tree under every convention, with no warnings.
6. Bars that can be paired are paired, and nothing that I typed is dropped or reordered, be it a value, a side, a relation or a joiner.
7. Whatever is typed, I get a reading or a refusal that says where the trouble is, and never a crash.
8. No reading or warning starts a bare argument with a plus sign, with a minus sign after a power on the function's name, or straight after a typed power of several digits. The one exception is a minus after an inverse.
9. Each side of a statement has just the tree and the warnings that it has when parsed alone. Nothing on one side changes how another is read.
10. An `and` or `or` that I typed between two comparisons never silently becomes a product of letters. The exception is where a declared name is typed over those letters without cutting a number, even if no split of the word uses that name. So with `ab`, `bor`, `ry` and `o` declared, the middle of `0<abory<1` is `ab * o * ry`. With `or2` declared, `x=1or2=y` is accepted and `x=1or23=y` is refused.
11. Under the default limit on ambiguities, a text of up to 100 KB takes at most 500 MB.

## Other rules
These are the ones that neither SPEC.md nor README.md gives.

### Numbers and operators
- `.5` becomes `0.5`, and `5.` is refused.
- `-x^2` is `-(x^2)`, `a^b^c` is `a^(b^c)` and `a/b/c` is `(a/b)/c`, under every convention and with no warning.
- A minus sign belongs to the first factor, so `-2x` is `(-2) * x`. A leading plus sign is dropped, unless it would start a bare argument.
- Spaces don't group, so `1/2 x` reads as `1/2x` does. But `x 2` and `2e - 3` have only their plain meanings.
- Brackets part two numbers, so `2(3)`, `2(½)` and `½(2)` are products. A space or a superscript doesn't, so `2 ½` and `x²½` are refused.
- A fraction character acts as a number, and not as brackets. So the conventions say how far the argument and the exponent reach in `sin ½x` and `e^½x`, `(x+1)½` and `|x|½` have the warning that `x2` has, and `sin^2½x` is the square of `sin(½x)`. Unlike a digit, it ends a word and is no part of a power of ten, so `2e-½` is `2e - ½`, and is refused if `e` isn't declared.
- If `e` or `E` isn't declared, `2e-3` or `2E-3` is `2 * 10^-3`, with no warning. A longer declared name beats a power of ten, so with `e2` declared, `3e2` is `3 * e2`.
- An exponent ends at a written operator or a function, and one that's bracketed or raised takes no more factors.

### Words
- Names are matched exactly, with no folding of case or accents. A space always ends a name.
- A long name gives way if it would leave letters that aren't names. With `a`, `ab` and `bc`, `abc` is `a * bc`.
- Each stretch of a word in which names overlap is a question of its own, so `acoshxacoshy` has two warnings about its letters. In the next three rules, it counts as a word.
- A word's split is chosen before the grammar is. If the chosen split makes no formula, the formula is refused.
- A warning about a word, or about the `e` of `2e-3`, changes as few other words as it takes to make a formula, and further parses find those. There's no warning only if every such reading is refused. So `acosh+x` and `acosh^22x` have none about their letters, and `acosh-x` has one.
- A split that neither choice of `overlapping_names` gives gets no warning. With `hx` declared, `acoshx` is `acos(hx)` from either end, and `a cosh(x)` isn't shown.

### Functions and bars
- A power on a function's name is one number, fraction character, name or bracketed formula, with an optional sign. It applies before a power that follows the call's brackets, so `sin²(x)^0.5` is the root of a square. Only the digits that were typed count toward its several, so `sin^.5x` is accepted and `sin^0.5x` is refused. Only `-1`, spelled so, means the inverse, though it may be raised or bracketed. If the function has no inverse, that's the refusal, whatever sign follows.
- If a function comes after `*` or `/`, with or without a sign, as in `ln x/ln 2`, then `argument_at_function` alone says whether a bare argument goes on. Inside a bare argument, a divisor ends at the next function.
- Bars aren't a function's brackets, so `ln|x|y` has a bare argument. They pair only within one pair of brackets and one argument.
- A bar between a value and a plus sign closes, so `|x|+2|y|` is always a sum and has no warning, while `|x|-2|y|` has one. If the bars couldn't then be paired, as in `2|+3|`, any such bar in the same brackets may open.

### Warnings
- Warnings are in the order of their places in the text.
- A text is refused as too deep if the other reading in one of its warnings would be.
- Where both joiners are used directly inside the same brackets, or outside all brackets, there's one warning. Its span is the first joiner there that differs from the one before, and its reading regroups only those joiners.

### Statements
- The word that a joiner has to fill runs on through digits, points and `°`. So `x<½or½<x` has a joiner, but `x1or`, `or2`, `1e3or` and `90°or` don't.
- Two relations in a row are refused with both as the span, even with a space between them. A `!` is only part of a relation straight before `=`.
- A bad chain is refused at the first relation that makes it so. `=` and `≠` point neither way, so `a < b ≠ c` is accepted and `a < b = c > d` isn't.
- A missing value is refused at the relation, joiner or bracket that stands in its place, or at the end of the text.
- The span of a joined formula, or of a side that's too deep, has its brackets but not the spaces around it.
- A statement inside 400 or more pairs of brackets is refused as too deep. That refusal, like the one for too many joiners, has the whole text as its span.
- A statement that's used as a value is refused as a misplaced symbol. The span is its first relation or joiner if a side or a relation comes before its brackets, as in `sin(x<1)`, and otherwise what follows them, as in `(x<1)+2`.
- If a statement has several faults, those in its brackets and two relations in a row are reported first, then those inside a side, then a joiner inside a word, and then the rest.
