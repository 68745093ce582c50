# Notes

## Rules that must always hold
1. A name that I declared is never read as several shorter names. But a name never cuts a number in two.
2. Two numbers side by side are never multiplied silently. A fraction character, such as `½`, is a number.
3. If another convention would group my formula differently, I get a warning that shows the formula with that grouping changed.
4. The echo parses to the same tree under every convention, with no warnings.
5. Bars that can be paired are paired, and nothing that I typed is dropped or reordered.
6. Whatever is typed, I get a reading or a refusal that says where the trouble is, and never a crash.
7. A plus sign straight after a function's name, or either sign straight after its power, is never taken as the start of its argument. The one exception is a minus after an inverse.
8. Each side of a statement has just the tree and the warnings that it has when parsed alone. Nothing on one side changes how another is read, and no side, sign or joiner is dropped or moved.
9. Rules 1 to 7 and 11 hold for statements too.
10. A fraction character is never pulled apart or rounded, in a formula, a statement or any warning.
11. No reading or warning has a typed power of several digits on a function's name that runs straight into a bare argument.
12. An `and` or `or` that I typed between two comparisons never silently becomes a product of letters. The exception is where a declared name is typed over those letters, even if no split of the word uses that name.
13. Under the default limit on ambiguities, a formula or statement of up to 100 KB takes at most 500 MB.

## Other rules
- An equation isn't a formula. `parse` refuses `=` and `<`, and reads `and` and `or` as letters. Only `parse_statement` reads statements.
- `-x^2` is `-(x^2)`, `a^b^c` is `a^(b^c)` and `a/b/c` is `(a/b)/c`, under every convention and with no warning.
- `2(3)`, `2(½)` and `½(2)` are products, because their brackets say so. `2 ½`, `½¼` and `x²½` are refused, as `2½` is.
- A fraction character doesn't count as brackets. So in `sin ½x` and `e^½x`, the conventions say how far the argument and the exponent reach.
- A fraction character that touches a variable, a constant, a closing bracket or a closing bar before it is a trailing number, so `(x+1)½` has the warning that `(x+1)2` has.
- A function's power and its argument aren't multiplied, so either or both may be a fraction character. `sin^2½x` is the square of `sin(½x)`.
- A fraction character ends a word, and is no part of a power of ten. So `2e-½` is `2e - ½`, and is refused if `e` isn't declared.
- Names are matched exactly, with no folding of case or accents. A space always ends a name.
- Spaces don't group, so `1/2 x` reads as `1/2x` does. But `x 2` and `2e - 3` have only their plain meanings.
- A long name gives way if it would leave letters that aren't names. With `a`, `ab` and `bc`, `abc` is `a * bc`.
- Each stretch of a word in which names overlap is a question of its own, so `acoshxacoshy` has two warnings about its letters. In the next two rules, it counts as a word.
- A word's split is chosen before the grammar is. If the chosen split makes no formula, the formula is refused.
- A word's warning changes as few other words as it takes to make a formula, and there's no warning only if no such change does. The same goes for the `e` of `2e-3`. If that search needs more than `max_ambiguities` further parses in all, the formula is refused as too ambiguous.
- A long text's lower limit on ambiguities doesn't lower that allowance of further parses.
- A split that neither choice of `overlapping_names` gives gets no warning. With `hx` declared, `acoshx` is `acos(hx)` from either end, and `a cosh(x)` isn't shown.
- A warning never shows a reading whose sign or power is refused. So `acosh+x` and `acosh^22x` have no warning about their letters, and `acosh-x` has one.
- A variable before a bracket is a factor, and never a call.
- A minus sign belongs to the first factor, so `-2x` is `(-2) * x`. A leading plus sign is dropped, unless it would start a bare argument.
- An exponent ends at a written operator or a function, and one that's bracketed or raised takes no more factors.
- If a function comes after `*` or `/`, with or without a sign, as in `ln x/ln 2`, then `argument_at_function` alone says whether a bare argument goes on.
- Inside a bare argument, a divisor ends at the next function.
- Bars aren't a function's brackets, so `ln|x|y` has a bare argument. They pair only within one pair of brackets and one argument.
- A bar between a value and a plus sign closes, so `|x|+2|y|` is always a sum and has no warning, while `|x|-2|y|` has one. If the bars couldn't then be paired, as in `2|+3|`, any such bar in the same brackets may open.
- A power on a function's name is one number, fraction character, name or bracketed formula, with an optional sign. Only `-1`, spelled so, means the inverse, though it may be raised or bracketed. If the function has none, that's the refusal, whatever sign follows.
- Only the digits that were typed count toward a power's several, so `sin^.5x` is accepted and `sin^0.5x` is refused.
- That power applies before one that follows the call's brackets, so `sin²(x)^0.5` is the root of a square.
- A declared name beats a power of ten, so with `e2` declared, `3e2` is `3 * e2`.
- If `e` or `E` isn't declared, `2e-3` or `2E-3` is a power of ten, with no warning. Its tree is `2 * 10^-3`.
- `.5` becomes `0.5`, and `5.` is refused. A comma only separates arguments.
- Warnings are in the order of their places in the formula.
- A formula is refused as too deep if the other reading in one of its warnings would be.

## Other rules for statements
- A joiner is a whole word, and a word runs on through digits, points and `°`. So `x<1or x>2` and `x<½or½<x` have a joiner, but `xor`, `x1or`, `or2`, `1e3or` and `90°or` don't.
- Between two signs, a declared name holds a joiner's letters if it's typed there, whichever split is chosen, unless it would cut a number. So with `or2` declared, `x=1or2=y` is accepted and `x=1or23=y` is refused.
- A joiner beats a product of declared letters, with no warning. Declaring `and` or `or` makes that one a name, and leaves the other a joiner.
- Two signs in a row are refused with both as the span, even with a space between them. A `!` is only a sign straight before `=`.
- A bad chain is refused at the first sign that makes it so. `=` and `≠` point neither way, so `a < b ≠ c` is accepted and `a < b = c > d` isn't.
- A missing value is refused at the sign, joiner or bracket that stands in its place, or at the end of the text.
- The span of a joined formula, or of a side that's too deep, has its brackets but not the spaces around it.
- A statement inside 400 or more pairs of brackets is refused as too deep. That refusal, like the one for too many joiners, has the whole text as its span.
- A statement that's used as a value is refused as a misplaced symbol. The span is its first sign or joiner if a side or a sign comes before its brackets, as in `sin(x<1)`, and otherwise what follows them, as in `(x<1)+2`.
- If a statement has several faults, those in its brackets and two signs in a row are reported first, then those inside a side, then a joiner inside a word, and then the rest.
- Where both joiners are used directly inside the same brackets, or outside all brackets, there's one warning. Its span is the first joiner there that differs from the one before, and its reading regroups only those joiners.
- That warning counts toward `max_ambiguities`, and all the sides share one allowance of further parses.
- A text with no sign or joiner gets the reading or the problem that `parse` gives it.
