# Reviews

## 2027-01-08, of commit 36740a1
I found no wrong reading, missing warning or panic. I found two bugs in what a long formula costs.

### Bugs
Both use the variables `x` and `y`, `Function("sin")`, `Function("max", :at_least(2))` and the default `max_ambiguities`. The inputs are written in Python. Each was measured at least twice, with a built caller that calls `parse` once and prints only the number of warnings. Nobody would type these, but a stranger could send them, and README.md's figures are what a caller would choose a length limit by.

**1. With `call_power: :of_argument`, 100 KB takes nearly two minutes.**
- Input: `"sin(" * 90 + "max(" + ",".join(["x" * 15] * 6200) + ")" + ")^2" * 90`, which is 99,834 bytes and has 90 warnings.
- Right answer: a reading in seconds. README.md says that 100 KB with 100 warnings takes a second. Under the default conventions, this same text takes 2.5 s, and has as many warnings.
- What it did: it took 99 s, 110 s and 126 s in three runs. With 600 in place of 6200, the text is 10 KB, and one run took 3.5 s against 0.2 s.

**2. 100 KB can take 1.25 GB, where README.md promises at most 500 MB.**
- Input: `"max(" + ",".join(["x" * 99] * 990 + ["1/2x"] * 100) + ")"`, which is 99,504 bytes and has 100 warnings, under the default conventions.
- Right answer: "a second and up to 500 MB", as README.md says under Limits.
- What it did: it peaked at 1,250 MB, and took 2.4 to 3.3 s. With `["2xy+3x-y"] * 11000` in place of the long products, it peaked at 825 MB.

### For the owner to decide
README.md or NOTES.md allows each of these, but each could hurt a user.
- **An `or` that touches a name is lost without a warning.** With `o` and `r` declared, as when every letter is a variable, `x=90°or x=270°` is the one chain `x = 90*°*o*r*x = 270*°`. So is `x=πor x=0`. Yet `x=1or x=2` and `x=½or x=¼` are joined. Should it warn, or be refused?
- **A factorial before `=` becomes "not equal".** `3!=6` is `(3 != 6)`, and `n!=n(n-1)` is an inequality too, with no warning, though `!` is refused everywhere else.
- **A mixed number is refused, except as a function's power.** `2½` and `x^1½` are refused, which is the open question in NOTES.md. But `sin^1½ x` is accepted as `sin(½x)^1`, and its one warning, about the argument, doesn't show the power 1½.
- **A power on a function's name takes just one value, with no warning about that.** `sin^2n x` is `sin(nx)^2`. Its one warning shows `sin(n)^2 * x`, and none shows `sin(x)^(2n)`.
- **A comma for thousands or decimals adds an argument.** `max(1,500, 2)` has three arguments, with no warning.

I also tried `log28`, `acoshx` with `hx` declared, and `|x|+2|y|`. They do as README.md and NOTES.md say, and have been put to the owner before.

### What I tried
- About 190 formulas and statements by hand, at the edges of the rules for fractions, powers, bars, words, powers of ten and joiners.
- 360,000 generated formulas and statements over three sets of names, of which 186,000 were accepted. Each was read again with each convention changed in turn. A changed tree always had a warning, no warning repeated the reading or another warning, every echo parsed back to itself, and every span was whole characters of the text.
- 50,000 formulas with written operators and fraction characters, under drawn conventions. Each was grouped as Python groups it.
- 25,000 deep nestings on both sides of the height limit. Each was refused as too deep, or its echo parsed back. The limits of 200 levels, 400 brackets and 100 ambiguities fall where they're said to.
- 28 inputs of 1 to 8 MB, such as long sums, words, chains and runs of bars. Each was read or refused in under a second.
