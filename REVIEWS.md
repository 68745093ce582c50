# Reviews

## 2027-01-08, second review, of commit b6bba6a
I found no new bug in the package, and one small one in the demo. The code hasn't changed since the review below, so its two bugs are still open. I saw the second again, at 1.1 GB.

### Bugs
**1. The demo panics on a number that's too large for a float.**
- Input: `tmp/demo $(python3 -c 'print("9" * 309)') 'x+1'`. With 308 nines, it works.
- Right answer: a value or a message, and then the reading of `x+1`. Rule 6 in NOTES.md says that nothing typed gives a crash, and the demo answers `10^309` with "That's Infinity".
- What it did: it printed the right echo, stopped with `Panic at demo/main.stet:84 "a number is written in decimal"`, and exited with 101. It never read `x+1`. Few would type this, but the demo is the only example of evaluating a tree, so callers will copy it.

### For the owner to decide
None of these breaks a rule in SPEC.md, README.md or NOTES.md, but each could hurt a user. The conventions are the defaults.
- **A power on a function's name takes the argument's digits, with no warning.** `sin^23x`, typed for sin²(3x), is `sin(x)^23`. `tan^-12x`, typed for arctan(2x), is `tan(x)^-12`.
- **A first pair of brackets always ends the argument, with no warning.** `sin (π/2)x` is `sin(π/2) * x`, and `√(x+1)(x-1)` is `√(x+1) * (x-1)`. So whoever retypes `sin ½x` as `sin (1/2)x` gets another tree, and loses the warning.
- **A pasted inverse or base becomes a factor.** `tan-1(x)` is `tan(-1 * x)`. With `log` declared but not `log2`, `log2(8)` is `log(2 * 8)`. Each has one warning, about the argument, which shows `tan(-1) * x` or `log(2) * 8`, and not what was meant.
- **Two notations from print are products, with no warning.** `2·5`, with a raised decimal point, is `2 * 5`. `2³√8`, typed for twice a cube root, is `2^3 * √8`.
- **The demo compares floats exactly.** It calls `0.1+0.2=0.3` and `sin pi=0` false, and `1/0=2/0` true. A quiz program that copied it would mark right answers wrong.

### What I tried
- The package as another project gets it by `stet add`, with both of README.md's examples, and the demo on empty, invalid and very large arguments.
- About 130 texts by hand, with Unicode spaces, invisible characters, subscripts, primes and faulty bars, and 13 sets of odd, bad or repeated names.
- 1.2 million texts, of which 303,000 were accepted. They were the plausible sequences of up to six of 14 tokens, and longer ones at random.
  - None was refused because of a warning's other reading, and only the conventions about words changed whether one was accepted.
  - `parse_statement` agreed with `parse` on each. Outer brackets, other kinds of bracket or space, and other spellings of an operator changed no reading or warning.
  - Where a convention had one warning, changing it gave that warning's reading. The exceptions were conventions about words, which can leave no formula. The 173,000 echoes in warnings each parsed back to themselves.
- 145,000 readings of words, over 1,500 drawn sets of overlapping names, against a search of every split. The split, the refusal and whether there's a warning all agreed.
- 60,000 texts with bars, functions and powers, against every pairing. None that could be paired was refused, except where bars are the power on a function's name, which NOTES.md rules out.
- Deep nesting where there's little stack: 16 shapes up to 200,000 deep in a task, and 12 shapes up to 20,000 deep as JavaScript and as Wasm. None crashed. I didn't try a browser.
- 17 more shapes of 60 to 100 KB, under the defaults, with nested powers, bars, overlapping words and joiners. None took over 3 s.

## 2027-01-08, of commit 36740a1
I found no wrong reading, missing warning or panic. I found two bugs in what a long formula costs.

### Bugs
Both use the variables `x` and `y`, `Function("sin")`, `Function("max", :at_least(2))` and the default `max_ambiguities`. The inputs are written in Python. Each was measured at least twice, with a built caller that calls `parse` once and prints only the number of warnings. Nobody would type these, but a stranger could send them, and README.md's figures are what a caller would choose a length limit by.

**1. With `call_power: :of_argument`, 100 KB takes nearly two minutes.**
- Input: `"sin(" * 90 + "max(" + ",".join(["x" * 15] * 6200) + ")" + ")^2" * 90`, which is 99,834 bytes and has 90 warnings.
- Right answer: a reading in seconds. README.md says that 100 KB with 100 warnings takes a second. Under the default conventions, this same text takes 2.5 s, and has as many warnings.
- What it did: it took 99 s, 110 s and 126 s in three runs. With 600 in place of 6200, the text is 10 KB, and one run took 3.5 s against 0.2 s.

**2. 100 KB can take 1.25 GB, where README.md promises at most 500 MB.**
- Input: `"max(" + ",".join(["x" * 99] * 990 + ["1/2x"] * 100) + ")"`, which is 99,504 bytes and has 100 warnings, under the default conventions.
- Right answer: "a second and up to 500 MB", as README.md says under Limits.
- What it did: it peaked at 1,250 MB, and took 2.4 to 3.3 s. With `["2xy+3x-y"] * 11000` in place of the long products, it peaked at 825 MB.

### For the owner to decide
README.md or NOTES.md allows each of these, but each could hurt a user.
- **An `or` that touches a name is lost without a warning.** With `o` and `r` declared, as when every letter is a variable, `x=90°or x=270°` is the one chain `x = 90*°*o*r*x = 270*°`. So is `x=πor x=0`. Yet `x=1or x=2` and `x=½or x=¼` are joined. Should it warn, or be refused?
- **A factorial before `=` becomes "not equal".** `3!=6` is `(3 != 6)`, and `n!=n(n-1)` is an inequality too, with no warning, though `!` is refused everywhere else.
- **A mixed number is refused, except as a function's power.** `2½` and `x^1½` are refused, which is the open question in NOTES.md. But `sin^1½ x` is accepted as `sin(½x)^1`, and its one warning, about the argument, doesn't show the power 1½.
- **A power on a function's name takes just one value, with no warning about that.** `sin^2n x` is `sin(nx)^2`. Its one warning shows `sin(n)^2 * x`, and none shows `sin(x)^(2n)`.
- **A comma for thousands or decimals adds an argument.** `max(1,500, 2)` has three arguments, with no warning.

I also tried `log28`, `acoshx` with `hx` declared, and `|x|+2|y|`. They do as README.md and NOTES.md say, and have been put to the owner before.

### What I tried
- About 190 formulas and statements by hand, at the edges of the rules for fractions, powers, bars, words, powers of ten and joiners.
- 360,000 generated formulas and statements over three sets of names, of which 186,000 were accepted. Each was read again with each convention changed in turn. A changed tree always had a warning, no warning repeated the reading or another warning, every echo parsed back to itself, and every span was whole characters of the text.
- 50,000 formulas with written operators and fraction characters, under drawn conventions. Each was grouped as Python groups it.
- 25,000 deep nestings on both sides of the height limit. Each was refused as too deep, or its echo parsed back. The limits of 200 levels, 400 brackets and 100 ambiguities fall where they're said to.
- 28 inputs of 1 to 8 MB, such as long sums, words, chains and runs of bars. Each was read or refused in under a second.
