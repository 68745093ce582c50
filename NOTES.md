# Notes

## Open questions
- Is an equation such as `y = 2x` a formula? The spec speaks only of expressions, so `=` and `<` are refused, and a caller parses each side.
- May adjacent numbers be multiplied with a warning? They're refused instead, since `2 1/2` and `1 000` aren't products at all. `2(3)` is a product, because its brackets say so.

## Rules that must always hold
1. A name that I declared is never read as several shorter names.
2. Two numbers side by side are never multiplied silently.
3. If another convention would group my formula differently, I get a warning that shows that reading.
4. The echo parses to the same tree under every convention, with no warnings.
5. Bars that can be paired are paired, and nothing that I typed is dropped or reordered.
6. Whatever is typed, I get a reading or a refusal that says where the trouble is, and never a crash.
