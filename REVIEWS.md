# Reviews

## 2027-01-09, of c46821a (after the minimum child fare)
**No bug found.**

### What was tried
- 4,000 generated lines of 2 to 22 stations, against a model written afresh for this review. They
  had journeys on and a metre either side of a band's edge, free and falling fares, special fares,
  groups, minimums and each rounding. Names held commas, quotes, HTML and wide spaces. Every fare and
  slip in the CSV, posters and cards agreed, as did the report's cuts and dearer journeys. On the
  1,082 that didn't fit, so did `fit`'s groups, and the board that the refusal asked for was enough.
- About 90 odd or damaged files: huge, fractional, negative and null numbers, repeated fields, a
  byte-order mark, deep nesting and names that look alike. Also the example, cut short at every byte.
- Output folders that were links, were files, held other files or held the input. Input from pipes
  and links. Thirty builds at once, and 241 builds killed while running. No old and new files mixed.
- Size: 1,000 stations built in 2.4 s. `fit` took under a second on 100 stations, even with 200
  services, and 26 s and 56 s on two lines of 300.

### For the owner to decide
These follow from the tickets or from NOTES.md, so they aren't counted as bugs. Each line below has
one service that calls at every station from A on, and rounds children's fares up to ¥10.

1. **Adding a minimum can stop a line fitting, and `fit`'s cure then cuts other fares.** Take A, B,
   C and D at 0, 3, 5 and 7 km, two windows, bands of ¥150, ¥180 and ¥250 up to 3, 6 and 12 km, and
   a special fare between A and D of ¥150 with `child_yen` 80. It fits. With `"min_child_yen": 100`
   it needs three windows, and exits with 1. `fit` then groups A with B, which cuts two adult fares
   from ¥180 to ¥150. A child from B to D pays ¥80, against ¥90 before there was a minimum. The
   report lists the cuts. Is it enough that the ticket's "never lowers a child's fare, and never
   changes an adult's" holds only while the groups stay the same?
2. **A group spreads a child's fare that's below the minimum.** Take A, B and C at 0, 1 and 2 km, a
   flat ¥180, a minimum of ¥100, a special fare between A and B of ¥180 with `child_yen` 30, and a
   group of B and C. A child from A to C pays ¥30. The cut is listed, but under "¥0 in all", since
   only adults' cuts are added up. `fit` chooses by that total too, so it counts such a join as free.
3. **Where an adult pays less than the minimum, so does a child** (the open question in NOTES.md).
   With an ¥80 band and a minimum of ¥100, both pay ¥80, where the ticket's words give the child
   ¥100. So a mistyped minimum of ¥1,000 charges children the full ¥180 and ¥250 of a short line,
   with exit 0 and nothing in the report.

### Not tried
The printed layout, which README.md says nobody has seen, since no browser was at hand.
