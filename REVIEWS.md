# Reviews
The owner has since answered questions 1 to 7 below, and NOTES.md and README.md have the rules that
now hold.

## 2027-01-09, of c46821a (after the minimum child fare)
**No bug found.**

### What was tried
- 4,000 generated lines of 2 to 22 stations, against a model written afresh for this review. They
  had journeys on and a metre either side of a band's edge, free and falling fares, special fares,
  groups, minimums and each rounding. Names held commas, quotes, HTML and wide spaces. Every fare and
  slip in the CSV, posters and cards agreed, as did the report's cuts and dearer journeys. On the
  1,082 that didn't fit, so did `fit`'s groups, and the board that the refusal asked for was enough.
- About 90 odd or damaged files: huge, fractional, negative and null numbers, repeated fields, a
  byte-order mark, deep nesting and names that look alike. Also the example, cut short at every byte.
- Output folders that were links, were files, held other files or held the input. Input from pipes
  and links. Thirty builds at once, and 241 builds killed while running. No old and new files mixed.
- Size: 1,000 stations built in 2.4 s. `fit` took under a second on 100 stations, even with 200
  services, and 26 s and 56 s on two lines of 300.

### For the owner to decide
These follow from the tickets or from NOTES.md, so they aren't counted as bugs. Each line below has
one service that calls at every station from A on, and rounds children's fares up to ¥10.

1. **Adding a minimum can stop a line fitting, and `fit`'s cure then cuts other fares.** Take A, B,
   C and D at 0, 3, 5 and 7 km, two windows, bands of ¥150, ¥180 and ¥250 up to 3, 6 and 12 km, and
   a special fare between A and D of ¥150 with `child_yen` 80. It fits. With `"min_child_yen": 100`
   it needs three windows, and exits with 1. `fit` then groups A with B, which cuts two adult fares
   from ¥180 to ¥150. A child from B to D pays ¥80, against ¥90 before there was a minimum. The
   report lists the cuts. Is it enough that the ticket's "never lowers a child's fare, and never
   changes an adult's" holds only while the groups stay the same?
2. **A group spreads a child's fare that's below the minimum.** Take A, B and C at 0, 1 and 2 km, a
   flat ¥180, a minimum of ¥100, a special fare between A and B of ¥180 with `child_yen` 30, and a
   group of B and C. A child from A to C pays ¥30. The cut is listed, but under "¥0 in all", since
   only adults' cuts are added up. `fit` chooses by that total too, so it counts such a join as free.
3. **Where an adult pays less than the minimum, so does a child** (the open question in NOTES.md).
   With an ¥80 band and a minimum of ¥100, both pay ¥80, where the ticket's words give the child
   ¥100. So a mistyped minimum of ¥1,000 charges children the full ¥180 and ¥250 of a short line,
   with exit 0 and nothing in the report.

### Not tried
The printed layout, which README.md says nobody has seen, since no browser was at hand.

## 2027-01-09, of 0a22742 (the same code, where the review above didn't look)
**No bug found.**

### What was tried
- 600 generated lines of 23 to 48 stations, with up to seven services, and backslashes, markup and
  rare kanji in their names. `fit`'s groups agreed with a new model, and its line was pasted back
  into the 450 files that needed it. `build` then gave the same report. Every fare and slip in the
  CSV, posters and cards agreed with the model, including NOTES.md's rule for who shares.
- A disk error, a full disk and a kill, injected at each file call of a rebuild in turn: 1,614 runs.
  They covered a disk that can swap two folders, and a simulated one that can't. No old and new files
  mixed, exit 0 always meant new fares, and the next build always worked.
- About 50 command lines and folders: `..` through a link, one output folder inside another, the
  report redirected into the folder, long and Shift JIS paths, and other owners, groups and modes.
- About 70 more odd files, such as numbers with exponents or in quotes, a special fare `between`
  three stations, other encodings and two documents in one. Also 24 pairs of similar names.
- `fit` on 30 lines of 100 stations that were meant to be slow, such as a flat fare that differs only
  at the last stop, or a special fare for every pair. None took over half a second.

### For the owner to decide
The three questions above are still open. These aren't counted as bugs either, since each is a safe
refusal or follows from what's documented. The list goes on from there.

4. **A folder that's been shared with a group is refused, and the message doesn't say why.** Build
   the example into `fares`, run `chgrp staff fares; chmod 775 fares`, and build again as its owner.
   It exits with 3 and "can't write the folder: access is denied", even for root, and the old fares
   stay. Modes 750, 770 and 2775 do the same, and so does an empty folder. Another user's folder is
   refused too, even with mode 777, so colleagues can't take turns to build. Neither refusal is
   documented, and NOTES.md suggests that a group's folder is rebuilt with fewer permissions. The
   owner can rebuild it if its parent has that group and is setgid.
5. **`fit` can give up nearly twice what's needed.** Take A to F at 0, 2, 4, 5, 8 and 9 km, one
   service from A that calls at them all, three windows, bands of ¥180, ¥250 and ¥330 up to 3, 6 and
   9 km, and children's fares rounded up to ¥10. `fit` groups A with B and C with D, for a total cut
   of ¥290, and two fares from D then cost more than a longer journey. Grouping just E with F fits
   too, for ¥150 and with no such fare. On 1,074 lines of 5 to 11 stations where `fit` cut an adult's
   fare, trying every grouping found a cheaper one for 230. It follows the ticket's steps, and
   README.md warns of it, but `fit`'s own output doesn't.
6. **A file that's saved in the folder during a build is deleted, with exit 0.** With the swap held
   back for 1.5 s, a `posters.pdf` saved meanwhile was gone, and nothing was said. README.md warns of
   this, and an ordinary build is over too soon for it to be likely.
7. **On a disk that can't swap folders, the replacement isn't "one step".** Stet's documentation
   names NFS, SMB and exFAT, so that includes many USB sticks. Where that was simulated, a kill
   between the two renames left no `fares` folder until the next build.

### Not tried
The printed layout, again: Stet's screenshots need Chromium, which isn't here. Nor was board.csv
opened in a spreadsheet. It has no byte-order mark, and a name such as `=1+1` is written as it is.
