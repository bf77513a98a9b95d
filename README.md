# fareboard

On a rural Japanese railway, passengers take a numbered slip when they board, and pay the fare that
the train's board shows under that number when they leave. fareboard is a command for the company
that runs such a line. From one file of distances, fare rules and services, it works out every fare
and gives each stop its slip number, letting stations share one if the board has too few windows. It
then writes the board's display sequence, the stations' posters and the driver's cards, which all
show the same fares.

## Making the board, posters and cards
From the top of this project, build the program and run it on the example line:

    stet release -o out/fareboard
    out/fareboard build examples/yamabuki.json fares

It prints a [report](examples/yamabuki-report.txt) of each service's slip numbers, and of every
journey that costs more than a longer one from the same station. It also writes four files to the
folder `fares`. A later build [replaces that whole folder](#limits-on-the-output-folder).

| File | What's in it |
|-|-|
| board.csv | This is the board's display sequence, in UTF-8. Each stop of each service has an adult's row and a child's, with the slip to issue there and the fare in each numbered window. A row is shown on the way to its stop and while the train stands there. An empty cell is a dark window. |
| posters.html | Each station has a poster, with its fares and slip numbers. Print them on A4 from a browser. |
| driver-cards.html | Each service has a card, with the slip numbers and every fare. Print them the same way. |
| report.txt | This is a copy of the report. |

To print the report without writing any file, use `check`:

    out/fareboard check examples/yamabuki.json

The exit code is 0 if the line can be used, even if fares were reported. It's 1 for a mistake in the
file or too few windows, 2 for a wrong command line or a file that can't be read, and 3 if the
output can't be written.

## Describing a line
A line is described in a JSON file. To write your own, start from a copy of
[examples/yamabuki.json](examples/yamabuki.json), which has all but the last two of these fields.

| Field | Meaning |
|-|-|
| `name` | This is the line's name, which is used in headings. |
| `windows` | This is how many numbered windows the board has. |
| `stations` | There are two or more, in order along the line. Each has a `name`, its position as `km` (up to three decimal places) and an optional `romaji`. |
| `bands` | They go from shortest to longest. A journey costs the `yen` of the first band whose `up_to_km` it doesn't exceed. The last has to cover the whole line. |
| `special_fares` (optional) | Each sets the `yen` `between` two stations, in both directions, and may set a `child_yen`. |
| `child_rounding` | A child pays half, and `round` takes that `up`, `down` or to the `nearest` multiple of `to_yen`. |
| `services` | Each has a `name` and its `stops` in order. It runs one way, and may skip stations. |
| `fare_groups` (optional) | Each prices the stations `from` one `to` another as one, with all between. See [Fitting a small board](#fitting-a-small-board). |
| `min_child_yen` (optional) | This is [a minimum fare for children](#a-minimum-fare-for-children). |

## Fitting a small board
Stations can share a number only if their fares match at every stop after both. If a service still
needs more numbers than the board has windows, `build` writes nothing.

The cure is to price neighbouring stations as one *fare group*, so that they can share. A journey
then costs the lowest band or special fare between any station of its origin's group and any other
of its destination's, for adults and for children separately. Groups can't overlap.

`fit` proposes groups with which every service fits, and writes no file.
[examples/small-board.json](examples/small-board.json) is the example line with only four windows:

    out/fareboard fit examples/small-board.json

It prints this line to paste into the file, in place of any `fare_groups` that's there:

    "fare_groups": [{"from": "桜田", "to": "上川原"}, {"from": "湯ノ口", "to": "奥山温泉"}]

Then comes the report that `check` would print with those groups, which lists every fare that they
cut. If no more groups are needed, the first line is `Every service already fits.` instead. Either
way it exits with 0.

`fit` may extend or join the file's own groups, but never splits them. Until every service fits, it
joins the two neighbouring groups that leave the lowest total cut in adult fares. Then it undoes the
joins that it can do without, again choosing the lowest total each time. **Its proposal isn't always
the cheapest possible.**

The time that it takes depends on the line, and not just on its length. A hundred stations have
taken under a second, while one line of 300 took 26 seconds and another took 56.

## A minimum fare for children
[examples/groups-and-minimum.json](examples/groups-and-minimum.json) has the `fare_groups` that were
proposed above, and also `"min_child_yen": 100`:

    out/fareboard check examples/groups-and-minimum.json

A child's rounded half of a band's or a special fare is then raised to ¥100 if it's less, so a child
pays ¥100 where an adult pays ¥180. The minimum itself isn't rounded. **Where an adult pays less
than the minimum, a child pays the adult's fare.** A special fare's own `child_yen` stays as
written, even below the minimum, and a group can spread it to other journeys.

A mistyped minimum can charge children full fare. So every report, including `fit`'s, has a line
like this just before its last section, unless the count is 0:

    With a minimum of ¥1,000, a child pays the adult's fare on 6 journeys.

It counts each journey whose adult and child fares, after groups, are equal, above ¥0 and no more
than the minimum, whatever made them so. Each direction counts.

## Limits on the output folder
The folder's parent has to exist. A build replaces the whole folder, so it refuses one that holds
anything but the four files. It goes by their names, so any edits to them are lost. Don't save
anything there while a build is running, since that can be deleted with the old folder. The current
folder can't be replaced, so run the command from outside it.

On most disks the folder is replaced in one step. On one that can't swap two folders, such as a
network share or many USB sticks, it takes two, and a kill between them leaves no folder until the
next build.

**A folder that's shared with another group can't be replaced,** as after
`chgrp staff fares; chmod 775 fares`, even if it's empty. Another user's folder is refused too.
Either is left as it was, so build into a new folder. A rebuild by the owner does work if the
folder's parent has that group and is setgid (`chmod g+s`).

## What's proved
The proofs about fares and slips start once the file's JSON has been decoded. They stop at the table
cells and lists that the CSV, the pages and the report are written from. That decoding and writing
are right is only tested.

**The line and its fares**
- The line has the stations, bands, special fares, rounding, minimum, windows and services that were
  decoded from the file. Its bands cover it, and each service runs one way between two or more of
  its stations. No two stations, and no two services, have the same name.
- Two neighbouring stations are priced as one if the file puts them in one group, and not otherwise.
- Before groups, every journey costs its special fare, or else its distance band's. That's its
  *ungrouped* fare. A child's is the special fare's `child_yen` if it has one, or else the rounded
  half. A half that's below the minimum is raised to it, or to the adult's fare if that's lower.
- A journey costs the lowest ungrouped fare between its two stations' groups, or within their one
  group, for adults and children separately. So a group never raises anyone's fare. A child never
  pays more than an adult.
- On the same line with the same groups, adding a minimum or raising it never lowers a child's fare,
  and never changes an adult's. But a service may then need more windows, and new groups from `fit`
  can cut either fare.

**Slips and the board**
- Stations share a number only if their adult and child fares match at every stop after both.
  A group's stations always match, on any service.
- A service's numbers count up from 1 and fit the board, and stations share only when every window
  is in use.
- Each service either gets one board or is refused. It's refused only if no numbering could fit. The
  stops that a refusal lists outnumber the windows, and no two of them can share a number.
- Wherever a passenger boards and leaves, the window with their slip's number shows their own fare.
  A window is dark until its number has been issued.

**What's shown**
- For every journey on every service, the board's row, the station's poster and the driver's card
  hold the same fare, and the same slip number. That covers raised fares, and every sheet of a card.
- Every journey that costs more than a longer one from the same station is found, and no other is.
  Adults' and children's fares are checked separately, and each is listed once, beside the cheapest
  longer journey.
- Every pair of stations whose fare a group changes is found once, in line order and with its old
  and new fares, and no other is. The total is the sum of their adult cuts.
- The count of journeys on which a child pays the adult's fare is exactly as described above. It
  includes each one where they'd pay less with a lower minimum, or none. That the report then prints
  it is only tested.

**What `fit` proposes**
- Every service fits with the proposed groups, and undoing any one of its own joins would stop that.
- It splits none of the file's groups, and changes nothing else about the line. It leaves the groups
  as they are exactly when every service already fits.
- Each join that it makes or undoes should be the one that leaves the lowest total cut, and the
  nearest to the first station if several tie. Only part of that is proved: given a total for each
  allowed choice, it picks the right one. That those totals are right, and that it then acts on its
  pick, are only tested.

**The program**
- Nothing is saved unless every service has a board. The only way that a run changes any file is by
  one call to Stet's library to replace a whole folder. `fit` only reads.
- No file, however damaged, makes it crash, short of running out of memory or having three billion
  stations. Working out the slips, the boards, the dearer journeys and `fit`'s proposal always
  finishes.

## What's only tested
- Tests check how the JSON is decoded, which spellings count as the same name, that a valid file is
  accepted, that overlapping or one-station groups are refused, and what's said about a mistake.
- Writing the CSV, the HTML and the report is tested by building generated lines of up to 24
  stations, whose cards take up to three sheets. Every journey in the four files is read back and
  compared with a separate model. The lines with groups have up to 8 stations.
- The same tests check that each poster's list of slip numbers names its own station, and that a
  board of the size that a refusal asks for is enough.
- Tests check the line that `fit` prints, that each of its steps is the cheapest, and that it makes
  all its joins before it undoes any. On generated lines, its groups are compared with the model's,
  and its report with that of a file that has them.
- Examples show which stations share when there's a choice. Two of its steps are proved to prefer
  the nearest, but the choice as a whole isn't.
- Simulations check that a kill, a power cut, a failing disk or a second build never leaves old and
  new files mixed, and that a folder with anything else in it when the build starts is left alone.
- They also check that a refused folder is left exactly as it was, whatever its owner, group and
  mode, and what's said about it. That includes recognising the current folder.
- Scripts run the built program to check its exit codes, this page's examples, a build of a line of
  300 stations, and `fit` on one of 100.

The pages' text is tested, but their layout hasn't been seen in a browser, so check a print preview.

To check all of this, run `stet prove --thorough` and then `stet test --thorough --scripts`.
[NOTES.md](NOTES.md) has the rules that a change must keep, and the finer ones that aren't here.
