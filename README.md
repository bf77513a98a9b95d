# fareboard

Expands a rural railway's distances and fare rules into station posters, driver's cards and the
stop-by-stop tables for the fare board inside its one-car train.
Passengers take a numbered slip when they board, and pay the fare shown under that number when they
leave.

## Running it
Build it with `stet release -o out/fareboard`. Then:

    out/fareboard check examples/yamabuki.json
    out/fareboard build examples/yamabuki.json fares

`check` prints a [report](examples/yamabuki-report.txt) of each service's slip numbers, and of every
journey that costs more than a longer one from the same station. `build` also writes this folder:

| File | What's in it |
|-|-|
| board.csv | The board's display sequence, in UTF-8. Each stop of each service has an adult's row and a child's, with the slip to issue there and the fare in each numbered window. A row is shown on the way to its stop and while the train stands there. An empty cell is a dark window. |
| posters.html | A poster for each station, with its fares and slip numbers. Print it on A4 from a browser. |
| driver-cards.html | A card for each service, with the slip numbers and every fare. Print it the same way. |
| report.txt | The report. |

The folder's parent has to exist. A later build replaces the whole folder in one step, so it refuses
a folder that holds anything but those four files. It goes by their names, so any edits to them are
lost. Don't save anything there while a build is running, since that can be deleted with the old
folder.

The exit code is 0 if the line can be used, even if fares were reported. It's 1 for a mistake in the
file or too few windows, 2 for a wrong command line or a file that can't be read, and 3 if the
output can't be written.

## Describing a line
[examples/yamabuki.json](examples/yamabuki.json) has every field.

| Field | Meaning |
|-|-|
| `name` | The line's name, for headings. |
| `windows` | How many numbered windows the board has. |
| `stations` | In order along the line. Each has a `name`, its position as `km` (up to three decimal places) and an optional `romaji`. |
| `bands` | From shortest to longest. A journey costs the `yen` of the first band whose `up_to_km` it doesn't exceed. The last has to cover the whole line. |
| `special_fares` | Optional. Each sets the `yen` `between` two stations, in both directions, and may set a `child_yen`. |
| `child_rounding` | A child pays half, and `round` takes that `up`, `down` or to the `nearest` multiple of `to_yen`. |
| `services` | Each has a `name` and its `stops` in order. It runs one way, and may skip stations. |

## What's proved
These hold for any file that's accepted.

**The line and its fares**
- The line has the stations, bands, special fares, rounding, windows and services that were decoded
  from the file. Its bands cover it, and each service runs one way between two or more of its
  stations. No two stations, and no two services, have the same name.
- Every journey has a fare: its special fare, or else its distance band's. A child pays the special
  fare for children if there is one, or else the rounded half, and never more than an adult.

**Slips and the board**
- Stations share a number only if their adult and child fares match at every stop after both.
- A service's numbers count up from 1 and fit the board, and stations share only when every window
  is in use.
- Each service either gets one board or is refused. It's refused only if no numbering could fit, and
  then more stops are found than there are windows, no two of which can share.
- Wherever a passenger boards and leaves, the window with their slip's number shows their own fare.
  A window is dark until its number has been issued.

**What's shown**
- For every journey on every service, the board's row, the station's poster and the driver's card
  hold the same fare, and the same slip number. That covers every sheet of a card. The proof stops
  at the cells of each row, poster and sheet, before they're written as CSV or HTML.
- Every journey that costs more than a longer one from the same station is found once, beside the
  cheapest longer one, and no other is. The proof stops at the list that the report is written from.

**The program**
- Nothing is saved unless every service has a board. The only way that a run changes any file is by
  one call to Stet's library to replace a whole folder.
- No file, however damaged, makes it crash, short of running out of memory or having three billion
  stations. Working out the slips, the boards and the dearer journeys always finishes.

## What's only tested
- Decoding the JSON, which spellings count as the same name, that a valid file is accepted, and
  what's said about a mistake.
- Writing every row, poster and sheet as CSV or HTML, and writing the report. Generated lines of up
  to 24 stations, whose cards take up to three sheets, are built. Then every journey in the four
  files is read back and compared with a separate model.
- That a board of the size that a refusal asks for is enough.
- Which stations share when there's a choice. Two of its steps are proved to prefer the nearest, but
  the choice as a whole isn't.
- That a kill, a power cut, a failing disk or a second build never leaves old and new files mixed,
  and that a folder with anything else in it when the build starts is left alone.
- The exit codes, and a build of a line of 300 stations.

The pages' text is tested, but their layout hasn't been seen in a browser, so check a print preview.
Look in particular for a poster whose slip numbers run on to a page that doesn't name the station.
