# fareboard

Expands a rural railway's distances and fare rules into station posters, driver's cards and the
stop-by-stop tables for the fare board inside its one-car train.
Passengers take a numbered slip when they board, and pay the fare shown under that number when they
leave.

## Running it
Build it with `stet release -o out/fareboard`. Then:

    out/fareboard check examples/yamabuki.json
    out/fareboard build examples/yamabuki.json fares

`check` prints a [report](examples/yamabuki-report.txt) of each service's slip numbers, and of every
journey that costs more than a longer one from the same station. `build` also writes this folder:

| File | What's in it |
|-|-|
| board.csv | The board's display sequence, in UTF-8. Each stop of each service has an adult's row and a child's, with the slip to issue there and the fare in each numbered window. A row is shown on the way to its stop and while the train stands there. An empty cell is a dark window. |
| posters.html | A poster for each station, with its fares and slip numbers. Print it on A4 from a browser. |
| driver-cards.html | A card for each service, with the slip numbers and every fare. Print it the same way. |
| report.txt | The report. |

The folder's parent has to exist. A later build replaces the whole folder in one step, so it refuses
a folder that holds anything but those four files.

The exit code is 0 if the line can be used, even if fares were reported. It's 1 for a mistake in the
file or too few windows, 2 for a wrong command line or a file that can't be read, and 3 if the
output can't be written.

## Describing a line
[examples/yamabuki.json](examples/yamabuki.json) has every field.

| Field | Meaning |
|-|-|
| `name` | The line's name, for headings. |
| `windows` | How many numbered windows the board has. |
| `stations` | In order along the line. Each has a `name`, its position as `km` (up to three decimal places) and an optional `romaji`. |
| `bands` | From shortest to longest. A journey costs the `yen` of the first band whose `up_to_km` it doesn't exceed. The last has to cover the whole line. |
| `special_fares` | Optional. Each sets the `yen` `between` two stations, in both directions, and may set a `child_yen`. |
| `child_rounding` | A child pays half, and `round` takes that `up`, `down` or to the `nearest` multiple of `to_yen`. |
| `services` | Each has a `name` and its `stops` in order. It runs one way, and may skip stations. |

## What's proved
These hold for any line, once its file has been read:
- A journey's fare is its special fare, or else its distance band's. A child pays the special fare
  for children if there is one, or else the rounded half, and never more than an adult.
- Stations share a number only if their adult and child fares match at every stop after both.
- Wherever a passenger boards and leaves, the display that's worked out for that stop has their own
  fare in the window with their slip's number.
- A service's numbers fit the board, and stations share only when every window is in use. A service
  is refused only if it has more stations that can't share with each other than there are windows.
- Every journey that costs more than a longer one from the same station is found, and no other.

## What's only tested
- Reading the file, and refusing mistakes in it.
- Turning those results into CSV, posters, cards and the report. So that all of them show the same
  fare is tested: generated lines are built, and every journey in the files is compared with a
  separate model.
- That a kill, a power cut, a failing disk or a second build never leaves old and new files mixed.
- That the program doesn't crash, on damaged files and on a line of 300 stations.

The pages' text is tested, but their layout hasn't been seen in a browser, so check a print preview.
