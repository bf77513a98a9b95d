# Notes

## Open questions about the spec
- **May a build delete a file that's saved into the output folder while it runs?** Today it can, and
  it still exits with 0. It looks for other files first, and then writes the new folder and replaces
  the old one, which takes a few milliseconds on a local disk. Keeping such a file has a price.
  Either the program is allowed to write beside the folder too, so that it can swap the folders
  itself, or it removes only its own four files first, so that a crash can lose some of them.
- **Do child fares have to match too before stations share a number?** Taken as yes, since a child
  pays by the same slip. A special child fare can therefore cost a window.
- **What if a board is too small even with all the sharing that's allowed?** Nothing is written, and
  the report says how many windows the service needs and which stations can't share.
- **Does "a longer one from the same station" include journeys the other way?** Taken as yes. Such
  fares are only reported: they're never changed, and they don't stop the files being written.
- **Can the railway have branches or loops?** Taken as no. It's one line, and a service runs one way
  along it, so a round trip is two services.
- **Is a child's fare always half?** Taken as yes, unless a special fare gives its own. The company
  chooses only how the half is rounded.

## Rules that must always hold
1. The board, the posters and the driver's card show the same whole-yen fare for every journey.
2. That fare is the company's: the special fare if there is one, or else the distance band's.
3. Stations share a number only if their fares match at every stop after both.
4. A service never uses more numbers than the board has windows. Stations share only when there are
   too few, and a service is refused only if no numbering could fit.
5. Any journey that costs more than a longer one from the same station is reported.
6. A child never pays more than an adult.
7. Old and new fares are never mixed in the output folder.

## Other rules
- Each service numbers its own stops from 1, so a station's number can differ between services. The
  last stop issues no slip.
- A window is dark until its number has been issued.
- When there's a choice of who shares, each stop is paired with the nearest earlier one that it
  matches. The closest pairs share first, and of those the ones latest on the route. Pairs can
  chain, so on a flat fare with two windows, four boarding stops get 1, 2, 2, 2.
- Under `nearest`, a tie rounds up. Where rounding up would pass the adult's fare, a child pays the
  adult's fare.
- A special fare applies even if it's dearer than the band's, and only to that pair of stations. One
  whose child fare is above its adult fare is refused.
- Distances aren't rounded before their band is found. Two stations can't be at the same km.
- Every pair of stations is priced, put on the posters and checked against longer journeys, even if
  no one service joins them.
- Adult and child fares are checked against longer journeys separately. Each is reported once,
  beside the cheapest longer journey. A journey of equal length isn't longer.
- Names match whatever their case, their width (ｶﾞ and ガ), the spaces around them or the number of
  spaces between two words. Invisible characters, such as a zero-width space or a variation
  selector, don't count, though a station's name is printed as its own entry has it. No name may be
  blank, and no two stations, or two services, may have the same name.
- An unknown or repeated field in the file is refused. Only the first mistake is reported.
- A line needs at least two stations and one service.
- A driver's card has ten boarding stops to a sheet.
- An output folder that's a symbolic link, or that the command is run from, is refused.
- A build doesn't keep the files' permissions, and the folder's are cut down by the umask. So a
  folder that a group could write to may end up writable only by its owner.
