# Notes

## Open questions about the spec
- **Do child fares have to match too before stations share a number?** Taken as yes, since a child
  pays by the same slip. A special child fare can therefore cost a window.
- **What if a board is too small even with all the sharing that's allowed?** Nothing is written, and
  the report says how many windows the service needs and which stations can't share.
- **Does "a longer one from the same station" include journeys the other way?** Taken as yes. Such
  fares are only reported: they're never changed, and they don't stop the files being written.
- **Can the railway have branches or loops?** Taken as no. It's one line, and a service runs one way
  along it, so a round trip is two services.
- **Is a child's fare always half?** Taken as yes, unless a special fare gives its own. The company
  chooses only how the half is rounded.

## Rules that must always hold
1. The board, the posters and the driver's card show the same whole-yen fare for every journey.
2. That fare is the company's: the special fare if there is one, or else the distance band's.
3. Stations share a number only if their fares match at every stop after both.
4. A service never uses more numbers than the board has windows. Stations share only when there are
   too few, and a service is refused only if no numbering could fit.
5. Any journey that costs more than a longer one from the same station is reported.
6. A child never pays more than an adult.
7. Old and new fares are never mixed in the output folder.
