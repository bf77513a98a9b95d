# Notes

## Open questions about the spec
None.

## Rules that must always hold
1. **The fares agree.** The board, the posters and the driver's card show the same whole-yen fare
   for every journey, and each poster's list of slip numbers names its own station.
2. **They're the company's.** A journey's ungrouped fare is its special fare if there is one, or
   else its distance band's. It costs the lowest ungrouped fare between any station of its origin's
   group and any other of its destination's, for adults and children separately. A station in no
   group is a group by itself. So a group never raises anyone's fare, and its stations can always
   share a number on any service.
3. **Sharing is safe.** Stations share a number only if their adult and child fares match at every
   stop after both.
4. **The slips fit the board.** A service never uses more numbers than there are windows. Stations
   share only when there are too few, and a service is refused only if no numbering could fit.
5. **Dearer journeys are reported.** That's any that costs more than a longer one from the same
   station.
6. **A child never pays more than an adult,** even where that leaves them below the minimum. With
   the same groups, adding a minimum never lowers a child's fare, and never changes an adult's.
   Whenever it leaves a child paying an adult's fare of more than ¥0, the report says so, with the
   right count.
7. **`fit` proposes what's needed.** With its groups every service fits, and undoing any one of its
   joins would stop that. It never splits one of the file's groups, and it writes no file.
8. **The output folder is replaced whole or not at all.** Old and new fares are never mixed there,
   and a refused build leaves it exactly as it was.
9. **The program reaches nothing more than it needs:** the line's file, the output folder, and the
   current folder, which it reads only to recognise it.

## Other rules
**The file**
- The railway is one line, with no branches or loops, so a round trip is two services. No two
  stations can be at the same km.
- Names match whatever their case, their width (ｶﾞ and ガ), the spaces around them or the number of
  spaces between two words. Invisible characters, such as a zero-width space or a variation
  selector, don't count, though a station's name is printed as its own entry has it. No name may be
  blank.
- An unknown or repeated field is refused. So is a line with no service, a special fare whose child
  fare is above its adult fare, and a group with an unknown station or only one. Only the first
  mistake is reported.

**Fares**
- Every pair of stations is priced, put on the posters and checked against longer journeys, even if
  no one service joins them. Distances aren't rounded before their band is found.
- A special fare applies even if it's dearer than the band's.
- Under `nearest`, a tie rounds up.
- Groups that only lie side by side stay separate.
- A group or a minimum can change how many windows a service needs, either way, since it changes
  which fares match.

**Slips**
- Each service numbers its own stops, so a station's number can differ between services. The last
  stop issues no slip.
- When there's a choice of who shares, each stop is paired with the nearest earlier one that it
  matches. The closest pairs share first, and of those the ones latest on the route. Pairs can
  chain, so on a flat fare with two windows, four boarding stops get 1, 2, 2, 2.

**The report and the pages**
- For a service that doesn't fit, the report says how many windows it needs and which stations can't
  share, and the error suggests `fit`.
- With any group, the report lists the groups and their cuts. The total counts each pair of stations
  once, and only its adult cut, so it can be ¥0.
- A longer journey may go the other way, and one of equal length isn't longer. A fare that's above a
  longer journey's is only reported: it's never changed, and the files are still written.
- A driver's card has ten boarding stops to a sheet. A poster's list of slips is headed once, even
  if it's longer than a sheet.

**The output folder**
- A symbolic link is refused. If it, or the current folder, also holds other files, the message is
  about those.
- A folder counts as shared if its group isn't the one that a new folder would get there, and its
  mode treats that group differently from other users. That cause can't be told from others, so it's
  given as a possible one whenever an existing folder is denied, even another user's.
- A rebuild doesn't keep the files' permissions, and the folder's are cut down by the umask, so even
  under a setgid parent its group may no longer be able to write to it. A folder with a mode such as
  755 is rebuilt, and loses its group.
