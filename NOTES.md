# Notes

## Open questions about the spec
None.

## Rules that must always hold
1. The board, the posters and the driver's card show the same whole-yen fare for every journey.
2. That fare is the company's. A journey's ungrouped fare is its special fare if there is one, or
   else its distance band's. It costs the lowest ungrouped fare between any station of its origin's
   group and any other of its destination's. A station in no group is a group by itself, and the
   lowest adult and child fares are found separately.
3. Stations share a number only if their adult and child fares match at every stop after both.
4. A service never uses more numbers than the board has windows. Stations share only when there are
   too few, and a service is refused only if no numbering could fit.
5. Any journey that costs more than a longer one from the same station is reported.
6. A child never pays more than an adult, even where that leaves them below the minimum.
7. Old and new fares are never mixed in the output folder.
8. A group never raises anyone's fare, and its stations can always share a number on any service.
9. With the groups that `fit` proposes, every service fits, and undoing any one of its joins would
   stop that. It never splits one of the file's groups, and it writes no file.
10. With the same groups, adding a minimum for children never lowers a child's fare, and never
    changes an adult's.
11. Whenever the minimum leaves a child paying an adult's fare of more than ¥0, the report says so,
    with the right count.
12. A refused build leaves the old folder exactly as it was.
13. Every poster's list of slip numbers names that poster's own station.

## Other rules
- The railway is one line, with no branches or loops, so a round trip is two services.
- If a board is too small even with all the sharing that's allowed, nothing is written. The report
  says how many windows the service needs and which stations can't share, and the error suggests
  `fit`.
- Each service numbers its own stops from 1, so a station's number can differ between services. The
  last stop issues no slip.
- A window is dark until its number has been issued.
- When there's a choice of who shares, each stop is paired with the nearest earlier one that it
  matches. The closest pairs share first, and of those the ones latest on the route. Pairs can
  chain, so on a flat fare with two windows, four boarding stops get 1, 2, 2, 2.
- Under `nearest`, a tie rounds up. Where rounding up would pass the adult's fare, a child pays the
  adult's fare.
- A child's rounded half, of a band's fare or a special one, is raised to `min_child_yen`, which
  isn't rounded, or to the adult's fare if that's lower. A special fare's own `child_yen` stays as
  written. The minimum comes before groups, so a group can spread a child's fare that's below it.
- A minimum can change how many windows a service needs, either way, and so what `fit` proposes.
- A special fare applies even if it's dearer than the band's, and only to that pair of stations
  unless a group spreads or undercuts it. One whose child fare is above its adult fare is refused.
- A fare group with an unknown station or only one station is refused, and so are groups that share
  a station. Groups that only lie side by side stay separate.
- Groups change no distance, and their stations needn't share a number while there are windows left.
- A group can make a service need more windows, since its stations may stop matching others.
- With any group, the report lists the groups, and each pair of stations whose adult or child fare
  is cut, in line order. The total adds up only the adult cuts, once for each pair, so it can be ¥0.
- While any service doesn't fit, `fit` joins the two neighbouring groups that leave the lowest total
  cut. Then, while any of its own joins can be undone with every service still fitting, it undoes
  the one that leaves the lowest total. Ties go to the place nearest the line's first station.
- Distances aren't rounded before their band is found. Two stations can't be at the same km.
- Every pair of stations is priced, put on the posters and checked against longer journeys, even if
  no one service joins them.
- Adult and child fares are checked against longer journeys separately. Each is reported once,
  beside the cheapest longer journey, which may go the other way. A journey of equal length isn't
  longer. Such fares are only reported: they're never changed, and the files are still written.
- Names match whatever their case, their width (ｶﾞ and ガ), the spaces around them or the number of
  spaces between two words. Invisible characters, such as a zero-width space or a variation
  selector, don't count, though a station's name is printed as its own entry has it. No name may be
  blank, and no two stations, or two services, may have the same name.
- An unknown or repeated field in the file is refused. Only the first mistake is reported.
- A line needs at least two stations and one service.
- A driver's card has ten boarding stops to a sheet.
- An output folder that's a symbolic link, or that the command is run from, is refused. If it also
  holds other files, the message is about those.
- A folder whose group isn't the one that a new folder would get there is refused, if its mode
  treats that group differently from other users. With a mode such as 755 it's rebuilt, and loses
  the group.
- That cause can't be told from others, so it's given as a possible one whenever an existing folder
  is denied, even another user's.
- A rebuild doesn't keep the files' permissions, and the folder's are cut down by the umask. So even
  under a setgid parent, a folder that its group could write to may end up writable only by its
  owner.
