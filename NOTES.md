# Notes

## Open questions
SPEC.md is a brief, so these were decided without the owner.
- **Which way is bad input corrected?** Downward. If entering later would leave sooner, a courier could wait and do that, so the earlier time is cut to the wait plus the later time. Raising the later times instead would spread one bad reading over the hours after it.
- **What is the tolerance measured in?** Whole seconds for each street, and not a percentage. It doesn't bound a route's total, since errors add up.
- **Should a route warn when it enters a street just before it closes?** It doesn't. One street that was stored 4 seconds short got a courier into the next at 09:59:57, where the table has them arrive at 10:00:01 and wait 8 hours. Only `--compare` shows that. `route` could warn when the margin is less than the tolerances so far, or `pack` could store no time below the table's, at the cost of more exceptions.
- **What does "closed" forbid?** Entering. A courier waits until the street opens, and one who is already in it drives on.
- **Which "original" is a route compared with?** The table as it was given. If a street on the route needed correcting, the total by the corrected table is shown too.
- **Should names that look the same be the same?** They're matched byte for byte. So `Bağdat` isn't found if the table spells ğ as two code points, or has a space or a direction mark after the name, and two such rows are two streets. Names could be normalized, and phones would then have to do the same.
- **Should a table have to end with a line break?** It needn't, as CSV allows. So a table that was cut off in a row's last cell is packed, with 60 for 600, and without the rows after it. Requiring the line break would catch that, though not a cut between rows.
- **Is it worth a slower search to find rare shapes?** The search stops when a sample of 4,096 streets has nothing left to share, however high `--profiles` is. Among 90,000 streets that were all unlike, it found 124 of 200 shapes that had 50 streets each. The rest stay exceptions, so the file is larger but no less exact.

## Rules that must always hold
1. Entering a street later never means leaving it earlier: at any second, across midnight and across a closure, in the corrected table and in the packed file.
2. Every correction is reported before the file is written, and no time is changed that didn't have to be.
3. Every stored time is within the tolerance of the corrected table.
4. A street is closed in the file exactly when it's closed in the table.
5. Every street of the table is in the file, under its own name.
6. A damaged file is refused, and a pack that fails never leaves half a file.

## Other rules
- Every day is the same, so 00:00 follows 23:45.
- Names are matched byte for byte, so case matters. An empty or repeated name, a control character in a name and an empty cell are refused, and the first mistake stops the run.
- The control characters are U+0000 to U+001F, U+007F to U+009F, the separators U+2028 and U+2029, the direction controls U+202A to U+202E and U+2066 to U+2069, and U+10FE80 to U+10FEFF, which a command line can't pass. The plain marks U+200E, U+200F and U+061C are allowed.
- A route is any list of streets. The table has no map, so nothing checks that they join up. A route through a street that's closed all day is refused.
- A street is an exception only if none of the file's profiles fits it at any base. Otherwise it gets the one with the smallest worst error, of the bases that are tried. Those favor errors that cancel out over the day, so another base may be a little closer. A profile is kept only if two streets or more use it.
- The same table and options give the same file, whatever the order of the rows.
- `pack` refuses an `--out` that is its own table, or that is where it prints its report, unless that's /dev/null. If only the closing summary can't be printed, it exits with 3 though the file was saved.
- `--compare` says so if a street on the route shows that the file came from another table, and still exits with 0. But if that table lacks one of the streets, or has it closed all day, the route is refused.
