# Notes

## Open questions
SPEC.md is a brief, so these were decided without the owner.
- **Which way is bad input corrected?** Downward. If entering later would leave sooner, a courier could wait and do that, so the earlier time is cut to the wait plus the later time. Raising the later times instead would spread one bad reading over the hours after it.
- **What is the tolerance measured in?** Whole seconds for each street, and not a percentage. It doesn't bound a route's total: errors add up, and one second can decide whether a courier gets into a street before it closes.
- **What does "closed" forbid?** Entering. A courier waits until the street opens, and one who is already in it drives on.
- **Which "original" is a route compared with?** The table as it was given. If a street on the route needed correcting, the total by the corrected table is shown too.

## Rules that must always hold
1. Entering a street later never means leaving it earlier: at any second, across midnight and across a closure, in the corrected table and in the packed file.
2. Every correction is reported before the file is written, and no time is changed that didn't have to be.
3. Every stored time is within the tolerance of the corrected table.
4. A street is closed in the file exactly when it's closed in the table.
5. Every street of the table is in the file, under its own name.
6. A damaged file is refused, and a pack that fails never leaves half a file.

## Other rules
- Every day is the same, so 00:00 follows 23:45.
- Names are matched byte for byte, so case matters. An empty or repeated name, a control character in a name and an empty cell are refused, and the first mistake stops the run.
- The control characters are U+0000 to U+001F, U+007F to U+009F, the separators U+2028 and U+2029, the direction controls U+202A to U+202E and U+2066 to U+2069, and U+10FE80 to U+10FEFF, which a command line can't pass. The plain marks U+200E, U+200F and U+061C are allowed.
- A route is any list of streets. The table has no map, so nothing checks that they join up. A route through a street that's closed all day is refused.
- A street gets the profile with the smallest worst error, and a profile is kept only if two streets or more use it. In a large table the search works on samples, so it can miss a rare shape, whose streets then stay exceptions.
- The same table and options give the same file, whatever the order of the rows.
- `pack` refuses an `--out` that is its own table, or that is where it prints its report, unless that's /dev/null. If only the closing summary can't be printed, it exits with 3 though the file was saved.
- `--compare` says so if a street on the route shows that the file came from another table, and still exits with 0.
