# Notes

## Rules that must always hold
1. Entering a street later never means leaving it earlier: at any second, across midnight and across a closure, in the corrected table, in the packed file, and at any `--slower`.
2. Every correction is reported before the file is written, and no time is changed that didn't have to be.
3. Every stored time is within its allowance of the corrected table, so no street is ever off by more than its limit.
4. A street is closed in the file exactly when it's closed in the table.
5. A packed file holds every street of one version of the table, under its own name and within the limits that were given, or else nothing is saved.
6. A damaged file is refused, and a pack that fails never leaves half a file, whatever `--out` is.
7. By the corrected table that the file was packed from, a route ends no sooner than the early reckoning and no later than the late one.
8. With no warning, the file and that table never reach a street on opposite sides of its closing.
9. A slowed route never ends earlier than the same route without `--slower`.
10. Rules 7 and 8 also hold between a slowed route and the corrected table, if that's slowed in the same way, which includes the cuts.

## Other rules
These are the rules that neither SPEC.md nor README.md gives.

### Options and input
- An option that's given twice, even with the same value or by its other name, is refused with 2 before any file is read. So is `--compare` with a `--slower` above 0.
- The first mistake stops the run. `--out` is checked first, then the table, and then the limits. Within a file, a change while it was read comes first, and then the mistake on the earliest line, whatever its kind.
- An empty name and an empty cell are refused. So is a repeated name, in the table or the limits, even if its rows are the same.
- The control characters, which a name can't have, are U+0000 to U+001F, U+007F to U+009F, the separators U+2028 and U+2029, the direction controls U+202A to U+202E and U+2066 to U+2069, and U+10FE80 to U+10FEFF, which a command line can't pass. The plain marks U+200E, U+200F and U+061C are allowed.

### Packing
- A street is an exception only if none of the file's profiles fits it, at any base. Otherwise it gets the one with the smallest worst error in seconds, of the bases that are tried. Those favor errors that cancel out over the day, so another base may be a little closer.
- The same table, limits and options give the same file, whatever the order of the rows in either.
- An `--out` is refused with 2 if it can't be looked up, as in a loop of links, or if it's a link to an existing file that a save may not follow, such as /proc/self/fd/3. /dev/stderr and /dev/fd/N are refused even if they're open on /dev/null, but /dev/null itself may take both the file and the report. Any other `--out` that can't be saved exits with 3, and is left as it was.
- If only the closing summary can't be printed, `pack` exits with 3 though the file was saved.

### Reading a packed file
- A file is refused as a whole if its names are out of order, its columns disagree, or its percent or any margin is too large. Any other impossible number is noticed only when its street is read.

### Routes
- A route is any list of streets, and may name one twice. The table has no map, so nothing checks that they join up. A route through a street that's closed all day is refused.
- "Closed" only forbids entering, so a courier who is already in the street drives on. A street closes at the start of a closed quarter that follows an open one, also across midnight.
- A street's limit doesn't hold its slowed margin down.
- `--compare` goes by the table as it was given. If a street on the route needed correcting, the total by the corrected table is shown too. The route is refused if the table lacks one of its streets or has one closed all day. Any other sign of a different table is only a warning, on the last line, and the exit code stays 0.
