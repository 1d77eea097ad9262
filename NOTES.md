# Notes

## Rules that must always hold
1. Entering a street later never means leaving it earlier: at any second, across midnight and across a closure, in the corrected table, in the packed file, and at any `--slower`.
2. Every correction is reported before the file is written, and no time is changed that didn't have to be.
3. Every stored time is within its allowance of the corrected table, so no street is ever off by more than its limit.
4. A street is closed in the file exactly when it's closed in the table.
5. A packed file holds every street of one version of the table, under its own name and within the limits that were given, or else nothing is saved.
6. A damaged file is refused, and a pack that fails never leaves half a file, whatever `--out` is.
7. By the corrected table that the file was packed from, a route ends no sooner than the early reckoning and no later than the late one.
8. With no warning, the file and that table never reach a street on opposite sides of its closing.
9. A slowed route never ends earlier than the same route without `--slower`.
10. Rules 7 and 8 also hold between a slowed route and the corrected table, if that's slowed in the same way, which includes the cuts.

## Other rules
- An option that's given twice is refused with 2 before any file is read, even with the same value or by its other name. A route may name a street twice.
- Every day is the same, so 00:00 follows 23:45.
- Correction is downward: a time that a courier could beat by waiting is cut to the wait plus the later time.
- A time's allowance is the larger of `--tolerance` and `--percent` of the corrected time, rounded down, or the street's limit if that's lower. It doesn't bound a route's total, since errors add up.
- A street's margin is the allowance of its slowest corrected time, even if it's an exception. For a street that's closed all day, that time is taken as 0, so its margin is the tolerance or a lower limit. In version 1, every margin is the tolerance.
- `pack` writes version 1 if the percent is 0 and there's no `--limits`. Otherwise it writes version 2, even if the limits have no rows.
- A margin over 65535 spoils the whole file, even for a route that doesn't use that street.
- The limits are read after the table and before the report, so a mistake in the table is the one that's named. Of their own mistakes, the one on the earliest line is named, whatever its kind. A name that's repeated is refused even with the same limit.
- "Closed" forbids entering. A courier waits until the street opens, and one who is already in it drives on.
- A route is compared with the table as it was given. If a street on the route needed correcting, the total by the corrected table is shown too.
- The early and the late reckoning both set off at `--at` and go by the file's times, waiting at closures. On leaving each street, even an exception, the late one adds that street's margin. The early one takes it off, but never to before it entered that street.
- A street closes at the start of a closed quarter that follows an open one, also across midnight. It's too near to call if it closes after the early reckoning reaches it, and no later than the late one does. `route` then names the first such street, and its earliest such closing, straight after the `Total:` line, and still exits with 0.
- `--slower P` raises each stored quarter-hour time and each margin by P percent, rounded up and held to 65535. A time that waiting could then beat is cut as `pack` would cut it, which `route` doesn't mention. The route and both reckonings go by the result. A street's limit doesn't hold its slowed margin down.
- Above 0, `--slower` puts `Slowed by P%.` before a route that's timed, and is refused beside `--compare` before any file is read. `--slower 0` is the same as none, even with `--compare`.
- If the table, the limits or a compared table has another size or modification time once it's been read, the command exits with 2, names that file, and prints and saves nothing. That comes before any mistake in its lines. A pipe, a rename over the file and a change after it's been read don't count.
- Neither a table nor its limits need end with a line break, so a file that was cut off can go unnoticed.
- Names are matched byte for byte, so case matters, and names that only look alike are different streets. An empty or repeated name, a control character in a name and an empty cell are refused, and the first mistake stops the run.
- The control characters are U+0000 to U+001F, U+007F to U+009F, the separators U+2028 and U+2029, the direction controls U+202A to U+202E and U+2066 to U+2069, and U+10FE80 to U+10FEFF, which a command line can't pass. The plain marks U+200E, U+200F and U+061C are allowed.
- A route is any list of streets. The table has no map, so nothing checks that they join up. A route through a street that's closed all day is refused.
- A street is an exception only if none of the file's profiles fits it within its allowances, at any base. Otherwise it gets the one with the smallest worst error in seconds, of the bases that are tried. Those favor errors that cancel out over the day, so another base may be a little closer. A profile is kept only if two streets or more use it.
- The search needn't find rare shapes. Their streets stay exceptions, so the file is larger but no less exact.
- The same table, limits and options give the same file, whatever the order of the rows in either.
- `pack` refuses an `--out` that is its own table or limits, or that is where it prints its report, unless that's /dev/null. If only the closing summary can't be printed, it exits with 3 though the file was saved.
- `pack` also refuses, with 2 and before reading the table, an `--out` that's in /dev or leads there, except /dev/null and files under /dev/shm. /dev/stderr and /dev/fd/N are refused whatever they're open on, even /dev/null. So is a path in /sys, which would be written directly too, and a link to an existing file that a save may not follow, such as /proc/self/fd/3. An `--out` that can't be looked up, such as a loop of links, exits with 2 too. Any other that can't be saved exits with 3, and is left as it was.
- `--compare` says so if a street on the route shows that the file came from another table, and still exits with 0. A street shows that if it differs in a closure, or if a time is off by more than its margin, or by more than the file's tolerance and percent allow for this table's corrected time. But if that table lacks one of the streets, or has it closed all day, the route is refused.
