# Reviews

## 2027-01-09, at fe600c5
I found no wrong time, closure, correction or warning, and two small bugs.

### Bugs
1. **A pack that fails leaves half a file, if `--out` names the file through /dev/fd.** A size limit stands in for a full disk here, in bash.
   ```
   $ tmp/main pack examples/kadikoy.csv -o tmp/old.pack
   $ (trap '' XFSZ; ulimit -f 1; tmp/main pack examples/kadikoy.csv -t 0 -o /dev/fd/3 3<>tmp/old.pack >/dev/null)
   streetpack: "/dev/fd/3": it's too large
   $ tmp/main list tmp/old.pack
   streetpack: tmp/old.pack: this file is damaged
   ```
   The old file should still be whole, by rule 6 of NOTES.md, as it is after the same failure with `-o tmp/old.pack`. The program exited with 3, and left the first 1,024 bytes of the new file in its place.
2. **The message for a percent out of range can give the wrong range.** `route --slower -1` or `--slower 300` says `--slower must be from 0 to 255`, and `pack --percent` does the same. It should say 0 to 100, as README.md does. Someone who follows it and tries 200 is refused again. The exit code, 2, is right.

### For the owner to decide
README.md or NOTES.md names each of these but the last. I tried each, and it could hurt a user.
- **In the rain, a cut time can hide a closure, and nothing says so** (the open question in NOTES.md). A takes 1000s at 09:30 and 100s otherwise. B takes 60s, and is closed from 10:00 to 18:00. `route --at 09:30 --slower 100 A B` ends at 09:50:20 with no warning, since A's 2000s is cut to 1100s. By the ticket's words, the courier reaches B at 10:03:20 and ends at 18:02:00. The jams that `pack` corrected are cut again: Kuşdili Caddesi at 21:30 gets only 13% slower at `--slower 100`. Should `route` report a cut, as `pack` does?
- **The warning ignores corrections.** If A takes 2400s at 09:30, `pack` reports a cut to 1000s, and the dry route ends at 09:47:40 with no warning. By the original table it ends at 18:01:00, which only `--compare` shows.
- **A table or limits that were cut off are packed, with exit code 0.** The example table, cut in its second street's last cell, gave 2 streets of 8, and 15s for 152s. Limits that lost their last row gave Rıhtım Caddesi a margin of 26s, and not 5s.
- **Names that look alike are different streets.** A second row for `Bağdat Caddesi`, with a space after it, is packed with no remark, and a route by the plain name never uses it.
- **The time after a closure affects the quarter before it.** A street takes 60s at 09:45, is closed at 10:00, and takes 900s at 10:15. Entering at 09:59 takes 452s.
- **Raising `--profiles`, as README.md advises, is slow.** A million streets of varied shapes took 35 seconds at 255, and 153 seconds at 2,000, for a file that was 19% smaller. Nothing is printed during the search.

### What I tried
- 480 generated tables and about 7,800 routes, against a model written from README.md. They had times from 0 to 65535, steep falls, closures across midnight and all day, percents, limits, `--slower` and `--compare`. Every correction, margin, time and warning agreed, and every stored time was within its allowance.
- Odd text: empty tables, blank lines, CR, UTF-16, stray quotes, a table given twice, huge numbers, and streets named `closed`, `street`, `--` or `a,b`.
- Files: the example's packed file cut at every length and changed at every byte, links, pipes, `unpack` into `pack`, a full or closed output, and 30 packs and lists of one file at once.
- Size: nine kinds of city with 20,000 streets, and four with a million, which took 17 to 40 seconds with 255 profiles. Shuffled rows on one core gave the same file. The search found 133 of 200 rare shapes, much as README.md says.

### What's called proved
I made two slips in a copy, and every claim was still proved. The program as committed gets both right.
- Skipping a line that isn't valid CSV, in the table or the limits. A street with a stray quote in its name was then lost without a word. With that slip in the table's reader, every test passed too.
- Working out the `Total:` line from when the last street is entered, and not from when it's left.
