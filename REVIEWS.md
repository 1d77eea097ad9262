# Reviews

## 2027-01-09, at fe600c5
I found no wrong time, closure, correction or warning, and two small bugs.

### Bugs
1. **A pack that fails leaves half a file, if `--out` names the file through /dev/fd.** A size limit stands in for a full disk here, in bash.
   ```
   $ tmp/main pack examples/kadikoy.csv -o tmp/old.pack
   $ (trap '' XFSZ; ulimit -f 1; tmp/main pack examples/kadikoy.csv -t 0 -o /dev/fd/3 3<>tmp/old.pack >/dev/null)
   streetpack: "/dev/fd/3": it's too large
   $ tmp/main list tmp/old.pack
   streetpack: tmp/old.pack: this file is damaged
   ```
   The old file should still be whole, by rule 6 of NOTES.md, as it is after the same failure with `-o tmp/old.pack`. The program exited with 3, and left the first 1,024 bytes of the new file in its place.
2. **The message for a percent out of range can give the wrong range.** `route --slower -1` or `--slower 300` says `--slower must be from 0 to 255`, and `pack --percent` does the same. It should say 0 to 100, as README.md does. Someone who follows it and tries 200 is refused again. The exit code, 2, is right.

### For the owner to decide
README.md or NOTES.md names each of these but the last. I tried each, and it could hurt a user.
- **In the rain, a cut time can hide a closure, and nothing says so** (the open question in NOTES.md). A takes 1000s at 09:30 and 100s otherwise. B takes 60s, and is closed from 10:00 to 18:00. `route --at 09:30 --slower 100 A B` ends at 09:50:20 with no warning, since A's 2000s is cut to 1100s. By the ticket's words, the courier reaches B at 10:03:20 and ends at 18:02:00. The jams that `pack` corrected are cut again: Kuşdili Caddesi at 21:30 gets only 13% slower at `--slower 100`. Should `route` report a cut, as `pack` does?
- **The warning ignores corrections.** If A takes 2400s at 09:30, `pack` reports a cut to 1000s, and the dry route ends at 09:47:40 with no warning. By the original table it ends at 18:01:00, which only `--compare` shows.
- **A table or limits that were cut off are packed, with exit code 0.** The example table, cut in its second street's last cell, gave 2 streets of 8, and 15s for 152s. Limits that lost their last row gave Rıhtım Caddesi a margin of 26s, and not 5s.
- **Names that look alike are different streets.** A second row for `Bağdat Caddesi`, with a space after it, is packed with no remark, and a route by the plain name never uses it.
- **The time after a closure affects the quarter before it.** A street takes 60s at 09:45, is closed at 10:00, and takes 900s at 10:15. Entering at 09:59 takes 452s.
- **Raising `--profiles`, as README.md advises, is slow.** A million streets of varied shapes took 35 seconds at 255, and 153 seconds at 2,000, for a file that was 19% smaller. Nothing is printed during the search.

### What I tried
- 480 generated tables and about 7,800 routes, against a model written from README.md. They had times from 0 to 65535, steep falls, closures across midnight and all day, percents, limits, `--slower` and `--compare`. Every correction, margin, time and warning agreed, and every stored time was within its allowance.
- Odd text: empty tables, blank lines, CR, UTF-16, stray quotes, a table given twice, huge numbers, and streets named `closed`, `street`, `--` or `a,b`.
- Files: the example's packed file cut at every length and changed at every byte, links, pipes, `unpack` into `pack`, a full or closed output, and 30 packs and lists of one file at once.
- Size: nine kinds of city with 20,000 streets, and four with a million, which took 17 to 40 seconds with 255 profiles. Shuffled rows on one core gave the same file. The search found 133 of 200 rare shapes, much as README.md says.

### What's called proved
I made two slips in a copy, and every claim was still proved. The program as committed gets both right.
- Skipping a line that isn't valid CSV, in the table or the limits. A street with a stray quote in its name was then lost without a word. With that slip in the table's reader, every test passed too.
- Working out the `Total:` line from when the last street is entered, and not from when it's left.

## 2027-01-09, at 92c09dc
A second look at the same code, where the review above didn't go. I found one more bug. That review's two are still open.

### Bugs
1. **If the table is saved over while `pack` reads it, the file can hold a time that neither version has, with exit code 0.** Every street here takes 60s all day, and the new version changes one cell of street 1. The pause stands in for a busy machine, in bash.
   ```
   $ { head -1 examples/kadikoy.csv; seq -f "%g$(printf ',60%.0s' {1..96})" 200000; } > tmp/t.csv
   $ sed '2s/60/600/' tmp/t.csv > tmp/new.csv
   $ tmp/main pack tmp/t.csv -o tmp/t.pack & sleep 0.1; kill -STOP $!; cp tmp/new.csv tmp/t.csv; kill -CONT $!; wait $!
   $ tmp/main unpack tmp/t.pack | grep -E ',(600|660)'
   ```
   `pack` should store one version or the other, by rule 3 of NOTES.md, or else refuse and save nothing. In 13 runs of 20, it printed `No times needed correcting.` and a largest error of 0s, and stored 600s or 660s for a street that takes 60s in both versions. The street varies. In one run it was 81023, where `route --at 08:00` then took 11m00s, and not 1m00s. The other 7 runs exited with 1, and blamed a line that's sound in both versions.

   It needs no pause: with `pack` under `nice` on four busy cores, a plain `cp` did it in 5 runs of 20, on 50,000 streets. On an idle machine, all 20 were refused as busy. If the two versions' rows are of the same lengths, the file gets the old one's first rows and the new one's last. Replacing the table by a rename was always safe.

### For the owner to decide
- **A second `--limits` silently replaces the first.** Say that a.csv limits Bağdat Caddesi to 0, and b.csv limits another street. Packing the example with `--percent 10 --limits a.csv --limits b.csv` exits with 0, and Bağdat Caddesi gets a margin of 90s and is off by 2s. The first file isn't even opened. It's usual for the last option to win, but someone with a file for each district would lose limits. Should a repeat be refused?
- **Exit code 3 doesn't mean that the old file is still there,** as NOTES.md says. `pack … | head -1` on a large table replaced the file, exited with 3, and said only that the output was incomplete. A script can't tell that code from a failed save's.
- **The search misses most twins in a large table,** one of the rare shapes that README.md names. Each direction of a street could be such a twin. All of 2,000 identical pairs shared a profile, but only 821 of 10,000 pairs did, at `--profiles 100000`. No time is the worse for it.

### What I tried
- Changes during a pack: the table copied over, overwritten in place and renamed over, four signals at seven moments each, and Ctrl-C to a pipeline that feeds it. No signal left a partial or stray file.
- 6,000 files from a writer of my own, with wide columns and a good checksum, of which 2,280 broke the format. `unpack` and `list` agreed with a reader written from FORMAT.md on all of them, and `route` never panicked.
- 120 tables with falls at the edge of rule 1. None of their 2,521 exceptions fitted a profile at any base, and every number in the summaries was right.
- Cities built from 24 known profiles. The search found just those with up to 4s of noise at `-t 5`. Spikes, jams, ferries and mostly closed streets took at most 25 seconds for 20,000 streets, with 255 profiles.
- Every allowed character in a name, through the table, the limits, `list` and `route`. Line breaks inside quotes, Windows-1254, semicolons and oddly written numbers were refused.
- Repeated and oddly written options, and `--out` as a folder, a hard, dangling or looping link, or a roundabout path to the table. A pipe such as `-o >(gzip)` is refused with 3.
- Size: a route of 100,000 streets took a second at most. A million streets with a million limits and 48 million corrections took 25 seconds and 7.8 GB at `--profiles 0`.
