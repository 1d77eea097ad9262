# The packed format

There are two versions. Version 2 adds the percent and the margins, and is otherwise the same. `pack` writes version 1 if its percent is 0 and it has no `--limits`.

Numbers are unsigned and little-endian. Streets are numbered from 0 in the byte order of their names, which all differ, so a name is found by binary search, and one street can be read without decoding the others.

| Part | Layout |
|-|-|
| Signature | the 4 bytes `STPK` |
| Version | 1 byte, which is 1 or 2 |
| Tolerance | 2 bytes, in seconds |
| Percent | **version 2 only:** 1 byte, from 0 to 100 |
| Names | a 4-byte length, and then all the names in UTF-8 with nothing between them |
| Name ends | a column: for each street, the offset in the names at which its own ends |
| Bases | a column: for each street, its base time in seconds, or 0 if it has its own profile |
| Profile numbers | a column, with a number for each street |
| Closure numbers | a column, with a number for each street |
| Shared profiles | a column: 96 shares for each profile, from 0 to 65535 |
| Own profiles | a column: 96 times in seconds for each exception, with 0 where it's closed |
| Closure patterns | a column: 96 numbers for each pattern, which are 1 for closed and 0 for open |
| Margins | **version 2 only:** a column, with each street's margin in seconds, from 0 to 65535 |
| Checksum | 4 bytes: the CRC-32, as in gzip, of all that comes before |

A **column** is a 4-byte count, a 1-byte width from 1 to 32, and then that many numbers of that many bits each. They're packed lowest bit first, and padded with zeros to a whole byte. `pack` makes each column as narrow as its largest number allows.

## A street's time in quarter q
Quarter 0 starts at 00:00, and quarter 95 at 23:45. Say that there are S shared profiles, and the street's profile number is p.
1. If the street's closure pattern has 1 for q, the street is closed.
2. Otherwise, if p < S, it takes `(base × share + 32767) / 65535` seconds, rounded down, where `share` is shared profile p's number for q.
3. Otherwise it takes the seconds that own profile p − S has for q.

README.md says how a street is timed between quarter hours.

## How far a time may be off
A street's **margin** is the most by which any of its times may differ from the corrected table. In version 1, every margin is the tolerance, and the percent is 0. No time is off by more than the larger of the tolerance and that percent of the table's time, either. The limits aren't stored, except as they lower the margins.

A file is damaged if its percent is over 100, if a margin is over 65535, or if it hasn't exactly one margin for each street.
