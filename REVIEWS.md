# Reviews

## 2027-01-07, at 4ae9a6f
**No bug found.**

### What was tried
All of it was run through the built program.
- **Tables:** 18,000 random sensors, against an exact model written for this review, with and without
  `--extend`, `--max-breakpoints` and a tolerance. They had ties, negative values and ranges from 8
  counts to ±10^12. Every verdict, row and error agreed.
- **Files and options:** about 100 odd ones, including byte order marks, line endings, decimal commas,
  exponents, repeated headings and names with quotes or control characters. Also a run given twice,
  joined to itself, piped in, reached by a link and replaced during a push.
- **The gateway:** about 40 cases on real sockets, including redirects, cut replies, a refusal after a
  lost activation, a long outage, and Retry-After as a date or on either side of two minutes. Also
  signals during an activation or a retry, a closed pipe and a full disk. No sensor was wrongly called
  `updated` or `unchanged`.
- **Size:** 100,000 sensors take 0.3 s, and 2 million readings are thinned to 32 in about 2 s.
  Thinning them to 1024 took about 50 s with a regular ripple, the slow case that README.md names.

### For the owner to decide
These follow README.md or NOTES.md, but each could hurt a user. The worst come first. Unless it says
otherwise, the sensor is 0 to 4095 counts and 0 to 10 bar, and readings are `raw,pressure`.

1. **A misspelled heading turns a check off, with no warning.** With `0.001` under `tolerence` or
   `tolerance (%)`, the readings `410,0`, `2000,4`, `2100,4` and `3031,8` are accepted with an error of
   0.203874, since other columns are ignored. Under `tolerance`, they're rejected.
2. **`--extend` can stop short, and the line doesn't say so** (the open question in NOTES.md). `410,0`
   and `3031,8` give `2 breakpoints and 1 added` and exit code 0. The table covers 410 to 3686 counts,
   where the ticket asks for 0 to 4095. The line reads just the same for a table that reaches both ends.
3. **A run that barely passes the default spans gets a table, and `--extend` stretches it over all
   the counts.** `2000,4.95` and `2050,5.05`, which could be noise at one set pressure, gain `0,0.95`
   and `4095,9.14`, with `largest error 0`. A nearly dead sensor, `410,0` and `451,10`, is accepted too.
4. **A mistyped reference pressure passes any tolerance, and tilts the added rows.** `410,0`, `1720,4`
   and `3031,8.9` (for 8) have `largest error 0`, and the table reaches 10 bar at 3354 counts, not 3686.
5. **Some files that were cut off are trusted.** A run that ends after the lines `410,0` and `1065,2`
   gives a table that stops at 2 bar. A sensors file that's cut inside its last cell is read too: a
   tolerance of `1%` that lost its `%` is ten times as loose, and accepts the readings in item 1.
6. **Without a tolerance, any error is accepted.** `0,0`, `1000,0`, `2000,0` and `3000,10` give
   `largest error 5`, which is half the range, and exit code 0.
7. **Two runs at once exceed the rate.** At the default of 2, the gateway got 4 requests in a second.
8. **The report can be left unfinished.** After one Ctrl-C, with 200 rippled sweeps and
   `--max-breakpoints 1024`, it stopped at 23 sensors, with no totals. The rest were unchanged. After
   `| head -1`, the second of three sensors was still switched, and the third wasn't.
9. **A gateway that takes over 10 s to confirm a table never gets it activated.** A table of 200,000
   rows was sent three times, and its sensor failed. No option gives it longer.
