# Reviews

## 2027-01-07, at 4ae9a6f
**No bug found.**

### What was tried
All of it was run through the built program.
- **Tables:** 18,000 random sensors, against an exact model written for this review, with and without
  `--extend`, `--max-breakpoints` and a tolerance. They had ties, negative values and ranges from 8
  counts to ±10^12. Every verdict, row and error agreed.
- **Files and options:** about 100 odd ones, including byte order marks, line endings, decimal commas,
  exponents, repeated headings and names with quotes or control characters. Also a run given twice,
  joined to itself, piped in, reached by a link and replaced during a push.
- **The gateway:** about 40 cases on real sockets, including redirects, cut replies, a refusal after a
  lost activation, a long outage, and Retry-After as a date or on either side of two minutes. Also
  signals during an activation or a retry, a closed pipe and a full disk. No sensor was wrongly called
  `updated` or `unchanged`.
- **Size:** 100,000 sensors take 0.3 s, and 2 million readings are thinned to 32 in about 2 s.
  Thinning them to 1024 took about 50 s with a regular ripple, the slow case that README.md names.

### For the owner to decide
These follow README.md or NOTES.md, but each could hurt a user. The worst come first. Unless it says
otherwise, the sensor is 0 to 4095 counts and 0 to 10 bar, and readings are `raw,pressure`.

1. **A misspelled heading turns a check off, with no warning.** With `0.001` under `tolerence` or
   `tolerance (%)`, the readings `410,0`, `2000,4`, `2100,4` and `3031,8` are accepted with an error of
   0.203874, since other columns are ignored. Under `tolerance`, they're rejected.
2. **`--extend` can stop short, and the line doesn't say so** (the open question in NOTES.md). `410,0`
   and `3031,8` give `2 breakpoints and 1 added` and exit code 0. The table covers 410 to 3686 counts,
   where the ticket asks for 0 to 4095. The line reads just the same for a table that reaches both ends.
3. **A run that barely passes the default spans gets a table, and `--extend` stretches it over all
   the counts.** `2000,4.95` and `2050,5.05`, which could be noise at one set pressure, gain `0,0.95`
   and `4095,9.14`, with `largest error 0`. A nearly dead sensor, `410,0` and `451,10`, is accepted too.
4. **A mistyped reference pressure passes any tolerance, and tilts the added rows.** `410,0`, `1720,4`
   and `3031,8.9` (for 8) have `largest error 0`, and the table reaches 10 bar at 3354 counts, not 3686.
5. **Some files that were cut off are trusted.** A run that ends after the lines `410,0` and `1065,2`
   gives a table that stops at 2 bar. A sensors file that's cut inside its last cell is read too: a
   tolerance of `1%` that lost its `%` is ten times as loose, and accepts the readings in item 1.
6. **Without a tolerance, any error is accepted.** `0,0`, `1000,0`, `2000,0` and `3000,10` give
   `largest error 5`, which is half the range, and exit code 0.
7. **Two runs at once exceed the rate.** At the default of 2, the gateway got 4 requests in a second.
8. **The report can be left unfinished.** After one Ctrl-C, with 200 rippled sweeps and
   `--max-breakpoints 1024`, it stopped at 23 sensors, with no totals. The rest were unchanged. After
   `| head -1`, the second of three sensors was still switched, and the third wasn't.
9. **A gateway that takes over 10 s to confirm a table never gets it activated.** A table of 200,000
   rows was sent three times, and its sensor failed. No option gives it longer.

## 2027-01-07, at 17f41bd
**One small bug found.** It gives a false reason in the report. No table was wrong.

### The bug
**After a push is suspended, the report blames a pause that the gateway never asked for.**
- **Input:** sensors `A`, `B` and `C`, each 0 to 4095 counts and 0 to 10 bar, with the readings `410,0`
  and `3686,10`. The gateway confirms every request at once, and never sends Retry-After. Push at the
  default rate, suspend it with Ctrl-Z (SIGTSTP) after 2 s, and resume it 125 s later (SIGCONT).
- **The right answer:** either `B` is updated, or it fails with a reason that's true, since NOTES.md
  gives a request two minutes in all. The gateway did nothing wrong, so the engineer shouldn't be sent
  to look for a fault in it.
- **What it did:** `B  failed    unchanged, as table t1 wasn't activated: not sent, as the gateway
  asked for too long a pause`, and exit code 3. `A` and `C` were updated. Suspending it at 0.4, 0.9,
  1.45 or 2.55 s gave the same reason, for whichever upload or activation was next. `unchanged` was
  true each time. A suspension of 12 s did no harm.

### What was tried
All of it was run through the built program, and was chosen to go where the first review didn't.
- **The gateway:** about 100 cases on real sockets. They covered HTTPS, IPv6, an address with a path
  or a query, HTTP/1.0, chunked, doubled and dripped replies, connections closed without notice, odd
  receipts, series of different statuses to an activation, and a gateway that goes away or has the
  wrong time. Also `nohup`, a closed standard output, and suspending a push.
- **Numbers:** about 17,000 spellings of counts and pressures, and 16,000 of a tolerance, against exact
  fractions. None was read as a wrong value. Some exponents are taken, such as a pressure of `1e-5`,
  and others are refused, such as `1e+1`.
- **Files:** about 25 more odd ones, including names that look alike, rows that are commented out,
  NUL bytes, swapped files, and runs whose columns are in different orders. Every case in
  examples.jsonl and ticket.jsonl gives its output and exit code.
- **Size:** 5,000 run files, 200,000 columns, 500,000 undeclared names and a shown table of a million
  rows each took 2 s or less. Thinning a staircase of a million readings to 1024 took 27 s.

### For the owner to decide
These are in addition to the first review's, and use the same sensor. The worst come first.

1. **A name that's mistyped in some rows doesn't hold back the real sensor.** With `410,0` and `1000,2`
   under `A`, and `2000,5` and `3686,10` under `a`, `A` goes live with a table that stops at 2 bar. The
   only signs are `a  rejected  it isn't in the sensors file`, after the switch, and exit code 1. A
   no-break space after a name does the same, and can hide the reading that doubles back. The report
   then seems to list `A` twice, as updated and as rejected.
2. **Any 200 confirms an activation, whatever it says.** Both `{"error": "table locked"}` and an HTML
   sign-in page gave `updated` and exit code 0. An upload needs a receipt, but an activation doesn't.
3. **`allowed_dip` may be wider than the whole range,** though a tolerance or a minimum span may not.
   With `50`, as if it were in counts, `410,0`, `1000,9`, `2000,1` and `3686,10` are accepted with an
   error of 6.293578 and exit code 0.
4. **Runs that disagree pass any tolerance, if their set pressures differ.** `410,0`, `2048,5` and
   `3686,10` are a straight line. A second run, `1810,2.5` and `3467,7.5`, is about 600 counts (1.8 bar)
   off it. The table zigzags through all five, with `largest error 0`.
5. **Some simple HTTPS gateways can never be updated.** Against Python's `http.server` over TLS, whose
   replies had no Content-Length and ended by closing the connection, the upload failed with `the
   response's body couldn't be read`. The same gateway works over plain HTTP.
6. **A date in Retry-After is judged by this computer's clock, and not the reply's Date.** A gateway
   whose clock was an hour ahead asked for 5 s, and every sensor failed at once. One that was an hour
   behind was tried again in under a second.
