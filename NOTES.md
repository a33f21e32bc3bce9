# Notes

## Open questions about the spec
None.

## Rules that must always hold
1. In every accepted table, the breakpoints strictly increase in raw counts, never decrease in
   pressure, and lie within the sensor's declared ranges.
2. A rejected fit is never uploaded. That includes any whose table spans less than its sensor's
   minimums, not counting added rows, or misses a reading by more than its tolerance.
3. A sensor's table comes from its own limits and readings alone, and a sound run is never rejected.
   To be sound, a run also has to give a table that passes rule 2.
4. No table has more rows than `--max-breakpoints`, counting added ones. Thinning keeps the fit's
   first and last breakpoints, and never moves or invents one. Extending only adds rows beyond them.
5. A sensor is switched to a table only after the gateway has confirmed the upload of that table.
6. A run never sends the gateway more requests in a second than it accepts, counting retries.
7. The report lists every sensor once, and tells the truth about which table it's using, what rows
   that table has, and what the gateway asked for. A sensor is `updated` only if the gateway
   confirmed its activation, by both status and body.
8. Each reading and each sensor's limits come from one line of a file. Nothing is sent if a cell
   hides a line, if a run file ends in the middle of one, or if a name or a heading is a near miss
   for a declared name or a missing optional column.

## Other rules
### The files
- These stop the run with exit code 2: a sensor that's declared twice, a minimum that isn't below
  its maximum, a file with no rows, and a number beyond ±10^12. A minimum span or a tolerance may
  be anything from 0 to the width of its range, and a percentage anything from 0 to 100.
- Any pressure, including a tolerance or its percentage, may have an exponent: `e` or `E`, an
  optional sign, and one to three digits. It's never rounded, so `9.9999999E+00` is refused. Counts
  can't have one, and tables and reports never show one.
- A percentage has up to six decimal places, and any spaces or tabs may come before its `%`. The
  tolerance that it gives is rounded down to a millionth. A default minimum span is rounded up.
- A CR or an LF in any cell is refused as a stray quote, even in the header or an ignored column,
  and so is a quote that's never closed. The message gives the line on which that row begins.
- A run file that's empty, or doesn't end with an LF, is reported as possibly cut off. One that's
  also in the wrong encoding is reported as not UTF-8. The sensors file needs no final line break.
- A text's *plain form* is its Unicode letters and decimal digits alone, in lower case, with `ς` as
  `σ`. It drops `²` and combining accents, and may be empty.
- An undeclared name is a near miss if it has a declared name's plain form. The message gives the
  line and the first such name. Declared names that look alike are separate sensors.
- An unknown heading in the sensors file is a near miss for a missing optional column if its plain
  form begins with the column's, or is within two characters added, dropped or changed of it. A swap
  is two changes. The message gives both. Adding the column, with blank cells, allows the heading.

### The fit
- A sensor's readings from all runs are sorted by counts. Neighbors that don't rise are pooled, and
  each pool becomes a breakpoint at its mean (centered isotonic regression). Means are rounded to
  whole counts and to millionths of a pressure, and a half rounds up.
- The first of these reasons that applies is given: an undeclared name, no readings, a reading out
  of range, doubling back, only one breakpoint, the span of counts, the span of pressure, and the
  tolerance. For doubling back, any two readings count, and not just neighbors.
- A span is the last breakpoint's value minus the first's. Equal is enough, for a span and for a
  tolerance. So a minimum of 0 turns its check off, and a tolerance of 0 demands an exact fit.
- A fit that's within `--max-breakpoints`, less two with `--extend`, is kept whole. Otherwise the
  first candidate has only its two ends. Each next one, up to that size, adds the breakpoint that's
  furthest in pressure from the one before, or the lowest on a tie. The table is the candidate with
  the smallest largest error, or the shortest on a tie.
- An added row is at `min_raw` or `max_raw`, or else at the last whole count at which the line is in
  the pressure range. Its pressure is rounded as a mean is. An end that's already there gets no row.
- The largest error, the tolerance, the shown rows, the uploaded file and its metadata all go by the
  table after thinning and extending, whose curve is flat beyond its ends. So a thinned table may
  meet a tolerance that the whole fit would miss.

### The report
- Sensors are pushed one at a time, in the order of the sensors file. One that fails doesn't stop
  the rest. Undeclared names that have readings are reported last.
- A table's size is given as in `3 breakpoints of 47 and 1 added`, without the parts that don't
  apply. A row that stopped short counts as added. Shown rows are as in the uploaded file, indented
  by four spaces.
- A rejection for the tolerance names the worst reading, and on a tie the lowest in counts, then in
  pressure. It ends `; all 5 breakpoints would meet it` if the whole fit, extended if the table was,
  would have passed. That count leaves out added rows.
- If the report can't be written, the push carries on, unless that's because of a closed pipe. That
  ends the program by SIGPIPE at its next line.
- After Ctrl-C, SIGTERM or SIGHUP nothing more is sent. The remaining sensors are still fitted, the
  accepted ones are reported as failed, and the program ends by that signal. While the files are
  still being read, there's no report.

### Requests
- After each answer, the next request waits 1.1 s divided by the rate, or longer if the gateway's
  Retry-After asks for that. A run's first request waits too, in case another run has just ended.
- A request is tried up to three times, for two minutes in all. It's tried again after a failed or
  lost connection, a timeout, a 429, a 502, a 503 or a 504. A reply that breaks off counts as lost,
  unless it's an error whose headers all arrived.
- If the gateway asks for a pause of over two minutes, the remaining accepted sensors fail at once.
  A date in Retry-After is measured from the reply's Date, or by this computer's clock if it has none.
- Time that a push spends suspended counts toward a request's two minutes. If they run out before
  its turn, that sensor fails and says so, and the rest are pushed.
- After a body that doesn't confirm it, an activation isn't tried again, and the sensor's line says
  `check the gateway` and quotes the start of the reply.
- A JSON object doesn't confirm an activation if readers could disagree about it: if it repeats a
  name, has a byte order mark or half a surrogate pair, or is over 100 levels deep. Nor does a body
  of over 16 MiB. A blank body may have any Unicode white space. A 204 has no body in HTTP, so none
  is looked for.
- A repeated or unconfirmed upload may leave an inactive table on the gateway. Nothing removes it.
