# Notes

## Open questions about the spec
None.

## Rules that must always hold
1. In every accepted table, the breakpoints strictly increase in raw counts, never decrease in
   pressure, and lie within the sensor's declared ranges.
2. A rejected fit is never uploaded. That includes any whose table spans less than its sensor's
   minimums, not counting added rows, or misses a reading by more than its tolerance.
3. A sensor's table comes from its own limits and readings alone, and a sound run is never rejected.
   To be sound, a run also has to give a table that passes rule 2.
4. No table has more rows than `--max-breakpoints`, counting added ones. Thinning keeps the fit's
   first and last breakpoints, and never moves or invents one. Extending only adds rows beyond them.
5. A sensor is switched to a table only after the gateway has confirmed the upload of that table.
6. A run never sends the gateway more requests in a second than it accepts, counting retries.
7. The report lists every sensor once, and tells the truth about which table it's using, what rows
   that table has, and what the gateway asked for. A sensor is `updated` only if the gateway
   confirmed its activation, by both status and body.
8. Each reading and each sensor's limits come from one line of a file. Nothing is sent if a cell
   hides a line, if a run file ends in the middle of one, or if a name or a heading is a near miss
   for a declared name or a missing optional column.

## Other rules
- The gateway's API is the one in README.md, with no sign-in. Only `--max-breakpoints` limits a
  table's size. Without it, a sweep of 200,000 readings can give a 3 MB table, which has to be
  confirmed in 10 s.
- Any fall in pressure, as the counts rise or stay the same, rejects a fit unless the sensor
  declares an `allowed_dip`. Falls up to that size are averaged out as noise.
- Each sensor declares a range of counts and one of pressure. A reading outside either one rejects
  the fit, and isn't clamped or dropped.
- Each run sends at most two requests a second, unless `--rate` says otherwise. Runs that follow
  each other keep to it, but two at the same time each send at that rate.
- Sensors are pushed one at a time, in the order of the sensors file. One that fails doesn't stop
  the rest. Undeclared names that have readings are reported last.
- A plain form keeps Unicode's letters and decimal digits, so it drops `²` and combining accents. A
  final `ς` counts as `σ`. Names with no letters or digits all have the same plain form.
- In a heading, two characters that are swapped count as two changes.
- A declared sensor with no readings is reported as rejected.
- These stop the run with exit code 2: a sensor that's declared twice, a minimum that isn't below
  its maximum, a file with no rows, and a number beyond ±10^12. A minimum span or a tolerance is
  limited only by the width of its range.
- In a tolerance, any spaces or tabs may come before the `%`. A negative percentage is a mistake,
  however small.
- Only the table that would be uploaded is held to the tolerance. So a thinned table that meets it
  is accepted, even if the whole fit wouldn't have been.
- In a cell, a CR counts as a line break, as an LF does. A quote that's never closed is reported as
  a stray quote too.
- A run file that's empty, or stops between a CR and its LF, is reported as possibly cut off. One
  that's also in the wrong encoding is reported as not UTF-8.
- Means are rounded to whole counts and to millionths of a pressure, and a half rounds up.
- If `--extend` stops short at the limit of the pressure range, the report counts that row like any
  other added one.
- For the largest error, the curve is taken to be flat beyond its first and last rows, which may be
  added ones. So `--extend` can raise or lower the error of a reading beyond the fit's ends.
- After each answer, the next request waits 1.1 s divided by the rate, or longer if the gateway's
  Retry-After asks for that. A run's first request waits too, in case another run has just ended.
- A request is tried up to three times, for 10 s each and two minutes in all. It's tried again after
  a failed or lost connection, a timeout, a 429, a 502, a 503 or a 504. A reply that breaks off
  counts as lost, unless it's an error whose headers all arrived.
- A JSON object doesn't confirm an activation if readers could disagree about it: if it repeats a
  name, has a byte order mark or half a surrogate pair, or is over 100 levels deep. Nor does a body
  of over 16 MiB. White space is Unicode's. A 204 has no body in HTTP, so none is looked for.
- If the gateway asks for a pause of over two minutes, the remaining accepted sensors fail at once.
  A date in Retry-After is measured from the reply's Date, or by this computer's clock if it has none.
- Time that a push spends suspended counts toward a request's two minutes. If they run out before
  its turn, that sensor fails and says so, and the rest are pushed.
- A repeated or unconfirmed upload may leave an inactive table on the gateway. Nothing removes it.
- After Ctrl-C, SIGTERM or SIGHUP nothing more is sent. The report is finished, with the remaining
  accepted sensors as failed, and the program ends by that signal. If the report takes over 5 s
  more, or a second Ctrl-C comes, it's cut short. The remaining sensors are still fitted, so 5 s is
  enough for about 25 million readings, or far fewer if they're thinned. While the files are still
  being read, there's no report.
- If the report can't be written, as on a full disk, the push carries on. The exit code is then 101
  in place of 0, and 1 and 3 are kept. But a closed pipe, as after `| head`, ends the program by
  SIGPIPE at its next line, and the remaining sensors aren't pushed.
