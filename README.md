# calpush
Fits a rising, piecewise-linear calibration curve to each pressure sensor's reference runs, rejects
the fits that double back, span too little or miss their tolerance, uploads the others to an
instrument gateway and switches each sensor to its new table.

Build it with `stet release -o out/calpush`, and keep the files in out/ together. Then look at the
fits, without sending anything:

    $ out/calpush --dry-run examples/sensors.csv examples/run.csv
    PT-101  accepted  3 breakpoints, largest error 0.012315
    PT-102  rejected  it doubles back from pressure 7.5 at 2140 counts to pressure 5 at 2210 counts
    PT-103  accepted  3 breakpoints, largest error 0.023036
    2 accepted, 1 rejected

With `--show-tables`, each `accepted` or `updated` line is followed by its table's rows, as in the
uploaded file, indented by four spaces. `--max-breakpoints` thins each table to what the gateway can
hold, and `--extend` carries it on past the ends of the runs.

    $ out/calpush --dry-run --show-tables --max-breakpoints 2 examples/sensors.csv examples/run.csv
    PT-101  accepted  2 breakpoints of 3, largest error 0.053435
        411,0
        3686,10
    PT-102  rejected  it doubles back from pressure 7.5 at 2140 counts to pressure 5 at 2210 counts
    PT-103  accepted  2 breakpoints of 3, largest error 0.03816
        398,0
        3702,10
    2 accepted, 1 rejected

To push them, give your gateway's address. `--rate` is the most requests to send in a second, and is
2 by default.

    $ out/calpush --gateway http://localhost:8080 --rate 3 examples/sensors.csv examples/run.csv

Each sensor is then reported as `updated`, `rejected` or `failed`. A failed one is `unchanged`,
unless its line says `check the gateway`, which means that the activation got no clear answer. It's
safe to run the command again.

| Exit code | Meaning |
|-|-|
| 0 | Every sensor was updated, or accepted in a dry run |
| 1 | Some were rejected, and none failed |
| 2 | An option or a file has a mistake, and nothing was sent |
| 3 | Some failed |
| 101 | In place of 0, if the report couldn't be written, as on a full disk. The push carries on, and 1 and 3 are kept |

A closed pipe, as after `| head`, does stop the push, and a shell then shows 141.

## The files
Give one sensors file, and one or more run files. They're CSV in UTF-8 with a header. Other columns
are ignored, unless they look like a slip (see below). Counts are whole numbers. Pressures have up to
six decimal places, in the unit that the gateway expects for that sensor.

Any pressure, including a tolerance or its percentage, may have an exponent, as in `5.00000E+00`.
That's `e` or `E`, an optional sign, and one to three digits. It means exactly the number written
out, and is never rounded, so `9.9999999E+00` is refused. Counts can't have one, and tables and
reports never show one.

- **Sensors:** `sensor,min_raw,max_raw,min_pressure,max_pressure`, and optionally `allowed_dip`,
  `min_raw_span`, `min_pressure_span` and `tolerance`.
- **Runs:** `sensor,raw,pressure`, with the readings in any order.

Either kind of file is refused if any cell holds a line break, even in the header or an ignored
column, since a lone `"`, such as a ditto mark, would hide the rows after it. The message gives the
line on which that cell's row begins. Quoted cells on one line are fine.

A run file has to end with a line break, or it's refused as possibly cut off. If it's complete, add
one. **A file that's cut exactly at a line's end can't be noticed.** The sensors file needs no final
line break.

### Slips in typing
A text's *plain form* is its letters and digits alone, of any script, in lower case.

A run file is refused if it has an undeclared name with the same plain form as a declared one, such
as `pt 101` for `PT-101`, since that sensor would be fitted to only some of its readings. The message
gives the line and the first such declared name. Declared names that look alike are separate sensors.

**Other slips in a name aren't caught,** such as `PT-1O1` for `PT-101`, a letter from another script,
or an accent that's stored apart from its letter in only one file. The stray name is reported as
rejected, but the real sensor is still pushed with its other readings. A dry run shows that first.

If the sensors file lacks one of its optional columns, it's refused for an unknown heading whose
plain form begins with that column's, such as `tolerance (%)`, or is within two characters added,
dropped or changed of it, such as `tolerence`. The message gives the heading and the column. To keep
such a heading, add the column too, with blank cells.

**Other slips in a heading aren't caught,** such as `tol`, `max tolerance` or `tolerence (bar)`. That
column is ignored, so the sensors get the default, which for a tolerance is no check.

## The fit
A sensor's readings from all runs are sorted by counts. Neighbors that don't rise, such as repeated
readings at one pressure, are pooled, and each pool becomes a breakpoint at its mean (centered
isotonic regression). The *largest error* is the furthest that any reading's pressure is from the
curve.

A fit is rejected if:
- it doubles back, which means that one reading has a lower pressure than another, by more than the
  sensor's `allowed_dip`, at the same or higher counts. The default is 0, which suits runs at a few
  set pressures. A dense, noisy sweep needs about the size of its noise.
- a reading is outside the sensor's declared ranges.
- there would be fewer than two breakpoints, or the sensor isn't declared.
- none of those applies, but its table spans fewer counts than `min_raw_span`, or else less pressure
  than `min_pressure_span`. A span is the last breakpoint's value minus the first's, before any
  extending, and equal is enough.
- none of those applies, but its table, after any thinning and extending, has a largest error above
  the sensor's `tolerance`. Equal is enough.

A minimum span that's missing or blank is a hundredth of that declared range's width, rounded up to
a whole count or a millionth. For 0 to 4095 counts and 0 to 10 pressure, that's 41 and 0.1. A
minimum of 0 turns its check off. One that's negative, or above its range's width, is a mistake in
the file. The minimums catch a dead sensor, or noise at one set pressure, but **a faulty sensor that
spans enough still passes.**

## A table's size
`--max-breakpoints N` takes 2 to 1024. Without it, or if a fit has N breakpoints or fewer, the table
is the whole fit. Otherwise it's thinned:

1. The first candidate has only the fit's first and last breakpoints.
2. Each next one adds the fit's breakpoint whose pressure is furthest from the previous candidate's
   curve, or the lowest in counts on a tie. The last candidate has N.
3. The table is the candidate with the smallest largest error over all the sensor's readings, or the
   shortest on a tie. So it may have fewer than N.

The report then says, for instance, `3 breakpoints of 47, largest error 0.5`. That error, the
uploaded file and its metadata are those of the thinned table. **Another choice of N breakpoints may
fit better.**

Two hundred sweeps of 10,000 readings are thinned to 32 in a second or two. Thinning them to 1024
takes about as long if they're noisy, but up to 40 s if they're straight, with a regular ripple.

## Extending a table
A table stops where its runs do, so a reference that only reaches 8 bar says nothing about the rest
of a 10 bar sensor. `--extend` takes the straight line through the table's first and last
breakpoints, and adds a row on it at the sensor's `min_raw`, and another at its `max_raw`. Each
pressure is rounded to a millionth, with a half going to the higher one. An end that's already at
those counts gets no row. **An added row is an estimate, and not a measurement.**

No value may be outside the declared pressure range. **If the line leaves that range first, the table
stops short,** with its row at the last whole count that's in range, or with no row if that's the
table's own end. For 0 to 4095 counts and 0 to 10 bar, the breakpoints `410,0` and `3031,8` gain only
`3686,9.999237`. `--show-tables` shows where each table ends. To reach all of the counts, declare a
wider pressure range, which also raises a percentage tolerance and the default minimum span.

With `--max-breakpoints N`, two rows are always set aside. The fit is thinned as for N − 2 and then
extended, so N has to be at least 4.

The report counts added rows apart, as in `3 breakpoints and 2 added` or `3 breakpoints of 47 and 1
added`. The largest error, the tolerance check, the shown rows, the uploaded file and its metadata
are those of the extended table.

## Tolerance
A `tolerance` is a pressure, such as `0.05`, or a percentage of the width of the declared pressure
range, such as `0.25%` or `0.25 %`. A percentage has up to six decimal places, and its result is
rounded down to a millionth. A missing column or a blank cell means no check, and 0 demands an exact
fit. One that's unreadable, negative, over 100% or above the range's width is a mistake in the file.

The reason for a rejection names the worst reading, and on a tie the lowest in counts, then in
pressure: `its table misses pressure 4 at 1000 counts by 0.5, and its tolerance is 0.4`. If it ends
`; all 5 breakpoints would meet it`, the whole fit would have passed, and the size is to blame.
With `--extend`, the whole fit is extended for that check too, but the count is its own.

**A tolerance can't catch a mistyped reference pressure that the table passes through.**

## The gateway's API
1. `POST /tables` takes a multipart form. Its file `table` is CSV, with the columns `raw,pressure`.
   Its field `metadata` is JSON, with `sensor`, the file's `sha256` in hex, the number of
   `breakpoints`, and the four declared limits. The gateway confirms with a 200 or 201 and the
   receipt `{"table_id": "…", "sensor": "…", "sha256": "…"}`, which has to match what was sent.
2. `POST /activations` takes `{"sensor": "…", "table_id": "…"}`. The gateway confirms with a 200,
   201 or 204, whose body is empty, white space or a JSON object. That object's `error` has to be
   missing or null, and its `sensor` and `table_id`, where present, have to be those sent. After any
   other body, the activation isn't tried again, and the sensor is `failed`, with `check the gateway`
   and the start of the reply.

Either request may be sent again, so the gateway has to allow repeats.

## What's proved, and what's only tested
The following are proved for every input. The proofs take Stet's libraries, such as those for CSV,
JSON, forms and HTTP, as given. They don't say that a run can't crash or run out of memory.

The proofs start from the rows that were read. Opening the right files, finding each column by its
heading, reading the number in each cell and taking in every row are only tested.

**The files**
- Every reading, and every sensor's limits, comes from a row with no line break in any cell. That
  the same holds of the header is only tested.
- Nothing is sent unless every run file, as it was read, ends with a line break.
- Nothing is sent if a run has an undeclared name with the plain form of a declared one, and no other
  name is refused as a slip. Working out a plain form, and naming the first match, are only tested.
- A sensor's minimum spans are those in its row, or else a hundredth of its ranges, rounded up. They
  are never negative, or wider than its ranges.
- A sensor's tolerance is the pressure in its row, or that percentage of its range's width, rounded
  down. It's never negative, or wider than the range. Reading the cell's text is only tested.

That a mistyped heading is refused is only tested. So is that correct files and options aren't.

**The fit**
- An accepted curve has at least two breakpoints. They strictly increase in counts, never decrease
  in pressure, lie within the sensor's declared ranges, and span at least its minimums, even without
  any added rows.
- Readings that double back, leave the declared ranges or all have one pressure are never accepted.
  Nor are readings that all fit in a range narrower than one of the minimum spans.
- A run is always accepted if it's in range, doesn't double back and rises, and its table meets the
  sensor's minimum spans and tolerance. It rises if every reading at its highest counts has more
  pressure than every reading at its lowest.
- A fit is rejected for doubling back or leaving its range only if its readings really do so. It's
  rejected for having no readings exactly when it has none.
- It's rejected for not rising only if it ends no higher than it starts, and no two of its pressures
  differ by more than twice the `allowed_dip`. By default, that means that they're all the same.
- It's rejected for a span only if that span is below its minimum, and none of the reasons above
  applies. If both spans are too small, the reason is the span of counts.
- It's rejected for its tolerance only if the table misses a reading by more than that, and no other
  reason applies. `--max-breakpoints` is blamed exactly when the whole fit, extended if the table
  was, would have passed.
- The readings, spans and errors that are found for a rejection are the real ones.
- A fit that's within `--max-breakpoints`, less two with `--extend`, is kept whole. Thinning keeps
  the first and last breakpoints, and never moves or invents one.
- Extending adds at most one row beyond each end, and never moves or drops one. An added row is on
  the line through the first and last breakpoints, to the nearest millionth. The table reaches
  `min_raw` and `max_raw`, unless that line leaves the pressure range first. Then it stops at the
  last count that's in range.
- Without `--extend`, the table is just the thinned fit.
- The largest error is the worst reading's distance from the curve, to the nearest millionth.

**A table is only proved to be close to its readings if its sensor has a tolerance.** That the
breakpoints are the means described under "The fit" is only tested, against the textbook formula and
a model. So is that thinning picks the candidate that's described above.

**What's sent**
- Only an accepted curve is uploaded, and a dry run sends nothing.
- No table is uploaded with more breakpoints than `--max-breakpoints`, counting added rows, or that
  misses any of its sensor's readings by more than its tolerance.
- The curve that's uploaded under a name was fitted from the limits in that sensor's row, and the
  readings in the rows that name it.
- The table file reads back as exactly the curve's breakpoints, so the rules above hold of its text.
  Every try at an upload sends a form with that file, its checksum, and its sensor's name and
  limits.
- A table is activated only after its upload got a 200 or 201, and a receipt with that table's id,
  the sensor's name and the checksum of the file. Every try at the activation names that sensor and
  that id.
- Every request, including a retry, first waits for the rate limiter. That the waits are long enough
  to keep to `--rate` is only tested.

These proofs stop where a request is handed to the HTTP client. The gateway's address and the names
of the JSON fields are only tested.

**The report**

These rules are for a run that finishes, and can write its output. The report is cut short by a
closed pipe, by a second Ctrl-C, or if it still isn't done 5 s after the first.
- If the options and files have no mistake that stops the run, there's a report. Apart from tables'
  rows, it has exactly one line for each name that's declared or has readings, and then the totals.
  A sensor's line begins with the name and its status.
- With `--show-tables`, an `updated` line is followed by rows that read back as exactly the
  breakpoints of the table that was activated, and an `accepted` line by those of its table. No
  other line has rows. That they match the file letter for letter is only tested.
- A sensor is `updated` only if its activation got a 200, 201 or 204, with a body that confirms it as
  described under "The gateway's API". It's `rejected` exactly when it's undeclared or its fit was
  rejected. Any other is `failed`, or `accepted` with `--dry-run`.
- The totals count those statuses, and an exit code of 0, 1 or 3 follows from them as in the table
  above. The 101 for a report that can't be written is only tested.

Whatever follows the status on a line is only tested. That includes printing the right reason and
figures, such as the largest error, and that `unchanged` is true when replies are lost. That a
confirmed activation is never reported as `failed` is only tested too, and so is that the gateway is
only blamed for a pause that it asked for.

**Also only tested** are the messages and the exit code for a mistake in an option or a file,
retries, Ctrl-C, and that an accepted curve does go on to be uploaded and activated. Generated racks
run through the whole command, with a gateway that fails for some sensors, and are compared with a
plain model (src/model.tests). The gateways in the tests are fakes, and the program hasn't been run
against a real one.
