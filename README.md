# calpush
calpush calibrates a rack of pressure sensors. You give it reference runs, which pair each sensor's
raw counts with the true pressure. It fits a rising, piecewise-linear curve to each sensor, and
rejects the fits that can't be trusted. It uploads the others to an instrument gateway as tables,
switches each sensor to its new table, and reports what became of every sensor.

## Running it
Build the program, and keep the files in out/ together.

    $ stet release -o out/calpush

Begin with a dry run, which shows the fits and sends nothing.

    $ out/calpush --dry-run examples/sensors.csv examples/run.csv
    PT-101  accepted  3 breakpoints, largest error 0.012315
    PT-102  rejected  it doubles back from pressure 7.5 at 2140 counts to pressure 5 at 2210 counts
    PT-103  accepted  3 breakpoints, largest error 0.023036
    2 accepted, 1 rejected

The *largest error* is the furthest that any reading's pressure is from the table's curve. To push
the tables, put `--gateway URL`, with your gateway's address, in place of `--dry-run`. Each sensor
is then reported as `updated`, `rejected` or `failed`. A failed one is `unchanged`, unless its line
says `check the gateway`, which means that its activation got no clear answer. It's safe to run the
command again.

| Option | What it does |
|-|-|
| `--rate N` | It sends at most N requests in a second. The default is 2. |
| `--max-breakpoints N` | It thins each table to at most N rows, where N is from 2 to 1024. |
| `--extend` | It adds a row at each end of the sensor's counts, on the line through the first and last breakpoints. Two of N are always set aside for those, so N has to be at least 4. |
| `--show-tables` | It prints the rows of each accepted or updated table under its line. |

| Exit code | What it means |
|-|-|
| 0 | Every sensor was updated, or was accepted in a dry run. |
| 1 | Some sensors were rejected, and none failed. |
| 2 | An option or a file has a mistake, and nothing was sent. |
| 3 | Some sensors failed. |
| 101 | It would have been 0, but the report couldn't be written, as on a full disk. |

## The files
Give one sensors file, and then one or more run files. They're CSV in UTF-8, with a header. Counts
are whole numbers. Pressures have up to six decimal places, may have an exponent, and are in the
unit that the gateway expects for that sensor.

A run file has the columns `sensor,raw,pressure`, with its readings in any order, and has to end
with a line break. The sensors file has `sensor,min_raw,max_raw,min_pressure,max_pressure`. It may
also have these columns, whose cells may be blank:

| Column | A fit is rejected if | By default |
|-|-|-|
| `allowed_dip` | the pressure falls by more than this while the counts don't, so that it *doubles back*. | It's 0, which suits a few set pressures. A dense sweep needs about the size of its noise. |
| `min_raw_span`, `min_pressure_span` | its breakpoints span less than this, as a dead sensor's would. | It's a hundredth of the declared range. |
| `tolerance` | its largest error is above this pressure (`0.05`) or share of the pressure range (`0.25%`). | There's no check. |

A fit is also rejected if a reading is outside the declared ranges, if the readings don't rise, or
if the sensor isn't declared. Other columns are ignored. But the run stops if a heading or a name
looks like a slip, such as `tolerence` or `pt 101` for `PT-101`, or if a cell holds a line break.
NOTES.md has the exact rules for the files, the fit and the requests.

## What the gateway has to do
1. `POST /tables` takes a multipart form. Its file `table` is CSV, with the columns `raw,pressure`.
   Its field `metadata` is JSON, with `sensor`, the file's `sha256` in hex, the number of
   `breakpoints`, and the four declared limits. The gateway confirms with a 200 or 201 and the
   receipt `{"table_id": "…", "sensor": "…", "sha256": "…"}`, which has to match what was sent.
2. `POST /activations` takes `{"sensor": "…", "table_id": "…"}`. The gateway confirms with a 200,
   201 or 204, whose body is blank or a JSON object. That object's `error` has to be missing or
   null, and its `sensor` and `table_id`, where present, have to be those sent.

There's no sign-in. Either request may be sent again, so the gateway has to allow repeats.

## Limits that could hurt you
**Some mistakes in the files go unnoticed.**
- A run file that's cut exactly at a line's end is trusted. A sensors file that's cut inside its
  last cell can still be read, so a tolerance of `1%` may become `1`.
- Some slips in a name aren't caught, such as `PT-1O1`, a letter from another script, or an accent
  that's stored apart from its letter in only one file. The stray name is rejected, but the real
  sensor is pushed with its other readings. A dry run shows that first.
- Some slips in a heading aren't caught, such as `tol`, `max tolerance` or `tolerence (bar)`. That
  column is ignored, so the sensors get its default.
- An `allowed_dip` may be wider than its range, and then no fall is rejected for doubling back.

**An accepted table can still be wrong.**
- Without a tolerance, any error is accepted. A faulty sensor that spans enough passes too.
- No tolerance catches a mistyped reference pressure that the table passes through. Runs that
  disagree can also pass any tolerance, if their set pressures differ.
- A table stops where its runs do, and a row that `--extend` adds is only an estimate. It stretches
  even a run that barely spans its minimums over all the counts.
- If its line leaves the pressure range first, `--extend` stops short, and only `--show-tables`
  shows that. A wider declared range avoids it, but also raises a percentage tolerance and the
  default minimum span.
- Thinning may not find the best choice of N breakpoints.

**A push can fail, or be cut short.**
- The program has only been run against fake gateways.
- An HTTPS gateway fails if its replies end only by an abrupt close, with no stated length.
- Each request has to be answered in 10 s. Unless it's thinned, a sweep of 200,000 readings can
  give a 3 MB table.
- Two pushes at the same time each send at the full rate.
- A closed pipe, as after `| head`, stops the push, and a shell then shows exit code 141. After
  Ctrl-C, the report is cut short if it takes over 5 s more, or if you press Ctrl-C again.
- Thinning 200 sweeps of 10,000 readings usually takes a second or two. Thinning them to 1024 can
  take nearly a minute if they're straight, with a regular ripple.

## What's proved, and what's only tested
These are proved for every input, starting from the rows that were read and stopping where a request
is handed to the HTTP client. The proofs take Stet's libraries as given, and don't rule out a crash.

- Every reading and limit comes from a row with no line break in any cell. Nothing is sent if a run
  file doesn't end with a line break, or if an undeclared name looks like a declared one.
- Each table comes from its own sensor's row and readings. It strictly increases in counts, never
  decreases in pressure, stays in the declared ranges, and meets the minimum spans, any tolerance
  and `--max-breakpoints`.
- Readings that double back or leave the ranges are never accepted. Readings that do neither, and
  that end higher than they start, always are if their table meets its spans and tolerance. The
  reason that's found for a rejection is true, and so is the largest error.
- Thinning keeps the first and last breakpoints, and never moves or invents one. Extending only adds
  a row beyond each end, on the line through them and as far out as the ranges allow.
- A dry run sends nothing, and a rejected fit is never uploaded. The uploaded file reads back as
  exactly the table, and is activated only after a matching receipt. Every try at a request first
  waits for the rate limiter.
- If the run finishes and can write its output, the report lists each sensor once, and the totals
  and exit code follow from the statuses. A sensor is `updated` only if its activation was
  confirmed, and `rejected` exactly when it's undeclared or its fit was rejected. Any rows that are
  shown are those of its table.

The rest is only tested.
- Opening the right files, reading their headings and cells, and taking in every row are only
  tested. So are deciding what looks like a slip, and that correct files and options aren't refused.
- That the breakpoints are the right means, and that thinning picks the right ones, is tested
  against a plain model. So a table is only proved to be close to its readings if it has a tolerance.
- That an accepted table does go on to be pushed, and that a confirmed one is never called `failed`,
  is only tested. So are the gateway's address, the names of the JSON fields, retries, Ctrl-C, and
  that the waits are long enough for `--rate`.
- Whatever follows the status on a report's line is only tested, including that `unchanged` is true
  when replies are lost. So are the error messages, and exit codes 2 and 101.

To check all of this, run `stet prove --thorough` and `stet test --thorough --scripts`.
