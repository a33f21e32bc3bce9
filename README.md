# calpush
Fits a rising, piecewise-linear calibration curve to each pressure sensor's reference runs, rejects
the fits that double back, uploads the others to an instrument gateway and switches each sensor to
its new table.

Build it with `stet release -o out/calpush`, and keep the files in out/ together. Then look at the
fits, without sending anything:

    $ out/calpush --dry-run examples/sensors.csv examples/run.csv
    PT-101  accepted  3 breakpoints, largest error 0.012315
    PT-102  rejected  it doubles back from pressure 7.5 at 2140 counts to pressure 5 at 2210 counts
    PT-103  accepted  3 breakpoints, largest error 0.023036
    2 accepted, 1 rejected

To push them, give your gateway's address. `--rate` is the most requests to send in a second, and is
2 by default.

    $ out/calpush --gateway http://localhost:8080 --rate 3 examples/sensors.csv examples/run.csv

Each sensor is then reported as `updated`, `rejected` or `failed`. A failed one is `unchanged`,
unless its line says `check the gateway`, which means that the activation got no clear answer. It's
safe to run the command again.

| Exit code | Meaning |
|-|-|
| 0 | Every sensor was updated, or accepted in a dry run |
| 1 | Some were rejected, and none failed |
| 2 | An option or a file has a mistake, and nothing was sent |
| 3 | Some failed |

## The files
Give one sensors file, and one or more run files. They're CSV with a header, and other columns are
ignored. Counts are whole numbers. Pressures have up to six decimal places, in the unit that the
gateway expects for that sensor.

- **Sensors:** `sensor,min_raw,max_raw,min_pressure,max_pressure`, and optionally `allowed_dip`.
- **Runs:** `sensor,raw,pressure`, with the readings in any order.

## The fit
A sensor's readings from all runs are sorted by counts. Neighbors that don't rise, such as repeated
readings at one pressure, are pooled, and each pool becomes a breakpoint at its mean (centered
isotonic regression). The *largest error* is the furthest that any reading's pressure is from the
curve.

A fit is rejected if:
- it doubles back, which means that one reading has a lower pressure than another, by more than the
  sensor's `allowed_dip`, at the same or higher counts. The default is 0, which suits runs at a few
  set pressures. A dense, noisy sweep needs about the size of its noise.
- a reading is outside the sensor's declared ranges.
- there would be fewer than two breakpoints, or the sensor isn't declared.

## The gateway's API
1. `POST /tables` takes a multipart form. Its file `table` is CSV, with the columns `raw,pressure`.
   Its field `metadata` is JSON, with `sensor`, the file's `sha256` in hex, the number of
   `breakpoints`, and the four declared limits. The gateway confirms with a 200 or 201 and the
   receipt `{"table_id": "…", "sensor": "…", "sha256": "…"}`, which has to match what was sent.
2. `POST /activations` takes `{"sensor": "…", "table_id": "…"}`. The gateway confirms with a 200,
   201 or 204.

Either request may be sent again, so the gateway has to allow repeats.

## What's proved, and what's only tested
These are proved for every input:
- An accepted curve has at least two breakpoints. They strictly increase in counts, never decrease
  in pressure, and lie within the sensor's declared ranges.
- Readings that double back are never accepted. A fit that's rejected for doubling back or for its
  range names readings that really do so.
- Only an accepted curve is uploaded.
- A table is activated only after its upload got a receipt with that table's id, the sensor's name
  and the checksum of the file.
- A sensor's outcome is `updated` exactly when its activation succeeded, which takes a 200, 201 or
  204.

These are only tested: reading the CSV files, that the breakpoints are the best fit (against the
textbook formula), writing a curve into the table file and the form, working out the checksum,
parsing a receipt, the request rate, retries, dry runs, Ctrl-C, and the report's text, including
that `unchanged` is true when replies are lost. The gateways in the tests are fakes, and the program
hasn't been run against a real one.
