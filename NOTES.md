# Notes

## Open questions about the spec
- **What is the gateway's API?** SPEC.md gives none, so the program defines a small one, with no
  sign-in and no limit on a table's size. Compare it with the real gateway's before first use.
- **When does a curve that "only rises" double back?** A rising curve can be forced through any run,
  which would hide a broken sensor. So a fit is rejected if the pressure falls as the raw counts
  rise or stay the same. By default any fall is too much. A sensor may declare an `allowed_dip`,
  and falls up to that size are averaged out as noise.
- **Is the declared range one of pressure or of raw counts?** Each sensor declares both. A reading
  outside either one rejects the sensor's fit. It isn't clamped or dropped.
- **How many is "a few requests a second"?** Two, unless `--rate` says otherwise.

## Rules that must always hold
1. In every accepted table, the breakpoints strictly increase in raw counts and never decrease in
   pressure.
2. Every value in a table lies within its sensor's declared range.
3. A rejected fit is never uploaded.
4. A sensor is switched to a table only after the gateway has confirmed the upload of that table.
5. The gateway never gets more requests in a second than it accepts.
6. The report lists every sensor once, and tells the truth about which table it's using.
