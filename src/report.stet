// What became of each sensor, in the engineer's words.
import printf
import ./curves { Rejection }
import ./sensors { Millionths, Point, format_pressure }

pub data FitSummary { breakpoint_count: Int, largest_error: Millionths }

pub type Outcome = accepted(FitSummary) | undeclared | rejected(Rejection)

pub type Status = accepted | rejected

pub table status_of(outcome: Outcome) -> Status {
  :accepted(_)                => :accepted
  :undeclared or :rejected(_) => :rejected
}

pub fn line(name: Str, name_width: Int, outcome: Outcome) -> Text {
  status = status_of(outcome).name.pad_end(8)

  // A name comes from a file, and mustn't be able to forge a line or control the terminal.
  printf.replace_control_chars("{name.pad_end(name_width)}  {status}  {details(outcome)}")
}

fn details(outcome: Outcome) -> Text {
  match outcome {
    :accepted(summary) => describe_fit(summary)
    :undeclared => "it isn't in the sensors file"
    :rejected(:no_readings) => "it has no readings"
    :rejected(:never_rises) => "its readings don't rise, so there's only one breakpoint"
    :rejected(:out_of_range(stray)) => "{describe_reading(stray)} is outside its declared range"
    :rejected(:doubles_back(from, to)) =>
      "it doubles back from {describe_reading(from)} to {describe_reading(to)}"
  }
}

fn describe_fit(summary: FitSummary) -> Text {
  "{summary.breakpoint_count} breakpoints, largest error {format_pressure(summary.largest_error)}"
}

fn describe_reading(reading: Point) -> Text {
  "pressure {format_pressure(reading.pressure)} at {reading.raw} counts"
}

pub fn totals(statuses: [Status]) -> Text {
  Status.all.map(shown => "{statuses.count(status => status == shown)} {shown.name}").join(", ")
}

pub fn exit_code(statuses: [Status]) -> u8 {
  if statuses.has(:rejected) { 1 } else { 0 }
}
