// What became of each sensor, in the engineer's words.
import printf
import web
import ./curves { Curve, Miss, Rejection }
import ./gateway { ActivationFailure, UploadFailure }
import ./pacing { Answer }
import ./sensors { Point, format_pressure }
import ./tables

pub type Outcome =
  | accepted(Curve)  // only in a dry run
  | updated(Curve, table_id: Text)
  | undeclared
  | rejected(Rejection)
  | interrupted
  | upload_failed(UploadFailure)
  | activation_failed(ActivationFailure, table_id: Text)

pub type Status = accepted | updated | rejected | failed

pub table status_of(outcome: Outcome) -> Status {
  :accepted(_)                => :accepted
  :updated(_, _)              => :updated
  :undeclared or :rejected(_) => :rejected
  :interrupted or :upload_failed(_) or :activation_failed(_, _) => :failed
}

const max_quoted_bytes = 200

pub spec fn is_entry_for(text: [u8], name: Str, outcome: Outcome, shows_tables: Bool) -> Bool {
  any width: Int { text == entry(name, width, outcome, shows_tables) }
}

spec fn is_indented_row(text: [u8], point: Point) -> Bool {
  text.starts_with("    ") and tables.spells_row(text[4..], point)
}

fn indented_row(point: Point) -> Text {
  claim is_indented_row(result, point) and not result.has('\n')

  "    {tables.row(point)}"
}

// After its first line, the text has exactly these breakpoints.
spec fn has_rows(text: [u8], breakpoints: [Point]) -> Bool {
  lines = text.parts('\n')
  lines.size == breakpoints.size + 1
    and every i, point in breakpoints { is_indented_row(lines[i + 1], point) }
}

// Returns a sensor's line, followed by any rows that are shown for it.
pub fn entry(name: Str, name_width: Int, outcome: Outcome, shows_tables: Bool) -> Text {
  claim result.parts('\n')[0] == line(name, name_width, outcome)
  claim match outcome {
    :accepted(curve) | :updated(curve, _) if shows_tables => has_rows(result, curve.rows)
    else => result == line(name, name_width, outcome)
  }

  var text = line(name, name_width, outcome)
  if shows_tables and outcome is :accepted(curve) | :updated(curve, _) {
    for point in curve.rows { text.add("\n{indented_row(point)}") }
  }

  text
}

fn line(name: Str, name_width: Int, outcome: Outcome) -> Text {
  claim not result.has('\n')
  claim result.starts_with(
    printf.replace_control_chars(name).pad_end(name_width) + "  " + status_of(outcome).name
  )

  status = status_of(outcome).name.pad_end(8)

  // A name in a file, or a reply from the gateway, mustn't be able to forge a line or control the
  // terminal.
  safe_name = printf.replace_control_chars(name)
  safe_details = printf.replace_control_chars(details(outcome))
  "{safe_name.pad_end(name_width)}  {status}  {safe_details}"
}

fn details(outcome: Outcome) -> Text {
  match outcome {
    :accepted(curve) => describe_fit(curve)
    :updated(curve, table_id) => "table {table_id}, {describe_fit(curve)}"
    :undeclared => "it isn't in the sensors file"
    :rejected(:no_readings) => "it has no readings"
    :rejected(:never_rises) => "its readings don't rise, so there's only one breakpoint"
    :rejected(:out_of_range(stray)) => "{describe_reading(stray)} is outside its declared range"
    :rejected(:doubles_back(from, to)) =>
      "it doubles back from {describe_reading(from)} to {describe_reading(to)}"
    :rejected(:narrow_in_counts(span, minimum)) =>
      "its table's span of counts is {span}, and must be at least {minimum}"
    :rejected(:narrow_in_pressure(span, minimum)) =>
      "its table's span of pressure is {format_pressure(span)}, "
        + "and must be at least {format_pressure(minimum)}"
    :rejected(:out_of_tolerance(miss)) => describe_miss(miss)
    :interrupted => "unchanged, as the run was interrupted"
    :upload_failed(failure) =>
      "unchanged, as the upload wasn't confirmed: {describe_upload(failure)}"
    :activation_failed(:not_done(answer), table_id) =>
      "unchanged, as table {table_id} wasn't activated: {describe_answer(answer)}"
    :activation_failed(:unknown(answer), table_id) =>
      "check the gateway, as table {table_id} may or may not be active: {describe_answer(answer)}"
  }
}

fn describe_fit(curve: Curve) -> Text {
  kept_count = curve.rows.size - curve.added_count
  var size = "{kept_count} breakpoints"
  if kept_count < curve.fitted_count { size.add(" of {curve.fitted_count}") }
  if curve.added_count > 0 { size.add(" and {curve.added_count} added") }
  "{size}, largest error {format_pressure(curve.largest_error)}"
}

fn describe_miss(miss: Miss) -> Text {
  reason = "its table misses {describe_reading(miss.reading)} by {format_pressure(miss.error)}, "
    + "and its tolerance is {format_pressure(miss.tolerance)}"
  count = miss.enough_breakpoints else return reason
  "{reason}; all {count} breakpoints would meet it"
}

fn describe_reading(reading: Point) -> Text {
  "pressure {format_pressure(reading.pressure)} at {reading.raw} counts"
}

fn describe_upload(failure: UploadFailure) -> Text {
  match failure {
    :not_confirmed(answer) => describe_answer(answer)
    :no_receipt => "the gateway's reply isn't a receipt"
    :wrong_receipt => "the gateway's receipt is for another sensor or file"
  }
}

fn describe_answer(answer: Answer) -> Text {
  match answer {
    :missed_turn(missed) => "not sent, as {missed.reason}"
    :tried(:response(response)) => describe_response(response)
    :tried(sent) => sent.describe()
  }
}

fn describe_response(response: web.Response) -> Text {
  body = response.lossy_text()
  explanation = body.trim().first_bytes(max_quoted_bytes)
  if explanation.is_empty() { return "the gateway answered {response.status}" }
  "the gateway answered {response.status} ({explanation})"
}

pub spec fn are_totals(text: [u8], statuses: [Status], is_dry_run: Bool) -> Bool {
  rejected = signed_decimal(statuses.count_of(:rejected)) + " rejected"
  if is_dry_run {
    text == signed_decimal(statuses.count_of(:accepted)) + " accepted, " + rejected
  } else {
    text
      == signed_decimal(statuses.count_of(:updated))
        + " updated, "
        + rejected
        + ", "
        + signed_decimal(statuses.count_of(:failed))
        + " failed"
  }
}

pub fn totals(statuses: [Status], is_dry_run: Bool) -> Text {
  claim are_totals(result, statuses, is_dry_run)

  shown: List<Status> = if is_dry_run {
    [:accepted, :rejected]
  } else {
    [:updated, :rejected, :failed]
  }

  shown.map(counted => "{statuses.count(status => status == counted)} {counted.name}").join(", ")
}

pub spec fn is_exit_code(code: u8, statuses: [Status]) -> Bool {
  match code {
    0 => every status in statuses { status is :accepted | :updated }
    1 => statuses.has(:rejected) and not statuses.has(:failed)
    3 => statuses.has(:failed)
    else => false
  }
}

pub fn exit_code(statuses: [Status]) -> u8 {
  if statuses.has(:failed) { 3 } else if statuses.has(:rejected) { 1 } else { 0 }
}
