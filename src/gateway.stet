// The instrument gateway's HTTP API, which README.md describes.
import codec
import json { Json }
import multipart
import rate_limit
import sha256
import tasks
import time
import unicode
import web
import ./curves { Curve }
import ./sensors { Counts, Pressure }
import ./tables { spells_table, table_file }

pub type Gateway { api: web.Client, spacing: Duration }

pub type RequestsPerSecond = Int where 1 <= it <= 1000

pub fn at(url: Url, rate: RequestsPerSecond) -> Gateway {
  Gateway { api: web.Client { site: web.site(url) }, spacing: spacing_for(rate) }
}

pub locked port Turns = rate_limit.Limiter

// Requests are spaced evenly, which also suits a gateway that allows no burst.
pub fn limiter(rate: RequestsPerSecond) -> rate_limit.Limiter {
  spacing = spacing_for(rate)
  var turns = rate_limit.Limiter.new(rate_limit.WindowLimit { n: 1, per: spacing }, margin: 0s)

  // Another run may only just have ended.
  turns.pause(spacing)
  turns
}

// The extra tenth allows for a gateway whose clock is coarse.
fn spacing_for(rate: RequestsPerSecond) -> Duration { 1100ms / rate }

const retry = web.Retry {
  max_attempts: 3,
  first_delay: 1s,
  time_limit: 2m,
  keep_last_response: true,
}

// The request wasn't sent, since the pause that the gateway asked for would outlast its time limit.
type HeldBack {}

// Both requests are safe to repeat. At worst, the gateway stores a spare copy of a table.
fn Gateway.post(self, path: Url, body: web.Body) -> web.SendResult {
  // Every try takes a turn of its own.
  claim before web.Client.send(_, _, _) {
    last rate_limit.wait_for_turn returned _
      and web.Client.send.calls.size < rate_limit.wait_for_turn.calls.size
  }

  // Every try first looks for a Ctrl-C, which busy code wouldn't have noticed.
  claim before web.Client.send(_, _, _) {
    last reason_to_stop returned none and web.Client.send.calls.size < reason_to_stop.calls.size
  }

  // A response is always one that the gateway gave to one of the tries.
  claim if succeeds and result is :response(response) {
    any web.Client.send(_, _, _) returned :response(given) {
      given.status == response.status
        and given.body == response.body
        and given.truncated == response.truncated
    }
  }

  claim if fails { last web.with_retries returned :not_sent(_) }

  // `truncate_body` keeps an error's status and Retry-After if its explanation breaks off.
  call = web.Request { method: "POST", body, effect: :repeatable, truncate_body: true }
  var is_held_back = false
  sent = web.with_retries(call, retry, () => {
    tried = @send_in_turn(path, call)

    // A turn is refused as soon as it's known to be too late, and only a Retry-After can put it off
    // for longer than the spacing. The time can also just run out, as while the program's
    // suspended.
    is_held_back = tried is :not_sent(:no_turn(:timed_out)) and tasks.deadline_left() > @spacing
    tried
  })

  if is_held_back and sent is :not_sent(_) { fail HeldBack {} }
  sent
}

fn Gateway.send_in_turn(self, path: Url, call: web.Request) -> web.SendResult {
  // A turn that's already due takes no wait, so it wouldn't notice a signal.
  if reason_to_stop() is some(reason) { return :not_sent(:no_turn(reason)) }
  rate_limit.wait_for_turn(Turns) catch reason { return :not_sent(:no_turn(reason)) }

  // With `:once`, the client doesn't send the request again by itself, out of turn.
  sent = by_gateway_clock(@api.send(path, web.Request { ..call, effect: :once }))

  // The gateway counts a request when it arrives, which a slow connection can make long after its
  // turn. So the wait for the next turn starts from the answer.
  Turns.pause(max(@spacing, web.retry_wait(sent)))

  // Any other reply that breaks off is as good as lost, and so is worth another try.
  if sent is :truncated(_, _) { :lost(:unusable_body) } else { sent }
}

// A date in Retry-After is measured from `received_at`. By this computer's clock, a gateway whose
// own is wrong would seem to ask for a pause that it didn't.
fn by_gateway_clock(take sent: web.SendResult) -> web.SendResult {
  if edit sent is :response(response)
      and time.parse_http(response.header("date") else "", response.received_at) is some(date) {
    response.received_at = date
  }

  sent
}

// A signal is only noticed during a wait. A mere yield ends before the cancel has been passed on.
fn reason_to_stop() -> tasks.CancelReason? {
  _ = tasks.sleep(1ms)
  tasks.cancel_reason()
}

data Metadata {
  sensor: Text,
  sha256: Text,
  breakpoints: Int,
  min_raw: Counts,
  max_raw: Counts,
  min_pressure: Pressure,
  max_pressure: Pressure,
}

Metadata is Json

data Receipt { table_id: TableId, sensor: Text, sha256: Text }
Receipt is Json
type TableId = Text where not it.is_empty()

// A table that the gateway has confirmed. Only `upload` makes one.
pub type StoredTable { pub readonly sensor: Text, pub readonly id: Text }

pub type UploadFailure = held_back | not_confirmed(web.SendResult) | no_receipt | wrong_receipt

fn checksum(file: Str) -> Text { codec.hex(sha256.sha256(file)) }

spec fn describes(metadata: Metadata, curve: Curve) -> Bool {
  metadata.sensor == curve.sensor.name
    and metadata.breakpoints == curve.breakpoints.size
    and (metadata.min_raw, metadata.max_raw) == (curve.sensor.min_raw, curve.sensor.max_raw)
    and metadata.min_pressure == curve.sensor.min_pressure
    and metadata.max_pressure == curve.sensor.max_pressure
}

fn upload_form(curve: Curve, file: Str, file_checksum: Str) -> multipart.EncodedForm {
  metadata = json.encode(Metadata {
    sensor: curve.sensor.name,
    sha256: file_checksum,
    breakpoints: curve.breakpoints.size,
    min_raw: curve.sensor.min_raw,
    max_raw: curve.sensor.max_raw,
    min_pressure: curve.sensor.min_pressure,
    max_pressure: curve.sensor.max_pressure,
  })

  multipart.encode([
    :field("metadata", metadata),
    :file("table", "table.csv", "text/csv", file),
  ]) catch e {
    panic("the form's names are fixed and valid: {e}")
  }
}

fn read_receipt(response: web.Response) -> Receipt? {
  claim if result is some(receipt) { json.means(response.body, receipt) }

  json.try_decode<Receipt>(try response.body.utf8())
}

// Stores a table on the gateway, without switching the sensor to it. A status alone confirms
// nothing, since it may be a proxy's, so the receipt has to name this sensor and this file.
pub fn Gateway.upload(self, curve: Curve) -> StoredTable {
  // The form has this curve's breakpoints, under its own sensor's name and limits.
  claim before multipart.encode(parts) {
    parts is [:field("metadata", text), :file("table", _, "text/csv", file)]
      and spells_table(file, curve.breakpoints)
      and any metadata: Metadata {
        json.spells(text, metadata)
          and describes(metadata, curve)
          and metadata.sha256 == codec.hex(sha256.sha256(file))
          and metadata.sha256 == checksum(table_file(curve))  // as the receipt's has to be
      }
  }

  // Every try sends that form.
  claim before web.Client.send(_, path, call) {
    path == "/tables"
      and call.method == "POST"
      and call.body is :bytes(content_type, body)
      and last multipart.encode returned form
      and content_type == form.content_type
      and body == form.body
  }

  claim if succeeds { result.sensor == curve.sensor.name }
  claim if succeeds {
    last Gateway.post returned :response(response)
      and response.status is 200 | 201
      and read_receipt(response) is some(receipt)
      and receipt.table_id == result.id
      and receipt.sensor == curve.sensor.name
      and receipt.sha256.lower_ascii() == checksum(table_file(curve))
  }

  // A matching receipt is never turned down.
  claim Gateway.post.calls.size == 1
  claim if fails {
    not (last Gateway.post returned :response(response)
      and response.status is 200 | 201
      and read_receipt(response) is some(receipt)
      and receipt.sensor == curve.sensor.name
      and receipt.sha256.lower_ascii() == checksum(table_file(curve)))
  }

  file = table_file(curve)
  file_checksum = checksum(file)
  form = upload_form(curve, file, file_checksum)
  sent = @post("/tables", :bytes(form.content_type, form.body)) catch HeldBack(_) {
    fail UploadFailure.held_back
  }

  :response(response) = sent else fail UploadFailure.not_confirmed(sent)
  if response.status is not 200 | 201 { fail UploadFailure.not_confirmed(sent) }

  receipt = read_receipt(response) else fail UploadFailure.no_receipt
  if receipt.sensor != curve.sensor.name or receipt.sha256.lower_ascii() != file_checksum {
    fail UploadFailure.wrong_receipt
  }

  StoredTable { sensor: receipt.sensor, id: receipt.table_id }
}

data Activation { sensor: Text, table_id: Text }
Activation is Json

// After `unknown`, the sensor may be using either its old table or the new one.
pub type ActivationFailure = held_back | not_done(web.SendResult) | unknown(web.SendResult)

spec fn is_missing_or(object: [u8], name: Str, sent: Str) -> Bool {
  not json.has(object, name) or json.text_of(object, name) is some(given) and given == sent
}

spec fn reports_error(object: [u8]) -> Bool {
  value = json.first_member_offset(object, json.top_value_offset(object), "error")
  value >= 0 and not json.is_null_at(object, value)
}

// The whole body is blank, or is a JSON object with nothing that contradicts the request.
spec fn is_confirmation(response: web.Response, stored: StoredTable) -> Bool {
  body = response.body
  if response.status is not 200 | 201 | 204 or response.truncated { return false }
  if body.utf8() is some(text) and unicode.trim(text).is_empty() { return true }
  json.is_valid_json_object(body, json.max_size)
    and not reports_error(body)
    and is_missing_or(body, "sensor", stored.sensor)
    and is_missing_or(body, "table_id", stored.id)
}

// A status alone confirms nothing, since it may come with an error or a proxy's sign-in page.
fn body_confirms(response: web.Response, stored: StoredTable) -> Bool {
  if response.truncated { return false }
  if response.body.utf8() is some(text) and unicode.trim(text).is_empty() { return true }
  reply = json.parse_object(response.body) else return false
  not reply.at("error").has_value()
    and agrees(reply.member("sensor"), stored.sensor)
    and agrees(reply.member("table_id"), stored.id)
}

fn agrees(member: json.MemberValue, sent: Str) -> Bool {
  member is :missing or member is :text(given) and given == sent
}

// Switches the table's sensor over to it. A 202 only promises that, so it doesn't count.
pub fn Gateway.activate(self, stored: StoredTable) {
  // Every try names the confirmed table and its sensor.
  claim before web.Client.send(_, path, call) {
    path == "/activations"
      and call.method == "POST"
      and call.body is :json(text)
      and json.spells(text, Activation { sensor: stored.sensor, table_id: stored.id })
  }

  // The sensor is only said to be unchanged if the answer shows that.
  claim if fails ActivationFailure.not_done(_) {
    last Gateway.post returned sent and sent.shows_not_done()
  }

  claim if fails ActivationFailure.held_back { Gateway.post failed _ }

  claim Gateway.post.calls.size == 1
  claim succeeds
    == (last Gateway.post returned :response(response) and is_confirmation(response, stored))

  body = json.encode(Activation { sensor: stored.sensor, table_id: stored.id })
  sent = @post("/activations", :json(body)) catch HeldBack(_) { fail ActivationFailure.held_back }
  if sent is :response(response) and response.status is 200 | 201 | 204 {
    if body_confirms(response, stored) { return }
    fail ActivationFailure.unknown(sent)
  }

  if sent.shows_not_done() { fail ActivationFailure.not_done(sent) }
  fail ActivationFailure.unknown(sent)
}
