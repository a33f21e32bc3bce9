// The instrument gateway's HTTP API, which README.md describes. Both of its requests are safe to
// repeat. At worst, the gateway stores a spare copy of a table.
import codec
import json { Json }
import multipart
import sha256
import unicode
import web
import ./curves { Curve }
import ./pacing { Answer, PacedClient, RequestsPerSecond }
import ./sensors { Counts, Pressure }
import ./tables { spells_table, table_file }

pub type Gateway { client: PacedClient }

pub fn at(url: Url, rate: RequestsPerSecond) -> Gateway {
  Gateway { client: PacedClient(url, rate) }
}

// ## Uploads

data Metadata {
  sensor: Text,
  sha256: Text,
  breakpoints: Int,
  min_raw: Counts,
  max_raw: Counts,
  min_pressure: Pressure,
  max_pressure: Pressure,
}

Metadata is Json

data Receipt { table_id: TableId, sensor: Text, sha256: Text }
Receipt is Json
type TableId = Text where not it.is_empty()

// A table that the gateway has confirmed. Only `upload` makes one.
pub type StoredTable { pub readonly sensor: Text, pub readonly id: Text }

pub type UploadFailure = not_confirmed(Answer) | no_receipt | wrong_receipt

fn checksum(file: Str) -> Text { codec.hex(sha256.sha256(file)) }

spec fn describes(metadata: Metadata, curve: Curve) -> Bool {
  metadata.sensor == curve.sensor.name
    and metadata.breakpoints == curve.rows.size
    and (metadata.min_raw, metadata.max_raw) == (curve.sensor.min_raw, curve.sensor.max_raw)
    and metadata.min_pressure == curve.sensor.min_pressure
    and metadata.max_pressure == curve.sensor.max_pressure
}

fn upload_form(curve: Curve, file: Str, file_checksum: Str) -> multipart.EncodedForm {
  metadata = json.encode(Metadata {
    sensor: curve.sensor.name,
    sha256: file_checksum,
    breakpoints: curve.rows.size,
    min_raw: curve.sensor.min_raw,
    max_raw: curve.sensor.max_raw,
    min_pressure: curve.sensor.min_pressure,
    max_pressure: curve.sensor.max_pressure,
  })

  multipart.encode([
    :field("metadata", metadata),
    :file("table", "table.csv", "text/csv", file),
  ]) catch e {
    panic("the form's names are fixed and valid: {e}")
  }
}

fn read_receipt(response: web.Response) -> Receipt? {
  claim if result is some(receipt) { json.means(response.body, receipt) }

  json.try_decode<Receipt>(try response.body.utf8())
}

spec fn is_receipt_for(response: web.Response, curve: Curve) -> Bool {
  response.status is 200 | 201
    and read_receipt(response) is some(receipt)
    and receipt.sensor == curve.sensor.name
    and receipt.sha256.lower_ascii() == checksum(table_file(curve))
}

// Stores a table on the gateway, without switching the sensor to it. A status alone confirms
// nothing, since it may be a proxy's, so the receipt has to name this sensor and this file.
pub fn Gateway.upload(self, curve: Curve) -> StoredTable {
  // The form has this curve's breakpoints, under its own sensor's name and limits.
  claim before multipart.encode(parts) {
    parts is [:field("metadata", text), :file("table", _, "text/csv", file)]
      and spells_table(file, curve.rows)
      and any metadata: Metadata {
        json.spells(text, metadata)
          and describes(metadata, curve)
          and metadata.sha256 == codec.hex(sha256.sha256(file))
          and metadata.sha256 == checksum(table_file(curve))  // as the receipt's has to be
      }
  }

  // Every try sends that form.
  claim before web.Client.send(_, path, call) {
    path == "/tables"
      and call.method == "POST"
      and call.body is :bytes(content_type, body)
      and last multipart.encode returned form
      and content_type == form.content_type
      and body == form.body
  }

  // A matching receipt confirms the upload, and nothing else does.
  claim PacedClient.post.calls.size == 1
  claim succeeds
    == (last PacedClient.post returned :tried(:response(response))
      and is_receipt_for(response, curve))

  claim if succeeds {
    result.sensor == curve.sensor.name
      and last PacedClient.post returned :tried(:response(response))
      and read_receipt(response)?.table_id == result.id
  }

  file = table_file(curve)
  file_checksum = checksum(file)
  form = upload_form(curve, file, file_checksum)
  answer = @client.post("/tables", :bytes(form.content_type, form.body))
  :tried(:response(response)) = answer else fail UploadFailure.not_confirmed(answer)
  if response.status is not 200 | 201 { fail UploadFailure.not_confirmed(answer) }

  receipt = read_receipt(response) else fail UploadFailure.no_receipt
  if receipt.sensor != curve.sensor.name or receipt.sha256.lower_ascii() != file_checksum {
    fail UploadFailure.wrong_receipt
  }

  StoredTable { sensor: receipt.sensor, id: receipt.table_id }
}

// ## Activations

data Activation { sensor: Text, table_id: Text }
Activation is Json

// After `unknown`, the sensor may be using either its old table or the new one.
pub type ActivationFailure = not_done(Answer) | unknown(Answer)

spec fn is_missing_or(object: [u8], name: Str, sent: Str) -> Bool {
  not json.has(object, name) or json.text_of(object, name) is some(given) and given == sent
}

spec fn reports_error(object: [u8]) -> Bool {
  value = json.first_member_offset(object, json.top_value_offset(object), "error")
  value >= 0 and not json.is_null_at(object, value)
}

// The whole body is blank, or is a JSON object with nothing that contradicts the request.
spec fn is_confirmation(response: web.Response, stored: StoredTable) -> Bool {
  body = response.body
  if response.status is not 200 | 201 | 204 or response.truncated { return false }
  if body.utf8() is some(text) and unicode.trim(text).is_empty() { return true }
  json.is_valid_json_object(body, json.max_size)
    and not reports_error(body)
    and is_missing_or(body, "sensor", stored.sensor)
    and is_missing_or(body, "table_id", stored.id)
}

// A status alone confirms nothing, since it may come with an error or a proxy's sign-in page.
fn body_confirms(response: web.Response, stored: StoredTable) -> Bool {
  if response.truncated { return false }
  if response.body.utf8() is some(text) and unicode.trim(text).is_empty() { return true }
  reply = json.parse_object(response.body) else return false
  not reply.at("error").has_value()
    and agrees(reply.member("sensor"), stored.sensor)
    and agrees(reply.member("table_id"), stored.id)
}

fn agrees(member: json.MemberValue, sent: Str) -> Bool {
  member is :missing or member is :text(given) and given == sent
}

// Switches the table's sensor over to it. A 202 only promises that, so it doesn't count.
pub fn Gateway.activate(self, stored: StoredTable) {
  // Every try names the confirmed table and its sensor.
  claim before web.Client.send(_, path, call) {
    path == "/activations"
      and call.method == "POST"
      and call.body is :json(text)
      and json.spells(text, Activation { sensor: stored.sensor, table_id: stored.id })
  }

  // The sensor is only said to be unchanged if the answer shows that.
  claim if fails ActivationFailure.not_done(_) {
    last PacedClient.post returned answer
      and (answer is :missed_turn(_) or answer is :tried(sent) and sent.shows_not_done())
  }

  claim PacedClient.post.calls.size == 1
  claim succeeds
    == (last PacedClient.post returned :tried(:response(response))
      and is_confirmation(response, stored))

  body = json.encode(Activation { sensor: stored.sensor, table_id: stored.id })
  answer = @client.post("/activations", :json(body))
  :tried(sent) = answer else fail ActivationFailure.not_done(answer)
  if sent is :response(response) and response.status is 200 | 201 | 204 {
    if body_confirms(response, stored) { return }
    fail ActivationFailure.unknown(answer)
  }

  if sent.shows_not_done() { fail ActivationFailure.not_done(answer) }
  fail ActivationFailure.unknown(answer)
}
