// These tests script the gateway's side of each connection, on a simulated network.
import client
import fake_net
import test_peers { Step, response_steps, with_peers }
import ./curves
import ./helpers { gauge, points }
import ./pacing { Turns, limiter }

with fake_net, Http = client.new_pool(quiet: true), Turns = limiter(rate: 2)

const expected_file = "raw,pressure\n100,-0.5\n500,5\n900,10.000001\n"
const expected_checksum = "565455dfac2d3a34c63a8605bdbc2cbb9ce9e8b3dc2fca9b4401d2a6b7487738"

pub fn sample_curve() -> Curve {
  curves.fit(gauge(pressures: (-1, 11)), points([(100, -0.5), (500, 5), (900, 10.000001)]))
}

pub fn sample_table() -> StoredTable { StoredTable { sensor: "PT-1", id: "t1" } }

pub fn receipt(sensor: Str = "PT-1", sum: Str = expected_checksum, table_id: Str = "t1") -> Text {
  json.object().put("table_id", table_id).put("sensor", sensor).put("sha256", sum).finish()
}

pub fn reply(status: Int, body: Str = "") -> List<Step> { response_steps(20, status, body) }
pub fn drop_connection() -> List<Step> { [Step { action: :reset }] }
pub fn stay_silent() -> List<Step> { [] }

// Sends the start of a reply, and then ends the connection.
pub fn break_off(start: Str) -> List<Step> { [test_peers.send(20, start), Step { action: :close }] }

pub data Heard { at_ms: Int, message: Text }

// Answers each request with the next script, and with the last one once they've run out.
pub fn against(
  scripts: [List<Step>],
  program: concurrent fn(Gateway),
  dials: List<fake_net.ConnectOutcome> = [],
) -> List<Heard> {
  gateway = at("http://gateway:80", rate: 2)
  var heard = List<Heard>()
  run = with_peers(
    1h,
    [test_peers.Server { port: 80, dials }],
    [],
    (event, received) => {
      message = test_peers.read_http_message(edit received) else return []
      heard.push(Heard { at_ms: event.at_ms, message })
      scripts[min(heard.size, scripts.size) - 1]
    },
    () => program(gateway),
  )
  expect run.result is not none
  heard
}

test "an upload is a form with the table file and its metadata" {
  heard = against([reply(201, receipt())], gateway => {
    expect gateway.upload(sample_curve()) == sample_table()
  })

  [request] = heard else panic("one request is enough")
  (head, some(body)) = request.message.cut_text("\r\n\r\n") else panic("it has a body")
  expect head.starts_with("POST /tables ")

  content_type = head.lines().filter_map(line => line.strip_prefix("content-type: ")).first()
  form = multipart.read_with_files(content_type, body)
  expect form.file("table")?.content == copy expected_file.bytes
  expect form.fields.get("metadata")
    == `{"sensor":"PT-1","sha256":"`
      + expected_checksum
      + `","breakpoints":3,`
      + `"min_raw":0,"max_raw":1000,"min_pressure":-1.000000,"max_pressure":11.000000}`
}

test "only a 200 or a 201 confirms an upload, even with a good receipt" {
  status = each(202, 302, 400, 409, 500, 503)
  _ = against([reply(status, receipt())], gateway => {
    expect gateway.upload(sample_curve()) fails :not_confirmed(:tried(_))
  })
}

test "an upload that's dropped or never answered isn't confirmed" {
  _ = against([each(drop_connection(), stay_silent())], gateway => {
    expect gateway.upload(sample_curve()) fails :not_confirmed(:tried(_))
  })
}

test "a reply without a receipt doesn't confirm an upload" {
  body = each("", "<html>", "\{\}", receipt(table_id: ""))
  _ = against([reply(200, body)], gateway => {
    expect gateway.upload(sample_curve()) fails :no_receipt
  })
}

test "a receipt for another sensor or file doesn't confirm an upload" {
  body = each(receipt(sensor: "PT-2"), receipt(sum: checksum("raw,pressure\n")))
  _ = against([reply(201, body)], gateway => {
    expect gateway.upload(sample_curve()) fails :wrong_receipt
  })
}

test "a receipt may have its checksum in capitals" {
  _ = against([reply(200, receipt(sum: expected_checksum.upper_ascii()))], gateway => {
    expect gateway.upload(sample_curve()) == sample_table()
  })
}

test "an activation names the sensor and the stored table" {
  heard = against([reply(each(200, 201, 204))], gateway => {
    expect gateway.activate(sample_table()) succeeds
  })

  [request] = heard else panic("one request is enough")
  expect request.message.starts_with("POST /activations ")
  expect request.message.ends_with(`{"sensor":"PT-1","table_id":"t1"}`)
}

test "a blank body confirms an activation, and so does an object that doesn't contradict it" {
  body = each(
    " \t\r\n",
    "\u{a0}",
    " \{\}\n",
    `{"error": null, "status": "active", "previous": {"table_id": "t0", "error": "none"}}`,
    `{"sensor": "PT-1"}`,
    `{"table_id": "\u00741"}`,
    receipt(),
  )
  _ = against([reply(each(200, 201), body)], gateway => {
    expect gateway.activate(sample_table()) succeeds
  })
}

test "after a body that doesn't confirm it, an activation may have been done, and isn't tried again" {
  body = each(
    "OK",
    "null",
    `""`,
    "[]",
    "\{\}\{\}",
    `{"table_id": "t1"`,
    `{"error": false}`,
    `{"error": ""}`,
    `{"error": "locked", "error": null}`,
    `{"sensor": null}`,
    `{"table_id": 1}`,
    receipt(sensor: "pt-1"),
    receipt(table_id: "t10"),
  )
  heard = against([reply(each(200, 201), body), reply(204)], gateway => {
    expect gateway.activate(sample_table()) fails :unknown(_)
  })

  expect heard.size == 1
}

test "an activation that's refused wasn't done" {
  _ = against([reply(each(400, 404, 409, 429))], gateway => {
    expect gateway.activate(sample_table()) fails :not_done(:tried(_))
  })
}

test "an activation without a clear answer may have been done" {
  _ = against(
    [each(drop_connection(), stay_silent(), reply(202), reply(500), reply(504))],
    gateway => { expect gateway.activate(sample_table()) fails :unknown(_) },
  )
}

test "a refusal doesn't settle an earlier try that was lost" {
  lost =
    each(drop_connection(), reply(504), break_off("HTTP/1.1 200 X\r\ncontent-length: 2\r\n\r\n"))
  refusal = each(reply(409), reply(429), break_off("HTTP/1.1 409 X\r\ncontent-length: 2\r\n\r\n"))
  _ = against([lost, refusal], gateway => {
    expect gateway.activate(sample_table()) fails :unknown(_)
  })
}

test "an activation whose replies are all cut may have been done" {
  message = "HTTP/1.1 200 X\r\ncontent-length: 2\r\n\r\nok"
  _ = against([break_off(message[..each(0..message.size)])], gateway => {
    expect gateway.activate(sample_table()) fails :unknown(_)
  })
}
