// Retries and waits, as they're seen through the gateway's two requests.
import client
import fake_net
import test_peers { Step }
import ./gateway {
  StoredTable, against, break_off, drop_connection, receipt, reply, sample_curve, sample_table,
  stay_silent,
}

with fake_net, Http = client.new_pool(quiet: true), Turns = limiter(rate: 2)

// Responds and keeps the connection open.
fn reply_with_header(status: Int, header: Str) -> List<Step> {
  [test_peers.send(20, "HTTP/1.1 {status} X\r\n{header}\r\ncontent-length: 0\r\n\r\n")]
}

// ## Retries

test "an upload is tried again after a passing fault, three times in all" {
  fault = each(drop_connection(), stay_silent(), reply(429), reply(503))
  heard = against([fault, fault, reply(201, receipt()), fault], gateway => {
    expect gateway.upload(sample_curve()) == sample_table()
    expect gateway.upload(sample_curve()) fails :not_confirmed(:tried(_))
  })

  expect heard.size == 6
}

test "an upload that's refused isn't tried again" {
  heard = against([reply(422)], gateway => {
    expect gateway.upload(sample_curve()) fails :not_confirmed(:tried(_))
  })

  expect heard.size == 1
}

test "an upload whose receipt breaks off is tried again" {
  half_receipt = break_off("HTTP/1.1 201 X\r\ncontent-length: 99\r\n\r\n\{\"table_id\"")
  _ = against([half_receipt, reply(201, receipt())], gateway => {
    expect gateway.upload(sample_curve()) == sample_table()
  })
}

test "wherever a reply is cut, the request is tried again, after any wait that was asked for" {
  status = each(200, 409, 429, 503)
  ending = each([Step { action: :close }], [Step { after_ms: 20, action: :reset }], stay_silent())
  asks_for_wait = status is 429 | 503
  head = "HTTP/1.1 {status} X\r\n{if asks_for_wait { "retry-after: 30\r\n" } else { "" }}"
    + "content-length: 2\r\n\r\n"
  size = each(0..head.size + 2)

  // A refusal is an answer once its headers have come, even without its explanation.
  is_refused = status == 409 and size >= head.size
  is_upload = each(true, false)
  message = head + "ok"
  cut_reply = [test_peers.send(20, message[..size])] + ending
  heard = against([cut_reply, reply(201, receipt())], gateway => {
    if is_upload {
      stored: StoredTable? = gateway.upload(sample_curve()) catch _ { none }
      expect stored == if is_refused { none } else { sample_table() }
    } else if is_refused {
      expect gateway.activate(sample_table()) fails :not_done(:tried(_))
    } else {
      expect gateway.activate(sample_table()) succeeds
    }
  })

  expect heard.size == if is_refused { 1 } else { 2 }
  if asks_for_wait and size >= head.size { expect heard[1].at_ms - heard[0].at_ms >= 30_000 }
}

// ## Waits

test "a gateway that asks for a wait gets it" {
  heard = against([reply_with_header(429, "retry-after: 7"), reply(200)], gateway => {
    expect gateway.activate(sample_table()) succeeds
  })

  expect heard.size == 2 and heard[1].at_ms - heard[0].at_ms >= 7000
}

test "a gateway whose clock is wrong gets the wait that it asked for" {
  year = each(1970, 2020, 2099)
  wait = each("Thu, 01 Jan {year} 09:00:07 GMT", "7")
  headers = "date: Thu, 01 Jan {year} 09:00:00 GMT\r\nretry-after: {wait}"
  heard = against([reply_with_header(429, headers), reply(200)], gateway => {
    expect gateway.activate(sample_table()) succeeds
  })

  expect heard.size == 2 and 7000 <= heard[1].at_ms - heard[0].at_ms < 8000
}

test "a gateway that asks for a wait gets it, even if its explanation breaks off" {
  busy = break_off("HTTP/1.1 429 X\r\nretry-after: 7\r\ncontent-length: 9\r\n\r\nslow")
  heard = against([busy, reply(201, receipt())], gateway => {
    expect gateway.upload(sample_curve()) == sample_table()
  })

  expect heard.size == 2 and heard[1].at_ms - heard[0].at_ms >= 7000
}

test "a gateway that asks for hours doesn't hold up the run" {
  heard = against([reply_with_header(429, "retry-after: 7200")], gateway => {
    expect gateway.activate(sample_table()) fails :not_done(:tried(_))
    expect gateway.upload(sample_curve()) fails :not_confirmed(:missed_turn(:held_back))
    expect gateway.activate(sample_table()) fails :not_done(:missed_turn(:held_back))
  })

  expect heard.size == 1
}

test "a try that follows a dropped connection waits its turn too" {
  kept_open = reply_with_header(200, "connection: keep-alive")
  heard = against([kept_open, [Step { action: each(:reset, :close) }], kept_open], gateway => {
    for _ in 0..3 { expect gateway.activate(sample_table()) succeeds }
  })

  expect heard.size == 4
  for i in 1..heard.size { expect heard[i].at_ms - heard[i - 1].at_ms > 500 }
}

test "a request that's slow to connect doesn't crowd the next one" {
  heard = against([reply(200)], dials: [:delay(900), :delay(0)], program: gateway => {
    for _ in 0..3 { expect gateway.activate(sample_table()) succeeds }
  })

  expect heard.size == 3
  for i in 1..heard.size { expect heard[i].at_ms - heard[i - 1].at_ms > 500 }
}
