// Sends requests within the gateway's rate, and tries them again after a passing fault.
import rate_limit
import tasks
import time
import web

pub type PacedClient { api: web.Client, spacing: Duration }

pub type RequestsPerSecond = Int where 1 <= it <= 1000

pub fn PacedClient.new(url: Url, rate: RequestsPerSecond) -> PacedClient {
  PacedClient { api: web.Client { site: web.site(url) }, spacing: spacing_for(rate) }
}

pub locked port Turns = rate_limit.Limiter

// Requests are spaced evenly, which also suits a gateway that allows no burst.
pub fn limiter(rate: RequestsPerSecond) -> rate_limit.Limiter {
  spacing = spacing_for(rate)
  var turns = rate_limit.Limiter.new(rate_limit.WindowLimit { n: 1, per: spacing }, margin: 0s)

  // Another run may only just have ended.
  turns.pause(spacing)
  turns
}

// The extra tenth allows for a gateway whose clock is coarse.
fn spacing_for(rate: RequestsPerSecond) -> Duration { 1100ms / rate }

// This is for all of a request's tries, and the waits before them.
const time_limit = 2m

pub table MissedTurn | reason: Str {
  held_back          | "the gateway asked for too long a pause"
  out_of_time        | "it couldn't get its turn within two minutes"
  interrupted        | "the run was interrupted"
}

// What came of a request. If it missed its turn, the gateway hasn't carried it out.
pub type Answer = missed_turn(MissedTurn) | tried(web.SendResult)

const retry = web.Retry { max_attempts: 3, first_delay: 1s, time_limit, keep_last_response: true }

// The request has to be safe to repeat.
pub fn PacedClient.post(self, path: Url, body: web.Body) -> Answer {
  // Every try takes a turn of its own.
  claim before web.Client.send(_, _, _) {
    last rate_limit.wait_for_turn returned _
      and web.Client.send.calls.size < rate_limit.wait_for_turn.calls.size
  }

  // Every try first looks for a Ctrl-C, which busy code wouldn't have noticed.
  claim before web.Client.send(_, _, _) {
    last reason_to_stop returned none and web.Client.send.calls.size < reason_to_stop.calls.size
  }

  // A response is always one that the gateway gave to one of the tries.
  claim if result is :tried(:response(response)) {
    any web.Client.send(_, _, _) returned :response(given) {
      given.status == response.status
        and given.body == response.body
        and given.truncated == response.truncated
    }
  }

  claim if result is :missed_turn(_) { last web.with_retries returned :not_sent(_) }

  // `truncate_body` keeps an error's status and Retry-After if its explanation breaks off.
  call = web.Request { method: "POST", body, effect: :repeatable, truncate_body: true }
  deadline = Clock.monotonic() + time_limit
  match take web.with_retries(call, retry, () => @send_in_turn(path, call)) {
    :not_sent(:no_turn(reason)) => :missed_turn(@explain(reason, deadline - Clock.monotonic()))
    sent => :tried(sent)
  }
}

// A turn is refused as soon as it's known to be too late, and only a Retry-After can put it off for
// longer than the spacing. The time can also just run out, as while the program's suspended.
fn PacedClient.explain(self, reason: tasks.CancelReason, time_left: Duration) -> MissedTurn {
  if reason is not :timed_out { return :interrupted }
  if time_left > @spacing { :held_back } else { :out_of_time }
}

fn PacedClient.send_in_turn(self, path: Url, call: web.Request) -> web.SendResult {
  // A turn that's already due takes no wait, so it wouldn't notice a signal.
  if reason_to_stop() is some(reason) { return :not_sent(:no_turn(reason)) }
  rate_limit.wait_for_turn(Turns) catch reason { return :not_sent(:no_turn(reason)) }

  // With `:once`, the client doesn't send the request again by itself, out of turn.
  sent = by_gateway_clock(@api.send(path, web.Request { ..call, effect: :once }))

  // The gateway counts a request when it arrives, which a slow connection can make long after its
  // turn. So the wait for the next turn starts from the answer.
  Turns.pause(max(@spacing, web.retry_wait(sent)))

  // Any other reply that breaks off is as good as lost, and so is worth another try.
  if sent is :truncated(_, _) { :lost(:unusable_body) } else { sent }
}

// A date in Retry-After is measured from `received_at`. By this computer's clock, a gateway whose
// own is wrong would seem to ask for a pause that it didn't.
fn by_gateway_clock(take sent: web.SendResult) -> web.SendResult {
  if edit sent is :response(response)
      and time.parse_http(response.header("date") else "", response.received_at) is some(date) {
    response.received_at = date
  }

  sent
}

// A signal is only noticed during a wait. A mere yield ends before the cancel has been passed on.
fn reason_to_stop() -> tasks.CancelReason? {
  _ = tasks.sleep(1ms)
  tasks.cancel_reason()
}
