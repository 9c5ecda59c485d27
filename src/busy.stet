// Recognizes a server's answer that it's busy, and waits for as long as that asks.
must only panic explicitly

import tasks
import time
import web

// How long one try may be put off, from its first busy answer. A server that's always busy would
// otherwise hold up an update, and keep the file locked, without end.
const max_delay = 6h

// A request to come back after this long. `from` is the address that made it, after any redirects.
pub data Answer { wait: Duration, from: Text }

// It's none unless the response is a busy answer.
pub fn answer_in(response: web.Response, now: Moment) -> Answer? {
  claim if result is some(answer) { response.status is 429 | 503 and answer.wait >= 1s }

  if response.status is not 429 | 503 { return none }

  // A date is by the server's clock, which may not agree with ours.
  sent_at = time.parse_http(response.header("date") else "", now) else now
  asked = try response.retry_after(sent_at, limit: forever)
  Answer { wait: max(asked.round_up(1s), 1s), from: response.url }
}

// Starts `attempt` again after each busy answer's wait. It fails with that answer if the wait would
// be too long, or is interrupted, and then the request mustn't be sent again.
pub inline fn wait_out<R, E>(attempt: fn() -> R fails E | Answer) -> R fails E | Answer {
  var busy_since: MonotonicTime? = none
  loop {
    return attempt() catch Answer(answer) {
      now = Clock.monotonic()
      since = busy_since else now
      busy_since = since
      if is_too_long(now - since, answer.wait) or not wait_for(answer) { fail answer }
      continue
    }
  }
}

fn is_too_long(so_far: Duration, wait: Duration) -> Bool {
  claim result == (so_far + wait > 6h)

  // An hour's maintenance is waited out, even if its last answer asks for another hour.
  claim if so_far <= 1h and wait <= 1h { not result }

  so_far + wait > max_delay
}

// Returns false if it's interrupted.
fn wait_for(answer: Answer) -> Bool {
  Log.line("blockfetch: the server is busy, waiting {answer.wait.seconds()} s")
  tasks.sleep(answer.wait) is :woke
}
