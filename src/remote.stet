// Sends one HTTP request, with its redirects, retries and time limits. What's asked for, and how
// its answer is read, is in remote_list, remote_length and remote_range.
must only panic explicitly  // Whatever a server sends, there's a mirror to try next.

import tasks
import url as urls
import web
import ./addresses { is_at, is_list_of, is_same_request }
import ./busy

// How long a server may stay silent.
pub const timeout = 30s

// How often one server is asked for the list, or for one block. Within each try, a request that
// gets no answer or a passing error is sent again after a wait.
pub const max_tries = 3

// This tells any cache on the way to ask the server.
pub const no_cache = ("cache-control", "no-cache")

pub const max_redirects = 5

// Why a request didn't give what it should have. `is_final` means that the list gets no more tries.
pub data Fault { reason: Text, is_final: Bool = false }

pub const too_busy = Fault { reason: "it's busy for too long" }
const from_mirror = Fault { reason: "it was redirected to a mirror", is_final: true }

// How long a try may take over this many bytes. A server that drips them is never silent, and could
// otherwise hold up an update for weeks.
pub fn time_allowed(size: Size) -> Duration { 2m + 1s * (size / 1024) }

expect time_allowed(1023) == 2m
expect time_allowed(65_536) == 184s

// Runs all or part of a try, which has this much time left.
pub inline fn in_time<R, E>(left: Duration, work: fn() -> R fails E | Fault) -> R fails E | Fault {
  tasks.limit_waits(left, () => work() catch Fault(fault) {
    fail if tasks.cancel_reason() is :timed_out {
      Fault { reason: "it was too slow" }
    } else {
      fault
    }
  })
}

// A redirect can lead only to one of these origins. `given_up` has the addresses that asked for too
// long a wait. `barred` has the mirrors at whose lists a request mustn't end.
pub type Client {
  origins: List<Url>,
  pub readonly waits_if_busy: Bool,
  given_up: List<Text> = [],
  barred: List<Url>,
}
  claim @waits_if_busy or @given_up.is_empty()

pub fn Client.new(named: [Url], waits_if_busy: Bool, take barred: List<Url> = []) -> Client {
  Client { origins: named.map(address => address.origin()), waits_if_busy, barred }
}

// Gives up an address and the one that answered for it, and stops redirects from leading back
// there.
pub fn Client.give_up(edit self, address: Url, answer: busy.Answer) {
  proved require @waits_if_busy

  @given_up.push(address[..])
  @given_up.push(answer.from)
  @origins.retain(origin => not is_at(origin, answer.from))
}

pub fn Client.has_given_up(self, address: Url) -> Bool {
  @given_up.any(url => is_same_request(address, url))
}

// Returns a successful response, whose body is still to be read.
pub fn Client.open(self, address: Url, request: web.Request) -> web.Call fails Fault | busy.Answer {
  claim if fails busy.Answer { @waits_if_busy }

  web.open(request, send: it => @send(address, it)) catch web.SendResult(e) { fail fault_of(e) }
}

// A response after which the request mustn't be sent again, whatever its status.
type Stop = mirrors_list | busy(busy.Answer)

// Sends a request, and sends it again after a wait if it gets no answer or a passing error.
fn Client.send(self, address: Url, request: web.Request) -> web.SendResult
    fails Fault | busy.Answer {
  redirecting = web.Request { ..request, max_redirects }
  retry = web.Retry { max_attempts: 3, first_delay: 1s, statuses: [429, 500, 502, 503, 504] }
  var stop: Stop? = none
  outcome = web.with_retries(redirecting, retry, () => {
    attempt = @send_once(address, redirecting)
    stop = @stop_for(attempt)

    // An attempt can't fail, but :canceled ends the retries.
    if stop is none { @undo_truncate_body(attempt) } else { :canceled(none) }
  })

  match stop {
    none => outcome
    some(:mirrors_list) => fail from_mirror
    some(:busy(answer)) => fail answer
  }
}

fn Client.send_once(self, address: Url, request: web.Request) -> web.SendResult {
  (allowed, most_redirects) = @redirects_from(address)

  // Without `truncate_body`, a busy answer whose page breaks off would hide its headers.
  sent = web.Request { ..request, max_redirects: most_redirects, truncate_body: @waits_if_busy }
  web.send_listed(allowed, web.full_url(address), sent) catch e { :invalid("{e}") }
}

// Returns the origins that a request may reach, and how often it may be redirected. A mirror that
// shares its server with an address that was given up is still asked, but can't redirect.
fn Client.redirects_from(self, address: Url) -> (List<Url>, Int) {
  if @origins.has(address.origin()) { (@origins, max_redirects) } else { ([address.origin()], 0) }
}

// A mirror's list comes first, so that a busy answer from there isn't waited for.
fn Client.stop_for(self, attempt: web.SendResult) -> Stop? {
  :response(response) = attempt else return none
  if @barred.any(mirror => is_list_of(mirror, end_of_redirects(response))) { return :mirrors_list }
  if not @waits_if_busy { return none }
  :busy(try busy.answer_in(response, Clock.now()))
}

// Where a response's redirects end, even if the last one wasn't followed.
fn end_of_redirects(response: web.Response) -> Text {
  if response.not_redirected is none { return response.url }
  urls.resolve(response.url, response.header("location") else "") else response.url
}

// An error page that broke off, and is no busy answer, is the fault that it would otherwise be.
fn Client.undo_truncate_body(self, take attempt: web.SendResult) -> web.SendResult {
  if @waits_if_busy and attempt is :response(page) and page.status >= 400 and page.truncated {
    return :truncated(page.status, :ended_early)
  }

  attempt
}

pub fn fault_of(outcome: web.SendResult) -> Fault {
  :response(response) = outcome else return Fault { reason: outcome.describe() }
  if response.not_redirected is some(why) { return Fault { reason: why.text } }
  Fault { reason: "it answered with status {response.status}" }
}
