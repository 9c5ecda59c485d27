// One HTTP request at a time: for the block list, the file's length, or a range of the file.
must only panic explicitly  // Whatever a server sends, there's a mirror to try next.

import backoff
import system
import tasks
import url as urls
import web
import ./addresses { is_at, is_list_of, is_same_request, is_spelled_alike, list_beside }
import ./block_list { BlockList }
import ./busy

// How long a server may stay silent.
const timeout = 30s

// How often one server is asked for the list, or for one block. Within each try, a request that
// gets no answer or a passing error is sent again after a wait.
pub const max_tries = 3

// This tells any cache on the way to ask the server.
const no_cache = ("cache-control", "no-cache")

const max_redirects = 5

// Why a request didn't give what it should have. `is_final` means that the list gets no more tries.
pub data Fault { reason: Text, is_final: Bool = false }

pub const too_busy = Fault { reason: "it's busy for too long" }
const from_mirror = Fault { reason: "it was redirected to a mirror", is_final: true }

// How long a try may take over this many bytes. A server that drips them is never silent, and could
// otherwise hold up an update for weeks.
pub fn time_allowed(size: Size) -> Duration { 2m + 1s * (size / 1024) }

expect time_allowed(1023) == 2m
expect time_allowed(65_536) == 184s

// Runs all or part of a try, which has this much time left.
pub inline fn in_time<R, E>(left: Duration, work: fn() -> R fails E | Fault) -> R fails E | Fault {
  tasks.limit_waits(left, () => work() catch Fault(fault) {
    fail if tasks.cancel_reason() is :timed_out {
      Fault { reason: "it was too slow" }
    } else {
      fault
    }
  })
}

// A redirect can lead only to one of these origins. `given_up` has the addresses that asked for too
// long a wait. `barred` has the mirrors at whose lists a request mustn't end.
pub type Client {
  origins: List<Url>,
  pub readonly waits_if_busy: Bool,
  given_up: List<Text> = [],
  barred: List<Url> = [],
}
  claim @waits_if_busy or @given_up.is_empty()

pub fn Client.new(named: [Url], waits_if_busy: Bool) -> Client {
  Client { origins: named.map(address => address.origin()), waits_if_busy }
}

// Nothing checks the list, so it can't come from a mirror, which may have an older one.
pub fn Client.for_list(list: Url, publisher: Url, mirrors: [Url], waits_if_busy: Bool) -> Client {
  own_lists = [Text(list[..]), list_beside(publisher)]
  barred = mirrors.filter(mirror => not own_lists.any(own => is_list_of(mirror, own)))
  Client { ..Client.new([list, publisher], waits_if_busy), barred }
}

// Where a response's redirects end, even if the last one wasn't followed.
fn end_of_redirects(response: web.Response) -> Text {
  if response.not_redirected is none { return response.url }
  urls.resolve(response.url, response.header("location") else "") else response.url
}

// Gives up an address and the one that answered for it, and stops redirects from leading back
// there.
pub fn Client.give_up(edit self, address: Url, answer: busy.Answer) {
  proved require @waits_if_busy

  @given_up.push(address[..])
  @given_up.push(answer.from)
  @origins.retain(origin => not is_at(origin, answer.from))
}

pub fn Client.has_given_up(self, address: Url) -> Bool {
  @given_up.any(url => is_same_request(address, url))
}

// A response after which the request mustn't be sent again, whatever its status.
type Stop = mirrors_list | busy(busy.Answer)

// Sends a request, and sends it again after a wait if it gets no answer or a passing error.
fn Client.send(self, address: Url, request: web.Request) -> web.SendResult
    fails Fault | busy.Answer {
  redirecting = web.Request { ..request, max_redirects }
  retry = web.Retry { max_attempts: 3, first_delay: 1s, statuses: [429, 500, 502, 503, 504] }
  var stop: Stop? = none
  outcome = web.with_retries(redirecting, retry, () => {
    attempt = @send_once(address, redirecting)
    stop = @stop_for(attempt)

    // An attempt can't fail, but :canceled ends the retries.
    if stop is none { @undo_truncate_body(attempt) } else { :canceled(none) }
  })

  match stop {
    none => outcome
    some(:mirrors_list) => fail from_mirror
    some(:busy(answer)) => fail answer
  }
}

fn Client.send_once(self, address: Url, request: web.Request) -> web.SendResult {
  (allowed, most_redirects) = @redirects_from(address)

  // Without `truncate_body`, a busy answer whose page breaks off would hide its headers.
  sent = web.Request { ..request, max_redirects: most_redirects, truncate_body: @waits_if_busy }
  web.send_listed(allowed, web.full_url(address), sent) catch e { :invalid("{e}") }
}

// Returns the origins that a request may reach, and how often it may be redirected. A mirror that
// shares its server with an address that was given up is still asked, but can't redirect.
fn Client.redirects_from(self, address: Url) -> (List<Url>, Int) {
  if @origins.has(address.origin()) { (@origins, max_redirects) } else { ([address.origin()], 0) }
}

// A mirror's list comes first, so that a busy answer from there isn't waited for.
fn Client.stop_for(self, attempt: web.SendResult) -> Stop? {
  :response(response) = attempt else return none
  if @barred.any(mirror => is_list_of(mirror, end_of_redirects(response))) { return :mirrors_list }
  if not @waits_if_busy { return none }
  :busy(try busy.answer_in(response, Clock.now()))
}

// An error page that broke off, and is no busy answer, is the fault that it would otherwise be.
fn Client.undo_truncate_body(self, take attempt: web.SendResult) -> web.SendResult {
  if @waits_if_busy and attempt is :response(page) and page.status >= 400 and page.truncated {
    return :truncated(page.status, :ended_early)
  }

  attempt
}

fn Client.open(self, address: Url, request: web.Request) -> web.Call fails Fault | busy.Answer {
  claim if fails busy.Answer { @waits_if_busy }

  web.open(request, send: it => @send(address, it)) catch web.SendResult(e) { fail fault_of(e) }
}

fn fault_of(outcome: web.SendResult) -> Fault {
  :response(response) = outcome else return Fault { reason: outcome.describe() }
  if response.not_redirected is some(why) { return Fault { reason: why.text } }
  Fault { reason: "it answered with status {response.status}" }
}

pub fn Client.fetch_list(self, address: Url) -> BlockList fails Fault {
  // Nothing is sent until each busy answer so far has been waited for in full.
  claim before Client.open(_, _, _) { has_waited_for_each_answer() }
  claim if not @waits_if_busy { busy.wait_for never called }

  var retries = backoff.Backoff.new(max_attempts: max_tries)
  loop {
    return busy.wait_out(() => @try_list(address)) catch e {
      match e {
        busy.Answer(_) => fail too_busy
        Fault(fault) => if not fault.is_final and retries.wait() { continue } else { fail fault }
      }
    }
  }
}

spec fn has_waited_for_each_answer() -> Bool {
  after Client.open failed busy.Answer(answer) { busy.wait_for(answer) returned true }
}

fn Client.try_list(self, address: Url) -> BlockList fails Fault | busy.Answer {
  request = web.Request {
    headers: [no_cache],
    timeout,
    max_body: block_list.max_text_size,
    decompress: true,
    allow_close_delimited: true,  // A list that's cut short doesn't decode.
  }

  // The list's size isn't known yet, so the time allowed grows as it comes.
  began = Clock.monotonic()
  var call = in_time(time_allowed(0), () => @open(address, request)), received: Size = 0
  block_list.decode(() => {
    left = time_allowed(received) - (Clock.monotonic() - began)
    piece = try in_time(left, () => next_piece(edit call))
    received = Size.of(received + piece.size) else panic("max_body limits the list")
    piece
  }) catch block_list.InvalidList(e) {
    fail Fault { reason: "{e}" }
  }
}

fn next_piece(edit call: web.Call) -> List<u8>? fails Fault {
  var piece = List<u8>()
  has_more = call.next(edit piece) catch e { fail fault_of(e) }
  if has_more { piece } else { none }
}

// Asks once for the length of the publisher's file. It's none unless the publisher itself has just
// stated one.
pub fn stated_length(publisher: Url, mirrors: [Url]) -> Int? {
  claim web.send_listed.calls.size == 1
  claim before web.send_listed(allowed, address, request) {
    allowed == [publisher.origin()]
      and address == web.full_url(publisher)
      and request.method == "HEAD"
      and request.headers == [no_cache]
  }

  head = web.Request { method: "HEAD", headers: [no_cache], timeout, max_redirects }
  outcome = web.send_listed([publisher.origin()], web.full_url(publisher), head) catch _ {
    return none
  }

  :response(response) = outcome else return none

  // A redirect can't leave the publisher's server, but a mirror may be on that server too.
  is_from_mirror =
    response.url != publisher[..] and mirrors.any(mirror => is_spelled_alike(mirror, response.url))
  is_from_cache = (response.header("age") else "0") != "0"
  is_encoded =
    not (response.header("content-encoding") else "identity").equals_no_case_ascii("identity")
  if response.status != 200 or is_from_mirror or is_from_cache or is_encoded { return none }
  response.content_length()
}

// A range of the file as it arrives. The first `used` bytes of `arrived` have been read.
pub type Range { call: web.Call, arrived: List<u8> = [], used: Size = 0 }
  claim @used <= @arrived.size

// Asks for the bytes from `start` up to `end` of a file that should have `length` bytes. If
// `is_fresh`, they mustn't come from a cache.
pub fn Client.open_range(
  self,
  address: Url,
  start: Size,
  end: Size,
  length: Size,
  is_fresh: Bool,
) -> Range fails Fault | busy.Answer {
  require start < end <= length
  claim if fails busy.Answer { @waits_if_busy }
  claim Client.open.calls.size == 1
  claim before Client.open(_, asked, request) {
    asked == address
      and request.headers.size == 1 + Int(is_fresh)
      and request.headers[0] == ("range", "bytes={start}-{end - 1}")
      and if is_fresh { request.headers[1] == no_cache }
  }

  bytes = "bytes={start}-{end - 1}"
  var headers: List<(Str, Str)> = [("range", bytes)]
  if is_fresh { headers.push(no_cache) }
  request = web.Request { headers, timeout, max_body: system.no_limit }
  call = @open(address, request)
  check_headers(call.response, start, length)
  Range { call }
}

// The checksums decide whether a block is good. This only refuses a response early, and says why.
fn check_headers(response: web.Response, start: Size, length: Size) fails Fault {
  (sent_start, sent_length) = if response.status == 206 {
    parse_content_range(response.header("content-range") else "")
      else fail Fault { reason: "its Content-Range is missing or invalid" }
  } else {
    // This is the whole file, which will do for a range at its start.
    if start > 0 { fail Fault { reason: "it doesn't serve byte ranges" } }
    (0, response.content_length())
  }

  if sent_length is some(other) and other != length {
    fail Fault { reason: "it has another edition, of {other} bytes" }
  }

  if sent_start != start { fail Fault { reason: "it sent the wrong range" } }
}

// Returns the range's start, and the file's length if the server knows it.
fn parse_content_range(header: Str) -> (Int, Int?)? {
  (unit, rest) = header.cut(' ')
  if not unit.equals_no_case_ascii("bytes") { return none }
  (span, length) = (try rest).cut('/')
  start = try span.cut('-').0.parse_digits(10)
  if length == "*" { return (start, none) }
  (start, try (try length).parse_digits(10))
}

expect parse_content_range("bytes 4-7/10") == (4, 10)
expect parse_content_range("Bytes 4-7/*") == (4, none)
expect parse_content_range("bytes */10") is none
expect parse_content_range("bytes 4-7") is none
expect parse_content_range("lines 4-7/10") is none

pub fn Range.read(edit self, size: Size) -> List<u8> fails Fault {
  claim if succeeds { result.size == size }

  var bytes = List<u8>()
  bytes.reserve(size)
  while bytes.size < size {
    if @used == @arrived.size {
      @used = 0
      has_more = @call.next(edit @arrived) catch e { fail fault_of(e) }
      if not has_more { fail Fault { reason: "its response ended early" } }
    }

    count = min(size - bytes.size, @arrived.size - @used)
    bytes.extend(@arrived[@used..@used + count])
    @used += count
  }

  bytes
}

// Reads the response's end, so that the next request can use the same connection. Everything that
// was asked for has come, so a failure here costs only that connection.
pub fn Range.finish(take self) {
  var Range { call, arrived, .. } = take self
  _ = call.next(edit arrived, idle_timeout: 100ms) catch _ {}
}
