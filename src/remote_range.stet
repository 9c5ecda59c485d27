// Asks a server for a range of the file, and reads it as it arrives.
must only panic explicitly  // Whatever a server sends, there's a mirror to try next.

import system
import web
import ./busy
import ./remote { Client, Fault, fault_of, no_cache, timeout }

// The first `used` bytes of `arrived` have been read.
pub type Range { call: web.Call, arrived: List<u8> = [], used: Size = 0 }
  claim @used <= @arrived.size

// Asks for the bytes from `start` up to `end` of a file that should have `length` bytes. If
// `is_fresh`, they mustn't come from a cache.
pub fn open(
  client: Client,
  address: Url,
  start: Size,
  end: Size,
  length: Size,
  is_fresh: Bool,
) -> Range fails Fault | busy.Answer {
  require start < end <= length
  claim if fails busy.Answer(_) { client.waits_if_busy }
  claim Client.open.calls.size == 1
  claim before Client.open(_, asked, request) {
    asked == address
      and request.headers.size == 1 + Int(is_fresh)
      and request.headers[0] == ("range", "bytes={start}-{end - 1}")
      and if is_fresh { request.headers[1] == no_cache }
  }

  bytes = "bytes={start}-{end - 1}"
  var headers: List<(Str, Str)> = [("range", bytes)]
  if is_fresh { headers.push(no_cache) }
  request = web.Request { headers, timeout, max_body: system.no_limit }
  call = client.open(address, request)
  check_headers(call.response, start, length)
  Range { call }
}

// The checksums decide whether a block is good. This only refuses a response early, and says why.
fn check_headers(response: web.Response, start: Size, length: Size) fails Fault {
  (sent_start, sent_length) = if response.status == 206 {
    parse_content_range(response.header("content-range") else "")
      else fail Fault { reason: "its Content-Range is missing or invalid" }
  } else {
    // This is the whole file, which will do for a range at its start.
    if start > 0 { fail Fault { reason: "it doesn't serve byte ranges" } }
    (0, response.content_length())
  }

  if sent_length is some(other) and other != length {
    fail Fault { reason: "it has another edition, of {other} bytes" }
  }

  if sent_start != start { fail Fault { reason: "it sent the wrong range" } }
}

// Returns the range's start, and the file's length if the server knows it.
fn parse_content_range(header: Str) -> (Int, Int?)? {
  (unit, rest) = header.cut(' ')
  if not unit.equals_no_case_ascii("bytes") { return none }
  (span, length) = (try rest).cut('/')
  start = try span.cut('-').0.parse_digits(10)
  if length == "*" { return (start, none) }
  (start, try (try length).parse_digits(10))
}

expect parse_content_range("bytes 4-7/10") == (4, 10)
expect parse_content_range("Bytes 4-7/*") == (4, none)
expect parse_content_range("bytes */10") is none
expect parse_content_range("bytes 4-7") is none
expect parse_content_range("lines 4-7/10") is none

pub fn Range.read(edit self, size: Size) -> List<u8> fails Fault {
  claim if succeeds { result.size == size }

  var bytes = List<u8>()
  bytes.reserve(size)
  while bytes.size < size {
    if @used == @arrived.size {
      @used = 0
      has_more = @call.next(edit @arrived) catch e { fail fault_of(e) }
      if not has_more { fail Fault { reason: "its response ended early" } }
    }

    count = min(size - bytes.size, @arrived.size - @used)
    bytes.extend(@arrived[@used..@used + count])
    @used += count
  }

  bytes
}

// Reads the response's end, so that the next request can use the same connection. Everything that
// was asked for has come, so a failure here costs only that connection.
pub fn Range.finish(take self) {
  var Range { call, arrived, .. } = take self
  _ = call.next(edit arrived, idle_timeout: 100ms) catch _ {}
}
