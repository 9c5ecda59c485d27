// The publisher's web server and its mirrors, for the tests that run the whole command.
import server/scenarios { FakeResponse, PeerRequest, Peers }
import ../../samples { list_of }

// A way to answer a range request.
pub type Manner = honest | ignores_ranges | wrong_range | no_content_range | ends_early

// A way to answer a request for the file's length, and whether that's the server's own fresh word.
pub table LengthManner | counts: Bool {
  direct               | true
  moved                | true   // to another path of its own
  through_cache        | true   // which has just asked the server
  from_cache           | false  // which hasn't, though it was told to
  moved_to_mirror      | false
  moved_to_guest       | false  // a mirror on the same server
  no_length            | false
  compressed           | false
  error_page           | false
  busy                 | false
  hangs_up             | false
  never                | false
}

// A request for the list or a range, such as "publisher list" or "mirror 4-7", and when it came.
pub data Visit { name: Text, at: Moment, headers: Text }

pub fn refusal(status: Int, retry_after: Str) -> FakeResponse {
  FakeResponse { status, headers: [("retry-after", retry_after)] }
}

pub shared data Servers {
  // The publisher's list, and each server's file.
  list: Text = "",
  files: Map<Text, List<u8>> = Map(),

  // What a cache in front of a server gives in its place, unless it's asked for a fresh copy.
  cached: Map<Text, List<u8>> = Map(),

  // How each server answers a range, and how the publisher answers a request for the length.
  manners: Map<Text, Manner> = Map(),
  length_manner: LengthManner = :direct,
  mirror_address: Text = "",  // where `moved_to_mirror` leads

  // The answers of any kind that come first, in order, for a visit of each name.
  scripted: Map<Text, List<FakeResponse>> = Map(),

  // The Retry-After for each of the next visits to any server, or none if that one is served.
  busy_turns: List<u16?> = [],

  // What has been asked for. `requests` leaves out the visits that got one of those two answers.
  visits: List<Visit> = [],
  requests: List<Text> = [],         // such as "publisher 4-7", for each range
  length_requests: List<Text> = [],  // the server's name, for each request for the length
}

pub Servers is Peers {
  fn respond(edit self, request: PeerRequest) -> FakeResponse {
    if request.route is ["GET", "file" | "file.blocks"] and @visit(request) is some(response) {
      return response
    }

    match request.route {
      ["GET", "file.blocks"] if request.peer == "publisher" => FakeResponse { body: @list }
      ["GET", "file.blocks"] if @files.get(request.peer) is some(file) => FakeResponse {
        body: list_of(file, 4).encode(),
      }
      ["GET", "file"] => {
        span = request.header("range")?.strip_prefix("bytes=") else panic("no range was asked for")
        @requests.push("{request.peer} {span}")
        file = @file_for(request) else return FakeResponse { status: 404 }
        send_range(file, span, @manners.get(request.peer) else :honest)
      }
      ["HEAD", name] => {
        if name == "file" { @length_requests.push(request.peer) }
        file = @file_for(request) else return FakeResponse { status: 404 }
        is_first = request.peer == "publisher" and name == "file"
        send_length(file, if is_first { @length_manner } else { :direct }, @mirror_address)
      }
      // A mirror or an archive may be a folder on any server.
      ["GET", folder, "file.blocks"] if @files.get(folder) is some(file) => FakeResponse {
        body: list_of(file, 4).encode(),
      }
      ["GET", folder, "file"] if @files.get(folder) is some(file) =>
        send_range(file, request.header("range")?.strip_prefix("bytes=") else "", :honest)
      ["GET", "moved"] => redirect(request.query.get("to") else "")
      else => FakeResponse { status: 404 }
    }
  }
}

// Records a visit, and returns its busy or scripted answer if one is due.
fn Servers.visit(edit self, request: PeerRequest) -> FakeResponse? {
  name = "{request.peer} {request.header("range")?.strip_prefix("bytes=") else "list"}"
  @visits.push(Visit { name, at: request.at, headers: request.header_text })
  if not @busy_turns.is_empty() and @busy_turns.remove(0) is some(seconds) {
    return refusal(503, "{seconds}")
  }

  edit due = @scripted.get(name) else return none
  if due.is_empty() { none } else { due.remove(0) }
}

fn Servers.file_for(self, request: PeerRequest) -> List<u8>? {
  if request.header("cache-control") != "no-cache" and @cached.get(request.peer) is some(file) {
    return file
  }

  copy @files.get(request.peer)
}

pub fn redirect(to: Str) -> FakeResponse {
  FakeResponse { status: 302, headers: [("location", to)] }
}

fn send_length(file: [u8], manner: LengthManner, mirror_address: Str) -> FakeResponse {
  whole = FakeResponse { binary_body: copy file }
  match manner {
    :direct => whole
    :moved => redirect("/latest")
    :through_cache => FakeResponse { ..whole, headers: [("age", "0")] }
    :from_cache => FakeResponse { ..whole, headers: [("age", "600")] }
    :moved_to_mirror => redirect(mirror_address)
    :moved_to_guest => redirect("/guest?from=publisher")
    :no_length => FakeResponse { ..whole, headers: [("transfer-encoding", "chunked")] }
    :compressed => FakeResponse { ..whole, headers: [("content-encoding", "gzip")] }
    :error_page => FakeResponse { ..whole, status: 503 }
    :busy => refusal(503, "5")
    :hangs_up => FakeResponse { status: 0 }
    :never => FakeResponse { ..whole, delay_ms: 3_600_000 }
  }
}

// Returns where a span such as "4-7" starts, and where it ends, which is after its last byte.
pub fn parse_span(span: Str) -> (Int, Int) {
  [some(first), some(last)] = span.split('-').map(number => number.to_int()) else panic("bad range")
  (first, last + 1)
}

fn send_range(file: [u8], span: Str, manner: Manner) -> FakeResponse {
  (first, asked_end) = parse_span(span)
  end = min(asked_end, file.size)
  if first >= end { return FakeResponse { status: 416 } }

  match manner {
    :honest => partial(file, first, end)
    :ignores_ranges => FakeResponse { binary_body: copy file }
    :wrong_range => partial(file, 0, end - first)
    :ends_early => FakeResponse {
      ..partial(file, first, end),
      binary_body: copy file[first..min(first + 6, end)],
    }
    :no_content_range => FakeResponse { ..partial(file, first, end), headers: [] }
  }
}

fn partial(file: [u8], first: Int, end: Int) -> FakeResponse {
  FakeResponse {
    status: 206,
    headers: [("content-range", "bytes {first}-{end - 1}/{file.size}")],
    binary_body: copy file[first..end],
  }
}
