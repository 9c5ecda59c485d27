// The publisher's web server and its mirrors, for the tests that run the whole command.
import net
import tasks
import server/scenarios { FakeResponse, PeerRequest, Peers }
import ./samples { list_of }

// A way to answer a range request.
pub type Manner = honest | ignores_ranges | wrong_range | no_content_range | ends_early

// A way to answer a request for the file's length, and whether that's the server's own fresh word.
pub table LengthManner | counts: Bool {
  direct               | true
  moved                | true   // to another path of its own
  through_cache        | true   // which has just asked the server
  from_cache           | false  // which hasn't, though it was told to
  moved_to_mirror      | false
  moved_to_guest       | false  // a mirror on the same server
  no_length            | false
  compressed           | false
  error_page           | false
  busy                 | false
  hangs_up             | false
  never                | false
}

// A request for the list or a range, such as "publisher list" or "mirror 4-7", and when it came.
pub data Visit { name: Text, at: Moment, headers: Text }

pub fn refusal(status: Int, retry_after: Str) -> FakeResponse {
  FakeResponse { status, headers: [("retry-after", retry_after)] }
}

pub shared data Servers {
  // The publisher's list, and each server's file.
  list: Text = "",
  files: Map<Text, List<u8>> = Map(),

  // What a cache in front of a server gives in its place, unless it's asked for a fresh copy.
  cached: Map<Text, List<u8>> = Map(),

  // How each server answers a range, and how the publisher answers a request for the length.
  manners: Map<Text, Manner> = Map(),
  length_manner: LengthManner = :direct,
  mirror_address: Text = "",  // where `moved_to_mirror` leads

  // The answers of any kind that come first, in order, for a visit of each name.
  scripted: Map<Text, List<FakeResponse>> = Map(),

  // The Retry-After for each of the next visits to any server, or none if that one is served.
  busy_turns: List<u16?> = [],

  // What has been asked for. `requests` leaves out the visits that got one of those two answers.
  visits: List<Visit> = [],
  requests: List<Text> = [],         // such as "publisher 4-7", for each range
  length_requests: List<Text> = [],  // the server's name, for each request for the length
}

pub Servers is Peers {
  fn respond(edit self, request: PeerRequest) -> FakeResponse {
    if request.route is ["GET", "file" | "file.blocks"] and @visit(request) is some(response) {
      return response
    }

    match request.route {
      ["GET", "file.blocks"] if request.peer == "publisher" => FakeResponse { body: @list }
      ["GET", "file.blocks"] if @files.get(request.peer) is some(file) => FakeResponse {
        body: list_of(file, 4).encode(),
      }
      ["GET", "file"] => {
        span = request.header("range")?.strip_prefix("bytes=") else panic("no range was asked for")
        @requests.push("{request.peer} {span}")
        file = @file_for(request) else return FakeResponse { status: 404 }
        send_range(file, span, @manners.get(request.peer) else :honest)
      }
      ["HEAD", name] => {
        if name == "file" { @length_requests.push(request.peer) }
        file = @file_for(request) else return FakeResponse { status: 404 }
        is_first = request.peer == "publisher" and name == "file"
        send_length(file, if is_first { @length_manner } else { :direct }, @mirror_address)
      }
      // A mirror or an archive may be a folder on any server.
      ["GET", folder, "file.blocks"] if @files.get(folder) is some(file) => FakeResponse {
        body: list_of(file, 4).encode(),
      }
      ["GET", folder, "file"] if @files.get(folder) is some(file) =>
        send_range(file, request.header("range")?.strip_prefix("bytes=") else "", :honest)
      ["GET", "moved"] => redirect(request.query.get("to") else "")
      else => FakeResponse { status: 404 }
    }
  }
}

// Records a visit, and returns its busy or scripted answer if one is due.
fn Servers.visit(edit self, request: PeerRequest) -> FakeResponse? {
  name = "{request.peer} {request.header("range")?.strip_prefix("bytes=") else "list"}"
  @visits.push(Visit { name, at: request.at, headers: request.header_text })
  if not @busy_turns.is_empty() and @busy_turns.remove(0) is some(seconds) {
    return refusal(503, "{seconds}")
  }

  edit due = @scripted.get(name) else return none
  if due.is_empty() { none } else { due.remove(0) }
}

fn Servers.file_for(self, request: PeerRequest) -> List<u8>? {
  if request.header("cache-control") != "no-cache" and @cached.get(request.peer) is some(file) {
    return file
  }

  copy @files.get(request.peer)
}

pub fn redirect(to: Str) -> FakeResponse {
  FakeResponse { status: 302, headers: [("location", to)] }
}

fn send_length(file: [u8], manner: LengthManner, mirror_address: Str) -> FakeResponse {
  whole = FakeResponse { binary_body: copy file }
  match manner {
    :direct => whole
    :moved => redirect("/latest")
    :through_cache => FakeResponse { ..whole, headers: [("age", "0")] }
    :from_cache => FakeResponse { ..whole, headers: [("age", "600")] }
    :moved_to_mirror => redirect(mirror_address)
    :moved_to_guest => redirect("/guest?from=publisher")
    :no_length => FakeResponse { ..whole, headers: [("transfer-encoding", "chunked")] }
    :compressed => FakeResponse { ..whole, headers: [("content-encoding", "gzip")] }
    :error_page => FakeResponse { ..whole, status: 503 }
    :busy => refusal(503, "5")
    :hangs_up => FakeResponse { status: 0 }
    :never => FakeResponse { ..whole, delay_ms: 3_600_000 }
  }
}

// Returns where a span such as "4-7" starts, and where it ends, which is after its last byte.
fn parse_span(span: Str) -> (Int, Int) {
  [some(first), some(last)] = span.split('-').map(number => number.to_int()) else panic("bad range")
  (first, last + 1)
}

fn send_range(file: [u8], span: Str, manner: Manner) -> FakeResponse {
  (first, asked_end) = parse_span(span)
  end = min(asked_end, file.size)
  if first >= end { return FakeResponse { status: 416 } }

  match manner {
    :honest => partial(file, first, end)
    :ignores_ranges => FakeResponse { binary_body: copy file }
    :wrong_range => partial(file, 0, end - first)
    :ends_early => FakeResponse {
      ..partial(file, first, end),
      binary_body: copy file[first..min(first + 6, end)],
    }
    :no_content_range => FakeResponse { ..partial(file, first, end), headers: [] }
  }
}

fn partial(file: [u8], first: Int, end: Int) -> FakeResponse {
  FakeResponse {
    status: 206,
    headers: [("content-range", "bytes {first}-{end - 1}/{file.size}")],
    binary_body: copy file[first..end],
  }
}

pub const dripping_address = "http://127.0.0.1:8200"

// Serves `file`, or any range of it, at `dripping_address`, with a pause before each piece. That's
// too short for the server to count as silent.
pub fn serve_drips(file: [u8], pause: Duration, piece_size: Size = 1) {
  listener = net.listen("127.0.0.1", 8200) catch e { panic("can't listen: {e}") }
  tasks.workers(
    () => listener.next_client(),
    client => drip(client, file, pause, piece_size) catch _ {},
  )
}

fn drip(client: net.Conn, file: [u8], pause: Duration, piece_size: Size) {
  head = read_head(client) else return
  span = head.utf8()?.cut_text("bytes=").1
  (first, end) = if span is some(rest) { parse_span(rest.cut('\r').0) } else { (0, file.size) }
  status = if span is none { 200 } else { 206 }
  client.add("HTTP/1.1 {status} OK\r\nconnection: close\r\ncontent-length: {end - first}\r\n")
  client.add("content-range: bytes {first}-{end - 1}/{file.size}\r\n\r\n")
  for piece in file[first..end].chunks(piece_size) {
    if tasks.sleep(pause) is not :woke { return }
    client.add(piece)
  }
}

pub const unending_address = "http://127.0.0.1:8201"

// Answers any request at `unending_address` with the start of a huge body, and then waits.
pub fn serve_unending(start: [u8]) {
  listener = net.listen("127.0.0.1", 8201) catch e { panic("can't listen: {e}") }
  tasks.workers(() => listener.next_client(), client => send_start(client, start) catch _ {})
}

fn send_start(client: net.Conn, start: [u8]) {
  _ = read_head(client) else return
  client.add(concat(["HTTP/1.1 200 OK\r\ncontent-length: 600000000\r\n\r\n", start]))
  _ = tasks.sleep(1m)
}

pub const breaking_address = "http://127.0.0.1:8203"

// Answers any request at `breaking_address` with this status and a Retry-After of four hours, and
// hangs up after ten bytes of the page, with a pause before each.
pub fn serve_broken_pages(status: Int, pause: Duration) {
  listener = net.listen("127.0.0.1", 8203) catch e { panic("can't listen: {e}") }
  tasks.workers(
    () => listener.next_client(),
    client => break_page(client, status, pause) catch _ {},
  )
}

fn break_page(client: net.Conn, status: Int, pause: Duration) {
  _ = read_head(client) else return
  client.add("HTTP/1.1 {status} Error\r\nretry-after: 14400\r\ncontent-length: 100\r\n\r\n")
  for _ in 0..10 {
    if tasks.sleep(pause) is not :woke { return }
    client.add("x")
  }
}

// The part of a response that goes on for ever.
pub type Stall = headers | interim_responses | error_page | redirect_page | chunk_size | empty_gzip

// Returns how the response starts, and what it then repeats.
fn Stall.bytes(self) -> (Text, List<u8>) {
  long = "content-length: 1000000\r\n\r\n"
  match self {
    :headers => ("HTTP/1.1 200 OK\r\nserver: ", concat(["x"]))
    :interim_responses => ("", concat(["HTTP/1.1 102 Processing\r\n\r\n"]))
    :error_page => ("HTTP/1.1 500 Error\r\n{long}", concat(["x"]))
    :redirect_page => ("HTTP/1.1 302 Found\r\nlocation: /file\r\n{long}", concat(["x"]))
    :chunk_size => ("HTTP/1.1 200 OK\r\ntransfer-encoding: chunked\r\n\r\n1;", concat(["x"]))
    :empty_gzip => (
      "HTTP/1.1 200 OK\r\ncontent-encoding: gzip\r\n\r\n",
      [0x1f, 0x8b, 8, 0, 0, 0, 0, 0, 0, 3, 3, 0, 0, 0, 0, 0, 0, 0, 0, 0],
    )
  }
}

pub const stalling_address = "http://127.0.0.1:8202"

// Answers any request at `stalling_address` with a response that never ends, and is never silent
// for longer than `pause`.
pub fn serve_stalls(stall: Stall, pause: Duration) {
  listener = net.listen("127.0.0.1", 8202) catch e { panic("can't listen: {e}") }
  tasks.workers(() => listener.next_client(), client => send_stall(client, stall, pause) catch _ {})
}

fn send_stall(client: net.Conn, stall: Stall, pause: Duration) {
  _ = read_head(client) else return
  (start, repeated) = stall.bytes()
  client.add(start)
  while tasks.sleep(pause) is :woke { client.add(repeated) }
}

fn read_head(client: net.Conn) -> List<u8>? {
  var head = List<u8>()
  while not head.contains("\r\n\r\n") {
    if Net.read(client, edit head, 4096) is not :ok(_) { return none }
  }

  head
}
