// Servers that write a response byte by byte, so that it can drip, stall or break off as a fake
// peer's can't. A scene runs one of them beside it, at `raw_address`.
import net
import tasks
import ./fake_servers { parse_span }

const port = 8200
pub const raw_address = "http://127.0.0.1:{port}"

// Calls `respond` with each client and its request's head. A client may hang up at any time.
fn serve<E>(respond: concurrent fn(net.Conn, [u8]) fails E) {
  listener = net.listen("127.0.0.1", port) catch e { panic("can't listen: {e}") }
  tasks.workers(
    () => listener.next_client(),
    client => {
      head = read_head(client) else return
      respond(client, head) catch _ {}
    },
  )
}

fn read_head(client: net.Conn) -> List<u8>? {
  var head = List<u8>()
  while not head.contains("\r\n\r\n") {
    if Net.read(client, edit head, 4096) is not :ok(_) { return none }
  }

  head
}

// Serves `file`, or any range of it, with a pause before each piece. That's too short for the
// server to count as silent.
pub fn serve_drips(file: [u8], pause: Duration, piece_size: Size = 1) {
  serve((client, head) => {
    span = head.utf8()?.cut_text("bytes=").1
    (first, end) = if span is some(rest) { parse_span(rest.cut('\r').0) } else { (0, file.size) }
    status = if span is none { 200 } else { 206 }
    client.add("HTTP/1.1 {status} OK\r\nconnection: close\r\ncontent-length: {end - first}\r\n")
    client.add("content-range: bytes {first}-{end - 1}/{file.size}\r\n\r\n")
    for piece in file[first..end].chunks(piece_size) {
      if tasks.sleep(pause) is not :woke { return }
      client.add(piece)
    }
  })
}

// Answers any request with the start of a huge body, and then waits.
pub fn serve_unending(start: [u8]) {
  serve((client, _) => {
    client.add(concat(["HTTP/1.1 200 OK\r\ncontent-length: 600000000\r\n\r\n", start]))
    _ = tasks.sleep(1m)
  })
}

// Answers any request with this status and a Retry-After of four hours, and hangs up after ten
// bytes of the page, with a pause before each.
pub fn serve_broken_pages(status: Int, pause: Duration) {
  serve((client, _) => {
    client.add("HTTP/1.1 {status} Error\r\nretry-after: 14400\r\ncontent-length: 100\r\n\r\n")
    for _ in 0..10 {
      if tasks.sleep(pause) is not :woke { return }
      client.add("x")
    }
  })
}

// The part of a response that goes on for ever.
pub type Stall = headers | interim_responses | error_page | redirect_page | chunk_size | empty_gzip

// Returns how the response starts, and what it then repeats.
fn Stall.bytes(self) -> (Text, List<u8>) {
  long = "content-length: 1000000\r\n\r\n"
  match self {
    :headers => ("HTTP/1.1 200 OK\r\nserver: ", concat(["x"]))
    :interim_responses => ("", concat(["HTTP/1.1 102 Processing\r\n\r\n"]))
    :error_page => ("HTTP/1.1 500 Error\r\n{long}", concat(["x"]))
    :redirect_page => ("HTTP/1.1 302 Found\r\nlocation: /file\r\n{long}", concat(["x"]))
    :chunk_size => ("HTTP/1.1 200 OK\r\ntransfer-encoding: chunked\r\n\r\n1;", concat(["x"]))
    :empty_gzip => (
      "HTTP/1.1 200 OK\r\ncontent-encoding: gzip\r\n\r\n",
      [0x1f, 0x8b, 8, 0, 0, 0, 0, 0, 0, 3, 3, 0, 0, 0, 0, 0, 0, 0, 0, 0],
    )
  }
}

// Answers any request with a response that never ends, and is never silent for longer than `pause`.
pub fn serve_stalls(stall: Stall, pause: Duration) {
  serve((client, _) => {
    (start, repeated) = stall.bytes()
    client.add(start)
    while tasks.sleep(pause) is :woke { client.add(repeated) }
  })
}
