// The publisher's web server and its mirrors, for the tests that run the whole command.
import server/scenarios { FakeResponse, PeerRequest, Peers }

// A way to answer a range request.
pub type Manner = honest | ignores_ranges | wrong_range | no_content_range | ends_early

// `requests` has a line such as "publisher 4-7" for each range that was asked for.
pub shared data Servers {
  list: Text = "",
  files: Map<Text, List<u8>> = Map(),
  manners: Map<Text, Manner> = Map(),
  requests: List<Text> = [],
}

pub Servers is Peers {
  fn respond(edit self, request: PeerRequest) -> FakeResponse {
    match request.route {
      ["GET", "file.blocks"] if request.peer == "publisher" => FakeResponse { body: @list }
      ["GET", "file"] => {
        span = request.header("range")?.strip_prefix("bytes=") else panic("no range was asked for")
        @requests.push("{request.peer} {span}")
        file = @files.get(request.peer) else return FakeResponse { status: 404 }
        send_range(file, span, @manners.get(request.peer) else :honest)
      }
      ["GET", "moved"] => FakeResponse {
        status: 302,
        headers: [("location", request.query.get("to") else "")],
      }
      else => FakeResponse { status: 404 }
    }
  }
}

fn send_range(file: [u8], span: Str, manner: Manner) -> FakeResponse {
  [some(first), some(last)] = span.split('-').map(number => number.to_int()) else panic("bad range")
  end = min(last + 1, file.size)
  if first >= end { return FakeResponse { status: 416 } }

  match manner {
    :honest => partial(file, first, end)
    :ignores_ranges => FakeResponse { binary_body: copy file }
    :wrong_range => partial(file, 0, end - first)
    :ends_early => FakeResponse {
      ..partial(file, first, end),
      binary_body: copy file[first..min(first + 6, end)],
    }
    :no_content_range => FakeResponse { ..partial(file, first, end), headers: [] }
  }
}

fn partial(file: [u8], first: Int, end: Int) -> FakeResponse {
  FakeResponse {
    status: 206,
    headers: [("content-range", "bytes {first}-{end - 1}/{file.size}")],
    binary_body: copy file[first..end],
  }
}
