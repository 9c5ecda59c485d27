// The publisher's list: one that's bad, one that's out of date, and where it may come from.
import server/scenarios {
  CommandResult, FakeResponse, Peers, peer_address, read_file, run_command, start_command, wait,
  write_file,
}
import ../block_list
import ../main { with_tool }
import ../samples { list_of }
import ./helpers/drawn { DrawnServer, Holding }
import ./helpers/fake_servers { LengthManner, Servers, redirect, refusal }
import ./helpers/office {
  expect_refusal, mirror, out_of_date, publish, report, run_for, today, update_command, update_with,
  visit_names, waiting_command, with_office, yesterday,
}
import ./helpers/raw_servers { raw_address, serve_unending }

with scenarios
with Peers = Servers {}

// ## A bad list

test "a bad list leaves the old file" {
  with_office(() => {
    expect_refusal(update_with("--list {peer_address("publisher")}/gone"), 1, "status 404")
    Peers.list = "<html>"
    expect_refusal(update_with(""), 1, "it doesn't begin with 'blockfetch 1'")
    Peers.list = block_list.BlockList { ..list_of(today, 4), sha256: [0; 32] }.encode()
    expect_refusal(update_with(""), 1, "the list's blocks don't match its own checksum")
  })
}

// The list's address gives these bytes, says that 600 MB are to come, and falls silent. The update
// has to fail long before that silence would end it.
fn expect_refusal_from_start(start: [u8], reason: Str) {
  with_tool(beside: () => serve_unending(start), () => {
    write_file("file", yesterday)
    began = Clock.monotonic()
    expect_refusal(run_command("update {raw_address}/file file"), 1, reason)
    expect Clock.monotonic() - began < 5s
  })
}

test "a huge response that isn't a list is refused without waiting for its end" {
  expect_refusal_from_start(each(today, "\n").repeat(100), "it doesn't begin with 'blockfetch 1'")
}

type Filler = block_lines | blank_lines | digits | other(first: u8, rest: List<u8>)

test "no list is read much past the point where it goes wrong" (cut: u16, filler: Filler) {
  list = list_of(today, 4).encode()
  repeated = match filler {
    :block_lines => concat([list.last_bytes(82)])
    :blank_lines => concat(["\n"])
    :digits => concat(["0"])
    :other(first, rest) => concat([[first], rest])
  }

  // Today's list has under 1,000 bytes, so no list begins like this.
  var start = copy list.bytes[..Int(cut) % (list.size + 1)]
  while start.size < 2000 { start.extend(repeated) }
  expect_refusal_from_start(start, "can't get the block list")
}

// ## A list that's out of date

test "a publisher who forgot to index a longer file is noticed" {
  with_tool(() => {
    file = "x".repeat(40_000)
    write_file("file", file)
    publish(file, 4096)
    Peers.files["publisher"] = concat([file, "y".repeat(5000)])
    expect update_with("") == out_of_date(40_000, 45_000)
    expect read_file("file") == file
    expect Peers.length_requests == ["publisher"] and Peers.requests == []
  })
}

test "a signal isn't taken for a publisher who states no length" {
  with_office(() => {
    write_file("file", "?{today}")
    Peers.length_manner = :never
    process = start_command(update_command())
    wait(5s)
    process.signal(:term)
    _ = process.wait_for_exit(5s)
    expect process.stderr() == "blockfetch: interrupted\n" and read_file("file") == "?{today}"
  })
}

test "only the publisher's own fresh length makes a list out of date" (
  published: Holding,
  mirrored: Holding,
  cached: Holding,
  list_is_at_mirror: Bool,
) {
  with_tool(() => {
    publish(today)
    _ = DrawnServer { holds: published, cached, manner: :honest }.set_up("publisher", today)
    _ = DrawnServer { holds: mirrored, manner: :honest }.set_up("mirror", today)
    Peers.mirror_address = "{peer_address("mirror")}/file"
    var options = "--mirror {Peers.mirror_address} --mirror {peer_address("publisher")}/guest"
    if list_is_at_mirror and mirrored is :intact {
      options.add(" --list {Peers.mirror_address}.blocks")
    }

    for manner in LengthManner.all {
      write_file("file", "?{today}")  // It has all of today's blocks, but isn't today's file.
      Peers.length_manner = manner
      Peers.length_requests = []
      outcome = update_with(options)
      expect Peers.length_requests == ["publisher"] and Peers.requests == []
      if manner.counts and published.file(today) is some(file) and file.size != today.size {
        expect outcome == out_of_date(today.size, file.size) and read_file("file") == "?{today}"
      } else {
        expect outcome == CommandResult { stdout: report(30, 0) } and read_file("file") == today
      }
    }
  })
}

// ## Redirects

test "the list may be redirected between the publisher's own servers" {
  with_office(() => {
    list = "{peer_address("lists")}/moved?to={peer_address("publisher")}/file.blocks"
    expect update_with("--list {list}") == CommandResult { stdout: report(6, 24) }
  })
}

test "a redirect to a stale mirror's list doesn't take the office back to yesterday" {
  with_office(() => {
    write_file("file", today)
    list = "{peer_address("publisher")}/moved?to={peer_address("stale")}/file.blocks"
    outcome = update_with("--list {list} {mirror("stale", yesterday)}")
    expect read_file("file") == today
    expect outcome.exit_code == 1 and outcome.stderr.contains("redirected to a mirror")
  })
}

test "a mirror on the publisher's own server can't supply the list" {
  with_office(() => {
    write_file("file", today)
    Peers.files["mirror"] = copy today.replace("1111", "0000").bytes
    Peers.scripted["publisher list"] = [redirect("/mirror/file.blocks")]
    outcome = update_with("--mirror {peer_address("publisher")}/mirror/file")
    expect read_file("file") == today
    expect outcome == CommandResult {
      exit_code: 1,
      stderr: "blockfetch: can't get the block list from {peer_address("publisher")}/...: "
        + "it was redirected to a mirror\n",
    }
  })
}

// Where a redirect can take the list's request. The command line names the first two as mirrors.
table ListPlace | peer: Str   | folder: Str {
  guest         | "publisher" | "/guest"
  remote        | "remote"    | ""
  archive       | "publisher" | "/archive"
  publisher     | "publisher" | ""
}

fn ListPlace.file_url(self) -> Text { "{peer_address(@peer)}{@folder}/file" }

type UrlSpelling = plain | with_query | with_fragment | upper_case | escaped | no_scheme

fn UrlSpelling.of(self, url: Str) -> Text {
  match self {
    :plain => url
    :with_query => "{url}?edition=1"
    :with_fragment => "{url}#top"
    :upper_case => url.replace("http:", "HTTP:")
    :escaped => url.replace("file", "%66ile")
    :no_scheme => url.trim_prefix("http:")
  }
}

test "the list is refused just if its redirects end at a mirror's, however that's spelled" (
  mirror_has_query: Bool,
  publisher_is_mirror_too: Bool,
  has_list_option: Bool,
  has_two_hops: Bool,
) {
  (end, spelling) = (each(ListPlace.all), each(UrlSpelling.all))
  with_office(() => {
    for name in ["guest", "remote", "archive"] { Peers.files[name] = copy today.bytes }
    var options = ""
    for place in [ListPlace.guest, :remote, :publisher] {
      if place is :publisher and not publisher_is_mirror_too { continue }
      options.add(" --mirror {place.file_url()}{if mirror_has_query { "?key=1" } else { "" }}")
    }

    var to = spelling.of("{end.file_url()}.blocks")
    if has_two_hops { to = "/moved?to={to.percent_encode()}" }
    if has_list_option {
      options.add(" --list {peer_address("publisher")}/moved?to={to.percent_encode()}")
    } else {
      Peers.scripted["publisher list"] = [redirect(to)]
    }

    outcome = update_with(options)
    if end is :guest | :remote {
      expect_refusal(outcome, 1, "redirected to a mirror")
    } else {
      expect outcome == CommandResult { stdout: report(6, 24) }
    }
  })
}

test "the list that --list names isn't a mirror's, even after a redirect" {
  with_office(() => {
    mirrors = mirror("mirror", today)
    if each(false, true) {
      Peers.scripted["mirror list"] = [redirect("/file.blocks?again")]
    }

    expect update_with("{mirrors} --list {peer_address("mirror")}/file.blocks")
      == CommandResult { stdout: report(6, 24) }
  })
}

test "a mirror that the list is redirected to isn't waited for, or asked again" {
  with_office(() => {
    lists = peer_address("lists")
    Peers.scripted["lists list"] = [each(refusal(503, "600"), FakeResponse { status: 404 })]
    command = waiting_command("--list {lists}/moved?to=/file.blocks --mirror {lists}/file")
    expect_refusal(run_for(0s, command), 1, "redirected to a mirror")
    expect visit_names() == ["lists list"]
  })
}
