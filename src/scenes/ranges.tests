// The ranges that an update asks for, and the responses that it accepts.
import server/scenarios { CommandResult, Peers, peer_address, read_file, run_command, write_file }
import ../main { with_tool }
import ./helpers/fake_servers { Manner, Servers }
import ./helpers/office { expect_refusal, mirror, publish, report, today, update_with, with_office }

with scenarios
with Peers = Servers {}

test "only the missing ranges are downloaded" {
  with_office(() => {
    expect update_with("--join-gap 3") == CommandResult { stdout: report(18, 12) }
    expect Peers.requests == ["publisher 0-3", "publisher 8-11", "publisher 20-23"]
    expect read_file("file") == today
  })
}

test "nearby ranges are joined, and the gap counts as downloaded" {
  with_office(() => {
    expect update_with("--join-gap 4") == CommandResult { stdout: report(14, 16) }
    expect Peers.requests == ["publisher 0-11", "publisher 20-23"]
    expect read_file("file") == today
  })
}

test "a file that's up to date needs no download" {
  with_office(() => {
    write_file("file", today)
    expect update_with("") == CommandResult { stdout: report(30, 0) }
    expect Peers.requests == []
    expect read_file("file") == today
  })
}

test "the first update downloads the whole file, even an empty one" {
  with_tool(() => {
    file = each(today, "")
    publish(file)
    expect update_with("") == CommandResult { stdout: report(0, file.size) }
    expect read_file("file") == file
  })
}

test "a range of another edition leaves the old file" {
  with_office(() => {
    Peers.files["publisher"] = copy today.replace("3333", "4444").bytes
    expect_refusal(update_with(""), 1, "damaged or from another edition")
    Peers.files["publisher"] = concat([today, "more"])
    expect_refusal(update_with(""), 1, "it has another edition, of 34 bytes")
  })
}

test "a response that isn't the range leaves the old file" {
  with_office(() => {
    (manner, reason) = each(
      (Manner.ignores_ranges, "it doesn't serve byte ranges"),
      (Manner.wrong_range, "it sent the wrong range"),
      (Manner.no_content_range, "its Content-Range is missing or invalid"),
    )
    Peers.manners["publisher"] = manner
    expect_refusal(update_with("--join-gap 0"), 1, reason)
  })
}

test "the whole file will do for a range at its start" {
  with_office(() => {
    Peers.manners["publisher"] = :ignores_ranges
    expect update_with("") == CommandResult { stdout: report(6, 24) }
    expect read_file("file") == today
  })
}

test "a redirect is followed only to a server that the command names" {
  with_office(() => {
    (publisher, stranger) = (peer_address("publisher"), peer_address("stranger"))
    Peers.files["stranger"] = copy today.bytes
    rest = "file --list {publisher}/file.blocks"
    expect_refusal(
      run_command("update {publisher}/moved?to={stranger}/file {rest}"),
      1,
      "redirects",
    )
    expect run_command("update {publisher}/moved?to=/file {rest}").exit_code == 0
    expect Peers.requests == ["publisher 0-23"]
  })
}

test "a range may be redirected to a mirror" {
  with_office(() => {
    publisher = peer_address("publisher")
    options = "--list {publisher}/file.blocks {mirror("mirror", today)}"
    expect run_command("update {publisher}/moved?to={peer_address("mirror")}/file file {options}")
      == CommandResult { stdout: report(6, 24) }
    expect Peers.requests == ["mirror 0-23"]
  })
}
