// These tests run the real main on a simulated machine.
import server/scenarios {
  CommandResult, Peers, check_all_or_nothing, peer_address, read_file, read_file_bytes, run_command,
  set_peer, write_file, check_concurrent, start_command, wait, main_host, set_disk_fault,
}
import ./fake_servers { Manner, Servers, dripping_address, serve_drips }
import ./samples { Letter, SmallBlockSize, list_of, spell }

with scenarios
with Peers = Servers {}

fn with_tool(scene: fn()) { scenarios.run(main, autostart: false, scene) }

// ## index

test "index lists every block" (file: List<u8>, block_size: SmallBlockSize) {
  with_tool(() => {
    write_file("file", file)
    expect run_command("index file list --block-size {block_size}") == CommandResult {}
    expect read_file("list") == list_of(file, block_size).encode()
  })
}

test "index chooses a block size" {
  with_tool(() => {
    write_file("file", "x".repeat(5000))
    expect run_command("index file list") == CommandResult {}
    expect read_file("list") == list_of("x".repeat(5000), 4096).encode()
  })
}

test "index refuses what it can't do" {
  with_tool(() => {
    write_file("file", "x".repeat(block_list.max_blocks + 1))
    expect run_command("index file ./file")
      == CommandResult { exit_code: 2, stderr: "blockfetch: the list would overwrite the file\n" }
    expect run_command("index file list --block-size 1") == CommandResult {
      exit_code: 2,
      stderr: "blockfetch: too many blocks, so choose a larger --block-size\n",
    }

    expect run_command("index file list --block-size 0").exit_code == 2
    expect run_command("index gone list")
      == CommandResult { exit_code: 3, stderr: "blockfetch: \"gone\": no such file or folder\n" }
    expect read_file("list") is none
  })
}

test "whatever fails, the list is the old one or the new one" {
  with_tool(() => {
    write_file("file", "abcde")
    write_file("list", list_of("old", 2).encode())
    check_all_or_nothing("index file list --block-size 2")
  })
}

// ## update

// In blocks of four, today's file has three that are new, and five that have moved.
const yesterday = "aaaabbbbccccddddee"
const today = "1111aaaa2222bbbbcccc3333ddddee"

fn publish(file: [u8], block_size: BlockSize = 4) {
  Peers.list = list_of(file, block_size).encode()
  Peers.files["publisher"] = copy file
}

// Runs a scene in which the office has yesterday's file, and today's has been published.
fn with_office(scene: fn()) {
  with_tool(() => {
    write_file("file", yesterday)
    publish(today)
    scene()
  })
}

fn update_command(options: Str) -> Text { "update {peer_address("publisher")}/file file {options}" }

fn update_with(options: Str) -> CommandResult { run_command(update_command(options)) }

fn report(reused: Int, downloaded: Int) -> Text {
  "reused {reused} bytes, downloaded {downloaded} bytes\n"
}

fn expect_refusal(outcome: CommandResult, exit_code: Int, reason: Str) {
  expect outcome.exit_code == exit_code and outcome.stdout == ""
  expect outcome.stderr.contains(reason)
  expect read_file("file") == yesterday
}

test "only the missing ranges are downloaded" {
  with_office(() => {
    expect update_with("--join-gap 3") == CommandResult { stdout: report(18, 12) }
    expect Peers.requests == ["publisher 0-3", "publisher 8-11", "publisher 20-23"]
    expect read_file("file") == today
  })
}

test "nearby ranges are joined, and the gap counts as downloaded" {
  with_office(() => {
    expect update_with("--join-gap 4") == CommandResult { stdout: report(14, 16) }
    expect Peers.requests == ["publisher 0-11", "publisher 20-23"]
    expect read_file("file") == today
  })
}

test "a file that's up to date needs no download" {
  with_office(() => {
    write_file("file", today)
    expect update_with("") == CommandResult { stdout: report(30, 0) }
    expect Peers.requests == []
    expect read_file("file") == today
  })
}

test "the first update downloads the whole file, even an empty one" {
  with_tool(() => {
    file = each(today, "")
    publish(file)
    expect update_with("") == CommandResult { stdout: report(0, file.size) }
    expect read_file("file") == file
  })
}

test "an update matches a simple model" (
  old_letters: List<Letter>,
  new_letters: List<Letter>,
  block_size: SmallBlockSize,
  join_gap: SmallBlockSize,
) {
  // Whole blocks only, since the search doesn't promise to find a short one.
  old_bytes = spell(old_letters)
  new_bytes = spell(new_letters[..new_letters.size - new_letters.size % block_size])

  var ranges = List<(Int, Int)>()
  for at in 0..new_bytes.size by block_size {
    if old_bytes.contains(new_bytes[at..at + block_size]) { continue }
    if ranges.last() is some((_, end)) and at - end <= join_gap {
      ranges[ranges.size - 1].1 = at + block_size
    } else {
      ranges.push((at, at + block_size))
    }
  }

  downloaded = ranges.sum(((start, end)) => end - start)
  with_tool(() => {
    write_file("file", old_bytes)
    publish(new_bytes, block_size)
    expect update_with("--join-gap {join_gap}")
      == CommandResult { stdout: report(new_bytes.size - downloaded, downloaded) }
    expect Peers.requests == ranges.map(((start, end)) => "publisher {start}-{end - 1}")
    expect read_file_bytes("file") == new_bytes
  })
}

test "a bad list leaves the old file" {
  with_office(() => {
    expect_refusal(update_with("--list {peer_address("publisher")}/gone"), 1, "status 404")
    Peers.list = "<html>"
    expect_refusal(update_with(""), 1, "it doesn't begin with 'blockfetch 1'")
    Peers.list = block_list.BlockList { ..list_of(today, 4), sha256: [0; 32] }.encode()
    expect_refusal(update_with(""), 1, "the list's blocks don't match its own checksum")
  })
}

test "a range of another edition leaves the old file" {
  with_office(() => {
    Peers.files["publisher"] = copy today.replace("3333", "4444").bytes
    expect_refusal(update_with(""), 1, "damaged or from another edition")
    Peers.files["publisher"] = concat([today, "more"])
    expect_refusal(update_with(""), 1, "it has another edition, of 34 bytes")
  })
}

test "a response that isn't the range leaves the old file" {
  with_office(() => {
    (manner, reason) = each(
      (Manner.ignores_ranges, "it doesn't serve byte ranges"),
      (Manner.wrong_range, "it sent the wrong range"),
      (Manner.no_content_range, "its Content-Range is missing or invalid"),
    )
    Peers.manners["publisher"] = manner
    expect_refusal(update_with("--join-gap 0"), 1, reason)
  })
}

test "the whole file will do for a range at its start" {
  with_office(() => {
    Peers.manners["publisher"] = :ignores_ranges
    expect update_with("") == CommandResult { stdout: report(6, 24) }
    expect read_file("file") == today
  })
}

test "a redirect is followed only to a server that the command names" {
  with_office(() => {
    (publisher, stranger) = (peer_address("publisher"), peer_address("stranger"))
    Peers.files["stranger"] = copy today.bytes
    rest = "file --list {publisher}/file.blocks"
    expect_refusal(
      run_command("update {publisher}/moved?to={stranger}/file {rest}"),
      1,
      "redirects",
    )
    expect run_command("update {publisher}/moved?to=/file {rest}").exit_code == 0
    expect Peers.requests == ["publisher 0-23"]
  })
}

test "update refuses a wrong command line" {
  with_office(() => {
    expect_refusal(run_command("update ftp://host/file file"), 2, "URL has to be an http")
    expect_refusal(run_command("update http://host/file?a=b file"), 2, "needs --list")
    expect_refusal(update_with("--list nowhere"), 2, "--list has to be an http")
    expect_refusal(update_with("--mirror nowhere"), 2, "--mirror has to be an http")
    expect_refusal(update_with("--join-gap -1"), 2, "--join-gap")
    expect_refusal(run_command("update {peer_address("publisher")}/file ."), 3, "folder")
  })
}

// ## Mirrors

fn mirror(name: Str, file: [u8]) -> Text {
  Peers.files[name] = copy file
  "--mirror {peer_address(name)}/file"
}

test "a mirror isn't asked while the publisher is good" {
  with_office(() => {
    expect update_with(mirror("mirror", today)) == CommandResult { stdout: report(6, 24) }
    expect Peers.requests == ["publisher 0-23"]
  })
}

test "a mirror takes over at the bad block" {
  with_office(() => {
    Peers.files["publisher"] = copy today.replace("2222", "2?22").bytes
    expect update_with(mirror("mirror", today)) == CommandResult {
      stdout: report(6, 24),
      stderr: "blockfetch: {peer_address("publisher")}/..., at byte 8: "
        + "it sent a block that's damaged or from another edition\n",
    }

    expect Peers.requests == ["publisher 0-23", "mirror 8-23"]
    expect read_file("file") == today
  })
}

test "mirrors that are down, silent or stale are passed over" {
  with_office(() => {
    Peers.manners["publisher"] = :no_content_range
    mirrors = [mirror("bad", today), mirror("stale", yesterday), mirror("good", today)]
    set_peer("bad", each(:down, :stall, :drop, :status(503)))
    expect update_with(mirrors.join(" ") + " --join-gap 4").stdout == report(14, 16)
    expect Peers.requests == ["publisher 0-11", "stale 0-11", "good 0-11", "good 20-23"]
    expect read_file("file") == today
  })
}

test "a response that ends early is resumed at the block that it cut" {
  with_office(() => {
    Peers.manners["publisher"] = :ends_early
    expect update_with("").stdout == report(6, 24)
    expect Peers.requests == [0, 4, 8, 12, 16, 20].map(start => "publisher {start}-23")
    expect read_file("file") == today
  })
}

test "each server gets three tries at a block" {
  with_office(() => {
    Peers.files["publisher"] = copy yesterday.bytes
    expect_refusal(
      update_with(mirror("mirror", yesterday)),
      1,
      "no server has a good block at byte 0",
    )
    expect Peers.requests.map(line => line.cut(' ').0).join(" ")
      == "publisher mirror publisher mirror publisher mirror"
  })
}

// Passes the scene a command whose publisher sends its list at once, and then a byte in 20 seconds.
fn with_dripping_publisher(block_size: BlockSize, scene: fn(Text)) {
  scenarios.run(main, autostart: false, beside: () => serve_drips(today), () => {
    publish(today, block_size)
    scene("update {dripping_address}/file file --list {peer_address("publisher")}/file.blocks")
    expect read_file("file") == today
  })
}

test "a server that takes over two minutes for a block is passed over" {
  with_dripping_publisher(7, command => {
    expect start_command("{command} {mirror("mirror", today)}").wait_for_exit(125s) == 0
    expect Peers.requests == ["mirror 0-29"]
  })
}

test "the time limit is for one block, and not for a whole range" {
  with_dripping_publisher(5, command => {
    expect start_command("{command} {mirror("mirror", today)}").wait_for_exit(11m) == 0
    expect Peers.requests == []
  })
}

test "a slow server is waited for if no other has the block" {
  with_dripping_publisher(7, command => {
    expect start_command(command + each("", " {mirror("mirror", yesterday)}")).wait_for_exit(1h)
      == 0
  })
}

// Which of the two servers has another edition's bytes in a block.
type Damage = nowhere | at_publisher | at_mirror | at_both

test "an update succeeds just when each block is good somewhere" (damage: [Damage; 6]) {
  var published = copy today.bytes, mirrored = copy today.bytes
  for block, place in damage {
    if place is :at_publisher | :at_both { published[4 * block] = '?' }
    if place is :at_mirror | :at_both { mirrored[4 * block + 3] = '!' }
  }

  with_office(() => {
    write_file("file", "ddddee")
    Peers.files["publisher"] = published
    outcome = update_with(mirror("mirror", mirrored))
    if damage.has(:at_both) {
      expect outcome.exit_code == 1 and read_file("file") == "ddddee"
    } else {
      expect outcome.stdout == report(6, 24) and read_file("file") == today
    }
  })
}

// ## Failures

test "whatever fails, the file is yesterday's or today's" {
  with_office(() => check_all_or_nothing(update_command("--join-gap 0 {mirror("mirror", today)}")))
}

test "a flaky network never gives a wrong file or a wrong report" {
  with_office(() => {
    command = update_command("--join-gap 0 {mirror("mirror", today)}")
    set_peer("publisher", :flaky(40))
    set_peer("mirror", :flaky(40), optional: true)  // Some runs never need the mirror.
    outcome = simulate(only: [], () => run_command(command))
    if outcome.exit_code == 0 {
      expect outcome.stdout == report(18, 12) and read_file("file") == today
    } else {
      expect_refusal(outcome, 1, "blockfetch: ")
    }
  })
}

test "two updates at once act as if one ran after the other" {
  with_office(() => check_concurrent(update_command(""), update_command("--join-gap 0")))
}

test "an edition that's published during an update isn't mixed in" {
  with_office(() => {
    tomorrow = today.replace("1111", "5555").replace("3333", "6666")
    command = update_command("--join-gap 4")
    set_peer("publisher", :slow(2s))
    process = start_command(command)
    wait(5s)
    expect Peers.requests == ["publisher 0-11"]
    publish(tomorrow)
    expect process.wait_for_exit(1m) == 1
    expect read_file("file") == yesterday

    expect update_with("").exit_code == 0
    expect read_file("file") == tomorrow
  })
}

test "a full disk leaves the old file" {
  with_office(() => {
    set_disk_fault(:full)
    expect_refusal(update_with(""), 3, "\"file\"")
  })
}
