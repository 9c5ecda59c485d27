// An office and its publisher: their files, the commands that it runs, and what those print.
import server/scenarios {
  CommandResult, Peers, peer_address, read_file, run_command, start_command, write_file,
}
import ../../block_list { BlockSize }
import ../../main { with_tool }
import ../../samples { list_of }
import ./fake_servers { Servers }
import ./raw_servers { raw_address, serve_drips }

with Peers = Servers {}

// ## Files

// In blocks of four, today's file has three that are new, and five that have moved.
pub const yesterday = "aaaabbbbccccddddee"
pub const today = "1111aaaa2222bbbbcccc3333ddddee"

pub const kept_file = "file.blockfetch-kept"

pub fn publish(file: [u8], block_size: BlockSize = 4) {
  Peers.list = list_of(file, block_size).encode()
  Peers.files["publisher"] = copy file
}

// Gives a server this file, and returns the option that names it.
pub fn mirror(name: Str, file: [u8]) -> Text {
  Peers.files[name] = copy file
  "--mirror {peer_address(name)}/file"
}

// Runs a scene in which the office has yesterday's file, and today's has been published.
pub fn with_office(scene: fn()) {
  with_tool(() => {
    write_file("file", yesterday)
    publish(today)
    scene()
  })
}

// ## Commands

pub fn update_command(options: Str = "", file: Str = "file") -> Text {
  "update {peer_address("publisher")}/file {file} {options}"
}

// The list is still the publisher's, but the ranges come from this server.
pub fn update_command_from(server: Str, file: Str = "file") -> Text {
  "update {server}/file {file} --list {peer_address("publisher")}/file.blocks"
}

pub fn waiting_command(options: Str = "") -> Text { update_command("--wait-if-busy {options}") }

pub fn update_with(options: Str) -> CommandResult { run_command(update_command(options)) }

// Runs a command that should take this long, to within a second.
pub fn run_for(duration: Duration, command: Str) -> CommandResult {
  began = Clock.monotonic()
  process = start_command(command)
  exit_code = process.wait_for_exit(duration + 1s) else panic("it's still running")
  expect Clock.monotonic() - began >= duration
  CommandResult { exit_code, stdout: process.stdout(), stderr: process.stderr() }
}

// Passes the scene a command whose publisher sends its list at once, and then a byte in 20 seconds.
pub fn with_dripping_publisher(block_size: BlockSize, scene: fn(Text)) {
  with_tool(beside: () => serve_drips(today, 20s), () => {
    publish(today, block_size)
    scene(update_command_from(raw_address))
    expect read_file("file") == today
  })
}

pub fn visit_names() -> List<Text> { Peers.visits.map(visit => visit.name) }

// ## Answers

pub fn report(reused: Int, downloaded: Int, kept: Int = 0) -> Text {
  "reused {reused} bytes, downloaded {downloaded} bytes\n"
    + if kept > 0 {
      "{kept} of the reused bytes were kept from an earlier update\n"
    } else {
      ""
    }
}

pub fn out_of_date(listed: Int, stated: Int) -> CommandResult {
  CommandResult {
    exit_code: 1,
    stderr: "blockfetch: the list is out of date: "
      + "it's for a file of {listed} bytes, and the publisher's has {stated}\n",
  }
}

// What a second update of a file gets.
pub const kept_out = CommandResult {
  exit_code: 3,
  stderr: "blockfetch: the file is already being updated\n",
}

pub fn kept_line(size: Int) -> Text {
  if size == 0 {
    ""
  } else {
    "blockfetch: kept {size} downloaded bytes for the next update\n"
  }
}

pub fn waiting_lines(seconds: [Int]) -> Text {
  seconds.map(count => "blockfetch: the server is busy, waiting {count} s\n").join("")
}

pub fn expect_refusal(outcome: CommandResult, exit_code: Int, reason: Str) {
  expect outcome.exit_code == exit_code and outcome.stdout == ""
  expect outcome.stderr.contains(reason)
  expect read_file("file") == yesterday
}

// ## After a failed update

pub const edition = "AAAACCCCDDDDBBBBEEEE"

// Publishes a file, of which nobody serves the blocks that have the letter E.
pub fn publish_with_outage(file: Str) {
  publish(file)
  Peers.files["publisher"] = concat([file.replace("E", "?")])
}

// Runs a scene in which an update has failed after downloading CCCC and DDDD.
pub fn after_outage(scene: fn()) {
  with_tool(() => {
    write_file("file", "AAAABBBB")
    publish_with_outage(edition)
    outcome = update_with("--join-gap 0")
    expect outcome.exit_code == 1 and outcome.stdout == ""
    expect outcome.stderr.ends_with("no server has a good block at byte 16\n" + kept_line(8))
    expect read_file("file") == "AAAABBBB" and read_file(kept_file) == "CCCCDDDD"
    Peers.requests = []
    scene()
  })
}
