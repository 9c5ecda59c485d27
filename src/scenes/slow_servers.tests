// The time limits, against servers that drip a response or stall in it.
import server/scenarios { Peers, peer_address, read_file, start_command, write_file }
import ../main { with_tool }
import ../samples { list_of }
import ./helpers/fake_servers { Servers }
import ./helpers/office {
  mirror, publish, today, update_command, update_command_from, with_dripping_publisher, yesterday,
}
import ./helpers/raw_servers { Stall, raw_address, serve_drips, serve_stalls }

with scenarios
with Peers = Servers {}

// Checks that an update gives up after three tries of this length, and returns what it says.
fn expect_three_slow_tries(command: Str, limit: Duration) -> Text {
  write_file("file", yesterday)
  process = start_command(command)
  expect process.wait_for_exit(limit * 3 - 1s) is none
  expect process.wait_for_exit(2s) == 1
  expect process.stdout() == "" and read_file("file") == yesterday
  process.stderr()
}

test "a server that takes over two minutes for a block is passed over" {
  with_dripping_publisher(7, command => {
    expect start_command("{command} {mirror("mirror", today)}").wait_for_exit(125s) == 0
    expect Peers.requests == ["mirror 0-29"]
  })
}

test "the time limit is for one block, and not for a whole range" {
  with_dripping_publisher(5, command => {
    expect start_command("{command} {mirror("mirror", today)}").wait_for_exit(11m) == 0
    expect Peers.requests == []
  })
}

test "a server's last try has the limit too" {
  with_tool(beside: () => serve_drips(today, 20s), () => {
    publish(today, 7)
    command = update_command_from(raw_address)
    stderr = expect_three_slow_tries(command + each("", " {mirror("mirror", yesterday)}"), 2m)
    expect stderr.count("it was too slow") == 3
  })
}

test "a list that drips is given up" {
  list = list_of(today, 4).encode()
  with_tool(beside: () => serve_drips(list, 10s), () => {
    expect expect_three_slow_tries("update {raw_address}/file file", 2m)
      == "blockfetch: can't get the block list from {raw_address}/...: it was too slow\n"
  })
}

test "an only server that drips is given up" {
  with_tool(beside: () => serve_drips(today, 10s), () => {
    publish(today, 30)
    expect expect_three_slow_tries(update_command_from(raw_address), 2m)
      == "blockfetch: {raw_address}/..., at byte 0: it was too slow\n".repeat(3)
        + "blockfetch: no server has a good block at byte 0\n"
  })
}

test "a try at the list gets a second more for each KiB that has come" {
  // The ninth and last piece is due after 128 seconds.
  (pause, exit_code) = each((14.2s, 0), (14.3s, 1))
  file = "x".repeat(400)
  list = list_of(file, 4).encode()
  with_tool(beside: () => serve_drips(list, pause, 1024), () => {
    publish(file)
    process = start_command(update_command("--list {raw_address}/list"))
    expect process.wait_for_exit(1h) == exit_code
  })
}

test "a try at a block gets a second more for each KiB in it" {
  // The eighth and last piece is due after 128 seconds.
  (pause, exit_code) = each((15.9s, 0), (16.1s, 1))
  file = "x".repeat(8192)
  with_tool(beside: () => serve_drips(file, pause, 1024), () => {
    publish(file, 8192)
    expect start_command(update_command_from(raw_address)).wait_for_exit(1h) == exit_code
  })
}

type Wanted = list | length | range
type PauseSeconds = Int where 5 <= it <= 29
type MirrorCount = Int where 0 <= it <= 2

test "no server keeps an update waiting without end" (pause: PauseSeconds, mirrors: MirrorCount) {
  (wanted, stall) = (each(Wanted.all), each(Stall.all))
  with_tool(beside: () => serve_stalls(stall, 1s * pause), () => {
    write_file("file", if wanted is :length { today } else { yesterday })
    publish(today, 30)
    lists = if wanted is :list { raw_address } else { peer_address("publisher") }
    options = "--list {lists}/file.blocks" + " --mirror {raw_address}/other".repeat(mirrors)
    process = start_command("update {raw_address}/file file {options}")
    match wanted {
      :list => expect process.wait_for_exit(3 * 2m + 1s) == 1
      :length => expect process.wait_for_exit(31s) == 0
      :range => expect process.wait_for_exit((1 + mirrors) * 3 * 2m + 1s) == 1
    }

    expect not process.stderr().contains("limit on the whole call")
  })
}
