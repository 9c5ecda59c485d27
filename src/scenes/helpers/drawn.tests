// Drawn files and servers, and the comparison of a whole update with the model.
import server/scenarios { Peers, peer_address, read_file, read_file_bytes, write_file }
import ../../block_list { BlockSize }
import ./fake_servers { Manner, Servers }
import ./model
import ./office { kept_file, kept_line, out_of_date, publish, report, update_with, waiting_lines }

with Peers = Servers {}

pub type JoinGap = Int where 0 <= it <= 11
pub type Holding = intact | damaged(positions: List<u8>) | longer | shorter | gone
pub data DrawnServer { holds: Holding, cached: Holding = :gone, manner: Manner }
pub type DrawnMirrors = List<DrawnServer> where it.size <= 3

pub const good_server = DrawnServer { holds: :intact, manner: :honest }

pub fn Holding.file(self, new_bytes: [u8]) -> List<u8>? {
  match self {
    :intact => copy new_bytes
    :damaged(positions) => List.filled_by(new_bytes.size, at => {
      if positions.any(position => Int(position) % new_bytes.size == at) {
        '?'
      } else {
        new_bytes[at]
      }
    })
    :longer => concat([new_bytes, "a"])
    :shorter => copy new_bytes[..new_bytes.size / 2]
    :gone => none
  }
}

pub fn DrawnServer.set_up(self, name: Str, new_bytes: [u8]) -> model.Server {
  file = @holds.file(new_bytes)
  if file is some(bytes) { Peers.files[name] = bytes } else { _ = Peers.files.swap_remove(name) }
  cached = @cached.file(new_bytes)
  if cached is some(bytes) {
    Peers.cached[name] = bytes
  } else {
    _ = Peers.cached.swap_remove(name)
  }

  Peers.manners[name] = @manner
  model.Server { name, file, cached, manner: @manner }
}

// Two files that are drawn apart seldom need several ranges, so here the old one is made from the
// new one, which has no two bytes alike. Each byte is kept, or changed, or has another before it.
pub type Change = kept | also_kept | changed | shifted
pub type Changes = List<Change> where it.size <= 40

pub fn two_editions(changes: Changes) -> (List<u8>, List<u8>) {
  new_bytes = List.filled_by(changes.size, at => u8(65 + at))
  var old_bytes = List<u8>()
  for at, change in changes {
    if change is :changed | :shifted { old_bytes.push('.') }
    if change is not :changed { old_bytes.push(new_bytes[at]) }
  }

  (old_bytes, new_bytes)
}

// Runs an update, of which the first server is the publisher, and compares all that it does with
// the model. Returns whether it succeeded. With `busy_turns`, which start after the list, it waits.
pub fn check_update(
  old_bytes: [u8],
  new_bytes: [u8],
  block_size: BlockSize,
  join_gap: Int,
  drawn: [DrawnServer],
  busy_turns: [u16?] = [],
) -> Bool {
  write_file("file", old_bytes)
  publish(new_bytes, block_size)
  Peers.requests = []
  Peers.length_requests = []
  var servers = List<model.Server>(), options = "--join-gap {join_gap}"
  if not busy_turns.is_empty() { options.add(" --wait-if-busy") }
  Peers.busy_turns = [none]
  Peers.busy_turns.extend(busy_turns)
  for at, server in drawn {
    name = if at == 0 { "publisher" } else { "mirror{at}" }
    servers.push(server.set_up(name, new_bytes))
    if at > 0 { options.add(" --mirror {peer_address(name)}/file") }
  }

  had_kept = read_file_bytes(kept_file) else []
  ranges = model.missing_ranges(old_bytes, had_kept, new_bytes, block_size, join_gap)
  expected = model.download(ranges, servers, new_bytes, block_size, busy_turns)
  outcome = update_with(options)
  lines = expected.faults + expected.waits.size
  expect outcome.stderr.lines().filter(line => line.contains("waiting"))
    == waiting_lines(expected.waits).lines()
  expect Peers.requests == expected.requests
  expect Peers.length_requests == if ranges.is_empty() { ["publisher"] } else { [] }
  if ranges.is_empty() and servers[0].file is some(file) and file.size != new_bytes.size {
    expect outcome == out_of_date(new_bytes.size, file.size)
    expect read_file_bytes("file") == old_bytes
    check_kept(had_kept, [], new_bytes, block_size)
    return false
  }

  if expected.stuck_at is some(offset) {
    kept = model.bytes_before(offset, ranges, new_bytes)
    expect outcome.exit_code == 1 and outcome.stdout == ""
    expect outcome.stderr.count("\n") == lines + 1 + Int(kept.size > 0)
    expect outcome.stderr.ends_with(
      "no server has a good block at byte {offset}\n" + kept_line(kept.size)
    )
    check_kept(had_kept, kept, new_bytes, block_size)
    expect read_file_bytes("file") == old_bytes
    return false
  }

  downloaded = ranges.sum(range => range.end - range.start)
  kept_used = model.kept_bytes_used(old_bytes, ranges, new_bytes, block_size)
  expect outcome.exit_code == 0
    and outcome.stdout == report(new_bytes.size - downloaded, downloaded, kept_used)
  expect outcome.stderr.count("\n") == lines
  expect read_file_bytes("file") == new_bytes and read_file(kept_file) is none
  true
}

// Checks what's kept after a failed update, which found `had` there and downloaded `added`.
fn check_kept(had: [u8], added: [u8], new_bytes: [u8], block_size: BlockSize) {
  kept = read_file_bytes(kept_file) else []
  if had.size + added.size <= 2 * new_bytes.size {
    expect kept == had + added
    return
  }

  expect kept.size <= 2 * new_bytes.size and kept.ends_with(added)
  for block in new_bytes.chunks(block_size) {
    if block.size == block_size and had.contains(block) { expect kept.contains(block) }
  }
}
