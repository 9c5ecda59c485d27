// Whole updates of drawn files from drawn servers, compared with the model.
import server/scenarios { Peers, read_file_bytes, write_file }
import ../main { with_tool }
import ../samples { Letter, SmallBlockSize, spell }
import ./helpers/drawn {
  Changes, DrawnMirrors, DrawnServer, Holding, JoinGap, check_update, good_server, two_editions,
}
import ./helpers/fake_servers { Servers }
import ./helpers/model
import ./helpers/office { kept_file }

with scenarios
with Peers = Servers {}

test "an update matches a simple model" (
  old_letters: List<Letter>,
  new_letters: List<Letter>,
  block_size: SmallBlockSize,
  join_gap: JoinGap,
) {
  with_tool(() => {
    expect check_update(spell(old_letters), spell(new_letters), block_size, join_gap, [good_server])
  })
}

test "a cache's damaged block is asked for afresh from a server that ends early" {
  server = DrawnServer { holds: :intact, cached: :damaged([0]), manner: :ends_early }
  with_tool(() => { expect check_update(".", "A", 1, 0, [server]) })
}

test "a short last block is reused just where it's looked for" {
  with_tool(() => {
    for old_text in ["", "e", "ef", "..ef", "....ef.", ".abcdef.", "abcd.ef.", "abcd.abcdef."] {
      expect check_update(old_text, "abcdef", 4, 0, [good_server])
    }
  })
}

test "an update from any servers matches the model" (
  changes: Changes,
  block_size: SmallBlockSize,
  join_gap: JoinGap,
  publisher: DrawnServer,
  mirrors: DrawnMirrors,
) {
  (old_bytes, new_bytes) = two_editions(changes)
  with_tool(() => {
    _ = check_update(old_bytes, new_bytes, block_size, join_gap, [publisher] + mirrors)
  })
}

test "an update from any busy servers matches the model, and never asks too soon" (
  changes: Changes,
  block_size: SmallBlockSize,
  publisher: DrawnServer,
  mirrors: DrawnMirrors,
  busy_turns: List<u16?>,
) {
  (old_bytes, new_bytes) = two_editions(changes)
  with_tool(() => {
    _ = check_update(old_bytes, new_bytes, block_size, 0, [publisher] + mirrors, busy_turns)
    visits = Peers.visits[1..]
    for turn, visit in visits {
      some(some(seconds)) = busy_turns.get(turn) else continue
      for later in visits[turn + 1..] {
        if later.name == visit.name { expect later.at - visit.at >= 1s * Int(seconds) }
      }
    }
  })
}

test "one good server is enough, wherever it is and whatever its cache holds" (
  changes: Changes,
  block_size: SmallBlockSize,
  join_gap: JoinGap,
  others: DrawnMirrors,
  position: u8,
  cached: Holding,
) {
  (old_bytes, new_bytes) = two_editions(changes)
  var servers: List<DrawnServer> = copy others
  servers.insert(Int(position) % (others.size + 1), DrawnServer { ..good_server, cached })

  // With nothing to download, a publisher's file of another length shows that the list is stale.
  is_stale = model.missing_ranges(old_bytes, [], new_bytes, block_size, join_gap).is_empty()
    and servers[0].holds.file(new_bytes) is some(file)
    and file.size != new_bytes.size
  with_tool(() => {
    expect check_update(old_bytes, new_bytes, block_size, join_gap, servers) != is_stale
  })
}

test "a server that never brings a block is tried at most once, if another always brings one" (
  changes: Changes,
  block_size: SmallBlockSize,
  others: DrawnMirrors,
  position: u8,
) {
  (old_bytes, new_bytes) = two_editions(changes)
  var servers: List<DrawnServer> = copy others
  servers.insert(Int(position) % (others.size + 1), DrawnServer {
    holds: :intact,
    manner: :ends_early,
  })

  with_tool(() => {
    _ = check_update(old_bytes, new_bytes, block_size, 0, servers)
    for at, server in servers {
      if server.manner is :no_content_range or server.holds is :gone and server.cached is :gone {
        name = if at == 0 { "publisher" } else { "mirror{at}" }
        expect Peers.requests.count(request => request.starts_with("{name} ")) <= 1
      }
    }
  })
}

test "servers that each lack some blocks make up for each other" (
  changes: Changes,
  block_size: SmallBlockSize,
  join_gap: JoinGap,
  holders: [u8; 40],
) {
  (old_bytes, new_bytes) = two_editions(changes)
  var servers = List<DrawnServer>()
  for server in 0..3 {
    var positions = List<u8>()
    for at in 0..new_bytes.size {
      if Int(holders[at / block_size]) % 3 != server { positions.push(u8(at)) }
    }

    servers.push(DrawnServer { holds: :damaged(positions), manner: :honest })
  }

  with_tool(() => {
    expect check_update(old_bytes, new_bytes, block_size, join_gap, servers)
  })
}

// ## One update after another

// One night's edition, of which the server's copy is damaged at these positions.
data Night {
  letters: List<Letter>,
  block_size: SmallBlockSize,
  join_gap: JoinGap,
  damage: List<u8>,
}

type Nights = List<Night> where it.size <= 5

test "updates night after night match the model, whatever was kept" (
  old_letters: List<Letter>,
  kept_letters: List<Letter>,
  nights: Nights,
) {
  with_tool(() => {
    write_file("file", spell(old_letters))
    write_file(kept_file, spell(kept_letters))
    for night in nights {
      old_bytes = read_file_bytes("file") else []
      server = DrawnServer { holds: :damaged(night.damage), manner: :honest }
      _ = check_update(old_bytes, spell(night.letters), night.block_size, night.join_gap, [server])
    }
  })
}

// An update of the same rows as every other night, less the first few. It gets `served` percent of
// the way.
data Attempt { skipped: SmallBlockSize, block_size: SmallBlockSize, served: Percent }
type Percent = Int where 0 <= it < 100
type Attempts = List<Attempt> where it.size <= 5

test "a retry matches the model, whichever blocks the failures got" (
  changes: Changes,
  attempts: Attempts,
  block_size: SmallBlockSize,
  join_gap: JoinGap,
) {
  (old_bytes, rows) = two_editions(changes)
  with_tool(() => {
    for attempt in attempts {
      file = rows[min(attempt.skipped, rows.size)..]
      server = DrawnServer {
        holds: :damaged([u8(file.size * attempt.served / 100)]),
        manner: :honest,
      }

      _ = check_update(old_bytes, file, attempt.block_size, join_gap, [server])
    }

    expect check_update(old_bytes, rows, block_size, join_gap, [good_server])
  })
}
