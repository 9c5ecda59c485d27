// The index command: the list that it makes, and the files that it may replace.
import io
import sim
import server/scenarios {
  CommandResult, Peers, check_all_or_nothing, read_file, read_file_bytes, run_command, write_file,
}
import ../block_list
import ../main { with_tool }
import ../samples { SmallBlockSize, list_of }
import ./helpers/disk { on_disk }
import ./helpers/disturbances { Move, prepare_moves, run_with_change }
import ./helpers/fake_servers { Servers }
import ./helpers/office { yesterday }

with scenarios
with Peers = Servers {}

test "index lists every block" (file: List<u8>, block_size: SmallBlockSize) {
  with_tool(() => {
    write_file("file", file)
    expect run_command("index file list --block-size {block_size}") == CommandResult {}
    expect read_file("list") == list_of(file, block_size).encode()
  })
}

test "index chooses a block size" {
  with_tool(() => {
    write_file("file", "x".repeat(5000))
    expect run_command("index file list") == CommandResult {}
    expect read_file("list") == list_of("x".repeat(5000), 4096).encode()
  })
}

test "index refuses what it can't do" {
  with_tool(() => {
    write_file("file", "x".repeat(block_list.max_blocks + 1))
    expect run_command("index file ./file")
      == CommandResult { exit_code: 2, stderr: "blockfetch: the list would overwrite the file\n" }
    expect run_command("index file list --block-size 1") == CommandResult {
      exit_code: 2,
      stderr: "blockfetch: too many blocks, so choose a larger --block-size\n",
    }

    expect run_command("index file list --block-size 0").exit_code == 2
    expect run_command("index gone list")
      == CommandResult { exit_code: 3, stderr: "blockfetch: \"gone\": no such file or folder\n" }
    expect read_file("list") is none
  })
}

const prices = "id,price\n1,10\n2,25\n"
const not_overwritten = "blockfetch: won't overwrite a file that isn't a block list\n"

test "index with its operands swapped leaves the data file" {
  with_tool(() => {
    write_file("prices.csv", prices)
    write_file("prices.blocks", list_of(prices, 4096).encode())
    expect run_command("index prices.blocks prices.csv")
      == CommandResult { exit_code: 2, stderr: not_overwritten }
    expect read_file("prices.csv") == prices

    expect run_command("index prices.csv prices.blocks --block-size 8") == CommandResult {}
    expect read_file("prices.blocks") == list_of(prices, 8).encode()
  })
}

test "index doesn't overwrite a list with that list's own" {
  with_tool(() => {
    list = list_of(prices, 4096).encode()
    write_file("prices.blocks", list)
    expect run_command("index prices.blocks ./prices.blocks")
      == CommandResult { exit_code: 2, stderr: "blockfetch: the list would overwrite the file\n" }
    expect read_file("prices.blocks") == list
  })
}

// Indexes a file to a place that holds these bytes. Returns whether they were replaced.
fn index_over(contents: [u8]) -> Bool {
  write_file("prices.csv", prices)
  write_file("list", contents)
  outcome = run_command("index prices.csv list")
  if outcome == CommandResult {} {
    expect read_file("list") == list_of(prices, 4096).encode()
    return true
  }

  expect outcome == CommandResult { exit_code: 2, stderr: not_overwritten }
  expect read_file_bytes("list") == contents
  false
}

test "an empty file or a damaged list is replaced, and a near miss isn't" {
  with_tool(() => {
    for contents in ["", "blockfetch 1", "blockfetch 1\nleng", "blockfetch 1\r\nlength 19\r\n"] {
      expect index_over(contents)
    }

    for contents in ["blockfetch 10 is the name of this shelf\n", "\nblockfetch 1\n", "block"] {
      expect not index_over(contents)
    }
  })
}

type Fragment = heading | cut_heading(size: u8) | lf | cr | other(bytes: List<u8>)

test "index replaces a file just if it's empty or its first line is a list's" (
  fragments: List<Fragment>,
) {
  var contents = List<u8>()
  for fragment in fragments {
    match fragment {
      :heading => contents.extend("blockfetch 1")
      :cut_heading(size) => contents.extend("blockfetch 1".first_bytes(Int(size) % 12))
      :lf => contents.push('\n')
      :cr => contents.push('\r')
      :other(bytes) => contents.extend(bytes)
    }
  }

  is_list = contents.utf8_lossy().lines().first() == "blockfetch 1"
  with_tool(() => {
    expect index_over(contents) == (contents.is_empty() or is_list)
  })
}

test "whatever fails, the list is the old one or the new one" {
  with_tool(() => {
    write_file("file", "abcde")
    write_file("list", list_of("old", 2).encode())
    check_all_or_nothing("index file list --block-size 2")
  })
}

test "index doesn't write yesterday's list over today's" {
  with_tool(() => {
    write_file("file", yesterday)
    write_file("next", yesterday.replace("a", "z"))
    todays_list = list_of(yesterday.replace("a", "z"), 1).encode()

    // It reads a block at a time, so it's then halfway through the file.
    (outcome, _) = sim.pause_at_file_operation(
      15,
      1m,
      () => run_command("index file list --block-size 1"),
      _ => {
        on_disk(() => io.rename("next", "file"))
        write_file("list", todays_list)
      },
    )

    expect outcome.exit_code == 3 and read_file("list") == todays_list
  })
}

test "index succeeds only with the list of what FILE leads to, whenever and however that changes" {
  move = each(Move.all.map(way => some(way)) + [none])
  file: Path = "{move?.file else "cur/f"}"
  with_tool(() => {
    prepare_moves()
    write_file("cur/f", "abcde")
    write_file("next/f", "abXde")
    write_file("list", list_of("old", 2).encode())
    run = run_with_change("index {file} list --block-size 2", 50, () => {
      if move is some(way) { way.make() } else { write_file("cur/f", "changed in place") }
    }) else return

    if run.outcome.exit_code != 0 {
      expect run.outcome.exit_code == 3 and read_file("list") == list_of("old", 2).encode()
    } else if not run.had_written(list_of("abcde", 2).encode()) {
      expect read_file("list") == list_of(on_disk(() => io.read(file)), 2).encode()
    }
  })
}
