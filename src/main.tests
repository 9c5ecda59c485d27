// These tests run the real main on a simulated machine.
import server/scenarios { CommandResult, check_all_or_nothing, read_file, run_command, write_file }
import ./samples { SmallBlockSize, list_of }

with scenarios

fn with_tool(scene: fn()) { scenarios.run(main, autostart: false, scene) }

// ## index

test "index lists every block" (file: List<u8>, block_size: SmallBlockSize) {
  with_tool(() => {
    write_file("file", file)
    expect run_command("index file list --block-size {block_size}") == CommandResult {}
    expect read_file("list") == list_of(file, block_size).encode()
  })
}

test "index chooses a block size" {
  with_tool(() => {
    write_file("file", "x".repeat(5000))
    expect run_command("index file list") == CommandResult {}
    expect read_file("list") == list_of("x".repeat(5000), 4096).encode()
  })
}

test "index refuses what it can't do" {
  with_tool(() => {
    write_file("file", "x".repeat(block_list.max_blocks + 1))
    expect run_command("index file ./file")
      == CommandResult { exit_code: 2, stderr: "blockfetch: the list would overwrite the file\n" }
    expect run_command("index file list --block-size 1") == CommandResult {
      exit_code: 2,
      stderr: "blockfetch: too many blocks, so choose a larger --block-size\n",
    }

    expect run_command("index file list --block-size 0").exit_code == 2
    expect run_command("index gone list")
      == CommandResult { exit_code: 3, stderr: "blockfetch: \"gone\": no such file or folder\n" }
    expect read_file("list") is none
  })
}

test "whatever fails, the list is the old one or the new one" {
  with_tool(() => {
    write_file("file", "abcde")
    write_file("list", list_of("old", 2).encode())
    check_all_or_nothing("index file list --block-size 2")
  })
}
