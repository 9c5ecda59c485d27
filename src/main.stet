// The command line, and the message and exit code for each way that a run can fail.
import cli
import io
import ./block_list { BlockSize }
import ./index

// Updates a large file by downloading only the blocks that changed.
data Options { command: Command }

type Command =
  | index(file: cli.File, list: cli.File, IndexOptions)  // write FILE's block checksums to LIST

data IndexOptions {
  block_size: BlockSize?,  // bytes in a block (default: about the square root of FILE's length)
}

Options is cli.Cli { command as "COMMAND" }
IndexOptions is cli.Cli { block_size as "--block-size BYTES" }

const wrong_usage: u8 = 2
const file_failed: u8 = 3

fn run_index(file: Path, list: Path, options: IndexOptions) -> u8 {
  {
    if io.is_same_file(file, list) {
      return io.report(wrong_usage, "blockfetch: the list would overwrite the file")
    }

    io.save(list, index.make_list(file, options.block_size).encode())
  } catch e {
    return match e {
      index.TooManyBlocks(_) =>
        io.report(wrong_usage, "blockfetch: too many blocks, so choose a larger --block-size")
      io.Error(reason) => io.report(file_failed, "blockfetch: {reason}")
    }
  }

  0
}

fn main() -> u8 {
  options = cli.read<Options>("blockfetch") catch e { return cli.report(e) }
  match options.command {
    :index(file, list, chosen) => run_index(file.path(), list.path(), chosen)
  }
}
