// The command line, and the message and exit code for each way that a run can fail.
import cli
import client
import io
import settings
import sockets
import system { unquoted_line }
import tasks
import web { Http }
import ./addresses
import ./block_list { BlockSize }
import ./download
import ./draft
import ./index
import ./lock
import ./new_file
import ./own_files
import ./update

claim never uses files except [files.read, run_update, run_index]

// Updates a large file by downloading only the blocks that changed.
data Options { command: Command }

type Command =
  | update(url: cli.Setting, file: cli.File, UpdateOptions)  // bring FILE up to date with URL
  | index(file: cli.File, list: cli.File, IndexOptions)      // write FILE's block checksums to LIST

data UpdateOptions {
  mirrors: List<cli.Setting>,  // another address of the file, to try when a piece is bad
  list: cli.Setting?,          // where the block list is (default: URL with .blocks added)
  join_gap: Size = 65_536,     // join missing ranges that are at most this far apart
  no_resume: Bool,             // discard what earlier updates kept, and keep nothing
  wait_if_busy: Bool,          // wait when a busy server says when to come back, for up to 6 hours
}

data IndexOptions {
  block_size: BlockSize?,  // bytes in a block (default: about the square root of FILE's length)
}

Options is cli.Cli { command as "COMMAND" }

UpdateOptions is cli.Cli {
  mirrors as "--mirror URL", list as "--list URL", join_gap as "--join-gap BYTES"
}

IndexOptions is cli.Cli { block_size as "--block-size BYTES" }

const not_available: u8 = 1
const wrong_usage: u8 = 2
const file_failed: u8 = 3

fn parse_url(setting: cli.Setting, name: Literal) -> Url fails cli.Error {
  settings.parse_url(setting.setting())
    else fail cli.invalid("blockfetch", "{name} has to be an http or https address")
}

fn default_list_url(server: Url) -> Url fails cli.Error {
  needs_list = cli.invalid("blockfetch", "this URL can't have .blocks added, so it needs --list")
  parts = Url.raw_parts(server) else fail needs_list
  if parts.path.is_empty() or parts.query is not none { fail needs_list }

  Url.inside("{server.origin()}/", addresses.list_beside(server)) else fail needs_list
}

fn make_job(url: cli.Setting, file: Path, options: UpdateOptions) -> update.Job fails cli.Error {
  claim if succeeds {
    result.file == file
      and result.join_gap == options.join_gap
      and result.resumes == not options.no_resume
      and result.waits_if_busy == options.wait_if_busy
      and result.mirrors.size == options.mirrors.size
  }

  publisher = parse_url(url, "URL")
  list = if options.list is some(given) {
    parse_url(given, "--list")
  } else {
    default_list_url(publisher)
  }

  var mirrors = List<Url>()
  for mirror in options.mirrors { mirrors.push(parse_url(mirror, "--mirror")) }
  update.Job {
    file,
    list,
    publisher,
    mirrors,
    join_gap: options.join_gap,
    resumes: not options.no_resume,
    waits_if_busy: options.wait_if_busy,
  }
}

fn run_update(job: update.Job) -> u8 {
  claim never uses files except [update.run]
  claim update.run.calls.size <= 1
  claim before update.run(given, _) { given == job }

  // Success is reported just when the update succeeded, and with its own counts.
  claim (result == 0) == (update.run returned _)
  claim if result == 0 {
    any update.run returned totals {
      Console.print.calls.size == if totals.reused_from_kept > 0 { 2 } else { 1 }
    }
  }

  claim before Console.print(line) {
    any update.run returned totals {
      if Console.print.calls.size == 0 {
        line == "reused {totals.reused} bytes, downloaded {totals.downloaded} bytes"
      } else {
        line == "{totals.reused_from_kept} of the reused bytes were kept from an earlier update"
      }
    }
  }

  // The pool is quiet because each failed request is reported in this program's own words.
  with Http = client.new_pool(quiet: true) {
    var newly_kept: Size = 0
    totals = update.run(job, edit newly_kept) catch e {
      exit_code = match e {
        _ if tasks.is_canceled() => io.report(not_available, "blockfetch: interrupted")
        lock.AlreadyHeld(_) =>
          io.report(file_failed, "blockfetch: the file is already being updated")
        lock.NotCreated(refused) =>
          io.report(file_failed, "blockfetch: {io.error(job.file, refused.reason)}")
        update.NoList(no_list) => io.report(
          not_available,
          "blockfetch: can't get the block list from {job.list}: {unquoted_line(no_list.fault.reason)}",
        )
        update.StaleList(stale) => io.report(
          not_available,
          "blockfetch: the list is out of date: it's for a file of {stale.listed} bytes, and the publisher's has {stale.stated}",
        )
        download.Unavailable(block) =>
          io.report(not_available, "blockfetch: no server has a good block at byte {block.offset}")
        new_file.Mismatch(:wrong_file) =>
          io.report(not_available, "blockfetch: the list's blocks don't match its own checksum")
        // A downloaded block has been checked already, so this one was reused.
        new_file.Mismatch(:wrong_block(_)) =>
          io.report(file_failed, "blockfetch: the old file changed during the update")
        draft.AccessChanged(_) => io.report(
          file_failed,
          "blockfetch: the file's permissions, group or owner changed during the update",
        )
        own_files.Replaced(_) =>
          io.report(file_failed, "blockfetch: the file was moved or replaced during the update")
        io.Error(reason) => io.report(file_failed, "blockfetch: {reason}")
      }

      if newly_kept > 0 {
        Log.line("blockfetch: kept {newly_kept} downloaded bytes for the next update")
      }

      return exit_code
    }

    Console.print("reused {totals.reused} bytes, downloaded {totals.downloaded} bytes")
    if totals.reused_from_kept > 0 {
      Console.print(
        "{totals.reused_from_kept} of the reused bytes were kept from an earlier update"
      )
    }

    0
  }
}

fn run_index(file: Path, list: Path, options: IndexOptions) -> u8 {
  claim never uses files except [files.read, index.write_list]
  claim before index.write_list(_, target, _) { target == list }

  {
    if io.is_same_file(file, list) {
      return io.report(wrong_usage, "blockfetch: the list would overwrite the file")
    }

    index.write_list(file, list, options.block_size)
  } catch e {
    return match e {
      index.NotAList(_) =>
        io.report(wrong_usage, "blockfetch: won't overwrite a file that isn't a block list")
      index.TooManyBlocks(_) =>
        io.report(wrong_usage, "blockfetch: too many blocks, so choose a larger --block-size")
      io.Error(reason) => io.report(file_failed, "blockfetch: {reason}")
    }
  }

  0
}

fn run() -> u8 {
  options = cli.read<Options>("blockfetch") catch e { return cli.report(e) }
  match options.command {
    :update(url, file, chosen) =>
      run_update(make_job(url, file.path(), chosen) catch e { return cli.report(e) })
    :index(file, list, chosen) => run_index(file.path(), list.path(), chosen)
  }
}

// A signal cancels the work, so that a half-written copy of a huge file isn't left on the disk.
fn main() -> u8 {
  (exit_code, received) = sockets.until_signal([:int, :term, :hup], 5s, run)
  if received is some(signal) { Signals.exit_with_signal(signal) }
  exit_code
}
