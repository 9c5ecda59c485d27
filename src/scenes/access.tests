// An update respects the file's permissions, group and owner, even if they change while it runs.
import file_details
import server/scenarios { CommandResult, Peers, read_file, run_command, write_file }
import ../main { with_tool }
import ./helpers/disk { all_files, details_of, on_disk }
import ./helpers/disturbances { run_with_change, start_held_update }
import ./helpers/fake_servers { Servers }
import ./helpers/office {
  kept_file, kept_line, publish, report, today, update_command, update_with, with_office, yesterday,
}

with scenarios
with Peers = Servers {}

test "a file that's made private during a download stays private" {
  with_office(() => {
    process = start_held_update("file", waits_for_list: false)
    on_disk(() => {
      file_details.chmod("file", 0o600)
      file_details.chown("file", none, 50)
    })

    exit_code = process.wait_for_exit(1m)
    expect details_of("file") is some(file) and file.mode == 0o600 and file.group == 50
    expect exit_code == 3 and read_file("file") == yesterday
    expect process.stderr()
      == "blockfetch: the file's permissions, group or owner changed during the update\n"
        + kept_line(24)
    expect update_with("") == CommandResult { stdout: report(30, 0, kept: 12) }
    expect details_of("file") is some(updated) and updated.mode == 0o600 and updated.group == 50
  })
}

// The simulated disk has no access lists, so test/access.py tries those.
type Restriction = mode | group | owner

fn Restriction.make(self, path: Path) {
  on_disk(() => match self {
    :mode => file_details.chmod(path, 0o600)
    :group => file_details.chown(path, none, 50)
    :owner => file_details.chown(path, 1000, none)
  })
}

fn access_to(path: Path) -> (Int, Int, Int)? {
  details_of(path).map(details => (details.mode, details.user, details.group))
}

test "an update never gives back access, whenever and however it was taken away" {
  set_time_limit(120s)
  restriction = each(Restriction.all)
  with_tool(() => {
    for name in ["file", "example"] { write_file(name, "AAAA") }
    restriction.make("example")
    publish("AAAABBBB")
    run = run_with_change(update_command(), 120, () => restriction.make("file")) else return

    if run.outcome.exit_code != 0 {
      expect run.outcome.exit_code == 3 and run.outcome.stderr.contains("permissions")
      expect read_file("file") == "AAAA" and access_to("file") == access_to("example")
    } else if not run.had_written("AAAABBBB") {
      expect read_file("file") == "AAAABBBB" and access_to("file") == access_to("example")
    }
  })
}

test "a file that's made private can't be read in its unfinished copy" {
  with_office(() => {
    _ = start_held_update("file", waits_for_list: false)
    Restriction.mode.make("file")
    copies = all_files().filter_map((name, found) => if name.starts_with(".") {
      found.cut(' ').0.to_int()
    } else {
      none
    })

    expect copies == [0o600]
  })
}

test "a file that may not be written isn't replaced, but its folder needn't be readable" {
  with_tool(() => {
    write_file("drop/file", yesterday)
    publish(today)
    on_disk(() => file_details.chmod("drop/file", 0o444))
    expect run_command(update_command(file: "drop/file"))
      == CommandResult { exit_code: 3, stderr: "blockfetch: \"drop/file\": access is denied\n" }

    on_disk(() => {
      file_details.chmod("drop/file", 0o644)
      file_details.chmod("drop", 0o300)
    })

    expect run_command(update_command(file: "drop/file")) == CommandResult { stdout: report(6, 24) }
    expect read_file("drop/file") == today and read_file("drop/{kept_file}") is none
  })
}
