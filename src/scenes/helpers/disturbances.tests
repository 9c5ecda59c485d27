// Changes the disk under a running command, and records what the command does about it.
import file_details
import io
import sim
import server/scenarios {
  CommandResult, FakeResponse, HostProcess, Peers, peer_address, run_command, start_command, wait,
}
import ../../samples { list_of }
import ./disk { all_files, on_disk }
import ./fake_servers { Servers }
import ./office { publish, today, update_command_from }

with Peers = Servers {}

// A way for the path `file` to stop leading to cur/f. It then leads to `leads_to`, which is mostly
// what was next/f, and the place that cur/f had is called `first_place`.
pub table Move      | file: Literal   | leads_to: Str | first_place: Str {
  renamed_over      | "cur/f"         | "cur/f"       | "cur/f"
  renamed_away      | "cur/f"         | "cur/f"       | "cur/f"
  made_a_link       | "cur/f"         | "next/f"      | "cur/f"
  folder_rotated    | "cur/f"         | "cur/f"       | "prev/f"
  links_rotated     | "cur/alias"     | "cur/alias"   | "prev/f"
  link_moved        | "link"          | "next/f"      | "cur/f"
  folder_link_moved | "folder_link/f" | "next/f"      | "cur/f"
}

pub fn prepare_moves() {
  on_disk(() => {
    for folder in ["cur", "next"] { io.make_folders("./{folder}") }
    file_details.make_symlink("f", "cur/alias")
    file_details.make_symlink("cur/f", "link")
    file_details.make_symlink("cur", "folder_link")
  })
}

pub fn Move.make(self) {
  on_disk(() => match self {
    :renamed_over => io.rename("next/f", "cur/f")
    :renamed_away => io.rename("cur/f", "cur/g")
    :made_a_link => {
      io.rename("cur/f", "cur/g")
      file_details.make_symlink("../next/f", "cur/f")
    }
    :folder_rotated | :links_rotated => {
      io.rename("cur", "prev")
      io.rename("next", "cur")
    }
    :link_moved => {
      io.remove("link")
      file_details.make_symlink("next/f", "link")
    }
    :folder_link_moved => {
      io.remove("folder_link")
      file_details.make_symlink("next", "folder_link")
    }
  })
}

// Starts an update to today's file, whose list or first range comes after 20 seconds.
pub fn start_held_update(path: Str, waits_for_list: Bool) -> HostProcess {
  Peers.files["held"] = copy today.bytes
  if waits_for_list {
    list_answer = FakeResponse { body: list_of(today, 4).encode(), delay_ms: 20_000 }
    Peers.scripted["publisher list"] = [list_answer]
  } else {
    for span in ["0-23", "0-29"] {
      Peers.scripted["held {span}"] = [FakeResponse { body: today, delay_ms: 20_000 }]
    }
  }

  publish(today)
  process = start_command(update_command_from(peer_address("held"), path))
  wait(5s)
  process
}

// `earlier` and `files` are everything on the disk just before and after the change, and
// `had_asked` is whether the list had been asked for by then.
pub data Disturbed {
  outcome: CommandResult,
  earlier: Map<Text, Text>,
  files: Map<Text, Text>,
  had_asked: Bool,
}

// Runs a command, and makes a change just before one of its file operations. The test is run for
// each of them. Returns none if the command ended first.
pub fn run_with_change(command: Str, most_operations: Int, change: concurrent fn()) -> Disturbed? {
  operation = each(1..=most_operations)
  (outcome, seen) = sim.pause_at_file_operation(
    operation,
    1m,
    () => run_command(command),
    _ => {
      earlier = all_files()
      change()
      (earlier, all_files(), not Peers.visits.is_empty())
    },
  )

  if operation == most_operations { expect seen is none }  // So no operation is left out.
  (earlier, files, had_asked) = try seen
  Disturbed { outcome, earlier, files, had_asked }
}

// Whether some file, such as an unfinished copy, already had all of these contents.
pub fn Disturbed.had_written(self, contents: Str) -> Bool {
  @earlier.any((_, found) => found.ends_with(contents))
}

// The names that were made, changed or removed after the change, but for a removed unfinished copy.
pub fn Disturbed.changed_since(self) -> List<Text> {
  now = all_files()
  (now.keys() + @files.keys().filter(name => not name.contains("/."))).filter(
    name => now.get(name) != @files.get(name)
  )
}
