// An update changes only its own files, even if they're moved while it runs.
import io
import server/scenarios { Peers, read_file, run_command, write_file }
import ../main { with_tool }
import ./helpers/disk { Spelling, all_files, make_links, on_disk }
import ./helpers/disturbances { Move, prepare_moves, run_with_change, start_held_update }
import ./helpers/fake_servers { Servers }
import ./helpers/office { kept_file, publish, today, update_command, with_office, yesterday }

with scenarios
with Peers = Servers {}

test "an update changes only the file and its own files, however it's named" {
  with_office(() => {
    make_links()
    for name in [
      "file.bak", "file.lock", "folder/file", "link.blockfetch-lock", "link.blockfetch-kept",
    ] {
      write_file(name, "unrelated")
    }

    Peers.files["publisher"] = concat([each(today, today.replace("3333", "????"))])
    before = all_files()
    _ = run_command(update_command(each("", "--no-resume"), each(Spelling.all).path))
    var after = all_files()
    after["file"] = before["file"]
    expect after.swap_remove("file.blockfetch-lock") is not none
    _ = after.swap_remove("file.blockfetch-kept")
    expect after == before
  })
}

test "moving a folder or a link doesn't take a file back an edition" {
  move = each(Move.folder_rotated, :link_moved)
  tomorrow = today.replace("1111", "5555")
  with_tool(() => {
    prepare_moves()
    for path in ["cur/f", "next/f"] { write_file(path, yesterday) }
    first = start_held_update(move.file, waits_for_list: true)
    move.make()
    publish(tomorrow)
    expect run_command(update_command(file: move.file)).exit_code == 0
    expect first.wait_for_exit(1m) == 0
    expect on_disk(() => io.read_text("{move.file}")) == tomorrow
    expect read_file(if move is :folder_rotated { "prev/f" } else { "cur/f" }) == today
  })
}

test "moving a folder or a link to it doesn't remove what's kept for another file" {
  move = each(Move.folder_rotated, :folder_link_moved)
  with_tool(() => {
    prepare_moves()
    for path in ["cur/f", "next/f", "next/f.blockfetch-kept"] { write_file(path, yesterday) }
    process = start_held_update(move.file, waits_for_list: false)
    move.make()
    expect process.wait_for_exit(1m) == 0
    expect on_disk(() => io.read_text("{move.file}.blockfetch-kept")) == yesterday
  })
}

test "a file that takes FILE's name is left alone, and so is what's kept for it" {
  (waits_for_list, had_file) = (each(true, false), each(true, false))
  with_tool(() => {
    if had_file { write_file("file", yesterday) }
    process = start_held_update("file", waits_for_list)
    write_file(kept_file, "the other file's".repeat(10))
    on_disk(() => io.save("file", "another file"))
    var before = all_files()
    before.retain((name, _) => not name.starts_with("."))  // The unfinished copy will be removed.
    expect process.wait_for_exit(1m) == 3
    expect process.stderr() == "blockfetch: the file was moved or replaced during the update\n"
    expect all_files() == before
  })
}

fn belongs_to(name: Str, file: Str) -> Bool {
  name.strip_prefix(file) is some("" | ".blockfetch-lock" | ".blockfetch-kept")
}

test "an update stays with the file that it started on, whenever and however that's moved" {
  set_time_limit(120s)
  (move, options) = (each(Move.all), each("", "--no-resume"))
  with_tool(() => {
    prepare_moves()
    write_file("cur/f", "AAAA")
    write_file("next/f", "AAAAZZZZ")
    write_file("next/f.blockfetch-kept", "YYYY")
    publish("AAAABBBB")
    run = run_with_change(update_command(options, move.file), 120, () => move.make()) else return

    changed = run.changed_since()
    stayed = changed.all(name => belongs_to(name, move.first_place))
    if not run.had_asked {
      // It may not have started on a file yet, but it mustn't take a part of each.
      expect stayed or changed.all(name => belongs_to(name, move.leads_to))
      expect run.outcome.exit_code is 0 | 3
    } else if move is :renamed_over | :renamed_away | :made_a_link {
      expect stayed
      if not run.had_written("AAAABBBB") {
        expect run.outcome.exit_code == 3 and not changed.has("cur/f")
      }
    } else {
      expect stayed and run.outcome.exit_code == 0 and read_file(move.first_place) == "AAAABBBB"
    }
  })
}
