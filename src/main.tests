// These tests run the real main on a simulated machine.
import file_details
import io
import server/scenarios {
  CommandResult, Peers, check_all_or_nothing, main_host, read_file, run_command, set_disk_fault,
  set_peer, start_command, wait, write_file,
}
import ./scenes/helpers/disk { Spelling, all_files, details_of, make_links, on_disk }
import ./scenes/helpers/disturbances { Move, prepare_moves, run_with_change, start_held_update }
import ./scenes/helpers/fake_servers { Servers }
import ./scenes/helpers/office {
  after_outage, edition, expect_refusal, kept_file, kept_line, mirror, publish, report, today,
  update_command, update_with, with_office, yesterday,
}

with scenarios
with Peers = Servers {}

// `beside` is a server for the responses that a fake peer can't give.
pub fn with_tool(beside: concurrent fn() = no_server, scene: fn()) {
  scenarios.run(main, autostart: false, beside: beside, scene)
}

pub fn no_server() {}

// ## The command line

test "update refuses a wrong command line" {
  with_office(() => {
    expect_refusal(run_command("update ftp://host/file file"), 2, "URL has to be an http")
    expect_refusal(run_command("update http://host/file?a=b file"), 2, "needs --list")
    expect_refusal(update_with("--list nowhere"), 2, "--list has to be an http")
    expect_refusal(update_with("--mirror nowhere"), 2, "--mirror has to be an http")
    expect_refusal(update_with("--join-gap -1"), 2, "--join-gap")
    expect_refusal(run_command(update_command(file: ".")), 3, "folder")
  })
}

test "update refuses a mirror with no scheme, a slash after FILE, and a folder in the lock's place" {
  (operands, exit_code, reason) = each(
    ("prices.csv --mirror mirror.example.com/prices.csv", 2, "--mirror"),
    ("prices.csv/", 3, "folder"),
    ("prices.csv", 3, "prices.csv.blockfetch-lock"),
  )
  with_tool(() => {
    write_file("prices.csv", "id,price\n1,10\n2,25\n")
    write_file("prices.csv.blockfetch-lock/note", "x")
    before = all_files()
    outcome = run_command("update https://example.com/prices.csv {operands}")
    expect outcome.exit_code == exit_code and outcome.stdout == ""
    expect outcome.stderr.contains(reason) and all_files() == before
  })
}

test "--wait-if-busy is only for update, and a wrong command is still refused" {
  with_tool(() => {
    write_file("prices.csv", "AAAABBBBCC")
    write_file("data/prices.csv", "AAAABBBB")
    url = "https://example.com/prices.csv"
    more = "--mirror https://mirror.example.com/prices.csv --join-gap 0"
    (command, exit_code, reason) = each(
      (Text("update ftp://example.com/prices.csv prices.csv --wait-if-busy"), 2, "address"),
      ("update --wait-if-busy {url}?day=6 prices.csv", 2, "--list"),
      ("index prices.csv prices.blocks --wait-if-busy", 2, "wait-if-busy"),
      ("update {url} data --wait-if-busy --no-resume", 3, "folder"),
      ("update {url} missing/prices.csv --wait-if-busy {more}", 3, "missing"),
    )
    before = all_files()
    outcome = run_command(command)
    expect outcome.exit_code == exit_code and outcome.stdout == ""
    expect outcome.stderr.contains(reason) and all_files() == before
  })
}

test "--no-resume discards nothing if the command is refused" {
  with_tool(() => {
    write_file("prices.csv", "AAAABBBB")
    write_file("data/prices.csv", "AAAABBBB")
    for name in ["prices.csv", "data"] { write_file("{name}.blockfetch-kept", "CCCCDDDD") }

    before = all_files()
    for (command, exit_code, reason) in [
      ("update ftp://example.com/prices.csv prices.csv --no-resume", 2, "address"),
      ("index prices.csv prices.blocks --no-resume", 2, "no-resume"),
      ("update https://example.com/prices.csv data --no-resume", 3, "folder"),
      (
        "update https://example.com/prices.csv missing/prices.csv --no-resume --join-gap 0",
        3,
        "missing",
      ),
    ] {
      outcome = run_command(command)
      expect outcome.exit_code == exit_code and outcome.stdout == ""
      expect outcome.stderr.contains(reason) and all_files() == before
    }
  })
}

test "a path that can't lead to a file is refused, and nothing is made" {
  with_office(() => {
    path = each("file/", "file/.", "file/file", "gone/", "gone/.", "gone/..")
    before = all_files()
    reason = if path.starts_with("file") { "it isn't a folder" } else { "no such file or folder" }
    expect_refusal(run_command(update_command(mirror("mirror", today), path)), 3, reason)
    expect all_files() == before
  })
}

// ## Other files

test "an update changes only the file and its own files, however it's named" {
  with_office(() => {
    make_links()
    for name in [
      "file.bak", "file.lock", "folder/file", "link.blockfetch-lock", "link.blockfetch-kept",
    ] {
      write_file(name, "unrelated")
    }

    Peers.files["publisher"] = concat([each(today, today.replace("3333", "????"))])
    before = all_files()
    _ = run_command(update_command(each("", "--no-resume"), each(Spelling.all).path))
    var after = all_files()
    after["file"] = before["file"]
    expect after.swap_remove("file.blockfetch-lock") is not none
    _ = after.swap_remove("file.blockfetch-kept")
    expect after == before
  })
}

// ## Moves

test "moving a folder or a link doesn't take a file back an edition" {
  move = each(Move.folder_rotated, :link_moved)
  tomorrow = today.replace("1111", "5555")
  with_tool(() => {
    prepare_moves()
    for path in ["cur/f", "next/f"] { write_file(path, yesterday) }
    first = start_held_update(move.file, waits_for_list: true)
    move.make()
    publish(tomorrow)
    expect run_command(update_command(file: move.file)).exit_code == 0
    expect first.wait_for_exit(1m) == 0
    expect on_disk(() => io.read_text("{move.file}")) == tomorrow
    expect read_file(if move is :folder_rotated { "prev/f" } else { "cur/f" }) == today
  })
}

test "moving a folder or a link to it doesn't remove what's kept for another file" {
  move = each(Move.folder_rotated, :folder_link_moved)
  with_tool(() => {
    prepare_moves()
    for path in ["cur/f", "next/f", "next/f.blockfetch-kept"] { write_file(path, yesterday) }
    process = start_held_update(move.file, waits_for_list: false)
    move.make()
    expect process.wait_for_exit(1m) == 0
    expect on_disk(() => io.read_text("{move.file}.blockfetch-kept")) == yesterday
  })
}

test "a file that takes FILE's name is left alone, and so is what's kept for it" {
  (waits_for_list, had_file) = (each(true, false), each(true, false))
  with_tool(() => {
    if had_file { write_file("file", yesterday) }
    process = start_held_update("file", waits_for_list)
    write_file(kept_file, "the other file's".repeat(10))
    on_disk(() => io.save("file", "another file"))
    var before = all_files()
    before.retain((name, _) => not name.starts_with("."))  // The unfinished copy will be removed.
    expect process.wait_for_exit(1m) == 3
    expect process.stderr() == "blockfetch: the file was moved or replaced during the update\n"
    expect all_files() == before
  })
}

fn belongs_to(name: Str, file: Str) -> Bool {
  name.strip_prefix(file) is some("" | ".blockfetch-lock" | ".blockfetch-kept")
}

test "an update stays with the file that it started on, whenever and however that's moved" {
  set_time_limit(120s)
  (move, options) = (each(Move.all), each("", "--no-resume"))
  with_tool(() => {
    prepare_moves()
    write_file("cur/f", "AAAA")
    write_file("next/f", "AAAAZZZZ")
    write_file("next/f.blockfetch-kept", "YYYY")
    publish("AAAABBBB")
    run = run_with_change(update_command(options, move.file), 120, () => move.make()) else return

    changed = run.changed_since()
    stayed = changed.all(name => belongs_to(name, move.first_place))
    if not run.had_asked {
      // It may not have started on a file yet, but it mustn't take a part of each.
      expect stayed or changed.all(name => belongs_to(name, move.leads_to))
      expect run.outcome.exit_code is 0 | 3
    } else if move is :renamed_over | :renamed_away | :made_a_link {
      expect stayed
      if not run.had_written("AAAABBBB") {
        expect run.outcome.exit_code == 3 and not changed.has("cur/f")
      }
    } else {
      expect stayed and run.outcome.exit_code == 0 and read_file(move.first_place) == "AAAABBBB"
    }
  })
}

// ## Access

test "a file that's made private during a download stays private" {
  with_office(() => {
    process = start_held_update("file", waits_for_list: false)
    on_disk(() => {
      file_details.chmod("file", 0o600)
      file_details.chown("file", none, 50)
    })

    exit_code = process.wait_for_exit(1m)
    expect details_of("file") is some(file) and file.mode == 0o600 and file.group == 50
    expect exit_code == 3 and read_file("file") == yesterday
    expect process.stderr()
      == "blockfetch: the file's permissions, group or owner changed during the update\n"
        + kept_line(24)
    expect update_with("") == CommandResult { stdout: report(30, 0, kept: 12) }
    expect details_of("file") is some(updated) and updated.mode == 0o600 and updated.group == 50
  })
}

// The simulated disk has no access lists, so test/access.py tries those.
type Restriction = mode | group | owner

fn Restriction.make(self, path: Path) {
  on_disk(() => match self {
    :mode => file_details.chmod(path, 0o600)
    :group => file_details.chown(path, none, 50)
    :owner => file_details.chown(path, 1000, none)
  })
}

fn access_to(path: Path) -> (Int, Int, Int)? {
  details_of(path).map(details => (details.mode, details.user, details.group))
}

test "an update never gives back access, whenever and however it was taken away" {
  set_time_limit(120s)
  restriction = each(Restriction.all)
  with_tool(() => {
    for name in ["file", "example"] { write_file(name, "AAAA") }
    restriction.make("example")
    publish("AAAABBBB")
    run = run_with_change(update_command(), 120, () => restriction.make("file")) else return

    if run.outcome.exit_code != 0 {
      expect run.outcome.exit_code == 3 and run.outcome.stderr.contains("permissions")
      expect read_file("file") == "AAAA" and access_to("file") == access_to("example")
    } else if not run.had_written("AAAABBBB") {
      expect read_file("file") == "AAAABBBB" and access_to("file") == access_to("example")
    }
  })
}

test "a file that's made private can't be read in its unfinished copy" {
  with_office(() => {
    _ = start_held_update("file", waits_for_list: false)
    Restriction.mode.make("file")
    copies = all_files().filter_map((name, found) => if name.starts_with(".") {
      found.cut(' ').0.to_int()
    } else {
      none
    })

    expect copies == [0o600]
  })
}

// ## Failures

test "whatever fails, the file is yesterday's or today's" {
  with_office(() => check_all_or_nothing(update_command("--join-gap 0 {mirror("mirror", today)}")))
}

test "whatever fails, kept bytes never give a wrong file" {
  after_outage(() => {
    publish(edition)

    // If the disk fails as the kept file is removed, that's only a warning.
    check_all_or_nothing(update_command("--join-gap 0"), ignored_files: [kept_file])
  })
}

test "a flaky network never gives a wrong file or a wrong report" {
  with_office(() => {
    command = update_command("--join-gap 0 {mirror("mirror", today)}")
    set_peer("publisher", :flaky(40))
    set_peer("mirror", :flaky(40), optional: true)  // Some runs never need the mirror.
    outcome = simulate(only: [], () => run_command(command))
    if outcome.exit_code == 0 {
      expect outcome.stdout == report(18, 12) and read_file("file") == today
    } else {
      expect_refusal(outcome, 1, "blockfetch: ")
    }
  })
}

test "an edition that's published during an update isn't mixed in" {
  with_office(() => {
    tomorrow = today.replace("1111", "5555").replace("3333", "6666")
    command = update_command("--join-gap 4")
    set_peer("publisher", :slow(2s))
    process = start_command(command)
    wait(5s)
    expect Peers.requests == ["publisher 0-11"]
    publish(tomorrow)
    expect process.wait_for_exit(1m) == 1
    expect read_file("file") == yesterday

    expect update_with("").exit_code == 0
    expect read_file("file") == tomorrow
  })
}

test "a file that may not be written isn't replaced, but its folder needn't be readable" {
  with_tool(() => {
    write_file("drop/file", yesterday)
    publish(today)
    on_disk(() => file_details.chmod("drop/file", 0o444))
    expect run_command(update_command(file: "drop/file"))
      == CommandResult { exit_code: 3, stderr: "blockfetch: \"drop/file\": access is denied\n" }

    on_disk(() => {
      file_details.chmod("drop/file", 0o644)
      file_details.chmod("drop", 0o300)
    })

    expect run_command(update_command(file: "drop/file")) == CommandResult { stdout: report(6, 24) }
    expect read_file("drop/file") == today and read_file("drop/{kept_file}") is none
  })
}

test "a disk that can't sync a folder is updated too" {
  with_office(() => {
    main_host().edit_disk(disk => disk.can_sync_folders = false)
    expect update_with("") == CommandResult { stdout: report(6, 24) }
  })
}

test "a full disk leaves the old file" {
  with_office(() => {
    set_disk_fault(:full)
    expect_refusal(update_with(""), 3, "\"file\"")
  })
}
