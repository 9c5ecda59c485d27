// What a failed update keeps, where it keeps it, and how much.
import codec
import file_details
import io
import sha256
import unix
import server/scenarios {
  CommandResult, Peers, main_host, read_file, run_command, set_peer, start_command, wait,
  write_file,
}
import ../main { with_tool }
import ./helpers/disk { all_files, details_of, on_disk }
import ./helpers/fake_servers { Servers }
import ./helpers/office {
  after_outage, edition, kept_file, kept_line, kept_out, publish, publish_with_outage, report,
  today, update_command, update_command_from, update_with, with_office,
}
import ./helpers/raw_servers { raw_address, serve_drips }

with scenarios
with Peers = Servers {}

test "a failed update keeps its good blocks, and a successful one leaves nothing" {
  after_outage(() => {
    publish(edition)
    expect update_with("").exit_code == 0
    expect read_file("file") == edition and read_file(kept_file) is none
  })
}

test "an update that's locked out, or gets no list, leaves what's kept" {
  after_outage(() => {
    Peers.list = "<html>"
    set_peer("publisher", :slow(10s))
    first = start_command(update_command())
    wait(5s)
    expect update_with("") == kept_out
    expect first.wait_for_exit(5m) == 1 and not first.stderr().contains("kept")
    expect read_file(kept_file) == "CCCCDDDD"
  })
}

test "what's kept outlasts a signal and a kill" {
  signal = each(unix.SignalKind.int, :term, :hup, :kill)
  with_tool(beside: () => serve_drips(today, 1s), () => {
    publish(today)
    process = start_command(update_command_from(raw_address))
    wait(10.5s)
    process.signal(signal)
    expect process.wait_for_exit(1s) is not none
    expect process.stderr()
      == if signal is :kill { "" } else { "blockfetch: interrupted\n" + kept_line(8) }
    expect read_file(kept_file) == "1111aaaa" and read_file("file") is none
  })
}

test "the kept file of a long name is named as its lock is" {
  with_tool(() => {
    name = "x".repeat(each(239, 240))
    publish_with_outage(edition)
    expect run_command(update_command(file: name)).stderr.ends_with(kept_line(16))
    stem = if name.size == 239 { name } else { codec.hex(sha256.sha256(name)) }
    expect on_disk(() => io.list_names(".")).filter(found => found.contains("blockfetch"))
      == ["{stem}.blockfetch-kept", "{stem}.blockfetch-lock"]
  })
}

test "only the file's owner can read what's kept" {
  with_tool(() => {
    write_file("file", "AAAABBBB")
    if each(false, true) { write_file(kept_file, "readable by all") }
    had_none = read_file(kept_file) is none
    on_disk(() => {
      file_details.chmod("file", 0o640)
      file_details.chown("file", 1000, 1000)
    })

    publish_with_outage(edition)
    expect update_with("--join-gap 0").stderr.ends_with(kept_line(8))
    expect details_of("file.blockfetch-kept") is some(kept)
      and kept.mode == 0o600
      and kept.user == if had_none { 1000 } else { 0 }
  })
}

// Something in the kept file's place that mustn't be written to, and what a warning calls it.
table Planted    | cause: Str {
  link           | "it's a symbolic link, which isn't followed"
  dangling_link  | "it's a symbolic link, which isn't followed"
  hard_link      | "it has a second hard link"
  folder         | "it's a folder"
  pipe           | "it's a pipe, a socket or a device that can't be used here"
  strangers_file | "access is denied"
}

fn plant(planted: Planted) {
  write_file("other", "unrelated")
  on_disk(() => match planted {
    :link => file_details.make_symlink("other", "file.blockfetch-kept")
    :dangling_link => file_details.make_symlink("gone", "file.blockfetch-kept")
    :hard_link => file_details.make_hard_link("other", "file.blockfetch-kept")
    :folder => io.make_folders("file.blockfetch-kept")
    :pipe => file_details.make_pipe("file.blockfetch-kept", 0o666)
    :strangers_file => {
      io.save("file.blockfetch-kept", "planted")
      file_details.chown("file.blockfetch-kept", 666, 666)
    }
  })
}

test "what's planted in the kept file's place gets one warning, and isn't written to" {
  with_tool(() => {
    planted = each(Planted.all)
    plant(planted)
    write_file("file", "AAAABBBB")
    write_file("file.blockfetch-lock", "")
    before = all_files()
    publish_with_outage(edition)
    failed = update_with("")
    expect failed.stderr.count("warning") == 1 and failed.stderr.ends_with("at byte 16\n")
    expect all_files() == before

    publish(edition)
    outcome = update_with("--join-gap 0")
    expect outcome.stdout == report(8, 12) and read_file("file") == edition
    expect outcome.stderr.count("\n") == 1 and outcome.stderr.contains("warning")
    expect all_files()["other"] == before["other"]
    expect (details_of("file.blockfetch-kept") is none) == (planted is not :folder)
  })
}

test "the warning says what's in the kept file's place, whether the update succeeds or not" {
  planted = each(Planted.all)
  with_office(() => {
    plant(planted)
    if each(false, true) { publish_with_outage(edition) }
    expect update_with("").stderr.lines().filter(line => line.contains("warning"))
      == ["blockfetch: warning: going on without the kept file: \"{kept_file}\": {planted.cause}"]
  })
}

test "--no-resume removes a planted link, and not the file that it leads to" {
  with_office(() => {
    plant(each(Planted.link, :hard_link))
    expect update_with("--no-resume") == CommandResult { stdout: report(6, 24) }
    expect details_of("file.blockfetch-kept") is none and read_file("other") == "unrelated"
  })
}

// ## Room

test "failures night after night keep at most twice the edition" {
  with_tool(() => {
    for night, expected in [
      "ssss0000aaaa",
      "ssss0000aaaa1111aaaa",
      "ssss0000aaaa1111aaaa2222aaaa",
      "ssssaaaa3333aaaa",  // With the next block, there would have been over 32 bytes.
    ] {
      publish_with_outage("ssss{"{night}".repeat(4)}aaaaEEEE")
      expect update_with("").exit_code == 1 and read_file(kept_file) == expected
    }
  })
}

test "kept blocks are still reused after a trim has moved them, even if they overlap" {
  with_tool(() => {
    write_file(kept_file, "..cdefgh.." + ".".repeat(each(18, 100)) + "abcd")
    publish("1111abcdefghcdef")
    expect update_with("") == CommandResult { stdout: report(12, 4, kept: 12) }
    expect read_file("file") == "1111abcdefghcdef"
  })
}

test "an edition that has shrunk trims what's kept, however its update ends" {
  signal = each(none, some(unix.SignalKind.term), some(unix.SignalKind.kill))
  with_tool(() => {
    write_file("file", "AAAA")
    write_file(kept_file, "....AAAA....CCCC" + ".".repeat(100))
    publish_with_outage("AAAAEEEECCCC")
    command = update_command()
    set_peer("publisher", :slow(10s))
    process = start_command(command)
    wait(15s)
    if signal is some(kind) { process.signal(kind) }
    expect process.wait_for_exit(1m) is not none and read_file(kept_file) == "AAAACCCC"
  })
}

test "keeping stops with one warning before it takes the space that the new file needs" {
  with_tool(() => {
    file = "x".repeat(3 << 20)
    publish(file, 1 << 18)
    main_host().edit_disk(disk => disk.free_bytes = each(3 << 20, 5 << 20))
    expect update_with("") == CommandResult {
      stdout: report(0, file.size),
      stderr: "blockfetch: warning: going on without the kept file: \"{kept_file}\": the disk is full\n",
    }

    expect read_file("file") == file and read_file(kept_file) is none
  })
}

test "kept blocks are reused even if no more can be kept" {
  after_outage(() => {
    publish("1111CCCC2222DDDD")
    main_host().edit_disk(disk => disk.free_bytes = 16)
    outcome = update_with("--join-gap 0")
    expect outcome.stdout == report(8, 8, kept: 8) and outcome.stderr.count("\n") == 1
  })
}
