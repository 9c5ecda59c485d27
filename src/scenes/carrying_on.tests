// What the next update does with what was kept.
import file_details
import server/scenarios {
  CommandResult, Peers, main_host, read_file, run_command, set_peer, start_command, wait,
  write_file,
}
import ../main { with_tool }
import ./helpers/disk { Spelling, make_links, on_disk }
import ./helpers/fake_servers { Servers }
import ./helpers/office {
  after_outage, edition, kept_file, kept_line, kept_out, out_of_date, publish, report,
  update_command, update_with,
}

with scenarios
with Peers = Servers {}

test "a retry asks only for what wasn't kept" {
  after_outage(() => {
    publish(edition)
    expect update_with("--join-gap 0") == CommandResult { stdout: report(16, 4, kept: 8) }
    expect Peers.requests == ["publisher 16-19"] and read_file("file") == edition
  })
}

test "a retry finds what's kept by any name of the file" {
  after_outage(() => {
    make_links()
    publish(edition)
    expect run_command(update_command(file: each(Spelling.all).path)).stdout
      == report(16, 4, kept: 8)
    expect read_file(kept_file) is none
  })
}

test "kept bytes serve a shifted edition, or another block size" {
  (file, block_size, expected) = each(
    ("xxxCCCCDDDDy", 4, report(4, 8, kept: 4)),
    (edition, 2, report(16, 4, kept: 8)),
    (edition, 6, report(6, 14, kept: 6)),
    ("CCCCDDDD", 8, report(8, 0, kept: 8)),
  )
  after_outage(() => {
    publish(file, block_size)
    expect update_with("--join-gap 0") == CommandResult { stdout: expected }
    expect read_file("file") == file
  })
}

test "a kept block that the old file holds too isn't counted as kept" {
  after_outage(() => {
    write_file("file", "AAAABBBBCCCC")
    publish(edition)
    expect update_with("--join-gap 0") == CommandResult { stdout: report(16, 4, kept: 4) }
  })
}

test "kept blocks in a small gap are downloaded with their neighbors" {
  after_outage(() => {
    publish("1111CCCC2222DDDDAAAA3333")
    expect update_with("--join-gap 4") == CommandResult { stdout: report(8, 16, kept: 4) }
    expect Peers.requests == ["publisher 0-11", "publisher 20-23"]
  })
}

test "a stale list is noticed when all that's missing is kept" {
  after_outage(() => {
    publish("AAAACCCC")
    Peers.files["publisher"] = concat([edition])
    expect update_with("") == out_of_date(8, 20)
    expect read_file(kept_file) == "CCCCDDDD"
  })
}

test "a first download gets there on a line that keeps failing" {
  with_tool(() => {
    file = "0000111122223333444"
    publish(file)
    for served in [4, 8, 12, 16] {
      Peers.files["publisher"] = concat([file[..served].pad_end(file.size)])
      expect update_with("").stderr.ends_with("at byte {served}\n" + kept_line(4))
    }

    publish(file)
    expect update_with("") == CommandResult { stdout: report(16, 3, kept: 16) }
  })
}

test "kept bytes that are damaged, cut short or something else only cost a download" {
  (contents, used) = each(("CC?CDDDD", 4), ("CCCCDD", 4), ("", 0), ("<html>", 0))
  after_outage(() => {
    write_file(kept_file, contents)
    publish(edition)
    expect update_with("--join-gap 0")
      == CommandResult { stdout: report(8 + used, 12 - used, kept: used) }
    expect read_file("file") == edition and read_file(kept_file) is none
  })
}

test "a kept block that's damaged or cut off after it was found is downloaded" {
  (contents, warnings) = each(("CCCCD?DD", 0), ("CCCCD", 1))
  after_outage(() => {
    publish("DDDDCCCC")
    set_peer("publisher", :slow(10s))
    process = start_command(update_command())
    wait(15s)  // It's now waiting for the file's length.
    write_file(kept_file, contents)
    expect process.wait_for_exit(1m) == 0 and process.stdout() == report(4, 4, kept: 4)
    expect Peers.requests == ["publisher 0-3"]
    expect read_file("file") == "DDDDCCCC" and process.stderr().count("\n") == warnings
  })
}

test "a kept file that can't be read gets one warning" {
  after_outage(() => {
    on_disk(() => file_details.chmod("file.blockfetch-kept", 0))
    publish(edition)
    outcome = update_with("--join-gap 0")
    expect outcome.stdout == report(8, 12) and read_file("file") == edition
    expect outcome.stderr
      == "blockfetch: warning: going on without the kept file: "
        + "\"file.blockfetch-kept\": access is denied\n"
    expect read_file(kept_file) is none
  })
}

// ## --no-resume

test "--no-resume downloads again what was kept, and needs no space for more" {
  after_outage(() => {
    publish(edition)
    main_host().edit_disk(disk => disk.free_bytes = edition.size - 8)
    expect update_with("--no-resume --join-gap 0") == CommandResult { stdout: report(8, 12) }
    expect read_file("file") == edition and read_file(kept_file) is none
  })
}

test "--no-resume leaves nothing after a failure, even with no list" {
  after_outage(() => {
    if each(false, true) { Peers.list = "<html>" }
    outcome = update_with("--no-resume")
    expect outcome.exit_code == 1 and not outcome.stderr.contains("kept")
    expect read_file(kept_file) is none
  })
}

test "--no-resume discards nothing until it has the lock" {
  after_outage(() => {
    set_peer("publisher", :slow(10s))
    _ = start_command(update_command())
    wait(5s)
    expect update_with("--no-resume") == kept_out and read_file(kept_file) == "CCCCDDDD"
  })
}
