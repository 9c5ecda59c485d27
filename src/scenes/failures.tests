// Kills, power cuts, failing disks and flaky networks, and a publisher who moves on in mid-update.
import server/scenarios {
  CommandResult, Peers, check_all_or_nothing, main_host, read_file, run_command, set_disk_fault,
  set_peer, start_command, wait,
}
import ./helpers/fake_servers { Servers }
import ./helpers/office {
  after_outage, edition, expect_refusal, kept_file, mirror, publish, report, today, update_command,
  update_with, with_office, yesterday,
}

with scenarios
with Peers = Servers {}

test "whatever fails, the file is yesterday's or today's" {
  with_office(() => check_all_or_nothing(update_command("--join-gap 0 {mirror("mirror", today)}")))
}

test "whatever fails, kept bytes never give a wrong file" {
  after_outage(() => {
    publish(edition)

    // If the disk fails as the kept file is removed, that's only a warning.
    check_all_or_nothing(update_command("--join-gap 0"), ignored_files: [kept_file])
  })
}

test "a flaky network never gives a wrong file or a wrong report" {
  with_office(() => {
    command = update_command("--join-gap 0 {mirror("mirror", today)}")
    set_peer("publisher", :flaky(40))
    set_peer("mirror", :flaky(40), optional: true)  // Some runs never need the mirror.
    outcome = simulate(only: [], () => run_command(command))
    if outcome.exit_code == 0 {
      expect outcome.stdout == report(18, 12) and read_file("file") == today
    } else {
      expect_refusal(outcome, 1, "blockfetch: ")
    }
  })
}

test "an edition that's published during an update isn't mixed in" {
  with_office(() => {
    tomorrow = today.replace("1111", "5555").replace("3333", "6666")
    command = update_command("--join-gap 4")
    set_peer("publisher", :slow(2s))
    process = start_command(command)
    wait(5s)
    expect Peers.requests == ["publisher 0-11"]
    publish(tomorrow)
    expect process.wait_for_exit(1m) == 1
    expect read_file("file") == yesterday

    expect update_with("").exit_code == 0
    expect read_file("file") == tomorrow
  })
}

test "a disk that can't sync a folder is updated too" {
  with_office(() => {
    main_host().edit_disk(disk => disk.can_sync_folders = false)
    expect update_with("") == CommandResult { stdout: report(6, 24) }
  })
}

test "a full disk leaves the old file" {
  with_office(() => {
    set_disk_fault(:full)
    expect_refusal(update_with(""), 3, "\"file\"")
  })
}
