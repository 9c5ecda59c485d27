// Updates that overlap, of one file or of several.
import file_details
import io
import server/scenarios {
  CommandResult, Peers, check_concurrent, read_file, read_file_bytes, run_command, set_peer,
  start_command, wait, write_file,
}
import ../main { with_tool }
import ./helpers/disk { Spelling, make_links, on_disk }
import ./helpers/drawn { Holding }
import ./helpers/fake_servers { Servers }
import ./helpers/office {
  kept_out, publish, today, update_command, update_with, with_dripping_publisher, with_office,
  yesterday,
}

with scenarios
with Peers = Servers {}

test "an update that's waiting for a range can't undo a newer one" {
  tomorrow = today.replace("1111", "5555")
  with_dripping_publisher(5, command => {
    first = start_command(command)
    wait(1m)
    publish(tomorrow)
    expect update_with("") == kept_out
    expect read_file("file") is none
    expect first.wait_for_exit(10m) == 0
  })
}

type Ending = succeeds_later | fails_later | signal | killed

test "a file has one update at a time, however it's named and however that one ends" (
  first_name: Spelling,
  second_name: Spelling,
  had: Holding,
  has_list: Bool,
  ending: Ending,
) {
  with_tool(() => {
    make_links()
    old_bytes = had.file(today)
    if old_bytes is some(bytes) { write_file("file", bytes) }
    publish(today)

    // The first waits for the list, or else for a range or the length.
    command = update_command(file: first_name.path)
    set_peer("publisher", :slow(10s))
    first = start_command(command)
    wait(if has_list { 15s } else { 5s })
    second = start_command(update_command(file: second_name.path))
    expect second.wait_for_exit(1s) == 3
    expect second.stdout() == "" and second.stderr() == kept_out.stderr
    expect read_file_bytes("file") == old_bytes

    match ending {
      :succeeds_later => {}
      :fails_later => Peers.files["publisher"] = concat([today, "more"])
      :signal => first.signal(:term)
      :killed => first.signal(:kill)
    }

    expect first.wait_for_exit(1m) is not none
    publish(yesterday)
    expect run_command(update_command(file: second_name.path)).exit_code == 0
    expect read_file("file") == yesterday
  })
}

test "the lock is one empty file, which any user can lock next" {
  with_office(() => {
    expect update_with("").exit_code == 0
    expect run_command(update_command(file: "/here")).exit_code == 3
    expect run_command(update_command(file: "gone/file")) == CommandResult {
      exit_code: 3,
      stderr: "blockfetch: \"gone/file\": no such file or folder\n",
    }

    on_disk(() => {
      expect io.list_names(".").filter(name => name.contains("file"))
        == ["file", "file.blockfetch-lock"]
      expect not io.exists("/here.blockfetch-lock")
      expect file_details.metadata("file.blockfetch-lock", false) is some(lock)
        and lock.size == 0
        and lock.mode == 0o666
    })
  })
}

test "a lock's file that can't be made is reported under FILE's own spelling" {
  with_office(() => {
    write_file("closed/file", yesterday)
    on_disk(() => {
      file_details.make_symlink("closed/file", "link")
      file_details.chmod("closed", 0o500)
    })

    expect run_command(update_command(file: "link"))
      == CommandResult { exit_code: 3, stderr: "blockfetch: \"link\": access is denied\n" }
  })
}

test "different files in one folder are updated together" {
  long = "x".repeat(254)
  names = ["file", "file2", "file.lock", "{long}1", "{long}2"].map(name => Text(name))
  with_office(() => {
    commands = names.map(name => update_command(file: name))
    set_peer("publisher", :slow(10s))
    processes = commands.map(command => start_command(command))
    wait(5s)
    for name in names {
      expect run_command(update_command(file: "./{name}")) == kept_out
    }

    wait(16s)
    expect processes.all(process => process.exit_code() == 0)
    expect names.all(name => read_file(name) == today)
  })
}

test "two updates at once act as if one ran after the other" {
  with_office(() => check_concurrent(update_command(), update_command("--join-gap 0"), busy: [
    "already being updated",
  ]))
}
