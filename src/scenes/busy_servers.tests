// --wait-if-busy: which answers are waited for, and when a server is given up.
import time
import unix
import server/scenarios {
  CommandResult, FakeResponse, Peers, peer_address, read_file, start_command, wait, write_file,
}
import ../main { with_tool }
import ./helpers/fake_servers { Servers, redirect, refusal }
import ./helpers/office {
  expect_refusal, kept_line, kept_out, mirror, publish, report, run_for, today, update_command,
  update_with, visit_names, waiting_command, waiting_lines, with_office, yesterday,
}
import ./helpers/raw_servers { raw_address, serve_broken_pages }

with scenarios
with Peers = Servers {}

fn too_busy_line(peer: Str, offset: Int) -> Text {
  "blockfetch: {peer_address(peer)}/..., at byte {offset}: it's busy for too long\n"
}

test "an hour's maintenance is waited for, in seconds or until a date" {
  with_office(() => {
    retry_after = each("3600", time.format_http(Clock.now() + 1h))
    Peers.scripted["publisher list"] = [refusal(503, retry_after)]
    expect run_for(1h, waiting_command())
      == CommandResult { stdout: report(6, 24), stderr: waiting_lines([3600]) }
    expect Peers.visits[1].at - Peers.visits[0].at >= 1h and read_file("file") == today
  })
}

test "a list that's busy for over six hours is given up, and isn't asked for again" {
  // The requests take time too, so a sixth wait of an hour would end just past the limit.
  (seconds, waits) = each((3600, 5), (21_600, 1), (21_601, 0), (Int.max_value(), 0))
  with_office(() => {
    Peers.scripted["publisher list"] = List.filled(waits + 1, refusal(503, "{seconds}"))
    expect run_for(1s * seconds * waits, waiting_command()) == CommandResult {
      exit_code: 1,
      stderr: waiting_lines(List.filled(waits, seconds))
        + "blockfetch: can't get the block list from {peer_address("publisher")}/...: "
        + "it's busy for too long\n",
    }

    expect Peers.visits.size == waits + 1 and read_file("file") == yesterday
  })
}

test "a busy range is asked for again after each wait, by the same request" {
  with_office(() => {
    Peers.scripted["publisher 0-23"] = [refusal(503, "600"), refusal(429, "5")]
    expect run_for(605s, waiting_command(each("", mirror("mirror", today))))
      == CommandResult { stdout: report(6, 24), stderr: waiting_lines([600, 5]) }
    [_, first, second, third] = Peers.visits else panic("there should be four requests")
    expect second.at - first.at >= 600s and third.at - second.at >= 5s
    expect first.headers == second.headers == third.headers and read_file("file") == today
  })
}

test "waits use up no try, and none of its time, even if the busy answers are slow" {
  (name, count, delay) = (each("publisher list", "publisher 0-23"), each(12, 200), each(0s, 20s))
  with_office(() => {
    answer = FakeResponse { ..refusal(429, each("0", "1")), delay_ms: delay.ms() }
    Peers.scripted[name] = List.filled(count, answer)
    expect run_for((1s + delay) * count, waiting_command())
      == CommandResult { stdout: report(6, 24), stderr: waiting_lines(List.filled(count, 1)) }
  })
}

test "earlier waits, for the list or another range, don't count toward the six hours" {
  with_office(() => {
    for wanted in ["list", "0-3", "8-11", "20-23"] {
      Peers.scripted["publisher {wanted}"] = [refusal(503, "21600")]
    }

    expect run_for(24h, waiting_command("--join-gap 0")).stdout == report(18, 12)
  })
}

test "a server that's always busy can't keep an update waiting without end" {
  (seconds, waits) = each((1000, 21), (Int.max_value(), 0))
  with_office(() => {
    Peers.scripted["publisher 8-11"] = List.filled(100, refusal(503, "{seconds}"))
    stderr = waiting_lines(List.filled(waits, seconds)) + too_busy_line("publisher", 8)
    (options, expected) = each(
      (mirror("mirror", today), CommandResult { stdout: report(18, 12), stderr }),
      (
        "",
        CommandResult {
          exit_code: 1,
          stderr: stderr + "blockfetch: no server has a good block at byte 8\n" + kept_line(4),
        },
      ),
    )
    expect run_for(1s * seconds * waits, waiting_command("--join-gap 0 {options}")) == expected
    expect visit_names().count(name => name == "publisher 8-11") == waits + 1
  })
}

test "the time that busy answers take counts toward the six hours" {
  with_office(() => {
    slow = FakeResponse { ..refusal(503, "1"), delay_ms: 29_000 }
    Peers.scripted["publisher 0-23"] = List.filled(1000, slow)
    expect start_command(waiting_command()).wait_for_exit(6h + 1m) == 1
  })
}

test "a server that was given up isn't asked again, and a mirror keeps its three tries" {
  with_office(() => {
    Peers.scripted["publisher 0-11"] = [refusal(503, "86400")]
    for span in ["0-11", "20-23"] {
      Peers.scripted["mirror {span}"] = List.filled(2, FakeResponse { status: 404 })
    }

    options = "--join-gap 4 {mirror("publisher", today)} {mirror("mirror", today)}"
    expect run_for(0s, waiting_command(options)).stdout == report(14, 16)
    expect visit_names().join(",")
      == "publisher list,publisher 0-11" + ",mirror 0-11".repeat(3) + ",mirror 20-23".repeat(3)
  })
}

test "a busy answer that comes after a redirect is waited for" {
  with_office(() => {
    Peers.scripted["publisher 0-23"] = List.filled(2, redirect("{peer_address("mirror")}/file"))
    Peers.scripted["mirror 0-23"] = [refusal(503, "150")]
    expect run_for(150s, waiting_command(mirror("mirror", today)))
      == CommandResult { stdout: report(6, 24), stderr: waiting_lines([150]) }
  })
}

test "a server that was given up isn't reached again because one redirects to it" {
  (from, to) = each(("publisher", "mirror"), ("mirror", "publisher"))
  with_office(() => {
    Peers.scripted["{from} 0-23"] = List.filled(3, redirect("{peer_address(to)}/file"))
    Peers.scripted["{to} 0-23"] = [refusal(503, "86400")]
    Peers.scripted["good 0-23"] = List.filled(2, FakeResponse { status: 404 })
    options = "{mirror("mirror", today)} {mirror("good", today)}"
    expect run_for(0s, waiting_command(options)).stdout == report(6, 24)
    expect visit_names().count(name => name == "{to} 0-23") == 1
  })
}

test "a mirror on the same server is still asked, but can't redirect to what was given up" {
  with_office(() => {
    publisher = peer_address("publisher")
    Peers.scripted["publisher 0-23"] = [refusal(503, "86400")]
    (path, exit_code) = each(("file?guest", 0), ("moved?to=/file", 1))
    expect run_for(0s, waiting_command("--mirror {publisher}/{path}")).exit_code == exit_code
  })
}

test "a signal ends a wait at once, and the file is locked until then" {
  (name, kept) = each(("publisher list", 0), ("publisher 8-11", 4))
  with_office(() => {
    Peers.scripted[name] = [refusal(503, "600")]
    process = start_command(waiting_command("--join-gap 0 {mirror("mirror", today)}"))
    wait(5m)
    expect process.stderr() == waiting_lines([600]) and update_with("") == kept_out
    process.signal(each(unix.SignalKind.int, :term, :hup))
    expect process.wait_for_exit(100ms) is not none
    expect process.stderr() == waiting_lines([600]) + "blockfetch: interrupted\n" + kept_line(kept)
    expect visit_names().count(visited => visited == name) == 1 and visit_names().last() == name
    expect read_file("file") == yesterday
  })
}

test "without the option, a busy answer is a fault" {
  name = each("publisher list", "publisher 0-23")
  with_office(() => {
    Peers.scripted[name] = List.filled(10, refusal(503, "150"))
    outcome = run_for(0s, update_command())
    expect_refusal(outcome, 1, "it answered with status 503")
    expect not outcome.stderr.contains("busy")
    expect visit_names().count(visited => visited == name) == 3
  })
}

test "the option changes nothing for any other answer" {
  name = each("publisher list", "publisher 0-23")
  (answer, sends) = each(
    (FakeResponse { status: 503 }, 9),
    (refusal(429, "soon"), 9),
    (refusal(500, "2"), 9),
    (refusal(502, "150"), 3),
    (refusal(404, "2"), 3),
  )
  with_office(() => {
    Peers.scripted[name] = List.filled(2 * sends, answer)
    expect update_with("--wait-if-busy") == update_with("")
    expect visit_names().count(visited => visited == name) == 2 * sends
  })
}

test "a busy answer counts even if its page breaks off, drips or falls silent" {
  (pause, is_list) = (each(0s, 20s, 1m), each(true, false))
  with_tool(beside: () => serve_broken_pages(503, pause), () => {
    publish(today)
    list = "{if is_list { raw_address } else { peer_address("publisher") }}/file.blocks"
    process = start_command("update {raw_address}/file file --wait-if-busy --list {list}")
    expect process.wait_for_exit(4h) is none and process.wait_for_exit(5m) == 1
    expect process.stderr().starts_with(waiting_lines([14_400]))
    expect process.stderr().count("it's busy for too long") == 1
  })
}

test "the option changes nothing for any other page that breaks off" {
  (status, sends) = each((404, 3), (500, 9), (502, 9))
  with_tool(beside: () => serve_broken_pages(status, 1s), () => {
    command = "update {raw_address}/file file"
    outcomes = ["", "--wait-if-busy"].map(option => {
      began = Clock.monotonic()
      process = start_command("{command} {option}")
      expect process.wait_for_exit(5m) == 1
      expect (Clock.monotonic() - began) / 10s == sends  // Each page takes ten seconds.
      process.stderr()
    })

    expect outcomes[0] == outcomes[1]
  })
}

test "the request for the publisher's length isn't waited for" {
  with_office(() => {
    write_file("file", today)
    Peers.length_manner = :busy
    expect run_for(0s, waiting_command()) == CommandResult { stdout: report(30, 0) }
    expect Peers.length_requests == ["publisher"]
  })
}
