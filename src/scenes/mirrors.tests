// Which server is asked after a fault, and how often.
import server/scenarios {
  CommandResult, FakeResponse, Peers, peer_address, read_file, set_peer, write_file,
}
import ./helpers/fake_servers { Servers }
import ./helpers/office {
  expect_refusal, mirror, report, today, update_with, visit_names, with_office, yesterday,
}

with scenarios
with Peers = Servers {}

test "a mirror isn't asked while the publisher is good" {
  with_office(() => {
    expect update_with(mirror("mirror", today)) == CommandResult { stdout: report(6, 24) }
    expect Peers.requests == ["publisher 0-23"]
  })
}

test "a mirror takes over at the bad block" {
  with_office(() => {
    Peers.files["publisher"] = copy today.replace("2222", "2?22").bytes
    expect update_with(mirror("mirror", today)) == CommandResult {
      stdout: report(6, 24),
      stderr: "blockfetch: {peer_address("publisher")}/..., at byte 8: "
        + "it sent a block that's damaged or from another edition\n",
    }

    expect Peers.requests == ["publisher 0-23", "mirror 8-23"]
    expect read_file("file") == today
  })
}

test "mirrors that are down, silent or stale are passed over" {
  with_office(() => {
    Peers.manners["publisher"] = :no_content_range
    mirrors = [mirror("bad", today), mirror("stale", yesterday), mirror("good", today)]
    set_peer("bad", each(:down, :stall, :drop, :status(503)))
    expect update_with(mirrors.join(" ") + " --join-gap 4").stdout == report(14, 16)
    expect Peers.requests == ["publisher 0-11", "stale 0-11", "good 0-11", "good 20-23"]
    expect read_file("file") == today
  })
}

test "a response that ends early is resumed at the block that it cut" {
  with_office(() => {
    Peers.manners["publisher"] = :ends_early
    expect update_with("").stdout == report(6, 24)
    expect Peers.requests == [0, 4, 8, 12, 16, 20].map(start => "publisher {start}-23")
    expect read_file("file") == today
  })
}

test "a mirror that's down is tried once while the publisher's responses each bring a block" {
  with_office(() => {
    Peers.manners["publisher"] = :ends_early
    options = mirror("mirror", today)
    set_peer("mirror", :down)
    outcome = update_with(options)
    expect outcome.stdout == report(6, 24) and read_file("file") == today
    expect outcome.stderr.count(peer_address("mirror")) == 1
  })
}

test "a mirror that was passed over gets all of its tries before a block is given up" {
  with_office(() => {
    Peers.manners["publisher"] = :ends_early
    Peers.files["publisher"] = copy today.replace("bbbb", "????").bytes
    Peers.scripted["mirror 4-23"] = [FakeResponse { status: 404 }]
    Peers.scripted["mirror 12-23"] = List.filled(2, FakeResponse { status: 404 })
    expect update_with(mirror("mirror", today)).stdout == report(6, 24)
    expect visit_names().join(",")
      == "publisher list,publisher 0-23,mirror 4-23,publisher 4-23,publisher 8-23,"
        + "publisher 12-23,mirror 12-23,publisher 12-23,mirror 12-23,mirror 12-23"
  })
}

test "each server gets three tries at a block" {
  with_office(() => {
    Peers.files["publisher"] = copy yesterday.bytes
    expect_refusal(
      update_with(mirror("mirror", yesterday)),
      1,
      "no server has a good block at byte 0",
    )
    expect Peers.requests.map(line => line.cut(' ').0).join(" ")
      == "publisher mirror publisher mirror publisher mirror"
  })
}

test "a cache that holds yesterday's file is passed by on the second try" {
  with_office(() => {
    Peers.cached["publisher"] = copy yesterday.bytes
    expect update_with("").stdout == report(6, 24)
    expect Peers.requests == ["publisher 0-23", "publisher 0-23"]
    expect read_file("file") == today
  })
}

// Which of the two servers has another edition's bytes in a block.
type Damage = nowhere | at_publisher | at_mirror | at_both

test "an update succeeds just when each block is good somewhere" (damage: [Damage; 6]) {
  var published = copy today.bytes, mirrored = copy today.bytes
  for block, place in damage {
    if place is :at_publisher | :at_both { published[4 * block] = '?' }
    if place is :at_mirror | :at_both { mirrored[4 * block + 3] = '!' }
  }

  with_office(() => {
    write_file("file", "ddddee")
    Peers.files["publisher"] = published
    outcome = update_with(mirror("mirror", mirrored))
    if damage.has(:at_both) {
      expect outcome.exit_code == 1 and read_file("file") == "ddddee"
    } else {
      expect outcome.stdout == report(6, 24) and read_file("file") == today
    }
  })
}
