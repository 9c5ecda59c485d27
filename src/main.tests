// Runs the real main on a simulated machine, and tests the command lines that it refuses. Each
// other subject has a file in scenes/, and what those share is in scenes/helpers/.
import server/scenarios { Peers, run_command, write_file }
import ./scenes/helpers/disk { all_files }
import ./scenes/helpers/fake_servers { Servers }
import ./scenes/helpers/office {
  expect_refusal, mirror, today, update_command, update_with, with_office,
}

with scenarios
with Peers = Servers {}

// `beside` is a server for the responses that a fake peer can't give.
pub fn with_tool(beside: concurrent fn() = no_server, scene: fn()) {
  scenarios.run(main, autostart: false, beside: beside, scene)
}

pub fn no_server() {}

test "update refuses a wrong command line" {
  with_office(() => {
    expect_refusal(run_command("update ftp://host/file file"), 2, "URL has to be an http")
    expect_refusal(run_command("update http://host/file?a=b file"), 2, "needs --list")
    expect_refusal(update_with("--list nowhere"), 2, "--list has to be an http")
    expect_refusal(update_with("--mirror nowhere"), 2, "--mirror has to be an http")
    expect_refusal(update_with("--join-gap -1"), 2, "--join-gap")
    expect_refusal(run_command(update_command(file: ".")), 3, "folder")
  })
}

test "update refuses a mirror with no scheme, a slash after FILE, and a folder in the lock's place" {
  (operands, exit_code, reason) = each(
    ("prices.csv --mirror mirror.example.com/prices.csv", 2, "--mirror"),
    ("prices.csv/", 3, "folder"),
    ("prices.csv", 3, "prices.csv.blockfetch-lock"),
  )
  with_tool(() => {
    write_file("prices.csv", "id,price\n1,10\n2,25\n")
    write_file("prices.csv.blockfetch-lock/note", "x")
    before = all_files()
    outcome = run_command("update https://example.com/prices.csv {operands}")
    expect outcome.exit_code == exit_code and outcome.stdout == ""
    expect outcome.stderr.contains(reason) and all_files() == before
  })
}

test "--wait-if-busy is only for update, and a wrong command is still refused" {
  with_tool(() => {
    write_file("prices.csv", "AAAABBBBCC")
    write_file("data/prices.csv", "AAAABBBB")
    url = "https://example.com/prices.csv"
    more = "--mirror https://mirror.example.com/prices.csv --join-gap 0"
    (command, exit_code, reason) = each(
      (Text("update ftp://example.com/prices.csv prices.csv --wait-if-busy"), 2, "address"),
      ("update --wait-if-busy {url}?day=6 prices.csv", 2, "--list"),
      ("index prices.csv prices.blocks --wait-if-busy", 2, "wait-if-busy"),
      ("update {url} data --wait-if-busy --no-resume", 3, "folder"),
      ("update {url} missing/prices.csv --wait-if-busy {more}", 3, "missing"),
    )
    before = all_files()
    outcome = run_command(command)
    expect outcome.exit_code == exit_code and outcome.stdout == ""
    expect outcome.stderr.contains(reason) and all_files() == before
  })
}

test "--no-resume discards nothing if the command is refused" {
  with_tool(() => {
    write_file("prices.csv", "AAAABBBB")
    write_file("data/prices.csv", "AAAABBBB")
    for name in ["prices.csv", "data"] { write_file("{name}.blockfetch-kept", "CCCCDDDD") }

    before = all_files()
    for (command, exit_code, reason) in [
      ("update ftp://example.com/prices.csv prices.csv --no-resume", 2, "address"),
      ("index prices.csv prices.blocks --no-resume", 2, "no-resume"),
      ("update https://example.com/prices.csv data --no-resume", 3, "folder"),
      (
        "update https://example.com/prices.csv missing/prices.csv --no-resume --join-gap 0",
        3,
        "missing",
      ),
    ] {
      outcome = run_command(command)
      expect outcome.exit_code == exit_code and outcome.stdout == ""
      expect outcome.stderr.contains(reason) and all_files() == before
    }
  })
}

test "a path that can't lead to a file is refused, and nothing is made" {
  with_office(() => {
    path = each("file/", "file/.", "file/file", "gone/", "gone/.", "gone/..")
    before = all_files()
    reason = if path.starts_with("file") { "it isn't a folder" } else { "no such file or folder" }
    expect_refusal(run_command(update_command(mirror("mirror", today), path)), 3, reason)
    expect all_files() == before
  })
}
