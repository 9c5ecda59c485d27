# Reviews

## 2027-01-07, of commit 0c9ce44

I ran the built program against scripted HTTP servers. It never wrote a file that wasn't one whole
edition, and never panicked.

- Busy answers: 40 kinds, each for the list and for a range, with odd dates and numbers, and pages that
  are huge, endless, cut short or dripping. Also long runs of them among other faults, and redirects.
- Carrying on: 1,750 updates of drawn editions, with broken connections and kept files cut short.
- Files: links, pipes, odd names, `index` piped into itself, a kill, `nohup`, two updates at once, and a
  file that's cut, replaced or given another mode during an update.
- Size: 512 MiB shifted or nearly all zeros, repeating text, 16 MiB blocks, and the longest list (19 s).
- Not tried: https, a full disk, a second user, or a real wait of over a few minutes.

### Bugs, worst first

1. **Two updates of one file run at once if its link is moved, and the older edition wins.**
   - Input: `f` is a symbolic link to `a`, and `b` is another file. Start `update URL f --wait-if-busy`,
     and answer its request for the list with 503 and `Retry-After: 2`. During the wait, point `f` at `b`.
     Serve the list, and hold back the answer to the range. Publish a newer edition, run `update URL f`
     to its end, and then send the held answer.
   - Right: `b` doesn't go back to the older edition. Either the first update stays with `a`, or one of
     the two is refused. Rule 9 says that two updates of one file never run at once.
   - Seen: both exit with 0 and no warning. `b` has the newer edition after the second update, and the
     older one once the first ends. `a` is unchanged.
   - A link to a folder goes wrong too. Run `update URL cur/f --wait-if-busy`, and move `cur` from `a` to
     `b` during a wait for the first range. It updates `a/f`, but removes `b/f.blockfetch-kept`, which
     belongs to another file. Rule 12 forbids that.

2. **A file that's made private during an update is readable by everyone afterwards.**
   - Input: `f` has mode 644. While `update URL f` is downloading a range, or waiting for a busy one, run
     `chmod 600 f`.
   - Right: mode 600, or a failure that leaves the file. NOTES.md says that the file keeps its
     permissions, and a wait can last for hours.
   - Seen: exit 0, no warning, and mode 644. A change of the file's group is undone too.

3. **A mirror on the publisher's server can supply the list, and take the file back to yesterday.**
   - Input: the office and `/data` have today's edition. `/mirror/data` and `/mirror/data.blocks` on the
     same server have yesterday's, and `/data.blocks` redirects to `/mirror/data.blocks`. Run
     `update http://HOST/data f --mirror http://HOST/mirror/data`.
   - Right: exit 1, with the file unchanged. NOTES.md says that the update fails if the publisher's list
     "is redirected to a mirror", and elsewhere allows for a mirror on the publisher's server.
   - Seen: one line about a bad block from the publisher, exit 0, and yesterday's edition in `f`.

4. **A warning names the wrong cause.**
   - Input: `ln f f.blockfetch-kept`, and then `update URL f`.
   - Right: a warning that the kept file has a second hard link.
   - Seen: `it's a symbolic link, which isn't followed`. The update succeeds.

### Gaps for the owner to decide

I saw each of these. README.md or NOTES.md gives most of them, but they could hurt a user.

- **Damaged gzip breaks both of the ticket's rules (13 and 14).** The list's request got 503 with
  `Retry-After: 3600`, `Content-Encoding: gzip` and a plain page. It was sent three times in 0.2 s, and the
  update failed. A good gzip page that has no length and is cut short isn't waited for either.
- **`--wait-if-busy` can fail an update that succeeds without it (rule 5).** `/data` asks for a day's
  wait, and `--mirror` is `/m` on that server, which redirects to a good copy at `/m2`. The redirect is
  refused, the only reason given is `it answered with status 302`, and the exit code is 1. A too busy
  mirror stops the publisher's redirects in the same way.
- **A busy mirror holds up a healthy publisher.** The publisher's connection broke once, and the mirror
  asked for five hours. The update began that wait, with the file locked, and didn't ask the publisher again.
- **Maintenance that brings a new edition fails the update (rule 14).** A range is busy, the publisher
  replaces the file meanwhile, and after the whole wait the update exits with 1. The next one starts afresh.
- **A forgotten `index` can leave yesterday's file, with exit 0.** That's so if the new edition has the
  same length, or if the one request for the length gets a busy answer.
- **Kept bytes block a first download from a server that ignores ranges.** After one broken connection,
  the next update asks from the middle and fails too. `--no-resume` succeeds, but no message suggests it.
- **An old `Date` lengthens a wait.** A cached busy answer with a `Date` seven hours old, an `Age` to match
  and a `Retry-After` date five seconds ahead was given up as `busy for too long`.
- **Equal blocks are each downloaded, though the first is already kept (rule 10).** A first download of
  one block repeated 1,000 times fetched all 1,000.
- **After a kill, the hidden unfinished copy stays until an update gets as far as saving.** NOTES.md says
  that the next update removes it, but one that got no list didn't. It can be as large as the file.

The limit of 16 false matches took crafted input to reach, and cost one block.

## 2027-01-07, a second review, of commit 2a91621

I ran the built program where the review above hadn't, and didn't try its findings again. It never
wrote a file that wasn't one whole edition, and never panicked.

- https: TLS 1.2 and 1.3, wrong `SSL_CERT_FILE`s, 3,000 connections in one update, signals to the process
  group, a 35 s stop, and the TLS helper killed in mid-range.
- HTTP: 50 odd addresses, 35 odd but possible answers, and nine endless ones, such as 1xx and empty gzip.
- A failing disk: ENOSPC, EIO, SIGKILL and SIGTERM, injected by strace into the file calls of an update that
  trims what's kept. The file was always the old one or the new one, and the next update succeeded.
- Files: 4.4 GiB with signals in each phase, a limit on file size, closed standard streams, odd paths and
  lock files, and a file that's replaced during `index`.
- Not tried: a disk that's really full, a quota, a network disk, or a second user.

### Bugs, worst first

1. **`index` writes yesterday's list over today's, and offices stay on yesterday's file with no warning.**
   - Input: `data` is 1 GiB, and the office has a copy. Start `index data data.blocks`. While it runs,
     `mv next data`, where `next` has the same length and a few other bytes, and run
     `index data data.blocks` again. Let the second one finish first. (I paused the first with SIGSTOP.
     If `next` is much shorter, no pause is needed.)
   - Right: the first `index` fails and leaves the list. It does that, with exit 3, if `data` is changed in
     place. The publisher wrote the list again after the change, which is all that README.md asks.
   - Seen: both exit with 0, and `data.blocks` ends as the list of the file that's gone. The office's update
     prints `reused 1073741824 bytes, downloaded 0 bytes` and exits with 0, but its file differs from the
     publisher's. A first download fails.
   - One `index` alone, with the `mv` during it, also exits with 0 and writes the list of the old file.

2. **A mirror that's down makes an update take minutes in place of half a second.**
   - Input: a first download of 100 MiB, from a publisher that answers each range with at most 1 MiB, as a
     correct 206. Add `--mirror` with a port that refuses connections.
   - Right: about the 0.5 s that it takes without `--mirror`. Every answer from the publisher brings good
     blocks, and the mirror never gives any. NOTES.md gives the order of servers, but not this cost.
   - Seen: 218 s, with the mirror tried afresh after each MiB. With a mirror that accepts connections and
     stays silent, a file of under 4 MiB took 277 s. At that rate, 1 GiB would take over a day.

3. **The older edition wins if the file's folder is rotated, with no link involved.** This is like bug 1
   above, but README.md warns only of symbolic links.
   - Input: start `update URL cur/f`, and hold back the answer with the list. Run
     `mv cur prev; mkdir cur; cp prev/f cur/f`. Publish a newer edition, run `update URL cur/f` to its end,
     and then send the held answer.
   - Right: `cur/f` keeps the newer edition (rule 9). The first update stays with `prev/f`, or fails.
   - Seen: both exit with 0 and no warning, and `cur/f` goes back to the older edition.
   - If a range is held back in place of the list, the first update replaces `prev/f`, but removes
     `cur/f.blockfetch-kept`, which belongs to another file (rule 12).

4. **A copy of the folder made with hard links is locked out by the original.**
   - Input: update `a/f` once, and run `cp -al a b`. While another update of `a/f` runs, run `update URL b/f`.
   - Right: both succeed. NOTES.md says that two hard links count as two files.
   - Seen: exit 3, and `the file is already being updated`, though nothing is updating `b/f`.

5. **A refused update leaves a file in /dev.**
   - Input: as root, `update URL /dev/stdout >> out`, or `update URL /dev/stdin < f`.
   - Right: exit 3, with nothing left behind.
   - Seen: it's refused, but `/dev/stdout.blockfetch-lock` or `/dev/stdin.blockfetch-lock` stays, with mode 666.

### Gaps for the owner to decide

I saw each of these. NOTES.md gives or implies most of them, but they could hurt a user.

- **A cache that ignores `no-cache` can take a file back to yesterday, with exit 0 and no warning.** The file
  only grows, and the office had today's. The list was yesterday's, with `Age: 80000`. The answer to HEAD
  had today's length, but also `Age: 5`, so it didn't count. Today's additions were cut off.
- **So can a forgotten `index` and a stale mirror.** The office had today's file. The update printed that the
  publisher `has another edition`, took yesterday's blocks from the mirror, and exited with 0.
- **An update can fail for a block that the old file holds.** That block was in a joined gap, and was damaged
  at the only server. With `--no-resume` it fails each time, and with `--join-gap 0` it succeeds.
- **Whoever can read the lock's file can stop every update.** A shared `flock` on a read-only handle is
  enough, and the lock's file has mode 666 even if FILE has 600.
- **Messages don't tell addresses on one server apart.** Each is shown as `http://HOST/...`, so a publisher
  and two mirrors there gave the same line. Nor is the list's path shown when it can't be fetched.
- **The three tries at a block have no pause after a 404.** A file that was missing for one second, as it
  may be while it's published, failed the update in under 0.1 s.
- **A server that answers HEAD with `Content-Length: 0` fails an update that has nothing to download.** The
  message says that the list is out of date, and no option turns that check off.
- **A server can buy days for its list.** Two million equal lines in gzip earn 44 hours, in which it need
  send only an empty gzip block every 20 s, with the file locked. I stopped it after 150 s.
- **A sparse file is filled in.** An up-to-date 1 GiB file went from 4 KiB of disk to 1 GiB.
- **The set-user-ID and set-group-ID bits are dropped,** though NOTES.md says that the file keeps its
  permissions. Mode 2755 became 755, with no warning.
