# Reviews

## 2027-01-07, of commit 0c9ce44

I ran the built program against scripted HTTP servers. It never wrote a file that wasn't one whole
edition, and never panicked.

- Busy answers: 40 kinds, each for the list and for a range, with odd dates and numbers, and pages that
  are huge, endless, cut short or dripping. Also long runs of them among other faults, and redirects.
- Carrying on: 1,750 updates of drawn editions, with broken connections and kept files cut short.
- Files: links, pipes, odd names, `index` piped into itself, a kill, `nohup`, two updates at once, and a
  file that's cut, replaced or given another mode during an update.
- Size: 512 MiB shifted or nearly all zeros, repeating text, 16 MiB blocks, and the longest list (19 s).
- Not tried: https, a full disk, a second user, or a real wait of over a few minutes.

### Bugs, worst first

1. **Two updates of one file run at once if its link is moved, and the older edition wins.**
   - Input: `f` is a symbolic link to `a`, and `b` is another file. Start `update URL f --wait-if-busy`,
     and answer its request for the list with 503 and `Retry-After: 2`. During the wait, point `f` at `b`.
     Serve the list, and hold back the answer to the range. Publish a newer edition, run `update URL f`
     to its end, and then send the held answer.
   - Right: `b` doesn't go back to the older edition. Either the first update stays with `a`, or one of
     the two is refused. Rule 9 says that two updates of one file never run at once.
   - Seen: both exit with 0 and no warning. `b` has the newer edition after the second update, and the
     older one once the first ends. `a` is unchanged.
   - A link to a folder goes wrong too. Run `update URL cur/f --wait-if-busy`, and move `cur` from `a` to
     `b` during a wait for the first range. It updates `a/f`, but removes `b/f.blockfetch-kept`, which
     belongs to another file. Rule 12 forbids that.

2. **A file that's made private during an update is readable by everyone afterwards.**
   - Input: `f` has mode 644. While `update URL f` is downloading a range, or waiting for a busy one, run
     `chmod 600 f`.
   - Right: mode 600, or a failure that leaves the file. NOTES.md says that the file keeps its
     permissions, and a wait can last for hours.
   - Seen: exit 0, no warning, and mode 644. A change of the file's group is undone too.

3. **A mirror on the publisher's server can supply the list, and take the file back to yesterday.**
   - Input: the office and `/data` have today's edition. `/mirror/data` and `/mirror/data.blocks` on the
     same server have yesterday's, and `/data.blocks` redirects to `/mirror/data.blocks`. Run
     `update http://HOST/data f --mirror http://HOST/mirror/data`.
   - Right: exit 1, with the file unchanged. NOTES.md says that the update fails if the publisher's list
     "is redirected to a mirror", and elsewhere allows for a mirror on the publisher's server.
   - Seen: one line about a bad block from the publisher, exit 0, and yesterday's edition in `f`.

4. **A warning names the wrong cause.**
   - Input: `ln f f.blockfetch-kept`, and then `update URL f`.
   - Right: a warning that the kept file has a second hard link.
   - Seen: `it's a symbolic link, which isn't followed`. The update succeeds.

### Gaps for the owner to decide

I saw each of these. README.md or NOTES.md gives most of them, but they could hurt a user.

- **Damaged gzip breaks both of the ticket's rules (13 and 14).** The list's request got 503 with
  `Retry-After: 3600`, `Content-Encoding: gzip` and a plain page. It was sent three times in 0.2 s, and the
  update failed. A good gzip page that has no length and is cut short isn't waited for either.
- **`--wait-if-busy` can fail an update that succeeds without it (rule 5).** `/data` asks for a day's
  wait, and `--mirror` is `/m` on that server, which redirects to a good copy at `/m2`. The redirect is
  refused, the only reason given is `it answered with status 302`, and the exit code is 1. A too busy
  mirror stops the publisher's redirects in the same way.
- **A busy mirror holds up a healthy publisher.** The publisher's connection broke once, and the mirror
  asked for five hours. The update began that wait, with the file locked, and didn't ask the publisher again.
- **Maintenance that brings a new edition fails the update (rule 14).** A range is busy, the publisher
  replaces the file meanwhile, and after the whole wait the update exits with 1. The next one starts afresh.
- **A forgotten `index` can leave yesterday's file, with exit 0.** That's so if the new edition has the
  same length, or if the one request for the length gets a busy answer.
- **Kept bytes block a first download from a server that ignores ranges.** After one broken connection,
  the next update asks from the middle and fails too. `--no-resume` succeeds, but no message suggests it.
- **An old `Date` lengthens a wait.** A cached busy answer with a `Date` seven hours old, an `Age` to match
  and a `Retry-After` date five seconds ahead was given up as `busy for too long`.
- **Equal blocks are each downloaded, though the first is already kept (rule 10).** A first download of
  one block repeated 1,000 times fetched all 1,000.
- **After a kill, the hidden unfinished copy stays until an update gets as far as saving.** NOTES.md says
  that the next update removes it, but one that got no list didn't. It can be as large as the file.

The limit of 16 false matches took crafted input to reach, and cost one block.
