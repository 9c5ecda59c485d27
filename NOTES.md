# Notes

## Rules that must always hold
1. My old file stays untouched until the new one has the length and checksum that the publisher gave.
2. Every byte of the new file comes from exactly one piece, which was either reused or downloaded.
3. I never get a file that mixes two editions.
4. I don't download what my old file already holds, even at a shifted position, except for a small
   gap between two missing ranges.
5. One bad server doesn't stop my update if a mirror that serves ranges has the piece.
6. The reused and downloaded bytes that I'm told of add up to the new file's length.
7. `index` never destroys a file that isn't a list.
8. No server can keep an update waiting without end.
9. Two updates of one file never run at once.
10. I don't download again a full block that's kept intact, except in a small gap between missing ranges.
11. Nothing that's kept ever puts a wrong byte, or another edition's, in my file.
12. An update changes only the file that it started on, and that file's own files beside it.
13. With `--wait-if-busy`, a request that got a busy answer isn't sent to that server again sooner than it
    asked.
14. An hour's announced maintenance doesn't fail an update that has `--wait-if-busy`.
15. `index` never succeeds with the list of a file that was replaced while it read.
16. An update never gives back access that I took away.

## Other rules that a user would notice
- The list's format is our own, and README.md gives it.
- The list alone defines an edition: a block belongs to it if it has the SHA-256 that the list gives for
  its place. ETags and dates aren't used. So a stale mirror may supply a block that's the same in both
  editions, unless it says that its file has another length.
- The list never comes from a mirror, unless `--list` names one. If the publisher's list can't be
  fetched, or is redirected to a mirror, the update fails. After such a redirect the list gets no more
  tries, and a busy answer from that mirror isn't waited for.
- A server that ignores ranges is a bad server. It's used only for a range at the file's start.
- `index` writes to a device, and to standard output or standard error by its name in /dev, whatever
  that leads to. It doesn't write to a named pipe, or over a file that it may not read.
- The report counts bytes of the new file. A joined gap counts as downloaded, and the list and any
  bad bytes that were thrown away don't count. A block that's both kept and in my old file is taken from
  the old file, and isn't counted as kept.
- The publisher is asked first. After a fault, the next server is asked for the rest of the range, and
  it stays in use until it fails too. Each fault is a line on standard error.
- When servers are passed over, a response counts as having brought a good block however it then ends, even
  with a damaged block or a silence.
- Each server gets three tries at a block, and the list gets three. Within a try, a request that gets
  no answer, a 429, 500, 502, 503 or 504 is sent up to three times. A server may be silent for 30 seconds.
- With `--wait-if-busy`, a 429 or 503 with a readable `Retry-After` is a busy answer, except to the request
  for the publisher's length. It's waited for even if a mirror is free. Then the same try starts afresh,
  with all of its time and its three sends.
- A busy answer counts even if its page breaks off or stalls, but not if it's the list's and has damaged
  gzip, since the HTTP client then hides the headers. With the option, any other error page that can't be
  read to its end is reported as a broken connection, whatever the cause.
- A date in `Retry-After` is measured from the answer's own `Date`, so the two clocks needn't agree.
  Without a readable `Date`, it's measured by my clock.
- A try doesn't start a wait that would end over six hours after its first busy answer. The limit is for
  each try, so a server that's busy before every range but then serves it can take longer in all.
- A server that's busy past the six hours is given up as soon as it asks for that wait, and is reported as
  `it's busy for too long`. For the list, the update fails. For a range, the next server is asked, and that
  address isn't asked again in this update, nor is the one that it redirected to. A mirror on the server
  that answered is still asked, but no redirect to or from that server is followed.
- A server's first try at a block may come from a cache. Its later ones ask for a fresh copy, as the
  request for the list does. That header isn't passed on by a redirect to another server.
- Every try at a block has two minutes, and a second more for each whole KiB in the block. A try at the
  list has two minutes, and a second more for each whole KiB of it that has come, counted after gzip is
  undone. A try that runs out is reported as `it was too slow`. A server that keeps within the limit is
  kept, even if a mirror would be much quicker.
- The publisher's length is asked for by one HEAD request, which has 30 seconds. Only a status of 200
  counts, and not with an `Age` above 0, with a `Content-Encoding`, or after a redirect to a mirror or
  to any other server.
- If the publisher replaces the file during an update, and no mirror has the blocks still needed, the
  update fails. The next one starts from the new list.
- A response that has only the start of a range is a fault, but its whole blocks are kept. So a server
  that never sends a whole block at once is of no use.
- Redirects are followed, up to five, but only to servers that the command line names, and for the list
  only to the server of the URL or of `--list`. The scheme and port have to match too, so give the https
  address of a site that redirects to it. No proxy is used.
- A list is refused at its first wrong line, and the rest isn't fetched.
- A short last block is only looked for at the old file's end, at its own offset, and after the block
  before it. Otherwise it's downloaded.
- A block is downloaded once its rolling checksum has matched the wrong bytes 16 times in the old file.
- What's kept is searched as the old file is, so the two rules above hold there too. Kept blocks count as
  held, for joining ranges and for having nothing to download.
- If a block of the old file changes between being found and being copied, the update fails.
  A kept block that changes then, or can't be read, is downloaded by a request of its own.
- The file is rewritten even if it was up to date, and keeps its permissions.
- The lock's file is beside the file that a symbolic link leads to, and any user may write it. If FILE's
  name has over 239 bytes, the lock's has its SHA-256 in its place. Two hard links count as two files,
  since an update replaces only one of them. On a disk without locks, or with a symbolic link at the
  lock's name, an update fails.
- The kept file is placed and named as the lock's is. It's made at the first downloaded block, and only
  its owner may read it. That's the user who runs the update, or under root the owner of my file.
- The N of `kept N downloaded bytes` is what this update added. So a retry that downloads nothing prints
  no such line, though the earlier bytes are still kept.
- The kept file isn't synced, so a power cut may lose any of it.
- Trouble with the kept file is one warning, and never fails an update. A symbolic link, a folder or a
  device in its place isn't used. One that has a second hard link or another owner is read, but isn't
  added to. A file that can't be read or written isn't trimmed either. A successful update removes any of
  those but a folder.
- Keeping stops, with that warning, before it would take the disk space that the new file needs, and
  1 MiB more.
- Kept bytes are dropped only when there would be more than twice the edition's length. Then one copy of
  each of the edition's blocks stays, even if my old file holds it too. If there's already too much when
  the list comes, a signal waits up to five seconds for that trim.
- An update that's locked out, or gets no list, leaves what's kept as it is. But `--no-resume` discards it
  before asking for the list.
- If the report can't be printed, the exit code is 101, though the file has been updated.
- Ctrl-C, SIGTERM and SIGHUP remove the unfinished copy. After a kill, the next update removes it. Until
  it's whole, only its owner may read the copy of an existing file, so that update has to be theirs or root's.
