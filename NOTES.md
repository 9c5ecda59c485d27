# Notes

## Open questions about the spec
None.

## Rules that must always hold
1. My old file stays untouched until the new one has the length and checksum that the publisher gave.
2. Every byte of the new file comes from exactly one piece, which was either reused or downloaded.
3. I never get a file that mixes two editions.
4. I don't download what my old file already holds, even at a shifted position, except for a small
   gap between two missing ranges.
5. One bad server doesn't stop my update if a mirror that serves ranges has the piece.
6. The reused and downloaded bytes that I'm told of add up to the new file's length.
7. `index` never destroys a file that isn't a list.
8. No server can keep an update waiting without end.
9. Two updates of one file never run at once.

## Other rules that a user would notice
- The list's format is our own, and README.md gives it.
- The list alone defines an edition: a block belongs to it if it has the SHA-256 that the list gives for
  its place. ETags and dates aren't used. So a stale mirror may supply a block that's the same in both
  editions, unless it says that its file has another length.
- The list never comes from a mirror, unless `--list` names one. If the publisher's list can't be
  fetched, or is redirected to a mirror, the update fails.
- A server that ignores ranges is a bad server. It's used only for a range at the file's start.
- `index` writes to a device, and to standard output or standard error by its name in /dev, whatever
  that leads to. It doesn't write to a named pipe, or over a file that it may not read.
- The report counts bytes of the new file. A joined gap counts as downloaded, and the list and any
  bad bytes that were thrown away don't count.
- The publisher is asked first. After a fault, the next server is asked for the rest of the range, and
  it stays in use until it fails too. Each fault is a line on standard error.
- Each server gets three tries at a block, and the list gets three. Within a try, a request that gets
  no answer, a 429, 500, 502, 503 or 504 is sent up to three times. A server may be silent for 30 seconds.
- A server's first try at a block may come from a cache. Its later ones ask for a fresh copy, as the
  request for the list does. That header isn't passed on by a redirect to another server.
- Every try at a block has two minutes, and a second more for each whole KiB in the block. A try at the
  list has two minutes, and a second more for each whole KiB of it that has come, counted after gzip is
  undone. A try that runs out is reported as `it was too slow`. A server that keeps within the limit is
  kept, even if a mirror would be much quicker.
- The publisher's length is asked for by one HEAD request, which has 30 seconds. Only a status of 200
  counts, and not with an `Age` above 0, with a `Content-Encoding`, or after a redirect to a mirror or
  to any other server.
- If the publisher replaces the file during an update, and no mirror has the blocks still needed, the
  update fails. A failed update keeps nothing, and the next one starts from the new list.
- A response that has only the start of a range is a fault, but its whole blocks are kept. So a server
  that never sends a whole block at once is of no use.
- Redirects are followed, up to five, but only to servers that the command line names, and for the list
  only to the server of the URL or of `--list`. The scheme and port have to match too, so give the https
  address of a site that redirects to it. No proxy is used.
- A list is refused at its first wrong line, and the rest isn't fetched.
- A short last block is only looked for at the old file's end, at its own offset, and after the block
  before it. Otherwise it's downloaded.
- A block is downloaded once its rolling checksum has matched the wrong bytes 16 times in the old file.
- If a block of the old file changes between being found and being copied, the update fails.
- The file is rewritten even if it was up to date, and keeps its permissions.
- The lock's file is beside the file that a symbolic link leads to, and any user may write it. If FILE's
  name has over 239 bytes, the lock's has its SHA-256 in its place. Two hard links count as two files,
  since an update replaces only one of them. On a disk without locks, an update fails.
- If the report can't be printed, the exit code is 101, though the file has been updated.
- Ctrl-C, SIGTERM and SIGHUP remove the unfinished copy. After a kill, the next update removes it.
