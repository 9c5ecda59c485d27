# Notes

## Open questions about the spec
- **What does the publisher's list look like?** The spec gives no format, so README.md defines one,
  and an `index` command writes it. A publisher with a format of its own would need another reader.
- **What makes two ranges the same edition?** Here the list alone defines the edition: a block belongs
  to it if it has the SHA-256 that the list gives for its place. ETags and dates aren't used, since
  mirrors don't agree on them. So a stale mirror may supply a block that's the same in both editions.
- **May the list come from a mirror?** Here it may not, because a stale mirror would silently take the
  office back to an older file. If the publisher's list can't be fetched, or is redirected to a mirror,
  the update fails. An office that trusts a mirror's list can name it by `--list`.
- **When is a slow server a bad one?** The spec doesn't say. Here it's passed over below about 1 KiB a
  second. One that's only a little faster is kept, even if a mirror would be much quicker.

## Rules that must always hold
1. My old file stays untouched until the new one has the length and checksum that the publisher gave.
2. Every byte of the new file comes from exactly one piece, which was either reused or downloaded.
3. I never get a file that mixes two editions.
4. I don't download what my old file already holds, even at a shifted position, except for a small
   gap between two missing ranges.
5. One bad server doesn't stop my update if a mirror has the piece.
6. The reused and downloaded bytes that I'm told of add up to the new file's length.

## Other rules that a user would notice
- The report counts bytes of the new file. A joined gap counts as downloaded, and the list and any
  bad bytes that were thrown away don't count.
- The publisher is asked first. After a fault, the next server is asked for the rest of the range, and
  it stays in use until it fails too. Each fault is a line on standard error.
- Each server gets three tries at a block, and the list gets three. Within a try, a request that gets
  no answer, a 429, 500, 502, 503 or 504 is sent up to three times. A server may be silent for 30 seconds.
- If there's a mirror, a server's first two tries at a block may each take two minutes, and a second more
  for each KiB in the block. Its last try may take as long as it needs.
- If the publisher replaces the file during an update, and no mirror has the blocks still needed, the
  update fails. A failed update keeps nothing, and the next one starts from the new list.
- A server that answers a range request with the whole file is used only for a range at the file's start.
- Redirects are followed, up to five, but only to servers that the command line names, and for the list
  only to the server of the URL or of `--list`. No proxy is used.
- A short last block is only looked for at the old file's end, at its own offset, and after the block
  before it. Otherwise it's downloaded.
- A block is downloaded once its rolling checksum has matched the wrong bytes 16 times in the old file.
- If a block of the old file changes between being found and being copied, the update fails.
- The file is rewritten even if it was up to date, and keeps its permissions. Of two updates at once,
  the last to finish wins.
- Ctrl-C, SIGTERM and SIGHUP remove the unfinished copy. After a kill, the next update removes it.
