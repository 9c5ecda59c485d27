# Notes

## Rules that must always hold
1. My old file stays untouched until the new one has the length and checksum that the list gives.
2. Every byte of the new file comes from exactly one piece, which was either reused or downloaded, and the
   two counts that I'm told of add up to its length.
3. I never get a file with a wrong byte, or one that mixes two editions, whatever was sent or kept.
4. I don't download a full block that my old file or the kept file held intact when the update searched
   them, even at a shifted position. The exceptions are a small gap between two missing ranges, a block whose
   rolling checksum has matched the wrong bytes 16 times in that file, and a kept block that's then lost.
5. One bad server doesn't stop my update if a mirror that serves ranges has each block that's asked for,
   unless that mirror's redirect is refused because a server was too busy.
6. No server can keep an update waiting without end, though a slow or busy one can make it take days.
7. With `--wait-if-busy`, a request that got a busy answer isn't sent to that server again sooner than it
   asked. So an hour's maintenance that's announced that way doesn't fail an update, unless it brings a new edition.
8. Two updates of one file never run at once.
9. An update changes only the file that it started on, and that file's own files beside it.
10. An update never gives back access that I took away before its last look.
11. `index` never destroys a file that's neither empty nor a list, unless that's put at LIST while it saves.
12. `index` never succeeds with the list of a file that was replaced while it read.

## Other rules that a user would notice

### The list
- The list alone defines an edition: a block belongs to it if it has the SHA-256 that the list gives for
  its place. ETags and dates aren't used. So a stale mirror may supply a block that's the same in both
  editions, unless it says that its file has another length.
- The list gets three tries, and is refused at its first wrong line, without fetching the rest. A redirect to
  a mirror's list ends the tries, and a busy answer from there isn't waited for. The publisher's own list
  address never counts as a mirror's, nor does the one that `--list` names.
- The publisher's length is asked for by one HEAD request, which has 30 seconds. Only a status of 200
  counts, and not with an `Age` above 0, with a `Content-Encoding`, or after a redirect to any other server.
  Nor does it after a redirect to a mirror's address, if that's spelled as on the command line, up to any query.
- `index` writes to a device, and to standard output or standard error by its name in /dev, whatever
  that leads to. It doesn't write to a named pipe, or over a file that it may not read.

### Servers
- After a fault, the next server is asked for the rest of the range, and it stays in use until it fails too.
  Each fault is a line on standard error. A response that brought a good block counts as having done so,
  however it then ends.
- A response that has only the start of a range is a fault, but its whole blocks are kept. So a server that
  never sends a whole block at once is of no use. One that ignores ranges serves only a range at the file's start.
- Within a try, a request that gets no answer, a 429, 500, 502, 503 or 504 is sent up to three times.
- A server may be silent for 30 seconds. A try has two minutes, and a second more for each whole KiB of the
  block, or of the list that has come, counted after gzip is undone. One that runs out is reported as
  `it was too slow`. A server that keeps within the limit is kept, even if a mirror would be much quicker.
- A server's first try at a block may come from a cache. Its later ones ask for a fresh copy, as the
  request for the list does. That header isn't passed on by a redirect to another server.
- Redirects are followed, up to five, but only to servers that the command line names, and for the list
  only to the server of the URL or of `--list`. The scheme and port have to match too, so give the https
  address of a site that redirects to it. No proxy is used.

### `--wait-if-busy`
- A busy answer is a 429 or 503 with a readable `Retry-After`, even if its page breaks off or stalls. The
  exceptions are the answer about the publisher's length, and the list's with damaged gzip, whose headers the
  HTTP client hides. Any other error page that can't be read to its end is reported as a broken connection.
- A date is measured from the answer's own `Date`, or by my clock if there's no readable one. After the wait,
  the same try starts afresh, with all of its time and its three sends.
- A server is given up as soon as it asks for a wait that would end over six hours after that try's first busy
  answer, and is reported as `it's busy for too long`. For the list, the update fails. For a range, neither that
  address nor the one that it redirected to is asked again, but another mirror on the same server is.

### Files
- A short last block is only looked for at a file's end, at its own offset, and after the block before it.
- If a block of the old file changes between being found and being copied, the update fails. A kept block
  that changes then, or can't be read, is downloaded by a request of its own.
- The file is rewritten even if it was up to date.
- The lock's file and the kept file are beside the file that a symbolic link leads to. If that file's name has
  over 239 bytes, theirs have its SHA-256 in its place. Two hard links to a file count as two files, since an
  update replaces only one of them, unless their locks' files are linked too.
- Any user may write the lock's file. On a disk without locks, or with a symbolic link at that name, an update fails.
- Ctrl-C, SIGTERM and SIGHUP remove the unfinished copy. Until it's whole, only its owner may read the copy of
  an existing file, so after a kill only their update or root's can remove it.

### What's kept
- The kept file is made at the first downloaded block. Its owner is the user who runs the update, or under root
  the owner of my file. It isn't synced, so a power cut may lose any of it.
- Kept blocks count as held, for joining ranges and for having nothing to download.
- Trouble with the kept file never fails an update. A symbolic link, a folder or a device in its place isn't
  used. One that has a second hard link or another owner is read, but isn't added to. A file that can't be read
  or written isn't trimmed either. A successful update removes any of those but a folder.
- Keeping stops, with the one warning, before it would take the disk space that the new file needs, and
  1 MiB more.
- Kept bytes are dropped only when there would be more than twice the edition's length. Then one copy of
  each of the edition's blocks stays, even if my old file holds it too. If there's already too much when
  the list comes, a signal waits up to five seconds for that trim.
- An update that's locked out, or gets no list, leaves what's kept as it is. But `--no-resume` discards it
  before asking for the list.

### The report
- It counts bytes of the new file. A joined gap counts as downloaded, and the list and any bad bytes that were
  thrown away don't count. A block that's both kept and in my old file is taken from the old file, and isn't
  counted as kept.
- The N of `kept N downloaded bytes` is what this update added. So a retry that downloads nothing prints
  no such line, though the earlier bytes are still kept.
- If the report can't be printed, the exit code is 101, though the file has been updated.
