# Notes

## Open questions about the spec
- **What does the publisher's list look like?** The spec gives no format, so README.md defines one,
  and an `index` command writes it. A publisher with a format of its own would need another reader.
- **What makes two ranges the same edition?** Here the list alone defines the edition: a block belongs
  to it if it has the SHA-256 that the list gives for its place. ETags and dates aren't used, since
  mirrors don't agree on them. So a stale mirror may supply a block that's the same in both editions.
- **May the list come from a mirror?** Here it may not, because a stale mirror would silently take the
  office back to an older file. If the publisher's list can't be fetched, the update fails.

## Rules that must always hold
1. My old file stays untouched until the new one has the length and checksum that the publisher gave.
2. Every byte of the new file comes from exactly one piece, which was either reused or downloaded.
3. I never get a file that mixes two editions.
4. I don't download what my old file already holds, even at a shifted position, except for a small
   gap between two missing ranges.
5. One bad server doesn't stop my update if a mirror has the piece.
6. The reused and downloaded bytes that I'm told of add up to the new file's length.
