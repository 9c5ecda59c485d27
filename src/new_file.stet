// Writes the new file. This is the only place that does, and it trusts no block that it's given.
import file_changes { Writer }
import io
import sha256
import ./block_list { Block, BlockList }
import ./draft
import ./kept { Kept }
import ./old_file { OldFile }
import ./own_files { OwnFiles }
import ./plan { Piece, Plan }

// Bytes of the new file, by where they came from. `reused_from_kept` is a part of `reused`.
pub data Totals { reused: Size = 0, downloaded: Size = 0, reused_from_kept: Size = 0 }

// Each byte of the file is counted once, and by where its piece comes from, except that a kept
// block that was lost counts as downloaded.
pub spec fn Totals.is_right(self, list: BlockList, plan: Plan) -> Bool {
  @reused + @downloaded == list.length
    and @downloaded + @reused_from_kept
      == bytes_to_download(list, plan.pieces) + bytes_kept(list, plan.pieces)
    and is_all_but_lost(@reused_from_kept, bytes_kept(list, plan.pieces))
}

spec fn is_all_but_lost(used: Int, planned: Int) -> Bool {
  if is_lost returned true { used < planned } else { used == planned }
}

spec fn bytes_kept(list: BlockList, pieces: [Piece]) -> Int {
  pieces.sum(piece => if piece.source is :kept {
    bytes_in(list, piece.first, piece.end)
  } else {
    0
  })
}

spec fn bytes_to_download(list: BlockList, pieces: [Piece]) -> Int {
  pieces.sum(piece => if piece.source is :server {
    bytes_in(list, piece.first, piece.end)
  } else {
    0
  })
}

spec fn bytes_in(list: BlockList, first: Int, end: Int) -> Int {
  min(end * list.block_size, list.length) - min(first * list.block_size, list.length)
}

// `wrong_file` means that the list contradicts itself: each block fits it, but the whole doesn't.
pub type Mismatch = wrong_block(offset: Size) | wrong_file

// Replaces `old_copy` with the list's edition, or else leaves it as it is. `supply` is
// asked for each block of each piece, in order. If a kept block is wrong, it's asked again, to
// download just that one.
pub fn save<E>(
  own: OwnFiles,
  old_copy: OldFile,
  list: BlockList,
  plan: Plan,
  supply: fn(Piece, Size) -> Block fails E | io.Error,
) -> Totals fails E | Mismatch | own_files.Replaced | draft.AccessChanged | io.Error {
  claim never uses files except [files.read, draft.save, assemble, Kept.add]
  claim draft.save.calls.size <= 1
  claim before draft.save(place, replaced, _) { place == own and replaced == old_copy }
  claim if succeeds { draft.save returned _ }
  claim if succeeds { result.is_right(list, plan) }

  var totals = Totals {}
  draft.save(own, old_copy, out => {
    // The save replaces the old file only if this closure succeeds.
    claim if succeeds { has_written_edition(out, list) }

    totals = assemble(list, plan, supply, edit out)
  })

  totals
}

// The writes have filled the file from its start to its end, and together they have the list's
// length and SHA-256.
spec fn has_written_edition(out: Writer, list: BlockList) -> Bool {
  out.position() == list.length and any contents: List<u8> {
    contents.size == list.length
      and sha256.sha256_of(contents) == list.sha256
      and has_written(contents)
  }
}

// Each write so far has put there just what `contents` has at that place.
spec fn has_written(contents: [u8]) -> Bool {
  every Writer.add(out, bytes) returned _ {
    appears_at(contents, bytes, out.position() - bytes.size)
  }
}

fn assemble<E>(
  list: BlockList,
  plan: Plan,
  supply: fn(Piece, Size) -> Block fails E | io.Error,
  edit out: Writer,
) -> Totals fails E | Mismatch | io.Error {
  require plan.block_count == list.blocks.size, out.position() == 0
  claim never uses files except [files.read, Writer.add, Kept.add]

  // Each block is written once, in its place, and only if it's the one that this edition has there.
  claim before Writer.add(writer, bytes) {
    index = Writer.add.calls.size
    index < list.blocks.size
      and writer.position() == index * list.block_size
      and sha256.sha256_of(bytes) == list.blocks[index].sha256
  }

  claim if succeeds {
    Writer.add.calls.size == list.blocks.size and Writer.add never failed
  }

  claim if succeeds { has_written_edition(out, list) }
  claim if succeeds { result.is_right(list, plan) }

  var whole = sha256.Sha256.new(), totals = Totals {}
  spec var written: [u8] = []
  for at, piece in plan.pieces {
    invariant Writer.add.calls.size == if at == 0 { 0 } else { plan.pieces[at - 1].end }
    invariant written.size == list.offset_of(if at == 0 { 0 } else { plan.pieces[at - 1].end })
    invariant whole.has_input(written) and has_written(written) and Writer.add never failed
    invariant written.size == out.position()
    invariant written.size == totals.reused + totals.downloaded
    invariant totals.downloaded + totals.reused_from_kept
      == bytes_to_download(list, plan.pieces[..at]) + bytes_kept(list, plan.pieces[..at])
    invariant is_all_but_lost(totals.reused_from_kept, bytes_kept(list, plan.pieces[..at]))

    spec earlier = totals.downloaded + totals.reused_from_kept
    spec earlier_kept = bytes_kept(list, plan.pieces[..at])
    for index in piece.first..piece.end {
      invariant Writer.add.calls.size == index
      invariant written.size == list.offset_of(index)
      invariant whole.has_input(written) and has_written(written) and Writer.add never failed
      invariant written.size == out.position()
      invariant written.size == totals.reused + totals.downloaded
      invariant totals.downloaded + totals.reused_from_kept
        == earlier
          + if piece.source is :old_file(_) {
            0
          } else {
            written.size - list.offset_of(piece.first)
          }

      invariant is_all_but_lost(
        totals.reused_from_kept,
        earlier_kept
          + if piece.source is :kept { written.size - list.offset_of(piece.first) } else { 0 },
      )

      var source = piece.source, block = supply(piece, index)
      if source is :kept and is_lost(list, index, block) {
        source = :server
        block = supply(Piece { first: index, end: index + 1, source }, index)
      }

      if not list.has_block(index, block) { fail Mismatch.wrong_block(list.offset_of(index)) }

      prove list.offset_of(index) + block.bytes.size == list.offset_of(index + 1)
      write(edit out, block.bytes)
      whole.add(block.bytes)
      spec written += block.bytes

      if source is :kept { totals.reused_from_kept += block.bytes.size }
      match source {
        :old_file(_) | :kept => totals.reused += block.bytes.size
        :server => totals.downloaded += block.bytes.size
      }
    }
  }

  if totals.reused + totals.downloaded != list.length or whole.digest() != list.sha256 {
    fail Mismatch.wrong_file
  }

  totals
}

// Whether a kept block has changed or become unreadable since it was found.
fn is_lost(list: BlockList, index: Size, block: Block) -> Bool {
  require index < list.blocks.size
  claim result == not list.has_block(index, block)

  not list.has_block(index, block)
}

// A proof that names the calls of `Writer.add` doesn't look inside it, and needs this claim
// instead.
fn write(edit out: Writer, bytes: [u8]) fails io.Error {
  claim if succeeds { out.position() == (old out).position() + bytes.size }

  out.add(bytes)
}
