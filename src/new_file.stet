// Writes the new file. This is the only place that does, and it trusts no block that it's given.
import io
import sha256
import ./block_list { Block, BlockList }
import ./plan { Piece, Plan }

// Bytes of the new file, by where they came from.
pub data Totals { reused: Size = 0, downloaded: Size = 0 }

// `wrong_file` means that the list contradicts itself: each block fits it, but the whole doesn't.
pub type Mismatch = wrong_block(offset: Size) | wrong_file

// Replaces the file at `path` with the list's edition, or else leaves it as it is. `supply` is
// asked for each block of each piece, in order.
pub fn save<E>(
  path: Path,
  list: BlockList,
  plan: Plan,
  supply: fn(Piece, Size) -> Block fails E | io.Error,
) -> Totals fails E | Mismatch | io.Error {
  claim never uses files except [files.read, io.save_with]
  claim io.save_with.calls.size <= 1
  claim if succeeds { result.reused + result.downloaded == list.length }

  var totals = Totals {}
  io.save_with(path, add => {
    // The save replaces the old file only if this closure succeeds.
    claim if succeeds { assemble returned _ }

    totals = assemble(list, plan, supply, add).totals
  })

  totals
}

data Assembled { totals: Totals, written: ProofOnly<List<u8>> }

fn assemble<E>(
  list: BlockList,
  plan: Plan,
  supply: fn(Piece, Size) -> Block fails E | io.Error,
  add: fn([u8]) fails io.Error,
) -> Assembled fails E | Mismatch | io.Error {
  require plan.block_count == list.blocks.size

  // Each block is written once, in order, and only if it's the one that this edition has there.
  claim before write_block(_, bytes) {
    write_block.calls.size < list.blocks.size
      and sha256.sha256_of(bytes) == list.blocks[write_block.calls.size].sha256
  }

  claim if succeeds { write_block.calls.size == list.blocks.size }

  claim if succeeds {
    result.written.size == list.length
      and sha256.sha256_of(result.written) == list.sha256
      and result.totals.reused + result.totals.downloaded == list.length
  }

  var whole = sha256.Sha256.new(), totals = Totals {}
  spec var written: [u8] = []
  for at, piece in plan.pieces {
    invariant write_block.calls.size == if at == 0 { 0 } else { plan.pieces[at - 1].end }

    for index in piece.first..piece.end {
      invariant write_block.calls.size == index
      invariant whole.has_input(written) and written.size == totals.reused + totals.downloaded

      block = supply(piece, index)
      if not list.has_block(index, block) { fail Mismatch.wrong_block(list.offset_of(index)) }

      write_block(add, block.bytes)
      whole.add(block.bytes)
      spec written += block.bytes

      match piece.source {
        :old_file(_) => totals.reused += block.bytes.size
        :server => totals.downloaded += block.bytes.size
      }
    }
  }

  if totals.reused + totals.downloaded != list.length or whole.digest() != list.sha256 {
    fail Mismatch.wrong_file
  }

  Assembled { totals, written: proof_only(written) }
}

// This has a name so that claims can refer to it.
fn write_block(add: fn([u8]) fails io.Error, bytes: [u8]) fails io.Error { add(bytes) }
