// The publisher's side: makes the block list for a file.
import io
import sha256
import ./block_list { BlockList, BlockSize, Checksums }

pub type TooManyBlocks {}

// Small blocks make the list long, and large ones make each change costly. The square root of the
// length balances the two.
fn default_block_size(length: Size) -> BlockSize {
  var size = 4096
  while size < block_list.max_block_size and size * size < length { size *= 2 }
  size
}

// Fails if the file changes meanwhile, since the list would then describe no edition at all.
pub fn make_list(path: Path, chosen_block_size: BlockSize?) -> BlockList {
  file = io.open(path)
  file.fail_if_changed(() => {
    length = file.size()
    block_size = chosen_block_size else default_block_size(length)
    if length.ceil_div(block_size) > block_list.max_blocks { fail TooManyBlocks {} }

    var whole = sha256.Sha256.new(), blocks = List<Checksums>()
    var buffer = List.filled(block_size, u8(0))
    for at in 0..length by block_size {
      size = min(block_size, length - at)
      if file.read_at(at, edit buffer[..size]) < size { fail file.error(:changed) }
      whole.add(buffer[..size])
      blocks.push(Checksums.of(buffer[..size]))
    }

    BlockList { length, block_size, sha256: whole.digest(), blocks }
  })
}

expect default_block_size(0) == 4096
expect default_block_size(1 << 30) == 1 << 15
expect default_block_size((1 << 30) + 1) == 1 << 16
expect default_block_size(1 << 55) == block_list.max_block_size
