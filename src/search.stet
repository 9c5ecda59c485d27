// Finds the new edition's blocks in the old file, at any offset.
import io
import sha256
import ./block_list { BlockList, Checksums }
import ./filter { Filter }
import ./old_file { OldFile }
import ./rolling

// A rolling checksum is no longer looked for once it has matched the wrong bytes this often, and
// its block is downloaded. Otherwise a long run of such bytes would be hashed at every offset.
const max_false_matches = 16

// Returns, for each block of the list, an offset at which the old file holds it. Each read of the
// file covers `step` offsets.
pub fn find_blocks(list: BlockList, old_file: OldFile, step: Size = 1 << 22) -> List<Size?>
    fails io.Error {
  require step > 0

  full_blocks = list.blocks[..list.length / list.block_size]
  var search = Search.new(full_blocks, list.block_size)

  // Reads overlap by a block less a byte, so that each window is wholly in one of them.
  stride = max(step, list.block_size)
  var buffer = List.filled(min(stride + list.block_size - 1, old_file.length), u8(0))
  for at in 0..old_file.length - list.block_size + 1 by stride {
    if search.watched.is_empty() { break }
    size = min(buffer.size, old_file.length - at)
    old_file.read(at, edit buffer[..size])
    search.scan(buffer[..size], at)
  }

  var places: List<Size?> = full_blocks.map(block => search.found.get(block))
  if places.size < list.blocks.size { places.push(find_short_block(list, old_file, places)) }
  places
}

// A short last block would need a pass of its own, which could save less than one block. So it's
// only looked for where it's likely: at the old file's end, and after the block before it.
fn find_short_block(list: BlockList, old_file: OldFile, places: [Size?]) -> Size? {
  block = places.size
  var bytes = List.filled(list.size_of(block), u8(0))
  var likely: List<Int> = [old_file.length - bytes.size, list.offset_of(block)]
  if places.last() is some(some(before)) { likely.push(before + list.block_size) }

  for at in likely {
    if not (0 <= at <= old_file.length - bytes.size) { continue }
    old_file.read(at, edit bytes)
    if sha256.sha256(bytes) == list.blocks[block].sha256 { return at }
  }

  none
}

// `watched` has the rolling checksums of the blocks that are still wanted.
type Search {
  block_size: Size,
  slider: rolling.Slider,
  wanted: Set<Checksums>,
  found: Map<Checksums, Size> = Map(),
  watched: Map<u64, Watch>,
  filter: Filter,
}
  claim every sum, _ in @watched { @filter.sums.has(sum) }

type Watch { blocks_wanted: Int = 0, false_matches: Int = 0 }

fn Search.new(blocks: [Checksums], block_size: Size) -> Search {
  wanted = Set.of(blocks)
  var watched = Map<u64, Watch>()
  for block in wanted {
    watched.get_or_insert(block.rolling, Watch {}).blocks_wanted += 1
  }

  slider = rolling.Slider.new(block_size)
  Search { block_size, slider, wanted, filter: Filter.of(watched.keys()), watched }
}

// Tries every window of `bytes`, which are at `offset` in the old file. It doesn't jump over a
// block that it finds, since another may overlap it.
fn Search.scan(edit self, bytes: [u8], offset: Size) {
  size = @block_size
  var sum = rolling.checksum(bytes[..size])
  @try_window(bytes[..size], sum, offset)

  // In a run of equal bytes the checksum stays the same, and one lookup will do for all of it.
  var unwatched: u64? = none
  for at in 1..bytes.size - size + 1 {
    sum = @slider.slide(sum, bytes[at - 1], bytes[at - 1 + size])
    if @filter.may_have(sum) and sum != unwatched {
      if not @watched.has(sum) { unwatched = sum }
      @try_window(bytes[at..at + size], sum, offset + at)
    }
  }
}

fn Search.try_window(edit self, window: [u8], sum: u64, offset: Size) {
  edit watch = @watched.get(sum) else return
  checksums = Checksums { rolling: sum, sha256: sha256.sha256(window) }
  if @wanted.swap_remove(checksums) {
    @found[checksums] = offset
    watch.blocks_wanted -= 1
  } else {
    watch.false_matches += 1
  }

  if watch.blocks_wanted == 0 or watch.false_matches == max_false_matches {
    _ = @watched.swap_remove(sum)
    @filter.remove(sum)
  }
}
