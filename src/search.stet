// Finds the new edition's blocks in the old file, at any offset.
import io
import sha256
import ./block_list { BlockList, Checksums, checksums_of }
import ./filter { Filter }
import ./old_file { OldFile }
import ./rolling

// A rolling checksum is no longer looked for once it has matched the wrong bytes this often, and
// its block is downloaded. Otherwise a long run of such bytes would be hashed at every offset.
const max_false_matches = 16

// Returns, for each block of the list, an offset at which the old file holds it. Each read of the
// file covers `step` offsets.
pub fn find_blocks(list: BlockList, old_file: OldFile, step: Size = 1 << 22) -> List<Size?>
    fails io.Error {
  require step > 0
  claim never uses files except [files.read]
  claim if succeeds { result.size == list.blocks.size }

  // Each full block is found if it's anywhere in the old file, unless it's given up.
  claim every contents: List<u8> {
    if succeeds and old_file.holds(contents) {
      every index in 0..list.length / list.block_size {
        is_right_place(result[index], list.blocks[index], windows_of(contents, list.block_size))
      }
    }
  }

  claim every contents: List<u8> {
    if succeeds and old_file.holds(contents) and list.length % list.block_size > 0 {
      is_right_short_place(result[result.size - 1], list, result[..result.size - 1], contents)
    }
  }

  full_blocks = list.blocks[..list.length / list.block_size]
  var search = Search.new(full_blocks, list.block_size)

  // Reads overlap by a block less a byte, so that each window is wholly in one of them.
  stride = max(step, list.block_size)
  var buffer = List.filled(min(stride + list.block_size - 1, old_file.length), u8(0))
  var at = 0
  while at + list.block_size <= old_file.length and not search.watched.is_empty() {
    invariant every contents: List<u8> {
      if old_file.holds(contents) {
        search.windows.is_prefix_of(windows_of(contents, list.block_size))
      }
    }

    size = min(buffer.size, old_file.length - at)
    old_file.read(at, edit buffer[..size])
    search.scan(buffer[..size], at)
    at += size - list.block_size + 1
  }

  prove every contents: List<u8> {
    if old_file.holds(contents) {
      every block in full_blocks {
        is_right_place(search.found.get(block), block, windows_of(contents, list.block_size))
      }
    }
  } by {
    has_finished(search, windows_of(contents, list.block_size))
  }

  var places: List<Size?> = full_blocks.map(block => search.found.get(block))
  if places.size < list.blocks.size { places.push(find_short_block(list, old_file, places)) }
  places
}

// The checksums of the `size` bytes at each offset.
pub spec fn windows_of(bytes: [u8], size: Int) -> [Checksums] {
  opaque

  claim result.size == if size > 0 { max(bytes.size - size + 1, 0) } else { 0 }
  claim every at in 0..result.size { result[at] == checksums_of(bytes[at..at + size]) }

  if size <= 0 or bytes.size < size { return [] }
  windows_of(bytes[..bytes.size - 1], size) + [checksums_of(bytes[bytes.size - size..])]
}

// The old file has this full block at some offset, and it isn't one that would be given up.
pub spec fn can_reuse(contents: [u8], list: BlockList, index: Int) -> Bool {
  windows = windows_of(contents, list.block_size)
  0 <= index < list.length / list.block_size
    and windows.has(list.blocks[index])
    and false_matches(list.blocks[index], windows) < 16
}

pub spec fn has_found_all(places: [Size?], contents: [u8], list: BlockList) -> Bool {
  opaque

  every index in 0..places.size {
    if can_reuse(contents, list, index) { places[index] is not none }
  }
}

// A block that's found is there. One that isn't found is nowhere, or else was given up.
pub spec fn is_right_place(place: Size?, block: Checksums, windows: [Checksums]) -> Bool {
  match place {
    some(at) => at < windows.size and windows[at] == block
    none => not windows.has(block) or false_matches(block, windows) >= 16
  }
}

spec fn false_matches(block: Checksums, windows: [Checksums]) -> Int {
  windows.count(window => window.rolling == block.rolling and window.sha256 != block.sha256)
}

// A short last block would need a pass of its own, which could save less than one block. So it's
// only looked for at three likely places: at the old file's end, at its own offset, and after the
// block before it.
fn find_short_block(list: BlockList, old_file: OldFile, places: [Size?]) -> Size? fails io.Error {
  require places.size + 1 == list.blocks.size
  claim every contents: List<u8> {
    if succeeds and old_file.holds(contents) {
      is_right_short_place(result, list, places, contents)
    }
  }

  block = places.size
  var bytes = List.filled(list.size_of(block), u8(0))
  var likely: List<Int> = [old_file.length - bytes.size, list.offset_of(block)]
  if places.last() is some(some(before)) { likely.push(before + list.block_size) }

  for tried, at in likely {
    invariant every contents: List<u8> {
      if old_file.holds(contents) {
        every other in likely[..tried] { not has_last_block(contents, list, other) }
      }
    }

    if not (0 <= at <= old_file.length - bytes.size) { continue }
    old_file.read(at, edit bytes)
    if sha256.sha256(bytes) == list.blocks[block].sha256 { return at }
  }

  none
}

// A short block that's found is there. One that isn't found is at none of the three likely places.
spec fn is_right_short_place(
  place: Size?,
  list: BlockList,
  earlier: [Size?],
  contents: [u8],
) -> Bool {
  if place is some(at) { return has_last_block(contents, list, at) }
  own_offset = earlier.size * list.block_size
  not has_last_block(contents, list, contents.size - (list.length - own_offset))
    and not has_last_block(contents, list, own_offset)
    and if earlier.last() is some(some(before)) {
      not has_last_block(contents, list, before + list.block_size)
    }
}

spec fn has_last_block(contents: [u8], list: BlockList, at: Int) -> Bool {
  block = list.blocks.last() else return false
  end = at + list.length - (list.blocks.size - 1) * list.block_size
  0 <= at <= end <= contents.size and sha256.sha256_of(contents[at..end]) == block.sha256
}

// `watched` has the rolling checksums of the blocks that are still wanted. For proofs, `blocks` has
// all that were ever wanted, and `windows` has the checksums at each offset that it has passed.
type Search {
  slider: rolling.Slider,
  wanted: Set<Checksums>,
  found: Map<Checksums, Size> = Map(),
  watched: Map<u64, Watch>,
  filter: Filter,
  blocks: ProofOnly<List<Checksums>>,
  windows: ProofOnly<List<Checksums>> = proof_only([]),
}
  claim every sum, _ in @watched { @filter.sums.has(sum) }
  claim every sum, watch in @watched { watch.blocks_wanted == count_with(@wanted.keys(), sum) }
  claim every block in @blocks { @wanted.has(block) or @found.has(block) }
  claim every block, at in @found { at < @windows.size and @windows[at] == block }

  // A block that's still wanted hasn't been passed, unless it was given up.
  claim every block in @wanted {
    if @watched.get(block.rolling) is some(watch) {
      not @windows.has(block) and watch.false_matches <= false_matches(block, @windows)
    } else {
      false_matches(block, @windows) >= max_false_matches
    }
  }

// The search may stop at the file's end, or as soon as nothing is watched.
proof fn has_finished(search: Search, windows: [Checksums]) {
  require search.windows.is_prefix_of(windows)
  require search.windows.size == windows.size or search.watched.is_empty()
  claim every block in search.blocks { is_right_place(search.found.get(block), block, windows) }
}

spec fn count_with(blocks: [Checksums], sum: u64) -> Int {
  blocks.count(block => block.rolling == sum)
}

type Watch { blocks_wanted: Int = 0, false_matches: Int = 0 }

fn Search.new(blocks: [Checksums], block_size: Size) -> Search {
  claim result.blocks == blocks and result.windows.is_empty()
  claim result.slider.window_size == block_size

  wanted = Set.of(blocks)
  watched = watches_for(wanted.keys())
  filter = Filter.of(watched.keys())
  Search {
    slider: rolling.Slider.new(block_size),
    wanted,
    watched,
    filter,
    blocks: proof_only(blocks),
  }
}

fn watches_for(blocks: [Checksums]) -> Map<u64, Watch> {
  claim every block in blocks { result.has(block.rolling) }
  claim every sum, watch in result {
    watch.blocks_wanted == count_with(blocks, sum) and watch.false_matches == 0
  }

  var watched = Map<u64, Watch>()
  for at, block in blocks {
    invariant every done in blocks[..at] { watched.has(done.rolling) }
    invariant every sum: u64 {
      if watched.get(sum) is some(watch) {
        watch.blocks_wanted == count_with(blocks[..at], sum) and watch.false_matches == 0
      } else {
        count_with(blocks[..at], sum) == 0
      }
    }

    watched.get_or_insert(block.rolling, Watch {}).blocks_wanted += 1
  }

  watched
}

// Tries every window of `bytes`, which are at `offset` in the old file. It doesn't jump over a
// block that it finds, since another may overlap it.
fn Search.scan(edit self, bytes: [u8], offset: Size) {
  require 0 < @slider.window_size <= bytes.size
  proved require offset == @windows.size
  claim @windows == old @windows + windows_of(bytes, @slider.window_size)
  claim @blocks == old @blocks and @slider == old @slider

  size = @slider.window_size
  var sum = rolling.checksum(bytes[..size])
  @try_window(bytes[..size], sum, offset)

  // In a run of equal bytes the checksum stays the same, and one lookup will do for all of it.
  var unwatched: u64? = none
  for at in 1..bytes.size - size + 1 {
    // `sum` belongs to the window before this one, and each earlier window has been passed once.
    invariant sum == rolling.checksum_of(bytes[at - 1..at - 1 + size])
    invariant @windows == old @windows + windows_of(bytes, size)[..at]
    invariant if unwatched is some(other) { not @watched.has(other) }

    proof rolling.slides(@slider, bytes, at, sum)
    sum = @slider.slide(sum, bytes[at - 1], bytes[at - 1 + size])
    if @filter.may_have(sum) and sum != unwatched {
      if not @watched.has(sum) { unwatched = sum }
      @try_window(bytes[at..at + size], sum, offset + at)
    } else {
      @skip_window(proof_only(checksums_of(bytes[at..at + size])))
    }
  }
}

// This does nothing when it runs. It has the caller prove that the window needs no look.
fn Search.skip_window(edit self, window: ProofOnly<Checksums>) {
  proved require not @watched.has(window.rolling)
  claim @windows == old @windows + [window]
  claim @blocks == old @blocks and @slider == old @slider and identical(@watched, old @watched)

  @windows = proof_only(@windows + [window])
}

fn Search.try_window(edit self, window: [u8], sum: u64, offset: Size) {
  proved require sum == rolling.checksum_of(window), offset == @windows.size
  claim @windows == old @windows + [checksums_of(window)]
  claim @blocks == old @blocks and @slider == old @slider
  claim every other, _ in @watched { (old @watched).has(other) }

  if not @watched.has(sum) { return @skip_window(proof_only(checksums_of(window))) }
  @note_match(Checksums { rolling: sum, sha256: sha256.sha256(window) }, offset)
}

// Takes in a window whose rolling checksum is watched.
fn Search.note_match(edit self, window: Checksums, offset: Size) {
  require @watched.has(window.rolling)
  proved require offset == @windows.size
  claim @windows == old @windows + [window]
  claim @blocks == old @blocks and @slider == old @slider
  claim every other, _ in @watched { (old @watched).has(other) }

  @windows = proof_only(@windows + [window])
  edit watch = @watched[window.rolling]
  if @wanted.swap_remove(window) {
    @found[window] = offset
    watch.blocks_wanted -= 1
  } else {
    watch.false_matches += 1
  }

  if watch.blocks_wanted == 0 or watch.false_matches == max_false_matches {
    _ = @watched.swap_remove(window.rolling)
    @filter.remove(window.rolling)
  }
}
