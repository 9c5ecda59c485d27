import system { FakeDisk }
import ./samples { Letter, SmallBlockSize, list_of, spell }

with Fs, Disk, FileInfo, FileControl = FakeDisk.new()

fn search_in(old_bytes: [u8], list: BlockList, step: Size = 1 << 22) -> List<Size?> {
  io.save("old", old_bytes)
  find_blocks(list, old_file.open(io.Folder.open_to_read("."), "old"), step)
}

test "a full block is found if it's anywhere in the old file" (
  old_letters: List<Letter>,
  new_letters: List<Letter>,
  block_size: SmallBlockSize,
  step: SmallBlockSize,
) {
  (old_bytes, new_bytes) = (spell(old_letters), spell(new_letters))
  places = search_in(old_bytes, list_of(new_bytes, block_size), step)
  blocks = new_bytes.chunks(block_size).list()
  expect places.size == blocks.size
  for at, block in blocks {
    if block.size == block_size { expect places[at] == old_bytes.find_bytes(block) }
    if places[at] is some(place) { expect old_bytes[place..place + block.size] == block }
  }
}

test "blocks may have moved, and may repeat or overlap" {
  expect search_in("..efghij.abcd", list_of("abcdefghXXXXghijabcd", 4)) == [9, 2, none, 4, 9]
}

test "a short last block is found where it's likely to be" {
  list = list_of("abcdef", 4)
  expect search_in(".......ef", list) == [none, 7]
  expect search_in("....ef...", list) == [none, 4]
  expect search_in(".abcdef..", list) == [1, 5]
  expect search_in("e", list) == [none, none]
}

test "with no old file, nothing is found" {
  expect find_blocks(list_of("abcdef", 4), old_file.open(io.Folder.open_to_read("."), "gone"))
    == [none, none]
}

// A Thue-Morse word and its opposite have the same polynomial checksum.
fn colliding_blocks() -> (Text, Text) {
  var first = "a", second = "b"
  for _ in 0..11 { (first, second) = (first + second, second + first) }
  expect rolling.checksum(first) == rolling.checksum(second)
  (first, second)
}

test "blocks with the same rolling checksum are told apart" {
  (first, second) = colliding_blocks()
  expect search_in(second, list_of(first, 2048)) == [none]
  expect search_in("{second}.{first}", list_of(first + second, 2048)) == [2049, 0]
}

test "a rolling checksum that keeps matching the wrong bytes is given up" {
  (first, second) = colliding_blocks()
  list = list_of(first, 2048)
  expect search_in("{second}.".repeat(15) + first, list) == [15 * 2049]
  expect search_in("{second}.".repeat(16) + first, list) == [none]
}
