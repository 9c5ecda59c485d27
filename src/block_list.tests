import ./samples { SmallBlockSize, list_of }

// The list for "abcde". Another program worked these checksums out.
const sample = """
  blockfetch 1
  length 5
  block-size 3
  sha256 36bbe50ed96841d10443bcb670d6554f0a34b761be67ec9c4a8ad2c0c44ca42c
  23ba8c5412fc5dfe ba7816bf8f01cfea414140de5dae2223b00361a396177a9cb410ff61f20015ad
  a284a7c7cca6008d 959a45d44e6fcf58361ed004681556fe50129f2109e817dec098c00c9e5d2578

  """

fn decode_all(bytes: [u8], piece_size: Int = 1000) -> BlockList {
  var pieces = bytes.chunks(piece_size).map(piece => concat([piece])).reversed()
  decode(() => pieces.pop())
}

test "the format is as README.md gives it" {
  list = list_of("abcde", 3)
  expect list.encode() == sample
  expect decode_all(sample.replace("\n", "\r\n")) == list
  expect [list.offset_of(0), list.offset_of(1), list.offset_of(2)] == [0, 3, 5]
  expect [list.size_of(0), list.size_of(1)] == [3, 2]
}

test "a list reads back" (file: List<u8>, block_size: SmallBlockSize) {
  list = list_of(file, block_size)
  expect decode_all(list.encode()) == list
}

test "a list may arrive in pieces of any size" {
  text = each(sample, sample.replace("\n", "\r\n"), sample.trim_end())
  for piece_size in 1..=text.size { expect decode_all(text, piece_size) == list_of("abcde", 3) }
}

test "an invalid list is refused with the reason" {
  expect decode_all("") fails :not_a_list
  expect decode_all([0xff]) fails :not_a_list
  expect decode_all(sample.replace("blockfetch 1", "blockfetch 2")) fails :not_a_list
  expect decode_all(sample.replace("length 5", "length -5")) fails :bad_line(2)
  expect decode_all(sample.replace("length 5", "length 9223372036854775807")) fails :bad_line(2)
  expect decode_all(sample.replace("size 3", "size 0")) fails :bad_line(3)
  expect decode_all(sample.replace("size 3", "size 16777217")) fails :bad_line(3)
  expect decode_all(sample.replace("sha256 ", "sha256 00")) fails :bad_line(4)
  expect decode_all(sample + "more\n") fails :bad_line(7)
  expect decode_all(sample + "more".repeat(100)) fails :bad_line(7)
  expect decode_all(sample.replace("length 5", "length 3")) fails :wrong_block_count
  expect decode_all(sample.replace("length 5", "length 7")) fails :wrong_block_count
  expect decode_all(sample.replace("length 5", "length 72057594037927935")) fails :too_many_blocks
}

test "a list that's cut short is refused" {
  // Only the last newline can be lost without harm.
  for size in 0..sample.size - 1 { expect decode_all(sample.bytes[..size]) fails _ }
}

test "a damaged list never panics" (position: u8, byte: u8) {
  var damaged = copy sample.bytes
  damaged[Int(position) % damaged.size] = byte
  _ = decode_all(damaged) catch _ {}
}
