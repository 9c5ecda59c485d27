// The publisher's list of block checksums, and its text format. One list describes one edition of
// the file.
import codec
import sha256
import streams
import ./rolling

// These two limits are part of the format. They bound the memory that a list can ask for.
pub const max_block_size = 1 << 24
pub const max_blocks = 1 << 23

const first_line = "blockfetch 1"

// A block's line is the longest, and has this many bytes if it ends in CR LF.
const max_line_size = 83
pub const max_text_size = (4 + max_blocks) * max_line_size

pub type BlockSize = Int where 1 <= it <= max_block_size
pub type Digest = [u8; 32]
pub data Checksums { rolling: u64, sha256: Digest }

pub spec fn checksums_of(block: [u8]) -> Checksums {
  Checksums { rolling: rolling.checksum_of(block), sha256: sha256.sha256_of(block) }
}

pub fn Checksums.of(block: [u8]) -> Checksums {
  claim result == checksums_of(block)

  Checksums { rolling: rolling.checksum(block), sha256: sha256.sha256(block) }
}

// Every block has `block_size` bytes, except that the last may be shorter.
pub data BlockList { length: Size, block_size: BlockSize, sha256: Digest, blocks: List<Checksums> }
  where blocks.size <= max_blocks, blocks.size == length.ceil_div(block_size)

// Returns where a block starts in the file. One past the last block, that's the file's length.
pub fn BlockList.offset_of(self, block: Int) -> Size {
  require 0 <= block <= @blocks.size
  claim result == if block < @blocks.size { block * @block_size } else { @length }

  min(block * @block_size, @length)
}

pub fn BlockList.size_of(self, block: Int) -> Size {
  require 0 <= block < @blocks.size
  claim 1 <= result <= @block_size
  claim if block + 1 < @blocks.size { result == @block_size }

  @offset_of(block + 1) - @offset_of(block)
}

// A block's bytes with their SHA-256, so that checking it again costs nothing.
pub type Block { pub readonly bytes: List<u8>, pub readonly sha256: Digest }
  claim @sha256 == sha256.sha256_of(@bytes)

pub fn Block.new(take bytes: List<u8>) -> Block { Block { sha256: sha256.sha256(bytes), bytes } }

// Whether this edition has these bytes as its block with this index.
pub fn BlockList.has_block(self, index: Int, block: Block) -> Bool {
  require 0 <= index < @blocks.size

  block.bytes.size == @size_of(index) and block.sha256 == @blocks[index].sha256
}

pub fn BlockList.encode(self) -> Text {
  var text = "{first_line}\nlength {@length}\nblock-size {@block_size}\n"
  text.add("sha256 {codec.hex(@sha256)}\n")
  for block in @blocks {
    text.add("{codec.hex(block.rolling.be_bytes())} {codec.hex(block.sha256)}\n")
  }

  text
}

// How much of a file `has_first_line` needs: the line, and a CR LF.
pub const first_line_size = first_line.size + 2

// Whether a file that starts with these bytes is a list, even a damaged one.
pub fn has_first_line(start: [u8]) -> Bool {
  rest = start.strip_prefix(first_line) else return false
  rest.is_empty() or rest.starts_with("\n") or rest.starts_with("\r\n")
}

pub type InvalidList = not_a_list | bad_line(Int) | too_many_blocks | wrong_block_count

pub InvalidList is Shown {
  fn text(self) -> Text {
    match self {
      :not_a_list => "it doesn't begin with '{first_line}'"
      :bad_line(number) => "line {number} is invalid"
      :too_many_blocks => "it has more than {max_blocks} blocks"
      :wrong_block_count => "its number of blocks doesn't fit its length"
    }
  }
}

// Reads a list as `source` gives its pieces. It stops at the first line that's wrong, since what
// follows could be huge.
pub fn decode<E>(source: fn() -> List<u8>? fails E) -> BlockList fails E | InvalidList {
  var lines = streams.LineReader.new_fail_fast(max_line_size)
  if next_header(edit lines, source) != first_line { fail InvalidList.not_a_list }

  length = parse_size(next_header(edit lines, source), "length ") else fail InvalidList.bad_line(2)
  any_size =
    parse_size(next_header(edit lines, source), "block-size ") else fail InvalidList.bad_line(3)
  block_size = BlockSize.of(any_size) else fail InvalidList.bad_line(3)
  last_header = next_header(edit lines, source)
  hex = last_header.strip_prefix("sha256 ") else fail InvalidList.bad_line(4)
  digest = parse_digest(hex) else fail InvalidList.bad_line(4)
  block_count = length.ceil_div(block_size)
  if block_count > max_blocks { fail InvalidList.too_many_blocks }

  var blocks = List<Checksums>()
  while next_line(edit lines, source) {
    block = parse_checksums(lines.line()) else fail InvalidList.bad_line(lines.number)
    if blocks.size == block_count { fail InvalidList.wrong_block_count }
    blocks.push(block)
  }

  if blocks.size != block_count { fail InvalidList.wrong_block_count }
  BlockList { length, block_size, sha256: digest, blocks }
}

fn next_line<E>(edit lines: streams.LineReader, source: fn() -> List<u8>? fails E) -> Bool
    fails E | InvalidList {
  lines.next(() => source()) catch streams.LineTooLong(long) {
    fail if long.number == 1 { InvalidList.not_a_list } else { InvalidList.bad_line(long.number) }
  }
}

// A line that's missing is as wrong as a blank one.
fn next_header<E>(edit lines: streams.LineReader, source: fn() -> List<u8>? fails E) -> Text
    fails E | InvalidList {
  if next_line(edit lines, source) { lines.line().utf8_lossy() } else { "" }
}

fn parse_size(line: Str, name: Str) -> Size? {
  Size.of(try (try line.strip_prefix(name)).parse_digits(10))
}

fn parse_checksums(line: [u8]) -> Checksums? {
  (rolling_hex, digest_hex) = line.cut(' ')
  if rolling_hex.size != 16 { return none }
  Checksums {
    rolling: try (try codec.from_hex(rolling_hex)).be64(0),
    sha256: try parse_digest(try digest_hex),
  }
}

fn parse_digest(hex: [u8]) -> Digest? {
  bytes = try codec.from_hex(hex)
  if bytes.size != 32 { return none }
  var digest: Digest = [0; 32]
  digest.copy_from(bytes)
  digest
}
