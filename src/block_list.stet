// The publisher's list of block checksums, and its text format. One list describes one edition of
// the file.
import codec
import sha256
import ./rolling

// These two limits are part of the format. They bound the memory that a list can ask for.
pub const max_block_size = 1 << 24
pub const max_blocks = 1 << 23

const first_line = "blockfetch 1"

// The longest header is under 200 bytes, and each block's line has 83 if it ends in CR LF.
pub const max_text_size = 200 + 83 * max_blocks

pub type BlockSize = Int where 1 <= it <= max_block_size
pub type Digest = [u8; 32]
pub data Checksums { rolling: u64, sha256: Digest }

pub spec fn checksums_of(block: [u8]) -> Checksums {
  Checksums { rolling: rolling.checksum_of(block), sha256: sha256.sha256_of(block) }
}

pub fn Checksums.of(block: [u8]) -> Checksums {
  claim result == checksums_of(block)

  Checksums { rolling: rolling.checksum(block), sha256: sha256.sha256(block) }
}

// Every block has `block_size` bytes, except that the last may be shorter.
pub data BlockList { length: Size, block_size: BlockSize, sha256: Digest, blocks: List<Checksums> }
  where blocks.size <= max_blocks, blocks.size == length.ceil_div(block_size)

// Returns where a block starts in the file. One past the last block, that's the file's length.
pub fn BlockList.offset_of(self, block: Int) -> Size {
  require 0 <= block <= @blocks.size
  claim result == if block < @blocks.size { block * @block_size } else { @length }

  min(block * @block_size, @length)
}

pub fn BlockList.size_of(self, block: Int) -> Size {
  require 0 <= block < @blocks.size
  claim 1 <= result <= @block_size
  claim if block + 1 < @blocks.size { result == @block_size }

  @offset_of(block + 1) - @offset_of(block)
}

// A block's bytes with their SHA-256, so that checking it again costs nothing.
pub type Block { pub readonly bytes: List<u8>, pub readonly sha256: Digest }
  claim @sha256 == sha256.sha256_of(@bytes)

pub fn Block.new(take bytes: List<u8>) -> Block { Block { sha256: sha256.sha256(bytes), bytes } }

// Whether this edition has these bytes as its block with this index.
pub fn BlockList.has_block(self, index: Int, block: Block) -> Bool {
  require 0 <= index < @blocks.size

  block.bytes.size == @size_of(index) and block.sha256 == @blocks[index].sha256
}

pub fn BlockList.encode(self) -> Text {
  var text = "{first_line}\nlength {@length}\nblock-size {@block_size}\n"
  text.add("sha256 {codec.hex(@sha256)}\n")
  for block in @blocks {
    text.add("{codec.hex(block.rolling.be_bytes())} {codec.hex(block.sha256)}\n")
  }

  text
}

pub type InvalidList = not_a_list | bad_line(Int) | too_many_blocks | wrong_block_count

pub InvalidList is Shown {
  fn text(self) -> Text {
    match self {
      :not_a_list => "it doesn't begin with '{first_line}'"
      :bad_line(number) => "line {number} is invalid"
      :too_many_blocks => "it has more than {max_blocks} blocks"
      :wrong_block_count => "its number of blocks doesn't fit its length"
    }
  }
}

pub fn decode(bytes: [u8]) -> BlockList fails InvalidList {
  lines = (bytes.utf8() else fail InvalidList.not_a_list).lines()
  if lines.first() != first_line { fail InvalidList.not_a_list }

  length = parse_size(lines, 1, "length ") else fail InvalidList.bad_line(2)
  any_size = parse_size(lines, 2, "block-size ") else fail InvalidList.bad_line(3)
  block_size = BlockSize.of(any_size) else fail InvalidList.bad_line(3)
  hex = header(lines, 3, "sha256 ") else fail InvalidList.bad_line(4)
  digest = parse_digest(hex) else fail InvalidList.bad_line(4)
  if length.ceil_div(block_size) > max_blocks { fail InvalidList.too_many_blocks }

  var blocks = List<Checksums>()
  for at in 4..lines.size {
    blocks.push(parse_checksums(lines[at]) else fail InvalidList.bad_line(at + 1))
  }

  if blocks.size != length.ceil_div(block_size) { fail InvalidList.wrong_block_count }
  BlockList { length, block_size, sha256: digest, blocks }
}

fn header(lines: [Str], at: Int, name: Str) -> Str? { (try lines.get(at)).strip_prefix(name) }

fn parse_size(lines: [Str], at: Int, name: Str) -> Size? {
  Size.of(try (try header(lines, at, name)).parse_digits(10))
}

fn parse_checksums(line: Str) -> Checksums? {
  (rolling_hex, digest_hex) = line.cut(' ')
  if rolling_hex.size != 16 { return none }
  Checksums {
    rolling: try (try codec.from_hex(rolling_hex)).be64(0),
    sha256: try parse_digest(try digest_hex),
  }
}

fn parse_digest(hex: Str) -> Digest? {
  bytes = try codec.from_hex(hex)
  if bytes.size != 32 { return none }
  var digest: Digest = [0; 32]
  digest.copy_from(bytes)
  digest
}
