// Helpers that several modules' tests share.
import sha256
import ./block_list { BlockList, BlockSize, Checksums }

// Small blocks, so that a short file has several.
pub type SmallBlockSize = Int where 1 <= it <= 5

pub fn list_of(file: [u8], block_size: BlockSize) -> BlockList {
  BlockList {
    length: file.size,
    block_size,
    sha256: sha256.sha256(file),
    blocks: file.chunks(block_size).map(block => Checksums.of(block)),
  }
}

// Few letters, so that two files often have blocks in common.
pub type Letter = a | b

pub fn spell(letters: [Letter]) -> List<u8> { letters.map(letter => letter.name[0]) }
