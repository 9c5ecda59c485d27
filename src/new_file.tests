import system { FakeDisk }
import ./samples { list_of }

with Fs, Disk, FileInfo, FileControl = FakeDisk.new()

// Replaces the file "old" by these three blocks, of which the first counts as reused.
fn save_blocks(list: BlockList, blocks: [Str]) -> Totals {
  io.save("file", "old")
  places = plan.Places { in_old_file: [0, none, none], in_kept: [none, none, none] }
  own = own_files.of("file")
  old_copy = old_file.open(own.folder, own.target)
  save(own, old_copy, list, plan.make(places, list.block_size, 0), (_, index) => {
    expect io.read_text("file") == "old"
    Block.new(copy blocks[index].bytes)
  })
}

test "the right blocks replace the file" {
  expect save_blocks(list_of("abcde", 2), ["ab", "cd", "e"]) == Totals { reused: 2, downloaded: 3 }
  expect io.read_text("file") == "abcde"
}

test "a wrong block leaves the old file, and nothing beside it" {
  expect save_blocks(list_of("abcde", 2), [
    "ab",
    each("cX", "c", "cde", "ab"),
    "e",
  ]) fails Mismatch.wrong_block(2)
  expect io.read_text("file") == "old"
  expect io.list_names(".") == ["file"]
}

test "a list whose blocks don't add up to its checksum leaves the old file" {
  list = BlockList { ..list_of("abcde", 2), sha256: sha256.sha256("abcdX") }
  expect save_blocks(list, ["ab", "cd", "e"]) fails Mismatch.wrong_file
  expect io.read_text("file") == "old"
}

test "a list whose blocks don't add up to its length leaves the old file" {
  list = BlockList { ..list_of("abcde", 2), length: 6 }
  expect save_blocks(list, ["ab", "cd", "e"]) fails Mismatch.wrong_block(4)
  expect io.read_text("file") == "old"
}
