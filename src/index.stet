// The publisher's side: writes the block list for a file.
import file_changes { Writer, save_by_writer }
import io
import sha256
import ./block_list { BlockList, BlockSize, Checksums }

pub type TooManyBlocks {}
pub type NotAList {}

// Small blocks make the list long, and large ones make each change costly. The square root of the
// length balances the two.
fn default_block_size(length: Size) -> BlockSize {
  var size = 4096
  while size < block_list.max_block_size and size * size < length { size *= 2 }
  size
}

// Writes the list of the file at `path` to `list`, unless that would destroy something else.
pub fn write_list(path: Path, list: Path, chosen_block_size: BlockSize?) {
  claim never uses files except [files.read, save_by_writer, Writer.add, Writer.sync, io.save]
  claim before save_by_writer(target, _, _) {
    target == list and last refuse_other_file(target) returned _
  }

  claim before io.save(target, _, _) {
    target == list
      and last refuse_other_file(target) returned _
      and last fail_if_edited_or_replaced(path, _) returned _
  }

  refuse_other_file(list)
  file = io.open(path)
  seen = file.stat()
  text = make_list(file, chosen_block_size).encode()

  // That can take minutes, in which a file may have been put there.
  refuse_other_file(list)
  save_by_writer(list, out => {
    // The save replaces the old list only if this closure succeeds.
    claim if succeeds { last fail_if_edited_or_replaced(path, seen) returned _ }

    out.add(text)
    out.sync()  // This can be slow, so it comes before the last look.
    fail_if_edited_or_replaced(path, seen)
  }) catch io.Error { reason: :invalid, .. } {
    // A device or a standard stream can only be written directly.
    fail_if_edited_or_replaced(path, seen)
    io.save(list, text)
  }
}

// Fails unless `path` still leads to the file that was seen, with the same size and time. Nothing
// checks a list later, so an edit in place has to be noticed here too.
fn fail_if_edited_or_replaced(path: Path, seen: io.Stat) fails io.Error {
  claim if succeeds {
    any io.stat(asked) returned found { asked == path and found == seen }
  }

  if io.stat(path) != seen { fail io.error(path, :changed) }
}

// Fails if there's an ordinary file at `path` that's neither empty nor a list.
fn refuse_other_file(path: Path) fails NotAList | io.Error {
  if is_standard_stream(path.display()) { return }
  stat = io.stat(path) else return
  if stat.kind is not :file or stat.size == 0 { return }

  var start = List.filled(block_list.first_line_size, u8(0))
  count = io.open(path).read_at(0, edit start)
  if not block_list.has_first_line(start[..count]) { fail NotAList {} }
}

// A save to one of these adds to the stream, so a file that it's redirected to isn't replaced. The
// file behind any other descriptor, such as /dev/fd/3, would be.
fn is_standard_stream(path: Str) -> Bool {
  names = path.split('/').filter(name => name != "" and name != ".")
  path.starts_with("/") and names is ["dev", "stdout" | "stderr"] | ["dev", "fd", "1" | "2"]
}

// Fails if the file changes meanwhile, since the list would then describe no edition at all.
fn make_list(file: io.File, chosen_block_size: BlockSize?) -> BlockList {
  file.fail_if_changed(() => {
    length = file.size()
    block_size = chosen_block_size else default_block_size(length)
    if length.ceil_div(block_size) > block_list.max_blocks { fail TooManyBlocks {} }

    var whole = sha256.Sha256.new(), blocks = List<Checksums>()
    var buffer = List.filled(block_size, u8(0))
    for at in 0..length by block_size {
      size = min(block_size, length - at)
      if file.read_at(at, edit buffer[..size]) < size { fail file.error(:changed) }
      whole.add(buffer[..size])
      blocks.push(Checksums.of(buffer[..size]))
    }

    BlockList { length, block_size, sha256: whole.digest(), blocks }
  })
}

expect default_block_size(0) == 4096
expect default_block_size(1 << 30) == 1 << 15
expect default_block_size((1 << 30) + 1) == 1 << 16
expect default_block_size(1 << 55) == block_list.max_block_size
