// The blocks that updates have downloaded, in a file that outlasts a failure. It has just their
// bytes, in the order that they came. Trouble with it is a warning, and never fails an update.
import file_details
import io
import system { Disk, unquoted_line }
import tasks
import unix { Metadata, Process }
import ./block_list { Block, BlockList }
import ./old_file { OldFile }
import ./own_files { OwnFiles, Replaced }
import ./search

// Disk space that's left alone, for the new file's buffered bytes and the disk's own records.
const spare_space = 1 << 20

// The file is made at the first block, so an update that downloads nothing leaves none. Once it's
// `broken`, nothing is added, but what was found there is still read. Once it's `discarded`, it
// isn't used at all.
type Output = not_open | open(io.File) | broken | discarded

// The file has another name too, so a write to it would change that one.
data HardLinked { name: Text }

HardLinked is Shown {
  fn text(self) -> LogLine { "\"{unquoted_line(@name)}\": it has a second hard link" }
}

// `old_copy` is the file that it's kept for. `earlier` is the file as earlier updates left it, and
// `places` says where it has each block.
pub type Kept {
  pub readonly own: read OwnFiles,
  old_copy: read OldFile,
  earlier: OldFile? = none,
  pub readonly places: List<Size?> = [],
  output: Output = :not_open,
  size: Size = 0,
  disk_limit: Int? = none,  // the size past which the new file wouldn't fit on the disk
  has_warned: Bool = false,
}
  claim if @output is :open(file) { is_kept_file(file, @own) }

spec fn is_kept_name(folder: io.Folder, name: Str, own: OwnFiles) -> Bool {
  folder == own.folder and name == own.kept
}

spec fn is_kept_file(file: io.File, own: OwnFiles) -> Bool {
  file.name == own.folder.name_of(own.kept)
}

pub fn Kept.new(own: OwnFiles, old_copy: OldFile) -> Kept { Kept { own, old_copy } }

// Finds this edition's blocks in what's kept, and trims that if it's too much. It fails only if
// it's interrupted, or the old file has been replaced.
pub fn Kept.find_blocks(edit self, list: BlockList) fails Replaced | io.Error {
  claim never uses files except [files.read, Kept.open_output, Kept.trim_if_over]
  claim @own == old @own and @places.size == list.blocks.size

  // Nothing is made or dropped there once the name is another file's.
  claim before Kept.open_output(_) { OwnFiles.fail_if_replaced returned _ }
  claim before Kept.trim_if_over(_, _, _) { OwnFiles.fail_if_replaced returned _ }

  // The file is searched, unless there's none, it was discarded, or there was trouble.
  claim before old_file.open(folder, name) { is_kept_name(folder, name, old @own) }
  claim if succeeds and old @output is not :discarded {
    search.find_blocks returned _ or details_of returned none or Kept.warn called
  }

  // No block that the search finds is forgotten, even by a trim.
  claim every search.find_blocks(searched, file, _) returned found {
    searched == list and file.name == @own.kept and has_all(@places, found)
  }

  claim every search.find_blocks(_, file, _) returned _ {
    every contents: List<u8> {
      if file.holds(contents) { search.has_found_all(@places, contents, list) }
    }
  }

  @places = List.filled(list.blocks.size, none)
  if @output is :discarded { return }

  {
    size = details_of(@own)?.size else return

    // Even an update that's interrupted mustn't leave too much.
    if size > room_for(list) {
      as_cleanup(() => @search_and_trim(list))
    } else {
      @search_and_trim(list)
    }
  } catch io.Error(e) {
    if tasks.is_canceled() { fail e }
    @mark_broken("{e}")
  }
}

spec fn has_all(places: [Size?], found: [Size?]) -> Bool {
  places.size == found.size
    and every index in 0..found.size { (places[index] is none) == (found[index] is none) }
}

fn Kept.search_and_trim(edit self, list: BlockList) fails Replaced | io.Error {
  earlier = old_file.open(@own.folder, @own.kept)
  @places = search.find_blocks(list, earlier)
  @earlier = earlier

  @own.fail_if_replaced(@old_copy)

  // The caller takes a failure after a signal for the interruption, which a hard link never is.
  @open_output() catch HardLinked(e) { @mark_broken("{e}") }
  @trim_if_over(room_for(list), list)
}

// The most that's ever kept. One copy of each block takes at most half of it, and so does an
// update.
fn room_for(list: BlockList) -> Int { 2 * list.length }

// Returns what's now where a block was found, which is nothing if it can't be read.
pub fn Kept.read(edit self, list: BlockList, index: Size) -> Block {
  (some(earlier), some(at)) = (@earlier, @places[index]) else panic("the block wasn't found")
  var bytes = List.filled(list.size_of(index), u8(0))
  earlier.read(at, edit bytes) catch e {
    @warn("{e}")
    bytes.clear()
  }

  Block.new(bytes)
}

// Returns whether the block was kept. It's written at once, so that a kill can't lose it.
pub fn Kept.add(edit self, list: BlockList, index: Size, block: Block) -> Bool fails Replaced {
  require index < list.blocks.size, @places.size == list.blocks.size, list.has_block(index, block)
  claim never uses files except [files.read, Kept.open_output, Kept.trim_if_over, io.File.write_at]
  claim @own == old @own and @places.size == list.blocks.size
  claim before io.File.write_at(file, _, _) { is_kept_file(file, old @own) }

  // Nothing is made, dropped or added there once the name is another file's.
  claim before Kept.open_output(_) { OwnFiles.fail_if_replaced returned _ }
  claim before Kept.trim_if_over(_, _, _) { OwnFiles.fail_if_replaced returned _ }
  claim before io.File.write_at(_, _, _) { OwnFiles.fail_if_replaced returned _ }

  // The file never grows past twice the edition's length.
  claim before io.File.write_at(_, at, bytes) { at + bytes.size <= 2 * list.length }

  @append(list, index, block.bytes) catch e {
    match e {
      Replaced(replaced) => fail replaced
      io.Error(trouble) => @mark_broken("{trouble}")
      HardLinked(trouble) => @mark_broken("{trouble}")
    }

    false
  }
}

fn Kept.append(edit self, list: BlockList, index: Size, bytes: [u8]) -> Bool
    fails Replaced | HardLinked | io.Error {
  @own.fail_if_replaced(@old_copy)
  @open_output()
  @trim_if_over(room_for(list) - bytes.size, list)

  :open(file) = @output else return false
  limit = @disk_limit else @size + space_left(file, list.length - list.offset_of(index))
  @disk_limit = limit
  if @size + bytes.size > limit { fail file.error(:full) }

  file.write_at(@size, bytes)
  @places[index] = @size
  @size += bytes.size
  true
}

// Returns the disk space that will be left once the new file's last `to_write` bytes are written.
// If keeping took more, it would fail an update that could have gone on without.
fn space_left(file: io.File, to_write: Int) -> Int {
  :ok(free) = Disk.free_space(file.handle) else return system.no_limit
  free - to_write - spare_space
}

// Trims the file if it's open and has more than this many bytes.
fn Kept.trim_if_over(edit self, most: Int, list: BlockList) fails io.Error {
  claim never uses files except [files.read, io.File.write_at, io.File.resize]
  claim before io.File.write_at(file, _, _) { is_kept_file(file, old @own) }
  claim before io.File.resize(file, _) { is_kept_file(file, old @own) }

  if @output is :open(file) and @size > most { @size = trim(file, list, edit @places) }
}

data Found { index: Size, at: Size, size: Size }

// Drops the bytes that are in none of the blocks at `places`, and returns the new size. The rest
// move down in order, so neighbors stay side by side. That needs no disk space, and since it moves
// a block at a time, a kill leaves the others whole.
fn trim(file: io.File, list: BlockList, edit places: [Size?]) -> Size fails io.Error {
  require places.size == list.blocks.size
  claim has_all(places, old places)
  claim if succeeds { result <= list.length }

  var found = List<Found>()
  for index, place in places {
    invariant found.sum(block => block.size) <= list.offset_of(index)
    invariant every block in found {
      block.index < places.size and places[block.index] is not none
    }

    if place is some(at) { found.push(Found { index, at, size: list.size_of(index) }) }
  }

  found.sort_by_int(block => block.at)

  // What stays of the bytes before `passed` is now before `size`. Blocks may overlap.
  var passed: Size = 0, size: Size = 0
  for done, block in found {
    invariant size <= found[..done].sum(earlier => earlier.size)

    (start, end) = (max(block.at, passed), block.at + block.size)
    if start < end {
      if size < start { move_bytes(file, start, size, end - start) }
      (passed, size) = (end, size + end - start)
    }

    places[block.index] = size - (passed - block.at)
  }

  file.resize(size)
  size
}

fn move_bytes(file: io.File, from: Size, to: Size, size: Size) fails io.Error {
  var bytes = List.filled(size, u8(0))
  if file.read_at(from, edit bytes) < size { fail file.error(:changed) }
  file.write_at(to, bytes)
}

// Opens the file for writing, or makes it, unless it's open already or no longer written. It
// refuses one where a write could change another file, or could be read by a stranger.
fn Kept.open_output(edit self) fails HardLinked | io.Error {
  claim never uses files except [
    files.read,
    io.Folder.create_new,
    io.Folder.open_to_write,
    file_details.set_metadata,
  ]

  // Each of those is on the kept file.
  claim before io.Folder.create_new(folder, name) { is_kept_name(folder, name, old @own) }
  claim before io.Folder.open_to_write(folder, name) { is_kept_name(folder, name, old @own) }
  claim before file_details.set_metadata<io.File>(file, below) {
    is_kept_file(file, old @own) and below == ""
  }

  if @output is not :not_open { return }
  found = details_of(@own)
  if found is some(details) and details.links > 1 {
    fail HardLinked { name: @own.folder.name_of(@own.kept) }
  }

  file = if found is not none {
    @own.folder.open_to_write(@own.kept, create: false)
  } else {
    @own.folder.create_new(@own.kept, replacing: @own.target)
  }

  opened = file_details.metadata_of(file)
  if not has_only_kept_name(opened, @own) { fail file.error(:changed) }
  target = file_details.metadata_in(@own.folder, @own.target)
  if belongs_to_stranger(opened, target) { fail file.error(:denied) }
  make_private(file, opened, target)

  @size = file.size()
  @output = :open(file)
}

// Fails if something other than an ordinary file is there, even a link to one.
fn details_of(own: OwnFiles) -> Metadata? fails io.Error {
  details = try file_details.metadata_in(own.folder, own.kept)
  fail own.folder.error(own.kept, match details.kind {
    :file => return details
    :link => :link
    :folder => :is_folder
    else => :not_file
  })
}

// A link may have been planted between the look at the name and the opening of the file.
fn has_only_kept_name(opened: Metadata, own: OwnFiles) -> Bool fails io.Error {
  opened.links == 1
    and file_details.metadata_in(own.folder, own.kept) is some(named)
    and named.is_same_file(opened)
}

// `target` is the file that's updated, whose owner is no stranger.
fn belongs_to_stranger(opened: Metadata, target: Metadata?) -> Bool {
  opened.user != Process.user() and opened.user != target?.user
}

fn make_private(file: io.File, opened: Metadata, target: Metadata?) fails io.Error {
  // A disk that has no modes can refuse this, but there the two files have the same one.
  file_details.set_metadata(file, mode: 0o600) catch e {
    if target is some(other) and other.mode != opened.mode { fail e }
  }
}

// Removes all that's kept, and from then on neither keeps nor finds anything.
pub fn Kept.discard(edit self) {
  claim never uses files except [files.read, io.Folder.remove]
  claim before io.Folder.remove(folder, name) { is_kept_name(folder, name, old @own) }
  claim remove_file called and @own == old @own

  @output = :discarded
  as_cleanup(() => remove_file(@own)) catch e { @warn("{e}") }
}

// Removes whatever has the kept file's name, unless it's a folder.
fn remove_file(own: OwnFiles) fails io.Error {
  stat = own.folder.stat(own.kept) else return
  if stat.kind is :folder { fail own.folder.error(own.kept, :is_folder) }
  own.folder.remove(own.kept)
}

fn Kept.mark_broken(edit self, trouble: LogLine) {
  @output = :broken
  @warn(trouble)
}

fn Kept.warn(edit self, trouble: LogLine) {
  if @has_warned or tasks.is_canceled() { return }
  @has_warned = true
  Log.line("blockfetch: warning: going on without the kept file: {trouble}")
}
