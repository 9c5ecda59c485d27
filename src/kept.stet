// The blocks that updates have downloaded, in a file that outlasts a failure. It has just their
// bytes, in the order that they came. Trouble with it is a warning, and never fails an update.
import file_changes
import file_details
import io
import tasks
import unix { Process }
import ./block_list { Block }
import ./own_files { OwnFiles }

// The file is made at the first block, so an update that downloads nothing leaves none.
type Output = not_open | open(io.File) | stopped

pub type Kept {
  pub readonly own: read OwnFiles,
  output: Output = :not_open,
  size: Size = 0,
  has_warned: Bool = false,
}

pub fn Kept.new(own: OwnFiles) -> Kept { Kept { own } }

// Returns whether the block was kept. It's written at once, so that a kill can't lose it.
pub fn Kept.add(edit self, block: Block) -> Bool {
  @append(block.bytes) catch e {
    @output = :stopped
    @warn(e)
    false
  }
}

fn Kept.append(edit self, bytes: [u8]) -> Bool fails io.Error {
  if @output is :not_open { @open_output() }
  :open(file) = @output else return false
  file.write_at(@size, bytes)
  @size += bytes.size
  true
}

fn Kept.open_output(edit self) fails io.Error {
  file = io.create_new(@own.kept, replacing: @own.target) catch io.Error { reason: :exists, .. } {
    refuse_odd_file(@own.kept)
    io.open_to_write(@own.kept, create: false)
  }

  make_private(file, @own)
  @size = file.size()
  @output = :open(file)
}

fn refuse_odd_file(path: Path) fails io.Error {
  if io.stat_no_follow(path) is some(stat) and stat.kind is not :file {
    fail io.error(path, :not_file)
  }
}

// Fails if a write to the file could change another one, or could be read by a stranger.
fn make_private(file: io.File, own: OwnFiles) fails io.Error {
  opened = file_details.metadata_of(file)
  is_only_name = opened.links == 1
    and file_details.metadata(own.kept, follow: false) is some(named)
    and named.is_same_file(opened)
  if not is_only_name { fail file.error(:link) }

  target = file_details.metadata(own.target, follow: true)
  if opened.user != Process.user() and opened.user != target?.user { fail file.error(:denied) }

  // A disk that has no modes can refuse this, but there the two files have the same one.
  file_details.set_metadata(file, mode: 0o600) catch e {
    if target is some(other) and other.mode != opened.mode { fail e }
  }
}

// Removes all that's kept, and keeps no more.
pub fn Kept.discard(edit self) {
  @output = :stopped
  as_cleanup(() => file_changes.remove_file(@own.kept)) catch e {
    if e.reason is not :missing { @warn(e) }
  }
}

fn Kept.warn(edit self, trouble: io.Error) {
  if @has_warned or tasks.is_canceled() { return }
  @has_warned = true
  Log.line("blockfetch: warning: going on without the kept file: {trouble}")
}
