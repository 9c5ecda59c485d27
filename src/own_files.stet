// The file that an update belongs to, and its own files beside it. Their folder is opened once, so
// the update stays with them wherever FILE's path leads later. The limits in package.stet can't
// name them, so every change is proved to be to a name from here.
import codec
import file_details
import io
import sha256
import system
import ./old_file { OldFile }

const lock_suffix: Literal = ".blockfetch-lock"
const kept_suffix: Literal = ".blockfetch-kept"
const max_name_size = 255

// These are names in `folder`. `target` is the file that's updated, after following any symbolic
// link.
pub type OwnFiles {
  pub readonly folder: io.Folder,
  pub readonly target: Text,
  pub readonly lock: Text,
  pub readonly kept: Text,
}
  claim @lock == own_name(@target, ".blockfetch-lock")
  claim @kept == own_name(@target, ".blockfetch-kept")

// The file that the update started on no longer has its name, or one has appeared there.
pub type Replaced {}

// The name that NOTES.md gives such a file. Only claims use this.
fn own_name(target: Str, suffix: Literal) -> Text {
  bytes = system.raw_name_bytes(target)
  if bytes.size <= 239 { return "{target}{suffix}" }
  "{codec.hex(sha256.sha256(bytes))}{suffix}"
}

pub fn of(file: Path) -> OwnFiles fails io.Error {
  claim never uses files except [files.read, io.Folder.open_to_edit]
  claim if succeeds {
    any file_details.resolve_link(link) returned path {
      link == file
        and (path.name() is some(name) and result.target == system.decode_file_name(name.bytes))
        and any io.Folder.open_to_edit(opened) returned folder {
          opened.display() == (path.parent()?.display() else ".") and folder == result.folder
        }
    }
  }

  // Nothing is left beside a folder or a device.
  if io.stat(file) is some(stat) and stat.kind is not :file {
    fail io.error(file, if stat.kind is :folder { :is_folder } else { :not_file })
  }

  path = file_details.resolve_link(file)
  name = path.name() else fail io.error(file, :missing)
  folder = io.Folder.open_to_edit(path.parent() else ".") catch e { fail io.error(file, e.reason) }

  // Otherwise the link may have been read in one folder, and another opened.
  if file_details.resolve_link(file).display() != path.display() { fail io.error(file, :changed) }

  target = system.decode_file_name(name.bytes)
  if path.display().ends_with("/") {
    fail io.error(file, if folder.exists(target) { :not_folder } else { :missing })
  }

  OwnFiles { folder, lock: beside(target, lock_suffix), kept: beside(target, kept_suffix), target }
}

// A name that has no room for the suffix is replaced by its hash.
fn beside(target: Str, suffix: Literal) -> Text {
  bytes = system.raw_name_bytes(target)
  if bytes.size + suffix.size > max_name_size { return "{codec.hex(sha256.sha256(bytes))}{suffix}" }

  "{target}{suffix}"
}

// Fails unless the target is still `old_copy`, or is still missing. Once another file has that
// name, the kept file's name is that one's too. An edit in place doesn't count, since each block
// that's copied is checked against the list.
pub fn OwnFiles.fail_if_replaced(self, old_copy: OldFile) fails Replaced | io.Error {
  is_same = match (@folder.stat(@target), old_copy.stat()) {
    (some(named), some(opened)) => named.is_same_file(opened)
    (none, none) => true
    else => false
  }

  if not is_same { fail Replaced {} }
}
