// Names the files that an update has beside the one that it updates. The limits in package.stet
// can't name them, so every change to one is proved to be at a path from here.
import codec
import file_details
import io
import sha256
import ./old_file

const lock_suffix: Literal = ".blockfetch-lock"
const kept_suffix: Literal = ".blockfetch-kept"
const max_name_size = 255

// `target` is the file that's updated, after following any symbolic link.
pub type OwnFiles { pub readonly target: Path, pub readonly lock: Path, pub readonly kept: Path }
  claim @lock == own_path(@target, ".blockfetch-lock")
  claim @kept == own_path(@target, ".blockfetch-kept")

// The name that NOTES.md gives such a file. Only claims use this. It would be a spec function, if
// one could write a path.
fn own_path(target: Path, suffix: Literal) -> Path {
  name = target.name() else return "{target}{suffix}"
  if name.bytes.size <= 239 { return "{target}{suffix}" }
  "{target.parent() else "."}/{codec.hex(sha256.sha256(name.bytes))}{suffix}"
}

pub fn of(file: Path) -> OwnFiles fails io.Error {
  claim never uses files except [files.read]
  claim if succeeds {
    any file_details.resolve_link(link) returned target { link == file and target == result.target }
  }

  _ = old_file.exists(file)  // Nothing is left beside a folder or a device.
  target = file_details.resolve_link(file)
  OwnFiles { target, lock: beside(target, lock_suffix), kept: beside(target, kept_suffix) }
}

// A name that has no room for the suffix is replaced by its hash.
fn beside(path: Path, suffix: Literal) -> Path {
  if path.name() is some(name) and name.bytes.size + suffix.size > max_name_size {
    folder = path.parent() else "."
    return "{folder}/{codec.hex(sha256.sha256(name.bytes))}{suffix}"
  }

  "{path}{suffix}"
}
