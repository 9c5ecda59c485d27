// Keeps a second update of a file out. The lock is on an empty file beside it, since the file
// itself may not exist yet, and is replaced. The system releases it when its process ends, however
// that is.
import codec
import file_details
import io
import sha256
import ./old_file

const suffix: Literal = ".blockfetch-lock"
const max_name_size = 255

// Another update holds the lock.
pub type Busy {}

// The lock is held until the result is dropped. Its file is never removed, since an update that had
// just opened it would then lock a file that the next one can't see.
pub fn acquire(path: Path) -> io.File fails Busy | io.Error {
  claim never uses files except [files.read, open_or_create, io.File.lock]
  claim if succeeds { io.File.lock returned _ }

  _ = old_file.exists(path)  // Nothing is left beside a folder or a device.
  file = open_or_create(path)
  file.lock(0s) catch io.Error { reason: :busy, .. } { fail Busy {} }
  file
}

fn open_or_create(path: Path) -> io.File fails io.Error {
  claim never uses files except [
    files.read,
    io.create_new,
    io.open_to_write,
    file_details.set_metadata,
  ]

  lock_path = lock_path_of(file_details.resolve_link(path))
  file = io.create_new(lock_path, replacing: none) catch e {
    if e.reason is not :exists { fail io.error(path, e.reason) }
    return io.open_to_write(lock_path, create: false)
  }

  // Only a user who may write it can lock it, so one run under sudo would otherwise keep the usual
  // user out for good. A disk that has no modes can refuse this, and doesn't need it.
  file_details.set_metadata(file, mode: 0o666) catch _ {}
  file
}

// A name that has no room for the suffix is replaced by its hash.
fn lock_path_of(path: Path) -> Path {
  if path.name() is some(name) and name.bytes.size + suffix.size > max_name_size {
    folder = path.parent() else "."
    return "{folder}/{codec.hex(sha256.sha256(name.bytes))}{suffix}"
  }

  "{path}{suffix}"
}
