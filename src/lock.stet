// Keeps a second update of a file out. The lock is on an empty file beside it, since the file
// itself may not exist yet, and is replaced. The system releases it when its process ends, however
// that is.
import file_details
import io
import system { FsError }
import ./own_files { OwnFiles }

// Another update holds the lock.
pub type AlreadyHeld {}

// The lock's file couldn't be made, so its folder is what's wrong.
pub data NotCreated { reason: FsError }

// The lock is held until the result is dropped. Its file is never removed, since an update that had
// just opened it would then lock a file that the next one can't see.
pub fn acquire(own: OwnFiles) -> io.File fails AlreadyHeld | NotCreated | io.Error {
  claim if succeeds { io.File.lock returned _ }

  // It changes only the lock's file, and only if it has just made that.
  claim never uses files except [
    files.read,
    io.Folder.create_new,
    io.Folder.open_to_write,
    io.File.lock,
    file_details.set_metadata,
  ]

  claim before io.Folder.create_new(folder, made) { folder == own.folder and made == own.lock }
  claim before io.Folder.open_to_write(folder, opened, create) {
    folder == own.folder and opened == own.lock and not create
  }

  claim before io.File.lock(file, _, _) { file.name == own.folder.name_of(own.lock) }
  claim before file_details.set_metadata<io.File>(file, below) {
    file.name == own.folder.name_of(own.lock) and below == "" and io.Folder.create_new returned _
  }

  file = open_or_create(own)
  file.lock(0s) catch io.Error { reason: :busy, .. } { fail AlreadyHeld {} }
  file
}

fn open_or_create(own: OwnFiles) -> io.File fails NotCreated | io.Error {
  file = own.folder.create_new(own.lock, replacing: none) catch e {
    if e.reason is not :exists { fail NotCreated { reason: e.reason } }
    return own.folder.open_to_write(own.lock, create: false)
  }

  // Only a user who may write it can lock it, so one run under sudo would otherwise keep the usual
  // user out for good. A disk that has no modes can refuse this, and doesn't need it.
  file_details.set_metadata(file, mode: 0o666) catch _ {}
  file
}
