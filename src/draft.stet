// Writes a hidden copy beside the file that's updated, and then gives it that file's name. The
// library's saves can't do this job: they either find the folder by its path, which may have been
// moved, or allow no last look between their sync and their rename.
import file_changes { Writer }
import io
import system { Disk }
import tasks
import ./old_file { OldFile }
import ./own_files { OwnFiles }

// Replaces `old_copy` with what `fill` writes, or else leaves it as it is.
pub fn save<E>(own: OwnFiles, old_copy: OldFile, fill: fn(edit Writer) fails E | io.Error)
    fails E | own_files.Replaced | io.Error {
  claim never uses files except [
    files.read,
    fill,
    Disk.draft,
    file_changes.write_from,
    io.File.sync,
    Disk.publish,
    Disk.unlink,
    io.Folder.sync,
  ]

  claim Disk.draft.calls.size <= 1
  claim before Disk.draft(place, named) {
    place == own.folder.handle and named == system.raw_name_bytes(own.target)
  }

  // The copy takes the name only if it's whole and synced, and the name was then still the file's.
  claim before Disk.publish(_) {
    file_changes.write_from returned _
      and io.File.sync returned _
      and after io.File.sync returned _ { OwnFiles.fail_if_replaced(own, old_copy) returned _ }
  }

  claim if succeeds { Disk.publish returned :done and io.Folder.sync called }

  folder = own.folder
  name = system.raw_name_bytes(own.target)
  draft = match Disk.draft(folder.handle, name, :writable, none) {
    :ok(handle) => io.File.of(handle, folder.name_of(own.target))
    :failed(reason) => fail folder.error(own.target, reason)
  }

  {
    file_changes.write_from(draft, 0, fill)
    draft.sync()  // This can be slow, so it comes before the last look.
    own.fail_if_replaced(old_copy)
    publish(draft)
  } catch e {
    _ = Disk.unlink(draft.handle)
    fail e
  }

  // Some disks can't sync a folder, and nor can a user who may not read it.
  tasks.uncanceled(forever, () => folder.sync()) catch io.Error { reason: :unsupported, .. } {}
}

fn publish(draft: io.File) fails io.Error {
  match Disk.publish(draft.handle, even_if_canceled: false, stays_open: false) {
    :done => {}
    :failed(reason) => fail draft.error(reason)
    :canceled => fail draft.error(:canceled)
    :timed_out | :malformed => fail draft.error(:other)
  }
}
