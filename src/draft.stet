// Writes a hidden copy beside the file that's updated, and then gives it that file's name. The
// library's saves can't do this job: they either find the folder by its path, which may have been
// moved, or allow no last look between their sync and their rename.
import file_changes { Writer }
import file_details
import io
import system { Disk }
import tasks
import ./old_file { Access, OldFile }
import ./own_files { OwnFiles }

// The old file's permissions, group or owner changed after the copy had taken them.
pub type AccessChanged {}

// Replaces `old_copy` with what `fill` writes, or else leaves it as it is.
pub fn save<E>(own: OwnFiles, old_copy: OldFile, fill: fn(edit Writer) fails E | io.Error)
    fails E | own_files.Replaced | AccessChanged | io.Error {
  claim never uses files except [
    files.read,
    fill,
    Disk.draft,
    file_details.set_metadata,
    file_changes.write_from,
    io.File.sync,
    Disk.publish,
    Disk.unlink,
    io.Folder.sync,
  ]

  claim Disk.draft.calls.size <= 1
  claim before Disk.draft(place, named) {
    place == own.folder.handle and named == system.raw_name_bytes(own.target)
  }

  claim before file_details.set_metadata<io.File>(file, below) {
    is_draft(file) and below == ""
  } except [fill]

  claim file_changes.write_from.calls.size <= 1
  claim before file_changes.write_from(file, at, _) { is_draft(file) and at == 0 }
  claim before io.File.sync(file) { is_draft(file) and file_changes.write_from returned _ }

  // The copy takes the name only if it's whole and synced, and the name was then still the file's,
  // with the access that it had before the copy was made.
  claim before Disk.draft(_) { OldFile.access(old_copy) returned _ }
  claim before Disk.publish(_) {
    io.File.sync returned _
      and after io.File.sync returned _ {
        OwnFiles.fail_if_replaced(own, old_copy) returned _ and OldFile.access(old_copy) returned _
      }
      and every OldFile.access returned first {
        every OldFile.access returned later { first == later }
      }
  }

  claim if succeeds { Disk.publish returned :done and io.Folder.sync called }

  access = old_copy.access()
  folder = own.folder
  name = system.raw_name_bytes(own.target)
  draft = match Disk.draft(folder.handle, name, :writable, none) {
    :ok(handle) => io.File.of(handle, folder.name_of(own.target))
    :failed(reason) => fail folder.error(own.target, reason)
  }

  {
    // The old file may be made private at any time, so its copy stays private until it's whole. A
    // disk that has no modes can refuse this.
    mode = file_details.metadata_of(draft).mode
    if access is not none {
      file_details.set_metadata(draft, mode: 0o600) catch _ {}
    }

    file_changes.write_from(draft, 0, fill)

    // The copy now gets its mode back. Without a look first, others could read it all through the
    // sync, though the file had been made private.
    fail_if_replaced_or_access_changed(own, old_copy, access)
    if file_details.metadata_of(draft).mode != mode { file_details.set_metadata(draft, mode: mode) }

    draft.sync()  // This can be slow, so it comes before the last look.
    fail_if_replaced_or_access_changed(own, old_copy, access)
    publish(draft)
  } catch e {
    _ = Disk.unlink(draft.handle)
    fail e
  }

  // Some disks can't sync a folder, and nor can a user who may not read it.
  tasks.uncanceled(forever, () => folder.sync()) catch io.Error { reason: :unsupported, .. } {}
}

spec fn is_draft(file: io.File) -> Bool {
  any Disk.draft returned :ok(handle) { handle == file.handle }
}

fn fail_if_replaced_or_access_changed(own: OwnFiles, old_copy: OldFile, access: Access?)
    fails own_files.Replaced | AccessChanged | io.Error {
  own.fail_if_replaced(old_copy)
  if old_copy.access() != access { fail AccessChanged {} }
}

fn publish(draft: io.File) fails io.Error {
  match Disk.publish(draft.handle, even_if_canceled: false, stays_open: false) {
    :done => {}
    :failed(reason) => fail draft.error(reason)
    :canceled => fail draft.error(:canceled)
    :timed_out | :malformed => fail draft.error(:other)
  }
}
