// A file that the office already has: its old edition, or what earlier updates kept. It's only ever
// read from here.
import file_details
import io
import unix { FileInfo }

// If there's no file yet, `file` is none and it reads as an empty one.
pub type OldFile { pub readonly name: Text, file: io.File?, pub readonly length: Size }
  claim @file is not none or @length == 0

// The old file has this length, and each read of it so far has agreed with `contents`. Another
// program could change it at any time, so this is the condition of claims about what it holds.
pub spec fn OldFile.holds(self, contents: [u8]) -> Bool {
  contents.size == @length
    and every OldFile.read(file, at, got) returned _ {
      if file.name == @name { appears_at(contents, got, at) }
    }
}

// Fails if something other than an ordinary file is there.
pub fn open(folder: io.Folder, name: Str) -> OldFile fails io.Error {
  claim if succeeds { result.name == name }

  // It opens that name in that folder, and nothing else.
  claim before io.Folder.open(place, asked) { place == folder and asked == name }
  claim if succeeds and result.file is some(file) { file.name == folder.name_of(name) }

  // The length is the whole file's, so that the search leaves none of it out.
  claim if succeeds {
    if result.file is some(file) {
      (any io.Folder.open returned opened { opened.handle == file.handle })
        and any io.File.size(sized) returned size {
          sized.name == file.name and size == result.length
        }
    } else {
      any io.Folder.open failed e { e.reason is :missing }
    }
  }

  file = folder.open(name) catch io.Error { reason: :missing, .. } {
    return OldFile { name, file: none, length: 0 }
  }

  length = file.size()
  OldFile { name, file, length }
}

pub fn OldFile.stat(self) -> io.Stat? fails io.Error { @file?.stat() }

// Who may use a file. `acl` is empty if it has no access list.
pub data Access { mode: Int, user: Int, group: Int, acl: List<u8> }

// It's none if there's no file.
pub fn OldFile.access(self) -> Access? fails io.Error {
  file = try @file
  details = file_details.metadata_of(file)
  acl = match FileInfo.get_attribute(file.handle, "system.posix_acl_access") {
    :ok(bytes) => bytes
    :failed(:missing | :unsupported) => []
    :failed(reason) => fail file.error(reason)
  }

  Access { mode: details.mode, user: details.user, group: details.group, acl }
}

// Fills `into` with the bytes at this offset.
pub fn OldFile.read(self, at: Int, edit into: [u8]) fails io.Error {
  require 0 <= at <= @length - into.size
  claim if succeeds and not into.is_empty() {
    any io.File.read_at(file, from, got) returned count {
      @file is some(own)
        and file.name == own.name
        and from == at
        and count == into.size
        and got == into
    }
  }

  file = @file else return
  if file.read_at(at, edit into) < into.size { fail file.error(:changed) }
}
