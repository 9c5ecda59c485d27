// A file that the office already has: its old edition, or what earlier updates kept. It's only ever
// read from here.
import io

// If there's no file yet, `file` is none and it reads as an empty one.
pub type OldFile { pub readonly path: Path, file: io.File?, pub readonly length: Size }
  claim @file is not none or @length == 0

// The old file has this length, and each read of it so far has agreed with `contents`. Another
// program could change it at any time, so this is the condition of claims about what it holds.
pub spec fn OldFile.holds(self, contents: [u8]) -> Bool {
  contents.size == @length
    and every OldFile.read(file, at, got) returned _ {
      if file.path == @path { appears_at(contents, got, at) }
    }
}

// Fails if something other than an ordinary file is there.
pub fn exists(path: Path) -> Bool fails io.Error {
  stat = io.stat(path) else return false
  if stat.kind is :folder { fail io.error(path, :is_folder) }
  if stat.kind is not :file { fail io.error(path, :not_file) }
  true
}

pub fn open(path: Path) -> OldFile fails io.Error {
  claim if succeeds { result.path == path }

  // The length is the whole file's, so that the search leaves none of it out.
  claim if succeeds {
    if result.file is some(file) {
      file.name == path.display() and any io.File.size(sized) returned size {
        sized.name == file.name and size == result.length
      }
    } else {
      any io.stat(asked) returned stat { asked == path and stat is none }
    }
  }

  if not exists(path) { return OldFile { path, file: none, length: 0 } }

  file = io.open(path)
  length = file.size()
  OldFile { path, file, length }
}

// Fills `into` with the bytes at this offset.
pub fn OldFile.read(self, at: Int, edit into: [u8]) fails io.Error {
  require 0 <= at <= @length - into.size
  claim if succeeds and not into.is_empty() {
    any io.File.read_at(file, from, got) returned count {
      @file is some(own)
        and file.name == own.name
        and from == at
        and count == into.size
        and got == into
    }
  }

  file = @file else return
  if file.read_at(at, edit into) < into.size { fail file.error(:changed) }
}
