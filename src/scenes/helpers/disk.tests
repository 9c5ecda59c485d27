// Looks at the simulated disk, and makes links on it.
import file_details
import io
import unix
import server/scenarios { main_host }

// Reads or changes the simulated disk.
pub fn on_disk<R>(work: fn() -> R fails io.Error) -> R {
  main_host().run_function(() => work() catch e { panic("the disk failed: {e}") })
}

pub fn details_of(path: Path) -> unix.Metadata? {
  on_disk(() => file_details.metadata(path, false))
}

// Everything on the disk, with its mode, owner and contents.
pub fn all_files() -> Map<Text, Text> {
  on_disk(() => {
    var files = Map<Text, Text>()
    for entry in io.walk("/here", _ => true) {
      details = (file_details.metadata(entry.path, false) catch _ { none }) else continue
      contents = if details.kind is :file {
        io.read_text(entry.path) catch _ { "?" }
      } else {
        ""
      }

      files[entry.name] = "{details.mode} {details.user} {contents}"
    }

    files
  })
}

// The names that lead to "file", once `make_links` has been called.
pub table Spelling | path: Str {
  plain            | "file"
  dotted           | "./file"
  absolute         | "/here/file"
  roundabout       | "folder/..//file"
  link             | "folder/link"
  link_to_link     | "link"
  folder_link      | "same_folder/file"
}

pub fn make_links() {
  on_disk(() => {
    io.make_folders("folder")
    file_details.make_symlink("../file", "folder/link")
    file_details.make_symlink("folder/link", "link")
    file_details.make_symlink(".", "same_folder")
  })
}
