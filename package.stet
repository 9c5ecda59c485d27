stet 55 sha384:26ddffcae810c9e652173bd82c143449b901fbec22662ef3d37be99e9c436ea6b13803723d2f2c6d0cbd96cded67af8a

// All that this program may access. If its code needs more, stet check says what to add.
limits src/main.stet
  may read $1
  // An update's own files are beside $2, or beside the file that it links to, and a limit can't name
  // either. So only these modules may change files, and their claims give the place of each change.
  may edit anything
  only src/draft, src/index, src/kept, src/lock, src/new_file, src/own_files may use files except files.read
  only src/own_files may use file_details.resolve_link, system.Path.parent
  nobody may use other opt-outs
  may connect to $1, $--list, each $--mirror
