// Where a file's list is, and whether a response came from an address that the command line names.
// There are three comparisons, because a mistake costs something else in each.
must only panic explicitly

import net

// The file's address with .blocks added, and without any query.
pub fn list_beside(file: Url) -> Text { without_query(file).cut('#').0 + ".blocks" }

// Whether `url` is where the file's list is. This keeps a mirror's list out, which could take the
// file back an edition, so it's the loosest: it ignores the query, and how the path is escaped.
pub fn is_list_of(file: Url, url: Str) -> Bool {
  decoded_path_at(file.origin(), url) is some(path)
    and decoded_path_at(file.origin(), list_beside(file)) == path
}

expect is_list_of("http://Example.com:80/~a/file?b", "http://example.com/%7Ea/file.blocks?c")
expect not is_list_of("http://example.com/file", "http://example.com/a/file.blocks")
expect not is_list_of("http://example.com/file", "http://example.com:81/file.blocks")

// Whether both would send one server the same path and query. This keeps a server that's too busy
// from being asked again. The query counts, since it may be all that sets a good mirror apart.
pub fn is_same_request(address: Url, url: Str) -> Bool {
  path_at(address.origin(), url) is some(path) and path_at(address.origin(), address) == path
}

expect is_same_request("http://Example.com:80/file?a", "http://example.com/file?a")
expect not is_same_request("http://example.com/file?a", "http://example.com/file?b")
expect not is_same_request("http://example.com/file", "http://example.com:81/file")

// Whether both have the same text before any query. This keeps a mirror's length from being taken
// for the publisher's. It misses another spelling, which at worst fails an update as out of date.
pub fn is_spelled_alike(address: Url, url: Str) -> Bool {
  without_query(address) == without_query(url)
}

expect is_spelled_alike("http://example.com/file?a", "http://example.com/file?b")
expect not is_spelled_alike("http://example.com/file", "http://example.com/%66ile")

pub fn is_at(origin: Url, url: Str) -> Bool { path_at(origin, url) is not none }

fn without_query(url: Str) -> Str { url.cut('?').0 }

fn decoded_path_at(origin: Url, url: Str) -> List<u8>? {
  path_and_query = try path_at(origin, url)
  path = without_query(path_and_query).bytes
  path.percent_decode() else copy path
}

// Returns a URL's path and query if it's at this origin, however the host and port are spelled.
fn path_at(origin: Url, url: Str) -> Text? {
  destination = net.check_allowed_url([origin], url) catch _ { return none }
  destination.path_and_query
}
