// One update, from fetching the list to replacing the file.
import web
import ./block_list { Block, BlockList }
import ./busy
import ./download { Download }
import ./kept { Kept }
import ./lock
import ./new_file { Totals }
import ./old_file { OldFile }
import ./own_files
import ./plan
import ./remote
import ./remote_length
import ./remote_list
import ./search

pub data Job {
  file: Path,
  list: Url,
  publisher: Url,
  mirrors: List<Url>,
  join_gap: Size,       // the most bytes between two missing ranges that one request covers
  resumes: Bool,        // whether downloaded blocks are kept, and kept ones are used
  waits_if_busy: Bool,  // whether a server that says when to come back is waited for
}

// In the order that they're asked.
fn Job.servers(self) -> download.Servers { [@publisher] + @mirrors }

pub data NoList { fault: remote.Fault }

// The list is for a file of `listed` bytes, and the publisher says that its file has `stated`.
pub data StaleList { listed: Size, stated: Int }

// `newly_kept` counts the bytes that this update adds to the kept file, which stay only if it
// fails.
pub fn run(job: Job, edit newly_kept: Size) -> Totals {
  claim never uses files except [
    files.read,
    own_files.of,
    lock.acquire,
    new_file.save,
    Kept.find_blocks,
    Kept.add,
    Kept.discard,
  ]
  claim never uses network except [
    web.Http.close,
    remote_list.fetch,
    remote_length.ask,
    Download.block,
  ]

  // The list is fetched under the file's lock, so it's no older than the last update's.
  claim before own_files.of(path) { path == job.file }
  claim own_files.of.calls.size <= 1
  claim before lock.acquire(own) { is_the_updates(own) }
  claim before remote_list.fetch(_, _, _, _) { lock.acquire returned _ }

  // What's kept is beside that file too, and is changed only under the lock. Without `resumes` it's
  // only discarded, and otherwise it's left alone until the list has come.
  claim before Kept.find_blocks(kept, list) {
    is_the_updates(kept.own) and last remote_list.fetch returned list
  }

  claim before Kept.add(kept, _, _, _) { is_the_updates(kept.own) }
  claim before Kept.discard(kept) {
    lock.acquire returned _
      and (not job.resumes or new_file.save returned _)
      and is_the_updates(kept.own)
  }

  // An update has one list, which is the publisher's, and saves that edition once.
  claim before remote_list.fetch(address, publisher, _, _) {
    address == job.list and publisher == job.publisher
  }

  claim before remote_length.ask(_, _) { remote_list.fetch returned _ }
  claim before Download.block(_, _, _) { remote_list.fetch returned _ }
  claim remote_list.fetch.calls.size <= 1 and new_file.save.calls.size <= 1
  claim before new_file.save(own, replaced, list, _, _) {
    is_the_updates(own)
      and (any old_file.open(_, name) returned opened { name == own.target and opened == replaced })
      and last remote_list.fetch returned list
  }

  // The plan is the right one for what the search found, and for the gap that was asked for.
  claim before new_file.save(_, _, list, pieces, _) {
    any plan.make(given) returned _ {
      pieces.is_right(given, list.block_size, job.join_gap)
        and last search.find_blocks(searched, _, _) returned found
        and searched == list
        and found == given.in_old_file
        and any Kept.find_blocks(kept, _) returned _ { kept.places == given.in_kept }
    }
  }

  // What the old file holds is downloaded only in a small gap.
  claim before new_file.save(_, _, list, pieces, _) {
    any old_file.open(folder, name) returned old_copy {
      (any own_files.of returned own { folder == own.folder and name == own.target })
        and every contents: List<u8> {
          if old_copy.holds(contents) { downloads_little(pieces, contents, list, job.join_gap) }
        }
    }
  }

  // So is what's kept, which is the other file that's searched.
  claim before new_file.save(_, _, list, pieces, _) {
    every search.find_blocks(_, searched, _) returned _ {
      every contents: List<u8> {
        if searched.holds(contents) { downloads_little(pieces, contents, list, job.join_gap) }
      }
    }
  }

  // With nothing to download, the publisher is asked once, and another length stops the save.
  claim remote_length.ask.calls.size <= 1
  claim before remote_length.ask(address, _) { address == job.publisher }
  claim before new_file.save(_, _, list, pieces, _) {
    (any piece in pieces.pieces { piece.source is :server })
      or any remote_length.ask returned stated { stated is none or stated == list.length }
  }

  claim if fails StaleList(stale) {
    new_file.save never called
      and stale.stated != stale.listed
      and (any remote_length.ask returned stated { stated == stale.stated })
      and any remote_list.fetch returned list { list.length == stale.listed }
  }

  // Only blocks that the plan downloads are asked for, and a kept one that turns out to be wrong.
  claim before Download.block(_, index, end) {
    any plan.make returned pieces {
      any piece in pieces.pieces {
        piece.first <= index < end == piece.end
          and (piece.source is :server
            or piece.source is :kept and last new_file.is_lost(_, index, _) returned true)
      }
    }
  }

  // One bad server can't stop an update: a block is given up only after every server was asked,
  // or was given up as too busy.
  claim if fails download.Unavailable and download.is_interrupted never returned true {
    every server in job.servers() { download.is_asked_or_too_busy(server) }
  }

  // Without the option, no server is waited for or given up as too busy.
  claim if not job.waits_if_busy {
    busy.wait_for never called and remote.Client.has_given_up never returned true
  }

  // Nor can its bytes fail the save. A wrong block there is one that was reused.
  claim if fails new_file.Mismatch(:wrong_block(offset)) {
    any new_file.save(_, _, list, pieces, _) failed _ {
      any piece in pieces.pieces {
        piece.source is :old_file(_) and offset == piece.first * list.block_size
      }
    }
  }

  claim if succeeds {
    any new_file.save(_, _, list, pieces, _) returned _ { result.is_right(list, pieces) }
  }

  own = own_files.of(job.file)
  _lock = lock.acquire(own)
  old_copy = old_file.open(own.folder, own.target)
  var kept_file = Kept.new(own, old_copy)
  if not job.resumes { kept_file.discard() }

  list = remote_list.fetch(job.list, job.publisher, job.mirrors, job.waits_if_busy) catch fault {
    fail NoList { fault }
  }

  own.fail_if_replaced(old_copy)
  kept_file.find_blocks(list)
  in_old_file = search.find_blocks(list, old_copy)
  places = plan.Places { in_old_file, in_kept: kept_file.places }
  planned = plan.make(places, list.block_size, job.join_gap)
  proof plan_wastes_little(planned, places, list, job.join_gap)

  prove every contents: List<u8> {
    if old_copy.holds(contents) { search.has_found_all(in_old_file, contents, list) }
  }

  prove every search.find_blocks(_, searched, _) returned _ {
    every contents: List<u8> {
      if searched.holds(contents) {
        search.has_found_all(in_old_file, contents, list)
          or search.has_found_all(kept_file.places, contents, list)
      }
    }
  }

  // A range would show that the publisher's file has another length, but none will be asked for.
  if planned.pieces.all(piece => piece.source is not :server) {
    if remote_length.ask(job.publisher, job.mirrors) is some(stated) and stated != list.length {
      fail StaleList { listed: list.length, stated }
    }
  }

  servers = job.servers()
  client = remote.Client.new(servers + [job.list], job.waits_if_busy)
  var downloader = Download.new(client, list, servers)
  totals = new_file.save(own, old_copy, list, planned, (piece, index) => {
    // A block really comes from where its piece says, which is how it's counted.
    claim if piece.source is :server {
      OldFile.read never called
        and if succeeds {
          any Download.block returned got { got == result }
        }
    }

    claim if piece.source is :old_file(offset) {
      Download.block never called
        and if succeeds {
          any OldFile.read(_, at, got) returned _ { at == offset and got == result.bytes }
        }
    }

    claim if piece.source is :kept {
      Download.block never called
        and if succeeds {
          any Kept.read returned got { got == result }
        }
    }

    match piece.source {
      :server => {
        block = downloader.block(index, piece.end)
        if kept_file.add(list, index, block) { newly_kept += block.bytes.size }
        block
      }
      :kept => kept_file.read(list, index)
      :old_file(offset) => {
        var bytes = List.filled(list.size_of(index), u8(0))
        old_copy.read(offset, edit bytes)
        Block.new(bytes)
      }
    }
  })

  kept_file.discard()
  totals
}

spec fn is_the_updates(own: own_files.OwnFiles) -> Bool {
  any own_files.of returned found { found == own }
}

spec fn downloads_little(
  pieces: plan.Plan,
  contents: [u8],
  list: BlockList,
  join_gap: Int,
) -> Bool {
  opaque

  every piece in pieces.pieces {
    if piece.source is :server { wastes_little(piece, contents, list, join_gap) }
  }
}

proof fn plan_wastes_little(
  pieces: plan.Plan,
  places: plan.Places,
  list: BlockList,
  join_gap: Int,
) {
  require pieces.is_right(places, list.block_size, join_gap)
  claim every contents: List<u8> {
    if search.has_found_all(places.in_old_file, contents, list)
        or search.has_found_all(places.in_kept, contents, list) {
      downloads_little(pieces, contents, list, join_gap)
    }
  }
}

// The piece neither starts nor ends with a block that could be reused, and a run of those inside it
// has at most `join_gap` bytes.
spec fn wastes_little(piece: plan.Piece, contents: [u8], list: BlockList, join_gap: Int) -> Bool {
  not search.can_reuse(contents, list, piece.first)
    and not search.can_reuse(contents, list, piece.end - 1)
    and every from in piece.first..piece.end {
      every to in from..piece.end {
        if every index in from..to { search.can_reuse(contents, list, index) } {
          (to - from) * list.block_size <= join_gap
        }
      }
    }
}
