// One update, from fetching the list to replacing the file.
import web
import ./block_list { Block, BlockList }
import ./busy
import ./download { Download }
import ./kept { Kept }
import ./lock
import ./new_file { Totals }
import ./old_file { OldFile }
import ./own_files
import ./remote
import ./remote_length
import ./remote_list
import ./reuse

pub data Job {
  file: Path,
  list: Url,
  publisher: Url,
  mirrors: List<Url>,
  join_gap: Size,       // the most bytes between two missing ranges that one request covers
  resumes: Bool,        // whether downloaded blocks are kept, and kept ones are used
  waits_if_busy: Bool,  // whether a server that says when to come back is waited for
}

// In the order that they're asked.
fn Job.servers(self) -> download.Servers { [@publisher] + @mirrors }

pub data NoList { fault: remote.Fault }

// The list is for a file of `listed` bytes, and the publisher says that its file has `stated`.
pub data StaleList { listed: Size, stated: Int }

// `newly_kept` counts the bytes that this update adds to the kept file, which stay only if it
// fails.
pub fn run(job: Job, edit newly_kept: Size) -> Totals {
  claim never uses files except [
    files.read,
    own_files.of,
    lock.acquire,
    new_file.save,
    reuse.make_plan,
    Kept.add,
    Kept.discard,
  ]
  claim never uses network except [
    web.Http.close,
    remote_list.fetch,
    remote_length.ask,
    Download.block,
  ]

  // The list is fetched under the file's lock, so it's no older than the last update's.
  claim before own_files.of(path) { path == job.file }
  claim own_files.of.calls.size <= 1
  claim before lock.acquire(own) { is_the_updates(own) }
  claim before remote_list.fetch(_, _, _, _) { lock.acquire returned _ }

  // What's kept is beside that file too, and is changed only under the lock. Without `resumes` it's
  // only discarded, and otherwise it's left alone until the list has come.
  claim before reuse.make_plan(list, _, kept, _) {
    is_the_updates(kept.own) and last remote_list.fetch returned list
  }

  claim before Kept.add(kept, _, _, _) { is_the_updates(kept.own) }
  claim before Kept.discard(kept) {
    lock.acquire returned _
      and (not job.resumes or new_file.save returned _)
      and is_the_updates(kept.own)
  }

  // An update has one list, which is the publisher's, and saves that edition once.
  claim before remote_list.fetch(address, publisher, _, _) {
    address == job.list and publisher == job.publisher
  }

  claim before remote_length.ask(_, _) { remote_list.fetch returned _ }
  claim before Download.block(_, _, _) { remote_list.fetch returned _ }
  claim remote_list.fetch.calls.size <= 1 and new_file.save.calls.size <= 1
  claim before new_file.save(own, replaced, list, _, _) {
    is_the_updates(own) and is_old_file(replaced, own) and last remote_list.fetch returned list
  }

  // It follows the plan for that list and that file, with the gap that was asked for.
  claim before new_file.save(_, replaced, list, pieces, _) {
    any reuse.make_plan(wanted, searched, _, join_gap) returned planned {
      wanted == list and searched == replaced and join_gap == job.join_gap and planned == pieces
    }
  }

  // With nothing to download, the publisher is asked once, and another length stops the save.
  claim remote_length.ask.calls.size <= 1
  claim before remote_length.ask(address, _) { address == job.publisher }
  claim before new_file.save(_, _, list, pieces, _) {
    (any piece in pieces.pieces { piece.source is :server })
      or any remote_length.ask returned stated { stated is none or stated == list.length }
  }

  claim if fails StaleList(stale) {
    new_file.save never called
      and stale.stated != stale.listed
      and (any remote_length.ask returned stated { stated == stale.stated })
      and any remote_list.fetch returned list { list.length == stale.listed }
  }

  // Only blocks that the plan downloads are asked for, and a kept one that turns out to be wrong.
  claim before Download.block(_, index, end) {
    any reuse.make_plan returned pieces {
      any piece in pieces.pieces {
        piece.first <= index < end == piece.end
          and (piece.source is :server
            or piece.source is :kept and last new_file.is_lost(_, index, _) returned true)
      }
    }
  }

  // One bad server can't stop an update: a block is given up only after every server was asked,
  // or was given up as too busy.
  claim if fails download.Unavailable and download.is_interrupted never returned true {
    download.is_asked_or_too_busy(job.publisher)
      and every mirror in job.mirrors { download.is_asked_or_too_busy(mirror) }
  }

  // Without the option, no server is waited for or given up as too busy.
  claim if not job.waits_if_busy {
    busy.wait_for never called and remote.Client.has_given_up never returned true
  }

  // Nor can its bytes fail the save. A wrong block there is one that was reused.
  claim if fails new_file.Mismatch(:wrong_block(offset)) {
    any new_file.save(_, _, list, pieces, _) failed _ {
      any piece in pieces.pieces {
        piece.source is :old_file(_) and offset == piece.first * list.block_size
      }
    }
  }

  claim if succeeds {
    any new_file.save(_, _, list, pieces, _) returned _ { result.is_right(list, pieces) }
  }

  own = own_files.of(job.file)
  _lock = lock.acquire(own)
  old_copy = old_file.open(own.folder, own.target)
  var kept_file = Kept.new(own, old_copy)
  if not job.resumes { kept_file.discard() }

  list = remote_list.fetch(job.list, job.publisher, job.mirrors, job.waits_if_busy) catch fault {
    fail NoList { fault }
  }

  own.fail_if_replaced(old_copy)
  planned = reuse.make_plan(list, old_copy, edit kept_file, job.join_gap)

  // A range would show that the publisher's file has another length, but none will be asked for.
  if planned.pieces.all(piece => piece.source is not :server) {
    if remote_length.ask(job.publisher, job.mirrors) is some(stated) and stated != list.length {
      fail StaleList { listed: list.length, stated }
    }
  }

  servers = job.servers()
  client = remote.Client.new(servers + [job.list], job.waits_if_busy)
  var downloader = Download.new(client, list, servers)
  totals = new_file.save(own, old_copy, list, planned, (piece, index) => {
    // A block really comes from where its piece says, which is how it's counted.
    claim if piece.source is :server {
      OldFile.read never called
        and if succeeds {
          any Download.block returned got { got == result }
        }
    }

    claim if piece.source is :old_file(offset) {
      Download.block never called
        and if succeeds {
          any OldFile.read(_, at, got) returned _ { at == offset and got == result.bytes }
        }
    }

    claim if piece.source is :kept {
      Download.block never called
        and if succeeds {
          any Kept.read returned got { got == result }
        }
    }

    match piece.source {
      :server => {
        block = downloader.block(index, piece.end)
        if kept_file.add(list, index, block) { newly_kept += block.bytes.size }
        block
      }
      :kept => kept_file.read(list, index)
      :old_file(offset) => {
        var bytes = List.filled(list.size_of(index), u8(0))
        old_copy.read(offset, edit bytes)
        Block.new(bytes)
      }
    }
  })

  kept_file.discard()
  totals
}

spec fn is_the_updates(own: own_files.OwnFiles) -> Bool {
  any own_files.of returned found { found == own }
}

spec fn is_old_file(file: OldFile, own: own_files.OwnFiles) -> Bool {
  any old_file.open(folder, name) returned opened {
    folder == own.folder and name == own.target and opened == file
  }
}
