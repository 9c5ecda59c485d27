// One update, from fetching the list to replacing the file.
import web
import ./block_list { Block, BlockList }
import ./busy
import ./download { Download }
import ./kept { Kept }
import ./lock
import ./new_file { Totals }
import ./old_file { OldFile }
import ./own_files { OwnFiles }
import ./plan { Piece, Plan }
import ./remote
import ./remote_length
import ./remote_list
import ./reuse

pub data Job {
  file: Path,
  list: Url,
  publisher: Url,
  mirrors: List<Url>,
  join_gap: Size,       // the most bytes between two missing ranges that one request covers
  resumes: Bool,        // whether downloaded blocks are kept, and kept ones are used
  waits_if_busy: Bool,  // whether a server that says when to come back is waited for
}

pub data NoList { fault: remote.Fault }

// The list is for a file of `listed` bytes, and the publisher says that its file has `stated`.
pub data StaleList { listed: Size, stated: Int }

// `newly_kept` counts the bytes that this update adds to the kept file, which stay only if it
// fails.
pub fn run(job: Job, edit newly_kept: Size) -> Totals {
  claim never uses files except [
    files.read,
    own_files.of,
    lock.acquire,
    reuse.make_plan,
    save_edition,
    Kept.discard,
  ]
  claim never uses network except [web.Http.close, remote_list.fetch, fail_if_stale, save_edition]
  claim never uses busy.wait_for except [remote_list.fetch, save_edition]
  claim never uses remote.Client.has_given_up except [save_edition]

  // An update has one file and one list, and saves that edition once.
  claim own_files.of.calls.size <= 1 and remote_list.fetch.calls.size <= 1
  claim fail_if_stale.calls.size <= 1 and save_edition.calls.size <= 1

  // The publisher's list is fetched under the file's lock, so it's no older than the last update's.
  claim before own_files.of(path) { path == job.file }
  claim before lock.acquire(own) { is_the_updates(own) }
  claim before remote_list.fetch(address, publisher, _, waits_if_busy) {
    lock.acquire returned _
      and (address, publisher, waits_if_busy) == (job.list, job.publisher, job.waits_if_busy)
  }

  // Each later step works on that file and that list, and only once the step before it has passed.
  claim before reuse.make_plan(list, old_copy, kept_file, join_gap) {
    last remote_list.fetch returned list
      and is_the_updates(kept_file.own)
      and is_old_file(old_copy, kept_file.own)
      and join_gap == job.join_gap
  }

  claim before fail_if_stale(given, list, _) {
    given == job and last remote_list.fetch returned list
  }

  claim before save_edition(given, list, pieces, own, old_copy, kept_file, _) {
    last fail_if_stale(given, list, pieces) returned _
      and last reuse.make_plan(list, old_copy) returned pieces
      and is_the_updates(own)
      and kept_file.own == own
  }

  // What's kept is discarded only under the lock, and with `resumes` only after the save.
  claim before Kept.discard(kept_file) {
    lock.acquire returned _
      and (not job.resumes or save_edition returned _)
      and is_the_updates(kept_file.own)
  }

  // These answers are the steps' own, so the steps' claims say when they're given.
  claim if succeeds { save_edition returned result }
  claim if fails StaleList(stale) { fail_if_stale failed stale and save_edition never called }
  claim if fails download.Unavailable(_) { save_edition failed download.Unavailable(_) }
  claim if fails new_file.Mismatch(wrong) { save_edition failed new_file.Mismatch(wrong) }

  own = own_files.of(job.file)
  _lock = lock.acquire(own)
  old_copy = old_file.open(own.folder, own.target)
  var kept_file = Kept.new(own, old_copy)
  if not job.resumes { kept_file.discard() }

  list = remote_list.fetch(job.list, job.publisher, job.mirrors, job.waits_if_busy) catch fault {
    fail NoList { fault }
  }

  own.fail_if_replaced(old_copy)
  pieces = reuse.make_plan(list, old_copy, edit kept_file, job.join_gap)
  fail_if_stale(job, list, pieces)
  totals = save_edition(job, list, pieces, own, old_copy, edit kept_file, edit newly_kept)
  kept_file.discard()
  totals
}

spec fn is_the_updates(own: OwnFiles) -> Bool {
  any own_files.of returned found { found == own }
}

spec fn is_old_file(file: OldFile, own: OwnFiles) -> Bool {
  any old_file.open(folder, name) returned opened {
    folder == own.folder and name == own.target and opened == file
  }
}

// A range would show that the publisher's file has another length than the list's. If none will be
// asked for, this asks for the length instead.
fn fail_if_stale(job: Job, list: BlockList, pieces: Plan) fails StaleList {
  claim never uses network except [web.Http.close, remote_length.ask]
  claim remote_length.ask.calls.size <= 1
  claim before remote_length.ask(address, _) { address == job.publisher }
  claim if succeeds {
    (any piece in pieces.pieces { piece.source is :server })
      or any remote_length.ask returned stated { stated is none or stated == list.length }
  }

  claim if fails StaleList(stale) {
    stale.listed == list.length
      and stale.stated != stale.listed
      and any remote_length.ask returned stated { stated == stale.stated }
  }

  if pieces.pieces.any(piece => piece.source is :server) { return }
  stated = remote_length.ask(job.publisher, job.mirrors) else return
  if stated != list.length { fail StaleList { listed: list.length, stated } }
}

// Saves the new file, with each block from where the plan says.
fn save_edition(
  job: Job,
  list: BlockList,
  pieces: Plan,
  own: OwnFiles,
  old_copy: OldFile,
  edit kept_file: Kept,
  edit newly_kept: Size,
) -> Totals {
  require pieces.block_count == list.blocks.size, kept_file.places.size == list.blocks.size
  claim never uses files except [files.read, new_file.save, Kept.add]
  claim never uses network except [web.Http.close, Download.block]
  claim never uses Download.block except [supply_block]
  claim never uses OldFile.read except [supply_block]
  claim kept_file.own == (old kept_file).own
  claim before Kept.add(kept, _, _, _) { kept.own == (old kept_file).own }

  claim new_file.save.calls.size <= 1
  claim before new_file.save(place, replaced, edition, planned, _) {
    place == own and replaced == old_copy and edition == list and planned == pieces
  }

  claim if succeeds { new_file.save returned _ and result.is_right(list, pieces) }

  // Only blocks that the plan downloads are asked for, and a kept one that turns out to be wrong.
  claim before Download.block(_, index, end) {
    any piece in pieces.pieces {
      piece.first <= index < end == piece.end
        and (piece.source is :server
          or piece.source is :kept and last new_file.is_lost(_, index, _) returned true)
    }
  }

  // One bad server can't stop an update: a block is given up only after every server was asked,
  // or was given up as too busy.
  claim if fails download.Unavailable and download.is_interrupted never returned true {
    download.is_asked_or_too_busy(job.publisher)
      and every mirror in job.mirrors { download.is_asked_or_too_busy(mirror) }
  }

  // Nor can its bytes fail the save. A wrong block there is one that was reused.
  claim if fails new_file.Mismatch(:wrong_block(offset)) {
    any piece in pieces.pieces {
      piece.source is :old_file(_) and offset == piece.first * list.block_size
    }
  }

  // Without the option, no server is waited for or given up as too busy.
  claim before busy.wait_for(_) { job.waits_if_busy }
  claim before remote.Client.has_given_up(client, address) {
    job.waits_if_busy or not client.has_given_up(address)
  }

  servers: download.Servers = [job.publisher] + job.mirrors
  client = remote.Client.new(servers + [job.list], job.waits_if_busy)
  var downloader = Download.new(client, list, servers)
  new_file.save(own, old_copy, list, pieces, (piece, index) => {
    claim supply_block.calls.size == 1
    claim if succeeds { supply_block(piece, index) returned result }

    supply_block(piece, index, list, old_copy, edit downloader, edit kept_file, edit newly_kept)
  })
}

// Gets one block of a piece, and keeps it if it was downloaded.
fn supply_block(
  piece: Piece,
  index: Size,
  list: BlockList,
  old_copy: OldFile,
  edit downloader: Download,
  edit kept_file: Kept,
  edit newly_kept: Size,
) -> Block {
  from constants  // No borrow passes from one edited argument to another.
  require index < list.blocks.size

  // A block really comes from where its piece says, which is how it's counted.
  claim if piece.source is :server {
    OldFile.read never called
      and if succeeds {
        any Download.block returned got { got == result }
      }
  }

  claim if piece.source is :old_file(offset) {
    Download.block never called
      and if succeeds {
        any OldFile.read(_, at, got) returned _ { at == offset and got == result.bytes }
      }
  }

  claim if piece.source is :kept {
    Download.block never called
      and if succeeds {
        any Kept.read returned got { got == result }
      }
  }

  claim if succeeds and piece.source is :server { list.has_block(index, result) }

  match piece.source {
    :server => {
      block = downloader.block(index, piece.end)
      if kept_file.add(list, index, block) { newly_kept += block.bytes.size }
      block
    }
    :kept => kept_file.read(list, index)
    :old_file(offset) => {
      var bytes = List.filled(list.size_of(index), u8(0))
      old_copy.read(offset, edit bytes)
      Block.new(bytes)
    }
  }
}
