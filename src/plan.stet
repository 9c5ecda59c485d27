// Decides where each block of the new file comes from.
import ./block_list { BlockSize }

pub type Source = old_file(offset: Size) | kept | server

// For each block, where the old file holds it, if it does, and where it's kept.
pub data Places { in_old_file: [Size?], in_kept: [Size?] } where in_old_file.size == in_kept.size

fn Places.size(self) -> Size { @in_old_file.size }

// The old file comes first, so a block that's in both doesn't count as kept.
fn Places.source(self, block: Int) -> Source {
  require 0 <= block < @in_old_file.size

  if @in_old_file[block] is some(offset) { return :old_file(offset) }
  if @in_kept[block] is none { :server } else { :kept }
}

pub spec fn Places.is_missing(self, block: Int) -> Bool {
  0 <= block < @in_old_file.size and @in_old_file[block] is none and @in_kept[block] is none
}

// The blocks from `first` up to `end`, which isn't included.
pub data Piece { first: Size, end: Size, source: Source } where first < end

pub type Plan { pub readonly pieces: List<Piece>, pub readonly block_count: Size }
  // Every block is in exactly one piece, and the pieces are in the file's order.
  claim every block in 0..@block_count {
    @pieces.count(piece => piece.first <= block < piece.end) == 1
  }
  claim runs_up_to(@pieces, @block_count)

  // Only a download has more than one block.
  claim every piece in @pieces { piece.source is :server or piece.end == piece.first + 1 }

// Two missing ranges are joined if there are at most `join_gap` bytes between them.
pub fn make(places: Places, block_size: BlockSize, join_gap: Size) -> Plan {
  claim result.is_right(places, block_size, join_gap)

  var pieces = List<Piece>(), first: Size = 0
  while first < places.size() {
    invariant every block in 0..places.size() {
      pieces.count(piece => piece.first <= block < piece.end) == if block < first { 1 } else { 0 }
    }

    source = places.source(first)
    end = if source is :server {
      download_end(places, first, block_size, join_gap)
    } else {
      first + 1
    }

    pieces.push(Piece { first, end, source })
    first = end
  }

  Plan { pieces, block_count: places.size() }
}

fn download_end(places: Places, first: Size, block_size: BlockSize, join_gap: Size) -> Size {
  require first < places.size(), places.source(first) is :server
  claim is_right_download(places, first, result, block_size, join_gap)

  var end = first + 1, next = first + 1
  while next < places.size() and (next - end) * block_size <= join_gap {
    // The blocks from `end` up to `next` are the gap since the last missing one.
    invariant all_found(places, end, next)

    if places.source(next) is :server { end = next + 1 }
    next += 1
  }

  end
}

// Each piece starts where the one before it ends, from block 0 up to `end`.
spec fn runs_up_to(pieces: [Piece], end: Int) -> Bool {
  if pieces.is_empty() { return end == 0 }
  pieces[0].first == 0
    and pieces[pieces.size - 1].end == end
    and (every piece in pieces { piece.end <= end })
    and every at in 1..pieces.size { pieces[at].first == pieces[at - 1].end }
}

// A reused piece is one block, from the place where it was found. It's taken from what's kept only
// if the old file doesn't hold it.
pub spec fn Plan.is_right(self, places: Places, block_size: Int, join_gap: Int) -> Bool {
  @block_count == places.size() and every piece in @pieces {
    match piece.source {
      :old_file(offset) => piece.end == piece.first + 1
        and piece.first < places.size()
        and places.in_old_file[piece.first] == offset
      :kept => piece.first < places.size()
        and piece.end == piece.first + 1
        and places.in_old_file[piece.first] is none
        and places.in_kept[piece.first] is not none
      :server => is_right_download(places, piece.first, piece.end, block_size, join_gap)
    }
  }
}

// A download starts and ends with a missing block, spans no long gap, and stops only at one. A gap
// has a missing block after it, so its blocks are all full ones.
spec fn is_right_download(
  places: Places,
  first: Int,
  end: Int,
  block_size: Int,
  join_gap: Int,
) -> Bool {
  0 <= first < end <= places.size()
    and places.is_missing(first)
    and places.is_missing(end - 1)
    and (every from in first..end {
      every to in from..end {
        if all_found(places, from, to) { (to - from) * block_size <= join_gap }
      }
    })
    and every next in end..places.size() {
      if places.is_missing(next) { (next - end) * block_size > join_gap }
    }
}

spec fn all_found(places: Places, first: Int, end: Int) -> Bool {
  every block in 0..places.size() {
    if first <= block < end { not places.is_missing(block) }
  }
}
