// Decides where each block of the new file comes from.
import ./block_list { BlockSize }

pub type Source = old_file(offset: Size) | server

// The blocks from `first` up to `end`, which isn't included.
pub data Piece { first: Size, end: Size, source: Source } where first < end

pub type Plan { pub readonly pieces: List<Piece>, pub readonly block_count: Size }
  // Every block is in exactly one piece, and the pieces are in the file's order.
  claim every block in 0..@block_count {
    @pieces.count(piece => piece.first <= block < piece.end) == 1
  }
  claim runs_up_to(@pieces, @block_count)

// `places` says where the old file holds each block, if it does. Two missing ranges are joined if
// there are at most `join_gap` bytes between them.
pub fn make(places: [Size?], block_size: BlockSize, join_gap: Size) -> Plan {
  claim result.is_right(places, block_size, join_gap)

  var pieces = List<Piece>(), first: Size = 0
  while first < places.size {
    invariant every block in 0..places.size {
      pieces.count(piece => piece.first <= block < piece.end) == if block < first { 1 } else { 0 }
    }

    piece = match places[first] {
      some(offset) => Piece { first, end: first + 1, source: :old_file(offset) }
      none => Piece {
        first,
        end: download_end(places, first, block_size, join_gap),
        source: :server,
      }
    }

    pieces.push(piece)
    first = piece.end
  }

  Plan { pieces, block_count: places.size }
}

fn download_end(places: [Size?], first: Size, block_size: BlockSize, join_gap: Size) -> Size {
  require first < places.size, places[first] is none
  claim is_right_download(places, first, result, block_size, join_gap)

  var end = first + 1, next = first + 1
  while next < places.size and (next - end) * block_size <= join_gap {
    // The blocks from `end` up to `next` are the gap since the last missing one.
    invariant all_found(places, end, next)

    if places[next] is none { end = next + 1 }
    next += 1
  }

  end
}

// Each piece starts where the one before it ends, from block 0 up to `end`.
spec fn runs_up_to(pieces: [Piece], end: Int) -> Bool {
  if pieces.is_empty() { return end == 0 }
  pieces[0].first == 0
    and pieces[pieces.size - 1].end == end
    and (every piece in pieces { piece.end <= end })
    and every at in 1..pieces.size { pieces[at].first == pieces[at - 1].end }
}

// A reused piece is one block, from the place where it was found.
pub spec fn Plan.is_right(self, places: [Size?], block_size: Int, join_gap: Int) -> Bool {
  @block_count == places.size and every piece in @pieces {
    match piece.source {
      :old_file(offset) =>
        piece.first < places.size and piece.end == piece.first + 1 and places[piece.first] == offset
      :server => is_right_download(places, piece.first, piece.end, block_size, join_gap)
    }
  }
}

// A download starts and ends with a missing block, spans no long gap, and stops only at one. A gap
// has a missing block after it, so its blocks are all full ones.
spec fn is_right_download(
  places: [Size?],
  first: Int,
  end: Int,
  block_size: Int,
  join_gap: Int,
) -> Bool {
  0 <= first < end <= places.size
    and places[first] is none
    and places[end - 1] is none
    and (every from in first..end {
      every to in from..end {
        if all_found(places, from, to) { (to - from) * block_size <= join_gap }
      }
    })
    and every next in end..places.size {
      if places[next] is none { (next - end) * block_size > join_gap }
    }
}

spec fn all_found(places: [Size?], first: Int, end: Int) -> Bool {
  every block in 0..places.size {
    if first <= block < end { places[block] is not none }
  }
}
