// Decides where each block of the new file comes from.

pub type Source = old_file(offset: Size) | server

// The blocks from `first` up to `end`, which isn't included.
pub data Piece { first: Size, end: Size, source: Source } where first < end

pub type Plan { pub readonly pieces: List<Piece>, pub readonly block_count: Size }
  // Every block is in exactly one piece, and the pieces are in the file's order.
  claim every block in 0..@block_count {
    @pieces.count(piece => piece.first <= block < piece.end) == 1
  }
  claim runs_up_to(@pieces, @block_count)

// `places` says where the old file holds each block, if it does. Two missing ranges are joined if
// there are at most `max_gap` blocks between them.
pub fn make(places: [Size?], max_gap: Size) -> Plan {
  claim result.block_count == places.size
  claim every piece in result.pieces { is_right(piece, places, max_gap) }

  var pieces = List<Piece>(), first: Size = 0
  while first < places.size {
    invariant every block in 0..places.size {
      pieces.count(piece => piece.first <= block < piece.end) == if block < first { 1 } else { 0 }
    }

    piece = match places[first] {
      some(offset) => Piece { first, end: first + 1, source: :old_file(offset) }
      none => Piece { first, end: download_end(places, first, max_gap), source: :server }
    }

    pieces.push(piece)
    first = piece.end
  }

  Plan { pieces, block_count: places.size }
}

fn download_end(places: [Size?], first: Size, max_gap: Size) -> Size {
  require first < places.size, places[first] is none
  claim is_right_download(places, first, result, max_gap)

  var end = first + 1, next = first + 1
  while next < places.size and next - end <= max_gap {
    // The blocks from `end` up to `next` are the gap since the last missing one.
    invariant all_found(places, end, next)

    if places[next] is none { end = next + 1 }
    next += 1
  }

  end
}

// Each piece starts where the one before it ends, from block 0 up to `end`.
spec fn runs_up_to(pieces: [Piece], end: Int) -> Bool {
  if pieces.is_empty() { return end == 0 }
  pieces[0].first == 0
    and pieces[pieces.size - 1].end == end
    and (every piece in pieces { piece.end <= end })
    and every at in 1..pieces.size { pieces[at].first == pieces[at - 1].end }
}

spec fn is_right(piece: Piece, places: [Size?], max_gap: Int) -> Bool {
  match piece.source {
    :old_file(offset) =>
      piece.first < places.size and piece.end == piece.first + 1 and places[piece.first] == offset
    :server => is_right_download(places, piece.first, piece.end, max_gap)
  }
}

// A download starts and ends with a missing block, spans no long gap, and stops only at one.
spec fn is_right_download(places: [Size?], first: Int, end: Int, max_gap: Int) -> Bool {
  0 <= first < end <= places.size
    and places[first] is none
    and places[end - 1] is none
    and has_no_long_gap(places, first, end, max_gap)
    and all_found(places, end, end + max_gap + 1)
}

spec fn has_no_long_gap(places: [Size?], first: Int, end: Int, max_gap: Int) -> Bool {
  every from in first..end { not all_found(places, from, min(from + max_gap + 1, end)) }
}

spec fn all_found(places: [Size?], first: Int, end: Int) -> Bool {
  every block in 0..places.size {
    if first <= block < end { places[block] is not none }
  }
}
