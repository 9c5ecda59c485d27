// In `held`, r is a block that the old file has, k one that's kept, b one that's in both, and a
// dot one that's missing. The result has an r for each block from the old file, a k for each kept
// one and a d for each downloaded one, with a space between pieces.
fn sketch(held: Str, join_gap: Size, block_size: BlockSize = 1) -> Text {
  in_old_file = held.bytes.map(block => if block is 'r' | 'b' { some(Size(7)) } else { none })
  in_kept = held.bytes.map(block => if block is 'k' | 'b' { some(Size(3)) } else { none })
  make(Places { in_old_file, in_kept }, block_size, join_gap).pieces
    .map(piece => letter_for(piece.source).repeat(piece.end - piece.first))
    .join(" ")
}

fn letter_for(source: Source) -> Str {
  match source {
    :old_file(_) => "r"
    :kept => "k"
    :server => "d"
  }
}

expect sketch("", 1) == ""
expect sketch("rr", 9) == "r r"
expect sketch("...", 0) == "ddd"
expect sketch("r..r.rr.r", 0) == "r dd r d r r d r"
expect sketch("r..r.rr.r", 1) == "r dddd r r d r"
expect sketch("r..r.rr.r", 2) == "r ddddddd r"
expect sketch("r.r", Size(1 << 55)) == "r d r"

expect sketch("kb.k.rk.", 0) == "k r d k d r k d"
expect sketch("kb.k.rk.", 1) == "k r ddd r k d"

// The gap is in bytes, and a part of a block doesn't round up.
expect sketch(".r.rr.", 3, block_size: 4) == "d r d r r d"
expect sketch(".r.rr.", each(4, 7), block_size: 4) == "ddd r r d"
expect sketch(".r.rr.", 8, block_size: 4) == "dddddd"
