// In `held`, r is a block that the old file has, and a dot is one that it lacks. The result has an
// r for each reused block, and a d for each downloaded one, with a space between pieces.
fn sketch(held: Str, join_gap: Size, block_size: BlockSize = 1) -> Text {
  places: List<Size?> = held.bytes.map(block => if block == 'r' { some(Size(7)) } else { none })
  make(places, block_size, join_gap).pieces
    .map(piece => (if piece.source is :server { "d" } else { "r" }).repeat(piece.end - piece.first))
    .join(" ")
}

expect sketch("", 1) == ""
expect sketch("rr", 9) == "r r"
expect sketch("...", 0) == "ddd"
expect sketch("r..r.rr.r", 0) == "r dd r d r r d r"
expect sketch("r..r.rr.r", 1) == "r dddd r r d r"
expect sketch("r..r.rr.r", 2) == "r ddddddd r"
expect sketch("r.r", Size(1 << 55)) == "r d r"

// The gap is in bytes, and a part of a block doesn't round up.
expect sketch(".r.rr.", 3, block_size: 4) == "d r d r r d"
expect sketch(".r.rr.", each(4, 7), block_size: 4) == "ddd r r d"
expect sketch(".r.rr.", 8, block_size: 4) == "dddddd"
