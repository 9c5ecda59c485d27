// In `held`, r is a block that the old file has, and a dot is one that it lacks. The result has an
// r for each reused block, and a d for each downloaded one, with a space between pieces.
fn sketch(held: Str, max_gap: Size) -> Text {
  places: List<Size?> = held.bytes.map(block => if block == 'r' { some(Size(7)) } else { none })
  make(places, max_gap).pieces
    .map(piece => (if piece.source is :server { "d" } else { "r" }).repeat(piece.end - piece.first))
    .join(" ")
}

expect sketch("", 1) == ""
expect sketch("rr", 9) == "r r"
expect sketch("...", 0) == "ddd"
expect sketch("r..r.rr.r", 0) == "r dd r d r r d r"
expect sketch("r..r.rr.r", 1) == "r dddd r r d r"
expect sketch("r..r.rr.r", 2) == "r ddddddd r"
expect sketch("r.r", Size(1 << 55)) == "r d r"
