// Rules out nearly every checksum with one read of a bit, which is far quicker than a Map.

// A checksum's slot is its top bits, and `counts` has the number of checksums in each slot.
pub type Filter {
  bits: List<u64>,
  shift: Shift,
  counts: Map<u64, Int> = Map(),
  pub readonly sums: ProofOnly<List<u64>> = proof_only([]),
}
  claim @bits.size == 1 << (58 - @shift)
  claim every slot: u64 { (@counts.get(slot) else 0) == count_in(@sums, @shift, slot) }
  claim every sum in @sums { is_set(@bits, sum >> @shift) }

type Shift = Int where 36 <= it <= 58

pub fn Filter.of(sums: [u64]) -> Filter {
  claim result.sums == sums

  var slot_bits = 6
  while slot_bits < 28 and 1 << slot_bits < 256 * sums.size { slot_bits += 1 }

  var filter = Filter { bits: List.filled(1 << (slot_bits - 6), u64(0)), shift: 64 - slot_bits }
  for sum in sums { filter.add(sum) }

  filter
}

fn Filter.add(edit self, sum: u64) {
  claim @sums == old @sums + [sum]

  slot = sum >> @shift
  @counts.get_or_insert(slot, 0) += 1
  set(edit @bits, slot)
  @sums = proof_only(@sums + [sum])
}

pub fn Filter.may_have(self, sum: u64) -> Bool {
  // It never rules out a checksum that it has.
  claim if @sums.has(sum) { result }

  slot = sum >> @shift
  (@bits[Int(slot / 64)] >> (slot % 64)) & 1 == 1
}

pub fn Filter.remove(edit self, sum: u64) {
  proved require @sums.has(sum)
  claim every other in old @sums { other == sum or @sums.has(other) }

  slot = sum >> @shift
  edit count = @counts.get(slot) else panic("only a watched checksum is removed")
  count -= 1
  if count == 0 { clear(edit @bits, slot) }
  @sums = proof_only(@sums.without(@sums.find(sum) else 0))
}

spec fn count_in(sums: [u64], shift: Shift, slot: u64) -> Int {
  sums.count(sum => sum >> shift == slot)
}

spec fn is_set(bits: [u64], slot: u64) -> Bool {
  slot / 64 < bits.size and (bits[Int(slot / 64)] >> (slot % 64)) & 1 == 1
}

fn set(edit bits: [u64], slot: u64) {
  require slot / 64 < bits.size
  claim every other: u64 {
    is_set(bits, other) == (other == slot or is_set(old bits, other))
  }

  bits[Int(slot / 64)] |= u64(1) << (slot % 64)
}

fn clear(edit bits: [u64], slot: u64) {
  require slot / 64 < bits.size
  claim every other: u64 {
    is_set(bits, other) == (other != slot and is_set(old bits, other))
  }

  bits[Int(slot / 64)] &= ~(u64(1) << (slot % 64))
}
