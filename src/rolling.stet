// A checksum of a window of bytes that can slide along a file in constant time for each byte.
//
// It's a polynomial modulo 2^64. With rsync's 32 bits, the false matches in a file of many
// gigabytes would cost more than the search itself.

// This is part of the list's format. It's odd, so that no byte's effect is ever shifted out.
const multiplier: u64 = 0x9e37_79b9_7f4a_7c15

// The checksum as README.md defines it.
pub spec fn checksum_of(bytes: [u8]) -> u64 { u64(polynomial(bytes) % (1 << 64)) }

spec fn polynomial(bytes: [u8]) -> Int {
  claim result >= 0

  byte = bytes.last() else return 0
  (polynomial(bytes[..bytes.size - 1]) + byte) * multiplier
}

pub fn checksum(bytes: [u8]) -> u64 {
  claim result == checksum_of(bytes)

  var sum: u64 = 0
  for at, byte in bytes {
    invariant sum == polynomial(bytes[..at]) % (1 << 64)

    sum = (sum +% u64(byte)) *% multiplier
  }

  sum
}

// Slides a window of one size. `first_weight` is what the window's first byte is multiplied by.
pub type Slider { pub readonly window_size: Size, first_weight: u64 }
  claim @first_weight == weight(@window_size) % (1 << 64)

spec fn weight(size: Int) -> Int {
  claim result > 0

  if size <= 0 { 1 } else { weight(size - 1) * multiplier }
}

pub fn Slider.new(window_size: Size) -> Slider {
  claim result.window_size == window_size

  var first_weight: u64 = 1
  for size in 0..window_size {
    invariant first_weight == weight(size) % (1 << 64)

    first_weight = first_weight *% multiplier
  }

  Slider { window_size, first_weight }
}

// Takes a window's checksum, and returns that of the window one byte further on.
pub fn Slider.slide(self, sum: u64, leaving: u8, entering: u8) -> u64 {
  (sum +% (u64(entering) -% u64(leaving) *% @first_weight)) *% multiplier
}

// Sliding to the window at `at` gives that window's own checksum.
pub proof fn slides(slider: Slider, bytes: [u8], at: Int, sum: u64) {
  require 1 <= at <= bytes.size - slider.window_size, slider.window_size > 0
  require sum == checksum_of(bytes[at - 1..at - 1 + slider.window_size])
  claim slider.slide(sum, bytes[at - 1], bytes[at - 1 + slider.window_size])
    == checksum_of(bytes[at..at + slider.window_size])

  size = slider.window_size
  window = bytes[at - 1..at - 1 + size]
  first_byte(window)
  wraps(slider, sum, bytes[at - 1], bytes[at - 1 + size], polynomial(window[1..]), weight(size))
}

// What the first byte adds doesn't depend on the others, so it can be taken out.
proof fn first_byte(bytes: [u8]) {
  require bytes.size > 0
  claim polynomial(bytes) == bytes[0] * weight(bytes.size) + polynomial(bytes[1..])

  if bytes.size > 1 { first_byte(bytes[..bytes.size - 1]) }
}

// `slide` can work modulo 2^64 throughout.
proof fn wraps(slider: Slider, sum: u64, leaving: u8, entering: u8, rest: Int, exact_weight: Int) {
  require rest >= 0, exact_weight >= 0, slider.first_weight == exact_weight % (1 << 64)
  require sum == (leaving * exact_weight + rest) % (1 << 64)
  claim slider.slide(sum, leaving, entering) == (rest + entering) * multiplier % (1 << 64)
}

expect checksum([]) == 0
expect checksum([1]) == multiplier
expect checksum("abc") == 0x23ba_8c54_12fc_5dfe

test "sliding gives each window's own checksum" (window: List<u8>, rest: List<u8>) {
  bytes = window + rest
  slider = Slider.new(window.size)
  var sum = checksum(window)
  for at in 0..rest.size {
    sum = slider.slide(sum, bytes[at], bytes[at + window.size])
    expect sum == checksum(bytes[at + 1..at + 1 + window.size])
  }
}
