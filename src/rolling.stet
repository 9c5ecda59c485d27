// A checksum of a window of bytes that can slide along a file in constant time for each byte.
//
// It's a polynomial modulo 2^64. With rsync's 32 bits, the false matches in a file of many
// gigabytes would cost more than the search itself.

// This is part of the list's format. It's odd, so that no byte's effect is ever shifted out.
const multiplier: u64 = 0x9e37_79b9_7f4a_7c15

pub fn checksum(bytes: [u8]) -> u64 {
  var sum: u64 = 0
  for byte in bytes { sum = (sum +% u64(byte)) *% multiplier }
  sum
}

// Slides a window of one size. `first_weight` is what the window's first byte is multiplied by.
pub type Slider { first_weight: u64 }

pub fn Slider.new(window_size: Size) -> Slider {
  var first_weight: u64 = 1
  for _ in 0..window_size { first_weight = first_weight *% multiplier }
  Slider { first_weight }
}

// Takes a window's checksum, and returns that of the window one byte further on.
pub fn Slider.slide(self, sum: u64, leaving: u8, entering: u8) -> u64 {
  (sum +% (u64(entering) -% u64(leaving) *% @first_weight)) *% multiplier
}

expect checksum([]) == 0
expect checksum([1]) == multiplier
expect checksum("abc") == 0x23ba_8c54_12fc_5dfe

test "sliding gives each window's own checksum" (window: List<u8>, rest: List<u8>) {
  bytes = window + rest
  slider = Slider.new(window.size)
  var sum = checksum(window)
  for at in 0..rest.size {
    sum = slider.slide(sum, bytes[at], bytes[at + window.size])
    expect sum == checksum(bytes[at + 1..at + 1 + window.size])
  }
}
