// Packs the lanes of a vector that a mask chooses, keeping their order.

import ./bitmap

// For each byte, the numbers of its set bits, one in each byte from the lowest up.
const set_bits: [u64; 256] = list_set_bits()

fn list_set_bits() -> [u64; 256] {
  var lists = [u64(0); 256]
  for byte in 0..256 {
    for bit in reverse 0..8 {
      if (byte >> bit) & 1 == 1 { lists[byte] = (lists[byte] <<% 8) | u64(bit) }
    }
  }

  lists
}

// Returns the numbers of the chosen lanes, followed by others that mean nothing.
pub inline fn order<n>(chosen: u64) -> [u8; n] {
  var numbers = [u8(0); n], count: Size = 0
  for byte in 0..n / 8 {
    bits = (chosen >> (byte * 8)) & 255
    numbers.store_le64(count, set_bits[Int(bits)] | (u64(byte) * 0x0808_0808_0808_0808))
    count = (chosen & bitmap.first_bits(byte * 8 + 8)).count_ones()
  }

  numbers
}

// Stores a whole vector from `start` on, with its lanes in the given order.
pub inline fn store<T: Plain + Copy, n>(
  values: [T; n],
  order: [u8; n],
  edit into: [T],
  start: Size,
) {
  require start + n <= into.size

  var packed = values
  for k in 0..n { packed[k] = values[Int(order[k]) % n] }
  into[start..start + n].copy_from(packed)
}
