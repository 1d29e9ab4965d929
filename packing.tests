test "the chosen lanes are packed in order" (chosen: u64, seed: u8) {
  var values = [u8(0); 64], packed = List.filled(70, u8(0))
  for k in 0..64 { values[k] = seed ^ u8(k * 3) }
  mask = each(chosen, ~chosen, chosen *% 0x9e37_79b9_7f4a_7c15)
  store(values, order<64>(mask), edit packed, 5)

  lanes = List.filled_by(64, k => k).filter(k => (mask >> k) & 1 == 1)
  expect packed[5..5 + lanes.size] == lanes.map(k => values[k])
  low_lanes = lanes.filter(k => k < 32)
  expect order<32>(mask)[..low_lanes.size] == low_lanes.map(k => u8(k))
}
