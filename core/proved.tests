import ./layout { Radix }

// The laws are about calls that return, and this shows that real ones do.
test "the laws' calls don't panic" (radix: Radix, pairs: [(u8, u8); 12]) {
  layout = Layout(radix, 12)
  a = pairs[..layout.block_bytes].map(pair => pair.0)
  b = pairs[..layout.block_bytes].map(pair => pair.1)
  expect block_comes_back(layout, a) and blocks_keep_order(layout, a, b)
  expect accepted_block_is_real(layout, write_block(layout, b))
}
