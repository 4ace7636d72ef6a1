fn block(radix: Radix, limit: BlockLimit) -> (Int, Int) {
  layout = Layout(radix, limit)
  (layout.block_bytes, layout.block_symbols)
}

test "the well-known codecs' block sizes are found" {
  expect block(2, 8) == (1, 8)
  expect block(16, 8) == (1, 2)
  expect block(32, 8) == (5, 8)
  expect block(45, 8) == (2, 3)
  expect block(58, 8) == (8, 11)
  expect block(64, 8) == (3, 4)
  expect block(85, 8) == (4, 5)
  expect block(256, 8) == (1, 1)
}

test "a larger limit is used only where it saves symbols" {
  expect block(10, 1) == (1, 3)
  expect block(10, 6) == (2, 5)
  expect block(10, 8) == (7, 17)
  expect block(10, 16) == (12, 29)
  expect block(62, 32) == (32, 43)
  expect block(64, 1000) == (3, 4)
}

test "forty symbols are just too few for two bytes in three" {
  expect Layout(40, 2).widths == [0, 2]
  expect Layout(41, 2).widths == [0, 2, 3]
}

test "a block leaves room to mark endings, even where that costs a symbol" {
  expect block(4096, 8) == (7, 5)
  expect block(1024, 8) == (6, 5)
}

test "lengths share a width only if there's room for both" {
  expect Layout(0x1_0000, 5).widths == [0, 1, 2, 2, 3, 3]
  expect Layout(0x1_00ff, 2).widths == [0, 1]
  expect Layout(0x1_0100, 2).widths == [0, 1, 1]
  expect narrowest_widths(2048, 11) == [0, 1, 2, 3, 3, 4, 5, 6, 6, 7, 8, 9]
}
