import ./anybase { Options }

// The laws about streams say nothing of sizes that fall short, so these end with one that doesn't.
test "the laws hold on real calls" (pairs: List<(u8, u8)>, cuts: List<u8>, junk: List<u8>) {
  codec = Codec("z€é😀a", Options { sortable: true, line_width: 5, check_symbols: each(none, 3) })
  a = pairs.map(pair => pair.0)
  sizes = cuts.map(cut => Size(cut % 8)) + [Size(1 << 48)]
  expect bytes_come_back(codec, a) and texts_keep_order(codec, a, pairs.map(pair => pair.1))
  expect chunks_encode_alike(codec, a, sizes)
  expect decode_in_chunks(codec, codec.encode(a), sizes) == a
  expect chunks_decode_alike(codec, concat([codec.encode(a), junk]), sizes)
}

test "the law about case holds on real calls" (bytes: List<u8>, junk: List<u8>) {
  codec = Codec("0AbCé", Options { ignore_case: true, check_symbols: each(none, 3) })
  text = codec.encode(bytes)
  expect case_is_ignored(codec, text, text.lower_ascii())
  expect case_is_ignored(codec, concat([text, junk]), concat([text.upper_ascii(), junk]))
}
