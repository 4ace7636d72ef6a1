part of proved

proof fn same_input_same_symbols(codec: Codec, a: [u8], b: [u8], bytes: [u8]) {
  require codec.reads_as(a, bytes), codec.reads_as(b, bytes)

  claim is_utf8(a), codec.without_separators(a) == codec.without_separators(b)

  digits_are_symbols(codec.alphabet.value, a)
  digits_are_symbols(codec.alphabet.value, b)
}

// Two texts that are a slip apart can't both be real.
proof fn slip_is_not_real(codec: Codec, a: [u8], a_bytes: [u8], b: [u8], b_bytes: [u8], at: Int) {
  require codec.check_symbols() > 0, codec.reads_as(a, a_bytes), codec.reads_as(b, b_bytes)

  claim not is_slip(codec.without_separators(a), codec.without_separators(b), at)

  alphabet = codec.alphabet.value
  digits_are_symbols(alphabet, a)
  digits_are_symbols(alphabet, b)
  check_is_the_smallest(codec.check.value, input_digits(codec.layout.value, a_bytes))
  check_is_the_smallest(codec.check.value, input_digits(codec.layout.value, b_bytes))
  if is_slip(codec.without_separators(a), codec.without_separators(b), at) {
    slip_is_in_digits(alphabet, alphabet.digits_in(a), alphabet.digits_in(b), at)
    slip_is_seen(codec.check.value, alphabet.digits_in(a), alphabet.digits_in(b), at)
  }
}

proof fn slip_is_in_digits(alphabet: Alphabet, a: [Int], b: [Int], at: Int) {
  spec a_codes = a.map(digit => alphabet.code_for(digit))
  spec b_codes = b.map(digit => alphabet.code_for(digit))

  require are_digits(alphabet.symbols.size, a), are_digits(alphabet.symbols.size, b)
  require is_slip(a_codes, b_codes, at)

  claim is_slip(a, b, at)
}

proof fn case_changes_nothing(codec: Codec, a: [u8], b: [u8]) {
  require codec.differ_in_case(a, b)

  claim codec.error_in(a) == codec.error_in(b)
  claim every bytes: List<u8> { codec.reads_as(a, bytes) == codec.reads_as(b, bytes) }

  alphabet = codec.alphabet.value
  size = alphabet.readable_size(a)
  retyped_is_read_alike(alphabet, a, b, 0)
  retyped_is_read_alike(alphabet, a[..size], b[..size], 0)
  prove codec.advanced(Progress {}, a[..size]) == codec.advanced(Progress {}, b[..size])
  if size < a.size {
    readable_prefix(alphabet, a)
    retyped_starts_alike(alphabet, a[size..], b[size..])
  }
}

proof fn order_is_kept(codec: Codec, a: [u8], b: [u8]) {
  require codec.keeps_order(), a.size == b.size

  claim codec.text_for(a).less(codec.text_for(b)) == a.less(b)

  layout = codec.layout.value

  // The checks begin at the same place, so they come too late to change the order.
  input_has_width(layout, a)
  input_has_width(layout, b)
  if a.less(b) {
    digits_keep_order(layout, a, b)
    lines_keep_order(codec, codec.digits_for(a), codec.digits_for(b), 0)
  } else if b.less(a) {
    digits_keep_order(layout, b, a)
    lines_keep_order(codec, codec.digits_for(b), codec.digits_for(a), 0)
  }
}

// Both texts have their breaks in the same places, so the first symbol that differs decides.
proof fn lines_keep_order(codec: Codec, a: [Int], b: [Int], column: Int) {
  decreases a.size
  require codec.alphabet.is_ascending(), a.size == b.size, a < b
  require are_digits(codec.layout.radix, a), are_digits(codec.layout.radix, b)

  claim codec.laid_out(a, column).less(codec.laid_out(b, column))

  alphabet = codec.alphabet.value
  after_a = codec.laid_out(a[1..], codec.next_column(column))
  after_b = codec.laid_out(b[1..], codec.next_column(column))
  if a[0] == b[0] {
    lines_keep_order(codec, a[1..], b[1..], codec.next_column(column))
  } else {
    symbols_keep_order(alphabet, a[0], b[0], after_a, after_b)
  }

  prefix_keeps_order(
    codec.break_at(column),
    alphabet.symbol_for(a[0]) + after_a,
    alphabet.symbol_for(b[0]) + after_b,
  )
}

proof fn prefix_keeps_order(prefix: [u8], a: [u8], b: [u8]) {
  claim (prefix + a).less(prefix + b) == a.less(b)
}
