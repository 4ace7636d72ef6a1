fn check_groups(radix: Radix, seed: u64) {
  var next: Group? = Group.first(radix)
  while next is some(group) {
    // Rounding would go wrong next to a change of digit.
    place = group.values / u64(radix)
    for number in [
      0,
      1,
      place - 1,
      place,
      group.values - place,
      group.values - 1,
      seed % group.values,
    ] {
      var digits = List.filled(group.width, Digit(0))
      group.write(number, edit digits)
      expect digits == List.filled_by(
        group.width,
        i => Digit(number / u64(radix).pow(group.width - 1 - i) % u64(radix)),
      )
      expect group.read(digits) == number
    }

    next = group.wider()
  }
}

test "every width of a small radix matches division" {
  for radix in 2..=300 { check_groups(radix, 0x9e37_79b9_7f4a_7c15) }
}

test "the radixes whose widest groups come closest to 2^63 match division" {
  for radix in [511, 1448, 6208, 55_108, 0x11_0000] { check_groups(radix, 0x9e37_79b9_7f4a_7c15) }
}

test "any number in any radix matches division" (radix: Radix, seed: u64) {
  check_groups(radix, seed)
}
