import ./helpers { chars_where, is_unseen }

test "no name begins or ends with a character that can't be seen" {
  for c in chars_where(is_unseen) {
    expect Name.of("{c}") is none and Name.of("{c}M") is none and Name.of("M{c}") is none
  }
}

test "a name may have spaces inside it, and letters of any script" {
  expect Name.of(each("DIMM A1", "Ü", "内存-16", "-")) is not none
}
