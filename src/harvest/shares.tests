import decimal

// Small weights tie often.
test "splitting agrees with the library's, however large the weights are" (
  total_kg: u32,
  draws: List<u8>,
  bits: u8,
) {
  weights = draws.map(draw => Int(draw) % 7)
  expect split(total_kg, weights.map(weight => nat(weight).shl(bits)))
    == decimal.split_by_weights(total_kg, weights)
}

test "the slightest difference breaks a tie" {
  huge = nat(1).shl(300)
  expect split(3, [huge, huge]) == some([2, 1])
  expect split(3, [huge, huge.add(nat(1))]) == some([1, 2])
}
