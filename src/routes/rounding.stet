// Rounds the floats that go in replies.

pub fn rounded(number: F64, places: Int) -> F64 {
  scale = F64(Int(10).pow(places))
  (number * scale).round() / scale
}
