// Published tables give 111,132 m and 78,847 m for a degree at 45°.
test "a hundredth of a degree has its known length" {
  point = Plane(45.0, 7.0).locate(45.01, 6.99)
  expect (point.north - 1111.32).abs() < 0.01 and (point.east + 788.47).abs() < 0.01
}

test "a field may lie across the 180th meridian" {
  plane = Plane(-17.0, 179.999)
  point = plane.locate(-17.001, -179.999)
  expect 200.0 < point.east < 220.0
  (latitude, longitude) = plane.degrees_of(point)
  expect (latitude + 17.001).abs() < 1e-9 and (longitude + 179.999).abs() < 1e-9
}
