fn line(x1: i16, y1: i16, x2: i16, y2: i16) -> Segment {
  Segment { from: Point { x: x1, y: y1 }, to: Point { x: x2, y: y2 } }
}

test "a gap that's met exactly is enough, and a micron less isn't" {
  // The second segment starts 500 from the middle of the first, which slopes by 3 in 4.
  (slope, spur) = (line(0, 0, 4000, 3000), line(2300, 1100, 2900, 0))
  expect are_clear(slope, spur, 500)
  expect not are_clear(slope, spur, 501)
}

test "segments that cross aren't clear, though all their ends are" {
  expect not are_clear(line(0, 0, 9000, 9000), line(0, 9000, 9000, 0), 1)
}

test "two ends are measured along the diagonal between them" {
  expect are_clear(line(-900, 0, 0, 0), line(300, 400, 900, 400), 500)
  expect not are_clear(line(-900, 0, 0, 0), line(300, 400, 900, 400), 501)
}
