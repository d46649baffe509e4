const frame = Bounds { low: Vec(0.0, 0.0), high: Vec(760.0, 480.0) }
const pixel = 0.2

fn bar(middle: Vec, length: F64, degrees: F64) -> Shape {
  corners = [Vec(-length, -8.0), Vec(length, -8.0), Vec(length, 8.0), Vec(-length, 8.0)]
  Shape.through(corners.map(corner => (middle + corner.turned(degrees.to_radians())) * pixel))
}

test "labels stay in the frame and out of each other's way, and no leader is on another piece" (
  bars: [(u8, u8, u8, u8); 12],
) {
  targets = bars.map(it => Vec(3.2 * F64(it.0) - 20.0, 2.0 * F64(it.1)))
  pieces = List.filled_by(12, i => bar(targets[i], 10.0 + F64(bars[i].2) / 2.0, F64(bars[i].3)))
  places = label_places(targets, pieces, frame, pixel)
  for i, found in places {
    place = found else continue
    expect 62.0 <= place.x <= 698.0 and (place.y == 0.0 or place.y == 480.0)
    expect places[..i].all(it => (it?.distance_to(place) else 124.0) >= 124.0)

    elbow = place + Vec(0.0, if place.y < targets[i].y { 8.0 } else { -8.0 })
    line = Shape.through([place, elbow, targets[i], elbow].map(spot => spot * pixel))
    for j, other in pieces { expect j == i or line.is_apart_from(other, 1) }
  }
}

test "a leader goes the long way round a piece, and a piece that's walled in has none" {
  targets = [Vec(380.0, 60.0), Vec(380.0, 120.0), Vec(380.0, 400.0)]
  pieces = targets.map(middle => bar(middle, 400.0, 0.0))
  expect label_places(targets[..2], pieces[..2], frame, pixel)
    == [Vec(380.0, 0.0), Vec(380.0, 480.0)]
  expect label_places(targets, pieces, frame, pixel) == [Vec(380.0, 0.0), none, Vec(380.0, 480.0)]
}
