test "a stroke that overshoots its start still closes cleanly" {
  var trail = Trail {
    stroke: [
      Vec(0.0, 0.0), Vec(5.0, 0.0), Vec(9.0, 0.0), Vec(9.0, 9.0), Vec(0.5, 0.5), Vec(0.5, -0.5),
    ],
  }

  is_closed = trail.end_stroke(1.0)
  expect is_closed and trail.corners == [Vec(0.0, 0.0), Vec(9.0, 0.0), Vec(9.0, 9.0)]
}

// From a mouse at the closest zoom to a finger on a phone at the farthest, in tenths of a
// millimeter.
type Reach = Int where 1 <= it <= 400

// Spots on a lattice of 1.1 mm are either the same or more than 1 mm apart.
type Place = Int where 0 <= it <= 12

fn draw(edit trail: Trail, stroke: [Vec], reach: Reach) -> Bool {
  trail.stroke = stroke
  trail.end_stroke(F64(reach) / 10.0)
}

test "at any zoom, an outline has every corner that was clicked, however it's closed" (
  clicks: List<(Place, Place, Reach)>,
  last_reach: Reach,
  closes_freehand: Bool,
) {
  var trail = Trail {}, clicked = List<Vec>()
  for (across, down, reach) in clicks {
    spot = Vec(F64(11 * across) / 10.0, F64(11 * down) / 10.0)
    if clicked.has(spot) { continue }
    clicked.push(spot)
    is_closed = draw(edit trail, [spot], reach)
    expect not is_closed and trail.corners == clicked
  }

  if clicked.size < 3 { return }
  if closes_freehand {
    _ = draw(edit trail, [clicked[clicked.size - 1], clicked[0]], last_reach)
    expect trail.corners[..min(clicked.size, trail.corners.size)] == clicked
  } else {
    is_closed = draw(edit trail, [clicked[0]], last_reach)
    expect is_closed and trail.corners == clicked
  }
}

test "a slot of 1 mm can be clicked out at any zoom, and a narrower one from close up" {
  (width, reach) = each((1.0, 400), (1.0, 1), (0.5, 2))
  corners = [Vec(10.0, 31.3), Vec(70.0, 31.3), Vec(70.0, 31.3 + width), Vec(10.0, 31.3 + width)]
  var trail = Trail {}
  for corner in corners { _ = draw(edit trail, [corner], reach) }
  expect trail.corners == corners
}

test "a double tap adds one corner, and one just beside the first corner finishes" {
  var trail = Trail { corners: [Vec(0.0, 0.0), Vec(60.0, 0.0), Vec(60.0, 4.0), Vec(0.0, 4.0)] }
  closed = [Vec(0.0, 3.1), Vec(0.0, 0.9)].map(spot => draw(edit trail, [spot], 50))
  expect closed == [false, true] and trail.corners.size == 4
}

expect Trail { corners: [Vec(0.04, 0.0), Vec(5.06, 0.0), Vec(5.14, 0.02), Vec(0.0, 3.0)] }.rounded()
  == [Vec(0.0, 0.0), Vec(5.1, 0.0), Vec(0.0, 3.0)]
