type Small = Int where -3 <= it <= 12
type Side = Int where 1 <= it <= 9

// The shear keeps every area as it is, and leaves no edge level.
fn sheared_square(x: Int, y: Int, side: Int) -> List<Vec> {
  corners = [(x, y), (x + side, y), (x + side, y + side), (x, y + side)]
  corners.map(((across, down)) => Vec(F64(across), F64(down) + F64(across) / 2.0))
}

test "metal that two holes cover is taken away once" (holes: [(Small, Small, Side); 4]) {
  var cells = 0
  for x in 0..10 {
    for y in 0..10 {
      if not holes.any(((left, top, side)) => left <= x < left + side and top <= y < top + side) {
        cells += 1
      }
    }
  }

  sawn = holes.map(((x, y, side)) => Hole.through(sheared_square(x, y, side)))
  expect Offcut(sheared_square(0, 0, 10), sawn).area().is_near(F64(cells), 1e-9)
}

test "a round hole on the edge takes only half of its circle" {
  holes = [Hole.punched(Vec(20.0, 10.0), 10.0), Hole.punched(Vec(40.0, 10.0), 10.0)]
  offcut = Offcut { ..Offcut.rectangle(40.0, 20.0), holes }
  expect offcut.area().is_near(800.0 - 1.5 * pi * 25.0, 0.15)
}

test "an outline that couldn't be a piece of metal is refused" {
  expect Offcut([Vec(0.0, 0.0), Vec(9.0, 9.0)]) fails Refusal {
    reason: "An outline needs at least three corners.",
  }

  expect Offcut([Vec(0.0, 0.0), Vec(9.0, 9.0), Vec(9.0, 0.0), Vec(0.0, 9.0)]) fails Refusal {
    reason: "An outline can't cross or touch itself.",
  }
}

test "an offcut has to fit on a page, one way or the other" {
  expect Offcut.rectangle(210.0, 160.0).area() == Offcut.rectangle(160.0, 210.0).area()
  expect Offcut.rectangle(210.1, 20.0) fails Refusal { .. }
  expect Offcut.rectangle(161.0, 161.0) fails Refusal { .. }
}
