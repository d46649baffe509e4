import ../testing/mazes { Growth, Maze, Stroke }

type Small = Int where -3 <= it <= 12
type Side = Int where 1 <= it <= 9

// The shear keeps every area as it is, and leaves no edge level.
fn sheared_square(x: Int, y: Int, side: Int) -> List<Vec> {
  corners = [(x, y), (x + side, y), (x + side, y + side), (x, y + side)]
  corners.map(((across, down)) => Vec(F64(across), F64(down) + F64(across) / 2.0))
}

test "metal that two holes cover is taken away once" (holes: [(Small, Small, Side); 4]) {
  var cells = 0
  for x in 0..10 {
    for y in 0..10 {
      if not holes.any(((left, top, side)) => left <= x < left + side and top <= y < top + side) {
        cells += 1
      }
    }
  }

  sawn = holes.map(((x, y, side)) => Hole.through(sheared_square(x, y, side)))
  expect Silhouette(sheared_square(0, 0, 10), sawn).area().is_near(F64(cells), 1e-9)
}

fn sheared_maze(maze: Maze, stroke: Stroke) -> List<Vec> {
  maze.drawn(stroke).map(((x, y)) => Vec(F64(x), F64(y) + F64(x) / 2.0))
}

test "a maze with another sawn out of it has the area of the squares that are left" (
  growths: [Growth; 2],
  strokes: [Stroke; 2],
) {
  (metal, hole) = (Maze(growths[0]), Maze(growths[1]))
  silhouette =
    Silhouette(sheared_maze(metal, strokes[0]), [Hole.through(sheared_maze(hole, strokes[1]))])
  expect silhouette.area().is_near(F64(metal.squares.count(it => not hole.squares.has(it))), 1e-9)
}

test "a round hole's polygon takes in its circle, to the micron" (tenths: u16, x: i16, y: i16) {
  (center, diameter) = (Vec.at(Point { x, y }), 0.5 + F64(tenths % 996) / 10.0)
  for edge in Hole.punched(center, diameter).shape().edges {
    nearest = center.nearest_between(Vec.at(edge.from), Vec.at(edge.to))
    expect center.distance_to(nearest).is_near(diameter / 2.0, 0.001)
  }
}

test "a round hole on the edge takes only half of its circle" {
  holes = [Hole.punched(Vec(20.0, 10.0), 10.0), Hole.punched(Vec(40.0, 10.0), 10.0)]
  silhouette = Silhouette { ..Silhouette.rectangle(40.0, 20.0), holes }
  expect silhouette.area().is_near(800.0 - 1.5 * pi * 25.0, 0.15)
}

test "an outline that couldn't be a piece of metal is refused" {
  expect Silhouette([Vec(0.0, 0.0), Vec(9.0, 9.0)]) fails Refusal {
    reason: "An outline needs at least three corners.",
  }

  expect Silhouette([Vec(0.0, 0.0), Vec(9.0, 9.0), Vec(9.0, 0.0), Vec(0.0, 9.0)]) fails Refusal {
    reason: "An outline can't cross or touch itself.",
  }
}

test "an offcut has to fit on a page, one way or the other" {
  expect Silhouette.rectangle(210.0, 160.0).area() == Silhouette.rectangle(160.0, 210.0).area()
  expect Silhouette.rectangle(210.1, 20.0) fails Refusal { .. }
  expect Silhouette.rectangle(161.0, 161.0) fails Refusal { .. }
}

test "the limits are exact to the micron, wherever the offcut is drawn" (x: i16, y: i16) {
  origin = Vec(F64(x), F64(y)) / 100.0
  (width, height, fits) =
    each((160.0, 210.0, true), (160.001, 210.0, false), (210.001, 160.0, false))
  corners = [origin, origin + Vec(width, 0.0), origin + Vec(0.0, height)]
  if fits {
    expect Silhouette(corners) succeeds
  } else {
    expect Silhouette(corners) fails Refusal { .. }
  }
}
