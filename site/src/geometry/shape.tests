import ../testing/mazes { Growth, Maze, Stroke }

type Small = Int where 0 <= it <= 14
type Side = Int where 1 <= it <= 14
type SmallGap = Int where 1 <= it <= 5
data Rectangle { x: Small, y: Small, width: Side, height: Side }

fn points(pairs: [(Int, Int)]) -> List<Point> { pairs.map(((x, y)) => Point { x, y }) }

// Turning by the angle of a 3-4-5 triangle keeps corners on the grid, at five times the size.
fn Rectangle.tilted(self) -> Shape {
  corners = [(@x, @y), (@x + @width, @y), (@x + @width, @y + @height), (@x, @y + @height)]
  Shape(points(corners.map(((x, y)) => (4 * x - 3 * y, 3 * x + 4 * y))))
}

test "tilted rectangles lie as their upright measurements say" (
  a: Rectangle,
  b: Rectangle,
  gap: SmallGap,
) {
  across = max(0, max(a.x - b.x - b.width, b.x - a.x - a.width))
  down = max(0, max(a.y - b.y - b.height, b.y - a.y - a.height))
  expect a.tilted().is_apart_from(b.tilted(), 5 * gap)
    == (across * across + down * down >= gap * gap)

  is_inside = b.x + gap <= a.x
    and a.x + a.width + gap <= b.x + b.width
    and b.y + gap <= a.y
    and a.y + a.height + gap <= b.y + b.height
  expect a.tilted().is_within(b.tilted(), 5 * gap) == is_inside
}

test "a diamond contains just its own points, even those level with a corner" {
  diamond = Shape(points([(0, -5), (5, 0), (0, 5), (-5, 0)]))
  (x, y) = (each(-7..=7), each(-7..=7))
  if x.abs() + y.abs() != 5 {
    expect diamond.contains(Point { x, y }) == (x.abs() + y.abs() < 5)
  }
}

test "a bar that bridges a notch isn't within the outline, though its corners are" {
  notched = Shape(points([(0, 0), (40, 0), (50, 60), (60, 0), (100, 0), (100, 100), (0, 100)]))
  expect not Shape(points([(10, 20), (90, 20), (90, 30), (10, 30)])).is_within(notched, 1)
  expect Shape(points([(10, 70), (90, 70), (90, 80), (10, 80)])).is_within(notched, 10)
}

// Each square of a maze is this wide, so that a rectangle can fit in a passage or a hollow.
const square = 8

// Both ways, it's five times the size. Upright, many edges and corners are level with each other.
fn laid(x: Int, y: Int, is_tilted: Bool) -> Point {
  if is_tilted {
    Point { x: 4 * x - 3 * y, y: 3 * x + 4 * y }
  } else {
    Point { x: 5 * x, y: 5 * y }
  }
}

fn outline_of(maze: Maze, stroke: Stroke, is_tilted: Bool) -> List<Point> {
  maze.drawn(stroke).map(((x, y)) => laid(square * x, square * y, is_tilted))
}

// The maze's own squares, and all that touch them.
fn squares_near(maze: Maze) -> Set<(Int, Int)> {
  Set.of(maze.corners.flat_map(((x, y)) => [(x - 1, y - 1), (x, y - 1), (x - 1, y), (x, y)]))
}

test "a maze contains just its own squares, however it's drawn" (
  growth: Growth,
  stroke: Stroke,
  is_tilted: Bool,
) {
  maze = Maze(growth)
  corners = outline_of(maze, stroke, is_tilted)
  expect is_simple(corners)

  shape = Shape(corners)
  for (x, y) in squares_near(maze) {
    is_metal = maze.squares.has((x, y))
    expect shape.contains(laid(square * x + 4, square * y + 3, is_tilted)) == is_metal
    if maze.squares.has((x, y - 1)) == is_metal {
      expect shape.contains(laid(square * x + 1, square * y, is_tilted)) == is_metal
    }
  }
}

// For each square that's nearer than `gap` to this box, whether it's one of the maze's.
fn squares_reached(maze: Maze, low: (Int, Int), high: (Int, Int), gap: Int) -> List<Bool> {
  var reached = List<Bool>()
  for x in low.0 / square - 2..=high.0 / square + 2 {
    for y in low.1 / square - 2..=high.1 / square + 2 {
      across = max(0, max(low.0 - square * (x + 1), square * x - high.0))
      down = max(0, max(low.1 - square * (y + 1), square * y - high.1))
      if across * across + down * down < gap * gap { reached.push(maze.squares.has((x, y))) }
    }
  }

  reached
}

test "a rectangle is within a maze, or apart from it, as the squares round it say" (
  growth: Growth,
  stroke: Stroke,
  is_tilted: Bool,
  generated: Rectangle,
  generated_gap: SmallGap,
) {
  maze = Maze(growth)
  shape = Shape(outline_of(maze, stroke, is_tilted))

  // This one has a gap of exactly 2 in a passage.
  snug = Rectangle { x: 2, y: 2, width: 12, height: 4 }
  for (box, gap) in [(generated, generated_gap), (snug, 2), (snug, 3)] {
    for (x, y) in squares_near(maze) {
      (left, top) = (square * x + box.x, square * y + box.y)
      (right, bottom) = (left + box.width, top + box.height)
      corners = [(left, top), (right, top), (right, bottom), (left, bottom)]
      piece = Shape(corners.map(corner => laid(corner.0, corner.1, is_tilted)))
      reached = squares_reached(maze, (left, top), (right, bottom), gap)
      expect piece.is_within(shape, 5 * gap) == not reached.has(false)
      expect piece.is_apart_from(shape, 5 * gap) == not reached.has(true)
      expect shape.is_apart_from(piece, 5 * gap) == not reached.has(true)
    }
  }
}

test "an outline that crosses, touches or doubles back isn't simple" {
  expect is_simple(points([(0, 0), (90, 0), (0, 90)]))
  expect is_simple(points([(0, 0), (50, 0), (90, 0), (0, 90)]))
  expect not is_simple(points([(0, 0), (90, 0)]))
  expect not is_simple(points([(0, 0), (50, 0), (90, 0)]))
  expect not is_simple(points([(0, 0), (90, 90), (90, 0), (0, 90)]))
  expect not is_simple(points([(0, 0), (90, 0), (90, 0), (0, 90)]))
  expect not is_simple(points([(0, 0), (90, 0), (90, 90), (50, 0), (0, 90)]))
}
