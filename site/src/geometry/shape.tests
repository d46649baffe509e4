type Small = Int where 0 <= it <= 14
type Side = Int where 1 <= it <= 14
type SmallGap = Int where 1 <= it <= 5
data Rectangle { x: Small, y: Small, width: Side, height: Side }

fn points(pairs: [(Int, Int)]) -> List<Point> { pairs.map(((x, y)) => Point { x, y }) }

// Turning by the angle of a 3-4-5 triangle keeps corners on the grid, at five times the size.
fn Rectangle.tilted(self) -> Shape {
  corners = [(@x, @y), (@x + @width, @y), (@x + @width, @y + @height), (@x, @y + @height)]
  Shape(points(corners.map(((x, y)) => (4 * x - 3 * y, 3 * x + 4 * y))))
}

test "tilted rectangles lie as their upright measurements say" (
  a: Rectangle,
  b: Rectangle,
  gap: SmallGap,
) {
  across = max(0, max(a.x - b.x - b.width, b.x - a.x - a.width))
  down = max(0, max(a.y - b.y - b.height, b.y - a.y - a.height))
  expect a.tilted().is_apart_from(b.tilted(), 5 * gap)
    == (across * across + down * down >= gap * gap)

  is_inside = b.x + gap <= a.x
    and a.x + a.width + gap <= b.x + b.width
    and b.y + gap <= a.y
    and a.y + a.height + gap <= b.y + b.height
  expect a.tilted().is_within(b.tilted(), 5 * gap) == is_inside
}

test "a diamond contains just its own points, even those level with a corner" {
  diamond = Shape(points([(0, -5), (5, 0), (0, 5), (-5, 0)]))
  (x, y) = (each(-7..=7), each(-7..=7))
  if x.abs() + y.abs() != 5 {
    expect diamond.contains(Point { x, y }) == (x.abs() + y.abs() < 5)
  }
}

test "a bar that bridges a notch isn't within the outline, though its corners are" {
  notched = Shape(points([(0, 0), (40, 0), (50, 60), (60, 0), (100, 0), (100, 100), (0, 100)]))
  expect not Shape(points([(10, 20), (90, 20), (90, 30), (10, 30)])).is_within(notched, 1)
  expect Shape(points([(10, 70), (90, 70), (90, 80), (10, 80)])).is_within(notched, 10)
}

test "an outline that crosses, touches or doubles back isn't simple" {
  expect is_simple(points([(0, 0), (90, 0), (0, 90)]))
  expect is_simple(points([(0, 0), (50, 0), (90, 0), (0, 90)]))
  expect not is_simple(points([(0, 0), (90, 0)]))
  expect not is_simple(points([(0, 0), (50, 0), (90, 0)]))
  expect not is_simple(points([(0, 0), (90, 90), (90, 0), (0, 90)]))
  expect not is_simple(points([(0, 0), (90, 0), (90, 0), (0, 90)]))
  expect not is_simple(points([(0, 0), (90, 0), (90, 90), (50, 0), (0, 90)]))
}
