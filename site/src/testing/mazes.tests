// Outlines with many hollows, for the other tests to use. Each is made of whole squares, so the
// squares say what's inside it without any geometry.

// Where to add each square, as a position along the outline.
pub type Growth = [u8; 60]

// A square is known by its top left corner.
pub data Maze { squares: Set<(Int, Int)>, corners: List<(Int, Int)> }

// Starts from one square, and pushes edges out by a square wherever that touches nothing.
pub fn Maze.new(growth: Growth) -> Maze {
  var maze = Maze { squares: Set.of([(0, 0)]), corners: [(0, 0), (1, 0), (1, 1), (0, 1)] }
  for step, choice in growth {
    // Generated numbers lean toward zero, so the stride spreads them round the outline.
    at = (Int(choice) + 7 * step) % maze.corners.size
    (from, to) = (maze.corners[at], maze.corners[(at + 1) % maze.corners.size])
    out = (to.1 - from.1, from.0 - to.0)
    first = (from.0 + out.0, from.1 + out.1)
    second = (to.0 + out.0, to.1 + out.1)
    if maze.corners.has(first) or maze.corners.has(second) { continue }
    maze.corners.insert(at + 1, second)
    maze.corners.insert(at + 1, first)
    maze.squares.add((min(from.0, second.0), min(from.1, second.1)))
  }

  maze
}

// Even the plainest growth makes a sizable maze.
expect Maze([0; 60]).squares.size >= 20

// The same outline can be drawn from any corner, and either way round.
pub data Stroke { start: u8, is_backward: Bool }

pub fn Maze.drawn(self, stroke: Stroke) -> List<(Int, Int)> {
  start = Int(stroke.start) % @corners.size
  corners = @corners[start..] + @corners[..start]
  if stroke.is_backward { corners.reversed() } else { corners }
}
