// Closed outlines, and exact tests of how two of them lie.
import ./point { Gap, Point }
import ./segment { Segment, are_clear, are_far_apart, cross }
import ./spot { at, is_inside, is_right_of }
import ./vec { Bounds, Vec }

pub type Shape { pub readonly edges: List<Segment>, diagonal: Segment }
  claim @edges.size > 0
  claim every i in 1..@edges.size { @edges[i - 1].to == @edges[i].from }
  claim @edges[@edges.size - 1].to == @edges[0].from
  claim every edge in @edges { is_boxed(edge, @diagonal) }

// Whether the edge lies in the upright box that has this diagonal.
fn is_boxed(edge: Segment, diagonal: Segment) -> Bool {
  diagonal.left() <= edge.left()
    and edge.right() <= diagonal.right()
    and diagonal.top() <= edge.top()
    and edge.bottom() <= diagonal.bottom()
}

pub fn Shape.new(corners: [Point]) -> Shape {
  require corners.size > 0
  claim result.edges.size == corners.size
  claim every i, edge in result.edges {
    edge == Segment { from: corners[i], to: corners[(i + 1) % corners.size] }
  }

  edges = List.filled_by(corners.size, i => Segment {
    from: corners[i],
    to: corners[(i + 1) % corners.size],
  })

  var diagonal = edges[0]
  for done, edge in edges {
    invariant every i in 0..done { is_boxed(edges[i], diagonal) }

    diagonal = Segment {
      from: Point { x: min(diagonal.left(), edge.left()), y: min(diagonal.top(), edge.top()) },
      to: Point {
        x: max(diagonal.right(), edge.right()),
        y: max(diagonal.bottom(), edge.bottom()),
      },
    }
  }

  Shape { edges, diagonal }
}

pub fn Shape.through(corners: [Vec]) -> Shape { Shape(corners.map(corner => corner.point())) }
pub fn Shape.corners(self) -> List<Vec> { @edges.map(edge => Vec.at(edge.from)) }
pub fn Shape.first_corner(self) -> Point { @edges[0].from }

// A diagonal of the upright box round the shape.
pub fn Shape.box(self) -> Segment { @diagonal }

pub fn Shape.bounds(self) -> Bounds {
  Bounds.around([Vec.at(@diagonal.from), Vec.at(@diagonal.to)])
}

// A point is inside if a line from it to the right crosses the outline an odd number of times.
pub fn Shape.contains(self, point: Point) -> Bool {
  claim result == is_inside(self, at(point))

  @edges.count(edge => passes_right_of(edge, point)) % 2 == 1
}

fn passes_right_of(edge: Segment, point: Point) -> Bool {
  claim result == is_right_of(edge, at(point))

  if (edge.from.y > point.y) == (edge.to.y > point.y) { return false }
  side = cross(edge, Segment { from: edge.from, to: point })
  if edge.dy() > 0 { side > 0 } else { side < 0 }
}

// Whether the two outlines are everywhere at least `gap` apart. One may still be inside the other.
pub fn outlines_are_clear(a: Shape, b: Shape, gap: Gap) -> Bool {
  claim result == every ours in a.edges {
    every theirs in b.edges { are_clear(ours, theirs, gap) }
  }

  a.edges.all(ours => {
    are_far_apart(ours, b.diagonal, gap) or b.edges.all(theirs => are_clear(ours, theirs, gap))
  })
}

// Outlines that never meet can't be partly inside each other, so one corner answers for the rest.
// shape_proofs.stet proves that.
pub fn Shape.is_within(self, outer: Shape, gap: Gap) -> Bool {
  outer.contains(@first_corner()) and outlines_are_clear(self, outer, gap)
}

pub fn Shape.is_apart_from(self, other: Shape, gap: Gap) -> Bool {
  not other.contains(@first_corner())
    and not @contains(other.first_corner())
    and outlines_are_clear(self, other, gap)
}

// Whether the corners make an outline that never crosses, touches or doubles back on itself.
pub fn is_simple(corners: [Point]) -> Bool {
  if corners.size < 3 { return false }
  edges = Shape(corners).edges
  for i, edge in edges {
    next = edges[(i + 1) % edges.size]
    if not edge.misses(next.to, 1) or not next.misses(edge.from, 1) { return false }
    last = if i == 0 { edges.size - 1 } else { edges.size }
    for j in i + 2..last {
      if not are_clear(edge, edges[j], 1) { return false }
    }
  }

  true
}
