// Measuring and tidying outlines, where a rounding error does no harm.
import ./vec { Vec }

// It's positive if the corners run clockwise.
fn signed_area(corners: [Vec]) -> F64 {
  var doubled = 0.0
  for i, corner in corners { doubled += corner.cross(corners[(i + 1) % corners.size]) }
  doubled / 2.0
}

pub fn is_clockwise(corners: [Vec]) -> Bool { signed_area(corners) > 0.0 }
pub fn area(corners: [Vec]) -> F64 { signed_area(corners).abs() }

pub fn perimeter(corners: [Vec]) -> F64 {
  var total = 0.0
  for i, corner in corners { total += corner.distance_to(corners[(i + 1) % corners.size]) }
  total
}

const sharpest_facet = 0.3

// An outline that's at least `distance` outside a clockwise one, with its corners rounded.
pub fn grown(corners: [Vec], distance: F64) -> List<Vec> {
  var outline = List<Vec>()
  for i, corner in corners {
    before = corner - corners[(i + corners.size - 1) % corners.size]
    after = corners[(i + 1) % corners.size] - corner
    turn = before.cross(after).atan2(before.dot(after))
    facets = (turn / sharpest_facet).ceil().to_int_clamped(1, 99)
    step = turn / F64(facets)
    for facet in 0..facets {
      outward = Vec(before.y, -before.x).angle() + step * (F64(facet) + 0.5)
      outline.push(corner + Vec.toward(outward) * (distance / (step / 2.0).cos()))
    }
  }

  outline
}

// A grown outline loops over itself in any hollow that's tighter than the distance. This cuts off
// each loop where it crosses. The first corner mustn't be in one.
pub fn without_loops(corners: [Vec]) -> List<Vec> {
  if not doubles_back(corners) { return corners }
  var kept: List<Vec> = [corners[0]], next = 1
  while next < corners.size {
    from = kept[kept.size - 1]
    var to = corners[next]
    next += 1

    // Each crossing shortens the edge, so it ends at the nearest one.
    for later in next + 1..corners.size {
      to = crossing(from, to, corners[later - 1], corners[later]) else continue
      next = later
    }

    kept.push(to)
  }

  kept
}

// Such a loop always has an edge that runs backward. Most outlines have none, which is far quicker
// to see than that no two edges cross.
fn doubles_back(corners: [Vec]) -> Bool {
  for i in 2..corners.size {
    if (corners[i - 1] - corners[i - 2]).dot(corners[i] - corners[i - 1]) <= 0.0 { return true }
  }

  false
}

// Where the line from `a` to `b` crosses the one from `c` to `d`.
fn crossing(a: Vec, b: Vec, c: Vec, d: Vec) -> Vec? {
  if max(a.x, b.x) < min(c.x, d.x) or max(c.x, d.x) < min(a.x, b.x) { return none }
  whole = (b - a).cross(d - c)
  if whole == 0.0 { return none }
  (on_ours, on_theirs) = ((c - a).cross(d - c) / whole, (c - a).cross(b - a) / whole)
  if 0.0 <= on_ours <= 1.0 and 0.0 <= on_theirs <= 1.0 { a + (b - a) * on_ours } else { none }
}

// Drops the corners of a line that it can lose without moving by more than `tolerance`.
pub fn simplified(line: [Vec], tolerance: F64) -> List<Vec> {
  if line.size <= 2 { return line }
  (first, last) = (line[0], line[line.size - 1])
  var farthest = 0, stray = tolerance
  for i in 1..line.size - 1 {
    distance = line[i].distance_to(line[i].nearest_between(first, last))
    if distance > stray { (farthest, stray) = (i, distance) }
  }

  if farthest == 0 { return [first, last] }
  simplified(line[..farthest + 1], tolerance) + simplified(line[farthest..], tolerance)[1..]
}

const triangle = [Vec(0.0, 0.0), Vec(0.0, 3.0), Vec(4.0, 0.0)]

expect area(triangle) == 6.0 and perimeter(triangle) == 12.0
expect area(grown(triangle.reversed(), 1.0)).is_near(6.0 + 12.0 + 3.14, 0.03)
expect simplified(triangle, 2.9).size == 3 and simplified(triangle, 3.1).size == 2
