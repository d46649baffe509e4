// `is_inside` looks along just one level line. The theorems here show that it means "inside" for
// any outline, however hollow and whichever way round: it's false beyond the outline, and along any
// straight walk it changes just where the outline is crossed.
import ./point { Point }
import ./segment { Segment }
import ./shape { Shape }
import ./spot { Spot, at, down, is_inside, is_right_of, side, straddle, turn }

pub spec data Walk { from: Spot, to: Spot }

pub spec fn side_of_walk(walk: Walk, corner: Point) -> Int { turn(walk.from, walk.to, at(corner)) }

spec fn are_opposite(a: Int, b: Int) -> Bool { a < 0 < b or b < 0 < a }

// Each has one end on either side of the other.
pub spec fn crosses(walk: Walk, edge: Segment) -> Bool {
  are_opposite(side(edge, walk.from), side(edge, walk.to))
    and are_opposite(side_of_walk(walk, edge.from), side_of_walk(walk, edge.to))
}

// They cross or just touch, and aren't in line.
pub spec fn meets(walk: Walk, edge: Segment) -> Bool {
  side(edge, walk.from) != side(edge, walk.to)
    and straddle(side(edge, walk.from), side(edge, walk.to))
    and straddle(side_of_walk(walk, edge.from), side_of_walk(walk, edge.to))
}

pub proof fn nothing_below_an_outline_is_inside(shape: Shape, spot: Spot) {
  require every edge in shape.edges { down(spot, at(edge.from)) <= 0 }
  claim not is_inside(shape, spot)
}

// A walk that grazes a corner, or ends on an edge, has no clear count of crossings.
pub proof fn each_crossing_changes_sides(shape: Shape, walk: Walk) {
  require walk.from.per > 0, walk.to.per > 0
  require every edge in shape.edges { crosses(walk, edge) or not meets(walk, edge) }
  claim (is_inside(shape, walk.from) != is_inside(shape, walk.to))
    == (shape.edges.count(edge => crosses(walk, edge)) % 2 == 1)

  along_a_chain(shape.edges, walk)
}

// The walk and the level lines from its two ends fence off a strip. An edge goes into it or out of
// it by crossing one of those three, and an outline that goes in has to come out again.
spec fn is_in_strip(walk: Walk, corner: Point) -> Bool {
  (down(walk.to, at(corner)) <= 0 < down(walk.from, at(corner)) and side_of_walk(walk, corner) < 0)
    or (down(walk.from, at(corner)) <= 0 < down(walk.to, at(corner))
      and side_of_walk(walk, corner) > 0)
}

spec fn fences_crossed(edges: [Segment], walk: Walk) -> Int {
  edges.count(edge => is_right_of(edge, walk.from))
    + edges.count(edge => is_right_of(edge, walk.to))
    + edges.count(edge => crosses(walk, edge))
}

proof fn along_a_chain(edges: [Segment], walk: Walk) {
  require walk.from.per > 0, walk.to.per > 0, edges.size > 0
  require every i in 1..edges.size { edges[i - 1].to == edges[i].from }
  require every edge in edges { crosses(walk, edge) or not meets(walk, edge) }
  claim (fences_crossed(edges, walk) % 2 == 1)
    == (is_in_strip(walk, edges[0].from) != is_in_strip(walk, edges[edges.size - 1].to))

  along_an_edge(edges[edges.size - 1], walk)
  if edges.size > 1 { along_a_chain(edges[..edges.size - 1], walk) }
}

proof fn along_an_edge(edge: Segment, walk: Walk) {
  require walk.from.per > 0, walk.to.per > 0, crosses(walk, edge) or not meets(walk, edge)
  claim ((is_right_of(edge, walk.from) != is_right_of(edge, walk.to)) != crosses(walk, edge))
    == (is_in_strip(walk, edge.from) != is_in_strip(walk, edge.to))

  // Only the signs of these numbers matter, and the identities rule out the wrong ones.
  (a, b, p, q) = (at(edge.from), at(edge.to), walk.from, walk.to)
  (sp, sq, sa, sb) = (turn(a, b, p), turn(a, b, q), turn(p, q, a), turn(p, q, b))
  cancel_out(sp, down(p, q), sa, down(p, b), -sb, down(p, a))
  cancel_out(sq, down(p, q), sa, down(q, b), -sb, down(q, a))
  cancel_out(q.per, down(p, a), -p.per, down(q, a), -1, down(p, q))
  cancel_out(q.per, down(p, b), -p.per, down(q, b), -1, down(p, q))
}

spec fn are_alike(a: Int, b: Int) -> Bool { (a > 0 and b > 0) or (a < 0 and b < 0) }

// If three products add up to zero and one is positive, then another is negative.
proof fn cancel_out(a: Int, b: Int, c: Int, d: Int, e: Int, f: Int) {
  require a * b + c * d + e * f == 0
  claim (are_alike(a, b) or are_alike(c, d) or are_alike(e, f))
    == (are_opposite(a, b) or are_opposite(c, d) or are_opposite(e, f))
}

pub proof fn sign_of_product(a: Int, b: Int) {
  claim (a * b > 0) == are_alike(a, b) and (a * b < 0) == are_opposite(a, b)
}
