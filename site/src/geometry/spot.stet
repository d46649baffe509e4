// The words that claims use for where things are. None of this runs, and it calls none of the code
// that it judges.
import ./point { Point }
import ./segment { Segment }
import ./shape { Shape }

// The position `x / per` microns across and `y / per` down, which needn't be on the grid.
pub spec data Spot { x: Int, y: Int, per: Int }

pub spec fn at(point: Point) -> Spot { Spot { x: point.x, y: point.y, per: 1 } }

// With weights that aren't negative, this gives each spot on the way from `a` to `b`.
pub spec fn blend(a: Spot, of_a: Int, b: Spot, of_b: Int) -> Spot {
  Spot { x: of_a * a.x + of_b * b.x, y: of_a * a.y + of_b * b.y, per: of_a * a.per + of_b * b.per }
}

// How far `b` is to the right of `a`, and how far below it, multiplied by both of their `per`s.
pub spec fn across(a: Spot, b: Spot) -> Int { b.x * a.per - a.x * b.per }
pub spec fn down(a: Spot, b: Spot) -> Int { b.y * a.per - a.y * b.per }

pub spec fn is_shorter(x: Int, y: Int, length: Int) -> Bool {
  opaque
  x * x + y * y < length * length
}

pub spec fn are_closer(a: Spot, b: Spot, distance: Int) -> Bool {
  is_shorter(across(a, b), down(a, b), distance * a.per * b.per)
}

// It's positive if the three run clockwise, and zero if they're in line.
pub spec fn turn(a: Spot, b: Spot, c: Spot) -> Int {
  a.per * (b.x * c.y - b.y * c.x)
    + b.per * (c.x * a.y - c.y * a.x)
    + c.per * (a.x * b.y - a.y * b.x)
}

pub spec fn side(edge: Segment, spot: Spot) -> Int { turn(at(edge.from), at(edge.to), spot) }

pub spec fn straddle(a: Int, b: Int) -> Bool { a <= 0 <= b or b <= 0 <= a }

pub spec fn is_on(edge: Segment, spot: Spot) -> Bool {
  spot.per > 0
    and side(edge, spot) == 0
    and straddle(across(spot, at(edge.from)), across(spot, at(edge.to)))
    and straddle(down(spot, at(edge.from)), down(spot, at(edge.to)))
}

pub spec fn is_on_outline(shape: Shape, spot: Spot) -> Bool {
  any edge in shape.edges { is_on(edge, spot) }
}

// Whether a level line from the spot to the right meets the edge. An edge has its top end and not
// its bottom one, so a line through a corner counts it once.
pub spec fn is_right_of(edge: Segment, spot: Spot) -> Bool {
  (down(spot, at(edge.from)) <= 0 < down(spot, at(edge.to)) and side(edge, spot) > 0)
    or (down(spot, at(edge.to)) <= 0 < down(spot, at(edge.from)) and side(edge, spot) < 0)
}

// inside_proofs.stet shows that any other way in from outside gives the same answer.
pub spec fn is_inside(shape: Shape, spot: Spot) -> Bool {
  shape.edges.count(edge => is_right_of(edge, spot)) % 2 == 1
}

pub spec fn is_well_inside(shape: Shape, spot: Spot) -> Bool {
  is_inside(shape, spot) and not is_on_outline(shape, spot)
}

pub spec fn is_outside(shape: Shape, spot: Spot) -> Bool {
  not is_inside(shape, spot) and not is_on_outline(shape, spot)
}

pub spec fn is_in_margin(shape: Shape, margin: Int, spot: Spot) -> Bool {
  any near: Spot {
    is_on_outline(shape, near) and are_closer(near, spot, margin)
  }
}

// Whether sawing out this shape, with this margin round it, uses up the spot.
pub spec fn takes(shape: Shape, margin: Int, spot: Spot) -> Bool {
  spot.per > 0 and (is_inside(shape, spot) or is_in_margin(shape, margin, spot))
}

pub spec fn keeps_within(piece: Shape, outer: Shape, margin: Int) -> Bool {
  every spot: Spot {
    if takes(piece, margin, spot) { is_well_inside(outer, spot) }
  }
}

pub spec fn keeps_out_of(piece: Shape, hole: Shape, margin: Int) -> Bool {
  every spot: Spot {
    if takes(piece, margin, spot) { is_outside(hole, spot) }
  }
}

pub spec fn share_nothing(a: Shape, b: Shape, margin: Int) -> Bool {
  every spot: Spot {
    if takes(a, margin, spot) { not takes(b, margin, spot) }
  }
}
