// Of the edges to a spot's right, one comes first. Moving the spot along to that edge takes it into
// or out of no other outline.
import ./inside_proofs { sign_of_product }
import ./segment { Segment }
import ./shape { Shape }
import ./spot { Spot, across, at, blend, down, is_inside, is_on, is_on_outline, is_right_of, side }
import ./spot_proofs { edges_are_straight }

spec fn rise(edge: Segment) -> Int { max(edge.dy(), -edge.dy()) }

// How far to the right of the spot the edge is, multiplied by its rise and the spot's `per`.
spec fn lead(edge: Segment, spot: Spot) -> Int {
  if edge.dy() > 0 { side(edge, spot) } else { -side(edge, spot) }
}

spec fn comes_first(a: Segment, b: Segment, spot: Spot) -> Bool {
  lead(a, spot) * rise(b) <= lead(b, spot) * rise(a)
}

proof fn has_a_lead(edge: Segment, spot: Spot) {
  require spot.per > 0
  claim if is_right_of(edge, spot) { rise(edge) > 0 and lead(edge, spot) > 0 }
}

proof fn comes_first_of_three(a: Segment, b: Segment, c: Segment, spot: Spot) {
  require spot.per > 0, is_right_of(a, spot), is_right_of(b, spot), is_right_of(c, spot)
  require comes_first(a, b, spot), comes_first(b, c, spot)
  claim comes_first(a, c, spot)
}

pub spec fn is_first(first: Segment, edges: [Segment], spot: Spot) -> Bool {
  every edge in edges {
    if is_right_of(edge, spot) { comes_first(first, edge, spot) }
  }
}

pub proof fn some_edge_is_first(edges: [Segment], spot: Spot) {
  require spot.per > 0, any edge in edges { is_right_of(edge, spot) }
  claim any edge in edges { is_right_of(edge, spot) and is_first(edge, edges, spot) }

  (rest, last) = (edges[..edges.size - 1], edges[edges.size - 1])
  if any edge in rest { is_right_of(edge, spot) } { some_edge_is_first(rest, spot) }
  if rest.first_where(edge => is_right_of(edge, spot) and is_first(edge, rest, spot))
      is some(best) {
    if is_right_of(last, spot) and not comes_first(best, last, spot) {
      prove every edge in rest {
        if is_right_of(edge, spot) { comes_first(last, edge, spot) }
      } by {
        comes_first_of_three(last, best, edge, spot)
      }
    }
  }
}

// Where the level line from the spot meets the edge.
pub spec fn hit(edge: Segment, spot: Spot) -> Spot {
  Spot {
    x: rise(edge) * spot.x + lead(edge, spot),
    y: rise(edge) * spot.y,
    per: rise(edge) * spot.per,
  }
}

pub proof fn the_hit_is_on_the_edge(edge: Segment, spot: Spot) {
  require spot.per > 0, is_right_of(edge, spot)
  claim is_on(edge, hit(edge, spot))

  (from, to) = (down(spot, at(edge.from)), down(spot, at(edge.to)))
  if edge.dy() > 0 {
    prove hit(edge, spot) == blend(at(edge.from), to, at(edge.to), -from)
    edges_are_straight(edge, at(edge.from), to, at(edge.to), -from)
  } else {
    prove hit(edge, spot) == blend(at(edge.from), -to, at(edge.to), from)
    edges_are_straight(edge, at(edge.from), -to, at(edge.to), from)
  }
}

proof fn level_and_in_line_is_on(edge: Segment, spot: Spot) {
  require spot.per > 0, side(edge, spot) == 0
  require (down(spot, at(edge.from)) > 0) != (down(spot, at(edge.to)) > 0)
  claim is_on(edge, spot)

  (a, b) = (at(edge.from), at(edge.to))
  prove across(spot, a) * down(spot, b) - across(spot, b) * down(spot, a)
    == spot.per * side(edge, spot)
}

proof fn passes_no_edge(first: Segment, edge: Segment, spot: Spot) {
  require spot.per > 0, is_right_of(first, spot), not is_on(edge, hit(first, spot))
  require if is_right_of(edge, spot) { comes_first(first, edge, spot) }
  claim is_right_of(edge, hit(first, spot)) == is_right_of(edge, spot)

  end = hit(first, spot)
  has_a_lead(first, spot)
  stays_level(spot, end, rise(first), at(edge.from))
  stays_level(spot, end, rise(first), at(edge.to))
  if (down(spot, at(edge.from)) > 0) != (down(spot, at(edge.to)) > 0) {
    if side(edge, end) == 0 { level_and_in_line_is_on(edge, end) }
    closes_the_lead(edge, spot, end, lead(first, spot), rise(first))
    sign_of_product(spot.per, edge.dy())
    sign_of_product(lead(edge, spot), rise(first))
  }
}

proof fn closes_the_lead(edge: Segment, spot: Spot, end: Spot, step: Int, factor: Int) {
  require end == Spot { x: factor * spot.x + step, y: factor * spot.y, per: factor * spot.per }
  claim lead(edge, end) == lead(edge, spot) * factor - step * rise(edge)
}

proof fn stays_level(spot: Spot, end: Spot, factor: Int, corner: Spot) {
  require factor > 0, end.y == factor * spot.y, end.per == factor * spot.per
  claim (down(end, corner) > 0) == (down(spot, corner) > 0)
}

pub proof fn the_hit_keeps_its_side(first: Segment, shape: Shape, spot: Spot) {
  require spot.per > 0, is_right_of(first, spot), is_first(first, shape.edges, spot)
  require not is_on_outline(shape, hit(first, spot))
  claim is_inside(shape, hit(first, spot)) == is_inside(shape, spot)

  prove every edge in shape.edges {
    is_right_of(edge, hit(first, spot)) == is_right_of(edge, spot)
  } by {
    passes_no_edge(first, edge, spot)
  }
}
