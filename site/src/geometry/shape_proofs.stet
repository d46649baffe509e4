// `is_within` and `is_apart_from` look only at the edges and at one corner. The three public
// theorems here show that they answer for every spot of a shape and its margin.
import ./first_edge_proofs {
  hit, is_first, some_edge_is_first, the_hit_is_on_the_edge, the_hit_keeps_its_side,
}
import ./inside_proofs {
  Walk, crosses, each_crossing_changes_sides, meets, nothing_below_an_outline_is_inside,
}
import ./point { Gap }
import ./segment { Segment, are_clear }
import ./shape { Shape, outlines_are_clear }
import ./spot {
  Spot, are_closer, at, is_in_margin, is_inside, is_on, is_on_outline, is_outside, is_right_of,
  is_well_inside, keeps_out_of, keeps_within, share_nothing, takes,
}
import ./spot_proofs {
  a_walk_falls_short, clear_edges_have_no_close_spots, close_spots, midway, midway_is_half_as_far,
  other_edges_have_close_spots, triangle_inequality,
}

pub proof fn within_means_every_spot(piece: Shape, outer: Shape, margin: Gap) {
  claim piece.is_within(outer, margin) == keeps_within(piece, outer, margin)

  if piece.is_within(outer, margin) {
    only_one_is_inside(piece, outer, margin)
    prove every spot: Spot {
      if takes(piece, margin, spot) { is_well_inside(outer, spot) }
    } by {
      one_corner_answers(piece, margin, outer, margin, spot)
    }
  } else if outlines_are_clear(piece, outer, margin) {
    takes_its_corner(piece, margin)
  } else {
    clashes(piece, outer, margin)
    prove takes(piece, margin, clash(piece, outer, margin).1)
  }
}

pub proof fn apart_means_every_spot(piece: Shape, hole: Shape, margin: Gap) {
  claim piece.is_apart_from(hole, margin) == keeps_out_of(piece, hole, margin)

  if piece.is_apart_from(hole, margin) {
    prove every spot: Spot {
      if takes(piece, margin, spot) { is_outside(hole, spot) }
    } by {
      one_corner_answers(piece, margin, hole, margin, spot)
    }
  } else if outlines_are_clear(piece, hole, margin) {
    takes_its_corner(piece, margin)
    takes_its_corner(hole, margin)
  } else {
    clashes(piece, hole, margin)
    prove takes(piece, margin, clash(piece, hole, margin).1)
  }
}

pub proof fn two_margins_apart_means_no_shared_spot(a: Shape, b: Shape, margin: Gap, gap: Gap) {
  require gap == 2 * margin
  claim a.is_apart_from(b, gap) == share_nothing(a, b, margin)

  if a.is_apart_from(b, gap) {
    prove every spot: Spot {
      if takes(a, margin, spot) { not takes(b, margin, spot) }
    } by {
      share_no_spot(a, b, margin, gap, spot)
    }
  } else if outlines_are_clear(a, b, gap) {
    // One has a corner inside the other, and both take that spot.
    takes_its_corner(a, margin)
    takes_its_corner(b, margin)  // It may be either's.
  } else {
    clashes(a, b, gap)
    (on_a, on_b) = clash(a, b, gap)
    midway_is_half_as_far(on_a, on_b, margin)
    prove takes(a, margin, midway(on_a, on_b)) and takes(b, margin, midway(on_a, on_b))
  }
}

// Outlines that are too close

proof fn takes_its_corner(shape: Shape, margin: Gap) {
  spec corner = at(shape.first_corner())
  claim is_on_outline(shape, corner) and takes(shape, margin, corner)
}

// A spot on each outline, closer together than the gap.
spec fn clash(a: Shape, b: Shape, gap: Gap) -> (Spot, Spot) {
  opaque
  ours = a.edges.first_where(edge => not b.edges.all(other => are_clear(edge, other, gap)))
    else a.edges[0]
  theirs = b.edges.first_where(other => not are_clear(ours, other, gap)) else b.edges[0]
  close_spots(ours, theirs, gap)
}

proof fn clashes(a: Shape, b: Shape, gap: Gap) {
  require not outlines_are_clear(a, b, gap)

  spec found = clash(a, b, gap)
  claim is_on_outline(a, found.0) and is_on_outline(b, found.1)
  claim found.0.per > 0 and found.1.per > 0 and are_closer(found.0, found.1, gap)

  ours = a.edges.first_where(edge => not b.edges.all(other => are_clear(edge, other, gap)))
    else a.edges[0]
  theirs = b.edges.first_where(other => not are_clear(ours, other, gap)) else b.edges[0]
  other_edges_have_close_spots(ours, theirs, gap)
}

// Outlines that are clear

proof fn clear_both_ways(a: Shape, b: Shape, gap: Gap) {
  require outlines_are_clear(a, b, gap)
  claim outlines_are_clear(b, a, gap)

  if not outlines_are_clear(b, a, gap) {
    clashes(b, a, gap)
    (on_b, on_a) = clash(b, a, gap)
    closer_both_ways(on_a, on_b, gap)
    keep_their_distance(a, on_a, b, on_b, gap)
  }
}

proof fn closer_both_ways(a: Spot, b: Spot, distance: Int) {
  claim are_closer(a, b, distance) == are_closer(b, a, distance)
}

proof fn keep_their_distance(a: Shape, on_a: Spot, b: Shape, spot: Spot, gap: Gap) {
  require outlines_are_clear(a, b, gap), is_on_outline(a, on_a), are_closer(on_a, spot, gap)
  claim not is_on_outline(b, spot)

  if a.edges.first_where(edge => is_on(edge, on_a)) is some(ours)
      and b.edges.first_where(edge => is_on(edge, spot)) is some(theirs) {
    clear_edges_have_no_close_spots(ours, on_a, theirs, spot, gap)
  }
}

proof fn a_walk_keeps_its_side(ours: Segment, other: Shape, gap: Gap, walk: Walk) {
  require every theirs in other.edges { are_clear(ours, theirs, gap) }
  require is_on(ours, walk.from), walk.to.per > 0
  require is_on(ours, walk.to) or are_closer(walk.from, walk.to, gap)
  claim is_inside(other, walk.from) == is_inside(other, walk.to)

  prove every theirs in other.edges { not meets(walk, theirs) and not crosses(walk, theirs) } by {
    a_walk_falls_short(ours, theirs, gap, walk)
  }

  each_crossing_changes_sides(other, walk)
}

proof fn corners_keep_their_side(a: Shape, b: Shape, gap: Gap, index: Int) {
  require outlines_are_clear(a, b, gap), 0 <= index < a.edges.size
  claim is_inside(b, at(a.edges[index].from)) == b.contains(a.first_corner())

  if index > 0 {
    corners_keep_their_side(a, b, gap, index - 1)
    edge = a.edges[index - 1]
    a_walk_keeps_its_side(edge, b, gap, Walk { from: at(edge.from), to: at(edge.to) })
  }
}

// Walk round to the edge that `near` is on, along that edge to `near`, and from there to the spot.
proof fn near_spots_keep_their_side(a: Shape, b: Shape, gap: Gap, near: Spot, spot: Spot) {
  require outlines_are_clear(a, b, gap), is_on_outline(a, near)
  require spot.per > 0, are_closer(near, spot, gap)
  claim is_inside(b, spot) == b.contains(a.first_corner()) and not is_on_outline(b, spot)

  keep_their_distance(a, near, b, spot, gap)
  if a.edges.find_where(edge => is_on(edge, near)) is some(index) {
    corners_keep_their_side(a, b, gap, index)
    a_walk_keeps_its_side(a.edges[index], b, gap, Walk { from: at(a.edges[index].from), to: near })
    a_walk_keeps_its_side(a.edges[index], b, gap, Walk { from: near, to: spot })
  }
}

proof fn an_outline_keeps_its_side(a: Shape, b: Shape, gap: Gap, spot: Spot) {
  require outlines_are_clear(a, b, gap), is_on_outline(a, spot)
  claim is_inside(b, spot) == b.contains(a.first_corner()) and not is_on_outline(b, spot)

  near_spots_keep_their_side(a, b, gap, spot, spot)
}

// The lowest corner of the two shapes can't be inside either.
proof fn only_one_is_inside(a: Shape, b: Shape, gap: Gap) {
  require outlines_are_clear(a, b, gap)
  claim not (b.contains(a.first_corner()) and a.contains(b.first_corner()))

  (ours, theirs) = (lowest(a.edges), lowest(b.edges))
  if a.edges[ours].from.y >= b.edges[theirs].from.y {
    corners_keep_their_side(a, b, gap, ours)
    nothing_below_an_outline_is_inside(b, at(a.edges[ours].from))
  } else {
    clear_both_ways(a, b, gap)
    corners_keep_their_side(b, a, gap, theirs)  // This mirrors the case above.
    nothing_below_an_outline_is_inside(a, at(b.edges[theirs].from))
  }
}

spec fn lowest(edges: [Segment]) -> Int {
  require edges.size > 0
  claim 0 <= result < edges.size and every edge in edges { edge.from.y <= edges[result].from.y }

  last = edges.size - 1
  if last == 0 { return 0 }
  best = lowest(edges[..last])
  if edges[best].from.y < edges[last].from.y { last } else { best }
}

// The first edge to the spot's right can't be `b`'s, or `b`'s outline would be inside `a`. So it's
// `a`'s, and the spot is on the same side of `b` as that edge is.
proof fn the_inside_keeps_its_side(a: Shape, b: Shape, gap: Gap, spot: Spot) {
  require outlines_are_clear(a, b, gap), not a.contains(b.first_corner())
  require spot.per > 0, is_inside(a, spot)
  claim is_inside(b, spot) == b.contains(a.first_corner()) and not is_on_outline(b, spot)

  clear_both_ways(a, b, gap)
  if is_on_outline(b, spot) { an_outline_keeps_its_side(b, a, gap, spot) }
  edges = a.edges + b.edges
  some_edge_is_first(edges, spot)
  if edges.first_where(edge => is_right_of(edge, spot) and is_first(edge, edges, spot))
      is some(first) {
    the_hit_is_on_the_edge(first, spot)
    if a.edges.has(first) {
      an_outline_keeps_its_side(a, b, gap, hit(first, spot))
      the_hit_keeps_its_side(first, b, spot)
    } else {
      an_outline_keeps_its_side(b, a, gap, hit(first, spot))
      the_hit_keeps_its_side(first, a, spot)
    }
  }
}

// The whole of a shape, with its margin

proof fn one_corner_answers(a: Shape, margin: Gap, b: Shape, gap: Gap, spot: Spot) {
  require outlines_are_clear(a, b, gap), not a.contains(b.first_corner())
  require margin <= gap, takes(a, margin, spot)
  claim is_inside(b, spot) == b.contains(a.first_corner()) and not is_on_outline(b, spot)

  if is_inside(a, spot) {
    the_inside_keeps_its_side(a, b, gap, spot)
  } else {
    prove every near: Spot {
      if is_on_outline(a, near) and are_closer(near, spot, margin) {
        is_inside(b, spot) == b.contains(a.first_corner()) and not is_on_outline(b, spot)
      }
    } by {
      near_spots_keep_their_side(a, b, gap, near, spot)
    }
  }
}

proof fn share_no_spot(a: Shape, b: Shape, margin: Gap, gap: Gap, spot: Spot) {
  require gap == 2 * margin, a.is_apart_from(b, gap), takes(a, margin, spot)
  claim not takes(b, margin, spot)

  if takes(b, margin, spot) {
    clear_both_ways(a, b, gap)
    one_corner_answers(a, margin, b, gap, spot)
    one_corner_answers(b, margin, a, gap, spot)  // It's inside neither, so it's in both margins.
    prove every on_a: Spot {
      if is_on_outline(a, on_a) and are_closer(on_a, spot, margin) {
        not is_in_margin(b, margin, spot)
      }
    } by {
      prove every on_b: Spot {
        if on_b.per > 0 and are_closer(on_b, spot, margin) { not is_on_outline(b, on_b) }
      } by {
        triangle_inequality(on_a, on_b, spot, margin)
        keep_their_distance(a, on_a, b, on_b, gap)
      }
    }
  }
}
