// What `are_clear` means for the spots on two edges, and for those near them.
import ./inside_proofs { Walk, meets, side_of_walk, sign_of_product }
import ./point { Gap }
import ./segment { Segment, are_clear }
import ./segment_proofs {
  Pair, clear_segments_are_nowhere_too_close, culprit, is_too_close,
  other_segments_are_too_close_somewhere,
}
import ./spot { Spot, across, are_closer, at, blend, down, is_on, is_shorter, side, straddle }

pub proof fn clear_edges_have_no_close_spots(
  a: Segment,
  on_a: Spot,
  b: Segment,
  on_b: Spot,
  gap: Gap,
) {
  require are_clear(a, b, gap), is_on(a, on_a), is_on(b, on_b)
  claim not are_closer(on_a, on_b, gap)

  is_so_far_along(a, on_a)
  is_so_far_along(b, on_b)
  (whole_a, whole_b) = (on_a.per * extent(a), on_b.per * extent(b))
  pair = Pair {
    on_a: progress(a, on_a) * whole_b,
    on_b: progress(b, on_b) * whole_a,
    whole: whole_a * whole_b,
  }

  clear_segments_are_nowhere_too_close(a, b, gap, pair)
  in_smaller_steps(a, on_a, progress(a, on_a), extent(a), whole_b)
  in_smaller_steps(b, on_b, progress(b, on_b), extent(b), whole_a)
  a_pair_is_two_spots(a, b, gap, pair)
  scaling_moves_nothing(on_a, extent(a) * whole_b, on_b, extent(b) * whole_a, gap)
}

pub spec fn close_spots(a: Segment, b: Segment, gap: Gap) -> (Spot, Spot) {
  pair = culprit(a, b, gap)
  (along(a, pair.on_a, pair.whole), along(b, pair.on_b, pair.whole))
}

pub proof fn other_edges_have_close_spots(a: Segment, b: Segment, gap: Gap) {
  require not are_clear(a, b, gap)

  spec found = close_spots(a, b, gap)
  claim is_on(a, found.0) and is_on(b, found.1) and are_closer(found.0, found.1, gap)

  pair = culprit(a, b, gap)
  other_segments_are_too_close_somewhere(a, b, gap)
  a_pair_is_two_spots(a, b, gap, pair)
  edges_are_straight(a, at(a.from), pair.whole - pair.on_a, at(a.to), pair.on_a)
  edges_are_straight(b, at(b.from), pair.whole - pair.on_b, at(b.to), pair.on_b)
}

// Distances

proof fn stretching(x: Int, y: Int, length: Int, factor: Int) {
  require factor > 0
  claim is_shorter(factor * x, factor * y, factor * length) == is_shorter(x, y, length)
}

proof fn in_proportion(a: Spot, b: Spot, distance: Int, x: Int, y: Int, length: Int, factor: Int) {
  require factor > 0, across(a, b) == factor * x, down(a, b) == factor * y
  require distance * a.per * b.per == factor * length
  claim are_closer(a, b, distance) == is_shorter(x, y, length)
}

proof fn shorter_still(x: Int, y: Int, length: Int, longer: Int) {
  require is_shorter(x, y, length), 0 <= length <= longer
  claim is_shorter(x, y, longer)
}

spec fn scaled(spot: Spot, factor: Int) -> Spot {
  Spot { x: factor * spot.x, y: factor * spot.y, per: factor * spot.per }
}

proof fn scaling_moves_nothing(a: Spot, of_a: Int, b: Spot, of_b: Int, distance: Int) {
  require of_a > 0, of_b > 0
  claim are_closer(scaled(a, of_a), scaled(b, of_b), distance) == are_closer(a, b, distance)

  (big_a, big_b) = (scaled(a, of_a), scaled(b, of_b))
  in_proportion(
    big_a,
    big_b,
    distance,
    across(a, b),
    down(a, b),
    distance * a.per * b.per,
    of_a * of_b,
  )
}

proof fn is_close_to_itself(spot: Spot, distance: Int) {
  require spot.per > 0, distance > 0
  claim are_closer(spot, spot, distance)
}

pub proof fn the_way_there_is_closer(a: Spot, of_a: Int, b: Spot, of_b: Int, distance: Int) {
  require a.per > 0, b.per > 0, of_a >= 0, of_b >= 0, of_a + of_b > 0
  require distance > 0, are_closer(a, b, distance)
  claim are_closer(a, blend(a, of_a, b, of_b), distance)

  if of_b == 0 {
    is_close_to_itself(a, distance)
    scaling_moves_nothing(a, 1, a, of_a, distance)
  } else {
    length = distance * a.per * b.per
    stretching(across(a, b), down(a, b), length, of_b)
    met = blend(a, of_a, b, of_b)
    shorter_still(across(a, met), down(a, met), of_b * length, distance * a.per * met.per)
  }
}

proof fn two_short_steps(x: Int, y: Int, dx: Int, dy: Int, length: Int) {
  require is_shorter(x, y, length), is_shorter(dx, dy, length)
  claim is_shorter(x - dx, y - dy, 2 * length)
}

pub proof fn triangle_inequality(a: Spot, b: Spot, between: Spot, distance: Int) {
  require a.per > 0, b.per > 0, between.per > 0
  require are_closer(a, between, distance), are_closer(b, between, distance)
  claim are_closer(a, b, 2 * distance)

  stretching(across(a, between), down(a, between), distance * a.per * between.per, b.per)
  stretching(across(b, between), down(b, between), distance * b.per * between.per, a.per)
  two_short_steps(
    b.per * across(a, between),
    b.per * down(a, between),
    a.per * across(b, between),
    a.per * down(b, between),
    distance * a.per * b.per * between.per,
  )
  stretching(across(a, b), down(a, b), 2 * distance * a.per * b.per, between.per)
}

pub spec fn midway(a: Spot, b: Spot) -> Spot { blend(a, b.per, b, a.per) }

pub proof fn midway_is_half_as_far(a: Spot, b: Spot, distance: Int) {
  require a.per > 0, b.per > 0, are_closer(a, b, 2 * distance)
  claim midway(a, b).per > 0
  claim are_closer(a, midway(a, b), distance) and are_closer(b, midway(a, b), distance)

  stretching(across(a, b), down(a, b), 2 * distance * a.per * b.per, a.per)
  stretching(across(a, b), down(a, b), 2 * distance * a.per * b.per, b.per)
}

// Spots along an edge

spec fn along(edge: Segment, part: Int, whole: Int) -> Spot {
  blend(at(edge.from), whole - part, at(edge.to), part)
}

spec fn size_of(n: Int) -> Int {
  if n < 0 { -n } else { n }
}

// A spot on an edge is `progress / (per * extent)` of the way along it.
spec fn extent(edge: Segment) -> Int {
  if edge.dy() != 0 { size_of(edge.dy()) } else if edge.dx() != 0 { size_of(edge.dx()) } else { 1 }
}

spec fn progress(edge: Segment, spot: Spot) -> Int {
  size_of(if edge.dy() != 0 { down(at(edge.from), spot) } else { across(at(edge.from), spot) })
}

proof fn is_so_far_along(edge: Segment, spot: Spot) {
  require is_on(edge, spot)

  spec whole = spot.per * extent(edge)
  claim extent(edge) > 0 and whole > 0 and 0 <= progress(edge, spot) <= whole
  claim along(edge, progress(edge, spot), whole) == scaled(spot, extent(edge))

  sign_of_product(spot.per, edge.dx())
  sign_of_product(spot.per, edge.dy())
}

proof fn in_smaller_steps(edge: Segment, spot: Spot, part: Int, factor: Int, steps: Int) {
  spec whole = spot.per * factor

  require factor > 0, steps > 0, whole > 0, 0 <= part <= whole
  require along(edge, part, whole) == scaled(spot, factor)

  claim factor * steps > 0 and whole * steps > 0 and 0 <= part * steps <= whole * steps
  claim along(edge, part * steps, whole * steps) == scaled(spot, factor * steps)
}

proof fn a_pair_is_two_spots(a: Segment, b: Segment, gap: Gap, pair: Pair) {
  require pair.whole > 0, 0 <= pair.on_a <= pair.whole, 0 <= pair.on_b <= pair.whole

  spec on_a = along(a, pair.on_a, pair.whole)
  spec on_b = along(b, pair.on_b, pair.whole)
  claim is_too_close(a, b, gap, pair) == are_closer(on_a, on_b, gap)

  in_proportion(on_a, on_b, gap, on_b.x - on_a.x, on_b.y - on_a.y, gap * pair.whole, pair.whole)
}

proof fn stays_straddled(from: Int, to: Int, a: (Int, Int), of_a: Int, b: (Int, Int), of_b: Int) {
  require a.1 > 0, b.1 > 0, of_a >= 0, of_b >= 0
  require straddle(from * a.1 - a.0, to * a.1 - a.0), straddle(from * b.1 - b.0, to * b.1 - b.0)

  spec position = of_a * a.0 + of_b * b.0
  spec per = of_a * a.1 + of_b * b.1
  claim straddle(from * per - position, to * per - position)
}

pub proof fn edges_are_straight(edge: Segment, a: Spot, of_a: Int, b: Spot, of_b: Int) {
  require is_on(edge, a), is_on(edge, b), of_a >= 0, of_b >= 0, of_a + of_b > 0
  claim is_on(edge, blend(a, of_a, b, of_b))

  stays_straddled(edge.from.x, edge.to.x, (a.x, a.per), of_a, (b.x, b.per), of_b)
  stays_straddled(edge.from.y, edge.to.y, (a.y, a.per), of_a, (b.y, b.per), of_b)
}

// A walk from a spot on one edge can't reach an edge that's clear of it, if it's shorter than the
// gap or keeps to its own edge.
pub proof fn a_walk_falls_short(ours: Segment, theirs: Segment, gap: Gap, walk: Walk) {
  require are_clear(ours, theirs, gap), is_on(ours, walk.from), walk.to.per > 0
  require is_on(ours, walk.to) or are_closer(walk.from, walk.to, gap)
  claim not meets(walk, theirs)

  if meets(walk, theirs) {
    (of_from, of_to) = (size_of(side(theirs, walk.to)), size_of(side(theirs, walk.from)))
    met = blend(walk.from, of_from, walk.to, of_to)
    where_they_meet(walk, theirs)
    if is_on(ours, walk.to) {
      edges_are_straight(ours, walk.from, of_from, walk.to, of_to)
      is_close_to_itself(met, gap)
      clear_edges_have_no_close_spots(ours, met, theirs, met, gap)
    } else {
      the_way_there_is_closer(walk.from, of_from, walk.to, of_to, gap)
      clear_edges_have_no_close_spots(ours, walk.from, theirs, met, gap)
    }
  }
}

proof fn where_they_meet(walk: Walk, edge: Segment) {
  require walk.from.per > 0, walk.to.per > 0, meets(walk, edge)

  spec met = blend(walk.from, size_of(side(edge, walk.to)), walk.to, size_of(side(edge, walk.from)))
  claim is_on(edge, met)

  (start, end) = (side_of_walk(walk, edge.from), side_of_walk(walk, edge.to))
  prove blend(walk.from, side(edge, walk.to), walk.to, -side(edge, walk.from))
    == blend(at(edge.from), -end, at(edge.to), start)
  sign_of_product(side(edge, walk.to), walk.from.per)
  sign_of_product(side(edge, walk.from), walk.to.per)
  prove met == blend(at(edge.from), size_of(end), at(edge.to), size_of(start))
  edges_are_straight(edge, at(edge.from), size_of(end), at(edge.to), size_of(start))
}
