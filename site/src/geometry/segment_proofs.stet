// `are_clear` looks only at a few points. The two public theorems here show that it answers for
// all of them: it's true exactly when no point of one segment is too close to a point of the other.
import ./point { Gap, Point }
import ./segment { Segment, are_clear, are_far_apart, cross, do_cross, dot, ends_miss, meeting }

// A point on each of two segments: `on_a / whole` of the way along one, and `on_b / whole` of the
// way along the other.
pub spec data Pair { on_a: Int, on_b: Int, whole: Int }

spec fn square(x: Int, y: Int) -> Int { x * x + y * y }

// How far apart the pair's points are, across and down, multiplied by `whole`.
spec fn across(a: Segment, b: Segment, pair: Pair) -> Int {
  pair.whole * (a.from.x - b.from.x) + pair.on_a * a.dx() - pair.on_b * b.dx()
}

spec fn down(a: Segment, b: Segment, pair: Pair) -> Int {
  pair.whole * (a.from.y - b.from.y) + pair.on_a * a.dy() - pair.on_b * b.dy()
}

pub spec fn is_too_close(a: Segment, b: Segment, gap: Gap, pair: Pair) -> Bool {
  pair.whole > 0
    and 0 <= pair.on_a <= pair.whole
    and 0 <= pair.on_b <= pair.whole
    and square(across(a, b, pair), down(a, b, pair)) < gap * gap * pair.whole * pair.whole
}

pub proof fn clear_segments_are_nowhere_too_close(a: Segment, b: Segment, gap: Gap, pair: Pair) {
  require are_clear(a, b, gap)
  claim not is_too_close(a, b, gap, pair)

  if are_far_apart(a, b, gap) {
    far_apart_is_clear(a, b, gap, pair)
  } else if is_too_close(a, b, gap, pair) {
    // Slide both points toward where the lines meet. That never moves them apart, and one of them
    // reaches an end of its segment first. But the ends were checked.
    way = way_to_slide(a, b)
    sliding_is_harmless(a, b)
    slides_to_an_end(a, b, gap, pair, way)
    ends_are_clear(a, b, gap, slid(pair, way))
  }
}

pub proof fn other_segments_are_too_close_somewhere(a: Segment, b: Segment, gap: Gap) {
  require not are_clear(a, b, gap)
  claim is_too_close(a, b, gap, culprit(a, b, gap))

  if do_cross(a, b) {
    lines_meet(a, b)
    positive_product(gap * gap * meeting(a, b).whole, meeting(a, b).whole)
  } else if not a.misses(b.from, gap) {
    nearest_is_too_close(a, b.from, gap)
  } else if not a.misses(b.to, gap) {
    nearest_is_too_close(a, b.to, gap)
  } else if not b.misses(a.from, gap) {
    nearest_is_too_close(b, a.from, gap)
  } else {
    nearest_is_too_close(b, a.to, gap)
  }

  at_an_end(a, b, culprit(a, b, gap))
}

pub spec fn culprit(a: Segment, b: Segment, gap: Gap) -> Pair {
  if do_cross(a, b) { return meeting_pair(a, b) }
  if not a.misses(b.from, gap) {
    (on_a, whole) = nearest(a, b.from)
    return Pair { on_a, on_b: 0, whole }
  }

  if not a.misses(b.to, gap) {
    (on_a, whole) = nearest(a, b.to)
    return Pair { on_a, on_b: whole, whole }
  }

  if not b.misses(a.from, gap) {
    (on_b, whole) = nearest(b, a.from)
    return Pair { on_a: 0, on_b, whole }
  }

  (on_b, whole) = nearest(b, a.to)
  Pair { on_a: whole, on_b, whole }
}

// Arithmetic

proof fn positive_product(a: Int, b: Int) {
  require a > 0, b > 0
  claim a * b > 0
}

proof fn scaling_keeps_order(a: Int, b: Int, factor: Int) {
  require factor > 0
  claim (a < b) == (a * factor < b * factor)
}

proof fn squares_are_positive(x: Int, y: Int) {
  claim square(x, y) >= x * x >= 0 and square(x, y) >= y * y
  claim (square(x, y) == 0) == (x == 0 and y == 0)
}

proof fn squaring_keeps_order(low: Int, high: Int) {
  claim if 0 <= low and (low <= high or low <= -high) { low * low <= high * high }
}

proof fn lagrange_identity(x: Int, y: Int, dx: Int, dy: Int, crossed: Int, dotted: Int) {
  require crossed == dx * y - dy * x, dotted == dx * x + dy * y
  claim square(x, y) * square(dx, dy) == square(crossed, dotted)
}

// A point and a segment

// The squared distance from `point` to the spot `along / whole` of the way along `edge`, multiplied
// by `whole` squared.
spec fn spread(edge: Segment, point: Point, along: Int, whole: Int) -> Int {
  square(
    whole * (point.x - edge.from.x) - along * edge.dx(),
    whole * (point.y - edge.from.y) - along * edge.dy(),
  )
}

// The spot on the edge that's nearest to the point, as a fraction.
spec fn nearest(edge: Segment, point: Point) -> (Int, Int) {
  along = dot(edge, Segment { from: edge.from, to: point })
  if along <= 0 { return (0, 1) }
  if dot(edge, Segment { from: edge.to, to: point }) >= 0 { return (1, 1) }
  (along, dot(edge, edge))
}

// The same distance, worked out from the edge's start, from its end, and square to it.
proof fn three_ways_to_measure(edge: Segment, point: Point, along: Int, whole: Int) {
  spec start = Segment { from: edge.from, to: point }
  spec end = Segment { from: edge.to, to: point }
  spec distance = spread(edge, point, along, whole)
  spec rest = whole - along
  claim distance
    == dot(start, start) * (whole * whole)
      - 2 * (whole * along) * dot(edge, start)
      + square(along * edge.dx(), along * edge.dy())
  claim distance
    == dot(end, end) * (whole * whole)
      + 2 * (whole * rest) * dot(edge, end)
      + square(rest * edge.dx(), rest * edge.dy())
  claim distance * dot(edge, edge)
    == square(whole * cross(edge, start), whole * dot(edge, start) - along * dot(edge, edge))
  claim dot(edge, edge) == dot(edge, start) - dot(edge, end)

  x = whole * start.dx() - along * edge.dx()
  y = whole * start.dy() - along * edge.dy()
  lagrange_identity(
    x,
    y,
    edge.dx(),
    edge.dy(),
    whole * cross(edge, start),
    whole * dot(edge, start) - along * dot(edge, edge),
  )
}

proof fn misses_everywhere(edge: Segment, point: Point, gap: Gap, along: Int, whole: Int) {
  require 0 <= along <= whole, edge.misses(point, gap)
  claim spread(edge, point, along, whole) >= gap * gap * whole * whole

  start = Segment { from: edge.from, to: point }
  end = Segment { from: edge.to, to: point }
  three_ways_to_measure(edge, point, along, whole)
  if dot(edge, start) <= 0 {
    squares_are_positive(along * edge.dx(), along * edge.dy())
  } else if dot(edge, end) >= 0 {
    mul_monotonic(gap * gap, dot(end, end), whole * whole)
    squares_are_positive((whole - along) * edge.dx(), (whole - along) * edge.dy())
  } else {
    area = cross(edge, start)
    mul_monotonic(gap * gap * dot(edge, edge), area * area, whole * whole)
    scaling_keeps_order(
      spread(edge, point, along, whole),
      gap * gap * whole * whole,
      dot(edge, edge),
    )
  }
}

proof fn nearest_is_too_close(edge: Segment, point: Point, gap: Gap) {
  require not edge.misses(point, gap)

  spec along = nearest(edge, point).0
  spec whole = nearest(edge, point).1
  claim whole > 0 and 0 <= along <= whole
  claim spread(edge, point, along, whole) < gap * gap * whole * whole

  three_ways_to_measure(edge, point, along, whole)
  start = Segment { from: edge.from, to: point }
  if dot(edge, start) > 0 and dot(edge, Segment { from: edge.to, to: point }) < 0 {
    sideways = whole * dot(edge, start) - along * dot(edge, edge)
    foot_is_close(
      spread(edge, point, along, whole),
      dot(edge, edge),
      whole,
      cross(edge, start),
      sideways,
      gap,
    )
  }
}

proof fn foot_is_close(distance: Int, length: Int, whole: Int, area: Int, sideways: Int, gap: Gap) {
  require whole > 0, length == whole, sideways == 0, area * area < gap * gap * length
  require distance * length == square(whole * area, sideways)
  claim distance < gap * gap * whole * whole

  scaling_keeps_order(area * area, gap * gap * whole, whole * whole)
}

// Two segments

proof fn stays_between(from: Int, to: Int, along: Int, whole: Int) {
  require 0 <= along <= whole
  claim min(from, to) * whole <= whole * from + along * (to - from) <= max(from, to) * whole
}

proof fn apart_one_way(a_from: Int, a_to: Int, b_from: Int, b_to: Int, gap: Gap, pair: Pair) {
  require 0 <= pair.on_a <= pair.whole, 0 <= pair.on_b <= pair.whole
  require max(a_from, a_to) + gap <= min(b_from, b_to)
    or max(b_from, b_to) + gap <= min(a_from, a_to)

  spec apart =
    pair.whole * (a_from - b_from) + pair.on_a * (a_to - a_from) - pair.on_b * (b_to - b_from)
  claim apart * apart >= gap * gap * pair.whole * pair.whole

  // Each point stays between its own ends, so the two are at least as far apart as those.
  stays_between(a_from, a_to, pair.on_a, pair.whole)
  stays_between(b_from, b_to, pair.on_b, pair.whole)
  squaring_keeps_order(gap * pair.whole, apart)
}

proof fn far_apart_is_clear(a: Segment, b: Segment, gap: Gap, pair: Pair) {
  require are_far_apart(a, b, gap)
  claim not is_too_close(a, b, gap, pair)

  if is_too_close(a, b, gap, pair) {
    if a.right() + gap <= b.left() or b.right() + gap <= a.left() {
      apart_one_way(a.from.x, a.to.x, b.from.x, b.to.x, gap, pair)
    } else {
      apart_one_way(a.from.y, a.to.y, b.from.y, b.to.y, gap, pair)
    }
  }
}

spec fn is_at_an_end(pair: Pair) -> Bool {
  pair.on_a == 0 or pair.on_a == pair.whole or pair.on_b == 0 or pair.on_b == pair.whole
}

proof fn at_an_end(a: Segment, b: Segment, pair: Pair) {
  spec distance = square(across(a, b, pair), down(a, b, pair))
  claim if pair.on_b == 0 { distance == spread(a, b.from, pair.on_a, pair.whole) }
  claim if pair.on_b == pair.whole { distance == spread(a, b.to, pair.on_a, pair.whole) }
  claim if pair.on_a == 0 { distance == spread(b, a.from, pair.on_b, pair.whole) }
  claim if pair.on_a == pair.whole { distance == spread(b, a.to, pair.on_b, pair.whole) }
}

proof fn ends_are_clear(a: Segment, b: Segment, gap: Gap, pair: Pair) {
  require ends_miss(a, b, gap), is_at_an_end(pair)
  require 0 <= pair.on_a <= pair.whole, 0 <= pair.on_b <= pair.whole
  claim not is_too_close(a, b, gap, pair)

  at_an_end(a, b, pair)
  misses_everywhere(a, b.from, gap, pair.on_a, pair.whole)
  misses_everywhere(a, b.to, gap, pair.on_a, pair.whole)
  misses_everywhere(b, a.from, gap, pair.on_b, pair.whole)
  misses_everywhere(b, a.to, gap, pair.on_b, pair.whole)
}

// Sliding a pair of points

spec fn meeting_pair(a: Segment, b: Segment) -> Pair {
  found = meeting(a, b)
  Pair { on_a: found.on_a, on_b: found.on_b, whole: found.whole }
}

proof fn lines_meet(a: Segment, b: Segment) {
  claim across(a, b, meeting_pair(a, b)) == 0
  claim down(a, b, meeting_pair(a, b)) == 0
  claim meeting_pair(a, b).whole == max(cross(a, b), -cross(a, b))
}

// Parallel lines never meet, so there both points slide along by the same distance.
spec fn way_to_slide(a: Segment, b: Segment) -> Pair {
  if cross(a, b) != 0 { return meeting_pair(a, b) }
  if a.dx() == 0 and a.dy() == 0 { return Pair { on_a: 1, on_b: 0, whole: 0 } }
  Pair { on_a: dot(a, b), on_b: dot(a, a), whole: 0 }
}

spec fn is_harmless(a: Segment, b: Segment, way: Pair) -> Bool {
  across(a, b, way) == 0
    and down(a, b, way) == 0
    and way.whole >= 0
    and not (0 <= way.on_a <= way.whole and 0 <= way.on_b <= way.whole)
}

proof fn sliding_is_harmless(a: Segment, b: Segment) {
  require not do_cross(a, b)
  claim is_harmless(a, b, way_to_slide(a, b))

  // Unless the lines are parallel, they meet, and do so off at least one of the segments.
  lines_meet(a, b)
  squares_are_positive(a.dx(), a.dy())
}

// How far one point can slide before it leaves its segment, as a fraction. 1/0 is no limit.
spec fn limit(along: Int, whole: Int, way: Int, way_whole: Int) -> (Int, Int) {
  if way < 0 {
    (along, -way)
  } else if way > way_whole {
    (whole - along, way - way_whole)
  } else {
    (1, 0)
  }
}

spec fn nearer_limit(pair: Pair, way: Pair) -> (Int, Int) {
  for_a = limit(pair.on_a, pair.whole, way.on_a, way.whole)
  for_b = limit(pair.on_b, pair.whole, way.on_b, way.whole)
  if for_a.1 > 0 and for_a.0 * for_b.1 <= for_b.0 * for_a.1 { for_a } else { for_b }
}

spec fn slid_by(pair: Pair, way: Pair, steps: Int, per: Int) -> Pair {
  Pair {
    on_a: per * pair.on_a + steps * way.on_a,
    on_b: per * pair.on_b + steps * way.on_b,
    whole: per * pair.whole + steps * way.whole,
  }
}

spec fn slid(pair: Pair, way: Pair) -> Pair {
  (steps, per) = nearer_limit(pair, way)
  slid_by(pair, way, steps, per)
}

proof fn stays_on(along: Int, whole: Int, way: Int, way_whole: Int, steps: Int, per: Int) {
  spec most = limit(along, whole, way, way_whole)

  require 0 <= along <= whole, way_whole >= 0, steps >= 0, per > 0, steps * most.1 <= most.0 * per

  spec moved = per * along + steps * way
  claim 0 <= moved <= per * whole + steps * way_whole
  claim if (steps, per) == most { moved == 0 or moved == per * whole + steps * way_whole }
}

proof fn stays_close(
  a: Segment,
  b: Segment,
  gap: Gap,
  pair: Pair,
  way: Pair,
  steps: Int,
  per: Int,
) {
  require is_too_close(a, b, gap, pair), is_harmless(a, b, way), steps >= 0, per > 0

  spec moved = slid_by(pair, way, steps, per)
  claim moved.whole > 0
  claim square(across(a, b, moved), down(a, b, moved)) < gap * gap * moved.whole * moved.whole

  prove across(a, b, moved) == per * across(a, b, pair) + steps * across(a, b, way)
  prove down(a, b, moved) == per * down(a, b, pair) + steps * down(a, b, way)
  scales_up(across(a, b, pair), down(a, b, pair), gap, pair.whole, per, moved.whole)
}

proof fn scales_up(x: Int, y: Int, gap: Gap, whole: Int, per: Int, larger: Int) {
  require square(x, y) < gap * gap * whole * whole, whole > 0, per > 0, larger >= per * whole
  claim larger > 0 and square(per * x, per * y) < gap * gap * larger * larger

  scaling_keeps_order(square(x, y), gap * gap * whole * whole, per * per)
  squaring_keeps_order(per * whole, larger)
}

proof fn slides_to_an_end(a: Segment, b: Segment, gap: Gap, pair: Pair, way: Pair) {
  require is_too_close(a, b, gap, pair), is_harmless(a, b, way)
  claim is_too_close(a, b, gap, slid(pair, way)) and is_at_an_end(slid(pair, way))

  (steps, per) = nearer_limit(pair, way)
  stays_on(pair.on_a, pair.whole, way.on_a, way.whole, steps, per)
  stays_on(pair.on_b, pair.whole, way.on_b, way.whole, steps, per)
  stays_close(a, b, gap, pair, way, steps, per)
}
