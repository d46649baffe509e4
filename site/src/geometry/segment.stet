// Exact tests on straight edges. segment_proofs.stet shows that they mean what their names say.
must not panic

import ./point { Gap, Point }

pub data Segment { from: Point, to: Point }

pub fn Segment.dx(self) -> Int { @to.x - @from.x }
pub fn Segment.dy(self) -> Int { @to.y - @from.y }
pub fn Segment.left(self) -> Int { min(@from.x, @to.x) }
pub fn Segment.right(self) -> Int { max(@from.x, @to.x) }
pub fn Segment.top(self) -> Int { min(@from.y, @to.y) }
pub fn Segment.bottom(self) -> Int { max(@from.y, @to.y) }
pub fn Segment.width(self) -> Int { @right() - @left() }
pub fn Segment.height(self) -> Int { @bottom() - @top() }

pub fn dot(a: Segment, b: Segment) -> Int { a.dx() * b.dx() + a.dy() * b.dy() }
pub fn cross(a: Segment, b: Segment) -> Int { a.dx() * b.dy() - a.dy() * b.dx() }

// Whether every point of the segment is at least `gap` from `point`.
pub fn Segment.misses(self, point: Point, gap: Gap) -> Bool {
  from_start = Segment { from: @from, to: point }
  from_end = Segment { from: @to, to: point }
  if dot(self, from_start) <= 0 { return dot(from_start, from_start) >= gap * gap }
  if dot(self, from_end) >= 0 { return dot(from_end, from_end) >= gap * gap }

  area = i128(cross(self, from_start))
  area * area >= i128(gap * gap) * i128(dot(self, self))
}

// The lines through two segments meet `on_a / whole` of the way along one, and `on_b / whole` of
// the way along the other. If they're parallel, `whole` is 0.
pub data Meeting { on_a: Int, on_b: Int, whole: Int }

pub fn meeting(a: Segment, b: Segment) -> Meeting {
  between = Segment { from: a.from, to: b.from }
  if cross(a, b) >= 0 {
    Meeting { on_a: cross(between, b), on_b: cross(between, a), whole: cross(a, b) }
  } else {
    Meeting { on_a: cross(b, between), on_b: cross(a, between), whole: cross(b, a) }
  }
}

pub fn do_cross(a: Segment, b: Segment) -> Bool {
  Meeting { on_a, on_b, whole } = meeting(a, b)
  whole > 0 and 0 <= on_a <= whole and 0 <= on_b <= whole
}

// This settles most pairs without any multiplying.
pub fn are_far_apart(a: Segment, b: Segment, gap: Gap) -> Bool {
  a.right() + gap <= b.left()
    or b.right() + gap <= a.left()
    or a.bottom() + gap <= b.top()
    or b.bottom() + gap <= a.top()
}

pub fn ends_miss(a: Segment, b: Segment, gap: Gap) -> Bool {
  a.misses(b.from, gap) and a.misses(b.to, gap) and b.misses(a.from, gap) and b.misses(a.to, gap)
}

// Whether every point of one segment is at least `gap` from every point of the other.
pub fn are_clear(a: Segment, b: Segment, gap: Gap) -> Bool {
  are_far_apart(a, b, gap) or (not do_cross(a, b) and ends_miss(a, b, gap))
}
