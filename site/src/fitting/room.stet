// The free metal, cut into thin level rows. A shape that's cut into the same rows can be slid along
// them very quickly. Both are rounded toward saying that there's no room.
import ../geometry/region { Span, spans_at, without, x_at }
import ../geometry/shape { Shape }
import ../geometry/vec { Bounds, Vec, mm }

pub type Room { top: F64, pitch: F64, rows: List<List<Span>> }

// What a shape covers in each row, from its own top.
pub data Stencil { bounds: Bounds, rows: List<List<Span>> }

const row_count = 400

pub fn Room.new(metal: Shape, holes: [Shape]) -> Room {
  (top, pitch) = (metal.bounds().low.y, max(metal.bounds().height() / F64(row_count), 0.05))
  rows = List.filled_by(row_count, row => {
    y = top + pitch * F64(row)
    without(spans_at(metal, y + pitch / 2.0), edge_spans(metal, y, y + pitch))
  })

  var room = Room { top, pitch, rows }
  for hole in holes { room.use_up(hole) }
  room
}

pub fn Room.use_up(edit self, shape: Shape) {
  for row in 0..@rows.size {
    @rows[row] = without(@rows[row], covered(shape, @top + @pitch * F64(row), @pitch))
  }
}

pub fn Room.stencil(self, shape: Shape) -> Stencil {
  bounds = shape.bounds()
  count = (bounds.height() / @pitch).ceil().to_int_clamped(1, row_count + 1)
  Stencil {
    bounds,
    rows: List.filled_by(count, row => covered(shape, bounds.low.y + @pitch * F64(row), @pitch)),
  }
}

// For each row that has room for the stencil, the shift that puts it as far left as it goes.
pub fn Room.openings(self, stencil: Stencil) -> List<Vec> {
  var shifts = List<Vec>()
  for row in 0..=@rows.size - stencil.rows.size {
    if @leftmost(stencil, row) is some(x) {
      shifts.push(Vec(x, @top + @pitch * F64(row) - stencil.bounds.low.y))
    }
  }

  shifts
}

// Each row that's blocked pushes the stencil to the right, until none is or there's nowhere to go.
fn Room.leftmost(self, stencil: Stencil, first_row: Int) -> F64? {
  var x = -F64.infinity()
  loop {
    before = x
    for row, spans in stencil.rows {
      for span in spans { x = try next_shift(@rows[first_row + row], span, x) }
    }

    if x == before { return x }
  }
}

fn next_shift(free: [Span], span: Span, least: F64) -> F64? {
  for gap in free {
    shift = max(least, gap.from - span.from)
    if span.to + shift <= gap.to { return shift }
  }

  none
}

// All that the shape touches in the row that starts at `y`.
fn covered(shape: Shape, y: F64, pitch: F64) -> List<Span> {
  touched = spans_at(shape, y + pitch / 2.0) + edge_spans(shape, y, y + pitch)
  var merged = List<Span>()
  for span in touched.sorted_by(span => span.from) {
    last = merged.size - 1
    if last >= 0 and span.from <= merged[last].to {
      merged[last].to = max(merged[last].to, span.to)
    } else {
      merged.push(span)
    }
  }

  merged
}

// How far across each edge runs while it's between two heights.
fn edge_spans(shape: Shape, top: F64, bottom: F64) -> List<Span> {
  shape.edges.filter(edge => mm(edge.top()) < bottom and mm(edge.bottom()) > top).map(edge => {
    if edge.dy() == 0 { return Span { from: mm(edge.left()), to: mm(edge.right()) } }
    upper = x_at(edge, max(top, mm(edge.top())))
    lower = x_at(edge, min(bottom, mm(edge.bottom())))
    Span { from: min(upper, lower), to: max(upper, lower) }
  })
}
