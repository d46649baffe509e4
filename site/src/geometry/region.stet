// The area that's inside an outline and outside its holes, which may overlap it and each other.
import ./segment { Segment, do_cross, meeting }
import ./shape { Shape }
import ./vec { mm }

// Part of a level line, in millimeters.
pub data Span { from: F64, to: F64 }

// The parts of the level line at `y` that are inside the shape, from left to right.
pub fn spans_at(shape: Shape, y: F64) -> List<Span> {
  crossings = shape.edges.filter(edge => (mm(edge.from.y) > y) != (mm(edge.to.y) > y))
  xs = crossings.map(edge => x_at(edge, y)).sorted()
  List.filled_by(xs.size / 2, i => Span { from: xs[2 * i], to: xs[2 * i + 1] })
}

// Where an edge that isn't level is at this height.
pub fn x_at(edge: Segment, y: F64) -> F64 {
  mm(edge.from.x) + F64(edge.dx()) / F64(edge.dy()) * (y - mm(edge.from.y))
}

pub fn without(spans: [Span], cuts: [Span]) -> List<Span> {
  var left: List<Span> = spans
  for cut in cuts {
    var kept = List<Span>()
    for span in left {
      if span.from < cut.from {
        kept.push(Span { from: span.from, to: min(span.to, cut.from) })
      }

      if cut.to < span.to {
        kept.push(Span { from: max(span.from, cut.to), to: span.to })
      }
    }

    left = kept
  }

  left
}

// Between the heights where edges end or cross, the region is a row of trapezoids. So the width
// halfway down each such slice gives its area exactly.
pub fn area(outline: Shape, holes: [Shape]) -> F64 {
  levels = slice_levels(outline.edges + holes.flat_map(hole => hole.edges))
  var total = 0.0
  for i in 1..levels.size {
    y = (levels[i - 1] + levels[i]) / 2.0
    spans = without(spans_at(outline, y), holes.flat_map(hole => spans_at(hole, y)))
    total += (levels[i] - levels[i - 1]) * spans.sum(span => span.to - span.from)
  }

  total
}

fn slice_levels(edges: [Segment]) -> List<F64> {
  from_the_top = edges.sorted_by(edge => edge.top())
  var levels = edges.map(edge => mm(edge.from.y))
  for i, edge in from_the_top {
    for other in from_the_top[i + 1..] {
      if other.top() >= edge.bottom() { break }
      if not do_cross(edge, other) { continue }
      crossing = meeting(edge, other)
      levels.push(mm(edge.from.y) + mm(edge.dy()) * F64(crossing.on_a) / F64(crossing.whole))
    }
  }

  levels.sorted()
}
