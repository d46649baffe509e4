// An outline that's being drawn. A click adds one corner, and a drag adds a freehand stroke.
import ../geometry/polygon
import ../geometry/vec { Vec }

pub data Trail { corners: List<Vec> = [], stroke: List<Vec> = [] }

// Turns the stroke into corners. Returns true if it came back within `reach` of the first one.
pub fn Trail.end_stroke(edit self, reach: F64) -> Bool {
  stroke = polygon.simplified(replace(edit @stroke, []), reach / 10.0)
  end = stroke.last() else return false

  // A double click or a trembling hand would otherwise put two corners in one place.
  for spot in stroke {
    if @corners.last() is some(last) and last.distance_to(spot) < reach / 4.0 { continue }
    @corners.push(spot)
  }

  start = @corners[0]
  last_away =
    @corners.find_last_where(corner => corner.distance_to(start) > reach) else return false
  if end.distance_to(start) > reach or last_away < 2 { return false }

  // A stroke that ran past its start would cross itself there.
  @corners.truncate(last_away + 1)
  true
}

test "a stroke that overshoots its start still closes cleanly" {
  var trail = Trail {
    stroke: [
      Vec(0.0, 0.0), Vec(5.0, 0.0), Vec(9.0, 0.0), Vec(9.0, 9.0), Vec(0.5, 0.5), Vec(0.5, -0.5),
    ],
  }

  is_closed = trail.end_stroke(1.0)
  expect is_closed and trail.corners == [Vec(0.0, 0.0), Vec(9.0, 0.0), Vec(9.0, 9.0)]
}
