// An outline that's being drawn. A click adds one corner, and a drag adds a freehand stroke.
import ../geometry/polygon
import ../geometry/vec { Vec }

pub data Trail { corners: List<Vec> = [], stroke: List<Vec> = [] }

spec fn is_clear_of_both_ends(corners: [Vec], click: Vec) -> Bool {
  corners.is_empty()
    or (corners[0].distance_to(click) > 1.0 and corners[corners.size - 1].distance_to(click) > 1.0)
}

// Turns the stroke into corners. Returns true if it came back within `reach` of the first one.
pub fn Trail.end_stroke(edit self, reach: F64) -> Bool {
  spec before = old @corners
  claim @corners.size >= before.size
    and every i, corner in before { identical(@corners[i], corner) }
  claim if old @stroke is [click] and is_clear_of_both_ends(before, click) {
    not result and identical(@corners, before + [click])
  }

  stroke = polygon.simplified(replace(edit @stroke, []), reach / 10.0)
  end = stroke.last() else return false

  // A double click or a trembling hand would otherwise put two corners in one place.
  for spot in stroke {
    if @corners.last() is some(last) and last.distance_to(spot) < reach / 4.0 { continue }
    @corners.push(spot)
  }

  start = @corners[0]
  last_away =
    @corners.find_last_where(corner => corner.distance_to(start) > reach) else return false
  if end.distance_to(start) > reach or last_away < 2 { return false }

  // A stroke that ran past its start would cross itself there.
  @corners.truncate(last_away + 1)
  true
}
