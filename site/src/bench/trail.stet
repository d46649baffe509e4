// An outline that's being drawn. A click adds one corner, and a drag adds a freehand stroke.
import ../geometry/polygon
import ../geometry/vec { Vec }
import ./drag { snapped }

// However much a fingertip covers, a click has to be under 1 mm from a corner to be on it. One
// that's farther off may be the last corner of a narrow strip.
const longest_miss = 0.999

// Its spots are just where she pointed, since a photo's new scale would magnify any rounding.
pub data Trail { corners: List<Vec> = [], stroke: List<Vec> = [] }

// The corners as they're shown and used. Neighbors that round to one spot are one corner.
pub fn Trail.rounded(self) -> List<Vec> {
  var spots = List<Vec>()
  for spot in @corners.map(corner => snapped(corner, false)) {
    if spots.last() != spot { spots.push(spot) }
  }

  spots
}

spec fn is_clear_of_both_ends(corners: [Vec], click: Vec) -> Bool {
  corners.is_empty()
    or (corners[0].distance_to(click) > 1.0 and corners[corners.size - 1].distance_to(click) > 1.0)
}

// Turns the stroke into corners. Returns true if it came back to the first one. `reach` is how much
// the pointer covers.
pub fn Trail.end_stroke(edit self, reach: F64) -> Bool {
  spec before = old @corners
  claim @corners.size >= before.size
    and every i, corner in before { identical(@corners[i], corner) }
  claim if old @stroke is [click] and is_clear_of_both_ends(before, click) {
    not result and identical(@corners, before + [click])
  }

  stroke = replace(edit @stroke, [])
  if stroke is [click] { return @click(click, reach) }
  end = stroke.last() else return false
  kept = @corners.size
  for spot in polygon.simplified(stroke, reach / 10.0) { @add(spot, reach / 4.0) }
  last_away = @closing_corner(end, reach) else return false

  // A stroke that ran past its start would cross itself there.
  @corners.truncate(max(kept, last_away + 1))
  true
}

fn Trail.click(edit self, spot: Vec, reach: F64) -> Bool {
  if @closing_corner(spot, min(reach, longest_miss)) is not none { return true }
  @add(spot, min(reach / 4.0, longest_miss))
  false
}

// A double click or a trembling hand would otherwise put two corners in one place.
fn Trail.add(edit self, spot: Vec, tremble: F64) {
  if @corners.last() is some(last) and last.distance_to(spot) < tremble { return }
  @corners.push(spot)
}

// If the trail has gone round and `end` is back at its start, this is the last corner on the way.
fn Trail.closing_corner(self, end: Vec, reach: F64) -> Int? {
  start = try @corners.first()
  last_away = try @corners.find_last_where(corner => corner.distance_to(start) > reach)
  if start.distance_to(end) > reach or last_away < 2 { none } else { last_away }
}
