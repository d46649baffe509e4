// A wall that's been unrolled, which is the shape to saw out.
import ../geometry/polygon
import ../geometry/vec { Bounds, Vec }
import ./design { Design }
import ./wall { Wall, inside_rim, seam_mark }

// Both edges run from left to right, and the origin is the middle of the metal.
pub data Pattern {
  top: List<Vec>,
  bottom: List<Vec>,
  has_seam: Bool,
  top_length: F64,
  bottom_length: F64,
  width: F64,      // This is measured across the middle.
  allowance: F64,  // This much of each length is there because the sheet is thick.
}

// Corners that matter less than this many millimeters are dropped, so a strip has just four.
const tolerance = 0.002

pub fn unroll(design: Design, thickness: F64) -> Pattern {
  wall = Wall(design, thickness)
  bend = wall.lean.sin()
  middle = wall.curve.pose(wall.curve.length() / 2.0, bend)
  middle_rib = wall.ribs[wall.ribs.size / 2]
  origin = middle.inward((middle_rib.top + middle_rib.bottom) / 2.0)

  var top = List<Vec>(), bottom = List<Vec>()
  for rib in wall.ribs {
    pose = wall.curve.pose(rib.along, bend)
    top.push((pose.inward(rib.top) - origin).turned(-middle.heading))
    bottom.push((pose.inward(rib.bottom) - origin).turned(-middle.heading))
  }

  Pattern {
    top: polygon.simplified(top, tolerance),
    bottom: polygon.simplified(bottom, tolerance),
    has_seam: wall.has_seam,
    top_length: wall.curve.length(),
    bottom_length: wall.curve.grown(-middle_rib.bottom * bend).length(),
    width: middle_rib.bottom - middle_rib.top,
    allowance: wall.curve.length() - inside_rim(design).length(),
  }
}

// The corners run clockwise.
pub fn Pattern.outline(self) -> List<Vec> { @top + @bottom.reversed() }
pub fn Pattern.bounds(self) -> Bounds { Bounds.around(@outline()) }

// The hole that's left once the pattern has been sawn out, with this margin all round it.
pub fn Pattern.hole_left(self, margin: F64) -> List<Vec> {
  polygon.simplified(polygon.without_loops(polygon.grown(@outline(), margin)), tolerance)
}

// Half a diamond at each end. They make a whole one when the seam is closed.
pub fn Pattern.seam_marks(self) -> List<List<Vec>> {
  if not @has_seam { return [] }
  left = half_diamond(@top[0], @bottom[0], -1.0)
  [left, half_diamond(@top[@top.size - 1], @bottom[@bottom.size - 1], 1.0)]
}

fn half_diamond(top: Vec, bottom: Vec, side: F64) -> List<Vec> {
  (depth, size) = seam_mark(top.distance_to(bottom))
  way = Vec.toward((bottom - top).angle())
  (center, down) = (top + way * depth, way * size)
  [center - down, center + Vec(-down.y, down.x) * side, center + down]
}
