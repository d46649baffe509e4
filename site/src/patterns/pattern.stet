// A wall that's been unrolled, which is the shape to saw out.
import math { pi }
import ../geometry/polygon
import ../geometry/vec { Bounds, Vec }
import ./design { Design, a_bezel_is_in_range }
import ./measure { Measure }
import ./wall { Wall, inside_girth, inside_rim, seam_mark }

// Both edges run from left to right, and the origin is the middle of the metal.
pub data Pattern {
  top: List<Vec>,
  bottom: List<Vec>,
  has_seam: Bool,
  top_length: F64,
  bottom_length: F64,
  width: F64,      // This is measured across the middle.
  allowance: F64,  // This much of each length is there because the sheet is thick.
}

// Corners that matter less than this many millimeters are dropped.
const tolerance = 0.002

// Whether these corners make a strip that rolls up to this girth inside. Its length goes round the
// middle of the sheet, which is further than round the inside by π times the thickness.
spec fn rolls_up_to(corners: [Vec], girth: F64, width: F64, thickness: F64) -> Bool {
  [a, b, c, d] = corners else return false
  a.y == b.y
    and b.x == c.x
    and c.y == d.y
    and d.x == a.x
    and (b.x - a.x - pi * thickness - girth).abs() <= 1e-9
    and (d.y - a.y - width).abs() <= 1e-9
}

pub fn unroll(design: Design, thickness: F64) -> Pattern {
  spec is_allowed = design.refusal() is none and Measure.thickness.allows(thickness)
  spec ease = design.size(:ease)
  spec height = design.size(:height)
  claim if is_allowed and design.kind == :band {
    rolls_up_to(result.outline(), pi * design.size(:finger), design.size(:band_width), thickness)
  }

  claim if is_allowed and design.kind == :bezel and design.cut == :round {
    rolls_up_to(result.outline(), pi * (design.size(:stone_diameter) + ease), height, thickness)
  }

  claim if is_allowed and design.kind == :bezel and design.cut == :freeform {
    rolls_up_to(result.outline(), design.size(:girth) + pi * ease, height, thickness)
  }

  claim if is_allowed and design.kind == :bezel and design.cut == :cushion {
    corner = design.size(:corner)
    sides = 2.0 * (design.size(:stone_length) - 2.0 * corner)
      + 2.0 * (design.size(:stone_width) - 2.0 * corner)
    rolls_up_to(result.outline(), sides + pi * (2.0 * corner + ease), height, thickness)
  }

  proof if is_allowed and design.kind == :bezel { a_bezel_is_in_range(design) }
  match design.kind {
    :band => strip(inside_girth(design), design.size(:band_width), thickness)
    :bezel => strip(inside_girth(design), design.size(:height), thickness)
    :collet | :cuff => unroll_by_ribs(design, thickness)
  }
}

// An upright wall of even height is a plain rectangle, which takes no trigonometry.
fn strip(girth: F64, width: F64, thickness: F64) -> Pattern {
  length = girth + pi * thickness
  (x, y) = (length / 2.0, width / 2.0)
  Pattern {
    top: [Vec(-x, -y), Vec(x, -y)],
    bottom: [Vec(-x, y), Vec(x, y)],
    has_seam: true,
    top_length: length,
    bottom_length: length,
    width,
    allowance: pi * thickness,
  }
}

fn unroll_by_ribs(design: Design, thickness: F64) -> Pattern {
  wall = Wall(design, thickness)
  bend = wall.lean.sin()
  middle = wall.curve.pose(wall.curve.length() / 2.0, bend)
  middle_rib = wall.ribs[wall.ribs.size / 2]
  origin = middle.inward((middle_rib.top + middle_rib.bottom) / 2.0)

  var top = List<Vec>(), bottom = List<Vec>()
  for rib in wall.ribs {
    pose = wall.curve.pose(rib.along, bend)
    top.push((pose.inward(rib.top) - origin).turned(-middle.heading))
    bottom.push((pose.inward(rib.bottom) - origin).turned(-middle.heading))
  }

  Pattern {
    top: polygon.simplified(top, tolerance),
    bottom: polygon.simplified(bottom, tolerance),
    has_seam: wall.has_seam,
    top_length: wall.curve.length(),
    bottom_length: wall.curve.grown(-middle_rib.bottom * bend).length(),
    width: middle_rib.bottom - middle_rib.top,
    allowance: wall.curve.length() - inside_rim(design).length(),
  }
}

// The corners run clockwise.
pub fn Pattern.outline(self) -> List<Vec> { @top + @bottom.reversed() }
pub fn Pattern.bounds(self) -> Bounds { Bounds.around(@outline()) }

// The hole that's left once the pattern has been sawn out, with this margin all round it.
pub fn Pattern.hole_left(self, margin: F64) -> List<Vec> {
  polygon.simplified(polygon.without_loops(polygon.grown(@outline(), margin)), tolerance)
}

// Half a diamond at each end. They make a whole one when the seam is closed.
pub fn Pattern.seam_marks(self) -> List<List<Vec>> {
  if not @has_seam { return [] }
  left = half_diamond(@top[0], @bottom[0], -1.0)
  [left, half_diamond(@top[@top.size - 1], @bottom[@bottom.size - 1], 1.0)]
}

fn half_diamond(top: Vec, bottom: Vec, side: F64) -> List<Vec> {
  (depth, size) = seam_mark(top.distance_to(bottom))
  way = Vec.toward((bottom - top).angle())
  (center, down) = (top + way * depth, way * size)
  [center - down, center + Vec(-down.y, down.x) * side, center + down]
}
