// A formed piece as it's seen from the front and a little above, in flat faces. It's built from the
// same wall that the pattern is unrolled from.
import math { pi }
import ../geometry/polygon
import ../geometry/vec { Bounds, Vec }
import ./curve { Curve, Pose }
import ./design { Design }
import ./wall { Rib, Wall, girdle, seam_mark }

// `light` runs from 0 in shadow to 1, and `lines` are the edges to ink.
pub data Face { corners: List<Vec>, light: F64, lines: List<List<Vec>> = [] }

// The faces are in the order to paint them. The rest are spots for labels to point at.
pub data Sketch {
  metal: List<Face>,
  stone: List<Face>,
  seam_mark: List<Vec>,
  ends: List<Vec>,
  inside: Vec,
  rim: Vec,
}

// The piece is turned to bring its seam to the front, and a little to the right.
const yaw = pi - 0.35
const elevation = 0.56

fn project(plan: Vec, depth: F64) -> Vec {
  Vec(plan.x, plan.y * elevation.sin() + depth * elevation.cos())
}

// Poses along the curve, once it's been centered and turned to face the viewer.
fn poses(curve: Curve, stations: [F64]) -> List<Pose> {
  found = stations.map(along => curve.pose(along))
  center = Bounds.around(found.map(pose => pose.position)).center()
  found.map(pose => Pose {
    position: (pose.position - center).turned(yaw),
    heading: pose.heading + yaw,
  })
}

// The wall where it's cut along a rib.
data Section { pose: Pose, outer_top: Vec, outer_bottom: Vec, inner_top: Vec, inner_bottom: Vec }

fn section(wall: Wall, rib: Rib, pose: Pose) -> Section {
  half = wall.thickness / 2.0
  Section {
    pose,
    outer_top: in_wall(wall, pose, rib.top, -half),
    outer_bottom: in_wall(wall, pose, rib.bottom, -half),
    inner_top: in_wall(wall, pose, rib.top, half),
    inner_bottom: in_wall(wall, pose, rib.bottom, half),
  }
}

fn in_wall(wall: Wall, pose: Pose, down: F64, inward: F64) -> Vec {
  leaned = Vec(inward, down).turned(-wall.lean)
  project(pose.inward(leaned.x), leaned.y)
}

fn Section.outside(self, share: F64) -> Vec { @outer_top + (@outer_bottom - @outer_top) * share }

pub fn Sketch.new(design: Design, thickness: F64) -> Sketch {
  wall = Wall(design, thickness)
  placed = poses(wall.curve, wall.ribs.map(rib => rib.along))
  sections = List.filled_by(placed.size, i => section(wall, wall.ribs[i], placed[i]))
  (first, last) = (sections[0], sections[sections.size - 1])
  back = sections.max_by(it => it.pose.position.x - it.pose.position.y / 2.0) else first
  leftmost = sections.min_by(it => it.outer_top.x - it.pose.position.y / 2.0) else first

  Sketch {
    metal: wall_faces(sections, wall.has_seam),
    stone: if design.has_stone() { stone_faces(design, thickness) } else { [] },
    seam_mark: if wall.has_seam { diamond(wall, first.pose) } else { [] },
    ends: if wall.has_seam {
      [first.outside(0.9)]
    } else {
      [first.outside(0.5), last.outside(0.5)]
    },
    inside: back.inner_top,
    rim: (leftmost.outer_top + leftmost.inner_top) / 2.0,
  }
}

fn diamond(wall: Wall, seam: Pose) -> List<Vec> {
  (depth, size) = seam_mark(wall.ribs[0].bottom)
  (center, across) = (
    in_wall(wall, seam, depth, -wall.thickness / 2.0),
    project(Vec.toward(seam.heading) * size, 0.0),
  )
  down = in_wall(wall, seam, depth + size, -wall.thickness / 2.0) - center
  [center - down, center + across, center + down, center - across]
}

fn wall_faces(sections: [Section], has_seam: Bool) -> List<Face> {
  from_the_back = List
    .filled_by(sections.size - 1, i => i)
    .sorted_by(i => sections[i].pose.position.y + sections[i + 1].pose.position.y)
  outside = strip(sections.map(it => (it.outer_bottom, it.outer_top)))
  inside = strip(sections.map(it => (it.inner_top, it.inner_bottom)))
  rim = strip(sections.map(it => (it.outer_top, it.inner_top)))
  underside = strip(sections.map(it => (it.inner_bottom, it.outer_bottom)))

  var faces = List<Face>()
  for i in from_the_back {
    gleam = (2.0 * sections[i].pose.heading - 1.0).cos()
    if inside[i] is some(face) { faces.push(Face { ..face, light: 0.32 + 0.22 * gleam }) }
  }

  for i in from_the_back {
    gleam = (2.0 * sections[i].pose.heading - 1.0).cos()
    if underside[i] is some(face) { faces.push(face) }
    if outside[i] is some(face) { faces.push(Face { ..face, light: 0.6 + 0.32 * gleam }) }
    if rim[i] is some(face) { faces.push(face) }
  }

  if has_seam { faces } else { faces + tips(sections[0], sections[sections.size - 1]) }
}

// The faces between each rung and the next, or none for those that face away. A rung is inked
// wherever the surface ends or turns out of sight.
fn strip(rungs: [(Vec, Vec)]) -> List<Face?> {
  quads: List<List<Vec>> =
    List.filled_by(rungs.size - 1, i => [rungs[i].0, rungs[i + 1].0, rungs[i + 1].1, rungs[i].1])
  shows = quads.map(quad => polygon.is_clockwise(quad))
  List.filled_by(quads.size, i => {
    if not shows[i] { return none }
    quad = quads[i]
    var lines: List<List<Vec>> = [quad[..2], quad[2..]]
    if i == 0 or not shows[i - 1] { lines.push([quad[0], quad[3]]) }
    if i == quads.size - 1 or not shows[i + 1] { lines.push(quad[1..3]) }
    some(Face { corners: quad, light: 1.0, lines })
  })
}

fn tips(first: Section, last: Section) -> List<Face> {
  facing([
    inked([first.outer_top, first.inner_top, first.inner_bottom, first.outer_bottom], 1.0),
    inked([last.inner_top, last.outer_top, last.outer_bottom, last.inner_bottom], 1.0),
  ])
}

fn inked(corners: [Vec], light: F64) -> Face {
  Face { corners, light, lines: [corners + [corners[0]]] }
}

fn facing(faces: [Face]) -> List<Face> { faces.filter(face => polygon.is_clockwise(face.corners)) }

// The stone hovers above its setting. A collet's is faceted, and a bezel's is a cabochon.
fn stone_faces(design: Design, thickness: F64) -> List<Face> {
  curve = girdle(design)
  count = if design.kind == :collet { 16 } else { 64 }
  stations = List.filled_by(count, i => curve.length() * F64(i) / F64(count))
  outline = poses(curve, stations).map(pose => pose.position)
  size = min(design.stone_size().0, design.stone_size().1)
  level = -0.62 * Bounds.around(outline).height() - 0.15 * size - thickness
  if design.kind == :collet {
    faceted(outline, level - 0.1 * size, size)
  } else {
    domed(outline, level, size)
  }
}

fn faceted(outline: [Vec], level: F64, size: F64) -> List<Face> {
  girdle_line = outline.map(spot => project(spot, level))
  top = outline.map(spot => project(spot * 0.58, level - 0.17 * size))
  culet = project(Vec {}, level + 0.52 * size)

  var faces: List<Face> = [inked(top, 0.85)]
  for i in 0..outline.size {
    (next, sparkle) = ((i + 1) % outline.size, F64(i % 3) * 0.17)
    faces.push(inked([girdle_line[next], girdle_line[i], culet], 0.05 + sparkle))
    faces.push(inked([girdle_line[i], girdle_line[next], top[next], top[i]], 0.35 + sparkle))
  }

  facing(faces)
}

// A dome is a stack of ever smaller and lighter slices.
fn domed(outline: [Vec], level: F64, size: F64) -> List<Face> {
  slices = 24
  List.filled_by(slices, i => {
    share = F64(i) / F64(slices)
    (width, height) = ((share * pi / 2.0).cos(), (share * pi / 2.0).sin() * 0.36 * size)
    Face {
      corners: outline.map(spot => project(spot * width, level - height)),
      light: 0.1 + 0.8 * share * share,
    }
  })
}
