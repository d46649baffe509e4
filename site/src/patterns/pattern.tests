// These tests measure the flat pattern, and work out by their own formulas what it would form.
import math { pi, tau }
import ../geometry/shape { Shape, is_simple }
import ../testing/designs { Percent, entered }
import ./design { Cut, Kind }

type Tenths = Int where 1 <= it <= 30

fn run_of(line: [Vec]) -> F64 {
  polygon.perimeter(line) - line[0].distance_to(line[line.size - 1])
}

// The length of an ellipse that's missing `skipped` radians at each end, as many short chords.
fn ellipse_run(across: F64, deep: F64, skipped: F64 = 0.0) -> F64 {
  run_of(List.filled_by(2001, i => {
    angle = skipped + (tau - 2.0 * skipped) * F64(i) / 2000.0
    Vec(across / 2.0 * angle.sin(), deep / 2.0 * angle.cos())
  }))
}

fn girth_of(stone: Design) -> F64 {
  (length, width) = (stone.size(:stone_length), stone.size(:stone_width))
  match stone.cut {
    :round => pi * stone.size(:stone_diameter)
    :oval => ellipse_run(length, width)
    :cushion => 2.0 * (length + width) - (8.0 - tau) * stone.size(:corner)
    :freeform => stone.size(:girth)
  }
}

test "a size 7 band in 1 mm sheet is a strip of 57.55 mm" {
  strip = unroll(Design { kind: :band }.resized(:us_size, 7.0), 1.0)
  expect strip.outline().size == 4
  expect strip.bounds().width().is_near(57.55, 0.005) and strip.bounds().height().is_near(4.0, 1e-9)
}

test "a band rolls up to the diameter that was asked for" (shares: [Percent; 6], tenths: Tenths) {
  (band, thickness) = (entered(:band, :oval, shares), F64(tenths) / 10.0)
  strip = unroll(band, thickness).bounds()
  expect (strip.width() / pi - thickness).is_near(band.size(:finger), 1e-6)
  expect strip.height().is_near(band.size(:band_width), 1e-6)
}

test "a bezel wraps its stone with the ease to spare" (
  cut: Cut,
  shares: [Percent; 6],
  tenths: Tenths,
) {
  (bezel, thickness) = (entered(:bezel, cut, shares), F64(tenths) / 10.0)
  strip = unroll(bezel, thickness).bounds()
  expect (strip.width() - pi * (thickness + bezel.size(:ease))).is_near(girth_of(bezel), 0.005)
  expect strip.height().is_near(bezel.size(:height), 1e-6)
}

test "a strip is what its wall, as it's sketched, would unroll to" (
  cut: Cut,
  shares: [Percent; 6],
  tenths: Tenths,
) {
  (design, thickness) = (entered(each(Kind.band, Kind.bezel), cut, shares), F64(tenths) / 10.0)
  (quick, slow) = (unroll(design, thickness), unroll_by_ribs(design, thickness))
  expect quick.outline().size == slow.outline().size and quick.has_seam == slow.has_seam
  for i, corner in quick.outline() { expect corner.distance_to(slow.outline()[i]) < 1e-6 }
  expect quick.top_length.is_near(slow.top_length, 1e-6)
  expect quick.bottom_length.is_near(slow.bottom_length, 1e-6)
  expect quick.width.is_near(slow.width, 1e-6) and quick.allowance.is_near(slow.allowance, 1e-6)
}

test "a collet closes into a cone that meets its stone at the lip" (
  cut: Cut,
  shares: [Percent; 6],
  tenths: Tenths,
) {
  (collet, thickness) = (entered(:collet, cut, shares), F64(tenths) / 10.0)
  fan = unroll(collet, thickness)
  slope = fan.top[0].distance_to(fan.bottom[0])
  inset = (run_of(fan.top) - run_of(fan.bottom)) / tau
  lean = (collet.size(:taper) / 2.0).to_radians()
  expect inset.is_near(collet.size(:height) * lean.tan(), 0.01)
  expect slope.is_near(inset.hypot(collet.size(:height)), 0.01)

  inside_rim = run_of(fan.top) - pi * thickness * lean.cos()
  expect (inside_rim - tau * collet.size(:lip) * lean.tan()).is_near(girth_of(collet), 0.02)
}

test "a round collet is the sector that compasses would draw" {
  // A 60° cone unrolls to half a ring, whose outer radius is the cone's diameter at mid-thickness.
  cone = Design { kind: :collet, cut: :round }.resized(:taper, 60.0).resized(:lip, 0.0)
  fan = unroll(cone, 1.0)
  center = (fan.top[0] + fan.top[fan.top.size - 1]) / 2.0
  expect fan.top.all(spot => spot.distance_to(center).is_near(8.866, 0.001))
  expect fan.bottom.all(spot => spot.distance_to(center).is_near(8.866 - 4.619, 0.001))
}

// Spots round the stone from the middle of a long side, each with the way that points outward.
fn round_the_stone(stone: Design) -> List<(Vec, Vec)> {
  half = if stone.cut == :round {
    Vec(stone.size(:stone_diameter), stone.size(:stone_diameter)) / 2.0
  } else {
    Vec(stone.size(:stone_length), stone.size(:stone_width)) / 2.0
  }

  if stone.cut != :cushion {
    return List.filled_by(801, i => {
      way = Vec.toward(tau * (F64(i) / 800.0 - 0.25))
      (Vec(half.x * way.x, half.y * way.y), Vec.toward(Vec(way.x / half.x, way.y / half.y).angle()))
    })
  }

  seam = (Vec(0.0, -half.y), Vec(0.0, -1.0))
  radius = stone.size(:corner)
  var spots: List<(Vec, Vec)> = [seam]
  for quarter, (x, y) in [(1.0, -1.0), (1.0, 1.0), (-1.0, 1.0), (-1.0, -1.0)] {
    for i in 0..=100 {
      way = Vec.toward(tau * (F64(100 * quarter + i) / 400.0 - 0.25))
      spots.push((Vec(x * (half.x - radius), y * (half.y - radius)) + way * radius, way))
    }
  }

  spots + [seam]
}

fn is_beside(line: [Vec], spot: Vec) -> Bool {
  for i in 1..line.size {
    if spot.distance_to(spot.nearest_between(line[i - 1], line[i])) <= 0.02 { return true }
  }

  false
}

// The girth alone wouldn't tell a long stone from a wide one. This builds the cone from flat
// facets, as a tinsmith would, and lays them down one after another.
fn matches_its_cone(collet: Design, thickness: F64) -> Bool {
  (lean, height) = ((collet.size(:taper) / 2.0).to_radians(), collet.size(:height))
  standoff = collet.size(:lip) * lean.tan() + thickness / 2.0 * lean.cos()
  rim = round_the_stone(collet).map(((spot, out)) => spot + out * standoff)
  base = round_the_stone(collet).map(((spot, out)) => spot + out * (standoff - height * lean.tan()))

  fan = unroll(collet, thickness)
  var top = fan.top[0], rib = fan.bottom[0] - fan.top[0]
  for i in 1..rim.size {
    // A facet's two ribs, measured along its top edge and down its slope.
    edge = rim[i] - rim[i - 1]
    ribs = [i - 1, i].map(at => {
      from_above = (base[at] - rim[at]).turned(-edge.angle())
      Vec(from_above.x, from_above.y.hypot(height))
    })

    heading = rib.angle() - ribs[0].angle()
    top = top + Vec.toward(heading) * edge.length()
    rib = ribs[1].turned(heading)
    if not is_beside(fan.top, top) or not is_beside(fan.bottom, top + rib) { return false }
  }

  top.distance_to(fan.top[fan.top.size - 1]) <= 0.02
    and (top + rib).distance_to(fan.bottom[fan.bottom.size - 1]) <= 0.02
}

test "a collet is its stone's cone, laid flat facet by facet" (
  cut: Cut,
  shares: [Percent; 6],
  tenths: Tenths,
) {
  expect matches_its_cone(entered(:collet, cut, shares), F64(tenths) / 10.0)
}

test "so is that of a needle of a stone, 45 by 2 mm" {
  expect matches_its_cone(entered(:collet, :oval, [90, 0, 3, 91, 47, 0]), 0.9)
}

test "the sizes that the template says to file to are the pattern's own" (
  kind: Kind,
  cut: Cut,
  shares: [Percent; 6],
  tenths: Tenths,
) {
  design = entered(kind, cut, shares)
  pattern = unroll(design, F64(tenths) / 10.0)
  if kind == :cuff {
    expect pattern.top_length.is_near(pattern.bounds().width(), 1e-6)
    expect pattern.bottom_length == pattern.top_length
    expect pattern.width.is_near(design.size(:middle_width), 1e-6)
  } else {
    expect pattern.top_length.is_near(run_of(pattern.top), 0.02)
    expect pattern.bottom_length.is_near(run_of(pattern.bottom), 0.02)
    expect pattern.width.is_near(pattern.top[0].distance_to(pattern.bottom[0]), 1e-6)
  }
}

test "a cuff's width runs from that of its middle to that of its ends" (shares: [Percent; 6]) {
  cuff = entered(:cuff, :oval, shares)
  (pattern, middle, end) = (unroll(cuff, 0.8), cuff.size(:middle_width), cuff.size(:end_width))

  // The rounded tips begin beyond these.
  for share in [-0.75, -0.4, 0.0, 0.4, 0.75] {
    spot = Vec(share * pattern.top_length, middle + (end - middle) * share * share) / 2.0
    expect is_beside(pattern.bottom, spot) and is_beside(pattern.top, Vec(spot.x, -spot.y))
  }
}

test "a cuff is as long as its oval, less the opening" (shares: [Percent; 6], tenths: Tenths) {
  (cuff, thickness) = (entered(:cuff, :oval, shares), F64(tenths) / 10.0)
  (across, deep) = (cuff.size(:wrist_width), cuff.size(:wrist_depth))
  skipped = (cuff.size(:opening) / across).asin()
  turn = tau - 2.0 * (deep / across * skipped.tan()).atan()
  length = ellipse_run(across, deep, skipped) + thickness / 2.0 * turn
  expect unroll(cuff, thickness).bounds().width().is_near(length, 0.005)

  curve = Wall(cuff, thickness).curve
  tips = [0.0, length].map(along => curve.pose(along).inward(thickness / 2.0))
  expect tips[0].distance_to(tips[1]).is_near(cuff.size(:opening), 0.1)
}

test "every pattern is one outline, with matching marks on it" (
  kind: Kind,
  cut: Cut,
  shares: [Percent; 6],
  tenths: Tenths,
) {
  pattern = unroll(entered(kind, cut, shares), F64(tenths) / 10.0)
  expect is_simple(pattern.outline().map(spot => spot.point()))

  [left, right] = pattern.seam_marks() else {
    expect kind == :cuff
    return
  }

  for i in 0..3 {
    expect Vec(-left[i].x, left[i].y).distance_to(right[i]) < 1e-6
  }

  expect Shape.through(pattern.outline()).contains(left[1].point())
}

test "a tapered cuff runs into its rounded tips without a notch" {
  cuff = unroll(Design { kind: :cuff }.resized(:middle_width, 30.0), 0.8)
  expect cuff.bounds().height().is_near(30.0, 1e-6)
  for i in 2..cuff.top.size {
    expect (cuff.top[i - 1] - cuff.top[i - 2]).cross(cuff.top[i] - cuff.top[i - 1]) > 0.0
  }
}
