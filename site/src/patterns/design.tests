import ../testing/designs { Percent, designed, entered }

test "a finger can be given as a diameter, a circumference or a US size" {
  band = Design { kind: :band }
  expect band.resized(:us_size, 10.0).size(:finger).is_near(19.76, 0.005)
  expect band.resized(:finger_girth, 60.0).size(:finger).is_near(19.1, 0.005)
  expect band.resized(:finger, 16.51).size(:us_size).is_near(6.0, 0.005)
  expect band.resized(:finger, 16.51).size(:finger_girth).is_near(51.87, 0.005)
}

test "a number outside its limits is refused" {
  expect Design { kind: :band }.resized(:finger, each(9.99, 30.01, F64.nan())) fails Refusal {
    reason: "Inside diameter has to be from 10 to 30 mm.",
  }
}

test "a collet is refused once its wall would pinch shut" {
  // At 60°, a 4 mm cone comes to a point 3.46 mm below the girdle.
  cone =
    designed(:collet, :round, [(:stone_diameter, 4.0), (:taper, 60.0), (:lip, 0.5), (:height, 2.0)])
  expect cone.resized(:height, 3.9).size(:height) == 3.9
  expect cone.resized(:height, 4.0) fails Refusal { .. }
}

test "an entry that only just lets the piece be formed is accepted, and one just past it isn't" {
  // At 28°, a wall closes in by 0.2493 mm for each one below its lip of 0.6. The oval's tightest
  // radius is 4.5² / 6, the cushion's is 2.5, and the circle's is 4.
  (design, measure, last, past) = each<(Design, Measure, F64, F64)>(
    (designed(:collet, :oval, []), :height, 14.13, 14.14),
    (designed(:collet, :cushion, []), :height, 10.62, 10.63),
    (designed(:collet, :round, []), :height, 16.64, 16.65),
    (designed(:collet, :cushion, []), :corner, 0.85, 0.84),
    (designed(:collet, :cushion, [(:taper, 1.0), (:height, 1.0)]), :corner, 0.01, 0.0),
    (designed(:collet, :round, [(:height, 2.0)]), :lip, 1.99, 2.0),
    (designed(:bezel, :cushion, []), :corner, 4.5, 4.51),
    (designed(:cuff, :oval, [(:wrist_width, 40.0)]), :opening, 39.99, 40.0),
  )
  expect design.resized(measure, last).size(measure) == last
  expect design.resized(measure, past) fails Refusal { .. }
}

test "measurements that contradict each other are refused" {
  expect Design { kind: :bezel, cut: :cushion }.resized(:corner, 4.6) fails Refusal { .. }
  expect Design { kind: :collet }.resized(:height, 2.0).resized(:lip, 2.0) fails Refusal { .. }
  expect Design { kind: :cuff }.resized(:opening, 40.0).resized(:wrist_width, 40.0) fails Refusal {
    ..,
  }
}

// An oval is more pointed than a cushion of its size, so a collet's wall may pinch shut on it.
test "a setting can be given another cut, unless a cushion collet would pinch as an oval" (
  kind: Kind,
  cut: Cut,
  shares: [Percent; 6],
) {
  design = entered(kind, cut, shares)
  for other in cuts_for(kind) {
    pinches = (kind, design.cut, other) == (:collet, :cushion, :oval)
      and Design { ..design, cut: other }.refusal() is not none
    expect pinches or design.recut(other).refusal() is none
  }
}
