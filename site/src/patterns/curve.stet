// A curve is kept as lengths and turns, and not as points, because that's what survives bending:
// metal that's unrolled keeps every length, and loses the same share of every turn.
import math { pi, tau }
import ../geometry/vec { Vec }

// An arc of a circle, or a straight run if it has no turn.
data Stretch { length: F64, turn: F64 }

pub type Curve { heading: F64 = 0.0, stretches: List<Stretch> }
pub data Pose { position: Vec, heading: F64 }

const stretches_a_lap = 96
const sharpest_arc = 0.2

// The part of an oval that's left when a gap is cut in the middle of a side that runs `across`.
pub fn Curve.oval(across: F64, deep: F64, gap: F64 = 0.0) -> Curve {
  start = (gap / across).asin()
  step = (tau - 2.0 * start) / F64(stretches_a_lap)
  var stretches = List<Stretch>()
  for i in 0..stretches_a_lap {
    stretches += oval_arcs(across, deep, start + step * F64(i), step)
  }

  Curve { heading: oval_velocity(across, deep, start).angle(), stretches }
}

// The tight end of a long, thin oval is too unlike a circle for one arc to follow.
fn oval_arcs(across: F64, deep: F64, angle: F64, step: F64) -> List<Stretch> {
  from = oval_velocity(across, deep, angle)
  middle = oval_velocity(across, deep, angle + step / 2.0)
  to = oval_velocity(across, deep, angle + step)
  turn = from.cross(to).atan2(from.dot(to))
  if turn > sharpest_arc {
    half = step / 2.0
    return oval_arcs(across, deep, angle, half) + oval_arcs(across, deep, angle + half, half)
  }

  // The length is by Simpson's rule.
  [Stretch { length: step * (from.length() + 4.0 * middle.length() + to.length()) / 6.0, turn }]
}

fn oval_velocity(across: F64, deep: F64, angle: F64) -> Vec {
  Vec(across * angle.cos(), deep * angle.sin()) / 2.0
}

// A rectangle with rounded corners, which starts in the middle of a side that runs `across`.
pub fn Curve.cushion(across: F64, deep: F64, radius: F64) -> Curve {
  turn = tau / F64(stretches_a_lap)
  corner = List.filled(stretches_a_lap / 4, Stretch { length: radius * turn, turn })
  half_side = Stretch { length: across / 2.0 - radius, turn: 0.0 }
  end = Stretch { length: deep - 2.0 * radius, turn: 0.0 }
  half_lap = [half_side] + corner + [end] + corner + [half_side]
  Curve { stretches: (half_lap + half_lap).filter(it => it.length > 0.0 or it.turn > 0.0) }
}

// The curve that runs this far outside this one.
pub fn Curve.grown(self, distance: F64) -> Curve {
  stretches = @stretches.map(it => Stretch { ..it, length: it.length + distance * it.turn })
  Curve { ..self, stretches }
}

pub fn Curve.length(self) -> F64 { @stretches.sum(stretch => stretch.length) }

// How far along the curve each stretch starts, and where the last one ends.
pub fn Curve.stations(self) -> List<F64> {
  var stations: List<F64> = [0.0]
  for i, stretch in @stretches { stations.push(stations[i] + stretch.length) }
  stations
}

// Where the curve has got to after `along`, if it makes only this share of each turn.
pub fn Curve.pose(self, along: F64, bend: F64 = 1.0) -> Pose {
  var pose = Pose { position: Vec {}, heading: @heading }, left = along
  for stretch in @stretches {
    if left < stretch.length {
      return pose.after(left, bend * stretch.turn * left / stretch.length)
    }

    pose = pose.after(stretch.length, bend * stretch.turn)
    left -= stretch.length
  }

  pose
}

fn Pose.after(self, length: F64, turn: F64) -> Pose {
  half = turn / 2.0
  chord = if half == 0.0 { length } else { length * half.sin() / half }
  Pose { position: @position + Vec.toward(@heading + half) * chord, heading: @heading + turn }
}

// The spot that's this far toward the inside of the curve.
pub fn Pose.inward(self, distance: F64) -> Vec {
  @position + Vec.toward(@heading + pi / 2.0) * distance
}
