// Where the pieces' labels go. Positions are in pixels, but shapes are in the bench's own units.
import ../geometry/segment { Segment, are_clear, are_far_apart }
import ../geometry/shape { Shape }
import ../geometry/vec { Bounds, Vec }

pub const label_width = 124.0

// A leader drops this far from its label before it turns toward its target.
pub const leader_drop = 8.0

// It keeps this many microns from other pieces and other leaders.
const clearance = 400

// A place for each piece's label along the top or the bottom of the frame, as near to its target as
// the others allow. It's none if no leader from there would be clear of the other pieces.
pub fn label_places(targets: [Vec], pieces: [Shape], frame: Bounds, pixel: F64) -> List<Vec?> {
  var places = List<Vec?>.filled(targets.size, none), drawn = List<Segment>()
  outermost_first =
    List.filled_by(targets.size, i => i).sorted_by(i => -(targets[i].y - frame.center().y).abs())
  for i in outermost_first {
    target = targets[i]
    others = pieces[..i] + pieces[i + 1..]
    if not frame.holds(target) or others.any(other => other.contains((target * pixel).point())) {
      continue
    }

    for place in choices(target, frame) {
      if places.any(it => it is some(taken) and taken.distance_to(place) < label_width) { continue }
      legs = leader(place, target, pixel)
      if legs.all(leg => misses_lines(leg, drawn) and others.all(other => misses(leg, other))) {
        places[i] = place
        drawn.extend(legs)
        break
      }
    }
  }

  places
}

// Straight above and below the target, and at steps along the frame, nearest first.
fn choices(target: Vec, frame: Bounds) -> List<Vec> {
  (left, right) = (frame.low.x + label_width / 2.0, frame.high.x - label_width / 2.0)
  steps = 20
  xs = [target.x.clamp(left, right)]
    + List.filled_by(steps + 1, i => left + (right - left) * F64(i) / F64(steps))
  (xs.map(x => Vec(x, frame.low.y)) + xs.map(x => Vec(x, frame.high.y))).sorted_by(
    place => place.distance_to(target)
  )
}

fn leader(place: Vec, target: Vec, pixel: F64) -> [Segment; 2] {
  elbow = place + Vec(0.0, if place.y < target.y { leader_drop } else { -leader_drop })
  [from, bend, to] =
    [place, elbow, target].map(spot => (spot * pixel).point()) else panic("there are three")
  [Segment { from: bend, to }, Segment { from, to: bend }]
}

fn misses_lines(leg: Segment, lines: [Segment]) -> Bool {
  lines.all(line => are_clear(leg, line, clearance))
}

fn misses(leg: Segment, piece: Shape) -> Bool {
  are_far_apart(leg, piece.box(), clearance) or misses_lines(leg, piece.edges)
}
