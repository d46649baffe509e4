// What a press takes hold of, and what dragging it does to the job.
import ../geometry/shape { Shape }
import ../geometry/vec { Vec }
import ../job/job { Job, Placement }
import ../job/silhouette { Hole, Silhouette }
import ../patterns/pattern { Pattern }
import ./parts { Part, Rim, corners_of, midpoints, rims, with_new_corner }

pub type Grip =
  | slide(piece: Int)
  | turn(piece: Int)
  | move(Part)
  | split(rim: Rim, index: Int)
  | punch

// Every step of a drag starts again from the job as it was, so no rounding builds up.
pub data Drag { grip: Grip, from: Vec, before: Job }

pub fn Drag.outcome(self, to: Vec, snaps: Bool) -> Job {
  var job = @before
  match @grip {
    :slide(piece) => job.pieces[piece].placement = job.pieces[piece].placement.slid(to - @from)
    :turn(piece) =>
      job.pieces[piece].placement = swung(job.pieces[piece].placement, @from, to, snaps)
    :move(part) => {
      start = part.position(job.silhouette) else panic("the grip was taken on this very job")
      job.silhouette = part.moved(job.silhouette, snapped(start + to - @from, snaps))
    }
    :split(rim, index) =>
      job.silhouette = with_new_corner(job.silhouette, rim, index, snapped(to, snaps))
    :punch => {
      diameter = (2.0 * @from.distance_to(to)).round_to(if snaps { 0 } else { 1 })
      job.silhouette.holes.push(Hole.punched(@from, diameter))
    }
  }

  job
}

fn swung(placement: Placement, from: Vec, to: Vec, snaps: Bool) -> Placement {
  center = Vec.at(placement.at)
  degrees = placement.degrees + ((to - center).angle() - (from - center).angle()).to_degrees()
  step = if snaps { 15.0 } else { 0.5 }
  Placement(center, (degrees / step).round() * step)
}

// The nearest tenth of a millimeter, or the nearest whole one.
pub fn snapped(spot: Vec, is_coarse: Bool) -> Vec {
  places = if is_coarse { 0 } else { 1 }
  Vec(spot.x.round_to(places), spot.y.round_to(places))
}

// The handle that turns a piece stands off its right-hand end.
pub fn turning_handle(placement: Placement, pattern: Pattern, pixel: F64) -> Vec {
  placement.place(Vec(pattern.bounds().high.x + 22.0 * pixel, 0.0))
}

// The topmost shape under the spot, or failing that, one whose edge is within reach.
pub fn shape_at(shapes: [Shape], spot: Vec, reach: F64) -> Int? {
  if shapes.find_last_where(shape => shape.contains(spot.point())) is some(found) { return found }
  shapes.find_last_where(shape => edge_at(shape, spot, reach) is not none)
}

fn edge_at(shape: Shape, spot: Vec, reach: F64) -> Int? {
  shape.edges.find_where(
    edge => spot.distance_to(spot.nearest_between(Vec.at(edge.from), Vec.at(edge.to))) <= reach
  )
}

// The nearest corner or midpoint that's within reach, or else the hole under the spot.
pub fn grip_on(silhouette: Silhouette, spot: Vec, reach: F64, pixel: F64) -> Grip? {
  var handles = List<(F64, Grip)>()
  for rim in rims(silhouette) {
    corners = corners_of(silhouette, rim)
    for i, corner in corners {
      handles.push((corner.distance_to(spot), :move(:corner(rim, i))))
    }

    for (i, middle) in midpoints(corners, pixel) {
      handles.push((middle.distance_to(spot), :split(rim, i)))
    }
  }

  if handles.min_by(handle => handle.0) is some((distance, grip)) and distance <= reach {
    return grip
  }

  :move(:hole(try shape_at(silhouette.hole_shapes(), spot, reach)))
}
