// What the tool in hand does at a spot on the bench, for a pointer or for the crosshair.
import ../bench/drag { Drag, Grip, grip_on, shape_at, snapped, turning_handle }
import ../geometry/vec { Vec }
import ../patterns/measure { Measure }
import ./dragging
import ./pieces
import ./plan
import ./studio
import ./tools
import ./tracing
import ./viewport

// How near a press has to be to take hold of something, in millimeters.
fn reach(by_finger: Bool) -> F64 {
  viewport.pixel * if by_finger { 18.0 } else { 10.0 }
}

pub fn grip_at(spot: Vec, by_finger: Bool) -> Grip? {
  within = reach(by_finger)
  match tools.tool {
    :arrange => piece_at(spot, within)
    :reshape => grip_on(studio.job.silhouette, spot, within, viewport.pixel)
    // A press on a hole that's already there takes hold of it, and doesn't make a second.
    :round_hole => :move(:hole(shape_at(plan.layout.holes, spot, 0.0) else return :punch))
    :outline | :sawn_hole | :photo => none
  }
}

fn piece_at(spot: Vec, within: F64) -> Grip? {
  chosen = try pieces.chosen
  handle =
    turning_handle(studio.job.pieces[chosen].placement, plan.patterns[chosen], viewport.pixel)
  if handle.distance_to(spot) <= within { return :turn(chosen) }

  :slide(try shape_at(plan.layout.pieces, spot, within))
}

pub fn take_hold(spot: Vec, found: Grip?, snaps: Bool) {
  if tools.tool.draws { return tools.extend_stroke(spot, snaps) }
  grip = found else return tools.pick(none)
  from = if grip == :punch { snapped(spot, snaps) } else { spot }
  dragging.begin(Drag { grip, from, before: studio.job })
  match grip {
    :slide(piece) | :turn(piece) => pieces.choose(studio.job.pieces[piece].id)
    :move(part) => tools.pick(part)
    :split(rim, index) => {
      dragging.move_to(spot, false)
      tools.pick(:corner(rim, index))
    }
    :punch => {
      tools.pick(:hole(studio.job.silhouette.holes.size))
      dragging.move_to(snapped(spot, snaps) + Vec(Measure.hole.usual / 2.0, 0.0), snaps)
    }
  }
}

pub live is_holding = dragging.is_under_way or not tools.trail.stroke.is_empty()

pub fn hover(spot: Vec, snaps: Bool) {
  if tools.tool.draws { tools.aim_at(snapped(spot, snaps)) }
}

pub fn pull_to(spot: Vec, snaps: Bool) {
  if dragging.is_under_way {
    dragging.move_to(spot, snaps)
  } else {
    tools.extend_stroke(spot, snaps)
  }
}

pub fn let_go(spot: Vec, by_finger: Bool, is_tap: Bool) {
  within = reach(by_finger)
  if is_tap and tools.tool == :photo { tracing.mark(spot, within) }
  studio.commit(studio.job)  // This saves what a drag has done, and ends it.
  tools.end_stroke(within)
}

pub fn interrupt() {
  dragging.cancel()
  tools.drop_stroke()
}
