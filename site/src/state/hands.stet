// Turns presses and moves on the bench into changes to the job.
import extra/gestures
import ../bench/drag { Grip, grip_on, shape_at, snapped, turning_handle }
import ../geometry/vec { Vec }
import ../job/job { on_the_bench }
import ../patterns/measure { Measure }
import ./studio
import ./tools
import ./tracing
import ./viewport

var pointers = gestures.Pointers.new()

// How near a press has to be to take hold of something, in millimeters.
fn reach(by_finger: Bool) -> F64 {
  viewport.pixel * if by_finger { 18.0 } else { 10.0 }
}

pub fn press(event: PointerEvent) {
  if event.button != 0 { return }
  @pointers.press(event)
  viewport.hold_still()
  if @pointers.count() > 1 { return interrupt() }

  press_at(viewport.spot_under(event), reach(event.touch), event.shift)
}

fn press_at(spot: Vec, within: F64, snaps: Bool) {
  match tools.tool {
    :arrange => if take_piece(spot, within) is some(grip) { studio.begin_drag(grip, spot) }
    :reshape => take_part(spot, within)
    :round_hole => punch(spot, snaps)
    :photo => {}
    :outline | :sawn_hole => tools.extend_stroke(spot, snaps)
  }
}

pub fn move(event: PointerEvent) {
  spot = viewport.spot_under(event)
  if tools.tool.draws and not event.touch { tools.aim_at(snapped(spot, event.shift)) }

  motion = @pointers.move(event) else return
  if studio.is_dragging {
    studio.drag_to(spot, event.shift)
  } else if not tools.trail.stroke.is_empty() {
    tools.extend_stroke(spot, event.shift)
  } else {
    viewport.follow(motion, event.width)
  }
}

pub fn lift(event: PointerEvent) {
  is_tap = @pointers.lift(event)
  lift_at(viewport.spot_under(event), reach(event.touch), is_tap)
}

fn lift_at(spot: Vec, within: F64, is_tap: Bool) {
  if is_tap and tools.tool == :photo { tracing.mark(spot, within) }
  studio.end_drag()
  tools.end_stroke(within)
}

// The keyboard points with a crosshair, which starts in the middle of the view.
fn crosshair() -> Vec { tools.aim else snapped(viewport.camera.center, true) }

fn put_crosshair(spot: Vec) {
  tools.aim_at(spot)
  viewport.keep_in_view(spot)
}

pub fn move_crosshair(step: Vec) {
  put_crosshair(snapped(on_the_bench(crosshair() + step), false))
}

// The arrow keys belong to a part while it's picked, so then this only lets go of it.
pub fn click_at_crosshair() {
  if @pointers.count() > 0 { return }
  if tools.picked?.position(studio.job.offcut) is some(at) {
    tools.pick(none)
    return put_crosshair(at)
  }

  spot = crosshair()
  put_crosshair(spot)
  press_at(spot, reach(false), false)
  lift_at(spot, reach(false), true)
}

pub fn cancel(event: PointerEvent) {
  @pointers.cancel(event)
  interrupt()
}

fn interrupt() {
  studio.cancel_drag()
  tools.drop_stroke()
}

fn take_piece(spot: Vec, within: F64) -> Grip? {
  chosen = try studio.chosen
  handle =
    turning_handle(studio.job.pieces[chosen].placement, studio.patterns[chosen], viewport.pixel)
  if handle.distance_to(spot) <= within { return :turn(chosen) }

  piece = try shape_at(studio.layout.pieces, spot, within)
  studio.choose(studio.job.pieces[piece].id)
  :slide(piece)
}

fn take_part(spot: Vec, within: F64) {
  grip = grip_on(studio.job.offcut, spot, within, viewport.pixel) else return tools.pick(none)
  studio.begin_drag(grip, spot)
  if grip is :move(part) { tools.pick(part) }
  if grip is :split(rim, index) {
    studio.drag_to(spot, false)
    tools.pick(:corner(rim, index))
  }
}

// A press on a hole that's already there takes hold of it, and doesn't make a second.
fn punch(spot: Vec, snaps: Bool) {
  if shape_at(studio.layout.holes, spot, 0.0) is some(hole) {
    tools.pick(:hole(hole))
    return studio.begin_drag(:move(:hole(hole)), spot)
  }

  tools.pick(:hole(studio.job.offcut.holes.size))
  studio.begin_drag(:punch, snapped(spot, snaps))
  studio.drag_to(snapped(spot, snaps) + Vec(Measure.hole.usual / 2.0, 0.0), snaps)
}
