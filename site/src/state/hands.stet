// Turns presses and moves on the bench into changes to the job.
import extra/gestures
import ../bench/drag { Drag, Grip, grip_on, shape_at, snapped, turning_handle }
import ../geometry/vec { Vec }
import ../job/job { on_the_bench }
import ../patterns/measure { Measure }
import ./dragging
import ./pieces
import ./plan
import ./studio
import ./tools
import ./tracing
import ./viewport

var pointers = gestures.Pointers.new()

var last_press = PointerEvent {}

// Where the bench was in the window at the latest press.
pub live frame_corner =
  Vec(@last_press.client_x - @last_press.x, @last_press.client_y - @last_press.y)

data Press { spot: Vec, grip: Grip?, snaps: Bool }

var landed: Press? = none

// How near a press has to be to take hold of something, in millimeters.
fn reach(by_finger: Bool) -> F64 {
  viewport.pixel * if by_finger { 18.0 } else { 10.0 }
}

// Call this while the page is still as she saw it, and then `take_hold`. Ending an entry comes in
// between, and may move the bench or what's on it.
pub fn press(event: PointerEvent) {
  @last_press = event
  @pointers.press(event)
  viewport.hold_still()
  if @pointers.count() > 1 { return interrupt() }

  spot = viewport.spot_under(event)
  @landed = Press { spot, grip: grip_at(spot, reach(event.touch)), snaps: event.shift }
}

pub fn take_hold() {
  if @landed.take() is some(found) { act_on(found) }
}

// Until it's let go, a pointer is measured from where the bench was when it pressed.
fn steadied(event: PointerEvent) -> PointerEvent {
  if @pointers.count() == 0 { return event }
  PointerEvent { ..event, x: event.client_x - @frame_corner.x, y: event.client_y - @frame_corner.y }
}

fn act_on(pressed: Press) {
  (spot, snaps) = (pressed.spot, pressed.snaps)
  if tools.tool.draws { return tools.extend_stroke(spot, snaps) }
  grip = pressed.grip else return tools.pick(none)
  from = if grip == :punch { snapped(spot, snaps) } else { spot }
  dragging.begin(Drag { grip, from, before: studio.job })
  match grip {
    :slide(piece) | :turn(piece) => pieces.choose(studio.job.pieces[piece].id)
    :move(part) => tools.pick(part)
    :split(rim, index) => {
      dragging.move_to(spot, false)
      tools.pick(:corner(rim, index))
    }
    :punch => {
      tools.pick(:hole(studio.job.offcut.holes.size))
      dragging.move_to(snapped(spot, snaps) + Vec(Measure.hole.usual / 2.0, 0.0), snaps)
    }
  }
}

pub fn move(raw: PointerEvent) {
  event = steadied(raw)
  spot = viewport.spot_under(event)
  if tools.tool.draws and not event.touch { tools.aim_at(snapped(spot, event.shift)) }

  motion = @pointers.move(event) else return
  if dragging.is_under_way {
    dragging.move_to(spot, event.shift)
  } else if not tools.trail.stroke.is_empty() {
    tools.extend_stroke(spot, event.shift)
  } else {
    viewport.follow(motion, event.width)
  }
}

// A tap may have rolled a little, and counts where it landed.
pub fn lift(event: PointerEvent) {
  is_tap = @pointers.lift(steadied(event))
  lift_at(viewport.spot_under(@last_press), reach(event.touch), is_tap)
}

fn lift_at(spot: Vec, within: F64, is_tap: Bool) {
  if is_tap and tools.tool == :photo { tracing.mark(spot, within) }
  studio.commit(studio.job)  // This saves what a drag has done, and ends it.
  tools.end_stroke(within)
}

// The keyboard points with a crosshair, which starts in the middle of the view.
fn crosshair() -> Vec { tools.aim else snapped(viewport.camera.center, true) }

fn put_crosshair(spot: Vec) {
  tools.aim_at(spot)
  viewport.keep_in_view(spot)
}

pub fn move_crosshair(step: Vec) {
  put_crosshair(snapped(on_the_bench(crosshair() + step), false))
}

// The arrow keys belong to a part while it's picked, so then this only lets go of it.
pub fn click_at_crosshair() {
  if @pointers.count() > 0 { return }
  if tools.picked?.position(studio.job.offcut) is some(at) {
    tools.pick(none)
    return put_crosshair(at)
  }

  spot = crosshair()
  put_crosshair(spot)
  act_on(Press { spot, grip: grip_at(spot, reach(false)), snaps: false })
  lift_at(spot, reach(false), true)
}

pub fn cancel(event: PointerEvent) {
  @pointers.cancel(event)
  interrupt()
}

fn interrupt() {
  dragging.cancel()
  tools.drop_stroke()
}

fn grip_at(spot: Vec, within: F64) -> Grip? {
  match tools.tool {
    :arrange => piece_at(spot, within)
    :reshape => grip_on(studio.job.offcut, spot, within, viewport.pixel)
    // A press on a hole that's already there takes hold of it, and doesn't make a second.
    :round_hole => :move(:hole(shape_at(plan.layout.holes, spot, 0.0) else return :punch))
    :outline | :sawn_hole | :photo => none
  }
}

fn piece_at(spot: Vec, within: F64) -> Grip? {
  chosen = try pieces.chosen
  handle =
    turning_handle(studio.job.pieces[chosen].placement, plan.patterns[chosen], viewport.pixel)
  if handle.distance_to(spot) <= within { return :turn(chosen) }

  :slide(try shape_at(plan.layout.pieces, spot, within))
}
