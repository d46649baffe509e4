// Turns presses and moves on the bench into changes to the job.
import extra/gestures
import ../bench/drag { Grip, shape_at, turning_handle }
import ../geometry/vec { Vec }
import ./studio
import ./viewport

var pointers = gestures.Pointers.new()

// How near a press has to be to take hold of something, in millimeters.
fn reach(event: PointerEvent) -> F64 {
  viewport.pixel * if event.touch { 18.0 } else { 10.0 }
}

pub fn press(event: PointerEvent) {
  if event.button != 0 { return }
  @pointers.press(event)
  viewport.hold_still()
  if @pointers.count() > 1 { return interrupt() }

  spot = viewport.spot_under(event)
  if take_piece(spot, reach(event)) is some(grip) { studio.begin_drag(grip, spot) }
}

pub fn move(event: PointerEvent) {
  motion = @pointers.move(event) else return
  if studio.is_dragging {
    studio.drag_to(viewport.spot_under(event), event.shift)
  } else {
    viewport.follow(motion, event.width)
  }
}

pub fn lift(event: PointerEvent) {
  @pointers.lift(event)
  studio.end_drag()
}

pub fn cancel(event: PointerEvent) {
  @pointers.cancel(event)
  interrupt()
}

fn interrupt() { studio.cancel_drag() }

fn take_piece(spot: Vec, within: F64) -> Grip? {
  chosen = try studio.chosen
  handle =
    turning_handle(studio.job.pieces[chosen].placement, studio.patterns[chosen], viewport.pixel)
  if handle.distance_to(spot) <= within { return :turn(chosen) }

  piece = try shape_at(studio.layout.pieces, spot, within)
  studio.choose(studio.job.pieces[piece].id)
  :slide(piece)
}
