// How the bench is being looked at.
import extra/gestures
import ../bench/camera { Camera, middle }
import ../box/box { OffcutId }
import ../geometry/vec { Vec }
import ./plan
import ./studio

var window_width = Window.size().0

task follow_window {
  loop {
    await Window.wait_for(["resize"])
    @window_width = Window.size().0
  }
}

// The camera shows everything until the bench is touched. From then on it mustn't move by itself.
// Each offcut has its own.
var held = Map<OffcutId, Camera>()
pub live camera = @held.get(studio.offcut_id) else Camera.showing(plan.layout)

// About how wide the bench is on the screen, in pixels. It only sets the size of labels and
// handles.
pub live frame_width = F64((@window_width - 32).clamp(280, 880))

// The millimeters in one such pixel.
pub live pixel = @camera.width / @frame_width

fn hold(take camera: Camera) { @held[studio.offcut_id] = camera }

pub fn hold_still() { hold(@camera) }
pub fn show_all() { _ = @held.swap_remove(studio.offcut_id) }

pub fn keep_in_view(spot: Vec) { hold(@camera.including(spot)) }

pub fn spot_under(event: PointerEvent) -> Vec {
  @camera.spot_at(Vec(event.x, event.y) / event.width)
}

pub fn follow(motion: gestures.Motion, width: F64) {
  (position, shift) = (Vec(motion.x, motion.y) / width, Vec(motion.dx, motion.dy) / width)
  hold(@camera.moved(position, shift, motion.scale))
}

pub fn zoom(factor: F64) { hold(@camera.moved(middle, Vec {}, factor)) }
