// The keyboard points with a crosshair, which starts in the middle of the view.
import ../bench/drag { snapped }
import ../geometry/vec { Vec }
import ../job/job { on_the_bench }
import ./hands
import ./presses
import ./studio
import ./tools
import ./viewport

fn place() -> Vec { tools.aim else snapped(viewport.camera.center, true) }

fn put_at(spot: Vec) {
  tools.aim_at(spot)
  viewport.keep_in_view(spot)
}

pub fn move_by(step: Vec) { put_at(snapped(on_the_bench(place() + step), false)) }

// The arrow keys belong to a part while it's picked, so then this only lets go of it.
pub fn click() {
  if presses.is_pressed { return }
  if tools.picked?.position(studio.job.silhouette) is some(at) {
    tools.pick(none)
    return put_at(at)
  }

  spot = place()
  put_at(spot)
  hands.take_hold(spot, hands.grip_at(spot, by_finger: false), snaps: false)
  hands.let_go(spot, by_finger: false, is_tap: true)
}
