// The part of the bench that's in view.
import ../geometry/vec { Bounds, Vec }
import ../job/job { on_the_bench }
import ../job/layout { Layout }

// The frame's height, as a share of its width.
const aspect = 0.64

pub const middle = Vec(0.5, aspect / 2.0)
pub const narrowest = 10.0
const widest = 600.0

pub data Camera { center: Vec, width: F64 }

// The metal and every piece, with room above and below for labels.
pub fn Camera.showing(layout: Layout) -> Camera {
  all = Bounds.around(layout.metal.corners() + layout.pieces.flat_map(piece => piece.corners()))
  Camera { center: all.center(), width: max(all.width() / 0.88, all.height() / 0.76 / aspect) }
}

pub fn Camera.bounds(self) -> Bounds {
  half = Vec(@width, @width * aspect) / 2.0
  Bounds { low: @center - half, high: @center + half }
}

// The spot at a position in the frame, which is given in frame widths from its top left corner.
pub fn Camera.spot_at(self, position: Vec) -> Vec {
  on_the_bench(@bounds().low + position * @width)
}

// Zooms about a position in the frame, and then moves what was there by `shift`.
pub fn Camera.moved(self, position: Vec, shift: Vec, zoom: F64) -> Camera {
  width = (@width / zoom).clamp(narrowest, max(widest, @width))
  center = @spot_at(position) + (middle - position - shift) * width
  Camera { center: on_the_bench(center), width }
}

// Slides just far enough that the spot is a little inside the frame.
pub fn Camera.including(self, spot: Vec) -> Camera {
  slack = Vec(@width, @width * aspect) * 0.45
  center = Vec(
    @center.x.clamp(spot.x - slack.x, spot.x + slack.x),
    @center.y.clamp(spot.y - slack.y, spot.y + slack.y),
  )
  Camera { ..self, center }
}

test "what's under the pointer stays under it" {
  (camera, position, shift) =
    (Camera { center: Vec(30.0, 20.0), width: 100.0 }, Vec(0.2, 0.1), Vec(0.1, 0.3))
  moved = camera.moved(position, shift, each(0.5, 2.0, 900.0))
  expect moved.spot_at(position + shift).distance_to(camera.spot_at(position)) < 1e-9
}
