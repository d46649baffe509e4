// The part of the bench that's in view.
import ../geometry/vec { Bounds, Vec }
import ../job/layout { Layout }

// The frame's height, as a share of its width.
const aspect = 0.64

pub data Camera { center: Vec, width: F64 }

// The metal and every piece, with room above and below for labels.
pub fn Camera.showing(layout: Layout) -> Camera {
  all = Bounds.around(layout.metal.corners() + layout.pieces.flat_map(piece => piece.corners()))
  Camera { center: all.center(), width: max(all.width() / 0.88, all.height() / 0.76 / aspect) }
}

pub fn Camera.bounds(self) -> Bounds {
  half = Vec(@width, @width * aspect) / 2.0
  Bounds { low: @center - half, high: @center + half }
}
