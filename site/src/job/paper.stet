// Where the offcut goes in the template's drawing. It's worked out in whole microns, so that no
// rounding can turn an offcut that only just fits.
import ../geometry/point { Point }
import ./silhouette { Silhouette, short_side }

// This fits A4 and Letter, inside margins of 10 mm.
pub const paper_width = 182_000

// The rulers run along the top and down the left side.
const ruler_room = 16_000
const ruler_depth = 52_000
const foot = 2000

// A move across and down the paper.
pub data Offset { x: Int, y: Int }

// `across` and `down` are what a micron each way on the bench becomes, and `origin` is where the
// bench's origin lands. They're the six numbers of an SVG matrix.
pub data Paper { across: Offset, down: Offset, origin: Offset, height: Int }

spec fn is_clear_of_rulers_and_edges(paper: Paper, point: Point) -> Bool {
  x = paper.origin.x + point.x * paper.across.x + point.y * paper.down.x
  y = paper.origin.y + point.x * paper.across.y + point.y * paper.down.y
  16_000 <= x <= 181_000 and 16_000 <= y <= paper.height - 1000
}

pub fn Paper.new(silhouette: Silhouette) -> Paper {
  // A move keeps its length, and down is still a quarter turn clockwise from across. So nothing is
  // scaled, skewed or mirrored.
  claim result.across.x * result.across.x + result.across.y * result.across.y == 1
  claim result.down.x == -result.across.y and result.down.y == result.across.x
  claim every corner in silhouette.outline { is_clear_of_rulers_and_edges(result, corner) }
  claim 52_000 <= result.height <= 228_000 and 182_000 <= paper_width <= 190_000

  box = silhouette.shape().box()
  middle = (paper_width + ruler_room) / 2
  if box.width() > short_side {
    Paper {
      across: Offset { x: 0, y: 1 },
      down: Offset { x: -1, y: 0 },
      origin: Offset { x: middle + (box.top() + box.bottom()) / 2, y: ruler_room - box.left() },
      height: height_for(box.width()),
    }
  } else {
    Paper {
      across: Offset { x: 1, y: 0 },
      down: Offset { x: 0, y: 1 },
      origin: Offset { x: middle - (box.left() + box.right()) / 2, y: ruler_room - box.top() },
      height: height_for(box.height()),
    }
  }
}

// It's a whole number of millimeters.
fn height_for(depth: Int) -> Int {
  (max(ruler_room + depth, ruler_depth) + foot).ceil_div(1000) * 1000
}
