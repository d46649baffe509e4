// The rule that says when a layout is ready to saw.
import ../geometry/shape { Shape }
import ../geometry/shape_proofs {
  apart_means_every_spot, two_margins_apart_means_no_shared_spot, within_means_every_spot,
}
import ../geometry/spot {
  Spot, is_outside, is_well_inside, keeps_out_of, keeps_within, share_nothing, takes,
}

// The width of metal round each piece that the saw and the file turn to dust, in microns.
pub type Margin = Int where 1 <= it <= 5000

// A neighbor is given by its position among the layout's pieces.
pub type Trouble = off_the_metal | over_a_hole | crowds(neighbor: Int)

pub data Layout { metal: Shape, holes: List<Shape>, margin: Margin, pieces: List<Shape> }

spec fn is_metal(layout: Layout, spot: Spot) -> Bool {
  is_well_inside(layout.metal, spot) and every hole in layout.holes { is_outside(hole, spot) }
}

// The rule as the brief gives it: the piece, with its margin, lies wholly on metal and clear of its
// neighbors.
pub spec fn fits(layout: Layout, index: Int) -> Bool {
  every spot: Spot {
    if takes(layout.pieces[index], layout.margin, spot) {
      is_metal(layout, spot)
        and every i, other in layout.pieces { i == index or not takes(other, layout.margin, spot) }
    }
  }
}

spec fn is_true_of(layout: Layout, index: Int, trouble: Trouble) -> Bool {
  (piece, margin) = (layout.pieces[index], layout.margin)
  match trouble {
    :off_the_metal => not keeps_within(piece, layout.metal, margin)
    :over_a_hole => any hole in layout.holes { not keeps_out_of(piece, hole, margin) }
    :crowds(other) =>
      layout.pieces.get(other) is some(neighbor) and not share_nothing(piece, neighbor, margin)
  }
}

// Each piece has a margin of its own, so two pieces have to be two margins apart.
spec fn passes_the_checks(layout: Layout, index: Int) -> Bool {
  piece = layout.pieces[index]
  piece.is_within(layout.metal, layout.margin)
    and (every hole in layout.holes { piece.is_apart_from(hole, layout.margin) })
    and every i, other in layout.pieces {
      i == index or piece.is_apart_from(other, 2 * layout.margin)
    }
}

proof fn the_checks_are_the_rule(layout: Layout, index: Int) {
  require 0 <= index < layout.pieces.size

  spec piece = layout.pieces[index]
  spec margin = layout.margin
  claim piece.is_within(layout.metal, margin) == keeps_within(piece, layout.metal, margin) by {
    within_means_every_spot(piece, layout.metal, margin)
  }

  claim every hole in layout.holes {
    piece.is_apart_from(hole, margin) == keeps_out_of(piece, hole, margin)
  } by {
    apart_means_every_spot(piece, hole, margin)
  }

  claim every other in layout.pieces {
    piece.is_apart_from(other, 2 * margin) == share_nothing(piece, other, margin)
  } by {
    two_margins_apart_means_no_shared_spot(piece, other, margin, 2 * margin)
  }

  claim passes_the_checks(layout, index) == fits(layout, index)
}

pub fn Layout.trouble(self, index: Int) -> Trouble? {
  require 0 <= index < @pieces.size
  claim (result is none) == fits(self, index)
  claim if result is some(:crowds(other)) { 0 <= other < @pieces.size and other != index }
  claim if result is some(trouble) { is_true_of(self, index, trouble) }

  proof the_checks_are_the_rule(self, index)
  piece = @pieces[index]
  if not piece.is_within(@metal, @margin) { return :off_the_metal }
  if @holes.any(hole => not piece.is_apart_from(hole, @margin)) { return :over_a_hole }
  for i, other in @pieces {
    if i != index and not piece.is_apart_from(other, 2 * @margin) { return :crowds(i) }
  }

  none
}

// What's wrong with each piece, if anything.
pub type Verdict { pub readonly troubles: List<Trouble?> }

pub fn Verdict.misfits(self) -> Int { @troubles.count(trouble => trouble is not none) }
pub fn Verdict.is_ready(self) -> Bool { @troubles.all(trouble => trouble is none) }
pub fn Verdict.can_be_sawn(self) -> Bool { @is_ready() and not @troubles.is_empty() }

pub fn Layout.verdict(self) -> Verdict {
  claim result.troubles.size == @pieces.size
  claim every i, trouble in result.troubles { (trouble is none) == fits(self, i) }
  claim result.is_ready() == every i in 0..@pieces.size { fits(self, i) }

  Verdict { troubles: List.filled_by(@pieces.size, i => @trouble(i)) }
}

pub proof fn a_piece_that_fits_spoils_no_other(
  before: Layout,
  after: Layout,
  added: Int,
  other: Int,
) {
  require identical(after, Layout { ..before, pieces: after.pieces })
  require after.pieces.size == before.pieces.size + 1
  require 0 <= added < after.pieces.size, 0 <= other < before.pieces.size
  require every i, shape in before.pieces {
    identical(after.pieces[if i < added { i } else { i + 1 }], shape)
  }

  require fits(after, added), fits(before, other)

  spec now_at = if other < added { other } else { other + 1 }
  claim fits(after, now_at)

  prove every i, shape in after.pieces {
    i == added or identical(before.pieces[if i < added { i } else { i - 1 }], shape)
  }

  // The new piece is clear of the others, so they're clear of it.
  prove every spot: Spot {
    if takes(after.pieces[now_at], after.margin, spot) {
      not takes(after.pieces[added], after.margin, spot)
    }
  }
}
