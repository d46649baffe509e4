// A job is all that the jeweler has entered: a sheet, a silhouette cut from it, and its pieces.
import json { Json }
import ../geometry/point { Point }
import ../geometry/shape { Shape }
import ../geometry/vec { Vec, microns }
import ../patterns/design { Design }
import ../patterns/measure { Measure }
import ../patterns/pattern { Pattern, unroll }
import ./layout { Layout, Margin, fits }
import ./silhouette { Hole, Silhouette }

pub table Alloy | title: Str         | grams_per_cc: F64 {
  sterling      | "Sterling silver"  | 10.36
  fine          | "Fine silver"      | 10.49
  argentium     | "Argentium silver" | 10.3
}

pub Alloy is Json

pub data Sheet is Json {
  alloy: Alloy = :sterling,
  thickness: F64 = 0.8,
  kerf: F64 = 0.3,
  filing: F64 = 0.3,
}
  where Measure.thickness.allows(thickness), "Sheet thickness has to be from 0.1 to 3 mm.",
    Measure.kerf.allows(kerf), "Saw cut has to be from 0.1 to 1 mm.",
    Measure.filing.allows(filing), "Filing allowance has to be from 0 to 1.5 mm."

pub fn Sheet.margin(self) -> Margin { microns(@kerf + @filing) }

// Where a pattern's middle lies on the bench, and how far it's turned clockwise.
pub data Placement is Json { at: Point, degrees: F64 = 0.0 }

// The nearest spot whose position could be typed in.
pub fn on_the_bench(spot: Vec) -> Vec {
  Vec(
    spot.x.clamp(Measure.across.low, Measure.across.high),
    spot.y.clamp(Measure.down.low, Measure.down.high),
  )
}

pub fn Placement.new(at: Vec, degrees: F64 = 0.0) -> Placement {
  Placement { at: on_the_bench(at).point(), degrees: degrees.floor_mod(360.0) }
}

pub fn Placement.slid(self, step: Vec) -> Placement { Placement(Vec.at(@at) + step, @degrees) }

pub fn Placement.place(self, spot: Vec) -> Vec { Vec.at(@at) + spot.turned(@degrees.to_radians()) }

pub fn Placement.shape_of(self, outline: [Vec]) -> Shape {
  claim is_laid_out(result, outline, self)

  Shape.through(outline.map(spot => @place(spot)))
}

pub const most_pieces = 12
pub type PieceId = Int where 0 <= it < most_pieces

pub data Piece is Json { key id: PieceId, design: Design, placement: Placement }
  where design.refusal() is none,
    "A piece has a measurement that's out of range, or couldn't be formed."

pub fn letter(id: PieceId) -> Text { "{Char(u8(65 + id))}" }
pub fn Piece.letter(self) -> Text { letter(@id) }

pub data Job { sheet: Sheet = Sheet {}, silhouette: Silhouette, pieces: List<Piece> = [] }
  where Set.of(pieces.map(piece => piece.id)).size == pieces.size,
    "Two pieces on one offcut can't have the same letter."

// Boxes and files were saved under the older name.
pub Job is Json { silhouette as "offcut" }

pub fn Job.index_of(self, id: PieceId) -> Int? { @pieces.find_where(piece => piece.id == id) }

// The first letter that no piece has.
pub fn Job.free_id(self) -> PieceId? {
  claim if result is some(id) {
    every piece in @pieces { piece.id != id }
  }

  claim every taken in 0..(result else most_pieces) {
    any piece in @pieces { piece.id == taken }
  }

  for id in 0..most_pieces {
    if @index_of(id) is none { return id }
  }

  none
}

pub fn Job.with_hole(take self, take hole: Hole) -> Job {
  @silhouette.holes.push(hole)
  self
}

// The holes stay where they were on the bench, even if that's now off the metal.
pub fn Job.with_outline_of(self, drawn: Silhouette) -> Job {
  claim result.silhouette.outline == drawn.outline
    and identical(result.silhouette.holes, @silhouette.holes)
  claim identical(result.sheet, @sheet) and identical(result.pieces, @pieces)

  Job { ..self, silhouette: Silhouette { ..drawn, holes: @silhouette.holes } }
}

pub fn Job.without_holes(take self) -> Job {
  @silhouette.holes.clear()
  self
}

pub fn Job.pattern(self, index: Int) -> Pattern { unroll(@pieces[index].design, @sheet.thickness) }

pub fn Job.patterns(self) -> List<Pattern> {
  claim result.size == @pieces.size
  claim every i, piece in @pieces { identical(result[i], unroll(piece.design, @sheet.thickness)) }

  List.filled_by(@pieces.size, i => @pattern(i))
}

spec fn has_corners(shape: Shape, corners: [Point]) -> Bool {
  shape.edges.size == corners.size and every i, corner in corners { shape.edges[i].from == corner }
}

spec fn is_laid_out(shape: Shape, outline: [Vec], placement: Placement) -> Bool {
  shape.edges.size == outline.size
    and every i, corner in outline { shape.edges[i].from == placement.place(corner).point() }
}

// The caller passes the job's patterns, so that a drag doesn't unroll them all at every step.
pub fn Job.layout(self, patterns: [Pattern]) -> Layout {
  require patterns.size == @pieces.size
  claim has_corners(result.metal, @silhouette.outline)
  claim result.holes.size == @silhouette.holes.size
  claim every i, hole in @silhouette.holes {
    match hole {
      :sawn(corners) => has_corners(result.holes[i], corners)
      :round(_, _) => result.holes[i] == hole.shape()
    }
  }

  claim (F64(result.margin) - 1000.0 * (@sheet.kerf + @sheet.filing)).abs() <= 0.500001
  claim result.pieces.size == @pieces.size
  claim every i, piece in @pieces {
    is_laid_out(result.pieces[i], patterns[i].outline(), piece.placement)
  }

  Layout {
    metal: @silhouette.shape(),
    holes: @silhouette.hole_shapes(),
    margin: @sheet.margin(),
    pieces: List.filled_by(@pieces.size, i => @pieces[i].placement.shape_of(patterns[i].outline())),
  }
}

// For a caller that hasn't kept the patterns.
pub fn Job.fresh_layout(self) -> Layout {
  claim identical(result, @layout(@patterns()))

  @layout(@patterns())
}

// This works everything out afresh, so it doesn't rest on anything that the page has kept.
pub fn Job.can_be_sawn(self) -> Bool {
  spec laid_out = @layout(@patterns())
  claim result == (@pieces.size > 0 and every i in 0..@pieces.size { fits(laid_out, i) })

  @layout(@patterns()).verdict().can_be_sawn()
}
