// Collets, bezels, bands and cuffs are all the same thing: a wall of sheet that follows a curve,
// and leans in by the same angle all the way round. Such a wall unrolls without stretching.
import math { pi }
import ./curve { Curve }
import ./design { Design }

// A line across the wall. `top` and `bottom` are measured down the slope from the curve.
pub data Rib { along: F64, top: F64, bottom: F64 }

// Bending stretches a sheet's outside and squeezes its inside, so `curve` runs through the middle
// of its thickness, which keeps its length.
pub data Wall { curve: Curve, lean: F64, thickness: F64, ribs: List<Rib>, has_seam: Bool }

pub fn Wall.new(design: Design, thickness: F64) -> Wall {
  lean = design.lean()
  curve = inside_rim(design).grown(thickness / 2.0 * lean.cos())
  ribs = match design.kind {
    :collet | :bezel => even_ribs(curve, design.size(:height) / lean.cos())
    :band => even_ribs(curve, design.size(:band_width))
    :cuff => cuff_ribs(curve.length(), design.size(:middle_width), design.size(:end_width))
  }

  Wall { curve, lean, thickness, ribs, has_seam: design.kind != :cuff }
}

// How far down the seam the middle of its mark is, and how far the mark reaches from there. It's
// nearer the top, so that it also shows which way up the piece goes.
pub fn seam_mark(seam_length: F64) -> (F64, F64) {
  (0.4 * seam_length, min(0.3 * seam_length, 1.0))
}

pub fn inside_rim(design: Design) -> Curve {
  match design.kind {
    :collet | :bezel => girdle(design).grown(design.clearance(0.0))
    :band => Curve.oval(design.size(:finger), design.size(:finger))
    :cuff => Curve.oval(design.size(:wrist_width), design.size(:wrist_depth), design.size(:opening))
  }
}

// The length of the inside rim of a band or a bezel. Only an oval's has no formula.
pub fn inside_girth(design: Design) -> F64 {
  if design.kind == :band { return pi * design.size(:finger) }
  (length, width) = design.stone_size()
  stone = match design.cut {
    :round | :freeform => pi * length
    :cushion => 2.0 * (length + width) - (8.0 - 2.0 * pi) * design.size(:corner)
    :oval => girdle(design).length()
  }

  stone + pi * design.size(:ease)
}

// The line round the widest part of a setting's stone.
pub fn girdle(design: Design) -> Curve {
  (length, width) = design.stone_size()
  if design.cut == :cushion {
    Curve.cushion(length, width, design.size(:corner))
  } else {
    Curve.oval(length, width)
  }
}

fn even_ribs(curve: Curve, slope: F64) -> List<Rib> {
  curve.stations().map(along => Rib { along, top: 0.0, bottom: slope })
}

const ribs_in_a_tip = 12
const ribs_in_a_side = 36
const largest_tip_radius = 6.0

// A cuff's width follows a parabola from its middle to its ends, whose corners are rounded so that
// they can't scratch.
fn cuff_ribs(length: F64, middle_width: F64, end_width: F64) -> List<Rib> {
  radius = min(0.45 * min(middle_width, end_width), largest_tip_radius)
  tip = List.filled_by(
    ribs_in_a_tip,
    i => radius * (1.0 - (pi / 2.0 * F64(i) / F64(ribs_in_a_tip)).cos()),
  )
  side = List.filled_by(
    ribs_in_a_side,
    i => radius + (length / 2.0 - radius) * F64(i) / F64(ribs_in_a_side),
  )
  half = tip + side
  stations = half + [length / 2.0] + half.reversed().map(along => length - along)

  stations.map(along => {
    from_tip = min(along, length - along)
    width = middle_width + (end_width - middle_width) * (1.0 - 2.0 * from_tip / length).powi(2)
    rounding = radius - (radius * radius - max(0.0, radius - from_tip).powi(2)).sqrt()
    Rib { along, top: rounding - width / 2.0, bottom: width / 2.0 - rounding }
  })
}
