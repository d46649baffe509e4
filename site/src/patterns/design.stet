// What the jeweler wants to make, as the measurements that she takes.
import json { Json }
import math { pi }
import ../common/refusal { Refusal }
import ./measure { Measure }

pub table Kind | title: Str {
  collet       | "Tapered collet"
  bezel        | "Straight bezel"
  band         | "Ring band"
  cuff         | "Cuff"
}

pub Kind is Json

// A stone's outline, seen from above.
pub table Cut | title: Str {
  round       | "Round"
  oval        | "Oval"
  cushion     | "Cushion"
  freeform    | "Freeform"
}

pub Cut is Json

// A collet's curve depends on the stone's shape, so a girth alone is only enough for a bezel.
pub table cuts_for(kind: Kind) -> List<Cut> {
  :collet        => [:round, :oval, :cushion]
  :bezel         => [:round, :oval, :cushion, :freeform]
  :band or :cuff => []
}

table stone_measures(cut: Cut) -> List<Measure> {
  :round    => [:stone_diameter]
  :oval     => [:stone_length, :stone_width]
  :cushion  => [:stone_length, :stone_width, :corner]
  :freeform => [:girth]
}

// US sizes count up from this inside diameter, in steps of 0.032 inches.
const us_size_zero = 11.63
const us_size_step = 0.8128

// A measure that isn't in `sizes` has its usual value.
pub data Design is Json { kind: Kind, cut: Cut = :oval, sizes: Map<Measure, F64> = Map() }

pub fn Design.title(self) -> Text {
  if @has_stone() { "{@cut.title} {@kind.name}" } else { @kind.title }
}

pub fn Design.has_stone(self) -> Bool { @kind is :collet | :bezel }

// The measures that decide the piece's shape.
fn Design.measures(self) -> List<Measure> {
  match @kind {
    :collet => stone_measures(@cut) + [:height, :taper, :lip]
    :bezel => stone_measures(@cut) + [:height, :ease]
    :band => [:finger, :band_width]
    :cuff => [:wrist_width, :wrist_depth, :middle_width, :end_width, :opening]
  }
}

// The measures to ask for. A finger can be given in any of three ways.
pub fn Design.fields(self) -> List<Measure> {
  if @kind == :band { [:finger, :finger_girth, :us_size, :band_width] } else { @measures() }
}

fn Design.stored(self, measure: Measure) -> F64 { @sizes.get(measure) else measure.usual }

pub fn Design.size(self, measure: Measure) -> F64 {
  match measure {
    :finger_girth => @stored(:finger) * pi
    :us_size => (@stored(:finger) - us_size_zero) / us_size_step
    else => @stored(measure)
  }
}

// How far the wall leans from upright. A taper is the cone's whole angle, as on a collet block.
pub fn Design.lean(self) -> F64 {
  if @kind == :collet { (@size(:taper) / 2.0).to_radians() } else { 0.0 }
}

// How far the inside of a setting stands out from its stone, at this depth below the rim.
pub fn Design.clearance(self, depth: F64) -> F64 {
  if @kind == :collet { (@size(:lip) - depth) * @lean().tan() } else { @size(:ease) / 2.0 }
}

// The stone's length and width. A freeform stone is taken as the circle that has its girth.
pub fn Design.stone_size(self) -> (F64, F64) {
  match @cut {
    :round => (@size(:stone_diameter), @size(:stone_diameter))
    :oval | :cushion => (@size(:stone_length), @size(:stone_width))
    :freeform => (@size(:girth) / pi, @size(:girth) / pi)
  }
}

fn Design.tightest_radius(self) -> F64 {
  (length, width) = @stone_size()
  if @cut == :cushion {
    @size(:corner)
  } else {
    min(length, width).powi(2) / max(length, width) / 2.0
  }
}

spec fn is_in_range(design: Design, measure: Measure) -> Bool {
  measure.allows(design.size(measure))
}

pub proof fn a_bezel_is_in_range(design: Design) {
  require design.kind == :bezel, design.refusal() is none
  claim is_in_range(design, :height) and is_in_range(design, :ease)
  claim match design.cut {
    :round => is_in_range(design, :stone_diameter)
    :oval | :cushion => is_in_range(design, :stone_length) and is_in_range(design, :stone_width)
    :freeform => is_in_range(design, :girth)
  }

  claim if design.cut == :cushion { is_in_range(design, :corner) }
}

// All that a piece needs, once its measurements are in range.
spec fn can_be_formed(design: Design) -> Bool {
  (length, width) = design.stone_size()
  corners_fit = design.cut != :cushion or design.size(:corner) <= min(length, width) / 2.0
  match design.kind {
    :band => true
    :cuff => design.size(:opening) < design.size(:wrist_width)
    :bezel => corners_fit
    :collet => corners_fit
      and design.cut != :freeform
      and design.size(:lip) < design.size(:height)
      and not (-design.clearance(design.size(:height)) >= design.tightest_radius())
  }
}

// Why the piece couldn't be formed, if it couldn't.
pub fn Design.refusal(self) -> Refusal? {
  spec are_in_range = every measure in @measures() { is_in_range(self, measure) }
  claim (result is none) == (are_in_range and can_be_formed(self))

  for measure in @measures() {
    if not measure.allows(@size(measure)) { return measure.refusal() }
  }

  Refusal { reason: try @conflict() }
}

fn Design.conflict(self) -> Text? {
  (length, width) = @stone_size()
  if @has_stone() and @cut == :cushion and @size(:corner) > min(length, width) / 2.0 {
    return "The corner radius can't be more than half of the stone's shorter side."
  }

  match @kind {
    :collet if @cut == :freeform => "A collet needs a round, oval or cushion stone."
    :collet if @size(:lip) >= @size(:height) => "The lip has to be shorter than the whole wall."
    :collet if -@clearance(@size(:height)) >= @tightest_radius() =>
      "The wall would pinch shut at the stone's tightest curve. Try less taper or a lower wall."
    :cuff if @size(:opening) >= @size(:wrist_width) =>
      "The opening has to be narrower than the inside width."
    else => none
  }
}

spec fn is_of_finger(measure: Measure) -> Bool { measure is :finger | :finger_girth | :us_size }

fn Design.with_size(take self, measure: Measure, value: F64) -> Design {
  match measure {
    :finger_girth => @sizes[:finger] = value / pi
    :us_size => @sizes[:finger] = us_size_zero + value * us_size_step
    else => @sizes[measure] = value
  }

  self
}

pub fn Design.resized(self, measure: Measure, value: F64) -> Design {
  claim succeeds
    == (measure.low <= value <= measure.high and @with_size(measure, value).refusal() is none)
  claim if succeeds {
    (result.size(measure) - value).abs() <= 1e-9 and result.refusal() is none
  }

  claim if succeeds { result.kind == @kind and result.cut == @cut }
  claim if succeeds {
    every other in Measure.all {
      other == measure
        or (is_of_finger(other) and is_of_finger(measure))
        or identical(result.size(other), @size(other))
    }
  }

  measure.check(value)
  changed = @with_size(measure, value)
  if changed.refusal() is some(refusal) { fail refusal }
  changed
}

// Whether the jeweler has entered this measure, or can see it.
fn Design.is_given(self, measure: Measure) -> Bool {
  @sizes.has(measure) or @measures().has(measure)
}

// The new cut's fields are hidden until it's chosen, so their usual values mustn't stand in its
// way. If they don't suit the wall, they start from a circle round the old stone. Of what she has
// given, only a cushion's corner radius may change.
pub fn Design.recut(self, cut: Cut) -> Design {
  claim if Design { ..self, cut }.refusal() is none {
    succeeds and identical(result, Design { ..self, cut })
  }

  claim if succeeds {
    result.kind == @kind and result.cut == cut and result.refusal() is none
  }

  claim if succeeds {
    every measure in Measure.all {
      if measure != :corner and (@sizes.has(measure) or @measures().has(measure)) {
        identical(result.size(measure), @size(measure))
      }
    }
  }

  var changed = Design { ..self, cut }
  if changed.refusal() is none { return changed }

  across =
    max(@stone_size().0, @stone_size().1).clamp(Measure.stone_length.low, Measure.stone_length.high)
  if not @is_given(:stone_diameter) and cut == :round { changed.sizes[:stone_diameter] = across }
  if cut is :oval | :cushion {
    if not @is_given(:stone_length) { changed.sizes[:stone_length] = across }
    if not @is_given(:stone_width) { changed.sizes[:stone_width] = across }
  }

  if cut == :cushion {
    changed.sizes[:corner] = min(changed.stone_size().0, changed.stone_size().1) / 2.0
  }

  if changed.refusal() is some(refusal) { fail refusal }
  changed
}
