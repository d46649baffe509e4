// Where an offcut's silver goes. Weights are whole hundredths of their unit, as on a jeweler's
// scale, so the figures that are shown are the very ones that add up.
import ../geometry/polygon
import ../geometry/vec { mm }
import ../patterns/pattern { Pattern }
import ./job { Sheet }
import ./units { Grams, Reading, Unit }

pub table Fate | title: Str {
  jewelry      | "Jewelry"
  dust         | "Dust"
  leftover     | "Leftover"
}

// W is Grams as they're weighed, and Reading as they're shown.
pub type Weights<W: Decimal> {
  pub readonly offcut: W,
  pub readonly jewelry: W,
  pub readonly dust: W,
  pub readonly leftover: W,
  pieces: List<W>,
}
  claim @jewelry.units + @dust.units + @leftover.units == @offcut.units
  claim @jewelry >= 0 and @dust >= 0 and @leftover >= 0
  claim @jewelry.units == min(@pieces.sum(piece => piece.units), @offcut.units)

// On an offcut that's all but used up, rounding could ask for more silver than there is. The dust
// gives way first, since it's the roughest figure.
fn Weights.new<W: Decimal>(offcut: W, pieces: [W], dust: W) -> Weights<W> {
  require offcut >= 0, pieces.all(piece => piece >= 0), dust >= 0
  spec jewelry = pieces.sum(piece => piece.units)
  claim result.offcut == offcut
  claim if jewelry + dust.units <= offcut.units {
    result.jewelry.units == jewelry and result.dust == dust
  }

  kept = min(W.units(pieces.sum(piece => piece.units)), offcut)
  lost = min(dust, offcut - kept)
  Weights { offcut, jewelry: kept, dust: lost, leftover: offcut - kept - lost, pieces }
}

// The weight of this many square millimeters of the sheet.
pub fn weight_of(area: F64, sheet: Sheet) -> Grams {
  milligrams = area * sheet.thickness * sheet.alloy.grams_per_cc
  Grams.units((milligrams / 10.0).round().to_int() else panic("an area is finite"))
}

pub fn piece_weight(pattern: Pattern, sheet: Sheet) -> Grams {
  weight_of(polygon.area(pattern.outline()), sheet)
}

// It's measured from the very hole that the next job's offcut gets.
fn margin_area(pattern: Pattern, margin: F64) -> F64 {
  polygon.area(pattern.hole_left(margin)) - polygon.area(pattern.outline())
}

pub fn weigh(offcut_area: F64, sawn: [Pattern], sheet: Sheet) -> Weights<Grams> {
  claim result.jewelry + result.dust + result.leftover == weight_of(offcut_area, sheet)

  pieces = sawn.map(pattern => piece_weight(pattern, sheet))
  dust = weight_of(sawn.sum(pattern => margin_area(pattern, mm(sheet.margin()))), sheet)
  Weights(weight_of(offcut_area, sheet), pieces, dust)
}

// Converting all four figures would round each its own way, and they might no longer add up. So the
// jewelry is still the sum of its pieces, and the leftover is still the rest.
pub fn in_unit(weights: Weights<Grams>, unit: Unit) -> Weights<Reading> {
  spec jewelry = weights.pieces.sum(piece => unit.reading(piece).units)
  claim result.offcut == unit.reading(weights.offcut)
  claim if jewelry + unit.reading(weights.dust).units <= result.offcut.units {
    result.jewelry.units == jewelry and result.dust == unit.reading(weights.dust)
  }

  claim if unit == :grams {
    every fate: Fate { result.of_fate(fate).units == weights.of_fate(fate).units }
  }

  // No figure strays from its grams by more than half a hundredth for each one that was rounded.
  claim every fate: Fate {
    2 * error(result.of_fate(fate).units, weights.of_fate(fate).units, unit).abs()
      <= (weights.pieces.size + 2) * unit.nanograms
  }

  pieces = weights.pieces.map(piece => unit.reading(piece))
  proof errors_add_up(pieces, weights.pieces, unit)
  Weights(unit.reading(weights.offcut), pieces, unit.reading(weights.dust))
}

// How much too heavy a reading is, in hundredths of a nanogram.
spec fn error(reading: Int, grams: Int, unit: Unit) -> Int {
  reading * unit.nanograms - grams * 1_000_000_000
}

proof fn errors_add_up(readings: [Reading], pieces: [Grams], unit: Unit) {
  require readings.size == pieces.size
  require every i, piece in pieces {
    2 * error(readings[i].units, piece.units, unit).abs() <= unit.nanograms
  }

  claim 2 * error(readings.sum(it => it.units), pieces.sum(it => it.units), unit).abs()
    <= pieces.size * unit.nanograms

  if pieces.size > 0 { errors_add_up(readings[1..], pieces[1..], unit) }
}

pub fn Weights.of_fate(self, fate: Fate) -> W {
  match fate {
    :jewelry => @jewelry
    :dust => @dust
    :leftover => @leftover
  }
}

type Share = Decimal(2)

// The three percentages add up to 100. An offcut that's too light to weigh is all leftover.
pub fn Weights.percent(self, fate: Fate) -> Int {
  whole: Share = 1
  shares = whole.split_by_weights(Fate.all.map(it => @of_fate(it).units))
    else return if fate == :leftover { 100 } else { 0 }
  shares[Int(fate)].units
}

// The chart asks for each figure by its fate, so these are about the figures that it gets.
pub proof fn the_chart_adds_up(weights: Weights<Grams>, shown: Weights<Reading>) {
  claim weights.of_fate(:jewelry) + weights.of_fate(:dust) + weights.of_fate(:leftover)
    == weights.offcut
  claim shown.of_fate(:jewelry) + shown.of_fate(:dust) + shown.of_fate(:leftover) == shown.offcut
  claim weights.percent(:jewelry) + weights.percent(:dust) + weights.percent(:leftover) == 100
}
