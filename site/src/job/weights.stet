// Where an offcut's silver goes. Weights are whole hundredths of a gram, as on a jeweler's scale,
// so the figures that are shown are the very ones that add up.
import ../geometry/polygon
import ../geometry/vec { mm }
import ../patterns/pattern { Pattern }
import ./job { Sheet }
import ./units { Grams }

pub table Fate | title: Str {
  jewelry      | "Jewelry"
  dust         | "Dust"
  leftover     | "Leftover"
}

pub type Weights {
  pub readonly offcut: Grams,
  pub readonly jewelry: Grams,
  pub readonly dust: Grams,
  pub readonly leftover: Grams,
}
  claim @jewelry + @dust + @leftover == @offcut
  claim @jewelry >= 0 and @dust >= 0 and @leftover >= 0

// On an offcut that's all but used up, rounding could ask for more silver than there is. The dust
// gives way first, since it's the roughest figure.
fn Weights.new(offcut: Grams, jewelry: Grams, dust: Grams) -> Weights {
  require offcut >= 0, jewelry >= 0, dust >= 0
  claim result.offcut == offcut
  claim if jewelry + dust <= offcut { result.jewelry == jewelry and result.dust == dust }

  kept = min(jewelry, offcut)
  lost = min(dust, offcut - kept)
  Weights { offcut, jewelry: kept, dust: lost, leftover: offcut - kept - lost }
}

// The weight of this many square millimeters of the sheet.
pub fn weight_of(area: F64, sheet: Sheet) -> Grams {
  milligrams = area * sheet.thickness * sheet.alloy.grams_per_cc
  Grams.units((milligrams / 10.0).round().to_int() else panic("an area is finite"))
}

pub fn piece_weight(pattern: Pattern, sheet: Sheet) -> Grams {
  weight_of(polygon.area(pattern.outline()), sheet)
}

// It's measured from the very hole that the next job's offcut gets.
fn margin_area(pattern: Pattern, margin: F64) -> F64 {
  polygon.area(pattern.hole_left(margin)) - polygon.area(pattern.outline())
}

pub fn weigh(offcut_area: F64, sawn: [Pattern], sheet: Sheet) -> Weights {
  claim result.jewelry + result.dust + result.leftover == weight_of(offcut_area, sheet)

  jewelry = sawn.sum(pattern => piece_weight(pattern, sheet))
  dust = weight_of(sawn.sum(pattern => margin_area(pattern, mm(sheet.margin()))), sheet)
  Weights(weight_of(offcut_area, sheet), jewelry, dust)
}

pub fn Weights.of_fate(self, fate: Fate) -> Grams {
  match fate {
    :jewelry => @jewelry
    :dust => @dust
    :leftover => @leftover
  }
}

type Share = Decimal(2)

// The three percentages add up to 100. An offcut that's too light to weigh is all leftover.
pub fn Weights.percent(self, fate: Fate) -> Int {
  whole: Share = 1
  shares = whole.split_by_weights(Fate.all.map(it => @of_fate(it).units))
    else return if fate == :leftover { 100 } else { 0 }
  shares[Int(fate)].units
}

// The chart asks for each figure by its fate, so these are about the figures that it gets.
pub proof fn the_chart_adds_up(weights: Weights) {
  claim weights.of_fate(:jewelry) + weights.of_fate(:dust) + weights.of_fate(:leftover)
    == weights.offcut
  claim weights.percent(:jewelry) + weights.percent(:dust) + weights.percent(:leftover) == 100
}
