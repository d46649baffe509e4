// The units that the page can weigh in. Silver is weighed in grams, and converted to be shown.
import json { Json }

pub type Grams = Decimal(2)

// A weight as it's shown, in whichever unit she chose.
pub type Reading = Decimal(2)

pub table Unit | title: Str     | symbol: Str | nanograms: Int {
  grams        | "Grams"        | "g"         | 1_000_000_000
  pennyweights | "Pennyweights" | "dwt"       | 1_555_173_840
}

pub Unit is Json

// To the nearest hundredth of the unit.
pub fn Unit.reading(self, weight: Grams) -> Reading {
  claim if self == :grams { result.units == weight.units }
  claim if self == :pennyweights {
    2 * (result.units * 155_517_384 - weight.units * 100_000_000).abs() <= 155_517_384
  }

  Reading.units((weight.units * Unit.grams.nanograms + @nanograms / 2).floor_div(@nanograms))
}

pub fn Unit.text(self, reading: Reading) -> Text { "{reading} {@symbol}" }
