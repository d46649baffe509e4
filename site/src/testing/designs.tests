// Designs for the other tests to use.
import ../common/refusal { Refusal }
import ../patterns/design { Cut, Design, Kind, cuts_for }
import ../patterns/measure { Measure }

pub type Percent = Int where 0 <= it <= 100

// On 0.8 mm sheet it's a strip of 56.86 by 4 mm, or 58.06 by 5.2 mm with the usual margin.
pub const plain_band = Design { kind: :band }

pub fn designed(kind: Kind, cut: Cut, sizes: [(Measure, F64)]) -> Design {
  Design { kind, cut, sizes: Map.of(sizes, size => size) }
}

pub fn share_of(measure: Measure, share: Percent) -> F64 {
  min(measure.low + (measure.high - measure.low) * F64(share) / 100.0, measure.high)
}

// Sets each field in turn to some share of its range, and skips the entries that are refused.
pub fn entered(kind: Kind, cut: Cut, shares: [Percent; 6]) -> Design {
  var made = Design { kind, cut: if cuts_for(kind).has(cut) { cut } else { :oval } }
  for i, measure in made.fields() {
    made = made.resized(measure, share_of(measure, shares[i])) catch Refusal(_) { continue }
  }

  made
}
