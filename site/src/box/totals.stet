// What each offcut in the box weighs, and how much there is of each metal.
import ../job/job { Alloy, Job, Sheet }
import ../job/silhouette { Silhouette }
import ../job/units { Grams, Reading, Unit }
import ../job/weights { weight_of }
import ./box { ScrapBox }

pub type Weighed { pub readonly sheet: Sheet, silhouette: Silhouette, area: F64 }
  claim identical(@area, @silhouette.area())

pub fn Weighed.grams(self) -> Grams { weight_of(@area, @sheet) }

// An offcut with many holes is slow to measure, so one that was weighed earlier keeps its area.
pub fn weigh_all(box: ScrapBox, earlier: [Weighed]) -> List<Weighed> {
  claim result.size == box.offcuts.size
  claim every i, offcut in box.offcuts {
    identical(result[i].sheet, offcut.job.sheet)
      and result[i].grams() == weight_of(offcut.job.silhouette.area(), offcut.job.sheet)
  }

  box.offcuts.map(offcut => Weighed(offcut.job, earlier))
}

fn Weighed.new(job: Job, earlier: [Weighed]) -> Weighed {
  claim identical(result.sheet, job.sheet) and identical(result.area, job.silhouette.area())

  area = earlier.first_where(it => it.silhouette == job.silhouette)?.area else job.silhouette.area()
  Weighed { sheet: job.sheet, silhouette: job.silhouette, area }
}

// It's the sum of the weights that are shown, or none if the box has none of this metal.
pub fn total_of(alloy: Alloy, weighed: [Weighed], unit: Unit) -> Reading? {
  claim (result is none) == every it in weighed { it.sheet.alloy != alloy }
  claim if result is some(total) {
    total.units
      == weighed.sum(it => if it.sheet.alloy == alloy { unit.reading(it.grams()).units } else { 0 })
  }

  var total: Reading? = none
  for at, it in weighed {
    invariant (total else 0).units == weighed[..at].sum(other => if other.sheet.alloy == alloy {
      unit.reading(other.grams()).units
    } else {
      0
    })

    if it.sheet.alloy == alloy { total = (total else 0) + unit.reading(it.grams()) }
  }

  total
}
