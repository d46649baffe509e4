import ../patterns/design { Cut, Design, Kind }
import ../patterns/examples { Percent, designed, entered }
import ../patterns/measure { Measure }
import ./job { Piece, Sheet }
import ./offcut { Offcut }
import ./samples { Sample }
import ./weights { weigh }

test "the leftover, measured afresh, weighs what the chart said that it would" {
  job = each(Sample.suite, Sample.wedding).job()
  promised = weigh(job.offcut.area(), job.patterns(), job.sheet).leftover
  expect (weigh(leftover(job).offcut.area(), [], job.sheet).offcut - promised).abs() <= 0.02
}

// It may be a hundredth of a millimeter short, since the hole's outline is simplified.
fn hole_covers_margin(design: Design, filing: F64) -> Bool {
  piece = Piece { id: 0, design, placement: Placement(Vec {}, 30.0) }
  job = Job {
    sheet: Sheet { thickness: 0.3, filing },
    offcut: Offcut.rectangle(9.0, 9.0),
    pieces: [piece],
  }

  sawn = job.layout(job.patterns()).pieces[0]
  sawn.is_within(leftover(job).offcut.holes[0].shape(), job.sheet.margin() - 10)
}

test "a piece's hole takes in its margin" (
  kind: Kind,
  cut: Cut,
  shares: [Percent; 6],
  filing: Percent,
) {
  expect hole_covers_margin(entered(kind, cut, shares), 1.5 * F64(filing) / 100.0)
}

test "so does that of a collet whose arch is narrower than the margin" {
  sizes: List<(Measure, F64)> = [
    (:stone_diameter, 3.0), (:corner, 1.3), (:taper, 60.0), (:height, 2.7),
  ]
  expect hole_covers_margin(
    designed(:collet, each(Cut.round, Cut.cushion), sizes),
    each(0.3, 0.6, 1.5),
  )
}
