import ../common/refusal { Refusal }
import ../geometry/vec { Vec }
import ../patterns/design { Cut, Design, Kind }
import ../patterns/measure { Measure }
import ../testing/designs { Percent, designed, entered, share_of }
import ./job { Alloy, Piece, Placement, Sheet }
import ./samples { Sample }
import ./silhouette { Silhouette }
import ./weights { weigh }

test "the leftover, measured afresh, weighs what the chart said that it would" {
  job = each(Sample.suite, Sample.wedding).job()
  promised = weigh(job.silhouette.area(), job.patterns(), job.sheet).leftover
  expect (weigh(leftover(job).silhouette.area(), [], job.sheet).offcut - promised).abs() <= 0.02
}

data Order { kind: Kind, cut: Cut, shares: [Percent; 6], degrees: u8 }
data Stock { alloy: Alloy, thickness: Percent, kerf: Percent, filing: Percent }

fn Stock.sheet(self) -> Sheet {
  Sheet {
    alloy: @alloy,
    thickness: share_of(:thickness, @thickness),
    kerf: share_of(:kerf, @kerf),
    filing: share_of(:filing, @filing),
  }
}

// The pieces go down the middle of a large offcut with a bite out of it. Any that don't fit are
// left out, since the page offers the leftover only when they all do.
fn ready_job(sheet: Sheet, orders: [(Design, F64)]) -> Job {
  var job = Job { sheet, silhouette: Silhouette.rectangle(210.0, 160.0) }.with_hole(
    Hole.punched(Vec {}, 9.0)
  )
  for id, (design, degrees) in orders {
    at = Vec(105.0, [80.0, 28.0, 132.0][id])
    job.pieces.push(Piece { id, design, placement: Placement(at, degrees) })
    if not job.can_be_sawn() { _ = job.pieces.pop() }
  }

  job
}

// How much lighter the next job's offcut is than the chart said, in hundredths of a gram.
fn shortfall(job: Job) -> Int {
  promised = weigh(job.silhouette.area(), job.patterns(), job.sheet).leftover
  next = leftover(job)
  (promised - weigh(next.silhouette.area(), next.patterns(), next.sheet).offcut).units
}

test "so does the leftover of any job, but for rounding" (stock: Stock, orders: [Order; 3]) {
  set_time_limit(120s)
  designs = orders.map(it => (entered(it.kind, it.cut, it.shares), F64(it.degrees)))
  job = ready_job(stock.sheet(), designs)

  // Each piece, the dust and the two offcuts are each rounded by up to half of a hundredth.
  expect 2 * shortfall(job).abs() <= job.pieces.size + 3
}

test "the arch under a large collet is left over, even if its corners are tighter than the margin" {
  sizes: List<(Measure, F64)> = [
    (:stone_length, 30.0), (:stone_width, 24.0), (:corner, 2.0), (:taper, 60.0),
  ]
  job = ready_job(Sheet { thickness: 0.5 }, [(designed(:collet, :cushion, sizes), 0.0)])
  expect job.pieces.size == 1 and shortfall(job).abs() <= 2
}

// It may be a few microns short, since the hole's outline is simplified and put on the grid. Round
// a corner, its facets stand out by about 1%.
fn hole_is_the_margin(design: Design, filing: F64) -> Bool {
  piece = Piece { id: 0, design, placement: Placement(Vec {}, 30.0) }
  job = Job {
    sheet: Sheet { thickness: 0.3, filing },
    silhouette: Silhouette.rectangle(9.0, 9.0),
    pieces: [piece],
  }

  sawn = job.fresh_layout().pieces[0]
  hole = leftover(job).silhouette.holes[0].shape()
  farthest = job.sheet.margin() * 102 / 100 + 3
  sawn.is_within(hole, job.sheet.margin() - 4)
    and hole.edges.all(rim => sawn.edges.any(edge => not edge.misses(rim.from, farthest)))
}

test "a piece's hole takes in its margin, and no more" (
  kind: Kind,
  cut: Cut,
  shares: [Percent; 6],
  filing: Percent,
) {
  expect hole_is_the_margin(entered(kind, cut, shares), 1.5 * F64(filing) / 100.0)
}

test "so does that of a collet whose arch is narrower than the margin" {
  sizes: List<(Measure, F64)> = [
    (:stone_diameter, 3.0), (:corner, 1.3), (:taper, 60.0), (:height, 2.7),
  ]
  expect hole_is_the_margin(
    designed(:collet, each(Cut.round, Cut.cushion), sizes),
    each(0.3, 0.6, 1.5),
  )
}

test "and so does that of a collet whose arch is within microns of the margin" {
  // The arch's radius is 0.835 mm, so a filing allowance of 0.535 just closes it.
  sizes: List<(Measure, F64)> = [(:stone_diameter, 3.0), (:taper, 60.0), (:height, 2.7)]
  expect hole_is_the_margin(designed(:collet, :round, sizes), mm(each(500..570)))
}

// Makes the stone's curves tighter, for as long as that's allowed.
fn pinched(take collet: Design) -> Design {
  for _ in 0..30 {
    for measure in [Measure.corner, :stone_width, :stone_diameter] {
      collet = collet.resized(measure, 0.9 * collet.size(measure)) catch Refusal(_) { continue }
    }
  }

  collet
}

test "and that of any collet that's close to pinching shut" (
  cut: Cut,
  shares: [Percent; 6],
  filing: Percent,
) {
  expect hole_is_the_margin(pinched(entered(:collet, cut, shares)), share_of(:filing, filing))
}

// This one's margin crosses itself several times along one edge.
expect hole_is_the_margin(pinched(entered(:collet, :cushion, [0, 0, 0, 35, 56, 0])), 1.155)
