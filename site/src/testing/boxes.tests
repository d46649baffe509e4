// Pieces, jobs and boxes for the other tests to use.
import ../box/box { ScrapBox }
import ../geometry/vec { Vec }
import ../job/job { Alloy, Job, Piece, PieceId, Placement, Sheet }
import ../job/silhouette { Silhouette }
import ./designs { designed, plain_band }

pub fn band_at(id: PieceId, across: F64, down: F64, degrees: F64 = 0.0) -> Piece {
  Piece { id, design: plain_band, placement: Placement(Vec(across, down), degrees) }
}

pub fn strip(alloy: Alloy, thickness: F64, width: F64, height: F64) -> Job {
  Job { sheet: Sheet { alloy, thickness }, silhouette: Silhouette.rectangle(width, height) }
}

pub fn which_fit(job: Job) -> List<Bool> {
  job.fresh_layout().verdict().troubles.map(trouble => trouble is none)
}

// The first is on the bench.
pub fn box_of(named: [(Text, Job)]) -> ScrapBox {
  var made = ScrapBox(named[0].1).renamed(named[0].0)
  for (name, job) in named[1..] { made = made.with_offcut(name, job).renamed(name) }
  made.with_bench(0)
}

pub fn four_offcuts() -> ScrapBox {
  bezel = Piece {
    id: 0,
    design: designed(:bezel, :round, [(:stone_diameter, 10.0)]),
    placement: Placement(Vec(30.0, 8.0)),
  }

  box_of([
    ("Thin fine", Job { ..strip(:fine, 0.4, 60.0, 30.0), pieces: [bezel, band_at(1, 30.0, 20.0)] }),
    ("Big sheet", strip(:sterling, 0.8, 80.0, 50.0)),
    ("Short strip", strip(:sterling, 1.5, 58.0, 8.0)),
    ("Heavy strip", strip(:sterling, 1.5, 70.0, 12.0)),
  ])
}
