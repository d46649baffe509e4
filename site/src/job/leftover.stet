import ../geometry/polygon
import ../geometry/vec { Vec, mm }
import ../patterns/measure { Refusal }
import ./job { Job, Placement }
import ./offcut { Hole }

// The next job's starting point: the same offcut, with a hole where each piece and its margin were.
pub fn leftover(job: Job) -> Job {
  var offcut = job.offcut
  margin = mm(job.sheet.margin())
  for i, piece in job.pieces {
    pattern = job.pattern(i)
    hole = hole_round(pattern.outline(), piece.placement, margin) catch Refusal(_) {
      // The margin is wider than the arch under a small collet, so all of that arch goes.
      filled = pattern.top + [pattern.bottom[pattern.bottom.size - 1], pattern.bottom[0]]
      hole_round(filled, piece.placement, margin)
    }

    offcut.holes.push(hole)
  }

  Job { sheet: job.sheet, offcut }
}

fn hole_round(outline: [Vec], placement: Placement, margin: F64) -> Hole {
  corners = polygon.simplified(polygon.grown(outline, margin), 0.005)
  Hole.through(corners.map(corner => placement.place(corner)))
}
