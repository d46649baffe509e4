import ../geometry/vec { mm }
import ./job { Job }
import ./silhouette { Hole }

// The next job's starting point: the same offcut, with a hole where each piece and its margin were.
pub fn leftover(job: Job) -> Job {
  spec old_holes = job.silhouette.holes
  claim if succeeds {
    identical(result.sheet, job.sheet)
      and result.pieces.is_empty()
      and result.silhouette.outline == job.silhouette.outline
      and result.silhouette.holes.size == old_holes.size + job.pieces.size
      and every i, hole in old_holes { identical(result.silhouette.holes[i], hole) }
  }

  var silhouette = job.silhouette
  margin = mm(job.sheet.margin())
  for i, piece in job.pieces {
    corners = job.pattern(i).hole_left(margin).map(corner => piece.placement.place(corner))
    silhouette.holes.push(Hole.through(corners))
  }

  Job { sheet: job.sheet, silhouette }
}
