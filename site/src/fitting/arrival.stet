// A piece that's new to an offcut, whether it has just been added or comes from another one.
import ../geometry/vec { Vec }
import ../job/job { Job, Piece, PieceId, Placement }
import ../job/layout { a_piece_that_fits_spoils_no_other, fits }
import ../patterns/design { Design }
import ./fitting { aside, place_for }

// The job with the piece in it, and the piece's position among the others.
pub data Arrival { job: Job, index: Int, has_room: Bool }

pub fn Arrival.id(self) -> PieceId { @job.pieces[@index].id }

// Whether `more` is `job` with one more piece, at this position, and nothing else changed.
pub spec fn has_one_more(more: Job, job: Job, index: Int) -> Bool {
  identical(more.sheet, job.sheet)
    and identical(more.silhouette, job.silhouette)
    and more.pieces.size == job.pieces.size + 1
    and 0 <= index < more.pieces.size
    and every i, piece in job.pieces {
      identical(more.pieces[if i < index { i } else { i + 1 }], piece)
    }
}

// It's none if every letter is taken. The search only proposes a place, which then gets the same
// check as any layout.
pub fn arrival(job: Job, design: Design) -> Arrival? {
  claim (result is none) == (job.free_id() is none)
  claim if result is some(it) {
    has_one_more(it.job, job, it.index)
      and it.job.pieces[it.index].id == job.free_id()
      and identical(it.job.pieces[it.index].design, design)
  }

  claim if result is some(it) and it.has_room { fits(it.job.fresh_layout(), it.index) }

  id = try job.free_id()
  index = job.pieces.count(piece => piece.id < id)
  var next = job
  next.pieces.insert(index, Piece { id, design, placement: Placement(Vec {}) })
  next.pieces[index].placement = place_for(next, index)
  has_room = next.fresh_layout().trouble(index) is none
  if not has_room { next.pieces[index].placement = aside(next, index, [index]) }
  Arrival { job: next, index, has_room }
}

// A piece that has found room takes none from the others.
pub proof fn no_other_stops_fitting(job: Job, more: Job, index: Int, other: Int) {
  require has_one_more(more, job, index), 0 <= other < job.pieces.size

  spec before = job.fresh_layout()
  spec after = more.fresh_layout()

  require fits(after, index), fits(before, other)

  claim fits(after, if other < index { other } else { other + 1 })

  prove every i, shape in before.pieces {
    identical(after.pieces[if i < index { i } else { i + 1 }], shape)
  }

  a_piece_that_fits_spoils_no_other(before, after, index, other)
}
