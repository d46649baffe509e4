// A piece that's new to an offcut, whether it has just been added or comes from another one.
import ../geometry/vec { Vec }
import ../job/job { Job, Piece, PieceId, Placement }
import ../job/layout { fits }
import ../patterns/design { Design }
import ./fitting { aside, place_for }

// The job with the piece in it, and the piece's position among the others.
pub data Arrival { job: Job, index: Int, has_room: Bool }

pub fn Arrival.id(self) -> PieceId { @job.pieces[@index].id }

// Whether `more` is `job` with one more piece, at this position, and nothing else changed.
pub spec fn has_one_more(more: Job, job: Job, index: Int) -> Bool {
  identical(more.sheet, job.sheet)
    and identical(more.offcut, job.offcut)
    and more.pieces.size == job.pieces.size + 1
    and 0 <= index < more.pieces.size
    and every i, piece in job.pieces {
      identical(more.pieces[if i < index { i } else { i + 1 }], piece)
    }
}

// It's none if every letter is taken. The search only proposes a place, which then gets the same
// check as any layout.
pub fn arrival(job: Job, design: Design) -> Arrival? {
  claim (result is none) == (job.free_id() is none)
  claim if result is some(it) {
    has_one_more(it.job, job, it.index)
      and it.job.pieces[it.index].id == job.free_id()
      and identical(it.job.pieces[it.index].design, design)
  }

  claim if result is some(it) and it.has_room { fits(it.job.layout(it.job.patterns()), it.index) }

  id = try job.free_id()
  index = job.pieces.count(piece => piece.id < id)
  var next = job
  next.pieces.insert(index, Piece { id, design, placement: Placement(Vec {}) })
  next.pieces[index].placement = place_for(next, index)
  has_room = next.layout(next.patterns()).trouble(index) is none
  if not has_room { next.pieces[index].placement = aside(next, index, [index]) }
  Arrival { job: next, index, has_room }
}
