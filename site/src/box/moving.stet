// Moving a piece from the offcut on the bench to another.
import ../fitting/arrival { arrival }
import ../job/job { Job, PieceId }
import ../job/weights { Grams }
import ../patterns/design { Design }
import ./box { ScrapBox }

pub table Prospect | title: Str {
  room_found       | "Room found"
  no_room_found    | "No room found"
  full             | "Full"
}

// An offcut is given by its place in the box.
pub data Destination { key place: Int, prospect: Prospect, weight: Grams }

// This is slow, so the page asks it of each offcut in a worker.
pub fn prospect(job: Job, design: Design) -> Prospect {
  tried = arrival(job, design) else return :full
  if tried.has_room { :room_found } else { :no_room_found }
}

pub fn ranked(found: [Destination]) -> List<Destination> {
  found.sorted_by(it => (Int(it.prospect), it.weight.units, it.place))
}

// The box after a move, and where the piece is among those of its new offcut.
pub data Move { box: ScrapBox, index: Int, has_room: Bool }

pub fn Move.id(self) -> PieceId { @box.benched().job.pieces[@index].id }

// Moves the piece at this index to the offcut at this place, unless that's full.
pub fn move_piece(box: ScrapBox, index: Int, place: Int) -> Move? {
  require 0 <= index < box.benched().job.pieces.size
  require 0 <= place < box.scraps.size, place != box.bench

  var left = copy box.benched().job
  piece = left.pieces.remove(index)
  landed = try arrival(box.scraps[place].job, piece.design)
  Move {
    box: box.with_job(left).with_bench(place).with_job(landed.job),
    index: landed.index,
    has_room: landed.has_room,
  }
}
