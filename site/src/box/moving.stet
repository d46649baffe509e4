// Moving a piece from the offcut on the bench to another.
import ../fitting/arrival { arrival, has_one_more }
import ../job/job { Job, PieceId }
import ../job/layout { fits }
import ../job/units { Grams, Unit }
import ../patterns/design { Design }
import ./box { ScrapBox }

pub table Prospect | title: Str {
  room_found       | "Room found"
  no_room_found    | "No room found"
  full             | "Full"
}

// An offcut is given by its place in the box.
pub data Destination { key place: Int, prospect: Prospect, weight: Grams }

// This is slow, so the page asks it of each offcut in a worker.
pub fn prospect(job: Job, design: Design) -> Prospect {
  claim (result == :full) == (job.free_id() is none)

  tried = arrival(job, design) else return :full
  if tried.has_room { :room_found } else { :no_room_found }
}

spec fn may_precede(one: Destination, other: Destination, unit: Unit) -> Bool {
  if one.prospect != other.prospect {
    return one.prospect == :room_found or other.prospect == :full
  }

  (first, second) = (unit.reading(one.weight), unit.reading(other.weight))
  if first != second { first < second } else { one.place <= other.place }
}

// Two weights that differ in grams can be a tie in pennyweights.
pub fn ranked(found: [Destination], unit: Unit) -> List<Destination> {
  claim is_permutation(result, found)
  claim every i in 1..result.size { may_precede(result[i - 1], result[i], unit) }

  found.sorted_by(it => (Int(it.prospect), unit.reading(it.weight).units, it.place))
}

// The box after a move, and where the piece is among those of its new offcut.
pub data Move { box: ScrapBox, index: Int, has_room: Bool }

pub fn Move.id(self) -> PieceId { @box.benched().job.pieces[@index].id }

// Moves the piece at this index to the offcut at this place, unless that's full.
pub fn move_piece(box: ScrapBox, index: Int, place: Int) -> Move? {
  require 0 <= index < box.benched().job.pieces.size
  require 0 <= place < box.offcuts.size, place != box.bench
  spec from = box.benched().job
  spec to = box.offcuts[place].job
  claim (result is none) == (to.free_id() is none)
  claim if result is some(move) {
    move.box.bench == place
      and move.box.offcuts.size == box.offcuts.size
      and every i, offcut in box.offcuts {
        after = move.box.offcuts[i]
        after.id == offcut.id
          and after.name == offcut.name
          and (i == box.bench or i == place or identical(after.job, offcut.job))
      }
  }

  // One offcut has just that piece less, and the other has just one more, with its measurements.
  claim if result is some(move) {
    joined = move.box.benched().job
    has_one_more(from, move.box.offcuts[box.bench].job, index)
      and has_one_more(joined, to, move.index)
      and identical(joined.pieces[move.index].design, from.pieces[index].design)
      and joined.pieces[move.index].id == to.free_id()
  }

  // "Room found" is never wrong.
  claim if result is some(move) and prospect(to, from.pieces[index].design) == :room_found {
    joined = move.box.benched().job
    fits(joined.fresh_layout(), move.index)
  }

  var left = copy box.benched().job
  piece = left.pieces.remove(index)
  landed = try arrival(box.offcuts[place].job, piece.design)
  Move {
    box: box.with_job(left).with_bench(place).with_job(landed.job),
    index: landed.index,
    has_room: landed.has_room,
  }
}
