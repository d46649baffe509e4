// Moving a piece from the offcut on the bench to another.
import ../fitting/arrival { arrival }
import ../job/job { Job, PieceId }
import ../job/weights { Grams, weight_of }
import ../patterns/design { Design }
import ./box { ScrapBox }

pub table Prospect | title: Str {
  room_found       | "Room found"
  no_room_found    | "No room found"
  full             | "Full"
}

// An offcut is given by its place in the box.
pub data Destination { key place: Int, prospect: Prospect, weight: Grams }

fn prospect(job: Job, design: Design) -> Prospect {
  tried = arrival(job, design) else return :full
  if tried.has_room { :room_found } else { :no_room_found }
}

// Every offcut but the one on the bench, with the best home for this design first.
pub fn destinations(box: ScrapBox, design: Design) -> List<Destination> {
  var found = List<Destination>()
  for place, scrap in box.scraps {
    if place == box.bench { continue }
    found.push(Destination {
      place,
      prospect: prospect(scrap.job, design),
      weight: weight_of(scrap.job.offcut.area(), scrap.job.sheet),
    })
  }

  found.sort_by(it => (Int(it.prospect), it.weight.units, it.place))
  found
}

// The box after a move, and where the piece is among those of its new offcut.
pub data Move { box: ScrapBox, index: Int, has_room: Bool }

pub fn Move.id(self) -> PieceId { @box.benched().job.pieces[@index].id }

// Moves the piece at this index to the offcut at this place, unless that's full.
pub fn move_piece(box: ScrapBox, index: Int, place: Int) -> Move? {
  require 0 <= index < box.benched().job.pieces.size
  require 0 <= place < box.scraps.size, place != box.bench

  var left = copy box.benched().job
  piece = left.pieces.remove(index)
  landed = try arrival(box.scraps[place].job, piece.design)
  Move {
    box: box.with_job(left).with_bench(place).with_job(landed.job),
    index: landed.index,
    has_room: landed.has_room,
  }
}
