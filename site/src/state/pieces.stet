// The piece that's being worked on, and every change to the pieces on the bench.
import ../box/box { OffcutId }
import ../box/moving { Move }
import ../fitting/arrival { arrival }
import ../job/job { PieceId, Placement }
import ../patterns/design { Design, Kind }
import ./box_changes
import ./studio
import ./viewport

// Each offcut has its own.
var chosen_ids = Map<OffcutId, PieceId>()
live chosen_id = @chosen_ids.get(studio.offcut_id) else 0

// Its position among the job's pieces. It's none only if there are no pieces.
pub live chosen: Int? = if studio.job.pieces.is_empty() {
  none
} else {
  studio.job.index_of(@chosen_id) else 0
}

pub fn choose(id: PieceId) { @chosen_ids[studio.offcut_id] = id }

pub fn add(kind: Kind) {
  added = arrival(studio.job, Design { kind }) else return
  studio.commit(added.job)
  viewport.show_all()
  choose(added.id())
}

pub fn remove_chosen() {
  var next = copy studio.job
  next.pieces.remove(@chosen else return)
  studio.commit(next)
}

pub fn redesign_chosen(design: Design) {
  var next = copy studio.job
  next.pieces[@chosen else return].design = design
  studio.commit(next)
}

pub fn place_chosen(placement: Placement) {
  var next = copy studio.job
  next.pieces[@chosen else return].placement = placement
  studio.commit(next)
}

// The bench follows the piece, which is still the chosen one there.
pub fn move_chosen(place: Int) -> Move? {
  move = try box_changes.send_piece(try @chosen, place)
  choose(move.id())
  move
}
