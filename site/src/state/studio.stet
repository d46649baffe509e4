// The job on the bench, which is saved at every change, and all that follows from it.
import storage
import extra/undo
import ../fitting/fitting { place_for }
import ../geometry/vec { Vec }
import ../job/job { Job, Piece, PieceId, Placement, Sheet }
import ../job/samples { Sample }
import ../patterns/design { Design, Kind }
import ../patterns/pattern { unroll }

var history = undo.History<Job>.new(max_steps: 200)
var chosen_id: PieceId = 0

// Undo mustn't erase what another tab has done.
live saved = storage.slot("job", Sample.suite.job(), on.outside_change: @history.clear())

pub live job = @saved.value
pub live can_undo = @history.can_undo()
pub live can_redo = @history.can_redo()

// The position of the piece that's being worked on. It's none only if there are no pieces.
pub live chosen: Int? = if @job.pieces.is_empty() { none } else { @job.index_of(@chosen_id) else 0 }

// These two stay the same while a piece is moved, so nothing is unrolled again.
live designs = @job.pieces.map(piece => piece.design)
live thickness = @job.sheet.thickness
pub live patterns = @designs.map(design => unroll(design, @thickness))

pub live layout = @job.layout(@patterns)
pub live verdict = @layout.verdict()
pub live can_saw = @verdict.is_ready() and not @job.pieces.is_empty()

// Makes this the job, as one step that can be undone.
pub fn commit(next: Job) {
  if next == @saved.value { return }
  @history.record(@saved.value)
  @saved.set(next)
}

pub fn step_back() {
  var restored = copy @saved.value
  if @history.undo(edit restored) { @saved.set(restored) }
}

pub fn step_forward() {
  var restored = copy @saved.value
  if @history.redo(edit restored) { @saved.set(restored) }
}

pub fn choose(id: PieceId) { @chosen_id = id }
pub fn set_sheet(sheet: Sheet) { commit(Job { ..@job, sheet }) }

pub fn add_piece(kind: Kind) {
  id = @job.free_id() else return
  var next = copy @job
  next.pieces.push(Piece { id, design: Design { kind }, placement: Placement(Vec {}) })
  last = next.pieces.size - 1
  next.pieces[last].placement = place_for(next, last)
  next.pieces.sort_by(piece => piece.id)
  commit(next)
  choose(id)
}

pub fn remove_chosen() {
  var next = copy @job
  next.pieces.remove(@chosen else return)
  commit(next)
}

pub fn redesign_chosen(design: Design) {
  var next = copy @job
  next.pieces[@chosen else return].design = design
  commit(next)
}
