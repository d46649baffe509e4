// The scrap box, which is saved at every change, and all that follows from the job on the bench.
import page
import ../bench/drag { Drag, Grip }
import ../box/box { ScrapBox, ScrapId }
import ../box/moving { Move, move_piece }
import ../box/steps { Steps }
import ../box/totals { Weighed, weigh_all }
import ../fitting/arrival { arrival }
import ../job/job { Job, PieceId, Placement, Sheet }
import ../job/samples { Sample }
import ../job/weights { weigh }
import ../patterns/design { Design, Kind }
import ../patterns/pattern { unroll }
import ./dragging
import ./history
import ./viewport

var chosen_ids = Map<ScrapId, PieceId>()

pub live box = history.box

var weighed_earlier = List<Weighed>()
pub live weighed = weigh_all(@box, @weighed_earlier)

task remember_weights {
  restart on @weighed

  @weighed_earlier = @weighed
}

pub live scrap = @box.benched()
pub live scrap_id = @scrap.id
pub live name = @scrap.name
pub live job = dragging.outcome else @scrap.job

// The position of the piece that's being worked on. It's none only if there are no pieces.
pub live chosen: Int? = if @job.pieces.is_empty() { none } else { @job.index_of(@chosen_id) else 0 }
live chosen_id = @chosen_ids.get(@scrap_id) else 0

// These two stay the same while a piece is moved, so nothing is unrolled again.
live designs = @job.pieces.map(piece => piece.design)
live thickness = @job.sheet.thickness
pub live patterns = @designs.map(design => unroll(design, @thickness))

pub live layout = @job.layout(@patterns)
pub live verdict = @layout.verdict()
pub live can_saw = @verdict.can_be_sawn()

// What's kept between changes is what the job would give afresh.
tested claim @patterns == @job.patterns()
tested claim @can_saw == @job.can_be_sawn()

// Only the pieces that fit are sawn. Nothing is measured again unless it changes.
pub live offcut = @job.offcut
live sheet = @job.sheet
live offcut_area = @offcut.area()
live sawn = List.filled_by(@patterns.size, i => i).filter(i => @verdict.troubles[i] is none)
pub live weights = weigh(@offcut_area, @sawn.map(i => @patterns[i]), @sheet)

fn commit_box(next: ScrapBox, joins_last_step: Bool = false) {
  history.make_step(next, joins_last_step)
}

// Makes this the job on the bench.
pub fn commit(next: Job, joins_last_step: Bool = false) {
  commit_box(@box.with_job(next), joins_last_step: joins_last_step)
}

// A change that may put things out of view.
pub fn commit_and_show(next: Job) {
  commit(next)
  viewport.show_all()
}

pub fn add_scrap(job: Job) {
  if not @box.is_full() { commit_box(@box.with_scrap(page.uuid(), job)) }
}

pub fn rename(typed: Str) { commit_box(@box.renamed(typed)) }

pub fn remove_scrap() { commit_box(@box.without_benched()) }

pub fn replace_box(opened: ScrapBox) { commit_box(opened) }

pub fn choose(id: PieceId) { @chosen_ids[@scrap_id] = id }
pub fn set_sheet(sheet: Sheet) { commit(Job { ..@job, sheet }) }

pub fn add_piece(kind: Kind) {
  added = arrival(@job, Design { kind }) else return
  commit_and_show(added.job)
  choose(added.id())
}

pub fn remove_chosen() {
  var next = copy @job
  next.pieces.remove(@chosen else return)
  commit(next)
}

// The bench follows the piece, which is still the chosen one there.
pub fn move_chosen(place: Int) -> Move? {
  move = try move_piece(@box, try @chosen, place)
  commit_box(move.box)
  choose(move.id())
  viewport.show_all()
  move
}

pub fn redesign_chosen(design: Design) {
  var next = copy @job
  next.pieces[@chosen else return].design = design
  commit(next)
}

pub fn place_chosen(placement: Placement) {
  var next = copy @job
  next.pieces[@chosen else return].placement = placement
  commit(next)
}
