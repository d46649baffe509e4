// The scrap box, which is saved at every change, and all that follows from the job on the bench.
import page
import storage
import ../bench/drag { Drag, Grip }
import ../box/box { ScrapBox, ScrapId }
import ../box/moving { Move, move_piece }
import ../box/steps { Steps }
import ../box/totals { Weighed, weigh_all }
import ../fitting/arrival { arrival }
import ../geometry/vec { Vec }
import ../job/job { Job, PieceId, Placement, Sheet }
import ../job/samples { Sample }
import ../job/weights { weigh }
import ../patterns/design { Design, Kind }
import ../patterns/measure { Refusal }
import ../patterns/pattern { unroll }
import ./viewport

var is_repeating = false
var has_key_made_step = false
var chosen_ids = Map<ScrapId, PieceId>()

// A drag shows its job as it goes, and only saves that when it ends.
var drag: Drag? = none
var dragged: Job? = none

// Earlier versions saved just one job, at first in :local. Only :unsent outlasts a crash.
live oldest_job = storage.slot("job", Sample.suite.job())

live old_job =
  storage.slot("job", @oldest_job.value, area: :unsent, on.outside_change: follow_other_tab())

live saved = storage.slot(
  "box",
  ScrapBox(Sample.suite.job()),
  area: :unsent,
  on.outside_change: follow_other_tab(),
)

live has_no_box = @saved.found is none and not @saved.is_unreadable
pub live box = if @has_no_box { ScrapBox(@old_job.value) } else { @saved.value }
var steps = Steps(@box)

// What was saved and has given way to a sample, if anything.
pub live unreadable: Text? = if @saved.is_unreadable {
  "box"
} else if @has_no_box
    and (@old_job.is_unreadable or (@old_job.found is none and @oldest_job.is_unreadable)) {
  "job"
} else {
  none
}

var weighed_earlier = List<Weighed>()
pub live weighed = weigh_all(@box, @weighed_earlier)

task remember_weights {
  restart on @weighed

  @weighed_earlier = @weighed
}

pub live scrap = @box.benched()
pub live scrap_id = @scrap.id
pub live name = @scrap.name
pub live job = @dragged else @scrap.job
pub live is_dragging = @drag is not none
pub live can_undo = @steps.can_undo()
pub live can_redo = @steps.can_redo()

// The position of the piece that's being worked on. It's none only if there are no pieces.
pub live chosen: Int? = if @job.pieces.is_empty() { none } else { @job.index_of(@chosen_id) else 0 }
live chosen_id = @chosen_ids.get(@scrap_id) else 0

// These two stay the same while a piece is moved, so nothing is unrolled again.
live designs = @job.pieces.map(piece => piece.design)
live thickness = @job.sheet.thickness
pub live patterns = @designs.map(design => unroll(design, @thickness))

pub live layout = @job.layout(@patterns)
pub live verdict = @layout.verdict()
pub live can_saw = @verdict.can_be_sawn()

// What's kept between changes is what the job would give afresh.
tested claim @patterns == @job.patterns()
tested claim @can_saw == @job.can_be_sawn()

// Only the pieces that fit are sawn. Nothing is measured again unless it changes.
pub live offcut = @job.offcut
live sheet = @job.sheet
live offcut_area = @offcut.area()
live sawn = List.filled_by(@patterns.size, i => i).filter(i => @verdict.troubles[i] is none)
pub live weights = weigh(@offcut_area, @sawn.map(i => @patterns[i]), @sheet)

// Neither Undo nor the end of a drag may erase what another tab has done.
fn follow_other_tab() {
  if not @steps.lead_to(@box) { @steps = Steps(@box) }
  cancel_drag()
}

fn save(next: ScrapBox) {
  cancel_drag()
  @saved.set(next)
}

// Makes this the box, as one step that can be undone, or as the rest of the last one.
fn commit_box(next: ScrapBox, joins_last_step: Bool = false) {
  if next == @box { return cancel_drag() }
  @steps.record(@box, next, joins_last_step: @is_repeating or joins_last_step)
  save(next)
}

// Makes this the job on the bench.
pub fn commit(next: Job, joins_last_step: Bool = false) {
  commit_box(@box.with_job(next), joins_last_step: joins_last_step)
}

// A key that's held down makes one step, or its repeats would push all the others out.
pub fn answer_key(event: KeyEvent, work: fn()) {
  before = copy @scrap
  @is_repeating = event.repeat and @has_key_made_step
  work()
  @has_key_made_step = @is_repeating or @scrap != before
  @is_repeating = false
}

// A change that may put things out of view.
pub fn commit_and_show(next: Job) {
  commit(next)
  viewport.show_all()
}

pub fn step_back() {
  if @is_dragging { return cancel_drag() }
  if @steps.back() is some(restored) { save(restored) }
}

pub fn step_forward() {
  cancel_drag()
  if @steps.forward() is some(restored) { save(restored) }
}

pub fn put_on_bench(index: Int) { save(@box.with_bench(index)) }

pub fn add_scrap(job: Job) {
  if not @box.is_full() { commit_box(@box.with_scrap(page.uuid(), job)) }
}

pub fn rename(typed: Str) { commit_box(@box.renamed(typed)) }

pub fn remove_scrap() { commit_box(@box.without_benched()) }

pub fn replace_box(opened: ScrapBox) { commit_box(opened) }

pub fn choose(id: PieceId) { @chosen_ids[@scrap_id] = id }
pub fn set_sheet(sheet: Sheet) { commit(Job { ..@job, sheet }) }

pub fn add_piece(kind: Kind) {
  added = arrival(@job, Design { kind }) else return
  commit_and_show(added.job)
  choose(added.id())
}

pub fn remove_chosen() {
  var next = copy @job
  next.pieces.remove(@chosen else return)
  commit(next)
}

// The bench follows the piece, which is still the chosen one there.
pub fn move_chosen(place: Int) -> Move? {
  move = try move_piece(@box, try @chosen, place)
  commit_box(move.box)
  choose(move.id())
  viewport.show_all()
  move
}

pub fn redesign_chosen(design: Design) {
  var next = copy @job
  next.pieces[@chosen else return].design = design
  commit(next)
}

pub fn place_chosen(placement: Placement) {
  var next = copy @job
  next.pieces[@chosen else return].placement = placement
  commit(next)
}

pub fn begin_drag(grip: Grip, from: Vec) { @drag = Drag { grip, from, before: @job } }

// A corner that's dragged somewhere it can't go stays at the last place where it could.
pub fn drag_to(spot: Vec, snaps: Bool) {
  if @drag is some(drag) {
    @dragged = drag.outcome(spot, snaps) catch Refusal(_) { return }
  }
}

pub fn end_drag() { commit(@job) }
pub fn cancel_drag() { (@drag, @dragged) = (none, none) }
