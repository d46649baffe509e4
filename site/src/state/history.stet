// The scrap box as it's saved, and the steps that led to it. Every change to it ends any drag,
// which began on a job that's no longer there.
import ../box/box { ScrapBox }
import ../box/steps { UndoSteps }
import ./box_storage { stored_box }
import ./dragging

live stored = stored_box(on.outside_change: follow_other_tab())
pub live box = @stored.box
pub live unreadable = @stored.unreadable

var steps = UndoSteps(@box)
pub live can_step_back = @steps.can_undo()
pub live can_step_forward = @steps.can_redo()

// What the latest key has done. While it's :repeating, each change joins the step that it made.
type LatestKey = made_no_step | made_a_step | repeating
var latest_key = LatestKey.made_no_step

// Neither Undo nor the end of a drag may erase what another tab has done.
fn follow_other_tab() {
  if not @steps.lead_to(@box) { @steps = UndoSteps(@box) }
  dragging.cancel()
}

fn save(next: ScrapBox) {
  dragging.cancel()
  @stored.save(next)
}

// Makes this the box, as one step that can be undone, or as the rest of the last one. A claim in
// app.stet says who may call it.
pub fn make_step(next: ScrapBox, joins_last_step: Bool = false) {
  if next == @box { return dragging.cancel() }
  @steps.record(@box, next, joins_last_step: joins_last_step or @latest_key == :repeating)
  save(next)
}

// A key that's held down makes one step, or its repeats would push all the others out.
pub fn answer_key(event: KeyEvent, work: fn()) {
  before = copy @box.benched()
  is_repeating = event.repeat and @latest_key == :made_a_step
  if is_repeating { @latest_key = :repeating }
  work()
  @latest_key = if is_repeating or @box.benched() != before { :made_a_step } else { :made_no_step }
}

// Choosing an offcut is saved, but isn't a step.
pub fn put_on_bench(index: Int) { save(@box.with_bench(index)) }

pub fn step_back() {
  if @steps.back() is some(restored) { save(restored) }
}

pub fn step_forward() {
  if @steps.forward() is some(restored) { save(restored) }
}
