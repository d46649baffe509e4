// Undo and Redo, for the whole box. Choosing an offcut isn't a step, so each version remembers two
// benches: where the step that made it ended, and in its box, where the next step began.
import extra/undo
import ./box { ScrapBox }

data Version { box: ScrapBox, arrived_on: Int }

pub type UndoSteps { history: undo.History<Version>, present: Version }

fn Version.new(box: ScrapBox) -> Version { Version { box, arrived_on: box.bench } }

pub fn UndoSteps.new(box: ScrapBox) -> UndoSteps {
  UndoSteps { history: undo.History<Version>.new(max_steps: 200), present: Version(box) }
}

pub fn UndoSteps.can_undo(self) -> Bool { @history.can_undo() }
pub fn UndoSteps.can_redo(self) -> Bool { @history.can_redo() }

// Whether these steps led to the box, whichever offcut has been chosen since.
pub fn UndoSteps.lead_to(self, box: ScrapBox) -> Bool { @present.box.offcuts == box.offcuts }

pub fn UndoSteps.record(
  edit self,
  before: ScrapBox,
  after: ScrapBox,
  joins_last_step: Bool = false,
) {
  if not joins_last_step {
    @history.record(Version { box: before, arrived_on: @present.arrived_on })
  }

  @present = Version(after)
}

pub fn UndoSteps.back(edit self) -> ScrapBox? {
  if @history.undo(edit @present) { @present.box } else { none }
}

pub fn UndoSteps.forward(edit self) -> ScrapBox? {
  if @history.redo(edit @present) { @present.box.with_bench(@present.arrived_on) } else { none }
}
