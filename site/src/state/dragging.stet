// The drag that's under way on the bench. It shows its job as it goes, and saves nothing.
import ../bench/drag { Drag }
import ../common/refusal { Refusal }
import ../geometry/vec { Vec }
import ../job/job { Job }

var drag: Drag? = none

// The job as the drag has left it, once it has moved.
pub var outcome: Job? = none

pub live is_under_way = @drag is not none

pub fn begin(drag: Drag) { @drag = drag }

// A corner that's dragged somewhere it can't go stays at the last place where it could.
pub fn move_to(spot: Vec, snaps: Bool) {
  if @drag is some(drag) {
    @outcome = drag.outcome(spot, snaps) catch Refusal(_) { return }
  }
}

pub fn cancel() { (@drag, @outcome) = (none, none) }
