// What Undo and Redo do, whether by their buttons or by their keys.
import ./dragging
import ./history
import ./tools

live has_loose_corners = not tools.trail.corners.is_empty()

pub live can_undo = @has_loose_corners or history.can_step_back
pub live can_redo = history.can_step_forward

// Work that isn't saved yet is taken back first, since it's the latest.
pub fn undo() {
  if @has_loose_corners { return tools.drop_corner() }
  if dragging.is_under_way { return dragging.cancel() }
  history.step_back()
}

pub fn redo() {
  dragging.cancel()
  history.step_forward()
}
