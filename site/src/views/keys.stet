// The keyboard's shortcuts.
import widgets/shortcuts { Command }
import ../geometry/vec { Vec }
import ../job/job { Placement }
import ../state/crosshair
import ../state/dragging
import ../state/pieces
import ../state/studio
import ../state/tools
import ../state/undoing

pub type Action = undo | redo | let_go | finish | click | nudge(step: Vec, degrees: F64) | remove

// These work anywhere on the page.
pub const everywhere: List<Command<Action>> = [
  Command { id: :undo, label: "Undo", keys: "mod+z" },
  Command { id: :redo, label: "Redo", keys: "mod+shift+z" },
]

// These work while the bench has the focus.
pub fn on_the_bench() -> List<Command<Action>> {
  var commands: List<Command<Action>> = [
    Command { id: :let_go, label: "Cancel", keys: "escape" },
    Command { id: :finish, label: "Finish the outline", keys: "enter" },
    Command { id: :remove, label: "Remove", keys: "delete" },
    Command { id: :remove, label: "Remove", keys: "backspace" },
    Command { id: :nudge(Vec {}, -1.0), label: "Turn left", keys: "[" },
    Command { id: :nudge(Vec {}, 1.0), label: "Turn right", keys: "]" },
  ]
  arrows = [
    ("left", Vec(-1.0, 0.0)), ("right", Vec(1.0, 0.0)), ("up", Vec(0.0, -1.0)),
    ("down", Vec(0.0, 1.0)),
  ]
  for (arrow, way) in arrows {
    commands.push(Command { id: :nudge(way / 10.0, 0.0), label: "Nudge {arrow}", keys: "{arrow}" })
    commands.push(Command { id: :nudge(way, 0.0), label: "Slide {arrow}", keys: "shift+{arrow}" })
  }

  if tools.tool != :arrange {
    commands.push(Command { id: :click, label: "Click", keys: "space" })
  }

  commands
}

pub fn run(action: Action) {
  match action {
    :undo => undoing.undo()
    :redo => undoing.redo()
    :let_go => if dragging.is_under_way { dragging.cancel() } else { tools.put_down() }
    :finish => tools.finish_trail()
    :click => crosshair.click()
    :remove if not tools.trail.corners.is_empty() => tools.drop_corner()
    :remove => if tools.tool == :arrange { pieces.remove_chosen() } else { tools.remove_picked() }
    :nudge(step, degrees) => nudge(step, degrees)
  }
}

fn nudge(step: Vec, degrees: F64) {
  if tools.picked?.position(studio.job.silhouette) is some(at) {
    return tools.move_picked(at + step)
  }

  if tools.tool != :arrange { return crosshair.move_by(step) }
  placement = studio.job.pieces[pieces.chosen else return].placement
  pieces.place_chosen(Placement(Vec.at(placement.at) + step, placement.degrees + degrees))
}
