// The tool in hand, and what it's drawing or has picked.
import router
import ../bench/parts { Part }
import ../bench/trail { Trail }
import ../geometry/vec { Vec }
import ../job/job { Job }
import ../job/offcut { Hole, Offcut }
import ./notices { refuse }
import ./studio

pub table Tool | title: Str      | draws: Bool | traces: Bool {
  arrange      | "Move patterns" | false       | false
  outline      | "Draw offcut"   | true        | true
  reshape      | "Reshape"       | false       | true
  round_hole   | "Round hole"    | false       | true
  sawn_hole    | "Sawn hole"     | true        | true
  photo        | "Photo"         | false       | false
}

pub var tool = Tool.arrange
pub var trail = Trail {}

// The unfinished outlines of the tools that aren't in hand. No outline is saved until it's
// finished.
var set_aside = Map<Tool, List<Vec>>()

task guard_unfinished_outlines {
  run while not @trail.corners.is_empty() or not @set_aside.is_empty()

  await router.ask_before_leaving("Leave without finishing the outline?")
}

// Where the next click would land, if a drawing tool's pointer or the keyboard is aiming one.
pub var aim: Vec? = none

var last_picked: Part? = none

pub live picked: Part? = if @last_picked?.position(studio.job.offcut) is none {
  none
} else {
  @last_picked
}

pub fn take_up(next: Tool) {
  if not @trail.corners.is_empty() { @set_aside[@tool] = @trail.corners }
  corners = @set_aside.swap_remove(next) else []
  (@tool, @trail, @aim, @last_picked) = (next, Trail { corners }, none, none)
  studio.cancel_drag()
}

// The tool in hand is done with, and so is what it was drawing.
pub fn put_down() {
  @trail = Trail {}
  take_up(:arrange)
}

pub fn start_job(job: Job) {
  take_up(:arrange)
  studio.commit_and_show(job)
}

pub fn use_offcut(offcut: Offcut) {
  put_down()
  studio.commit_and_show(Job { ..studio.job, offcut })
}

pub fn aim_at(spot: Vec?) { @aim = spot }
pub fn extend_stroke(spot: Vec) { @trail.stroke.push(spot) }
pub fn drop_stroke() { @trail.stroke.clear() }
pub fn drop_corner() { _ = @trail.corners.pop() }

pub fn end_stroke(reach: F64) {
  if @trail.end_stroke(reach) { finish_trail() }
}

// A trail that's refused is kept, so that its last corners can be taken back.
pub fn finish_trail() {
  if not @tool.draws { return }
  use_trail(@trail.corners) catch refusal { refuse(refusal) }
}

fn use_trail(take corners: List<Vec>) {
  if @tool == :outline { return use_offcut(Offcut(corners)) }
  studio.commit(studio.job.with_hole(Hole.through(corners)))
  put_down()
}

pub fn pick(part: Part?) { @last_picked = part }

pub fn move_picked(to: Vec) {
  part = @picked else return
  reshape(part.moved(studio.job.offcut, to)) catch refusal { refuse(refusal) }
}

pub fn remove_picked() {
  part = @picked else return
  reshape(part.removed(studio.job.offcut)) catch refusal { return refuse(refusal) }
  pick(none)
}

pub fn replace_hole(index: Int, hole: Hole) {
  var offcut = copy studio.job.offcut
  offcut.holes[index] = hole
  reshape(offcut)
}

fn reshape(offcut: Offcut) { studio.commit(Job { ..studio.job, offcut }) }
