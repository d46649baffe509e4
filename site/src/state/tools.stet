// The tool in hand, and what it's drawing or has picked.
import router
import widgets/dialog
import widgets/toasts
import ../bench/parts { Part }
import ../bench/trail { Trail }
import ../geometry/vec { Vec }
import ../job/job { Job }
import ../job/offcut { Hole, Offcut }
import ./notices { refuse }
import ./studio

pub table Tool | title: Str      | draws: Bool | traces: Bool {
  arrange      | "Move patterns" | false       | false
  outline      | "Draw offcut"   | true        | true
  reshape      | "Reshape"       | false       | true
  round_hole   | "Round hole"    | false       | true
  sawn_hole    | "Sawn hole"     | true        | true
  photo        | "Photo"         | false       | false
}

pub var tool = Tool.arrange
pub var trail = Trail {}

// The unfinished outlines of the tools that aren't in hand. No outline is saved until it's
// finished.
var set_aside = Map<Tool, List<Vec>>()

task guard_unfinished_outlines {
  run while not @trail.corners.is_empty() or not @set_aside.is_empty()

  await router.ask_before_leaving("Leave without finishing the outline?")
}

// Where the next click would land, if a drawing tool's pointer or the keyboard is aiming one.
pub var aim: Vec? = none

var last_picked: Part? = none

pub live picked: Part? = if @last_picked?.position(studio.job.offcut) is none {
  none
} else {
  @last_picked
}

pub fn take_up(next: Tool) {
  if not @trail.corners.is_empty() { @set_aside[@tool] = @trail.corners }
  corners = @set_aside.swap_remove(next) else []
  (@tool, @trail, @aim, @last_picked) = (next, Trail { corners }, none, none)
  studio.cancel_drag()
}

// The tool in hand is done with, and so is what it was drawing.
pub fn put_down() {
  @trail = Trail {}
  take_up(:arrange)
}

pub fn start_job(job: Job) {
  take_up(:arrange)
  studio.commit_and_show(job)
}

// The new outline is used at once, with the old holes, in case the question is never answered.
pub fn use_outline_of(drawn: Offcut) {
  before = studio.job
  redrawn = before.with_outline_of(drawn)
  put_down()
  studio.commit_and_show(redrawn)
  if not redrawn.offcut.holes.is_empty() { ask_about_holes(before, redrawn) }
}

// Only she can tell a correction from a different scrap.
pub action ask_about_holes(before: Job, redrawn: Job) {
  restart if running

  clears = await dialog.confirm(
    "Keep the old holes?",
    detail: "Keep them if you've corrected the same scrap, and they stay where they were. Clear them if it's a different one.",
    accept: "Clear them",
    decline: "Keep the holes",
    is_destructive: true,
  )
  if not clears { return }
  if studio.job != redrawn {
    return toasts.show("The job changed meanwhile, so its holes were kept.")
  }

  // An outline that's just like the old one made no step for this to join.
  studio.commit(redrawn.without_holes(), joins_last_step: redrawn != before)
}

pub fn aim_at(spot: Vec?) { @aim = spot }
pub fn extend_stroke(spot: Vec) { @trail.stroke.push(spot) }
pub fn drop_stroke() { @trail.stroke.clear() }
pub fn drop_corner() { _ = @trail.corners.pop() }

pub fn end_stroke(reach: F64) {
  if @trail.end_stroke(reach) { finish_trail() }
}

// A trail that's refused is kept, so that its last corners can be taken back.
pub fn finish_trail() {
  if not @tool.draws { return }
  use_trail(@trail.corners) catch refusal { refuse(refusal) }
}

fn use_trail(take corners: List<Vec>) {
  if @tool == :outline { return use_outline_of(Offcut(corners)) }
  studio.commit(studio.job.with_hole(Hole.through(corners)))
  put_down()
}

pub fn pick(part: Part?) { @last_picked = part }

pub fn move_picked(to: Vec) {
  part = @picked else return
  reshape(part.moved(studio.job.offcut, to)) catch refusal { refuse(refusal) }
}

pub fn remove_picked() {
  part = @picked else return
  reshape(part.removed(studio.job.offcut)) catch refusal { return refuse(refusal) }
  pick(none)
}

pub fn replace_hole(index: Int, hole: Hole) {
  var offcut = copy studio.job.offcut
  offcut.holes[index] = hole
  reshape(offcut)
}

fn reshape(offcut: Offcut) { studio.commit(Job { ..studio.job, offcut }) }
