// The tool in hand, and the outline that it's drawing.
import ../bench/trail { Trail }
import ../geometry/vec { Vec }
import ../job/job { Job }
import ../job/offcut { Hole, Offcut }
import ./notices { refuse }
import ./studio

pub table Tool | title: Str      | draws: Bool {
  arrange      | "Move patterns" | false
  outline      | "Draw offcut"   | true
  sawn_hole    | "Sawn hole"     | true
}

pub var tool = Tool.arrange
pub var trail = Trail {}

// Where the next corner would go.
pub var aim: Vec? = none

pub fn take_up(next: Tool) {
  (@tool, @trail, @aim) = (next, Trail {}, none)
  studio.cancel_drag()
}

pub fn start_job(job: Job) {
  take_up(:arrange)
  studio.commit_and_show(job)
}

pub fn use_offcut(offcut: Offcut) { start_job(Job { ..studio.job, offcut }) }

pub fn aim_at(spot: Vec?) { @aim = spot }
pub fn extend_stroke(spot: Vec) { @trail.stroke.push(spot) }
pub fn drop_stroke() { @trail.stroke.clear() }
pub fn drop_corner() { _ = @trail.corners.pop() }

pub fn end_stroke(reach: F64) {
  if @trail.end_stroke(reach) { finish_trail() }
}

// A trail that's refused is kept, so that its last corners can be taken back.
pub fn finish_trail() {
  if not @tool.draws { return }
  use_trail(@trail.corners) catch refusal { refuse(refusal) }
}

fn use_trail(take corners: List<Vec>) {
  if @tool == :outline { return use_offcut(Offcut(corners)) }
  studio.commit(studio.job.with_hole(Hole.through(corners)))
  take_up(:arrange)
}
