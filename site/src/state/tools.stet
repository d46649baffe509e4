// The tool in hand, and what it's drawing or has picked.
import router
import ../bench/drag { snapped }
import ../bench/parts { Part }
import ../bench/trail { Trail }
import ../box/box { OffcutId }
import ../geometry/vec { Vec }
import ../job/job { Job }
import ../job/silhouette { Hole, Silhouette }
import ./dragging
import ./notices { refuse }
import ./questions
import ./studio
import ./viewport

pub table Tool | title: Str      | draws: Bool | traces: Bool {
  arrange      | "Move patterns" | false       | false
  outline      | "Draw offcut"   | true        | true
  reshape      | "Reshape"       | false       | true
  round_hole   | "Round hole"    | false       | true
  sawn_hole    | "Sawn hole"     | true        | true
  photo        | "Photo"         | false       | false
}

pub var tool = Tool.arrange

// The corners of each unfinished outline, which stay with their offcut and their tool. No outline
// is saved until it's finished.
var unfinished = Map<(OffcutId, Tool), List<Vec>>()
var stroke = List<Vec>()

pub live trail = Trail {
  corners: @unfinished.get((studio.offcut_id, @tool)) else [],
  stroke: @stroke,
}

task guard_unfinished_outlines {
  run while @unfinished.any(((id, _), _) => studio.box.offcuts.any(offcut => offcut.id == id))

  await router.ask_before_leaving("Leave without finishing the outline?")
}

// Where the next click would land, if a drawing tool's pointer or the keyboard is aiming one.
pub var aim: Vec? = none

var last_picked: Part? = none

pub live picked: Part? = if @last_picked?.position(studio.job.silhouette) is none {
  none
} else {
  @last_picked
}

// Whatever was aimed at or picked belonged to the last offcut. The tool stays in hand, unless it's
// new work that has come to the bench, as box_changes.stet decides.
task follow_the_bench {
  restart on studio.offcut_id

  empty_the_hand()
}

fn empty_the_hand() { (@stroke, @aim, @last_picked) = ([], none, none) }

pub fn take_up(next: Tool) {
  @tool = next
  empty_the_hand()
  dragging.cancel()
}

fn set_corners(take corners: List<Vec>) {
  key = (studio.offcut_id, @tool)
  if corners.is_empty() { _ = @unfinished.swap_remove(key) } else { @unfinished[key] = corners }
}

// Moves the corners that are waiting on this offcut, in every tool.
pub fn move_unfinished(to: fn(Vec) -> Vec) {
  for tool in Tool.all {
    key = (studio.offcut_id, tool)
    if @unfinished.get(key) is some(corners) { @unfinished[key] = corners.map(to) }
  }
}

// The tool in hand is done with, and so is what it was drawing.
pub fn put_down() {
  set_corners([])
  take_up(:arrange)
}

// The new outline is used at once, with the old holes, in case the question is never answered.
pub fn use_outline_of(drawn: Silhouette) {
  before = studio.job
  redrawn = before.with_outline_of(drawn)
  put_down()
  studio.commit(redrawn)
  viewport.show_all()
  if not redrawn.silhouette.holes.is_empty() { questions.ask_about_holes(before, redrawn) }
}

pub fn aim_at(spot: Vec?) { @aim = spot }

pub fn extend_stroke(spot: Vec, snaps: Bool) {
  @stroke.push(if snaps { snapped(spot, true) } else { spot })
}

pub fn drop_stroke() { @stroke.clear() }

pub fn drop_corner() {
  var corners = @trail.corners
  _ = corners.pop()
  set_corners(corners)
}

pub fn end_stroke(reach: F64) {
  var drawn = copy @trail
  is_closed = drawn.end_stroke(reach)
  drop_stroke()
  set_corners(drawn.corners)
  if is_closed { finish_trail() }
}

// A trail that's refused is kept, so that its last corners can be taken back.
pub fn finish_trail() {
  if not @tool.draws { return }
  use_trail(@trail.rounded()) catch refusal { refuse(refusal) }
}

fn use_trail(take corners: List<Vec>) {
  if @tool == :outline { return use_outline_of(Silhouette(corners)) }
  studio.commit(studio.job.with_hole(Hole.through(corners)))
  put_down()
}

pub fn pick(part: Part?) { @last_picked = part }

pub fn move_picked(to: Vec) {
  part = @picked else return
  reshape(part.moved(studio.job.silhouette, to)) catch refusal { refuse(refusal) }
}

pub fn remove_picked() {
  part = @picked else return
  reshape(part.removed(studio.job.silhouette)) catch refusal { return refuse(refusal) }
  pick(none)
}

pub fn replace_hole(index: Int, hole: Hole) {
  var silhouette = copy studio.job.silhouette
  silhouette.holes[index] = hole
  reshape(silhouette)
}

fn reshape(silhouette: Silhouette) { studio.commit(Job { ..studio.job, silhouette }) }
