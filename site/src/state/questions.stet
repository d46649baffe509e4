// What the page asks before it destroys something. app.stet claims that it never goes ahead
// unasked.
import widgets/dialog
import widgets/toasts
import ../box/box { ScrapBox }
import ../job/job { Job }
import ./box_changes
import ./studio

// Another tab can change the box while a question is open, and her yes was to what she had been
// shown. So it only counts if `is_as_asked` still holds, and otherwise she's told `if_changed`.
fn she_agrees(
  title: Str,
  detail: Str,
  accept: Str,
  decline: Str,
  is_as_asked: fn() -> Bool,
  if_changed: Str,
) -> Bool {
  is_yes = await dialog.confirm(
    title,
    detail: detail,
    accept: accept,
    decline: decline,
    is_destructive: true,
  )
  if not is_yes { return false }
  if is_as_asked() { return true }
  toasts.show(if_changed)
  false
}

// Only this offcut goes, so the others may change, so long as one is left. This one has to be on
// the bench still, with the name and the pieces that she was told of.
pub action ask_to_remove() {
  skip if running

  asked_of = studio.offcut
  pieces = asked_of.job.pieces.size.with_noun("piece", "pieces")
  agrees = await she_agrees(
    "Remove {asked_of.name}?",
    detail: "It has {pieces}. Undo brings it back, but not once you've left this page.",
    accept: "Remove it",
    decline: "Keep it",
    is_as_asked: () => studio.offcut == asked_of and studio.box.offcuts.size > 1,
    if_changed: "The box changed meanwhile, so nothing was removed.",
  )
  if agrees { box_changes.remove_offcut() }
}

// Every offcut goes, so none may change. It doesn't matter which is on the bench.
pub fn ask_to_replace_box(opened: ScrapBox) {
  asked_of = studio.box
  agrees = await she_agrees(
    "Replace the whole box?",
    detail: "Yours has {count_of(asked_of)}, and the file has {count_of(opened)}. Undo brings yours back, but not once you've left this page.",
    accept: "Replace it",
    decline: "Keep mine",
    is_as_asked: () => studio.box.offcuts == asked_of.offcuts,
    if_changed: "The box changed meanwhile, so it wasn't replaced.",
  )
  if agrees { box_changes.replace_box(opened) }
}

fn count_of(box: ScrapBox) -> Text { box.offcuts.size.with_noun("offcut", "offcuts") }

// Only she can tell a correction from a different scrap. Her answer overwrites the job on the
// bench, so that has to be the same job, and not a twin on another offcut. Its name may change.
pub action ask_about_holes(before: Job, redrawn: Job) {
  restart if running

  asked_of = studio.offcut_id
  agrees = await she_agrees(
    "Keep the old holes?",
    detail: "Keep them if you've corrected the same scrap, and they stay where they were. Clear them if it's a different one.",
    accept: "Clear them",
    decline: "Keep the holes",
    is_as_asked: () => studio.offcut_id == asked_of and studio.job == redrawn,
    if_changed: "The job changed meanwhile, so its holes were kept.",
  )

  // An outline that's just like the old one made no step for this to join.
  if agrees {
    studio.commit(redrawn.without_holes(), joins_last_step: redrawn != before)
  }
}
