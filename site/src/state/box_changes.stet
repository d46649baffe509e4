// The changes that are to the box itself, and not just to the job on the bench.
import page
import ../box/box { ScrapBox }
import ../box/moving { Move, move_piece }
import ../job/job { Job }
import ./history
import ./studio

fn commit_box(next: ScrapBox) { history.make_step(next) }

pub fn rename(typed: Str) { commit_box(studio.box.renamed(typed)) }
pub fn remove_scrap() { commit_box(studio.box.without_benched()) }

pub fn add_scrap(job: Job) {
  if not studio.box.is_full() { commit_box(studio.box.with_scrap(page.uuid(), job)) }
}

// Moves the piece at this index to the offcut at this place, which comes to the bench.
pub fn send_piece(index: Int, place: Int) -> Move? {
  move = try move_piece(studio.box, index, place)
  commit_box(move.box)
  move
}

pub fn replace_box(opened: ScrapBox) { commit_box(opened) }
