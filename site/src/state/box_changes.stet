// The changes that go beyond editing the job on the bench.
import page
import ../box/box { ScrapBox }
import ../box/moving { Move, move_piece }
import ../job/job { Job }
import ./history
import ./studio
import ./tools
import ./viewport

fn commit_box(next: ScrapBox) { history.make_step(next) }

pub fn rename(typed: Str) { commit_box(studio.box.renamed(typed)) }
pub fn remove_offcut() { commit_box(studio.box.without_benched()) }

// New work starts with Move patterns in hand, whatever she was doing to the last.
fn start_work(next: ScrapBox) {
  tools.take_up(:arrange)
  commit_box(next)
}

// Another tab may have filled the box since the menu was opened.
pub fn add_offcut(job: Job) {
  start_work(
    if studio.box.is_full() { studio.box } else { studio.box.with_offcut(page.uuid(), job) }
  )
}

// Moves the piece at this index to the offcut at this place, which comes to the bench.
pub fn send_piece(index: Int, place: Int) -> Move? {
  move = try move_piece(studio.box, index, place)
  start_work(move.box)
  viewport.show_all()
  move
}

// The offcut on the bench starts again from this job.
pub fn start_job(job: Job) {
  start_work(studio.box.with_job(job))
  viewport.show_all()
}

pub fn replace_box(opened: ScrapBox) { start_work(opened) }
