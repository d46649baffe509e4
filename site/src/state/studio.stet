// The offcut on the bench, and its job.
import ../job/job { Job, Sheet }
import ./dragging
import ./history

pub live box = history.box
pub live offcut = @box.benched()
pub live offcut_id = @offcut.id
pub live name = @offcut.name

// During a drag, this is ahead of the job that's in the box.
pub live job = dragging.outcome else @offcut.job

// It stays the same while a piece is moved, so what's worked out from it is kept.
pub live silhouette = @job.silhouette

// Makes this the job on the bench.
pub fn commit(next: Job, joins_last_step: Bool = false) {
  history.make_step(@box.with_job(next), joins_last_step: joins_last_step)
}

pub fn set_sheet(sheet: Sheet) { commit(Job { ..@job, sheet }) }
