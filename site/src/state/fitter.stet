import worker
import widgets/toasts
import ../fitting/fitting { fit_all }
import ../job/job { Job }
import ./studio
import ./viewport

fn misfits(job: Job) -> Int { job.fresh_layout().verdict().misfits() }

pub action fit() {
  skip if running

  (id, before) = (studio.offcut_id, studio.job)
  fitted = await worker.run(() => fit_all(before)) else fit_all(before)
  if studio.offcut_id != id or studio.job != before {
    return toasts.show("The job changed while it was being fitted, so nothing was moved.")
  }

  left_out = misfits(fitted)
  if left_out > misfits(before) {
    return toasts.show("Your layout beats any that was found, so it stays.")
  }

  studio.commit(fitted)
  viewport.show_all()
  if left_out > 0 {
    toasts.show(
      "No room was found for {left_out.with_noun("piece", "pieces")}. Look below the offcut.",
      kind: :warning,
    )
  }
}
