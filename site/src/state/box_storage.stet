// Where the browser keeps the scrap box, and what stands in for it when none can be read.
import storage
import ../box/box { ScrapBox }
import ../job/samples { Sample }

// `on.outside_change` runs when another tab has saved.
pub helper stored_box(on.outside_change) {
  // Earlier versions saved just one job, at first in :local. Only :unsent outlasts a crash.
  live oldest_job = storage.slot("job", Sample.suite.job())

  live old_job =
    storage.slot("job", @oldest_job.value, area: :unsent, on.outside_change: on.outside_change())

  live saved = storage.slot(
    "box",
    ScrapBox(Sample.suite.job()),
    area: :unsent,
    on.outside_change: on.outside_change(),
  )

  live has_no_box = @saved.found is none and not @saved.is_unreadable
  pub live box = if @has_no_box { ScrapBox(@old_job.value) } else { @saved.value }

  // What was saved and has given way to a sample, if anything.
  pub live unreadable: Text? = if @saved.is_unreadable {
    "box"
  } else if @has_no_box
      and (@old_job.is_unreadable or (@old_job.found is none and @oldest_job.is_unreadable)) {
    "job"
  } else {
    none
  }

  pub fn save(next: ScrapBox) { @saved.set(next) }
}
