import icons { Icon }
import widgets/dialog
import widgets/menus
import ../job/samples { Sample, is_a_sample }
import ../state/studio
import ../state/tools
import ./keys

action start_from(sample: Sample) {
  skip if running

  if is_a_sample(studio.job)
      or await dialog.confirm(
        "Replace your job?",
        detail: "Only one job is kept. Undo brings yours back, but not once you've left this page.",
        accept: "Replace it",
        decline: "Keep mine",
        is_destructive: true,
      ) {
    tools.start_job(sample.job())
  }
}

pub view JobBar() {
  <div class="job-bar">
    <span class="kicker">"At the bench"</span>
    <menus.Menu class="ghost small">
      view label() { "New job" <Icon name={icons.chevron_down}/> }
      for sample in Sample.all {
        <menus.MenuItem on.click={start_from(sample)}>{sample.title}</menus.MenuItem>
      }
    </menus.Menu>
    <button
      class="ghost small"
      aria-label="Undo"
      disabled={not studio.can_undo and tools.trail.corners.is_empty()}
      on.click={keys.run(:undo)}
    >
      <Icon name={icons.undo_2}/><span class="wide-only">"Undo"</span>
    </button>
    <button
      class="ghost small"
      aria-label="Redo"
      disabled={not studio.can_redo}
      on.click={keys.run(:redo)}
    >
      <Icon name={icons.redo_2}/><span class="wide-only">"Redo"</span>
    </button>
  </div>
}
