import icons { Icon }
import widgets/menus
import ../job/samples { Sample }
import ../state/studio
import ../state/tools
import ./keys

pub view JobBar() {
  <div class="job-bar">
    <span class="kicker">"At the bench"</span>
    <menus.Menu class="ghost small">
      view label() { "New job" <Icon name={icons.chevron_down}/> }
      for sample in Sample.all {
        <menus.MenuItem on.click={tools.start_job(sample.job())}>{sample.title}</menus.MenuItem>
      }
    </menus.Menu>
    <button
      class="ghost small"
      aria-label="Undo"
      disabled={not studio.can_undo and tools.trail.corners.is_empty()}
      on.click={keys.run(:undo)}
    >
      <Icon name={icons.undo_2}/><span class="wide-only">"Undo"</span>
    </button>
    <button
      class="ghost small"
      aria-label="Redo"
      disabled={not studio.can_redo}
      on.click={keys.run(:redo)}
    >
      <Icon name={icons.redo_2}/><span class="wide-only">"Redo"</span>
    </button>
  </div>
}
