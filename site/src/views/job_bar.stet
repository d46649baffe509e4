import icons { Icon }
import widgets/menus
import ../job/samples { Sample }
import ../state/studio

pub view JobBar() {
  <div class="job-bar">
    <span class="kicker">"At the bench"</span>
    <menus.Menu class="ghost small">
      view label() { "New job" <Icon name={icons.chevron_down}/> }
      for sample in Sample.all {
        <menus.MenuItem on.click={studio.commit_and_show(sample.job())}>
          {sample.title}
        </menus.MenuItem>
      }
    </menus.Menu>
    <button
      class="ghost small"
      aria-label="Undo"
      disabled={not studio.can_undo}
      on.click={studio.step_back()}
    >
      <Icon name={icons.undo_2}/><span class="wide-only">"Undo"</span>
    </button>
    <button
      class="ghost small"
      aria-label="Redo"
      disabled={not studio.can_redo}
      on.click={studio.step_forward()}
    >
      <Icon name={icons.redo_2}/><span class="wide-only">"Redo"</span>
    </button>
  </div>
}
