import icons { Icon }
import widgets/menus
import ../job/samples { Sample }
import ../state/box_changes
import ../state/studio
import ../state/undoing

pub view JobBar() {
  <div class="job-bar">
    <span class="kicker wide-only">"At the bench"</span>
    <b class="scrap-name">{studio.name}</b>
    <menus.Menu class="ghost small" disabled={studio.box.is_full()}>
      view label() { "New offcut" <Icon name={icons.chevron_down}/> }
      for sample in Sample.all {
        <menus.MenuItem on.click={box_changes.add_offcut(sample.job())}>
          {sample.title}
        </menus.MenuItem>
      }
    </menus.Menu>
    <button
      class="ghost small"
      aria-label="Undo"
      disabled={not undoing.can_undo}
      on.click={undoing.undo()}
    >
      <Icon name={icons.undo_2}/><span class="wide-only">"Undo"</span>
    </button>
    <button
      class="ghost small"
      aria-label="Redo"
      disabled={not undoing.can_redo}
      on.click={undoing.redo()}
    >
      <Icon name={icons.redo_2}/><span class="wide-only">"Redo"</span>
    </button>
  </div>
}
