// Save the box, and Open a box.
import icons { Icon }
import page
import uploads
import widgets/dialog
import widgets/toasts
import ../box/backup { backup_of, box_in }
import ../box/box { ScrapBox }
import ../patterns/measure { Refusal }
import ../state/box_changes
import ../state/notices { refuse }
import ../state/studio
import ../state/tools

pub view BackupButtons() {
  var chosen: File? = none

  // FileButton replaces its field after each choice, and a question that came from that field's
  // handler would then be declined for her. No page test shows that, but the built site does.
  task open_chosen {
    loop {
      await until @chosen is not none
      if @chosen.take() is some(file) { await ask_to_open(file) }
    }
  }

  <div class="row backup">
    <button
      class="ghost small"
      on.click={Files.download(
        Files.from_bytes("scrap-box.json", "application/json", backup_of(studio.box))
      )}
    >
      <Icon name={icons.download}/>"Save the box"
    </button>
    <uploads.FileButton
      class="ghost small"
      accept=".json,application/json"
      multiple={false}
      on.files={@chosen = value.first()}
    >
      <Icon name={icons.folder_open}/>"Open a box"
    </uploads.FileButton>
  </div>
}

fn turn_down(reason: Str) {
  refuse(Refusal { reason: "That file can't be opened. {reason}" })
}

fn count_of(box: ScrapBox) -> Text { box.scraps.size.with_noun("offcut", "offcuts") }

fn ask_to_open(file: File) {
  text = await Files.read_text(file) else return turn_down("It can't be read as text.")
  opened = box_in(text, page.uuid()) catch refusal { return turn_down(refusal.reason) }
  asked_of = studio.box
  agrees = await dialog.confirm(
    "Replace the whole box?",
    detail: "Yours has {count_of(asked_of)}, and the file has {count_of(opened)}. Undo brings yours back, but not once you've left this page.",
    accept: "Replace it",
    decline: "Keep mine",
    is_destructive: true,
  )
  if not agrees { return }
  if studio.box.scraps != asked_of.scraps {
    return toasts.show("The box changed meanwhile, so it wasn't replaced.")
  }

  tools.take_up(:arrange)
  box_changes.replace_box(opened)
}
