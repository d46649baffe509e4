// Save the box, and Open a box.
import icons { Icon }
import page
import uploads
import ../box/backup { backup_of, box_in }
import ../common/refusal { Refusal }
import ../state/notices { refuse }
import ../state/questions
import ../state/studio

pub view BackupButtons() {
  var chosen: File? = none

  // FileButton replaces its field after each choice, and a question that came from that field's
  // handler would then be declined for her. No page test shows that, but the built site does.
  task open_chosen {
    loop {
      await until @chosen is not none
      if @chosen.take() is some(file) { await open_box(file) }
    }
  }

  <div class="row backup">
    <button
      class="ghost small"
      on.click={Files.download(
        Files.from_bytes("scrap-box.json", "application/json", backup_of(studio.box))
      )}
    >
      <Icon name={icons.download}/>"Save the box"
    </button>
    <uploads.FileButton
      class="ghost small"
      accept=".json,application/json"
      multiple={false}
      on.files={@chosen = value.first()}
    >
      <Icon name={icons.folder_open}/>"Open a box"
    </uploads.FileButton>
  </div>
}

fn turn_down(reason: Str) {
  refuse(Refusal { reason: "That file can't be opened. {reason}" })
}

fn open_box(file: File) {
  text = await Files.read_text(file) else return turn_down("It can't be read as text.")
  opened = box_in(text, page.uuid()) catch refusal { return turn_down(refusal.reason) }
  await questions.ask_to_replace_box(opened)
}
