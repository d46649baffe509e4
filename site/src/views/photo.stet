import icons { Icon }
import uploads
import ../state/tools
import ../state/tracing
import ../state/viewport
import ./field { Field }
import ./ink { line_path }

pub view Underlay() {
  photo = tracing.photo else return

  if tracing.needs_scale and tools.tool != :photo { return }

  frame = viewport.camera.bounds()

  <img
    class="underlay"
    file={photo.file}
    alt="Your photo of the offcut"
    hidden={tools.tool == :arrange}
    style.left="{100.0 * (photo.corner.x - frame.low.x) / frame.width()}%"
    style.top="{100.0 * (photo.corner.y - frame.low.y) / frame.height()}%"
    style.width="{100.0 * photo.width / frame.width()}%"
    on.error={tracing.give_up()}
  />
}

pub view ScaleReminder() {
  if tracing.needs_scale and tools.tool.traces {
    <p class="note reminder" role="status">"Scale your photo before you trace it."</p>
  }
}

// Its coordinates are pixels.
pub view ScaleMarks() {
  live spots = tracing.marks.map(mark => mark / viewport.pixel)

  if @spots.size == 2 { <path class="trail" d={line_path(@spots)}/> }
  for i, spot in @spots key i { <circle class="picked" cx={spot.x} cy={spot.y} r="4"/> }
}

pub view PhotoFields() {
  <div class="fields">
    <h3 class="kicker">"A photo to trace"</h3>
    <div class="row">
      <uploads.FileButton
        class="small"
        accept={tracing.formats.join(",")}
        multiple={false}
        on.files={for file in value { tracing.lay_down(file) }}
      >
        <Icon name={icons.image}/>"Choose a photo"
      </uploads.FileButton>
      if tracing.photo is not none {
        <button class="ghost small" on.click={tracing.put_away()}>"Put it away"</button>
      }
    </div>
    if tracing.marks is [first, second] {
      <ScaleFields distance={if tracing.needs_scale { none } else { first.distance_to(second) }}/>
    } else if tracing.photo is not none {
      <p class="note">"Now click two marks on the ruler in your photo."</p>
    }
  </div>
}

view ScaleFields(distance: F64?) {
  // A distance counts once the focus leaves its field, and a disabled button can't take the focus.
  var is_draft_in_range = false

  <Field
    measure={:distance}
    amount={distance}
    on.enter={tracing.set_distance(value)}
    on.draft={@is_draft_in_range = value}
  />
  <p class="note">"Type how far apart the two marks really are."</p>
  <button
    class="small"
    disabled={distance is none and not @is_draft_in_range}
    on.click={tools.take_up(:outline)}
  >
    "Start tracing"
  </button>
}
