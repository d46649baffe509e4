import icons { Icon }
import uploads
import ../state/tools
import ../state/tracing
import ../state/viewport
import ./field { Field }
import ./ink { line_path }

pub view Underlay() {
  photo = tracing.photo else return
  frame = viewport.camera.bounds()

  <img
    class="underlay"
    file={photo.file}
    alt="Your photo of the offcut"
    hidden={tools.tool == :arrange}
    style.left="{100.0 * (photo.corner.x - frame.low.x) / frame.width()}%"
    style.top="{100.0 * (photo.corner.y - frame.low.y) / frame.height()}%"
    style.width="{100.0 * photo.width / frame.width()}%"
    on.error={tracing.give_up()}
  />
}

// Its coordinates are pixels.
pub view ScaleMarks() {
  live spots = tracing.marks.map(mark => mark / viewport.pixel)

  if @spots.size == 2 { <path class="trail" d={line_path(@spots)}/> }
  for i, spot in @spots key i { <circle class="picked" cx={spot.x} cy={spot.y} r="4"/> }
}

pub view PhotoFields() {
  <div class="fields">
    <h3 class="kicker">"A photo to trace"</h3>
    <div class="row">
      <uploads.FileButton
        class="small"
        accept={tracing.formats.join(",")}
        multiple={false}
        on.files={for file in value { tracing.lay_down(file) }}
      >
        <Icon name={icons.image}/>"Choose a photo"
      </uploads.FileButton>
      if tracing.photo is not none {
        <button class="ghost small" on.click={tracing.put_away()}>"Put it away"</button>
      }
    </div>
    if tracing.marks is [first, second] {
      <Field
        measure={:distance}
        amount={first.distance_to(second)}
        on.enter={tracing.set_distance(value)}
      />
      <p class="note">
        "Type how far apart the two marks really are, or the tracing will be the wrong size."
      </p>
      <button class="small" on.click={tools.take_up(:outline)}>"Start tracing"</button>
    } else if tracing.photo is not none {
      <p class="note">"Now click two marks on the ruler in your photo."</p>
    }
  </div>
}
