// The numbers behind whatever is chosen on the bench, for placing it exactly.
import icons { Icon }
import ../bench/parts { Part }
import ../geometry/vec { Vec }
import ../job/job { Placement }
import ../job/silhouette { Silhouette }
import ../patterns/measure { Measure }
import ../state/notices { refuse }
import ../state/pieces
import ../state/studio
import ../state/tools
import ./field { Field }
import ./photo { PhotoFields }

pub view ToolFields() {
  match tools.tool {
    :arrange => <PlacementFields/>
    :outline => {
      <TrailButtons/>
      <RectangleFields/>
    }
    :reshape | :round_hole => if tools.picked is some(part) { <PartFields part={part}/> }
    :sawn_hole => <TrailButtons/>
    :photo => <PhotoFields/>
  }
}

view PlacementFields() {
  chosen = pieces.chosen else return
  piece = studio.job.pieces[chosen]
  (at, degrees) = (Vec.at(piece.placement.at), piece.placement.degrees)

  <div class="fields" key={piece.id}>
    <h3 class="kicker">"{piece.letter()} · {piece.design.title()}"</h3>
    <PositionFields at={at} on.move={pieces.place_chosen(Placement(value, degrees))}/>
    <Field measure={:turn} amount={degrees} on.enter={pieces.place_chosen(Placement(at, value))}/>
  </div>
}

view PositionFields(at: Vec, on.move: Vec) {
  <Field measure={:across} amount={at.x} on.enter={on.move(Vec(value, at.y))}/>
  <Field measure={:down} amount={at.y} on.enter={on.move(Vec(at.x, value))}/>
}

view TrailButtons() {
  live count = tools.trail.corners.size

  <div class="fields">
    <h3 class="kicker">"{@count.with_noun("corner", "corners")} drawn"</h3>
    <div class="row">
      <button class="small" disabled={@count < 3} on.click={tools.finish_trail()}>"Finish"</button>
      <button class="small" disabled={@count == 0} on.click={tools.drop_corner()}>
        "Back one"
      </button>
      <button class="ghost small" on.click={tools.put_down()}>"Cancel"</button>
    </div>
  </div>
}

view RectangleFields() {
  var width = Measure.sheet_width.usual
  var height = Measure.sheet_height.usual

  fn use_rectangle() {
    tools.use_outline_of(Silhouette.rectangle(@width, @height)) catch refusal { refuse(refusal) }
  }

  <div class="fields">
    <h3 class="kicker">"Or start from a rectangle"</h3>
    <Field measure={:sheet_width} amount={@width} on.enter={@width = value}/>
    <Field measure={:sheet_height} amount={@height} on.enter={@height = value}/>
    <button class="small" on.click={use_rectangle()}>"Use this rectangle"</button>
  </div>
}

view PartFields(part: Part) {
  at = part.position(studio.job.silhouette) else return
  noun = if part is :hole(_) { "hole" } else { "corner" }

  <div class="fields">
    <h3 class="kicker">"This {noun}"</h3>
    <PositionFields at={at} on.move={tools.move_picked(value)}/>
    if part is :hole(index) and studio.job.silhouette.holes[index] is :round(center, diameter) {
      <Field
        measure={:hole}
        amount={diameter}
        on.enter={tools.replace_hole(index, :round(center, value))}
      />
    }
    <button class="ghost small" on.click={tools.remove_picked()}>
      <Icon name={icons.trash_2}/>"Remove {noun}"
    </button>
  </div>
}
