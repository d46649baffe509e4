// The numbers behind whatever is chosen on the bench, for placing it exactly.
import ../geometry/vec { Vec }
import ../job/job { Placement }
import ../state/studio
import ./field { Field }

pub view PlacementFields() {
  chosen = studio.chosen else return
  piece = studio.job.pieces[chosen]
  (at, degrees) = (Vec.at(piece.placement.at), piece.placement.degrees)

  <div class="fields thirds" key={piece.id}>
    <h3 class="kicker">"{piece.letter()} · {piece.design.title()}"</h3>
    <PositionFields at={at} on.move={studio.place_chosen(Placement(value, degrees))}/>
    <Field measure={:turn} amount={degrees} on.enter={studio.place_chosen(Placement(at, value))}/>
  </div>
}

view PositionFields(at: Vec, on.move: Vec) {
  <Field measure={:across} amount={at.x} on.enter={on.move(Vec(value, at.y))}/>
  <Field measure={:down} amount={at.y} on.enter={on.move(Vec(at.x, value))}/>
}
