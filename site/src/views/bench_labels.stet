// The annotations on the bench. Their coordinates are pixels.
import ../bench/labels { label_places, label_width }
import ../common/numbers { brief }
import ../geometry/vec { Bounds, Vec }
import ../state/plan
import ../state/studio
import ../state/viewport
import ./ink { Arrows, Leader }
import ./wording { fit_of }

const zoom_buttons_width = 118.0

live targets = studio.job.pieces.map(piece => Vec.at(piece.placement.at) / viewport.pixel)

live inset = Bounds {
  low: viewport.camera.bounds().low / viewport.pixel + Vec(4.0, 42.0),
  high: viewport.camera.bounds().high / viewport.pixel - Vec(zoom_buttons_width, 42.0),
}

// A narrow bench has no room for labels.
live places: List<Vec?> = if @inset.width() < 3.0 * label_width {
  List.filled(@targets.size, none)
} else {
  label_places(@targets, plan.layout.pieces, @inset, viewport.pixel)
}

pub view PieceLabels() {
  for i, piece in studio.job.pieces {
    (target, trouble) = (@targets[i], plan.verdict.troubles[i])
    <g class="tag" class.troubled={trouble is not none}>
      if @places[i] is some(place) {
        <Leader
          from={place}
          to={[target]}
          title={piece.design.title()}
          detail={fit_of(trouble, studio.job)}
        />
      }
      <circle class="badge-disc" cx={target.x} cy={target.y} r="8"/>
      <text class="badge-letter" x={target.x} y={target.y} dy="0.36em">{piece.letter()}</text>
    </g>
  }
}

// Under the bench, this names each piece that has no label.
pub view PieceKey() {
  <ul class="piece-key" aria-label="Key">
    for i, piece in studio.job.pieces {
      if @places[i] is not none { continue }
      trouble = plan.verdict.troubles[i]
      <li class="tag" class.troubled={trouble is not none}>
        <b class="letter">{piece.letter()}</b>
        " "
        <b>{piece.design.title()}</b>
        " "
        <span class="detail">{fit_of(trouble, studio.job)}</span>
      </li>
    }
  </ul>
}

pub view OverallSize(metal: Bounds) {
  (low, high) = (metal.low / viewport.pixel, metal.high / viewport.pixel)

  <Arrows from={Vec(low.x, low.y - 10.0)} to={Vec(high.x, low.y - 10.0)}/>
  <text class="length" x={low.x + 44.0} y={low.y - 6.0}>
    "{brief(metal.width().round_to(1))} mm"
  </text>
  <Arrows from={Vec(low.x - 10.0, low.y)} to={Vec(low.x - 10.0, high.y)}/>
  <text class="length" transform="translate({low.x - 6.0} {low.y + 44.0}) rotate(-90)">
    "{brief(metal.height().round_to(1))} mm"
  </text>
}
