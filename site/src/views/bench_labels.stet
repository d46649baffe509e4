// The annotations on the bench. Their coordinates are pixels.
import ../bench/labels { label_places }
import ../geometry/vec { Bounds, Vec }
import ../patterns/measure { brief }
import ../state/studio
import ../state/viewport
import ./ink { Arrows, Leader }
import ./wording { fit_of }

const label_width = 124.0
const zoom_buttons_width = 118.0

pub view PieceLabels(frame: Bounds) {
  live targets = studio.job.pieces.map(piece => Vec.at(piece.placement.at) / viewport.pixel)
  live inset = Bounds {
    low: frame.low / viewport.pixel + Vec(4.0, 42.0),
    high: frame.high / viewport.pixel - Vec(zoom_buttons_width, 42.0),
  }

  live places = label_places(@targets, @inset, label_width)
  live has_room = F64(max(3, @targets.size.ceil_div(2))) * label_width <= @inset.width()

  for i, piece in studio.job.pieces {
    (target, trouble) = (@targets[i], studio.verdict.troubles[i])
    <g class="tag" class.troubled={trouble is not none}>
      if @has_room and @inset.holds(target) {
        <Leader
          from={@places[i]}
          to={[target]}
          title={piece.design.title()}
          detail={fit_of(trouble, studio.job)}
        />
      }
      <circle class="badge-disc" cx={target.x} cy={target.y} r="8"/>
      <text class="badge-letter" x={target.x} y={target.y} dy="0.36em">{piece.letter()}</text>
    </g>
  }
}

pub view OverallSize(metal: Bounds) {
  (low, high) = (metal.low / viewport.pixel, metal.high / viewport.pixel)

  <Arrows from={Vec(low.x, low.y - 10.0)} to={Vec(high.x, low.y - 10.0)}/>
  <text class="length" x={low.x + 44.0} y={low.y - 6.0}>
    "{brief(metal.width().round_to(1))} mm"
  </text>
  <Arrows from={Vec(low.x - 10.0, low.y)} to={Vec(low.x - 10.0, high.y)}/>
  <text class="length" transform="translate({low.x - 6.0} {low.y + 44.0}) rotate(-90)">
    "{brief(metal.height().round_to(1))} mm"
  </text>
}
