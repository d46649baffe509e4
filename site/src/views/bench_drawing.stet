// The offcut with the patterns on it. Its coordinates are millimeters.
import browser
import extra/gestures
import widgets/shortcuts
import ../geometry/shape { Shape }
import ../geometry/vec { Bounds, mm }
import ../job/job { Piece }
import ../patterns/pattern { Pattern }
import ../state/history
import ../state/pieces
import ../state/plan
import ../state/presses
import ../state/studio
import ../state/tools
import ../state/viewport
import ./bench_labels { OverallSize, PieceLabels }
import ./handles { CornerHandles, Crosshair, PickedMark, TrailInProgress, TurningHandle }
import ./ink { FlatPattern, outline_path, transform_for }
import ./keys
import ./photo { ScaleMarks }

pub view BenchDrawing() {
  live frame = viewport.camera.bounds()
  var listener = shortcuts.Listener()

  // The wheel by itself is left to scroll the page.
  fn turn_wheel(wheel: PointerEvent) {
    if not wheel.ctrl and not wheel.meta { return }
    wheel.prevent_default()
    viewport.follow(gestures.wheel(wheel), wheel.width)
  }

  <svg
    id="bench"
    class="tool-{tools.tool.name}"
    viewBox="{@frame.low.x} {@frame.low.y} {@frame.width()} {@frame.height()}"
    role="group"
    aria-label="The offcut, with the patterns on it"
    aria-describedby="bench-hint"
    tabindex="0"
    on.mount={presses.listen_to(element)}
    on.pointermove={presses.move(event)}
    on.pointerup={presses.lift(event)}
    on.pointercancel={presses.cancel(event)}
    on.pointerleave={tools.aim_at(none)}
    on.wheel={turn_wheel(event)}
    on.keydown={
      if @listener.press(event, keys.on_the_bench()) is some(action) {
        history.answer_key(event, () => keys.run(action))
      }
    }
  >
    <GraphPaper frame={@frame}/>
    <Metal metal={plan.layout.metal} holes={plan.layout.holes}/>
    for i, piece in studio.job.pieces {
      <g
        class="laid"
        class.troubled={plan.verdict.troubles[i] is not none}
        class.chosen={pieces.chosen == i}
      >
        <LaidPiece piece={piece} pattern={plan.patterns[i]} margin={mm(plan.layout.margin)}/>
      </g>
    }
    // Annotations are laid out in pixels, so that they keep their size at any zoom.
    <g transform="scale({viewport.pixel})">
      match tools.tool {
        :arrange => {
          <OverallSize metal={plan.layout.metal.bounds()}/>
          <TurningHandle/>
          <PieceLabels/>
        }
        :reshape => {
          <CornerHandles/>
          <PickedMark/>
        }
        :round_hole => <PickedMark/>
        :outline | :sawn_hole => <TrailInProgress/>
        :photo => <ScaleMarks/>
      }
      <Crosshair/>
    </g>
  </svg>
}

view GraphPaper(frame: Bounds) {
  <pattern id="graph" width="10" height="10" patternUnits="userSpaceOnUse">
    <path class="graph" d="M0 0H10V10H0Z" stroke-width={viewport.pixel}/>
    <path class="graph" d="M5 0V10M0 5H10" stroke-width={viewport.pixel * 0.35}/>
  </pattern>
  <rect
    x={frame.low.x}
    y={frame.low.y}
    width={frame.width()}
    height={frame.height()}
    fill="url(#graph)"
  />
}

// The mask also trims the holes' edges, wherever they overlap or pass beyond the outline.
view Metal(metal: Shape, holes: [Shape]) {
  live outline = outline_path(metal.corners())
  live cutouts = holes.map(hole => outline_path(hole.corners()))

  <linearGradient id="silver" x2="1" y2="1">
    <stop offset="0" stop-color="#b9bfc5"/>
    <stop offset="0.4" stop-color="#dde0e3"/>
    <stop offset="1" stop-color="#b0b7be"/>
  </linearGradient>
  <mask id="solid">
    <path d={@outline} fill="white"/>
    for i, cutout in @cutouts key i { <path d={cutout} fill="black"/> }
  </mask>
  <g class="metal" mask="url(#solid)">
    <path class="outline" d={@outline} fill="url(#silver)"/>
    for i, cutout in @cutouts key i { <path class="hole" d={cutout} fill="none"/> }
  </g>
}

view LaidPiece(piece: Piece, pattern: Pattern, margin: F64) {
  <g transform={transform_for(piece.placement)}>
    <path class="margin" d={outline_path(pattern.outline())} stroke-width={2.0 * margin}/>
    <FlatPattern pattern={pattern}/>
  </g>
}
