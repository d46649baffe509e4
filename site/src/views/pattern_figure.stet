// The flat pattern, enlarged and annotated.
import ../common/numbers { brief }
import ../geometry/vec { Bounds, Vec }
import ../job/job { Piece }
import ../patterns/pattern { Pattern }
import ./ink { Arrows, FlatPattern, Framing, Leader, line_path }

const stage = Bounds { low: Vec(20.0, 84.0), high: Vec(470.0, 280.0) }

pub view PatternFigure(piece: Piece, pattern: Pattern) {
  live framing = Framing(pattern.bounds(), stage)
  live marks = pattern.seam_marks().map(mark => @framing.show(mark[1]))
  live tip = @framing.show((pattern.top[0] + pattern.bottom[0]) / 2.0)
  live width = pattern.width

  <figure class="unrolled">
    <figcaption class="kicker">"Unrolled"</figcaption>
    <svg viewBox="0 0 490 365" role="group" aria-label="The flat pattern">
      <g transform={@framing.transform()}>
        <FlatPattern pattern={pattern}/>
        <rect
          class="allowance"
          x={-pattern.allowance / 2.0}
          y={-@width / 2.0}
          width={pattern.allowance}
          height={@width}
        />
      </g>
      if piece.design.kind == :collet {
        <FanSizes pattern={pattern} framing={@framing}/>
      } else {
        <StripSizes pattern={pattern} framing={@framing}/>
      }
      <Leader
        from={Vec(245.0, 46.0)}
        to={[@framing.show(Vec {})]}
        title="{brief(pattern.allowance)} mm added"
        detail="for the thickness"
      />
      if @marks is [left, right] {
        <Leader
          from={Vec(65.0, 322.0)}
          to={[left]}
          title="This seam mark…"
          detail="is nearer the top"
        />
        <Leader
          from={Vec(425.0, 322.0)}
          to={[right]}
          title="…meets this one"
          detail="in a diamond"
        />
      } else {
        <Leader from={Vec(65.0, 322.0)} to={[@tip]} title="No seam" detail="tips are rounded"/>
      }
    </svg>
  </figure>
}

view StripSizes(pattern: Pattern, framing: Framing) {
  live low = framing.show(pattern.bounds().low)
  live high = framing.show(pattern.bounds().high)
  live y = @high.y + 14.0

  for i, x in [@low.x, @high.x] key i {
    <path class="hairline" d={line_path([Vec(x, @high.y + 4.0), Vec(x, @y + 5.0)])}/>
  }
  <Arrows from={Vec(@low.x, @y)} to={Vec(@high.x, @y)}/>
  <text class="title" x="245" y={@y} dy="1.3em" text-anchor="middle">
    "{brief(pattern.top_length)} × {brief(pattern.width)} mm"
  </text>
}

view FanSizes(pattern: Pattern, framing: Framing) {
  live right_end =
    (pattern.top[pattern.top.size - 1] * 9.0 + pattern.bottom[pattern.bottom.size - 1]) / 10.0

  <Leader
    from={Vec(80.0, 46.0)}
    to={[framing.show(pattern.top[pattern.top.size / 5])]}
    title="Rim, {brief(pattern.top_length)} mm"
    detail="along the curve"
  />
  <Leader
    from={Vec(245.0, 322.0)}
    to={[framing.show(Vec(0.0, pattern.width / 2.0))]}
    title="Base, {brief(pattern.bottom_length)} mm"
    detail="along the curve"
  />
  <Leader
    from={Vec(425.0, 46.0)}
    to={[framing.show(@right_end)]}
    title="Side, {brief(pattern.width)} mm"
    detail="down the slope"
  />
}
