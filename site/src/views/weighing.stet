// Step 3: how much of the offcut becomes jewelry, dust and leftover.
import fields
import extra/data_table
import ../geometry/vec { Vec }
import ../job/units { Grams, Unit }
import ../job/weights { Fate, Weights, in_unit, piece_weight }
import ../state/plan
import ../state/silver
import ../state/studio
import ../state/weight_unit
import ./ink { Leader }
import ./wording { fit_of, made_for, weight_text }

pub view Weighing() {
  live misfits = plan.verdict.misfits()

  <div class="weighing">
    <figure>
      <Sum weights={silver.weights} unit={weight_unit.chosen}/>
      <Waffle weights={silver.weights}/>
      <figcaption class="note">
        "Each square is one percent of the offcut."
        if @misfits > 0 {
          " {@misfits.with_noun("piece doesn't", "pieces don't")} fit yet, and that silver counts as leftover."
        }
      </figcaption>
    </figure>
    <PieceTable/>
  </div>
}

view Sum(weights: Weights<Grams>, unit: Unit) {
  live shown = in_unit(weights, unit)

  <dl class="sum in-{unit.name}">
    <div><dt>"The offcut"</dt><dd>{unit.text(@shown.offcut)}</dd></div>
    for fate in Fate.all {
      <div class="fate-{fate.name}">
        <dt><span class="swatch"></span>{fate.title}</dt>
        <dd>{unit.text(@shown.of_fate(fate))}</dd>
      </div>
    }
  </dl>
}

const side = 29.0
const pitch = 32.0
const waffle_top = 58.0

// The squares snake through twenty columns of five, so that each color is one unbroken patch.
fn corner_of(index: Int) -> Vec {
  column = index / 5
  row = if column % 2 == 0 { index % 5 } else { 4 - index % 5 }
  Vec(F64(column) * pitch, waffle_top + F64(row) * pitch)
}

// The middle of whichever of these squares is nearest to the label.
fn nearest_square(first: Int, count: Int, label: Vec) -> Vec {
  middles = List.filled_by(count, i => corner_of(first + i) + side / 2.0)
  middles.min_by(middle => middle.distance_to(label))
    else panic("only a fate with squares is labeled")
}

table remark(fate: Fate) -> Str {
  :jewelry  => "ends up being worn"
  :dust     => "falls from saw and file"
  :leftover => "goes back in the scrap box"
}

// It's drawn from the grams, so that it's the same in either unit.
view Waffle(weights: Weights<Grams>) {
  live squares = Fate.all.flat_map(fate => List.filled(weights.percent(fate), fate))

  <svg
    class="waffle"
    viewBox="0 0 637 275"
    role="group"
    aria-label="The offcut's weight, in a hundred squares"
  >
    for i, fate in @squares key i {
      <rect
        class="fate-{fate.name}"
        x={corner_of(i).x}
        y={corner_of(i).y}
        width={side}
        height={side}
      />
    }
    for fate in Fate.all {
      first = @squares.find(fate) else continue
      place = label_place(fate, corner_of(first + weights.percent(fate) / 2))
      target = nearest_square(first, weights.percent(fate), place)
      <Leader
        from={place}
        to={[target]}
        title="{weights.percent(fate)}% {fate.name}"
        detail={remark(fate)}
      />
    }
  </svg>
}

// Each label has a stretch of its own, so that none can run into another.
fn label_place(fate: Fate, corner: Vec) -> Vec {
  x = corner.x + side / 2.0
  match fate {
    :jewelry => Vec(x.clamp(110.0, 206.0), waffle_top - 14.0)
    :dust => Vec(x.clamp(110.0, 527.0), waffle_top + 5.0 * pitch + 11.0)
    :leftover => Vec(x.clamp(430.0, 494.0), waffle_top - 14.0)
  }
}

data PieceRow { letter: Text, piece: Text, purpose: Text, weight: Text }
PieceRow is fields.Fields

fn row_for(index: Int) -> PieceRow {
  (piece, trouble) = (studio.job.pieces[index], plan.verdict.troubles[index])
  weight = if trouble is none {
    weight_text(piece_weight(plan.patterns[index], studio.job.sheet))
  } else {
    fit_of(trouble, studio.job)
  }

  PieceRow {
    letter: piece.letter(),
    piece: piece.design.title(),
    purpose: made_for(piece.design),
    weight,
  }
}

view PieceTable() {
  live columns = [
    data_table.column("piece", "Piece", sortable: false),
    data_table.column("purpose", "To fit", sortable: false),
    data_table.column("weight", "Weight", sortable: false, numeric: true),
  ]
  live rows = List.filled_by(studio.job.pieces.size, i => row_for(i))
  live table = data_table.table(@rows, it => it.letter, @columns)

  <data_table.Table
    table={@table}
    label="The jewelry, piece by piece"
    empty="There are no pieces yet."
    cards={false}
  >
    view cell(row, field) {
      if field == "piece" { <b class="letter">{row.letter}</b> " " }
      "{@table.cell_text(row, field)}"
    }
  </data_table.Table>
}
