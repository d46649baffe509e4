// Step 1: the pieces and their measurements.
import icons { Icon }
import widgets/menus
import widgets/tabs
import ../job/job { Alloy, Piece, Sheet, letter }
import ../patterns/design { Cut, Design, Kind, cuts_for }
import ../patterns/measure { Measure }
import ../state/notices { refuse }
import ../state/pieces
import ../state/plan
import ../state/studio
import ./field { Field }
import ./move_menu { MoveMenu }
import ./pattern_figure { PatternFigure }
import ./sketch_figure { SketchFigure }

table advice(kind: Kind) -> Str {
  :collet => "Taper is the cone's whole angle, as stamped on a collet block: usually 17° or 28°."
  :bezel  => "Ease is added to the stone's length and width. For a freeform stone, wrap a wire round it to find its girth."
  :band   => "Give the finger's size in any one of the three ways, and the other two follow."
  :cuff   => "Width and depth are those of the oval inside the cuff. The opening runs from tip to tip."
}

pub view Measuring() {
  <SheetFields key={studio.offcut_id} sheet={studio.job.sheet}/>
  if pieces.chosen is some(index) {
    piece = studio.job.pieces[index]
    <div class="piece-bar">
      <tabs.Tabs
        id="pieces"
        aria-label="Pieces"
        items={studio.job.pieces.map(it => it.id)}
        selected={piece.id}
        on.select={pieces.choose(value)}
      >
        view label(id) {
          at = studio.job.index_of(id) else return
          <b class="letter">{letter(id)}</b>
          " {studio.job.pieces[at].design.title()}"
        }
      </tabs.Tabs>
      <AddMenu/>
    </div>
    <tabs.Panel id="pieces" class="piece-panel">
      <PieceFields key={(studio.offcut_id, piece.id)} piece={piece}/>
      <SketchFigure design={piece.design} thickness={studio.job.sheet.thickness}/>
      <PatternFigure piece={piece} pattern={plan.patterns[index]}/>
    </tabs.Panel>
  } else {
    <div class="empty">
      <p>"What are you making? Choose a first piece, and its pattern is drawn here."</p>
      <div class="row">
        for kind in Kind.all {
          <button on.click={pieces.add(kind)}>{kind.title}</button>
        }
      </div>
    </div>
  }
}

view AddMenu() {
  live is_full = studio.job.free_id() is none

  <menus.Menu class="small" disabled={@is_full}>
    view label() {
      if @is_full { "No more pieces" } else { <Icon name={icons.plus}/> "Add a piece" }
    }
    for kind in Kind.all {
      <menus.MenuItem on.click={pieces.add(kind)}>{kind.title}</menus.MenuItem>
    }
  </menus.Menu>
}

view SheetFields(sheet: Sheet) {
  <div class="sheet-fields">
    <div class="field">
      <label for="alloy">"Metal"</label>
      <select
        id="alloy"
        value={sheet.alloy}
        on.change={studio.set_sheet(Sheet { ..sheet, alloy: value })}
      >
        for alloy in Alloy.all { <option value={alloy.name}>{alloy.title}</option> }
      </select>
    </div>
    <Field
      measure={:thickness}
      amount={sheet.thickness}
      on.enter={studio.set_sheet(Sheet { ..sheet, thickness: value })}
    />
  </div>
}

fn resize(design: Design, measure: Measure, size: F64) {
  pieces.redesign_chosen(design.resized(measure, size)) catch refusal { refuse(refusal) }
}

fn recut(design: Design, cut: Cut) {
  pieces.redesign_chosen(design.recut(cut)) catch refusal { refuse(refusal) }
}

view PieceFields(piece: Piece) {
  live design = piece.design

  <div class="fields">
    if @design.has_stone() {
      <div class="field">
        <label for="cut">"Stone shape"</label>
        <select id="cut" value={@design.cut} on.change={recut(@design, value)}>
          for cut in cuts_for(@design.kind) { <option value={cut.name}>{cut.title}</option> }
        </select>
      </div>
    }
    for measure in @design.fields() {
      <Field
        measure={measure}
        amount={@design.size(measure)}
        on.enter={resize(@design, measure, value)}
      />
    }
    <p class="note">{advice(@design.kind)}</p>
    <div class="row piece-buttons">
      <MoveMenu design={@design}/>
      <button class="ghost small" on.click={pieces.remove_chosen()}>
        <Icon name={icons.trash_2}/>"Remove piece {piece.letter()}"
      </button>
    </div>
  </div>
}
