// Step 2: the offcut, and where the patterns lie on it.
import icons { Icon }
import extra/zoomable/buttons { Buttons }
import ../bench/camera { narrowest }
import ../common/numbers { brief }
import ../job/job { Sheet }
import ../state/fitter
import ../state/plan
import ../state/studio
import ../state/tools
import ../state/viewport
import ./bench_drawing { BenchDrawing }
import ./bench_labels { PieceKey }
import ./field { Field }
import ./photo { ScaleReminder, Underlay }
import ./tool_bar { ToolBar, hint_for }
import ./tool_fields { ToolFields }
import ./wording { explanation, headline }

pub view Arranging() {
  <div class="workbench">
    <figure>
      <ToolBar/>
      <p class="note" id="bench-hint">{hint_for(tools.tool)}</p>
      <ScaleReminder/>
      <div class="bench-frame">
        <Underlay/>
        <BenchDrawing/>
        <Buttons
          can_zoom_in={viewport.camera.width > narrowest}
          can_zoom_out={true}
          on.zoom={if value == 0.0 { viewport.show_all() } else { viewport.zoom(value.sqrt()) }}
        />
      </div>
      if tools.tool == :arrange { <PieceKey/> }
      <figcaption class="note">
        "Large squares are 10 mm. Pinch, or scroll with Ctrl held, to zoom."
        if tools.tool != :arrange {
          " With a keyboard, the arrows move a crosshair, and Space clicks there or lets go."
        }
      </figcaption>
    </figure>
    <aside>
      <Readiness/>
      <button
        disabled={studio.job.pieces.is_empty()}
        aria-busy={fitter.fit.running}
        on.click={fitter.fit()}
      >
        <Icon name={icons.puzzle}/>"Fit them for me"
      </button>
      <ToolFields key={studio.offcut_id}/>
      <MarginFields key={studio.offcut_id} sheet={studio.job.sheet}/>
    </aside>
  </div>
}

view Readiness() {
  <div
    class="verdict"
    class.ready={plan.can_saw}
    class.troubled={not plan.verdict.is_ready()}
    role="status"
  >
    <h3>
      if plan.can_saw {
        <Icon name={icons.check}/>
      } else if not plan.verdict.is_ready() {
        <Icon name={icons.triangle_alert}/>
      }
      {headline(plan.verdict)}
    </h3>
    <p>{explanation(plan.verdict, studio.job)}</p>
  </div>
}

view MarginFields(sheet: Sheet) {
  <div class="fields">
    <h3 class="kicker">"Margin"</h3>
    <Field
      measure={:kerf}
      amount={sheet.kerf}
      on.enter={studio.set_sheet(Sheet { ..sheet, kerf: value })}
    />
    <Field
      measure={:filing}
      amount={sheet.filing}
      on.enter={studio.set_sheet(Sheet { ..sheet, filing: value })}
    />
    <p class="note">
      <span class="swatch fate-dust"></span>
      "The saw and the file take {brief(sheet.kerf + sheet.filing)} mm from all round each piece."
    </p>
  </div>
}
