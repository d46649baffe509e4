// Step 2: the offcut, and where the patterns lie on it.
import icons { Icon }
import ../job/job { Sheet }
import ../patterns/measure { brief }
import ../state/studio
import ./bench_drawing { BenchDrawing }
import ./field { Field }
import ./wording { explanation, headline }

pub view Arranging() {
  <div class="workbench">
    <figure>
      <div class="bench-frame"><BenchDrawing/></div>
    </figure>
    <aside>
      <Readiness/>
      <MarginFields sheet={studio.job.sheet}/>
    </aside>
  </div>
}

view Readiness() {
  <div
    class="verdict"
    class.ready={studio.can_saw}
    class.troubled={not studio.verdict.is_ready()}
    role="status"
  >
    <h3>
      if studio.can_saw {
        <Icon name={icons.check}/>
      } else if not studio.verdict.is_ready() {
        <Icon name={icons.triangle_alert}/>
      }
      {headline(studio.verdict)}
    </h3>
    <p>{explanation(studio.verdict, studio.job)}</p>
  </div>
}

view MarginFields(sheet: Sheet) {
  <div class="fields">
    <h3 class="kicker">"Margin"</h3>
    <Field
      measure={:kerf}
      amount={sheet.kerf}
      on.enter={studio.set_sheet(Sheet { ..sheet, kerf: value })}
    />
    <Field
      measure={:filing}
      amount={sheet.filing}
      on.enter={studio.set_sheet(Sheet { ..sheet, filing: value })}
    />
    <p class="note">
      <span class="swatch dust"></span>
      "The saw and the file take {brief(sheet.kerf + sheet.filing)} mm from all round each piece."
    </p>
  </div>
}
