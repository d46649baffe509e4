// Step 4: the template, and how to use it.
import icons { Icon }
import widgets/toasts
import ../common/numbers { brief }
import ../geometry/vec { Vec }
import ../job/job { Sheet }
import ../job/leftover { leftover }
import ../state/box_changes
import ../state/notices { refuse }
import ../state/plan
import ../state/studio
import ./ink { Leader }
import ./template { Template }

// No claim can see that a button is disabled, so each of these two asks for itself.
fn print_template() {
  if studio.job.can_be_sawn() { Window.print() }
}

fn keep_leftover() {
  job = studio.job
  if not job.can_be_sawn() { return }
  box_changes.start_job(leftover(job)) catch refusal { return refuse(refusal) }
  toasts.show("The pieces are now old holes in the offcut. Undo brings them back.")
}

pub view Printing() {
  <div class="printing">
    <div class="paper" tabindex="0" role="group" aria-label="Preview"><Template/></div>
    <aside>
      <button class="primary" disabled={not plan.can_saw} on.click={print_template()}>
        <Icon name={icons.printer}/>"Print the template"
      </button>
      if not plan.can_saw {
        <p class="note">"You can print once step 2 says that it's ready to saw."</p>
      }
      <EdgeCloseUp sheet={studio.job.sheet}/>
      <ol>
        <li>
          <b>"Check."</b>" Choose “Actual size”, never “Fit to page”, and measure the rulers."
        </li>
        <li><b>"Glue."</b>" Line the dashed edges up with the offcut and its old holes."</li>
        <li><b>"Saw."</b>" Keep the blade in the gray lane, then file back to the black line."</li>
        <li><b>"Form."</b>" Bend each piece until its two seam marks make a diamond."</li>
      </ol>
      <button disabled={not plan.can_saw} on.click={keep_leftover()}>
        <Icon name={icons.recycle}/>"All sawn? Start again from the leftover"
      </button>
    </aside>
  </div>
}

// The lanes are drawn in proportion to each other.
view EdgeCloseUp(sheet: Sheet) {
  live filing = 56.0 * sheet.filing / (sheet.filing + sheet.kerf)

  <figure class="close-up">
    <figcaption class="kicker">"An edge, up close"</figcaption>
    <svg viewBox="0 0 360 170" role="group" aria-label="The lanes along a piece's edge">
      <rect x="0" y="56" width="152" height="60" fill="var(--jewelry-tint)"/>
      <rect x="152" y="56" width={@filing} height="60" fill="white"/>
      <rect x={152.0 + @filing} y="56" width={56.0 - @filing} height="60" fill="#999"/>
      <rect x="208" y="56" width="152" height="60" fill="#e4e6e8"/>
      <path d="M152 56v60" stroke="black" stroke-width="2"/>
      <text x="76" y="90" text-anchor="middle">"The piece"</text>
      <text x="284" y="90" text-anchor="middle">"Leftover"</text>
      <Leader
        from={Vec(90.0, 40.0)}
        to={[Vec(152.0, 68.0)]}
        title="Black line"
        detail="the finished edge"
      />
      <Leader
        from={Vec(265.0, 40.0)}
        to={[Vec(180.0 + @filing / 2.0, 68.0)]}
        title="Gray lane"
        detail="{brief(sheet.kerf)} mm for the saw"
      />
      <Leader
        from={Vec(152.0 + @filing / 2.0, 130.0)}
        to={[Vec(152.0 + @filing / 2.0, 104.0)]}
        title="White lane"
        detail="{brief(sheet.filing)} mm for the file"
      />
    </svg>
  </figure>
}
