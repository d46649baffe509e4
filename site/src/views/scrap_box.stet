// Above step 1: every offcut in the box, and how much there is of each metal.
import icons { Icon }
import ../box/box { Offcut }
import ../box/totals { total_of }
import ../job/job { Alloy }
import ../job/layout { Layout, Verdict }
import ../job/units { Grams, Unit }
import ../state/box_changes
import ../state/history
import ../state/notices { refuse }
import ../state/plan { plan_for }
import ../state/questions
import ../state/silver
import ../state/studio
import ../state/weight_unit
import ./backup_buttons { BackupButtons }
import ./ink { outline_path }
import ./wording { headline, stock, weight_text }

pub view ScrapBoxSection() {
  <section class="scrap-box" aria-label="The scrap box">
    <header>
      <h2>"The scrap box"</h2>
      <Totals/>
      <UnitField/>
    </header>
    <ul class="scraps">
      for i, offcut in studio.box.offcuts {
        <li>
          <Card
            offcut={offcut}
            weight={silver.weighed[i].grams()}
            is_benched={i == studio.box.bench}
            on.choose={history.put_on_bench(i)}
          />
        </li>
      }
    </ul>
    <footer>
      <NameField key={studio.offcut_id}/>
      <button
        class="ghost small"
        disabled={studio.box.offcuts.size == 1}
        on.click={questions.ask_to_remove()}
      >
        <Icon name={icons.trash_2}/>"Remove offcut"
      </button>
      <BackupButtons/>
    </footer>
  </section>
}

// A name that's turned down gives way to the one that's in use.
view NameField() {
  <div class="field">
    <label for="scrap-name">"Name"</label>
    <input
      id="scrap-name"
      autocomplete="off"
      value={"{studio.name}"}
      on.change={box_changes.rename(value) catch refusal { refuse(refusal) }}
    />
  </div>
}

view Totals() {
  <dl class="totals">
    for alloy in Alloy.all {
      total = total_of(alloy, silver.weighed, weight_unit.chosen) else continue
      <div><dt>{alloy.title}</dt><dd>{weight_unit.chosen.text(total)}</dd></div>
    }
  </dl>
}

view UnitField() {
  <div class="field">
    <label for="weigh-in">"Weigh in"</label>
    <select id="weigh-in" value={weight_unit.chosen} on.change={weight_unit.choose(value)}>
      for unit in Unit.all { <option value={unit.name}>{unit.title}</option> }
    </select>
  </div>
}

// It shows the job as it's saved, so it does no work during a drag.
view Card(offcut: Offcut, weight: Grams, is_benched: Bool, on.choose) {
  live job = offcut.job
  live its_plan = plan_for(@job)
  live verdict = @its_plan.verdict

  <button class="plain scrap" aria-pressed={is_benched} on.click={on.choose()}>
    <Thumbnail layout={@its_plan.layout} verdict={@verdict}/>
    <b class="scrap-name">{offcut.name}</b>
    <span class="stock">{stock(@job.sheet)}</span>
    <span class="weight">{weight_text(weight)}</span>
    <span
      class="state"
      class.ready={@verdict.can_be_sawn()}
      class.troubled={not @verdict.is_ready()}
    >
      {headline(@verdict)}
    </span>
  </button>
}

// The holes are painted over the metal in the paper's color.
view Thumbnail(layout: Layout, verdict: Verdict) {
  live frame = layout.metal.bounds()

  <svg
    viewBox="{@frame.low.x} {@frame.low.y} {@frame.width()} {@frame.height()}"
    aria-hidden="true"
  >
    <path class="small-metal" d={outline_path(layout.metal.corners())}/>
    for i, hole in layout.holes key i {
      <path class="small-hole" d={outline_path(hole.corners())}/>
    }
    for i, piece in layout.pieces key i {
      <path
        class="small-piece"
        class.troubled={verdict.troubles[i] is not none}
        d={outline_path(piece.corners())}
      />
    }
  </svg>
}
