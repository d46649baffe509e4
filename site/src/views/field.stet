import ../patterns/measure { Measure, brief }
import ../state/notices { refuse }

// How much the up and down arrows add and take away.
table step_for(measure: Measure) -> F64 {
  :taper or :turn or :wrist_width or :wrist_depth or :opening => 1.0
  :us_size                                => 0.25
  :thickness or :kerf or :filing or :ease => 0.05
  else                                    => 0.1
}

// A number to enter. One that's out of range is turned down, and the field goes back to the value
// that's in use, so that what's printed never differs from what's shown.
pub view Field(measure: Measure, amount: F64, on.enter: F64) {
  fn enter(typed: Str) {
    number = typed.trim().replace(",", ".").to_float() else F64.nan()
    if measure.allows(number) { on.enter(number) } else { refuse(measure.refusal()) }
  }

  <div class="field">
    <label for="field-{measure.name}">{measure.label}</label>
    <span class="input">
      <input
        id="field-{measure.name}"
        inputmode={if measure.low < 0.0 { "text" } else { "decimal" }}
        autocomplete="off"
        value={brief(amount)}
        on.change={enter(value)}
        on.keydown.up.prevent={enter(brief(amount + step_for(measure)))}
        on.keydown.down.prevent={enter(brief(amount - step_for(measure)))}
      />
      <span class="unit">{measure.unit}</span>
    </span>
  </div>
}
