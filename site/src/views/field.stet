// The field that every number is entered in.
import ../common/numbers { brief }
import ../patterns/measure { Measure }
import ../state/entries { entry_so_far }
import ../state/history
import ../state/notices { refuse }

// How much the up and down arrows add and take away.
table increment_of(measure: Measure) -> F64 {
  :taper or :turn or :wrist_width or :wrist_depth or :opening => 1.0
  :us_size                                => 0.25
  :thickness or :kerf or :filing or :ease => 0.05
  else                                    => 0.1
}

fn number_in(typed: Str) -> F64 { typed.trim().replace(",", ".").to_float() else F64.nan() }

// A number to enter. One that's out of range is turned down, and the field goes back to the value
// that's in use, so that what's printed never differs from what's shown. With no amount, it's
// empty. At each keystroke, `on.draft` says whether the number so far is in range.
pub view Field(measure: Measure, amount: F64?, on.enter: F64, on.draft: Bool) {
  // The arrow keys go on from what's typed, unless that would be turned down.
  fn count_on(key: KeyEvent, typed: Str, way: F64) {
    from = if measure.allows(number_in(typed)) { number_in(typed) } else { amount else return }
    history.answer_key(key, () => enter(brief(from + way * increment_of(measure))))
  }

  fn enter(typed: Str) {
    number = number_in(typed)
    if measure.allows(number) { on.enter(number) } else { refuse(measure.refusal()) }
  }

  // On the input itself, on.input would put the amount back after every keystroke.
  <div
    class="field"
    on.input={if entry_so_far() is some(typed) { on.draft(measure.allows(number_in(typed))) }}
  >
    <label for="field-{measure.name}">{measure.label}</label>
    <span class="input">
      <input
        id="field-{measure.name}"
        inputmode={if measure.low < 0.0 { "text" } else { "decimal" }}
        autocomplete="off"
        value={amount.map(brief) else ""}
        on.change={enter(value)}
        on.keydown.up.prevent={count_on(event, value, 1.0)}
        on.keydown.down.prevent={count_on(event, value, -1.0)}
      />
      <span class="unit">{measure.unit}</span>
    </span>
  </div>
}
