// An entry is a number or a name that's being typed, in any field. It needs no Enter to count.
import browser

// A field hands over its entry when it loses the focus, which can move anything on the page. So a
// control that's pressed doesn't take the focus until its click has arrived. The browser's own
// Print wouldn't take it at all, and nor would leaving the page.
pub fn end_entries_before_use(page: Element) {
  page.on_mousedown(
    press => if control_ending_entry(press) is not none { press.prevent_default() },
    capture: true,
  )
  page.on_click(
    click => if control_ending_entry(click) is some(control) {
      end_entry()
      control.focus(focus_visible: false, prevent_scroll: true)
    },
    capture: true,
  )
  window.on_beforeprint(_ => end_entry())
  window.on_pagehide(_ => end_entry())
}

fn control_ending_entry(event: MouseEvent) -> Element? {
  if focused_field() is none { return none }
  (try event.target?.as<Element>()).closest("button, label, [role=tab]")
}

fn focused_field() -> HTMLInputElement? { document.active_element?.as<HTMLInputElement>() }

pub fn entry_so_far() -> Text? { focused_field()?.value }

pub fn end_entry() {
  if focused_field() is some(field) { field.blur() }
}
