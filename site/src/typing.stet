// What's half typed in the field that has the cursor. The browser's own undo is kept to that, since
// it would otherwise go on to entries that have been saved, in any field.
import browser

// What the field held before the typing began, for as long as it holds something else.
var typed_over: Text? = none

// The field differs from what it held, so Ctrl+Z has something there to take back.
pub live is_half_typed = @typed_over is not none

task watch {
  window.on_beforeinput(event => before_edit(event), capture: true)
  window.on_input(event => if text_in(event.target_element) == @typed_over { @typed_over = none })
  window.on_change(_ => finish(), capture: true)
  window.on_focusin(_ => @typed_over = none, capture: true)

  await until false
}

fn before_edit(event: InputEvent) {
  if event.input_type.starts_with("history") and event.target_element != document.active_element {
    event.prevent_default()
  } else if @typed_over is none {
    @typed_over = text_in(event.target_element)
  }
}

fn text_in(field: Element?) -> Text? { field?.as<HTMLInputElement>()?.value }

// The entry has been saved or refused. If the cursor stays, as after Enter, the browser would undo
// it along with whatever is typed next. Moving the cursor there and back keeps the two apart.
pub fn finish() {
  if @typed_over.take() is none { return }
  field = document.active_element?.as<HTMLInputElement>() else return
  (start, end) = (field.selection_start, field.selection_end)
  field.set_selection_range(0, field.value.utf16_size())
  field.set_selection_range(start, end)
}

// Takes the focus from whatever field has it, which saves or refuses its entry.
pub fn leave_field() {
  if document.active_element?.as<HTMLElement>() is some(field) { field.blur() }
}
