// A field for a number, which says what it takes when it refuses an entry.
import page
import ../refusals { Field, Refusal, Subject }
import ../rules/range { Range }
import ../typing
import ./number_input { NumberInput, Typed }

// Most fields save each entry as it ends. A new flaw's are in a form, which saves them together.
//
// - `needs_own_form`: outside a form, a number that could be read two ways gets a notice from the
//   runtime as well as our message.
// - `refuses_as_typed`: a message that came as the entry ended would move the form's buttons, just
//   as one was being pressed.
// - `keeps_slip`: there's no saved value to go back to, so a slip stays to be corrected.
table Setting | needs_own_form: Bool | refuses_as_typed: Bool | keeps_slip: Bool {
  alone       | true                 | false                  | false
  in_form     | false                | true                   | true
}

// `note` is added to the message, and `on.clear` hears a blank, if the range allows one.
pub view Measure(
  label: Str,
  range: Range,
  value: Int?,
  subject: Subject = :job,
  unit: Str = "cm",
  hint: Str = "",
  note: Str = "",
  on.update: Int,
  on.clear,
) {
  var typed = Typed.of(value, range)
  var id = page.uuid()

  // Something has been typed here that's yet to be saved or refused. Unlike `typing.is_half_typed`,
  // this stays true if the typing is rubbed out again, since the entry still has to be finished.
  var has_open_entry = false

  live setting: Setting = if subject == :new_flaw { :in_form } else { :alone }
  live form_id: HtmlName? = if @setting.needs_own_form { "form-{@id}" } else { none }
  live field = Field { subject, label }
  live takes = "{range.in_words()}. {note}"
  live is_refused = refusals.by_field.has(@field)

  fn show_value() { @typed = Typed.of(value, range) }

  fn refuse() { refusals.add(@field, Refusal { takes: @takes, kept: value }) }

  fn follow_typing() {
    @has_open_entry = true
    if @typed.read(range) != :slip {
      refusals.forget(@field)
    } else if @setting.refuses_as_typed {
      refuse()
    }
  }

  fn finish_entry() {
    if not @has_open_entry { return }
    @has_open_entry = false
    typing.finish()

    match @typed.read(range) {
      :number(number) => on.update(number)
      :blank => on.clear()
      :slip if @setting.keeps_slip => return
      :slip => refuse()
    }

    show_value()
  }

  // A tied field's on.change comes just after a press on the cloth, whose drag it would cancel.
  task finish_before_a_press {
    run while @has_open_entry

    await Window.wait_for_press_outside(".sheet, .flaw-fields, dialog")
    finish_entry()
  }

  // A message was about the value that the field went back to, so it goes when that changes.
  task follow_value {
    restart on value

    show_value()
    if refusals.by_field.get(@field) is some(refusal) and refusal.kept != value {
      refusals.forget(@field)
    }
  }

  task note_drawn {
    restart on @field

    drawn = @field
    refusals.note_drawn(drawn, true)
    on_exit(() => refusals.note_drawn(drawn, false))
    await until false
  }

  <div class="measure">
    <label>
      // In the list of panels, the column's heading does for a label.
      if subject is :panel(_) {
        <span class="sr-only">{@field.name()}</span>
      } else {
        <span>{label}</span>
      }
      <span class="input">
        <NumberInput
          typed={edit @typed}
          form={@form_id}
          is_refused={@is_refused}
          message_id="refusal-{@id}"
          on.input={follow_typing()}
          on.change={finish_entry()}
        />
        if not unit.is_empty() { <span>{unit}</span> }
      </span>
    </label>
    if @is_refused {
      <p id="refusal-{@id}" class="refusal danger" role="alert">{@field.message(@takes)}</p>
    }
    if not hint.is_empty() { <small>{hint}</small> }
    if @form_id is some(form_id) {
      <form id={form_id} hidden novalidate on.submit={finish_entry()}></form>
    }
  </div>
}

// The messages of fields that have left the screen, so that no refusal goes unseen.
pub view RefusalsElsewhere() {
  undrawn = refusals.by_field.filter((_, refusal) => not refusal.is_field_drawn)
  messages = undrawn.map((field, refusal) => field.message(refusal.takes))

  if messages.is_empty() { return }

  <div class="alert danger row elsewhere">
    <div>
      <b>
        if messages.size == 1 { "An entry was refused" } else { "Some entries were refused" }
      </b>
      for message in messages { <p role="alert">{message}</p> }
    </div>
    <button class="ghost small" on.click={refusals.forget_undrawn()}>"Dismiss"</button>
  </div>
}
