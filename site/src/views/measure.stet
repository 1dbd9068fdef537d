// A field for a number, which says what it takes when it refuses an entry.
import editing { Draft }
import page
import ../refusals { Field, Refusal, Subject }
import ../typing
import ../rules/range { Hundredths, Range }

// `note` is added to the message, and `on.clear` hears a blank, if the range allows one.
pub view Measure(
  label: Str,
  range: Range,
  value: Int?,
  subject: Subject = :job,
  unit: Str = "cm",
  hint: Str = "",
  note: Str = "",
  on.update: Int,
  on.clear,
) {
  // A draft reads a number as the buyer's language writes it, and leaves the complaining to us.
  var whole = Draft<Int>.blank()
  var decimal = Draft<Hundredths>.blank()
  var id = page.uuid()

  // Something has been typed here that's yet to be saved or refused. Unlike `typing.is_half_typed`,
  // this stays true if the typing is rubbed out again, since the entry still has to be finished.
  var has_open_entry = false

  // Outside a form, a number that could be read two ways gets a notice from the runtime too.
  live form_id: HtmlName? = if subject == :new_flaw { none } else { "form-{@id}" }

  live field = Field { subject, label }
  live takes = "{range.in_words()}. {note}"
  live is_refused = refusals.by_field.has(@field)
  live typed = if range.is_whole() { @whole.value() } else { @decimal.value()?.units }
  live is_blank = if range.is_whole() {
    @whole.text().is_blank()
  } else {
    @decimal.text().is_blank()
  }

  live fits = if @typed is some(number) {
    range.has(number)
  } else {
    @is_blank and range.allows_blank
  }

  fn show_value() {
    @whole = Draft<Int>.blank()
    @decimal = Draft<Hundredths>.blank()
    number = value else return
    @whole.set(number)
    @decimal.set(Hundredths.units(number))
  }

  fn refuse() { refusals.add(@field, Refusal { takes: @takes, kept: value }) }

  // A new flaw's message comes as it's typed. Any later, it would move a button that's being
  // pressed.
  fn follow_typing() {
    @has_open_entry = true
    if @fits { refusals.forget(@field) } else if subject == :new_flaw { refuse() }
  }

  fn finish_entry() {
    if not @has_open_entry { return }
    @has_open_entry = false
    typing.finish()

    // A new flaw has no saved value to go back to, so its slip stays to be corrected.
    if subject == :new_flaw and not @fits { return }

    if not @fits {
      refuse()
    } else if @typed is some(number) {
      on.update(number)
    } else {
      on.clear()
    }

    show_value()
  }

  // A tied field's on.change comes just after a press on the cloth, whose drag it would cancel.
  task finish_before_a_press {
    run while @has_open_entry

    await Window.wait_for_press_outside(".sheet, .flaw-fields, dialog")
    finish_entry()
  }

  task follow_value {
    restart on value

    show_value()
    if refusals.by_field.get(@field) is some(refusal) and refusal.kept != value {
      refusals.forget(@field)
    }
  }

  task note_drawn {
    restart on @field

    drawn = @field
    refusals.note_drawn(drawn, true)
    on_exit(() => refusals.note_drawn(drawn, false))
    await until false
  }

  <div class="measure">
    <label>
      // In the list of panels, the column's heading does for a label.
      if subject is :panel(_) {
        <span class="sr-only">{@field.name()}</span>
      } else {
        <span>{label}</span>
      }
      <span class="input">
        if range.is_whole() {
          <input
            inputmode="numeric"
            value={edit @whole}
            form={@form_id}
            aria-invalid={@is_refused}
            aria-describedby="refusal-{@id}"
            on.input={follow_typing()}
            on.change={finish_entry()}
          />
        } else {
          <input
            inputmode="decimal"
            value={edit @decimal}
            form={@form_id}
            aria-invalid={@is_refused}
            aria-describedby="refusal-{@id}"
            on.input={follow_typing()}
            on.change={finish_entry()}
          />
        }
        if not unit.is_empty() { <span>{unit}</span> }
      </span>
    </label>
    if @is_refused {
      <p id="refusal-{@id}" class="refusal danger" role="alert">{@field.message(@takes)}</p>
    }
    if not hint.is_empty() { <small>{hint}</small> }
    if @form_id is some(form_id) {
      <form id={form_id} hidden novalidate on.submit={finish_entry()}></form>
    }
  </div>
}

// The messages of fields that have left the screen, so that no refusal goes unseen.
pub view RefusalsElsewhere() {
  undrawn = refusals.by_field.filter((_, refusal) => not refusal.is_field_drawn)
  messages = undrawn.map((field, refusal) => field.message(refusal.takes))

  if messages.is_empty() { return }

  <div class="alert danger row elsewhere">
    <div>
      <b>
        if messages.size == 1 { "An entry was refused" } else { "Some entries were refused" }
      </b>
      for message in messages { <p role="alert">{message}</p> }
    </div>
    <button class="ghost small" on.click={refusals.forget_undrawn()}>"Dismiss"</button>
  </div>
}
