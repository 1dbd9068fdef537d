// A flaw's exact measures, for the one that's selected and for one that's being typed in.
import icons { Icon }
import widgets/dialog
import ../desk
import ../refusals { Subject }
import ../rules/cloth { max_length, max_width }
import ../rules/flaw { Flaw, Kind }
import ../rules/range { Range, centimetres }
import ../rules/units { metres }
import ./measure { Measure }

pub view SelectedFlaw(flaw: Flaw) {
  <div
    id="selected-flaw"
    class="flaw-fields"
    role="group"
    tabindex="-1"
    aria-label="Selected flaw"
    class.minor={not flaw.is_visible}
  >
    <span class="pin">"{flaw.number}"</span>
    <FlawFields flaw={flaw} subject={:flaw(flaw.number)} on.update={desk.pin(value)}/>
    <button on.click={desk.unpin(flaw.number)}><Icon name={icons.trash}/>"Unpin"</button>
    <button class="ghost" on.click={desk.select(none)}>"Done"</button>
    if desk.cloth.part_of(flaw.area()) is none {
      <p class="alert warning" role="alert">"This flaw is off the cloth, so it's being ignored."</p>
    }
  </div>
}

pub view NewFlawDialog(on.close) {
  var draft = Flaw { number: 0, along: 0, across: 0, length: 3, width: 3 }
  live is_on_cloth = desk.cloth.part_of(@draft.area()) is not none

  fn submit() {
    if not @is_on_cloth or refusals.by_field.any((field, _) => field.subject == :new_flaw) {
      return
    }

    desk.pin(Flaw { ..@draft, number: desk.job.next_flaw_number() })
    on.close()
  }

  fn cancel() {
    refusals.forget_all_of(:new_flaw)
    on.close()
  }

  <dialog.Dialog aria-label="New flaw" on.close={cancel()}>
    <form novalidate on.submit={submit()}>
      <h2>"Pin a flaw by its measurements"</h2>
      <p class="advice" class.danger={not @is_on_cloth} role="status">
        if @is_on_cloth {
          "Measure to its nearest corner, from the cut end and from the top edge."
        } else {
          "That's off the cloth, which is {metres(desk.cloth.length)} by {desk.cloth.width} cm."
        }
      </p>
      <div class="flaw-fields">
        <FlawFields flaw={@draft} subject={:new_flaw} on.update={@draft = value}/>
      </div>
      <footer>
        <button type="button" on.click={cancel()}>"Cancel"</button>
        <button class="primary">"Pin it"</button>
      </footer>
    </form>
  </dialog.Dialog>
}

view FlawFields(flaw: Flaw, subject: Subject, on.update: Flaw) {
  <label>
    "Kind"
    <select value={flaw.kind} on.change={on.update(Flaw { ..flaw, kind: value })}>
      for kind in Kind.all { <option value={kind.name}>{kind.label}</option> }
    </select>
  </label>
  <label class="shows">
    <input
      type="checkbox"
      role="switch"
      checked={flaw.is_visible}
      on.change={on.update(Flaw { ..flaw, is_visible: checked })}
    />
    "Shows from the audience"
  </label>
  <Measure
    label="Along"
    unit="m"
    subject={subject}
    range={Range { unit: :metres, least: 0, most: max_length }}
    value={flaw.along}
    on.update={on.update(Flaw { ..flaw, along: value })}
  />
  <Measure
    label="Across"
    subject={subject}
    range={centimetres(0, max_length)}
    value={flaw.across}
    on.update={on.update(Flaw { ..flaw, across: value })}
  />
  <Measure
    label="Length"
    subject={subject}
    range={centimetres(1, max_length)}
    value={flaw.length}
    on.update={on.update(Flaw { ..flaw, length: value })}
  />
  <Measure
    label="Width"
    subject={subject}
    range={centimetres(1, max_width)}
    value={flaw.width}
    on.update={on.update(Flaw { ..flaw, width: value })}
  />
}
