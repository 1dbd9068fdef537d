// The size of the bolt, and how its pattern repeats.
import ../desk
import ../rules/cloth { Length, Repeat }
import ../rules/units { Metres }
import ./measure { Measure }

type BoltLength = Metres where 0 < it <= 200, "Enter from 0.01 to 200 m."

pub view ClothForm() {
  live length: BoltLength = Metres.units(desk.cloth.length)

  <div class="field-groups">
    <fieldset>
      <legend>"The bolt"</legend>
      <label class="whole-row">
        "Name of the cloth"
        <input
          id="cloth-name"
          value={desk.job.order.cloth_name}
          on.change={desk.change(job => job.order.cloth_name = value)}
        />
      </label>
      <Measure label="Length delivered" unit="m">
        <input
          inputmode="decimal"
          value={@length}
          on.change={desk.change(job => job.cloth.length = value.units)}
        />
      </Measure>
      <Measure label="Usable width" hint="Between the selvedges.">
        <input
          inputmode="numeric"
          value={desk.cloth.width}
          on.change={desk.change(job => job.cloth.width = value)}
        />
      </Measure>
    </fieldset>
    <RepeatFields
      way="along"
      origin="cut end"
      repeat={desk.cloth.along}
      on.update={desk.change(job => job.cloth.along = value)}
    />
    <RepeatFields
      way="across"
      origin="top edge"
      repeat={desk.cloth.across}
      on.update={desk.change(job => job.cloth.across = value)}
    />
  </div>
}

view RepeatFields(way: Str, origin: Str, repeat: Repeat, on.update: Repeat) {
  live step: Length? = if repeat.step > 1 { repeat.step } else { none }

  <fieldset>
    <legend>"The pattern {way} the bolt"</legend>
    <Measure
      label="Repeat {way}"
      hint="From one motif to the next. Leave it blank if panels needn't match this way."
    >
      <input
        inputmode="numeric"
        value={@step}
        on.change={on.update(Repeat { ..repeat, step: value else 1 })}
      />
    </Measure>
    <Measure
      label="First match {way}"
      hint="From the {origin} to the point in the motif where every panel starts."
    >
      <input
        inputmode="numeric"
        value={repeat.first}
        on.change={on.update(Repeat { ..repeat, first: value })}
      />
    </Measure>
  </fieldset>
}
