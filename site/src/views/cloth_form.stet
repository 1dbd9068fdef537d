// The size of the bolt, and how its pattern repeats.
import ../desk
import ../rules/cloth { Repeat, max_length, max_width }
import ../rules/range { Range, centimetres }
import ./measure { Measure }

pub view ClothForm() {
  <div class="field-groups">
    <fieldset>
      <legend>"The bolt"</legend>
      <label class="whole-row">
        "Name of the cloth"
        <input
          id="cloth-name"
          value={desk.job.order.cloth_name}
          on.change={desk.change(job => job.order.cloth_name = value)}
        />
      </label>
      <Measure
        label="Length delivered"
        unit="m"
        range={Range { unit: :metres, least: 1, most: max_length }}
        value={desk.cloth.length}
        on.update={desk.change(job => job.cloth.length = value)}
      />
      <Measure
        label="Usable width"
        hint="Between the selvedges."
        range={centimetres(1, max_width)}
        value={desk.cloth.width}
        on.update={desk.change(job => job.cloth.width = value)}
      />
    </fieldset>
    <RepeatFields
      way="along"
      origin="cut end"
      repeat={desk.cloth.along}
      on.update={desk.change(job => job.cloth.along = value)}
    />
    <RepeatFields
      way="across"
      origin="top edge"
      repeat={desk.cloth.across}
      on.update={desk.change(job => job.cloth.across = value)}
    />
  </div>
}

view RepeatFields(way: Str, origin: Str, repeat: Repeat, on.update: Repeat) {
  <fieldset>
    <legend>"The pattern {way} the bolt"</legend>
    <Measure
      label="Repeat {way}"
      hint="From one motif to the next. Leave it blank if panels needn't match this way."
      range={Range { ..centimetres(1, max_length), allows_blank: true }}
      value={if repeat.is_blank() { none } else { repeat.step }}
      on.update={on.update(Repeat { ..repeat, step: value })}
      on.clear={on.update(Repeat { ..repeat, step: 1 })}
    />
    <Measure
      label="First match {way}"
      hint="From the {origin} to the point in the motif where every panel starts. It's kept while the repeat is blank, but only counts once a repeat is entered."
      range={centimetres(0, max_length)}
      value={repeat.first}
      on.update={on.update(Repeat { ..repeat, first: value })}
    />
  </fieldset>
}
