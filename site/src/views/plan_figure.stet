// A whole plan at a glance: the bolt, and after it the new cloth for any missing pieces.
import ../rules/area { Area }
import ../rules/layout { Layout }
import ../rules/pin_heads { Head, heads_for }
import ../rules/progress { Laid, Progress }
import ../rules/rows { RowLength, row_length_for, rows_of }
import ../rules/units { metres }
import ./drawing { Drawing, Over, percent }

// `number` tells the figures on one sheet apart. `span` is the length of the longest plan that this
// one shares its scale with.
pub view PlanFigure(number: Int, plan: Progress, span: Int, children: view()) {
  (bolt, top_up) = (plan.bolt, plan.top_up)
  (laid, used) = (plan.on_bolt(), plan.used())
  row_length = row_length_for(span, bolt)
  bolt_rows = rows_of(bolt.cloth.length, bolt.cloth.width, row_length)
  new_rows = rows_of(top_up.used(), bolt.cloth.width, row_length)

  <figure
    id="plan-{number}"
    class="plan"
    style.--row-length={row_length}
    style.--width={bolt.cloth.width}
  >
    <figcaption>children()</figcaption>
    if span <= row_length {
      <div class="plan-row">
        <Delivered
          bolt={bolt}
          laid={laid}
          used={used}
          shown={bolt_rows[0]}
          row_length={row_length}
        />
        if new_rows.first() is some(shown) {
          <NewCloth top_up={top_up} shown={shown}/>
        }
      </div>
    } else {
      for shown in bolt_rows key shown.along {
        <div class="plan-row">
          <p class="reach">{reach_of(shown)}</p>
          <Delivered bolt={bolt} laid={laid} used={used} shown={shown} row_length={row_length}/>
        </div>
      }
      for shown in new_rows key shown.along {
        <div class="plan-row">
          <p class="reach">"New cloth, {reach_of(shown)}"</p>
          <NewCloth top_up={top_up} shown={shown}/>
        </div>
      }
    }
  </figure>
}

fn reach_of(shown: Area) -> Text { "{metres(shown.along)} to {metres(shown.end())}" }

view Delivered(bolt: Layout, laid: [Laid], used: Int, shown: Area, row_length: RowLength) {
  heads = heads_for(bolt.flaws, shown, row_length)
  headroom = heads.map(head => -head.room.across).max() else 0

  <div style.--length={shown.length} style.--headroom={headroom}>
    <Drawing cloth={bolt.cloth} shown={shown} pieces={laid} class="delivered">
      for head in heads key head.flaw.number { <PinnedFlaw head={head} shown={shown}/> }
    </Drawing>
    <Extent used={used} shown={shown}>{metres(used)}</Extent>
  </div>
}

view PinnedFlaw(head: Head, shown: Area) {
  (from, to) = (middle_of(head.room), middle_of(head.part))

  <div class.minor={not head.flaw.is_visible}>
    <svg
      class="shaft"
      viewBox="{shown.along} {shown.across} {shown.length} {shown.width}"
      aria-hidden="true"
    >
      <line x1={from.0} y1={from.1} x2={to.0} y2={head.part.across}/>
      <line class="dots" x1={from.0} y1={from.1} x2={to.0} y2={head.part.across}/>
    </svg>
    <Over area={head.part} shown={shown} class="flaw"></Over>
    <Over area={head.room} shown={shown} class="pin-room">
      <span class="pin">"{head.flaw.number}"</span>
    </Over>
  </div>
}

fn middle_of(area: Area) -> (F64, F64) {
  (F64(area.along + area.end()) / 2.0, F64(area.across + area.far_side()) / 2.0)
}

view NewCloth(top_up: Layout, shown: Area) {
  <div style.--length={shown.length}>
    <Drawing
      cloth={top_up.cloth}
      shown={shown}
      pieces={top_up.cuts.map(cut => Laid { cut, stage: :planned })}
      class="top-up"
    ></Drawing>
    <Extent used={top_up.used()} shown={shown}>"{metres(top_up.used())} new"</Extent>
  </div>
}

// A line under the cloth that's used. It runs on from row to row, and is labelled where it ends.
view Extent(used: Int, shown: Area, children: view()) {
  if used <= shown.along { return }

  <p
    class="extent"
    class.carried-on={shown.along > 0}
    class.runs-on={used > shown.end()}
    style.width="{percent(min(used, shown.end()) - shown.along, shown.length)}%"
  >
    if used <= shown.end() { children() }
  </p>
}
